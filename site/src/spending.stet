// The purchases that the page is showing.
import ./reading/statement { read_statement }
import ./rules/freeze { freeze }
import ./sample { sample_statement }

live statement = read_statement(sample_statement())
pub live lake = freeze(@statement.purchases)
