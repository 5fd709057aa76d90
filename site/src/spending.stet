// The purchases that the page is showing.
import locale
import ./reading/statement { Choices, Statement, read_statement }
import ./rules/freeze { freeze }
import ./rules/savings { yearly_saving }
import ./rules/stack { Stack }
import ./sample { sample_statement }
import ./wording { money_in }

// What a person pasted, and how they asked for it to be read.
pub data Pasted { text: Text = "", choices: Choices = Choices {} }

pub fn Pasted.statement(self) -> Statement {
  read_statement(@text, locale.is_month_first(), @choices)
}

// The sample shows until something is pasted.
pub var pasted: Pasted? = none
pub live statement = @pasted?.statement() else read_statement(sample_statement())
pub live lake = freeze(@statement.purchases)

pub fn money(cents: Int) -> Text { money_in(@statement.currency, cents) }

pub fn show(fresh: Pasted) {
  if @pasted != fresh { refreeze_all() }
  @pasted = fresh
}

live last_day = @lake.last_day()

pub fn has_stopped(stack: Stack) -> Bool { @last_day is some(day) and stack.has_stopped(day) }
pub fn a_year_of(stacks: [Stack]) -> Int { @last_day.map(day => yearly_saving(stacks, day)) else 0 }

// These are the ids of the melted stacks.
pub var melted: List<Int> = []
pub live melted_stacks = @lake.stacks.filter(stack => @melted.has(stack.id()))

// The page tells of the stack that was melted last, until that's dismissed or refrozen.
var last_melted: Int? = none
pub live featured = @melted_stacks.first_where(stack => stack.id() == @last_melted)

pub fn melt_or_refreeze(id: Int) {
  if @melted.has(id) {
    @melted.retain(other => other != id)
  } else {
    @melted.push(id)
    @last_melted = id
  }
}

pub fn refreeze_all() { @melted = [] }
pub fn dismiss_featured() { @last_melted = none }
