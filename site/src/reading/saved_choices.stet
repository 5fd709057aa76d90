// Choices as the browser keeps them. Only this file knows what older versions of the page saved.
import json { Json }
import ./choices { Choices }
import ./headings { parse_headings }
import ./parsed_text { ExportId, ParsedText }
import ./spaces { with_plain_spaces }

// The sign for `unheaded_lines` is under empty headings. Only older saves have `for_first_export`,
// which is about the text that it was saved with.
pub data SavedChoices {
  is_month_first: Bool? = none,
  for_first_export: Bool? = none,
  is_minus_spent_under: Map<Text, Bool> = Map(),
  unheaded_lines: List<Text> = [],
}

pub SavedChoices is Json { for_first_export as "is_minus_spent" }

pub fn SavedChoices.new(choices: Choices) -> SavedChoices {
  // Choices open just as they were saved, whatever the text. Otherwise the lake could differ from
  // the preview, and the page would take its own save for another tab's. No headings are empty.
  claim if not choices.is_minus_spent_under.has("") {
    every parsed: ParsedText { result.open(parsed) == choices }
  }

  var saved = SavedChoices {
    is_month_first: choices.is_month_first,
    is_minus_spent_under: choices.is_minus_spent_under,
  }

  if choices.without_headings is some(choice) {
    saved.is_minus_spent_under[""] = choice.is_minus_spent
    saved.unheaded_lines = choice.lines
  }

  saved
}

// `parsed` is the text that these were saved with. An older page left a file's own byte-order mark
// in its headings, where it now counts as a stray one.
pub fn SavedChoices.open(self, parsed: ParsedText) -> Choices {
  var choices = Choices {
    is_month_first: @is_month_first,
    is_minus_spent_under: @is_minus_spent_under,
  }

  if choices.is_minus_spent_under.swap_remove("") is some(is_minus_spent) {
    choices.choose_sign(:lines(@unheaded_lines), is_minus_spent)
  }

  if @for_first_export is some(is_minus_spent) {
    for export in once_the_first_export(parsed) { choices.choose_sign(export, is_minus_spent) }
  }

  choices
}

// The page that made such a save couldn't read a row of several lines, and it took all the lines
// before any headings that name a price for one export.
fn once_the_first_export(parsed: ParsedText) -> List<ExportId> {
  readable = parsed.rows.filter(it => it.is_one_line and it.content is :entry(_))
  exports = readable.group_by(it => copy it.headings).keys()
  first_priced = exports.find_where(it => it is some(headings) and names_price(headings))
  exports.first_items(max(1, first_priced else exports.size)).map(it => parsed.export_under(it))
}

fn names_price(headings: Str) -> Bool {
  parse_headings(with_plain_spaces(headings))?.names_price() == true
}
