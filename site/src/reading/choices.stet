// A person may overrule the guesses at the order of dates, and at each export's sign for spending.
import ./parsed_text { ExportId, ParsedText }

pub data Choices {
  is_month_first: Bool? = none,
  is_minus_spent_under: Map<Text, Bool> = Map(),
  without_headings: SignForLines? = none,
}

// A choice for the lines that had no headings when it was made.
pub data SignForLines { lines: List<Text>, is_minus_spent: Bool }

pub fn Choices.choose_sign(edit self, export: ExportId, is_minus_spent: Bool) {
  // A choice applies to its own headings. If they have a stray mark, it also applies to the same
  // ones without it, unless those have a choice of their own. It touches no other headings.
  claim every other: Text {
    has_its_own = (old @is_minus_spent_under).has(other)
    is_reached = export is :headings(chosen)
      and (chosen == other or (chosen == "\u{feff}{other}" and not has_its_own))
    @is_minus_spent_in(:headings(other))
      == if is_reached {
        some(is_minus_spent)
      } else {
        (old self).is_minus_spent_in(:headings(other))
      }
  }

  // Nor does a choice for headings touch the lines that have none.
  claim if export is :headings(_) { @without_headings == old @without_headings }

  match export {
    :headings(headings) => @is_minus_spent_under[headings] = is_minus_spent
    :lines(lines) => @without_headings = SignForLines { lines, is_minus_spent }
  }
}

// Headings with no choice of their own take the one for the same headings with a stray byte-order
// mark. A choice for lines applies while one of them still has no headings.
pub fn Choices.is_minus_spent_in(self, export: ExportId) -> Bool? {
  match export {
    :headings(headings) =>
      @is_minus_spent_under.get(headings) else @is_minus_spent_under.get("\u{feff}{headings}")
    :lines(lines) => {
      choice = try @without_headings
      chosen_for = Set.of(choice.lines)
      if lines.any(line => chosen_for.has(line)) { choice.is_minus_spent } else { none }
    }
  }
}

// Lines are forgotten as they leave the text, and their choice goes with the last.
pub fn Choices.kept_for(self, parsed: ParsedText) -> Choices {
  choice = @without_headings else return self
  present = Set.of(parsed.rows.map(it => copy it.text))
  lines = choice.lines.filter(line => present.has(line))
  if lines.is_empty() { return Choices { ..self, without_headings: none } }
  Choices { ..self, without_headings: SignForLines { ..choice, lines } }
}
