// Finds the words that begin a stop.
import ./layouts { Freight, Heading, Label, Opening }
import ./phrases
import ./tables
import ./tokens { Token, joined_at, text_at }

// A heading with its words worked out, since they're compared with every line of an email.
// It may stand straight before any of the words in `before`.
pub data SoughtHeading { heading: Heading, words: List<Text>, before: List<Text> }

pub fn seek(headings: [Heading], before: [Text] = []) -> List<SoughtHeading> {
  headings.map(heading => SoughtHeading { heading, words: phrases.words_of(heading.text), before })
}

// A sentence that needn't give a count can go straight on to its address, as in "Drop at".
pub fn address_leads(wanted: [Label], freight: Freight) -> List<Text> {
  if freight == :at_every_stop { return [] }
  wanted
    .filter(label => label.field == :address and label.place == :inline)
    .filter_map(label => label.words().first())
}

// A heading is the first words of a line, or of any cell in a table's row. A line that looks
// like the names of columns has none, unless `may_name_columns` rules that out.
pub fn find_opening(
  line: [Token],
  number: Int,
  sought: [SoughtHeading],
  is_row: Bool,
  may_name_columns: Bool = true,
) -> Opening? {
  claim if result is some(opening) {
    opening.at.line == number
      and sought.any(one => one.heading == opening.heading)
      and tokens.says_something(line)
  }

  if may_name_columns and tables.is_header(line) { return none }
  first = try line.find_where(token => token.shape == :word)
  starts: List<Int> = if is_row {
    [first] + tables.cells_of(line).map(cell => cell.start)
  } else {
    [first]
  }

  for start in starts {
    openings = sought.filter_map(one => {
      end = try phrases.match_words(line, start, one.words)
      if not ends_heading(line, end) and not one.before.has(text_at(line, end)) { return none }
      some(Opening { heading: one.heading, at: phrases.span_of(line, number, start, end) })
    })

    if openings.max_by(opening => opening.at.end) is some(longest) { return longest }
  }

  none
}

// "Pickup 2" and "Pickup:" begin a stop, but "Pickup date", "Pickup/drop" and "Pickup #88213"
// don't.
fn ends_heading(line: [Token], end: Int) -> Bool {
  next = line.get(end) else return true
  if next.gap > 1 or phrases.is_preposition(line[end - 1].text) { return true }
  match next.text {
    "#" => text_at(line, end + 1).to_int() is some(0..=99)
    "/" | "-" => next.gap > 0 or joined_at(line, end + 1).is_empty() or line[end + 1].shape != :word
    else => next.shape != :word
  }
}
