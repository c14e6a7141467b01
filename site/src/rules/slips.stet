// Looks for a count or a weight that's written but wasn't read, so that a renamed label doesn't
// pass for a missing one.
import ./amounts
import ./findings { Line }
import ./layouts { Hit }
import ./stops { Field }
import ./tables
import ./tokens { Token }

// For each line, the fields that its unread text seems to give.
pub fn find(lines: [Line]) -> List<List<Field>> {
  headers = tables.find_headers(lines.map(line => line.tokens))
  is_read = read_tokens(lines)
  var found = List<List<Field>>(), columns = Map<Int, List<List<Field>>>()
  for number, line in lines {
    var fields = given_by(unread(line.tokens, is_read[number]))

    // A cell's label is the name of its column.
    if headers[number] is some(header) {
      if not columns.has(header) { columns[header] = named_by_cells(lines[header].tokens) }
      for index, cell in tables.cells_of(line.tokens) {
        text = unread(line.tokens[cell.start..cell.end], is_read[number][cell.start..cell.end])
        if has_figure(text) { fields += columns[header][index] }
      }
    }

    found.push(fields)
  }

  found
}

// Whether each token of each line is in a value or its label.
fn read_tokens(lines: [Line]) -> List<List<Bool>> {
  var is_read = lines.map(line => List.filled(line.tokens.size, false))
  for line in lines {
    for hit in line.hits {
      for span in if is_label_read(line, hit) { hit.value + [hit.at] } else { hit.value } {
        text = lines[span.line].tokens
        start = text.partition_point(token => token.start < span.start)
        end = text.partition_point(token => token.start < span.end)
        is_read[span.line][start..end].fill(true)
      }
    }
  }

  is_read
}

// A column's name is on another line, and the label in "Pallets: | 11" didn't reach its figure.
fn is_label_read(line: Line, hit: Hit) -> Bool {
  rest = line.tokens[line.tokens.partition_point(token => token.start < hit.at.end)..]
  hit.label.place != :column
    and (not hit.value.is_empty()
      or rest.first_where(token => token.shape != :symbol)?.shape != :number)
}

fn unread(text: [Token], is_read: [Bool]) -> List<Token> {
  var kept = List<Token>()
  for at, token in text {
    if not is_read[at] { kept.push(token) }
  }

  kept
}

fn field_named(word: Str) -> Field? {
  if amounts.is_usual_pallet_word(word) { return :pallets }
  if word.trim_suffix("s") is "weight" | "wt" | "lb" | "kg" { :weight } else { none }
}

fn named_in(text: [Token]) -> List<Field> { text.filter_map(token => field_named(token.text)) }

fn named_by_cells(header: [Token]) -> List<List<Field>> {
  tables.cells_of(header).map(cell => layouts.distinct(named_in(header[cell.start..cell.end])))
}

fn has_figure(text: [Token]) -> Bool { text.any(token => token.shape == :number) }

// A sentence's "TBD lbs" has no figure for its label to find, but it's unclear and not lacking.
fn given_by(text: [Token]) -> List<Field> {
  if has_figure(text) { return named_in(text) }
  words = text.filter(token => token.shape == :word)
  var fields = List<Field>()
  for at, word in words {
    if word.text is "tbd" | "tba" | "tbc" {
      fields += named_in(words[max(at - 1, 0)..min(at + 2, words.size)])
    }
  }

  fields
}
