// Finds every heading and label of a layout in an email's own words.
import ./emails { Email }
import ./headings
import ./labels { Sought }
import ./layouts { Heading, Hit, Label, Opening }
import ./phrases { span_of }
import ./stops { Field, Span }
import ./tables
import ./tokens { Token }

pub data Line { tokens: List<Token>, opening: Opening?, hits: List<Hit> }

pub fn scan(email: Email, known: [Heading], wanted: [Label], wrapping: [Field]) -> List<Line> {
  claim every line in result {
    if line.opening is some(opening) {
      0 <= opening.at.line < email.own.size and email.own[opening.at.line] != ""
    }
  }

  all = email.own.map(line => tokens.tokenize(line))
  headers = tables.find_headers(all)
  sought = wanted.map(label => Sought(label))
  var lines = List<Line>()
  for number, line in all {
    opening = headings.find_opening(line, number, known, headers[number] is not none)
    var hits =
      headers[number].map(header => column_hits(all, header, number, sought)) else List<Hit>()
    if hits.is_empty() and not tables.is_header(line) {
      hits = labels.find_hits(line, number, sought, opening is not none)
    }

    lines.push(Line { tokens: line, opening, hits })
  }

  for number in 0..lines.size {
    more = lines_below(lines, number, wrapping)
    count = lines[number].hits.size
    if count > 0 { lines[number].hits[count - 1].value += more }
  }

  lines
}

fn column_hits(all: [List<Token>], header: Int, row: Int, sought: [Sought]) -> List<Hit> {
  cells = tables.cells_of(all[row])
  var hits = List<Hit>()
  for index, column in tables.cells_of(all[header]) {
    name = all[header][column.start..column.end]
    words = name.filter(token => token.shape == :word).map(token => token.text)
    label = sought.first_where(one => one.label.place == :column and one.words == words)?.label
      else continue
    cell = cells[index]
    value: List<Span> = if cell.start < cell.end {
      [span_of(all[row], row, cell.start, cell.end)]
    } else {
      []
    }

    hits.push(Hit { label, at: span_of(all[header], header, column.start, column.end), value })
  }

  hits
}

// The lines that carry on the last value of this one, or that hold it if only its label is here.
fn lines_below(lines: [Line], number: Int, wrapping: [Field]) -> List<Span> {
  hit = lines[number].hits.last() else return []
  if hit.label.place is :column | :trailing { return [] }

  var spans = List<Span>()
  for below in number + 1..lines.size {
    line = lines[below]
    if line.opening is not none or not line.hits.is_empty() or not is_plain(line.tokens) { break }
    carries_on = (hit.value.is_empty() and spans.is_empty())
      or wrapping.has(hit.label.field)
      or (hit.label.field == :address and goes_on_with_address(lines[number..=below]))
    if not carries_on { break }
    first = line.tokens.find_where(token => token.text != "\t") else break
    spans.push(span_of(line.tokens, below, first, line.tokens.size))
  }

  spans
}

// Whether a line has something to say, and no label of its own.
pub fn is_plain(line: [Token]) -> Bool {
  first = line.find_where(token => token.shape != :symbol) else return false
  line[first].text == "attn" or not phrases.starts_any_label(line, first)
}

// A sender whose addresses fit on one line may still have a long one wrapped.
fn goes_on_with_address(so_far: [Line]) -> Bool {
  (previous, line) = (so_far[so_far.size - 2].tokens, so_far[so_far.size - 1].tokens)
  ends_in_zip(line) or previous.last()?.text == "," or line[0].start > so_far[0].tokens[0].start
}

pub fn ends_in_zip(line: [Token]) -> Bool {
  line.last() is some(last) and last.shape == :number and last.text.size == 5
}
