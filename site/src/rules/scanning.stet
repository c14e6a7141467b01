// Finds every heading and label of a layout in an email's own words.
import ./emails { Email }
import ./headings
import ./labels { Sought }
import ./layouts { Heading, Hit, Label, Opening }
import ./phrases { span_of }
import ./stops { Field, Span }
import ./tables
import ./tokens { Token }

pub data Line { tokens: List<Token>, opening: Opening?, hits: List<Hit> }

// A ruled line, such as the "--" above a signature, counts as blank.
pub fn Line.is_blank(self) -> Bool { @tokens.all(token => token.shape == :symbol) }

// Whether its first word is one of the layout's labels, or it's a row under them.
pub fn Line.starts_with_hit(self) -> Bool {
  start = @tokens.first_where(token => token.shape == :word)?.start
  @hits.any(hit => hit.label.place == :column or start == hit.at.start)
}

pub fn scan(email: Email, known: [Heading], wanted: [Label], wrapping: [Field]) -> List<Line> {
  claim every line in result {
    if line.opening is some(opening) {
      0 <= opening.at.line < email.own.size and email.own[opening.at.line] != ""
    }
  }

  all = email.own.map(line => tokens.tokenize(line))
  headers = tables.find_headers(all)
  sought = wanted.map(label => Sought(label))
  var lines = List<Line>()
  for number, line in all {
    opening = headings.find_opening(line, number, known, headers[number] is not none)
    var hits =
      headers[number].map(header => column_hits(all, header, number, sought)) else List<Hit>()
    if hits.is_empty() and not tables.is_header(line) {
      hits = labels.find_hits(line, number, sought, opening is not none)
    }

    lines.push(Line { tokens: line, opening, hits })
  }

  for number in 0..lines.size {
    more = lines_below(lines, number, wrapping)
    count = lines[number].hits.size
    if count > 0 { lines[number].hits[count - 1].value += more }
  }

  lines
}

fn column_hits(all: [List<Token>], header: Int, row: Int, sought: [Sought]) -> List<Hit> {
  cells = tables.cells_of(all[row])
  var hits = List<Hit>()
  for index, column in tables.cells_of(all[header]) {
    name = all[header][column.start..column.end]
    words = name.filter(token => token.shape == :word).map(token => token.text)
    label = sought.first_where(one => one.label.place == :column and one.words == words)?.label
      else continue
    cell = cells[index]
    value: List<Span> = if cell.start < cell.end {
      [span_of(all[row], row, cell.start, cell.end)]
    } else {
      []
    }

    hits.push(Hit { label, at: span_of(all[header], header, column.start, column.end), value })
  }

  hits
}

// The lines that carry on the last value of this one, or that hold it if only its label is here.
fn lines_below(lines: [Line], number: Int, wrapping: [Field]) -> List<Span> {
  hit = lines[number].hits.last() else return []
  if hit.label.place is :column | :trailing { return [] }

  free = free_lines(lines[number + 1..])
  var count = if hit.value.is_empty() { min(free.size, 1) } else { 0 }
  if wrapping.has(hit.label.field) { count = free.size }
  if hit.label.field == :address { count = address_lines(lines[number].tokens, free, count) }
  List.filled_by(count, at => span_of(free[at], number + 1 + at, 0, free[at].size))
}

// The lines before the next heading, label or blank line.
fn free_lines(rest: [Line]) -> List<List<Token>> {
  end = rest.find_where(
    line => line.opening is not none or not line.hits.is_empty() or not is_plain(line.tokens)
  )
  rest[..end else rest.size].map(line => line.tokens)
}

// Whether a line has something to say, and no label of its own.
pub fn is_plain(line: [Token]) -> Bool {
  first = line.find_where(token => token.shape != :symbol) else return false
  line[first].text == "attn" or not phrases.starts_any_label(line, first)
}

// An address ends at its ZIP code, whatever is usual for its sender. One with no ZIP code also
// goes on after a comma, and over indented lines.
fn address_lines(labelled: [Token], free: [List<Token>], usual: Int) -> Int {
  if ends_in_zip(labelled) { return 0 }
  if free.find_where(line => ends_in_zip(line)) is some(last) { return last + 1 }
  for at in usual..free.size {
    ending = if at == 0 { labelled.last()?.text } else { free[at - 1].last()?.text }
    if ending != "," and free[at][0].start <= labelled[0].start { return at }
  }

  free.size
}

// It has to follow a state's two letters, so that "PO Box 12345" doesn't end an address.
pub fn ends_in_zip(line: [Token]) -> Bool {
  zip = tokens.text_at(line, line.size - 1)
  state = tokens.text_at(line, line.size - 2)
  zip.size == 5 and zip.to_int() is not none and state.size == 2 and state != "po"
}
