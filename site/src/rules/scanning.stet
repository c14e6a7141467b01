// Finds every heading and label of a layout in an email's own words.
import ./emails { Email }
import ./extents
import ./findings { Line, has_headings_in_place, has_hits_in_place, has_only_own_words }
import ./headings
import ./hours
import ./labels { Sought }
import ./layouts { Freight, Heading, Hit, Label, Opening }
import ./phrases { span_of }
import ./stops { Field, Span }
import ./tables
import ./tokens { Token }

pub fn scan(
  email: Email,
  known: [Heading],
  wanted: [Label],
  wrapping: [Field],
  freight: Freight = :at_every_stop,
) -> List<Line> {
  claim result.size == email.lines.size
  claim has_only_own_words(result, email)
  claim every at, line in result { line.tokens == tokens.tokenize(email.own[at]) }
  claim has_headings_in_place(result) and has_hits_in_place(result)

  all = email.own.map(line => tokens.tokenize(line))
  prove every number, line in all { line.is_empty() or email.is_own(number) }
  has_totals = freight == :may_be_once
  headers = tables.find_headers(all, with_totals: has_totals)
  above_rows = Set.of(headers.filter_map(header => header))
  reads_columns = wanted.any(label => label.place == :column)
  sought = wanted.map(label => Sought(label))
  openers = headings.seek(known, before: headings.address_leads(wanted, freight))
  columns = List.filled_by(all.size, at => if above_rows.has(at) {
    known_columns(all[at], sought)
  } else {
    List<Column>()
  })

  hours_columns = Map.of(above_rows.keys(), header => (header, hours.columns_in(all[header])))

  var lines = List<Line>(), names: tables.Names? = none, unread_names: Int? = none
  for number, line in all {
    invariant lines.size == number and every at, done in lines { done.tokens == all[at] }
    invariant has_headings_in_place(lines)
    invariant every at, done in lines {
      every hit in done.hits { is_on_line(all, at, hit) }
    }

    // A row that doesn't line up, or has no figures, can't be read. Its heading is still found, so
    // that it holds the load.
    is_row = headers[number] is not none or (reads_columns and tables.cells_of(line).size >= 3)
    opening =
      headings.find_opening(line, number, openers, is_row, may_name_columns: above_rows.has(number))
    var hits = headers[number].map(header => column_hits(all, header, number, columns[header]))
      else List<Hit>()

    // Names with a figure aren't read, since "Gross (1,000 kg)" would pass for "Gross (kg)". They
    // still end the table above them.
    second_names = if hits.is_empty() { none } else { unread_names }
    if second_names is not none { hits.clear() }
    if above_rows.has(number) {
      (names, unread_names) = (tables.Names(line), none)
    } else if reads_columns
        and unread_names is none
        and names?.are_replaced_by(line, opening is not none) == true {
      unread_names = number
    }

    if hits.is_empty() and not tables.is_header(line) {
      hits = if has_totals {
        labels.find_with_totals(line, number, sought, opening is not none)
      } else {
        labels.find_hits(line, number, sought, opening is not none)
      }
    } else if has_totals and opening is none and is_total_row(line, hits) {
      hits =
        hits.filter(hit => hit.label.field.is_amount()).map(hit => Hit { ..hit, is_total: true })
    }

    prove every hit in hits { is_on_line(all, number, hit) }
    hours_cells = headers[number].map(header => filled_cells(line, number, hours_columns[header]))
      else List<Span>()
    lines.push(Line { tokens: line, opening, hits, hours_cells, second_names })
  }

  for number in 0..lines.size {
    invariant lines.size == all.size and every at, line in lines { line.tokens == all[at] }
    invariant has_headings_in_place(lines) and has_hits_in_place(lines)

    lines[number].hits = extents.whole_hits(lines, number, wrapping)
  }

  lines
}

// A hit as it's first found, before any lines under it are added.
spec fn is_on_line(all: [List<Token>], number: Int, hit: Hit) -> Bool {
  0 <= hit.at.line <= number < all.size
    and tokens.says_something(all[hit.at.line])
    and tokens.says_something(all[number])
    and hit.has_value_on(number)
}

// A row with a date may be a stop at "Total Wine" whose heading isn't known.
fn is_total_row(row: [Token], hits: [Hit]) -> Bool {
  window = hits.first_where(hit => hit.label.field == :window)?.value.first()
  has_date = window is some(span)
    and row.any(token => token.shape == :number and span.start <= token.start < span.end)
  row.any(token => token.says_total()) and not has_date
}

// A column whose name is one of the layout's labels.
data Column { index: Int, name: tables.Cell, label: Label }

fn known_columns(header: [Token], sought: [Sought]) -> List<Column> {
  var columns = List<Column>()
  for index, name in tables.cells_of(header) {
    words = phrases.name_key(header[name.start..name.end])
    label = sought.first_where(one => one.label.place == :column and one.words == words)?.label
      else continue
    columns.push(Column { index, name, label })
  }

  columns
}

fn column_hits(all: [List<Token>], header: Int, row: Int, columns: [Column]) -> List<Hit> {
  claim every hit in result { hit.at.line == header and hit.has_value_on(row) }

  cells = tables.cells_of(all[row])
  var hits = List<Hit>()
  for column in columns {
    cell = cells[column.index]
    value: List<Span> = if cell.start < cell.end {
      [span_of(all[row], row, cell.start, cell.end)]
    } else {
      []
    }

    at = span_of(all[header], header, column.name.start, column.name.end)
    hits.push(Hit { label: column.label, at, value })
  }

  hits
}

fn filled_cells(row: [Token], number: Int, columns: [Int]) -> List<Span> {
  if columns.is_empty() { return [] }
  cells = tables.cells_of(row)
  filled = columns.map(at => cells[at]).filter(cell => cell.start < cell.end)
  filled.map(cell => span_of(row, number, cell.start, cell.end))
}
