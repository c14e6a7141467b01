// Finds every heading and label of a layout in an email's own words.
import ./emails { Email }
import ./headings
import ./hours
import ./labels { Sought }
import ./layouts { Freight, Heading, Hit, Label, Opening }
import ./phrases { span_of }
import ./postal_codes { has_code }
import ./stops { Field, Span }
import ./tables
import ./tokens { Token }

pub data Line {
  tokens: List<Token>,
  opening: Opening?,
  hits: List<Hit>,
  // Its cells that are under a name such as "Open".
  hours_cells: List<Span>,
  // It's a row that wasn't read, since that line above it named the columns again.
  second_names: Int?,
}

// A ruled line, such as the "--" above a signature, counts as blank.
pub fn Line.is_blank(self) -> Bool { @tokens.all(token => token.shape == :symbol) }

// Whether its first word is one of a stop's labels, or it's a row under them.
pub fn Line.starts_with_hit(self) -> Bool {
  start = @tokens.first_where(token => token.shape == :word)?.start
  @hits.any(hit => not hit.is_total and (hit.label.place == :column or start == hit.at.start))
}

fn Line.starts_with_total(self) -> Bool {
  says_total = @tokens.first_where(token => token.shape == :word)?.says_total() == true
  @hits.any(hit => hit.is_total and (hit.label.place == :column or says_total))
}

fn Line.starts_unlabelled(self) -> Bool {
  @opening is none and is_plain(@tokens) and not @starts_with_hit() and not @starts_with_total()
}

// A value is on the line of its hit, or runs on from it without passing a heading, a sign-off or a
// blank line.
pub spec fn runs_on(lines: [Line], first: Int, last: Int) -> Bool {
  0 <= first <= last < lines.size
    and every at in first..=last { not lines[at].is_blank() }
    and every at in first + 1..=last {
      lines[at].opening is none and not phrases.begins_closing(lines[at].tokens)
    }
}

// Its label may be further up, at the top of a column.
pub spec fn is_in_place(lines: [Line], number: Int, hit: Hit) -> Bool {
  0 <= hit.at.line <= number < lines.size
    and not lines[hit.at.line].is_blank()
    and every span in hit.value { runs_on(lines, number, span.line) }
}

pub spec fn has_hits_in_place(lines: [Line]) -> Bool {
  every number, line in lines {
    every hit in line.hits { is_in_place(lines, number, hit) }
  }
}

pub spec fn has_headings_in_place(lines: [Line]) -> Bool {
  every number, line in lines {
    if line.opening is some(opening) { opening.at.line == number and not line.is_blank() }
  }
}

pub spec fn has_only_own_words(lines: [Line], email: Email) -> Bool {
  every number, line in lines { line.is_blank() or email.is_own(number) }
}

pub fn scan(
  email: Email,
  known: [Heading],
  wanted: [Label],
  wrapping: [Field],
  freight: Freight = :at_every_stop,
) -> List<Line> {
  claim result.size == email.lines.size
  claim has_only_own_words(result, email)
  claim every at, line in result { line.tokens == tokens.tokenize(email.own[at]) }
  claim has_headings_in_place(result) and has_hits_in_place(result)

  all = email.own.map(line => tokens.tokenize(line))
  prove every number, line in all { line.is_empty() or email.is_own(number) }
  has_totals = freight == :may_be_once
  headers = tables.find_headers(all, with_totals: has_totals)
  above_rows = Set.of(headers.filter_map(header => header))
  reads_columns = wanted.any(label => label.place == :column)
  sought = wanted.map(label => Sought(label))
  openers = headings.seek(known, before: headings.address_leads(wanted, freight))
  columns = List.filled_by(all.size, at => if above_rows.has(at) {
    known_columns(all[at], sought)
  } else {
    List<Column>()
  })

  hours_columns = Map.of(above_rows.keys(), header => (header, hours.columns_in(all[header])))

  var lines = List<Line>(), names: tables.Names? = none, unread_names: Int? = none
  for number, line in all {
    invariant lines.size == number and every at, done in lines { done.tokens == all[at] }
    invariant has_headings_in_place(lines)
    invariant every at, done in lines {
      every hit in done.hits { is_on_line(all, at, hit) }
    }

    // A row that doesn't line up, or has no figures, can't be read. Its heading is still found, so
    // that it holds the load.
    is_row = headers[number] is not none or (reads_columns and tables.cells_of(line).size >= 3)
    opening =
      headings.find_opening(line, number, openers, is_row, may_name_columns: above_rows.has(number))
    var hits = headers[number].map(header => column_hits(all, header, number, columns[header]))
      else List<Hit>()

    // Names with a figure aren't read, since "Gross (1,000 kg)" would pass for "Gross (kg)". They
    // still end the table above them.
    second_names = if hits.is_empty() { none } else { unread_names }
    if second_names is not none { hits.clear() }
    if above_rows.has(number) {
      (names, unread_names) = (tables.Names(line), none)
    } else if reads_columns
        and unread_names is none
        and names?.are_replaced_by(line, opening is not none) == true {
      unread_names = number
    }

    if hits.is_empty() and not tables.is_header(line) {
      hits = if has_totals {
        labels.find_with_totals(line, number, sought, opening is not none)
      } else {
        labels.find_hits(line, number, sought, opening is not none)
      }
    } else if has_totals and opening is none and is_total_row(line, hits) {
      hits =
        hits.filter(hit => hit.label.field.is_amount()).map(hit => Hit { ..hit, is_total: true })
    }

    prove every hit in hits { is_on_line(all, number, hit) }
    hours_cells = headers[number].map(header => filled_cells(line, number, hours_columns[header]))
      else List<Span>()
    lines.push(Line { tokens: line, opening, hits, hours_cells, second_names })
  }

  for number in 0..lines.size {
    invariant lines.size == all.size and every at, line in lines { line.tokens == all[at] }
    invariant has_headings_in_place(lines) and has_hits_in_place(lines)

    lines[number].hits = with_lines_below(lines, number, wrapping)
  }

  lines
}

// A hit as it's first found, before any lines under it are added.
spec fn is_on_line(all: [List<Token>], number: Int, hit: Hit) -> Bool {
  0 <= hit.at.line <= number < all.size
    and tokens.says_something(all[hit.at.line])
    and tokens.says_something(all[number])
    and hit.has_value_on(number)
}

// A row with a date may be a stop at "Total Wine" whose heading isn't known.
fn is_total_row(row: [Token], hits: [Hit]) -> Bool {
  window = hits.first_where(hit => hit.label.field == :window)?.value.first()
  has_date = window is some(span)
    and row.any(token => token.shape == :number and span.start <= token.start < span.end)
  row.any(token => token.says_total()) and not has_date
}

// A column whose name is one of the layout's labels.
data Column { index: Int, name: tables.Cell, label: Label }

fn known_columns(header: [Token], sought: [Sought]) -> List<Column> {
  var columns = List<Column>()
  for index, name in tables.cells_of(header) {
    words = phrases.name_key(header[name.start..name.end])
    label = sought.first_where(one => one.label.place == :column and one.words == words)?.label
      else continue
    columns.push(Column { index, name, label })
  }

  columns
}

fn column_hits(all: [List<Token>], header: Int, row: Int, columns: [Column]) -> List<Hit> {
  claim every hit in result { hit.at.line == header and hit.has_value_on(row) }

  cells = tables.cells_of(all[row])
  var hits = List<Hit>()
  for column in columns {
    cell = cells[column.index]
    value: List<Span> = if cell.start < cell.end {
      [span_of(all[row], row, cell.start, cell.end)]
    } else {
      []
    }

    at = span_of(all[header], header, column.name.start, column.name.end)
    hits.push(Hit { label: column.label, at, value })
  }

  hits
}

fn filled_cells(row: [Token], number: Int, columns: [Int]) -> List<Span> {
  if columns.is_empty() { return [] }
  cells = tables.cells_of(row)
  filled = columns.map(at => cells[at]).filter(cell => cell.start < cell.end)
  filled.map(cell => span_of(row, number, cell.start, cell.end))
}

// A line's hits, with the unlabelled lines under it added to the value that they belong to.
fn with_lines_below(lines: [Line], number: Int, wrapping: [Field]) -> List<Hit> {
  proved require 0 <= number < lines.size
  proved require every hit in lines[number].hits {
    is_in_place(lines, number, hit) and not lines[number].is_blank()
  }

  claim every hit in result { is_in_place(lines, number, hit) }

  line = lines[number]
  last = line.hits.last() else return []
  free = free_lines(lines[number + 1..])
  var hits = line.hits, owner = hits.size - 1
  var count = usual_lines(line.tokens, last, free, wrapping)

  for at, hit in line.hits {
    if hit.label.field == :address and not parts_after(line, at).is_empty() {
      hits[at].left_out = [number]
    }
  }

  // An address ends at its postal code, whatever is usual for its sender. It can run on beside a
  // form's other labels, but not from a table's cell or the middle of a sentence.
  if hits.find_last_where(hit => hit.label.field == :address) is some(at) {
    place = hits[at].label.place
    can_run_on = place != :column and (at == owner or (count == 0 and place != :inline))
    parts = parts_after(line, at)
    below = number + 1 + count
    if lines_to_code(line.tokens, hits[at], parts + free) is some(needed)
        and (can_run_on or needed <= parts.size) {
      taken = min(needed, parts.size)
      hits[at] = with_parts(hits[at], number, parts[..taken])
      if can_run_on { (owner, count) = (at, needed - taken) }
    } else if below < lines.size and lines[below].starts_unlabelled() {
      hits[at].left_out.push(below)
    }
  }

  hits[owner].value += List.filled_by(
    count,
    at => span_of(free[at], number + 1 + at, 0, free[at].size),
  )
  hits
}

// The unlabelled parts that bars, bullets or tabs divide from a value, up to the line's next label.
fn parts_after(line: Line, index: Int) -> List<List<Token>> {
  var parts = List<List<Token>>()
  hit = line.hits[index]
  if hit.label.place == :column { return parts }
  start = line.tokens.partition_point(token => token.start < (hit.value.last() else hit.at).end)
  var end = line.tokens.size
  if line.hits.get(index + 1) is some(next) {
    limit = min(next.at.start, (next.value.first() else next.at).start)
    end = line.tokens.partition_point(token => token.start < limit)
  }

  rest = line.tokens[start..max(start, end)]
  for at, token in rest {
    if phrases.is_separator(token.text) {
      parts.push([])
    } else if (token.shape == :word and parts.is_empty())
        or (token.gap > 1 and phrases.starts_any_label(rest, at)) {
      break
    } else if not parts.is_empty() {
      parts[parts.size - 1].push(token)
    }
  }

  parts.retain(part => part.any(token => token.shape != :symbol))
  parts.truncate(parts.find_where(part => not is_plain(part)) else parts.size)
  parts
}

// They stay one span, since a line may have thousands.
fn with_parts(hit: Hit, number: Int, parts: [List<Token>]) -> Hit {
  last = parts.last()?.last_where(token => not labels.is_loose_end(token))
    else return Hit { ..hit, left_out: [] }
  start = hit.value.first()?.start else parts[0][0].start
  Hit { ..hit, value: [Span { line: number, start, end: last.end }], left_out: [] }
}

// The lines before the next heading, label or blank line.
fn free_lines(rest: [Line]) -> List<List<Token>> {
  end = rest.find_where(
    line => line.opening is not none or not line.hits.is_empty() or not is_plain(line.tokens)
  )
  rest[..end else rest.size].map(line => line.tokens)
}

// Whether a line has something to say, and is neither labelled nor a sign-off.
pub fn is_plain(line: [Token]) -> Bool {
  first = line.find_where(token => token.shape != :symbol) else return false
  if phrases.begins_closing(line) { return false }
  line[first].text == "attn" or not phrases.starts_any_label(line, first)
}

// How many lines carry on a line's last value, or hold it if only its label is on that line. An
// address also goes on after a comma, and over indented lines.
fn usual_lines(labelled: [Token], last: Hit, free: [List<Token>], wrapping: [Field]) -> Int {
  if last.label.place is :column | :trailing { return 0 }
  if wrapping.has(last.label.field) { return free.size }
  needed = if last.value.is_empty() { min(free.size, 1) } else { 0 }
  if last.label.field != :address { return needed }
  for at in needed..free.size {
    ending = if at == 0 { labelled.last()?.text } else { free[at - 1].last()?.text }
    if ending != "," and free[at][0].start <= labelled[0].start { return at }
  }

  free.size
}

// How many more parts or lines an address needs to reach its postal code, if it has one.
fn lines_to_code(labelled: [Token], address: Hit, free: [List<Token>]) -> Int? {
  own = labelled.filter(token => address.value.any(span => span.start <= token.start < span.end))
  if has_code(own, []) { return 0 }
  for at, line in free {
    if has_code(line, if at == 0 { own } else { free[at - 1] }) { return at + 1 }
  }

  none
}
