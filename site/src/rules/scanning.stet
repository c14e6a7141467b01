// Finds every heading and label of a layout in an email's own words.
import ./columns { Table }
import ./emails { Email }
import ./extents
import ./findings { Line, has_headings_in_place, has_hits_in_place, has_only_own_words }
import ./headings
import ./labels { Sought }
import ./layouts { Freight, Heading, Hit, Label, Opening }
import ./stops { Field, Span }
import ./tables
import ./tokens { Token }

pub fn scan(
  email: Email,
  known: [Heading],
  wanted: [Label],
  wrapping: [Field],
  freight: Freight = :at_every_stop,
) -> List<Line> {
  claim result.size == email.lines.size
  claim has_only_own_words(result, email)
  claim every at, line in result { line.tokens == tokens.tokenize(email.own[at]) }
  claim has_headings_in_place(result) and has_hits_in_place(result)

  all = email.own.map(line => tokens.tokenize(line))
  prove every number, line in all { line.is_empty() or email.is_own(number) }
  sought = wanted.map(label => Sought(label))
  headers = tables.find_headers(all, with_totals: freight == :may_be_once)
  found = columns.find_tables(all, headers, sought)
  openings = find_openings(all, headers, found, known, wanted, freight)
  second_names = columns.second_names(all, found, openings)

  var lines = List<Line>()
  for number, line in all {
    invariant lines.size == number and every at, done in lines { done.tokens == all[at] }
    invariant has_headings_in_place(lines)
    invariant every at, done in lines {
      every hit in done.hits { is_on_line(all, at, hit) }
    }

    header = headers[number]
    cells = if header is some(at) and second_names[number] is none {
      found[at].hits_in(all, at, number)
    } else {
      List<Hit>()
    }

    hits = hits_on(line, number, cells, openings[number] is not none, sought, freight)
    prove every hit in hits { is_on_line(all, number, hit) }
    lines.push(Line {
      tokens: line,
      opening: openings[number],
      hits,
      hours_cells: header.map(at => found[at].hours_cells_in(line, number)) else List<Span>(),
      second_names: if header is none { none } else { second_names[number] },
    })
  }

  for number in 0..lines.size {
    invariant lines.size == all.size and every at, line in lines { line.tokens == all[at] }
    invariant has_headings_in_place(lines) and has_hits_in_place(lines)

    lines[number].hits = extents.whole_hits(lines, number, wrapping)
  }

  lines
}

// A hit as it's first found, before any lines under it are added.
spec fn is_on_line(all: [List<Token>], number: Int, hit: Hit) -> Bool {
  0 <= hit.at.line <= number < all.size
    and tokens.says_something(all[hit.at.line])
    and tokens.says_something(all[number])
    and hit.has_value_on(number)
}

// The heading on each line, if it has one.
fn find_openings(
  all: [List<Token>],
  headers: [Int?],
  found: Map<Int, Table>,
  known: [Heading],
  wanted: [Label],
  freight: Freight,
) -> List<Opening?> {
  sought = headings.seek(known, before: headings.address_leads(wanted, freight))
  reads_columns = wanted.any(label => label.place == :column)
  List.filled_by(all.size, at => {
    // A row that doesn't line up, or has no figures, can't be read. Its heading is still found, so
    // that it holds the load.
    is_row = headers[at] is not none or (reads_columns and tables.cells_of(all[at]).size >= 3)
    headings.find_opening(all[at], at, sought, is_row, may_name_columns: found.has(at))
  })
}

// A row has the `cells` that were read from it, and any other line has the labels that are on it.
fn hits_on(
  line: [Token],
  number: Int,
  take cells: List<Hit>,
  has_heading: Bool,
  sought: [Sought],
  freight: Freight,
) -> List<Hit> {
  has_totals = freight == :may_be_once
  if cells.is_empty() and not tables.is_header(line) {
    if has_totals {
      return labels.find_with_totals(line, number, sought, has_heading)
    }

    return labels.find_hits(line, number, sought, has_heading)
  }

  if has_heading or not has_totals or not columns.is_total_row(line, cells) { return cells }
  cells.filter(hit => hit.label.field.is_amount()).map(hit => Hit { ..hit, is_total: true })
}
