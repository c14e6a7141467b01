// Tables in an email. A cell is read by the name of its column, and never by which column it is.
import ./dates
import ./phrases
import ./tokens { Token }

// These are positions among the line's tokens. They're equal if the cell is empty.
pub data Cell { start: Int, end: Int }

// Cells are divided by bars or tabs, or else by runs of spaces.
pub fn cells_of(line: [Token]) -> List<Cell> {
  is_ruled = line.any(token => token.text is "|" | "\t")
  var cells = List<Cell>(), start = 0
  for at, token in line {
    if token.text is "|" | "\t" {
      cells.push(Cell { start, end: at })
      start = at + 1
    } else if not is_ruled and at > 0 and token.gap > 1 {
      cells.push(Cell { start, end: at })
      start = at
    }
  }

  cells.push(Cell { start, end: line.size })
  cells
}

pub fn is_header(line: [Token]) -> Bool {
  claim if result { tokens.says_something(line) }

  named =
    cells_of(line).count(cell => line[cell.start..cell.end].any(token => token.shape == :word))
  named >= 3 and line.all(token => token.shape != :number and token.text != ":")
}

spec fn is_row_under(lines: [List<Token>], header: Int, row: Int) -> Bool {
  0 <= header < row < lines.size
    and tokens.says_something(lines[header])
    and tokens.says_something(lines[row])
}

// For each line that's a row of a table, gives the line that names its columns. A row with too
// many or too few cells has none, since there's no telling which of them is which. Nor has
// a row that begins with "Total", unless it's asked for `with_totals`.
pub fn find_headers(lines: [List<Token>], with_totals: Bool = false) -> List<Int?> {
  claim result.size == lines.size
  claim every row, found in result {
    if found is some(header) { is_row_under(lines, header, row) }
  }

  var headers = List<Int?>(), latest: Int? = none, width = 0
  for number, line in lines {
    invariant if latest is some(header) {
      0 <= header < number and tokens.says_something(lines[header])
    }

    size = cells_of(line).size
    says_total = line.first_where(token => token.shape == :word)?.says_total()
    is_total_row = with_totals and says_total == true and size == width
    if is_header(line) and not is_total_row { (latest, width) = (number, size) }
    is_row = latest != number and size == width and (says_total == false or is_total_row)
    headers.push(if is_row { latest } else { none })
  }

  headers
}

// The names of a table's columns, as they're compared.
pub data Names { keys: Set<List<Text>>, width: Int }

pub fn Names.new(header: [Token]) -> Names {
  keys = cells_of(header).map(cell => phrases.name_key(header[cell.start..cell.end]))
  Names { keys: Set.of(keys.filter(key => not key.is_empty())), width: keys.size }
}

// Whether a line under these names gives new ones, though it has a figure or a colon. One with a
// heading is a stop unless it plainly repeats them, since its cells may be like "12 pallets".
pub fn Names.are_replaced_by(self, line: [Token], has_heading: Bool) -> Bool {
  cells = cells_of(line).map(cell => line[cell.start..cell.end])
  repeats = cells.count(
    cell => @keys.has(phrases.name_key(cell)) and not (has_heading and has_number(cell))
  )

  if repeats >= 2 { return true }
  is_row = has_heading or (cells.size == @width and cells[1..].any(is_figure))
  named = cells.count(cell => cell.any(token => token.shape == :word) and not is_figure(cell))
  not is_row and named >= 3 and (repeats == 1 or cells.size >= @width - 1)
}

fn has_number(cell: [Token]) -> Bool { cell.any(token => token.shape == :number) }

// It's like "6 000 kg" or "Jan 14 8am", and not like "Day 2".
fn is_figure(cell: [Token]) -> Bool {
  has_number(cell)
    and cell.all(
      token => token.shape != :word or token.text.size <= 2 or dates.may_start_date(token)
    )
}
