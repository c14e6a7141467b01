// Reads a table's rows by the names of its columns.
import ./clocks { is_hours_word }
import ./labels { Sought }
import ./layouts { Hit, Label, Opening }
import ./phrases { span_of }
import ./stops { Span }
import ./tables { Names }
import ./tokens { Token }

// The columns that a layout knows, and the positions of those whose names are like "Open".
pub type Table { known: List<Column>, hours: List<Int> }

// Each table that has rows, by the line that names its columns.
pub fn find_tables(all: [List<Token>], headers: [Int?], sought: [Sought]) -> Map<Int, Table> {
  Map.of(Set.of(headers.filter_map(header => header)).keys(), header => {
    (header, Table { known: known_columns(all[header], sought), hours: hours_columns(all[header]) })
  })
}

// A column whose name is one of the layout's labels.
data Column { index: Int, name: tables.Cell, label: Label }

fn known_columns(header: [Token], sought: [Sought]) -> List<Column> {
  var columns = List<Column>()
  for index, name in tables.cells_of(header) {
    words = phrases.name_key(header[name.start..name.end])
    label = sought.first_where(one => one.label.place == :column and one.words == words)?.label
      else continue
    columns.push(Column { index, name, label })
  }

  columns
}

fn hours_columns(header: [Token]) -> List<Int> {
  names = tables.cells_of(header)
  List.filled_by(names.size, at => at).filter(at => {
    header[names[at].start..names[at].end].any(token => is_hours_word(token.text))
  })
}

// For each line, the one above it that names its table's columns again, with a figure or a colon.
// Such names aren't read, since "Gross (1,000 kg)" would pass for "Gross (kg)". They still end the
// table above them.
pub fn second_names(
  all: [List<Token>],
  found: Map<Int, Table>,
  openings: [Opening?],
) -> List<Int?> {
  var above = List<Int?>(), names: Names? = none, second: Int? = none
  for number, line in all {
    above.push(second)
    if found.get(number) is some(next) {
      names = if next.known.is_empty() { none } else { Names(line) }
      second = none
    } else if second is none
        and names?.are_replaced_by(line, openings[number] is not none) == true {
      second = number
    }
  }

  above
}

pub fn Table.hits_in(self, all: [List<Token>], header: Int, row: Int) -> List<Hit> {
  claim every hit in result { hit.at.line == header and hit.has_value_on(row) }

  cells = tables.cells_of(all[row])
  var hits = List<Hit>()
  for column in @known {
    cell = cells[column.index]
    value: List<Span> = if cell.start < cell.end {
      [span_of(all[row], row, cell.start, cell.end)]
    } else {
      []
    }

    at = span_of(all[header], header, column.name.start, column.name.end)
    hits.push(Hit { label: column.label, at, value })
  }

  hits
}

pub fn Table.hours_cells_in(self, row: [Token], number: Int) -> List<Span> {
  if @hours.is_empty() { return [] }
  cells = tables.cells_of(row)
  filled = @hours.map(at => cells[at]).filter(cell => cell.start < cell.end)
  filled.map(cell => span_of(row, number, cell.start, cell.end))
}

// A row with a date may be a stop at "Total Wine" whose heading isn't known.
pub fn is_total_row(row: [Token], hits: [Hit]) -> Bool {
  window = hits.first_where(hit => hit.label.field == :window)?.value.first()
  has_date = window is some(span)
    and row.any(token => token.shape == :number and span.start <= token.start < span.end)
  row.any(token => token.says_total()) and not has_date
}
