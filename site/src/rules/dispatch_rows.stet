// Rows for the dispatch system, with one for each stop of each released load.
import csv
import fields
import ./amounts
import ./desk { Request }
import ./drafts { Draft }
import ./emails { Email }
import ./loads { Aboard, Load }
import ./reviews
import ./stops { Field }
import ./tracing

pub data DispatchRow {
  id: Int,
  load: Text,
  stop: Int,
  kind: Text,
  address: Text,
  opens: Text,
  closes: Text,
  pallets: Int,
  pounds: Int,
  pallets_aboard: Int,
  pounds_aboard: Int,
  trailer: Text,
  sender: Text,
  subject: Text,
  source: Text,
}

pub DispatchRow is fields.Fields

spec fn stop_count(requests: [Request]) -> Int {
  requests.sum(request => if request.released is some(load) { load.route.size } else { 0 })
}

// The row has the values of the stop at `at`, and what's aboard once that's made.
spec fn is_row_of(row: DispatchRow, request: Request, load: Load, at: Int) -> Bool {
  opaque

  stop = load.route[at]
  row.id == request.id
    and row.load == "L-{request.id}"
    and row.stop == at + 1
    and row.kind == (if stop.kind == :pickup { "Pickup" } else { "Delivery" })
    and row.address == stop.address
    and row.opens == "{stop.window.opens.date} {stop.window.opens.clock()}"
    and row.closes == "{stop.window.closes.date} {stop.window.closes.clock()}"
    and row.pallets == stop.pallets
    and amounts.is_nearest_pound(row.pounds, stop.grams)
    and Aboard { pallets: row.pallets_aboard, pounds: row.pounds_aboard }
      == loads.aboard_after(load.route[..=at])
    and row.trailer == load.trailer.name
}

// A load's rows come straight after those of the loads before it.
spec fn has_rows_of(rows: [DispatchRow], requests: [Request], index: Int) -> Bool {
  first = stop_count(requests[..index])
  if requests[index].released is some(load) {
    0 <= first <= rows.size - load.route.size
      and every at in 0..load.route.size { is_row_of(rows[first + at], requests[index], load, at) }
  } else {
    true
  }
}

pub fn rows_of(requests: [Request]) -> List<DispatchRow> {
  // Each stop of each released load has one row, in order, and there are no others.
  claim result.size == stop_count(requests)
  claim every index in 0..requests.size { has_rows_of(result, requests, index) }

  var rows = List<DispatchRow>()
  for request in requests {
    load = request.released else continue
    email = Email(request.text)
    drafts = load.route.map(reviews.as_draft)
    for at in 0..load.route.size { rows.push(row_for(request, email, load, drafts, at)) }
  }

  rows
}

fn row_for(request: Request, email: Email, load: Load, drafts: [Draft], at: Int) -> DispatchRow {
  claim is_row_of(result, request, load, at)

  stop = load.route[at]
  aboard = loads.aboard_after(load.route[..=at])
  DispatchRow {
    id: request.id,
    load: request.number(),
    stop: at + 1,
    kind: stop.kind.title,
    address: stop.address,
    opens: "{stop.window.opens.date} {stop.window.opens.clock()}",
    closes: "{stop.window.closes.date} {stop.window.closes.clock()}",
    pallets: stop.pallets,
    pounds: amounts.pounds(stop.grams),
    pallets_aboard: aboard.pallets,
    pounds_aboard: aboard.pounds,
    trailer: load.trailer.name,
    sender: email.sender()?.address else "",
    subject: email.subject() else "",
    source: Field.all
      .map(field => tracing.account_for(email, drafts, drafts[at], field))
      .join("; "),
  }
}

// A search never splits a load, since half of one wouldn't balance.
pub fn whole_loads(rows: [DispatchRow], matching: [DispatchRow]) -> List<DispatchRow> {
  claim result == rows.filter(row => any found in matching { found.id == row.id })

  wanted = Set.of(matching.map(row => row.id))
  rows.filter(row => wanted.has(row.id))
}

const header: List<Text> = [
  "load", "stop", "type", "address", "opens", "closes", "pallets", "weight_lb", "pallets_aboard",
  "weight_aboard_lb", "trailer", "sender", "subject", "source",
]

fn DispatchRow.cells(self) -> List<Text> {
  [
    @load,
    "{@stop}",
    @kind,
    @address,
    @opens,
    @closes,
    "{@pallets}",
    "{@pounds}",
    "{@pallets_aboard}",
    "{@pounds_aboard}",
    @trailer,
    @sender,
    @subject,
    @source,
  ]
}

// Each value is under the name that the dispatch system knows it by.
spec fn has_values(names: [Text], cells: [Text], row: DispatchRow) -> Bool {
  cells.size == names.size and every at, cell in cells {
    match names[at] {
      "load" => cell == row.load
      "stop" => cell.to_int() == row.stop
      "type" => cell == row.kind
      "address" => cell == row.address
      "opens" => cell == row.opens
      "closes" => cell == row.closes
      "pallets" => cell.to_int() == row.pallets
      "weight_lb" => cell.to_int() == row.pounds
      "pallets_aboard" => cell.to_int() == row.pallets_aboard
      "weight_aboard_lb" => cell.to_int() == row.pounds_aboard
      "trailer" => cell == row.trailer
      "sender" => cell == row.sender
      "subject" => cell == row.subject
      "source" => cell == row.source
      else => false
    }
  }
}

pub fn as_cells(rows: [DispatchRow]) -> List<List<Text>> {
  claim result.size == rows.size + 1 and result[0] == header
  claim every at, row in rows { has_values(header, result[at + 1], row) }

  [header] + rows.map(row => row.cells())
}

// A stranger wrote these cells, so any that a spreadsheet would run as a formula is disarmed.
pub fn as_csv(rows: [DispatchRow]) -> Text {
  var writer = csv.Writer.for_people(',')
  for cells in as_cells(rows) { writer.write_row(cells) }
  writer.take_text()
}
