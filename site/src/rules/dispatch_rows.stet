// Rows for the dispatch system, with one for each stop of each released load.
import csv
import fields
import ./amounts
import ./desk { Request }
import ./emails { Email }
import ./loads { Load }
import ./stops { Field }
import ./tracing

pub data DispatchRow {
  id: Int,
  load: Text,
  stop: Int,
  kind: Text,
  address: Text,
  opens: Text,
  closes: Text,
  pallets: Int,
  pounds: Int,
  pallets_aboard: Int,
  pounds_aboard: Int,
  trailer: Text,
  sender: Text,
  subject: Text,
  source: Text,
}

pub DispatchRow is fields.Fields

pub fn rows_of(requests: [Request]) -> List<DispatchRow> {
  var rows = List<DispatchRow>()
  for request in requests {
    load = request.released else continue
    email = Email(request.text)
    for at in 0..load.route.size { rows.push(row_for(request, email, load, at)) }
  }

  rows
}

fn row_for(request: Request, email: Email, load: Load, at: Int) -> DispatchRow {
  stop = load.route[at]
  aboard = loads.aboard_after(load.route[..=at])
  DispatchRow {
    id: request.id,
    load: request.number(),
    stop: at + 1,
    kind: stop.kind.title,
    address: stop.address,
    opens: "{stop.window.opens.date} {stop.window.opens.clock()}",
    closes: "{stop.window.closes.date} {stop.window.closes.clock()}",
    pallets: stop.pallets,
    pounds: amounts.pounds(stop.grams),
    pallets_aboard: aboard.pallets,
    pounds_aboard: aboard.pounds,
    trailer: load.trailer.name,
    sender: email.sender()?.address else "",
    subject: email.subject() else "",
    source: Field.all.map(field => tracing.cite(email, stop.sources, field)).join("; "),
  }
}

const header: List<Text> = [
  "load", "stop", "type", "address", "opens", "closes", "pallets", "weight_lb", "pallets_aboard",
  "weight_aboard_lb", "trailer", "sender", "subject", "source",
]

fn DispatchRow.cells(self) -> List<Text> {
  [
    @load,
    "{@stop}",
    @kind,
    @address,
    @opens,
    @closes,
    "{@pallets}",
    "{@pounds}",
    "{@pallets_aboard}",
    "{@pounds_aboard}",
    @trailer,
    @sender,
    @subject,
    @source,
  ]
}

pub fn as_cells(rows: [DispatchRow]) -> List<List<Text>> { [header] + rows.map(row => row.cells()) }

// A stranger wrote these cells, so any that a spreadsheet would run as a formula is disarmed.
pub fn as_csv(rows: [DispatchRow]) -> Text {
  var writer = csv.Writer.for_people(',')
  for cells in as_cells(rows) { writer.write_row(cells) }
  writer.take_text()
}
