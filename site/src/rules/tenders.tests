// What the tests of whole emails share.
import ../samples/samples
import ./desk { Request }
import ./emails { Email }
import ./explaining
import ./layouts { Freight, Layout }
import ./reviews { Review, review }
import ./selecting
import ./stops { Field, Span }

// An email as the page reviews it at a first visit, with every layout set to `freight`.
pub fn reviewed(
  text: Str,
  order: List<Int> = [],
  trailer_id: Int = 1,
  skips: List<Int> = [],
  freight: Freight = :at_every_stop,
) -> Review {
  saved = samples.first_desk()
  request = Request { id: 1, text, received: samples.received, trailer_id, order, skips }
  review(request, saved.layouts.map(one => Layout { ..one, freight }), saved.trailers)
}

pub fn reviewed_once(text: Str, order: List<Int> = [], skips: List<Int> = []) -> Review {
  reviewed(text, order: order, skips: skips, freight: :may_be_once)
}

pub const tender_top = """
  From: Marisol Vega <marisol@valleycrest.example>
  Date: Fri, 8 Jan 2027 07:00:00 -0800
  Subject: Tender 88300
  """

pub const tender_stops = """
  PICKUP 1
  Address: Acme, 15 Mill Rd, Fresno, CA 93706
  Ready: 1/12 6-9am
  Pallets: 10
  Weight: 9,000 lbs

  DELIVERY 1
  Address: Bolt, 20 Bay St, Reno, NV 89502
  Due: 1/14 6-9am
  Pallets: 10
  Weight: 9,000 lbs
  """

pub fn tender(body: Str) -> Review { reviewed("{tender_top}\n\n{body}") }

// Its stops are on lines 5 to 9 and 11 to 15.
pub fn tender_with(changes: [(Int, Text)]) -> Text {
  edited("{tender_top}\n\n{tender_stops}", changes)
}

// What each stop shows for a field. It's empty unless the load is ready.
pub fn ready(found: Review, field: Field) -> List<Text> {
  if found.verdict is not :ready(_) { return [] }
  found.reading.drafts.map(draft => explaining.describe(draft, field))
}

// The banner's sentence, and then each warning.
pub fn said(found: Review) -> List<Text> {
  banner = if found.verdict is :ready(load) {
    explaining.summary(load)
  } else {
    explaining.why_held(found) else panic("it's held")
  }

  [banner] + explaining.cautions(found)
}

pub const feed_run = """
  From: Dale Ostrander <dale@prairiefeed.example>
  Date: Fri, 8 Jan 2027 07:00:00 -0600
  Subject: Feed run

  Pick up 8 pallets (16,000 lbs) at Mill, 2 Elevator Rd, Salina KS on Jan 13 7-9am.
  Drop 8 pallets (16,000 lbs) at Co-op, 710 Rail St, York NE on Jan 14 8-11am.
  """

pub const paper_run = """
  From: Luc Tremblay <luc@nordlac.example>
  Date: Fri, 8 Jan 2027 07:00:00 -0500
  Subject: Paper run

  Type | Site | Slot | Skids | Gross (kg)
  PU | Mill, 12 rue du Quai, Windsor, QC | 12/01/2027 07h00-09h00 | 12 | 6 000
  DEL | Maple, 55 Pine St, Burlington, VT | 13/01/2027 08h00-10h00 | 12 | 6 000
  """

pub const cole_row = "DEL | Cole, 3 Oak St, Troy, NY | 13/01/2027 14h00-17h00 | 2 | 1 000"

pub const second_leg = """
  PU | Depot, 480 rue King, Sherbrooke, QC | 14/01/2027 10h30-12h00 | 8 | 4 000
  DEL | Dane, 9 Ash St, Albany, NY | 15/01/2027 14h00-17h00 | 8 | 4 000
  """

test "all three emails are ready as they stand" {
  found = each(tender(tender_stops), reviewed(feed_run), reviewed(paper_run))
  expect ready(found, :address).size == 2 and explaining.cautions(found).is_empty()
}

// Its pallets are on lines 8, 14 and 19, and its only weight is on line 9.
pub const split_tender = tender_top + "\n\n" + """
  PICKUP 1
  Address: Acme, 15 Mill Rd, Fresno, CA 93706
  Ready: 1/12 6-9am
  Pallets: 22
  Weight: 41,500 lbs

  DELIVERY 1
  Address: Bolt, 20 Bay St, Reno, NV 89502
  Due: 1/14 6-9am
  Pallets: 10

  DELIVERY 2
  Address: Cole, 3 Oak St, Elko, NV 89801
  Due: 1/14 1-3pm
  Pallets: 12
  """

pub fn split_with(changes: [(Int, Text)]) -> Text { edited(split_tender, changes) }

// An email with some lines replaced, each by its number. An empty text deletes the line.
fn edited(email: Str, changes: [(Int, Text)]) -> Text {
  var lines = List<Text>()
  for at, line in email.lines() {
    match changes.first_where(change => change.0 == at + 1) {
      some((_, text)) => if not text.is_empty() { lines.push(text) }
      none => lines.push(line)
    }
  }

  lines.join("\n")
}

const lodi = """
  PICKUP 2
  Address: Dane, 9 Ash St, Lodi, CA 95240
  Ready: 1/12 1-3pm
  Pallets: 2
  Weight: 2,500 lbs
  """

pub const second_pickup = split_with([(14, "Pallets: 10\n\n{lodi}"), (19, "Pallets: 14")])

pub const split_table = """
  From: luc@nordlac.example
  Date: Fri, 8 Jan 2027 07:00:00 -0800
  Subject: Tender 88300

  Type | Site | Slot | Skids | Gross (kg)
  PU | Mill, 12 rue du Quai, Windsor, QC | 12/01/2027 07h00-09h00 | 12 | 12 600
  DEL | Maple Press, 55 Pine St, Burlington, VT | 13/01/2027 08h00-10h00 | 5 |
  DEL | Hudson Carton, 9 Erie Blvd, Albany, NY | 13/01/2027 14h00-17h00 | 7 |
  """

pub const bare_drop = feed_run.replace("Drop 8 pallets (16,000 lbs) at", "Drop at")

// Its stops begin on lines 5, 11 and 17.
pub const called_off = tender_top + "\n\n" + """
  PICKUP 1
  Address: Acme, 15 Mill Rd, Fresno, CA 93706
  Ready: 1/12 6-9am
  Pallets: 10
  Weight: 9,000 lbs

  DELIVERY 1 - CANCELED
  Address: Cole, 3 Oak St, Elko, NV 89801
  Due: 1/13 1-3pm
  Pallets: 4
  Weight: 3,600 lbs

  DELIVERY 2
  Address: Bolt, 20 Bay St, Reno, NV 89502
  Due: 1/14 6-9am
  Pallets: 10
  Weight: 9,000 lbs
  """

pub fn called_off_with(changes: [(Int, Text)]) -> Text { edited(called_off, changes) }

pub fn dane(pallets: Int, pounds: Str) -> Text {
  "PICKUP 2\nAddress: Dane, 9 Ash St, Lodi, CA 95240\nReady: 1/12 1-3pm\nPallets: {pallets}\nWeight: {pounds} lbs"
}

pub const two_mills = """
  From: dale@prairiefeed.example
  Date: Fri, 8 Jan 2027 07:00:00 -0800
  Subject: Tender 88300

  Pick up 8 pallets, total 16,000 lbs at Mill, 2 Elevator Rd, Salina KS on Jan 13 7-9am.
  Pick up 2 pallets (3,000 lbs) at Barn, 4 Elm Rd, Hays KS on Jan 13 1-3pm.
  Drop at Co-op, 710 Rail St, York NE on Jan 14 8-11am.
  """

// The banner of a load that has just Acme and Bolt.
pub const tender_summary = "2 stops. 10 pallets on, 10 off. 9,000 lb at its heaviest."

pub const skip_note =
  "A stop is skipped, and a value is worked out. Do the email's figures still count that stop?"

// All that can be clicked in a lesson.
pub fn all_words(email: Email) -> List<Span> {
  List
    .filled_by(email.own.size, line => selecting.words_on(email.own[line], line))
    .flat_map(words => words)
}

// The sample senders, by how each writes its stops.
pub table Shipper | domain: Str {
  lines           | "valleycrest.example"
  columns         | "nordlac.example"
  sentences       | "prairiefeed.example"
}

pub const tender_addresses: List<Text> = [
  "Acme, 15 Mill Rd, Fresno, CA 93706",
  "Bolt, 20 Bay St, Reno, NV 89502",
]

// The feed run, with other words for its count and its weight at both stops.
pub fn feed_with(words: Str) -> Review {
  reviewed(feed_run.replace("8 pallets (16,000 lbs)", words))
}

// The first stop's pallets and weight, if the load is ready with no warning.
pub fn first_freight(found: Review) -> Text? {
  if not explaining.cautions(found).is_empty() { return none }
  "{try ready(found, :pallets).first()}, {try ready(found, :weight).first()}"
}

pub const per_pallet = "Stop 1: The weight may be for each pallet."
