import ./explaining { cautions, why_held }
import ./layouts { Heading, Label, Place }
import ./scanning
import ./tenders { ready, tender, tender_addresses, tender_stops }

const known: List<Heading> = [
  Heading { kind: :pickup, text: "Pickup" },
  Heading { kind: :delivery, text: "Drop" },
]

// Gives the values of each stop, and then those of each run of strays.
pub fn outline(text: Str, place: Place = :colon, wrapping: [Field] = []) -> List<Text> {
  email = Email(text)
  wanted = Field.all.map(field => Label { field, place, text: field.name })
  grouping = group(scanning.scan(email, known, wanted, wrapping))
  grouping.blocks.map(block => "{block.opening.heading.kind.name}: {values(email, block.hits)}")
    + grouping.strays.map(run => "stray: {values(email, run)}")
}

fn values(email: Email, hits: [Hit]) -> Text {
  in_order = hits.sorted_by(hit => Int(hit.label.field))
  in_order.map(hit => hit.value.map(span => email.text_at(span)).join("/")).join(" ")
}

test "labels belong to the heading above them" {
  text = "Weight: 9\n1. PICKUP\nPallets: 4\nAddress: A\n\nDrop #2 - Reno\n\nAddress: B"
  expect outline(text) == ["pickup: A 4", "delivery: B", "stray: 9"]
}

test "a heading's word doesn't always begin a stop" {
  text = each("Pickup date: 3/4", "Pickup #88213", "Pickup #: 5", "Drop-trailer", "Call at pickup")
  expect outline(text).is_empty()
}

test "a signature's address isn't part of the last stop" {
  stop = "Drop\nAddress: A\nWindow: W\nPallets: 4\nWeight: 9\n"
  expect outline("{stop}\nAnn\nAddress: HQ") == ["delivery: A W 4 9", "stray: HQ"]
  expect outline("{stop}Address: B") == ["delivery: A B W 4 9"]
}

test "a value may be under its label, but is never taken from the next label" {
  expect outline("Drop\nPallets:\n4\nThanks") == ["delivery: 4"]
  expect outline("Drop\nPallets:\nCases: 40") == ["delivery: "]
}

test "a table is read by the names of its columns, in any order" {
  text = each(
    "Type | Address | Pallets\n---|---|---\nPickup | A | 4\nDrop | B | 3\n | Total | 7",
    "Pallets\tType\tAddress\n4\tPickup\tA\n3\tDrop\tB",
    "Address   Pallets  Type\nA         4        Pickup\nB         3        Drop",
  )

  expect outline(text, place: :column) == ["pickup: A 4", "delivery: B 3"]
}

test "a second table is read by its own columns" {
  text = "Type | Pallets | Weight\nPickup | 4 | 900\nTotals | 4 | 900\n\nType | Weight | Pallets\nDrop | 800 | 3"
  expect outline(text, place: :column) == ["pickup: 4 900", "delivery: 3 800"]
}

test "a cell isn't read if its column is renamed, or its row doesn't line up" {
  expect outline("Type | Address | Cases\nDrop | B | 3", place: :column) == ["delivery: B"]
  expect outline("Type | Address | Pallets | Weight\nDrop | B | 900", place: :column)
    == ["delivery: "]
}

test "a stop carries on past a blank line under its heading, or before one of its labels" {
  text = each(
    "Drop\n----\n\nAcme Foods\nAddress: A\nPallets: 4",
    "Drop\nAddress: A\nPO: 7\n\n2) Pallets: 4\nTemp: 34F",
    "Drop\nPallets: 4\nDo not stack\nAddress: A",
    "Drop\nAddress: A\n> Pallets: 3\nPallets: 4",
  )

  expect outline(text) == ["delivery: A 4"]
}

test "a stop carries on past a blank line into a table of its own" {
  text = "Drop\nDock 2\n\nItem | Pallets | Weight{each("\n", "\n\n")}Limes | 4 | 9"
  expect outline(text, place: :column) == ["delivery: 4 9"]
}

test "a sentence under a stop doesn't give it a number" {
  expect outline("Drop 4 pallets\n\nIn all it's 9 weight", place: :trailing)
    == ["delivery: 4 pallets", "stray: 9 weight"]
}

test "a delivery doesn't get the address in the signature" {
  signed =
    "{tender_stops}\n\nThanks,\nValley Crest Packing\nAddress: 410 Orchard Rd, Fresno, CA 93706"
  expect ready(tender(signed), :address) == tender_addresses
  expect why_held(tender(signed.replace("Address: Bolt", "Ship to: Bolt")))
    == "Stop 2: No “Address” label."
}

test "a delivery doesn't get the weight of the whole load" {
  unweighed = tender_stops.trim_suffix("\nWeight: 9,000 lbs")
  found = tender("{unweighed}\n\nLOAD TOTALS\nWeight: 9,000 lbs")
  expect why_held(found) == "Stop 2: No “Weight” label."
  expect cautions(found) == ["“Weight” on line 17 is outside every stop, and wasn't used."]
}

test "a signature with no blank line above it doesn't give a delivery its address" {
  renamed = tender_stops.replace("Address: Bolt", "Ship to: Bolt")
  found = tender("{renamed}\nThanks,\nMarisol\nAddress: 410 Orchard Rd, Fresno, CA 93706")
  expect why_held(found) == "Stop 2: No “Address” label."
}

test "a bare label under the last stop isn't taken for its address in silence" {
  short = tender_stops.replace("Address: {tender_addresses[1]}\n", "")
  found = tender("{short}\n\nAddress: 410 Orchard Rd, Fresno, CA 93706")
  expect cautions(found)
    == ["Stop 2's address is under a blank line, so it may not be that stop's own."]
}

test "any value that's set apart from its stop is pointed out, unless all the stops are so" {
  (field, gap) = (each(Field.all), each("\n\n", "\n--\n", "\n\nPhone: 555\n\n"))
  plain = tender_stops.split_text("\n\n").map(stop => Text(stop))
  parted = plain.map(stop => {
    var lines = stop.lines().map(line => Text(line))
    moved = lines.remove(1 + Int(field))
    "{lines.join("\n")}{gap}{moved}"
  })

  note = "'s {field.noun} is under a blank line, so it may not be that stop's own."
  expect cautions(tender("{plain[0]}\n\n{parted[1]}")) == ["Stop 2{note}"]
  expect cautions(tender("{parted[0]}\n\n{plain[1]}")) == ["Stop 1{note}"]
  alike = tender(parted.join("\n\n"))
  expect alike.verdict is :ready(_) and cautions(alike).is_empty()
}

test "a stop may have a blank line after each of its lines" {
  found = tender(tender_stops.replace("93706", "93706\nPO: 4471").replace("\n", "\n\n"))
  expect ready(found, :address) == tender_addresses and cautions(found).is_empty()
  for field in Field.all {
    expect ready(found, field) == ready(tender(tender_stops), field)
  }
}
