// Where an address ends.
import ../samples/samples
import ./blocks { outline }
import ./explaining { cautions }
import ./forms { pickup, read_text }
import ./reviews { Review }
import ./tenders { feed_run, ready, reviewed, tender, tender_addresses, tender_stops }
import ./tracing

test "an address runs on if the layout says so, or if it was plainly wrapped" {
  text = "Drop\nAddress: Acme\n12 Main St\nPhone: 555"
  expect outline(text, wrapping: [:address]) == ["delivery: Acme/12 Main St"]
  expect outline(text) == ["delivery: Acme"]
  expect outline("Drop\nAddress: Acme,\n12 Main St\nReno NV 89502\nCall first")
    == ["delivery: Acme/12 Main St/Reno NV 89502"]
}

test "an address runs on to its ZIP code, and no further" {
  text = "Drop\nAddress: Acme, Inc.\n12 Main St\nReno NV 89502\nPO 88213"
  expect outline(text) == ["delivery: Acme, Inc./12 Main St/Reno NV 89502"]
}

test "an address ends at its code even if its sender's addresses wrap" {
  text = "Drop\nAddress:\nAcme\nToronto ON M5V 2T6\nCall first"
  expect outline(text, wrapping: [:address]) == ["delivery: Acme/Toronto ON M5V 2T6"]
}

test "an address doesn't run on into a signature" {
  text =
    pickup.replace("Site: 12  Main St\n", "") + "Site: 12 Main St\nThanks,\nAnn\nReno, NV 89502"
  found = read_text(text).drafts[0]
  expect found.address == :known("12 Main St") and found.leftovers.address_lines.is_empty()
}

fn with_pickup_at(address: Str) -> Review {
  tender(tender_stops.replace(tender_addresses[0], address))
}

test "an address keeps the line with its city and its code" {
  city = each(
    "Fresno, CA 93706-1234",
    "Toronto, ON M5V 2T6",
    "Fresno, California 93706",
    "Fresno, CA 93706 USA",
  )

  found = with_pickup_at("Acme, 15 Mill Rd\n{city}\nCall first")
  expect ready(found, :address) == ["Acme, 15 Mill Rd, {city}", tender_addresses[1]]
  expect cautions(found).is_empty()
}

fn with_drop_at(address: Str) -> Text { feed_run.replace("Co-op, 710 Rail St, York NE", address) }

test "Ontario's “ON” is part of a sentence's address" {
  address = "Maple Cold, 44 King St, Toronto, ON{each(" M5V 2T6", "")}"
  found = reviewed(with_drop_at(address))
  expect ready(found, :address).last() == address
  expect ready(found, :window)[1] == "Thu Jan 14, 08:00–11:00"
}

test "a sentence keeps its address in any province or state, in either case" {
  region = each("ON", "QC", "BC", "AB", "MB", "SK", "NS", "NB", "NL", "PE", "IN", "OR")
  address =
    "Maple Cold, 44 King St{each(", ", " ")}{region}{each("", " M5V 2T6", " K1A0B1, Canada")}"
  is_capitals = each(false, true)
  text = with_drop_at(address)
  found = reviewed(if is_capitals { text.upper_ascii() } else { text })
  expect ready(found, :address).last() == if is_capitals { address.upper_ascii() } else { address }
  expect ready(found, :window)[1] == "Thu Jan 14, 08:00–11:00" and cautions(found).is_empty()
}

test "an “on” in an address that isn't plainly Ontario is a label" {
  address = "Maple Cold, 44 King St, {each("on M5V 2T6", "On", "Stratford ON Avon")}"
  expect reviewed(with_drop_at(address)).verdict == :incomplete
}

test "a sentence in capitals is read" {
  expect ready(reviewed(feed_run.upper_ascii()), :window) == ready(reviewed(feed_run), :window)
}

test "every line of an address is cited" {
  found = with_pickup_at("Acme, 15 Mill Rd\nFresno, CA 93706")
  drafts = found.reading.drafts
  expect tracing.account_for(found.email, drafts, drafts[0], :address)
    == "Line 6, Address: “Acme, 15 Mill Rd Fresno, CA 93706”"
}

test "a city that's beyond a bar and a label isn't dropped in silence" {
  found = with_pickup_at("15 Mill Rd | PO: 4471 | Fresno, CA 93706")
  expect cautions(found) == ["Line 6 has a postal code that isn't in stop 1's address."]
}

test "a line that's left out of an address with no code is pointed out" {
  found = with_pickup_at("Acme, 15 Mill Rd\nFresno, CA")
  expect ready(found, :address) == ["Acme, 15 Mill Rd", tender_addresses[1]]
  expect cautions(found) == ["Line 7 was left out of stop 1's address, but may be part of it."]
}

fn part_left_out(line: Int) -> Text {
  "Line {line} has more that was left out of stop 1's address, but may be part of it."
}

test "an address isn't cut off at a bar, a bullet or a tab" {
  parts = "Acme DC 2 | 15 Mill Rd | Fresno, CA".replace("|", each("|", "•", "\t"))
  found = with_pickup_at("{parts} 93706")
  expect ready(found, :address)[0] == "Acme DC 2, 15 Mill Rd, Fresno, CA 93706"
  expect cautions(found).is_empty()
  short = with_pickup_at(parts)
  expect ready(short, :address)[0] == "Acme DC 2" and cautions(short) == [part_left_out(6)]
}

test "a labelled part after a bar isn't taken into the address" {
  found = tender(tender_stops.replace("93706\n", each("93706 | PO: 4471\n", "93706 | ")))
  expect ready(found, :address) == tender_addresses and cautions(found).is_empty()
}

// Lines that have no postal code, though most have something like one.
table Uncoded | text: Str {
  street      | "15000 Mill Rd"
  company     | "Acme Co., 80123 Mill Rd"
  named_state | "Port of Virginia 12345 Terminal Blvd"
  branch      | "Acme of Fresno, CA"
  warehouse   | "Sierra Grocers DC 60123"
  box         | "PO Box 93706"
  long_box    | "P.O. Box 93706-1234"
  order       | "Order no 88213"
  long_order  | "PO 882134471"
  order_id    | "Order ID 83213"
  order_code  | "Order # K1A0B1"
}

table Coded   | text: Str {
  plain       | "Reno NV 89502"
  plus_four   | "Fresno, CA 93706-1234"
  long_dash   | "Fresno CA 93706–1234"
  nine_digits | "Fresno CA 937061234"
  spelled     | "Raleigh North Carolina 27601"
  shortened   | "Fresno, Calif. 93706"
  dotted      | "Washington, D.C., 20001."
  country     | "Boise ID 83702 United States"
  with_dock   | "Fresno, CA 93706 Dock 4"
  by_itself   | "Fresno, CA\n93706"
  canadian    | "Toronto, Ontario M5V 2T6, Canada"
  tight       | "Montréal QC h2x1y4"
}

test "no postal code in a stop is lost in silence, wherever it stands" {
  coded = each(Coded.all.filter(one => one != :by_itself)).text
  (gap, line) = each(
    (" | PO: 4471 | ", 6),
    ("\tCity: ", 6),
    (" • City: ", 6),
    ("   City: ", 6),
    ("\nCity: ", 7),
    ("\nSuite: 4\n", 8),
    (", Elko, NV 89801\nShip to: Cole, 2 Elm St, ", 7),
  )

  expect cautions(with_pickup_at("15 Mill Rd{gap}{coded}"))
    == ["Line {line} has a postal code that isn't in stop 1's address."]
}

// Its weight is on the address's own line, if the form has two columns.
fn with_address_lines(take address: List<Text>, has_columns: Bool) -> Review {
  weight = "Weight: 9,000 lbs"
  if has_columns { address[0] += "   {weight}" } else { address.push(weight) }
  first = "PICKUP 1\nAddress: {address.join("\n")}\nReady: 1/12 6-9am\nPallets: 10"
  tender("{first}\n\n{tender_stops.cut_text("\n\n").1 else panic("it has a delivery")}")
}

test "an address is all of its lines down to its code, and no more" (
  above: List<Uncoded>,
  below: List<Uncoded>,
  has_columns: Bool,
) {
  coded = each(Coded.all).text.lines().map(line => Text(line))
  lines = above.map(line => Text(line.text)) + coded
  found = with_address_lines(lines + below.map(line => Text(line.text)), has_columns)
  expect ready(found, :address) == [lines.join(", "), tender_addresses[1]]
  expect cautions(found).is_empty()
}

test "an address with no code keeps each line under it, or says where it stopped" (
  below: List<(Uncoded, Bool)>,
  has_columns: Bool,
) {
  lines = [Text("Acme, Dock 2")]
    + below.map(((line, is_indented)) => "{if is_indented { "  " } else { "" }}{line.text}")
  found = with_address_lines(lines, has_columns)
  address = ready(found, :address)[0]
  prefixes =
    List.filled_by(lines.size, at => lines[..=at].map(line => Text(line.trim())).join(", "))
  kept = (prefixes.find(address) else panic("the address is its first lines")) + 1
  if kept == lines.size {
    expect cautions(found).is_empty()
  } else {
    expect cautions(found) is [note] and note.starts_with("Line {6 + kept} was left out")
  }
}

table Divider | text: Str {
  bar         | " | "
  tight_bar   | "|"
  bullet      | " • "
  tabs        | "\t\t"
}

test "an address is all of its parts and then its lines, down to its code" (
  parts: List<(Uncoded, Divider)>,
  lines: List<Uncoded>,
  is_code_below: Bool,
  after: Divider,
) {
  set_time_limit(120s)
  coded = each(Coded.all.filter(one => one != :by_itself)).text
  more = each("", "{after.text}Call first", "{after.text}PO: 4471", "   Phone: 555")
  written = parts.map(((part, divider)) => "{part.text}{divider.text}").join("")
  below = lines.map(line => Text(line.text)) + [Text(coded)]
  (text, rest): (Text, List<Text>) = if is_code_below {
    ("{written}Dock 2\n{below.join("\n")}", [Text("Dock 2")] + below)
  } else {
    ("{written}{coded}{more}", [Text(coded)])
  }

  found = with_pickup_at(text)
  expect ready(found, :address)[0] == (parts.map(part => Text(part.0.text)) + rest).join(", ")
  expect cautions(found).is_empty()
}

test "a part that leads to no code is pointed out, just if it has no label" (
  part: Uncoded,
  divider: Divider,
  has_line_below: Bool,
) {
  (label, notes): (Text, List<Text>) = each(("", [part_left_out(6)]), ("Ref: ", []))
  below = if has_line_below { "\nFresno, CA" } else { "" }
  found = with_pickup_at("Acme, Dock 2{divider.text}{label}{part.text}{below}")
  expect ready(found, :address)[0] == "Acme, Dock 2"
  expect cautions(found)
    == notes
      + if has_line_below {
        [Text("Line 7 was left out of stop 1's address, but may be part of it.")]
      } else {
        []
      }
}

test "a sentence's address takes its parts, as far as its next label" (divider: Divider) {
  parts = "Co-op, Dock 2{divider.text}710 Rail St{divider.text}York NE"
  found = reviewed(with_drop_at("{parts} 68467"))
  expect ready(found, :address)[1] == "Co-op, Dock 2, 710 Rail St, York NE 68467"
  expect cautions(found).is_empty()
  expect cautions(reviewed(with_drop_at(parts))) == [part_left_out(6).replace("stop 1", "stop 2")]
}

test "a line under a row or a sentence is pointed out as left out of its address" {
  row = samples.nordlac.replace(", Albany, NY", "").replace("15 750", "15 750\nAlbany, NY 12207")
  expect cautions(reviewed(row, trailer_id: 2))
    == ["Line 12 was left out of stop 4's address, but may be part of it."]
  sentence = samples.prairie.replace(", York NE", "").replace("8-11am.", "8-11am.\nYork NE")
  expect cautions(reviewed(sentence, order: [6, 11, 7]))
    == ["Line 9 was left out of stop 3's address, but may be part of it."]
}
