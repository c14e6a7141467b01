// Skips, like orders, count lines from 0. So Cole, on line 11, is skipped by 10.
import ../samples/samples
import ./desk
import ./explaining { cautions, why_held }
import ./layouts { Freight }
import ./reviews
import ./tenders {
  bare_drop, called_off, called_off_with, cole_row, dane, feed_run, paper_run, ready, reviewed,
  reviewed_once, said, second_leg, skip_note, split_table, two_mills, tender_stops, tender_top,
  tender_summary,
}

fn without(lines: [Int]) -> Text { called_off_with(lines.map(line => (line, Text("")))) }

test "a canceled stop holds its load until it's skipped" {
  expect said(reviewed(called_off)) == ["Stop 2 is marked canceled on line 11."]
  expect said(reviewed(called_off, trailer_id: each(1, 3), skips: [10])) == [tender_summary]
}

test "a skipped stop gives no hold or warning, whatever is wrong with it" {
  plain = (11, Text("DELIVERY 1"))
  text = each(
    without([12, 13, 14, 15]),
    called_off_with([plain, (13, "Due: 1/13/2026 1-3pm")]),
    called_off_with([plain, (13, "Due: 1/2 1-3pm")]),
    called_off_with([plain, (13, "Due: 1/20 1-3pm\nCall by 9am")]),
    called_off_with([plain, (12, "Address: Bolt, 20 Bay St, Reno, NV 89502")]),
    called_off_with([plain, (12, "Address: Cole, 3 Oak St\nElko, NV")]),
    called_off_with([plain, (14, "Pallets: TBD"), (15, "\nWeight: 900 lbs each")]),
    called_off_with([(15, "Weight: 3,600 lbs\nNote: cancelled by phone")]),
  )

  expect reviewed(text).verdict is not :ready(_)
  expect said(reviewed(text, skips: [10])) == [tender_summary]
}

test "messages number the other stops from 1" {
  expect said(reviewed(without([19]), skips: [10])) == ["Stop 2: No “Ready” or “Due” label."]
  expect said(reviewed(called_off_with([(19, "Due: 1/11 6-9am")]), skips: [10]))
    == [tender_summary, "Stop 2 closes before stop 1 opens."]
  expect why_held(reviewed(called_off, skips: [4])) == "Stop 1 is marked canceled on line 11."
}

test "text beyond a skipped stop still holds its load or gets a warning" {
  noted = called_off_with([(16, "\nThe rest may be canceled too.\n")])
  expect said(reviewed(noted, skips: [10]))
    == [tender_summary, "Line 17 says “canceled”. Does this load still stand?"]
  expect why_held(reviewed(called_off_with([(17, "TRANSFER")]), skips: [10]))
      ?.starts_with("Line 18 seems to be part of a stop")
    == true
}

test "skipped freight takes no room on the trailer" {
  text = called_off_with([
    (11, "{dane(20, "18,000")}\n\nDELIVERY 1"),
    (14, "Pallets: 20"),
    (15, "Weight: 18,000 lbs"),
  ])

  expect said(reviewed(text)) == ["Stop 2 makes it 30 pallets, and the 53′ van holds 26."]
  expect said(reviewed(text, skips: [10, 16])) == [tender_summary]
  expect said(reviewed(text, skips: [10])) == ["Stop 2 delivers 20 pallets, with only 10 aboard."]
}

test "a load is held if every stop is skipped" {
  expect said(reviewed(called_off, skips: [4, 10, 16])) == ["Every stop is skipped."]
}

test "a skip is ignored on a line with no heading" {
  expect reviewed(called_off, skips: [-1, 0, 9, 11, 500]) == reviewed(called_off)
  expect why_held(reviewed("{tender_top}\n\nHello", skips: [4]))
    == "No stops were found in this email."
}

test "the size limits count skipped stops" {
  pairs = "{tender_stops}\n\n".repeat(100)
  expect reviewed("{tender_top}\n\n{pairs}", skips: [4, 10]).verdict is :ready(_)
  expect why_held(reviewed("{tender_top}\n\nPICKUP\n{pairs}", skips: [4]))
    == "This email has more than 200 stops."
  crowded = called_off_with([(15, "Weight: 1 ".repeat(101))])
  expect why_held(reviewed(crowded, skips: [10])) == "Line 15 has more than 100 labels."
}

test "a skip keeps the order of the others, and doesn't bring back one that was ignored" {
  expect why_held(reviewed(called_off, order: [16, 10, 4], skips: [10]))
    == "Stop 1 delivers 10 pallets, with only 0 aboard."
  expect said(reviewed(called_off, order: [16, 4], skips: [10])) == [tender_summary]
}

test "values are worked out from the other stops alone, with a warning" {
  (gone, skip): (List<Int>, Int) = each(([15, 21], 10), ([14, 15, 20, 21], 10), ([8, 9], 8))
  found = reviewed_once(without(gone), skips: [skip])
  expect said(found) == [tender_summary, skip_note]
  expect ready(found, :pallets) == ["10 pallets", "10 pallets"]
  expect ready(found, :weight) == ["9,000 lb", "9,000 lb"]
}

test "a skip gets no warning if only its own stop lacked a value, or if it's ignored" {
  expect said(reviewed_once(without([14, 15]), skips: [10])) == [tender_summary]
  expect cautions(reviewed_once(bare_drop, skips: [3])).is_empty()
}

test "a skipped stop's slip doesn't keep the others waiting" {
  text = called_off_with([(15, each("Weight: TBD", "Gross wt: 3,600")), (21, "")])
  expect said(reviewed_once(text, skips: [10])) == [tender_summary, skip_note]
}

test "a sentence with no known heading isn't lost with the skipped stop above it" {
  off = "Drop 2 pallets at Cole, 3 Oak St on Jan 14 1-3pm, canceled."
  text = "{bare_drop}\n{off}\nThen on to the shop at Bolt, 20 Bay St, Reno NV on Jan 15 8-11am."
  expect why_held(reviewed_once(text, skips: [6]))?.starts_with("Line 8 seems to be part") == true
}

test "a total still has to be met once a pickup that it counts is skipped" {
  text = "{two_mills.replace(", total 16,000 lbs", " (16,000 lbs)")}\n\nTotal 19,000 lbs."
  expect why_held(reviewed_once(text, skips: [5]))
    == "The total is 19,000 lb on line 9, but the pickups come to 16,000 lb."
}

test "a total that may be a pickup's goes with it, and is clear once the other is skipped" {
  (skip, weight) = each((4, "3,000 lb"), (5, "16,000 lb"))
  found = reviewed_once(two_mills, skips: [skip])
  expect ready(found, :weight) == [weight, weight] and cautions(found) == [skip_note]
}

test "a total inside a skipped delivery gives no hold" {
  own = each("Total weight: 3,600 lbs", "Weight: 3,600 lbs\nTotal pallets: TBD")
  expect said(reviewed_once(called_off_with([(15, own)]), skips: [10])) == [tender_summary]
  last = "{bare_drop}\nDrop 2 pallets, total 900 lbs at Bolt, 20 Bay St on Jan 15 8-11am."
  expect ready(reviewed_once(last, skips: [6]), :weight) == ["16,000 lb", "16,000 lb"]
}

test "a total under a blank line, or under the last delivery, outlasts that stop's skip" {
  total = "Total weight: 9,500 lbs"
  (change, skip, line) = each(
    ((15, "\n{total}"), 10, 16),
    ((21, Text(total)), 16, 21),
    ((21, "Weight: 9,000 lbs\n{total}"), 16, 22),
  )

  expect why_held(reviewed_once(called_off_with([(11, "DELIVERY 1"), change]), skips: [skip]))
    == "The total is 9,500 lb on line {line}, but the pickups come to 9,000 lb."
  rows = "{split_table.replace("12 | 12 600", "|")}\nTotal | | | 5 | 12 600"
  expect ready(reviewed_once(rows, skips: [7]), :weight) == ["27,778 lb", "27,778 lb"]
}

test "a released load counts just the skips that were used, and has them all once it's recalled" {
  var saved = samples.first_desk()
  _ = saved.receive(called_off, samples.received)
  for line in [10, 11] { saved.revise(1008, :skip(line)) }
  before = saved
  :ready(seen) = reviewed(called_off, skips: [10]).verdict else panic("it's ready")
  expect reviews.release(edit saved, 1008, seen)
  for revision in [desk.Revision.put_back(10), :skip(4)] { saved.revise(1008, revision) }
  found = reviews.review(saved.requests[7], [], saved.trailers)
  expect found.verdict == :released(seen) and found.skip_count == 1
  reviews.recall(edit saved, 1008)
  expect saved == before
}

test "a load isn't released as it was seen if another tab has put a stop back" {
  var saved = samples.first_desk()
  _ = saved.receive(called_off, samples.received)
  :ready(seen) = reviewed(called_off, skips: [10]).verdict else panic("it's ready")
  expect not reviews.release(edit saved, 1008, seen)
}

const barn = "Pick up 2 pallets (3,000 lbs) at Barn, 4 Elm Rd, Hays KS on Jan 14 1-3pm. CANCELED"

const instead = """
  Instead pick up 3 pallets (4,500 lbs) at Shed, 6 Ash Rd, York NE on Jan 14 1-3pm.
  Then drop 3 pallets (4,500 lbs) at Bolt, 20 Bay St, Omaha NE on Jan 15 8-11am.
  """

fn lost_on(line: Int) -> Text {
  "Line {line} seems to be part of another stop, which would be lost with the skipped one."
}

test "sentences under a skipped one, or on its line, hold the load unless their headings are known" {
  expect said(reviewed("{feed_run}\n{barn}\n{instead}", skips: [6])) == [lost_on(8)]
  expect said(reviewed("{feed_run}\n{barn}. {instead.replace("\n", " ")}", skips: [6]))
    == [lost_on(7)]
  known = instead.replace("Instead pick up", "Pick up").replace("Then drop", "Drop")
  expect said(reviewed("{feed_run}\n{barn}\n{known}", skips: [6]))
    == ["4 stops. 11 pallets on, 11 off. 16,000 lb at its heaviest."]
  expect said(reviewed("{feed_run}\n{barn}, so call Dale at the office.", skips: [6]))
    == ["2 stops. 8 pallets on, 8 off. 16,000 lb at its heaviest."]
}

test "rows under a skipped one hold the load unless their headings are known" {
  unknown = second_leg.replace("PU", "P/U").replace("DEL", "Drop")
  expect said(reviewed("{paper_run}\n{cole_row}\n{unknown}", skips: [7])) == [lost_on(9)]
  expect said(reviewed("{paper_run}\n{cole_row}\n{second_leg}", skips: [7]))
    == ["4 stops. 20 pallets on, 20 off. 13,228 lb at its heaviest."]
}

const cole_last = "{tender_top}\n\n{tender_stops}\n\n" + """
  DELIVERY 2 - CANCELED
  Address: Cole, 3 Oak St, Elko, NV 89801
  Due: 1/15 1-3pm
  Pallets: 4
  Weight: 3,600 lbs
  """

test "a skip doesn't silence a “canceled” that's under a blank line" {
  expect said(reviewed("{cole_last}\n\nUpdate: the whole load is canceled.", skips: [16]))
    == [tender_summary, "Line 23 says “canceled”. Does this load still stand?"]
  expect said(reviewed(cole_last, skips: [16])) == [tender_summary]
}

// A stop's values as it's written. Any of them may be left out.
data Written { address: Text = "", window: Text = "", pallets: Text = "" }

table Style | known: Str   | unknown: Str      | skip: Int {
  labelled  | "DELIVERY 2" | "TRANSFER"        | 16
  sentence  | "Drop:"      | "Then we'll stop" | 6
  row       | "DEL"        | "P/U"             | 7
}

fn around(before: Str, value: Str, after: Str = "") -> Text {
  if value.is_empty() { "" } else { "{before}{value}{after}" }
}

fn Style.write(self, heading: Str, stop: Written) -> Text {
  Written { address, window, pallets } = stop
  heading + match self {
    :labelled =>
      around("\nAddress: ", address) + around("\nDue: ", window) + around("\nPallets: ", pallets)
    :sentence => around(" ", pallets, " pallets") + around(" at ", address) + around(" on ", window)
    :row => " | {address} | {window} | {pallets} |"
  }
}

// A ready load, and then a stop that's skipped, with `more` straight after it.
fn Style.skipping(self, stop: Written, more: Str, freight: Freight) -> reviews.Review {
  top = match self {
    :labelled => "{tender_top}\n\n{tender_stops}\n"
    :sentence => feed_run
    :row => paper_run
  }

  reviewed("{top}\n{@write(@known, stop)}{more}", skips: [@skip], freight: freight)
}

const cole = Written { address: "Cole, 3 Oak St", window: "Jan 15 1-3pm", pallets: "4" }
const shed = Written { address: "Shed, 6 Ash Rd", window: "Jan 16 8-11am", pallets: "3" }

test "no stop with an address and a window goes with a skipped one, however it's written" (
  freight: Freight,
  remarks: Bool,
  is_counted: Bool,
) {
  (style, other) = (each(Style.all), each(Style.all))
  skipped = each(cole, Written { ..cole, address: "TBD", window: "TBD" })
  wanted = Written { ..shed, pallets: if is_counted { "3" } else { "" } }
  above = if remarks { "\nCanceled on Jan 7, so call Dale at the office" } else { "" }
  found = style.skipping(skipped, "{above}\n{other.write(other.unknown, wanted)}", freight)
  heading = found.email.lines.find_where(line => line.starts_with(other.unknown))
    else panic("it's in the email")
  expect why_held(found) == lost_on(heading + if other == :labelled { 2 } else { 1 })
}

test "no stop is lost under a skipped one that lacks an address or a window" (freight: Freight) {
  style = each(Style.all)
  skipped = each(Written { ..cole, address: "" }, Written { ..cole, window: "" })
  gap = if style == :sentence { each("\n", ". ") } else { "\n" }
  found = style.skipping(skipped, "{gap}{style.write(style.unknown, shed)}", freight)
  expect why_held(found)?.ends_with("lost with the skipped one.") == true
}

test "no stop is lost under a skipped one that has just one value" (freight: Freight) {
  style = each(Style.all)
  skipped = each(
    Written { address: cole.address },
    Written { window: cole.window },
    Written { pallets: "4" },
  )
  found = style.skipping(skipped, "\n{style.write(style.unknown, shed)}", freight)
  expect why_held(found)?.ends_with("lost with the skipped one.") == true
}

test "no sentence or row is lost under a skipped stop with no address or window that was read" {
  (top, skip, skipped, wanted) = each(
    (feed_run, 6, "Pick up 2 pallets - CANCELED", Style.sentence.write("Instead take", shed)),
    (feed_run, 6, "Pick up - CANCELED", Style.sentence.write("Then drop", shed)),
    (paper_run, 7, "DEL | CANCELED", Style.row.write("P/U", shed)),
    (paper_run, 7, "DEL | Cole, 3 Oak St | CANCELED", "P/U | Depot, 480 rue King | 14/01"),
  )

  expect why_held(reviewed("{top}\n{skipped}\n{wanted}", skips: [skip])) == lost_on(skip + 2)
}

test "no stop whose address or window is unclear is lost under a skipped one" {
  style = each(Style.all)
  wanted = each(Written { ..shed, address: "Shed" }, Written { ..shed, window: "Friday morning" })
  gap = if style == :sentence { each("\n", ". ") } else { "\n" }
  found = style.skipping(cole, "{gap}{style.write(style.unknown, wanted)}", :at_every_stop)
  expect why_held(found)?.ends_with("lost with the skipped one.") == true
}

test "a skipped stop's remarks don't hold a load without both an address and a window" (
  freight: Freight,
) {
  style = each(Style.all)
  remark = each(
    "Call Dale at the office on Monday",
    "Call Dale at 555-1212 on Jan 9",
    "Canceled on Jan 7 at 3pm",
    "Send the bill to 9 Main St, Reno, NV 89502",
    "Address: Dock 4, 5 Oak St",
    "Due: Jan 16",
    "Pallets: 2\nWeight: 900 lbs\nWeight: 800 lbs",
    "and 3 pallets of salt, canceled on Jan 7",
  )

  found = style.skipping(
    cole,
    "{if style == :sentence { each("\n", ", ") } else { "\n" }}{remark}",
    freight,
  )
  expect found.verdict is :ready(_) and found.reading.drafts.size == 2
}

test "a skipped stop's own address in parts, or its own sentence, doesn't hold a load" {
  for lines in ["\nAddress: Cole\nSuite 4\n3 Oak St", "\nAddress: Cole\nAddress: 3 Oak St"] {
    expect Style.labelled.skipping(Written {}, "{lines}\nDue: 1/15", :at_every_stop).verdict
      is :ready(_)
  }

  expect Style.labelled.skipping(
    Written {},
    "\nAddress: Cole | 3 Oak St | Due: 1/15",
    :at_every_stop,
  ).verdict is :ready(_)
  expect Style.sentence.skipping(
    Written {},
    "\n{Style.sentence.write("Leave", cole)}",
    :at_every_stop,
  ).verdict is :ready(_)
}

test "a “canceled” in a skipped stop gets a warning just when it's under a blank line" (
  is_spaced: [Bool; 4],
) {
  var lines = cole_last.lines().map(line => Text(line)), notes = List<Text>(), is_apart = false
  at = each(0..4)
  rest = lines[17..].map(line => line)
  lines.truncate(17)
  for index, line in rest {
    if is_spaced[index] { lines.push("") }
    is_apart = is_apart or is_spaced[index]
    lines.push(if index == at { "{line} | Status: cancelled" } else { line })
    if index == at and is_apart {
      notes.push("Line {lines.size} says “canceled”. Does this load still stand?")
    }
  }

  expect said(reviewed(lines.join("\n"), skips: [16])) == [tender_summary] + notes
}
