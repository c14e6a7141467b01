import ../samples/samples
import ./dispatch_rows { rows_of }
import ./explaining { cautions, why_held }
import ./stops { Field }
import ./tenders { feed_run, ready, reviewed, tender, tender_addresses, tender_stops, tender_top }

test "each thing that holds a load is explained" {
  (run, paper) = (samples.valley_run, samples.nordlac)
  expect why_held(reviewed(run)) is none
  expect why_held(reviewed(samples.valley_renamed)) == "Stop 1: No “Pallets” label."
  expect why_held(reviewed(paper)) == "Stop 2 makes it 46,297 lb, and the 53′ van carries 45,000."
  expect why_held(reviewed(run, trailer_id: 3))
    == "Stop 1 makes it 14 pallets, and the 26′ box truck holds 12."
  expect why_held(reviewed(samples.prairie)) == "Stop 2 delivers 14 pallets, with only 8 aboard."
  expect why_held(reviewed(run.replace("Pallets: 3", "Pallets: 2")))
    == "1 pallet would be left aboard: 24 picked up, and only 23 delivered."
  expect why_held(reviewed(run.replace("19,900", "21,000")))
    == "Stop 5 delivers 1,100 lb more than is aboard."
  expect why_held(reviewed(run.replace("DELIVERY 2", "TRANSFER")))?.starts_with("Line 26 seems")
    == true
}

test "a weight for each pallet isn't taken for the stop's" {
  rate = "12,000 lbs{each(" each", " ea", " per pallet", "/pallet")}"
  found = reviewed(samples.prairie.replace("12,000 lbs", rate))
  expect found.reading.drafts[2].gap(:weight) is some(:unreadable(_))
}

test "a dot after its unit doesn't make a weight for each pallet the stop's" {
  found = reviewed(feed_run.replace("16,000 lbs", "6,000 lbs. each"))
  expect why_held(found) == "Stop 1: The weight may be for each pallet."
}

fn with_weight(text: Str, is_labelled: Bool) -> Review {
  if is_labelled { return tender(tender_stops.replace("9,000 lbs", text)) }
  reviewed(feed_run.replace("(16,000 lbs)", "in all, {text}"))
}

test "a weight is held whatever stands between it and its word for each pallet" {
  gap = each(" ", ". ", ", ", ") ", " (", " - ", " | ", "\t", "\n")
  rate = each("each", "EA.", "apiece", "per pallet", "a skid", "/plt", "each pallet")
  found = with_weight("900 lbs{gap}{rate}", is_labelled: each(false, true))
  expect found.reading.drafts[0].gap(:weight) is not none
}

test "a weight is held if its word for each pallet comes first" {
  rate = each("each", "each weighing", "each one is", "weight per pallet:", "x")
  found = with_weight("{rate} 900 lbs", is_labelled: each(false, true))
  expect found.reading.drafts[0].gap(:weight) is not none
}

test "a remark under a weight doesn't make it each pallet's" {
  remark = each("Each pallet is wrapped", "Per our call, no lumpers", "A pallet jack is needed")
  expect why_held(with_weight("900 lbs\n{remark}", is_labelled: true)) is none
}

test "a weight isn't read from its last three digits" {
  expect why_held(reviewed(feed_run)) is none
  expect why_held(reviewed(feed_run.replace("16,000", "46'500")))
    == "Stop 1: “46'500 lbs” isn't a clear weight."
}

fn with_row_added(cells: Str, is_type_first: Bool) -> Review {
  rows = [
    ("Type", "Site | Slot | Skids | Gross (kg)"),
    ("PU", "Acme, 1 Mill Rd | 12/01 | 4 | 400"),
    ("DEL", "Bolt, 3 Bay St | 13/01 | 4 | 400"),
    ("PU", cells),
  ]

  lines =
    rows.map(((kind, rest)) => if is_type_first { "{kind} | {rest}" } else { "{rest} | {kind}" })
  reviewed("From: luc@nordlac.example\n\n{lines.join("\n")}\n\nLuc | Dispatch | Nordlac")
}

test "a row that can't be read holds its load, though the other rows balance" {
  cells = each(
    "Cole, Reno | TBD | TBD | TBD",
    "Cole | 2 Elm St | 12/01 | 5 | 500",
    "Cole, 2 Elm St | 5 | 500",
    "Total Wine, 2 Elm St | 12/01 | TBD | 500",
  )

  found = with_row_added(cells, each(true, false))
  expect found.verdict == :incomplete and found.reading.drafts.size == 3
}

test "the names of a table's columns don't begin a stop" {
  summary = "Pickup | Delivery | Miles\nFresno | Reno | 300\n"
  expect why_held(reviewed(samples.valley_run.replace("Morning!", summary))) is none
}

test "a reply that only quotes a load has no stops" {
  text = samples.valley_run.replace("Morning!", "Thanks!\n-----Original Message-----\n")
  expect why_held(reviewed(text))?.starts_with("This email has no stops of its own.") == true
}

test "time order mends a pickup that was added as an afterthought" {
  held = reviewed(samples.prairie)
  expect cautions(held) == ["Stop 3 closes before stop 2 opens."]
  sorted =
    reviewed(samples.prairie, order: time_order(held.reading.route() else panic("it's read")))
  expect sorted.verdict is :ready(load) and load.route.map(stop => stop.pallets) == [8, 6, 14]
  expect cautions(sorted).is_empty()
}

test "weight that's left over and a stray label are pointed out, but don't hold a load" {
  found = reviewed(samples.valley_run.replace("19,900", "19,000") + "Address: 1 Office Park")
  expect found.verdict is :ready(_)
  expect cautions(found) == [
    "The deliveries weigh 900 lb less than the pickups.",
    "“Address” on line 39 is outside every stop, and wasn't used.",
  ]
}

test "a load is released only as it was seen, and then outlasts its layout" {
  var saved = samples.first_desk()
  :ready(seen) = reviewed(samples.valley_run).verdict else panic("it's ready")
  saved.revise(1007, :trailer(2))
  expect not release(edit saved, 1007, seen)
  saved.revise(1007, :trailer(1))
  expect release(edit saved, 1007, seen)
  expect not release(edit saved, 1007, seen)
  expect review(saved.requests[6], [], saved.trailers[2..]).verdict == :released(seen)
}

test "time order goes by when windows close, with pickups first if they tie" {
  for (due, lines) in [("1/12 6-9am", [4, 10]), ("1/12 5-10am", [4, 10]), ("1/12 7-8am", [10, 4])] {
    route = tender(tender_stops.replace("1/14 6-9am", due)).reading.route() else panic("it's read")
    expect time_order(route) == lines and time_order(route.reversed()) == lines
  }
}

test "weight that's left over is pointed out from 51 lb" {
  unweighed = tender_stops.trim_suffix("9,000 lbs")
  expect cautions(tender("{unweighed}8,950 lbs")).is_empty()
  expect cautions(tender("{unweighed}8,949 lbs"))
    == ["The deliveries weigh 51 lb less than the pickups."]
}

test "a stop isn't open at any time because its hours wrapped onto the next line" {
  wrapped = reviewed(feed_run.replace("Jan 13 7-9am", "Jan 13\n7-9am"))
  expect why_held(wrapped) == "Stop 1: The time on line 6 wasn't read."
}

// Where some text may stand in a stop, so that its window's label doesn't lead to it.
table Apart   | before: Str          | after: Str    | line: Int {
  past_bar    | " | "                | ""            | 7
  past_tab    | "\t"                 | ""            | 7
  past_bullet | " · "                | ""            | 7
  labelled    | ", Hours: "          | ""            | 7
  next_line   | "\n"                 | ""            | 8
  own_label   | "\nTime:"            | " FCFS"       | 8
  past_blank  | "\n\nHours: "        | "\n"          | 9
  in_remark   | "\nPO: 4471\nOpen (" | "), use door" | 9
}

fn with_apart(window: Str, place: Apart, text: Str) -> Review {
  // Both stops are spaced alike, or that would get a warning of its own.
  spacing = if place == :past_blank { "\n" } else { "" }
  alike = tender_stops.replace("1/14 6-9am", "1/14 6-9am{spacing}")
  tender(alike.replace("1/12 6-9am", "{window}{place.before}{text}{place.after}"))
}

test "no time in a stop is lost in silence, wherever it stands" {
  place = each(Apart.all)
  time = each(
    "6-9am",
    "7 AM",
    "2:30 p.m.",
    "2.30pm",
    "14:00",
    "07h00",
    "0800-1100",
    "8-12",
    "8 to 12",
    "8a-12p",
    "08.00–12.00",
    "by noon",
    "8-12 appt",
    "8-12 by appt",
    "0800-1100 by appointment",
  )

  expect why_held(with_apart("1/12", place, time))
    == "Stop 1: The time on line {place.line} wasn't read."
  timed = with_apart("1/12 after 5am", place, time)
  expect timed.verdict is :ready(_)
  expect cautions(timed) == ["Line {place.line} has a time that isn't in stop 1's window."]
}

test "a figure that isn't a time leaves a stop open at any time" {
  figure = each(
    "559-555-1212",
    "555-1212",
    "2-3 days",
    "34-38F",
    "88213-12",
    "0412-0098",
    "$12.50",
    "2027-01-12",
    "1-12-27",
    "1/13-14",
  )

  found = with_apart("1/12", each(Apart.all), figure)
  expect ready(found, :window)[0] == "Tue Jan 12, any time" and cautions(found).is_empty()
}

test "a dock's number is only taken for a time on a line with a word for hours" {
  place = each(Apart.all)
  found = with_apart("1/12", place, "Dock 4A")
  if place is :labelled | :own_label | :past_blank | :in_remark {
    expect why_held(found) == "Stop 1: The time on line {place.line} wasn't read."
  } else {
    expect ready(found, :window)[0] == "Tue Jan 12, any time" and cautions(found).is_empty()
  }
}

test "a time in another stop, or under the last, casts no doubt on a window" {
  text = tender_stops.replace("1/12 6-9am", "1/12").replace("lbs\n\n", each("lbs\n", "lbs\n\n"))
  found = tender("{text}\n\nCall me by 5pm")
  expect ready(found, :window)[0] == "Tue Jan 12, any time" and cautions(found).is_empty()
}

test "a delivery doesn't get the address in the signature" {
  signed =
    "{tender_stops}\n\nThanks,\nValley Crest Packing\nAddress: 410 Orchard Rd, Fresno, CA 93706"
  expect ready(tender(signed), :address) == tender_addresses
  expect why_held(tender(signed.replace("Address: Bolt", "Ship to: Bolt")))
    == "Stop 2: No “Address” label."
}

test "a delivery doesn't get the weight of the whole load" {
  unweighed = tender_stops.trim_suffix("\nWeight: 9,000 lbs")
  found = tender("{unweighed}\n\nLOAD TOTALS\nWeight: 9,000 lbs")
  expect why_held(found) == "Stop 2: No “Weight” label."
  expect cautions(found) == ["“Weight” on line 17 is outside every stop, and wasn't used."]
}

test "a signature with no blank line above it doesn't give a delivery its address" {
  renamed = tender_stops.replace("Address: Bolt", "Ship to: Bolt")
  found = tender("{renamed}\nThanks,\nMarisol\nAddress: 410 Orchard Rd, Fresno, CA 93706")
  expect why_held(found) == "Stop 2: No “Address” label."
}

test "a bare label under the last stop isn't taken for its address in silence" {
  short = tender_stops.replace("Address: {tender_addresses[1]}\n", "")
  found = tender("{short}\n\nAddress: 410 Orchard Rd, Fresno, CA 93706")
  expect cautions(found)
    == ["Stop 2's address is under a blank line, so it may not be that stop's own."]
}

test "any value that's set apart from its stop is pointed out, unless all the stops are so" {
  (field, gap) = (each(Field.all), each("\n\n", "\n--\n", "\n\nPhone: 555\n\n"))
  plain = tender_stops.split_text("\n\n").map(stop => Text(stop))
  parted = plain.map(stop => {
    var lines = stop.lines().map(line => Text(line))
    moved = lines.remove(1 + Int(field))
    "{lines.join("\n")}{gap}{moved}"
  })

  note = "'s {field.noun} is under a blank line, so it may not be that stop's own."
  expect cautions(tender("{plain[0]}\n\n{parted[1]}")) == ["Stop 2{note}"]
  expect cautions(tender("{parted[0]}\n\n{plain[1]}")) == ["Stop 1{note}"]
  alike = tender(parted.join("\n\n"))
  expect alike.verdict is :ready(_) and cautions(alike).is_empty()
}

test "a stop may have a blank line after each of its lines" {
  found = tender(tender_stops.replace("93706", "93706\nPO: 4471").replace("\n", "\n\n"))
  expect ready(found, :address) == tender_addresses and cautions(found).is_empty()
  for field in Field.all {
    expect ready(found, field) == ready(tender(tender_stops), field)
  }
}

test "an older message with no quote marks adds no stops" {
  opening = each(
    "Marisol Vega wrote on 1/7/2027 3:20 PM:",
    "Quoting Marisol Vega <marisol@valleycrest.example>:",
    "----- Reply message -----",
    ">>> Marisol Vega <marisol@valleycrest.example> 1/7/2027 3:20 PM >>>",
  )

  :ready(load) =
    tender("{tender_stops}\n\n{opening}\n\n{tender_stops}").verdict else panic("it's ready")
  expect explaining.summary(load) == "2 stops. 10 pallets on, 10 off. 9,000 lb at its heaviest."
}

test "an older message adds no stops if its opening is bold, verbless or double-spaced" {
  opening = each(
    "*Marisol Vega wrote:*",
    "2027-01-07 15:20 GMT-08:00 Marisol Vega <marisol@valleycrest.example>:",
    "From: Marisol Vega\n\nDate: Thursday\n\nTo: Dispatch\n\nSubject: Tender",
  )

  expect ready(tender("{tender_stops}\n\n{opening}\n\n{tender_stops}"), :address)
    == tender_addresses
}

test "a stop that an unknown kind of quotation repeats is pointed out" {
  older = tender_stops.replace("1/1", each("1/1", "1/2")).replace("Acme", each("Acme", "ACME"))
  mark = each("", "| ", "» ")
  quoted = older.lines().map(line => "{mark}{line}").join("\n")
  found = tender("{tender_stops}\n\nEarlier today\n\n{quoted}")
  expect cautions(found)
    .has("Stops 1 and 3 are both a pickup at one address. Is one from an older message?")
}

test "a sentence that says “wrote on” or “quoting” hides no stops" {
  sentence =
    each("As I wrote on Monday, here are the stops:", "Quoting you the usual rate for these:")
  expect ready(tender("{sentence}\n{tender_stops}"), :address) == tender_addresses
}

test "a released load keeps its stops and rows, whichever of its lines now count as quoted" {
  text = "{tender_top}\n\n{tender_stops}\n\n{tender_stops}"
  :ready(load) = reviewed(text).verdict else panic("it's ready")
  before = Request { id: 1, text, received: samples.received, trailer_id: 1, released: load }

  // This stands for an opening that the page didn't know when the load was released.
  var lines = text.lines().map(line => Text(line))
  lines[each(3, 9, 15, 21)] = "----- Reply message -----"
  after = Request { ..before, text: lines.join("\n") }
  expect review(after, [], [load.trailer]).verdict == :released(load)
  expect rows_of([after]).size == 4 and rows_of([after]) == rows_of([before])
}

test "a thousand pallets have their comma in a summary and in a hold" {
  pairs = "{tender_stops.replace("Pallets: 10", "Pallets: 25")}\n\n".repeat(40)
  expect tenders.said(tender(pairs))[0]
    == "80 stops. 1,000 pallets on, 1,000 off. 9,000 lb at its heaviest."
  pickup = tender_stops.cut_text("\n\n").0
  expect why_held(tender(pairs + pickup))
    == "10 pallets would be left aboard: 1,010 picked up, and only 1,000 delivered."
  expect why_held(tender(tender_stops.replace("Pallets: 10", "Pallets: 1200")))
    == "Stop 1 makes it 1,200 pallets, and the 53′ van holds 26."
}
