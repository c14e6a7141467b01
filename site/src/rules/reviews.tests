import ../samples/samples
import ./dispatch_rows { rows_of }
import ./explaining { cautions, why_held }
import ./tenders { feed_run, ready, reviewed, tender, tender_addresses, tender_stops, tender_top }

test "each thing that holds a load is explained" {
  (run, paper) = (samples.valley_run, samples.nordlac)
  expect why_held(reviewed(run)) is none
  expect why_held(reviewed(samples.valley_renamed)) == "Stop 1: No “Pallets” label."
  expect why_held(reviewed(paper)) == "Stop 2 makes it 46,297 lb, and the 53′ van carries 45,000."
  expect why_held(reviewed(run, trailer_id: 3))
    == "Stop 1 makes it 14 pallets, and the 26′ box truck holds 12."
  expect why_held(reviewed(samples.prairie)) == "Stop 2 delivers 14 pallets, with only 8 aboard."
  expect why_held(reviewed(run.replace("Pallets: 3", "Pallets: 2")))
    == "1 pallet would be left aboard: 24 picked up, and only 23 delivered."
  expect why_held(reviewed(run.replace("19,900", "21,000")))
    == "Stop 5 delivers 1,100 lb more than is aboard."
  expect why_held(reviewed(run.replace("DELIVERY 2", "TRANSFER")))?.starts_with("Line 26 seems")
    == true
}

test "a reply that only quotes a load has no stops" {
  text = samples.valley_run.replace("Morning!", "Thanks!\n-----Original Message-----\n")
  expect why_held(reviewed(text))?.starts_with("This email has no stops of its own.") == true
}

test "time order mends a pickup that was added as an afterthought" {
  held = reviewed(samples.prairie)
  expect cautions(held) == ["Stop 3 closes before stop 2 opens."]
  sorted =
    reviewed(samples.prairie, order: time_order(held.reading.route() else panic("it's read")))
  expect sorted.verdict is :ready(load) and load.route.map(stop => stop.pallets) == [8, 6, 14]
  expect cautions(sorted).is_empty()
}

test "weight that's left over and a stray label are pointed out, but don't hold a load" {
  found = reviewed(samples.valley_run.replace("19,900", "19,000") + "Address: 1 Office Park")
  expect found.verdict is :ready(_)
  expect cautions(found) == [
    "The deliveries weigh 900 lb less than the pickups.",
    "“Address” on line 39 is outside every stop, and wasn't used.",
  ]
}

test "a load is released only as it was seen, and then outlasts its layout" {
  var saved = samples.first_desk()
  :ready(seen) = reviewed(samples.valley_run).verdict else panic("it's ready")
  saved.revise(1007, :trailer(2))
  expect not release(edit saved, 1007, seen)
  saved.revise(1007, :trailer(1))
  expect release(edit saved, 1007, seen)
  expect not release(edit saved, 1007, seen)
  expect review(saved.requests[6], [], saved.trailers[2..]).verdict == :released(seen)
}

test "time order goes by when windows close, with pickups first if they tie" {
  for (due, lines) in [("1/12 6-9am", [4, 10]), ("1/12 5-10am", [4, 10]), ("1/12 7-8am", [10, 4])] {
    route = tender(tender_stops.replace("1/14 6-9am", due)).reading.route() else panic("it's read")
    expect time_order(route) == lines and time_order(route.reversed()) == lines
  }
}

test "weight that's left over is pointed out from 51 lb" {
  unweighed = tender_stops.trim_suffix("9,000 lbs")
  expect cautions(tender("{unweighed}8,950 lbs")).is_empty()
  expect cautions(tender("{unweighed}8,949 lbs"))
    == ["The deliveries weigh 51 lb less than the pickups."]
}

test "an older message with no quote marks adds no stops" {
  opening = each(
    "Marisol Vega wrote on 1/7/2027 3:20 PM:",
    "Quoting Marisol Vega <marisol@valleycrest.example>:",
    "----- Reply message -----",
    ">>> Marisol Vega <marisol@valleycrest.example> 1/7/2027 3:20 PM >>>",
  )

  :ready(load) =
    tender("{tender_stops}\n\n{opening}\n\n{tender_stops}").verdict else panic("it's ready")
  expect explaining.summary(load) == "2 stops. 10 pallets on, 10 off. 9,000 lb at its heaviest."
}

test "an older message adds no stops if its opening is bold, verbless or double-spaced" {
  opening = each(
    "*Marisol Vega wrote:*",
    "2027-01-07 15:20 GMT-08:00 Marisol Vega <marisol@valleycrest.example>:",
    "From: Marisol Vega\n\nDate: Thursday\n\nTo: Dispatch\n\nSubject: Tender",
  )

  expect ready(tender("{tender_stops}\n\n{opening}\n\n{tender_stops}"), :address)
    == tender_addresses
}

test "a stop that an unknown kind of quotation repeats is pointed out" {
  older = tender_stops.replace("1/1", each("1/1", "1/2")).replace("Acme", each("Acme", "ACME"))
  mark = each("", "| ", "» ")
  quoted = older.lines().map(line => "{mark}{line}").join("\n")
  found = tender("{tender_stops}\n\nEarlier today\n\n{quoted}")
  expect cautions(found)
    .has("Stops 1 and 3 are both a pickup at one address. Is one from an older message?")
}

test "a sentence that says “wrote on” or “quoting” hides no stops" {
  sentence =
    each("As I wrote on Monday, here are the stops:", "Quoting you the usual rate for these:")
  expect ready(tender("{sentence}\n{tender_stops}"), :address) == tender_addresses
}

test "a released load keeps its stops and rows, whichever of its lines now count as quoted" {
  text = "{tender_top}\n\n{tender_stops}\n\n{tender_stops}"
  :ready(load) = reviewed(text).verdict else panic("it's ready")
  before = Request { id: 1, text, received: samples.received, trailer_id: 1, released: load }

  // This stands for an opening that the page didn't know when the load was released.
  var lines = text.lines().map(line => Text(line))
  lines[each(3, 9, 15, 21)] = "----- Reply message -----"
  after = Request { ..before, text: lines.join("\n") }
  expect review(after, [], [load.trailer]).verdict == :released(load)
  expect rows_of([after]).size == 4 and rows_of([after]) == rows_of([before])
}

test "a thousand pallets have their comma in a summary and in a hold" {
  pairs = "{tender_stops.replace("Pallets: 10", "Pallets: 25")}\n\n".repeat(40)
  expect tenders.said(tender(pairs))[0]
    == "80 stops. 1,000 pallets on, 1,000 off. 9,000 lb at its heaviest."
  pickup = tender_stops.cut_text("\n\n").0
  expect why_held(tender(pairs + pickup))
    == "10 pallets would be left aboard: 1,010 picked up, and only 1,000 delivered."
  expect why_held(tender(tender_stops.replace("Pallets: 10", "Pallets: 1200")))
    == "Stop 1 makes it 1,200 pallets, and the 53′ van holds 26."
}
