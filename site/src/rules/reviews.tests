import ../samples/samples
import ./dispatch_rows { rows_of }
import ./explaining { cautions, why_held }
import ./tenders { reviewed, tender, tender_stops, tender_top }

test "time order mends a pickup that was added as an afterthought" {
  held = reviewed(samples.prairie)
  expect cautions(held) == ["Stop 3 closes before stop 2 opens."]
  sorted =
    reviewed(samples.prairie, order: time_order(held.reading.route() else panic("it's read")))
  expect sorted.verdict is :ready(load) and load.route.map(stop => stop.pallets) == [8, 6, 14]
  expect cautions(sorted).is_empty()
}

test "a load is released only as it was seen, and then outlasts its layout" {
  var saved = samples.first_desk()
  :ready(seen) = reviewed(samples.valley_run).verdict else panic("it's ready")
  saved.revise(1007, :trailer(2))
  expect not release(edit saved, 1007, seen)
  saved.revise(1007, :trailer(1))
  expect release(edit saved, 1007, seen)
  expect not release(edit saved, 1007, seen)
  expect review(saved.requests[6], [], saved.trailers[2..]).verdict == :released(seen)
}

test "time order goes by when windows close, with pickups first if they tie" {
  for (due, lines) in [("1/12 6-9am", [4, 10]), ("1/12 5-10am", [4, 10]), ("1/12 7-8am", [10, 4])] {
    route = tender(tender_stops.replace("1/14 6-9am", due)).reading.route() else panic("it's read")
    expect time_order(route) == lines and time_order(route.reversed()) == lines
  }
}

test "a released load keeps its stops and rows, whichever of its lines now count as quoted" {
  text = "{tender_top}\n\n{tender_stops}\n\n{tender_stops}"
  :ready(load) = reviewed(text).verdict else panic("it's ready")
  before = Request { id: 1, text, received: samples.received, trailer_id: 1, released: load }

  // This stands for an opening that the page didn't know when the load was released.
  var lines = text.lines().map(line => Text(line))
  lines[each(3, 9, 15, 21)] = "----- Reply message -----"
  after = Request { ..before, text: lines.join("\n") }
  expect review(after, [], [load.trailer]).verdict == :released(load)
  expect rows_of([after]).size == 4 and rows_of([after]) == rows_of([before])
}
