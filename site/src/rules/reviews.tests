import ../samples/samples
import ./explaining { cautions, why_held }

fn reviewed(text: Str, order: List<Int> = [], trailer_id: Int = 1) -> Review {
  saved = samples.first_desk()
  request = Request { id: 1, text, received: samples.received, trailer_id, order }
  review(request, saved.layouts, saved.trailers)
}

test "each thing that holds a load is explained" {
  (run, paper) = (samples.valley_run, samples.nordlac)
  expect why_held(reviewed(run)) is none
  expect why_held(reviewed(samples.valley_renamed)) == "Stop 1: No “Pallets” label."
  expect why_held(reviewed(paper)) == "Stop 2 makes it 46,297 lb, and the 53′ van carries 45,000."
  expect why_held(reviewed(run, trailer_id: 3))
    == "Stop 1 makes it 14 pallets, and the 26′ box truck holds 12."
  expect why_held(reviewed(samples.prairie)) == "Stop 2 delivers 14 pallets, with only 8 aboard."
  expect why_held(reviewed(run.replace("Pallets: 3", "Pallets: 2")))
    == "1 pallet would be left aboard: 24 picked up, and only 23 delivered."
  expect why_held(reviewed(run.replace("19,900", "21,000")))
    == "Stop 5 delivers 1,100 lb more than is aboard."
  expect why_held(reviewed(run.replace("DELIVERY 2", "TRANSFER")))?.starts_with("Line 26 seems")
    == true
}

test "a reply that only quotes a load has no stops" {
  text = samples.valley_run.replace("Morning!", "Thanks!\n-----Original Message-----\n")
  expect why_held(reviewed(text))?.starts_with("This email has no stops of its own.") == true
}

test "time order mends a pickup that was added as an afterthought" {
  held = reviewed(samples.prairie)
  expect cautions(held) == ["Stop 3 closes before stop 2 opens."]
  sorted =
    reviewed(samples.prairie, order: time_order(held.reading.route() else panic("it's read")))
  expect sorted.verdict is :ready(load) and load.route.map(stop => stop.pallets) == [8, 6, 14]
  expect cautions(sorted).is_empty()
}

test "weight that's left over and a stray label are pointed out, but don't hold a load" {
  found = reviewed(samples.valley_run.replace("19,900", "19,000") + "Address: 1 Office Park")
  expect found.verdict is :ready(_)
  expect cautions(found) == [
    "The deliveries weigh 900 lb less than the pickups.",
    "“Address” on line 39 is outside every stop, and wasn't used.",
  ]
}

test "a load is released only as it was seen, and then outlasts its layout" {
  var saved = samples.first_desk()
  :ready(seen) = reviewed(samples.valley_run).verdict else panic("it's ready")
  saved.revise(1007, :trailer(2))
  expect not release(edit saved, 1007, seen)
  saved.revise(1007, :trailer(1))
  expect release(edit saved, 1007, seen)
  expect not release(edit saved, 1007, seen)
  expect review(saved.requests[6], [], saved.trailers[2..]).verdict == :released(seen)
}
