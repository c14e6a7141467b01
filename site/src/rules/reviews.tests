import ../samples/samples
import ./explaining { cautions, why_held }
import ./stops { Field }

fn reviewed(text: Str, order: List<Int> = [], trailer_id: Int = 1) -> Review {
  saved = samples.first_desk()
  request = Request { id: 1, text, received: samples.received, trailer_id, order }
  review(request, saved.layouts, saved.trailers)
}

test "each thing that holds a load is explained" {
  (run, paper) = (samples.valley_run, samples.nordlac)
  expect why_held(reviewed(run)) is none
  expect why_held(reviewed(samples.valley_renamed)) == "Stop 1: No “Pallets” label."
  expect why_held(reviewed(paper)) == "Stop 2 makes it 46,297 lb, and the 53′ van carries 45,000."
  expect why_held(reviewed(run, trailer_id: 3))
    == "Stop 1 makes it 14 pallets, and the 26′ box truck holds 12."
  expect why_held(reviewed(samples.prairie)) == "Stop 2 delivers 14 pallets, with only 8 aboard."
  expect why_held(reviewed(run.replace("Pallets: 3", "Pallets: 2")))
    == "1 pallet would be left aboard: 24 picked up, and only 23 delivered."
  expect why_held(reviewed(run.replace("19,900", "21,000")))
    == "Stop 5 delivers 1,100 lb more than is aboard."
  expect why_held(reviewed(run.replace("DELIVERY 2", "TRANSFER")))?.starts_with("Line 26 seems")
    == true
}

test "a reply that only quotes a load has no stops" {
  text = samples.valley_run.replace("Morning!", "Thanks!\n-----Original Message-----\n")
  expect why_held(reviewed(text))?.starts_with("This email has no stops of its own.") == true
}

test "time order mends a pickup that was added as an afterthought" {
  held = reviewed(samples.prairie)
  expect cautions(held) == ["Stop 3 closes before stop 2 opens."]
  sorted =
    reviewed(samples.prairie, order: time_order(held.reading.route() else panic("it's read")))
  expect sorted.verdict is :ready(load) and load.route.map(stop => stop.pallets) == [8, 6, 14]
  expect cautions(sorted).is_empty()
}

test "weight that's left over and a stray label are pointed out, but don't hold a load" {
  found = reviewed(samples.valley_run.replace("19,900", "19,000") + "Address: 1 Office Park")
  expect found.verdict is :ready(_)
  expect cautions(found) == [
    "The deliveries weigh 900 lb less than the pickups.",
    "“Address” on line 39 is outside every stop, and wasn't used.",
  ]
}

test "a load is released only as it was seen, and then outlasts its layout" {
  var saved = samples.first_desk()
  :ready(seen) = reviewed(samples.valley_run).verdict else panic("it's ready")
  saved.revise(1007, :trailer(2))
  expect not release(edit saved, 1007, seen)
  saved.revise(1007, :trailer(1))
  expect release(edit saved, 1007, seen)
  expect not release(edit saved, 1007, seen)
  expect review(saved.requests[6], [], saved.trailers[2..]).verdict == :released(seen)
}

const tender_top = """
  From: Marisol Vega <marisol@valleycrest.example>
  Date: Fri, 8 Jan 2027 07:00:00 -0800
  Subject: Tender 88300
  """

const tender_stops = """
  PICKUP 1
  Address: Acme, 15 Mill Rd, Fresno, CA 93706
  Ready: 1/12 6-9am
  Pallets: 10
  Weight: 9,000 lbs

  DELIVERY 1
  Address: Bolt, 20 Bay St, Reno, NV 89502
  Due: 1/14 6-9am
  Pallets: 10
  Weight: 9,000 lbs
  """

const tender_addresses: List<Text> = [
  "Acme, 15 Mill Rd, Fresno, CA 93706",
  "Bolt, 20 Bay St, Reno, NV 89502",
]

fn tender(body: Str) -> Review { reviewed("{tender_top}\n\n{body}") }

// What each stop shows for a field. It's empty unless the load is ready.
fn ready(found: Review, field: Field) -> List<Text> {
  if found.verdict is not :ready(_) { return [] }
  found.reading.drafts.map(draft => explaining.describe(draft, field))
}

test "a delivery doesn't get the address in the signature" {
  signed =
    "{tender_stops}\n\nThanks,\nValley Crest Packing\nAddress: 410 Orchard Rd, Fresno, CA 93706"
  expect ready(tender(signed), :address) == tender_addresses
  expect why_held(tender(signed.replace("Address: Bolt", "Ship to: Bolt")))
    == "Stop 2: No “Address” label."
}

test "a delivery doesn't get the weight of the whole load" {
  unweighed = tender_stops.trim_suffix("\nWeight: 9,000 lbs")
  found = tender("{unweighed}\n\nLOAD TOTALS\nWeight: 9,000 lbs")
  expect why_held(found) == "Stop 2: No “Weight” label."
  expect cautions(found) == ["“Weight” on line 17 is outside every stop, and wasn't used."]
}

test "a stop may have a blank line after each of its lines" {
  found = tender(tender_stops.replace("93706", "93706\nPO: 4471").replace("\n", "\n\n"))
  expect ready(found, :address) == tender_addresses and cautions(found).is_empty()
  for field in Field.all {
    expect ready(found, field) == ready(tender(tender_stops), field)
  }
}

fn with_pickup_at(address: Str) -> Review {
  tender(tender_stops.replace(tender_addresses[0], address))
}

test "an address keeps the line with its city and its code" {
  city = each(
    "Fresno, CA 93706-1234",
    "Toronto, ON M5V 2T6",
    "Fresno, California 93706",
    "Fresno, CA 93706 USA",
  )

  found = with_pickup_at("Acme, 15 Mill Rd\n{city}\nCall first")
  expect ready(found, :address) == ["Acme, 15 Mill Rd, {city}", tender_addresses[1]]
  expect cautions(found).is_empty()
}

test "a line that's left out of an address with no code is pointed out" {
  found = with_pickup_at("Acme, 15 Mill Rd\nFresno, CA")
  expect ready(found, :address) == ["Acme, 15 Mill Rd", tender_addresses[1]]
  expect cautions(found) == ["Line 7 was left out of stop 1's address, but may be part of it."]
}
