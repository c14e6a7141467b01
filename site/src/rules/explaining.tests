import ../samples/samples
import ./tenders { reviewed, tender, tender_stops, tender_with }

test "a ready load's warnings come in one order" {
  found = reviewed(tender_with([
    (3, "Subject: Tender 5 (Tender 4 canceled)"),
    (6, "Address: Acme, 15 Mill Rd, Fresno | Dock 4"),
    (13, "Due: 1/7 6-9am | Call by 3pm"),
    (15, "Weight: 8,000 lbs\n\nThanks,\nAddress: 1 Office Park"),
  ]))

  expect found.verdict is :ready(_)
  expect cautions(found) == [
    "Line 3 says “canceled”. Does this load still stand?",
    "Stop 2 closed on Jan 7, 2027, 1 day before the email was sent.",
    "Line 6 has more that was left out of stop 1's address, but may be part of it.",
    "Line 13 has a time that isn't in stop 2's window.",
    "Stop 2 closes before stop 1 opens.",
    "The deliveries weigh 1,000 lb less than the pickups.",
    "“Address” on line 18 is outside every stop, and wasn't used.",
  ]
}

test "each thing that holds a load is explained" {
  (run, paper) = (samples.valley_run, samples.nordlac)
  expect why_held(reviewed(run)) is none
  expect why_held(reviewed(samples.valley_renamed)) == "Stop 1: No “Pallets” label."
  expect why_held(reviewed(paper)) == "Stop 2 makes it 46,297 lb, and the 53′ van carries 45,000."
  expect why_held(reviewed(run, trailer_id: 3))
    == "Stop 1 makes it 14 pallets, and the 26′ box truck holds 12."
  expect why_held(reviewed(samples.prairie)) == "Stop 2 delivers 14 pallets, with only 8 aboard."
  expect why_held(reviewed(run.replace("Pallets: 3", "Pallets: 2")))
    == "1 pallet would be left aboard: 24 picked up, and only 23 delivered."
  expect why_held(reviewed(run.replace("19,900", "21,000")))
    == "Stop 5 delivers 1,100 lb more than is aboard."
  expect why_held(reviewed(run.replace("DELIVERY 2", "TRANSFER")))?.starts_with("Line 26 seems")
    == true
}

test "weight that's left over and a stray label are pointed out, but don't hold a load" {
  found = reviewed(samples.valley_run.replace("19,900", "19,000") + "Address: 1 Office Park")
  expect found.verdict is :ready(_)
  expect cautions(found) == [
    "The deliveries weigh 900 lb less than the pickups.",
    "“Address” on line 39 is outside every stop, and wasn't used.",
  ]
}

test "weight that's left over is pointed out from 51 lb" {
  unweighed = tender_stops.trim_suffix("9,000 lbs")
  expect cautions(tender("{unweighed}8,950 lbs")).is_empty()
  expect cautions(tender("{unweighed}8,949 lbs"))
    == ["The deliveries weigh 51 lb less than the pickups."]
}

test "a thousand pallets have their comma in a summary and in a hold" {
  pairs = "{tender_stops.replace("Pallets: 10", "Pallets: 25")}\n\n".repeat(40)
  expect tenders.said(tender(pairs))[0]
    == "80 stops. 1,000 pallets on, 1,000 off. 9,000 lb at its heaviest."
  pickup = tender_stops.cut_text("\n\n").0
  expect why_held(tender(pairs + pickup))
    == "10 pallets would be left aboard: 1,010 picked up, and only 1,000 delivered."
  expect why_held(tender(tender_stops.replace("Pallets: 10", "Pallets: 1200")))
    == "Stop 1 makes it 1,200 pallets, and the 53′ van holds 26."
}
