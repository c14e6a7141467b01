import ./tenders { reviewed, tender_with }

test "a ready load's warnings come in one order" {
  found = reviewed(tender_with([
    (3, "Subject: Tender 5 (Tender 4 canceled)"),
    (6, "Address: Acme, 15 Mill Rd, Fresno | Dock 4"),
    (13, "Due: 1/7 6-9am | Call by 3pm"),
    (15, "Weight: 8,000 lbs\n\nThanks,\nAddress: 1 Office Park"),
  ]))

  expect found.verdict is :ready(_)
  expect cautions(found) == [
    "Line 3 says “canceled”. Does this load still stand?",
    "Stop 2 closed on Jan 7, 2027, 1 day before the email was sent.",
    "Line 6 has more that was left out of stop 1's address, but may be part of it.",
    "Line 13 has a time that isn't in stop 2's window.",
    "Stop 2 closes before stop 1 opens.",
    "The deliveries weigh 1,000 lb less than the pickups.",
    "“Address” on line 18 is outside every stop, and wasn't used.",
  ]
}
