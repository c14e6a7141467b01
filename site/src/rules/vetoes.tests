import ./explaining { cautions, why_held }
import ./tenders { reviewed, tender, tender_stops, tender_top }

test "a stop that's marked canceled holds its load" {
  expect why_held(tender(tender_stops.replace("PICKUP 1", "PICKUP 1 - CANCELED")))
    == "Stop 1 is marked canceled on line 5."
  noted = tender_stops.replace("1/14 6-9am", "1/14 6-9am\nNotes: this stop is cancelled")
  expect why_held(tender(noted)) == "Stop 2 is marked canceled on line 14."
}

fn cancel_note(line: Int) -> Text { "Line {line} says “canceled”. Does this load still stand?" }

test "“canceled” in the subject or outside the stops only gets a warning" {
  (text, line) = each(
    ("{tender_top.replace("Tender", "CANCELED: Tender")}\n\n{tender_stops}", 3),
    ("{tender_top}\n\n{tender_stops}\n\nLoads canceled late are charged.", 17),
  )

  found = reviewed(text)
  expect found.verdict is :ready(_) and cautions(found) == [cancel_note(line)]
}

test "“canceled” in an older message does nothing" {
  found = tender("{tender_stops}{each("\n\n> ", "\n> ", "\nAnn wrote:\n")}PICKUP 2 - CANCELED")
  expect found.verdict is :ready(_) and cautions(found).is_empty()
}
