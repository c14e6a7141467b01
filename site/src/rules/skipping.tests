// Skips, like orders, count lines from 0. So Cole, on line 11, is skipped by 10.
import ./explaining { cautions, why_held }
import ./reviews { Review }
import ./tenders {
  called_off, called_off_with, dane, reviewed, tender_stops, tender_top, two_stops,
}

// The banner's sentence, and then each warning.
fn said(found: Review) -> List<Text> {
  banner = if found.verdict is :ready(load) {
    explaining.summary(load)
  } else {
    why_held(found) else panic("it's held")
  }

  [banner] + cautions(found)
}

fn without(lines: [Int]) -> Text { called_off_with(lines.map(line => (line, Text("")))) }

test "a canceled stop holds its load until it's skipped" {
  expect said(reviewed(called_off)) == ["Stop 2 is marked canceled on line 11."]
  expect said(reviewed(called_off, trailer_id: each(1, 3), skips: [10])) == [two_stops]
}

test "a skipped stop gives no hold or warning, whatever is wrong with it" {
  plain = (11, Text("DELIVERY 1"))
  text = each(
    without([12, 13, 14, 15]),
    called_off_with([plain, (13, "Due: 1/13/2026 1-3pm")]),
    called_off_with([plain, (13, "Due: 1/2 1-3pm")]),
    called_off_with([plain, (13, "Due: 1/20 1-3pm\nCall by 9am")]),
    called_off_with([plain, (12, "Address: Bolt, 20 Bay St, Reno, NV 89502")]),
    called_off_with([plain, (12, "Address: Cole, 3 Oak St\nElko, NV")]),
    called_off_with([plain, (14, "Pallets: TBD"), (15, "\nWeight: 900 lbs each")]),
    called_off_with([(15, "Weight: 3,600 lbs\n\nNote: cancelled by phone")]),
  )

  expect reviewed(text).verdict is not :ready(_)
  expect said(reviewed(text, skips: [10])) == [two_stops]
}

test "messages number the other stops from 1" {
  expect said(reviewed(without([19]), skips: [10])) == ["Stop 2: No “Ready” label."]
  expect said(reviewed(called_off_with([(19, "Due: 1/11 6-9am")]), skips: [10]))
    == [two_stops, "Stop 2 closes before stop 1 opens."]
  expect why_held(reviewed(called_off, skips: [4])) == "Stop 1 is marked canceled on line 11."
}

test "text beyond a skipped stop still holds its load or gets a warning" {
  noted = called_off_with([(16, "\nThe rest may be canceled too.\n")])
  expect said(reviewed(noted, skips: [10]))
    == [two_stops, "Line 17 says “canceled”. Does this load still stand?"]
  expect why_held(reviewed(called_off_with([(17, "TRANSFER")]), skips: [10]))
      ?.starts_with("Line 18 seems to be part of a stop")
    == true
}

test "skipped freight takes no room on the trailer" {
  text = called_off_with([
    (11, "{dane(20, "18,000")}\n\nDELIVERY 1"),
    (14, "Pallets: 20"),
    (15, "Weight: 18,000 lbs"),
  ])

  expect said(reviewed(text)) == ["Stop 2 makes it 30 pallets, and the 53′ van holds 26."]
  expect said(reviewed(text, skips: [10, 16])) == [two_stops]
  expect said(reviewed(text, skips: [10])) == ["Stop 2 delivers 20 pallets, with only 10 aboard."]
}

test "a load is held if every stop is skipped" {
  expect said(reviewed(called_off, skips: [4, 10, 16])) == ["Every stop is skipped."]
}

test "a skip is ignored on a line with no heading" {
  expect reviewed(called_off, skips: [-1, 0, 9, 11, 500]) == reviewed(called_off)
  expect why_held(reviewed("{tender_top}\n\nHello", skips: [4]))
    == "No stops were found in this email."
}

test "the size limits count skipped stops" {
  pairs = "{tender_stops}\n\n".repeat(100)
  expect reviewed("{tender_top}\n\n{pairs}", skips: [4, 10]).verdict is :ready(_)
  expect why_held(reviewed("{tender_top}\n\nPICKUP\n{pairs}", skips: [4]))
    == "This email has more than 200 stops."
  crowded = called_off_with([(15, "Weight: 1 ".repeat(101))])
  expect why_held(reviewed(crowded, skips: [10])) == "Line 15 has more than 100 labels."
}

test "a skip keeps the order of the others, and doesn't bring back one that was ignored" {
  expect why_held(reviewed(called_off, order: [16, 10, 4], skips: [10]))
    == "Stop 1 delivers 10 pallets, with only 0 aboard."
  expect said(reviewed(called_off, order: [16, 4], skips: [10])) == [two_stops]
}
