import time { Date }
import ../samples/samples
import ./desk { Request }
import ./explaining { cautions, why_held }
import ./reviews { Review }
import ./tenders {
  cole_row, feed_run, paper_run, reviewed, reviewed_once, second_leg, tender, tender_stops,
  tender_top, tender_with,
}

test "a stop that's marked canceled holds its load" {
  expect why_held(tender(tender_stops.replace("PICKUP 1", "PICKUP 1 - CANCELED")))
    == "Stop 1 is marked canceled on line 5."
  noted = tender_stops.replace("1/14 6-9am", "1/14 6-9am\nNotes: this stop is cancelled")
  expect why_held(tender(noted)) == "Stop 2 is marked canceled on line 14."
}

fn cancel_note(line: Int) -> Text { "Line {line} says “canceled”. Does this load still stand?" }

test "“canceled” in the subject or outside the stops only gets a warning" {
  (text, line) = each(
    ("{tender_top.replace("Tender", "CANCELED: Tender")}\n\n{tender_stops}", 3),
    ("{tender_top}\n\n{tender_stops}\n\nLoads canceled late are charged.", 17),
  )

  found = reviewed(text)
  expect found.verdict is :ready(_) and cautions(found) == [cancel_note(line)]
}

test "“canceled” on any line of a stop holds it, and on any other line gets a warning" {
  // Each email has the first and the last line of each of its stops.
  (text, stops): (Text, List<(Int, Int)>) = each(
    ("{tender_top}\n\nHello\n{tender_stops}\nThanks,\nAnn", [(6, 11), (12, 16)]),
    ("{feed_run}\nBring straps\n\nDale", [(5, 5), (6, 8)]),
    (Text(samples.nordlac), [(8, 8), (9, 9), (10, 10), (11, 11)]),
  )

  mark = each(" - CANCELED", " (Cancelled)", " *cancelled*", " | canceled", ", now canceled.")
  for at in 2..text.lines().size {
    var lines = text.lines().map(line => Text(line))
    if lines[at].is_empty() { continue }
    lines[at] += mark
    found = reviewed(lines.join("\n"), trailer_id: 2)
    if stops.find_where(((first, last)) => first <= at + 1 <= last) is some(stop) {
      expect why_held(found) == "Stop {stop + 1} is marked canceled on line {at + 1}."
    } else {
      expect why_held(found)?.contains("marked canceled") != true
      expect cautions(found).has(cancel_note(at + 1))
    }
  }
}

test "a canceled stop is named by its place on the route, and a second is pointed out" {
  text = "{tender_top}\n\n{tender_stops.replace(" 1\n", " 1 CANCELED\n")}"
  found = reviewed(text, order: [10, 4])
  expect why_held(found) == "Stop 1 is marked canceled on line 11."
  expect cautions(found).has(cancel_note(5)) and not cautions(found).has(cancel_note(11))
}

test "a word that's only like “canceled” does nothing" {
  found =
    tender("{tender_stops}\nNotes: {each("call to cancel", "cancellation fee", "uncanceled")}")
  expect found.verdict is :ready(_) and cautions(found).is_empty()
}

test "“canceled” in an older message does nothing" {
  found = tender("{tender_stops}{each("\n\n> ", "\n> ", "\nAnn wrote:\n")}PICKUP 2 - CANCELED")
  expect found.verdict is :ready(_) and cautions(found).is_empty()
}

fn with_pickup_on(window: Str) -> Review { tender(tender_stops.replace("1/12 6-9am", window)) }

test "a window that closed over 30 days before its email holds the load" {
  expect why_held(with_pickup_on("1/12/2026 6-9am"))
    == "Stop 1 closed on Jan 12, 2026, 361 days before the email was sent."
  expect why_held(with_pickup_on("12/8/2026 6-9am"))
    == "Stop 1 closed on Dec 8, 2026, 31 days before the email was sent."
}

test "a window that closed up to 30 days before its email gets a warning" {
  (window, note) = each(
    ("12/9/2026 6-9am", "Stop 1 closed on Dec 9, 2026, 30 days before the email was sent."),
    ("1/7 6-9am", "Stop 1 closed on Jan 7, 2027, 1 day before the email was sent."),
  )

  found = with_pickup_on(window)
  expect found.verdict is :ready(_) and cautions(found) == [note]
}

test "a window may close on its email's own day" {
  found = with_pickup_on(each("1/8 6-9am", "1/7 22:00-02:00", "11/1/2026 - 1/8"))
  expect found.verdict is :ready(_) and cautions(found).is_empty()
}

type DaysAgo = Int where -40 <= it <= 800

test "any stop is judged by the email's date, or by the day it was pasted if it has none" (
  drawn: DaysAgo,
  is_dated: Bool,
) {
  // It's pasted on January 8, long after it was sent.
  (day, header, verb) = if is_dated {
    (Date { year: 2026, month: 3, day: 5 }, "\nDate: Thu, 5 Mar 2026 23:30:00 -0800", "sent")
  } else {
    (samples.received, "", "pasted")
  }

  (days, stop) = (each(Int(drawn), 0, 1, 30, 31), each(1, 2))
  closed = day.plus_days(-days) else panic("that's a date")
  (first, second) = if stop == 1 { (closed, day) } else { (day, closed) }
  body = tender_stops.replace("1/12", "{first}").replace("1/14", "{second}")
  found = reviewed("From: marisol@valleycrest.example{header}\n\n{body}")
  (start, end) = (
    "Stop {stop} closed on ",
    ", {closed.year}, {days.with_noun("day", "days")} before the email was {verb}.",
  )

  said = cautions(found).filter(note => note.contains("the email was"))
  if days > 30 {
    expect why_held(found) is some(why) and why.starts_with(start) and why.ends_with(end)
    expect said.is_empty()
  } else if days > 0 {
    expect found.verdict is :ready(_)
    expect said is [note] and note.starts_with(start) and note.ends_with(end)
  } else {
    expect found.verdict is :ready(_) and said.is_empty()
  }
}

test "a released load stays as it is, with no warning of “canceled” or a past window" {
  text = "{tender_top}\n\n{tender_stops}"
  :ready(load) = reviewed(text).verdict else panic("it's ready")
  now = text.replace("2027", "2028").replace("PICKUP 1", "PICKUP 1 - CANCELED")
  received = Date { year: 2028, month: 1, day: 8 }
  request = Request { id: 1, text: now, received, trailer_id: 1, released: load }
  found = reviews.review(request, samples.first_desk().layouts, [load.trailer])
  expect found.verdict == :released(load) and cautions(found).is_empty()
}

test "as each of an email's faults is corrected, the banner gives the next" {
  var text = tender_with([
    (7, "Ready: 1/12/2026 6-9am"),
    (8, "Pallets: 27"),
    (11, "DELIVERY 1 - CANCELED"),
    (12, "Address: TBD"),
    (14, "Pallets: 27"),
    (15, "Weight: 9,000 lbs\n\nTotal pallets: TBD"),
  ])

  expect why_held(reviewed_once(text)) == "Stop 2 is marked canceled on line 11."
  for (written, instead, reason) in [
    (" - CANCELED", "", "The total on line 17: “TBD” isn't a clear pallet count."),
    ("Total pallets: TBD", "Total pallets: 28", "Stop 2: “TBD” isn't a clear address."),
    (
      "TBD",
      "Bolt, 20 Bay St, Reno, NV 89502",
      "The total is 28 pallets on line 17, but the pickups come to 27 pallets.",
    ),
    (
      "pallets: 28",
      "pallets: 27",
      "Stop 1 closed on Jan 12, 2026, 361 days before the email was sent.",
    ),
    ("/2026", "", "Stop 1 makes it 27 pallets, and the 53′ van holds 26."),
  ] {
    text = text.replace(written, instead)
    expect why_held(reviewed_once(text)) == reason
  }
}

test "a canceled stop is named before a second line of names, and that before a lost stop" {
  names = "Day 2 | Type | Site | Slot | Skids | Gross (lb)"
  text = "{paper_run}\n{cole_row}\n{second_leg.replace("PU", "P/U").replace("\n", "\n{names}\n")}"
  expect why_held(reviewed(text, skips: [7]))
    == "Line 10 seems to name the columns again. It has a figure or a colon, so the rows under it weren't read."
  expect why_held(reviewed(text, skips: [7, 10]))
    == "Line 9 seems to be part of another stop, which would be lost with the skipped one."
  expect why_held(reviewed(text.replace("Maple", "Maple (canceled)"), skips: [7]))
    == "Stop 2 is marked canceled on line 7."
}
