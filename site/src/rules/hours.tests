// A stop with a date alone is open at any time, so none of its times may go unread.
import ./explaining { cautions, why_held }
import ./reviews { Review }
import ./tenders { feed_run, paper_run, ready, reviewed, tender, tender_stops }

fn with_lines(lines: Str, hours: Str = "") -> Review {
  tender(tender_stops.replace("1/12 6-9am", "1/12{hours}\n{lines}"))
}

fn unread_on(line: Int) -> Text { "Stop 1: The time on line {line} wasn't read." }

fn is_open_all_day(found: Review) -> Bool {
  ready(found, :window).first()?.ends_with("any time") == true and cautions(found).is_empty()
}

test "hours with no colon hold a stop that has a date alone" {
  lines = each(
    "Open: 0600\nClose: 0900",
    "Appt time: 0730",
    "Appt: 1400 hrs",
    "Appt: 730am",
    "Hours: 0600 thru 0900",
    "Hours: 7a until 3p",
  )

  expect why_held(with_lines(lines)) == unread_on(8)
  expect is_open_all_day(with_lines(each("PO: 1430", "Dock: 7a", "Phone: 559-555-1200")))
}

// Each slot has just its date, and two more columns follow it.
fn with_columns(names: Str, mill: Str, maple: Str) -> Review {
  text = paper_run.replace("Slot", "Slot | {names}").replace("07h00-09h00", "| {mill}")
  reviewed(text.replace("08h00-10h00", "| {maple}"))
}

test "hours in columns that haven't been taught hold a stop that has a date alone" {
  expect why_held(with_columns("Open | Close", "0700 | 0900", "0800 | 1000")) == unread_on(6)
}

test "hours that were taken into the address hold a stop that has a date alone" {
  expect why_held(reviewed(feed_run.replace("on Jan 13 7-9am", "by 9am on Jan 13"))) == unread_on(5)
}

type Hour = Int where 1 <= it <= 12
type Past = Int where 0 <= it < 60

fn plain_times(hour: Hour, past: Past) -> List<Text> {
  minutes = past.zero_pad(2)
  ["{hour}", "{hour}{minutes}", "{hour}:{minutes}"].flat_map(clock => {
    ["am", " PM", " a.m."].map(half => "{clock}{half}")
  })
}

// These could be an order's number or a dock's.
fn doubtful_times(hour: Hour, past: Past) -> List<Text> {
  minutes = past.zero_pad(2)
  ["{hour.zero_pad(2)}{minutes}", "{hour + 11}{minutes}", "{hour}a", "{hour}{minutes}P"]
}

const hours_words: List<Text> = [
  "Open", "CLOSE", "Appt", "appointment", "Time", "Hours", "hrs", "Opens", "Closing",
]

test "a time with am or pm is never lost, wherever in a stop it stands" (hour: Hour, past: Past) {
  time = each(plain_times(hour, past))
  (written, instead, line) = each(
    ("PICKUP 1", "PICKUP 1 ({time})", 5),
    ("Acme", "Acme (by {time})", 6),
    ("93706", "93706 {time}", 6),
    (", Fresno", "\nBefore {time}\nFresno", 7),
    ("1/12", "1/12 | {time}", 7),
    ("1/12", "1/12\nDock: {time}", 8),
  )

  text = tender_stops.replace("1/12 6-9am", "1/12").replace(written, instead)
  expect why_held(tender(text)) == unread_on(line)
}

test "a doubtful time counts just where its line or its column has a word for hours" (
  hour: Hour,
  past: Past,
) {
  set_time_limit(120s)
  (time, word) = (each(doubtful_times(hour, past)), each(hours_words))
  for line in ["{word}: {time}", "Dock {word} is {time} sharp", "{time} ({word})"] {
    expect why_held(with_lines(line)) == unread_on(8)
    expect cautions(with_lines(line, hours: " 6-9am"))
      == ["Line 8 has a time that isn't in stop 1's window."]
    expect is_open_all_day(with_lines(line.replace(word, "Closeout")))
  }

  expect why_held(with_lines("{word}:\n{time}")) == unread_on(9)
  expect is_open_all_day(with_lines("{word}: all day\nPO: {time}"))
  expect why_held(with_columns("PO | Dock {word}", "| {time}", "|")) == unread_on(6)
  expect is_open_all_day(with_columns("PO | Dock {word}", "{time} |", "|"))
}

test "the four digits in “600-1400” count as a time, beside a word for hours" {
  expect why_held(with_lines("Hours: {each("600", "730", "6")}-1400 daily")) == unread_on(8)
}

test "a phone number or a date isn't a time, even beside a word for hours" {
  figure = each(
    "559-555-1200",
    "559-730-1200",
    "555-1200",
    "555.1200",
    "1-12-2027",
    "2027-01-12",
    "1/12/2027",
    "88213",
    "4471",
    "24/7",
  )
  expect is_open_all_day(with_lines("{each(hours_words)}: {figure}"))
}

fn with_address_end(words: Str) -> Review {
  reviewed(feed_run.replace("Salina KS on Jan 13 7-9am", "Salina KS {words} on Jan 13"))
}

test "hours in an address hold a stop, and its own numbers don't" {
  hours = each(
    "7-9am",
    "7-9",
    "0700-0900",
    "between 7 and 9am",
    "after 2pm",
    "before noon please",
    "(noon)",
    "14:00",
    "(open 0600)",
    "(open daily from 0600)",
    "dock hours are 7a until 3p",
    "1400 hrs",
  )

  expect why_held(with_address_end(hours)) == unread_on(5)
  address = each(
    "1430 Mill Rd",
    "12-14 Mill Rd",
    "12-14, rue du Quai",
    "Suite 1400",
    "Dock 7a",
    "Units 4-6",
    "12 Noon Hill Rd",
    "Open Range Feed, 1200 Time St",
    "Open Range Feed, 1200 5th Ave, Suite 1400",
    "Prime Time Feed, 1200, rue King, Box 1400",
    "ON K1A 0B1",
  )

  expect is_open_all_day(with_address_end(address))
}

// What a figure is read as in a window, and whether it's noticed on a line under one.
table Figure | text: Str | read_as: Str? | is_noticed: Bool | is_noticed_after_open: Bool {
  french     | "14h30"   | "14:30"       | true             | true
  short      | "730"     | "07:30"       | false            | false
  day_end    | "2400"    | none          | false            | true
  bad_minute | "8:75"    | none          | true             | true
  bad_hour   | "25:00"   | none          | false            | false
}

test "a figure may be read as a time and not noticed as one, or the other way round" {
  figure = each(Figure.all)
  found = tender(tender_stops.replace("1/12 6-9am", "1/12 {figure.text}"))
  if figure.read_as is some(time) {
    expect ready(found, :window)[0] == "Tue Jan 12, at {time}"
  } else {
    expect why_held(found) == "Stop 1: “1/12 {figure.text}” isn't a clear time window."
  }

  for (label, is_noticed) in [("Ref", figure.is_noticed), ("Open", figure.is_noticed_after_open)] {
    under = with_lines("{label}: {figure.text}")
    expect if is_noticed { why_held(under) == unread_on(8) } else { is_open_all_day(under) }
  }
}

test "a stop isn't open at any time because its hours wrapped onto the next line" {
  wrapped = reviewed(feed_run.replace("Jan 13 7-9am", "Jan 13\n7-9am"))
  expect why_held(wrapped) == "Stop 1: The time on line 6 wasn't read."
}

// Where some text may stand in a stop, so that its window's label doesn't lead to it.
table Apart   | before: Str          | after: Str    | line: Int {
  past_bar    | " | "                | ""            | 7
  past_tab    | "\t"                 | ""            | 7
  past_bullet | " · "                | ""            | 7
  labelled    | ", Hours: "          | ""            | 7
  next_line   | "\n"                 | ""            | 8
  own_label   | "\nTime:"            | " FCFS"       | 8
  past_blank  | "\n\nHours: "        | "\n"          | 9
  in_remark   | "\nPO: 4471\nOpen (" | "), use door" | 9
}

fn with_apart(window: Str, place: Apart, text: Str) -> Review {
  // Both stops are spaced alike, or that would get a warning of its own.
  spacing = if place == :past_blank { "\n" } else { "" }
  alike = tender_stops.replace("1/14 6-9am", "1/14 6-9am{spacing}")
  tender(alike.replace("1/12 6-9am", "{window}{place.before}{text}{place.after}"))
}

test "no time in a stop is lost in silence, wherever it stands" {
  place = each(Apart.all)
  time = each(
    "6-9am",
    "7 AM",
    "2:30 p.m.",
    "2.30pm",
    "14:00",
    "07h00",
    "0800-1100",
    "8-12",
    "8 to 12",
    "8a-12p",
    "08.00–12.00",
    "by noon",
    "8-12 appt",
    "8-12 by appt",
    "0800-1100 by appointment",
  )

  expect why_held(with_apart("1/12", place, time))
    == "Stop 1: The time on line {place.line} wasn't read."
  timed = with_apart("1/12 after 5am", place, time)
  expect timed.verdict is :ready(_)
  expect cautions(timed) == ["Line {place.line} has a time that isn't in stop 1's window."]
}

test "a figure that isn't a time leaves a stop open at any time" {
  figure = each(
    "559-555-1212",
    "555-1212",
    "2-3 days",
    "34-38F",
    "88213-12",
    "0412-0098",
    "$12.50",
    "2027-01-12",
    "1-12-27",
    "1/13-14",
  )

  found = with_apart("1/12", each(Apart.all), figure)
  expect ready(found, :window)[0] == "Tue Jan 12, any time" and cautions(found).is_empty()
}

test "a dock's number is only taken for a time on a line with a word for hours" {
  place = each(Apart.all)
  found = with_apart("1/12", place, "Dock 4A")
  if place is :labelled | :own_label | :past_blank | :in_remark {
    expect why_held(found) == "Stop 1: The time on line {place.line} wasn't read."
  } else {
    expect ready(found, :window)[0] == "Tue Jan 12, any time" and cautions(found).is_empty()
  }
}

test "a time in another stop, or under the last, casts no doubt on a window" {
  text = tender_stops.replace("1/12 6-9am", "1/12").replace("lbs\n\n", each("lbs\n", "lbs\n\n"))
  found = tender("{text}\n\nCall me by 5pm")
  expect ready(found, :window)[0] == "Tue Jan 12, any time" and cautions(found).is_empty()
}
