const sent = Date.of(2027, 3, 1) else panic("that's a date")

fn shown(text: Str, is_day_first: Bool = false) -> Text? {
  read_window(text, Calendar { sent, is_day_first })?.show()
}

test "one window can be written in many ways" {
  text = each(
    "03/04/2027 08:00-12:00",
    "3/4/27 8-12",
    "Thu 3/4, 8am - noon",
    "2027-03-04 0800–1200 hrs",
    "March 4th, 2027 between 8:00 a.m. and 12:00 p.m.",
    "4-Mar-2027 from 08h00 until 12h00",
    "8 to 12 pm on Mar. 4 (Thursday)",
  )

  expect shown(text) == "Thu Mar 4, 08:00–12:00"
}

test "the layout says whether the day comes first" {
  expect shown("04.03.2027", is_day_first: true) == "Thu Mar 4, any time"
  expect shown("04.03.2027") == "Sat Apr 3, any time"
  expect shown("2027-03-04", is_day_first: true) == "Thu Mar 4, any time"
}

test "each end of a window settles the other" {
  expect shown("3/4 1-4pm") == "Thu Mar 4, 13:00–16:00"
  expect shown("3/4 8-4pm") == "Thu Mar 4, 08:00–16:00"
  expect shown("3/4 7:00-3:30") == "Thu Mar 4, 07:00–15:30"
  expect shown("3/4 10:00-23:00") == "Thu Mar 4, 10:00–23:00"
  expect shown("3/4 7-7") == "Thu Mar 4, 07:00–19:00"
  expect shown("3/4 18-18") == "Thu Mar 4, 18:00 – Fri Mar 5, 18:00"
  expect shown("3/4 10:00-10:00") == "Thu Mar 4, at 10:00"
  expect shown("3/4 12am-12:30pm") == "Thu Mar 4, 00:00–12:30"
  expect shown("Mar 4 2030-2200") == "Thu Mar 4, 20:30–22:00"
}

test "a window may be an appointment, have one end, or span days" {
  expect shown("3/4 appt 2:15 PM") == "Thu Mar 4, at 14:15"
  expect shown("3/4 by 14:00") == "Thu Mar 4, 00:00–14:00"
  expect shown("after 2pm on 3/4") == "Thu Mar 4, 14:00–23:59"
  expect shown("3/4 22:00-02:00") == "Thu Mar 4, 22:00 – Fri Mar 5, 02:00"
  expect shown("3/4 08:00 - 3/6 17:00") == "Thu Mar 4, 08:00 – Sat Mar 6, 17:00"
  expect shown("3/4-3/5") == "Thu Mar 4 – Fri Mar 5"
}

test "a night window keeps its length" {
  expect shown("1/12 22:00-10:00") == "Tue Jan 12, 22:00 – Wed Jan 13, 10:00"
  expect shown("1/12 20:00-10:00") == "Tue Jan 12, 20:00 – Wed Jan 13, 10:00"
  expect shown("1/12 18:00-6:00") == "Tue Jan 12, 18:00 – Wed Jan 13, 06:00"
  expect shown("1/12 00:00-12:00") == "Tue Jan 12, 00:00–12:00"
}

test "only an opening at 0 or 13 to 23 puts a closing on the 24-hour clock" {
  expect shown("1/12 08:00-5:00") == "Tue Jan 12, 08:00–17:00"
  expect shown("1/12 1230-5") == "Tue Jan 12, 12:30–17:00"
  expect shown("1/12 2pm-5:00") == "Tue Jan 12, 14:00–17:00"
  expect shown("1/12 14:00-5pm") == "Tue Jan 12, 14:00–17:00"
  expect shown("1/12 14:00-14:00") == "Tue Jan 12, at 14:00"
}

test "a day's window doesn't run all night" {
  expect shown(each("1/12 08:00-05:00", "1/12 0800-0400", "1/12 12:00-01:00")) is none
}

test "a window runs past midnight if that's plain, or if it ends before 1" {
  expect shown(each("1/12 8am-5am", "1/12 08:00 - 1/13 05:00"))
    == "Tue Jan 12, 08:00 – Wed Jan 13, 05:00"
  expect shown("1/12 06:00-00:30") == "Tue Jan 12, 06:00 – Wed Jan 13, 00:30"
}

test "a window may close at 24:00" {
  expect shown("1/12 0800-2400") == "Tue Jan 12, 08:00 – Wed Jan 13, 00:00"
  expect shown("1/12 16:00-24:00") == "Tue Jan 12, 16:00 – Wed Jan 13, 00:00"
}

test "a date with no year is the nearest to the email's" {
  window = read_window("12/30", Calendar { sent, is_day_first: false })
  expect window?.opens.date == Date.of(2026, 12, 30)
  december = Calendar { sent: Date { year: 2027, month: 12, day: 30 }, is_day_first: false }
  expect read_window("1/3", december)?.opens.date == Date.of(2028, 1, 3)
}

test "a window that's open to doubt is refused" {
  text = each(
    "",
    "ASAP",
    "08:00-12:00",
    "2/30 08:00",
    "13/1/2027",
    "Fri 3/4 08:00",
    "3/4 not before 3pm",
    "before 3/4",
    "3/4 1-4",
    "3/4 3:00",
    "3/4 25:00",
    "Mar 10-12",
    "Mar 10-12 14:00",
    "3/5 - 3/4",
    "3/4/2072",
    "Mar 4 2030",
    "3/4 8-10, 1-3",
  )

  expect shown(text) is none
}

test "a window isn't read as the hours that its words rule out" {
  text = each(
    "3/4 before 10am and after 2pm",
    "3/4 by 14:00, from 08:00",
    "3/4 by 14:00, from 22:00",
    "3/4 after 8am, after 2pm",
    "3/4 by 10am, by 2pm",
    "by 3/4 from 3/5",
    "before 3/4 8-12",
    "by 3/4 08:00, from 3/5 10:00",
  )

  expect shown(text) is none
}

test "either end of a window may be marked" {
  text = each("3/4 from 8-12", "3/4 8 until 12", "3/4 after 8am and before noon", "from 3/4 8-12")
  expect shown(text) == "Thu Mar 4, 08:00–12:00"
  expect shown("from 3/4 until 3/5") == "Thu Mar 4 – Fri Mar 5"
  expect shown(each("from 3/4 08:00 until 3/5 10:00", "3/4 after 08:00, 3/5 by 10:00"))
    == "Thu Mar 4, 08:00 – Fri Mar 5, 10:00"
}

test "“by appt” marks no end of a window" {
  expect shown(each("1/12 by appt 14:00", "1/12 14:00 by appt")) == "Tue Jan 12, at 14:00"
  expect shown(each("1/12 8-12 by appt", "1/12 by appt 8-12", "1/12 8-12 by appointment"))
    == "Tue Jan 12, 08:00–12:00"
  expect shown("1/12 14:00-18:00 by appt") == "Tue Jan 12, 14:00–18:00"
}

test "“by appt” means what “appt” does, wherever it stands in a window" {
  words = each(
    "3/4",
    "3/4 14:00",
    "3/4 8 - 12",
    "3/4 14:00 to 18:00",
    "22:00 - 02:00 on 3/4",
    "3/4 by 5pm",
    "3/4 after 2pm",
    "3/4 from 14:00 until 18:00",
    "3/4 by 14:00, from 08:00",
    "3/4 08:00 - 3/5 10:00",
    "3/4 and 3/8",
    "3/4 8am, 2pm",
  )
    .words()
    .list()

  phrase = each("by appt", "BY APPT.", "by appointment", "(By Appointment)", "by-appt")
  for at in 0..=words.size {
    (before, after) = (words[..at].join(" "), words[at..].join(" "))

    // Here a plain "appt" would itself make "by appt".
    if before.ends_with("by") { continue }
    expect shown("{before} {phrase} {after}") == shown("{before} appt {after}")
  }
}

test "a “by” that isn't “by appt” closes a window" {
  expect shown("1/12 by 5pm") == "Tue Jan 12, 00:00–17:00"
  expect shown("1/12 by 14:00, from 08:00") is none
}

test "a time with a dot isn't read as a window from its hours to its minutes" {
  (hour, minute) = (each(0..24), each("00", "10", "15", "20", "30"))
  expect shown(each("3/4 {hour}.{minute}", "3/4 {hour}.{minute} pm")) is none
  expect shown("04.03.2027 14-15.", is_day_first: true) == "Thu Mar 4, 14:00–15:00"
}

test "each of two weekdays has to agree with its own date" {
  expect shown(each("Thu 3/4 - Fri 3/5", "3/4 (Thu) - 3/5 (Fri)", "3/4 - Fri 3/5"))
    == "Thu Mar 4 – Fri Mar 5"
  expect shown(each("Thu 3/4 - Thu 3/5", "Fri 3/4 - Thu 3/5", "Fri 3/4 22:00 - Fri 3/5 06:00"))
    is none
}

test "two days in a list aren't read as all the days between them" {
  expect shown("3/4 and 3/8") is none
}

test "a second day isn't read as an hour" { expect shown("Mar 12 - 13 by 2pm") is none }

test "an afternoon with leading zeros doesn't open at night" {
  expect shown("3/4 01:00-03:00 PM") is none
}

test "two ends make a window if they're a range, and not if they're a list" {
  (first, second, window) = each(
    ("3/4", "3/8", "Thu Mar 4 – Mon Mar 8"),
    ("Thu, Mar 4, 2027", "Mon, Mar 8, 2027", "Thu Mar 4 – Mon Mar 8"),
    ("3/4 8am", "2pm", "Thu Mar 4, 08:00–14:00"),
    ("08:00", "14:00, 3/4", "Thu Mar 4, 08:00–14:00"),
    ("Thu, 3/4, 08:00 CT", "Fri, 3/5, 10:00 CT", "Thu Mar 4, 08:00 – Fri Mar 5, 10:00"),
  )

  // Two labels' values are joined by a space.
  for link in [" - ", " to ", ", until ", " "] { expect shown("{first}{link}{second}") == window }
  expect shown("between {first} and {second}") == window
  for link in [" and ", ", ", ", and ", " and at "] {
    expect shown("{first}{link}{second}") is none
  }
}

test "no day or year after a date is read as an hour" {
  more = each(" - 13", " to 13", " and 13", " – 13,", ", 2027", " 2027")
  hours = each("", " 14:00", " by 2pm", " until 22:00", " at 8am")
  expect shown("3/12{more}{hours}") is none
  expect shown(each("3/12 - 13-15", "3/12 - 13 to 15", "3/12, 13 until 15"))
    == "Fri Mar 12, 13:00–15:00"
}

test "a window with one am or pm is never read as twelve hours longer for a leading zero" {
  (opens, closes) = (each(1..=11), each(1..=11))
  for (start, end) in [("", " PM"), (" AM", ""), (" PM", "")] {
    plain = shown("3/4 {opens}:00{start}-{closes}:30{end}")
    padded = shown("3/4 {opens.zero_pad(2)}:00{start}-{closes.zero_pad(2)}:30{end}")
    expect padded == plain or padded is none
  }

  expect shown("3/4 08:00-05:00 PM") == "Thu Mar 4, 08:00–17:00"
  expect shown("3/4 10:00 PM-06:00") == "Thu Mar 4, 22:00 – Fri Mar 5, 06:00"
}

type Piece = number(u8) | year | month | slash | dash | colon | space | pm | until

test "no window closes before it opens" (pieces: List<Piece>) {
  words = pieces.map(piece => match piece {
    :number(n) => "{n % 32}"
    :year => "2027"
    :month => "Mar"
    :slash => "/"
    :dash => "-"
    :colon => ":"
    :space => " "
    :pm => "pm"
    :until => " until "
  })

  if read_window("3/4 {words.join("")}", Calendar { sent, is_day_first: false }) is some(window) {
    expect window.opens <= window.closes
  }
}

table Notation | mark: Str | has_zero: Bool {
  padded       | ":"       | true
  short        | ":"       | false
  military     | ""        | true
  clipped      | ""        | false
  french       | "h"       | false
}

fn Notation.write(self, minute: Minute) -> Text {
  "{(minute / 60).zero_pad(if @has_zero { 2 } else { 1 })}{@mark}{(minute % 60).zero_pad(2)}"
}

type PastHour = Int where 0 <= it < 60

test "a window on the 24-hour clock closes at the time that's written" (
  past: (PastHour, PastHour),
  notations: (Notation, Notation),
) {
  for first in 0..24 {
    if first is 1..=12 { continue }
    for last in 0..24 {
      (opens, closes) = (first * 60 + past.0, last * 60 + past.1)
      day = if closes < opens { 2 } else { 1 }
      written = TimeWindow {
        opens: LocalTime { date: sent, minute: opens },
        closes: LocalTime { date: Date { year: 2027, month: 3, day }, minute: closes },
      }

      (a, b) = (notations.0.write(opens), notations.1.write(closes))
      for text in ["3/1 {a}-{b}", "from {a} until {b} on 3/1", "3/1 {a} - 3/{day} {b}"] {
        expect (text, read_window(text, Calendar { sent, is_day_first: false }))
          == (text, some(written))
      }
    }
  }
}

test "a day's window with no am or pm has its written times, or is held if that's all night" (
  past: (PastHour, PastHour),
  notation: Notation,
) {
  for first in 1..=12 {
    for last in 0..24 {
      (opens, closes) = (first * 60 + past.0, last * 60 + past.1)
      text = "3/1 {notation.write(opens)}-{notation.write(closes)}"
      found = read_window(text, Calendar { sent, is_day_first: false })
      if found is some(window) {
        expect window.closes.date == sent or window.closes.minute < 60
      }

      if notation != :military { continue }
      if closes >= opens or last == 0 {
        expect (found?.opens.minute, found?.closes.minute) == (Minute.of(opens), Minute.of(closes))
      } else {
        expect found is none
      }
    }
  }
}

test "a window doesn't run all night for a bare hour or a “noon”" {
  expect shown(each("3/4 08-08", "3/4 10-09", "08:00 to 05:00 on 3/4", "3/4 1230-noon")) is none
}

test "24:00 ends the day that it's written for, and only closes a window" {
  end = each("24:00", "2400", "24h00")
  for hour in 0..24 {
    start = "{hour.zero_pad(2)}:00"
    expect shown("3/4 {start}-{end}") == "Thu Mar 4, {start} – Fri Mar 5, 00:00"
    expect shown("3/4 {start} - 3/5 {end}") == "Thu Mar 4, {start} – Sat Mar 6, 00:00"
  }

  expect shown("3/4 8am until {end}") == "Thu Mar 4, 08:00 – Fri Mar 5, 00:00"
  expect shown("3/4 by {end}") == "Thu Mar 4, 00:00 – Fri Mar 5, 00:00"
  for hours in [
    "{end}",
    "from {end}",
    "{end}-02:00",
    "{end}-{end}",
    "8-{end} pm",
    "8-24",
    "8-24:30",
  ] {
    expect shown("3/4 {hours}") is none
  }

  expect shown(each("3/4 {end} - 3/5 02:00", "3/4 08:00 - 3/3 {end}")) is none
}

test "“12 noon” is one time" {
  (hours, window) = each(
    ("after 12 noon", "12:00–23:59"),
    ("from 12 noon", "12:00–23:59"),
    ("12 noon", "at 12:00"),
    ("by 12 noon", "00:00–12:00"),
    ("8am-12 noon", "08:00–12:00"),
    ("8-12 noon", "08:00–12:00"),
    ("12 noon-4pm", "12:00–16:00"),
  )

  expect shown("1/12 {hours.replace("12 noon", each("12 noon", "12:00 noon", "noon"))}")
    == "Tue Jan 12, {window}"
}

table Phrase  | text: Str {
  midday      | "%"
  morning     | "8"
  afternoon   | "4pm"
  full_day    | "14:00"
  next_day    | "3/5"
  named_day   | "Mar 5"
  dash        | "-"
  to          | "to"
  after       | "after"
  deadline    | "by"
  appointment | "appt"
  comma       | ","
}

type Phrases = List<Phrase> where it.size <= 2

test "every way to write noon means what “noon” does, anywhere in a window" (
  before: Phrases,
  after: Phrases,
) {
  words = (before + [Phrase.midday] + after).map(phrase => Text(phrase.text)).join(" ")
  text = each("3/4 {words}", "{words} on 3/4", "Mar 4 {words}")
  way = each(
    "12 noon",
    "12:00 noon",
    "12NOON",
    "1200 noon",
    "12h00 noon",
    "12 p.m. noon",
    "12 (noon)",
  )
  expect shown(text.replace("%", way)) == shown(text.replace("%", "noon"))
}

test "a time past noon isn't read as one past midnight for having the word “noon”" {
  expect shown("3/4 {each("", "after ")}12:{each("01", "30", "59")} noon") is none
}

test "a time other than 12 before “noon” opens the window" {
  (start, opens) = each(("8", "08:00"), ("11:30", "11:30"), ("12am", "00:00"), ("0012", "00:12"))
  expect shown("3/4 {start} noon") == "Thu Mar 4, {opens}–12:00"
}
