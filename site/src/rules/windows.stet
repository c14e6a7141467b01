// Time windows. Every word has to be understood, so "not before 3pm" is never read as "3pm".
import time { Date }
import zone
import ./clocks
import ./dates { Calendar }
import ./tokens { Token }

const noon = 12 * 60
const last_minute = 24 * 60 - 1

pub type Minute = Int where 0 <= it <= last_minute

// A time on the clock at the stop, whatever zone that's in.
pub data LocalTime { date: Date, minute: Minute }
LocalTime is Ordered

pub data TimeWindow { opens: LocalTime, closes: LocalTime }

pub fn LocalTime.clock(self) -> Text { "{(@minute / 60).zero_pad(2)}:{(@minute % 60).zero_pad(2)}" }

fn LocalTime.day(self) -> Text { zone.format("%a %b %-d", @date.start_of_day()) }

pub fn TimeWindow.is_all_day(self) -> Bool { @opens.minute == 0 and @closes.minute == last_minute }

pub fn TimeWindow.show(self) -> Text {
  if @opens.date != @closes.date {
    if @is_all_day() { return "{@opens.day()} – {@closes.day()}" }
    return "{@opens.day()}, {@opens.clock()} – {@closes.day()}, {@closes.clock()}"
  }

  hours = if @is_all_day() {
    "any time"
  } else if @opens == @closes {
    "at {@opens.clock()}"
  } else {
    "{@opens.clock()}–{@closes.clock()}"
  }

  "{@opens.day()}, {hours}"
}

// How a time is written. "8" and "8:30" are vague, since they could be morning or evening.
// `day_end` is "24:00", which is minute 0 of the next day.
type Dial = vague | am_pm | full_day | day_end

// "Noon" is on the am and pm dial, though it has neither word.
data Hour { minute: Minute, dial: Dial, is_bare_number: Bool = false, has_am_pm: Bool = false }
  where dial != :day_end or minute == 0

type Part = date(Date) | hour(Hour) | from | until

spec fn opens_by_full_day(start: Hour) -> Bool {
  start.dial == :full_day and start.minute / 60 is 0 | 13..=23
}

// It's none only if it would close after the calendar's last day.
spec fn as_written(date: Date, start: Hour, end: Hour) -> TimeWindow? {
  is_overnight = end.dial == :day_end
    or end.minute < start.minute
    or (end.minute == start.minute and end.is_bare_number)
  day = if is_overnight { try date.plus_days(1) } else { date }
  TimeWindow {
    opens: LocalTime { date, minute: start.minute },
    closes: LocalTime { date: day, minute: end.minute },
  }
}

spec fn has_written_times(ends: [Part], found: TimeWindow?) -> Bool {
  match ends {
    [:date(date), :hour(start), :hour(end)] | [:hour(start), :hour(end), :date(date)] => {
      window = as_written(date, start, end) else return true
      not opens_by_full_day(start) or found == window
    }
    [:date(first), :hour(start), :date(last), :hour(end)] if opens_by_full_day(start) => {
      window = found else return true
      day = if end.dial == :day_end { last.plus_days(1) } else { some(last) }
      window.opens == LocalTime { date: first, minute: start.minute }
        and day == window.closes.date
        and window.closes.minute == end.minute
    }
    else => true
  }
}

spec fn is_for_one_day(written: [Part]) -> Bool {
  written.count(part => part is :date(_)) == 1
    and every part in written { not (part is :hour(hour) and hour.has_am_pm) }
}

spec fn runs_all_night(window: TimeWindow) -> Bool {
  window.opens.minute / 60 is 1..=12
    and window.closes.date != window.opens.date
    and window.closes.minute >= 60
}

// No "from" comes after a time, and each "until" is between two.
spec fn is_forward(written: [Part]) -> Bool {
  every at, part in written {
    match part {
      :from => not has_hour(written[..at])
      :until => has_hour(written[..at]) and has_hour(written[at..])
      else => true
    }
  }
}

spec fn has_mark_word(all: [Token]) -> Bool {
  any at, token in all {
    next = if tokens.text_at(all, at + 1) == "-" { at + 2 } else { at + 1 }
    token.text is "from" | "after" | "before" | "until"
      or (token.text == "by" and tokens.text_at(all, next) is not "appt" | "appointment")
  }
}

spec fn has_hour(parts: [Part]) -> Bool {
  any part in parts { part is :hour(_) }
}

spec fn unmarked(parts: [Part]) -> [Part] { parts.filter(part => part is not :from | :until) }

// A time is the first in its window whether or not the marks are left out.
proof fn hour_keeps_its_turn(parts: [Part], at: Size) {
  require at < parts.size and parts[at] is :hour(_)
  claim any place in 0..unmarked(parts).size {
    unmarked(parts)[place] == parts[at]
      and has_hour(unmarked(parts)[..place]) == has_hour(parts[..at])
  }

  before = unmarked(parts[..at])
  prove parts == parts[..at] + [parts[at]] + parts[at + 1..]
  prove has_hour(before) == has_hour(parts[..at])
}

pub fn read_window(text: Str, calendar: Calendar) -> TimeWindow? {
  claim if result is some(window) { window.opens <= window.closes }

  // One that opens at 0 or at 13 to 23 on the 24-hour clock has just the times that are written.
  claim if read_parts(tokens.tokenize(text), calendar) is some(written) {
    has_written_times(unmarked(written), result) or (result is none and not is_forward(written))
  }

  // Only a word that marks an end can hold such a window, and "by appt" isn't one.
  claim if read_parts(tokens.tokenize(text), calendar) is some(written) {
    has_written_times(unmarked(written), result) or has_mark_word(tokens.tokenize(text))
  }

  // One with one date and no am or pm that opens at 1 to 12 is over before 1 the next morning.
  claim if result is some(window) and read_parts(tokens.tokenize(text), calendar) is some(written) {
    not is_for_one_day(unmarked(written)) or not runs_all_night(window)
  }

  // No truck is sent before a time that's marked "after", or after one that's marked "before".
  claim if result is some(window) and read_parts(tokens.tokenize(text), calendar) is some(written) {
    every at in 1..written.size {
      if written[at] is :hour(hour) and hour.dial != :vague {
        (written[at - 1] != :from or window.opens.minute == hour.minute)
          and (written[at - 1] != :until or window.closes.minute == hour.minute)
      }
    }
  }

  parts = try read_parts(tokens.tokenize(text), calendar)
  match parts {
    [:date(date), :from, :hour(hour)] | [:from, :hour(hour), :date(date)] =>
      return between(date, try hour.alone(), date, last_minute)
    [:date(date), :until, :hour(hour)] | [:until, :hour(hour), :date(date)] =>
      return up_to(date, 0, date, hour)
    else => {}
  }

  // In "from 8 until 12" those words add nothing, but "before 3/4" mustn't be read as "3/4".
  is_open_ended = parts.has(:from) or parts.has(:until)
  if is_open_ended and not marks_ends_in_order(parts) { return none }
  prove every at in 1..parts.size {
    if parts[at] is :hour(_) and parts[at - 1] is :from | :until {
      any place in 0..unmarked(parts).size {
        unmarked(parts)[place] == parts[at]
          and has_hour(unmarked(parts)[..place]) == (parts[at - 1] == :until)
      }
    }
  } by {
    hour_keeps_its_turn(parts, at)
  }

  from_ends(parts.filter(part => part is not :from | :until), is_open_ended)
}

fn from_ends(ends: [Part], is_open_ended: Bool) -> TimeWindow? {
  claim if result is some(window) { window.opens <= window.closes }
  claim has_written_times(ends, result)
  claim if result is some(window) and is_for_one_day(ends) { not runs_all_night(window) }

  // Its first time opens it and its second closes it, unless they have to be settled first.
  claim if result is some(window) {
    every at, part in ends {
      if part is :hour(hour) and hour.dial != :vague {
        hour.minute == if has_hour(ends[..at]) { window.closes.minute } else { window.opens.minute }
      }
    }
  }

  match ends {
    [:date(date)] if not is_open_ended => between(date, 0, date, last_minute)
    [:date(date), :hour(hour)] | [:hour(hour), :date(date)] if not is_open_ended =>
      between(date, try hour.alone(), date, hour.minute)
    [:date(date), :hour(a), :hour(b)] | [:hour(a), :hour(b), :date(date)] => on_day(date, a, b)
    [:date(first), :date(last)] => between(first, 0, last, last_minute)
    [:date(first), :hour(a), :date(last), :hour(b)] =>
      up_to(first, try a.alone(), last, b.closing(a))
    else => none
  }
}

// Of two ends, only the first may have "from" and only the second "until". Otherwise "before 10am
// and after 2pm" would be read as the hours between them.
fn marks_ends_in_order(parts: [Part]) -> Bool {
  claim if has_hour(parts) { result == is_forward(parts) }

  has_hours = parts.any(part => part is :hour(_))
  ends = parts.map(part => if has_hours { part is :hour(_) } else { part is :date(_) })
  first = ends.find(true) else return false
  last = ends.find_last_where(is_end => is_end) else return false
  not (parts[first..].has(:from) or parts[..first].has(:until) or parts[last..].has(:until))
}

fn between(first: Date, opens: Minute, last: Date, closes: Minute) -> TimeWindow? {
  window = TimeWindow {
    opens: LocalTime { date: first, minute: opens },
    closes: LocalTime { date: last, minute: closes },
  }

  if window.opens <= window.closes { window } else { none }
}

fn up_to(first: Date, opens: Minute, last: Date, end: Hour) -> TimeWindow? {
  if end.dial == :day_end {
    return between(first, opens, try last.plus_days(1), end.minute)
  }

  between(first, opens, last, try end.alone())
}

// Docks keep daytime hours, so 6 to 12 are taken as they stand. 1 to 5 could be either, and "24:00"
// can only close a window.
fn Hour.by_day(self) -> Minute? {
  if @dial == :day_end or (@dial == :vague and @minute < 6 * 60) { none } else { @minute }
}

fn Hour.alone(self) -> Minute? {
  if @is_bare_number { none } else { @by_day() }
}

// If a window opens at an hour that only a 24-hour clock has, it closes by that clock too.
fn Hour.closing(self, start: Hour) -> Hour {
  is_settled = start.dial == :full_day and start.minute / 60 is not 1..=12
  if is_settled and @dial == :vague { Hour { ..self, dial: :full_day } } else { self }
}

fn Hour.readings(self) -> List<Minute> {
  if @dial == :vague { [@minute % noon, @minute % noon + noon] } else { [@minute] }
}

// Beside an am or a pm, "01:00" may be in the afternoon, which would make the window shorter.
fn has_doubtful_zero(start: Hour, end: Hour) -> Bool {
  match (start.dial, end.dial) {
    (:full_day, :am_pm) => 60 <= start.minute < end.minute - noon
    (:am_pm, :full_day) =>
      60 <= end.minute < min(start.minute, noon) and start.minute <= end.minute + noon
    else => false
  }
}

// Each end settles the other, as in "1-4pm" and "8-3". A window may run past midnight.
fn on_day(date: Date, start: Hour, end: Hour) -> TimeWindow? {
  claim if opens_by_full_day(start) and as_written(date, start, end) is some(window) {
    result == window
  }

  if has_doubtful_zero(start, end) { return none }
  opens = if start.dial == :vague and end.dial == :am_pm {
    try start.readings().last_where(minute => minute < end.minute)
  } else {
    try start.by_day()
  }

  if end.dial == :day_end { return up_to(date, opens, date, end) }

  // "7-7" is twelve hours, where "10:00-10:00" is an appointment.
  earliest = if end.is_bare_number { opens + 1 } else { opens }
  choices = end.closing(start).readings()
  if choices.first_where(minute => minute >= earliest) is some(closes) {
    return between(date, opens, date, closes)
  }

  // The writer of "08:00-05:00" may mean 5 pm.
  is_unmarked_day = opens / 60 is 1..=12 and not start.has_am_pm and not end.has_am_pm
  if is_unmarked_day and choices[0] >= 60 { return none }
  between(date, opens, try date.plus_days(1), choices[0])
}

// A zone is taken to be the stop's own, so it changes nothing.
pub fn is_zone(word: Str) -> Bool {
  ["e", "c", "m", "p"].any(region => word.strip_prefix(region) is some("t" | "st" | "dt"))
}

pub fn is_filler(token: Token) -> Bool {
  token.is_dash()
    or token.text is "," | "." | "(" | ")" | "@" | "at" | "on" | "to" | "between" | "and"
    or token.text is "hrs" | "appt" | "fcfs" | "local"
    or is_zone(token.text)
}

// How many tokens a "by appt" or a "by appointment" takes. Its "by" isn't a deadline.
pub fn by_appointment_size(rest: [Token]) -> Int? {
  last = if tokens.text_at(rest, 1) == "-" { 2 } else { 1 }
  is_found =
    tokens.text_at(rest, 0) == "by" and tokens.text_at(rest, last) is "appt" | "appointment"
  if is_found { last + 1 } else { none }
}

// Each of a window's two ends has at most a date and a time, with a mark such as "from" for each.
const most_parts = 8

fn read_parts(all: [Token], calendar: Calendar) -> List<Part>? {
  claim if result is some(found) and (found.has(:from) or found.has(:until)) { has_mark_word(all) }

  var parts = List<Part>(), weekdays = List<Int>(), at = 0

  // `joint` has the words since the last date or time.
  var joint = List<Token>(), is_list = false
  while at < all.size {
    if calendar.read_date(all[at..]) is some((date, size)) {
      if count_ends(parts) is (1, 0 | 1) { is_list = makes_list(joint) }
      parts.push(:date(date))
      joint.clear()
      at += size

      // "Mar 10-12" names two days, and its 12 isn't noon.
      if tokens.joined_at(all, at) is "-" | "–" { _ = try calendar.read_date(all[at + 1..]) }
    } else if read_hour(all[at..]) is some((hour, size)) {
      if parts is [:date(date)] and extends_date(date, joint, all[at..], hour) { return none }
      if count_ends(parts) is (0 | 1, 1) { is_list = makes_list(joint) }
      parts.push(:hour(hour))
      joint.clear()
      at += size
    } else if dates.weekday_named(all[at].text) is some(weekday) {
      weekdays.push(weekday)

      // The comma in "Mon, 3/8" is the date's own.
      leads_date = weekdays.size > count_ends(parts).0
      at += if leads_date and tokens.text_at(all, at + 1) == "," { 2 } else { 1 }
    } else if by_appointment_size(all[at..]) is some(size) {
      at += size
    } else {
      match all[at].text {
        "from" | "after" => parts.push(:from)
        "by" | "before" | "until" => parts.push(:until)
        else => if not is_filler(all[at]) { return none }
      }

      joint.push(all[at])
      at += 1
    }

    if parts.size > most_parts { return none }
  }

  // "3/4 and 3/8" names two days, and the dock may be shut between them.
  is_range = parts.has(:until) or all.any(token => token.text == "between")
  if is_list and not is_range { return none }

  // A weekday that disagrees with its date often means that the day and month are swapped.
  actual =
    parts.filter_map(part => if part is :date(date) { some(Int(date.weekday())) } else { none })
  agrees = if weekdays.size == actual.size {
    weekdays == actual
  } else {
    weekdays.all(day => actual.has(day))
  }

  if agrees { parts } else { none }
}

// How many dates there are, and how many times. The second of either begins a window's second end.
fn count_ends(parts: [Part]) -> (Int, Int) {
  (parts.count(part => part is :date(_)), parts.count(part => part is :hour(_)))
}

fn makes_list(joint: [Token]) -> Bool {
  joint.any(token => token.text is "and" | ",") and not joint.any(token => token.makes_range())
}

// The 13 in "3/12 to 13" is a day and the 2027 in "3/12, 2027" a year, unless it begins some hours.
fn extends_date(date: Date, joint: [Token], rest: [Token], hour: Hour) -> Bool {
  if rest.get(1)?.makes_range() == true { return false }
  is_linked = joint.any(token => token.makes_range() or token.text == "and")
  (hour.is_bare_number and is_linked) or rest[0].text.to_int() == date.year
}

// Reads "8", "0830", "8:30 pm" or "8h30", and also returns how many tokens it took.
fn read_hour(rest: [Token]) -> (Hour, Int)? {
  // "22:15" and "0:15" are on the 24-hour clock, and are the minute that they say.
  claim if result is some((found, _))
      and rest is [hours, colon, minutes, ..]
      and hours.text.size <= 2
      and hours.text.to_int() is some(whole)
      and whole is 0 | 13..=23
      and colon.text == ":"
      and colon.gap == 0
      and minutes.gap == 0
      and minutes.text.size == 2
      and minutes.text.to_int() is some(past) {
    found.dial == :full_day and found.minute == whole * 60 + past
  }

  if tokens.text_at(rest, 0) == "noon" { return (Hour { minute: noon, dial: :am_pm }, 1) }
  clock = try clocks.cut_clock(rest)
  (digits, minute) = (clock.digits, clock.minute)
  var hour = clock.hour, size = clock.size

  // "14.15" isn't from 14 to 15. It may be a time or a date, so it isn't read at all. Nor is
  // "0830:15", which has its minutes twice.
  if clock.is_dotted or (digits.size is 3 | 4 and size > 1) { return none }

  if (hour, minute) == (24, 0) and (size == 3 or digits.size == 4) {
    return (Hour { minute: 0, dial: :day_end }, size)
  }

  if hour > 23 or minute > 59 { return none }
  is_vague = 1 <= hour <= 12 and digits.size < 4 and not digits.starts_with("0")
  var dial: Dial = if is_vague { :vague } else { :full_day }
  if clocks.cut_half_day(rest[size..]) is some(half) {
    if hour is not 1..=12 { return none }
    hour = hour % 12 + if half.is_afternoon { 12 } else { 0 }
    size += half.size
    dial = :am_pm
  }

  // "12 noon" is one time, and "12:30 noon" doesn't run from half past midnight.
  var noon_at = size
  for mark in [".", "("] {
    if tokens.text_at(rest, noon_at) == mark { noon_at += 1 }
  }

  if hour == 12 and tokens.text_at(rest, noon_at) == "noon" {
    return if minute == 0 { (Hour { minute: noon, dial: :am_pm }, noon_at + 1) } else { none }
  }

  is_bare_number = size == 1 and digits.size <= 2
  has_am_pm = dial == :am_pm
  (Hour { minute: try Minute.of(hour * 60 + minute), dial, is_bare_number, has_am_pm }, size)
}
