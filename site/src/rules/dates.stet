// Dates as shippers write them, such as "3/4", "04.03.2027" and "March 4th".
import time { Date }
import ./tokens { Token }

const months: List<Text> = [
  "january", "february", "march", "april", "may", "june", "july", "august", "september", "october",
  "november", "december",
]

const weekdays: List<Text> = [
  "monday", "tuesday", "wednesday", "thursday", "friday", "saturday", "sunday",
]

// What it takes to tell which day a date means. `sent` is the day of the email.
pub data Calendar { sent: Date, is_day_first: Bool }

// Counts from 1, and takes a name that's cut short, such as "sept".
fn number_of(names: [Text], word: Str) -> Int? {
  if word.size < 3 { return none }
  (try names.find_where(name => name.starts_with(word))) + 1
}

pub fn weekday_named(word: Str) -> Int? { number_of(weekdays, word) }

pub fn may_start_date(token: Token) -> Bool {
  token.shape == :number or number_of(months + weekdays, token.text) is not none
}

// Reads the date at the start of `rest`, and also returns how many tokens it took.
pub fn Calendar.read_date(self, rest: [Token]) -> (Date, Int)? {
  written = try (@in_numbers(rest) else with_month_name(rest))
  date = try match written.year {
    some(year) => Date.of(year, written.month, written.day)
    none => @nearest(written.month, written.day)
  }

  // Nobody books a truck that far ahead, so this is a slip, or a time such as 2030.
  if time.days_between(@sent, date) > 366 { return none }
  (date, written.size)
}

data Written { year: Int?, month: Int, day: Int, size: Int }

fn Calendar.nearest(self, month: Int, day: Int) -> Date? {
  dates = [-1, 0, 1].filter_map(step => Date.of(@sent.year + step, month, day))
  dates.min_by(date => time.days_between(@sent, date).abs())
}

fn Calendar.in_numbers(self, rest: [Token]) -> Written? {
  [first, mark, second, ..] = rest else return none
  if mark.text is not "/" | "." | "-" or mark.gap + second.gap > 0 { return none }
  (a, b) = (try first.text.to_int(), try second.text.to_int())
  (month, day) = if @is_day_first { (b, a) } else { (a, b) }
  if tokens.joined_at(rest, 3) != mark.text or tokens.joined_at(rest, 4).to_int() is none {
    // Without a year, "8-12" and "8.10" are likelier to be times.
    return if mark.text == "/" { Written { year: none, month, day, size: 3 } } else { none }
  }

  c = try rest[4].text.to_int()
  if first.text.size == 4 { return Written { year: a, month: b, day: c, size: 5 } }
  match rest[4].text.size {
    2 => Written { year: 2000 + c, month, day, size: 5 }
    4 => Written { year: c, month, day, size: 5 }
    else => none
  }
}

fn with_month_name(rest: [Token]) -> Written? {
  var month: Int? = none, day: Int? = none, at = 0
  while month is none or day is none {
    text = tokens.text_at(rest, at)
    if month is none and number_of(months, text) is some(number) {
      month = number
    } else if day is none and text.size <= 2 and text.to_int() is some(number) {
      day = number
    } else if at == 0 or text != "-" {
      return none
    }

    at += if tokens.joined_at(rest, at + 1) is "." | "st" | "nd" | "rd" | "th" { 2 } else { 1 }
  }

  year_at = if tokens.joined_at(rest, at) is "," | "-" { at + 1 } else { at }
  year = year_in(rest, year_at)
  Written {
    year,
    month: try month,
    day: try day,
    size: if year is none { at } else { year_at + 1 },
  }
}

// In "Mar 4 2030-2200", 2030 is half past eight.
fn year_in(rest: [Token], at: Int) -> Int? {
  year = try tokens.text_at(rest, at).to_int()
  starts_hours =
    tokens.joined_at(rest, at + 1) is "-" | "–" and tokens.joined_at(rest, at + 2).size == 4
  if 2016 <= year <= 2099 and not starts_hours { year } else { none }
}
