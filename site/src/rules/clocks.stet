// Cuts up a time of day and its "a.m.". Reading a time and noticing one start from the same pieces,
// but have to judge them differently. `windows` needs the exact minute, and knows from the label
// that a time is meant, so it reads "730" and refuses "8:75". `hours` searches text that may have
// any figure, so it counts "8:75" and passes over "730".
import ./tokens { Token, joined_at, text_at }

// A figure such as "8", "0830", "8:30" or "8h30", whether or not any clock shows it.
pub data Clock {
  // The first run of digits, as it's written.
  digits: Text,
  hour: Int,
  minute: Int,
  // It's like "14.15", which may as well be a date or a price.
  is_dotted: Bool,
  // How many tokens it takes.
  size: Int,
}

pub fn cut_clock(rest: [Token]) -> Clock? {
  digits = text_at(rest, 0)
  number = try digits.to_int()
  (mark, past) = (joined_at(rest, 1), joined_at(rest, 2))
  minutes = if mark is ":" | "h" | "." and past.size == 2 { past.to_int() } else { none }
  (hour, minute) = if digits.size is 3 | 4 {
    (number / 100, number % 100)
  } else {
    (number, minutes else 0)
  }

  is_dotted = mark == "." and past.to_int() is not none
  Clock { digits, hour, minute, is_dotted, size: if minutes is none { 1 } else { 3 } }
}

// An "am" or a "p.m.", or just its first letter. `size` is how many tokens it takes.
pub data HalfDay { is_afternoon: Bool, has_m: Bool, size: Int }

pub fn cut_half_day(rest: [Token]) -> HalfDay? {
  word = text_at(rest, 0)
  if word is not "am" | "pm" | "a" | "p" { return none }
  has_later_m = joined_at(rest, 2) == "m"
  HalfDay {
    is_afternoon: word.starts_with("p"),
    has_m: word.size == 2 or has_later_m,
    size: if has_later_m and joined_at(rest, 1) == "." { 3 } else { 1 },
  }
}

// Whether this is the letter in "8a" or "3p".
pub fn is_half_day_letter(line: [Token], at: Int) -> Bool { joined_at(line, at) is "a" | "p" }

// It's like "0600" or "2400".
pub fn Clock.is_military(self) -> Bool {
  @digits.size == 4 and @minute < 60 and (@hour < 24 or (@hour == 24 and @minute == 0))
}

// Whether it may be a time, in text where nothing says that it is one.
pub fn Clock.is_likely(self) -> Bool { @is_military() or (@digits.size <= 2 and @hour <= 24) }

// Where an "am" would be, in such text. Only that can make a time of three digits, such as "730".
pub fn Clock.half_day_at(self) -> Int? {
  if @digits.size == 3 and @minute < 60 { return 1 }
  if @is_likely() { @size } else { none }
}

// It's like "14:00", "7am" or "730am", which can be nothing else.
pub fn starts_time(rest: [Token]) -> Bool {
  if text_at(rest, 0) == "noon" { return true }
  clock = cut_clock(rest) else return false
  end = clock.half_day_at() else return false
  (end == 3 and not clock.is_dotted) or cut_half_day(rest[end..])?.has_m == true
}

// Beside one of these, "0600" isn't an order's number.
pub fn is_hours_word(word: Str) -> Bool {
  word.trim_suffix("s") is "open" | "opening" | "close" | "closing" | "appt" | "appointment"
    | "time" | "hour" | "hr"
}
