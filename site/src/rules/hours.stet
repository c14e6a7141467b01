// Finds a time of day that's in a stop's text, but wasn't read into its window.
import ./clocks { cut_clock, is_half_day_letter, is_hours_word, starts_time }
import ./findings { Line }
import ./neighbors { Stretch, Word }
import ./phrases
import ./tokens { Token, text_at }
import ./windows

// Its line, among a stop's words. An address takes in any text, so it's searched too.
pub fn first_unread(lines: [Line], words: [Word], stretches: [Stretch]) -> Int? {
  var worded = Set<Int>()
  for word in words {
    if word.token.shape == :word and is_hours_word(word.token.text) { worded.add(word.line) }
  }

  for stretch in stretches {
    (line, text) = (stretch.line, stretch.tokens)
    for at, token in text {
      if token.shape != :number and token.text != "noon" { continue }
      if stretch.field == :address and is_time_in_address(text, at, worded.has(line)) {
        return line
      }

      if stretch.field is not none { continue }
      if starts_time(text[at..]) or is_range_at(text, at) { return line }
      if not is_doubtful_at(text, at) { continue }

      // A mail program may have wrapped the line between the word and its time.
      place = stretch.start + at
      before = words[max(place - 2, 0)..place].map(word => word.token)
      is_in_column = phrases.covers(lines[line].hours_cells, token)
      if worded.has(line) or is_in_column or ends_in_word(before) { return line }
    }
  }

  none
}

// Whether these end like "Open" or "Open:".
fn ends_in_word(before: [Token]) -> Bool {
  last = before.size - 1
  is_hours_word(
    text_at(before, if text_at(before, last) is ":" | "@" | "at" { last - 1 } else { last })
  )
}

// An address has numbers and names of its own, as in "Units 4-6", "12-14, rue du Quai", "1200 Time
// St" and "Noon Hill".
fn is_time_in_address(text: [Token], at: Int, is_line_worded: Bool) -> Bool {
  if text[at].text == "noon" {
    is_marked = text_at(text, at - 1) is "by" | "before" | "until" | "from" | "after" | "at" | "to"
    return is_marked or text.get(at + 1)?.shape != :word or windows.is_filler(text[at + 1])
  }

  is_worded = ends_in_word(text[..at]) or text_at(text, at + 1) == "hrs"
  is_numbering = text_at(text, if is_range_at(text, at) { at + 3 } else { at + 1 }) == ","
    or text_at(text, at - 1).trim_suffix("s") is "#" | "unit" | "suite" | "ste" | "dock" | "door"
      | "bay" | "box"
  may_be_house = text.get(at + 1) is some(next)
    and next.gap > 0
    and next.shape != :symbol
    and not next.makes_range()
  starts_time(text[at..])
    or (is_range_at(text, at) and (is_worded or not is_numbering))
    or (is_doubtful_at(text, at)
      and (is_worded or (is_line_worded and not is_numbering and not may_be_house)))
}

fn is_range_at(text: [Token], at: Int) -> Bool {
  not continues_figure(text, at) and starts_hours(text[at..])
}

// It's like "0600" or "7a", and isn't part of a phone number or a date.
fn is_doubtful_at(text: [Token], at: Int) -> Bool {
  if continues_figure(text, at) and not closes_hours(text, at) { return false }
  rest = text[at..]
  clock = cut_clock(rest) else return false
  if is_half_day_letter(rest, clock.half_day_at() else return false) { return true }
  goes_on = rest.get(1)?.gap == 0
    and is_figure_mark(rest, 1, 2)
    and cut_clock(rest[2..])?.is_military() != true
  clock.is_military() and not goes_on
}

// The end of "600-1400" does, unlike that of "555-1200" or "1-12-2027".
fn closes_hours(text: [Token], at: Int) -> Bool {
  opens = text[at - 2].text
  is_quarter = ["00", "15", "30", "45"].any(past => opens.ends_with(past))
  text[at - 1].is_dash()
    and not continues_figure(text, at - 2)
    and (opens.size <= 2 or (opens.size == 3 and is_quarter))
}

fn continues_figure(text: [Token], at: Int) -> Bool {
  text[at].gap == 0 and is_figure_mark(text, at - 1, at - 2)
}

// Whether the token at `mark` joins the number at `other` to a figure, as in "559-555" or "1/13".
fn is_figure_mark(text: [Token], mark: Int, other: Int) -> Bool {
  text_at(text, mark) is "-" | "–" | "/" | "." and text.get(other)?.shape == :number
}

// It's like "8-12" or "0800 to 1100", but not "2-3 days".
fn starts_hours(rest: [Token]) -> Bool {
  link = end_size(rest) else return false
  if rest.get(link)?.makes_range() != true { return false }
  end = link + 1 + (end_size(rest[link + 1..]) else return false)
  next = rest.get(end) else return true
  if next.shape == :word {
    return windows.is_filler(next) or windows.by_appointment_size(rest[end..]) is not none
  }

  next.gap > 0 or not is_figure_mark(rest, end, end + 1)
}

// One end of some hours may be like "8a".
fn end_size(rest: [Token]) -> Int? {
  clock = try cut_clock(rest)
  if not clock.is_likely() { return none }
  if is_half_day_letter(rest, clock.size) { clock.size + 1 } else { clock.size }
}
