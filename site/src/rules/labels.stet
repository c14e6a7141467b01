// Finds a layout's labels on one line, and the value that goes with each.
import ./layouts { Hit, Label }
import ./phrases { match_words, past_colon, past_leader, span_of, starts_any_label, starts_phrase }
import ./postal_codes
import ./rates
import ./stops { Span }
import ./tokens { Token, text_at }

// A label with its words worked out, since they're compared with every word of an email.
pub data Sought { label: Label, words: List<Text> }

pub fn Sought.new(label: Label) -> Sought { Sought { label, words: label.words() } }

// These are positions among the line's tokens.
data Found { label: Label, start: Int, end: Int, value_start: Int }

fn Found.is_total(self, total: Int) -> Bool { @label.field.is_amount() and total < @end }

// The same as `find_hits`, but a count or a weight after the word "Total" is the whole load's.
pub fn find_with_totals(
  line: [Token],
  number: Int,
  sought: [Sought],
  has_heading: Bool,
) -> List<Hit> {
  claim every hit in result { hit.at.line == number and hit.has_value_on(number) }
  claim result.is_empty() or has_heading or tokens.says_something(line)

  hits = find_hits(line, number, sought, has_heading)
  addresses = hits.filter(hit => hit.label.field == :address).flat_map(hit => hit.value)

  // The one in "Total Wine, 2 Elm St" is part of a name.
  at = line.find_where(token => token.says_total() and not phrases.covers(addresses, token))
    else return hits
  find_hits(line, number, sought, has_heading, total_at: at)
}

pub fn find_hits(
  line: [Token],
  number: Int,
  sought: [Sought],
  has_heading: Bool,
  total_at: Int? = none,
) -> List<Hit> {
  claim every hit in result { hit.at.line == number and hit.has_value_on(number) }
  claim result.is_empty() or has_heading or tokens.says_something(line)

  total = total_at else line.size
  all = find_labels(line, sought, total)
  has_total = all.any(found => found.is_total(total))

  // A word such as "at" is only a label on a line that's plainly about a stop.
  if not has_heading and all.all(found => found.label.place == :inline) { return [] }

  var hits = List<Hit>()
  for index, found in all {
    end = value_end(line, found, all[index + 1..], has_total)
    at = span_of(line, number, found.start, found.end)
    value: List<Span> = if found.value_start < end {
      [span_of(line, number, found.value_start, end)]
    } else {
      []
    }

    // "Pallets: 12 pallets" is one count, even if a layout knows both of those labels.
    is_repeat = hits.last() is some(hit)
      and hit.label.field == found.label.field
      and hit.value.any(span => span.overlaps(at))
    if not is_repeat {
      hits.push(Hit { label: found.label, at, value, is_total: found.is_total(total) })
    }
  }

  hits
}

// `total` is where the word "Total" is, or else the line's end.
fn find_labels(line: [Token], sought: [Sought], total: Int) -> List<Found> {
  claim every found in result { found.label.place == :inline or tokens.says_something(line) }

  var all = List<Found>(), at = 0, title: Int? = none
  while at < line.size {
    if line[at].says_total() { title = at } else if starts_phrase(line, at) { title = none }
    longest = sought
      .filter_map(one => if at > total {
        one.find_after_total(line, at, title)
      } else {
        one.find_at(line, at)
      })
      .max_by(found => found.end)
    at = longest?.end else (at + 1)
    if longest is some(found) { all.push(found) }
  }

  all
}

fn Sought.find_at(self, line: [Token], start: Int) -> Found? {
  claim if result is some(found) {
    found.label == @label and (@label.place == :inline or tokens.says_something(line))
  }

  if @label.place == :trailing {
    // The label in "1 pallet" is the one that was learned from "12 pallets".
    if line[start].text.trim_suffix("s") != @words.join(" ").trim_suffix("s") { return none }
    if postal_codes.is_code_letter(line, start) { return none }
    return Found {
      label: @label,
      start,
      end: start + 1,
      value_start: try number_start(line, start),
    }
  }

  if @label.place != :inline and not starts_phrase(line, start) { return none }
  end = try match_words(line, start, @words)
  if postal_codes.is_ontario(line, start) { return none }
  bare_start =
    past_leader(line, if @label.field == :address { past_stop_number(line, end) } else { end })
  value_start = try match @label.place {
    :colon => past_colon(line, end)
    :inline => some(past_colon(line, end) else bare_start)
    :leading if not starts_any_label(line, start) => some(bare_start)
    :above if has_no_other_word(line, start, end) => some(line.size)
    else => none
  }

  Found { label: @label, start, end, value_start }
}

// After "Total", a count's or a weight's label may be the end of a longer phrase, and may have a
// colon wherever it usually stands. `title` is where that word is, if it's in the label's phrase.
fn Sought.find_after_total(self, line: [Token], start: Int, title: Int?) -> Found? {
  claim if result is some(found) { found.label.place == :inline or tokens.says_something(line) }

  usual = @find_at(line, start)
  if not @label.field.is_amount() or line[start].shape != :word or usual?.label.place == :trailing {
    return usual
  }

  end = match_words(line, start, @words) else return usual
  found = Found {
    label: Label { ..@label, place: :colon },
    start: title else start,
    end,
    value_start: past_leader(line, end),
  }

  if past_colon(line, end) is some(value_start) { return Found { ..found, value_start } }

  // With no colon, "Total weight must be legal" is a remark.
  needs_no_colon = line.get(found.value_start)?.shape == :number
    or (@label.place is :leading | :above and found.value_start >= line.size - 1)
  if title is not none and needs_no_colon { found } else { usual }
}

// It looks outward, so that a line of many labels isn't searched in full for each.
fn has_no_other_word(line: [Token], start: Int, end: Int) -> Bool {
  line[..start].find_last_where(token => token.shape == :word) is none
    and line[end..].all(token => token.shape != :word)
}

// The 2 in "Pickup 2 - Acme" isn't part of the address.
fn past_stop_number(line: [Token], from: Int) -> Int {
  at = if text_at(line, from) == "#" { from + 1 } else { from }
  has_dash = line.get(at + 1) is some(next) and next.is_dash() and next.gap > 0
  if has_dash and text_at(line, at).to_int() is some(0..=99) { at + 1 } else { from }
}

// Where the number before `end` starts. It takes in all of "10 to 12", "2 x 500" or "16'500", so
// that those are refused when they're read, and not taken for their last part.
pub fn number_start(line: [Token], end: Int) -> Int? {
  if line.get(end - 1)?.shape != :number { return none }
  var start = end - 1
  while start > 0 {
    before = line[start - 1]
    is_tight = line[start].gap == 0
    if links_numbers(before, is_tight) and line.get(start - 2)?.shape == :number {
      start -= 2
    } else if before.shape == :number and line[start].text.size == 3 and line[start].gap == 1 {
      start -= 1
    } else {
      return if is_tight and before.text is "-" | "." { start - 1 } else { start }
    }
  }

  start
}

// Whether this makes one amount of the numbers round it. It `is_tight` if no space follows it.
fn links_numbers(link: Token, is_tight: Bool) -> Bool {
  match link.text {
    "to" | "thru" | "through" | "or" | "and" | "of" | "x" | "×" | "+" | "~" | "@" => true
    "|" | "\t" | "(" => false
    "," | "." | "/" => is_tight
    "*" => is_tight == (link.gap == 0)
    else => link.is_dash() or (link.shape == :symbol and is_tight and link.gap == 0)
  }
}

fn value_end(line: [Token], found: Found, later: [Found], has_total: Bool) -> Int {
  if found.label.place == :trailing { return rates.past_unit(line, found.end) }
  next = later.first_where(
    other => other.label.place != :trailing or other.label.field != found.label.field
  )
  limit = next.map(other => min(other.start, other.value_start)) else line.size
  var end = found.value_start
  while end < limit and not ends_value(line, end, found, has_total) { end += 1 }
  while end > found.value_start and is_loose_end(line[end - 1]) { end -= 1 }
  end
}

// A label that the layout doesn't know ends a value too, if it's set apart. In an address a comma
// isn't enough for that, since the street may follow an "Attn:".
fn ends_value(line: [Token], at: Int, found: Found, has_total: Bool) -> Bool {
  if phrases.is_separator(line[at].text) { return true }
  if has_total and line[at].says_total() and found.label.field != :address { return true }
  is_apart = line[at].gap > 1 or (found.label.field != :address and is_loose_end(line[at - 1]))
  is_apart and starts_any_label(line, at)
}

pub fn is_loose_end(token: Token) -> Bool { token.is_dash() or token.text is "," | ";" | "/" | "(" }
