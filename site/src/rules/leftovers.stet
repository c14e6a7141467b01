// Looks through the rest of a stop's text, for anything that casts doubt on its values. None of it
// is ever read as a value.
import ./amounts { is_pallet_word }
import ./blocks { Block }
import ./drafts { Leftovers }
import ./fidelity
import ./findings { Line }
import ./hours
import ./layouts { Hit }
import ./neighbors { Word }
import ./phrases
import ./postal_codes
import ./stops { Field, Span }
import ./tokens { Token, text_at }

pub fn find(lines: [Line], block: Block) -> Leftovers {
  claim (result.canceled is none) == fidelity.is_uncanceled(lines, block.opening.at)

  words = neighbors.words_in(lines, block.opening.at.line, block.end(lines), block.hits)
  stretches = neighbors.stretches(words)
  Leftovers {
    ..beside_amounts(lines, words, block.hits),
    address_lines: block.hits.flat_map(hit => hit.left_out),
    time: hours.first_unread(lines, words, stretches),
    code: stretches.first_where(
      stretch => stretch.field is none and postal_codes.has_code(stretch.tokens, [])
    )?.line,
    set_apart: set_apart(lines, block),
    canceled: canceled_line(lines, block),
  }
}

// Just the doubts about a count and a weight, which a total can have too.
pub fn beside_amounts(lines: [Line], words: [Word], hits: [Hit]) -> Leftovers {
  Leftovers {
    is_weight_per_pallet: has_rate(lines, hits),
    is_weight_joined_to_count: neighbors.joins_weight_to_count(words),
    has_partial_weight: neighbors.has_partial_weight(words),
    has_second_count: neighbors.has_second_count(words),
  }
}

pub fn says_canceled(line: [Token]) -> Bool {
  line.any(token => token.text is "canceled" | "cancelled")
}

fn canceled_line(lines: [Line], block: Block) -> Int? {
  claim (result is none) == fidelity.is_uncanceled(lines, block.opening.at)

  for at in block.opening.at.line..block.end(lines) {
    if says_canceled(lines[at].tokens) { return at }
  }

  none
}

fn set_apart(lines: [Line], block: Block) -> List<Field> {
  first = block.hits.filter_map(hit => hit.value.first()?.line).min() else return []
  run = lines[first..block.end(lines)].find_where(line => line.is_blank()) else return []
  beyond = block.hits.filter(hit => hit.value.any(span => span.line > first + run))
  Field.all.filter(field => beyond.any(hit => hit.label.field == field))
}

fn has_rate(lines: [Line], hits: [Hit]) -> Bool {
  // The cell beside a weight's has a meaning of its own, such as "EA" for the unit of sale.
  weights = hits.filter(hit => hit.label.field == :weight and hit.label.place != :column)
  spans = weights.flat_map(hit => hit.value)
  first = spans.first() else return false
  is_rate(lines, first) or is_rate(lines, spans[spans.size - 1])
}

// Whether the words round a weight make it like "500 lbs. each" or "each weighing 500 lbs".
fn is_rate(lines: [Line], weight: Span) -> Bool {
  line = lines[weight.line].tokens
  before = line[..line.partition_point(token => token.start < weight.start)]
  edge = before.find_last_where(token => token.shape == :number or phrases.is_separator(token.text))
  for at in (edge else 0)..before.size {
    if rate_size(before[at..]) is not none { return true }
  }

  before.last()?.text is some("x" | "×") or has_rate_after(lines, weight)
}

// Whether one of the next two words is like "each". A mail program may have wrapped the line.
fn has_rate_after(lines: [Line], weight: Span) -> Bool {
  var passed = 0
  for number in weight.line..min(weight.line + 2, lines.size) {
    Line { tokens: text, opening, .. } = lines[number]
    is_below = number > weight.line
    if is_below and (opening is not none or is_remark(text)) { return false }
    start = if is_below { 0 } else { text.partition_point(token => token.start < weight.end) }
    for at in start..text.size {
      if starts_label(text, at) { return false }
      if passed == 0 and rate_size(text[at..]) is not none { return true }
      if text[at].shape != :word { continue }
      is_rate_word = text[at].text is "each" | "ea" | "apiece" | "per" | "piece" | "x" | "×"
      word = phrases.span_of(text, number, at, at + 1)
      if is_rate_word and not is_read(lines[weight.line..=number], word) { return true }
      passed += 1
      if passed == 2 { return false }
    }
  }

  false
}

fn is_read(lines: [Line], word: Span) -> Bool {
  lines.any(line => line.hits.any(hit => (hit.value + [hit.at]).any(span => span.overlaps(word))))
}

// It's like "Piece count:", but not like "each. Note:".
fn starts_label(text: [Token], at: Int) -> Bool {
  if not phrases.starts_any_label(text, at) { return false }
  for next in at + 1..text.size {
    if text[next].text is ":" | "=" { break }
    if text[next].shape == :word and text[next - 1].text is "." | ")" { return false }
  }

  true
}

// "Each pallet is wrapped" begins a sentence of its own, unlike "Per tote" or "For each tote".
fn is_remark(line: [Token]) -> Bool {
  start = line.find_where(token => token.shape == :word) else return false
  opening = line[start..min(start + 3, line.size)]
  line[start].is_capitalized
    and opening.count(token => token.shape == :word and not phrases.is_preposition(token.text)) == 3
}

// How many tokens an "each" or a "per pallet" takes.
fn rate_size(rest: [Token]) -> Int? {
  names_pallet = is_pallet_word(text_at(rest, 1))
  match text_at(rest, 0) {
    "each" | "per" | "a" | "/" if names_pallet => 2
    "each" | "ea" | "apiece" => 1
    else => none
  }
}
