// Tells from the words round a weight whether it's a rate, such as each pallet's. "8 pallets @
// 2,000 lbs" has no such word, so `neighbors` finds that.
import ./amounts { is_pallet_word }
import ./findings { Line }
import ./layouts { Hit }
import ./phrases
import ./stops { Span }
import ./tokens { Token }

// Where a word stands in relation to a weight. It's `after_unit` in "500 lbs each". It's `beside`
// the weight if it comes earlier, with no figure or bar between them, or is the next word after any
// punctuation. `just_before` is the last token before it, and `soon_after` is its next two words.
type Position = after_unit | beside | just_before | soon_after

// What comes after that word.
type Next = pallet_word | other_word | no_word

// The positions differ in which words they take, since some have other meanings there.
table marks_rate(position: Position, word: Str, next: Next) -> Bool {
  // These are taken into the value's own text, which is then unclear. The others leave it readable,
  // and get a hold that says "for each pallet".
  :after_unit                 | "each" or "ea" or "per"    | _                           => true
  :after_unit                 | "/"                        | :pallet_word or :other_word => true
  // "Per Dale, 16,000 lbs" and "16,000 lbs a day" aren't rates, so those words need a pallet.
  :beside                     | "each" or "ea" or "apiece" | _                           => true
  :beside                     | "per" or "a" or "/"        | :pallet_word                => true
  // After a weight, "per tote", "a piece" and "x 24" are rates whatever they count.
  :soon_after                 | "each" or "ea" or "apiece" | _                           => true
  :soon_after                 | "per" or "piece"           | _                           => true
  :just_before or :soon_after | "x" or "×"                 | _                           => true
  _                           | _                          | _                           => false
}

fn has_mark(line: [Token], at: Int, position: Position) -> Bool {
  token = line.get(at) else return false
  marks_rate(position, token.text, next_at(line, at + 1))
}

fn next_at(line: [Token], at: Int) -> Next {
  if line.get(at)?.shape != :word { return :no_word }
  if is_pallet_word(line[at].text) { :pallet_word } else { :other_word }
}

// Where a value ends, if its label is a unit that ends at `end`. "500 lbs each" isn't the weight of
// the stop, so the word that spoils it is kept.
pub fn past_unit(line: [Token], end: Int) -> Int {
  if has_mark(line, end, :after_unit) { end + 1 } else { end }
}

// Whether the words round a stop's weight make it like "500 lbs. each" or "each weighing 500 lbs".
pub fn has_rate(lines: [Line], hits: [Hit]) -> Bool {
  // The cell beside a weight's has a meaning of its own, such as "EA" for the unit of sale.
  weights = hits.filter(hit => hit.label.field == :weight and hit.label.place != :column)
  spans = weights.flat_map(hit => hit.value)
  first = spans.first() else return false
  [first, spans[spans.size - 1]].any(
    span => has_mark_before(lines[span.line].tokens, span) or has_mark_after(lines, span)
  )
}

fn has_mark_before(line: [Token], weight: Span) -> Bool {
  before = line[..line.partition_point(token => token.start < weight.start)]
  edge = before.find_last_where(token => token.shape == :number or phrases.is_separator(token.text))
  for at in (edge else 0)..before.size {
    if has_mark(before, at, :beside) { return true }
  }

  has_mark(before, before.size - 1, :just_before)
}

// A mail program may have wrapped the line.
fn has_mark_after(lines: [Line], weight: Span) -> Bool {
  var passed = 0
  for number in weight.line..min(weight.line + 2, lines.size) {
    Line { tokens: text, opening, .. } = lines[number]
    is_below = number > weight.line
    if is_below and (opening is not none or is_remark(text)) { return false }
    start = if is_below { 0 } else { text.partition_point(token => token.start < weight.end) }
    for at in start..text.size {
      if phrases.starts_unbroken_label(text, at) { return false }
      if passed == 0 and has_mark(text, at, :beside) { return true }
      if text[at].shape != :word { continue }
      word = phrases.span_of(text, number, at, at + 1)
      if has_mark(text, at, :soon_after) and not is_read(lines[weight.line..=number], word) {
        return true
      }

      passed += 1
      if passed == 2 { return false }
    }
  }

  false
}

fn is_read(lines: [Line], word: Span) -> Bool {
  lines.any(line => line.hits.any(hit => (hit.value + [hit.at]).any(span => span.overlaps(word))))
}

// "Each pallet is wrapped" begins a sentence of its own, unlike "Per tote" or "For each tote".
fn is_remark(line: [Token]) -> Bool {
  start = line.find_where(token => token.shape == :word) else return false
  opening = line[start..min(start + 3, line.size)]
  line[start].is_capitalized
    and opening.count(token => token.shape == :word and not phrases.is_preposition(token.text)) == 3
}
