// Checks whether the words beside a stop's count or weight make it less than the whole amount.
import ./amounts { is_pallet_word }
import ./findings { Line }
import ./layouts { Hit }
import ./stops { Field }
import ./tokens { Token }

// One of a stop's tokens, and the field whose value it's in.
pub data Word { token: Token, line: Int, field: Field? = none }

// All the tokens of some lines in one list, since a mail program may wrap a line anywhere.
pub fn words_in(lines: [Line], from: Int, to: Int, hits: [Hit]) -> List<Word> {
  var words = List<Word>()
  for line in from..to {
    for token in lines[line].tokens { words.push(Word { token, line }) }
  }

  for hit in hits {
    for span in hit.value {
      start = words.partition_point(word => (word.line, word.token.start) < (span.line, span.start))
      end = words.partition_point(word => (word.line, word.token.start) < (span.line, span.end))
      for at in start..end { words[at].field = hit.label.field }
    }
  }

  words
}

// Part of one line, which is all in one field's value or in none. `start` is its place in the
// words.
pub data Stretch { line: Int, field: Field?, start: Int, tokens: List<Token> }

pub fn stretches(words: [Word]) -> List<Stretch> {
  var found = List<Stretch>()
  for at, word in words {
    carries_on =
      words.get(at - 1) is some(last) and last.field == word.field and last.line == word.line
    if not carries_on {
      found.push(Stretch { line: word.line, field: word.field, start: at, tokens: [] })
    }

    found[found.size - 1].tokens.push(word.token)
  }

  found
}

// The words before a field's value, and those after it.
fn beside(words: [Word], field: Field) -> ([Word], [Word])? {
  first = try words.find_where(word => word.field == field)
  last = try words.find_last_where(word => word.field == field)
  (words[..first], words[last + 1..])
}

fn Word.is_punctuation(self) -> Bool { @token.text is "." | "," | "(" | ")" | "~" | "*" }

// Whether it's like "8 pallets @ 2,000 lbs" or "8 pallets of 2,000 lbs", with no "total".
pub fn joins_weight_to_count(words: [Word]) -> Bool {
  (before, after) = beside(words, :weight) else return false
  [.., count, noun, link] = before.filter(word => not word.is_punctuation()) else return false
  line = words[before.size].line
  link.token.text is "@" | "of"
    and is_pallet_word(noun.token.text)
    and count.token.text.to_int() is some(number)
    and number >= 2
    and not starts_total(after.filter(word => word.line == line))
}

// The one in "total 16,000" is about another figure.
fn starts_total(rest: [Word]) -> Bool {
  at = rest.find_where(word => not (word.is_punctuation() or word.token.text is "-" | "in"))
    else return false
  has_figure =
    rest.get(at + 1) is some(next) and (next.token.shape == :number or next.token.text is ":" | "=")
  rest[at].token.text == "total" and not has_figure
}

// Whether it's like "16, 500 lbs" or "16,000 / 18,000 lbs".
pub fn has_partial_weight(words: [Word]) -> Bool {
  (before, _) = beside(words, :weight) else return false
  may_be_thousands = words[before.size].token.text.size == 3
  ends_in_loose_number(before, "/") or (may_be_thousands and ends_in_loose_number(before, ","))
}

// Whether it's like "6 / 8 pallets" or "8 pallets (16,000 lbs) + 2 skids".
pub fn has_second_count(words: [Word]) -> Bool {
  (before, _) = beside(words, :pallets) else return false
  if ends_in_loose_number(before, "/") { return true }

  bare = words.filter(word => word.field != :weight and word.token.text is not "(" | ")" | ".")
  (left, right) = beside(bare, :pallets) else return false
  end = (left.find_last_where(word => not word.links_counts()) else -1) + 1
  start = right.find_where(word => not word.links_counts()) else 0
  (2 <= end < left.size and starts_count(left[end - 2..]))
    or (start > 0 and starts_count(right[start..]))
}

fn Word.links_counts(self) -> Bool { @token.text is "+" | "&" | "/" | "," | "and" | "plus" | "or" }

fn starts_count(rest: [Word]) -> Bool {
  rest is [count, noun, ..] and count.token.shape == :number and is_pallet_word(noun.token.text)
}

// Whether these end with a short number and then `link`, and the number isn't plainly something
// else's, as it is in "Jan 13" or "dock 4". An address takes any number after a comma.
fn ends_in_loose_number(words: [Word], link: Str) -> Bool {
  [.., lead, number, last] = words else return false
  is_taken = (number.field is not none and lead.token.text != ",")
    or lead.token.text is "#" | "po" | "order" | "ref" | "dock" | "door"
  last.token.text == link
    and number.token.shape == :number
    and number.token.text.size <= 3
    and not is_taken
}
