// Finds a phrase among a line's tokens. Case and punctuation don't matter, but every word does.
import ./stops { Span }
import ./tokens { Token, text_at }

pub fn words_of(text: Str) -> List<Text> {
  tokens.tokenize(text).filter(token => token.shape == :word).map(token => token.text)
}

// What one name is told from another by. That's its words, or its symbols if it's like "#".
pub fn name_key(name: [Token]) -> List<Text> {
  has_words = name.any(token => token.shape == :word)
  name.filter(token => token.shape == :word or not has_words).map(token => token.text)
}

// Its words with their capitals, so "Stop 1 - Pickup" gives "Stop Pickup".
pub fn words_as_written(text: Str) -> Text {
  words = tokens.tokenize(text).filter(token => token.shape == :word)
  words.map(word => Text(text[word.start..word.end])).join(" ")
}

pub fn is_separator(text: Str) -> Bool { text is "|" | "\t" | "•" | "·" }

// "Acme | 15 Mill Rd" gives "Acme, 15 Mill Rd".
pub fn with_commas_between(text: Str) -> Text {
  var barred = ""
  for char in text.chars {
    barred.push_char(if is_separator("{char}") { '|' } else { char })
  }

  parts = barred.split('|').list().map(part => Text(part.trim().trim_suffix(",")))
  parts.filter(part => not part.is_empty()).join(", ")
}

pub fn is_preposition(word: Str) -> Bool {
  word is "at" | "to" | "from" | "on" | "by" | "for" | "between" | "weighing"
}

// Whether this token can stand inside a label, as in "Est. weight (kg)" or "Date/time".
fn is_joiner(token: Token) -> Bool {
  token.text is "." | "(" | ")" | "&" | "'" | "_" or (token.text is "/" | "-" and token.gap == 0)
}

// The word before the one at `at`, if they're part of one phrase.
fn word_before(line: [Token], at: Int) -> Int? {
  for before in reverse 0..at {
    if line[before + 1].gap > 1 { return none }
    if line[before].shape == :word { return before }
    if not is_joiner(line[before]) { return none }
  }

  none
}

// This is what stops "Weight" from being found in "Total weight".
pub fn starts_phrase(line: [Token], at: Int) -> Bool {
  line[at].shape == :word and word_before(line, at) is none
}

// The first word of the phrase that the word at `at` is in.
pub fn phrase_start(line: [Token], at: Int) -> Int {
  var start = at
  while word_before(line, start) is some(before) { start = before }
  start
}

// Returns where `words` end, if they begin at `start`. Numbers and punctuation between them are
// passed over, so "Stop 2 - Pickup" has the words "stop pickup".
pub fn match_words(line: [Token], start: Int, words: [Text]) -> Int? {
  if words.first() != text_at(line, start) { return none }
  var at = start + 1
  for word in words[1..] {
    while at < line.size and line[at].shape != :word { at += 1 }
    if text_at(line, at) != word { return none }
    at += 1
  }

  at
}

// Returns where the value starts, if a label that ends at `end` has a colon, as in "Pickup #2:".
pub fn past_colon(line: [Token], end: Int) -> Int? {
  var at = end
  while text_at(line, at) is "." | ")" | "*" { at += 1 }
  number_at = if text_at(line, at) == "#" { at + 1 } else { at }
  if line.get(number_at)?.shape == :number {
    // The colon in "Time 08:00" is the time's own.
    if tokens.joined_at(line, number_at + 2).to_int() is not none { return none }
    at = number_at + 1
  }

  if text_at(line, at) is ":" | "=" { past_leader(line, at + 1) } else { none }
}

// Passes over the dots or dashes that lead from a label to its value, but not a minus sign.
pub fn past_leader(line: [Token], from: Int) -> Int {
  for at in from..line.size {
    is_leader = line[at].is_dash() or line[at].text is "." | ")" | "*" | "\t"
    signs_number = line[at].text != "\t"
      and tokens.joined_at(line, at + 1).to_int() is not none
      and text_at(line, at - 1) != line[at].text
    if not is_leader or signs_number { return at }
  }

  line.size
}

// Whether some label with a colon starts here, whether or not a layout knows it.
pub fn starts_any_label(line: [Token], at: Int) -> Bool { any_label_end(line, at) is not none }

// The same, unless a word in it follows a "." or a ")". A label may be like "Est. weight:", but in
// the middle of running text, "each. Note:" is likelier the end of one sentence and then a label.
pub fn starts_unbroken_label(line: [Token], at: Int) -> Bool {
  end = any_label_end(line, at) else return false
  for next in at + 1..end {
    if line[next].shape == :word and line[next - 1].text is "." | ")" { return false }
  }

  true
}

fn any_label_end(line: [Token], at: Int) -> Int? {
  if not starts_phrase(line, at) { return none }
  var end = at + 1
  while end < line.size
      and line[end].gap < 2
      and (line[end].shape == :word or is_joiner(line[end])) {
    end += 1
  }

  has_colon = past_colon(line, end) is not none
    or (text_at(line, end) == "#" and text_at(line, end + 1) == ":")
  if has_colon { end } else { none }
}

const closings = [
  "thanks", "thank you", "many thanks", "regards", "best regards", "kind regards", "warm regards",
  "best", "sincerely", "cheers", "merci", "cordialement", "gracias", "saludos",
  "sent from my iphone", "totals", "load total", "load totals", "grand total",
].map(text => words_of(text))

// Whether a line begins a signature or the whole load's totals. "Best Buy" doesn't.
pub fn begins_closing(line: [Token]) -> Bool {
  first = line.find_where(token => token.shape != :symbol) else return false
  closings.any(words => {
    end = match_words(line, first, words) else return false
    next = line.get(end) else return true
    next.text is "," | "!" | "." | ":" | "*" or (next.is_dash() and next.gap > 0)
  })
}

pub fn span_of(line: [Token], number: Int, start: Int, end: Int) -> Span {
  Span { line: number, start: line[start].start, end: line[end - 1].end }
}

// Whether the token starts inside one of a line's spans, which are in order.
pub fn covers(spans: [Span], token: Token) -> Bool {
  spans.get(spans.partition_point(span => span.end <= token.start)) is some(span)
    and span.start <= token.start
}
