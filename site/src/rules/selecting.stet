// What a drag or a click over an email's words highlights.
import ./dates
import ./emails { Email }
import ./findings
import ./heading_learning
import ./label_learning { last_label_word, names_unit }
import ./labels
import ./phrases { span_of }
import ./postal_codes
import ./stops { Field, Span }
import ./tables
import ./tokens { Token, tokenize }

// The pieces that can be pointed at. They're divided by spaces, and where a label meets its value.
pub fn words_on(text: Str, number: Int) -> List<Span> {
  line = tokenize(text)
  var words = List<Span>(), start = 0
  for end in 1..=line.size {
    if end == line.size or starts_word(line, end) {
      words.push(span_of(line, number, start, end))
      start = end
    }
  }

  words
}

fn starts_word(line: [Token], at: Int) -> Bool {
  line[at].gap > 0
    or line[at - 1..=at].any(token => phrases.is_separator(token.text) or token.text is "(" | ")")
    or (line[at - 1].text == ":" and line.get(at - 2)?.shape != :number)
    or (follows_dots(line, at) and line[at].text != ".")
}

fn follows_dots(line: [Token], at: Int) -> Bool {
  tokens.text_at(line, at - 1) == "." and tokens.text_at(line, at - 2) == "."
}

// From one word to another, in either direction. Nothing that's quoted is included.
pub fn dragged(email: Email, a: Span, b: Span) -> List<Span> {
  (first, last) = if (a.line, a.start) <= (b.line, b.start) { (a, b) } else { (b, a) }
  var spans = List<Span>()
  for line in first.line..=last.line {
    start = if line == first.line { first.start } else { 0 }
    end = if line == last.line { last.end } else { email.own[line].size }
    if not email.own[line].is_blank() { spans.push(Span { line, start, end }) }
  }

  spans
}

// A click takes the whole value that its word seems to be part of.
pub fn clicked(email: Email, word: Span, field: Field) -> List<Span> {
  lines = email.own.map(text => tokenize(text))
  line = lines[word.line]
  at = line.count(token => token.end <= word.start)
  if tables.find_headers(lines)[word.line] is not none {
    cell = tables.cells_of(line).first_where(one => one.start <= at < one.end) else return [word]
    return [span_of(line, word.line, cell.start, cell.end)]
  }

  match field {
    :pallets | :weight => [amount_around(line, word, field) else word]
    :window => [stretch_around(line, word.line, at, field)]
    :address => address_around(lines, word.line, at)
  }
}

fn amount_around(line: [Token], word: Span, field: Field) -> Span? {
  var last = try line.find_last_where(token => token.shape == :number and token.start < word.end)
  while line.get(last + 1)?.shape == :number { last += 1 }
  end = if names_unit(field, tokens.text_at(line, last + 1)) { last + 2 } else { last + 1 }
  span = span_of(line, word.line, try labels.number_start(line, last + 1), end)
  if span.overlaps(word) { span } else { none }
}

// After a label's colon, a value runs to the end of its cell. Otherwise it may be in a sentence.
fn stretch_around(line: [Token], number: Int, at: Int, field: Field) -> Span {
  value_start = past_label(line, at + 1)
  in_sentence = if value_start is none { some(field) } else { none }
  var start = at, end = at + 1
  while start > (value_start else 0)
      and not is_set_apart(line, start)
      and not is_edge(line, start - 1, in_sentence) {
    start -= 1
  }

  while end < line.size and not is_set_apart(line, end) and not is_edge(line, end, in_sentence) {
    end += 1
  }

  // With no colon to go by, any words before a date are its label.
  while in_sentence == :window and start < at and not dates.may_start_date(line[start]) {
    start += 1
  }

  span_of(line, number, start, end)
}

fn is_set_apart(line: [Token], at: Int) -> Bool {
  follows_dots(line, at)
    or line[at].gap > 2
    or (line[at].gap == 2 and phrases.starts_any_label(line, at))
}

fn is_edge(line: [Token], at: Int, in_sentence: Field?) -> Bool {
  if postal_codes.is_ontario(line, at) { return false }
  token = line[at]
  links_address = phrases.is_preposition(token.text) or (token.is_dash() and token.gap > 0)
  phrases.is_separator(token.text)
    or (in_sentence == :address and links_address)
    or (in_sentence == :window and token.text == "on")
}

fn past_label(line: [Token], end: Int) -> Int? {
  phrases.past_colon(line, (try last_label_word(line, end)) + 1)
}

// An address takes in the unlabelled lines round it, as far as its ZIP code.
fn address_around(lines: [List<Token>], number: Int, at: Int) -> List<Span> {
  var first = number, last = number
  while first > 0
      and is_loose(lines[first])
      and (is_loose(lines[first - 1]) or ends_in_value(lines[first - 1])) {
    first -= 1
  }

  while last + 1 < lines.size
      and is_loose(lines[last + 1])
      and not postal_codes.has_code(lines[last], lines.get(last - 1) else []) {
    last += 1
  }

  opening = stretch_around(
    lines[first],
    first,
    if first == number { at } else { lines[first].size - 1 },
    :address,
  )
  var spans: List<Span> = [opening]
  if lines[first].last()?.end != opening.end { return spans }
  for below in first + 1..=last {
    spans.push(span_of(lines[below], below, 0, lines[below].size))
  }

  spans
}

fn is_loose(line: [Token]) -> Bool {
  findings.is_plain(line) and not heading_learning.is_usual(line) and not has_other_value(line)
}

// Whether it has a date, a time or an amount, or is a row of a form.
fn has_other_value(line: [Token]) -> Bool {
  for at in 1..line.size {
    if postal_codes.is_code_letter(line, at) { continue }
    text = line[at].text
    marks_number = text is "/" | ":" or names_unit(:pallets, text) or names_unit(:weight, text)
    if (line[at - 1].shape == :number and marks_number) or text == "\t" or is_set_apart(line, at) {
      return true
    }
  }

  false
}

fn ends_in_value(line: [Token]) -> Bool {
  past_label(line, line.size) is some(start) and start < line.size
}
