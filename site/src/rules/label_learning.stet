// Works out which label goes with a highlight. Each guess is tried as the reader would use it, and
// is kept only if it leads back to the highlighted text.
import ./amounts
import ./emails { Email }
import ./findings
import ./labels { Sought }
import ./layouts { Label, Place }
import ./phrases
import ./stops { Field, Span }
import ./tables
import ./tokens { Token, tokenize }

// A highlight has several labels if it covers several columns or labelled lines, and none if its
// first line has no label near it.
pub fn labels_for(email: Email, field: Field, spans: [Span]) -> List<Label> {
  first = spans.first() else return []
  var found = column_labels(email, field, first)
  if not found.is_empty() { return found }

  found.push(label_beside(email, field, first) else label_above(email, field, first) else return [])
  for span in spans[1..] {
    if findings.is_plain(tokenize(email.own[span.line])) { continue }
    found.push(label_beside(email, field, span) else continue)
  }

  found
}

fn column_labels(email: Email, field: Field, span: Span) -> List<Label> {
  all = email.own.map(line => tokenize(line))
  header = tables.find_headers(all, with_totals: field.is_amount())[span.line] else return []
  (row, names) = (all[span.line], tables.cells_of(all[header]))
  var found = List<Label>()
  for index, cell in tables.cells_of(row) {
    name = names[index]
    if cell.start == cell.end or name.start == name.end { continue }
    if not phrases.span_of(row, span.line, cell.start, cell.end).overlaps(span) { continue }
    text = email.text_at(phrases.span_of(all[header], header, name.start, name.end))
    found.push(Label { field, place: :column, text })
  }

  found
}

fn label_beside(email: Email, field: Field, span: Span) -> Label? {
  text = email.own[span.line]
  line = tokenize(text)
  layouts.distinct(guesses(text, line, span, field))
    .map(((place, words)) => Label { field, place, text: words })
    .first_where(label => leads_to(label, line, span))
}

// The likeliest comes first.
fn guesses(text: Str, line: [Token], span: Span, field: Field) -> List<(Place, Text)> {
  start = line.count(token => token.end <= span.start)
  end = line.count(token => token.start < span.end)
  var all = List<(Place, Text)>()

  // People often drag over the label too, so its colon may be inside the highlight.
  if last_label_word(line, end) is some(word) and not runs_into_value(line, word) {
    all.push((:colon, phrase_to(text, line, word)))
  }

  for token in line[start..min(end + 1, line.size)] {
    if names_unit(field, token.text) { all.push((:trailing, text[token.start..token.end])) }
  }

  before = line[..start].find_last_where(token => token.shape == :word) else return all
  is_first = line[..phrases.phrase_start(line, before)].all(token => token.shape == :symbol)
  if is_first or not phrases.is_preposition(line[before].text) {
    all.push((:leading, phrase_to(text, line, before)))
  }

  all.push((:inline, text[line[before].start..line[before].end]))
  all
}

// In "Weight: 900 lb Pallets: 6", the phrase "lb Pallets" is more than a label.
fn runs_into_value(line: [Token], word: Int) -> Bool {
  start = phrases.phrase_start(line, word)
  start < word
    and line[start].gap < 2
    and line.get(start - 1)?.shape == :number
    and last_label_word(line, start) is not none
}

pub fn names_unit(field: Field, word: Str) -> Bool {
  match field {
    :pallets => amounts.is_pallet_word(word)
    :weight => amounts.unit_named(word) is not none
    else => false
  }
}

// The last word before `end` that has a label's colon after it.
pub fn last_label_word(line: [Token], end: Int) -> Int? {
  for at in reverse 0..end {
    if line[at].shape == :word and phrases.past_colon(line, at + 1) is not none { return at }
  }

  none
}

// The whole phrase that ends with this word, as it's written.
fn phrase_to(text: Str, line: [Token], word: Int) -> Text {
  last = if tokens.joined_at(line, word + 1) == ")" { word + 1 } else { word }
  text[line[phrases.phrase_start(line, word)].start..line[last].end]
}

fn leads_to(label: Label, line: [Token], span: Span) -> Bool {
  hits = labels.find_hits(line, span.line, [Sought(label)], true)
  value =
    hits.flat_map(hit => hit.value).first_where(found => found.overlaps(span)) else return false
  if label.field is :address | :window { return true }

  // In "Freight: 12 pallets, 900 lb", the label "Freight" leads to more than either number.
  for at, token in line {
    is_extra = value.start <= token.start < value.end and not (span.start <= token.start < span.end)
    if not is_extra or token.shape == :symbol or names_unit(label.field, token.text) { continue }

    // Another label does no harm, since it will end this value once it's been taught.
    return token.start >= span.end and phrases.starts_any_label(line[at..], 0)
  }

  true
}

fn label_above(email: Email, field: Field, span: Span) -> Label? {
  starts_line = tokenize(email.own[span.line][..span.start]).all(token => token.shape == :symbol)
  text = try email.own.get(span.line - 1)
  line = tokenize(text)
  if not starts_line or phrases.words_of(text).size is not 1..=4 { return none }

  if last_label_word(line, line.size) is some(word) {
    has_value = phrases.past_colon(line, word + 1) != line.size
    return if has_value {
      none
    } else {
      Label { field, place: :colon, text: phrase_to(text, line, word) }
    }
  }

  Label { field, place: :above, text: phrases.words_as_written(text) }
}
