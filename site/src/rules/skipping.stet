// Checks that a skipped stop takes no other with it. One whose heading isn't known is part of the
// stop above it, and would go unnoticed once that stop's gaps no longer hold the load.
import ./addresses
import ./blocks { Block }
import ./dates { Calendar }
import ./emails { Email }
import ./findings { Line }
import ./headings
import ./layouts { Hit, Label, Layout }
import ./neighbors { Word }
import ./phrases
import ./postal_codes
import ./sentences { SmallWords }
import ./stops { Field }
import ./tables
import ./tokens { Token }
import ./values

// What's under a blank line may be about the whole load, even if the stop goes on there.
pub fn lines_of(email: Email, lines: [Line], aside: [Block]) -> Set<Int> {
  var found = Set<Int>()
  for block in aside {
    for at in block.opening.at.line..block.paragraph_end(email, lines) { found.add(at) }
  }

  found
}

// Some text that seems to give a value. It `is_second` if it isn't the skipped stop's own.
data Sign { field: Field, line: Int, is_second: Bool, is_labelled: Bool = true }

// The line of the first other stop that's inside one of the skipped ones.
pub fn lost_stop(
  email: Email,
  layout: Layout,
  calendar: Calendar,
  lines: [Line],
  aside: [Block],
) -> Int? {
  claim result is none or not aside.is_empty()

  for block in aside {
    signs = signs_in(email, layout, calendar, lines, block)
    return other_stop(signs, block.opening.at.line) else continue
  }

  none
}

// `by_line` has the signs on each line, from the heading's down.
fn other_stop(by_line: [List<Sign>], heading: Int) -> Int? {
  signs = by_line.flat_map(here => here)
  address = signs.first_where(sign => sign.field == :address and sign.is_second)?.line
  has_window = signs.any(sign => sign.field == :window and sign.is_second)
  if address is not none and has_window { return address }

  // The skipped stop may lack one of the two. The other stop then shows by having both on a line
  // of its own or under its own heading, or by its count or weight.
  if by_line[1..].find_where(is_stop_by_itself) is some(at) { return heading + 1 + at }
  if under_unknown_heading(by_line, heading) is some(line) { return line }
  if not signs.any(sign => sign.field.is_amount() and sign.is_second) { return none }
  if address is not none and gives(signs, :window) { return address }
  if not has_window { return none }
  after_window = signs[try signs.find_where(sign => sign.field == :window)..]
  after_window.first_where(sign => sign.field == :address)?.line
}

// A street beside the skipped stop's own address may be the rest of that.
fn is_stop_by_itself(signs: [Sign]) -> Bool {
  has_own_address = signs.any(sign => sign.field == :address and not sign.is_second)
  gives(signs, :address)
    and gives(signs, :window)
    and signs.any(sign => sign.is_second and not (sign.field == :address and has_own_address))
}

// A line with no values may be a heading, if a label from above it comes again under it.
fn under_unknown_heading(by_line: [List<Sign>], heading: Int) -> Int? {
  labelled = by_line.flat_map(here => here.filter(sign => sign.is_labelled))
  again = try labelled.first_where(sign => sign.is_second)
  gap = heading + try by_line[..again.line - heading].find_last_where(here => here.is_empty())
  below = labelled.filter(sign => sign.line > gap)
  if below.any(sign => sign.field == again.field and not sign.is_second) { return none }
  if gives(below, :window) { below.first_where(sign => sign.field == :address)?.line } else { none }
}

fn gives(signs: [Sign], field: Field) -> Bool { signs.any(sign => sign.field == field) }

fn signs_in(
  email: Email,
  layout: Layout,
  calendar: Calendar,
  lines: [Line],
  block: Block,
) -> List<List<Sign>> {
  (first, end) = (block.opening.at.line, block.end(lines))
  hits = hits_by_line(layout, lines, first, end)
  words = neighbors.words_in(lines, first, end, hits.flat_map(here => here))
  is_row = is_row_of_table(layout, lines, block)
  var by_line = List<List<Sign>>(), own = List<Label>(), seen = Set<Field>(), done = 0
  var has_bare_address = false
  for line in first..end {
    is_beyond =
      line > first and (is_row or has_late_heading(layout, lines[line], hits[line - first]))
    var signs = List<Sign>()
    for hit in hits[line - first] {
      field = hit.label.field
      is_second = is_beyond
        or (field == :address and has_bare_address)
        or not has_room(layout, own, hit.label)
      if is_second and not is_value(email, hit, signs.last()) { continue }
      if not is_second { own.push(hit.label) }
      signs.push(Sign { field, line, is_second })
      seen.add(field)
    }

    // The other stop's labels may be unknown too, or its row may not line up.
    here = words[done..done + lines[line].tokens.size]
    done += here.size
    for field in unlabelled_fields(here, calendar) {
      signs.push(Sign { field, line, is_second: is_beyond or seen.has(field), is_labelled: false })
      if field == :address and not seen.has(field) { has_bare_address = true }
      seen.add(field)
    }

    by_line.push(signs)
  }

  by_line
}

// A sentence with no heading and no count has no hits, so its small words are looked for here.
fn hits_by_line(layout: Layout, lines: [Line], first: Int, end: Int) -> List<List<Hit>> {
  small_words = SmallWords(layout)
  List.filled_by(end - first, at => {
    line = lines[first + at]
    if line.hits.is_empty() { return small_words.hits_on(line, first + at) }
    line.hits.filter(hit => not hit.is_total)
  })
}

// Such a stop has nothing under its heading's line, unlike one with a table of its own.
fn is_row_of_table(layout: Layout, lines: [Line], block: Block) -> Bool {
  first = block.opening.at.line
  layout.labels().any(label => (label.field, label.place) == (:address, :column))
    and tables.cells_of(lines[first].tokens).size > 1
    and block.hits.all(hit => hit.at.line < first)
}

// It's a sentence like "Then drop 3 pallets at Bolt", whose heading isn't its first words.
fn has_late_heading(layout: Layout, line: Line, hits: [Hit]) -> Bool {
  address = hits.first_where(hit => hit.label.field == :address) else return false
  lead = line.tokens[..line.tokens.partition_point(token => token.start < address.at.start)]
  address.label.place == :inline and headings.seek(layout.headings).any(heading => {
    for at in 0..lead.size {
      if phrases.match_words(lead, at, heading.words) is not none { return true }
    }

    false
  })
}

// Whether one of the layout's wordings has room for this label, as for "Hours" after "Date".
fn has_room(layout: Layout, own: [Label], label: Label) -> Bool {
  taken = own.filter(one => one.field == label.field) + [label]
  layout.wordings.any(wording => {
    taken.all(
      one => taken.count(other => other == one) <= wording.labels.count(other => other == one)
    )
  })
}

// A small word needs more than that to be a label, or "call Dale at the office on Monday" would be
// a stop. The one in "3 pallets at Shed" has a second count before it.
fn is_value(email: Email, hit: Hit, before: Sign?) -> Bool {
  if hit.label.place != :inline { return not hit.value.is_empty() }
  text = values.cited_text(email, [hit.source()], hit.label.field)
  if hit.label.field != :address { return tokens.tokenize(text).any(dates.may_start_date) }
  addresses.read_address(text) is not none
    or (before is some(sign) and sign.field.is_amount() and sign.is_second)
}

fn unlabelled_fields(words: [Word], calendar: Calendar) -> List<Field> {
  Field.all.filter(field => {
    rest = words.filter(word => word.field != field).map(word => word.token)
    (field == :address and names_place(rest)) or (field == :window and names_day(rest, calendar))
  })
}

const street_words: List<Text> = [
  "st", "street", "rd", "road", "ave", "avenue", "blvd", "boulevard", "dr", "drive", "ln", "lane",
  "way", "hwy", "highway", "pkwy", "parkway", "rue", "chemin",
]

// Whether it has a postal code, or a street such as "6 Ash Rd".
fn names_place(text: [Token]) -> Bool {
  for at, token in text {
    if token.gap == 0 or not street_words.has(token.text) { continue }
    if text[max(at - 4, 0)..at].any(other => other.shape == :number) { return true }
  }

  postal_codes.has_code(text, [])
}

fn names_day(text: [Token], calendar: Calendar) -> Bool {
  for at in 0..text.size {
    if calendar.read_date(text[at..]) is not none { return true }
  }

  false
}
