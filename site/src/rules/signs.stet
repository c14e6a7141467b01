// Finds whatever seems to give a value in a skipped stop's text, and tells if it's that stop's own.
import ./addresses
import ./blocks { Block }
import ./dates { Calendar }
import ./emails { Email }
import ./findings { Line }
import ./headings
import ./layouts { Hit, Label, Layout }
import ./neighbors { Word }
import ./phrases
import ./postal_codes
import ./sentences { SmallWords }
import ./stops { Field }
import ./tables
import ./tokens { Token }
import ./values

// Some text that seems to give a value. It `is_second` if it isn't the skipped stop's own.
pub data Sign { field: Field, line: Int, is_second: Bool, has_label: Bool }

// The signs on each of a stop's lines. One is the stop's own if it's on a line that may be the
// stop's, and what came before it leaves room.
pub fn signs_in(
  email: Email,
  layout: Layout,
  calendar: Calendar,
  lines: [Line],
  block: Block,
) -> List<List<Sign>> {
  var by_line = List<List<Sign>>(), given = List.filled(Field.all.size, Given.nothing)
  for clues in clues_in(layout, calendar, lines, block) {
    var signs = List<Sign>()
    for hit in clues.hits {
      field = hit.label.field
      is_second = clues.is_beyond_stop or not given[Int(field)].has_room(layout, hit.label)
      if is_second and not is_value(email, hit, signs.last()) { continue }
      given[Int(field)].add_label(hit.label, is_second)
      signs.push(Sign { field, line: clues.line, is_second, has_label: true })
    }

    for field in clues.unlabelled {
      is_first = given[Int(field)] == :nothing
      if is_first { given[Int(field)] = :unlabelled }
      is_second = clues.is_beyond_stop or not is_first
      signs.push(Sign { field, line: clues.line, is_second, has_label: false })
    }

    by_line.push(signs)
  }

  by_line
}

// What the text so far has given for one field. `own` has the labels that are the skipped stop's.
type Given = nothing | unlabelled | labelled(own: List<Label>)

// A street with no label is the stop's whole address, but a date with none may be just a remark.
fn Given.is_settled(self, field: Field) -> Bool { self == :unlabelled and field == :address }

fn Given.own_labels(self) -> List<Label> {
  if self is :labelled(own) { own } else { [] }
}

// Whether one of the layout's wordings has room for this label too, as for "Hours" after "Date".
fn Given.has_room(self, layout: Layout, label: Label) -> Bool {
  if @is_settled(label.field) { return false }
  taken = @own_labels() + [label]
  layout.wordings.any(wording => {
    taken.all(
      one => taken.count(other => other == one) <= wording.labels.count(other => other == one)
    )
  })
}

fn Given.add_label(edit self, label: Label, is_second: Bool) {
  if @is_settled(label.field) { return }
  var own = @own_labels()
  if not is_second { own.push(label) }
  self = :labelled(own)
}

// What one line has, before anything is decided. The other stop's labels may be unknown too, or its
// row may not line up, so some fields are found `unlabelled`.
data Clues { line: Int, hits: List<Hit>, unlabelled: List<Field>, is_beyond_stop: Bool }

fn clues_in(layout: Layout, calendar: Calendar, lines: [Line], block: Block) -> List<Clues> {
  (first, end) = (block.opening.at.line, block.end(lines))
  small_words = SmallWords(layout)
  is_row = is_row_of_table(layout, lines, block)
  by_line =
    List.filled_by(end - first, at => possible_hits(lines[first + at], first + at, small_words))
  words = neighbors.words_in(lines, first, end, by_line.flat_map(hits => hits))
  var found = List<Clues>(), done = 0
  for hits in take by_line {
    line = first + found.size
    here = words[done..done + lines[line].tokens.size]
    done += here.size
    is_beyond_stop = line > first and (is_row or has_late_heading(layout, lines[line], hits))
    found.push(Clues { line, hits, unlabelled: unlabelled_fields(here, calendar), is_beyond_stop })
  }

  found
}

fn possible_hits(line: Line, number: Int, small_words: SmallWords) -> List<Hit> {
  if line.hits.is_empty() { return small_words.hits_on(line, number) }
  line.hits.filter(hit => not hit.is_total)
}

// Such a stop has nothing under its heading's line, unlike one with a table of its own.
fn is_row_of_table(layout: Layout, lines: [Line], block: Block) -> Bool {
  first = block.opening.at.line
  layout.labels().any(label => (label.field, label.place) == (:address, :column))
    and tables.cells_of(lines[first].tokens).size > 1
    and block.hits.all(hit => hit.at.line < first)
}

// It's a sentence like "Then drop 3 pallets at Bolt", whose heading isn't its first words.
fn has_late_heading(layout: Layout, line: Line, hits: [Hit]) -> Bool {
  address = hits.first_where(hit => hit.label.field == :address) else return false
  lead = line.tokens[..line.tokens.partition_point(token => token.start < address.at.start)]
  address.label.place == :inline and headings.seek(layout.headings).any(heading => {
    for at in 0..lead.size {
      if phrases.match_words(lead, at, heading.words) is not none { return true }
    }

    false
  })
}

// A small word needs more than that to be a label, or "call Dale at the office on Monday" would be
// a stop. The one in "3 pallets at Shed" has a second count before it.
fn is_value(email: Email, hit: Hit, before: Sign?) -> Bool {
  if hit.label.place != :inline { return not hit.value.is_empty() }
  text = values.cited_text(email, [hit.source()], hit.label.field)
  if hit.label.field != :address { return tokens.tokenize(text).any(dates.may_start_date) }
  addresses.read_address(text) is not none
    or (before is some(sign) and sign.field.is_amount() and sign.is_second)
}

fn unlabelled_fields(words: [Word], calendar: Calendar) -> List<Field> {
  Field.all.filter(field => {
    rest = words.filter(word => word.field != field).map(word => word.token)
    (field == :address and names_place(rest)) or (field == :window and names_day(rest, calendar))
  })
}

const street_words: List<Text> = [
  "st", "street", "rd", "road", "ave", "avenue", "blvd", "boulevard", "dr", "drive", "ln", "lane",
  "way", "hwy", "highway", "pkwy", "parkway", "rue", "chemin",
]

// Whether it has a postal code, or a street such as "6 Ash Rd".
fn names_place(text: [Token]) -> Bool {
  for at, token in text {
    if token.gap == 0 or not street_words.has(token.text) { continue }
    if text[max(at - 4, 0)..at].any(other => other.shape == :number) { return true }
  }

  postal_codes.has_code(text, [])
}

fn names_day(text: [Token], calendar: Calendar) -> Bool {
  for at in 0..text.size {
    if calendar.read_date(text[at..]) is not none { return true }
  }

  false
}
