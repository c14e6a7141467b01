// Turns a dispatcher's highlights into a layout, or adds them to one that's already saved.
import time { Date }
import ./amounts
import ./blocks { Block }
import ./drafts { Draft }
import ./emails { Email }
import ./heading_learning
import ./label_learning
import ./layouts { Habits, Heading, Label, Layout, Wording, distinct }
import ./phrases { words_of }
import ./reading
import ./scanning
import ./stops { Field, Kind, Span }

pub table Pen | title: Str      | field: Field? | kind: Kind? {
  address     | "Address"       | :address      | none
  window      | "Time window"   | :window       | none
  pallets     | "Pallets"       | :pallets      | none
  weight      | "Weight"        | :weight       | none
  pickup      | "Pickup word"   | none          | :pickup
  delivery    | "Delivery word" | none          | :delivery
}

pub table pen_for(field: Field) -> Pen {
  :address => :address
  :window  => :window
  :pallets => :pallets
  :weight  => :weight
}

// A highlight, which has a span for each of its lines.
pub data Mark { pen: Pen, spans: List<Span> }

pub fn Mark.touches(self, spans: [Span]) -> Bool {
  @spans.any(own => spans.any(span => span.overlaps(own)))
}

pub fn Mark.labels(self, email: Email) -> List<Label> {
  label_learning.labels_for(email, @pen.field else return [], @spans)
}

pub fn Mark.heading(self, email: Email) -> Heading? {
  text = phrases.words_as_written(email.text_at(try @spans.first()))
  if text.is_empty() { none } else { Heading { kind: try @pen.kind, text } }
}

// A highlight of a value, and the labels that were found for it.
data Taught { field: Field, mark: Mark, labels: List<Label> }

pub fn learn(email: Email, base: Layout, marks: [Mark]) -> Layout {
  var layout = base, known = base.labels(), taught = List<Taught>()
  for mark in marks {
    if mark.heading(email) is some(heading) {
      layout.headings.retain(other => words_of(other.text) != words_of(heading.text))
      layout.headings.push(heading)
    }

    field = mark.pen.field else continue
    labels = mark.labels(email).map(label => as_known(label, known))
    known = distinct(known + labels)
    if mark.spans.size > labels.size { layout.wrapping = distinct(layout.wrapping + [field]) }
    taught.push(Taught { field, mark, labels })
  }

  layout.headings = heading_learning.learn_headings(email, layout.headings, known, layout.freight)
  lines = scanning.scan(email, layout.headings, known, layout.wrapping, freight: layout.freight)
  found = blocks.group(lines, freight: layout.freight).blocks
  layout.wordings = distinct(layout.wordings + taught.map(one => wording_of(one, found)))
  layout
}

// "PALLETS" is the label that's already known as "Pallets".
fn as_known(label: Label, known: [Label]) -> Label {
  known.first_where(other => {
    (other.field, other.place) == (label.field, label.place) and other.words() == label.words()
  }) else label
}

// Labels of one field that share a stop are parts of one value, such as "Date" and "Hours". Those
// in different stops are different ways to say it, such as "Ready" and "Deliver by".
fn wording_of(taught: Taught, found: [Block]) -> Wording {
  marked = found.filter(block => block.hits.any(hit => taught.mark.touches(hit.value)))
  nearby = marked.flat_map(block => block.hits).map(hit => hit.label)
  others = nearby.filter(label => label.field == taught.field and not taught.labels.has(label))
  Wording {
    field: taught.field,
    labels: (taught.labels + distinct(others)).sorted_by(label => label.text),
  }
}

// Picks the habits that put the dates nearest to the email's, and give weights that a truck might
// carry. The dispatcher sees the choice and can change it. A missing unit is never guessed.
pub fn guess_habits(email: Email, layout: Layout, today: Date) -> Habits {
  sent = email.sent(today)
  [american, european] = [false, true].map(is_on => {
    habits = Habits { is_day_first: is_on, has_decimal_comma: is_on, bare_unit: :pound }
    reading.read_email(email, Layout { ..copy layout, habits }, today).drafts
  }) else panic("there are two readings")

  Habits {
    is_day_first: european.sum(draft => days_away(draft, sent, today))
      < american.sum(draft => days_away(draft, sent, today)),
    has_decimal_comma: european.count(has_likely_weight) > american.count(has_likely_weight),
  }
}

// Nobody asks for a truck on a day that has passed, but an email with no date may be an old one.
fn days_away(draft: Draft, sent: Date?, today: Date) -> Int {
  :known(window) = draft.window else return 366
  if sent is some(day) and window.closes.date < day { return 365 }
  min(time.days_between(sent else today, window.opens.date).abs(), 365)
}

fn has_likely_weight(draft: Draft) -> Bool {
  draft.grams is :known(grams) and 100 <= amounts.pounds(grams) <= 100_000
}
