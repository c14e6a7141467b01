// Ties each value on a stop to the text that it was read from.
import ./drafts { Draft }
import ./emails { Email }
import ./layouts
import ./lessons { Pen, pen_for }
import ./reading { Reading }
import ./stops { Field, Source, Span }

// One value of the stop whose heading is on `stop_line`, or a total if that's none.
pub data Trace { stop_line: Int?, pen: Pen }

pub data Stroke { span: Span, trace: Trace, is_label: Bool }

pub fn strokes(found: Reading) -> List<Stroke> {
  // A column's name is the label of every row under it.
  var all = Set<Stroke>()
  for draft in found.all_stops() {
    stop_line = draft.heading.line
    pen: Pen = if draft.kind == :pickup { :pickup } else { :delivery }
    all.add(Stroke { span: draft.heading, trace: Trace { stop_line, pen }, is_label: true })
    add_strokes(edit all, draft.sources, stop_line)

    // A released load has only the totals that its values came from.
    for field in Field.all {
      if draft.origins.of_field(field).basis() is some(:total(sources)) {
        add_strokes(edit all, sources, none)
      }
    }
  }

  for total in found.totals { add_strokes(edit all, total.sources, none) }
  all.keys()
}

fn add_strokes(edit all: Set<Stroke>, sources: [Source], stop_line: Int?) {
  for source in sources {
    trace = Trace { stop_line, pen: pen_for(source.field) }
    for span in source.value { all.add(Stroke { span, trace, is_label: false }) }
    all.add(Stroke { span: source.label, trace, is_label: true })
  }
}

// The text that one of a stop's values came from. That's found again here and isn't kept with the
// stop, since each of 199 estimates would have to list all the others.
pub fn sources_of(drafts: [Draft], draft: Draft, field: Field) -> List<Source> {
  origin = draft.origins.of_field(field)
  basis = origin.basis() else return draft.sources.filter(source => source.field == field)
  var found: List<Source> = if basis is :total(sources) { copy sources } else { [] }
  for other in drafts {
    match other.origins.of_field(field) {
      :stated => if other.kind == draft.kind or basis == :sum(other.kind) {
        found += sources_of(drafts, other, field)
      }
      :estimated(_) => if field == :weight and origin is :estimated(_) {
        found += sources_of(drafts, other, :pallets)
      }
      :worked_out(_) => {}
    }
  }

  Set.of(found)
    .keys()
    .sorted_by(source => source.value.first().map(span => (span.line, span.start)) else (0, 0))
}

// The values that the one that's pointed at was worked out from, if it was.
pub fn inputs_of(drafts: [Draft], traced: Trace?) -> Set<Span> {
  draft = drafts.first_where(one => traced?.stop_line == one.heading.line) else return Set()
  field = traced?.pen.field else return Set()
  if draft.origins.of_field(field) == :stated { return Set() }
  Set.of(sources_of(drafts, draft, field).flat_map(source => source.value))
}

pub fn by_line(all: [Stroke], email: Email) -> List<List<Stroke>> {
  var lines = List.filled(email.lines.size, List<Stroke>())
  for stroke in all { lines[stroke.span.line].push(stroke) }
  lines
}

// A piece may have several strokes, as a column's name has one for each row. The first is drawn.
pub data Piece { text: Text, strokes: List<Stroke> }

// Cuts a line wherever one of its strokes starts or ends.
pub fn pieces(text: Str, line: Int, here: [Stroke]) -> List<Piece> {
  edges =
    here.map(stroke => stroke.span.start) + here.map(stroke => stroke.span.end) + [0, text.size]
  cuts = layouts.distinct(edges).sorted()
  List.filled_by(cuts.size - 1, at => {
    span = Span { line, start: cuts[at], end: cuts[at + 1] }
    Piece {
      text: text[span.start..span.end],
      strokes: here.filter(stroke => stroke.span.overlaps(span)),
    }
  })
}

// Says where one of a stop's values came from.
pub fn account_for(email: Email, drafts: [Draft], draft: Draft, field: Field) -> Text {
  quotes = cite(email, sources_of(drafts, draft, field))
  match draft.origins.of_field(field) {
    :stated => quotes
    :worked_out(_) => "Worked out from {quotes}"
    :estimated(_) => "Estimated from {quotes}"
  }
}

// Quotes each value as the shipper wrote it, with its line and its label. A column's name is only
// given once, since it may be long, and be the label of thousands of rows.
fn cite(email: Email, sources: [Source]) -> Text {
  var quotes = List<Text>(), named = Set<Span>()
  for source in sources {
    written = source.value.map(span => email.written_at(span)).join(" ")
    line = (source.value.first() else source.label).line
    label = if named.has(source.label) { "" } else { ", {email.written_at(source.label)}" }
    named.add(source.label)
    quotes.push("Line {line + 1}{label}: “{written}”")
  }

  quotes.join("; ")
}
