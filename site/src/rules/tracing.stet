// Ties each value on a stop to the text that it was read from.
import ./emails { Email }
import ./layouts
import ./lessons { Pen, pen_for }
import ./reading { Draft }
import ./stops { Field, Source, Span }

// One value of the stop whose heading is on `stop_line`.
pub data Trace { stop_line: Int, pen: Pen }

pub data Stroke { span: Span, trace: Trace, is_label: Bool }

pub fn strokes(drafts: [Draft]) -> List<Stroke> {
  // A column's name is the label of every row under it.
  var all = Set<Stroke>()
  for draft in drafts {
    stop_line = draft.heading.line
    pen: Pen = if draft.kind == :pickup { :pickup } else { :delivery }
    all.add(Stroke { span: draft.heading, trace: Trace { stop_line, pen }, is_label: true })
    for source in draft.sources {
      of_field = Trace { stop_line, pen: pen_for(source.field) }
      for span in source.value { all.add(Stroke { span, trace: of_field, is_label: false }) }
      all.add(Stroke { span: source.label, trace: of_field, is_label: true })
    }
  }

  all.keys()
}

pub fn by_line(all: [Stroke], email: Email) -> List<List<Stroke>> {
  var lines = List.filled(email.lines.size, List<Stroke>())
  for stroke in all { lines[stroke.span.line].push(stroke) }
  lines
}

// A piece may have several strokes, as a column's name has one for each row. The first is drawn.
pub data Piece { text: Text, strokes: List<Stroke> }

// Cuts a line wherever one of its strokes starts or ends.
pub fn pieces(text: Str, line: Int, here: [Stroke]) -> List<Piece> {
  edges =
    here.map(stroke => stroke.span.start) + here.map(stroke => stroke.span.end) + [0, text.size]
  cuts = layouts.distinct(edges).sorted()
  List.filled_by(cuts.size - 1, at => {
    span = Span { line, start: cuts[at], end: cuts[at + 1] }
    Piece {
      text: text[span.start..span.end],
      strokes: here.filter(stroke => stroke.span.overlaps(span)),
    }
  })
}

// Quotes a field as the shipper wrote it, with its line and its label. A column's name is only
// given once, since it may be long, and be the label of thousands of rows.
pub fn cite(email: Email, sources: [Source], field: Field) -> Text {
  var quotes = List<Text>(), named = Set<Span>()
  for source in sources.filter(one => one.field == field) {
    written = source.value.map(span => email.written_at(span)).join(" ")
    line = (source.value.first() else source.label).line
    label = if named.has(source.label) { "" } else { ", {email.written_at(source.label)}" }
    named.add(source.label)
    quotes.push("Line {line + 1}{label}: “{written}”")
  }

  quotes.join("; ")
}
