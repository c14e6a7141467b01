// What the claims mean when they say that a stop is true to its email. Nothing here runs.
import time { Date }
import ./amounts
import ./blocks { Block }
import ./drafts { Total }
import ./emails { Email }
import ./findings { Line }
import ./layouts { Hit, Label, Layout }
import ./loads
import ./stops { Field, Kind, Origins, Source, Span, Stop }

// The kind and the place of each heading that was found, in the email's order.
pub spec fn headings(lines: [Line]) -> [(Kind, Span)] {
  blocks.openings(lines).map(opening => (opening.heading.kind, opening.at))
}

// Those of them that the dispatcher hasn't skipped, and those that are.
pub spec fn kept_headings(lines: [Line], skips: [Int]) -> [(Kind, Span)] {
  headings(lines).filter(heading => not skips.has(heading.1.line))
}

pub spec fn skipped_headings(lines: [Line], skips: [Int]) -> [(Kind, Span)] {
  headings(lines).filter(heading => skips.has(heading.1.line))
}

// Each row that's under a second line of names, which couldn't be read, is a skipped stop.
pub spec fn has_no_row_under_second_names(lines: [Line], skips: [Int]) -> Bool {
  every at, line in lines {
    line.second_names is none or (line.opening is not none and skips.has(at))
  }
}

pub spec fn is_within_limits(lines: [Line]) -> Bool {
  headings(lines).size <= 200 and every line in lines { line.hits.size <= 100 }
}

// None of a stop's heading, labels and values is quoted, or is in the email's header.
pub spec fn is_unquoted(email: Email, heading: Span, sources: [Source]) -> Bool {
  opaque

  email.is_own(heading.line) and every source in sources {
    email.is_own(source.label.line) and every span in source.value { email.is_own(span.line) }
  }
}

pub proof fn block_is_unquoted(email: Email, lines: [Line], block: Block) {
  require findings.has_only_own_words(lines, email)
  require findings.has_headings_in_place(lines) and findings.has_hits_in_place(lines)
  require any line in lines { line.opening == block.opening }
  require every hit in block.hits { blocks.is_within(lines, block.opening, hit) }
  claim is_unquoted(email, block.opening.at, block.sources())

  prove email.is_own(block.opening.at.line)
  prove every hit in block.hits {
    any number in 0..lines.size { findings.is_in_place(lines, number, hit) }
  }

  prove every hit in block.hits { email.is_own(hit.at.line) }
  prove every hit in block.hits {
    every span in hit.value { email.is_own(span.line) }
  }
}

// The block has every label of one of the ways in which the layout gives this field.
pub spec fn has_labels(layout: Layout, block: Block, field: Field) -> Bool {
  any wording in layout.wordings {
    wording.field == field and wording.labels.size > 0 and every label in wording.labels {
      any hit in block.hits { hit.label == label }
    }
  }
}

// The line is the heading's own or is under it, with no other heading or end of a stop between.
spec fn is_in_stop(lines: [Line], heading: Span, line: Int) -> Bool {
  0 <= heading.line <= line < lines.size and blocks.is_unbroken(lines, heading.line, line)
}

// The total is inside the stop, with no blank line above it, and the stop has no text for its
// field.
pub spec fn may_be_own(
  email: Email,
  lines: [Line],
  heading: Span,
  sources: [Source],
  total: Total,
) -> Bool {
  opaque

  not is_sourced(sources, total.field)
    and is_in_stop(lines, heading, total.line)
    and every at in heading.line + 1..=total.line { email.lines.get(at)?.is_blank() != true }
}

// None of the stop's lines, from its heading to its end, has the word. Tokens are in lower case.
pub spec fn is_uncanceled(lines: [Line], heading: Span) -> Bool {
  every at, line in lines {
    if is_in_stop(lines, heading, at) {
      every token in line.tokens { token.text is not "canceled" | "cancelled" }
    }
  }
}

// It closes at most 30 days before the email's date, or the day it was pasted if it has none.
pub spec fn is_current(stop: Stop, email: Email, received: Date) -> Bool {
  time.days_between(stop.window.closes.date, email.sent(received) else received) <= 30
}

// Every line of every value is between the stop's heading and its end.
pub spec fn is_bounded(lines: [Line], heading: Span, sources: [Source]) -> Bool {
  every source in sources {
    every span in source.value { is_in_stop(lines, heading, span.line) }
  }
}

// The stop has every label of one of the layout's wordings for this field.
pub spec fn is_labelled(
  layout: Layout,
  lines: [Line],
  heading: Span,
  sources: [Source],
  field: Field,
) -> Bool {
  any wording in layout.wordings {
    wording.field == field
      and wording.labels.size > 0
      and every label in wording.labels { cites(lines, heading, sources, label) }
  }
}

// The field has some text.
pub spec fn is_sourced(sources: [Source], field: Field) -> Bool {
  any source in sources { source.field == field and source.value.size > 0 }
}

// Neither its label nor its value is quoted, or is in the email's header.
pub spec fn is_own_source(email: Email, source: Source) -> Bool {
  opaque

  email.is_own(source.label.line) and every span in source.value { email.is_own(span.line) }
}

pub spec fn is_own_total(email: Email, sources: [Source]) -> Bool {
  every source in sources { is_own_source(email, source) }
}

pub proof fn hit_is_unquoted(email: Email, lines: [Line], hit: Hit) {
  require findings.has_only_own_words(lines, email) and findings.has_hits_in_place(lines)
  require any line in lines { line.hits.has(hit) }
  claim is_own_source(email, hit.source())

  prove any number in 0..lines.size { findings.is_in_place(lines, number, hit) }
}

// A value is only worked out where the layout allows it and the stop gives none, and never from a
// total in an older message.
pub spec fn is_fairly_worked_out(
  email: Email,
  layout: Layout,
  sources: [Source],
  origins: Origins,
) -> Bool {
  opaque

  every field: Field {
    if origins.of_field(field).basis() is some(basis) {
      layout.freight == :may_be_once
        and not is_sourced(sources, field)
        and if basis is :total(given) { is_own_total(email, given) }
    }
  }
}

// The label was found for one of the stop's lines, and what it led to is among the sources.
spec fn cites(lines: [Line], heading: Span, sources: [Source], label: Label) -> Bool {
  any at in 0..lines.size {
    is_in_stop(lines, heading, at)
      and any hit in lines[at].hits { hit.label == label and sources.has(hit.source()) }
  }
}

proof fn block_is_bounded(lines: [Line], block: Block) {
  require findings.has_headings_in_place(lines) and findings.has_hits_in_place(lines)
  require every hit in block.hits { blocks.is_within(lines, block.opening, hit) }
  claim is_bounded(lines, block.opening.at, block.sources())
}

// A whole stop is unquoted and bounded, and has labels and text for each value that it states.
pub spec fn is_faithful(stop: Stop, email: Email, layout: Layout, lines: [Line]) -> Bool {
  opaque

  is_unquoted(email, stop.heading, stop.sources)
    and is_bounded(lines, stop.heading, stop.sources)
    and every field: Field {
      if stop.origins.of_field(field) == :stated {
        is_labelled(layout, lines, stop.heading, stop.sources, field)
          and is_sourced(stop.sources, field)
      }
    }
}

pub proof fn stop_is_faithful(
  stop: Stop,
  email: Email,
  layout: Layout,
  lines: [Line],
  block: Block,
) {
  require findings.has_headings_in_place(lines) and findings.has_hits_in_place(lines)
  require every hit in block.hits { blocks.is_within(lines, block.opening, hit) }
  require every field: Field {
    if stop.origins.of_field(field) == :stated {
      has_labels(layout, block, field) and is_sourced(stop.sources, field)
    }
  }

  require stop.heading == block.opening.at and stop.sources == block.sources()
  require is_unquoted(email, stop.heading, stop.sources)
  claim is_faithful(stop, email, layout, lines)

  block_is_bounded(lines, block)
  prove every field: Field {
    if has_labels(layout, block, field) {
      is_labelled(layout, lines, stop.heading, stop.sources, field)
    }
  }
}

// The pickups come to each total, exactly for pallets and within 50 lb for weight, and no two
// differ.
pub spec fn meets_totals(route: [Stop], given: [Total]) -> Bool {
  every total in given {
    total.figure() is some(figure)
      and (every other in given { other.field != total.field or other.figure() == figure })
      and if total.field == :weight {
        (amounts.pounds(loads.total_grams(route, :pickup)) - figure).abs() <= 50
      } else {
        loads.total_pallets(route, :pickup) == figure
      }
  }
}
