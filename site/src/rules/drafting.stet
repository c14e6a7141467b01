// Reads one stop from the labels under its heading, and says what's lacking where it can't.
import ./addresses { read_address }
import ./amounts
import ./blocks { Block }
import ./dates { Calendar }
import ./drafts { Draft, Gap, Leftovers, Value }
import ./emails { Email }
import ./fidelity { has_labels }
import ./layouts { Hit, Label, Layout, Wording }
import ./stops { Field, Origins, Source }
import ./values { cited_text, count_from, parsed, reads_as, weight_from }
import ./windows { TimeWindow }

pub fn read_block(
  email: Email,
  layout: Layout,
  calendar: Calendar,
  block: Block,
  unread: Leftovers,
) -> Draft {
  // No value is read without all its labels, or without some text that it can be traced to.
  claim every field: Field {
    if result.gap(field) is none {
      has_labels(layout, block, field) and fidelity.is_sourced(result.sources, field)
    }
  }

  claim result.kind == block.opening.heading.kind and result.heading == block.opening.at
  claim result.sources == block.sources() and result.leftovers == unread

  claim result.origins == Origins {} and not result.lacks(:pallets) and not result.lacks(:weight)

  // Each value is that of the text that's cited for it.
  claim if result.address is :known(address) {
    read_address(cited_text(email, result.sources, :address)) == address
  }

  claim if result.window is :known(found) {
    windows.read_window(cited_text(email, result.sources, :window), calendar) == found
  }

  claim if result.pallets is :known(count) {
    amounts.read_pallets(cited_text(email, result.sources, :pallets)) == count
  }

  claim if result.grams is :known(grams) {
    reads_as(cited_text(email, result.sources, :weight), layout.habits.has_decimal_comma, grams)
  }

  window =
    parsed(field_text(email, layout, block, :window), text => windows.read_window(text, calendar))

  Draft {
    kind: block.opening.heading.kind,
    address: parsed(field_text(email, layout, block, :address), read_address),
    window: with_all_hours(window, unread),
    pallets: count_from(field_text(email, layout, block, :pallets), unread),
    grams: weight_from(
      field_text(email, layout, block, :weight),
      block.hits,
      layout.habits,
      unread,
    ),
    heading: block.opening.at,
    sources: sources_in(block),
    leftovers: unread,
  }
}

// A date by itself means any time of day, which is in doubt if the stop has a time somewhere else.
fn with_all_hours(take window: Value<TimeWindow>, unread: Leftovers) -> Value<TimeWindow> {
  if window is :known(found) and found.is_all_day() and unread.time is some(line) {
    return :missing(:unread_time(line))
  }

  window
}

fn field_text(email: Email, layout: Layout, block: Block, field: Field) -> Value<Text> {
  claim result is not :missing(:lacking(_))
  claim if result is :known(_) { has_labels(layout, block, field) }
  claim if result is :known(_) {
    any hit in block.hits { hit.label.field == field and hit.value.size > 0 }
  }

  claim if result is :known(text) { text == cited_text(email, sources_in(block), field) }

  wordings = layout.wordings.filter(wording => wording.field == field)
  hits = block.hits.filter(hit => hit.label.field == field)
  if not wordings.any(wording => is_exactly(wording, hits)) {
    return :missing(mismatch(wordings, hits))
  }

  if hits.any(hit => hit.value.is_empty()) { return :missing(:blank) }

  :known(cited_text(email, sources_in(block), field))
}

fn sources_in(block: Block) -> List<Source> { block.hits.map(hit => hit.source()) }

fn is_exactly(wording: Wording, hits: [Hit]) -> Bool {
  0 < hits.size == wording.labels.size
    and wording.labels.all(label => not is_lacking(wording, label, hits))
}

// A wording can have one label twice, as with "Address 1" and "Address 2".
fn is_lacking(wording: Wording, label: Label, hits: [Hit]) -> Bool {
  hits.count(hit => hit.label == label) < wording.labels.count(other => other == label)
}

fn mismatch(wordings: [Wording], hits: [Hit]) -> Gap {
  nearest = wordings.min_by(wording => -hits.count(hit => wording.labels.has(hit.label)))
    else return :no_label([])
  if not nearest.labels.any(label => is_lacking(nearest, label, hits))
      and hits.last() is some(hit) {
    return :repeated(hit.label.text)
  }

  lacking = wordings.flat_map(one => one.labels.filter(label => is_lacking(one, label, hits)))
  :no_label(layouts.distinct(lacking.map(label => label.text)))
}
