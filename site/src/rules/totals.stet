// Finds and reads the pallets and the weight that an email gives for its whole load.
import ./blocks { Block }
import ./drafts { Leftovers, Total, Value }
import ./emails { Email }
import ./fidelity
import ./findings { Line }
import ./layouts { Habits, Hit }
import ./leftovers
import ./neighbors
import ./stops { Field }
import ./values

// A blank label gives no total, and nor does one in a stop whose heading wasn't known.
fn taken_from(run: [Hit]) -> List<Hit> {
  if blocks.looks_like_stop(run) { [] } else { run.filter(is_written_amount) }
}

fn is_written_amount(hit: Hit) -> Bool { hit.label.field.is_amount() and not hit.value.is_empty() }

// What's left of a run of strays once its totals are taken.
pub fn left_of(run: [Hit]) -> List<Hit> {
  if blocks.looks_like_stop(run) { run } else { run.filter(hit => not is_written_amount(hit)) }
}

// They're in the email's order.
pub fn find(email: Email, habits: Habits, lines: [Line], strays: [List<Hit>]) -> List<Total> {
  proved require findings.has_only_own_words(lines, email) and findings.has_hits_in_place(lines)
  proved require blocks.are_found(lines, strays)
  claim every total in result {
    total.field.is_amount() and fidelity.is_own_total(email, total.sources)
  }

  // No count or weight that's written after "Total" is dropped.
  claim every line in lines {
    every hit in line.hits {
      if hit.is_total and is_written_amount(hit) { is_cited(result, hit) }
    }
  }

  marked = lines.flat_map(line => line.hits.filter(hit => hit.is_total and is_written_amount(hit)))
  all = marked + strays.flat_map(run => taken_from(run))
  prove every hit in all {
    hit.label.field.is_amount() and any line in lines { line.hits.has(hit) }
  }

  prove every hit in all { is_own_amount(email, hit) } by {
    fidelity.hit_is_unquoted(email, lines, hit)
  }

  prove every line in lines {
    every hit in line.hits {
      if hit.is_total and is_written_amount(hit) { all.has(hit) }
    }
  }

  var by_line = List.filled(lines.size, List<Hit>())
  for at, hit in all {
    invariant by_line.size == lines.size and every done in all[..at] {
      any hits in by_line { hits.has(done) }
    }

    invariant every hits in by_line {
      every one in hits { is_own_amount(email, one) }
    }

    by_line[hit.value[0].line].push(hit)
  }

  var found = List<Total>()
  for at, hits in by_line {
    invariant every done in by_line[..at] {
      every hit in done { hit.value.is_empty() or is_cited(found, hit) }
    }

    found += on_one_line(email, habits, lines, hits)
  }

  prove every hit in all { is_cited(found, hit) }
  found
}

spec fn is_cited(totals: [Total], hit: Hit) -> Bool {
  any total in totals {
    total.field == hit.label.field and total.sources.has(hit.source())
  }
}

spec fn is_own_amount(email: Email, hit: Hit) -> Bool {
  hit.label.field.is_amount() and fidelity.is_own_source(email, hit.source())
}

fn on_one_line(email: Email, habits: Habits, lines: [Line], hits: [Hit]) -> List<Total> {
  claim if every hit in hits { is_own_amount(email, hit) } {
    every total in result {
      total.field.is_amount() and fidelity.is_own_total(email, total.sources)
    }
  }

  claim every hit in hits { hit.value.is_empty() or is_cited(result, hit) }

  last = hits.flat_map(hit => hit.value).map(span => span.line).max() else return []
  line = hits[0].value[0].line
  words = neighbors.words_in(lines, max(line - 1, 0), min(last + 2, lines.size), hits)
  unread = leftovers.beside_amounts(lines, words, hits)
  var found = List<Total>()
  for field in Field.all {
    own = hits.filter(hit => hit.label.field == field)
    if own.is_empty() { continue }
    amount = read_amount(email, habits, field, own, unread)
    found.push(Total { field, line, amount, sources: own.map(hit => hit.source()) })
  }

  found
}

// It's read as a stop's would be, and is open to the same doubts.
fn read_amount(
  email: Email,
  habits: Habits,
  field: Field,
  hits: [Hit],
  unread: Leftovers,
) -> Value<Int> {
  // "4 pallets of feed and 4 pallets of salt" isn't a total of 4.
  if layouts.distinct(hits.map(hit => hit.label)).size < hits.size {
    return :missing(:repeated(hits[hits.size - 1].label.text))
  }

  text = Value<Text>.known(values.cited_text(email, hits.map(hit => hit.source()), field))
  if field == :pallets {
    match values.count_from(text, unread) {
      :known(count) => :known(Int(count))
      :missing(gap) => :missing(gap)
    }
  } else {
    match values.weight_from(text, hits, habits, unread) {
      :known(grams) => :known(Int(grams))
      :missing(gap) => :missing(gap)
    }
  }
}

// A total that may be a stop's own is in that stop's first paragraph.
pub proof fn own_total_is_in_paragraph(email: Email, lines: [Line], block: Block) {
  require block.paragraph_end(email, lines) returns _
  claim every total: Total {
    if fidelity.may_be_own(email, lines, block.opening.at, block.sources(), total) {
      block.opening.at.line <= total.line < block.paragraph_end(email, lines)
        and not block.states(total.field)
    }
  }
}

// A total inside a skipped stop goes with it. One under the last delivery's values sums up the
// whole email, as a table's last row does.
pub fn without_skipped(given: [Total], email: Email, lines: [Line], aside: [Block]) -> List<Total> {
  var gone = Set<Int>()
  for block in aside {
    first = block.opening.at.line
    is_last_delivery = block.opening.heading.kind == :delivery
      and lines[first + 1..].all(line => line.opening is none)
    last_value = block.hits.flat_map(hit => hit.value).map(span => span.line).max() else first
    for at in first..block.paragraph_end(email, lines) {
      if not (is_last_delivery and at > last_value) { gone.add(at) }
    }
  }

  given.filter(total => not gone.has(total.line))
}

// With several pickups, a total inside one that lacks that value may be just its own.
pub fn doubting_pickups(given: [Total], email: Email, lines: [Line], own: [Block]) -> List<Total> {
  claim result.size == given.size
    and every at, total in result { total == Total { ..given[at], amount: total.amount } }

  claim if blocks.headings_of(own).count(heading => heading.0 == :pickup) >= 2 {
    every total in result {
      every block in own {
        if block.opening.heading.kind == :pickup
            and total.field.is_amount()
            and fidelity.may_be_own(email, lines, block.opening.at, block.sources(), total) {
          total.figure() is none
        }
      }
    }
  }

  pickups = own.filter(block => block.opening.heading.kind == :pickup)
  if pickups.size < 2 { return given }
  doubtful = Set.of(pickups.flat_map(pickup => own_places(email, lines, pickup)))
  given.map(total => if doubtful.has((total.line, total.field)) {
    Total { ..total, amount: :missing(:inside_pickup) }
  } else {
    total
  })
}

// Each line and field at which a total may be this stop's own.
fn own_places(email: Email, lines: [Line], block: Block) -> List<(Int, Field)> {
  claim every total: Total {
    if total.field.is_amount()
        and fidelity.may_be_own(email, lines, block.opening.at, block.sources(), total) {
      result.has((total.line, total.field))
    }
  }

  (has_count, has_weight) = (block.states(:pallets), block.states(:weight))
  var places = List<(Int, Field)>()
  for at in block.opening.at.line..block.paragraph_end(email, lines) {
    invariant every done in block.opening.at.line..at {
      (has_count or places.has((done, :pallets))) and (has_weight or places.has((done, :weight)))
    }

    if not has_count { places.push((at, :pallets)) }
    if not has_weight { places.push((at, :weight)) }
  }

  places
}

// Each has positions among the totals.
pub type Doubt = unclear(Int) | differing(Int, Int)

pub fn doubt(totals: [Total], field: Field) -> Doubt? {
  claim (result is none) == every total in totals {
    total.field != field
      or (total.figure() is not none
        and every other in totals { other.field != field or other.figure() == total.figure() })
  }

  first = try totals.find_where(total => total.field == field)
  for at, total in totals {
    if total.field != field { continue }
    if total.figure() is none { return :unclear(at) }
    if total.figure() != totals[first].figure() { return :differing(first, at) }
  }

  none
}
