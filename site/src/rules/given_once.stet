// What follows once each stop is read, if its layout's pallets and weight may be given once.
import ./blocks { Block }
import ./dates { Calendar }
import ./drafts { Draft, Gap, Total, headings }
import ./emails { Email }
import ./fidelity
import ./findings { Line }
import ./layouts { Hit, Layout }
import ./sentences
import ./slips
import ./stops { Field, Origins }
import ./totals
import ./working_out

pub data Completed { drafts: List<Draft>, totals: List<Total>, strays: List<List<Hit>> }

// Takes the totals from among the labels, and works out what the stops lack. The `stated` drafts
// were read from the blocks in `own`, and those `aside` are skipped.
pub fn complete(
  email: Email,
  layout: Layout,
  calendar: Calendar,
  lines: [Line],
  stated: [Draft],
  own: [Block],
  aside: [Block],
  strays: [List<Hit>],
) -> Completed {
  proved require findings.has_only_own_words(lines, email) and findings.has_hits_in_place(lines)
  proved require blocks.are_found(lines, strays)
  proved require every draft in stated {
    draft.origins == Origins {} and not draft.lacks(:pallets) and not draft.lacks(:weight)
  }

  proved require headings(stated) == blocks.headings_of(own)
  proved require every at, draft in stated { draft.sources == own[at].sources() }

  claim result.drafts.size == stated.size
  claim every at, draft in result.drafts {
    working_out.only_fills(stated[at], draft, result.totals)
  }

  claim every total in result.totals {
    total.field.is_amount() and fidelity.is_own_total(email, total.sources)
  }

  claim doubts_own_totals(email, lines, result.drafts, result.totals)

  unread = slips.find(lines)
  marked = List.filled_by(stated.size, at => with_lacks(stated[at], unread[..own[at].end(lines)]))
  written = totals.find(email, layout.habits, lines, strays)
  standing = totals.without_skipped(written, email, lines, aside)
  given = totals.doubting_pickups(standing, email, lines, own)
  var left = strays.map(run => totals.left_of(run))

  // A missed stop's freight mustn't be worked out for the others, so it has to hold the load.
  if marked.any(draft => draft.lacks(:pallets) or draft.lacks(:weight)) {
    left += sentences.unheaded_stops(email, layout, calendar, lines)
  }

  Completed { drafts: working_out.fill(marked, given), totals: given, strays: left }
}

// With several pickups, no total that may be one's own is taken for the whole load's.
pub spec fn doubts_own_totals(
  email: Email,
  lines: [Line],
  drafts: [Draft],
  given: [Total],
) -> Bool {
  headings(drafts).count(heading => heading.0 == :pickup) < 2 or every total in given {
    every draft in drafts {
      if draft.kind == :pickup
          and fidelity.may_be_own(email, lines, draft.heading, draft.sources, total) {
        total.figure() is none
      }
    }
  }
}

// Marks a count or a weight that the stop doesn't give. `unread` goes down to the stop's end.
fn with_lacks(take draft: Draft, unread: [List<Field>]) -> Draft {
  if lack_of(draft, :pallets, unread) is some(gap) { draft.pallets = :missing(gap) }
  if lack_of(draft, :weight, unread) is some(gap) { draft.grams = :missing(gap) }
  draft
}

fn lack_of(draft: Draft, field: Field, unread: [List<Field>]) -> Gap? {
  if draft.sources.any(source => source.field == field and not source.value.is_empty()) {
    return none
  }

  first = draft.heading.line
  :unread_amount(
    first + (unread[first..].find_where(fields => fields.has(field)) else return :lacking(:waiting))
  )
}
