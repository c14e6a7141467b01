// Reads a whole email with a layout. `read_email` has each step in turn, so start there.
import time { Date }
import ./addresses { read_address }
import ./amounts
import ./blocks { Grouping }
import ./dates { Calendar }
import ./drafting { read_block }
import ./drafts { Draft, Total, headings }
import ./emails { Email }
import ./fidelity { has_labels }
import ./findings { Line }
import ./flaws { Flaw }
import ./given_once
import ./layouts { Hit, Layout }
import ./leftovers
import ./scanning
import ./skipping
import ./stops { Field, Span, Stop }
import ./values { cited_text, reads_as }
import ./windows
import ./working_out

pub data Reading {
  // The stops that count. Those that the dispatcher skipped are kept apart, just to be shown.
  drafts: List<Draft> = [],
  skipped: List<Draft> = [],
  // Each line of a skipped stop, from its heading to its end or to a blank line.
  skipped_lines: Set<Int> = Set(),
  // The runs of labels that belong to no stop, and gave no total.
  strays: List<List<Hit>> = [],
  totals: List<Total> = [],
  flaw: Flaw? = none,
}

pub fn Reading.is_skipped(self, draft: Draft) -> Bool { @skipped_lines.has(draft.heading.line) }

// Every stop, skipped or not, in the email's order.
pub fn Reading.all_stops(self) -> List<Draft> {
  (@drafts + @skipped).sorted_by(draft => draft.heading.line)
}

// The first label of something that looks like a stop, but has no heading.
pub fn Reading.headless(self) -> Span? {
  hit = try (try @strays.first_where(blocks.looks_like_stop)).first()
  hit.value.first() else hit.at
}

// The stops in the email's order, unless any of them couldn't be read.
pub fn Reading.route(self) -> List<Stop>? {
  claim (result is none)
    == (any draft in @drafts { draft.stop() is none }
      or any run in @strays { blocks.looks_like_stop(run) })
  claim if result is some(route) {
    route.size == @drafts.size and every at in 0..route.size { @drafts[at].stop() == route[at] }
  }

  if @headless() is not none { return none }
  var found = List<Stop>()
  for draft in @drafts { found.push(try draft.stop()) }
  found
}

pub fn scanned(email: Email, layout: Layout) -> List<Line> {
  scanning.scan(email, layout.headings, layout.labels(), layout.wrapping, freight: layout.freight)
}

// `today` stands in for the email's own date, if it has none.
pub fn calendar_for(email: Email, layout: Layout, today: Date) -> Calendar {
  Calendar { sent: email.sent(today) else today, is_day_first: layout.habits.is_day_first }
}

// `skips` has the lines that the skipped stops begin on.
pub fn read_email(email: Email, layout: Layout, today: Date, skips: List<Int> = []) -> Reading {
  // Each heading that's found gives one draft of its own kind, in the email's order.
  claim headings(result.drafts) == fidelity.kept_headings(scanned(email, layout), skips)
  claim headings(result.skipped) == fidelity.skipped_headings(scanned(email, layout), skips)
  claim every draft in result.drafts { not skips.has(draft.heading.line) }
  claim result.drafts.size + result.skipped.size == fidelity.headings(scanned(email, layout)).size

  claim flaws.is_right(result.flaw, scanned(email, layout), skips)
  claim result.flaw is not some(:lost_stop(_)) or not result.skipped.is_empty()

  // Quoted older messages never add stops, or add to them.
  claim every draft in result.drafts { fidelity.is_unquoted(email, draft.heading, draft.sources) }
  claim every draft in result.skipped { fidelity.is_unquoted(email, draft.heading, draft.sources) }
  claim every draft in result.drafts {
    if draft.stop() is some(stop) {
      fidelity.is_faithful(stop, email, layout, scanned(email, layout))
    }
  }

  claim every draft in result.drafts {
    if draft.stop() is some(stop) {
      is_as_cited(stop, email, layout, calendar_for(email, layout, today))
    }
  }

  claim every draft in result.drafts {
    (draft.leftovers.canceled is none)
      == fidelity.is_uncanceled(scanned(email, layout), draft.heading)
  }

  claim every draft in result.drafts {
    fidelity.is_fairly_worked_out(email, layout, draft.sources, draft.origins)
  }

  // Skipping never changes a value that was read.
  claim every draft in result.drafts { is_as_read(draft, email, layout, today) }
  claim every draft in result.skipped { is_as_read(draft, email, layout, today) }

  claim layout.freight == :may_be_once or result.totals.is_empty()
  claim every total in result.totals {
    total.field.is_amount() and fidelity.is_own_total(email, total.sources)
  }

  claim given_once.doubts_own_totals(email, scanned(email, layout), result.drafts, result.totals)

  calendar = calendar_for(email, layout, today)
  lines = scanned(email, layout)
  Grouping { blocks: all, strays } = blocks.group(lines, freight: layout.freight)
  (own, aside) = blocks.set_aside(all, skips)
  var found = Reading {
    drafts: own.map(
      block => read_block(email, layout, calendar, block, leftovers.find(lines, block))
    ),
    skipped: aside.map(
      block => read_block(email, layout, calendar, block, leftovers.find(lines, block))
    ),
    skipped_lines: skipping.lines_of(email, lines, aside),
    strays,
    flaw: flaws.first(email, layout, calendar, lines, skips, aside),
  }

  spec stated = found.drafts
  prove every at, draft in stated {
    draft.heading == own[at].opening.at
      and draft.sources == own[at].sources()
      and every field: Field {
        if draft.gap(field) is none {
          has_labels(layout, own[at], field) and fidelity.is_sourced(draft.sources, field)
        }
      }
  }

  if layout.freight == :may_be_once {
    done = given_once.complete(email, layout, calendar, lines, found.drafts, own, aside, strays)
    found = Reading { ..found, drafts: done.drafts, totals: done.totals, strays: done.strays }
  }

  prove found.drafts.size == stated.size
    and every at, draft in found.drafts { working_out.only_fills(stated[at], draft, found.totals) }

  prove blocks.headings_of(all) == fidelity.headings(lines)
  prove headings(found.drafts) == blocks.headings_of(own)
  prove headings(found.skipped) == blocks.headings_of(aside)

  prove every at, draft in found.drafts {
    fidelity.is_unquoted(email, draft.heading, draft.sources)
  } by {
    fidelity.block_is_unquoted(email, lines, own[at])
  }

  prove every at, draft in found.skipped {
    fidelity.is_unquoted(email, draft.heading, draft.sources)
  } by {
    fidelity.block_is_unquoted(email, lines, aside[at])
  }

  prove every at, draft in found.drafts {
    all.has(own[at]) and keeps_values(stated[at], draft) and is_as_read(draft, email, layout, today)
  }

  prove every at, draft in found.skipped {
    all.has(aside[at]) and keeps_values(draft, draft) and is_as_read(draft, email, layout, today)
  }

  // A value that's stated was there before any was worked out, so it has its labels.
  prove every at, draft in found.drafts {
    every field: Field {
      if draft.gap(field) is none and draft.origins.of_field(field) == :stated {
        stated[at].gap(field) is none
      }
    }
  }

  prove every at, draft in found.drafts {
    if draft.stop() is some(stop) { fidelity.is_faithful(stop, email, layout, lines) }
  } by {
    if draft.stop() is some(stop) {
      fidelity.stop_is_faithful(stop, email, layout, lines, own[at])
    }
  }

  found
}

// It has every value that its own lines give. Nothing here knows which stops are skipped.
pub spec fn is_as_read(draft: Draft, email: Email, layout: Layout, today: Date) -> Bool {
  opaque

  (lines, calendar) = (scanned(email, layout), calendar_for(email, layout, today))
  any block in blocks.group(lines, freight: layout.freight).blocks {
    keeps_values(read_block(email, layout, calendar, block, leftovers.find(lines, block)), draft)
  }
}

spec fn keeps_values(was: Draft, now: Draft) -> Bool {
  (now.kind, now.heading, now.sources) == (was.kind, was.heading, was.sources)
    and (now.address, now.window) == (was.address, was.window)
    and (was.pallets is :missing(_) or now.pallets == was.pallets)
    and (was.grams is :missing(_) or now.grams == was.grams)
}

// Each value that the stop states was read from the text that's cited for it, by the layout's
// habits.
pub spec fn is_as_cited(stop: Stop, email: Email, layout: Layout, calendar: Calendar) -> Bool {
  opaque

  weight = cited_text(email, stop.sources, :weight)
  has_comma = layout.habits.has_decimal_comma
  read_address(cited_text(email, stop.sources, :address)) == stop.address
    and windows.read_window(cited_text(email, stop.sources, :window), calendar) == stop.window
    and (stop.origins.pallets != :stated
      or amounts.read_pallets(cited_text(email, stop.sources, :pallets)) == stop.pallets)
    and (stop.origins.weight != :stated or reads_as(weight, has_comma, stop.grams))
}
