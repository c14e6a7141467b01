// Takes an email from its text to a verdict, and releases it if that allows.
import time { Date }
import ./desk { Desk, Request }
import ./drafts { Draft, headings }
import ./emails { Email }
import ./fidelity
import ./layouts { Layout }
import ./loads { Load, Refusal, Trailer }
import ./matching
import ./reading { Reading }
import ./stops { Stop }
import ./vetoes { Veto }

// An email is `incomplete` if any of its stops couldn't be read.
pub type Verdict =
  | untaught
  | vetoed(Veto)
  | incomplete
  | refused(Refusal)
  | ready(Load)
  | released(Load)

// The reading's drafts are in the order that they'll be driven.
pub data Review {
  email: Email,
  // The email's own date, or the day that it was pasted if it has none.
  sent: Date,
  is_dated: Bool,
  layout: Layout?,
  reading: Reading,
  // The stops as the page lists them, with each skipped one in its place.
  lineup: List<Draft> = [],
  skip_count: Int = 0,
  trailer: Trailer,
  verdict: Verdict,
}

// Its reading is then empty, since there would be too much to draw.
pub fn Review.is_oversized(self) -> Bool {
  @verdict is :vetoed(:flawed(flaw)) and flaw.is_of_size()
}

// Its claims are grouped as README.md's tables are, under "What's proved in full".
pub fn review(request: Request, saved: [Layout], trailers: [Trailer]) -> Review {
  // ---- What's on the truck ----

  // What can be released is just what was read, with no stop left out. A Load's own claims say
  // that it balances and fits.
  claim if result.verdict is :ready(load) {
    result.reading.route() == load.route and load.trailer == result.trailer
  }

  // An unreleased load is checked against the trailer that was picked, or the first if that's gone.
  claim if request.released is none {
    if any trailer in trailers { trailer.id == request.trailer_id } {
      trailers.has(result.trailer) and result.trailer.id == request.trailer_id
    } else {
      trailers.first() == result.trailer
    }
  }

  // ---- What holds a load ----

  // No stop that's marked canceled is on a ready load.
  claim if result.verdict is :ready(load) {
    result.layout is some(layout) and every stop in load.route {
      fidelity.is_uncanceled(reading.scanned(result.email, layout), stop.heading)
    }
  }

  // No ready load has a window that closed more than 30 days before its email.
  claim if result.verdict is :ready(load) {
    every stop in load.route { fidelity.is_current(stop, result.email, request.received) }
  }

  // An email is held for its size just when it has over 200 stops, or over 100 labels on a line.
  claim if result.layout is some(layout) {
    result.is_oversized() == not fidelity.is_within_limits(reading.scanned(result.email, layout))
  }

  // A ready load agrees with each total that's found, and delivers all the pallets of one.
  claim if result.verdict is :ready(load) {
    result.layout is some(layout)
      and result.reading.totals
        == reading.read_email(result.email, layout, request.received, skips: request.skips).totals
      and fidelity.meets_totals(load.route, result.reading.totals)
      and every total in result.reading.totals {
        total.field != :pallets
          or total.amount == :known(loads.total_pallets(load.route, :delivery))
      }
  }

  // With several pickups, no ready load has a total that may be just one's own.
  claim if result.verdict is :ready(load) and load.route.count(stop => stop.kind == :pickup) >= 2 {
    result.layout is some(layout) and every total in result.reading.totals {
      every stop in load.route {
        stop.kind != :pickup
          or not fidelity.may_be_own(
            result.email,
            reading.scanned(result.email, layout),
            stop.heading,
            stop.sources,
            total,
          )
      }
    }
  }

  // No load is ready with a row that was found under a table's second line of names, and not read.
  claim if result.verdict is :ready(_) {
    result.layout is some(layout)
      and fidelity.has_no_row_under_second_names(
        reading.scanned(result.email, layout),
        request.skips,
      )
  }

  // A load isn't held without cause.
  claim if result.layout is some(layout)
      and result.reading.route() is some(route)
      and result.reading.flaw is not some(:lost_stop(_))
      and fidelity.has_no_row_under_second_names(
        reading.scanned(result.email, layout),
        request.skips,
      )
      and fidelity.meets_totals(route, result.reading.totals)
      and every stop in route {
        fidelity.is_uncanceled(reading.scanned(result.email, layout), stop.heading)
          and fidelity.is_current(stop, result.email, request.received)
      } {
    if loads.check(route, result.trailer) returns load { result.verdict == :ready(load) }
  }

  // ---- Stops and skips ----

  // A ready load has one stop for each heading that was found and isn't skipped, and no other.
  claim if result.verdict is :ready(load) {
    result.layout is some(layout)
      and is_permutation(
        load.route.map(stop => (stop.kind, stop.heading)),
        fidelity.kept_headings(reading.scanned(result.email, layout), request.skips),
      )
  }

  // No driver is sent to a stop that was skipped. This follows from the last, and is kept since it
  // would still catch a slip in `kept_headings`.
  claim if result.verdict is :ready(load) {
    every stop in load.route { not request.skips.has(stop.heading.line) }
  }

  // A load isn't ready if another stop was found inside a skipped one, which takes a skip.
  claim if result.verdict is :ready(_) {
    result.layout is some(layout)
      and reading.read_email(result.email, layout, request.received, skips: request.skips).flaw
        is none
  }

  claim result.reading.flaw is not some(:lost_stop(_)) or result.skip_count > 0

  // The skipped stops are just those whose headings are on the dispatcher's lines.
  claim if not result.is_oversized() and result.layout is some(layout) {
    skipped = fidelity.skipped_headings(reading.scanned(result.email, layout), request.skips)
    headings(result.reading.skipped) == skipped and result.skip_count == skipped.size
  }

  // A load is held as all skipped just when it has stops and each is skipped.
  claim (result.verdict == :vetoed(:all_skipped))
    == (result.reading.drafts.is_empty() and not result.reading.skipped.is_empty())

  // Each stop is listed once, skipped or not, with the values that were read for it.
  claim is_permutation(result.lineup, result.reading.drafts + result.reading.skipped)
  claim if result.layout is some(layout) {
    every draft in result.lineup {
      reading.is_as_read(draft, result.email, layout, request.received)
    }
  }

  // Skips have no say in the match, since another layout could give the other stops other values.
  claim if result.layout is some(layout) {
    request.layout_id == layout.id
      or matching.choose_layout(result.email, saved, request.received) == layout
  }

  // Stops keep the email's order until someone moves them.
  claim if request.order.is_empty()
      and not result.is_oversized()
      and result.layout is some(layout) {
    headings(result.reading.drafts)
      == fidelity.kept_headings(reading.scanned(result.email, layout), request.skips)
  }

  // Moving them changes no value.
  claim if not result.is_oversized() and result.layout is some(layout) {
    is_permutation(
      result.reading.drafts,
      reading.read_email(result.email, layout, request.received, skips: request.skips).drafts,
    )
  }

  // ---- Where values come from ----

  // The email that's read and shown is the request's own.
  claim result.email == Email(request.text)

  // Each stop of a ready load has all the labels of the values that it states, and takes nothing
  // from a quoted line or from beyond its own end.
  claim if result.verdict is :ready(load) {
    result.layout is some(layout) and every stop in load.route {
      fidelity.is_faithful(stop, result.email, layout, reading.scanned(result.email, layout))
    }
  }

  // The values that it states are those of the text that the page cites for them.
  claim if result.verdict is :ready(load) {
    result.layout is some(layout) and every stop in load.route {
      reading.is_as_cited(
        stop,
        result.email,
        layout,
        reading.calendar_for(result.email, layout, request.received),
      )
    }
  }

  // A value that it doesn't state is one that the layout lets it lack, and isn't from an older
  // message's total.
  claim if result.verdict is :ready(load) {
    result.layout is some(layout) and every stop in load.route {
      fidelity.is_fairly_worked_out(result.email, layout, stop.sources, stop.origins)
    }
  }

  // Not even a held load, or a skipped stop, shows anything from a quoted line.
  claim if request.released is none {
    every draft in result.lineup {
      fidelity.is_unquoted(result.email, draft.heading, draft.sources)
    }
  }

  // Another company's layout is only used if it was picked by hand.
  claim if result.layout is some(layout) {
    saved.has(layout)
      and if any picked in saved { request.layout_id == picked.id } {
        request.layout_id == layout.id
      } else if result.email.sender() is some(sender) {
        layout.company == sender.company()
      }
  }

  // ---- Released loads ----

  // A released load is shown as it was saved, whatever the layouts and trailers are now.
  claim match request.released {
    some(load) => result.verdict == :released(load)
      and result.reading.route() == load.route
      and result.trailer == load.trailer
    none => result.verdict is not :released(_)
  }

  email = Email(request.text)
  date = email.sent(request.received)
  unread = Review {
    email,
    sent: date else request.received,
    is_dated: date is not none,
    layout: none,
    reading: Reading {},
    trailer: request.released?.trailer
      else trailers.first_where(one => one.id == request.trailer_id)
      else trailers[0],
    verdict: :untaught,
  }

  if request.released is some(load) {
    kept = Reading { drafts: load.route.map(as_draft) }
    return Review {
      ..unread,
      reading: kept,
      lineup: kept.drafts,
      skip_count: request.released_skip_count,
      verdict: :released(load),
    }
  }

  layout = saved.first_where(one => request.layout_id == one.id)
    else matching.choose_layout(unread.email, saved, request.received)
    else return unread

  var found = reading.read_email(unread.email, layout, request.received, skips: request.skips)
  if found.flaw is some(flaw) and flaw.is_of_size() {
    return Review { ..unread, layout, verdict: :vetoed(:flawed(flaw)) }
  }

  spec as_read = found.drafts
  lineup = in_order(found.all_stops(), request.order)

  // Skipping a stop doesn't bring back an order that was made without it.
  if found.skipped.all(draft => request.order.has(draft.heading.line)) {
    found.drafts = in_order(found.drafts, request.order)
  }

  verdict = judge(found, unread.sent, unread.trailer)
  spec pickups = headings(as_read).count(heading => heading.0 == :pickup)
  prove headings(found.drafts).count(heading => heading.0 == :pickup) == pickups
  prove if verdict is :ready(load) { load.route.count(stop => stop.kind == :pickup) == pickups }
  prove if verdict is :ready(load) {
    every stop in load.route {
      any draft in as_read { draft.stop() == stop }
    }
  }

  Review { ..unread, layout, reading: found, lineup, skip_count: found.skipped.size, verdict }
}

fn judge(found: Reading, sent: Date, trailer: Trailer) -> Verdict {
  claim if result is :ready(load) {
    found.route() == load.route
      and load.trailer == trailer
      and load.route.map(stop => (stop.kind, stop.heading)) == headings(found.drafts)
      and every stop in load.route {
        any draft in found.drafts { draft.stop() == stop }
      }
  }

  claim if result is :ready(load) {
    loads.total_pallets(load.route, :delivery) == loads.total_pallets(load.route, :pickup)
  }

  claim result is not :untaught | :released(_)
  claim if result is :vetoed(:flawed(flaw)) { found.flaw == flaw }
  claim (result == :vetoed(:all_skipped))
    == (found.drafts.is_empty() and not found.skipped.is_empty())

  // It's ready just when nothing vetoes it, and its stops are read and pass the check.
  claim if result is :ready(load) { vetoes.allows(found, load.route, sent) }
  claim if found.route() is some(route) and vetoes.allows(found, route, sent) {
    if loads.check(route, trailer) returns load { result == :ready(load) }
  }

  if found.drafts.is_empty() and not found.skipped.is_empty() { return :vetoed(:all_skipped) }

  // This comes early, since the word may be what makes a value unreadable.
  if vetoes.first_canceled(found.drafts) is some(veto) { return :vetoed(veto) }
  if found.flaw is some(flaw) { return :vetoed(:flawed(flaw)) }

  // With no stops, it's not a total that's amiss.
  given = if found.drafts.is_empty() { found.totals[..0] } else { found.totals[..] }
  if vetoes.first_doubtful(given) is some(veto) { return :vetoed(veto) }
  route = found.route() else return :incomplete
  if vetoes.first_unmet(given, route) is some(veto) { return :vetoed(veto) }
  if vetoes.first_long_past(route, sent) is some(veto) { return :vetoed(veto) }
  checked = loads.check(route, trailer) catch refusal { return :refused(refusal) }
  proof loads.no_driver_is_stranded(checked, 0)
  :ready(checked)
}

// An order that was made for other stops, before a layout changed, is ignored.
fn in_order(drafts: [Draft], order: [Int]) -> List<Draft> {
  claim is_permutation(result, drafts)
  claim is_permutation(headings(result), headings(drafts))
  claim if every draft in drafts { order.has(draft.heading.line) } {
    every at in 1..result.size {
      (order.find(result[at - 1].heading.line) else 0)
        <= (order.find(result[at].heading.line) else 0)
    }
  } else {
    result == drafts
  }

  if not drafts.all(draft => order.has(draft.heading.line)) { return drafts }
  drafts.sorted_by(draft => order.find(draft.heading.line) else 0)
}

pub fn as_draft(stop: Stop) -> Draft {
  claim result.stop() == stop

  Draft {
    kind: stop.kind,
    address: :known(stop.address),
    window: :known(stop.window),
    pallets: :known(stop.pallets),
    grams: :known(stop.grams),
    heading: stop.heading,
    sources: stop.sources,
    origins: stop.origins,
  }
}

// The order in which the windows close, with pickups first if they tie.
pub fn time_order(route: [Stop]) -> List<Int> {
  route.sorted_by(stop => (stop.window.closes, Int(stop.kind))).map(stop => stop.heading.line)
}

// Gives the other stops this order, and leaves each skipped one where it is.
pub fn Review.around_skipped(self, take order: List<Int>) -> List<Int> {
  for at, draft in @lineup {
    if @reading.is_skipped(draft) { order.insert(at, draft.heading.line) }
  }

  order
}

// `seen` is the load that was on the screen. It's refused if another tab has changed it since.
pub fn release(edit saved: Desk, id: Int, seen: Load) -> Bool {
  spec was = old saved
  spec place = was.requests.find_where(request => request.id == id)

  // It's released just when its own email gives that very load, ready.
  claim result
    == (place is some(own)
      and review(was.requests[own], was.layouts, was.trailers).verdict == :ready(seen))

  // That load and its count of skipped stops are saved with that email, and nothing else changes.
  claim identical(saved, Desk { ..was, requests: saved.requests })
  claim saved.requests.size == was.requests.size and every at, request in was.requests {
    saved.requests[at]
      == if result and place == at {
        Request {
          ..request,
          released: seen,
          released_skip_count: review(request, was.layouts, was.trailers).skip_count,
        }
      } else {
        request
      }
  }

  // No load that has gone out is replaced, and none goes out with a stop from an older message.
  claim desk.keeps_released(was.requests, saved.requests)
  claim if result and place is some(own) {
    every stop in seen.route {
      fidelity.is_unquoted(Email(was.requests[own].text), stop.heading, stop.sources)
    }
  }

  // Nor does one go out with a skipped stop, or without any other.
  claim if result and place is some(own) {
    request = was.requests[own]
    review(request, was.layouts, was.trailers).layout is some(layout)
      and is_permutation(
        seen.route.map(stop => (stop.kind, stop.heading)),
        fidelity.kept_headings(reading.scanned(Email(request.text), layout), request.skips),
      )
  }

  at = saved.requests.find_where(request => request.id == id) else return false
  latest = review(saved.requests[at], saved.layouts, saved.trailers)
  if latest.verdict != :ready(seen) { return false }
  saved.requests[at].released = seen
  saved.requests[at].released_skip_count = latest.skip_count
  true
}

pub fn recall(edit saved: Desk, id: Int) {
  spec was = old saved
  claim identical(saved, Desk { ..was, requests: saved.requests })
  claim saved.requests.size == was.requests.size and every at, request in was.requests {
    saved.requests[at]
      == if request.id == id {
        Request { ..request, released: none, released_skip_count: 0 }
      } else {
        request
      }
  }

  for edit request in saved.requests {
    if request.id == id { (request.released, request.released_skip_count) = (none, 0) }
  }
}

// A reply often revises a load that has gone out, and releasing both would send two trucks.
pub fn released_twin(request: Request, all: [Request]) -> Request? {
  own = try thread(request)
  all.first_where(
    other => other.id != request.id and other.released is not none and thread(other) == own
  )
}

fn thread(request: Request) -> (Text, Text)? {
  email = Email(request.text)
  subject = (try email.subject()).lower_ascii()
  words = subject.words().list().filter(word => word is not "re:" | "fw:" | "fwd:")
  ((try email.sender()).company(), words.join(" "))
}

// The first trailer on which a refused load would pass.
pub fn Review.trailer_that_fits(self, trailers: [Trailer]) -> Trailer? {
  if @verdict is not :refused(_) { return none }
  trailers.first_where(trailer => judge(@reading, @sent, trailer) is :ready(_))
}
