// Says in a dispatcher's words why a load is held, and what else is worth a look.
import zone
import ./amounts
import ./drafts { Draft, Gap, Total }
import ./flaws { Flaw }
import ./layouts { Label }
import ./loads { Fault, Load, Refusal, Trailer }
import ./reading { Reading }
import ./reviews { Review }
import ./stops { Field, Kind, Origins, Stop }
import ./vetoes { Veto }

pub fn summary(load: Load) -> Text {
  route = load.route
  (on, off) = (loads.total_pallets(route, :pickup), loads.total_pallets(route, :delivery))
  var heaviest = 0
  for made in 1..=route.size {
    heaviest = max(heaviest, loads.aboard_after(route[..made]).pounds)
  }

  "{route.size} stops. {count_pallets(on)} on, {off.with_commas()} off. {heaviest.with_commas()} lb at its heaviest."
}

pub fn why_held(review: Review) -> Text? {
  match review.verdict {
    :untaught if review.email.own.all(line => line.is_blank()) => why_refused(review, :no_stops)
    :untaught => "No saved layout fits. Highlight one stop, and the page finds the others."
    :vetoed(veto) => why_vetoed(review, veto)
    :incomplete => why_incomplete(review.reading)
    :refused(refusal) => why_refused(review, refusal)
    :ready(_) | :released(_) => none
  }
}

fn why_vetoed(review: Review, veto: Veto) -> Text {
  given = review.reading.totals
  match veto {
    :flawed(flaw) => describe_flaw(flaw)
    :all_skipped => "Every stop is skipped."
    :canceled(at, line) => "Stop {at + 1} is marked canceled on line {line + 1}."
    :long_past(at) => describe_past(review, at) else panic("its window is in the past")
    :doubtful_total(:unclear(at)) => {
      gap = given[at].amount.gap() else panic("it's unclear")
      "The total on line {given[at].line + 1}: {describe_gap(given[at].field, gap)}."
    }
    :doubtful_total(:differing(first, second)) =>
      "The total is {describe_total(given[first])}, but {describe_total(given[second])}."
    :unmet_total(at) => {
      route = review.reading.route() else panic("only a whole route is added up")
      sum = describe_figure(given[at].field, vetoes.picked_up(route, given[at].field))
      "The total is {describe_total(given[at])}, but the pickups come to {sum}."
    }
  }
}

fn describe_flaw(flaw: Flaw) -> Text {
  match flaw {
    :too_many_stops => "This email has more than {flaws.most_stops} stops."
    :too_many_labels(line) => "Line {line + 1} has more than {flaws.most_labels_on_line} labels."
    :second_names(line) => "Line {line + 1} seems to name the columns again. It has a figure or a colon, so the rows under it weren't read."
    :lost_stop(line) =>
      "Line {line + 1} seems to be part of another stop, which would be lost with the skipped one."
  }
}

fn describe_total(total: Total) -> Text {
  "{describe_figure(total.field, total.figure() else panic("it's clear"))} on line {total.line + 1}"
}

fn describe_figure(field: Field, figure: Int) -> Text {
  if field == :weight { "{figure.with_commas()} lb" } else { count_pallets(figure) }
}

// It's none unless the stop's window closed before the email's day.
fn describe_past(review: Review, at: Int) -> Text? {
  :known(window) = review.reading.drafts[at].window else return none
  days = vetoes.days_past(window, review.sent)
  if days <= 0 { return none }
  day = zone.format("%b %-d, %Y", window.closes.date.start_of_day())
  verb = if review.is_dated { "sent" } else { "pasted" }
  "Stop {at + 1} closed on {day}, {days.with_noun("day", "days")} before the email was {verb}."
}

// A slip comes first, since it may be why another stop's value wasn't worked out.
fn why_incomplete(found: Reading) -> Text {
  for at, draft in found.drafts {
    for field in Field.all {
      if draft.lacks(field) { continue }
      if draft.gap(field) is some(gap) { return "Stop {at + 1}: {describe_gap(field, gap)}." }
    }
  }

  span = found.headless() else return why_not_worked_out(found.drafts)
  "Line {span.line + 1} seems to be part of a stop, but nothing says if it's a pickup or a delivery."
}

// Names all the stops that are stuck in the same way.
fn why_not_worked_out(drafts: [Draft]) -> Text {
  for field in Field.all {
    gap = drafts.first_where(draft => draft.lacks(field))?.gap(field) else continue
    numbers = List
      .filled_by(drafts.size, at => at)
      .filter(at => drafts[at].gap(field) == gap)
      .map(at => "{at + 1}")
    noun = if numbers.size == 1 { "Stop" } else { "Stops" }
    return "{noun} {listed(numbers, "and")}: {describe_gap(field, gap)}."
  }

  panic("an incomplete email has a gap or lacks a heading")
}

// It's like "1, 2 and 3".
fn listed(items: [Text], link: Str) -> Text {
  last = items.size - 1
  if last == 0 { items[0] } else { "{items[..last].join(", ")} {link} {items[last]}" }
}

// A field's value in the page's own units, or why it has none.
pub fn describe(draft: Draft, field: Field) -> Text {
  match field {
    :address if draft.address is :known(address) => address
    :window if draft.window is :known(window) => window.show()
    :pallets if draft.pallets is :known(count) => count_pallets(count)
    :weight if draft.grams is :known(grams) =>
      amounts.hedge(draft.origins.weight is :estimated(_)) + amounts.show_weight(grams)
    else => describe_gap(field, draft.gap(field) else panic("a value is known or missing"))
  }
}

fn describe_gap(field: Field, gap: Gap) -> Text {
  match gap {
    :no_label(labels) if labels.is_empty() => "No {field.noun} yet"
    :no_label(labels) => "No {listed(labels.map(label => "“{label}”"), "or")} label"
    :repeated(label) => "“{label}” gives a second {field.noun}"
    :blank => "The {field.noun} is blank"
    :unreadable(text) => "“{text}” isn't a clear {field.noun}"
    :unread_time(line) => "The time on line {line + 1} wasn't read"
    :per_pallet => "The weight may be for each pallet"
    :partial_weight => "The number before the weight may be part of it"
    :second_count => "There's another count beside the pallets"
    :unread_amount(line) => "Line {line + 1} may have a {field.noun} that wasn't read"
    :inside_pickup => "It may be just that pickup's {field.noun}, or the whole load's"
    :lacking(:waiting) => "The {field.noun} can't be worked out yet"
    :lacking(:no_figure) => "No {field.noun}, and nothing to work it out from"
    :lacking(:several) => "No {field.noun}, and only one can be worked out"
    :lacking(:too_little) =>
      "The {field.noun} works out to under one {if field == :weight { "pound" } else { "pallet" }}"
    :lacking(:too_much) => "The {field.noun} works out to more than any truck takes"
  }
}

pub fn describe_labels(labels: [Label]) -> Text {
  labels.map(label => "“{label.text}” {label.place.description}").join(", with ")
}

pub fn count_pallets(count: Int) -> Text { count.with_noun("pallet", "pallets") }

fn why_refused(review: Review, refusal: Refusal) -> Text {
  route = review.reading.route() else panic("only a whole route is checked")
  match refusal {
    :no_stops if review.email.first_quoted() is not none => "This email has no stops of its own. To read a forwarded message, paste it by itself, starting at its From line."
    :no_stops => "No stops were found in this email."
    :after_stop(at, fault) => describe_fault(route, at, fault, review.trailer)
    :pickup_after_estimate(pickup, estimate) => "Stop {pickup + 1} is a pickup after stop {estimate + 1}, whose weight is only an estimate, so the payload can't be checked."
    :undelivered(left) => {
      (on, off) = (loads.total_pallets(route, :pickup), loads.total_pallets(route, :delivery))
      "{count_pallets(left)} would be left aboard: {on.with_commas()} picked up, and only {off.with_commas()} delivered."
    }
  }
}

fn describe_fault(route: [Stop], at: Int, fault: Fault, trailer: Trailer) -> Text {
  (before, after) = (loads.aboard_after(route[..at]), loads.aboard_after(route[..=at]))
  match fault {
    :short_of_pallets => "Stop {at + 1} delivers {count_pallets(route[at].pallets)}, with only {before.pallets} aboard."
    :too_many_pallets => "Stop {at + 1} makes it {count_pallets(after.pallets)}, and the {trailer.name} holds {trailer.max_pallets}."
    :short_of_weight =>
      "Stop {at + 1} delivers {(-after.pounds).with_commas()} lb more than is aboard."
    :too_heavy => "Stop {at + 1} makes it {after.pounds.with_commas()} lb, and the {trailer.name} carries {trailer.max_pounds.with_commas()}."
  }
}

// The first stop that closes before an earlier one opens, after the position of that earlier one.
pub fn time_clash(route: [Stop]) -> (Int, Int)? {
  claim match result {
    some((first, second)) =>
      0 <= first < second < route.size and route[second].window.closes < route[first].window.opens
    none => every second in 0..route.size {
      every first in 0..second {
        not (route[second].window.closes < route[first].window.opens)
      }
    }
  }

  for later, stop in route {
    earlier =
      route[..later].find_where(other => stop.window.closes < other.window.opens) else continue
    return (earlier, later)
  }

  none
}

// These don't hold a load, since each can have an innocent cause.
pub fn cautions(review: Review) -> List<Text> {
  var notes = veto_cautions(review)
  if review.email.sender() is none
      and review.layout is some(layout)
      and layout.company is not none {
    notes.push("There's no From line, so check that this is from {layout.name}.")
  }

  if review.skip_count > 0 and review.reading.drafts.any(draft => draft.origins != Origins {}) {
    notes.push(
      "A stop is skipped, and a value is worked out. Do the email's figures still count that stop?"
    )
  }

  for at, draft in review.reading.drafts {
    for line in draft.leftovers.address_lines {
      is_partly_read =
        draft.sources.any(source => source.field == :address and source.label.line == line)
      what = if is_partly_read { "has more that was" } else { "was" }
      notes.push(
        "Line {line + 1} {what} left out of stop {at + 1}'s address, but may be part of it."
      )
    }

    if draft.address is :known(_)
        and draft.leftovers.code is some(line)
        and not draft.leftovers.address_lines.has(line) {
      notes.push("Line {line + 1} has a postal code that isn't in stop {at + 1}'s address.")
    }

    if draft.window is :known(_) and draft.leftovers.time is some(line) {
      notes.push("Line {line + 1} has a time that isn't in stop {at + 1}'s window.")
    }
  }

  route = review.reading.route()
  if route is some(whole) {
    notes += spacing_cautions(review.reading.drafts) + route_cautions(whole)
  }

  // A stop can be held for a label that's in plain sight, but beyond its end.
  lacking = Field.all.filter(field => {
    review.reading.drafts.any(draft => draft.gap(field) is some(:no_label(_)))
  })

  for run in review.reading.strays {
    hit = run.first_where(one => route is not none or lacking.has(one.label.field)) else continue
    line = (hit.value.first() else hit.at).line
    notes.push("“{hit.label.text}” on line {line + 1} is outside every stop, and wasn't used.")
  }

  notes
}

// What's like a veto, but isn't the one that holds the load.
fn veto_cautions(review: Review) -> List<Text> {
  var notes = List<Text>()
  if review.verdict is :released(_) { return notes }
  for line in vetoes.cancel_mentions(review.email) {
    if review.reading.skipped_lines.has(line) { continue }
    if review.verdict is :vetoed(:canceled(_, named)) and named == line { continue }
    notes.push("Line {line + 1} says “canceled”. Does this load still stand?")
  }

  for at in 0..review.reading.drafts.size {
    if review.verdict == :vetoed(:long_past(at)) { continue }
    notes.push(describe_past(review, at) else continue)
  }

  notes
}

// A bare label in a signature or a total can only be told from a stop's own by the other stops.
fn spacing_cautions(drafts: [Draft]) -> List<Text> {
  var notes = List<Text>()
  if drafts.all(draft => not draft.leftovers.set_apart.is_empty()) { return notes }
  for at, draft in drafts {
    field = draft.leftovers.set_apart.first() else continue
    notes.push(
      "Stop {at + 1}'s {field.noun} is under a blank line, so it may not be that stop's own."
    )
  }

  notes
}

fn route_cautions(route: [Stop]) -> List<Text> {
  var notes = List<Text>()
  if time_clash(route) is some((earlier, later)) {
    notes.push("Stop {later + 1} closes before stop {earlier + 1} opens.")
  }

  // An older message that wasn't recognized has most of the same stops, and balances by itself.
  if first_repeat(route) is some((earlier, later)) {
    notes.push(
      "Stops {earlier + 1} and {later + 1} are both a {route[later].kind.name} at one address. Is one from an older message?"
    )
  }

  left = loads.aboard_after(route)
  if left.pallets == 0 and left.pounds > loads.rounding_pounds {
    notes.push("The deliveries weigh {left.pounds.with_commas()} lb less than the pickups.")
  }

  notes
}

fn first_repeat(route: [Stop]) -> (Int, Int)? {
  var seen = Map<(Kind, Text), Int>()
  for at, stop in route {
    first = seen.get_or_insert((stop.kind, stop.address.lower_ascii()), at)
    if first != at { return (first, at) }
  }

  none
}
