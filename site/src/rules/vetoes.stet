// What holds an email even if each of its values can be read.
import time { Date }
import ./amounts
import ./drafts { Draft, Total }
import ./emails { Email }
import ./fidelity
import ./leftovers { says_canceled }
import ./loads
import ./reading { Reading }
import ./stops { Field, Stop }
import ./tokens
import ./totals { Doubt }
import ./windows { TimeWindow }

// Tenders get resent after their pickups, so a window may be this far in the past.
const most_days_past = 30

pub const most_stops = 200
pub const most_labels_on_line = 100

pub type Excess = stops | labels(line: Int)

// `stop` is a position on the route, and `total` is one among the totals.
pub type Veto =
  | oversized(Excess)
  | all_skipped
  | renamed_columns(line: Int)
  | lost_stop(line: Int)
  | canceled(stop: Int, line: Int)
  | long_past(stop: Int)
  | doubtful_total(Doubt)
  | unmet_total(total: Int)

pub spec fn allows(found: Reading, route: [Stop], sent: Date) -> Bool {
  fidelity.meets_totals(route, found.totals)
    and found.renaming is none
    and found.lost_stop is none
    and every draft in found.drafts { draft.leftovers.canceled is none }
    and every stop in route {
      time.days_between(stop.window.closes.date, sent) <= most_days_past
    }
}

pub fn excess_in(found: Reading) -> Excess? {
  if found.drafts.size + found.skipped.size > most_stops { return :stops }
  :labels(try found.label_counts.find_where(count => count > most_labels_on_line))
}

// It's negative for a window that closes after that day.
pub fn days_past(window: TimeWindow, sent: Date) -> Int {
  time.days_between(window.closes.date, sent)
}

pub fn first_long_past(route: [Stop], sent: Date) -> Veto? {
  :long_past(try route.find_where(stop => days_past(stop.window, sent) > most_days_past))
}

pub fn first_doubtful(given: [Total]) -> Veto? {
  :doubtful_total(try Field.all.filter_map(field => totals.doubt(given, field)).first())
}

// Their pallets, or their weight to the nearest pound.
pub fn picked_up(route: [Stop], field: Field) -> Int {
  if field == :weight {
    amounts.pounds(loads.total_grams(route, :pickup))
  } else {
    loads.total_pallets(route, :pickup)
  }
}

pub fn first_unmet(given: [Total], route: [Stop]) -> Veto? {
  (pallets, pounds) = (picked_up(route, :pallets), picked_up(route, :weight))
  :unmet_total(try given.find_where(total => {
    figure = total.figure() else return true
    if total.field == :weight {
      (figure - pounds).abs() > loads.rounding_pounds
    } else {
      figure != pallets
    }
  }))
}

pub fn first_canceled(drafts: [Draft]) -> Veto? {
  claim (result is none) == every draft in drafts { draft.leftovers.canceled is none }

  for at, draft in drafts {
    if draft.leftovers.canceled is some(line) { return :canceled(at, line) }
  }

  none
}

// The lines that have the word, among the subject and the email's own.
pub fn cancel_mentions(email: Email) -> List<Int> {
  var found = List<Int>()
  for at, own in email.own {
    if says_canceled(tokens.tokenize(if email.is_subject(at) { email.lines[at] } else { own })) {
      found.push(at)
    }
  }

  found
}
