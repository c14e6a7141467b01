// The reasons to hold an email, other than a stop's missing value or what's on the truck.
import time { Date }
import ./amounts
import ./drafts { Draft, Total }
import ./emails { Email }
import ./fidelity
import ./flaws { Flaw }
import ./leftovers { says_canceled }
import ./loads
import ./reading { Reading }
import ./stops { Field, Stop }
import ./tokens
import ./totals { Doubt }
import ./windows { TimeWindow }

// Tenders get resent after their pickups, so a window may be this far in the past.
const most_days_past = 30

// `stop` is a position on the route, and `total` is one among the totals.
pub type Veto =
  | flawed(Flaw)
  | all_skipped
  | canceled(stop: Int, line: Int)
  | long_past(stop: Int)
  | doubtful_total(Doubt)
  | unmet_total(total: Int)

pub spec fn allows(found: Reading, route: [Stop], sent: Date) -> Bool {
  fidelity.meets_totals(route, found.totals)
    and found.flaw is none
    and every draft in found.drafts { draft.leftovers.canceled is none }
    and every stop in route {
      time.days_between(stop.window.closes.date, sent) <= most_days_past
    }
}

// It's negative for a window that closes after that day.
pub fn days_past(window: TimeWindow, sent: Date) -> Int {
  time.days_between(window.closes.date, sent)
}

pub fn first_long_past(route: [Stop], sent: Date) -> Veto? {
  :long_past(try route.find_where(stop => days_past(stop.window, sent) > most_days_past))
}

pub fn first_doubtful(given: [Total]) -> Veto? {
  :doubtful_total(try Field.all.filter_map(field => totals.doubt(given, field)).first())
}

// Their pallets, or their weight to the nearest pound.
pub fn picked_up(route: [Stop], field: Field) -> Int {
  if field == :weight {
    amounts.pounds(loads.total_grams(route, :pickup))
  } else {
    loads.total_pallets(route, :pickup)
  }
}

pub fn first_unmet(given: [Total], route: [Stop]) -> Veto? {
  (pallets, pounds) = (picked_up(route, :pallets), picked_up(route, :weight))
  :unmet_total(try given.find_where(total => {
    figure = total.figure() else return true
    if total.field == :weight {
      (figure - pounds).abs() > loads.rounding_pounds
    } else {
      figure != pallets
    }
  }))
}

pub fn first_canceled(drafts: [Draft]) -> Veto? {
  claim (result is none) == every draft in drafts { draft.leftovers.canceled is none }

  for at, draft in drafts {
    if draft.leftovers.canceled is some(line) { return :canceled(at, line) }
  }

  none
}

// The lines that have the word, among the subject and the email's own.
pub fn cancel_mentions(email: Email) -> List<Int> {
  var found = List<Int>()
  for at, own in email.own {
    if says_canceled(tokens.tokenize(if email.is_subject(at) { email.lines[at] } else { own })) {
      found.push(at)
    }
  }

  found
}
