// Chooses the saved layout that an email is read with.
import time { Date }
import ./emails { Email }
import ./layouts { Layout }
import ./reading { Reading }
import ./stops { Field }

pub fn choose_layout(email: Email, saved: [Layout], today: Date) -> Layout? {
  // Another sender's layout is never chosen, since the same labels may hide other habits.
  claim if result is some(layout) and email.sender() is some(sender) {
    layout.company == sender.company()
  }

  claim if result is some(layout) { saved.has(layout) }

  // A sender who has a layout always gets one.
  claim if result is none and email.sender() is some(sender) {
    every layout in saved { layout.company != sender.company() }
  }

  sender = email.sender() else return by_labels_alone(email, saved, today)
  best(email, saved.filter(layout => layout.company == sender.company()), today)
}

fn best(email: Email, choices: [Layout], today: Date) -> Layout? {
  if choices is [only] { return only }
  choices.max_by(layout => merit(layout, reading.read_email(email, layout, today)))
}

// Of two that give as many values, the one that works fewer out is better, and then the newer.
fn merit(layout: Layout, found: Reading) -> (Int, Int, Int) {
  worked_out =
    found.drafts.sum(draft => Field.all.count(field => draft.origins.of_field(field) != :stated))
  (values_read(found), -worked_out, layout.id)
}

fn values_read(found: Reading) -> Int {
  found.drafts.sum(draft => Field.all.count(field => draft.gap(field) is none))
}

// People often copy just the body. A layout then has to read most of it, and no other layout may
// make different stops of it.
fn by_labels_alone(email: Email, saved: [Layout], today: Date) -> Layout? {
  readings = saved.map(layout => reading.read_email(email, layout, today))
  at = try List.filled_by(saved.size, at => at).max_by(at => merit(saved[at], readings[at]))
  found = readings[at]
  reads_most = values_read(found) * 2 > found.drafts.size * Field.all.size
  has_rival = readings.any(
    other => other.route() is some(route) and not route.is_empty() and found.route() != route
  )

  if reads_most and not has_rival { saved[at] } else { none }
}
