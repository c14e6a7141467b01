// Works out the counts and weights that stops lack, from those that the email gives.
import ./amounts { Grams, Pallets }
import ./drafts { Draft, Snag, Total, Value }
import ./fidelity
import ./stops { Basis, Field, Kind, Origin, Origins }
import ./totals

// An amount is a number of pallets or of grams.
type Answer = found(amount: Int, Origin) | stuck(Snag)

data Figure { amount: Int, basis: Basis }

spec fn is_among(origin: Origin, given: [Total]) -> Bool {
  origin.basis() is some(basis)
    and if basis is :total(sources) {
      any total in given { total.sources == sources }
    }
}

// A value stays as it was read, unless the stop has no text for it.
pub spec fn only_fills(was: Draft, now: Draft, given: [Total]) -> Bool {
  now == Draft { ..was, pallets: now.pallets, grams: now.grams, origins: now.origins }
    and if now.origins.pallets == :stated {
      now.pallets == was.pallets
        or (now.pallets is :missing(_) and not fidelity.is_sourced(was.sources, :pallets))
    } else {
      not fidelity.is_sourced(was.sources, :pallets) and is_among(now.origins.pallets, given)
    }
    and if now.origins.weight == :stated {
      now.grams == was.grams
        or (now.grams is :missing(_) and not fidelity.is_sourced(was.sources, :weight))
    } else {
      not fidelity.is_sourced(was.sources, :weight) and is_among(now.origins.weight, given)
    }
}

// The drafts are in the email's order.
pub fn fill(drafts: [Draft], given: [Total]) -> List<Draft> {
  proved require every draft in drafts {
    draft.origins == Origins {} and every field: Field {
      not (field.is_amount() and draft.lacks(field) and fidelity.is_sourced(draft.sources, field))
    }
  }

  claim result.size == drafts.size
    and every at, draft in result { only_fills(drafts[at], draft, given) }

  counts = answers(drafts, given, :pallets)
  counted = List.filled_by(drafts.size, at => with_count(drafts[at], counts[at]))
  weights = answers(counted, given, :weight)
  List.filled_by(drafts.size, at => with_weight(counted[at], weights[at]))
}

fn with_count(take draft: Draft, answer: Answer?) -> Draft {
  match answer {
    none => {}
    some(:stuck(snag)) => draft.pallets = :missing(:lacking(snag))
    some(:found(amount, origin)) => {
      draft.pallets = in_range(Pallets.of(amount))
      if draft.pallets is :known(_) { draft.origins.pallets = origin }
    }
  }

  draft
}

fn with_weight(take draft: Draft, answer: Answer?) -> Draft {
  match answer {
    none => {}
    some(:stuck(snag)) => draft.grams = :missing(:lacking(snag))
    some(:found(amount, origin)) => {
      draft.grams = in_range(Grams.of(amount))
      if draft.grams is :known(_) { draft.origins.weight = origin }
    }
  }

  draft
}

fn in_range<T: Owned>(take value: T?) -> Value<T> {
  :known(value else return :missing(:lacking(:too_much)))
}

// There's an answer for each draft that lacks the field.
fn answers(drafts: [Draft], given: [Total], field: Field) -> List<Answer?> {
  claim result.size == drafts.size and every at, answer in result {
    (answer is none or drafts[at].lacks(field))
      and if answer is some(:found(_, origin)) { is_among(origin, given) }
  }

  is_unclear = drafts.any(draft => draft.amount(field) is none and not draft.lacks(field))
    or totals.doubt(given, field) is not none
  figure =
    sum_of(drafts, field, :pickup) else total_of(given, field) else sum_of(drafts, field, :delivery)
  var found = List.filled<Answer?>(drafts.size, none)
  for kind in Kind.all {
    places = List
      .filled_by(drafts.size, at => at)
      .filter(at => drafts[at].kind == kind and drafts[at].lacks(field))
    each_gets = if is_unclear {
      List.filled(places.size, Answer.stuck(:waiting))
    } else {
      divide(drafts, field, kind, figure)
    }

    for index, at in places { found[at] = each_gets[index] }
  }

  found
}

// It's none unless there are such stops, and each has a value.
fn sum_of(drafts: [Draft], field: Field, kind: Kind) -> Figure? {
  stops = drafts.filter(draft => draft.kind == kind)
  if stops.is_empty() or stops.any(draft => draft.amount(field) is none) { return none }
  Figure { amount: stated(drafts, field, kind), basis: :sum(kind) }
}

fn total_of(given: [Total], field: Field) -> Figure? {
  total = try given.first_where(one => one.field == field)
  :known(amount) = total.amount else return none
  Figure { amount, basis: :total(total.sources) }
}

// What the stops of one kind that have a value come to.
fn stated(drafts: [Draft], field: Field, kind: Kind) -> Int {
  drafts.sum(draft => if draft.kind == kind and draft.amount(field) is some(amount) {
    amount
  } else {
    0
  })
}

// An answer for each stop of this kind that lacks the field.
fn divide(drafts: [Draft], field: Field, kind: Kind, figure: Figure?) -> List<Answer> {
  claim every answer in result {
    if answer is :found(_, origin) { figure is some(whole) and origin.basis() == whole.basis }
  }

  lacking = drafts.filter(draft => draft.kind == kind and draft.lacks(field))
  whole = figure else return all_stuck(lacking, :no_figure)
  left = whole.amount - stated(drafts, field, kind)
  if lacking.size == 1 {
    // A pound is nearly 454 grams, but each stop's weight may have been rounded by half a gram.
    least = if field == :weight { max(454 - (drafts.size + 1) / 2, 1) } else { 1 }
    return [if left < least { :stuck(:too_little) } else { :found(left, :worked_out(whole.basis)) }]
  }

  if (field, kind) != (:weight, :delivery) or lacking.is_empty() {
    return all_stuck(lacking, :several)
  }

  var counts = List<Pallets>()
  for draft in lacking {
    :known(count) = draft.pallets else return all_stuck(lacking, :waiting)
    counts.push(count)
  }

  estimates(left, counts).map(grams => if amounts.pounds(grams) < 1 {
    Answer.stuck(:too_little)
  } else {
    :found(grams, :estimated(whole.basis))
  })
}

fn all_stuck(lacking: [Draft], snag: Snag) -> List<Answer> {
  List.filled(lacking.size, Answer.stuck(snag))
}

// The grams of each share. The last takes up what rounding left, as far as that doesn't change its
// pounds, so that the truck doesn't end with a pound aboard.
fn estimates(grams: Int, counts: [Pallets]) -> List<Int> {
  var found = shares(amounts.pounds(grams), counts).map(amounts.grams_in)
  last = found.size - 1
  found[last] += (grams - found.sum()).clamp(-226, 226)
  found
}

// Each is in proportion to its pallets and rounded down, but the last gets the rest.
fn shares(pounds: Int, counts: [Pallets]) -> List<Int> {
  require counts.size > 0
  claim result.size == counts.size and result.sum() == pounds
  claim every at in 0..counts.size - 1 {
    pounds < 0
      or 0
        <= pounds * counts[at] - result[at] * counts.sum(count => Int(count))
        < counts.sum(count => Int(count))
  }

  pallets = counts.sum(count => Int(count))
  rounded = counts[..counts.size - 1].map(count => pounds * count / pallets)
  rounded + [pounds - rounded.sum()]
}
