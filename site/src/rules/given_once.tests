// Plans a load, leaves some of its figures out, and writes it as each sample shipper would. What's
// expected comes from a plain model of the rules in README.md, in whole pounds.
import ./amounts
import ./loads
import ./reviews { Verdict }
import ./tenders { Shipper, reviewed_once }

type Count = Int where 1 <= it <= 6
type Pounds = Int where 1 <= it <= 12_000

// Freight that's picked up at one of two docks, and has a delivery of its own.
data Lot { pallets: Count, pounds: Pounds, is_second_dock: Bool }
type Lots = List<Lot> where 1 <= it.size <= 4

table Stated | is_given: Bool | more_pallets: Int | more_pounds: Int {
  absent     | false          | 0                 | 0
  exact      | true           | 0                 | 0
  near       | true           | 0                 | 50
  over       | true           | 1                 | 51
  under      | true           | -1                | -51
}

data Planned { is_pickup: Bool, pallets: Int?, pounds: Int?, is_estimate: Bool = false }

// Each of these stops has a byte that says where it goes.
type CalledOff = List<(u8, Planned)> where 1 <= it.size <= 3

// Each stop's byte says which of its figures are left out.
fn planned(lots: [Lot], omissions: [u8], is_second_dock_late: Bool) -> List<Planned> {
  var plan = List<Planned>()
  for is_second in [false, true] {
    own = lots.filter(lot => lot.is_second_dock == is_second)
    if own.is_empty() { continue }
    (pallets, pounds) = (own.sum(lot => Int(lot.pallets)), own.sum(lot => Int(lot.pounds)))
    plan.insert(if is_second_dock_late { plan.size } else { 0 }, Planned {
      is_pickup: true,
      pallets,
      pounds,
    })

    plan += own.map(lot => Planned {
      is_pickup: false,
      pallets: Int(lot.pallets),
      pounds: Int(lot.pounds),
    })
  }

  for at, byte in omissions[..plan.size] {
    if byte % 5 == 1 { plan[at].pallets = none }
    if byte % 3 == 1 or (byte % 3 == 2 and not plan[at].is_pickup) { plan[at].pounds = none }
  }

  plan
}

fn whole(values: [Int?]) -> Int? {
  if values.any(value => value is none) { none } else { values.sum(value => value else 0) }
}

fn side(plan: [Planned], is_pickup: Bool) -> List<Planned> {
  plan.filter(stop => stop.is_pickup == is_pickup)
}

fn with_pallets(plan: [Planned], total: Int?) -> List<Planned>? {
  (on, off) =
    (side(plan, true).map(stop => stop.pallets), side(plan, false).map(stop => stop.pallets))
  figure = try (whole(on) else total else whole(off))
  var done = List<Planned>()
  for stop in plan {
    kin = if stop.is_pickup { on } else { off }
    if kin.count(value => value is none) > 1 { return none }
    done.push(Planned {
      ..stop,
      pallets: stop.pallets else (figure - kin.sum(value => value else 0)),
    })
  }

  done
}

fn with_pounds(plan: [Planned], total: Int?) -> List<Planned>? {
  (on, off) =
    (side(plan, true).map(stop => stop.pounds), side(plan, false).map(stop => stop.pounds))
  figure = try (whole(on) else total else whole(off))
  if on.count(value => value is none) > 1 { return none }
  sharing = side(plan, false).filter(stop => stop.pounds is none)
  var done = List<Planned>(), shared = List<Int>()
  for stop in plan {
    left = figure - (if stop.is_pickup { on } else { off }).sum(value => value else 0)
    if stop.pounds is not none or stop.is_pickup {
      done.push(Planned { ..stop, pounds: stop.pounds else left })
      continue
    }

    share = if shared.size == sharing.size - 1 {
      left - shared.sum()
    } else {
      left * (try stop.pallets) / (try whole(sharing.map(one => one.pallets)))
    }

    shared.push(share)
    done.push(Planned { ..stop, pounds: share, is_estimate: sharing.size > 1 })
  }

  done
}

// The stops, unless the load is held.
fn model(plan: [Planned], total_pallets: Int?, total_pounds: Int?) -> List<Planned>? {
  if (total_pallets else 1) < 1 or (total_pounds else 1) < 1 { return none }
  counted = try with_pallets(plan, total_pallets)
  if counted.any(stop => (stop.pallets else 0) < 1) { return none }
  route = try with_pounds(counted, total_pounds)
  if route.any(stop => (stop.pounds else 0) < 1) { return none }

  on = side(route, true)
  if total_pallets is some(total) and whole(on.map(stop => stop.pallets)) != total { return none }
  if total_pounds is some(total) and (on.sum(stop => stop.pounds else 0) - total).abs() > 50 {
    return none
  }

  var pallets = 0, pounds = 0, has_guessed = false
  for stop in route {
    sign = if stop.is_pickup { 1 } else { -1 }
    pallets += sign * try stop.pallets
    pounds += sign * try stop.pounds
    if pallets is not 0..=26 or pounds is not -50..=45_000 or (has_guessed and stop.is_pickup) {
      return none
    }

    has_guessed = has_guessed or stop.is_estimate
  }

  if pallets == 0 { route } else { none }
}

fn written(value: Int?, before: Str, after: Str) -> Text {
  value.map(it => "{before}{it}{after}") else ""
}

fn figures_by(shipper: Shipper, pallets: Int?, pounds: Int?, lead: Str = "") -> Text {
  match shipper {
    :lines =>
      written(pallets, "{lead}Pallets: ", "\n") + written(pounds, "{lead}Weight: ", " lbs\n")
    :columns => "{written(pallets, "", "")} | {written(pounds, "", " lb")}\n"
    :sentences => written(pallets, "", " pallets ") + written(pounds, "", " lbs ")
  }
}

fn body_by(shipper: Shipper, plan: [Planned], pallets: Int?, pounds: Int?) -> Text {
  var text = if shipper == :columns { "Type | Site | Slot | Skids | Gross (kg)\n" } else { "" }
  for at, stop in plan {
    (address, freight) = ("Acme, {at + 1} Mill Rd", figures_by(shipper, stop.pallets, stop.pounds))
    text += match shipper {
      :lines => "{if stop.is_pickup { "PICKUP" } else { "DELIVERY" }}\nAddress: {address}\nDue: 2/2\n{freight}\n"
      :columns => "{if stop.is_pickup { "PU" } else { "DEL" }} | {address} | 2/2 | {freight}"
      :sentences =>
        "{if stop.is_pickup { "Pick up" } else { "Drop" }} {freight}at {address} on 2/2.\n"
    }
  }

  totals = figures_by(shipper, pallets, pounds, lead: "Total ")
  match shipper {
    :lines => text + totals
    :columns => "{text}Total | | | {totals}"
    :sentences => "{text}Total: {totals}"
  }
}

test "a load with figures left out comes out as the model says, whatever its email quotes" (
  lots: Lots,
  omissions: [u8; 6],
  is_second_dock_late: Bool,
  counted: Stated,
  weighed: Stated,
) {
  (shipper, plan) = (each(Shipper.all), planned(lots, omissions, is_second_dock_late))
  pallets = if counted.is_given {
    some(lots.sum(lot => Int(lot.pallets)) + counted.more_pallets)
  } else {
    none
  }

  pounds = if weighed.is_given {
    some(lots.sum(lot => Int(lot.pounds)) + weighed.more_pounds)
  } else {
    none
  }

  history = body_by(shipper, planned(lots, [0; 6], false), 7, 700)
  marked = history.lines().map(line => "> {line}\n").join("")
  body = "{marked}{body_by(shipper, plan, pallets, pounds)}\nBo wrote:\n{history}"
  expect_model(reviewed_once("From: ann@{shipper.domain}\n\n{body}").verdict, plan, pallets, pounds)
}

test "a load with skipped stops among its own comes out as the model says" (
  lots: Lots,
  omissions: [u8; 6],
  is_second_dock_late: Bool,
  has_totals: Bool,
  called_off: CalledOff,
) {
  (shipper, plan) = (each(Shipper.all), planned(lots, omissions, is_second_dock_late))
  pallets = if has_totals { some(lots.sum(lot => Int(lot.pallets))) } else { none }
  pounds = if has_totals { some(lots.sum(lot => Int(lot.pounds))) } else { none }

  // None is put last, since a total straight under a skipped pickup goes with it.
  var all = plan.map(stop => (stop, false))
  for (place, stop) in called_off { all.insert(Int(place) % all.size, (stop, true)) }
  text = "From: ann@{shipper.domain}\n\n{body_by(shipper, all.map(one => one.0), pallets, pounds)}"
  var skips = List<Int>()
  for at, draft in reviewed_once(text).reading.drafts {
    if all[at].1 { skips.push(draft.heading.line) }
  }

  expect skips.size == called_off.size
  expect_model(reviewed_once(text, skips: skips).verdict, plan, pallets, pounds)
}

fn expect_model(verdict: Verdict, plan: [Planned], pallets: Int?, pounds: Int?) {
  route = model(plan, pallets, pounds) else {
    expect verdict is :vetoed(_) | :incomplete | :refused(_)
    return
  }

  :ready(load) = verdict else panic("it's ready")
  expect route == load.route.map(stop => Planned {
    is_pickup: stop.kind == :pickup,
    pallets: Int(stop.pallets),
    pounds: amounts.pounds(stop.grams),
    is_estimate: stop.is_estimated(),
  })

  for at, stop in load.route {
    expect (stop.origins.pallets == :stated) == (plan[at].pallets is not none)
    expect (stop.origins.weight == :stated) == (plan[at].pounds is not none)
  }

  if route.any(stop => stop.is_estimate) { expect loads.aboard_after(load.route).pounds == 0 }
}
