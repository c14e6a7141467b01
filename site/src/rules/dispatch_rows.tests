// Plans a load, writes it as each sample shipper would, and follows it to its rows and its sheet.
// What's expected comes from the plan alone.
import ../samples/samples
import ./desk { Desk }
import ./paperwork
import ./reviews { Verdict }
import ./tenders { Shipper }

type Count = Int where 1 <= it <= 14
type Opening = Int where 0 <= it < 24

// Pallets that are picked up at one stop and delivered at another. Stops go in order of their
// turns.
data Lot { pallets: Count, is_heavy: Bool, turns: (u8, u8), is_backward: u8, hour: Opening }
type Lots = List<Lot> where 1 <= it.size <= 4

data Planned { number: Int, is_pickup: Bool, pallets: Int, pounds: Int, hour: Int }

fn planned(lots: [Lot]) -> List<Planned> {
  var plan = List<Planned>()
  for lot in lots {
    (early, late) = (Int(min(lot.turns.0, lot.turns.1)), Int(max(lot.turns.0, lot.turns.1)))
    (on, off) = if lot.is_backward % 8 == 7 { (late, early) } else { (early, late) }
    pounds = lot.pallets * if lot.is_heavy { 3000 } else { 700 }
    pickup = Planned { number: on, is_pickup: true, pallets: lot.pallets, pounds, hour: lot.hour }
    plan += [pickup, Planned { ..pickup, number: off, is_pickup: false }]
  }

  plan.sort_by(stop => stop.number)
  List.filled_by(plan.size, at => Planned { ..plan[at], number: at + 1 })
}

// The sample van takes 26 pallets and 45,000 lb.
fn fits_van(plan: [Planned]) -> Bool {
  plan.all(stop => aboard(plan, stop) is (0..=26, 0..=45_000))
}

fn aboard(plan: [Planned], after: Planned) -> (Int, Int) {
  made = plan[..after.number]
  (made.sum(stop => stop.sign() * stop.pallets), made.sum(stop => stop.sign() * stop.pounds))
}

fn Planned.sign(self) -> Int {
  if @is_pickup { 1 } else { -1 }
}

fn Planned.word(self, pickup: Str, delivery: Str) -> Text {
  if @is_pickup { pickup } else { delivery }
}

fn Planned.address(self) -> Text { "Acme, {@number} Mill Rd, Reno NV 8950{@number}" }

fn Planned.time(self, past: Int) -> Text { "{@hour.zero_pad(2)}:{past}" }

// A stop's labels, each with its value, in the order of `Field.all`.
fn labelled_by(shipper: Shipper, stop: Planned) -> List<(Text, Text)> {
  labels: List<Text> = match shipper {
    :lines => ["Address", stop.word("Ready", "Due"), "Pallets", "Weight"]
    :columns => ["Site", "Slot", "Skids", "Gross (kg)"]
    :sentences => ["at", "on", "pallets", "lbs"]
  }

  date = if shipper == :columns { "{stop.number}/2" } else { "2/{stop.number}" }
  weight = "{stop.pounds}{if shipper == :sentences { "" } else { " lb" }}"
  values: List<Text> = [
    stop.address(),
    "{date} {stop.time(15)}-{stop.time(45)}",
    "{stop.pallets}",
    weight,
  ]
  List.filled_by(4, at => (labels[at], values[at]))
}

// `turn` rotates the lines or the columns. `renamed` is a stop and the field whose label it lacks.
fn labelled_body(
  shipper: Shipper,
  plan: [Planned],
  turn: Int,
  renamed: (Int, Field)? = none,
) -> Text {
  var text = ""
  for at, stop in plan {
    var pairs = labelled_by(shipper, stop)
    if renamed is some((short, field)) and (short == at or shipper == :columns) {
      pairs[Int(field)].0 = "other"
    }

    turned = pairs[turn % 4..] + pairs[..turn % 4]
    if shipper == :columns and at == 0 {
      text += "Type | {turned.map(pair => pair.0).join(" | ")}\n"
    }

    text += match shipper {
      :lines => "{stop.word("PICKUP", "DELIVERY")}\n{turned.map(((label, value)) => "{label}: {value}\n").join("")}\n"
      :columns => "{stop.word("PU", "DEL")} | {turned.map(pair => pair.1).join(" | ")}\n"
      :sentences => {
        [address, window, pallets, weight] = pairs else panic("there are four fields")
        "{stop.word("Pick up", "Drop")} {pallets.1} {pallets.0} ({weight.1} {weight.0}) "
          + "{address.0} {address.1} {window.0} {window.1}.\n"
      }
    }
  }

  text
}

const load_id = 1008

fn desk_with(shipper: Shipper, body: Str) -> Desk {
  var saved = samples.first_desk()
  _ = saved.receive("From: ann@{shipper.domain}\nSubject: Limes\n\n{body}", samples.received)
  saved
}

fn verdict_on(saved: Desk) -> Verdict {
  request = saved.request(load_id) else panic("it was received")
  reviews.review(request, saved.layouts, saved.trailers).verdict
}

fn expected_row(plan: [Planned], stop: Planned, shipper: Shipper) -> Text {
  (pallets, pounds) = aboard(plan, stop)
  day = "2027-02-0{stop.number}"
  "L-1008|{stop.number}|{stop.word("Pickup", "Delivery")}|{stop.address()}|"
    + "{day} {stop.time(15)}|{day} {stop.time(45)}|{stop.pallets}|{stop.pounds}|"
    + "{pallets}|{pounds}|53′ van|ann@{shipper.domain}|Limes"
}

fn on_sheet(pallets: Int, pounds: Int) -> Text {
  "{pallets.with_noun("pallet", "pallets")}, {pounds.with_commas()} lb"
}

fn expected_step(plan: [Planned], stop: Planned) -> Text {
  (pallets, pounds) = aboard(plan, stop)
  weekday = ["Sun", "Mon", "Tue", "Wed", "Thu", "Fri", "Sat"][stop.number % 7]
  left = if pallets == 0 { "empty" } else { "with {on_sheet(pallets, pounds)}" }
  "{stop.number}. {stop.word("Pickup", "Delivery")}: {weekday} Feb {stop.number}, "
    + "{stop.time(15)}–{stop.time(45)}\n{stop.address()}\n"
    + "{stop.word("Load", "Unload")} {on_sheet(stop.pallets, stop.pounds)}. Leave {left}."
}

test "a load that fits comes out as it was planned, whatever its email quotes" (
  lots: Lots,
  older: Lots,
  turn: u8,
) {
  (shipper, plan) = (each(Shipper.all), planned(lots))
  history = labelled_body(shipper, planned(older), 0)
  marked = history.lines().map(line => "> {line}\n").join("")
  var saved =
    desk_with(shipper, "{marked}{labelled_body(shipper, plan, turn)}{marked}Bo wrote:\n{history}")
  if not fits_van(plan) {
    expect verdict_on(saved) is :refused(:after_stop(_, _))
    return
  }

  :ready(load) = verdict_on(saved) else panic("a load that fits is ready")
  expect rows_of(saved.requests).is_empty()
  expect reviews.release(edit saved, load_id, load)

  rows = as_cells(rows_of(saved.requests))[1..]
  expect rows.map(row => row[..13].join("|")) == plan.map(stop => expected_row(plan, stop, shipper))
  for at, stop in plan {
    for (label, value) in labelled_by(shipper, stop) {
      expect rows[at][13].contains("{label}: “{value}")
    }
  }

  expect paperwork.sheet_text("L-1008", load)
    == "Load L-1008, 53′ van\n\n{plan.map(stop => expected_step(plan, stop)).join("\n\n")}"
}

test "a load that lacks any one label is held, though its value is in the usual place" (
  lots: Lots,
  turn: u8,
  pick: u8,
) {
  (shipper, field, plan) = (each(Shipper.all), each(Field.all), planned(lots))
  body = labelled_body(shipper, plan, turn, renamed: (Int(pick) % plan.size, field))
  expect verdict_on(desk_with(shipper, body)) == :incomplete
}
