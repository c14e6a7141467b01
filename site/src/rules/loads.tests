import time { Date }
import ./amounts { Pallets }
import ./stops { Origins, Span }
import ./windows { LocalTime, TimeWindow }

const van = Trailer { id: 1, name: "Van", max_pallets: 26, max_pounds: 45_000 }

fn stop(kind: Kind, pallets: Pallets, weight: Str = "1 lb") -> Stop {
  at = LocalTime { date: Date { year: 2027, month: 3, day: 4 }, minute: 0 }
  grams = amounts.read_weight(weight, none, false) else panic("that's a weight")
  heading = Span { line: 0, start: 0, end: 0 }
  Stop {
    kind,
    address: "Dock",
    window: TimeWindow { opens: at, closes: at },
    pallets,
    grams,
    heading,
    sources: [],
  }
}

test "a trailer may be filled, emptied and filled again" {
  (on, off) = (stop(:pickup, 26, weight: "45,000 lb"), stop(:delivery, 26, weight: "45,000 lb"))
  expect check([on, off, on, off], van).route.size == 4
}

test "totals that agree aren't enough if a delivery comes too early" {
  route = [stop(:pickup, 4), stop(:delivery, 10), stop(:pickup, 6)]
  expect check(route, van) fails :after_stop(1, :short_of_pallets)
}

test "every pallet has to be delivered" {
  expect check([stop(:pickup, 10), stop(:delivery, 8)], van) fails :undelivered(2)
  expect check([], van) fails :no_stops
}

test "one pallet or one pound too many is refused" {
  expect check([stop(:pickup, 20), stop(:pickup, 7)], van) fails :after_stop(1, :too_many_pallets)
  expect check([stop(:pickup, 1, weight: "45,001 lb")], van) fails :after_stop(0, :too_heavy)
}

test "a delivery can't weigh much more than what's aboard" {
  on = stop(:pickup, 2, weight: "1,000 lb")
  expect check([on, stop(:delivery, 2, weight: "1,050 lb")], van).route.size == 2
  expect check([on, stop(:delivery, 2, weight: "1,051 lb")], van) fails :after_stop(
    1,
    :short_of_weight,
  )
}

test "kilograms that balance leave no pound behind" {
  half = stop(:delivery, 1, weight: "1,000 kg")
  route = [stop(:pickup, 2, weight: "2,000 kg"), half, half]
  expect aboard_after(route[..2]) == Aboard { pallets: 1, pounds: 2205 }
  expect aboard_after(route) == Aboard { pallets: 0, pounds: 0 }
}

test "a saved load that breaks the rules isn't read" {
  expect Load.from_stand_in(([stop(:pickup, 3), stop(:delivery, 3)], van)) is not none
  expect Load.from_stand_in(([stop(:pickup, 3), stop(:delivery, 4)], van)) is none
}

test "no pickup may follow an estimated delivery, even in a saved load" {
  guess = Stop { ..stop(:delivery, 1), origins: Origins { weight: :estimated(:sum(:pickup)) } }
  on = stop(:pickup, 1)
  expect check([on, on, guess, guess], van).route.size == 4
  expect check([on, guess, on, guess], van) fails :pickup_after_estimate(2, 1)
  expect Load.from_stand_in(([on, guess, on, guess], van)) is none
}
