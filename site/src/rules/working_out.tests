import ./explaining { cautions, why_held }
import ./loads
import ./reviews { Review }
import ./tenders {
  bare_drop, ready, reviewed, reviewed_once, second_pickup, split_table, split_tender, split_with,
}

fn weighed(weight: Str) -> (Int, Text) { (14, "Pallets: 10\nWeight: {weight} lbs") }

test "a layout that has them at every stop works nothing out" {
  expect why_held(reviewed(split_tender)) == "Stop 2: No “Weight” label."
  expect why_held(reviewed(split_with([weighed("20,000"), (19, "Pallets:")])))
    == "Stop 3: The pallet count is blank."
}

test "one delivery gets what the others leave" {
  found = reviewed_once(split_with([
    weighed("20,000"),
    (19, each("", "Pallets:", "Pallet exchange: no")),
  ]))
  expect ready(found, :pallets) == ["22 pallets", "10 pallets", "12 pallets"]
  expect ready(found, :weight) == ["41,500 lb", "20,000 lb", "21,500 lb"]
  expect cautions(found).is_empty()
}

test "a pickup gets the deliveries' sum" {
  found = reviewed_once(split_with([
    (8, ""),
    (9, ""),
    weighed("900"),
    (19, "Pallets: 12\nWeight: 50 kg"),
  ]))
  expect ready(found, :pallets)[0] == "22 pallets" and ready(found, :weight)[0] == "1,010 lb"
}

test "a sentence's drop gets all that was picked up" {
  found = reviewed_once(bare_drop)
  expect ready(found, :pallets) == ["8 pallets", "8 pallets"]
  expect ready(found, :weight) == ["16,000 lb", "16,000 lb"]
}

test "a result under one pallet or one pound holds its stop" {
  weight = each("41,500", "41,499.4", "41,501")
  expect why_held(reviewed_once(split_with([weighed(weight), (19, "")])))
    == "Stop 3: The weight works out to under one pound."
  expect why_held(reviewed_once(split_with([
    (14, "Pallets: {each(22, 23)}\nWeight: 9 lbs"),
    (19, ""),
  ]))) == "Stop 3: The pallet count works out to under one pallet."
}

test "just one pound is enough, however the weights round to grams" {
  pounds = each(41_490..41_500)
  found = reviewed_once(split_with([(9, "Weight: {pounds + 1} lbs"), weighed("{pounds}")]))
  expect ready(found, :weight).last() == "1 lb"
}

test "a result that's too large for a stop holds it" {
  text = split_with([(8, ""), (14, "Pallets: 9999\nWeight: 9 lbs")])
  expect why_held(reviewed_once(text))
    == "Stop 1: The pallet count works out to more than any truck takes."
}

test "the stops are named if there's no figure, or several lack it" {
  expect why_held(reviewed_once(split_with([(9, "")])))
    == "Stops 1, 2 and 3: No weight, and nothing to work it out from."
  expect why_held(reviewed_once(split_with([(14, ""), (19, "")])))
    == "Stops 2 and 3: No pallet count, and only one can be worked out."
}

test "a slip holds the load, and is named before the values that wait for it" {
  (change, reason) = each(
    ((19, "Skid count: 11"), "Stop 3: Line 19 may have a pallet count that wasn't read."),
    ((19, "Pallets: TBD"), "Stop 3: “TBD” isn't a clear pallet count."),
    ((14, "Pallets: 10\nGross wt: 20,000"), "Stop 2: Line 15 may have a weight that wasn't read."),
    ((19, "Pallets: 12\nWeight: TBD"), "Stop 3: “TBD” isn't a clear weight."),
    ((18, ""), "Stop 3: No “Ready” or “Due” label."),
    ((17, ""), "Stop 3: No “Address” label."),
  )

  expect why_held(reviewed_once(split_with([change]))) == reason
}

test "an older message gives no figure" {
  older = each("> Weight: 41,500 lbs", "Bo wrote:\nWeight: 41,500 lbs", "Bo wrote:\n{split_tender}")
  expect why_held(reviewed_once("{split_with([(9, "")])}\n\n{older}"))
    == "Stops 1, 2 and 3: No weight, and nothing to work it out from."
}

// Each stop's pounds, and whether they're an estimate.
fn weights(found: Review) -> List<(Int, Bool)> {
  route = found.reading.route() else panic("every value is known")
  route.map(stop => (amounts.pounds(stop.grams), stop.is_estimated()))
}

test "several deliveries share what's left by their pallets, and the last gets the rest" {
  (text, on, first, second) = each(
    (split_tender, 41_500, 18_863, 22_637),
    (split_with([(8, "")]), 41_500, 18_863, 22_637),
    (split_with([(19, each("Pallets:", "Pallet exchange: no"))]), 41_500, 18_863, 22_637),
    (split_with([(9, "Weight: 44,000 lbs")]), 44_000, 20_000, 24_000),
    (split_table, 27_778, 11_574, 16_204),
  )

  found = reviewed_once(text)
  expect found.verdict is :ready(_) and cautions(found).is_empty()
  expect weights(found) == [(on, false), (first, true), (second, true)]
}

test "a share under one pound holds its stop" {
  expect why_held(reviewed_once(split_with([(9, "Weight: 2 lbs")])))
    == "Stop 2: The weight works out to under one pound."
  expect weights(reviewed_once(split_with([(9, "Weight: 3 lbs")])))[1..] == [(1, true), (2, true)]
}

test "estimates leave no pound aboard, even of a weight that's halfway between two" {
  found = reviewed_once(split_with([(9, "Weight: {each(41_500..41_540)}.5 lbs")]))
  :ready(load) = found.verdict else panic("it's ready")
  expect loads.aboard_after(load.route).pounds == 0
  expect weights(found) is [on, first, second] and on.0 == first.0 + second.0
}

test "a pickup after an estimate holds the load, and moving it changes no value" {
  found = reviewed_once(second_pickup)
  expect why_held(found)?.starts_with("Stop 3 is a pickup after stop 2, whose weight is only")
    == true
  expect weights(found) == [(41_500, false), (18_333, true), (2500, false), (25_667, true)]

  moved = reviewed_once(second_pickup, order: [4, 15, 10, 21])
  :ready(load) = moved.verdict else panic("it's ready")
  expect loads.aboard_after(load.route[..2]) == loads.Aboard { pallets: 24, pounds: 44_000 }
  expect weights(moved)[2..] == [(18_333, true), (25_667, true)]
  expect weights(reviewed_once(second_pickup, order: [4, 15, 21, 10]))[2..]
    == [(25_667, true), (18_333, true)]
}

test "a sentence with no known heading doesn't leave its freight to the other stops" {
  start = each("Drop off", "Drop five pallets", "Then deliver the rest", "Then on to the shop")
  text = "{bare_drop}\n\n{start} at Bolt, 20 Bay St, Reno NV on Jan 15 8-11am."
  expect why_held(reviewed_once(text))?.starts_with("Line 8 seems to be part of a stop") == true
}

test "a remark with “at” and “on” isn't taken for a stop with no heading" {
  remark = each("Call me at 555-1212 on Jan 12.", "Check in at Gate 4, north side on arrival.")
  expect reviewed_once("{bare_drop}\n\n{remark}").verdict is :ready(_)
}
