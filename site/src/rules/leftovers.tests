import ./explaining { cautions, why_held }
import ./reviews { Review }
import ./tenders { feed_run, ready, reviewed }

fn with_freight(words: Str) -> Review {
  reviewed(feed_run.replace("8 pallets (16,000 lbs)", words))
}

// The first stop's pallets and weight, if the load is ready with no warning.
fn freight(found: Review) -> Text? {
  if not cautions(found).is_empty() { return none }
  "{try ready(found, :pallets).first()}, {try ready(found, :weight).first()}"
}

const per_pallet = "Stop 1: The weight may be for each pallet."
const partial_weight = "Stop 1: The number before the weight may be part of it."
const partial_count = "Stop 1: There's another count beside the pallets."

test "a light weight that “@” or “of” joins to its count may be each pallet's" {
  words = each("8 pallets @ 2,000 lbs", "8 pallets of 2,000 lbs", "8 pallets @ 5,000 lbs")
  expect why_held(with_freight(words)) == per_pallet
}

test "a weight is the stop's if it's heavy, a total, in brackets or for one pallet" {
  expect freight(with_freight("8 pallets @ 5,001 lbs")) == "8 pallets, 5,001 lb"
  expect freight(with_freight(each("8 pallets @ 2,000 lbs total", "8 pallets (2,000 lbs)")))
    == "8 pallets, 2,000 lb"
  expect freight(with_freight("1 pallet @ 2,000 lbs")) == "1 pallet, 2,000 lb"
}

test "a sentence's weight or count isn't read from a part of it" {
  expect why_held(with_freight("8 pallets (16, 500 lbs)")) == partial_weight
  expect why_held(with_freight("6 / 8 pallets (16,000 lbs)")) == partial_count
  expect why_held(with_freight("8 pallets + 2 skids (16,000 lbs)")) == partial_count
}

test "a light weight may follow a count, an order's number or a date" {
  expect freight(with_freight(each("8 pallets, 500 lbs", "8 pallets, PO 4471, 500 lbs")))
    == "8 pallets, 500 lb"
  dated = feed_run.replace(" (16,000 lbs)", "").replace(" 7-9am", ", 500 lbs")
  expect freight(reviewed(dated.replace(" 8-11am", ", 500 lbs"))) == "8 pallets, 500 lb"
}
