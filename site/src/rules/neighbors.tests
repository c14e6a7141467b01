import ./explaining { why_held }
import ./tenders { feed_run, feed_with, first_freight, per_pallet, reviewed }

const partial_weight = "Stop 1: The number before the weight may be part of it."
const partial_count = "Stop 1: There's another count beside the pallets."

test "a light weight that “@” or “of” joins to its count may be each pallet's" {
  words = each("8 pallets @ 2,000 lbs", "8 pallets of 2,000 lbs", "8 pallets @ 5,000 lbs")
  expect why_held(feed_with(words)) == per_pallet
}

test "a weight is the stop's if it's heavy, a total, in brackets or for one pallet" {
  expect first_freight(feed_with("8 pallets @ 5,001 lbs")) == "8 pallets, 5,001 lb"
  expect first_freight(feed_with(each("8 pallets @ 2,000 lbs total", "8 pallets (2,000 lbs)")))
    == "8 pallets, 2,000 lb"
  expect first_freight(feed_with("1 pallet @ 2,000 lbs")) == "1 pallet, 2,000 lb"
}

test "a sentence's weight or count isn't read from a part of it" {
  expect why_held(feed_with("8 pallets (16, 500 lbs)")) == partial_weight
  expect why_held(feed_with("6 / 8 pallets (16,000 lbs)")) == partial_count
  expect why_held(feed_with("8 pallets + 2 skids (16,000 lbs)")) == partial_count
}

test "a light weight may follow a count, an order's number or a date" {
  expect first_freight(feed_with(each("8 pallets, 500 lbs", "8 pallets, PO 4471, 500 lbs")))
    == "8 pallets, 500 lb"
  dated = feed_run.replace(" (16,000 lbs)", "").replace(" 7-9am", ", 500 lbs")
  expect first_freight(reviewed(dated.replace(" 8-11am", ", 500 lbs"))) == "8 pallets, 500 lb"
}

// A mail program may wrap a line at any space.
fn wrapped(words: Str) -> List<Text> {
  parts = words.words().list()
  var ways: List<Text> = [words]
  for at in 1..parts.size {
    ways.push("{parts[..at].join(" ")}\n{parts[at..].join(" ")}")
  }

  ways
}

type Count = Int where 1 <= it <= 26
type Pounds = Int where 1 <= it <= 9000

test "a count and a weight that are joined are held just when it may be each pallet's" (
  count: Count,
  pounds: Pounds,
  is_total: Bool,
) {
  link = each(" @ ", "@", " of ", " OF ", ". @ ", " (@ ", " @ ~", " @\n", "\nof ")
  total = if is_total { each(" total", ". TOTAL", " (total)", " in total") } else { "" }
  weight = each(Int(pounds), 5000, 5001)
  found = feed_with("{count} pallets{link}{weight.with_commas()} lbs{total}")
  if count >= 2 and weight <= 5000 and not is_total {
    expect why_held(found) == per_pallet
  } else {
    expect first_freight(found)
      == "{count.with_noun("pallet", "pallets")}, {weight.with_commas()} lb"
  }
}

test "a “total” that has a figure of its own doesn't make a weight the stop's" {
  total = each(", total 16,000", " (total: 16,000)", " total = 16,000")
  expect why_held(feed_with("8 pallets @ 2,000 lbs{total}")) == per_pallet
}

test "more than “@” or “of” between a count and a weight leaves it the stop's" {
  link = each("of feed,", "weighing", "with a weight of", "|")
  expect first_freight(feed_with("8 pallets {link} 2,000 lbs")) == "8 pallets, 2,000 lb"
}

test "no load is ready with a part of its count or weight, wherever its line wraps" {
  words = each(
    "8 pallets (16, 500 lbs)",
    "8 pallets, 1, 500 lbs",
    "8 pallets weighing 16 , 500.5 lbs",
    "16, 500 lbs, 8 pallets",
    "8 pallets (16,000 / 18,000 lbs)",
    "6 / 8 pallets (16,000 lbs)",
    "12/ 8 pallets (16,000 lbs)",
    "8 pallets + 2 skids (16,000 lbs)",
    "8 pallets & 1 skid (16,000 lbs)",
    "8 pallets, plus 2 plts (16,000 lbs)",
    "8 pallets (+2 skids), 16,000 lbs",
    "8 pallets (16,000 lbs) and 2 skids",
    "2 skids + 8 pallets (16,000 lbs)",
    "6 skids / 8 pallets (16,000 lbs)",
    "8 pallets or 10 skids (16,000 lbs)",
  )

  expect why_held(feed_with(each(wrapped(words))))?.starts_with("Stop 1: ") == true
}

test "a weight's thousands aren't taken for the end of an address" {
  text = feed_run.replace(" (16,000 lbs)", "").replace(" on Jan", ", 16, 500 lbs on Jan")
  expect why_held(reviewed(text)) == partial_weight
}

test "a number that's plainly something else's may stand before a count or a weight" {
  words = each(
    "8 pallets, dock 16, 500 lbs",
    "8 pallets, PO #471, 500 lbs",
    "8 pallets / 500 lbs",
    "500 lbs / 8 pallets",
    "8 pallets (500 lbs), stack 2 skids high,",
    "8 pallets + 2 straps (500 lbs)",
    "door 4 / 8 pallets (500 lbs)",
  )

  expect first_freight(feed_with(", {words}")) == "8 pallets, 500 lb"
  last =
    feed_run.replace(" 8 pallets (16,000 lbs)", ":").replace(" 7-9am.", " / 8 pallets, 500 lbs")
  expect first_freight(reviewed(last.replace(" 8-11am.", " 8-11, 500 lbs, 8 pallets")))
    == "8 pallets, 500 lb"
}

test "a weight isn't read from its last three digits" {
  expect why_held(reviewed(feed_run)) is none
  expect why_held(reviewed(feed_run.replace("16,000", "46'500")))
    == "Stop 1: “46'500 lbs” isn't a clear weight."
}
