import ./explaining { cautions, why_held }
import ./reviews { Review }
import ./tenders { feed_run, ready, reviewed, reviewed_once, tender, tender_stops }

fn with_freight(words: Str) -> Review {
  reviewed(feed_run.replace("8 pallets (16,000 lbs)", words))
}

// The first stop's pallets and weight, if the load is ready with no warning.
fn first_freight(found: Review) -> Text? {
  if not cautions(found).is_empty() { return none }
  "{try ready(found, :pallets).first()}, {try ready(found, :weight).first()}"
}

const per_pallet = "Stop 1: The weight may be for each pallet."
const partial_weight = "Stop 1: The number before the weight may be part of it."
const partial_count = "Stop 1: There's another count beside the pallets."

test "a light weight that “@” or “of” joins to its count may be each pallet's" {
  words = each("8 pallets @ 2,000 lbs", "8 pallets of 2,000 lbs", "8 pallets @ 5,000 lbs")
  expect why_held(with_freight(words)) == per_pallet
}

test "a weight is the stop's if it's heavy, a total, in brackets or for one pallet" {
  expect first_freight(with_freight("8 pallets @ 5,001 lbs")) == "8 pallets, 5,001 lb"
  expect first_freight(with_freight(each("8 pallets @ 2,000 lbs total", "8 pallets (2,000 lbs)")))
    == "8 pallets, 2,000 lb"
  expect first_freight(with_freight("1 pallet @ 2,000 lbs")) == "1 pallet, 2,000 lb"
}

test "a sentence's weight or count isn't read from a part of it" {
  expect why_held(with_freight("8 pallets (16, 500 lbs)")) == partial_weight
  expect why_held(with_freight("6 / 8 pallets (16,000 lbs)")) == partial_count
  expect why_held(with_freight("8 pallets + 2 skids (16,000 lbs)")) == partial_count
}

test "a light weight may follow a count, an order's number or a date" {
  expect first_freight(with_freight(each("8 pallets, 500 lbs", "8 pallets, PO 4471, 500 lbs")))
    == "8 pallets, 500 lb"
  dated = feed_run.replace(" (16,000 lbs)", "").replace(" 7-9am", ", 500 lbs")
  expect first_freight(reviewed(dated.replace(" 8-11am", ", 500 lbs"))) == "8 pallets, 500 lb"
}

// A mail program may wrap a line at any space.
fn wrapped(words: Str) -> List<Text> {
  parts = words.words().list()
  var ways: List<Text> = [words]
  for at in 1..parts.size {
    ways.push("{parts[..at].join(" ")}\n{parts[at..].join(" ")}")
  }

  ways
}

type Count = Int where 1 <= it <= 26
type Pounds = Int where 1 <= it <= 9000

test "a count and a weight that are joined are held just when it may be each pallet's" (
  count: Count,
  pounds: Pounds,
  is_total: Bool,
) {
  link = each(" @ ", "@", " of ", " OF ", ". @ ", " (@ ", " @ ~", " @\n", "\nof ")
  total = if is_total { each(" total", ". TOTAL", " (total)", " in total") } else { "" }
  weight = each(Int(pounds), 5000, 5001)
  found = with_freight("{count} pallets{link}{weight.with_commas()} lbs{total}")
  if count >= 2 and weight <= 5000 and not is_total {
    expect why_held(found) == per_pallet
  } else {
    expect first_freight(found)
      == "{count.with_noun("pallet", "pallets")}, {weight.with_commas()} lb"
  }
}

test "a “total” that has a figure of its own doesn't make a weight the stop's" {
  total = each(", total 16,000", " (total: 16,000)", " total = 16,000")
  expect why_held(with_freight("8 pallets @ 2,000 lbs{total}")) == per_pallet
}

test "more than “@” or “of” between a count and a weight leaves it the stop's" {
  link = each("of feed,", "weighing", "with a weight of", "|")
  expect first_freight(with_freight("8 pallets {link} 2,000 lbs")) == "8 pallets, 2,000 lb"
}

test "no load is ready with a part of its count or weight, wherever its line wraps" {
  words = each(
    "8 pallets (16, 500 lbs)",
    "8 pallets, 1, 500 lbs",
    "8 pallets weighing 16 , 500.5 lbs",
    "16, 500 lbs, 8 pallets",
    "8 pallets (16,000 / 18,000 lbs)",
    "6 / 8 pallets (16,000 lbs)",
    "12/ 8 pallets (16,000 lbs)",
    "8 pallets + 2 skids (16,000 lbs)",
    "8 pallets & 1 skid (16,000 lbs)",
    "8 pallets, plus 2 plts (16,000 lbs)",
    "8 pallets (+2 skids), 16,000 lbs",
    "8 pallets (16,000 lbs) and 2 skids",
    "2 skids + 8 pallets (16,000 lbs)",
    "6 skids / 8 pallets (16,000 lbs)",
    "8 pallets or 10 skids (16,000 lbs)",
  )

  expect why_held(with_freight(each(wrapped(words))))?.starts_with("Stop 1: ") == true
}

test "a weight's thousands aren't taken for the end of an address" {
  text = feed_run.replace(" (16,000 lbs)", "").replace(" on Jan", ", 16, 500 lbs on Jan")
  expect why_held(reviewed(text)) == partial_weight
}

test "a number that's plainly something else's may stand before a count or a weight" {
  words = each(
    "8 pallets, dock 16, 500 lbs",
    "8 pallets, PO #471, 500 lbs",
    "8 pallets / 500 lbs",
    "500 lbs / 8 pallets",
    "8 pallets (500 lbs), stack 2 skids high,",
    "8 pallets + 2 straps (500 lbs)",
    "door 4 / 8 pallets (500 lbs)",
  )

  expect first_freight(with_freight(", {words}")) == "8 pallets, 500 lb"
  last =
    feed_run.replace(" 8 pallets (16,000 lbs)", ":").replace(" 7-9am.", " / 8 pallets, 500 lbs")
  expect first_freight(reviewed(last.replace(" 8-11am.", " 8-11, 500 lbs, 8 pallets")))
    == "8 pallets, 500 lb"
}

test "a weight for each pallet doesn't pass an overweight load" {
  rate = each(" for each pallet", " a piece", " x 24", ". per tote")
  expect why_held(with_freight("24 pallets (2,000 lbs{rate})")) == per_pallet
  expect first_freight(with_freight("24 pallets (2,000 lbs{each("", " total", " of feed")})"))
    == "24 pallets, 2,000 lb"
}

table Gap | text: Str {
  space   | " "
  dot     | ". "
  comma   | ", "
  opening | " ("
  closing | ") "
  dash    | " - "
  slash   | " / "
  bar     | " | "
  tab     | "\t"
  wrap    | "\n"
}

// A weight and then some words: in a sentence, after a label, or as a total.
fn with_words(words: Str) -> List<Review> {
  bare = feed_run.replace(" (16,000 lbs)", "")
  [
    reviewed(bare.replace("am.", "am, 900 lbs{words}")),
    tender(tender_stops.replace("9,000 lbs", "900 lbs{words}")),
    reviewed_once("{bare}\n\nTotal 900 lbs{words}"),
  ]
}

test "a weight is held if either of its next two words makes it a rate" (gaps: (Gap, Gap)) {
  // A line is wrapped only once.
  last = if gaps == (:wrap, :wrap) { " " } else { gaps.1.text }
  lead = each("", "for{last}", "a{last}", "gross{last}")
  rate = each("each", "PER tote", "piece", "x 24", "×24", "per big tote. Note: call")
  for found in with_words("{gaps.0.text}{lead}{rate}") { expect found.verdict is not :ready(_) }
}

test "a weight stands if such a word comes later, or only begins another" {
  // Any word after a slash makes a rate, as in "900 lbs/tote".
  gap = each(Gap.all.filter(one => one != :slash))
  words = each("of feed per order", "in all, each wrapped", "400 pieces", "perishable", "xl")
  expect ready(with_words("{gap.text}{words}")[0], :weight) == ["900 lb", "900 lb"]
}

test "so it does if the word is in another value or a label" {
  more = each("Piece count: 400", "Per pallet: 90 lbs", "Dims: 48 x 40", "Rate: per mile")
  expect first_freight(with_words("{each("\n", " | ", ", ")}{more}")[1]) == "10 pallets, 900 lb"
  name = each("X Ranch", "Piece Goods", "Per Capita Feed", "Each Way Feed")
  expect first_freight(reviewed(feed_run.replace("Mill", name))) == "8 pallets, 16,000 lb"
}

test "or in a remark under it, or in the next stop" {
  remark = each("Wrap each pallet twice", "PER OUR CALL", "Every piece is fragile", "\nEach")
  expect first_freight(with_words("\n{remark}")[1]) == "10 pallets, 900 lb"
  expect first_freight(tender(tender_stops.replace("\n\nDELIVERY 1", "\nDELIVERY 1 X-dock")))
    == "10 pallets, 9,000 lb"
}

test "whether a word makes a weight each pallet's depends on where it stands" {
  expect why_held(with_freight("8 pallets (16,000 lbs ea)"))
    == "Stop 1: “16,000 lbs ea” isn't a clear weight."
  expect why_held(with_freight("8 pallets (16,000 lbs{each(". ea", " a skid")})")) == per_pallet
  expect first_freight(
    with_freight("8 pallets ({each("16,000 lbs a day", "per Dale, 16,000 lbs")})")
  ) == "8 pallets, 16,000 lb"
}
