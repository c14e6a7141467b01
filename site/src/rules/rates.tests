import ../samples/samples
import ./explaining { why_held }
import ./reviews { Review }
import ./tenders {
  feed_run, feed_with, first_freight, per_pallet, ready, reviewed, reviewed_once, tender,
  tender_stops,
}

test "a weight for each pallet isn't taken for the stop's" {
  rate = "12,000 lbs{each(" each", " ea", " per pallet", "/pallet")}"
  found = reviewed(samples.prairie.replace("12,000 lbs", rate))
  expect found.reading.drafts[2].gap(:weight) is some(:unreadable(_))
}

test "a dot after its unit doesn't make a weight for each pallet the stop's" {
  found = reviewed(feed_run.replace("16,000 lbs", "6,000 lbs. each"))
  expect why_held(found) == "Stop 1: The weight may be for each pallet."
}

fn with_weight(text: Str, is_labelled: Bool) -> Review {
  if is_labelled { return tender(tender_stops.replace("9,000 lbs", text)) }
  reviewed(feed_run.replace("(16,000 lbs)", "in all, {text}"))
}

test "a weight is held whatever stands between it and its word for each pallet" {
  gap = each(" ", ". ", ", ", ") ", " (", " - ", " | ", "\t", "\n")
  rate = each("each", "EA.", "apiece", "per pallet", "a skid", "/plt", "each pallet")
  found = with_weight("900 lbs{gap}{rate}", is_labelled: each(false, true))
  expect found.reading.drafts[0].gap(:weight) is not none
}

test "a weight is held if its word for each pallet comes first" {
  rate = each("each", "each weighing", "each one is", "weight per pallet:", "x")
  found = with_weight("{rate} 900 lbs", is_labelled: each(false, true))
  expect found.reading.drafts[0].gap(:weight) is not none
}

test "a remark under a weight doesn't make it each pallet's" {
  remark = each("Each pallet is wrapped", "Per our call, no lumpers", "A pallet jack is needed")
  expect why_held(with_weight("900 lbs\n{remark}", is_labelled: true)) is none
}

test "a weight for each pallet doesn't pass an overweight load" {
  rate = each(" for each pallet", " a piece", " x 24", ". per tote")
  expect why_held(feed_with("24 pallets (2,000 lbs{rate})")) == per_pallet
  expect first_freight(feed_with("24 pallets (2,000 lbs{each("", " total", " of feed")})"))
    == "24 pallets, 2,000 lb"
}

table Gap | text: Str {
  space   | " "
  dot     | ". "
  comma   | ", "
  opening | " ("
  closing | ") "
  dash    | " - "
  slash   | " / "
  bar     | " | "
  tab     | "\t"
  wrap    | "\n"
}

// A weight and then some words: in a sentence, after a label, or as a total.
fn with_words(words: Str) -> List<Review> {
  bare = feed_run.replace(" (16,000 lbs)", "")
  [
    reviewed(bare.replace("am.", "am, 900 lbs{words}")),
    tender(tender_stops.replace("9,000 lbs", "900 lbs{words}")),
    reviewed_once("{bare}\n\nTotal 900 lbs{words}"),
  ]
}

test "a weight is held if either of its next two words makes it a rate" (gaps: (Gap, Gap)) {
  // A line is wrapped only once.
  last = if gaps == (:wrap, :wrap) { " " } else { gaps.1.text }
  lead = each("", "for{last}", "a{last}", "gross{last}")
  rate = each("each", "PER tote", "piece", "x 24", "×24", "per big tote. Note: call")
  for found in with_words("{gaps.0.text}{lead}{rate}") { expect found.verdict is not :ready(_) }
}

test "a weight stands if a word like “each” comes later, or only begins another" {
  // Any word after a slash makes a rate, as in "900 lbs/tote".
  gap = each(Gap.all.filter(one => one != :slash))
  words = each("of feed per order", "in all, each wrapped", "400 pieces", "perishable", "xl")
  expect ready(with_words("{gap.text}{words}")[0], :weight) == ["900 lb", "900 lb"]
}

test "a weight stands if a word like “each” is in another value or a label" {
  more = each("Piece count: 400", "Per pallet: 90 lbs", "Dims: 48 x 40", "Rate: per mile")
  expect first_freight(with_words("{each("\n", " | ", ", ")}{more}")[1]) == "10 pallets, 900 lb"
  name = each("X Ranch", "Piece Goods", "Per Capita Feed", "Each Way Feed")
  expect first_freight(reviewed(feed_run.replace("Mill", name))) == "8 pallets, 16,000 lb"
}

test "a weight stands if a word like “each” is in a remark under it, or in the next stop" {
  remark = each("Wrap each pallet twice", "PER OUR CALL", "Every piece is fragile", "\nEach")
  expect first_freight(with_words("\n{remark}")[1]) == "10 pallets, 900 lb"
  expect first_freight(tender(tender_stops.replace("\n\nDELIVERY 1", "\nDELIVERY 1 X-dock")))
    == "10 pallets, 9,000 lb"
}

test "whether a word makes a weight each pallet's depends on where it stands" {
  expect why_held(feed_with("8 pallets (16,000 lbs ea)"))
    == "Stop 1: “16,000 lbs ea” isn't a clear weight."
  expect why_held(feed_with("8 pallets (16,000 lbs{each(". ea", " a skid")})")) == per_pallet
  expect first_freight(feed_with("8 pallets ({each("16,000 lbs a day", "per Dale, 16,000 lbs")})"))
    == "8 pallets, 16,000 lb"
}
