import ./amounts
import ./explaining { cautions, why_held }
import ./reviews { Review }
import ./tenders {
  bare_drop, called_off_with, dane, ready, reviewed_once, second_pickup, split_table, split_tender,
  split_with, two_mills,
}

const bare_tender = split_with([(8, ""), (9, "")])

// Each stop's pallets and pounds. It's empty unless the load is ready with no warning.
fn each_freight(found: Review) -> List<(Int, Int)> {
  :ready(load) = found.verdict else return []
  if not cautions(found).is_empty() { return [] }
  load.route.map(stop => (Int(stop.pallets), amounts.pounds(stop.grams)))
}

const split: List<(Int, Int)> = [(22, 41_500), (10, 18_863), (12, 22_637)]

test "a label outside every stop gives the total" {
  given = "Pallets: 22\nWeight: 41,500 lbs"
  found = reviewed_once(
    each(
      bare_tender.replace("PICKUP 1", "{given}\n\nPICKUP 1"),
      "{bare_tender}\n\n{given}",
      "{bare_tender}\nTotals:\n{given}",
    )
  )

  expect each_freight(found) == split
  origins = found.reading.drafts[0].origins
  expect (origins.pallets, origins.weight) is (:worked_out(:total(_)), :worked_out(:total(_)))
}

test "a label after “Total” gives the total, wherever it stands" {
  given = each(
    "Total pallets: 22\nTotal weight: 41,500 lbs",
    "TOTAL PALLETS 22 | Weight: 41,500 lbs",
    "Total: Pallets: 22, Weight: 41,500 lbs",
    "Load total pallets: 22 Total gross weight: 41,500 lbs",
    "Total pallets: 22, Total weight: 41,500 lbs",
    "Total pallets:\n22\nTotal weight:\n41,500 lbs",
  )

  text = each(
    "{bare_tender}\n\n{given}",
    "{bare_tender}\n{given}",
    bare_tender.replace("PICKUP 1", "{given}\nPICKUP 1"),
    bare_tender.replace("1/12 6-9am", "1/12 6-9am\n{given}"),
  )

  expect each_freight(reviewed_once(text)) == split
}

test "a total in an older message gives nothing" {
  text = "{bare_tender}\n\n> Total pallets: 22\n> Total weight: 41,500 lbs"
  expect why_held(reviewed_once(text))
    == "Stops 1, 2 and 3: No weight, and nothing to work it out from."
}

fn with_end(text: Str) -> Review { reviewed_once("{split_tender}\n\n{text}") }

test "the pickups have to come to the total, exactly for pallets and within 50 lb" {
  expect why_held(with_end("Total pallets: 24"))
    == "The total is 24 pallets on line 21, but the pickups come to 22 pallets."
  expect each_freight(with_end("Total weight: {each("41,550", "41,450")} lbs")) == split
  over = each("41,551", "41,449")
  expect why_held(with_end("Total weight: {over} lbs"))
    == "The total is {over} lb on line 21, but the pickups come to 41,500 lb."
}

test "an unclear total holds the load, and a blank one is no total" {
  expect why_held(with_end("Total weight: TBD"))
    == "The total on line 21: “TBD” isn't a clear weight."
  expect each_freight(with_end("Total weight:")) == split
}

test "two totals have to be the same to the pound" {
  expect why_held(with_end("Total weight: 41,500 lbs\nTotal weight: 41,520 lbs"))
    == "The total is 41,500 lb on line 21, but 41,520 lb on line 22."
  expect each_freight(with_end("Total weight: 41,500 lbs\nTotal weight: 18,824 kg")) == split
}

test "a total isn't shared among pickups, in any order" {
  text = second_pickup.replace("Weight: 41,500 lbs\n", "").replace("Weight: 2,500 lbs\n", "")
  (order, names) = each(([4, 9, 14, 19], "1 and 3"), ([4, 14, 9, 19], "1 and 2"))
  expect why_held(reviewed_once("{text}\n\nTotal weight: 44,000 lbs", order: order))
    == "Stops {names}: No weight, and only one can be worked out."
}

test "one pickup gets the total less the others" {
  text = "{second_pickup.replace("Weight: 2,500 lbs\n", "")}\n\nTotal weight: 44,000 lbs"
  expect each_freight(reviewed_once(text, order: [4, 15, 10, 20]))
    == [(22, 41_500), (2, 2500), (10, 18_333), (14, 25_667)]
}

const bare_run = bare_drop.replace("Pick up 8 pallets (16,000 lbs) at", "Pick up at")

test "an email of sentences can give a total" {
  given = each(
    "Total: 8 pallets, 16,000 lbs",
    "Total 8 pallets = 16,000 lbs",
    "Total pallets: 8, total weight: 16,000 lbs",
  )
  text =
    each("{bare_run}{each(" ", "\n", "\n\n")}{given}", "{bare_run}\n\nIt's 8 pallets (16,000 lbs).")
  expect each_freight(reviewed_once(text)) == [(8, 16_000), (8, 16_000)]
}

test "a total is open to the same doubts as a stop's value" {
  given = each(
    "8 pallets @ 2,000 lbs",
    "8 pallets, each 2,000 lbs",
    "8 pallets, 2,000 lbs\neach",
    "8 pallets, 16, 500 lbs",
    "8 pallets + 2 skids, 16,000 lbs",
    "4 pallets of feed and 4 pallets of salt, 16,000 lbs",
  )

  expect reviewed_once("{bare_run}\n\n{each("It's ", "Total: ")}{given}").verdict
    is :vetoed(:doubtful_total(:unclear(_)))
}

test "“Total” in an address makes no total" {
  text =
    bare_drop.replace("Drop at Co-op", "Drop at Total Wine").replace("8-11am.", "8-11am, 5 pallets")
  found = reviewed_once("{text}\nDrop at Bolt, 20 Bay St on Jan 15 8-11am.")
  expect ready(found, :pallets) == ["8 pallets", "5 pallets", "3 pallets"]
}

test "a table's total is a row, or its column's name after “Total”" {
  given = each(
    "Total | | | 12 | 12 600",
    " | Grand total | | 12 | 12 600",
    "Total skids: 12\nTotal gross (kg): 12 600",
  )
  text = "{split_table.replace("12 | 12 600", "|")}{each("\n", "\n\n")}"
  expect each_freight(reviewed_once(text + given)) == [(12, 27_778), (5, 11_574), (7, 16_204)]
  expect reviewed_once("{split_table}\nTotal | | | 13 | 12 600").verdict is :vetoed(:unmet_total(_))
  expect reviewed_once("{split_table}\nTotal | | | TBD | TBD").verdict
    is :vetoed(:doubtful_total(_))
}

test "a stop whose heading isn't known isn't taken for a total" {
  found = reviewed_once(split_tender.replace("DELIVERY 2", "TRANSFER"))
  expect found.reading.totals.is_empty() and why_held(found)?.starts_with("Line 17 seems") == true
  row = "XFER | Total Wine, 2 Elm St | 13/01/2027 | 12 | 12 600"
  expect reviewed_once("{split_table}\n{row}").verdict == :incomplete
}

test "a signature's address is still only pointed out, beside a total" {
  found = with_end("Total pallets: 22\n\nAddress: 1 Office Park")
  expect found.verdict is :ready(_)
  expect cautions(found) == ["“Address” on line 23 is outside every stop, and wasn't used."]
}

test "an email with a total and no stops says that it has none" {
  expect why_held(reviewed_once("{tenders.tender_top}\n\nPallets: {each("22", "TBD")}"))
    == "No stops were found in this email."
}

test "a layout that has them at every stop reads no total" {
  found = tenders.tender("{tenders.tender_stops}\n\nTotal pallets: 24")
  expect found.verdict is :ready(_) and found.reading.totals.is_empty()
}

fn whose(line: Int, noun: Str) -> Text {
  "The total on line {line}: It may be just that pickup's {noun}, or the whole load's."
}

test "“Total” in the sentence of one of two pickups holds the load" {
  expect why_held(reviewed_once(two_mills)) == whose(5, "weight")
  alone = two_mills.lines().filter(line => not line.contains("Barn")).join("\n")
  expect each_freight(reviewed_once(alone)) == [(8, 16_000), (8, 16_000)]
  apart = "{two_mills.replace(", total 16,000 lbs", "")}\n\nTotal 19,000 lbs."
  expect each_freight(reviewed_once(apart)) == [(8, 16_000), (2, 3000), (10, 19_000)]
}

// Two pickups and a delivery, with other text for the first one's lines 8 and 9.
fn two_docks(pallets: Str, weight: Str) -> Review {
  gone = [12, 13, 14, 15, 20, 21].map(line => (line, Text("")))
  reviewed_once(called_off_with([(8, pallets), (9, weight), (11, dane(2, "1,800"))] + gone))
}

const docked: List<(Int, Int)> = [(10, 9000), (2, 1800), (12, 10_800)]

test "a total inside one of two pickups holds the load, if that pickup lacks the value" {
  expect why_held(two_docks("Pallets: 10", "Total weight: 9,000 lbs")) == whose(9, "weight")
  expect each_freight(two_docks("Pallets: 10", "Weight: 9,000 lbs")) == docked
  expect why_held(two_docks("Total pallets: 10", "Weight: 9,000 lbs")) == whose(8, "pallet count")
  above = each("Weight:", "--", "> Weight: 900 lbs")
  expect why_held(two_docks("Pallets: 10", "{above}\nTotal weight: 9,000 lbs"))
    == whose(10, "weight")
}

test "a total in a pickup is the load's if that has its own, or a blank line or its end comes first" {
  above = each("Weight: 9,000 lbs\n", "\n", " \n", "Totals:\n")
  expect each_freight(two_docks("Pallets: 10", "{above}Total weight: 10,800 lbs")) == docked
}

test "a pickup that lacks one value casts no doubt on a total of the other" {
  found = two_docks("Pallets: 10", "Total pallets: 12\n\nTotal weight: 10,800 lbs")
  expect each_freight(found) == docked
}

test "nothing is worked out from a total that may be one pickup's" {
  expect reviewed_once(two_mills).reading.drafts.map(draft => draft.gap(:weight))
    == [some(:lacking(:waiting)), none, some(:lacking(:waiting))]
}
