import ./explaining { why_held }
import ./tenders {
  bare_drop, ready, reviewed_once, split_table, split_with, tender, tender_stops, tender_with,
}

// The line that holds a stop, as the page numbers both.
fn slip(text: Str, stop: Int, field: Field) -> Int? {
  some(:unread_amount(line)) =
    reviewed_once(text).reading.drafts[stop - 1].gap(field) else return none
  line + 1
}

test "a figure and a word for pallets on one line hold a stop that lacks a count" {
  word = "{each("Pallet", "SKID", "plt")}{each("", "s")}"
  line = each("{word} count: 11", "11 {word}", "Load 11{word}, floor only")
  expect slip(split_with([(19, line)]), 3, :pallets) == 19
  expect slip(split_with([(19, line)]), 3, :weight) is none
}

test "a figure and a word for weight on one line hold a stop that lacks a weight" {
  word = "{each("Weight", "wt", "LB", "kg")}{each("", "s")}"
  text = split_with([(14, "Pallets: 10\n{each("Gross {word}: 20,000", "20,000{word}")}")])
  expect slip(text, 2, :weight) == 15
  expect slip(text, 2, :pallets) is none and slip(text, 3, :weight) is none
}

test "a word with no figure on its line, or one that was read, is no slip" {
  line = each(
    "Pallets:",
    "Pallet exchange: no",
    "Pallet exchange: TBD",
    "Pallet jack\nPO: 4471",
    "PO: 4471 | Pallets:",
    "> Skid count: 11",
    "Thanks,\n11 skids",
  )

  text = split_with([(17, "Address: Elko Pallet Co, 3 Oak St, Elko, NV 89801"), (19, line)])
  expect slip(text, 3, :pallets) is none
}

test "a stop that has its own count isn't held by a remark" {
  expect slip(split_with([(19, "Pallets: 12\nReturn 4 empty skids")]), 3, :pallets) is none
}

test "a sentence's count in another word, or its unclear weight, isn't lacking" {
  expect slip(bare_drop.replace("Drop at", "Drop 5 skids at"), 2, :pallets) == 6
  weight = each("7,000 kg", "TBD lbs", "weight TBA")
  expect slip(bare_drop.replace("Drop at", "Drop 8 pallets ({weight}) at"), 2, :weight) == 6
}

test "a figure under a renamed column holds its row, and an empty cell doesn't" {
  text = split_table.replace("Gross (kg)", "Weight (kg)")
  expect slip(text, 1, :weight) == 6 and slip(text, 2, :weight) is none
  expect slip(split_table.replace("Skids", "Skid count"), 3, :pallets) == 8
}

test "a slip is missed, or found needlessly, just as README.md says" {
  missed = each("Units: 11", "Eleven skids", "Skid count:\n11", "Skid count: TBD")
  expect slip(split_with([(19, missed)]), 3, :pallets) is none
  expect slip(split_with([(19, "Pallet jack at dock 4")]), 3, :pallets) == 19
  expect slip(split_with([(16, "DELIVERY 2 - no pallet exchange"), (19, "")]), 3, :pallets) == 16
}

test "a label that's cut off from its figure isn't blank" {
  expect slip(split_with([(19, "Pallets: {each("|", "•")} 11")]), 3, :pallets) == 19
}

test "a rarer word for pallets is read after a label, but is no slip without one" {
  word = each("palettes", "tarimas", "skds")
  expect ready(tender(tender_stops.replace("Pallets: 10", "Pallets: 10 {word}")), :pallets)
    == ["10 pallets", "10 pallets"]
  expect why_held(reviewed_once(tender_with([(14, "Load 11 skids")])))
    == "Stop 2: Line 14 may have a pallet count that wasn't read."
  expect ready(reviewed_once(tender_with([(14, "Load 11 {word}")])), :pallets)
    == ["10 pallets", "10 pallets"]
}
