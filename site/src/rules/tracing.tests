import ./tenders { reviewed_once, second_pickup, split_table, split_with }

fn account(text: Str, stop: Int, field: Field, order: List<Int> = []) -> Text {
  found = reviewed_once(text, order: order)
  account_for(found.email, found.reading.drafts, found.reading.drafts[stop - 1], field)
}

test "a remainder quotes the load's figure and the other stops of its kind" {
  text = split_with([(19, "")])
  expect account(text, 3, :pallets)
    == "Worked out from Line 8, Pallets: “22”; Line 14, Pallets: “10”"
  expect account(split_with([(8, "")]), 1, :pallets)
    == "Worked out from Line 13, Pallets: “10”; Line 18, Pallets: “12”"
}

test "an estimate quotes what its pallets were worked out from, once each" {
  expect account(split_with([(19, "")]), 2, :weight)
    == "Estimated from Line 8, Pallets: “22”; Line 9, Weight: “41,500 lbs”; Line 14, Pallets: “10”"
}

test "a total that was only checked isn't quoted" {
  expect account("{split_table}\nTotal | | | 12 | 12 610", 2, :weight)
    == "Estimated from Line 6, Gross (kg): “12 600”; Line 7, Skids: “5”; Line 8: “7”"
}

test "moving stops doesn't change what's quoted" {
  expect account(second_pickup, 4, :weight, order: [15, 4, 21, 10])
    == account(second_pickup, 2, :weight)
}
