fn in_pounds(text: Str, implied: Unit? = none, has_decimal_comma: Bool = false) -> Int? {
  pounds(try read_weight(text, implied, has_decimal_comma))
}

test "a pallet count may have a word for pallets after it" {
  expect read_pallets(each("12", "12 pallets", "12 PLTS.", " 12skids ")) == 12
}

test "a count that's open to doubt is refused" {
  text = each("", "0", "-4", "10-12", "10 or 12", "12 cases", "1.5", "1 2", "TBD", "99999")
  expect read_pallets(text) is none
}

test "weights are converted to pounds" {
  expect in_pounds(each("14,300 lbs", "14300#", "14 300 LB.", "14,300.25 pounds")) == 14_300
  expect in_pounds(each("1,000 kg", "1 t", "1.0 tonnes")) == 2205
  expect in_pounds(each("4.200 kg", "4 200,0 kg", "4,2 t"), has_decimal_comma: true) == 9259
}

test "a unit that's written wins over the implied one, and no unit is guessed" {
  expect in_pounds("500", implied: :kilogram) == 1102
  expect in_pounds("500 lb", implied: :kilogram) == 500
  expect in_pounds("500") is none
}

test "a weight that's open to doubt is refused" {
  text = each("kg", "12,5 kg", "3 tons", "500 lbs each", "2 x 500 kg", "-5 lb", "99999999999999 t")
  expect in_pounds(text, implied: :pound) is none
}

test "whole pounds come back as they were written" (count: u16) {
  if count > 0 {
    expect in_pounds("{Int(count).with_commas()} lb") == Int(count)
  }
}

test "thousands in the other notation aren't taken for decimals" {
  expect in_pounds("4.200 kg") is none
  expect in_pounds("4,200 kg", has_decimal_comma: true) is none
  expect in_pounds("4.200 t") == 9259
}
