// The highlight is written between square brackets, with a pair on each of its lines.
fn learned(field: Field, marked: Str) -> List<Text> {
  var spans = List<Span>()
  for line, text in marked.lines() {
    (some(start), some(end)) = (text.bytes.find('['), text.bytes.find(']')) else continue
    spans.push(Span { line, start, end: end - 1 })
  }

  email = Email(marked.replace("[", "").replace("]", ""))
  labels_for(email, field, spans).map(label => "{label.place.name} {label.text}")
}

test "the label before a colon is learned whole" {
  expect learned(:weight, "Skids: 4 | Est. gross (kg): [1,200]") == ["colon Est. gross (kg)"]
  expect learned(:window, "- Date/time: [3/4 at 08:00]") == ["colon Date/time"]
}

test "a highlight may take in its label, or miss part of its value" {
  expect learned(:weight, each("[Weight: 900 lb]", "Weight: [900] lb")) == ["colon Weight"]
  expect learned(:address, "Ship to: Acme, [12 Main St]") == ["colon Ship to"]
}

test "a label needs no colon" {
  expect learned(:pallets, "Pallet count ..... [4]") == ["leading Pallet count"]
}

test "in a sentence, the labels are the words next to the values" {
  expect learned(:pallets, "Freight: [12] pallets, 900 lbs") == ["trailing pallets"]
  expect learned(:weight, "Freight: 12 pallets, [900 lbs]") == ["trailing lbs"]
  expect learned(:address, "Pick up 12 pallets at [12 Main St] on 3/4") == ["inline at"]
  expect learned(:window, "Pick up 12 pallets at 12 Main St on [3/4]") == ["inline on"]
}

test "a label may be on the line above" {
  expect learned(:address, "Ship to:\n[Acme]\n[12 Main St]") == ["colon Ship to"]
  expect learned(:address, "Stop 1 - Pickup\n[12 Main St]") == ["above Stop Pickup"]
}

test "one highlight may cover several labels" {
  expect learned(:address, "Street: [12 Main St]\n[City: Reno]") == ["colon Street", "colon City"]
  expect learned(:window, "Type | Day | Hours\nDrop | [3/4 | 8-12]")
    == ["column Day", "column Hours"]
}

test "nothing is learned from a value with no label near it" {
  expect learned(:pallets, each("[12]", "Pickup\n\n[12]", "Weight: 900\n[12]")).is_empty()
}
