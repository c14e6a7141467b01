import ./layouts { Place }
import ./stops { Field }

fn label(field: Field, place: Place, text: Str) -> Label { Label { field, place, text } }

fn values(line: Str, known: [Label], has_heading: Bool = false) -> List<Text> {
  hits = find_hits(tokens.tokenize(line), 0, known.map(one => Sought(one)), has_heading)
  hits.map(hit => hit.value.map(span => Text(line[span.start..span.end])).join(""))
}

const weight = label(:weight, :colon, "Weight")
const skids = label(:pallets, :colon, "Skids")
const pallets_after = label(:pallets, :trailing, "pallets")
const pounds_after = label(:weight, :trailing, "lbs")

test "a label is found whatever its case, spacing or bullet" {
  line = each("Weight: 900 kg", "  - WEIGHT :\t900 kg", "*Weight:* 900 kg", "Weight #2 = 900 kg")
  expect values(line, [weight]) == ["900 kg"]
}

test "a label isn't found inside a longer one" {
  line =
    each("Total weight: 9", "Est. Weight: 9", "Weight (kg): 9", "Weight limit: 9", "Weights: 9")
  expect values(line, [weight]).is_empty()
  expect values("Weight limit: 9", [label(:weight, :leading, "Weight")]).is_empty()
}

test "a value ends where the next one begins" {
  line = each("Skids: 4 | Weight: 1,200 kg | Dry", "Skids: 4, Weight: 1,200 kg, Temp: 34F")
  expect values(line, [weight, skids]) == ["4", "1,200 kg"]
  expect values("Skids:   Weight: 5", [weight, skids]) == ["", "5"]
}

test "an address keeps its commas, its double spaces and its Attn" {
  address = "Acme, Attn: Bo, 12 Main St, Reno, NV  89502"
  expect values("To: {address}   Phone: 555", [label(:address, :colon, "To")]) == [address]
}

test "dots and dashes lead to a value, but a sign is part of it" {
  expect values(each("Skids.....4", "Skids - 4"), [label(:pallets, :leading, "Skids")]) == ["4"]
  expect values("Skids: -4 | Weight: .5 t", [skids, weight]) == ["-4", ".5 t"]
}

test "a label may follow its number" {
  expect values("1 pallet (14,000 lbs)", [pallets_after, pounds_after])
    == ["1 pallet", "14,000 lbs"]
  expect values("Skids: 12 pallets", [skids, pallets_after]) == ["12 pallets"]
  expect values("The pallets are blue", [pallets_after]).is_empty()
}

test "a range or a rate is kept whole, so that it's refused later" {
  line = each("10-12 pallets", "10 or 12 pallets", "2 x 500 lbs", "500 lbs each", "-4 pallets")
  expect values(line, [pallets_after, pounds_after]) == [line]
}

test "a number before its label is never just the end of a figure, a range or a product" {
  tight = "!\"#$%&'*+,-./:;<=>?@^_`~’·\u{2007}\u{2008}"
  spaced: List<Text> = ["-", "~", "+", "*", "@", "x", "to", "or", "of", "and", "thru", "through"]
  links = tight.chars.list().map(char => "{char}") + spaced.map(link => " {link} ")
  for link in links {
    amount = "16{link}500 lbs"
    expect values("Load ({amount}) here", [pounds_after]) == [amount]
  }

  apart = each(", ", ": ", " (", "(", "|", "\t", " • ")
  expect values("Dock 16{apart}500 lbs", [pounds_after]) == ["500 lbs"]
}

test "a small word is a label only on a line about a stop" {
  known = [label(:address, :inline, "at"), label(:window, :inline, "on")]
  expect values("Collect 4 at 12 Main St on 3/4", known, has_heading: true) == ["12 Main St", "3/4"]
  expect values("Call me at the office on Monday", known).is_empty()
}

test "a postal code isn't a weight in tonnes" {
  expect values("Toronto, ON M5T 2T6 | 3t", [label(:weight, :trailing, "t")]) == ["3t"]
}
