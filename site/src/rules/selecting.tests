import ./tenders { all_words }

fn click(text: Str, word: Str, field: Field) -> Text {
  email = Email(text)
  span = all_words(email).first_where(one => email.text_at(one) == word) else panic("no such word")
  clicked(email, span, field).map(one => email.text_at(one)).join("/")
}

test "a click on any word of an amount takes its number and its unit" {
  expect click("Skids:4 | Gross: 12 600 kg, dry", each("12", "600", "kg,"), :weight) == "12 600 kg"
  expect click("Skids:4 | Gross: 12 600 kg", "4", :pallets) == "4"
}

test "a click takes the value after a label, or between a sentence's small words" {
  expect click("Due: 3/4 at 08:00 | Dock 2", "3/4", :window) == "3/4 at 08:00"
  expect click("Site....12 Main St", "Main", :address) == "12 Main St"
  sentence = "Drop 4 at 12 Main St on 3/4 8 to 12\nThanks"
  expect click(sentence, "Main", :address) == "12 Main St"
  expect click(sentence, "3/4", :window) == "3/4 8 to 12"
}

test "a click takes all the lines of an address" {
  text =
    each("Ship to:\n", "Ship to: ", "PICKUP 1\n") + "Acme\n12 Main St\nReno NV 89502\nCall first"
  expect click(text, each("Acme", "Main", "NV"), :address) == "Acme/12 Main St/Reno NV 89502"
}

test "a click takes an address as far as it will be read" {
  city = each("Reno, NV 89502-1234", "Toronto, ON M5V 2T6", "Reno, Nevada 89502 USA")
  expect click("Site: 12 Main St\n{city}\nCall first", "Main", :address) == "12 Main St/{city}"
}

test "a click in a table takes its cell" {
  expect click("Type   Site   Skids\nDrop   12 Main St   4", "Main", :address) == "12 Main St"
}

test "a drag may go backward, and leaves out quoted lines" {
  email = Email("one two\n> three\nfour five")
  words = all_words(email)
  expect dragged(email, words[2], words[1]).map(span => email.text_at(span)) == ["two", "four"]
}
