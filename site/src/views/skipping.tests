import test_tabs { BrowserTab, css }
import ../rules/tenders { called_off, called_off_with, skip_note, tender_summary }
import ../steps { banner, facts, highlighted, paste, paste_once }

with test_tabs

const held_for_cole = "Stop 2 is marked canceled on line 11."

fn skip(tab: BrowserTab, stop: Int) { tab.click(css("[data-stop='{stop}'] button", text: "Skip")) }

// Each card's number or mark, and the name in its address.
fn cards(tab: BrowserTab) -> List<Text> {
  var marks = tab.texts(css(".stop :is(.sequence, .mark)"))
  for at, address in facts(tab, :address) { marks[at] += " {address.cut(',').0}" }
  marks
}

fn expect_cole_skipped(tab: BrowserTab) {
  expect banner(tab) == tender_summary and tab.count(css(".caution")) == 0
  expect cards(tab) == ["1 Acme", "Skipped Cole", "2 Bolt"]
  expect tab.texts(css(".skip")) == ["Skip", "Put back", "Skip"]
  expect tab.texts(css(".truck b")) == ["10", "9,000", "0", "0"]
}

test "a skipped stop keeps its place through a reload and another trailer, until it's put back" {
  tab = paste(called_off)
  first = tab.texts(css(".workspace"))
  expect banner(tab) == held_for_cole
  skip(tab, 2)
  expect_cole_skipped(tab)
  expect tab.is_focused("Put back")
  tab.reload()
  expect_cole_skipped(tab)
  tab.type("Trailer", "26′ box truck")
  expect_cole_skipped(tab)
  tab.type("Trailer", "53′ van")
  tab.click("Put back")
  expect tab.texts(css(".workspace")) == first
}

test "a skipped stop doesn't say what it lacks" {
  tab = paste(called_off_with([(12, ""), (13, ""), (14, ""), (15, "")]))
  skip(tab, 2)
  expect banner(tab) == tender_summary and tab.count(css(".caution, .gap")) == 0
  expect tab.texts(css(".skipped")) == ["Delivery Skipped Put back"]
}

test "every stop can be skipped, and a correction puts them all back" {
  tab = paste(called_off)
  for _ in 0..3 { skip(tab, 1) }
  expect banner(tab) == "Every stop is skipped." and tab.count("Release") == 0
  expect cards(tab) == ["Skipped Acme", "Skipped Cole", "Skipped Bolt"]
  tab.click("Correct the text")
  tab.type("Email text", "")
  tab.paste("Email text", called_off.replace("88300", "88301"))
  tab.click("Save correction")
  expect banner(tab) == held_for_cole and cards(tab) == ["1 Acme", "2 Cole", "3 Bolt"]
}

test "an estimate becomes exact once the other is skipped, and isn't traced to that stop" {
  tab = paste_once(called_off_with([(15, ""), (21, "")]))
  expect facts(tab, :weight) == ["9,000 lb", "about 2,571 lb", "about 6,429 lb"]
  skip(tab, 2)
  expect banner(tab) == tender_summary and tab.texts(css(".caution")) == [skip_note]
  expect facts(tab, :weight) == ["9,000 lb", "9,000 lb"]
  tab.hover(css(".fact.worked"))
  expect highlighted(tab) == ["9: 9,000 lbs"]
  tab.hover("4 pallets")
  expect highlighted(tab) == ["14: Pallets", "14: 4"]
}

test "a skip waits while the layout finds no heading on its line" {
  tab = paste(called_off)
  skip(tab, 2)
  tab.type("Layout", "Nordlac Paper")
  expect banner(tab) == "No stops were found in this email." and cards(tab).is_empty()
  tab.type("Layout", "Match for me")
  expect_cole_skipped(tab)
}

test "time order leaves a skipped stop where it is" {
  tab = paste(called_off_with([(19, "Due: 1/11 6-9am")]))
  skip(tab, 2)
  tab.click("Put in time order")
  expect cards(tab) == ["1 Bolt", "Skipped Cole", "2 Acme"]
  tab.click("Put back")
  expect cards(tab) == ["1 Bolt", "2 Cole", "3 Acme"]
}

test "a stop can be moved past a skipped one" {
  tab = paste(called_off)
  skip(tab, 2)
  tab.press_in(css("li:has([data-stop='2']) button:not(.fact, .skip)"), "space")
  for key in ["up", "space"] { tab.press(key) }
  expect cards(tab) == ["1 Acme", "2 Bolt", "Skipped Cole"]
  expect banner(tab) == tender_summary and tab.count(css(".caution")) == 0
  tab.click("Put back")
  expect banner(tab) == "Stop 3 is marked canceled on line 11."
}

test "two tabs keep each other's skips" {
  first = paste(called_off)
  second = test_tabs.open_tab("/")
  skip(first, 3)
  skip(second, 2)
  for tab in [first, second] {
    expect cards(tab) == ["1 Acme", "Skipped Cole", "Skipped Bolt"]
  }
}

test "a released load leaves its skipped stop off the sheet and the rows, and says so" {
  tab = paste(called_off)
  skip(tab, 2)
  for step in ["Release", "Copy as text"] { tab.click(step) }
  expect tab.texts(css(".orders")) == [
    "1. Pickup · Tue Jan 12, 06:00–09:00 Acme, 15 Mill Rd, Fresno, CA 93706 Load 10 pallets, 9,000 lb. Leave with 10 pallets, 9,000 lb.",
    "2. Delivery · Thu Jan 14, 06:00–09:00 Bolt, 20 Bay St, Reno, NV 89502 Unload 10 pallets, 9,000 lb. Leave empty.",
  ]

  expect tab.copied() == """
    Load L-1008, 53′ van

    1. Pickup: Tue Jan 12, 06:00–09:00
    Acme, 15 Mill Rd, Fresno, CA 93706
    Load 10 pallets, 9,000 lb. Leave with 10 pallets, 9,000 lb.

    2. Delivery: Thu Jan 14, 06:00–09:00
    Bolt, 20 Bay St, Reno, NV 89502
    Unload 10 pallets, 9,000 lb. Leave empty.
    """

  tab.reload()
  expect banner(tab) == "{tender_summary} 1 stop was skipped."
    and cards(tab) == ["1 Acme", "2 Bolt"]
  expect tab.count("Skip") + tab.count("Put back") + tab.count(css(".caution")) == 0
  tab.click("Dispatch rows")
  expect tab.texts(css("tbody tr")) == [
    "L-1008 1 Pickup Acme, 15 Mill Rd, Fresno, CA 93706 2027-01-12 06:00 2027-01-12 09:00 10 9,000 10 9,000",
    "L-1008 2 Delivery Bolt, 20 Bay St, Reno, NV 89502 2027-01-14 06:00 2027-01-14 09:00 10 9,000 0 0",
  ]

  for step in ["Inbox", "Recall"] { tab.click(step) }
  expect_cole_skipped(tab)
}

test "a released load still warns of a value that was worked out beside its skips" {
  tab = paste_once(called_off_with([(16, "\n{tenders.dane(2, "1,800")}\n"), (21, "")]))
  for _ in 0..2 { skip(tab, 2) }
  for step in ["Release", "Close"] { tab.click(step) }
  expect banner(tab) == "{tender_summary} 2 stops were skipped."
  expect tab.texts(css(".caution")) == [skip_note]
}

test "a lesson shows a skipped stop, and asks only for the labels of the others" {
  tab = paste(called_off_with([(13, ""), (20, "Skids: 10")]))
  skip(tab, 2)
  tab.click("Teach a label")
  expect cards(tab) == ["1 Acme", "Skipped Cole", "2 Bolt"] and tab.count(css(".skip")) == 0
  expect tab.texts(css(".advice")) == ["Highlight the pallet count in stop 2."]
}

test "a layout can be saved while every stop is skipped" {
  tab = paste(called_off)
  for _ in 0..3 { skip(tab, 1) }
  for step in ["More", "Adjust this layout"] { tab.click(step) }
  expect tab.texts(css(".advice")) == ["Every stop is skipped."]
  tab.click("Save layout")
  expect cards(tab) == ["Skipped Acme", "Skipped Cole", "Skipped Bolt"]
}

test "a skip that would lose another stop holds the load, until the text is corrected" {
  text = called_off.replace("\nDELIVERY 2", "TRANSFER")
  tab = paste(text)
  skip(tab, 2)
  expect banner(tab)
    == "Line 17 seems to be part of another stop, which would be lost with the skipped one."
  expect tab.count("Release") == 0
  tab.click("Correct the text")
  tab.type("Email text", "")
  tab.paste("Email text", called_off)
  tab.click("Save correction")
  skip(tab, 2)
  expect_cole_skipped(tab)
}
