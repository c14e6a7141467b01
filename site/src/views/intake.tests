import test_tabs { css, open_tab }
import ../rules/tenders { tender_stops, tender_top }
import ../samples/samples
import ../steps { banner }

with test_tabs

const next_week = samples.valley_run.replace("88213", "88300")

test "a pasted email is opened, and read with its sender's layout" {
  tab = open_tab("/")
  tab.click("Paste an email")
  expect tab.is_disabled("Read it")
  tab.paste("Email text", next_week)
  tab.press("escape")
  expect tab.count(css(".mail")) == 7
  tab.click("Paste an email")
  tab.click("Read it")
  expect tab.is_visible("L-1008 · marisol@valleycrest.example")
    and tab.is_visible("Ready to release")
}

test "an email that's pasted on the page twice is added once" {
  tab = open_tab("/")
  tab.paste(css("h1"), next_week)
  tab.paste(css("h1"), next_week)
  expect tab.count(css(".mail")) == 8
  expect tab.is_visible("That email is already here, as L-1008.")
}

test "an email that's too long is refused, and isn't added" {
  tab = steps.paste("x".repeat(100_001))
  expect tab.is_visible("That's too long. Paste just the newest message.")
  expect tab.count(css(".mail")) == 7
}

test "dropped files are read, and one with no text is reported" {
  tab = open_tab("/")
  tab.add_file("load.eml", "message/rfc822", next_week.bytes)
  tab.add_file("scan.png", "image/png", [0x89, 0xff])
  tab.drop_files(css(".drop-zone"), ["load.eml", "scan.png"])
  expect tab.count(css(".mail")) == 8 and banner(tab).starts_with("5 stops.")
  expect tab.has_text(css(".toast"), "scan.png has no plain text")
}

test "a deleted email can be brought back to its place" {
  tab = steps.open_load(1003)
  tab.click("More")
  tab.click("Delete email")
  expect tab.count(css(".mail")) == 6
  tab.click("Undo")
  expect tab.texts(css(".mail small"))[4] == "L-1003"
}

test "Undo brings back a released load, though its email has been pasted again" {
  tab = open_tab("/")
  for step in ["Release", "Close", "More", "Delete email"] { tab.click(step) }
  tab.paste(css("h1"), samples.valley_run)
  tab.click("Undo")
  expect tab.texts(css(".mail .badge"))[..2] == ["Ready", "Released"]
  expect tab.is_visible("L-1007 has the same sender and subject, and is already released.")
}

test "removing the samples keeps one's own emails, and an empty inbox says what to do" {
  tab = open_tab("/")
  tab.paste(css("h1"), next_week)
  tab.click("Remove the sample emails")
  expect tab.texts(css(".mail small")) == ["L-1008"]
  tab.click("More")
  tab.click("Delete email")
  tab.reload()
  expect tab.is_visible("The inbox is empty")
}

test "two tabs share one inbox, and never hand out the same number" {
  (first, second) = (open_tab("/"), open_tab("/"))
  first.paste(css("h1"), "One")
  second.paste(css("h1"), "Two")
  expect first.texts(css(".mail small"))[..2] == ["L-1009", "L-1008"]
  expect first.is_visible("L-1008 · No sender")
}

test "a line that an address left out is pointed out beside its stops" {
  tab = open_tab("/")
  text = samples.valley_reply.replace(", Fresno, CA 93706", "\nFresno, CA")
  tab.paste(css("h1"), text.replace(", Portland, OR 97217", "\nPortland, OR 97217-1234"))
  expect tab.is_visible("Ready to release")
  expect steps.facts(tab, :address) == [
    "Valley Crest Packing, 410 Orchard Rd",
    "Rose City Produce, 61 Marine Dr, Portland, OR 97217-1234",
  ]
  expect tab.texts(css(".caution"))
    == ["Line 9 was left out of stop 1's address, but may be part of it."]
}

test "a canceled stop holds its load until it's corrected, and the subject only warns" {
  tab = open_tab("/")
  top = tender_top.replace("Tender", "CANCELED: Tender")
  tab.paste(css("h1"), "{top}\n\n{tender_stops.replace("PICKUP 1", "PICKUP 1 - CANCELED")}")
  expect banner(tab) == "Stop 1 is marked canceled on line 5."
  expect tab.texts(css(".banner button")) == ["Correct the text"]
  tab.click(css(".banner button"))
  tab.type("Email text", "{top}\n\n{tender_stops}")
  tab.click("Save correction")
  expect tab.is_visible("Ready to release")
  expect tab.texts(css(".caution")) == ["Line 3 says “canceled”. Does this load still stand?"]
}

test "a line of 9,000 labels is held at each visit, and can be corrected or deleted" {
  set_time_limit(60s)
  tab = open_tab("/")
  tab.paste(css("h1"), "{tender_top}\n\nPICKUP 1\n{"Weight: 1 ".repeat(9000)}")
  expect banner(tab) == "Line 6 has more than 100 labels."
  tab.reload()
  expect banner(tab) == "Line 6 has more than 100 labels."
  if each(false, true) {
    tab.click(css(".banner button", text: "Correct the text"))
    tab.type("Email text", "{tender_top}\n\n{tender_stops}")
    tab.click("Save correction")
    expect tab.is_visible("Ready to release")
  } else {
    for step in ["More", "Delete email"] { tab.click(step) }
    expect tab.count(css(".mail")) == 7
  }
}
