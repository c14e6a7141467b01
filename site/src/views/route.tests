import test_tabs { css, role }
import ../rules/tenders
import ../samples/samples
import ../steps { banner, facts, open_load }

with test_tabs

test "time order frees a held load, and the email's order can be had back" {
  tab = open_load(1002)
  expect tab.is_visible("Stop 3 closes before stop 2 opens.")
  tab.click("Put in time order")
  expect facts(tab, :pallets) == ["8 pallets", "6 pallets", "14 pallets"]
  expect banner(tab) == "3 stops. 14 pallets on, 14 off. 28,000 lb at its heaviest."
  tab.click("Use the email's order")
  expect banner(tab) == "Stop 2 delivers 14 pallets, with only 8 aboard."
}

test "a delivery that's moved ahead of its pickup holds the load" {
  tab = open_load(1005)
  tab.press_in(css("li:has([data-stop='2']) button:not(.fact, .skip)"), "space")
  tab.press("up")
  tab.press("space")
  expect banner(tab) == "Stop 1 delivers 18 pallets, with only 0 aboard."
}

test "a correction is read in place of the original, which can be brought back" {
  tab = open_load(1003)
  tab.click("Correct the text")
  tab.type("Email text", "")
  tab.paste("Email text", samples.nordlac.replace("12 600", "11 600").replace("15 750", "14 750"))
  tab.click("Save correction")
  expect banner(tab) == "4 stops. 20 pallets on, 20 off. 44,092 lb at its heaviest."
  expect tab.is_visible("This text was corrected by hand")
  for step in ["More", "Correct the text", "Back to the original", "Save correction"] {
    tab.click(step)
  }

  expect banner(tab).contains("46,297") and tab.count(css(".corrections")) == 0
}

test "only a load that's ready can be released" {
  tab = open_load(1007)
  expect tab.count(role(:button, name: "Release")) == 1
  for held in 1001..=1004 {
    steps.go_to(tab, held)
    expect tab.count(role(:button, name: "Release")) == 0
  }
}

test "releasing a load opens its driver's sheet" {
  tab = open_load(1002)
  tab.click("Put in time order")
  tab.click("Release")
  expect tab.texts(css(".orders")) == [
    "1. Pickup · Wed Jan 13, 07:00–09:00 Prairie Feed, 2 Elevator Rd, Salina KS Load 8 pallets, 16,000 lb. Leave with 8 pallets, 16,000 lb.",
    "2. Pickup · Wed Jan 13, 13:00–15:00 Cloud Salt, 45 Mill St, Concordia KS Load 6 pallets, 12,000 lb. Leave with 14 pallets, 28,000 lb.",
    "3. Delivery · Thu Jan 14, 08:00–11:00 Platte Co-op, 710 Rail St, York NE Unload 14 pallets, 28,000 lb. Leave empty.",
  ]

  tab.click("Copy as text")
  sheet = tab.copied() else ""
  expect sheet.starts_with("Load L-1002, 53′ van\n\n1. Pickup: Wed Jan 13, 07:00–09:00\nPrairie")
  expect sheet.ends_with("York NE\nUnload 14 pallets, 28,000 lb. Leave empty.")
}

test "the email in README.md gives the driver's sheet that's shown there" {
  top =
    "From: Ann <ann@valleycrest.example>\nDate: Fri, 8 Jan 2027 07:00:00 -0800\nSubject: Tender 5"
  tab = steps.paste("{top}\n\n{tenders.tender_stops}")
  expect tab.is_visible("Ready to release")
  for step in ["Release", "Copy as text"] { tab.click(step) }
  expect tab.copied() == """
    Load L-1008, 53′ van

    1. Pickup: Tue Jan 12, 06:00–09:00
    Acme, 15 Mill Rd, Fresno, CA 93706
    Load 10 pallets, 9,000 lb. Leave with 10 pallets, 9,000 lb.

    2. Delivery: Thu Jan 14, 06:00–09:00
    Bolt, 20 Bay St, Reno, NV 89502
    Unload 10 pallets, 9,000 lb. Leave empty.
    """
}

test "a released load is locked and still traced, until it's recalled" {
  tab = open_load(1007)
  tab.click("Release")
  tab.reload()
  expect tab.count(css("select, .route")) == 0
  expect tab.attribute("5,100 lb", "data-tip") == "Line 29, Weight: “5,100 lbs”"
  tab.click("Recall")
  expect tab.count(css("select, .route")) == 3
}

test "a reply to a released load is pointed out" {
  tab = open_load(1007)
  tab.click("Release")
  tab.click("Close")
  tab.paste(css("h1"), samples.valley_run.replace("Subject: ", "Subject: RE: "))
  expect tab.is_visible("L-1007 has the same sender and subject, and is already released.")
}

test "a forward of a released load is pointed out, and a longer subject isn't" {
  tab = steps.paste(tenders.tender_with([(3, "Subject: Tender 5")]))
  for step in ["Release", "Close"] { tab.click(step) }
  twin = "L-1008 has the same sender and subject, and is already released."
  (subject, notes): (Text, List<Text>) =
    each(("FW: Tender 5", [twin]), ("Fwd: RE: tender 5", [twin]), ("Tender 50", []))
  tab.paste(css("h1"), tenders.tender_with([(3, "Subject: {subject}")]))
  expect tab.is_visible("Ready to release") and tab.texts(css(".caution")) == notes
}

test "a trailer is offered only if the load would pass on it" {
  tab = open_load(1002)
  expect tab.count("Use the 48′ flatbed") == 0
  steps.go_to(tab, 1003)
  tab.click("Use the 48′ flatbed")
  expect tab.is_visible("Ready to release")
}

test "a match by labels alone is pointed out" {
  tab = open_load(1007)
  tab.paste(css("h1"), samples.valley_renamed.cut_text("\n\n").1 else "")
  expect tab.is_visible("There's no From line, so check that this is from Valley Crest.")
  tab.click("It's another shipper")
  expect tab.value("Layout name") == ""
}

test "a forward says how its message can be read" {
  tab = open_load(1007)
  tab.paste(css("h1"), "From: boss@us.example\n\n{samples.prairie}")
  expect banner(tab).ends_with("paste it by itself, starting at its From line.")
}

test "a released load that's been tampered with isn't shown" {
  tab = open_load(1007)
  tab.click("Release")
  saved = tab.stored(:unsent, "desk") else panic("it was saved")
  tab.store(:unsent, "desk", saved.replace(`"pallets":14`, `"pallets":13`))
  tab.reload()
  expect tab.has_text(css(".toast"), "couldn't be read") and tab.is_visible("Ready to release")
}

test "the sheet is all that prints, and stays open as the page takes the paper's width" {
  tab = open_load(1007)
  tab.click("Release")
  tab.resize(720, 960)
  expect tab.is_visible(css(".letter"))
  tab.set_printing(true)
  expect tab.texts(css(".orders")).size == 5 and not tab.is_visible(css(".letter"))
}

test "an address of several parts is shown whole, and traced to all of them" {
  parts = "Acme DC 2 | 15 Mill Rd | Fresno, CA 93706"
  stops = tenders.tender_stops.replace("Acme, 15 Mill Rd, Fresno, CA 93706", parts)
  tab = steps.paste("{tenders.tender_top}\n\n{stops.replace("1/12 6-9am", "1/12 after 12 noon")}")
  expect steps.facts(tab, :window)[0] == "Tue Jan 12, 12:00–23:59"
  tab.hover("Acme DC 2, 15 Mill Rd, Fresno, CA 93706")
  expect steps.highlighted(tab) == ["6: Address", "6: {parts}"] and tab.count(css(".caution")) == 0
}
