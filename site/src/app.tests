import test_tabs { BrowserTab, css, open_tab }
import ./samples/samples
import ./steps { banner, facts, go_to, open_load }

with test_tabs

test "the inbox shows where each sample stands, newest first" {
  tab = open_tab("/")
  expect tab.texts(css(".mail .badge"))
    == ["Ready", "To teach", "Ready", "Held", "Held", "Held", "To teach"]
  expect banner(tab) == "5 stops. 24 pallets on, 24 off. 40,300 lb at its heaviest."
  expect tab.texts(css(".stop .kind")) == ["Pickup", "Pickup", "Delivery", "Delivery", "Delivery"]
  expect facts(tab, :window) == [
    "Tue Jan 12, 06:00–09:00",
    "Tue Jan 12, 13:00–16:00",
    "Wed Jan 13, 05:00–08:00",
    "Wed Jan 13, 14:00–17:00",
    "Thu Jan 14, at 07:30",
  ]
}

test "a table in kilograms, with the day first, is shown in the same units as the rest" {
  tab = open_load(1003)
  expect facts(tab, :weight) == ["27,778 lb", "18,519 lb", "11,574 lb", "34,723 lb"]
  expect facts(tab, :window)[0] == "Tue Jan 12, 07:00–09:00"
  expect facts(tab, :address)[3] == "Hudson Carton, 9 Erie Blvd, Albany, NY"
}

test "a quoted stop is shown as quoted, and isn't on the route" {
  tab = open_load(1005)
  expect facts(tab, :pallets) == ["18 pallets", "18 pallets"]
  expect tab.count(css("[data-zone=quoted]")) == 6
  expect tab.is_visible("Quoted from an older message, and never read")
}

test "an email that's missing a label is held" {
  tab = open_load(1004)
  expect banner(tab) == "Stop 1: No “Pallets” label."
  expect facts(tab, :pallets) == ["No “Pallets” label", "No “Pallets” label"]
}

// How many places of each sort the truck has at a stop.
fn places(tab: BrowserTab, stop: Int) -> List<Int> {
  ["riding", "loaded", "unloaded", "short", "over", "empty"].map(
    place => tab.count(css("[data-stop='{stop}'] [data-place={place}]"))
  )
}

test "the truck shows what's aboard after each stop" {
  tab = open_tab("/")
  expect tab.texts(css(".truck b"))
    == ["14", "23,800", "24", "40,300", "15", "25,000", "12", "19,900", "0", "0"]
  expect places(tab, 2) == [14, 10, 0, 0, 0, 2]
  expect places(tab, 3) == [15, 0, 9, 0, 0, 2]
  expect tab.attribute(css("[data-stop='2'] .scale div"), "style")?.contains("89%") == true
  expect tab.count(css(".truck .wrong")) == 0
}

test "the truck shows pallets that don't fit, and pallets that aren't there" {
  tab = open_tab("/")
  tab.type("Trailer", "26′ box truck")
  expect places(tab, 1) == [0, 12, 0, 0, 2, 0]
  go_to(tab, 1002)
  expect places(tab, 2) == [0, 0, 8, 6, 0, 12]
  expect tab.texts(css("figcaption .wrong")) == ["-6 of 26 aboard", "-12,000 lb"]
}

test "a load that's too heavy for the van is ready on the flatbed, and stays so" {
  tab = open_load(1003)
  expect banner(tab) == "Stop 2 makes it 46,297 lb, and the 53′ van carries 45,000."
  tab.type("Trailer", "48′ flatbed")
  tab.reload()
  go_to(tab, 1003)
  expect banner(tab) == "4 stops. 20 pallets on, 20 off. 46,297 lb at its heaviest."
}

test "a layout can be picked by hand, and left to the page again" {
  tab = open_tab("/")
  tab.type("Layout", "Nordlac Paper")
  expect banner(tab) == "No stops were found in this email."
  tab.type("Layout", "Match for me")
  expect tab.is_visible("Ready to release")
}

test "a value leads to its text and its label, and the text leads back" {
  tab = open_load(1003)
  tab.hover("18,519 lb")
  expect tab.texts(css(".letter .traced")) == ["Gross (kg)", "8 400"]
  expect tab.attribute("18,519 lb", "data-tip") == "Line 9, Gross (kg): “8 400”"
  tab.hover(css("mark", text: "5"))
  expect tab.texts(css(".fact.traced")) == ["5 pallets"]
}

test "marking an email leaves its text as it was" {
  tab = open_load(1002)
  expect tab.texts(css(".line")).filter(line => not line.is_empty())
    == samples.prairie.lines().filter(line => not line.is_empty()).map(line => Text(line))
}

test "every screen fits a phone" {
  tab = open_load(1003)
  tab.resize(390, 800)
  for screen in ["Inbox", "Dispatch rows", "Layouts", "Trailers"] {
    tab.click(screen)
    expect not tab.overflows_horizontally(css("html"))
    expect not tab.overflows_horizontally(css("[role=tabpanel]"))
  }
}

test "clicking and typing at random breaks nothing" {
  set_time_limit(120s)
  open_tab("/").run_random_steps(60)
}
