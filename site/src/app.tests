import test_tabs { css, open_tab }
import ./steps { banner, facts, open_load }

with test_tabs

test "the inbox shows where each sample stands, newest first" {
  tab = open_tab("/")
  expect tab.texts(css(".mail .badge"))
    == ["Ready", "To teach", "Ready", "Held", "Held", "Held", "To teach"]
  expect banner(tab) == "5 stops. 24 pallets on, 24 off. 40,300 lb at its heaviest."
  expect tab.texts(css(".stop .kind")) == ["Pickup", "Pickup", "Delivery", "Delivery", "Delivery"]
  expect facts(tab, :window) == [
    "Tue Jan 12, 06:00–09:00",
    "Tue Jan 12, 13:00–16:00",
    "Wed Jan 13, 05:00–08:00",
    "Wed Jan 13, 14:00–17:00",
    "Thu Jan 14, at 07:30",
  ]
}

test "a table in kilograms, with the day first, is shown in the same units as the rest" {
  tab = open_load(1003)
  expect facts(tab, :weight) == ["27,778 lb", "18,519 lb", "11,574 lb", "34,723 lb"]
  expect facts(tab, :window)[0] == "Tue Jan 12, 07:00–09:00"
  expect facts(tab, :address)[3] == "Hudson Carton, 9 Erie Blvd, Albany, NY"
}

test "a quoted stop is shown as quoted, and isn't on the route" {
  tab = open_load(1005)
  expect facts(tab, :pallets) == ["18 pallets", "18 pallets"]
  expect tab.count(css("[data-zone=quoted]")) == 6
  expect tab.is_visible("Quoted from an older message, and never read")
}

test "an email that's missing a label is held" {
  tab = open_load(1004)
  expect banner(tab) == "Stop 1: No “Pallets” label."
  expect facts(tab, :pallets) == ["No “Pallets” label", "No “Pallets” label"]
}
