import test_tabs { css, open_tab }
import ../steps { banner }

with test_tabs

test "a trailer's new limit holds a load once it's saved, and not before" {
  tab = open_tab("/")
  tab.click("Trailers")
  tab.type(css("[data-trailer='1'] [name=pallets]"), each("", "0"))
  tab.click("Save")
  tab.click("Inbox")
  expect tab.is_visible("Ready to release")
  tab.click("Trailers")
  tab.type(css("[data-trailer='1'] [name=pallets]"), "23")
  tab.click("Save")
  tab.click("Inbox")
  expect banner(tab) == "Stop 2 makes it 24 pallets, and the 53′ van holds 23."
}

test "a load whose trailer is deleted is checked against the first, and the last can't be deleted" {
  tab = open_tab("/")
  tab.click("Trailers")
  tab.click("Add a trailer")
  for id in [1, 2, 7] {
    tab.click(css("[data-trailer='{id}'] button", text: "Delete"))
  }

  expect tab.is_disabled("Delete")
  tab.click("Inbox")
  expect banner(tab).ends_with("the 26′ box truck holds 12.")
}

test "renaming a trailer keeps a limit that another tab has lowered" {
  (first, second) = (open_tab("/"), open_tab("/"))
  first.click("Trailers")
  second.click("Trailers")
  second.type(css("[data-trailer='1'] [name=pallets]"), "23")
  second.click("Save")
  first.type(css("[data-trailer='1'] [name=name]"), "Reefer")
  first.click("Save")
  first.click("Inbox")
  expect banner(first) == "Stop 2 makes it 24 pallets, and the Reefer holds 23."
}
