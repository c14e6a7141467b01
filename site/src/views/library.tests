import test_tabs { css, open_tab }
import ../steps { banner, choose_freight }

with test_tabs

test "a layout shows what it knows" {
  tab = open_tab("/")
  tab.click("Layouts")
  expect tab.texts(css("[data-layout='5'] dd"))[..3] == ["“PU”", "“DEL”", "“Site” heading a column"]
  expect tab.has_text(css("[data-layout='5']"), "3/4 is 3 April. Numbers look like 1.200,5.")
}

test "forgetting a label holds the emails that need it" {
  tab = open_tab("/")
  for step in ["Layouts", "Forget “Due” before a colon", "Forget", "Inbox"] { tab.click(step) }
  expect banner(tab) == "Stop 3: No “Ready” label."
}

test "deleting a layout leaves its released load alone" {
  tab = open_tab("/")
  for step in ["Release", "Close", "Layouts", "Delete Valley Crest", "Delete", "Inbox"] {
    tab.click(step)
  }

  expect tab.texts(css(".mail .badge"))[..4] == ["Released", "To teach", "To teach", "To teach"]
}

test "a layout starts with pallets and weight at every stop, and keeps another choice" {
  tab = open_tab("/")
  choose_freight(tab, "may be given once")
  tab.reload()
  tab.click("Layouts")
  expect tab.has_text(css("[data-layout='4']"), "Pallets and weight may be given once.")
  expect tab.has_text(css("[data-layout='5']"), "Pallets and weight at every stop.")
}
