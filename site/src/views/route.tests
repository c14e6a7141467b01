import test_tabs { css }
import ../samples/samples
import ../steps { banner, facts, open_load }

with test_tabs

test "time order frees a held load, and the email's order can be had back" {
  tab = open_load(1002)
  expect tab.is_visible("Stop 3 closes before stop 2 opens.")
  tab.click("Put in time order")
  expect facts(tab, :pallets) == ["8 pallets", "6 pallets", "14 pallets"]
  expect banner(tab) == "3 stops. 14 pallets on, 14 off. 28,000 lb at its heaviest."
  tab.click("Use the email's order")
  expect banner(tab) == "Stop 2 delivers 14 pallets, with only 8 aboard."
}

test "a delivery that's moved ahead of its pickup holds the load" {
  tab = open_load(1005)
  tab.press_in(css("li:has([data-stop='2']) button:not(.fact)"), "space")
  tab.press("up")
  tab.press("space")
  expect banner(tab) == "Stop 1 delivers 18 pallets, with only 0 aboard."
}

test "a correction is read in place of the original, which can be brought back" {
  tab = open_load(1003)
  tab.click("Correct the text")
  tab.type("Email text", samples.nordlac.replace("12 600", "11 600").replace("15 750", "14 750"))
  tab.click("Save correction")
  expect banner(tab) == "4 stops. 20 pallets on, 20 off. 44,092 lb at its heaviest."
  expect tab.is_visible("This text was corrected by hand")
  for step in ["More", "Correct the text", "Back to the original", "Save correction"] {
    tab.click(step)
  }

  expect banner(tab).contains("46,297") and tab.count(css(".corrections")) == 0
}
