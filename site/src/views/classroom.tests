import test_tabs { BrowserTab, css, open_tab }
import ../rules/tenders { tender_top, tender_with }
import ../samples/samples
import ../steps { banner, facts, go_to, open_load }

with test_tabs

fn word(line: Int, text: Str) -> Text { css(".line[data-number='{line}'] .word", text: text) }

fn advice(tab: BrowserTab) -> Text { tab.texts(css(".advice")).join("") }

fn harbor_lesson() -> BrowserTab {
  tab = open_load(1006)
  tab.click("Teach this layout")
  tab
}

test "four clicks teach a layout, and the sender's other email is then read too" {
  tab = harbor_lesson()
  expect advice(tab) == "Highlight the first stop's address."
  for (line, text) in [(8, "Wharf"), (10, "0800-1100"), (11, "16")] { tab.click(word(line, text)) }
  expect tab.is_disabled("Save layout")
  tab.click(word(11, "15,200"))
  expect tab.texts(css(".learned li"))[3] == "Weight “Gross wt” before a colon"
  expect advice(tab) == "Every stop is read. Check them, and save the layout."
  tab.click("Save layout")
  expect banner(tab) == "3 stops. 16 pallets on, 16 off. 33,510 lb at its heaviest."
  expect facts(tab, :address)[2]
    == "Lookout Tile & Stone, 340 Riverfront Pkwy, Chattanooga, TN 37402"
  tab.reload()
  go_to(tab, 1001)
  expect banner(tab) == "2 pallets would be left aboard: 12 picked up, and only 10 delivered."
}

test "a drag highlights just the words that it crosses" {
  tab = harbor_lesson()
  tab.drag(word(7, "Works"), word(7, "Harbor"))
  expect tab.texts(css(".word.marked")) == ["Harbor", "Tile", "Works"]
  expect advice(tab) == "Highlight the first stop's time window."
}

test "a drag that's let go outside the email highlights nothing" {
  tab = harbor_lesson()
  tab.drag(word(7, "Harbor"), css("h1"))
  tab.hover(word(8, "Wharf"))
  expect tab.count(css(".marked")) == 0
}

test "a double click makes one highlight, which can be removed" {
  tab = harbor_lesson()
  tab.double_click(word(8, "Wharf"))
  expect tab.texts(css(".learned li")) == ["Address “Location” before a colon"]
  tab.click("Remove highlight 1")
  expect advice(tab) == "Highlight the first stop's address."
}

test "a lesson outlasts a look at another email, and Cancel saves nothing" {
  tab = harbor_lesson()
  tab.click(word(8, "Wharf"))
  go_to(tab, 1007)
  go_to(tab, 1006)
  expect tab.count(css(".learned li")) == 1
  tab.click("Cancel")
  expect tab.is_visible("A layout to learn")
}

test "a renamed label can be taught with the keys alone" {
  tab = open_load(1004)
  tab.click("Teach a label")
  expect advice(tab) == "Highlight the pallet count in stop 1."
  tab.press_in("Words to highlight", "down")
  tab.press("enter")
  expect advice(tab).starts_with("There's no label by that text")
  for key in ["down", "down", "down", "down", "right", "shift+right", "enter"] { tab.press(key) }
  tab.click("Save layout")
  expect banner(tab) == "2 stops. 20 pallets on, 20 off. 33,000 lb at its heaviest."
}

fn adjust(tab: BrowserTab, id: Int) {
  go_to(tab, id)
  tab.click("More")
  tab.click("Adjust this layout")
}

test "saving a lesson keeps a label that was taught while it was open" {
  tab = open_load(1007)
  adjust(tab, 1007)
  adjust(tab, 1004)
  tab.click(word(10, "20"))
  tab.click("Save layout")
  go_to(tab, 1007)
  tab.click("Save layout")
  go_to(tab, 1004)
  expect banner(tab) == "2 stops. 20 pallets on, 20 off. 33,000 lb at its heaviest."
}

fn saved_layout(tab: BrowserTab) -> Text {
  tab.click("Layouts")
  tab.texts(css("[data-layout='4']")).join("")
}

type Change = label | forgetting | name | dates | numbers | unit | freight

fn change_layout(tab: BrowserTab, change: Change) {
  if change == :forgetting {
    for step in ["Layouts", "Forget “Due” before a colon", "Forget"] { tab.click(step) }
    return
  }

  adjust(tab, 1004)
  match change {
    :label => tab.click(word(10, "20"))
    :name => tab.type("Layout name", "Citrus")
    :dates => tab.type("3/4 means", "3 April")
    :numbers => tab.type("Numbers look like", "1.200,5")
    :freight => tab.type("Pallets and weight", "may be given once")
    else => tab.type("Weights with no unit", "are kilograms")
  }

  tab.click("Save layout")
}

test "a lesson changes only what was changed in it, whatever another tab did meanwhile" {
  set_time_limit(120s)
  (first, second) = (open_tab("/"), open_tab("/"))
  adjust(first, 1007)
  before = saved_layout(second)
  second.click("Inbox")
  change_layout(second, each(Change.all))
  changed = saved_layout(second)
  first.click("Save layout")
  expect changed != before and saved_layout(first) == changed
}

test "a lesson's own choices outlast another tab's" {
  set_time_limit(120s)
  (first, second) = (open_tab("/"), open_tab("/"))
  adjust(first, 1007)
  first.type("Layout name", "Limes")
  first.type("Weights with no unit", "are tonnes")
  change_layout(second, each(Change.name, Change.unit))
  first.click("Save layout")
  saved = saved_layout(first)
  expect saved.starts_with("Limes") and saved.ends_with("are tonnes.")
}

test "a weight with no unit is held until its unit is chosen" {
  tab = open_load(1007)
  tab.paste(css("h1"), samples.valley_reply.replace("30,600 lbs", "1000"))
  expect banner(tab) == "Stop 1: “1000” isn't a clear weight."
  tab.click("More")
  tab.click("Adjust this layout")
  tab.type("Weights with no unit", "are kilograms")
  expect facts(tab, :weight) == ["2,205 lb", "2,205 lb"]
}

test "an email of nearly the largest size can be taught" {
  set_time_limit(120s)
  tab = open_load(1007)
  terms = "\nThe carrier agrees to all of the terms that are set out in the contract of carriage."
  tab.paste(css("h1"), samples.harbor_first + terms.repeat(1150))
  tab.click("Teach this layout")
  tab.click(word(8, "Wharf"))
  tab.type("Layout name", "Harbor")
  expect facts(tab, :address)[0] == "Harbor Tile Works, 77 Wharf Ave, Savannah, GA 31408"
}

fn newco(pallets: Int, weight: Str) -> Text {
  tender_top.replace("Marisol Vega <marisol@valleycrest.example>", "desk@newco.example")
    + "\n\n"
    + """
      Load 5521
      Skids: {pallets}
      Gross: {weight} lbs

      Pickup
      Address: Acme, 15 Mill Rd, Fresno, CA 93706
      Appt: 1/12 0800-1200

      Delivery
      Address: Bolt, 20 Bay St, Reno, NV 89502
      Appt: 1/13 0600
      """
}

test "a new sender's totals are taught, whether that's chosen before the clicks or after" {
  set_time_limit(120s)
  (tab, is_chosen_first) = (open_tab("/"), each(true, false))
  tab.paste(css("h1"), newco(22, "41,500"))
  tab.click("Teach this layout")
  if is_chosen_first { tab.type("Pallets and weight", "may be given once") }
  for (line, text) in [(10, "Mill"), (11, "0800-1200"), (6, "22"), (7, "41,500")] {
    tab.click(word(line, text))
  }

  if not is_chosen_first { tab.type("Pallets and weight", "may be given once") }
  expect advice(tab) == "Every stop is read. Check them, and save the layout."
  tab.click("Save layout")
  expect tab.is_visible("Ready to release") and tab.count(css(".caution")) == 0
  expect facts(tab, :pallets) == ["22 pallets", "22 pallets"]
  expect facts(tab, :weight) == ["41,500 lb", "41,500 lb"]

  tab.paste(css("h1"), newco(18, "30,000"))
  expect banner(tab) == "2 stops. 18 pallets on, 18 off. 30,000 lb at its heaviest."
  tab.paste(css("h1"), newco(27, "30,000"))
  expect banner(tab) == "Stop 1 makes it 27 pallets, and the 53′ van holds 26."
}

test "hours on two lines of their own are taught, and are then taken in the order written" {
  tab = steps.paste(tender_with([(7, "Ready: 1/12\nOpen: 0600\nClose: 0900")]))
  tab.click("Teach a label")
  expect advice(tab) == "Highlight the time on line 8 too."
  for step in [word(8, "0600"), "Time window", word(9, "0900"), "Save layout"] { tab.click(step) }
  expect tab.is_visible("Ready to release") and tab.count(css(".caution")) == 0
  expect facts(tab, :window)[0] == "Tue Jan 12, 06:00–09:00"
  tab.paste(css("h1"), tender_with([]))
  expect tab.is_visible("Ready to release")
  tab.paste(css("h1"), tender_with([(7, "Ready: 1/12\nClose: 15:00\nOpen: 09:00")]))
  expect facts(tab, :window)[0] == "Tue Jan 12, 15:00 – Wed Jan 13, 09:00"
}
