import test_tabs { BrowserTab, css, open_tab }
import ../rules/tenders { bare_drop, second_pickup, split_table, split_tender, split_with }
import ../steps { banner, choose_freight, facts, highlighted, paste_once }

with test_tabs

fn aboard(tab: BrowserTab) -> List<Text> { tab.texts(css(".stop figcaption span:last-child")) }

test "a tender with one weight is ready once its layout allows that, and says what's estimated" {
  tab = open_tab("/")
  tab.paste(css("h1"), split_tender)
  expect banner(tab) == "Stop 2: No “Weight” label."
  choose_freight(tab, "may be given once")
  tab.reload()
  expect banner(tab) == "3 stops. 22 pallets on, 22 off. 41,500 lb at its heaviest."
  expect tab.count(css(".caution")) == 0
  expect facts(tab, :weight) == ["41,500 lb", "about 18,863 lb", "about 22,637 lb"]
  expect aboard(tab) == ["41,500 lb", "about 22,637 lb", "0 lb"]
}

test "the driver's sheet says “about” for an estimate" {
  tab = paste_once(split_tender)
  tab.click("Release")
  expect tab.texts(css(".orders p:last-child")) == [
    "Load 22 pallets, 41,500 lb. Leave with 22 pallets, 41,500 lb.",
    "Unload 10 pallets, about 18,863 lb. Leave with 12 pallets, about 22,637 lb.",
    "Unload 12 pallets, about 22,637 lb. Leave empty.",
  ]

  expect tab.texts(css(".steps figcaption span:last-child"))
    == ["41,500 lb", "about 22,637 lb", "0 lb"]
}

test "a weight that's worked out exactly has no “about”" {
  tab = paste_once(split_with([(14, "Pallets: 10\nWeight: 20,000 lbs"), (19, "")]))
  expect facts(tab, :weight) == ["41,500 lb", "20,000 lb", "21,500 lb"]
  expect aboard(tab) == ["41,500 lb", "21,500 lb", "0 lb"]
}

test "what's aboard is exact again once every estimate is delivered" {
  last = "DELIVERY 3\nAddress: Dane, 9 Ash St\nDue: 1/15 6-9am\nPallets: 2\nWeight: 1,500 lbs"
  tab = paste_once(split_with([(19, "Pallets: 10\n\n{last}")]))
  expect aboard(tab) == ["41,500 lb", "about 21,500 lb", "1,500 lb", "0 lb"]
}

test "moving a pickup ahead of the estimates frees its load" {
  tab = paste_once(second_pickup)
  expect banner(tab).starts_with("Stop 3 is a pickup after stop 2")
  tab.click("Put in time order")
  expect banner(tab) == "4 stops. 24 pallets on, 24 off. 44,000 lb at its heaviest."
  expect facts(tab, :weight) == ["41,500 lb", "2,500 lb", "about 18,333 lb", "about 25,667 lb"]
}

test "sentences and tables have their missing values worked out on the page" {
  sentences = paste_once(bare_drop)
  expect banner(sentences) == "2 stops. 8 pallets on, 8 off. 16,000 lb at its heaviest."
  expect facts(paste_once(split_table), :weight)
    == ["27,778 lb", "about 11,574 lb", "about 16,204 lb"]
}

test "a worked-out value looks different, and leads to every value that it came from" {
  tab = paste_once(split_tender)
  expect tab.texts(css(".fact.worked")) == ["about 18,863 lb", "about 22,637 lb"]
  tab.hover("about 18,863 lb")
  expect highlighted(tab) == ["9: 41,500 lbs", "14: 10", "19: 12"]
  tab.hover("10 pallets")
  expect highlighted(tab) == ["14: Pallets", "14: 10"]
}

test "a value leads to its total, even once it's released" {
  tab = paste_once(
    "{split_with([(8, ""), (9, "")])}\n\nTotal pallets: 22\nTotal weight: 41,500 lbs"
  )
  if each(false, true) {
    for step in ["Release", "Close"] { tab.click(step) }
  }

  expect tab.texts(css("[data-stop='1'] .worked")) == ["22 pallets", "41,500 lb"]
  tab.hover("41,500 lb")
  expect highlighted(tab) == ["20: 41,500 lbs"]
  expect tab.attribute("41,500 lb", "data-tip")
    == "Worked out from Line 20, Total weight: “41,500 lbs”"
}

test "a thousand pallets aboard have their comma" {
  tab = steps.paste(tenders.called_off.replace("Pallets: 10", "Pallets: 1200"))
  expect tab.texts(css("[data-stop='1'] .truck b")) == ["1,200", "9,000"]
}
