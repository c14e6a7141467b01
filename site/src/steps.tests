// What the page tests share.
import test_tabs { BrowserTab, css, open_tab }
import ./rules/stops { Field }

pub fn open_load(id: Int) -> BrowserTab {
  tab = open_tab("/")
  go_to(tab, id)
  tab
}

pub fn go_to(tab: BrowserTab, id: Int) { tab.click(css(".mail[data-load='{id}']")) }

pub fn banner(tab: BrowserTab) -> Text { tab.texts(css(".banner p")).join("") }

// What each stop shows for a field.
pub fn facts(tab: BrowserTab, field: Field) -> List<Text> {
  tab.texts(css(".fact[data-pen={field.name}]"))
}

// Changes the layout of the email that's open.
pub fn choose_freight(tab: BrowserTab, choice: Str) {
  for step in ["More", "Adjust this layout"] { tab.click(step) }
  tab.type("Pallets and weight", choice)
  tab.click("Save layout")
}

// Pastes an email on a first visit.
pub fn paste(text: Str) -> BrowserTab {
  tab = open_tab("/")
  tab.paste(css("h1"), text)
  tab
}

// The same, and changes its layout to "may be given once".
pub fn paste_once(text: Str) -> BrowserTab {
  tab = paste(text)
  choose_freight(tab, "may be given once")
  tab
}

// The line and the text of each value that's highlighted.
pub fn highlighted(tab: BrowserTab) -> List<Text> {
  List.filled_by(25, at => at + 1).flat_map(line => {
    tab.texts(css(".line[data-number='{line}'] .traced")).map(text => "{line}: {text}")
  })
}
