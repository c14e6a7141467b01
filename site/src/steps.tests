// What the page tests share.
import test_tabs { BrowserTab, css, open_tab }
import ./rules/stops { Field }

pub fn open_load(id: Int) -> BrowserTab {
  tab = open_tab("/")
  go_to(tab, id)
  tab
}

pub fn go_to(tab: BrowserTab, id: Int) { tab.click(css(".mail[data-load='{id}']")) }

pub fn banner(tab: BrowserTab) -> Text { tab.texts(css(".banner p")).join("") }

// What each stop shows for a field.
pub fn facts(tab: BrowserTab, field: Field) -> List<Text> {
  tab.texts(css(".fact[data-pen={field.name}]"))
}
