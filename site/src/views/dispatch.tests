import csv
import test_tabs { BrowserTab, css, open_tab }
import ../rules/tenders { split_tender }
import ../rules/tenders
import ../samples/samples
import ../steps { choose_freight, go_to, open_load, paste_once }

with test_tabs

fn release(tab: BrowserTab) {
  tab.click("Release")
  tab.click("Close")
}

test "only released loads have rows, and each row leads back to its email" {
  tab = open_load(1003)
  tab.click("Dispatch rows")
  expect tab.is_disabled("Download CSV")
  tab.click("Inbox")
  tab.type("Trailer", "48′ flatbed")
  release(tab)
  go_to(tab, 1007)
  tab.click("Dispatch rows")
  rows = tab.texts(css("tbody tr"))
  expect rows.size == 4
  expect rows[2]
    == "L-1003 3 Delivery Maple Press, 55 Pine St, Burlington, VT 2027-01-13 08:00 2027-01-13 10:00 5 11,574 15 34,723"
  tab.click(css("tbody tr:first-child button"))
  expect tab.is_visible("L-1003 · luc@nordlac.example")
}

test "a search exports the whole of each load that it finds" {
  tab = open_load(1007)
  release(tab)
  go_to(tab, 1005)
  release(tab)
  tab.click("Dispatch rows")
  tab.type(css("input[type=search]"), "Portland")
  test_tabs.wait(1s)
  tab.click("Copy rows")
  cells = clipboard_text.read(tab.copied() else "")
  expect cells.map(row => row[..13].join("|")) == [
    "load|stop|type|address|opens|closes|pallets|weight_lb|pallets_aboard|weight_aboard_lb|trailer|sender|subject",
    "L-1005|1|Pickup|Valley Crest Packing, 410 Orchard Rd, Fresno, CA 93706|2027-01-11 08:00|2027-01-11 12:00|18|30600|18|30600|53′ van|marisol@valleycrest.example|RE: Tender 88190, lemons",
    "L-1005|2|Delivery|Rose City Produce, 61 Marine Dr, Portland, OR 97217|2027-01-13 00:00|2027-01-13 10:00|18|30600|0|0|53′ van|marisol@valleycrest.example|RE: Tender 88190, lemons",
  ]
}

data Exported { address: Text, source: Text }
Exported is csv.Csv

test "the file cites its sources, and can't smuggle in a formula" {
  tab = open_tab("/")
  tab.paste(css("h1"), samples.valley_reply.replace("Rose City", "=Rose City"))
  release(tab)
  tab.click("Dispatch rows")
  tab.click("Download CSV")
  rows = csv.decode<Exported>(tab.downloads()[0].body.utf8_lossy(), ',')
  expect rows.size == 2 and rows[1].address.starts_with("'=Rose")
  expect rows[1].source.ends_with("Line 16, Pallets: “18”; Line 17, Weight: “30,600 lbs”")
}

fn copied_rows(tab: BrowserTab) -> Text {
  tab.click("Dispatch rows")
  tab.click("Copy rows")
  tab.copied() else panic("they were copied")
}

test "a released load's rows outlast all that's done to its trailer, its layout and other loads" {
  tab = open_load(1007)
  release(tab)
  rows = copied_rows(tab)
  expect clipboard_text.read(rows).size == 6

  tab.click("Inbox")
  go_to(tab, 1005)
  for step in ["Release", "Close", "Recall", "Trailers"] { tab.click(step) }
  tab.type(css("[data-trailer='1'] [name=pallets]"), "1")
  tab.click("Save")
  tab.click(css("[data-trailer='1'] button", text: "Delete"))
  for step in ["Layouts", "Forget “Due” before a colon", "Forget", "Inbox"] { tab.click(step) }
  go_to(tab, 1007)
  for step in ["More", "Delete email", "Undo"] { tab.click(step) }
  tab.reload()
  expect copied_rows(tab) == rows
}

test "a load that one tab releases can't be corrected or released again in the others" {
  (first, correcting, watching) = (open_load(1007), open_load(1007), open_load(1007))
  for step in ["More", "Correct the text"] { correcting.click(step) }
  correcting.type("Email text", "Canceled")
  expect correcting.count("Save correction") == 1 and watching.count("Release") == 1

  release(first)
  expect correcting.count("Save correction") == 0 and watching.count("Release") == 0
  expect clipboard_text.read(copied_rows(first)).size == 6

  watching.click("Recall")
  expect first.is_disabled("Download CSV")
}

test "an estimate's row has plain numbers and says where they came from, whatever its layout is now" {
  tab = paste_once(split_tender)
  release(tab)
  copied = copied_rows(tab)
  rows = clipboard_text.read(copied)[1..]
  expect rows.map(row => "{row[7]} {row[9]}") == ["41500 41500", "18863 22637", "22637 0"]
  expect rows[1][13].ends_with(
    "Line 14, Pallets: “10”; Estimated from Line 9, Weight: “41,500 lbs”; Line 14, Pallets: “10”; Line 19, Pallets: “12”"
  )

  tab.click("Inbox")
  go_to(tab, 1007)
  choose_freight(tab, "at every stop")
  tab.reload()
  expect steps.facts(tab, :weight) == ["41,500 lb", "about 18,863 lb", "about 22,637 lb"]
  expect copied_rows(tab) == copied
}

test "an address of parts and lines is whole on the sheet and in its row, if it has a code" {
  text = tenders.tender_with([(6, "Address: Acme DC 2 · 15 Mill Rd\nFresno, CA 93706")])
  whole = "Acme DC 2, 15 Mill Rd, Fresno, CA 93706"
  tab = steps.paste(text)
  expect tab.count(css(".caution")) == 0
  tab.click("Release")
  expect tab.texts(css(".orders"))[0].contains(whole)
  for step in ["Close", "Dispatch rows", "Download CSV"] { tab.click(step) }
  row = csv.decode<Exported>(tab.downloads()[0].body.utf8_lossy(), ',')[0]
  expect row.address == whole
  expect row.source.starts_with("Line 6, Address: “Acme DC 2 · 15 Mill Rd Fresno, CA 93706”")

  tab.click("Inbox")
  tab.paste(css("h1"), text.replace(" 93706", "").replace("88300", "88301"))
  expect steps.facts(tab, :address)[0] == "Acme DC 2"
  expect tab.texts(css(".caution")) == [
    "Line 6 has more that was left out of stop 1's address, but may be part of it.",
    "Line 7 was left out of stop 1's address, but may be part of it.",
  ]
}
