import json
import test_tabs { css, open_tab }
import ../rules/crafted
import ../rules/desk { Request }
import ../rules/emails { Email }
import ../rules/loads
import ../rules/reading
import ../rules/tenders { tender_stops, tender_top }
import ../samples/samples
import ../steps { banner }

with test_tabs

test "only a screenful is drawn of a long email, its warnings or a long line" {
  set_time_limit(120s)
  tab = open_tab("/")
  tab.paste(css("h1"), crafted.text_of(each("warnings of canceling", "one line of words")))
  expect 0 < tab.count(css(".line")) < 500 and tab.count(css(".caution")) < 500
  for step in ["More", "Adjust this layout"] { tab.click(step) }
  expect 0 < tab.count(css(".word")) < 5000
}

test "a value leads to its line, though that wasn't drawn yet" {
  set_time_limit(120s)
  tab = open_tab("/")
  tab.paste(css("h1"), "{tender_top}\n\n{"Hello\n".repeat(2000)}{tender_stops}")
  expect tab.count(css("#line-2012")) == 0
  tab.click("Thu Jan 14, 06:00–09:00")
  expect tab.texts(css("#line-2012")) == ["Due: 1/14 6-9am"]
}

test "a load that was released with over 200 stops stays released, and all of it prints" {
  set_time_limit(120s)
  var saved = samples.first_desk()
  text = "{tender_top}\n\n{"{tender_stops}\n\n".repeat(101)}"
  found = reading.read_email(Email(text), saved.layouts[0], samples.received)
  released = loads.check(found.route() else panic("it's read"), saved.trailers[0])
  saved.requests = [Request { id: 1, text, received: samples.received, trailer_id: 1, released }]

  tab = open_tab("/")
  tab.store(:unsent, "desk", json.encode(saved))
  tab.reload()
  expect banner(tab).starts_with("202 stops.") and 0 < tab.count(css(".stop")) < 202
  tab.click("Driver sheet")
  tab.set_printing(true)
  expect tab.count(css(".orders")) == 202
}
