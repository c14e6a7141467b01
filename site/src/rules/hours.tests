// A stop with a date alone is open at any time, so none of its times may go unread.
import ./explaining { cautions, why_held }
import ./reviews { Review }
import ./tenders { feed_run, paper_run, ready, reviewed, tender, tender_stops }

fn with_lines(lines: Str, hours: Str = "") -> Review {
  tender(tender_stops.replace("1/12 6-9am", "1/12{hours}\n{lines}"))
}

fn unread_on(line: Int) -> Text { "Stop 1: The time on line {line} wasn't read." }

fn is_open_all_day(found: Review) -> Bool {
  ready(found, :window).first()?.ends_with("any time") == true and cautions(found).is_empty()
}

test "hours with no colon hold a stop that has a date alone" {
  lines = each(
    "Open: 0600\nClose: 0900",
    "Appt time: 0730",
    "Appt: 1400 hrs",
    "Appt: 730am",
    "Hours: 0600 thru 0900",
    "Hours: 7a until 3p",
  )

  expect why_held(with_lines(lines)) == unread_on(8)
  expect is_open_all_day(with_lines(each("PO: 1430", "Dock: 7a", "Phone: 559-555-1200")))
}

// Each slot has just its date, and two more columns follow it.
fn with_columns(names: Str, mill: Str, maple: Str) -> Review {
  text = paper_run.replace("Slot", "Slot | {names}").replace("07h00-09h00", "| {mill}")
  reviewed(text.replace("08h00-10h00", "| {maple}"))
}

test "so do hours in columns that haven't been taught" {
  expect why_held(with_columns("Open | Close", "0700 | 0900", "0800 | 1000")) == unread_on(6)
}

test "so do hours that were taken into the address" {
  expect why_held(reviewed(feed_run.replace("on Jan 13 7-9am", "by 9am on Jan 13"))) == unread_on(5)
}
