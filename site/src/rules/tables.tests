import ../samples/samples
import ./explaining { why_held }
import ./layouts { Freight }
import ./reviews { Review }
import ./tenders { cole_row, paper_run, ready, reviewed, said, second_leg }

const names = "Type | Site | Slot | Skids | Gross (kg)"

fn second_names_on(line: Int) -> Text {
  "Line {line} seems to name the columns again. It has a figure or a colon, so the rows under it weren't read."
}

test "a second table isn't read by the first one's names" {
  in_pounds = "Site | Slot | Skids | Gross (lb)"
  expect why_held(reviewed("{paper_run}\n\nDay 2 | Type | {in_pounds}\n{second_leg}"))
    == second_names_on(9)
  expect ready(reviewed("{paper_run}\n\n{names}\n{second_leg}"), :weight)[2] == "8,818 lb"
  expect why_held(reviewed("{paper_run}\n{cole_row}\nDay 2 | {in_pounds}\n{second_leg}", skips: [
    7,
  ])) == second_names_on(9)
}

table Figure | before: Str | after: Str {
  none_added | ""          | ""
  numbered   | ""          | " 2"
  leading    | "2 "        | ""
  thousands  | ""          | " (1,000)"
  colon      | ""          | ":"
}

test "no row is read by an earlier table's names, whatever figures the new ones have" (
  figures: [Figure; 5],
  is_renamed: [Bool; 5],
  has_known_headings: Bool,
  is_under_skip: Bool,
  freight: Freight,
) {
  old_names = ["Type", "Site", "Slot", "Skids", "Gross (kg)"]
  new_names = ["Kind", "Place", "When", "Count", "Gross (lb)"]
  cells = List.filled_by(5, at => {
    name = if is_renamed[at] { new_names[at] } else { old_names[at] }
    "{figures[at].before}{name}{figures[at].after}"
  })

  line = each(
    "Day 2 | {cells.join(" | ")}",
    "14/01 | {cells.join(" | ")} | Notes",
    "Day 2 | {cells[1..].join(" | ")}",
  )
  rows = if has_known_headings {
    second_leg
  } else {
    second_leg.replace("PU", "P/U").replace("DEL", "Drop")
  }

  text = "{paper_run}\n{if is_under_skip { cole_row } else { "" }}\n{line}\n{rows}"
  found = reviewed(text, skips: [7], freight: freight)
  expect found.verdict is not :ready(_)
  for draft in found.lineup {
    expect draft.sources.all(source => source.value.all(span => span.line < 9))
  }
}

test "a line that doesn't name columns leaves the rows under it as they were" {
  line = each(
    "Day 2",
    "Day 2 | Thursday",
    "Total | | | 12 | 6 000",
    "---|---|---|---|---",
    "Note | call 555-1212 | ask for Bo",
  )
  expect ready(reviewed("{paper_run}\n\n{line}\n{second_leg}"), :weight)
    == ["13,228 lb", "13,228 lb", "8,818 lb", "8,818 lb"]
}

test "a skipped row that looks like names leaves the rows under it as they were" {
  row = each(
    "DEL | Cole, 3 Oak St | TBD | TBD | TBD",
    "DEL | Site 4 | Slot 2 | 2 skids | TBD",
    "DEL | Cole | Dock 3 | Troy | canceled | call Bo",
  )

  expect said(reviewed("{paper_run}\n{row}\n{second_leg}", skips: [7]))
    == ["4 stops. 20 pallets on, 20 off. 13,228 lb at its heaviest."]
}

test "names with a figure hold nothing once clear ones follow, or if their rows are skipped" {
  top = "{paper_run}\n\nDay 2 | {names}"
  expect ready(reviewed("{top}\n{names}\n{second_leg}"), :weight).size == 4
  expect ready(reviewed("{top}\n{second_leg}", skips: [9, 10]), :weight).size == 2
  expect ready(reviewed("{paper_run}\n\nLuc | Dispatch | Nordlac | Tel 555-1212"), :weight).size
    == 2
}

fn with_row_added(cells: Str, is_type_first: Bool) -> Review {
  rows = [
    ("Type", "Site | Slot | Skids | Gross (kg)"),
    ("PU", "Acme, 1 Mill Rd | 12/01 | 4 | 400"),
    ("DEL", "Bolt, 3 Bay St | 13/01 | 4 | 400"),
    ("PU", cells),
  ]

  lines =
    rows.map(((kind, rest)) => if is_type_first { "{kind} | {rest}" } else { "{rest} | {kind}" })
  reviewed("From: luc@nordlac.example\n\n{lines.join("\n")}\n\nLuc | Dispatch | Nordlac")
}

test "a row that can't be read holds its load, though the other rows balance" {
  cells = each(
    "Cole, Reno | TBD | TBD | TBD",
    "Cole | 2 Elm St | 12/01 | 5 | 500",
    "Cole, 2 Elm St | 5 | 500",
    "Total Wine, 2 Elm St | 12/01 | TBD | 500",
  )

  found = with_row_added(cells, each(true, false))
  expect found.verdict == :incomplete and found.reading.drafts.size == 3
}

test "the names of a table's columns don't begin a stop" {
  summary = "Pickup | Delivery | Miles\nFresno | Reno | 300\n"
  expect why_held(reviewed(samples.valley_run.replace("Morning!", summary))) is none
}
