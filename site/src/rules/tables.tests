import ./explaining { why_held }
import ./tenders { cole_row, paper_run, ready, reviewed, said, second_leg }

const names = "Type | Site | Slot | Skids | Gross (kg)"

fn renamed_on(line: Int) -> Text {
  "Line {line} seems to name the columns again. It has a figure or a colon, so the rows under it weren't read."
}

test "a second table isn't read by the first one's names" {
  in_pounds = "Site | Slot | Skids | Gross (lb)"
  expect why_held(reviewed("{paper_run}\n\nDay 2 | Type | {in_pounds}\n{second_leg}"))
    == renamed_on(9)
  expect ready(reviewed("{paper_run}\n\n{names}\n{second_leg}"), :weight)[2] == "8,818 lb"
  expect why_held(reviewed("{paper_run}\n{cole_row}\nDay 2 | {in_pounds}\n{second_leg}", skips: [
    7,
  ])) == renamed_on(9)
}
