import ./amounts { Pallets }
import ./forms { gap_after, layout, pickup, read_text, today }
import ./layouts { Heading }
import ./stops { Kind }

test "a date with no year is the nearest to the day that the email was sent" {
  for (sent, year) in [("20 Dec 2025", 2026), ("1 Jun 2025", 2025), ("unknown", 2027)] {
    stop = read_text("Subject: Limes\nDate: {sent}\n\n{pickup}").drafts[0].stop()
    expect stop?.window.opens.date == Date.of(year, 3, 4)
  }
}

test "of two headings that begin alike, the longer decides a stop's kind" {
  longer = Heading { kind: :pickup, text: "Drop - Reload" }
  both = Layout { ..layout, headings: layout.headings + [longer] }
  email = Email(pickup.replace("Pickup", "Drop - Reload"))
  expect read_email(email, both, today).drafts[0].kind == :pickup
}

test "a stop under an unknown heading holds the email, and a total doesn't" {
  unknown = pickup.replace("Pickup", "Crossdock")
  expect read_text(each("{pickup}\n{unknown}", "{unknown}\n{pickup}", "{pickup}{unknown}")).route()
    is none
  expect read_text("{pickup}\nIn all\nPallets: 4\nWeight: 900 lb").route()?.size == 1
}

test "a stop with no heading holds the email, even with remarks between its lines" {
  scattered = pickup.replace("Pickup", "Crossdock").replace("\n", "\n\nCall first\n")
  expect read_text("{pickup}\n{scattered}").route() is none
}

data Planned { kind: Kind, pallets: Pallets, pounds: u16, turn: u8 }

// The labelled lines come in a different order from one stop to the next.
fn Planned.lines(self) -> List<Text> {
  labelled: List<Text> = [
    "Site: 1 Dock Rd",
    "Date: 3/4",
    "Hours: 8-12",
    "Pallets: {@pallets}",
    "Weight: {Int(@pounds) + 1} lb",
  ]
  heading: List<Text> = [if @kind == :pickup { "Pickup" } else { "Drop" }]
  heading + labelled[@turn % 5..] + labelled[..@turn % 5]
}

fn written(plan: [Planned]) -> List<Text> { plan.flat_map(stop => stop.lines()) }

test "the stops are those that were written, whatever is quoted round them" (
  plan: List<Planned>,
  older: List<Planned>,
) {
  marked = written(older).map(line => "> {line}").join("\n")
  text = "{marked}\n{written(plan).join("\n")}\nOn Monday, Ann wrote:\n{written(older).join("\n")}"
  route = read_text(text).route() else panic("every stop is complete")
  expect route.map(stop => (stop.kind, stop.pallets, amounts.pounds(stop.grams)))
    == plan.map(stop => (stop.kind, stop.pallets, Int(stop.pounds) + 1))
}

test "losing any one label or heading leaves no route" (
  first: Planned,
  rest: List<Planned>,
  pick: u16,
) {
  var lines = written([first] + rest)
  at = Int(pick) % lines.size
  lines[at] = Text(lines[at].cut(':').1 else "")
  expect read_text(lines.join("\n")).route() is none
}

test "a stop that has any one of its lines quoted isn't read" (
  first: Planned,
  rest: List<Planned>,
  pick: u16,
) {
  var lines = written([first] + rest)
  at = Int(pick) % lines.size
  lines[at] = "> {lines[at]}"
  expect read_text(lines.join("\n")).route() is none
}

// How something that isn't a stop may begin, under one.
table Aside | opening: Str {
  signature | "\nThanks,\nValley Crest Packing\n"
  spaced    | "\n\nThanks,\n\nAnn\n\nPhone: 555\n\n"
  ruled_off | "-- \nAnn\n"
  job_title | "\nAnn Ruiz | Dispatch | Valley Crest\n"
  one_line  | "\nValley Crest Packing | "
  totals    | "\nLOAD TOTALS\n"
  titled    | "\n*Load totals:*\n\n"
  billing   | "\nBill to: Valley Crest\n"
  after_po  | "\nPO: 4471\n\nRegards\n"
  thanks    | "Thanks,\nAnn\n"
  named     | "Thank you! Ann Ruiz\n"
  regards   | "*Best regards*\nValley Crest Packing | "
  best      | "Best,\nAnn\n"
  phone     | "Sent from my iPhone\n"
  all_stops | "LOAD TOTALS\n"
  same_line | "Totals: "
  grand     | "Grand total - "
}

test "a stop has just its own labels, whatever is under it" (
  plan: [Planned; 3],
  aside: Aside,
  is_spaced: Bool,
) {
  (short, lost) = (each(0..3), each(1..=5))
  var text = ""
  for at, stop in plan {
    var lines = stop.lines()
    below = if at == short { aside.opening + lines.remove(lost) } else { "" }
    lines.insert(2, "PO: 4471")
    text += "{lines.join(if is_spaced { "\n\n" } else { "\n" })}\n{below}\n"
  }

  found = read_text(text)
  label = Text(plan[short].lines()[lost].cut(':').0)
  named: List<Text> = if label == "Weight" { [label, "Gross (kg)"] } else { [label] }
  expect found.drafts.size == 3
  for at, draft in found.drafts {
    gaps = Field.all.filter_map(field => draft.gap(field))
    if at == short { expect gaps == [:no_label(named)] } else { expect gaps.is_empty() }
  }
}

test "a line that only begins like a sign-off or a total doesn't end a stop" {
  line = each("Best Buy", "Total Wine", "Total cases: 400", "Cheers Liquor", "Thanks for calling")
  expect gap_after("Pallets: 4", "{line}\nPallets: 4", :pallets) is none
}
