import ./amounts { Grams, Pallets }
import ./drafts { Gap, Value }
import ./explaining
import ./layouts { Heading, Label, Wording }
import ./stops { Kind, Source }

const today = Date { year: 2027, month: 3, day: 1 }

fn wording(field: Field, texts: [Text]) -> Wording {
  Wording { field, labels: texts.map(text => Label { field, place: :colon, text }) }
}

const layout = Layout {
  headings: [Heading { kind: :pickup, text: "Pickup" }, Heading { kind: :delivery, text: "Drop" }],
  wordings: [
    wording(:address, ["Site"]),
    wording(:window, ["Date", "Hours"]),
    wording(:pallets, ["Pallets"]),
    wording(:weight, ["Weight"]),
    wording(:weight, ["Gross (kg)"]),
  ],
}

const pickup = "Pickup\nSite: 12  Main St\nDate: 3/4\nHours: 8-12\nPallets: 4\nWeight: 900 lb\n"

fn read_text(text: Str) -> Reading { read_email(Email(text), layout, today) }

fn gap_after(written: Str, instead: Str, field: Field) -> Gap? {
  reading = read_text(pickup.replace(written, instead))
  if reading.route() is none { reading.drafts[0].gap(field) } else { none }
}

test "a stop is read, and knows where each value came from" {
  stop = read_text(pickup).drafts[0].stop() else panic("it's complete")
  expect (stop.kind, stop.address, stop.pallets) == (:pickup, "12 Main St", 4)
  expect stop.window.show() == "Thu Mar 4, 08:00–12:00"
  expect amounts.pounds(stop.grams) == 900
  expect stop.sources[3] == Source {
    field: :pallets,
    label: Span { line: 4, start: 0, end: 7 },
    value: [Span { line: 4, start: 9, end: 10 }],
  }
}

test "a label may give the unit" {
  expect read_text(pickup.replace("Weight: 900 lb", "Gross (kg): 900")).drafts[0].grams
    == :known(900_000)
}

test "a layout's unit is only used if neither the text nor its label has one" {
  in_tonnes = Layout { ..layout, habits: layouts.Habits { bare_unit: :tonne } }
  weight = each("Weight: 2", "Gross (kg): 2000", "Weight: 2000 kg", "Gross (kg): 2 t")
  email = Email(pickup.replace("Weight: 900 lb", weight))
  expect read_email(email, in_tonnes, today).drafts[0].grams == :known(2_000_000)
}

fn grams_under(label: Str, value: Str) -> Value<Grams> {
  taught = Layout { ..layout, wordings: layout.wordings + [wording(:weight, [label])] }
  email = Email(pickup.replace("Weight: 900 lb", "{label}: {value}"))
  read_email(email, taught, today).drafts[0].grams
}

test "a label that offers kilograms or pounds doesn't make a number pounds" {
  expect grams_under("Gross (kg/lb)", "900") == :missing(:unreadable("900"))
}

test "a label gives a unit only if all its units agree" {
  units = [("lb", 907), ("lbs", 907), ("kg", 2000), ("kilos", 2000), ("t", 2_000_000)]
  ((first, grams), (second, other)) = (each(units), each(units))
  label = "Gross ({first}{each("/", " or ")}{second})"
  expect grams_under(label, "2")
    == if grams == other { :known(Grams(grams)) } else { :missing(:unreadable("2")) }
  expect grams_under(label, "2 kg") == :known(2000)
}

test "a date with no year is the nearest to the day that the email was sent" {
  for (sent, year) in [("20 Dec 2025", 2026), ("1 Jun 2025", 2025), ("unknown", 2027)] {
    stop = read_text("Subject: Limes\nDate: {sent}\n\n{pickup}").drafts[0].stop()
    expect stop?.window.opens.date == Date.of(year, 3, 4)
  }
}

test "an address that's still to be confirmed isn't read" {
  address = "{each("TBD", "TBA", "tbc")}, Reno"
  expect gap_after("12  Main St", address, :address) == :unreadable(address)
}

test "an address that points to another stop isn't read" {
  expect gap_after("12  Main St", "Same as stop 2", :address) == :unreadable("Same as stop 2")
}

test "a digit or a comma doesn't make a place of words that aren't one" {
  words = each(
    "Same as above",
    "SAME AS PICKUP",
    "See BOL",
    "See attached",
    "To be confirmed",
    "To be advised",
    "T.B.D.",
    "Will advise",
    "7am sharp",
    "14:00 appt",
  )

  address = "{words}{each(" 2", " #4471", ", call first", ", Reno")}"
  expect gap_after("12  Main St", address, :address) == :unreadable(address)
}

test "an address is read though it has some of those words" {
  address = each(
    "See's Candies, 210 El Camino Real",
    "Same Day Foods, 4 Elm St",
    "12 Main St, Reno, NV 89502 (same as last week)",
  )

  expect gap_after("12  Main St", address, :address) is none
}

test "of two headings that begin alike, the longer decides a stop's kind" {
  longer = Heading { kind: :pickup, text: "Drop - Reload" }
  both = Layout { ..layout, headings: layout.headings + [longer] }
  email = Email(pickup.replace("Pickup", "Drop - Reload"))
  expect read_email(email, both, today).drafts[0].kind == :pickup
}

test "a value in the usual place isn't read without its label" {
  expect gap_after("Pallets: ", each("", "Cases: ", "Empty pallets: "), :pallets)
    == :no_label(["Pallets"])
  expect gap_after("Hours: ", "Closed: ", :window) == :no_label(["Hours"])
}

test "a value that's repeated, blank or unclear isn't read" {
  expect gap_after("Pallets: 4", "Pallets: 4\nPallets: 5", :pallets) == :repeated("Pallets")
  expect gap_after("Pallets: 4", "Pallets:", :pallets) == :blank
  expect gap_after("900 lb", "900", :weight) == :unreadable("900")
  expect gap_after("12  Main St", "Same as last time", :address) == :unreadable("Same as last time")
}

test "a stop under an unknown heading holds the email, and a total doesn't" {
  unknown = pickup.replace("Pickup", "Crossdock")
  expect read_text(each("{pickup}\n{unknown}", "{unknown}\n{pickup}", "{pickup}{unknown}")).route()
    is none
  expect read_text("{pickup}\nIn all\nPallets: 4\nWeight: 900 lb").route()?.size == 1
}

test "a stop with no heading holds the email, even with remarks between its lines" {
  scattered = pickup.replace("Pickup", "Crossdock").replace("\n", "\n\nCall first\n")
  expect read_text("{pickup}\n{scattered}").route() is none
}

data Planned { kind: Kind, pallets: Pallets, pounds: u16, turn: u8 }

// The labelled lines come in a different order from one stop to the next.
fn Planned.lines(self) -> List<Text> {
  labelled: List<Text> = [
    "Site: 1 Dock Rd",
    "Date: 3/4",
    "Hours: 8-12",
    "Pallets: {@pallets}",
    "Weight: {Int(@pounds) + 1} lb",
  ]
  heading: List<Text> = [if @kind == :pickup { "Pickup" } else { "Drop" }]
  heading + labelled[@turn % 5..] + labelled[..@turn % 5]
}

fn written(plan: [Planned]) -> List<Text> { plan.flat_map(stop => stop.lines()) }

test "the stops are those that were written, whatever is quoted round them" (
  plan: List<Planned>,
  older: List<Planned>,
) {
  marked = written(older).map(line => "> {line}").join("\n")
  text = "{marked}\n{written(plan).join("\n")}\nOn Monday, Ann wrote:\n{written(older).join("\n")}"
  route = read_text(text).route() else panic("every stop is complete")
  expect route.map(stop => (stop.kind, stop.pallets, amounts.pounds(stop.grams)))
    == plan.map(stop => (stop.kind, stop.pallets, Int(stop.pounds) + 1))
}

test "losing any one label or heading leaves no route" (
  first: Planned,
  rest: List<Planned>,
  pick: u16,
) {
  var lines = written([first] + rest)
  at = Int(pick) % lines.size
  lines[at] = Text(lines[at].cut(':').1 else "")
  expect read_text(lines.join("\n")).route() is none
}

test "a stop that has any one of its lines quoted isn't read" (
  first: Planned,
  rest: List<Planned>,
  pick: u16,
) {
  var lines = written([first] + rest)
  at = Int(pick) % lines.size
  lines[at] = "> {lines[at]}"
  expect read_text(lines.join("\n")).route() is none
}

test "a value under its label isn't taken from a quoted line" {
  expect gap_after("Pallets: 4", "Pallets:\n4", :pallets) is none
  expect gap_after("Pallets: 4", each("Pallets:\n> 4", "Pallets:\nAnn wrote:\n4"), :pallets)
    == :blank
  found = read_text(pickup.replace("Main St", "Main St,\n> Reno, NV 89502"))
  expect found.drafts[0].address == :known("12 Main St")
}

// How something that isn't a stop may begin, under one.
table Aside | opening: Str {
  signature | "\nThanks,\nValley Crest Packing\n"
  spaced    | "\n\nThanks,\n\nAnn\n\nPhone: 555\n\n"
  ruled_off | "-- \nAnn\n"
  job_title | "\nAnn Ruiz | Dispatch | Valley Crest\n"
  one_line  | "\nValley Crest Packing | "
  totals    | "\nLOAD TOTALS\n"
  titled    | "\n*Load totals:*\n\n"
  billing   | "\nBill to: Valley Crest\n"
  after_po  | "\nPO: 4471\n\nRegards\n"
  thanks    | "Thanks,\nAnn\n"
  named     | "Thank you! Ann Ruiz\n"
  regards   | "*Best regards*\nValley Crest Packing | "
  best      | "Best,\nAnn\n"
  phone     | "Sent from my iPhone\n"
  all_stops | "LOAD TOTALS\n"
  same_line | "Totals: "
  grand     | "Grand total - "
}

test "a stop has just its own labels, whatever is under it" (
  plan: [Planned; 3],
  aside: Aside,
  is_spaced: Bool,
) {
  (short, lost) = (each(0..3), each(1..=5))
  var text = ""
  for at, stop in plan {
    var lines = stop.lines()
    below = if at == short { aside.opening + lines.remove(lost) } else { "" }
    lines.insert(2, "PO: 4471")
    text += "{lines.join(if is_spaced { "\n\n" } else { "\n" })}\n{below}\n"
  }

  found = read_text(text)
  label = Text(plan[short].lines()[lost].cut(':').0)
  named: List<Text> = if label == "Weight" { [label, "Gross (kg)"] } else { [label] }
  expect found.drafts.size == 3
  for at, draft in found.drafts {
    gaps = Field.all.filter_map(field => draft.gap(field))
    if at == short { expect gaps == [:no_label(named)] } else { expect gaps.is_empty() }
  }
}

test "a line that only begins like a sign-off or a total doesn't end a stop" {
  line = each("Best Buy", "Total Wine", "Total cases: 400", "Cheers Liquor", "Thanks for calling")
  expect gap_after("Pallets: 4", "{line}\nPallets: 4", :pallets) is none
}

test "an address doesn't run on into a signature" {
  text =
    pickup.replace("Site: 12  Main St\n", "") + "Site: 12 Main St\nThanks,\nAnn\nReno, NV 89502"
  found = read_text(text).drafts[0]
  expect found.address == :known("12 Main St") and found.leftovers.address_lines.is_empty()
}

type Name = alpha | bravo | charlie | delta
type Names = List<Name> where 1 <= it.size <= 2
type Ways = List<Names> where 1 <= it.size <= 3

test "a missing value names just those of its layout's labels that the stop lacks" (ways: Ways) {
  field = each(Field.all)
  wordings = ways.map(names => wording(field, layouts.distinct(names).map(name => Text(name.name))))
  taught = Layout { ..layout, wordings }

  // The stop has no label, or one that's never enough by itself.
  has_alpha = each(false, true) and not ways.any(names => names.all(name => name == :alpha))
  draft =
    read_email(Email(if has_alpha { "Drop\nAlpha: 4" } else { "Drop" }), taught, today).drafts[0]
  for name in Name.all {
    is_lacking = ways.any(names => names.has(name)) and not (has_alpha and name == :alpha)
    mentions = explaining.describe(draft, field).split_text("“{name.name}”").size - 1
    expect mentions == if is_lacking { 1 } else { 0 }
  }
}
