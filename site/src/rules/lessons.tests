import ./dates
import ./windows

const today = Date { year: 2027, month: 3, day: 1 }

// Highlights the first place where each text stands.
fn teach(text: Str, highlights: [(Pen, Str)], base: Layout = Layout {}) -> Layout {
  email = Email(text)
  marks = highlights.map(((pen, wanted)) => {
    spans = wanted.lines().map(part => {
      line = email.own.find_where(own => own.contains(part)) else panic("it's in the email")
      start = email.own[line].cut_text(part).0.size
      Span { line, start, end: start + part.size }
    })

    Mark { pen, spans }
  })

  layout = learn(email, base, marks)
  Layout { ..layout, habits: guess_habits(email, layout, today) }
}

fn route(text: Str, layout: Layout) -> List<Text> {
  found = reading.read_email(Email(text), layout, today).route() else return []
  found.map(
    stop => "{stop.kind.name}; {stop.address}; {stop.window.show()}; {stop.pallets}; {amounts.pounds(stop.grams)}"
  )
}

const plain_route: List<Text> = [
  "pickup; 1 Mill Rd; Thu Mar 4, 08:00–12:00; 6; 900",
  "delivery; 2 Bay St; Fri Mar 5, 09:00–11:00; 6; 900",
]

const usual_marks: List<(Pen, Str)> = [
  (:address, "1 Mill Rd"), (:window, "3/4 8-12"), (:pallets, "6"), (:weight, "900 lb"),
]

const plain = """
  PICKUP 1
  Site: 1 Mill Rd
  When: 3/4 8-12
  Pallets: 6
  Weight: 900 lb

  DELIVERY 1
  Site: 2 Bay St
  When: 3/5 9-11
  Pallets: 6
  Weight: 900 lb
  """

test "four highlights in the first stop teach the whole email" {
  text = each(
    Text(plain),
    plain.replace("\nPallets: 6\n", "\nPallets: 6 "),
    plain.replace("Pallets: 6\nWeight: 900 lb", "Weight: 900 lb Pallets: 6"),
    plain.replace(": ", " .... "),
    plain.replace("\n", " | ").replace(" |  | ", "\n"),
    plain.replace("PICKUP 1", "Stop 1 - Pick up").replace("DELIVERY 1", "Stop 2 - Drop off"),
    "Pick up 6 pallets (900 lb) at 1 Mill Rd on 3/4 8-12.\nThen drop 6 pallets (900 lb) at 2 Bay St on 3/5 9-11.",
  )

  expect route(text, teach(text, usual_marks)) == plain_route
}

test "a later email may have more stops than the first" {
  expect route("{plain}\n\n{plain}", teach(plain, usual_marks)) == plain_route + plain_route
}

test "a usual word that doesn't begin a stop isn't learned as a heading" {
  text =
    "Origin: Fresno\nDestination: Reno\n\n" + plain.replace("When: 3/4", "Shipper: Acme\nWhen: 3/4")
  layout = teach(text, usual_marks)
  expect layout.headings.map(heading => heading.text) == ["Pickup", "Delivery"]
  expect route(text, layout) == plain_route
}

test "an unusual heading can be highlighted" {
  text = plain.replace("PICKUP", "Cueillette").replace("DELIVERY", "Livraison")
  expect route(text, teach(text, usual_marks)).is_empty()
  marks = usual_marks + [(:pickup, "Cueillette 1"), (:delivery, "Livraison")]
  expect route(text, teach(text, marks)) == plain_route
}

test "pickups and deliveries may have different labels" {
  text = plain.replace("PICKUP 1\nSite", "Shipper").replace("DELIVERY 1\nSite", "Consignee")
  expect route(text, teach(text, usual_marks)).is_empty()
  expect route(text, teach(text, usual_marks + [(:address, "2 Bay St")])) == plain_route
}

test "two highlights in one stop are parts of one value, and both are then required" {
  text = plain.replace(" 8-12", "\nHours: 8-12").replace(" 9-11", "\nHours: 9-11")
  marks = usual_marks.filter(mark => mark.0 != :window) + [(:window, "3/4"), (:window, "8-12")]
  layout = teach(text, marks)
  expect route(text, layout) == plain_route
  expect route(text.replace("Hours: 9-11\n", ""), layout).is_empty()
}

test "a highlight over several lines teaches that addresses wrap" {
  text = plain.replace(" Rd", "\nRd").replace(" St", "\nSt")
  layout = teach(text, [(Pen.address, "1 Mill\nRd")] + usual_marks[1..])
  expect route(text, layout)[1].contains("; 2 Bay, St;")
}

test "a layout can learn a renamed label, and keeps the old one" {
  renamed = plain.replace("Pallets", "Skids")
  layout = teach(renamed, [(:pallets, "6")], base: teach(plain, usual_marks))
  expect route(renamed, layout) == plain_route and route(plain, layout) == plain_route
}

test "a sender's habits are guessed from what's likely" {
  text = plain.replace("3/4", "4/3").replace("3/5", "5/3").replace("900 lb", "1.900 lb")
  layout = teach(text, [(:window, "4/3 8-12"), (:weight, "1.900 lb")])
  expect layout.habits == Habits { is_day_first: true, has_decimal_comma: true }
  expect teach(plain, usual_marks).habits == Habits {}
}

fn guessed(sent: Date, pickup: Str, delivery: Str) -> Habits {
  body = plain.replace("3/4 8", "{pickup} 8").replace("3/5 9", "{delivery} 9")
  marks = usual_marks.filter(mark => mark.0 != :window) + [(:window, "8-12")]
  teach("Subject: Limes\nDate: {sent}\n\n{body}", marks).habits
}

test "a load for next month isn't guessed to be last week's" {
  expect not guessed(Date { year: 2027, month: 1, day: 8 }, "2/1", "2/2").is_day_first
}

type Days = Int where 0 <= it <= 45

test "the guessed order of day and month never puts a load before its email" (
  ahead: Days,
  is_day_first: Bool,
) {
  sent = Date { year: 2027, month: each(1..=3), day: each(3, 8, 25) }
  day = sent.plus_days(ahead) else panic("that's a date")
  text = if is_day_first { "{day.day}/{day.month}" } else { "{day.month}/{day.day}" }
  calendar = dates.Calendar { sent, is_day_first: guessed(sent, text, text).is_day_first }
  expect windows.read_window(text, calendar) is some(window) and window.opens.date >= sent
}

test "a shipper's name at the top isn't taken for the first stop's heading" {
  layout = teach("Shipper: Acme\n\n{plain}", usual_marks)
  expect route("Shipper: Acme\n\n{plain}\n\n{plain}", layout) == plain_route + plain_route
}

fn tabled(count_name: Str, has_outer_bars: Bool = false) -> Text {
  rows: List<Text> = [
    "Type | Site | When | {count_name} | Weight",
    "PU | 1 Mill Rd | 3/4 8-12 | 6 | 900 lb",
    "DEL | 2 Bay St | 3/5 9-11 | 6 | 900 lb",
  ]

  rows.map(row => if has_outer_bars { "| {row} |" } else { row }).join("\n")
}

test "a column named “#” isn't mistaken for one named “$”" {
  expect route(tabled("$"), teach(tabled("#"), usual_marks)).is_empty()
}

test "a column named “#” can be taught in a table with outer bars" {
  text = tabled("#", has_outer_bars: true)
  expect route(text, teach(text, usual_marks)) == plain_route
}

test "a column is read just when its own name has been taught" {
  names = ["Qty", "Qty (ea)", "Cases", "#", "$", "%", "#/$"]
  (taught, written) = (each(names), each(names))
  layout = teach(tabled(taught, has_outer_bars: each(false, true)), usual_marks)
  text = tabled(written, has_outer_bars: each(false, true))
  expect route(text, layout) == if written == taught { plain_route } else { [] }
  expect route(text, teach(text, [(:pallets, "6")], base: layout)) == plain_route
  expect route(tabled(""), layout).is_empty()
}
