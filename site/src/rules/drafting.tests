import ./explaining
import ./forms { gap_after, layout, pickup, read_text, today, wording }
import ./reading { read_email }
import ./stops { Span }
import ./tenders { tender, tender_stops }

test "a stop is read, and knows where each value came from" {
  stop = read_text(pickup).drafts[0].stop() else panic("it's complete")
  expect (stop.kind, stop.address, stop.pallets) == (:pickup, "12 Main St", 4)
  expect stop.window.show() == "Thu Mar 4, 08:00–12:00"
  expect amounts.pounds(stop.grams) == 900
  expect stop.sources[3] == Source {
    field: :pallets,
    label: Span { line: 4, start: 0, end: 7 },
    value: [Span { line: 4, start: 9, end: 10 }],
  }
}

test "a value in the usual place isn't read without its label" {
  expect gap_after("Pallets: ", each("", "Cases: ", "Empty pallets: "), :pallets)
    == :no_label(["Pallets"])
  expect gap_after("Hours: ", "Closed: ", :window) == :no_label(["Hours"])
}

test "a value that's repeated, blank or unclear isn't read" {
  expect gap_after("Pallets: 4", "Pallets: 4\nPallets: 5", :pallets) == :repeated("Pallets")
  expect gap_after("Pallets: 4", "Pallets:", :pallets) == :blank
  expect gap_after("900 lb", "900", :weight) == :unreadable("900")
  expect gap_after("12  Main St", "Same as last time", :address) == :unreadable("Same as last time")
}

test "a delivery with no window isn't held for just a pickup's label" {
  expect explaining.why_held(tender(tender_stops.replace("Due: 1/14 6-9am\n", "")))
    == "Stop 2: No “Ready” or “Due” label."
}

type Name = alpha | bravo | charlie | delta
type Names = List<Name> where 1 <= it.size <= 2
type Ways = List<Names> where 1 <= it.size <= 3

test "a missing value names just those of its layout's labels that the stop lacks" (ways: Ways) {
  field = each(Field.all)
  wordings = ways.map(names => wording(field, layouts.distinct(names).map(name => Text(name.name))))
  taught = Layout { ..layout, wordings }

  // The stop has no label, or one that's never enough by itself.
  has_alpha = each(false, true) and not ways.any(names => names.all(name => name == :alpha))
  draft =
    read_email(Email(if has_alpha { "Drop\nAlpha: 4" } else { "Drop" }), taught, today).drafts[0]
  for name in Name.all {
    is_lacking = ways.any(names => names.has(name)) and not (has_alpha and name == :alpha)
    mentions = explaining.describe(draft, field).split_text("“{name.name}”").size - 1
    expect mentions == if is_lacking { 1 } else { 0 }
  }
}
