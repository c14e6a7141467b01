// A stop, and the text that each of its values came from.
import ./amounts { Grams, Pallets }
import ./windows { TimeWindow }

pub table Kind | title: Str {
  pickup       | "Pickup"
  delivery     | "Delivery"
}

// Every stop needs all four.
pub table Field | title: Str    | noun: Str {
  address       | "Address"     | "address"
  window        | "Time window" | "time window"
  pallets       | "Pallets"     | "pallet count"
  weight        | "Weight"      | "weight"
}

// A stretch of one line of an email, in bytes. Lines count from 0.
pub data Span { line: Int, start: Int, end: Int }

pub fn Span.overlaps(self, other: Span) -> Bool {
  @line == other.line and @start < other.end and other.start < @end
}

// A label and the text that it led to, which has a span for each of its lines.
pub data Source { field: Field, label: Span, value: List<Span> }

// `heading` is the text that says whether it's a pickup or a delivery.
pub data Stop {
  kind: Kind,
  address: Text,
  window: TimeWindow,
  pallets: Pallets,
  grams: Grams,
  heading: Span,
  sources: List<Source>,
}
