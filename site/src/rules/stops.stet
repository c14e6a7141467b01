// A stop, and the text that each of its values came from.
import ./amounts { Grams, Pallets }
import ./windows { TimeWindow }

pub table Kind | title: Str {
  pickup       | "Pickup"
  delivery     | "Delivery"
}

// Every stop needs all four.
pub table Field | title: Str    | noun: Str {
  address       | "Address"     | "address"
  window        | "Time window" | "time window"
  pallets       | "Pallets"     | "pallet count"
  weight        | "Weight"      | "weight"
}

// These two can be added up, so they can have a total and be worked out.
pub fn Field.is_amount(self) -> Bool { self is :pallets | :weight }

// A stretch of one line of an email, in bytes. Lines count from 0.
pub data Span { line: Int, start: Int, end: Int }

pub fn Span.overlaps(self, other: Span) -> Bool {
  @line == other.line and @start < other.end and other.start < @end
}

// A label and the text that it led to, which has a span for each of its lines.
pub data Source { field: Field, label: Span, value: List<Span> }

// Where the whole load's count or weight was taken from.
pub type Basis = sum(of: Kind) | total(List<Source>)

// A value that the stop doesn't state comes from the load's figure, and the other stops of its
// kind.
pub type Origin = stated | worked_out(Basis) | estimated(Basis)

pub fn Origin.basis(self) -> Basis? {
  if self is :worked_out(basis) | :estimated(basis) { basis } else { none }
}

pub data Origins { pallets: Origin = :stated, weight: Origin = :stated }

pub fn Origins.of_field(self, field: Field) -> Origin {
  match field {
    :pallets => @pallets
    :weight => @weight
    :address | :window => :stated
  }
}

// `heading` is the text that says whether it's a pickup or a delivery.
pub data Stop {
  kind: Kind,
  address: Text,
  window: TimeWindow,
  pallets: Pallets,
  grams: Grams,
  heading: Span,
  sources: List<Source>,
  origins: Origins = Origins {},
}

pub fn Stop.is_estimated(self) -> Bool { @origins.weight is :estimated(_) }
