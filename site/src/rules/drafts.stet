// What reading an email gives: its stops and its totals, each of whose values is either known or
// missing for a reason.
import ./amounts { Grams, Pallets }
import ./stops { Field, Kind, Origins, Source, Span, Stop }
import ./windows { TimeWindow }

pub type Value<T> = known(T) | missing(Gap)

pub fn Value.gap(self) -> Gap? {
  if self is :missing(gap) { gap } else { none }
}

// Why a value is missing. `no_label` has each of the layout's labels for it that the stop lacks.
pub type Gap =
  | no_label(List<Text>)
  | repeated(label: Text)
  | blank
  | unreadable(text: Text)
  | unread_time(line: Int)
  | per_pallet
  | partial_weight
  | second_count
  | unread_amount(line: Int)
  | inside_pickup
  | lacking(Snag)

// Why a value that's lacking wasn't worked out. It's `waiting` if it needs one that's unclear.
pub type Snag = waiting | no_figure | several | too_little | too_much

// What the rest of a stop's text has, that casts doubt on its values.
pub data Leftovers {
  // The lines that weren't taken into its address, but may be part of it.
  address_lines: List<Int> = [],
  // The first line that has a time of day, and the first that has a postal code.
  time: Int? = none,
  code: Int? = none,
  is_weight_per_pallet: Bool = false,
  is_weight_joined_to_count: Bool = false,
  has_partial_weight: Bool = false,
  has_second_count: Bool = false,
  // The fields that a blank line divides from the stop's first value.
  set_apart: List<Field> = [],
  // The first line that says "canceled", even inside a value.
  canceled: Int? = none,
}

// A stop as far as it could be read.
pub data Draft {
  kind: Kind,
  address: Value<Text>,
  window: Value<TimeWindow>,
  pallets: Value<Pallets>,
  grams: Value<Grams>,
  heading: Span,
  sources: List<Source>,
  origins: Origins = Origins {},
  leftovers: Leftovers = Leftovers {},
}

pub fn Draft.gap(self, field: Field) -> Gap? {
  match field {
    :address => @address.gap()
    :window => @window.gap()
    :pallets => @pallets.gap()
    :weight => @grams.gap()
  }
}

// Its pallets or its grams.
pub fn Draft.amount(self, field: Field) -> Int? {
  match field {
    :pallets if @pallets is :known(count) => Int(count)
    :weight if @grams is :known(grams) => Int(grams)
    else => none
  }
}

pub fn Draft.lacks(self, field: Field) -> Bool { @gap(field) is some(:lacking(_)) }

pub fn Draft.stop(self) -> Stop? {
  claim (result is none) == any field: Field { @gap(field) is not none }
  claim if result is some(stop) {
    (stop.kind, stop.heading, stop.sources, stop.origins) == (@kind, @heading, @sources, @origins)
      and (@address, @window) == (:known(stop.address), :known(stop.window))
      and (@pallets, @grams) == (:known(stop.pallets), :known(stop.grams))
  }

  (:known(address), :known(window)) = (@address, @window) else return none
  (:known(pallets), :known(grams)) = (@pallets, @grams) else return none
  Stop {
    kind: @kind,
    address,
    window,
    pallets,
    grams,
    heading: @heading,
    sources: @sources,
    origins: @origins,
  }
}

pub spec fn headings(drafts: [Draft]) -> [(Kind, Span)] {
  drafts.map(draft => (draft.kind, draft.heading))
}

// A count or a weight for the whole load. Its amount is a number of pallets or of grams.
pub data Total { field: Field, line: Int, amount: Value<Int>, sources: List<Source> }

// Its pallets, or its weight to the nearest pound.
pub fn Total.figure(self) -> Int? {
  :known(amount) = @amount else return none
  if @field == :weight { amounts.pounds(amount) } else { amount }
}
