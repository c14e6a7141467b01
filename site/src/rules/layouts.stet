// What the page knows about one sender's emails. It has words to look for, and no positions.
import ./amounts { Unit }
import ./phrases
import ./stops { Field, Kind, Source, Span }
import ./tokens

// Where a label stands in relation to its value.
pub table Place | description: Str {
  colon         | "before a colon"
  leading       | "before the value"
  inline        | "within a line"
  above         | "on the line above"
  trailing      | "after the number"
  column        | "heading a column"
}

pub data Label { field: Field, place: Place, text: Text }

// What a label is compared by. Only a column's name can do without a word.
pub fn Label.words(self) -> List<Text> {
  if @place == :column { phrases.name_key(tokens.tokenize(@text)) } else { phrases.words_of(@text) }
}

// The labels that together give one value, such as "Date" and "Hours". A stop needs all of them.
pub data Wording { field: Field, labels: List<Label> }

// The words that begin a stop, such as "Pickup" or "Consignee".
pub data Heading { kind: Kind, text: Text }

// How a sender writes what could be read in two ways.
pub data Habits {
  is_day_first: Bool = false,
  has_decimal_comma: Bool = false,
  bare_unit: Unit? = none,
}

// Where a sender gives pallets and weight. Those that `may_be_once` are worked out for other stops.
pub table Freight | description: Str {
  at_every_stop   | "at every stop"
  may_be_once     | "may be given once"
}

pub fn Freight.may_lack(self, field: Field) -> Bool { self == :may_be_once and field.is_amount() }

pub data Layout {
  key id: Int = 0,
  name: Text = "",
  // A domain, or a whole address. It's none if the email that it was taught on had no sender.
  company: Text? = none,
  headings: List<Heading> = [],
  wordings: List<Wording> = [],
  // The fields whose values run on over several lines.
  wrapping: List<Field> = [],
  habits: Habits = Habits {},
  freight: Freight = :at_every_stop,
}

pub fn Layout.labels(self) -> List<Label> {
  distinct(@wordings.flat_map(wording => wording.labels))
}

// Keeps the first of each item.
pub fn distinct<T: Equal + Copy + Owned>(items: [T]) -> List<T> {
  var kept = List<T>()
  for item in items {
    if not kept.has(item) { kept.push(item) }
  }

  kept
}

// A label that was found in an email. `value` is empty if nothing was written for it.
pub data Hit {
  label: Label,
  at: Span,
  value: List<Span>,
  // The lines of any unlabelled text that's straight after an address or under it, if there's no
  // telling whether that's part of it.
  left_out: List<Int> = [],
  // It's after the word "Total", so it's the whole load's wherever it stands.
  is_total: Bool = false,
}

pub fn Hit.source(self) -> Source { Source { field: @label.field, label: @at, value: @value } }

pub spec fn Hit.has_value_on(self, line: Int) -> Bool {
  every span in @value { span.line == line }
}

// A heading that was found in an email.
pub data Opening { heading: Heading, at: Span }
