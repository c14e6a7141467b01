// Pallet counts and weights, as shippers write them.

pub type Pallets = Int where 1 <= it <= 9999

// Weights are kept in grams, so that adding up converted kilograms doesn't gain or lose a pound.
pub type Grams = Int where 1 <= it <= 1_000_000_000

const micrograms_per_pound = 453_592_370

pub table Unit | label: Str  | micrograms: Int {
  pound        | "pounds"    | micrograms_per_pound
  kilogram     | "kilograms" | 1_000_000_000
  tonne        | "tonnes"    | 1_000_000_000_000
}

// "Ton" is left out on purpose, since it's 2,000 lb to one shipper and 1,000 kg to another.
pub table unit_named(word: Str) -> Unit? {
  "lb" or "lbs" or "pound" or "pounds" or "#" => :pound
  "kg" or "kgs" or "kilo" or "kilos" or "kilograms" => :kilogram
  "t" or "mt" or "tonne" or "tonnes" or "metric tons" => :tonne
  else                                        => none
}

// Any of these is read beside a count. Only the usual ones are looked for in text that wasn't read,
// where any figure on their line holds a stop.
type Usage = usual | rare

table pallet_word_usage(singular: Str) -> Usage? {
  "pallet" or "plt" or "skid"             => :usual
  "pal" or "skd" or "palette" or "tarima" => :rare
  else                                    => none
}

pub fn is_pallet_word(word: Str) -> Bool { pallet_word_usage(word.trim_suffix("s")) is not none }

pub fn is_usual_pallet_word(word: Str) -> Bool {
  pallet_word_usage(word.trim_suffix("s")) == :usual
}

// A pound is 453.59237 grams.
pub spec fn is_nearest_pound(weight: Int, grams: Int) -> Bool {
  (weight * 45_359_237 - grams * 100_000).abs() * 2 < 45_359_237
}

// Rounds to the nearest pound.
pub fn pounds(grams: Int) -> Int { (grams * 100_000 + 22_679_618).floor_div(45_359_237) }

// Rounds to the nearest gram.
pub fn grams_in(weight: Int) -> Int { (weight * 45_359_237 + 50_000).floor_div(100_000) }

pub fn show_weight(grams: Int) -> Text { "{pounds(grams).with_commas()} lb" }

// What goes before a weight.
pub fn hedge(is_estimate: Bool) -> Str {
  if is_estimate { "about " } else { "" }
}

const numerals = ascii_set("0123456789., ")

// Splits "1,200 LBS." into "1,200" and "lbs".
fn number_and_rest(text: Str) -> (Text, Text) {
  plain = text.trim().trim_suffix(".")
  end = plain.bytes.skip(0, numerals)
  (plain[..end].trim(), plain[end..].lower_ascii())
}

// Anything but a whole number and a word for pallets is refused, so "10-12" is never read as 10.
pub fn read_pallets(text: Str) -> Pallets? {
  (number, rest) = number_and_rest(text)
  if not rest.is_empty() and not is_pallet_word(rest) { return none }
  Pallets.of(try number.to_int())
}

// `implied` is the unit of a number that's written without one.
pub fn read_weight(text: Str, implied: Unit?, has_decimal_comma: Bool) -> Grams? {
  (number, rest) = number_and_rest(text)
  unit = try if rest.is_empty() { implied } else { unit_named(rest) }

  // "4.200 kg" is 4,200 in the other notation, and taking it for 4.2 would overload the truck.
  decimals = number.cut(if has_decimal_comma { ',' } else { '.' }).1
  if unit != :tonne and decimals?.size == 3 { return none }

  thousandths = try read_thousandths(number, has_decimal_comma)
  nanograms = try thousandths.checked_mul(unit.micrograms)
  Grams.of((nanograms / 500_000_000 + 1) / 2)
}

fn read_thousandths(number: Str, has_decimal_comma: Bool) -> Int? {
  (whole, fraction) = number.cut(if has_decimal_comma { ',' } else { '.' })
  decimals = fraction else ""
  if decimals.size > 3 { return none }

  // Thousands come in threes, which stops "12,5" from being read as 125.
  spaced = whole.replace(if has_decimal_comma { "." } else { "," }, " ")
  groups = spaced.split(' ').list()
  if groups.size > 1
      and (groups[0].size is not 1..=3 or groups[1..].any(group => group.size != 3)) {
    return none
  }

  "{groups.join("")}{decimals.pad_end(3, fill: '0')}".to_int()
}
