// Turns the text that a label led to into a value. A stop and a total are read alike.
import ./amounts { Grams, Pallets, Unit }
import ./drafts { Leftovers, Value }
import ./emails { Email }
import ./layouts { Habits, Hit }
import ./phrases
import ./stops { Field, Source }

// The text at a field's sources, which is what the page highlights for it.
pub fn cited_text(email: Email, sources: [Source], field: Field) -> Text {
  parts = sources.filter(source => source.field == field).flat_map(source => {
    source.value.map(span => if field == :address and span.line == source.label.line {
      phrases.with_commas_between(email.text_at(span))
    } else {
      email.text_at(span)
    })
  })

  parts.map(part => part.trim_suffix(",")).join(if field == :address { ", " } else { " " })
}

pub fn parsed<T: Owned>(written: Value<Text>, parse: fn(Str) -> T?) -> Value<T> {
  match written {
    :known(text) => :known(parse(text) else return :missing(:unreadable(text)))
    :missing(gap) => :missing(gap)
  }
}

pub fn count_from(written: Value<Text>, unread: Leftovers) -> Value<Pallets> {
  pallets = parsed(written, amounts.read_pallets)
  if pallets is :known(_) and unread.has_second_count { :missing(:second_count) } else { pallets }
}

// A weight over this can't be one pallet's, so "8 pallets @ 16,000 lbs" is the stop's.
const heaviest_pallet_pounds = 5000

pub spec fn reads_as(weight: Str, has_comma: Bool, grams: Grams) -> Bool {
  opaque

  any unit: Unit? { amounts.read_weight(weight, unit, has_comma) == grams }
}

pub fn weight_from(
  written: Value<Text>,
  hits: [Hit],
  habits: Habits,
  unread: Leftovers,
) -> Value<Grams> {
  claim if result is :missing(:lacking(_)) { written is :missing(:lacking(_)) }
  claim if result is :known(found) {
    written is :known(text) and reads_as(text, habits.has_decimal_comma, found)
  }

  implied = unit_in_label(hits) else habits.bare_unit
  grams = parsed(written, text => amounts.read_weight(text, implied, habits.has_decimal_comma))
  :known(found) = grams else return grams
  is_light = amounts.pounds(found) <= heaviest_pallet_pounds
  if unread.is_weight_per_pallet or (unread.is_weight_joined_to_count and is_light) {
    return :missing(:per_pallet)
  }

  if unread.has_partial_weight { :missing(:partial_weight) } else { grams }
}

// A label such as "Gross (kg)" gives the unit of a bare number, but "Gross (kg/lb)" doesn't.
fn unit_in_label(hits: [Hit]) -> Unit? {
  hit = try hits.first_where(hit => hit.label.field == :weight)
  units = phrases.words_of(hit.label.text).filter_map(word => amounts.unit_named(word))
  if layouts.distinct(units) is [unit] { unit } else { none }
}
