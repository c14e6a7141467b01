// Works out which words begin a stop, from how the labels repeat under them.
import ./blocks
import ./emails { Email }
import ./headings { SoughtHeading }
import ./layouts { Freight, Heading, Label }
import ./phrases
import ./scanning
import ./stops { Kind }
import ./tables
import ./tokens { Token }

const pickup_words: List<Text> = [
  "Pickup", "Pick up", "PU", "P/U", "Shipper", "Origin", "Collect", "Collection", "Loading",
  "Pickup at", "Pick up at", "Pickup from", "Pick up from", "Collect from", "Load at", "Ship from",
]

const delivery_words: List<Text> = [
  "Delivery", "Deliver", "DEL", "Drop", "Drop off", "Dropoff", "Consignee", "Receiver",
  "Destination", "Unload", "Unloading", "Deliver to", "Delivery to", "Drop at", "Unload at",
  "Ship to",
]

const lead_ins: List<Text> = [
  "", "Stop ", "Type ", "Stop type ", "First ", "Second ", "Then ", "Final ",
]

fn usual_headings() -> List<Heading> {
  Kind.all.flat_map(kind => {
    words = if kind == :pickup { pickup_words } else { delivery_words }
    lead_ins.flat_map(lead_in => words.map(word => Heading { kind, text: lead_in + word }))
  })
}

const usual = headings.seek(usual_headings())
const first_words = layouts.distinct(usual.map(one => one.words[0]))

// Those whose words are all on this line, which spares trying hundreds on each.
fn usual_on(line: [Token]) -> List<SoughtHeading> {
  if not line.any(token => first_words.has(token.text)) { return [] }
  present = Set.of(line.map(token => token.text))
  usual.filter(one => one.words.all(word => present.has(word)))
}

pub fn is_usual(line: [Token]) -> Bool {
  headings.find_opening(line, 0, usual_on(line), false) is not none
}

// A heading that stands by itself is likelier than one that's a label too, such as "Shipper:".
// The least likely is a label that only starts with a usual word, such as "Pickup address:".
type Rank = alone | label | longer_label

// The headings that this email may have, with the likeliest first.
fn candidates(email: Email, known: [Heading], leads: [Text]) -> List<Heading> {
  lines = email.own.map(line => tokens.tokenize(line))
  headers = tables.find_headers(lines)
  sought = headings.seek(known, before: leads)
  var found = List<(Rank, Heading)>()
  for number, line in lines {
    is_row = headers[number] is not none
    if headings.find_opening(line, number, sought, is_row) is not none { continue }
    found.push(candidate_on(email.own[number], line, is_row) else continue)
  }

  Set.of(found.sorted_by(one => Int(one.0)).map(one => without_lead(one.1, leads))).keys()
}

// "Drop" finds both "Drop at" and "Drop 8 pallets at", if it may stand straight before the "at".
fn without_lead(heading: Heading, leads: [Text]) -> Heading {
  (text, some(last)) = heading.text.cut_last(' ') else return heading
  shorter = Heading { ..heading, text }
  if leads.has(last) and usual.any(one => one.heading == shorter) { shorter } else { heading }
}

fn candidate_on(text: Str, line: [Token], is_row: Bool) -> (Rank, Heading)? {
  (label, value) = text.cut(':')
  if headings.find_opening(line, 0, usual_on(line), is_row) is some(opening) {
    is_label = value is not none and opening.at.end == label.size
    return (if is_label { :label } else { :alone }, opening.heading)
  }

  words = phrases.words_as_written(label)
  start = try usual_on(line)
    .map(one => one.heading)
    .first_where(heading => words.lower_ascii().starts_with("{heading.text.lower_ascii()} "))
  if value is none { none } else { (:longer_label, Heading { kind: start.kind, text: words }) }
}

// Each guess is tried by reading the whole email again, so a long one gets fewer. That's 6 at the
// size limit, and 30 or more for a usual email.
fn most_guesses(email: Email) -> Int { 700_000 / (email.own.sum(line => line.size + 1) + 15_000) }

// Returns `known`, and the usual words that this email needs as well. Not all of those begin a
// stop: under "PICKUP 1" there may be a "Shipper:". So a word is dropped if the stops read just as
// well without it, unless it's the last of its kind.
pub fn learn_headings(
  email: Email,
  take known: List<Heading>,
  wanted: [Label],
  freight: Freight,
) -> List<Heading> {
  var guessed = candidates(email, known, headings.address_leads(wanted, freight))
  guessed.truncate(most_guesses(email))
  if guessed.is_empty() { return known }

  var kept = known + guessed
  whole = outline(email, kept, wanted, freight)
  for guess in reverse guessed {
    fewer = kept.filter(heading => heading != guess)
    if not fewer.any(heading => heading.kind == guess.kind) { continue }
    if outline(email, fewer, wanted, freight) == whole { kept = fewer }
  }

  kept
}

// Each stop's kind and labels, with no mark between one stop and the next. Joining two halves of a
// stop leaves this as it was, and joining two stops doesn't, since a label is listed once for each.
fn outline(
  email: Email,
  known: [Heading],
  wanted: [Label],
  freight: Freight,
) -> List<(Kind, Label)> {
  lines = scanning.scan(email, known, wanted, [], freight: freight)
  blocks.group(lines, freight: freight).blocks.flat_map(block => {
    found = layouts.distinct(block.hits.map(hit => hit.label))
    found.map(label => (block.opening.heading.kind, label))
  })
}
