// Works out which words begin a stop, from how the labels repeat under them.
import ./blocks
import ./emails { Email }
import ./headings
import ./layouts { Heading, Label }
import ./scanning
import ./stops { Kind }
import ./tables
import ./tokens { Token }

const pickup_words: List<Text> = [
  "Pickup", "Pick up", "PU", "P/U", "Shipper", "Origin", "Collect", "Collection", "Loading",
  "Pickup at", "Pick up at", "Pickup from", "Pick up from", "Collect from", "Load at", "Ship from",
]

const delivery_words: List<Text> = [
  "Delivery", "Deliver", "DEL", "Drop", "Drop off", "Dropoff", "Consignee", "Receiver",
  "Destination", "Unload", "Unloading", "Deliver to", "Delivery to", "Drop at", "Unload at",
  "Ship to",
]

const lead_ins: List<Text> = [
  "", "Stop ", "Type ", "Stop type ", "First ", "Second ", "Then ", "Final ",
]

fn usual_headings() -> List<Heading> {
  Kind.all.flat_map(kind => {
    words = if kind == :pickup { pickup_words } else { delivery_words }
    lead_ins.flat_map(lead_in => words.map(word => Heading { kind, text: lead_in + word }))
  })
}

const usual = usual_headings()

pub fn is_usual(line: [Token]) -> Bool { headings.find_opening(line, 0, usual, false) is not none }

// The usual words for a pickup or a delivery that begin this email's lines, in order.
fn candidates(email: Email, known: [Heading]) -> List<Heading> {
  lines = email.own.map(line => tokens.tokenize(line))
  headers = tables.find_headers(lines)
  var found = List<Heading>()
  for number, line in lines {
    is_row = headers[number] is not none
    if headings.find_opening(line, number, known, is_row) is not none { continue }
    opening = headings.find_opening(line, number, usual, is_row) else continue
    if not found.has(opening.heading) { found.push(opening.heading) }
  }

  found
}

// Returns `known`, and the usual words that this email needs as well. Not all of those begin a
// stop: under "PICKUP 1" there may be a "Shipper:". So a word is dropped if the stops read just as
// well without it, unless it's the last of its kind.
pub fn learn_headings(email: Email, take known: List<Heading>, wanted: [Label]) -> List<Heading> {
  guessed = candidates(email, known)
  var kept = known + guessed
  for guess in reverse guessed {
    fewer = kept.filter(heading => heading != guess)
    if not fewer.any(heading => heading.kind == guess.kind) { continue }
    if outline(email, fewer, wanted) == outline(email, kept, wanted) { kept = fewer }
  }

  kept
}

// Each stop's kind and labels, with no mark between one stop and the next. Joining two halves of a
// stop leaves this as it was, and joining two stops doesn't, since a label is listed once for each.
fn outline(email: Email, known: [Heading], wanted: [Label]) -> List<(Kind, Label)> {
  blocks.group(scanning.scan(email, known, wanted, [])).blocks.flat_map(block => {
    found = layouts.distinct(block.hits.map(hit => hit.label))
    found.map(label => (block.opening.heading.kind, label))
  })
}
