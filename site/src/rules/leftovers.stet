// Looks through the rest of a stop's text, for anything that casts doubt on its values. None of it
// is ever read as a value.
import ./blocks { Block }
import ./drafts { Leftovers }
import ./fidelity
import ./findings { Line }
import ./hours
import ./layouts { Hit }
import ./neighbors { Word }
import ./postal_codes
import ./rates
import ./stops { Field }
import ./tokens { Token }

pub fn find(lines: [Line], block: Block) -> Leftovers {
  claim (result.canceled is none) == fidelity.is_uncanceled(lines, block.opening.at)

  words = neighbors.words_in(lines, block.opening.at.line, block.end(lines), block.hits)
  stretches = neighbors.stretches(words)
  Leftovers {
    ..beside_amounts(lines, words, block.hits),
    address_lines: block.hits.flat_map(hit => hit.left_out),
    time: hours.first_unread(lines, words, stretches),
    code: stretches.first_where(
      stretch => stretch.field is none and postal_codes.has_code(stretch.tokens, [])
    )?.line,
    set_apart: set_apart(lines, block),
    canceled: canceled_line(lines, block),
  }
}

// Just the doubts about a count and a weight, which a total can have too.
pub fn beside_amounts(lines: [Line], words: [Word], hits: [Hit]) -> Leftovers {
  Leftovers {
    is_weight_per_pallet: rates.has_rate(lines, hits),
    is_weight_joined_to_count: neighbors.joins_weight_to_count(words),
    has_partial_weight: neighbors.has_partial_weight(words),
    has_second_count: neighbors.has_second_count(words),
  }
}

pub fn says_canceled(line: [Token]) -> Bool {
  line.any(token => token.text is "canceled" | "cancelled")
}

fn canceled_line(lines: [Line], block: Block) -> Int? {
  claim (result is none) == fidelity.is_uncanceled(lines, block.opening.at)

  for at in block.opening.at.line..block.end(lines) {
    if says_canceled(lines[at].tokens) { return at }
  }

  none
}

fn set_apart(lines: [Line], block: Block) -> List<Field> {
  first = block.hits.filter_map(hit => hit.value.first()?.line).min() else return []
  run = lines[first..block.end(lines)].find_where(line => line.is_blank()) else return []
  beyond = block.hits.filter(hit => hit.value.any(span => span.line > first + run))
  Field.all.filter(field => beyond.any(hit => hit.label.field == field))
}
