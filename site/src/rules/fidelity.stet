// What the claims mean when they say that a stop is true to its email. Nothing here runs.
import ./blocks { Block }
import ./emails { Email }
import ./scanning { Line }
import ./stops { Kind, Source, Span }

// The kind and the place of each heading that was found, in the email's order.
pub spec fn headings(lines: [Line]) -> [(Kind, Span)] {
  blocks.openings(lines).map(opening => (opening.heading.kind, opening.at))
}

// None of a stop's heading, labels and values is quoted, or is in the email's header.
pub spec fn is_unquoted(email: Email, heading: Span, sources: [Source]) -> Bool {
  email.is_own(heading.line) and every source in sources {
    email.is_own(source.label.line) and every span in source.value { email.is_own(span.line) }
  }
}

pub proof fn block_is_unquoted(email: Email, lines: [Line], block: Block) {
  require scanning.has_only_own_words(lines, email)
  require scanning.has_headings_in_place(lines) and scanning.has_hits_in_place(lines)
  require any line in lines { line.opening == block.opening }
  require every hit in block.hits { blocks.is_within(lines, block.opening, hit) }
  claim is_unquoted(email, block.opening.at, block.sources())
}
