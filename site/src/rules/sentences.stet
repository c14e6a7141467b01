// Looks at sentences that have no heading and no count. Scanning finds no labels on those, since a
// word such as "at" is only a label on a line that's plainly about a stop.
import ./addresses { read_address }
import ./dates { Calendar }
import ./emails { Email }
import ./findings { Line }
import ./labels { Sought }
import ./layouts { Hit, Layout }
import ./values { cited_text }
import ./windows

// A layout's labels that stand within a line, such as "at" and "on".
pub type SmallWords { sought: List<Sought> }

pub fn SmallWords.new(layout: Layout) -> SmallWords {
  inline = layout.labels().filter(label => label.place == :inline)
  SmallWords { sought: inline.map(label => Sought(label)) }
}

// What they would lead to, if the line were about a stop.
pub fn SmallWords.hits_on(self, line: Line, number: Int) -> List<Hit> {
  labels.find_hits(line.tokens, number, @sought, true)
}

// The labels of each sentence like "Then on to Bolt at 20 Bay St on Jan 15", which lead to a clear
// address and a clear window.
pub fn unheaded_stops(
  email: Email,
  layout: Layout,
  calendar: Calendar,
  lines: [Line],
) -> List<List<Hit>> {
  small_words = SmallWords(layout)
  var runs = List<List<Hit>>()
  for number, line in lines {
    if line.opening is not none or not line.hits.is_empty() { continue }
    hits = small_words.hits_on(line, number)
    has_address =
      hits.any(hit => read_address(cited_text(email, [hit.source()], :address)) is not none)
    has_window = hits.any(
      hit => windows.read_window(cited_text(email, [hit.source()], :window), calendar) is not none
    )
    if has_address and has_window { runs.push(hits) }
  }

  runs
}
