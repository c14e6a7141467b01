// What scanning found on each line of an email, which is all that the later steps look at.
import ./emails { Email }
import ./layouts { Hit, Opening }
import ./phrases
import ./stops { Span }
import ./tokens { Token }

pub data Line {
  tokens: List<Token>,
  opening: Opening?,
  hits: List<Hit>,
  // Its cells that are under a name such as "Open".
  hours_cells: List<Span>,
  // It's a row that wasn't read, since that line above it named the columns again.
  second_names: Int?,
}

// A ruled line, such as the "--" above a signature, counts as blank.
pub fn Line.is_blank(self) -> Bool { @tokens.all(token => token.shape == :symbol) }

// Whether its first word is one of a stop's labels, or it's a row under them.
pub fn Line.starts_with_hit(self) -> Bool {
  start = @tokens.first_where(token => token.shape == :word)?.start
  @hits.any(hit => not hit.is_total and (hit.label.place == :column or start == hit.at.start))
}

fn Line.starts_with_total(self) -> Bool {
  says_total = @tokens.first_where(token => token.shape == :word)?.says_total() == true
  @hits.any(hit => hit.is_total and (hit.label.place == :column or says_total))
}

pub fn Line.starts_unlabelled(self) -> Bool {
  @opening is none and is_plain(@tokens) and not @starts_with_hit() and not @starts_with_total()
}

// A value is on the line of its hit, or runs on from it without passing a heading, a sign-off or a
// blank line.
pub spec fn runs_on(lines: [Line], first: Int, last: Int) -> Bool {
  0 <= first <= last < lines.size
    and every at in first..=last { not lines[at].is_blank() }
    and every at in first + 1..=last {
      lines[at].opening is none and not phrases.begins_closing(lines[at].tokens)
    }
}

// Its label may be further up, at the top of a column.
pub spec fn is_in_place(lines: [Line], number: Int, hit: Hit) -> Bool {
  0 <= hit.at.line <= number < lines.size
    and not lines[hit.at.line].is_blank()
    and every span in hit.value { runs_on(lines, number, span.line) }
}

pub spec fn has_hits_in_place(lines: [Line]) -> Bool {
  every number, line in lines {
    every hit in line.hits { is_in_place(lines, number, hit) }
  }
}

pub spec fn has_headings_in_place(lines: [Line]) -> Bool {
  every number, line in lines {
    if line.opening is some(opening) { opening.at.line == number and not line.is_blank() }
  }
}

pub spec fn has_only_own_words(lines: [Line], email: Email) -> Bool {
  every number, line in lines { line.is_blank() or email.is_own(number) }
}

// Whether a line has something to say, and is neither labelled nor a sign-off.
pub fn is_plain(line: [Token]) -> Bool {
  first = line.find_where(token => token.shape != :symbol) else return false
  if phrases.begins_closing(line) { return false }
  line[first].text == "attn" or not phrases.starts_any_label(line, first)
}
