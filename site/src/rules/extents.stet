// Decides where a value ends, if there's unlabelled text after it on its line or under it.
import ./findings { Line, is_in_place, is_plain }
import ./labels
import ./layouts { Hit }
import ./phrases { span_of }
import ./postal_codes { has_code }
import ./stops { Field, Span }
import ./tokens { Token }

// What a value takes beyond the text that its label first led to: some more parts of its own line,
// and a number of the lines under it. `left_out` is as in a Hit.
data Extent { parts: List<List<Token>> = [], lines: Int = 0, left_out: List<Int> = [] }

// A line's hits, each with the whole of its value.
pub fn whole_hits(lines: [Line], number: Int, wrapping: [Field]) -> List<Hit> {
  proved require 0 <= number < lines.size
  proved require every hit in lines[number].hits {
    is_in_place(lines, number, hit) and not lines[number].is_blank()
  }

  claim every hit in result { is_in_place(lines, number, hit) }

  line = lines[number]
  last = line.hits.last() else return []
  free = free_lines(lines[number + 1..])
  usual = usual_lines(line.tokens, last, free, wrapping)
  address = line.hits.find_last_where(hit => hit.label.field == :address)
  List.filled_by(line.hits.size, index => {
    extent = if index == address {
      address_extent(lines, number, index, free, usual)
    } else {
      usual_extent(line, number, index, usual)
    }

    extended(line.hits[index], number, extent, free)
  })
}

// An address ends at its postal code, whatever is usual for its sender. If it has none within
// reach, it ends as other values do, and an unlabelled line under that may be the rest of it.
fn address_extent(
  lines: [Line],
  number: Int,
  index: Int,
  free: [List<Token>],
  usual: Int,
) -> Extent {
  line = lines[number]
  parts = parts_after(line, index)
  reach = if can_run_on(line.hits, index, usual) { free.size } else { 0 }
  if count_to_code(line.tokens, line.hits[index], parts + free[..reach]) is some(count) {
    taken = min(count, parts.size)
    return Extent { parts: parts[..taken], lines: count - taken }
  }

  var extent = usual_extent(line, number, index, usual)
  below = number + 1 + usual
  if lines.get(below)?.starts_unlabelled() == true { extent.left_out.push(below) }
  extent
}

// An address can go on under a form's other labels, if the last of those needs no lines. It can't
// from a table's cell or the middle of a sentence.
fn can_run_on(hits: [Hit], index: Int, usual: Int) -> Bool {
  place = hits[index].label.place
  place != :column and (index == hits.size - 1 or (usual == 0 and place != :inline))
}

// How many of the parts and lines after an address it needs to reach its postal code.
fn count_to_code(labelled: [Token], address: Hit, after: [List<Token>]) -> Int? {
  own = labelled.filter(token => address.value.any(span => span.start <= token.start < span.end))
  if has_code(own, []) { return 0 }
  for at, text in after {
    if has_code(text, if at == 0 { own } else { after[at - 1] }) { return at + 1 }
  }

  none
}

// The line's last value takes the `usual` lines, and no value takes any parts.
fn usual_extent(line: Line, number: Int, index: Int, usual: Int) -> Extent {
  is_cut_short =
    line.hits[index].label.field == :address and not parts_after(line, index).is_empty()
  Extent {
    lines: if index == line.hits.size - 1 { usual } else { 0 },
    left_out: if is_cut_short { [number] } else { [] },
  }
}

// How many lines carry on a line's last value, or hold it if only its label is on that line. An
// address also goes on after a comma, and over indented lines.
fn usual_lines(labelled: [Token], last: Hit, free: [List<Token>], wrapping: [Field]) -> Int {
  if last.label.place is :column | :trailing { return 0 }
  if wrapping.has(last.label.field) { return free.size }
  needed = if last.value.is_empty() { min(free.size, 1) } else { 0 }
  if last.label.field != :address { return needed }
  for at in needed..free.size {
    ending = if at == 0 { labelled.last()?.text } else { free[at - 1].last()?.text }
    if ending != "," and free[at][0].start <= labelled[0].start { return at }
  }

  free.size
}

// The lines before the next heading, label or blank line.
fn free_lines(rest: [Line]) -> List<List<Token>> {
  end = rest.find_where(
    line => line.opening is not none or not line.hits.is_empty() or not is_plain(line.tokens)
  )
  rest[..end else rest.size].map(line => line.tokens)
}

// The unlabelled parts that bars, bullets or tabs divide from a value, up to the line's next label.
fn parts_after(line: Line, index: Int) -> List<List<Token>> {
  var parts = List<List<Token>>()
  hit = line.hits[index]
  if hit.label.place == :column { return parts }
  start = line.tokens.partition_point(token => token.start < (hit.value.last() else hit.at).end)
  var end = line.tokens.size
  if line.hits.get(index + 1) is some(next) {
    limit = min(next.at.start, (next.value.first() else next.at).start)
    end = line.tokens.partition_point(token => token.start < limit)
  }

  rest = line.tokens[start..max(start, end)]
  for at, token in rest {
    if phrases.is_separator(token.text) {
      parts.push([])
    } else if (token.shape == :word and parts.is_empty())
        or (token.gap > 1 and phrases.starts_any_label(rest, at)) {
      break
    } else if not parts.is_empty() {
      parts[parts.size - 1].push(token)
    }
  }

  parts.retain(part => part.any(token => token.shape != :symbol))
  parts.truncate(parts.find_where(part => not is_plain(part)) else parts.size)
  parts
}

fn extended(take hit: Hit, number: Int, extent: Extent, free: [List<Token>]) -> Hit {
  claim result.at == hit.at
  claim every span in result.value {
    hit.value.has(span) or number <= span.line <= number + free.size
  }

  // The parts stay one span, since a line may have thousands.
  if extent.parts.last()?.last_where(token => not labels.is_loose_end(token)) is some(last) {
    start = hit.value.first()?.start else extent.parts[0][0].start
    hit.value = [Span { line: number, start, end: last.end }]
  }

  for at, text in free[..extent.lines] {
    hit.value.push(span_of(text, number + 1 + at, 0, text.size))
  }

  hit.left_out = extent.left_out
  hit
}
