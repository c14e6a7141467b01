// Groups the labels that were found under the headings that they follow.
import ./emails { Email }
import ./findings { Line }
import ./layouts { Freight, Hit, Label, Opening }
import ./phrases
import ./stops { Field, Kind, Source, Span }

pub data Block { opening: Opening, hits: List<Hit> }

pub spec fn Block.sources(self) -> [Source] {
  @hits.map(hit => Source { field: hit.label.field, label: hit.at, value: hit.value })
}

pub fn Block.states(self, field: Field) -> Bool {
  @hits.any(hit => hit.label.field == field and not hit.value.is_empty())
}

// Each list in `strays` is a run of labels that belong to no stop.
pub data Grouping { blocks: List<Block>, strays: List<List<Hit>> }

// The label is on the heading's line or under it, with no other heading or end of a stop between.
pub spec fn is_within(lines: [Line], opening: Opening, hit: Hit) -> Bool {
  any first in 0..lines.size {
    lines[first].opening == opening and any last in first..lines.size {
      lines[last].hits.has(hit) and is_unbroken(lines, first, last)
    }
  }
}

pub spec fn is_unbroken(lines: [Line], first: Int, last: Int) -> Bool {
  every at in first + 1..=last { lines[at].opening is none and not ends_stop(lines, at) }
}

pub spec fn openings(lines: [Line]) -> [Opening] { lines.filter_map(line => line.opening) }

pub spec fn are_found(lines: [Line], runs: [List<Hit>]) -> Bool {
  every run in runs {
    every hit in run {
      any line in lines { line.hits.has(hit) }
    }
  }
}

spec fn is_placed(hit: Hit, blocks: [Block], strays: [List<Hit>]) -> Bool {
  hit.is_total or any block in blocks { block.hits.has(hit) } or any run in strays { run.has(hit) }
}

pub fn group(lines: [Line], freight: Freight = :at_every_stop) -> Grouping {
  claim every block in result.blocks {
    any line in lines { line.opening == block.opening }
  }

  // Each heading begins one stop, in the email's order.
  claim result.blocks.map(block => block.opening) == openings(lines)

  // Each label is a total, in a stop or among the strays, where it can still hold the load.
  claim every line in lines {
    every hit in line.hits { is_placed(hit, result.blocks, result.strays) }
  }

  claim are_found(lines, result.strays)

  // No stop borrows a label from beyond its own end.
  claim every block in result.blocks {
    every hit in block.hits { is_within(lines, block.opening, hit) }
  }

  var blocks = List<Block>(), strays = List<List<Hit>>(), run = List<Hit>(), is_apart = false
  var is_open = false, labels = List<Label>()
  spec var first = 0
  for at, line in lines {
    invariant every done in lines[..at] {
      every hit in done.hits { run.has(hit) or is_placed(hit, blocks, strays) }
    }

    invariant are_found(lines, strays) and every hit in run {
      any done in lines { done.hits.has(hit) }
    }

    invariant every block in blocks {
      every own in block.hits { is_within(lines, block.opening, own) }
    }

    invariant if is_open {
      0 <= first < at
        and blocks.size > 0
        and lines[first].opening == blocks[blocks.size - 1].opening
        and is_unbroken(lines, first, at - 1)
    }

    if line.opening is some(opening) {
      blocks.push(Block { opening, hits: [] })
      strays.push(replace(edit run, []))
      labels.clear()
      is_open = true
      spec first = at
    } else if ends_stop(lines, at) {
      is_open = false
    }

    for taken, hit in line.hits {
      invariant every own in line.hits[..taken] { run.has(own) or is_placed(own, blocks, strays) }
      invariant every done in lines[..at] {
        every own in done.hits { run.has(own) or is_placed(own, blocks, strays) }
      }

      if hit.is_total { continue }
      if is_open and run.is_empty() and takes(labels, hit.label, is_apart, freight) {
        blocks[blocks.size - 1].hits.push(hit)
        if not labels.has(hit.label) { labels.push(hit.label) }
      } else {
        run.push(hit)
      }
    }

    is_apart = line.hits.is_empty() and (is_apart or line.tokens.is_empty())
  }

  strays.push(run)
  Grouping { blocks, strays: strays.filter(hits => not hits.is_empty()) }
}

// The first line that's beyond the stop.
pub fn Block.end(self, lines: [Line]) -> Int {
  require 0 <= @opening.at.line < lines.size

  for at in @opening.at.line + 1..lines.size {
    if lines[at].opening is not none or ends_stop(lines, at) { return at }
  }

  lines.size
}

// The same, or else the first blank line inside it. A ruled or quoted line isn't blank here.
pub fn Block.paragraph_end(self, email: Email, lines: [Line]) -> Int {
  end = @end(lines)
  for at in @opening.at.line + 1..end {
    if email.lines[at].is_blank() { return at }
  }

  end
}

pub spec fn headings_of(stops: [Block]) -> [(Kind, Span)] {
  stops.map(block => (block.opening.heading.kind, block.opening.at))
}

// The stops that count, and those that begin on one of the `skips`.
pub fn set_aside(all: [Block], skips: [Int]) -> (List<Block>, List<Block>) {
  claim headings_of(result.0) == headings_of(all).filter(heading => not skips.has(heading.1.line))
  claim headings_of(result.1) == headings_of(all).filter(heading => skips.has(heading.1.line))
  claim result.0.size + result.1.size == all.size
  claim every block in result.0 { all.has(block) } and every block in result.1 { all.has(block) }

  var own = List<Block>(), aside = List<Block>()
  for block in all {
    if skips.has(block.opening.at.line) { aside.push(block) } else { own.push(block) }
  }

  (own, aside)
}

// A blank line ends a stop, unless it's straight under a bare heading or the stop plainly carries
// on after it. This is true of the first line that has words after such an end, and of a sign-off
// or the title of some totals, which needs no blank line.
fn ends_stop(lines: [Line], at: Int) -> Bool {
  if lines[at].is_blank() { return false }
  if phrases.begins_closing(lines[at].tokens) and not lines[at].starts_with_hit() { return true }
  above = lines[..at].find_last_where(line => not line.is_blank()) else return false
  is_under_heading = lines[above].opening is not none and lines[above].hits.is_empty()
  above < at - 1 and not is_under_heading and not carries_on(lines, at)
}

fn carries_on(lines: [Line], at: Int) -> Bool {
  names_columns = lines[at + 1..].first_where(line => not line.is_blank()) is some(row)
    and row.hits.any(hit => hit.at.line == at)

  // "PO: 4471" is part of a stop, but a "Bill to:" with more lines under it begins something else.
  stands_alone = lines.get(at + 1)?.is_blank() else true
  lines[at].starts_with_hit() or names_columns or (stands_alone and has_label_and_value(lines[at]))
}

// A label isn't enough, since "Load totals:" by itself is a title.
fn has_label_and_value(line: Line) -> Bool {
  word = line.tokens.find_where(token => token.shape == :word) else return false
  colon = line.tokens.find_where(token => token.text is ":" | "=") else return false
  phrases.starts_any_label(line.tokens, word)
    and line.tokens[colon..].any(token => token.shape != :symbol)
}

// Once a stop has all that it needs, a label that comes again after a blank line is something else,
// such as a total or the address in a signature. `own` has each of the stop's labels once.
fn takes(own: [Label], label: Label, is_apart: Bool, freight: Freight) -> Bool {
  is_complete =
    Field.all.all(field => freight.may_lack(field) or own.any(one => one.field == field))

  // A total's label needn't be the one that the stops have.
  comes_again =
    own.any(one => one == label or (one.field == label.field and freight.may_lack(one.field)))
  not (is_apart and is_complete and comes_again)
}

spec fn gives(run: [Hit], field: Field) -> Bool {
  any hit in run { hit.label.field == field }
}

// Whether there's so much in a run of strays that it must be a stop whose heading wasn't known.
pub fn looks_like_stop(run: [Hit]) -> Bool {
  spec window = gives(run, :window)
  spec pallets = gives(run, :pallets)
  spec weight = gives(run, :weight)
  claim result
    == if gives(run, :address) {
      window or pallets or weight
    } else {
      window and pallets and weight
    }

  fields = Field.all.filter(field => run.any(hit => hit.label.field == field))
  fields.size >= if fields.has(:address) { 2 } else { 3 }
}
