// Groups the labels that were found under the headings that they follow.
import ./layouts { Hit, Opening }
import ./scanning { Line }
import ./stops { Field }

pub data Block { opening: Opening, hits: List<Hit> }

// Each list in `strays` is a run of labels that belong to no stop.
pub data Grouping { blocks: List<Block>, strays: List<List<Hit>> }

pub fn group(lines: [Line]) -> Grouping {
  claim every block in result.blocks {
    any line in lines { line.opening == block.opening }
  }

  var blocks = List<Block>(), strays = List<List<Hit>>(), run = List<Hit>(), is_apart = false
  for line in lines {
    if line.opening is some(opening) {
      blocks.push(Block { opening, hits: [] })
      strays.push(replace(edit run, []))
    }

    for hit in line.hits {
      if run.is_empty() and blocks.last() is some(block) and block.takes(hit, is_apart) {
        blocks[blocks.size - 1].hits.push(hit)
      } else {
        run.push(hit)
      }
    }

    is_apart = line.hits.is_empty() and (is_apart or line.tokens.is_empty())
  }

  strays.push(run)
  Grouping { blocks, strays: strays.filter(hits => not hits.is_empty()) }
}

// Once a stop has all that it needs, a label that comes again after a blank line is something else,
// such as a total or the address in a signature.
fn Block.takes(self, hit: Hit, is_apart: Bool) -> Bool {
  is_complete = Field.all.all(field => @hits.any(own => own.label.field == field))
  not (is_apart and is_complete and @hits.any(own => own.label == hit.label))
}

// Whether there's so much in a run of strays that it must be a stop whose heading wasn't known.
pub fn looks_like_stop(run: [Hit]) -> Bool {
  fields = Field.all.filter(field => run.any(hit => hit.label.field == field))
  fields.size >= if fields.has(:address) { 2 } else { 3 }
}
