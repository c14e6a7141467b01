// All that's saved: the emails, the layouts and the trailers.
import json { Json }
import time { Date }
import ./emails
import ./layouts { Layout }
import ./loads { Load, Trailer }

// The browser has about 5 MB for everything, and a load request is seldom over 5 KB.
pub const max_email_bytes = 100_000

// An email, and what the dispatcher has decided about it. Its id is its load number.
pub data Request {
  key id: Int,
  text: Text,
  received: Date,
  trailer_id: Int,
  // This is the layout that was picked by hand, if one was.
  layout_id: Int? = none,
  // The lines that its stops begin on, if they've been put in another order.
  order: List<Int> = [],
  // The lines that its skipped stops begin on. One with no heading is kept, but ignored.
  skips: List<Int> = [],
  // The text as it came, if it has been corrected since.
  original: Text? = none,
  // A released load keeps its own stops and trailer, whatever is taught or changed later.
  released: Load? = none,
  // How many stops were left off the released load. Skips that were ignored don't count.
  released_skip_count: Int = 0,
  is_sample: Bool = false,
}

pub fn Request.number(self) -> Text { "L-{@id}" }

// No number or id is ever used twice.
pub data Desk {
  requests: List<Request>,
  layouts: List<Layout>,
  trailers: List<Trailer>,
  next_load: Int,
  next_id: Int,
} where trailers.size > 0

pub Desk is Json

// Each released load is still there, with its email just as it was.
pub spec fn keeps_released(was: [Request], now: [Request]) -> Bool {
  every request in was { request.released is none or now.has(request) }
}

pub type Intake = added(id: Int) | duplicate(id: Int) | empty | too_long

pub fn Desk.receive(edit self, pasted: Str, today: Date) -> Intake {
  claim if result is :added(id) {
    id == old @next_load
      and @next_load == id + 1
      and @requests.last() is some(last)
      and last.id == id
      and last.released is none
      and last.skips.is_empty()
      and @requests == old @requests + [last]
  } else {
    identical(self, old self)
  }

  if pasted.size > max_email_bytes { return :too_long }
  text = emails.tidy(pasted)
  if text.is_empty() { return :empty }
  if @requests.first_where(other => other.text == text or other.original == text) is some(same) {
    return :duplicate(same.id)
  }

  @requests.push(Request { id: @next_load, text, received: today, trailer_id: @trailers[0].id })
  @next_load += 1
  :added(@next_load - 1)
}

pub fn Desk.request(self, id: Int) -> Request? {
  @requests.first_where(request => request.id == id)
}

// Puts deleted emails back, except any unreleased one that has been pasted again since.
pub fn Desk.restore(edit self, gone: [Request]) {
  claim every request in old @requests { @requests.has(request) }
  claim every request in @requests { (old @requests).has(request) or gone.has(request) }

  // Each comes back, unless there's a copy of it and no load was released from it.
  claim every request in gone {
    any kept in @requests {
      kept.id == request.id or (request.released is none and kept.text == request.text)
    }
  }

  for request in gone {
    is_back = @requests.any(
      other => other.id == request.id or (request.released is none and other.text == request.text)
    )
    if not is_back { @requests.push(request) }
  }

  @requests.sort_by(request => request.id)
}

pub type Revision =
  | trailer(id: Int)
  | layout(id: Int?)
  | order(List<Int>)
  | skip(line: Int)
  | put_back(line: Int)
  | text(Text)

pub fn Desk.revise(edit self, id: Int, revision: Revision) {
  claim @requests.size == old @requests.size
  claim every at in 0..@requests.size {
    if (old @requests)[at].released is not none { @requests[at] == (old @requests)[at] }
  }

  // Nor does it release a load, or touch another email.
  claim every at, request in old @requests {
    @requests[at].released == request.released and (request.id == id or @requests[at] == request)
  }

  // Only the dispatcher's own skip adds one, and only putting back or a correction takes any away.
  spec place = (old @requests).find_where(request => request.id == id and request.released is none)
  claim every at, request in old @requests {
    if place == at {
      has_skips_after(revision, request, @requests[at])
    } else {
      @requests[at] == request
    }
  }

  at = @requests.find_where(request => request.id == id and request.released is none) else return
  edit request = @requests[at]
  match revision {
    :trailer(trailer_id) => request.trailer_id = trailer_id
    :layout(layout_id) => request.layout_id = layout_id
    :order(order) => request.order = order
    :skip(line) => if not request.skips.has(line) { request.skips.push(line) }
    :put_back(line) => request.skips.retain(other => other != line)
    :text(text) => request.correct(emails.tidy(text))
  }
}

spec fn has_skips_after(revision: Revision, was: Request, now: Request) -> Bool {
  match revision {
    :skip(line) => now == Request { ..was, skips: now.skips }
      and now.skips == if was.skips.has(line) { was.skips } else { was.skips + [line] }
    :put_back(line) => now == Request { ..was, skips: now.skips }
      and now.skips == was.skips.filter(other => other != line)
    :text(_) if now.text != was.text => now.skips.is_empty()
    else => now.skips == was.skips
  }
}

// Putting a stop back leaves its email as it was before the skip, and so gives the same load.
pub proof fn putting_back_undoes_skip(
  before: Request,
  skipped: Request,
  after: Request,
  line: Int,
) {
  require not before.skips.has(line)
  require has_skips_after(:skip(line), before, skipped)
  require has_skips_after(:put_back(line), skipped, after)
  claim after == before
}

fn Request.correct(edit self, text: Str) {
  if text == @text { return }
  first = @original else @text
  @original = if first == text { none } else { first }
  @text = text
  @order = []
  @skips = []
}

// A layout whose id isn't among the saved ones is given a new one. Returns its id.
pub fn Desk.save_layout(edit self, layout: Layout) -> Int {
  claim @requests == old @requests
  claim @layouts.has(Layout { ..layout, id: result })
  claim every other in old @layouts { other.id == layout.id or @layouts.has(other) }
  claim if any other in old @layouts { other.id == layout.id } {
    result == layout.id
  } else {
    result == old @next_id and @next_id == result + 1
  }

  if @layouts.find_where(saved => saved.id == layout.id) is some(at) {
    @layouts[at] = layout
    return layout.id
  }

  @layouts.push(Layout { ..layout, id: @next_id })
  @next_id += 1
  @next_id - 1
}
