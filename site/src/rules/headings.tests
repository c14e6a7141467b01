import ../samples/samples
import ./layouts { Layout }
import ./teaching { Lesson }
import ./tenders { bare_drop, feed_run, reviewed, reviewed_once }

test "“Drop at” begins a stop only if pallets and weight may be given once" {
  expect reviewed(bare_drop).reading.drafts.map(draft => draft.kind) == [:pickup]
  expect reviewed_once(bare_drop).reading.drafts.map(draft => draft.kind) == [:pickup, :delivery]
}

test "a heading before any other word still begins no stop" {
  remark = each("Drop trailer is fine", "Pick up on time", "Drop attempts are billed")
  expect reviewed_once("{feed_run}\n\n{remark}").reading.drafts.size == 2
}

test "a lesson learns no new heading from “Drop at”, once that's known" {
  found = reviewed(bare_drop)
  base = found.layout else panic("its sender is known")
  lesson = Lesson { ..Lesson.adding_to(base), freight: :may_be_once }
  expect lesson.layout(found.email, samples.received).headings == base.headings
}

test "a new layout learns “Drop” from “Drop at”, so that a later drop can have a count" {
  found = reviewed(bare_drop)
  base = Layout { ..(found.layout else panic("its sender is known")), headings: [] }
  lesson = Lesson { ..Lesson.adding_to(base), freight: :may_be_once }
  expect lesson.layout(found.email, samples.received).headings.map(one => one.text)
    == ["Pick up", "Drop"]
}
