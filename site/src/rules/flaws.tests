import ../samples/samples
import ./desk { Request }
import ./explaining { why_held }
import ./reviews { Review }
import ./tenders { feed_run, reviewed, tender, tender_stops, tender_top }

fn with_pairs(count: Int) -> Review { tender("{tender_stops}\n\n".repeat(count)) }

test "an email may have 200 stops, and no more" {
  expect with_pairs(100).verdict is :ready(load) and load.route.size == 200
  expect why_held(with_pairs(101)) == "This email has more than 200 stops."
}

test "too many stops aren't read with another of the sender's layouts, which finds fewer" {
  saved = samples.first_desk()
  other = Layout { ..saved.layouts[2], id: 9, company: "valleycrest.example" }
  sentences = feed_run.cut_text("\n\n").1 else panic("it has a body")
  text = "{tender_top}\n\n{"{tender_stops}\n\n".repeat(101)}{sentences}"
  request = Request { id: 1, text, received: samples.received, trailer_id: 1 }
  expect reviews.review(request, saved.layouts + [other], saved.trailers).is_oversized()
}

test "small words in a paragraph don't count as labels" {
  expect reviewed("{feed_run}\n\n{"Call at noon on Monday. ".repeat(101)}").verdict is :ready(_)
}

test "a line may have 100 labels, and no more" {
  expect tender("{tender_stops}\n\nTotals\n{"Weight: 1 ".repeat(100)}").verdict is :ready(_)
  expect why_held(tender("{tender_stops}\n\nTotals\n{"Weight: 1 ".repeat(101)}"))
    == "Line 18 has more than 100 labels."
}
