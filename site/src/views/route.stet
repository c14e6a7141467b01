// Where a load stands, what can be done about it, and its stops.
import extra/sortable { Sortable }
import ../rules/desk { Request }
import ../rules/explaining
import ../rules/layouts { Layout }
import ../rules/reviews { Review }
import ../rules/tracing { Trace }
import ../state
import ./status { Caution, StatusBanner }
import ./stop_card { StopCard }

pub view Route(
  request: Request,
  review: Review,
  edit traced: Trace?,
  on.teach: Layout?,
  on.correct,
) {
  live order = review.reading.drafts.map(draft => draft.heading.line)

  fn move_stop(move: sortable.Move<Int>) {
    var lines = @order
    move.apply(edit lines, line => line)
    state.revise(request.id, :order(lines))
  }

  <StatusBanner review={review}>
    <NextSteps
      request={request}
      review={review}
      on.teach={on.teach(value)}
      on.correct={on.correct()}
    />
  </StatusBanner>
  for at, note in explaining.cautions(review) key at { <Caution>{note}</Caution> }
  if request.released is none and @order != @order.sorted() {
    <Caution>
      "These stops have been moved."
      <button class="link" on.click={state.revise(request.id, :order([]))}>
        "Use the email's order"
      </button>
    </Caution>
  }
  if not @order.is_empty() {
    <Sortable
      class="route"
      items={review.reading.drafts}
      id={draft => draft.heading.line}
      name={draft => "{draft.kind.title} at {explaining.describe(draft, :address)}"}
      label="Route"
      by_handle_only={true}
      on.move={move_stop(value)}
    >
      view row(draft) {
        <StopCard draft={draft} review={review} traced={edit @traced}/>
      }
    </Sortable>
  }
}

view NextSteps(request: Request, review: Review, on.teach: Layout?, on.correct) {
  match review.verdict {
    :untaught => <button class="primary" on.click={on.teach(none)}>"Teach this layout"</button>
    :incomplete => <button class="primary" on.click={on.teach(review.layout)}>
      "Teach a label"
    </button>
    :refused(:no_stops) => <button on.click={on.teach(none)}>"Teach this layout"</button>
    else => {}
  }
  if request.released is none
      and review.reading.route() is some(route)
      and explaining.time_clash(route) is not none {
    <button on.click={state.revise(request.id, :order(reviews.time_order(route)))}>
      "Put in time order"
    </button>
  }
  if review.verdict is :incomplete | :refused(_) {
    <button on.click={on.correct()}>"Correct the text"</button>
  }
}
