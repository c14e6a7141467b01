// Where a load stands, what can be done about it, and its stops.
import extra/sortable { Sortable }
import widgets/toasts
import ../rules/desk { Request }
import ../rules/drafts { Draft }
import ../rules/explaining
import ../rules/flaws
import ../rules/layouts { Layout }
import ../rules/loads { Load }
import ../rules/reviews { Review }
import ../rules/tracing { Trace }
import ../state
import ./rows { Rows }
import ./status { Caution, StatusBanner }
import ./stop_card { StopCard }

pub view Route(
  request: Request,
  review: Review,
  edit traced: Trace?,
  on.teach: Layout?,
  on.correct,
  on.sheet,
) {
  live order = review.reading.drafts.map(draft => draft.heading.line)
  live notes = explaining.cautions(review)
  live twin = reviews.released_twin(request, state.requests)?.number()

  fn move_stop(move: sortable.Move<Int>) {
    var lines = review.lineup.map(draft => draft.heading.line)
    move.apply(edit lines, line => line)
    state.revise(request.id, :order(lines))
  }

  fn set_skipped(draft: Draft, is_skipped: Bool) {
    line = draft.heading.line
    state.revise(request.id, if is_skipped { :skip(line) } else { :put_back(line) })
  }

  <StatusBanner review={review}>
    <NextSteps
      request={request}
      review={review}
      on.teach={on.teach(value)}
      on.correct={on.correct()}
      on.sheet={on.sheet()}
    />
  </StatusBanner>
  <Rows count={@notes.size}>
    view row(at) { <Caution>{@notes[at]}</Caution> }
  </Rows>
  if @twin is some(number) {
    <Caution>"{number} has the same sender and subject, and is already released."</Caution>
  }
  if request.released is none and @order != @order.sorted() {
    <Caution>
      "These stops have been moved."
      <button class="link" on.click={state.revise(request.id, :order([]))}>
        "Use the email's order"
      </button>
    </Caution>
  }
  if request.released is not none {
    // A load that was released before there was a limit may have thousands of stops.
    <Rows count={@order.size} is_lazy={@order.size > flaws.most_stops}>
      view row(at) {
        <StopCard draft={review.reading.drafts[at]} review={review} traced={edit @traced}/>
      }
    </Rows>
  } else if not review.lineup.is_empty() {
    <Sortable
      class="route"
      items={review.lineup}
      id={draft => draft.heading.line}
      name={draft => "{draft.kind.title} at {explaining.describe(draft, :address)}"}
      label="Route"
      by_handle_only={true}
      on.move={move_stop(value)}
    >
      view row(draft) {
        <StopCard
          draft={draft}
          review={review}
          traced={edit @traced}
          can_skip={true}
          on.skip={set_skipped(draft, value)}
        />
      }
    </Sortable>
  }
}

view NextSteps(request: Request, review: Review, on.teach: Layout?, on.correct, on.sheet) {
  fn release(load: Load) {
    if state.release(request.id, load) {
      on.sheet()
    } else {
      toasts.show("This load has changed in another tab. Look again.", kind: :warning)
    }
  }

  match review.verdict {
    :untaught => <button class="primary" on.click={on.teach(none)}>"Teach this layout"</button>
    :incomplete => <button class="primary" on.click={on.teach(review.layout)}>
      "Teach a label"
    </button>
    :refused(:no_stops) => <button on.click={on.teach(none)}>"Teach this layout"</button>
    :vetoed(_) | :refused(_) => {}
    :ready(load) => <button class="primary" on.click={release(load)}>"Release"</button>
    :released(_) => {
      <button class="ghost" on.click={state.recall(request.id)}>"Recall"</button>
      <button class="primary" on.click={on.sheet()}>"Driver sheet"</button>
    }
  }
  if request.released is none
      and review.reading.route() is some(route)
      and explaining.time_clash(route) is not none {
    <button
      on.click={state.revise(request.id, :order(review.around_skipped(reviews.time_order(route))))}
    >
      "Put in time order"
    </button>
  }
  if review.trailer_that_fits(state.trailers) is some(trailer) {
    <button on.click={state.revise(request.id, :trailer(trailer.id))}>
      "Use the {trailer.name}"
    </button>
  }
  if review.verdict == :incomplete and review.email.sender() is none {
    <button on.click={on.teach(none)}>"It's another shipper"</button>
  }
  if review.verdict is :vetoed(_) | :incomplete | :refused(_) {
    <button on.click={on.correct()}>"Correct the text"</button>
  }
}
