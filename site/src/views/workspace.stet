// The open email, beside the stops that were read from it.
import icons { Icon }
import ../rules/desk { Request }
import ../rules/explaining
import ../rules/reviews { Review }
import ../rules/tracing { Trace }
import ../state
import ./letter { TracedLetter }
import ./side_by_side { SideBySide }
import ./status { Caution, StatusBanner }
import ./stop_card { StopCard }

pub view Workspace(request: Request) {
  live review = reviews.review(request, state.layouts, state.trailers)
  var traced: Trace? = none

  <article class="workspace">
    <header>
      <hgroup>
        <h2>{@review.email.subject() else "No subject"}</h2>
        <p>"{request.number()} · {@review.email.sender()?.address else "No sender"}"</p>
      </hgroup>
      if request.released is none { <Choices request={request} review={@review}/> }
      <button
        class="ghost icon"
        aria-label="Delete email"
        data-tip="Delete email"
        on.click={state.remove_requests([request])}
      >
        <Icon name={icons.trash_2}/>
      </button>
    </header>
    <SideBySide>
      view email() {
        <TracedLetter
          email={@review.email}
          strokes={tracing.strokes(@review.reading.drafts)}
          traced={edit @traced}
        />
      }
      view stops() {
        <StatusBanner review={@review}></StatusBanner>
        for at, note in explaining.cautions(@review) key at { <Caution>{note}</Caution> }
        for at, draft in @review.reading.drafts key at {
          <StopCard draft={draft} review={@review} traced={edit @traced}/>
        }
      }
    </SideBySide>
  </article>
}

view Choices(request: Request, review: Review) {
  // A layout that was picked by hand may have been deleted since.
  live picked = if request.layout_id == review.layout?.id { request.layout_id } else { none }

  <label>
    "Layout"
    <select value={@picked} on.change={state.revise(request.id, :layout(value))}>
      <option value="">
        if @picked is none and review.layout is some(layout) {
          "Matched: {layout.name}"
        } else {
          "Match for me"
        }
      </option>
      for layout in state.layouts { <option value="{layout.id}">{layout.name}</option> }
    </select>
  </label>
  <label>
    "Trailer"
    <select value={review.trailer.id} on.change={state.revise(request.id, :trailer(value))}>
      for trailer in state.trailers { <option value="{trailer.id}">{trailer.name}</option> }
    </select>
  </label>
}
