// The open email, beside the stops that were read from it.
import ../rules/desk { Request }
import ../rules/explaining
import ../rules/reviews
import ../state
import ./letter { Letter }
import ./side_by_side { SideBySide }
import ./status { Caution, StatusBanner }
import ./stop_card { StopCard }

pub view Workspace(request: Request) {
  live review = reviews.review(request, state.layouts, state.trailers)

  <article class="workspace">
    <header>
      <hgroup>
        <h2>{@review.email.subject() else "No subject"}</h2>
        <p>"{request.number()} · {@review.email.sender()?.address else "No sender"}"</p>
      </hgroup>
    </header>
    <SideBySide>
      view email() { <Letter email={@review.email}/> }
      view stops() {
        <StatusBanner review={@review}></StatusBanner>
        for at, note in explaining.cautions(@review) key at { <Caution>{note}</Caution> }
        for at, draft in @review.reading.drafts key at { <StopCard number={at + 1} draft={draft}/> }
      }
    </SideBySide>
  </article>
}
