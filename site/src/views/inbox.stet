// The list of emails, beside the one that's open.
import uploads
import ../rules/desk { Request }
import ../rules/reviews
import ../state
import ./intake
import ./status { StatusBadge }
import ./workspace { Workspace }

pub view Inbox() {
  <div class="inbox">
    <nav aria-label="Emails">
      <ul>
        for request in state.requests.reversed() { <Row request={request}/> }
      </ul>
      <uploads.DropZone class="inlet" on.files={intake.open_files(value)}>
        <p>"Paste an email anywhere on the page, or drop .eml files here."</p>
        samples = state.requests.filter(request => request.is_sample)
        if not samples.is_empty() {
          <button class="link" on.click={state.remove_requests(samples)}>
            "Remove the sample emails"
          </button>
        }
      </uploads.DropZone>
    </nav>
    if state.current is some(request) {
      <Workspace key={request.id} request={request}/>
    } else {
      <div class="empty">
        <h2>"The inbox is empty"</h2>
        <p>"Copy a shipper's email, and paste it anywhere on this page."</p>
      </div>
    }
  </div>
}

view Row(request: Request) {
  live review = reviews.review(request, state.layouts, state.trailers)

  <li>
    <button
      class="plain mail"
      data-load={request.id}
      aria-current={if state.current?.id == request.id { "true" }}
      on.click={state.open(request.id)}
    >
      <strong>{@review.email.sender()?.name else "No sender"}</strong>
      <small class="muted">{request.number()}</small>
      <span>{@review.email.subject() else "No subject"}</span>
      <StatusBadge verdict={@review.verdict}/>
    </button>
  </li>
}
