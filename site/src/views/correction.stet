// A value is changed by correcting the email, so that it can still be traced to some text.
import extra/diff_view
import widgets/dialog
import ../rules/desk { Request, max_email_bytes }
import ../state

pub view CorrectionDialog(request: Request, on.close) {
  var text = request.text

  <dialog.AlertDialog class="roomy" aria-label="Correct the text" on.close={on.close()}>
    <form
      on.submit={
        state.revise(request.id, :text(@text))
        on.close()
      }
    >
      <h2>"Correct the text"</h2>
      <p class="muted">"Write in what the shipper has confirmed. The original is kept too."</p>
      <textarea class="typed" aria-label="Email text" value={edit @text}></textarea>
      if @text.size > max_email_bytes { <p class="danger">"That's too long to save."</p> }
      <footer>
        if request.original is some(original) {
          <button type="button" class="ghost" on.click={@text = original}>
            "Back to the original"
          </button>
        }
        <button type="button" on.click={on.close()}>"Cancel"</button>
        <button class="primary" disabled={@text.is_blank() or @text.size > max_email_bytes}>
          "Save correction"
        </button>
      </footer>
    </form>
  </dialog.AlertDialog>
}

pub view Corrections(request: Request) {
  original = request.original else return

  <details class="corrections">
    <summary>"This text was corrected by hand"</summary>
    <diff_view.Diff
      path={request.number()}
      before="{original}\n"
      after="{request.text}\n"
      layout={:inline}
    />
  </details>
}
