// Takes in emails that are pasted, dropped or opened.
import icons { Icon }
import uploads
import widgets/dialog
import widgets/toasts
import ../rules/mail_files
import ../state

// Returns false if there was nothing to open.
pub fn take_in(text: Str) -> Bool {
  intake = state.receive(text)
  match intake {
    :added(id) => toasts.show("Added as L-{id}.", kind: :success)
    :duplicate(id) => toasts.show("That email is already here, as L-{id}.")
    :empty => toasts.show("There's no text in that.", kind: :warning)
    :too_long => toasts.show("That's too long. Paste just the newest message.", kind: :warning)
  }

  intake is :added(_) | :duplicate(_)
}

pub action open_files(files: List<File>) {
  queue if running

  for file in files {
    name = Files.name(file)
    text = if name.lower_ascii().ends_with(".eml") {
      mail_files.as_pasted(await Files.read_bytes(file) else List<u8>())
    } else {
      await Files.read_text(file)
    }

    match text {
      some(found) => _ = take_in(found)
      none => toasts.show(
        "{name} has no plain text to read. Copy and paste the email instead.",
        kind: :warning,
      )
    }
  }
}

pub view PasteButton() {
  var is_open = false

  // This outlasts the dialog, so a stray click outside it loses nothing.
  var text = ""

  fn submit() {
    if not take_in(@text) { return }
    @is_open = false
    @text = ""
  }

  <button class="paste" on.click={@is_open = true}>
    <Icon name={icons.clipboard_paste}/>"Paste an email"
  </button>
  if @is_open {
    <dialog.Dialog class="roomy" aria-label="New email" on.close={@is_open = false}>
      <form on.submit={submit()}>
        <h2>"New email"</h2>
        <p class="muted">"Include its From line if you can, so that it's matched to its sender."</p>
        <textarea class="typed" aria-label="Email text" autofocus value={edit @text}></textarea>
        <footer>
          <uploads.FileButton
            class="ghost"
            accept=".eml,.txt"
            on.files={
              @is_open = false
              open_files(value)
            }
          >
            "Open .eml files"
          </uploads.FileButton>
          <button type="button" on.click={@is_open = false}>"Cancel"</button>
          <button class="primary" disabled={@text.is_blank()}>"Read it"</button>
        </footer>
      </form>
    </dialog.Dialog>
  }
}
