// Turns shippers' freight emails into ordered pickups and deliveries.
import icons { Icon }
import page
import site
import widgets/toasts
import widgets/tooltips
import ./views/inbox { Inbox }
import ./views/intake

const config = site.Config { base: "./" }

view Page() {
  <div
    class="app"
    on.paste={
      if not event.in_text_field and not page.exists("dialog") { _ = intake.take_in(event.text) }
    }
  >
    <header class="top">
      <h1><Icon name={icons.truck}/>"Load Emails to Stops"</h1>
      <intake.PasteButton/>
    </header>
    <main><Inbox/></main>
    <tooltips.Tooltips/>
    <toasts.ToastList/>
  </div>
}
