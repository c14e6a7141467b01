// Turns shippers' freight emails into ordered pickups and deliveries.
import icons { Icon }
import page
import site
import widgets/dialog
import widgets/tabs
import widgets/toasts
import widgets/tooltips
import ./state
import ./views/dispatch { Dispatch }
import ./views/fleet { Fleet }
import ./views/inbox { Inbox }
import ./views/intake
import ./views/library { Library }

const config = site.Config { base: "./" }

task report_unreadable {
  run while state.is_unreadable

  toasts.show(
    "What this browser had saved couldn't be read, so these are the samples.",
    kind: :error,
    duration: 0s,
  )
}

view Page() {
  <div
    class="app"
    on.paste={
      if not event.in_text_field and not page.exists("dialog") { _ = intake.take_in(event.text) }
    }
  >
    <header class="top">
      <h1><Icon name={icons.truck}/>"Load Emails to Stops"</h1>
      <tabs.Tabs
        id="screens"
        aria-label="Screens"
        items={state.Screen.all}
        selected={state.screen}
        on.select={state.show(value)}
      >
        view label(screen) { {screen.title} }
      </tabs.Tabs>
      <intake.PasteButton/>
    </header>
    <main>
      <tabs.Panel id="screens">
        match state.screen {
          :inbox => <Inbox/>
          :dispatch => <Dispatch/>
          :library => <Library/>
          :fleet => <Fleet/>
        }
      </tabs.Panel>
    </main>
    <tooltips.Tooltips/>
    <toasts.ToastList/>
    <dialog.ConfirmDialog/>
  </div>
}
