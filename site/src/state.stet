// The desk, which is saved in the browser, and the email that's open on it.
import locale
import storage
import widgets/toasts
import ./rules/desk { Intake, Request, Revision }
import ./rules/layouts { Layout, Wording }
import ./rules/loads { Load, Trailer }
import ./rules/reviews
import ./samples/samples

live slot = storage.slot("desk", samples.first_desk(), area: :unsent)

pub live requests = @slot.value.requests
pub live layouts = @slot.value.layouts
pub live trailers = @slot.value.trailers
pub live is_unreadable = @slot.is_unreadable

pub table Screen | title: Str {
  inbox          | "Inbox"
  dispatch       | "Dispatch rows"
  library        | "Layouts"
  fleet          | "Trailers"
}

pub var screen = Screen.inbox
var open_id: Int? = none

// It's the newest, until another is opened.
pub live current: Request? =
  @requests.first_where(request => @open_id == request.id) else @requests.last()

pub fn show(next: Screen) { @screen = next }

pub fn open(id: Int) { (@screen, @open_id) = (:inbox, id) }

pub fn revise(id: Int, revision: Revision) { @slot.change(saved => saved.revise(id, revision)) }

pub fn receive(text: Str) -> Intake {
  today = locale.local_date(Clock.now()) else panic("the device has a date")
  intake = @slot.change(saved => saved.receive(text, today))
  if intake is :added(id) | :duplicate(id) { open(id) }
  intake
}

pub action remove_requests(gone: List<Request>) {
  overlap if running

  @slot.change(saved => saved.requests.retain(request => not gone.any(one => one.id == request.id)))
  if await toasts.show_with_button("Deleted {gone.size.with_noun("email", "emails")}.", "Undo") {
    @slot.change(saved => saved.restore(gone))
  }
}

pub fn save_layout(layout: Layout, taught_on: Int) {
  @slot.change(saved => {
    id = saved.save_layout(layout)
    saved.revise(taught_on, :layout(id))
  })
}

pub fn release(id: Int, seen: Load) -> Bool {
  @slot.change(saved => reviews.release(edit saved, id, seen))
}

pub fn recall(id: Int) { @slot.change(saved => reviews.recall(edit saved, id)) }

pub fn remove_layout(id: Int) {
  @slot.change(saved => saved.layouts.retain(layout => layout.id != id))
}

pub fn forget_wording(layout_id: Int, wording: Wording) {
  @slot.change(
    saved => for edit layout in saved.layouts {
      if layout.id == layout_id { layout.wordings.retain(other => other != wording) }
    }
  )
}

pub fn add_trailer() {
  @slot.change(saved => {
    saved.trailers.push(Trailer { ..saved.trailers[0], id: saved.next_id, name: "New trailer" })
    saved.next_id += 1
  })
}

pub fn update_trailer(changed: Trailer) {
  @slot.change(
    saved => for edit trailer in saved.trailers {
      if trailer.id == changed.id { trailer = changed }
    }
  )
}

pub fn remove_trailer(id: Int) {
  @slot.change(saved => if saved.trailers.size > 1 {
    saved.trailers.retain(trailer => trailer.id != id)
  })
}
