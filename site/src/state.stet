// The desk, which is saved in the browser, and the email that's open on it.
import storage
import ./rules/desk { Request, Revision }
import ./samples/samples

live slot = storage.slot("desk", samples.first_desk(), area: :unsent)

pub live requests = @slot.value.requests
pub live layouts = @slot.value.layouts
pub live trailers = @slot.value.trailers

var open_id: Int? = none

// It's the newest, until another is opened.
pub live current: Request? =
  @requests.first_where(request => @open_id == request.id) else @requests.last()

pub fn open(id: Int) { @open_id = id }

pub fn revise(id: Int, revision: Revision) { @slot.change(saved => saved.revise(id, revision)) }
