// The open email, beside the stops that were read from it.
import icons { Icon }
import widgets/menus
import widgets/toasts
import ../rules/desk { Request }
import ../rules/layouts { Layout }
import ../rules/reviews { Review }
import ../rules/teaching { Lesson }
import ../rules/tracing { Trace }
import ../state
import ./classroom { Classroom }
import ./correction { CorrectionDialog, Corrections }
import ./driver_sheet { DriverSheet }
import ./letter { TracedLetter }
import ./route { Route }
import ./side_by_side { SideBySide }

// Lessons that are under way outlast a look at another email. Each is kept under its email's text,
// since its highlights are places in just that text.
var lessons = Map<Text, Lesson>()

pub view Workspace(request: Request) {
  live review = reviews.review(request, state.layouts, state.trailers)
  live is_teaching = request.released is none and @lessons.has(request.text)

  var traced: Trace? = none
  var is_correcting = false
  var is_sheet_open = false

  fn begin_lesson(base: Layout?) {
    @lessons[request.text] =
      base.map(layout => Lesson.adding_to(layout)) else Lesson.from_scratch(@review.email)
  }

  fn end_lesson() { _ = @lessons.swap_remove(request.text) }

  fn save(layout: Layout) {
    state.save_layout(layout, request.id)
    toasts.show("Saved the layout “{layout.name}”.", kind: :success)
    end_lesson()
  }

  <article class="workspace">
    <header>
      <hgroup>
        <h2>{@review.email.subject() else "No subject"}</h2>
        <p>"{request.number()} · {@review.email.sender()?.address else "No sender"}"</p>
      </hgroup>
      if request.released is none and not @is_teaching {
        <Choices request={request} review={@review}/>
      }
      <More
        request={request}
        review={@review}
        is_teaching={@is_teaching}
        on.correct={@is_correcting = true}
        on.teach={begin_lesson(value)}
      />
    </header>
    if @is_teaching {
      <Classroom
        request={request}
        lesson={edit @lessons[request.text]}
        on.save={save(value)}
        on.cancel={end_lesson()}
      />
    } else {
      <SideBySide stops_first={true}>
        view email() {
          <Corrections request={request}/>
          <TracedLetter email={@review.email} found={@review.reading} traced={edit @traced}/>
        }
        view stops() {
          <Route
            on.sheet={@is_sheet_open = true}
            request={request}
            review={@review}
            traced={edit @traced}
            on.correct={@is_correcting = true}
            on.teach={begin_lesson(value)}
          />
        }
      </SideBySide>
    }
    if @is_correcting and request.released is none {
      <CorrectionDialog request={request} on.close={@is_correcting = false}/>
    }
    if @is_sheet_open and request.released is some(load) {
      <DriverSheet
        number={request.number()}
        email={@review.email}
        load={load}
        on.close={@is_sheet_open = false}
      />
    }
  </article>
}

// `on.teach` has the layout to add to, or none for a new one.
view More(request: Request, review: Review, is_teaching: Bool, on.teach: Layout?, on.correct) {
  <menus.Menu class="ghost icon" aria-label="More">
    view label() { <Icon name={icons.ellipsis}/> }
    if request.released is none and not is_teaching {
      if review.layout is some(layout) {
        <menus.MenuItem on.click={on.teach(layout)}>"Adjust this layout"</menus.MenuItem>
      }
      <menus.MenuItem on.click={on.teach(none)}>"Teach a new layout"</menus.MenuItem>
      <menus.MenuItem on.click={on.correct()}>"Correct the text"</menus.MenuItem>
    }
    <menus.MenuItem on.click={state.remove_requests([request])}>"Delete email"</menus.MenuItem>
  </menus.Menu>
}

view Choices(request: Request, review: Review) {
  // A layout that was picked by hand may have been deleted since.
  live picked = if request.layout_id == review.layout?.id { request.layout_id } else { none }

  <label>
    "Layout"
    <select value={@picked} on.change={state.revise(request.id, :layout(value))}>
      <option value="">
        if @picked is none and review.layout is some(layout) {
          "Matched: {layout.name}"
        } else {
          "Match for me"
        }
      </option>
      for layout in state.layouts { <option value="{layout.id}">{layout.name}</option> }
    </select>
  </label>
  <label>
    "Trailer"
    <select value={review.trailer.id} on.change={state.revise(request.id, :trailer(value))}>
      for trailer in state.trailers { <option value="{trailer.id}">{trailer.name}</option> }
    </select>
  </label>
}
