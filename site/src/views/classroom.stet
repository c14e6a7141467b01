// Teaches a layout, and shows the stops that it would read after each highlight.
import icons { Icon }
import ../rules/desk { Request }
import ../rules/emails { Email }
import ../rules/explaining
import ../rules/layouts { Layout }
import ../rules/lessons { Mark, Pen }
import ../rules/reviews
import ../rules/selecting
import ../rules/stops { Span }
import ../rules/teaching { Lesson }
import ../rules/tracing { Trace }
import ../state
import ./highlighter { Highlighter }
import ./lesson_form { LessonForm }
import ./side_by_side { SideBySide }
import ./stop_card { StopCard }

pub view Classroom(request: Request, edit lesson: Lesson, on.save: Layout, on.cancel) {
  live message = Email(request.text)

  // The name is left out, so that typing it doesn't learn everything again at each key.
  live unnamed = Lesson { ..@lesson, name: "" }
  live layout = @unnamed.layout(@message, request.received)
  live preview = reviews.review(
    Request { ..request, layout_id: @layout.id, order: [] },
    [@layout],
    state.trailers,
  )
  live prompt = if @preview.is_oversized() {
    none
  } else {
    teaching.next_prompt(@layout, @preview.reading)
  }

  // A pen that's picked by hand lasts for one highlight, and then the prompts take over again.
  var picked_pen: Pen? = none
  live pen = @picked_pen else @prompt?.pen

  var complaint: Text? = none
  var traced: Trace? = none

  live advice: Text = @picked_pen.map(picked => "Highlight a stop's {picked.title.lower_ascii()}.")
    else @prompt?.text
    else if @preview.verdict is :vetoed(_) | :incomplete {
      explaining.why_held(@preview) else ""
    } else {
      "Every stop is read. Check them, and save the layout."
    }

  // Its layout may be changed from another email, the list of layouts or another tab.
  task follow_layout {
    restart on state.layouts

    @lesson.catch_up(state.layouts)
  }

  fn highlight(first: Span, last: Span) {
    // The second half of a double click mustn't paint over the first with the next pen.
    is_click = first == last
    if is_click and @picked_pen is none and @lesson.marks.any(mark => mark.touches([first])) {
      return
    }

    in_hand = @pen else {
      @complaint = "Pick a pen first."
      return
    }

    spans = match in_hand.field {
      some(field) if is_click => selecting.clicked(@message, first, field)
      else => selecting.dragged(@message, first, last)
    }

    if @lesson.add(@message, Mark { pen: in_hand, spans }) {
      (@picked_pen, @complaint) = (none, none)
    } else {
      @complaint = "There's no label by that text, and nothing is read by its position alone."
    }
  }

  <SideBySide>
    view email() {
      <div class="tray">
        <div class="pens" role="group" aria-label="Pens">
          for choice in Pen.all {
            <button
              class="small"
              data-pen={choice}
              aria-pressed={@pen == choice}
              on.click={(@picked_pen, @complaint) = (choice, none)}
            >
              {choice.title}
            </button>
          }
        </div>
        <p class="advice" class.danger={@complaint is not none} role="status">
          <Icon name={icons.highlighter}/>{@complaint else @advice}
        </p>
        <small class="muted">
          "Click a value or drag across it. The arrows, Shift and Enter work too."
        </small>
      </div>
      <Highlighter
        email={@message}
        pen={@pen else :pickup}
        marks={@lesson.marks}
        strokes={tracing.strokes(@preview.reading)}
        on.pick={highlight(value.0, value.1)}
      />
    }
    view stops() {
      <LessonForm
        lesson={edit @lesson}
        email={@message}
        habits={@layout.habits}
        is_usable={teaching.is_usable(@layout, @preview.reading)}
        on.save={on.save(@lesson.layout(@message, request.received))}
        on.cancel={on.cancel()}
      />
      for at, draft in @preview.lineup key at {
        <StopCard draft={draft} review={@preview} traced={edit @traced}/>
      }
    }
  </SideBySide>
}
