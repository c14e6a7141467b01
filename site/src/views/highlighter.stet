// An email whose words can be highlighted, by a pointer or by the keys.
import ../rules/emails { Email }
import ../rules/lessons { Mark, Pen }
import ../rules/selecting
import ../rules/stops { Span }
import ../rules/tracing { Stroke }
import ./letter { Letter }
import ./rows { InParts }

// Each word is an element, and pages of terms and conditions would make a drag lag.
const most_words_drawn = 800

// `on.pick` has the first and the last word, which are the same for a click.
pub view Highlighter(
  email: Email,
  pen: Pen,
  marks: [Mark],
  strokes: [Stroke],
  on.pick: (Span, Span),
) {
  live lines = List.filled_by(email.own.size, line => selecting.words_on(email.own[line], line))
  live words = @lines.flat_map(line => line)
  live by_line = tracing.by_line(strokes, email)

  var cursor: Span? = none
  var anchor: Span? = none
  var is_dragging = false

  live selected: List<Span> = if @cursor is some(end) {
    selecting.dragged(email, @anchor else end, end)
  } else {
    []
  }

  fn finish() {
    if @cursor is some(end) { on.pick((@anchor else end, end)) }
    @anchor = none
  }

  fn drop_selection() { (@cursor, @anchor, @is_dragging) = (none, none, false) }

  // A drag that ends outside the email, or turns into a scroll, highlights nothing.
  task watch_drag {
    run while @is_dragging

    await Window.wait_for(["pointerup", "pointercancel", "blur"])
    drop_selection()
  }

  // Returns false if the key isn't one of the highlighter's.
  fn press(key: Str, extends: Bool) -> Bool {
    match key {
      "Enter" | " " => finish()
      "Escape" => drop_selection()
      else => {
        next = step(@words, @cursor, key) else return false
        @anchor = if extends { @anchor else @cursor } else { none }
        @cursor = next
        letter.show_line(next.line)
      }
    }

    true
  }

  <div
    class="highlighter"
    role="application"
    tabindex="0"
    aria-label="Words to highlight"
    data-pen={pen}
    on.keydown={if press(event.key, event.shift) { event.prevent_default() }}
    on.pointerup={
      if @is_dragging { finish() }
      drop_selection()
    }
  >
    <Letter email={email} is_lazy={@words.size > most_words_drawn}>
      view own_line(number) {
        <InParts count={@lines[number].size}>
          view item(at) {
            word = @lines[number][at]

            // The space before a word is painted only if it's inside a highlight.
            space = Span { ..word, start: @lines[number].get(at - 1)?.end else 0, end: word.start }
            if space.start < space.end {
              <Painted
                span={space}
                email={email}
                selected={@selected}
                marks={marks}
                strokes={@by_line[number]}
              />
            }
            <Painted
              class="word"
              span={word}
              email={email}
              selected={@selected}
              marks={marks}
              strokes={@by_line[number]}
              on.pointerdown={
                if event.button == 0 { (@cursor, @anchor, @is_dragging) = (word, word, true) }
              }
              on.pointerenter={if @is_dragging { @cursor = word }}
            />
          }
        </InParts>
      }
    </Letter>
    <p class="sr-only" aria-live="polite">{@selected.map(span => email.text_at(span)).join(" ")}</p>
  </div>
}

// The word that an arrow key moves to. It's none for any other key, and at the edges.
fn step(words: [Span], cursor: Span?, key: Str) -> Span? {
  if not key.starts_with("Arrow") { return none }
  from = cursor else return words.first()
  at = try words.find(from)
  match key {
    "ArrowLeft" => words.get(at - 1)
    "ArrowRight" => words.get(at + 1)
    "ArrowUp" => words.last_where(word => word.line < from.line)
    else => words.first_where(word => word.line > from.line)
  }
}

view Painted(
  span: Span,
  email: Email,
  selected: [Span],
  marks: [Mark],
  strokes: [Stroke],
  ...span,
) {
  marked_with = marks.first_where(one => one.touches([span]))?.pen
  stroke = strokes.first_where(one => one.span.overlaps(span))
  is_selected = selected.any(one => one.overlaps(span))
  <span
    data-pen={if is_selected { none } else { marked_with else stroke?.trace.pen }}
    class.marked={is_selected or marked_with is not none}
    class.found={stroke?.is_label == false}
    class.label={stroke?.is_label == true}
    ...
  >
    {email.text_at(span)}
  </span>
}
