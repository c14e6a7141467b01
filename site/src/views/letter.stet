// An email's text.
import page
import ../rules/emails { Email }
import ../rules/reading { Reading }
import ../rules/stops { Span }
import ../rules/tracing { Piece, Trace }
import ./rows { Rows }

// `own_line` draws a line of the email's own words, given its number. If it `is_lazy`, only the
// lines near the screen are drawn.
pub view Letter(email: Email, own_line: view(Int), is_lazy: Bool = false) {
  live fold = email.first_quoted()

  <div class="letter" id="letter">
    <Rows count={email.lines.size} is_lazy={is_lazy}>
      view row(number) {
        <Line email={email} number={number} is_fold={@fold == number}>own_line(number)</Line>
      }
    </Rows>
  </div>
}

// In a long email, the line may not be drawn yet.
pub fn show_line(number: Int) {
  if page.exists("#line-{number}") {
    Window.scroll_into_view("line-{number}")
  } else {
    Window.scroll_to_row("letter", "{number}", -150.0)
  }
}

view Line(email: Email, number: Int, is_fold: Bool, children: view()) {
  zone = email.zone(number)

  if is_fold {
    <p class="fold">"Quoted from an older message, and never read"</p>
  }
  <div class="line" id="line-{number}" data-zone={zone} data-number={number + 1}>
    if zone == :own { children() } else { {email.lines[number]} }
  </div>
}

// The email, with all that was read from it marked.
pub view TracedLetter(email: Email, found: Reading, edit traced: Trace?) {
  live by_line = tracing.by_line(tracing.strokes(found), email)
  live inputs = tracing.inputs_of(found.drafts, @traced)

  <Letter email={email}>
    view own_line(number) {
      for at, piece in tracing.pieces(email.lines[number], number, @by_line[number]) key at {
        <TracedPiece piece={piece} inputs={@inputs} traced={edit @traced}/>
      }
    }
  </Letter>
}

view TracedPiece(piece: Piece, inputs: Set<Span>, edit traced: Trace?) {
  is_traced = piece.strokes.any(stroke => @traced == stroke.trace or inputs.has(stroke.span))

  match piece.strokes.first() {
    none => "{piece.text}"
    some(stroke) if stroke.is_label => <b data-pen={stroke.trace.pen} class.traced={is_traced}>
      {piece.text}
    </b>
    some(stroke) => <mark
      data-pen={stroke.trace.pen}
      class.traced={is_traced}
      on.pointerenter={@traced = stroke.trace}
    >
      {piece.text}
    </mark>
  }
}
