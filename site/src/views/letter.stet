// An email's text.
import ../rules/emails { Email }
import ../rules/tracing { Piece, Stroke, Trace }

// `own_line` draws a line of the email's own words, given its number.
pub view Letter(email: Email, own_line: view(Int)) {
  live fold = email.first_quoted()

  <div class="letter">
    for number, text in email.lines key number {
      zone = email.zone(number)
      if @fold == number {
        <p class="fold">"Quoted from an older message, and never read"</p>
      }
      <div class="line" id="line-{number}" data-zone={zone} data-number={number + 1}>
        if zone == :own { own_line(number) } else { {text} }
      </div>
    }
  </div>
}

// The email, with all that was read from it marked.
pub view TracedLetter(email: Email, strokes: [Stroke], edit traced: Trace?) {
  <Letter email={email}>
    view own_line(number) {
      for at, piece in tracing.pieces(email.lines[number], number, strokes) key at {
        <TracedPiece piece={piece} traced={edit @traced}/>
      }
    }
  </Letter>
}

view TracedPiece(piece: Piece, edit traced: Trace?) {
  is_traced = piece.strokes.any(stroke => @traced == stroke.trace)

  match piece.strokes.first() {
    none => "{piece.text}"
    some(stroke) if stroke.is_label => <b data-pen={stroke.trace.pen} class.traced={is_traced}>
      {piece.text}
    </b>
    some(stroke) => <mark
      data-pen={stroke.trace.pen}
      class.traced={is_traced}
      on.pointerenter={@traced = stroke.trace}
    >
      {piece.text}
    </mark>
  }
}
