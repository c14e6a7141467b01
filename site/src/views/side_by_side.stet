// An email and its stops, in two panes. In a narrow window, one goes under the other.
import extra/panes { Pane, Panes }

const halves = [Pane { label: "Email", least: 300 }, Pane { label: "Stops", least: 420 }]

// The style sheets change at the same width.
const narrow = "(max-width: 1100px)"

var is_narrow = Window.matches_media(narrow)

task follow_width {
  loop {
    await Window.wait_for(["resize"])
    @is_narrow = Window.matches_media(narrow)
  }
}

pub view SideBySide(email: view(), stops: view(), stops_first: Bool = false) {
  if @is_narrow {
    <div class.stops-first={stops_first}>
      <section class="email" aria-label="Email">email()</section>
      <section class="stops" aria-label="Stops">stops()</section>
    </div>
  } else {
    <Panes panes={halves}>
      view pane(index) {
        if index == 0 {
          <section class="email" aria-label="Email">email()</section>
        } else {
          <section class="stops" aria-label="Stops">stops()</section>
        }
      }
    </Panes>
  }
}
