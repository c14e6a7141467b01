// An email's text.
import ../rules/emails { Email }

pub view Letter(email: Email) {
  live fold = email.first_quoted()

  <div class="letter">
    for number, text in email.lines key number {
      zone = email.zone(number)
      if @fold == number {
        <p class="fold">"Quoted from an older message, and never read"</p>
      }
      <div class="line" data-zone={zone} data-number={number + 1}>{text}</div>
    }
  </div>
}
