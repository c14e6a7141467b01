// The sheet that a driver takes along. While it's open, it's all that the page prints.
import icons { Icon }
import widgets/dialog
import ../rules/emails { Email }
import ../rules/flaws
import ../rules/loads { Load }
import ../rules/paperwork
import ./copying
import ./rows { Rows }
import ./truck { Truck }

pub view DriverSheet(number: Str, email: Email, load: Load, on.close) {
  live steps = paperwork.instructions(load)

  <dialog.AlertDialog class="roomy" aria-label="Sheet for {number}" on.close={on.close()}>
    <header>
      <hgroup>
        <h2>"Load {number}"</h2>
        <p>"{load.trailer.name} · {email.subject() else "No subject"}"</p>
      </hgroup>
      <div class="row tools">
        <button class="primary" on.click={Window.print()}>
          <Icon name={icons.printer}/>"Print"
        </button>
        <button on.click={copying.copy_text(paperwork.sheet_text(number, load))}>
          "Copy as text"
        </button>
        <button class="ghost icon" aria-label="Close" on.click={on.close()}>
          <Icon name={icons.x}/>
        </button>
      </div>
    </header>
    <ol class="steps">
      <Rows count={@steps.size} is_lazy={@steps.size > flaws.most_stops}>
        view row(at) {
          step = @steps[at]
          <li>
            <div class="orders">
              <h3>"{step.title} · {step.window}"</h3>
              <p>{step.address}</p>
              <p><strong>"{step.work}."</strong>" {step.leave_with}."</p>
            </div>
            <Truck
              before={loads.aboard_after(load.route[..at])}
              after={loads.aboard_after(load.route[..=at])}
              trailer={load.trailer}
              is_estimate={loads.is_aboard_estimated(load.route, at + 1)}
            />
            <div class="blanks"><span>"In"</span><span>"Out"</span><span>"Signed by"</span></div>
          </li>
        }
      </Rows>
    </ol>
  </dialog.AlertDialog>
}
