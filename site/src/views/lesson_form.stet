// What a lesson has learned so far, and the choices that highlights can't settle.
import icons { Icon }
import ../rules/amounts { Unit }
import ../rules/emails { Email }
import ../rules/explaining
import ../rules/layouts { Freight, Habits }
import ../rules/lessons { Mark }
import ../rules/teaching { Lesson }

pub view LessonForm(
  edit lesson: Lesson,
  email: Email,
  habits: Habits,
  is_usable: Bool,
  on.save,
  on.cancel,
) {
  <form class="card lesson" on.submit={on.save()}>
    <div class="naming">
      <label>"Layout name" <input placeholder="Who sends these?" value={edit @lesson.name}/></label>
      <button type="button" on.click={on.cancel()}>"Cancel"</button>
      <button class="primary" disabled={not is_usable or @lesson.name.is_blank()}>
        "Save layout"
      </button>
    </div>
    <ul class="learned" aria-label="Learned labels">
      for at, mark in @lesson.marks key at {
        <li data-pen={mark.pen}>
          <span><b>{mark.pen.title}</b>" {describe(mark, email)}"</span>
          <button
            type="button"
            class="plain"
            aria-label="Remove highlight {at + 1}"
            on.click={@lesson.marks.retain(other => other != mark)}
          >
            <Icon name={icons.x}/>
          </button>
        </li>
      }
    </ul>
    <div class="habits">
      <label>
        "3/4 means"
        <select value={habits.is_day_first} on.change={@lesson.is_day_first = value}>
          <option value="false">"March 4"</option>
          <option value="true">"3 April"</option>
        </select>
      </label>
      <label>
        "Numbers look like"
        <select value={habits.has_decimal_comma} on.change={@lesson.has_decimal_comma = value}>
          <option value="false">"1,200.5"</option>
          <option value="true">"1.200,5"</option>
        </select>
      </label>
      <label>
        "Weights with no unit"
        <select value={edit @lesson.bare_unit}>
          <option value="">"are held"</option>
          for unit in Unit.all { <option value={unit.name}>"are {unit.label}"</option> }
        </select>
      </label>
      <label>
        "Pallets and weight"
        <select value={edit @lesson.freight}>
          for choice in Freight.all {
            <option value={choice.name}>{choice.description}</option>
          }
        </select>
      </label>
    </div>
  </form>
}

fn describe(mark: Mark, email: Email) -> Text {
  if mark.heading(email) is some(heading) { return "“{heading.text}”" }
  explaining.describe_labels(mark.labels(email))
}
