// The saved layouts, and all that each has learned.
import icons { Icon }
import widgets/dialog
import ../rules/explaining
import ../rules/layouts { Layout, Wording }
import ../rules/stops { Field, Kind }
import ../state

pub view Library() {
  <div class="screen">
    <header>
      <hgroup>
        <h2>"Layouts"</h2>
        <p>
          "The words that each sender's emails are read by. To teach more, open one of their emails."
        </p>
      </hgroup>
    </header>
    if state.layouts.is_empty() {
      <p class="empty">"There are none yet. Paste an email to teach the first."</p>
    }
    <div class="cards">
      for layout in state.layouts { <LayoutCard layout={layout}/> }
    </div>
  </div>
}

view LayoutCard(layout: Layout) {
  action delete() {
    skip if running

    detail = "Its emails will need teaching again. Released loads stay as they are."
    if await dialog.confirm(
      "Delete “{layout.name}”?",
      detail: detail,
      accept: "Delete",
      is_destructive: true,
    ) {
      state.remove_layout(layout.id)
    }
  }

  <article class="card" data-layout={layout.id}>
    <header>
      <hgroup>
        <h3>{layout.name}</h3><p>{layout.company else "For emails with no From line"}</p>
      </hgroup>
      <button class="ghost icon" aria-label="Delete {layout.name}" on.click={delete()}>
        <Icon name={icons.trash_2}/>
      </button>
    </header>
    <dl>
      for kind in Kind.all {
        <dt>{kind.title}</dt>
        <dd>
          {
            layout.headings
              .filter(heading => heading.kind == kind)
              .map(heading => "“{heading.text}”")
              .join(" or ")
          }
        </dd>
      }
      for field in Field.all {
        wordings = layout.wordings.filter(wording => wording.field == field)
        <dt data-pen={field}>{field.title}</dt>
        for at, wording in wordings key at {
          <WordingEntry layout_id={layout.id} wording={wording} is_spare={wordings.size > 1}/>
        }
      }
    </dl>
    <small class="muted">{describe(layout)}</small>
  </article>
}

view WordingEntry(layout_id: Int, wording: Wording, is_spare: Bool) {
  live text = explaining.describe_labels(wording.labels)

  action forget(asked: Wording) {
    skip if running

    if await dialog.confirm("Forget {@text}?", accept: "Forget", is_destructive: true) {
      state.forget_wording(layout_id, asked)
    }
  }

  <dd data-pen={wording.field}>
    {@text}
    if is_spare {
      <button class="plain" aria-label="Forget {@text}" on.click={forget(wording)}>
        <Icon name={icons.x}/>
      </button>
    }
  </dd>
}

fn describe(layout: Layout) -> Text {
  habits = layout.habits
  dates = if habits.is_day_first { "3/4 is 3 April" } else { "3/4 is March 4" }
  numbers = if habits.has_decimal_comma { "1.200,5" } else { "1,200.5" }
  "Pallets and weight {layout.freight.description}. {dates}. Numbers look like {numbers}. Weights with no unit are {habits.bare_unit?.label else "held"}."
}
