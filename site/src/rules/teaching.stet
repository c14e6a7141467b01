// A lesson that's under way: what has been highlighted and chosen, and what to ask for next.
import time { Date }
import ./amounts { Unit }
import ./emails { Email }
import ./layouts { Freight, Habits, Layout }
import ./lessons { Mark, Pen, pen_for }
import ./reading { Reading }
import ./stops { Field }

// A habit that's none is guessed from the email.
pub data Lesson {
  base: Layout,
  name: Text,
  marks: List<Mark> = [],
  is_day_first: Bool? = none,
  has_decimal_comma: Bool? = none,
  bare_unit: Unit? = none,
  freight: Freight = :at_every_stop,
}

pub fn Lesson.from_scratch(email: Email) -> Lesson {
  sender = email.sender()
  Lesson { base: Layout { company: sender?.company() }, name: sender?.name else "" }
}

pub fn Lesson.adding_to(base: Layout) -> Lesson {
  Habits { is_day_first, has_decimal_comma, bare_unit } = base.habits
  Lesson {
    base,
    name: base.name,
    is_day_first,
    has_decimal_comma,
    bare_unit,
    freight: base.freight,
  }
}

// Takes in what has been saved to its layout since it began, and keeps its own choices.
pub fn Lesson.catch_up(edit self, saved: [Layout]) {
  latest = saved.first_where(layout => layout.id == @base.id) else return
  (was, now) = (@base.habits, latest.habits)
  if @name == @base.name { @name = latest.name }
  if @is_day_first == was.is_day_first { @is_day_first = now.is_day_first }
  if @has_decimal_comma == was.has_decimal_comma { @has_decimal_comma = now.has_decimal_comma }
  if @bare_unit == was.bare_unit { @bare_unit = now.bare_unit }
  if @freight == @base.freight { @freight = latest.freight }
  @base = latest
}

// A highlight replaces any that it touches. Returns false if there's nothing to learn from it.
pub fn Lesson.add(edit self, email: Email, mark: Mark) -> Bool {
  if mark.labels(email).is_empty() and mark.heading(email) is none { return false }
  @marks.retain(other => not other.touches(mark.spans))
  @marks.push(mark)
  true
}

pub fn Lesson.layout(self, email: Email, today: Date) -> Layout {
  learned = lessons.learn(email, Layout { ..@base, freight: @freight }, @marks)
  guess = lessons.guess_habits(email, learned, today)
  habits = Habits {
    is_day_first: @is_day_first else guess.is_day_first,
    has_decimal_comma: @has_decimal_comma else guess.has_decimal_comma,
    bare_unit: @bare_unit,
  }

  Layout { ..learned, name: @name.trim(), habits }
}

// A layout is worth saving once it finds stops and has a label for every field. The email may
// still be held, through no fault of the layout's.
pub fn is_usable(layout: Layout, found: Reading) -> Bool {
  untaught_field(layout) is none and found.drafts.size + found.skipped.size > 0
}

fn untaught_field(layout: Layout) -> Field? {
  Field.all.first_where(field => not layout.wordings.any(wording => wording.field == field))
}

pub data Prompt { pen: Pen, text: Text }

fn any_amount(field: Field) -> Prompt {
  Prompt { pen: pen_for(field), text: "Highlight a stop's {field.noun}, or the whole load's." }
}

pub fn next_prompt(layout: Layout, found: Reading) -> Prompt? {
  if untaught_field(layout) is some(field) {
    if layout.freight.may_lack(field) { return any_amount(field) }
    return Prompt { pen: pen_for(field), text: "Highlight the first stop's {field.noun}." }
  }

  for pen in Pen.all {
    kind = pen.kind else continue
    if not found.all_stops().any(draft => draft.kind == kind) {
      return Prompt { pen, text: "Highlight the words that begin a {kind.name}." }
    }
  }

  for at, draft in found.drafts {
    field = Field.all.first_where(one => draft.gap(one) is some(:no_label(_))) else continue
    return Prompt { pen: pen_for(field), text: "Highlight the {field.noun} in stop {at + 1}." }
  }

  for draft in found.drafts {
    for field in Field.all {
      some(:unread_amount(line)) = draft.gap(field) else continue
      return Prompt { pen: pen_for(field), text: "Highlight the {field.noun} on line {line + 1}." }
    }
  }

  for field in Field.all {
    if found.drafts.any(draft => draft.gap(field) == :lacking(:no_figure)) {
      return any_amount(field)
    }
  }

  for draft in found.drafts {
    some(:unread_time(line)) = draft.gap(:window) else continue
    return Prompt { pen: :window, text: "Highlight the time on line {line + 1} too." }
  }

  none
}
