// One stop, as far as it could be read.
import icons { Icon }
import ../rules/drafts { Draft }
import ../rules/explaining
import ../rules/lessons
import ../rules/loads
import ../rules/reviews { Review }
import ../rules/stops { Field }
import ../rules/tracing { Trace }
import ./letter
import ./truck { Truck }

// `on.skip` has true to skip it, and false to put it back.
pub view StopCard(
  draft: Draft,
  review: Review,
  edit traced: Trace?,
  can_skip: Bool = false,
  on.skip: Bool,
) {
  place = review.reading.drafts.find_where(other => other.heading == draft.heading)
  is_skipped = review.reading.is_skipped(draft)

  <div
    class="stop"
    class.skipped={is_skipped}
    data-kind={draft.kind}
    data-stop={place.map(at => at + 1)}
  >
    if place is some(at) { <span class="sequence">"{at + 1}"</span> }
    <div class="facts" id="stop-{draft.heading.line}">
      <div class="when">
        <strong class="kind">{draft.kind.title}</strong>
        <Fact draft={draft} field={:window} review={review} traced={edit @traced}/>
      </div>
      <Fact draft={draft} field={:address} review={review} traced={edit @traced}/>
      <div class="freight">
        <Fact draft={draft} field={:pallets} review={review} traced={edit @traced}/>
        <Fact draft={draft} field={:weight} review={review} traced={edit @traced}/>
      </div>
    </div>
    <div class="aside">
      if is_skipped { <strong class="mark">"Skipped"</strong> }
      // What's aboard isn't known until every stop has been read.
      if place is some(at) and review.reading.route() is some(route) {
        <Truck
          before={loads.aboard_after(route[..at])}
          after={loads.aboard_after(route[..=at])}
          trailer={review.trailer}
          is_estimate={loads.is_aboard_estimated(route, at + 1)}
        />
      }
      if can_skip {
        <button
          class="small skip"
          aria-describedby="stop-{draft.heading.line}"
          on.click={on.skip(not is_skipped)}
        >
          if is_skipped { "Put back" } else { "Skip" }
        </button>
      }
    </div>
  </div>
}

view Fact(draft: Draft, field: Field, review: Review, edit traced: Trace?) {
  live own = Trace { stop_line: draft.heading.line, pen: lessons.pen_for(field) }

  fn show_in_email() {
    @traced = @own
    spans = tracing.sources_of(review.reading.drafts, draft, field).flat_map(source => source.value)
    letter.show_line((spans.first() else draft.heading).line)
  }

  live quote = tracing.account_for(review.email, review.reading.drafts, draft, field)

  // Nobody needs to mend what a skipped stop lacks.
  if draft.gap(field) is not none and review.reading.is_skipped(draft) { return }

  is_worked_out = draft.origins.of_field(field) != :stated

  <button
    type="button"
    class="plain fact"
    class.gap={draft.gap(field) is not none}
    class.worked={is_worked_out}
    class.traced={@traced == @own}
    data-pen={field}
    data-tip={if not @quote.is_empty() { @quote }}
    on.pointerenter={@traced = @own}
    on.click={show_in_email()}
  >
    if is_worked_out { <Icon class="sign" name={icons.calculator}/> }
    {explaining.describe(draft, field)}
  </button>
}
