// One stop, as far as it could be read.
import ../rules/emails { Email }
import ../rules/explaining
import ../rules/lessons
import ../rules/loads
import ../rules/reading { Draft }
import ../rules/reviews { Review }
import ../rules/stops { Field }
import ../rules/tracing { Trace }
import ./letter
import ./truck { Truck }

pub view StopCard(draft: Draft, review: Review, edit traced: Trace?) {
  at = review.reading.drafts.find_where(other => other.heading == draft.heading) else return

  <div class="stop" data-kind={draft.kind} data-stop={at + 1}>
    <span class="sequence">"{at + 1}"</span>
    <div class="facts">
      <div class="when">
        <strong class="kind">{draft.kind.title}</strong>
        <Fact draft={draft} field={:window} email={review.email} traced={edit @traced}/>
      </div>
      <Fact draft={draft} field={:address} email={review.email} traced={edit @traced}/>
      <div class="freight">
        <Fact draft={draft} field={:pallets} email={review.email} traced={edit @traced}/>
        <Fact draft={draft} field={:weight} email={review.email} traced={edit @traced}/>
      </div>
    </div>
    // What's aboard isn't known until every stop has been read.
    if review.reading.route() is some(route) {
      <Truck
        before={loads.aboard_after(route[..at])}
        after={loads.aboard_after(route[..=at])}
        trailer={review.trailer}
        is_estimate={loads.is_aboard_estimated(route, at + 1)}
      />
    }
  </div>
}

view Fact(draft: Draft, field: Field, email: Email, edit traced: Trace?) {
  live own = Trace { stop_line: draft.heading.line, pen: lessons.pen_for(field) }

  fn show_in_email() {
    @traced = @own
    spans = draft.sources.filter(source => source.field == field).flat_map(source => source.value)
    letter.show_line((spans.first() else draft.heading).line)
  }

  quote = tracing.cite(email, draft.sources, field)

  <button
    type="button"
    class="plain fact"
    class.gap={draft.gap(field) is not none}
    class.traced={@traced == @own}
    data-pen={field}
    data-tip={if not quote.is_empty() { quote }}
    on.pointerenter={@traced = @own}
    on.click={show_in_email()}
  >
    {explaining.describe(draft, field)}
  </button>
}
