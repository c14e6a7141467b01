// Where a load stands, what can be done about it, and its stops.
import ../rules/explaining
import ../rules/layouts { Layout }
import ../rules/reviews { Review }
import ../rules/tracing { Trace }
import ./status { Caution, StatusBanner }
import ./stop_card { StopCard }

pub view Route(review: Review, edit traced: Trace?, on.teach: Layout?) {
  <StatusBanner review={review}>
    match review.verdict {
      :untaught | :refused(:no_stops) => <button class="primary" on.click={on.teach(none)}>
        "Teach this layout"
      </button>
      :incomplete => <button class="primary" on.click={on.teach(review.layout)}>
        "Teach a label"
      </button>
      else => {}
    }
  </StatusBanner>
  for at, note in explaining.cautions(review) key at { <Caution>{note}</Caution> }
  for at, draft in review.reading.drafts key at {
    <StopCard draft={draft} review={review} traced={edit @traced}/>
  }
}
