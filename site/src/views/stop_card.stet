// One stop, as far as it could be read.
import ../rules/explaining
import ../rules/loads { Trailer }
import ../rules/reading { Draft }
import ../rules/stops { Field, Stop }
import ./truck { Truck }

// `route` is none while any stop is incomplete, since what's aboard isn't known then.
pub view StopCard(number: Int, draft: Draft, route: List<Stop>?, trailer: Trailer) {
  <div class="stop" data-kind={draft.kind} data-stop={number}>
    <span class="sequence">"{number}"</span>
    <div class="facts">
      <div class="when">
        <strong class="kind">{draft.kind.title}</strong>
        <Fact draft={draft} field={:window}/>
      </div>
      <Fact draft={draft} field={:address}/>
      <div class="freight">
        <Fact draft={draft} field={:pallets}/>
        <Fact draft={draft} field={:weight}/>
      </div>
    </div>
    if route is some(all) and number <= all.size {
      <Truck
        before={loads.aboard_after(all[..number - 1])}
        after={loads.aboard_after(all[..number])}
        trailer={trailer}
      />
    }
  </div>
}

view Fact(draft: Draft, field: Field) {
  <span class="fact" class.gap={draft.gap(field) is not none} data-pen={field}>
    {explaining.describe(draft, field)}
  </span>
}
