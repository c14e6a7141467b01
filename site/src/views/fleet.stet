// The trailers, and the limits that loads are checked against.
import icons { Icon }
import ../rules/loads { Aboard, PalletLimit, Trailer, WeightLimit }
import ../state
import ./truck { Truck }

const nothing = Aboard { pallets: 0, pounds: 0 }

pub view Fleet() {
  <div class="screen">
    <header>
      <hgroup>
        <h2>"Trailers"</h2>
        <p>
          "A new email gets the first of these. A released load keeps the limits that it was checked against."
        </p>
      </hgroup>
      <button on.click={state.add_trailer()}><Icon name={icons.plus}/>"Add a trailer"</button>
    </header>
    <div class="cards">
      for trailer in state.trailers { <TrailerForm trailer={trailer}/> }
    </div>
  </div>
}

view TrailerForm(trailer: Trailer) {
  var name = trailer.name
  var pallets: PalletLimit? = trailer.max_pallets
  var pounds: WeightLimit? = trailer.max_pounds

  // Another tab may change it, and saving the old values would undo that.
  task follow_trailer {
    restart on trailer

    (@name, @pallets, @pounds) = (trailer.name, trailer.max_pallets, trailer.max_pounds)
  }

  live entered: Trailer? = match (@pallets, @pounds) {
    (some(max_pallets), some(max_pounds)) if not @name.is_blank() => Trailer {
      id: trailer.id,
      name: @name.trim(),
      max_pallets,
      max_pounds,
    }
    else => none
  }

  <form
    class="card"
    data-trailer={trailer.id}
    on.submit={state.update_trailer(@entered else return)}
  >
    <div class="row">
      <label>"Name" <input name="name" required value={edit @name}/></label>
      <Truck
        before={nothing}
        after={Aboard { pallets: trailer.max_pallets, pounds: trailer.max_pounds }}
        trailer={trailer}
      />
    </div>
    <div class="row">
      <label>
        "Pallets, up to 100"
        <input name="pallets" inputmode="numeric" required value={edit @pallets}/>
      </label>
      <label>
        "Payload in pounds" <input name="pounds" inputmode="numeric" required value={edit @pounds}/>
      </label>
    </div>
    <footer>
      <button
        type="button"
        class="ghost"
        disabled={state.trailers.size == 1}
        on.click={state.remove_trailer(trailer.id)}
      >
        "Delete"
      </button>
      <button class="primary" disabled={@entered == trailer}>
        if @entered == trailer { "Saved" } else { "Save" }
      </button>
    </footer>
  </form>
}
