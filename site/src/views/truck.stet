// The truck from above, as it leaves a stop.
import ../rules/amounts
import ../rules/loads { Aboard, Trailer }

// A place is `short` if its pallet is to be delivered but isn't there, and `over` if it doesn't
// fit.
type Place = empty | riding | loaded | unloaded | short | over

// More than this many that don't fit would squeeze the trailer out of its picture.
const most_spilled = 8

const floor_left = 30.0
const floor_width = 176.0

fn place_at(index: Int, before: Int, after: Int, room: Int) -> Place {
  if index < after {
    return if index >= room { :over } else if index < before { :riding } else { :loaded }
  }

  if index < before { return :unloaded }
  if index < max(before, 0) - min(after, 0) { :short } else { :empty }
}

pub view Truck(before: Aboard, after: Aboard, trailer: Trailer, is_estimate: Bool = false) {
  room: Int = trailer.max_pallets
  count = after.pallets.clamp(room, room + most_spilled)
  step = min(floor_width / F64(count.ceil_div(2)), 16.0)
  is_count_wrong = not (0 <= after.pallets <= room)
  is_weight_wrong = not (-loads.rounding_pounds <= after.pounds <= trailer.max_pounds)

  <figure class="truck">
    <svg viewBox="0 0 210 38" aria-hidden="true">
      <path class="cab" d="M24 4H9Q1 4 1 12V26Q1 34 9 34H24V22H28V16H24Z"/>
      <path class="glass" d="M13 8H10Q7 19 10 30H13Z"/>
      <rect
        class="box"
        x="27.5"
        y="1"
        width={step * F64(room.ceil_div(2)) + 5.0}
        height="36"
        rx="2"
      />
      for index in 0..count {
        <rect
          data-place={place_at(index, before.pallets, after.pallets, room)}
          x={floor_left + step * (F64(index / 2) + 0.08)}
          y={if index % 2 == 0 { 4.5 } else { 20.0 }}
          width={step * 0.84}
          height="13.5"
          rx="1.5"
        />
      }
    </svg>
    <div class="scale" class.wrong={is_weight_wrong}>
      <div style.width="{(after.pounds * 100 / trailer.max_pounds).clamp(0, 100)}%"></div>
    </div>
    <figcaption>
      <span class.wrong={is_count_wrong}>
        <b>{after.pallets.with_commas()}</b>" of {room} aboard"
      </span>
      <span class.wrong={is_weight_wrong}>
        {amounts.hedge(is_estimate)}<b>{after.pounds.with_commas()}</b>" lb"
      </span>
    </figcaption>
  </figure>
}
