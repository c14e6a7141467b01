// Lists that may be very long, since an email can have 100,000 lines.

// With more than this, only the rows near the screen are drawn.
const most_drawn = 1000

// A list of heavy rows `is_lazy` sooner.
pub view Rows(count: Int, row: view(Int), is_lazy: Bool = false) {
  if is_lazy or count > most_drawn {
    for at in 0..count row_height 23 { row(at) }
  } else {
    for at in 0..count { row(at) }
  }
}

const part_size = 200

// A line's words. A very long line is cut into parts, and only those near the screen are drawn.
pub view InParts(count: Int, item: view(Int)) {
  if count > part_size {
    for part in 0..count.ceil_div(part_size) row_height 400 {
      <div>
        for at in part * part_size..min((part + 1) * part_size, count) { item(at) }
      </div>
    }
  } else {
    for at in 0..count { item(at) }
  }
}
