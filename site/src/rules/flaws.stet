// Finds what keeps an email from being read in full, whatever its stops' own values are.
import ./blocks { Block }
import ./dates { Calendar }
import ./emails { Email }
import ./fidelity
import ./findings { Line }
import ./layouts { Layout }
import ./skipping

pub const most_stops = 200
pub const most_labels_on_line = 100

pub type Flaw =
  | too_many_stops
  | too_many_labels(line: Int)
  // That line names a table's columns again, above a row that's neither read nor skipped.
  | second_names(line: Int)
  // That line is part of another stop, which is inside a skipped one.
  | lost_stop(line: Int)

pub fn Flaw.is_of_size(self) -> Bool { self is :too_many_stops | :too_many_labels(_) }

// Only the first is ever shown, so the search ends there. `aside` has the skipped stops.
pub fn first(
  email: Email,
  layout: Layout,
  calendar: Calendar,
  lines: [Line],
  skips: [Int],
  aside: [Block],
) -> Flaw? {
  claim is_right(result, lines, skips)
  claim result is not some(:lost_stop(_)) or not aside.is_empty()

  if lines.count(line => line.opening is not none) > most_stops { return :too_many_stops }
  if lines.find_where(line => line.hits.size > most_labels_on_line) is some(line) {
    return :too_many_labels(line)
  }

  if names_above_unread_row(lines, skips) is some(line) { return :second_names(line) }
  :lost_stop(try skipping.lost_stop(email, layout, calendar, lines, aside))
}

// An email has a flaw of size just when it's over a limit. Any other has that of second names just
// when a row is under some.
pub spec fn is_right(flaw: Flaw?, lines: [Line], skips: [Int]) -> Bool {
  if flaw is some(:too_many_stops | :too_many_labels(_)) {
    not fidelity.is_within_limits(lines)
  } else {
    fidelity.is_within_limits(lines)
      and (flaw is not some(:second_names(_)))
        == fidelity.has_no_row_under_second_names(lines, skips)
  }
}

fn names_above_unread_row(lines: [Line], skips: [Int]) -> Int? {
  claim (result is none) == fidelity.has_no_row_under_second_names(lines, skips)

  for at, line in lines {
    is_skipped = line.opening is not none and skips.has(at)
    if line.second_names is not none and not is_skipped { return line.second_names }
  }

  none
}
