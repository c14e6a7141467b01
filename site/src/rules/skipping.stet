// Checks that a skipped stop takes no other with it. One whose heading isn't known is part of the
// stop above it, and would go unnoticed once that stop's gaps no longer hold the load.
import ./blocks { Block }
import ./dates { Calendar }
import ./emails { Email }
import ./findings { Line }
import ./layouts { Layout }
import ./signs { Sign, signs_in }
import ./stops { Field }

// What's under a blank line may be about the whole load, even if the stop goes on there.
pub fn lines_of(email: Email, lines: [Line], aside: [Block]) -> Set<Int> {
  var found = Set<Int>()
  for block in aside {
    for at in block.opening.at.line..block.paragraph_end(email, lines) { found.add(at) }
  }

  found
}

// The line of the first other stop that's inside one of the skipped ones.
pub fn lost_stop(
  email: Email,
  layout: Layout,
  calendar: Calendar,
  lines: [Line],
  aside: [Block],
) -> Int? {
  claim result is none or not aside.is_empty()

  for block in aside {
    signs = signs_in(email, layout, calendar, lines, block)
    return other_stop(signs, block.opening.at.line) else continue
  }

  none
}

// Each of these is a way in which another stop shows, and gives the line to name. The first is the
// usual one, and the rest are for a skipped stop that lacks an address or a window. `by_line` has
// the signs on each line, from the heading's down.
fn other_stop(by_line: [List<Sign>], heading: Int) -> Int? {
  signs = by_line.flat_map(here => here)
  by_second_address_and_window(signs)
    else on_line_of_its_own(by_line, heading)
    else under_unknown_heading(by_line, heading)
    else by_second_amount_and_address(signs)
    else by_second_amount_and_window(signs)
}

fn by_second_address_and_window(signs: [Sign]) -> Int? {
  if line_of_second(signs, :window) is none { none } else { line_of_second(signs, :address) }
}

fn on_line_of_its_own(by_line: [List<Sign>], heading: Int) -> Int? {
  heading + 1 + try by_line[1..].find_where(is_stop_by_itself)
}

// A street beside the skipped stop's own address may be the rest of that.
fn is_stop_by_itself(signs: [Sign]) -> Bool {
  has_own_address = signs.any(sign => sign.field == :address and not sign.is_second)
  has_sign(signs, :address)
    and has_sign(signs, :window)
    and signs.any(sign => sign.is_second and not (sign.field == :address and has_own_address))
}

// A line with no values may be a heading, if a label from above it comes again under it.
fn under_unknown_heading(by_line: [List<Sign>], heading: Int) -> Int? {
  labelled = by_line.flat_map(here => here.filter(sign => sign.has_label))
  again = try labelled.first_where(sign => sign.is_second)
  gap = heading + try by_line[..again.line - heading].find_last_where(here => here.is_empty())
  below = labelled.filter(sign => sign.line > gap)
  if below.any(sign => sign.field == again.field and not sign.is_second) { return none }
  if has_sign(below, :window) { first_line(below, :address) } else { none }
}

// The only window is then the other stop's.
fn by_second_amount_and_address(signs: [Sign]) -> Int? {
  if has_second_amount(signs) and has_sign(signs, :window) {
    line_of_second(signs, :address)
  } else {
    none
  }
}

// The only address is then the other stop's, if it comes after the skipped one's window.
fn by_second_amount_and_window(signs: [Sign]) -> Int? {
  if not has_second_amount(signs) or line_of_second(signs, :window) is none { return none }
  first_line(signs[try signs.find_where(sign => sign.field == :window)..], :address)
}

fn has_sign(signs: [Sign], field: Field) -> Bool { signs.any(sign => sign.field == field) }

fn first_line(signs: [Sign], field: Field) -> Int? {
  signs.first_where(sign => sign.field == field)?.line
}

fn line_of_second(signs: [Sign], field: Field) -> Int? {
  signs.first_where(sign => sign.field == field and sign.is_second)?.line
}

fn has_second_amount(signs: [Sign]) -> Bool {
  signs.any(sign => sign.field.is_amount() and sign.is_second)
}
