// What comes out of a released load. Each of these takes a Load, so none can be made for a held
// one.
import ./amounts
import ./explaining { count_pallets }
import ./loads { Load }
import ./stops { Stop }

pub data Instruction { title: Text, address: Text, window: Text, work: Text, leave_with: Text }

spec fn pallet_words(count: Int) -> [u8] {
  decimal_with_commas(count) + if count == 1 { " pallet" } else { " pallets" }
}

// The step has the values of the stop at `at`, and what's aboard once that's made.
spec fn is_step_of(step: Instruction, load: Load, at: Int) -> Bool {
  stop = load.route[at]
  left = loads.aboard_after(load.route[..=at])
  (kind, verb) = if stop.kind == :pickup { ("Pickup", "Load ") } else { ("Delivery", "Unload ") }
  is_guess = stop.origins.weight is :estimated(_)
  rests_on_guess = any made in load.route[..=at] { made.origins.weight is :estimated(_) }
    and any ahead in load.route[at + 1..] { ahead.origins.weight is :estimated(_) }
  step.title == "{at + 1}. {kind}"
    and step.address == stop.address
    and step.window == stop.window.show()
    and step.work
      == verb
        + pallet_words(stop.pallets)
        + (if is_guess { ", about " } else { ", " })
        + decimal_with_commas(amounts.pounds(stop.grams))
        + " lb"
    and if left.pallets == 0 {
      step.leave_with == "Leave empty"
    } else {
      step.leave_with
        == "Leave with "
          + pallet_words(left.pallets)
          + (if rests_on_guess { ", about " } else { ", " })
          + decimal_with_commas(left.pounds)
          + " lb"
    }
}

pub fn instructions(load: Load) -> List<Instruction> {
  // The sheet has each stop once, in order.
  claim result.size == load.route.size and every at, step in result { is_step_of(step, load, at) }

  List.filled_by(load.route.size, at => {
    stop = load.route[at]
    left = loads.aboard_after(load.route[..=at])
    about = amounts.hedge(loads.is_aboard_estimated(load.route, at + 1))
    Instruction {
      title: "{at + 1}. {stop.kind.title}",
      address: stop.address,
      window: stop.window.show(),
      work: describe_work(stop),
      leave_with: if left.pallets == 0 {
        "Leave empty"
      } else {
        "Leave with {count_pallets(left.pallets)}, {about}{left.pounds.with_commas()} lb"
      },
    }
  })
}

fn describe_work(stop: Stop) -> Text {
  verb = if stop.kind == :pickup { "Load" } else { "Unload" }
  about = amounts.hedge(stop.is_estimated())
  "{verb} {count_pallets(stop.pallets)}, {about}{amounts.show_weight(stop.grams)}"
}

// The driver's sheet as a text message.
pub fn sheet_text(number: Str, load: Load) -> Text {
  steps = instructions(load)
    .map(step => "{step.title}: {step.window}\n{step.address}\n{step.work}. {step.leave_with}.")
  "Load {number}, {load.trailer.name}\n\n{steps.join("\n\n")}"
}
