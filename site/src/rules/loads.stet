// What's on the truck after each stop, and whether a load may be released.
import ./amounts { pounds }
import ./stops { Kind, Stop }

// Shippers round their weights, so deliveries may come to this much more than was picked up.
pub const rounding_pounds = 50

pub type PalletLimit = Int where 1 <= it <= 100, "Enter from 1 to 100 pallets."
pub type WeightLimit = Int where 1 <= it <= 500_000, "Enter from 1 to 500,000 pounds."
pub data Trailer { key id: Int, name: Text, max_pallets: PalletLimit, max_pounds: WeightLimit }

pub fn total_pallets(route: [Stop], kind: Kind) -> Int {
  route.sum(stop => if stop.kind == kind { Int(stop.pallets) } else { 0 })
}

pub fn total_grams(route: [Stop], kind: Kind) -> Int {
  route.sum(stop => if stop.kind == kind { Int(stop.grams) } else { 0 })
}

pub data Aboard { pallets: Int, pounds: Int }

// What's on the truck once it has made these stops.
pub fn aboard_after(made: [Stop]) -> Aboard {
  claim result.pallets == net_pallets(made)
  claim (result.pounds * 45_359_237 - net_grams(made) * 100_000).abs() * 2 < 45_359_237

  Aboard {
    pallets: total_pallets(made, :pickup) - total_pallets(made, :delivery),
    pounds: pounds(total_grams(made, :pickup) - total_grams(made, :delivery)),
  }
}

// The estimates add up to a known weight, so what's aboard only depends on them until the last.
pub fn is_aboard_estimated(route: [Stop], made: Int) -> Bool {
  route[..made].any(stop => stop.is_estimated()) and route[made..].any(stop => stop.is_estimated())
}

pub type Fault = short_of_pallets | too_many_pallets | short_of_weight | too_heavy

pub fn Aboard.fault(self, trailer: Trailer) -> Fault? {
  if @pallets < 0 { return :short_of_pallets }
  if @pallets > trailer.max_pallets { return :too_many_pallets }
  if @pounds < -rounding_pounds { return :short_of_weight }
  if @pounds > trailer.max_pounds { return :too_heavy }
  none
}

// The claims count for themselves, so that a slip in the sums above can't hide from them.
spec fn net_pallets(route: [Stop]) -> Int {
  route.sum(stop => if stop.kind == :pickup { Int(stop.pallets) } else { -Int(stop.pallets) })
}

spec fn net_grams(route: [Stop]) -> Int {
  route.sum(stop => if stop.kind == :pickup { Int(stop.grams) } else { -Int(stop.grams) })
}

// A pound is 453.59237 grams, and a weight is compared to the nearest pound.
spec fn fits(made: [Stop], trailer: Trailer) -> Bool {
  0 <= net_pallets(made) <= trailer.max_pallets
    and net_grams(made) * 200_000 < (2 * trailer.max_pounds + 1) * 45_359_237
    and net_grams(made) * 200_000 > -(2 * rounding_pounds + 1) * 45_359_237
}

spec fn is_sound(route: [Stop], trailer: Trailer) -> Bool {
  route.size > 0
    and net_pallets(route) == 0
    and every made in 1..=route.size { fits(route[..made], trailer) }
}

// What's aboard after an estimate is a guess, so nothing more may be put on top of it.
pub spec fn has_no_pickup_after_estimate(route: [Stop]) -> Bool {
  every later, stop in route {
    every earlier in 0..later {
      not (stop.kind == :pickup and route[earlier].origins.weight is :estimated(_))
    }
  }
}

// A load that may be released. Only `check` makes one, so no handler can get round it.
pub type Load { pub readonly route: List<Stop>, pub readonly trailer: Trailer }
  claim is_sound(@route, @trailer)
  claim has_no_pickup_after_estimate(@route)

// `after_stop` has the position of the first stop that leaves something wrong.
pub type Refusal =
  | no_stops
  | after_stop(Int, Fault)
  | undelivered(pallets: Int)
  | pickup_after_estimate(pickup: Int, estimate: Int)

pub fn check(route: [Stop], trailer: Trailer) -> Load {
  claim succeeds == (is_sound(route, trailer) and has_no_pickup_after_estimate(route))
  claim if succeeds { result.route == route and result.trailer == trailer }

  if route.is_empty() { fail Refusal.no_stops }
  if route.find_where(stop => stop.is_estimated()) is some(estimate)
      and route.find_last_where(stop => stop.kind == :pickup) is some(pickup)
      and estimate < pickup {
    fail Refusal.pickup_after_estimate(pickup, estimate)
  }

  for made in 1..=route.size {
    invariant every earlier in 1..made { fits(route[..earlier], trailer) }

    if aboard_after(route[..made]).fault(trailer) is some(fault) {
      fail Refusal.after_stop(made - 1, fault)
    }
  }

  left = aboard_after(route).pallets
  if left != 0 { fail Refusal.undelivered(left) }
  Load { route, trailer }
}

// No driver reaches a dock without the pallets that are due there, or ends the day with any.
pub proof fn no_driver_is_stranded(load: Load, at: Size) {
  require at < load.route.size
  claim if load.route[at].kind == :delivery {
    net_pallets(load.route[..at]) >= load.route[at].pallets
  }

  claim total_pallets(load.route, :delivery) == total_pallets(load.route, :pickup)
}

// A saved load is checked again as it's read, in case someone has changed it by hand.
pub Load is StandIn {
  fn stand_in(self) -> (List<Stop>, Trailer) { (@route, @trailer) }

  fn from_stand_in(take saved: (List<Stop>, Trailer)) -> Load? {
    check(saved.0, saved.1) catch _ { return none }
  }
}
