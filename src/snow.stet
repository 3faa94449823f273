// How snow spreads. A street is known by its position in `streets`, and `frozen` has a flag for
// each.
import ./town { Junction, Street }

// A walk through the town, as the streets that it takes in order.
pub spec data Route { streets: List<Int> }

pub spec fn meet_unguarded(a: Street, b: Street, dancers: [Junction]) -> Bool {
  ((a.from == b.from or a.from == b.to) and not dancers.has(a.from))
    or ((a.to == b.from or a.to == b.to) and not dancers.has(a.to))
}

// Whether the route is on the map, and only goes through junctions with no dancer on them.
pub spec fn is_unguarded(route: Route, streets: [Street], dancers: [Junction]) -> Bool {
  route.streets.size > 0
    and every street in route.streets { 0 <= street < streets.size }
    and every i in 1..route.streets.size {
      meet_unguarded(streets[route.streets[i - 1]], streets[route.streets[i]], dancers)
    }
}

pub spec fn brings_snow(
  route: Route,
  goal: Int,
  streets: [Street],
  dancers: [Junction],
  frozen: [Bool],
) -> Bool {
  frozen.size == streets.size
    and is_unguarded(route, streets, dancers)
    and frozen[route.streets[0]]
    and route.streets[route.streets.size - 1] == goal
}

// The spec's rule. A street that's frozen already connects to snow by a route of just itself.
pub spec fn connects_to_snow(
  goal: Int,
  streets: [Street],
  dancers: [Junction],
  frozen: [Bool],
) -> Bool {
  any route: Route { brings_snow(route, goal, streets, dancers, frozen) }
}

// Whether the snow has nowhere left to go.
pub spec fn is_settled(streets: [Street], dancers: [Junction], frozen: [Bool]) -> Bool {
  frozen.size == streets.size and every a in 0..streets.size {
    every b in 0..streets.size {
      if frozen[a] and meet_unguarded(streets[a], streets[b], dancers) { frozen[b] }
    }
  }
}

fn lets_snow_pass(source: Street, target: Street, dancers: [Junction]) -> Bool {
  claim result == meet_unguarded(source, target, dancers)

  [source.from, source.to].any(end => target.touches(end) and not dancers.has(end))
}

// Returns which streets are frozen once the snow has gone as far as it can.
pub fn spread(streets: [Street], dancers: [Junction], frozen: [Bool]) -> List<Bool> {
  require frozen.size == streets.size

  claim is_settled(streets, dancers, result)
  claim every street in 0..streets.size {
    result[street] == connects_to_snow(street, streets, dancers, frozen)
  }

  var reached = copy frozen
  prove every street in 0..streets.size {
    if frozen[street] { connects_to_snow(street, streets, dancers, frozen) }
  } by {
    prove brings_snow(Route { streets: [street] }, street, streets, dancers, frozen)
  }

  while next_to_freeze(streets, dancers, reached) is some((source, target)) {
    // Whatever freezes has a route from the snow.
    invariant every street in 0..streets.size {
      if reached[street] { connects_to_snow(street, streets, dancers, frozen) }
    }

    decreases reached.count(is_frozen => not is_frozen)

    proof route_grows(source, target, streets, dancers, frozen)
    reached[target] = true
  }

  // And whatever has such a route is frozen by now.
  prove every street in 0..streets.size {
    every route: Route {
      if brings_snow(route, street, streets, dancers, frozen) { reached[street] }
    }
  } by {
    route_is_frozen(route, route.streets.size - 1, streets, dancers, reached)
  }

  reached
}

// Finds a frozen street, and a clear one that its snow can get into.
fn next_to_freeze(streets: [Street], dancers: [Junction], frozen: [Bool]) -> (Size, Size)? {
  require frozen.size == streets.size

  claim if result is none { is_settled(streets, dancers, frozen) }
  claim if result is some((source, target)) {
    source < streets.size
      and target < streets.size
      and frozen[source]
      and not frozen[target]
      and meet_unguarded(streets[source], streets[target], dancers)
  }

  for source in 0..streets.size {
    if not frozen[source] { continue }
    for target in 0..streets.size {
      if not frozen[target] and lets_snow_pass(streets[source], streets[target], dancers) {
        return (source, target)
      }
    }
  }

  none
}

proof fn route_grows(
  source: Size,
  target: Size,
  streets: [Street],
  dancers: [Junction],
  frozen: [Bool],
) {
  require source < streets.size and target < streets.size
  require connects_to_snow(source, streets, dancers, frozen)
  require meet_unguarded(streets[source], streets[target], dancers)

  claim connects_to_snow(target, streets, dancers, frozen)

  prove every route: Route {
    if brings_snow(route, source, streets, dancers, frozen) {
      connects_to_snow(target, streets, dancers, frozen)
    }
  } by {
    prove brings_snow(Route { streets: route.streets + [target] }, target, streets, dancers, frozen)
  }
}

// Once the snow has settled, it covers the whole of any unguarded route that starts in it.
proof fn route_is_frozen(
  route: Route,
  step: Int,
  streets: [Street],
  dancers: [Junction],
  frozen: [Bool],
) {
  require is_settled(streets, dancers, frozen) and is_unguarded(route, streets, dancers)
  require frozen[route.streets[0]] and 0 <= step < route.streets.size

  claim frozen[route.streets[step]]
  decreases step

  if step > 0 { route_is_frozen(route, step - 1, streets, dancers, frozen) }
}
