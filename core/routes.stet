// Finds the route between two depots that needs the least mending for a truck.

part proofs/routes, proofs/route_answers

import ./exceptions { Exceptions }
import ./junction { Splitting }
import ./passages { Driver, Need, Passage, RouteTurn }
import ./reach { Depot, SplitTrip, Steps, Trip, Truck }
import ./renaming { Renaming }
import ./road { Way }
import ./road_map { RoadMap }
import ./search { Cost, Search, Visit }

// The ways are in driving order, and there's a turn between each and the next.
pub data Route { ways: List<Way>, turns: List<RouteTurn> }

// It leaves the trip's origin, takes the map's turns and ends at the depot.
spec fn is_route(trip: Trip, depot: Depot, route: Route) -> Bool {
  route.ways.size == route.turns.size + 1
    and trip.starts_on(route.ways[0])
    and reach.is_gate(trip.map, depot, route.ways[route.turns.size])
    and every at, turn in route.turns {
      turn.from == route.ways[at]
        and turn.to == route.ways[at + 1]
        and passages.is_turn(Driver.of(trip), turn)
    }
}

// What a route needs, as the claims count it. It's kept apart from `Cost`, which it checks.
pub spec data Mending { closed: Int = 0, tight: Int = 0, shortfall_cm: Int = 0 }

pub spec fn mending_of(turns: [RouteTurn], truck: Truck) -> Mending {
  Mending {
    closed: turns.count(turn => turn.passage is :closed),
    tight: turns.count(turn => turn.passage is :tight(_)),
    shortfall_cm: turns.sum(turn => passages.shortfall_cm(turn.passage, truck)),
  }
}

spec fn Mending.add(self, need: Need, times: Int) -> Mending {
  match need {
    :nothing => self
    :widening(by_cm) => Mending {
      ..self,
      tight: @tight + times,
      shortfall_cm: @shortfall_cm + times * by_cm,
    }
    :reopening => Mending { ..self, closed: @closed + times }
  }
}

spec fn Mending.plus(self, need: Need) -> Mending { @add(need, 1) }
spec fn Mending.minus(self, need: Need) -> Mending { @add(need, -1) }

// Some route gets onto the way by this many turns, which need this much mending in all.
spec fn gets_to(trip: Trip, way: Way, mending: Mending, turns: Int) -> Bool {
  decreases turns

  if turns <= 0 {
    return turns == 0 and trip.starts_on(way) and mending == Mending {}
  }

  any last: Way {
    any need: Need {
      passages.turn_needs(Driver.of(trip), last, way, need)
        and gets_to(trip, last, mending.minus(need), turns - 1)
    }
  }
}

// The order of routes, apart from their ids.
spec fn is_no_worse(a: Mending, a_turns: Int, b: Mending, b_turns: Int) -> Bool {
  if a.closed != b.closed { return a.closed < b.closed }
  if a.tight != b.tight { return a.tight < b.tight }
  if a.shortfall_cm != b.shortfall_cm { return a.shortfall_cm < b.shortfall_cm }
  a_turns <= b_turns
}

// It's a route if there's any, and no other is better.
pub spec fn is_best(trip: Trip, depot: Depot, found: Route?) -> Bool {
  if trip.is_beside(depot) {
    return found is some(route) and route.ways.is_empty() and route.turns.is_empty()
  }

  (if found is some(route) { is_route(trip, depot, route) }) and every way: Way {
    every mending: Mending {
      every turns: Steps {
        if reach.is_gate(trip.map, depot, way) and gets_to(trip, way, mending, turns.count) {
          found is some(route)
            and is_no_worse(
              mending_of(route.turns, trip.truck),
              route.turns.size,
              mending,
              turns.count,
            )
        }
      }
    }
  }
}

pub spec fn is_open(found: Route?) -> Bool {
  found is some(route) and every turn in route.turns { turn.passage is :open(_) }
}

// Neither exists, or they have as many closed turns, as many tight ones and the same shortfall.
pub spec fn need_the_same(a: Route?, b: Route?, truck: Truck) -> Bool {
  first = a else return b is none
  b is some(second) and mending_of(first.turns, truck) == mending_of(second.turns, truck)
}

fn cost_after(before: Cost, passage: Passage, truck: Truck) -> Cost {
  proved require not (passage is :tight(found) and truck.can_drive(found))
  claim result.turns == before.turns + 1
  claim mending_in(result) == mending_in(before).plus(passage.need(truck))

  var cost = Cost { ..before, turns: add(before.turns, 1) }
  match passage {
    :open(_) => {}
    :tight(widest) => {
      cost.tight = add(before.tight, 1)
      cost.shortfall_cm =
        add(before.shortfall_cm, Int(truck.turn_radius_cm) - reach.clearance_cm(widest))
    }

    :closed => cost.closed = add(before.closed, 1)
  }

  cost
}

fn add(total: Int, more: Int) -> Int {
  total.checked_add(more) else panic("no route that fits in memory has 2^31 turns")
}

// Ties go to the lowest ids from the last road back, since that's how the search breaks them.
pub fn best_route(
  map: RoadMap,
  exceptions: Exceptions,
  origin: Depot,
  destination: Depot,
  truck: Truck,
) -> Route? {
  spec trip = Trip { map, exceptions, origin, truck }

  claim is_best(trip, destination, result)
  claim is_open(result) == trip.reaches(destination) by {
    open_route_agrees(trip, destination, result)
  }

  if reach.are_neighbors(origin, destination) { return Route { ways: [], turns: [] } }

  gates = reach.gates(map, destination)
  var found = search_from(map, origin)
  loop {
    invariant every held: Visit {
      if found.holds(held) { follows(trip, found.visits, held) }
    }

    invariant covers_starts(trip, found)
    invariant every way: Way {
      if found.visits.get(way) is some(made) {
        not gates.has(way) and is_explored(trip, found, made)
      }
    }

    spec earlier = found
    visit = found.next() else {
      proof stays_explored(trip, earlier, found)
      proof nothing_is_cheaper(trip, found, none)
      return none
    }

    proof stays_explored(trip, earlier, found)
    if gates.has(visit.way) {
      proof nothing_is_cheaper(trip, found, visit.cost)
      return route_to(map, exceptions, origin, truck, found.visits, visit)
    }

    turns = passages.turns_from(map, exceptions, truck, visit.way)
    offer_turns(edit found, truck, visit, turns)

    // This way is now explored, and the earlier ones still are.
    proof is_now_explored(trip, found, visit, turns)
    proof stays_explored(trip, earlier, found)
  }
}

fn search_from(map: RoadMap, origin: Depot) -> Search {
  claim result.visits.is_empty()
  claim every way: Way {
    if reach.leaves(map, origin, way) { result.covers(way, Cost {}) }
  }

  claim every held: Visit {
    if result.holds(held) {
      reach.leaves(map, origin, held.way) and held.cost == Cost {} and held.previous is none
    }
  }

  var found = Search.new()
  for way in reach.departures(map, origin) {
    found.offer(Visit { cost: Cost {}, way, previous: none })
  }

  found
}

fn offer_turns(edit found: Search, truck: Truck, visit: Visit, turns: [RouteTurn]) {
  proved require found.is_within(visit.cost)
  proved require every turn in turns {
    not (turn.passage is :tight(widest) and truck.can_drive(widest))
  }

  claim identical(found.visits, (old found).visits)
  claim every way: Way {
    every cost: Cost {
      if (old found).covers(way, cost) { found.covers(way, cost) }
    }
  }

  claim every turn in turns {
    covers_step(found, visit.cost, turn.to, turn.passage.need(truck))
  }

  claim every held: Visit {
    if found.holds(held) {
      (old found).holds(held) or any turn in turns {
        held.way == turn.to
          and held.previous == visit.way
          and is_after(held.cost, visit.cost, turn.passage.need(truck))
      }
    }
  }

  for turn in turns {
    cost = cost_after(visit.cost, turn.passage, truck)
    found.offer(Visit { cost, way: turn.to, previous: visit.way })
  }
}

// Follows the visits back to the origin.
fn route_to(
  map: RoadMap,
  exceptions: Exceptions,
  origin: Depot,
  truck: Truck,
  visits: Map<Way, Visit>,
  last: Visit,
) -> Route {
  spec trip = Trip { map, exceptions, origin, truck }

  proved require are_followed(trip, visits), follows(trip, visits, last)

  claim result.ways.size == result.turns.size + 1
    and trip.starts_on(result.ways[0])
    and result.ways[result.turns.size] == last.way
  claim every at, turn in result.turns {
    turn.from == result.ways[at]
      and turn.to == result.ways[at + 1]
      and passages.is_turn(Driver.of(trip), turn)
  }

  claim mending_of(result.turns, truck) == mending_in(last.cost)
    and result.turns.size == last.cost.turns

  var visit = last, ways: List<Way> = [last.way], turns = List<RouteTurn>()
  while visit.previous is some(from) {
    invariant follows(trip, visits, visit)
    invariant ways.size == turns.size + 1 and ways[0] == last.way and ways[turns.size] == visit.way
    invariant every at, turn in turns {
      turn.to == ways[at] and turn.from == ways[at + 1] and passages.is_turn(Driver.of(trip), turn)
    }

    invariant mending_of(turns, truck) == Mending {
      closed: last.cost.closed - visit.cost.closed,
      tight: last.cost.tight - visit.cost.tight,
      shortfall_cm: last.cost.shortfall_cm - visit.cost.shortfall_cm,
    }

    invariant visit.cost.turns + turns.size == last.cost.turns

    onward = passages.turns_from(map, exceptions, truck, from)
    turn =
      onward.first_where(other => other.to == visit.way) else panic("the search took this turn")
    turns.push(turn)
    ways.push(from)
    visit = visits[from]
  }

  ways.reverse()
  turns.reverse()
  Route { ways, turns }
}
