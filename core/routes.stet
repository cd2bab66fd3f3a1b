// Finds the route between two depots that needs the least mending for a truck.

part proofs/routes, proofs/route_answers

import ./exceptions { Exceptions, Link }
import ./junction { Connection, Splitting }
import ./reach { Depot, SplitTrip, Steps, Trip, Truck }
import ./road { JunctionId, Lane, Way }
import ./road_map { RoadMap }
import ./search { Search, Visit }

// Whether a truck gets through a turn. The connection is the turn's widest.
pub type Passage =
  // The truck can take this connection.
  | open(Connection)
  // The truck can't take this connection, or any other.
  | tight(Connection)
  // No connection is in force, but one would be generated without bans and disconnections.
  | closed

pub data RouteTurn { junction: JunctionId, from: Way, to: Way, passage: Passage }

// The ways are in driving order, and there's a turn between each and the next.
pub data Route { ways: List<Way>, turns: List<RouteTurn> }

// The turn's widest connection has this radius.
spec fn is_widest(trip: Trip, from: Way, to: Way, radius_cm: Int?) -> Bool {
  junction.is_joined(trip.map, trip.exceptions, from, to, radius_cm) and every other_cm: Int? {
    if junction.is_joined(trip.map, trip.exceptions, from, to, other_cm)
        and radius_cm is some(radius) {
      other_cm is some(other) and other <= radius
    }
  }
}

spec fn is_closed(trip: Trip, from: Way, to: Way) -> Bool {
  junction.is_possible(trip.map, from, to) and every radius_cm: Int? {
    not junction.is_joined(trip.map, trip.exceptions, from, to, radius_cm)
  }
}

// The map has this turn, and it's described rightly for the trip's truck.
spec fn is_turn(trip: Trip, turn: RouteTurn) -> Bool {
  road_map.arrives_at(trip.map.roads, turn.from, turn.junction) and match turn.passage {
    :open(found) | :tight(found) => found.from.way == turn.from
      and found.to.way == turn.to
      and junction.is_connected(trip.map, trip.exceptions, found.link())
      and junction.has_radius(trip.map, found.link(), found.radius_cm)
      and is_widest(trip, turn.from, turn.to, found.radius_cm)
      and trip.can_turn(turn.from, turn.to) == (turn.passage is :open(_))
    :closed => is_closed(trip, turn.from, turn.to)
  }
}

// It leaves the trip's origin, takes the map's turns and ends at the depot.
spec fn is_route(trip: Trip, depot: Depot, route: Route) -> Bool {
  route.ways.size == route.turns.size + 1
    and trip.starts_on(route.ways[0])
    and reach.is_gate(trip.map, depot, route.ways[route.turns.size])
    and every at, turn in route.turns {
      turn.from == route.ways[at] and turn.to == route.ways[at + 1] and is_turn(trip, turn)
    }
}

pub spec data Mending { closed: Int = 0, tight: Int = 0, shortfall_cm: Int = 0 }

spec fn shortfall_cm(passage: Passage, truck: Truck) -> Int {
  if passage is :tight(found) and found.radius_cm is some(radius) {
    truck.turn_radius_cm - radius
  } else {
    0
  }
}

pub spec fn mending_of(turns: [RouteTurn], truck: Truck) -> Mending {
  Mending {
    closed: turns.count(turn => turn.passage is :closed),
    tight: turns.count(turn => turn.passage is :tight(_)),
    shortfall_cm: turns.sum(turn => shortfall_cm(turn.passage, truck)),
  }
}

// What one turn needs. A tight one has its shortfall.
type Need = nothing | widening(i128) | reopening

spec fn Mending.add(self, need: Need, times: Int) -> Mending {
  match need {
    :nothing => self
    :widening(by_cm) => Mending {
      ..self,
      tight: @tight + times,
      shortfall_cm: @shortfall_cm + times * by_cm,
    }
    :reopening => Mending { ..self, closed: @closed + times }
  }
}

spec fn Mending.plus(self, need: Need) -> Mending { @add(need, 1) }
spec fn Mending.minus(self, need: Need) -> Mending { @add(need, -1) }

// There's a turn from one way to the other, and this is what it needs.
spec fn turn_needs(trip: Trip, from: Way, to: Way, need: Need) -> Bool {
  opaque
  match need {
    :nothing => trip.can_turn(from, to)
    :widening(by_cm) => by_cm > 0 and any radius: Int {
      is_widest(trip, from, to, radius) and by_cm == trip.truck.turn_radius_cm - radius
    }
    :reopening => is_closed(trip, from, to)
  }
}

// Some route gets onto the way by this many turns, which need this much mending in all.
spec fn gets_to(trip: Trip, way: Way, mending: Mending, turns: Int) -> Bool {
  decreases turns

  if turns <= 0 {
    return turns == 0 and trip.starts_on(way) and mending == Mending {}
  }

  any last: Way {
    any need: Need {
      turn_needs(trip, last, way, need) and gets_to(trip, last, mending.minus(need), turns - 1)
    }
  }
}

// The order of routes, apart from their ids.
spec fn is_no_worse(a: Mending, a_turns: Int, b: Mending, b_turns: Int) -> Bool {
  if a.closed != b.closed { return a.closed < b.closed }
  if a.tight != b.tight { return a.tight < b.tight }
  if a.shortfall_cm != b.shortfall_cm { return a.shortfall_cm < b.shortfall_cm }
  a_turns <= b_turns
}

// It's a route if there's any, and no other is better.
pub spec fn is_best(trip: Trip, depot: Depot, found: Route?) -> Bool {
  if trip.is_beside(depot) {
    return found is some(route) and route.ways.is_empty() and route.turns.is_empty()
  }

  (if found is some(route) { is_route(trip, depot, route) }) and every way: Way {
    every mending: Mending {
      every turns: Steps {
        if reach.is_gate(trip.map, depot, way) and gets_to(trip, way, mending, turns.count) {
          found is some(route)
            and is_no_worse(
              mending_of(route.turns, trip.truck),
              route.turns.size,
              mending,
              turns.count,
            )
        }
      }
    }
  }
}

pub spec fn is_open(found: Route?) -> Bool {
  found is some(route) and every turn in route.turns { turn.passage is :open(_) }
}

// Neither exists, or they have as many closed turns, as many tight ones and the same shortfall.
pub spec fn need_the_same(a: Route?, b: Route?, truck: Truck) -> Bool {
  first = a else return b is none
  b is some(second) and mending_of(first.turns, truck) == mending_of(second.turns, truck)
}

// What a route is judged by, with what matters most first.
data Cost { closed: Int = 0, tight: Int = 0, shortfall_cm: Int = 0, turns: Int = 0 }

Cost is Ordered

fn Cost.after(self, passage: Passage, truck: Truck) -> Cost {
  claim result.turns == @turns + 1
  claim if not (passage is :tight(found) and truck.can_drive(found)) {
    result.mending() == @mending().plus(passage.need(truck))
  }

  var cost = Cost { ..self, turns: add(@turns, 1) }
  match passage {
    :open(_) => {}
    :tight(widest) => {
      cost.tight = add(@tight, 1)
      cost.shortfall_cm = add(@shortfall_cm, Int(truck.turn_radius_cm) - reach.clearance_cm(widest))
    }

    :closed => cost.closed = add(@closed, 1)
  }

  cost
}

fn add(total: Int, more: Int) -> Int {
  total.checked_add(more) else panic("no route that fits in memory has 2^31 turns")
}

pub fn best_route(
  map: RoadMap,
  exceptions: Exceptions,
  origin: Depot,
  destination: Depot,
  truck: Truck,
) -> Route? {
  spec trip = Trip { map, exceptions, origin, truck }

  claim is_best(trip, destination, result)
  claim is_open(result) == trip.reaches(destination) by {
    open_route_agrees(trip, destination, result)
  }

  if reach.are_neighbors(origin, destination) { return Route { ways: [], turns: [] } }

  gates = reach.gates(map, destination)
  var found = search_from(map, origin)
  while found.next() is some(visit) {
    invariant every held: Visit<Cost> {
      if found.holds(held) { follows(trip, found.visits, held) }
    }

    invariant covers_starts(trip, found)
    invariant every way: Way {
      if found.visits.get(way) is some(made) {
        not gates.has(way) and is_explored(trip, found, made)
      }
    }

    prove are_followed(trip, found.visits)
    if gates.has(visit.way) {
      proof nothing_is_cheaper(trip, found, visit.cost)
      return route_to(map, exceptions, origin, truck, found.visits, visit)
    }

    turns = turns_from(map, exceptions, origin, truck, visit.way)
    offer_turns(edit found, truck, visit, turns)
  }

  proof nothing_is_cheaper(trip, found, none)
  none
}

fn search_from(map: RoadMap, origin: Depot) -> Search<Cost> {
  claim result.visits.is_empty()
  claim every way: Way {
    if reach.leaves(map, origin, way) { result.covers(way, Cost {}) }
  }

  claim every held: Visit<Cost> {
    if result.holds(held) {
      reach.leaves(map, origin, held.way) and held.cost == Cost {} and held.previous is none
    }
  }

  var found = Search<Cost>.new()
  for way in reach.departures(map, origin) {
    found.offer(Visit { cost: Cost {}, way, previous: none })
  }

  found
}

fn offer_turns(edit found: Search<Cost>, truck: Truck, visit: Visit<Cost>, turns: [RouteTurn]) {
  proved require found.is_within(visit.cost)
  proved require every turn in turns {
    not (turn.passage is :tight(widest) and truck.can_drive(widest))
  }

  claim identical(found.visits, (old found).visits)
  claim every way: Way {
    every cost: Cost {
      if (old found).covers(way, cost) { found.covers(way, cost) }
    }
  }

  claim every turn in turns {
    covers_step(found, visit.cost, turn.to, turn.passage.need(truck))
  }

  claim every held: Visit<Cost> {
    if found.holds(held) {
      (old found).holds(held) or any turn in turns {
        held.way == turn.to
          and held.previous == visit.way
          and is_after(held.cost, visit.cost, turn.passage.need(truck))
      }
    }
  }

  for turn in turns {
    cost = visit.cost.after(turn.passage, truck)
    found.offer(Visit { cost, way: turn.to, previous: visit.way })
  }
}

// Follows the visits back to the origin.
fn route_to(
  map: RoadMap,
  exceptions: Exceptions,
  origin: Depot,
  truck: Truck,
  visits: Map<Way, Visit<Cost>>,
  last: Visit<Cost>,
) -> Route {
  spec trip = Trip { map, exceptions, origin, truck }

  proved require are_followed(trip, visits), follows(trip, visits, last)

  claim result.ways.size == result.turns.size + 1
    and trip.starts_on(result.ways[0])
    and result.ways[result.turns.size] == last.way
  claim every at, turn in result.turns {
    turn.from == result.ways[at] and turn.to == result.ways[at + 1] and is_turn(trip, turn)
  }

  claim mending_of(result.turns, truck) == last.cost.mending()
    and result.turns.size == last.cost.turns

  var visit = last, ways: List<Way> = [last.way], turns = List<RouteTurn>()
  while visit.previous is some(from) {
    invariant follows(trip, visits, visit)
    invariant ways.size == turns.size + 1 and ways[0] == last.way and ways[turns.size] == visit.way
    invariant every at, turn in turns {
      turn.to == ways[at] and turn.from == ways[at + 1] and is_turn(trip, turn)
    }

    invariant mending_of(turns, truck) == Mending {
      closed: last.cost.closed - visit.cost.closed,
      tight: last.cost.tight - visit.cost.tight,
      shortfall_cm: last.cost.shortfall_cm - visit.cost.shortfall_cm,
    }

    invariant visit.cost.turns + turns.size == last.cost.turns

    onward = turns_from(map, exceptions, origin, truck, from)
    turn =
      onward.first_where(other => other.to == visit.way) else panic("the search took this turn")
    turns.push(turn)
    ways.push(from)
    visit = visits[from]
  }

  ways.reverse()
  turns.reverse()
  Route { ways, turns }
}

// An approach's turns, in no particular order.
fn turns_from(
  map: RoadMap,
  exceptions: Exceptions,
  origin: Depot,
  truck: Truck,
  from: Way,
) -> List<RouteTurn> {
  spec trip = Trip { map, exceptions, origin, truck }

  claim every turn in result {
    turn.from == from and is_turn(trip, turn) and is_needed(trip, turn)
  }

  claim every to: Way {
    every need: Need {
      if turn_needs(trip, from, to, need) {
        any turn in result { turn.to == to }
      }
    }
  }

  connections = junction.connections_from(map, exceptions, from)
  proof turns_are_listed(trip, from, connections)
  proof turns_meet(trip, from)
  end = map.arrival(from) else return []
  var turns = List<RouteTurn>()
  ways_in = map.unsorted_ways_into(end.junction)
  for done, way_in in ways_in {
    invariant every turn in turns {
      turn.from == from and is_turn(trip, turn) and is_needed(trip, turn)
    }

    invariant every to: Way {
      every need: Need {
        if turn_needs(trip, from, to, need) and ways_in[..done].has(to.opposite()) {
          any turn in turns { turn.to == to }
        }
      }
    }

    to = way_in.opposite()
    passage = passage_to(map, connections, from, to, truck) else continue
    turn = RouteTurn { junction: end.junction, from, to, passage }
    prove is_turn(trip, turn)
    proof turn_is_needed(trip, turn)
    turns.push(turn)
  }

  turns
}

// It's none if there's no such turn.
fn passage_to(
  map: RoadMap,
  connections: [Connection],
  from: Way,
  to: Way,
  truck: Truck,
) -> Passage? {
  if widest_to(connections, to) is some(widest) {
    return if truck.can_drive(widest) { :open(widest) } else { :tight(widest) }
  }

  if junction.would_generate(map, from, to) { :closed } else { none }
}

// The first of the widest connections to an exit.
fn widest_to(connections: [Connection], to: Way) -> Connection? {
  claim if result is some(widest) { connections.has(widest) and widest.to.way == to }
  claim every found in connections {
    if found.to.way == to {
      result is some(widest) and not is_wider(found.radius_cm, widest.radius_cm)
    }
  }

  var widest: Connection? = none
  for found in connections {
    if found.to.way != to { continue }
    if widest is some(best) and not is_wider(found.radius_cm, best.radius_cm) { continue }
    widest = found
  }

  widest
}

// A straight path has no radius, and is the widest of all.
fn is_wider(radius_cm: Int?, other_cm: Int?) -> Bool {
  other = other_cm else return false
  if radius_cm is some(radius) { radius > other } else { true }
}
