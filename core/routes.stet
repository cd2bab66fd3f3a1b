// Finds the route between two depots that needs the least mending for a truck.

import ./exceptions { Exceptions }
import ./junction { Connection }
import ./reach { Depot, Truck }
import ./road { JunctionId, Way }
import ./road_map { RoadMap }
import ./search { Search, Visit }

// Whether a truck gets through a turn. The connection is the turn's widest.
pub type Passage =
  // The truck can take this connection.
  | open(Connection)
  // The truck can't take this connection, or any other.
  | tight(Connection)
  // No connection is in force, but one would be generated without bans and disconnections.
  | closed

pub data RouteTurn { junction: JunctionId, from: Way, to: Way, passage: Passage }

// The ways are in driving order, and there's a turn between each and the next.
pub data Route { ways: List<Way>, turns: List<RouteTurn> }

// What a route is judged by, with what matters most first.
data Cost { closed: Int = 0, tight: Int = 0, shortfall_cm: Int = 0, turns: Int = 0 }

Cost is Ordered

fn Cost.after(self, passage: Passage, truck: Truck) -> Cost {
  var cost = Cost { ..self, turns: add(@turns, 1) }
  match passage {
    :open(_) => {}
    :tight(widest) => {
      cost.tight = add(@tight, 1)
      cost.shortfall_cm = add(@shortfall_cm, Int(truck.turn_radius_cm) - reach.clearance_cm(widest))
    }

    :closed => cost.closed = add(@closed, 1)
  }

  cost
}

fn add(total: Int, more: Int) -> Int {
  total.checked_add(more) else panic("no route that fits in memory has 2^31 turns")
}

pub fn best_route(
  map: RoadMap,
  exceptions: Exceptions,
  origin: Depot,
  destination: Depot,
  truck: Truck,
) -> Route? {
  if reach.are_neighbors(origin, destination) { return Route { ways: [], turns: [] } }

  gates = reach.gates(map, destination)
  var found = Search<Cost>.new()
  for way in reach.departures(map, origin) {
    found.offer(Visit { cost: Cost {}, way, previous: none })
  }

  while found.next() is some(visit) {
    if gates.has(visit.way) { return route_to(map, exceptions, truck, found.visits, visit) }
    for turn in turns_from(map, exceptions, visit.way, truck) {
      cost = visit.cost.after(turn.passage, truck)
      found.offer(Visit { cost, way: turn.to, previous: visit.way })
    }
  }

  none
}

// Follows the visits back to the origin.
fn route_to(
  map: RoadMap,
  exceptions: Exceptions,
  truck: Truck,
  visits: Map<Way, Visit<Cost>>,
  last: Visit<Cost>,
) -> Route {
  var visit = last, turns = List<RouteTurn>()
  while visit.previous is some(from) {
    turn = turns_from(map, exceptions, from, truck).first_where(turn => turn.to == visit.way)
    turns.push(turn else panic("the search took this turn"))
    visit = visits.get(from) else panic("the search came this way")
  }

  turns.reverse()
  Route { ways: turns.map(turn => turn.from) + [last.way], turns }
}

// An approach's turns, in no particular order.
fn turns_from(map: RoadMap, exceptions: Exceptions, from: Way, truck: Truck) -> List<RouteTurn> {
  end = map.arrival(from) else return []
  connections = junction.connections_from(map, exceptions, from)
  map.unsorted_ways_into(end.junction).filter_map(way_in => {
    to = way_in.opposite()
    passage = try passage_to(map, connections, from, to, truck)
    RouteTurn { junction: end.junction, from, to, passage }
  })
}

// It's none if there's no such turn.
fn passage_to(
  map: RoadMap,
  connections: [Connection],
  from: Way,
  to: Way,
  truck: Truck,
) -> Passage? {
  if widest_to(connections, to) is some(widest) {
    return if truck.can_drive(widest) { :open(widest) } else { :tight(widest) }
  }

  if junction.would_generate(map, from, to) { :closed } else { none }
}

// The first of the widest connections to an exit.
fn widest_to(connections: [Connection], to: Way) -> Connection? {
  var widest: Connection? = none
  for found in connections {
    if found.to.way != to { continue }
    if widest is some(best) and not is_wider(found.radius_cm, best.radius_cm) { continue }
    widest = found
  }

  widest
}

// A straight path has no radius, and is the widest of all.
fn is_wider(radius_cm: Int?, other_cm: Int?) -> Bool {
  other = other_cm else return false
  if radius_cm is some(radius) { radius > other } else { true }
}
