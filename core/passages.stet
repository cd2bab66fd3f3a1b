// Finds the turns that a route can make from an approach, and whether a truck gets through each.

part proofs/passages

import ./exceptions { Exceptions }
import ./junction { Connection }
import ./reach { SplitTrip, Trip, Truck }
import ./renaming { Renaming }
import ./road { JunctionId, Lane, Way }
import ./road_map { RoadMap }

// Whether a truck gets through a turn. The connection is the turn's widest.
pub type Passage =
  // The truck can take this connection.
  | open(Connection)
  // The truck can't take this connection, or any other.
  | tight(Connection)
  // No connection is in force, but one would be generated without bans and disconnections.
  | closed

pub data RouteTurn { junction: JunctionId, from: Way, to: Way, passage: Passage }

// A truck on a map, wherever it set out from.
pub spec data Driver { map: RoadMap, exceptions: Exceptions, truck: Truck }

pub spec fn Driver.of(trip: Trip) -> Driver {
  Driver { map: trip.map, exceptions: trip.exceptions, truck: trip.truck }
}

spec fn Driver.can_turn(self, from: Way, to: Way) -> Bool {
  @truck.can_turn(@map, @exceptions, from, to)
}

// The turn's widest connection has this radius.
spec fn is_widest(driver: Driver, from: Way, to: Way, radius_cm: Int?) -> Bool {
  junction.turn_has_radius(driver.map, driver.exceptions, from, to, radius_cm)
    and every other_cm: Int? {
      if junction.turn_has_radius(driver.map, driver.exceptions, from, to, other_cm)
          and radius_cm is some(radius) {
        other_cm is some(other) and other <= radius
      }
    }
}

spec fn is_closed(driver: Driver, from: Way, to: Way) -> Bool {
  junction.is_possible(driver.map, from, to) and every radius_cm: Int? {
    not junction.turn_has_radius(driver.map, driver.exceptions, from, to, radius_cm)
  }
}

// The map has this turn, and it's described rightly for the driver's truck.
pub spec fn is_turn(driver: Driver, turn: RouteTurn) -> Bool {
  road_map.arrives_at(driver.map.roads, turn.from, turn.junction) and match turn.passage {
    :open(found) | :tight(found) => found.from.way == turn.from
      and found.to.way == turn.to
      and junction.is_connected(driver.map, driver.exceptions, found.link())
      and junction.has_radius(driver.map, found.link(), found.radius_cm)
      and is_widest(driver, turn.from, turn.to, found.radius_cm)
      and driver.can_turn(turn.from, turn.to) == (turn.passage is :open(_))
    :closed => is_closed(driver, turn.from, turn.to)
  }
}

pub spec fn shortfall_cm(passage: Passage, truck: Truck) -> Int {
  if passage is :tight(found) and found.radius_cm is some(radius) {
    truck.turn_radius_cm - radius
  } else {
    0
  }
}

// What one turn needs. A tight one has its shortfall.
pub type Need = nothing | widening(i128) | reopening

// There's a turn from one way to the other, and this is what it needs.
pub spec fn turn_needs(driver: Driver, from: Way, to: Way, need: Need) -> Bool {
  opaque
  match need {
    :nothing => driver.can_turn(from, to)
    :widening(by_cm) => by_cm > 0 and any radius: Int {
      is_widest(driver, from, to, radius) and by_cm == driver.truck.turn_radius_cm - radius
    }
    :reopening => is_closed(driver, from, to)
  }
}

// An approach's turns, in no particular order.
pub fn turns_from(
  map: RoadMap,
  exceptions: Exceptions,
  truck: Truck,
  from: Way,
) -> List<RouteTurn> {
  spec driver = Driver { map, exceptions, truck }

  claim every turn in result {
    turn.from == from and is_turn(driver, turn) and is_needed(driver, turn)
  }

  claim every to: Way {
    every need: Need {
      if turn_needs(driver, from, to, need) {
        any turn in result { turn.to == to }
      }
    }
  }

  connections = junction.connections_from(map, exceptions, from)
  proof turns_are_listed(driver, from, connections)
  proof turns_meet(driver, from)
  end = map.arrival(from) else return []
  var turns = List<RouteTurn>()
  ways_in = map.unsorted_ways_into(end.junction)
  for done, way_in in ways_in {
    invariant every turn in turns {
      turn.from == from and is_turn(driver, turn) and is_needed(driver, turn)
    }

    invariant every to: Way {
      every need: Need {
        if turn_needs(driver, from, to, need) and ways_in[..done].has(to.opposite()) {
          any turn in turns { turn.to == to }
        }
      }
    }

    to = way_in.opposite()
    passage = passage_to(map, connections, from, to, truck) else continue
    turn = RouteTurn { junction: end.junction, from, to, passage }
    prove is_turn(driver, turn)
    proof turn_is_needed(driver, turn)
    turns.push(turn)
  }

  turns
}

// It's none if there's no such turn.
fn passage_to(
  map: RoadMap,
  connections: [Connection],
  from: Way,
  to: Way,
  truck: Truck,
) -> Passage? {
  if widest_to(connections, to) is some(widest) {
    return if truck.can_drive(widest) { :open(widest) } else { :tight(widest) }
  }

  if junction.would_generate(map, from, to) { :closed } else { none }
}

// The first of the widest connections to an exit.
fn widest_to(connections: [Connection], to: Way) -> Connection? {
  claim if result is some(widest) { connections.has(widest) and widest.to.way == to }
  claim every found in connections {
    if found.to.way == to {
      result is some(widest) and not is_wider(found.radius_cm, widest.radius_cm)
    }
  }

  var widest: Connection? = none
  for found in connections {
    if found.to.way != to { continue }
    if widest is some(best) and not is_wider(found.radius_cm, best.radius_cm) { continue }
    widest = found
  }

  widest
}

// A straight path has no radius, and is the widest of all.
fn is_wider(radius_cm: Int?, other_cm: Int?) -> Bool {
  other = other_cm else return false
  if radius_cm is some(radius) { radius > other } else { true }
}
