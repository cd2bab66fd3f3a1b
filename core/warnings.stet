// Finds what a designer should look at again. A warning never changes a connection.

part proofs/warnings, proofs/split_warnings

import ./exceptions { Exception, Exceptions, Link }
import ./junction { Connection, Splitting }
import ./reach { Truck }
import ./renaming { Renaming }
import ./road { Lane, Way, are_level }
import ./road_map { RoadMap }

// Why a lane can't be left.
pub type Flaw = unconnected | tight(Truck)

pub spec fn has_connection(map: RoadMap, exceptions: Exceptions, lane: Lane) -> Bool {
  any to: Lane {
    junction.is_connected(map, exceptions, Link { from: lane, to })
  }
}

pub spec fn can_leave(map: RoadMap, exceptions: Exceptions, lane: Lane, truck: Truck) -> Bool {
  any to: Lane { truck.can_take(map, exceptions, Link { from: lane, to }) }
}

pub spec fn has_flaw(map: RoadMap, exceptions: Exceptions, lane: Lane, flaw: Flaw) -> Bool {
  map.has_lane(lane) and match flaw {
    :unconnected => not has_connection(map, exceptions, lane)
    :tight(truck) =>
      has_connection(map, exceptions, lane) and not can_leave(map, exceptions, lane, truck)
  }
}

// The lanes of an approach that have a flaw, from the left.
pub fn flawed_lanes(map: RoadMap, exceptions: Exceptions, way: Way, flaw: Flaw) -> List<Lane> {
  claim every lane: Lane {
    result.has(lane) == (lane.way == way and has_flaw(map, exceptions, lane, flaw))
  }

  connections = junction.connections_from(map, exceptions, way)
  var lanes = List<Lane>()
  for index in 0..map.lane_count(way) {
    invariant every other: Lane {
      lanes.has(other)
        == (other.way == way and other.index < index and has_flaw(map, exceptions, other, flaw))
    }

    lane = Lane { way, index }
    proof flaw_is_shown(map, exceptions, connections, lane, flaw)
    if shows_flaw(connections, lane, flaw) { lanes.push(lane) }
  }

  lanes
}

fn shows_flaw(connections: [Connection], lane: Lane, flaw: Flaw) -> Bool {
  leads_on = connections.any(found => found.from == lane)
  match flaw {
    :unconnected => not leads_on
    :tight(truck) =>
      leads_on and not connections.any(found => found.from == lane and truck.can_drive(found))
  }
}

// Its two road ends are more than 2 m apart in height.
pub spec fn is_steep(map: RoadMap, link: Link) -> Bool {
  map.arrival(link.from.way) is some(entry)
    and map.arrival(link.to.way.opposite()) is some(exit)
    and not (-200 <= entry.height_cm - exit.height_cm <= 200)
}

// A generated connection is in force from this approach to this exit.
pub spec fn has_generated_connection(
  map: RoadMap,
  exceptions: Exceptions,
  from: Way,
  to: Way,
) -> Bool {
  any link in junction.generate(map, exceptions, from) {
    link.to.way == to and not junction.is_decided(exceptions, link)
  }
}

pub spec fn is_doubtful(map: RoadMap, exceptions: Exceptions, item: Exception) -> Bool {
  exceptions.has(item) and match item {
    :connected(link) => map.meet(link.from.way, link.to.way) and is_steep(map, link)
    :disconnected(link) => not junction.generate(map, exceptions, link.from.way).has(link)
      and has_generated_connection(map, exceptions, link.from.way, link.to.way)
    :banned(_) => false
  }
}

// The exceptions of an approach that may no longer do what their designer meant, in order.
pub fn doubtful_exceptions(map: RoadMap, exceptions: Exceptions, way: Way) -> List<Exception> {
  claim every item: Exception {
    result.has(item) == (item.link().from.way == way and is_doubtful(map, exceptions, item))
  }

  changes = exceptions.of(way)
  if changes.is_empty() { return [] }

  paired = junction.generate(map, exceptions, way)
  in_force = paired.filter(link => not junction.is_overridden(link, changes))
  prove every link: Link {
    in_force.has(link) == (paired.has(link) and not junction.is_decided(exceptions, link))
  }

  prove every to: Way {
    has_generated_connection(map, exceptions, way, to) == any link in in_force { link.to.way == to }
  }

  changes.filter(item => match item {
    :connected(link) => changes_level(map, link)
    :disconnected(link) =>
      not paired.has(link) and in_force.any(other => other.to.way == link.to.way)
    :banned(_) => false
  })
}

// Its lanes meet at a junction, but on different levels.
fn changes_level(map: RoadMap, link: Link) -> Bool {
  map.arrival(link.from.way) is some(entry)
    and map.arrival(link.to.way.opposite()) is some(exit)
    and entry.junction == exit.junction
    and not are_level(entry.height_cm, exit.height_cm)
}
