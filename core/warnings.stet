// Finds what a designer should look at again. A warning never changes a connection.

import ./exceptions { Exception, Exceptions, Link }
import ./junction
import ./reach { Truck }
import ./road { Lane, Way, are_level }
import ./road_map { RoadMap }

// The lanes of an approach that have a connection, but none that the truck can take, from the left.
pub fn tight_lanes(map: RoadMap, exceptions: Exceptions, way: Way, truck: Truck) -> List<Lane> {
  connections = junction.connections_from(map, exceptions, way)
  var lanes = List<Lane>()
  for index in 0..map.lane_count(way) {
    lane = Lane { way, index }
    leads_on = connections.any(found => found.from == lane)
    can_leave = connections.any(found => found.from == lane and truck.can_drive(found))
    if leads_on and not can_leave { lanes.push(lane) }
  }

  lanes
}

// The exceptions of an approach that may no longer do what their designer meant, in order.
pub fn doubtful_exceptions(map: RoadMap, exceptions: Exceptions, way: Way) -> List<Exception> {
  changes = exceptions.of(way)
  if changes.is_empty() { return [] }

  paired = junction.generate(map, exceptions, way)
  in_force = paired.filter(link => not junction.is_overridden(link, changes))
  changes.filter(item => match item {
    :connected(link) => changes_level(map, link)
    :disconnected(link) =>
      not paired.has(link) and in_force.any(other => other.to.way == link.to.way)
    :banned(_) => false
  })
}

// Its lanes meet at a junction, but on different levels.
fn changes_level(map: RoadMap, link: Link) -> Bool {
  map.arrival(link.from.way) is some(entry)
    and map.arrival(link.to.way.opposite()) is some(exit)
    and entry.junction == exit.junction
    and not are_level(entry.height_cm, exit.height_cm)
}
