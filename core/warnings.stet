// Finds what a designer should look at again. A warning never changes a connection.

import ./exceptions { Exceptions }
import ./junction
import ./reach { Truck }
import ./road { Lane, Way }
import ./road_map { RoadMap }

// The lanes of an approach that have a connection, but none that the truck can take, from the left.
pub fn tight_lanes(map: RoadMap, exceptions: Exceptions, way: Way, truck: Truck) -> List<Lane> {
  connections = junction.connections_from(map, exceptions, way)
  var lanes = List<Lane>()
  for index in 0..map.lane_count(way) {
    lane = Lane { way, index }
    leads_on = connections.any(found => found.from == lane)
    can_leave = connections.any(found => found.from == lane and truck.can_drive(found))
    if leads_on and not can_leave { lanes.push(lane) }
  }

  lanes
}
