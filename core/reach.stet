// Finds where a truck can drive. It may change lanes on any road, so the search is over ways.

import ./exceptions { Exceptions }
import ./junction { Connection }
import ./road { DepotId, JunctionId, Way, are_level }
import ./road_map { RoadMap }

// A depot opens onto the roads of its junction that are level with it. To have the turn into its
// gate checked, put it at the end of a road of its own.
pub data Depot { id: DepotId, junction: JunctionId, height_cm: i32 }

// The radius of the tightest lane that the truck can follow.
pub data Truck { turn_radius_cm: u32 }

// A rule of thumb for a truck whose turning radius isn't known: it needs half its length.
export fn Truck.of_length(length_cm: u32) -> Truck {
  Truck { turn_radius_cm: length_cm / 2 + length_cm % 2 }
}

fn Truck.can_drive(self, connection: Connection) -> Bool {
  if connection.radius_cm is some(radius) { radius >= @turn_radius_cm } else { true }
}

// The depots that a truck can't get to from `origin`, in order of their ids.
pub fn unreachable_depots(
  map: RoadMap,
  exceptions: Exceptions,
  depots: [Depot],
  origin: Depot,
  truck: Truck,
) -> List<DepotId> {
  departures = gates(map, origin).map(way => way.opposite()).filter(way => map.lane_count(way) > 0)
  reached = ways_reached(map, exceptions, departures, truck)
  missed = depots.filter(depot => {
    not are_neighbors(origin, depot) and not gates(map, depot).any(way => reached.has(way))
  })

  missed.map(depot => depot.id).sorted()
}

fn are_neighbors(a: Depot, b: Depot) -> Bool {
  a.junction == b.junction and are_level(a.height_cm, b.height_cm)
}

// The ways that arrive at a depot.
fn gates(map: RoadMap, depot: Depot) -> List<Way> {
  map.ways_into(depot.junction).filter(way => {
    map.arrival(way) is some(end) and are_level(end.height_cm, depot.height_cm)
  })
}

fn ways_reached(map: RoadMap, exceptions: Exceptions, starts: [Way], truck: Truck) -> Set<Way> {
  // A Set keeps its order, so the ways from `next` on are the queue.
  var reached = Set.of(starts), next = 0
  while next < reached.size {
    for connection in junction.connections_from(map, exceptions, reached.key_at(next)) {
      if truck.can_drive(connection) { reached.add(connection.to.way) }
    }

    next += 1
  }

  reached
}
