// Finds where a truck can drive. It may change lanes on any road, so the search is over ways.

import ./exceptions { Exceptions }
import ./junction { Connection }
import ./road { DepotId, JunctionId, Way, are_level }
import ./road_map { RoadMap }

// A depot opens onto the roads of its junction that are level with it. To have the turn into its
// gate checked, put it at the end of a road of its own.
pub data Depot { id: DepotId, junction: JunctionId, height_cm: i32 }

// The radius of the tightest lane that the truck can follow.
pub data Truck { turn_radius_cm: u32 }

// A rule of thumb for a truck whose turning radius isn't known: it needs half its length.
export fn Truck.of_length(length_cm: u32) -> Truck {
  Truck { turn_radius_cm: length_cm / 2 + length_cm % 2 }
}

fn Truck.can_drive(self, connection: Connection) -> Bool {
  if connection.radius_cm is some(radius) { radius >= @turn_radius_cm } else { true }
}

// The depots that a truck can't get to from `origin`, in order of their ids.
pub fn unreachable_depots(
  map: RoadMap,
  exceptions: Exceptions,
  depots: [Depot],
  origin: Depot,
  truck: Truck,
) -> List<DepotId> {
  departures = gates(map, origin).map(way => way.opposite()).filter(way => map.lane_count(way) > 0)
  reached = ways_reached(map, exceptions, departures, truck)
  missed = depots.filter(depot => {
    not are_neighbors(origin, depot) and not gates(map, depot).any(way => reached.has(way))
  })

  missed.map(depot => depot.id).sorted()
}

fn are_neighbors(a: Depot, b: Depot) -> Bool {
  a.junction == b.junction and are_level(a.height_cm, b.height_cm)
}

// A way ends at a depot's junction, within 2 m of its height.
pub spec fn is_gate(map: RoadMap, depot: Depot, way: Way) -> Bool {
  map.arrival(way) is some(end)
    and end.junction == depot.junction
    and -200 <= end.height_cm - depot.height_cm <= 200
}

// The ways that arrive at a depot.
pub fn gates(map: RoadMap, depot: Depot) -> List<Way> {
  claim every way: Way { result.has(way) == is_gate(map, depot, way) }

  map.ways_into(depot.junction).filter(way => {
    map.arrival(way) is some(end) and are_level(end.height_cm, depot.height_cm)
  })
}

spec fn is_explored(
  map: RoadMap,
  exceptions: Exceptions,
  truck: Truck,
  reached: Set<Way>,
  way: Way,
) -> Bool {
  every found in junction.connections_from(map, exceptions, way) {
    not truck.can_drive(found) or reached.has(found.to.way)
  }
}

spec fn has_routes(
  map: RoadMap,
  exceptions: Exceptions,
  truck: Truck,
  starts: [Way],
  reached: Set<Way>,
) -> Bool {
  every i in 0..reached.size {
    starts.has(reached.key_at(i)) or any j in 0..i {
      any found in junction.connections_from(map, exceptions, reached.key_at(j)) {
        truck.can_drive(found) and found.to.way == reached.key_at(i)
      }
    }
  }
}

fn ways_reached(map: RoadMap, exceptions: Exceptions, starts: [Way], truck: Truck) -> Set<Way> {
  // Nothing that the truck can get to is missed.
  claim every way in starts { result.has(way) }
  claim every way in result { is_explored(map, exceptions, truck, result, way) }

  // Nothing else is included: each way is a start, or is entered from one that was found earlier.
  claim has_routes(map, exceptions, truck, starts, result)

  // A Set keeps its order, so the ways from `next` on are the queue.
  var reached = Set.of(starts), next = 0
  while next < reached.size {
    invariant 0 <= next <= reached.size
    invariant every way in starts { reached.has(way) }
    invariant every i in 0..next {
      is_explored(map, exceptions, truck, reached, reached.key_at(i))
    }

    invariant has_routes(map, exceptions, truck, starts, reached)

    spec before = reached
    connections = junction.connections_from(map, exceptions, reached.key_at(next))
    for at, connection in connections {
      invariant reached.size >= before.size
      invariant every i in 0..before.size { reached.key_at(i) == before.key_at(i) }
      invariant every way in before { reached.has(way) }
      invariant every done in connections[..at] {
        not truck.can_drive(done) or reached.has(done.to.way)
      }

      invariant every i in before.size..reached.size {
        any found in connections { truck.can_drive(found) and found.to.way == reached.key_at(i) }
      }

      if truck.can_drive(connection) { reached.add(connection.to.way) }
    }

    next += 1
  }

  reached
}
