// Finds where a truck can drive. It may change lanes on any road, so the search is over ways.

part proofs/reach, proofs/split_routes

import ./exceptions { Exceptions, Link }
import ./junction { Connection, Splitting }
import ./renaming { Renaming }
import ./road { DepotId, JunctionId, Lane, Way, are_level }
import ./road_map { RoadMap }

// A depot opens onto the roads of its junction that are level with it. To have the turn into its
// gate checked, put it at the end of a road of its own.
pub data Depot { id: DepotId, junction: JunctionId, height_cm: i32 }

// The radius of the tightest lane that the truck can follow.
pub data Truck { turn_radius_cm: u32 }

// A rule of thumb for a truck whose turning radius isn't known: it needs half its length.
export fn Truck.of_length(length_cm: u32) -> Truck {
  Truck { turn_radius_cm: length_cm / 2 + length_cm % 2 }
}

pub fn Truck.can_drive(self, connection: Connection) -> Bool {
  if connection.radius_cm is some(radius) { radius >= @turn_radius_cm } else { true }
}

// The largest turning radius that can take a connection. The widest curve, of 0.01 degrees between
// the widest roads at the largest corner, is less than half of what a u32 holds.
pub fn clearance_cm(connection: Connection) -> u32 {
  claim every truck: Truck {
    truck.can_drive(connection) == (truck.turn_radius_cm <= result)
  }

  radius = connection.radius_cm else return u32.max_value()
  u32.of(radius) else panic("a radius is between 0 and 18,000 km")
}

// The lanes are connected, and the turn between them is wide enough.
pub spec fn Truck.can_take(self, map: RoadMap, exceptions: Exceptions, link: Link) -> Bool {
  junction.is_connected(map, exceptions, link) and any radius_cm: Int? {
    junction.has_radius(map, link, radius_cm)
      and if radius_cm is some(radius) { radius >= @turn_radius_cm }
  }
}

pub spec fn Truck.can_turn(self, map: RoadMap, exceptions: Exceptions, from: Way, to: Way) -> Bool {
  opaque
  any link: Link {
    link.from.way == from and link.to.way == to and @can_take(map, exceptions, link)
  }
}

// A truck that sets out from a depot. Its methods say where it can go, without any search.
pub spec data Trip { map: RoadMap, exceptions: Exceptions, origin: Depot, truck: Truck }

// A number of connections, with no upper limit.
pub spec data Steps { count: Int }

pub spec fn Trip.starts_on(self, way: Way) -> Bool { leaves(@map, @origin, way) }

spec fn Trip.can_take(self, link: Link) -> Bool { @truck.can_take(@map, @exceptions, link) }

pub spec fn Trip.can_turn(self, from: Way, to: Way) -> Bool {
  @truck.can_turn(@map, @exceptions, from, to)
}

pub spec fn Trip.reaches_within(self, way: Way, steps: Int) -> Bool {
  decreases steps

  @starts_on(way)
    or (steps > 0 and any last: Way { @can_turn(last, way) and @reaches_within(last, steps - 1) })
}

pub spec fn Trip.reaches_way(self, way: Way) -> Bool {
  any steps: Steps { @reaches_within(way, steps.count) }
}

// The depot is beside the origin, or some route leads to it.
pub spec fn Trip.reaches(self, depot: Depot) -> Bool {
  @is_beside(depot) or any way: Way { is_gate(@map, depot, way) and @reaches_way(way) }
}

pub spec fn Trip.is_beside(self, depot: Depot) -> Bool {
  depot.junction == @origin.junction and -200 <= depot.height_cm - @origin.height_cm <= 200
}

// The depots that a truck can't get to from `origin`, in order of their ids.
pub fn unreachable_depots(
  map: RoadMap,
  exceptions: Exceptions,
  depots: [Depot],
  origin: Depot,
  truck: Truck,
) -> List<DepotId> {
  spec trip = Trip { map, exceptions, origin, truck }

  claim every id: DepotId {
    result.has(id) == any depot in depots { depot.id == id and not trip.reaches(depot) }
  }

  reached = ways_reached(map, exceptions, origin, truck)
  missed = depots.filter(depot => not is_reached(map, origin, reached, depot))
  prove every depot in depots {
    is_reached(map, origin, reached, depot) == trip.reaches(depot)
  }

  missed.map(depot => depot.id).sorted()
}

fn is_reached(map: RoadMap, origin: Depot, reached: Set<Way>, depot: Depot) -> Bool {
  claim result
    == (are_neighbors(origin, depot)
      or any way: Way { is_gate(map, depot, way) and reached.has(way) })

  are_neighbors(origin, depot) or gates(map, depot).any(way => reached.has(way))
}

pub fn are_neighbors(a: Depot, b: Depot) -> Bool {
  a.junction == b.junction and are_level(a.height_cm, b.height_cm)
}

// A way ends at a depot's junction, within 2 m of its height.
pub spec fn is_gate(map: RoadMap, depot: Depot, way: Way) -> Bool {
  map.arrival(way) is some(end)
    and end.junction == depot.junction
    and -200 <= end.height_cm - depot.height_cm <= 200
}

// A way has a lane, and begins at a depot.
pub spec fn leaves(map: RoadMap, depot: Depot, way: Way) -> Bool {
  is_gate(map, depot, way.opposite()) and map.lane_count(way) > 0
}

// The ways that arrive at a depot.
pub fn gates(map: RoadMap, depot: Depot) -> List<Way> {
  claim every way: Way { result.has(way) == is_gate(map, depot, way) }

  map.ways_into(depot.junction).filter(way => {
    map.arrival(way) is some(end) and are_level(end.height_cm, depot.height_cm)
  })
}

// The ways that leave a depot.
pub fn departures(map: RoadMap, depot: Depot) -> List<Way> {
  claim every way: Way { result.has(way) == leaves(map, depot, way) }

  gates(map, depot).map(way => way.opposite()).filter(way => map.lane_count(way) > 0)
}

spec fn Trip.is_explored(self, reached: Set<Way>, way: Way) -> Bool {
  every onward: Way {
    if @can_turn(way, onward) { reached.has(onward) }
  }
}

// The ways that one truck can get to. The searches for routes and limits could tell that too, but
// more slowly. This one needs no heap, and never looks past a turn that the truck can't take, so it
// ends at once if the truck is stuck near its origin.
fn ways_reached(map: RoadMap, exceptions: Exceptions, origin: Depot, truck: Truck) -> Set<Way> {
  spec trip = Trip { map, exceptions, origin, truck }

  claim every way: Way { result.has(way) == trip.reaches_way(way) }

  // A Set keeps its order, so the ways from `next` on are the queue.
  var reached = Set.of(departures(map, origin)), next = 0
  prove every way in reached { trip.reaches_way(way) }
  while next < reached.size {
    // No start or turn has been passed over.
    invariant every way: Way {
      if trip.starts_on(way) { reached.has(way) }
    }

    invariant every i in 0..next { trip.is_explored(reached, reached.key_at(i)) }

    // Nothing is included unless a route leads to it.
    invariant every way in reached { trip.reaches_way(way) }

    spec before = reached
    spec from = reached.key_at(next)
    connections = junction.connections_from(map, exceptions, reached.key_at(next))
    proof turns_are_listed(map, exceptions, truck, from, connections)
    for at, connection in connections {
      invariant reached.size >= before.size
      invariant every i in 0..before.size { reached.key_at(i) == before.key_at(i) }
      invariant every way in before { reached.has(way) }
      invariant every done in connections[..at] {
        not truck.can_drive(done) or reached.has(done.to.way)
      }

      invariant every way in reached { trip.reaches_way(way) }

      if truck.can_drive(connection) {
        proof reaches_next(trip, from, connection.to.way)
        reached.add(connection.to.way)
      }
    }

    next += 1
  }

  proof nothing_is_missed(trip, reached)
  reached
}
