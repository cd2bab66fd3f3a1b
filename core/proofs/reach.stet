// Why the search finds just the ways that some route leads to.

part of reach

pub proof fn reaches_start(trip: Trip, way: Way) {
  require trip.starts_on(way)
  claim trip.reaches_way(way)

  // The route takes no connections.
  reaches_in(trip, way, Steps { count: 0 })
}

proof fn reaches_in(trip: Trip, way: Way, steps: Steps) {
  require trip.reaches_within(way, steps.count)
  claim trip.reaches_way(way)
}

pub proof fn reaches_next(trip: Trip, from: Way, to: Way) {
  require trip.reaches_way(from), trip.can_turn(from, to)
  claim trip.reaches_way(to)

  prove every steps: Steps {
    if trip.reaches_within(from, steps.count) { trip.reaches_way(to) }
  } by {
    prove trip.reaches_within(from, max(steps.count, 0))
    reaches_in(trip, to, Steps { count: max(steps.count, 0) + 1 })
  }
}

pub proof fn turns_are_listed(
  map: RoadMap,
  exceptions: Exceptions,
  truck: Truck,
  from: Way,
  connections: [Connection],
) {
  require junction.are_complete(map, exceptions, from, connections)
  require every found in connections { junction.has_radius(map, found.link(), found.radius_cm) }

  claim every to: Way {
    truck.can_turn(map, exceptions, from, to)
      == any found in connections { found.to.way == to and truck.can_drive(found) }
  }
}

// No route starts outside these ways, or leaves them.
spec fn Trip.stays_in(self, reached: Set<Way>) -> Bool {
  (every way: Way {
    if @starts_on(way) { reached.has(way) }
  }) and every way in reached { @is_explored(reached, way) }
}

proof fn nothing_is_missed(trip: Trip, reached: Set<Way>) {
  require trip.stays_in(reached)
  claim every way: Way {
    if trip.reaches_way(way) { reached.has(way) }
  }

  prove every steps: Steps {
    every way: Way {
      if trip.reaches_within(way, steps.count) { reached.has(way) }
    }
  } by {
    nothing_is_missed_within(trip, reached, steps.count)
  }
}

proof fn nothing_is_missed_within(trip: Trip, reached: Set<Way>, steps: Int) {
  require trip.stays_in(reached)
  claim every way: Way {
    if trip.reaches_within(way, steps) { reached.has(way) }
  }

  if steps > 0 { nothing_is_missed_within(trip, reached, steps - 1) }
}
