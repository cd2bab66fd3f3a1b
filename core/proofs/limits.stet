// Why the limits agree with where trucks can drive: the graph's steps are the map's turns, so its
// paths are the trips, and the paths of its reverse are the trips read backward.

part of limits

spec fn way_at(map: RoadMap, node: Size) -> Way? {
  if node >= 2 * map.roads.size { return none }
  Way {
    road: map.roads.key_at(node / 2),
    direction: if node % 2 == 0 { :forward } else { :backward },
  }
}

spec fn fits(map: RoadMap, clearances_cm: [u32?], way: Way, truck: Truck) -> Bool {
  map.roads.has(way.road)
    and node_of(map, way) < clearances_cm.size
    and widest.admits(clearances_cm[node_of(map, way)], truck.turn_radius_cm)
}

spec fn ends_at(map: RoadMap, there: [u32?], depot: Depot, truck: Truck) -> Bool {
  any way: Way {
    reach.is_gate(map, depot, way) and fits(map, there, way, truck)
  }
}

spec fn starts_at(map: RoadMap, back: [u32?], depot: Depot, truck: Truck) -> Bool {
  any way: Way {
    reach.leaves(map, depot, way) and fits(map, back, way, truck)
  }
}

spec fn leads_to(steps: [Step], to: Size, width_cm: u32) -> Bool {
  any step in steps { step.to == to and step.clearance_cm >= width_cm }
}

spec fn Graph.has_size(self, size: Int) -> Bool { @onward.size == size and @backward.size == size }

// Both halves are graphs, and each is the other's reverse.
spec fn Graph.is_mirrored(self) -> Bool {
  widest.is_graph(@onward) and widest.is_graph(@backward) and every a: Size {
    every b: Size {
      every width_cm: u32 {
        widest.has_step(@onward, a, b, width_cm) == widest.has_step(@backward, b, a, width_cm)
      }
    }
  }
}

spec fn is_turn(map: RoadMap, exceptions: Exceptions, a: Size, b: Size, width_cm: u32) -> Bool {
  way_at(map, a) is some(from)
    and way_at(map, b) is some(to)
    and Truck { turn_radius_cm: width_cm }.can_turn(map, exceptions, from, to)
}

spec fn has_turns_from(map: RoadMap, exceptions: Exceptions, graph: Graph, ways: [Way]) -> Bool {
  every a: Size {
    every b: Size {
      every width_cm: u32 {
        widest.has_step(graph.onward, a, b, width_cm)
          == (way_at(map, a) is some(from)
            and ways.has(from)
            and is_turn(map, exceptions, a, b, width_cm))
      }
    }
  }
}

spec fn is_graph_of(map: RoadMap, exceptions: Exceptions, graph: Graph) -> Bool {
  graph.has_size(node_count(map)) and graph.is_mirrored() and every a: Size {
    every b: Size {
      every width_cm: u32 {
        widest.has_step(graph.onward, a, b, width_cm) == is_turn(map, exceptions, a, b, width_cm)
      }
    }
  }
}

proof fn steps_are_turns(
  map: RoadMap,
  exceptions: Exceptions,
  way: Way,
  connections: [Connection],
  steps: [Step],
) {
  require map.roads.has(way.road), junction.are_complete(map, exceptions, way, connections)
  require every found in connections { junction.has_radius(map, found.link(), found.radius_cm) }

  require steps.size == connections.size,
    every at, found in connections {
      way_at(map, steps[at].to) == found.to.way and every truck: Truck {
        truck.can_drive(found) == (truck.turn_radius_cm <= steps[at].clearance_cm)
      }
    }

  claim every b: Size {
    every width_cm: u32 {
      leads_to(steps, b, width_cm) == is_turn(map, exceptions, node_of(map, way), b, width_cm)
    }
  } by {
    reach.turns_are_listed(map, exceptions, Truck { turn_radius_cm: width_cm }, way, connections)
  }
}

proof fn searches_match_trips(
  map: RoadMap,
  exceptions: Exceptions,
  graph: Graph,
  origin: Depot,
  there: [u32?],
  back: [u32?],
) {
  spec departures = nodes_of(map, reach.departures(map, origin))
  spec gates = nodes_of(map, reach.gates(map, origin))

  require is_graph_of(map, exceptions, graph)
  require widest.are_widest(graph.onward, departures, there)
  require widest.are_widest(graph.backward, gates, back)

  claim every depot: Depot {
    every truck: Truck {
      Trip { map, exceptions, origin, truck }.reaches(depot)
        == (reach.are_neighbors(origin, depot) or ends_at(map, there, depot, truck))
    }
  } by {
    paths_are_trips(
      Trip { map, exceptions, origin, truck },
      Paths { steps: graph.onward, starts: departures, width_cm: truck.turn_radius_cm },
    )
  }

  claim every depot: Depot {
    every truck: Truck {
      Trip { map, exceptions, origin: depot, truck }.reaches(origin)
        == (reach.are_neighbors(origin, depot) or starts_at(map, back, depot, truck))
    }
  } by {
    reversed_paths_are_trips(
      Trip { map, exceptions, origin: depot, truck },
      Paths { steps: graph.backward, starts: gates, width_cm: truck.turn_radius_cm },
      origin,
    )
  }
}

// The paths start where the trip does, and take its turns.
spec fn follow(trip: Trip, paths: Paths) -> Bool {
  (every node: Size {
    paths.starts.has(node) == (way_at(trip.map, node) is some(way) and trip.starts_on(way))
  })
    and every a: Size {
      every b: Size {
        widest.has_step(paths.steps, a, b, paths.width_cm)
          == is_turn(trip.map, trip.exceptions, a, b, trip.truck.turn_radius_cm)
      }
    }
}

proof fn paths_are_trips(trip: Trip, paths: Paths) {
  require follow(trip, paths)
  claim every way: Way {
    if trip.map.roads.has(way.road) { trip.reaches_way(way) == paths.reach(node_of(trip.map, way)) }
  } by {
    prove every steps: Steps {
      if trip.reaches_within(way, steps.count) { paths.reach(node_of(trip.map, way)) }
    } by {
      path_is_trip(trip, paths, steps.count)
    }

    prove every length: Length {
      if paths.reach_within(node_of(trip.map, way), length.count) { trip.reaches_way(way) }
    } by {
      path_is_trip(trip, paths, length.count)
    }
  }
}

proof fn path_is_trip(trip: Trip, paths: Paths, count: Int) {
  require follow(trip, paths)
  claim every node: Size {
    paths.reach_within(node, count)
      == (way_at(trip.map, node) is some(way) and trip.reaches_within(way, count))
  }

  if count > 0 {
    path_is_trip(trip, paths, count - 1)
    prove every from: Way {
      every to: Way {
        if trip.can_turn(from, to) {
          trip.map.roads.has(from.road) and way_at(trip.map, node_of(trip.map, from)) == from
        }
      }
    }
  }
}

// The paths start at a depot's gates, and take the trip's turns in reverse.
spec fn lead_back(trip: Trip, paths: Paths, goal: Depot) -> Bool {
  (every node: Size {
    paths.starts.has(node)
      == (way_at(trip.map, node) is some(way) and reach.is_gate(trip.map, goal, way))
  })
    and every a: Size {
      every b: Size {
        widest.has_step(paths.steps, b, a, paths.width_cm)
          == is_turn(trip.map, trip.exceptions, a, b, trip.truck.turn_radius_cm)
      }
    }
}

spec fn arrives(trip: Trip, goal: Depot) -> Bool {
  any way: Way { reach.is_gate(trip.map, goal, way) and trip.reaches_way(way) }
}

spec fn finds_start(trip: Trip, paths: Paths) -> Bool {
  any way: Way { trip.starts_on(way) and paths.reach(node_of(trip.map, way)) }
}

proof fn reversed_paths_are_trips(trip: Trip, paths: Paths, goal: Depot) {
  require lead_back(trip, paths, goal)
  claim arrives(trip, goal) == finds_start(trip, paths)

  prove every way: Way {
    every steps: Steps {
      if reach.is_gate(trip.map, goal, way) and trip.reaches_within(way, steps.count) {
        finds_start(trip, paths)
      }
    }
  } by {
    trip_is_retraced(trip, paths, goal, way, steps.count)
  }

  prove every way: Way {
    every length: Length {
      if trip.starts_on(way) and paths.reach_within(node_of(trip.map, way), length.count) {
        arrives(trip, goal)
      }
    }
  } by {
    path_is_retraced(trip, paths, goal, node_of(trip.map, way), length.count)
  }
}

// Once the search has met a trip, it follows that trip back to its start.
proof fn trip_is_retraced(trip: Trip, paths: Paths, goal: Depot, way: Way, count: Int) {
  require lead_back(trip, paths, goal), trip.map.roads.has(way.road)
  require trip.reaches_within(way, count), paths.reach(node_of(trip.map, way))
  claim finds_start(trip, paths)
  decreases count

  prove every last: Way {
    if count > 0 and trip.can_turn(last, way) and trip.reaches_within(last, count - 1) {
      finds_start(trip, paths)
    }
  } by {
    widest.reached_next(paths, node_of(trip.map, way), node_of(trip.map, last))
    trip_is_retraced(trip, paths, goal, last, count - 1)
  }
}

// Once a truck has met one of the search's paths, it follows that path to the goal.
proof fn path_is_retraced(trip: Trip, paths: Paths, goal: Depot, node: Size, count: Int) {
  require lead_back(trip, paths, goal), paths.reach_within(node, count)
  require way_at(trip.map, node) is some(way) and trip.reaches_way(way)
  claim arrives(trip, goal)
  decreases count

  prove every last: Size {
    if count > 0
        and widest.has_step(paths.steps, last, node, paths.width_cm)
        and paths.reach_within(last, count - 1) {
      arrives(trip, goal)
    }
  } by {
    if way_at(trip.map, node) is some(from) and way_at(trip.map, last) is some(to) {
      reach.reaches_next(trip, from, to)
      path_is_retraced(trip, paths, goal, last, count - 1)
    }
  }
}

pub proof fn trucks_decide_limit(a: Limit, b: Limit) {
  require a.is_proper(), b.is_proper(), every truck: Truck { a.admits(truck) == b.admits(truck) }
  claim a == b

  // If they differed, the smallest truck that one of them refuses would tell them apart.
  prove a.admits(smallest_refused(a)) == b.admits(smallest_refused(a))
  prove a.admits(smallest_refused(b)) == b.admits(smallest_refused(b))
}

spec fn smallest_refused(limit: Limit) -> Truck {
  require limit.is_proper()

  Truck { turn_radius_cm: if limit is :up_to(largest) { largest.turn_radius_cm + 1 } else { 0 } }
}
