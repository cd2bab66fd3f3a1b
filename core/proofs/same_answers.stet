// Why two networks that hold the same things give the same answers, however each came by them, and
// whichever way round their roads are drawn.

part of lanes

// The second network has the first's lanes, corners, depots and exceptions, though some ways may
// have traded names with their opposites.
spec fn are_twins(a: Network, b: Network, rename: pure fn(Way) -> Way) -> Bool {
  (every way: Way {
    rename(rename(way)) == way
      and rename(way.opposite()) == rename(way).opposite()
      and junction.are_alike(a.map, way, b.map, rename(way))
  })
    and (every at: JunctionId { a.map.corner_cm(at) == b.map.corner_cm(at) })
    and (every item: Exception {
      a.exceptions.has(item) == b.exceptions.has(renamed_exception(item, rename))
    })
    and identical(a.depots, b.depots)
}

// This is kept apart from `Renaming.carry`, which is checked against it.
spec fn renamed_exception(item: Exception, rename: pure fn(Way) -> Way) -> Exception {
  match item {
    :connected(link) => :connected(junction.renamed(link, rename))
    :disconnected(link) => :disconnected(junction.renamed(link, rename))
    :banned(turn) => :banned(exceptions.Turn { from: rename(turn.from), to: rename(turn.to) })
  }
}

pub proof fn same_map_gives_same_answers(a: Network, b: Network) {
  require hold_the_same(a, b)
  claim every link: Link { have_same_link(a, link, b, link) }
  claim every flaw: Flaw {
    every lane: Lane { a.warns_of(lane, flaw) == b.warns_of(lane, flaw) }
  }

  claim every item: Exception { a.is_doubtful(item) == b.is_doubtful(item) }
  claim have_same_reach(a, b)
  claim have_same_limits(a, b)

  twins_give_same_answers(a, b, same => same)
  same_reach_gives_same_limits(a, b)
}

proof fn twins_give_same_answers(a: Network, b: Network, rename: pure fn(Way) -> Way) {
  require are_twins(a, b, rename)
  claim every link: Link { have_same_link(a, link, b, junction.renamed(link, rename)) } by {
    link_is_the_same(a, b, rename, link)
  }

  claim every flaw: Flaw {
    every lane: Lane {
      a.warns_of(lane, flaw) == b.warns_of(Lane { ..lane, way: rename(lane.way) }, flaw)
    }
  } by {
    warning_is_the_same(a, b, rename, lane, flaw)
  }

  claim every item: Exception {
    a.is_doubtful(item) == b.is_doubtful(renamed_exception(item, rename))
  } by {
    doubt_is_the_same(a, b, rename, item)
  }

  claim have_same_reach(a, b)

  reach_is_the_same(a, b, rename)
}

proof fn same_reach_gives_same_limits(a: Network, b: Network) {
  require have_same_reach(a, b)
  claim have_same_limits(a, b)

  // No two limits admit the same trucks.
  prove every from: DepotId {
    every to: DepotId {
      every one: Limit {
        every other: Limit {
          if a.is_limit(from, to, one) and b.is_limit(from, to, other) { one == other }
        }
      }
    }
  } by {
    limits.trucks_decide_limit(one, other)
  }
}

proof fn twins_are_mutual(a: Network, b: Network, rename: pure fn(Way) -> Way) {
  require are_twins(a, b, rename)
  claim are_twins(b, a, rename)
}

proof fn pairing_is_the_same(a: Network, b: Network, rename: pure fn(Way) -> Way, way: Way) {
  require are_twins(a, b, rename)
  claim every link: Link {
    junction.generate(a.map, a.exceptions, way).has(link)
      == junction.generate(b.map, b.exceptions, rename(way)).has(junction.renamed(link, rename))
  }

  twins_are_mutual(a, b, rename)
  if a.map.arrival(way) is some(end) {
    junction.generates_the_same(a.map, a.exceptions, b.map, b.exceptions, end.junction, way, rename)
  }
}

proof fn link_is_the_same(a: Network, b: Network, rename: pure fn(Way) -> Way, link: Link) {
  require are_twins(a, b, rename)
  claim have_same_link(a, link, b, junction.renamed(link, rename))

  pairing_is_the_same(a, b, rename, link.from.way)
  junction.radius_is_the_same(a.map, link, b.map, junction.renamed(link, rename))
}

proof fn warning_is_the_same(
  a: Network,
  b: Network,
  rename: pure fn(Way) -> Way,
  lane: Lane,
  flaw: Flaw,
) {
  spec twin = Lane { ..lane, way: rename(lane.way) }

  require are_twins(a, b, rename)

  claim a.warns_of(lane, flaw) == b.warns_of(twin, flaw)

  lane_leads_on_too(a, b, rename, lane)
  lane_leads_on_too(b, a, rename, twin)
}

proof fn lane_leads_on_too(a: Network, b: Network, rename: pure fn(Way) -> Way, lane: Lane) {
  spec twin = Lane { ..lane, way: rename(lane.way) }

  require are_twins(a, b, rename)

  claim if warnings.has_connection(a.map, a.exceptions, lane) {
    warnings.has_connection(b.map, b.exceptions, twin)
  }

  claim every truck: Truck {
    if warnings.can_leave(a.map, a.exceptions, lane, truck) {
      warnings.can_leave(b.map, b.exceptions, twin, truck)
    }
  }

  prove every to: Lane {
    have_same_link(a, Link { from: lane, to }, b, Link {
      from: twin,
      to: Lane { ..to, way: rename(to.way) },
    })
  } by {
    link_is_the_same(a, b, rename, Link { from: lane, to })
  }
}

proof fn doubt_is_the_same(a: Network, b: Network, rename: pure fn(Way) -> Way, item: Exception) {
  require are_twins(a, b, rename)
  claim a.is_doubtful(item) == b.is_doubtful(renamed_exception(item, rename))

  was = item.link()
  now = junction.renamed(was, rename)
  twins_are_mutual(a, b, rename)
  pairing_is_the_same(a, b, rename, was.from.way)
  turn_is_generated_too(a, b, rename, was.from.way, was.to.way)
  turn_is_generated_too(b, a, rename, now.from.way, now.to.way)
  prove a.map.meet(was.from.way, was.to.way) == b.map.meet(now.from.way, now.to.way)
  prove warnings.is_steep(a.map, was) == warnings.is_steep(b.map, now)
}

proof fn turn_is_generated_too(
  a: Network,
  b: Network,
  rename: pure fn(Way) -> Way,
  from: Way,
  to: Way,
) {
  require are_twins(a, b, rename)
  claim if warnings.has_generated_connection(a.map, a.exceptions, from, to) {
    warnings.has_generated_connection(b.map, b.exceptions, rename(from), rename(to))
  }

  pairing_is_the_same(a, b, rename, from)
  prove every link: Link {
    junction.is_decided(a.exceptions, link)
      == junction.is_decided(b.exceptions, junction.renamed(link, rename))
  }
}

spec fn Network.trip(self, origin: Depot, truck: Truck) -> Trip {
  Trip { map: @map, exceptions: @exceptions, origin, truck }
}

proof fn reach_is_the_same(a: Network, b: Network, rename: pure fn(Way) -> Way) {
  require are_twins(a, b, rename)
  claim have_same_reach(a, b)

  prove every origin: Depot {
    every depot: Depot {
      every truck: Truck {
        a.trip(origin, truck).reaches(depot) == b.trip(origin, truck).reaches(depot)
      }
    }
  } by {
    depot_is_reached_too(a, b, rename, origin, truck, depot)
    twins_are_mutual(a, b, rename)

    // The other direction is the same argument, with the networks swapped.
    depot_is_reached_too(b, a, rename, origin, truck, depot)
  }
}

proof fn depot_is_reached_too(
  a: Network,
  b: Network,
  rename: pure fn(Way) -> Way,
  origin: Depot,
  truck: Truck,
  depot: Depot,
) {
  require are_twins(a, b, rename)
  claim if a.trip(origin, truck).reaches(depot) { b.trip(origin, truck).reaches(depot) }

  prove every way: Way {
    every steps: reach.Steps {
      if a.trip(origin, truck).reaches_within(way, steps.count) {
        b.trip(origin, truck).reaches_within(rename(way), steps.count)
      }
    }
  } by {
    way_is_reached_too(a, b, rename, origin, truck, way, steps.count)
  }
}

proof fn way_is_reached_too(
  a: Network,
  b: Network,
  rename: pure fn(Way) -> Way,
  origin: Depot,
  truck: Truck,
  way: Way,
  steps: Int,
) {
  spec trip = a.trip(origin, truck)

  require are_twins(a, b, rename), trip.reaches_within(way, steps)

  claim b.trip(origin, truck).reaches_within(rename(way), steps)

  decreases steps

  prove every last: Way {
    if steps > 0 and trip.can_turn(last, way) and trip.reaches_within(last, steps - 1) {
      b.trip(origin, truck).reaches_within(rename(way), steps)
    }
  } by {
    way_is_reached_too(a, b, rename, origin, truck, last, steps - 1)
    turn_is_taken_too(a, b, rename, truck, last, way)
  }
}

proof fn turn_is_taken_too(
  a: Network,
  b: Network,
  rename: pure fn(Way) -> Way,
  truck: Truck,
  from: Way,
  to: Way,
) {
  require are_twins(a, b, rename), truck.can_turn(a.map, a.exceptions, from, to)
  claim truck.can_turn(b.map, b.exceptions, rename(from), rename(to))

  prove every link: Link {
    truck.can_take(a.map, a.exceptions, link)
      == truck.can_take(b.map, b.exceptions, junction.renamed(link, rename))
  } by {
    link_is_the_same(a, b, rename, link)
  }
}
