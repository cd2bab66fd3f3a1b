// Why two networks that hold the same things give the same answers, however each came by them.

part of lanes

pub proof fn same_map_gives_same_answers(a: Network, b: Network) {
  require hold_the_same(a, b)
  claim every link: Link { have_same_link(a, b, link) } by { link_is_the_same(a, b, link) }
  claim every flaw: Flaw {
    every lane: Lane { a.warns_of(lane, flaw) == b.warns_of(lane, flaw) }
  } by {
    warning_is_the_same(a, b, lane, flaw)
  }

  claim every item: Exception { a.is_doubtful(item) == b.is_doubtful(item) } by {
    doubt_is_the_same(a, b, item)
  }

  claim have_same_reach(a, b)
  claim every from: DepotId {
    if a.depot_limits(from) returns first and b.depot_limits(from) returns second {
      every one in first {
        every other in second { one.depot != other.depot or one == other }
      }
    }
  }

  reach_is_the_same(a, b)
  same_reach_gives_same_limits(a, b)
}

// The lanes are connected in both or in neither, and have the same radius.
spec fn have_same_link(a: Network, b: Network, link: Link) -> Bool {
  junction.is_connected(a.map, a.exceptions, link)
      == junction.is_connected(b.map, b.exceptions, link)
    and every radius: Int? {
      junction.has_radius(a.map, link, radius) == junction.has_radius(b.map, link, radius)
    }
}

spec fn have_same_reach(a: Network, b: Network) -> Bool {
  every from: DepotId {
    every to: DepotId {
      every truck: Truck {
        a.is_unreachable(from, to, truck) == b.is_unreachable(from, to, truck)
      }
    }
  }
}

proof fn link_is_the_same(a: Network, b: Network, link: Link) {
  require hold_the_same(a, b)
  claim have_same_link(a, b, link)

  junction.only_roads_and_bans_matter(a.map, a.exceptions, b.map, b.exceptions, link.from.way)
}

proof fn warning_is_the_same(a: Network, b: Network, lane: Lane, flaw: Flaw) {
  require hold_the_same(a, b)
  claim a.warns_of(lane, flaw) == b.warns_of(lane, flaw)

  prove every link: Link { have_same_link(a, b, link) } by { link_is_the_same(a, b, link) }
  prove a.ends_at_depot(lane.way) == b.ends_at_depot(lane.way)
}

proof fn doubt_is_the_same(a: Network, b: Network, item: Exception) {
  require hold_the_same(a, b)
  claim a.is_doubtful(item) == b.is_doubtful(item)

  approach = item.link().from.way
  junction.only_roads_and_bans_matter(a.map, a.exceptions, b.map, b.exceptions, approach)
}

spec fn Network.trip(self, origin: Depot, truck: Truck) -> Trip {
  Trip { map: @map, exceptions: @exceptions, origin, truck }
}

proof fn reach_is_the_same(a: Network, b: Network) {
  require hold_the_same(a, b)
  claim have_same_reach(a, b)

  prove every origin: Depot {
    every depot: Depot {
      every truck: Truck {
        a.trip(origin, truck).reaches(depot) == b.trip(origin, truck).reaches(depot)
      }
    }
  } by {
    depot_is_reached_too(a, b, origin, truck, depot)

    // The other direction is the same argument, with the networks swapped.
    depot_is_reached_too(b, a, origin, truck, depot)
  }
}

proof fn depot_is_reached_too(a: Network, b: Network, origin: Depot, truck: Truck, depot: Depot) {
  require hold_the_same(a, b)
  claim if a.trip(origin, truck).reaches(depot) { b.trip(origin, truck).reaches(depot) }

  prove every way: Way {
    every steps: reach.Steps {
      if a.trip(origin, truck).reaches_within(way, steps.count) {
        b.trip(origin, truck).reaches_within(way, steps.count)
      }
    }
  } by {
    way_is_reached_too(a, b, origin, truck, way, steps.count)
  }
}

proof fn way_is_reached_too(
  a: Network,
  b: Network,
  origin: Depot,
  truck: Truck,
  way: Way,
  steps: Int,
) {
  spec trip = a.trip(origin, truck)

  require hold_the_same(a, b), trip.reaches_within(way, steps)

  claim b.trip(origin, truck).reaches_within(way, steps)

  decreases steps

  turns_are_the_same(a, b, truck)
  prove trip.starts_on(way) == b.trip(origin, truck).starts_on(way)
  prove every last: Way {
    if steps > 0 and trip.can_turn(last, way) and trip.reaches_within(last, steps - 1) {
      b.trip(origin, truck).reaches_within(way, steps)
    }
  } by {
    way_is_reached_too(a, b, origin, truck, last, steps - 1)
    prove b.trip(origin, truck).can_turn(last, way)
  }
}

proof fn turns_are_the_same(a: Network, b: Network, truck: Truck) {
  require hold_the_same(a, b)
  claim every from: Way {
    every to: Way {
      truck.can_turn(a.map, a.exceptions, from, to) == truck.can_turn(b.map, b.exceptions, from, to)
    }
  }

  prove every link: Link {
    truck.can_take(a.map, a.exceptions, link) == truck.can_take(b.map, b.exceptions, link)
  } by {
    link_is_the_same(a, b, link)
  }
}
