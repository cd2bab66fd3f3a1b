// What follows from a route's being the best: it's open just if its depot is reachable, and a split
// doesn't change the mending that it needs.

part of routes

// Some route gets onto the way with just this mending.
spec fn can_get_to(trip: Trip, way: Way, mending: Mending) -> Bool {
  any turns: Steps { gets_to(trip, way, mending, turns.count) }
}

spec fn can_arrive(trip: Trip, depot: Depot, mending: Mending) -> Bool {
  any way: Way {
    reach.is_gate(trip.map, depot, way) and can_get_to(trip, way, mending)
  }
}

proof fn got_to(trip: Trip, way: Way, mending: Mending, turns: Steps) {
  require gets_to(trip, way, mending, turns.count)
  claim can_get_to(trip, way, mending)
}

proof fn gets_on(trip: Trip, from: Way, to: Way, mending: Mending, need: Need) {
  require can_get_to(trip, from, mending.minus(need)),
    passages.turn_needs(Driver.of(trip), from, to, need)
  claim can_get_to(trip, to, mending)

  prove every turns: Steps {
    if gets_to(trip, from, mending.minus(need), turns.count) { can_get_to(trip, to, mending) }
  } by {
    got_to(trip, to, mending, Steps { count: turns.count + 1 })
  }
}

proof fn route_gets_there(trip: Trip, depot: Depot, route: Route, done: Int) {
  require is_route(trip, depot, route), 0 <= done <= route.turns.size
  claim can_get_to(trip, route.ways[done], mending_of(route.turns[..done], trip.truck))
  decreases done

  if done == 0 {
    // The first way needs no mending.
    got_to(trip, route.ways[0], Mending {}, Steps { count: 0 })
  } else {
    turn = route.turns[done - 1]
    need = turn.passage.need(trip.truck)
    mending = mending_of(route.turns[..done], trip.truck)
    route_gets_there(trip, depot, route, done - 1)
    passages.turn_is_needed(Driver.of(trip), turn)
    gets_on(trip, turn.from, turn.to, mending, need)
  }
}

proof fn open_route_agrees(trip: Trip, depot: Depot, found: Route?) {
  require is_best(trip, depot, found)
  claim is_open(found) == trip.reaches(depot)

  if not trip.is_beside(depot) {
    if found is some(route) and is_open(found) {
      open_route_is_driven(trip, depot, route, route.turns.size)
    }

    prove every way: Way {
      every steps: Steps {
        if reach.is_gate(trip.map, depot, way) and trip.reaches_within(way, steps.count) {
          is_open(found)
        }
      }
    } by {
      drive_needs_nothing(trip, way, steps.count)
      prove found is some(route)
        and mending_of(route.turns, trip.truck).closed == 0
        and mending_of(route.turns, trip.truck).tight == 0
    }
  }
}

proof fn open_route_is_driven(trip: Trip, depot: Depot, route: Route, done: Int) {
  require is_route(trip, depot, route), is_open(route), 0 <= done <= route.turns.size
  claim trip.reaches_way(route.ways[done])
  decreases done

  if done > 0 {
    open_route_is_driven(trip, depot, route, done - 1)
    reach.reaches_next(trip, route.ways[done - 1], route.ways[done])
  }
}

proof fn drive_needs_nothing(trip: Trip, way: Way, steps: Int) {
  require trip.reaches_within(way, steps)
  claim can_get_to(trip, way, Mending {})
  decreases steps

  prove every last: Way {
    if steps > 0 and trip.can_turn(last, way) and trip.reaches_within(last, steps - 1) {
      can_get_to(trip, way, Mending {})
    }
  } by {
    drive_needs_nothing(trip, last, steps - 1)
    gets_on(trip, last, way, Mending {}, :nothing)
  }
}

pub proof fn split_keeps_mending(trips: SplitTrip, depot: Depot, was: Route?, now: Route?) {
  require trips.is_valid(), depot.junction != trips.change.cut.junction
  require is_best(trips.before(), depot, was), is_best(trips.after(), depot, now)
  claim need_the_same(was, now, trips.truck)

  // Each best route has a match on the other map, so neither is better than the other.
  if not trips.before().is_beside(depot) {
    if was is some(route) {
      mending = mending_of(route.turns, trips.truck)
      route_gets_there(trips.before(), depot, route, route.turns.size)
      prove can_arrive(trips.before(), depot, mending)
      split_keeps_arrivals(trips, depot, mending)
      best_is_no_worse(trips.after(), depot, now, mending)
    }

    if now is some(route) {
      mending = mending_of(route.turns, trips.truck)
      route_gets_there(trips.after(), depot, route, route.turns.size)
      prove can_arrive(trips.after(), depot, mending)
      split_keeps_arrivals(trips, depot, mending)
      best_is_no_worse(trips.before(), depot, was, mending)
    }
  }
}

proof fn best_is_no_worse(trip: Trip, depot: Depot, found: Route?, mending: Mending) {
  require is_best(trip, depot, found), not trip.is_beside(depot), can_arrive(trip, depot, mending)
  claim found is some(route) and is_no_worse(mending_of(route.turns, trip.truck), 0, mending, 0)
}

proof fn split_keeps_arrivals(trips: SplitTrip, depot: Depot, mending: Mending) {
  require trips.is_valid(), depot.junction != trips.change.cut.junction
  claim can_arrive(trips.before(), depot, mending) == can_arrive(trips.after(), depot, mending)

  Splitting { old_map, map, .. } = trips.change
  prove every way: Way {
    every turns: Steps {
      if reach.is_gate(old_map, depot, way) and gets_to(trips.before(), way, mending, turns.count) {
        can_arrive(trips.after(), depot, mending)
      }
    }
  } by {
    mending_is_kept(trips, way, mending, turns.count)
  }

  prove every way: Way {
    every turns: Steps {
      if reach.is_gate(map, depot, way) and gets_to(trips.after(), way, mending, turns.count) {
        can_arrive(trips.before(), depot, mending)
      }
    }
  } by {
    mending_is_not_new(trips, way, mending, turns.count)
  }
}

// A route that got onto a way still gets to the far end of it, with the same mending.
proof fn mending_is_kept(trips: SplitTrip, way: Way, mending: Mending, turns: Int) {
  require trips.is_valid(), gets_to(trips.before(), way, mending, turns)
  claim can_get_to(trips.after(), trips.change.cut.carry_approach(way), mending)
  decreases turns

  before = trips.before()
  after = trips.after()
  cut = trips.change.cut
  if turns == 0 {
    got_to(after, cut.carry_exit(way), mending, Steps { count: 0 })
    gets_through_cut(trips, way, mending)
  } else {
    prove every last: Way {
      every need: Need {
        if passages.turn_needs(Driver.of(before), last, way, need)
            and gets_to(before, last, mending.minus(need), turns - 1) {
          can_get_to(after, cut.carry_approach(way), mending)
        }
      }
    } by {
      mending_is_kept(trips, last, mending.minus(need), turns - 1)
      passages.turns_meet(Driver.of(before), last)
      passages.need_is_carried(trips, last, way, need)
      gets_on(after, cut.carry_approach(last), cut.carry_exit(way), mending, need)
      gets_through_cut(trips, way, mending)
    }
  }
}

proof fn gets_through_cut(trips: SplitTrip, way: Way, mending: Mending) {
  spec cut = trips.change.cut

  require trips.is_valid(), trips.change.old_map.lane_count(way) > 0
  require can_get_to(trips.after(), cut.carry_exit(way), mending)

  claim can_get_to(trips.after(), cut.carry_approach(way), mending)

  if way.road == cut.road {
    passages.cut_needs_nothing(trips, way)
    gets_on(trips.after(), cut.carry_exit(way), cut.carry_approach(way), mending, :nothing)
  }
}

proof fn mending_is_not_new(trips: SplitTrip, way: Way, mending: Mending, turns: Int) {
  require trips.is_valid(), gets_to(trips.after(), way, mending, turns)
  claim can_get_to(trips.before(), trips.change.cut.whole(way), mending)
  decreases turns

  before = trips.before()
  after = trips.after()
  cut = trips.change.cut
  if turns == 0 {
    // The origin isn't at the cut, so this half begins where the whole road did.
    got_to(before, cut.whole(way), mending, Steps { count: 0 })
  } else {
    prove every last: Way {
      every need: Need {
        if passages.turn_needs(Driver.of(after), last, way, need)
            and gets_to(after, last, mending.minus(need), turns - 1) {
          can_get_to(before, cut.whole(way), mending)
        }
      }
    } by {
      mending_is_not_new(trips, last, mending.minus(need), turns - 1)
      passages.need_is_not_new(trips, last, way, need)
      if passages.turn_needs(Driver.of(before), cut.whole(last), cut.whole(way), need) {
        gets_on(before, cut.whole(last), cut.whole(way), mending, need)
      }
    }
  }
}
