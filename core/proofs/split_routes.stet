// Why a split never changes which depots are reachable: a route on either map gives one on the
// other.

part of reach

// The same trip, before and after a split.
pub spec data SplitTrip { change: Splitting, origin: Depot, truck: Truck }

pub spec fn SplitTrip.before(self) -> Trip {
  Trip { map: @change.old_map, exceptions: @change.old_exceptions, origin: @origin, truck: @truck }
}

pub spec fn SplitTrip.after(self) -> Trip {
  Trip { map: @change.map, exceptions: @change.exceptions, origin: @origin, truck: @truck }
}

pub spec fn SplitTrip.is_valid(self) -> Bool {
  @change.is_valid() and @origin.junction != @change.cut.junction
}

pub proof fn split_keeps_reach(trips: SplitTrip, depot: Depot) {
  require trips.is_valid(), depot.junction != trips.change.cut.junction
  claim trips.after().reaches(depot) == trips.before().reaches(depot)

  Splitting { cut, old_map, map, .. } = trips.change
  prove every way: Way {
    every steps: Steps {
      if is_gate(old_map, depot, way) and trips.before().reaches_within(way, steps.count) {
        trips.after().reaches(depot)
      }
    }
  } by {
    route_is_kept(trips, way, steps.count)
  }

  prove every way: Way {
    every steps: Steps {
      if is_gate(map, depot, way) and trips.after().reaches_within(way, steps.count) {
        trips.before().reaches(depot)
      }
    }
  } by {
    route_is_not_new(trips, way, steps.count)
  }
}

// A truck that got onto a way still gets to the far end of it.
proof fn route_is_kept(trips: SplitTrip, way: Way, steps: Int) {
  require trips.is_valid(), trips.before().reaches_within(way, steps)
  claim trips.after().reaches_way(trips.change.cut.carry_approach(way))
  decreases steps

  before = trips.before()
  after = trips.after()
  cut = trips.change.cut
  if before.starts_on(way) {
    // It now starts on the half that's nearer to the origin.
    reaches_start(after, cut.carry_exit(way))
    drives_through_cut(trips, way)
  } else {
    prove every last: Way {
      if before.can_turn(last, way) and before.reaches_within(last, steps - 1) {
        after.reaches_way(cut.carry_approach(way))
      }
    } by {
      route_is_kept(trips, last, steps - 1)
      turn_is_kept(trips, last, way)
      reaches_next(after, cut.carry_approach(last), cut.carry_exit(way))
      drives_through_cut(trips, way)
    }
  }
}

proof fn turn_is_kept(trips: SplitTrip, from: Way, to: Way) {
  spec cut = trips.change.cut

  require trips.is_valid(), trips.before().can_turn(from, to)

  claim trips.after().can_turn(cut.carry_approach(from), cut.carry_exit(to))
  claim trips.change.old_map.lane_count(to) > 0

  prove every link: Link {
    if trips.before().can_take(link) {
      trips.after().can_take(cut.carry_link(link)) and trips.change.old_map.has_lane(link.to)
    }
  } by {
    junction.split_loses_no_link(trips.change, link)
  }
}

proof fn drives_through_cut(trips: SplitTrip, way: Way) {
  spec cut = trips.change.cut

  require trips.is_valid(), trips.change.old_map.lane_count(way) > 0
  require trips.after().reaches_way(cut.carry_exit(way))

  claim trips.after().reaches_way(cut.carry_approach(way))

  if way.road == cut.road {
    junction.cut_is_straight(trips.change, Lane { way, index: 0 })
    reaches_next(trips.after(), cut.carry_exit(way), cut.carry_approach(way))
  }
}

proof fn route_is_not_new(trips: SplitTrip, way: Way, steps: Int) {
  require trips.is_valid(), trips.after().reaches_within(way, steps)
  claim trips.before().reaches_way(trips.change.cut.whole(way))
  decreases steps

  before = trips.before()
  after = trips.after()
  cut = trips.change.cut
  if after.starts_on(way) {
    // The origin isn't at the cut, so this half begins where the whole road did.
    reaches_start(before, cut.whole(way))
  } else {
    prove every last: Way {
      if after.can_turn(last, way) and after.reaches_within(last, steps - 1) {
        before.reaches_way(cut.whole(way))
      }
    } by {
      route_is_not_new(trips, last, steps - 1)
      turn_is_not_new(trips, last, way)
      if cut.whole(last) != cut.whole(way) { reaches_next(before, cut.whole(last), cut.whole(way)) }
    }
  }
}

proof fn turn_is_not_new(trips: SplitTrip, from: Way, to: Way) {
  spec cut = trips.change.cut

  require trips.is_valid(), trips.after().can_turn(from, to)

  claim cut.whole(from) == cut.whole(to) or trips.before().can_turn(cut.whole(from), cut.whole(to))

  prove every link: Link {
    if trips.after().can_take(link) and cut.whole(link.from.way) != cut.whole(link.to.way) {
      trips.before().can_take(trips.change.whole(link))
    }
  } by {
    junction.split_adds_no_turn(trips.change, link)
  }
}
