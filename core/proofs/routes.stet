// Why the search finds a best route: each visit follows from an earlier one by a turn, and every
// turn from a visited way is covered, so no route is cheaper than the next visit.

part of routes

spec fn Cost.mending(self) -> Mending {
  Mending { closed: @closed, tight: @tight, shortfall_cm: @shortfall_cm }
}

spec fn Passage.need(self, truck: Truck) -> Need {
  match self {
    :open(_) => :nothing
    :tight(_) => :widening(shortfall_cm(self, truck))
    :closed => :reopening
  }
}

// The turn needs what its passage says, and nothing else.
spec fn is_needed(trip: Trip, turn: RouteTurn) -> Bool {
  not (turn.passage is :tight(widest) and trip.truck.can_drive(widest))
    and turn_needs(trip, turn.from, turn.to, turn.passage.need(trip.truck))
    and every need: Need {
      if turn_needs(trip, turn.from, turn.to, need) { need == turn.passage.need(trip.truck) }
    }
}

proof fn turn_is_needed(trip: Trip, turn: RouteTurn) {
  require is_turn(trip, turn)
  claim is_needed(trip, turn)

  can_turn_if_wide(trip, turn.from, turn.to)
}

proof fn can_turn_if_wide(trip: Trip, from: Way, to: Way) {
  claim trip.can_turn(from, to) == any radius_cm: Int? {
    junction.is_joined(trip.map, trip.exceptions, from, to, radius_cm)
      and if radius_cm is some(radius) { radius >= trip.truck.turn_radius_cm }
  }
}

proof fn turns_are_listed(trip: Trip, from: Way, connections: [Connection]) {
  require junction.are_complete(trip.map, trip.exceptions, from, connections)
  require every found in connections {
    junction.has_radius(trip.map, found.link(), found.radius_cm)
  }

  claim every to: Way {
    every radius_cm: Int? {
      junction.is_joined(trip.map, trip.exceptions, from, to, radius_cm)
        == any found in connections { found.to.way == to and found.radius_cm == radius_cm }
    }
  }

  claim every to: Way {
    trip.can_turn(from, to)
      == any found in connections { found.to.way == to and trip.truck.can_drive(found) }
  }

  claim every to: Way {
    every need: Need {
      if turn_needs(trip, from, to, need) {
        junction.is_possible(trip.map, from, to) or any found in connections { found.to.way == to }
      }
    }
  }

  reach.turns_are_listed(trip.map, trip.exceptions, trip.truck, from, connections)
}

proof fn turns_meet(trip: Trip, from: Way) {
  claim every to: Way {
    every need: Need {
      if turn_needs(trip, from, to, need) {
        trip.map.meet(from, to) and trip.map.lane_count(from) > 0 and trip.map.lane_count(to) > 0
      }
    }
  } by {
    can_turn_if_wide(trip, from, to)
    prove every radius_cm: Int? {
      if junction.is_joined(trip.map, trip.exceptions, from, to, radius_cm) {
        trip.map.meet(from, to) and trip.map.lane_count(from) > 0 and trip.map.lane_count(to) > 0
      }
    }
  }
}

spec fn is_after(cost: Cost, before: Cost, need: Need) -> Bool {
  cost.turns == before.turns + 1 and cost.mending() == before.mending().plus(need)
}

// It's at the origin, or one turn on from a visit that has been made.
spec fn follows(trip: Trip, visits: Map<Way, Visit<Cost>>, visit: Visit<Cost>) -> Bool {
  from = visit.previous else return trip.starts_on(visit.way) and visit.cost == Cost {}
  visits.get(from) is some(before) and any need: Need {
    turn_needs(trip, from, visit.way, need) and is_after(visit.cost, before.cost, need)
  }
}

spec fn are_followed(trip: Trip, visits: Map<Way, Visit<Cost>>) -> Bool {
  every way: Way {
    if visits.get(way) is some(made) { made.way == way and follows(trip, visits, made) }
  }
}

spec fn covers_starts(trip: Trip, found: Search<Cost>) -> Bool {
  every way: Way {
    if trip.starts_on(way) { found.covers(way, Cost {}) }
  }
}

spec fn covers_step(found: Search<Cost>, before: Cost, to: Way, need: Need) -> Bool {
  any cost: Cost { is_after(cost, before, need) and found.covers(to, cost) }
}

spec fn is_explored(trip: Trip, found: Search<Cost>, visit: Visit<Cost>) -> Bool {
  every to: Way {
    every need: Need {
      if turn_needs(trip, visit.way, to, need) { covers_step(found, visit.cost, to, need) }
    }
  }
}

// The search has been everywhere that costs less than `latest`, or everywhere if that's none.
spec fn has_got_to(trip: Trip, found: Search<Cost>, latest: Cost?) -> Bool {
  covers_starts(trip, found)
    and (every way: Way {
      if found.visits.get(way) is some(made) {
        made.cost == latest or is_explored(trip, found, made)
      }
    })
    and every way: Way {
      every cost: Cost {
        if found.covers(way, cost) {
          found.visits.has(way) or (latest is some(least) and least <= cost)
        }
      }
    }
}

// The way's own visit, or else the latest one, was no worse than this.
spec fn is_matched(
  found: Search<Cost>,
  latest: Cost?,
  way: Way,
  mending: Mending,
  turns: Int,
) -> Bool {
  (found.visits.get(way) is some(made)
      and is_no_worse(made.cost.mending(), made.cost.turns, mending, turns))
    or (latest is some(least) and is_no_worse(least.mending(), least.turns, mending, turns))
}

proof fn nothing_is_cheaper(trip: Trip, found: Search<Cost>, latest: Cost?) {
  require has_got_to(trip, found, latest)
  claim every way: Way {
    every mending: Mending {
      every turns: Steps {
        if gets_to(trip, way, mending, turns.count) {
          is_matched(found, latest, way, mending, turns.count)
        }
      }
    }
  } by {
    route_is_matched(trip, found, latest, way, mending, turns.count)
  }
}

proof fn route_is_matched(
  trip: Trip,
  found: Search<Cost>,
  latest: Cost?,
  way: Way,
  mending: Mending,
  turns: Int,
) {
  require has_got_to(trip, found, latest), gets_to(trip, way, mending, turns)
  claim is_matched(found, latest, way, mending, turns)
  decreases turns

  prove every last: Way {
    every need: Need {
      if turns > 0
          and turn_needs(trip, last, way, need)
          and gets_to(trip, last, mending.minus(need), turns - 1) {
        is_matched(found, latest, way, mending, turns)
      }
    }
  } by {
    route_is_matched(trip, found, latest, last, mending.minus(need), turns - 1)
  }
}
