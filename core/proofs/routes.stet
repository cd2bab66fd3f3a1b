// Why the search finds a best route: each visit follows from an earlier one by a turn, and every
// turn from a visited way is covered, so no route is cheaper than the next visit.

part of routes

spec fn mending_in(cost: Cost) -> Mending {
  Mending { closed: cost.closed, tight: cost.tight, shortfall_cm: cost.shortfall_cm }
}

spec fn is_after(cost: Cost, before: Cost, need: Need) -> Bool {
  cost.turns == before.turns + 1 and mending_in(cost) == mending_in(before).plus(need)
}

// It's at the origin, or one turn on from a visit that has been made.
spec fn follows(trip: Trip, visits: Map<Way, Visit>, visit: Visit) -> Bool {
  from = visit.previous else return trip.starts_on(visit.way) and visit.cost == Cost {}
  visits.get(from) is some(before) and any need: Need {
    passages.turn_needs(Driver.of(trip), from, visit.way, need)
      and is_after(visit.cost, before.cost, need)
  }
}

spec fn are_followed(trip: Trip, visits: Map<Way, Visit>) -> Bool {
  every way: Way {
    if visits.get(way) is some(made) { made.way == way and follows(trip, visits, made) }
  }
}

spec fn covers_starts(trip: Trip, found: Search) -> Bool {
  every way: Way {
    if trip.starts_on(way) { found.covers(way, Cost {}) }
  }
}

spec fn covers_step(found: Search, before: Cost, to: Way, need: Need) -> Bool {
  any cost: Cost { is_after(cost, before, need) and found.covers(to, cost) }
}

spec fn is_explored(trip: Trip, found: Search, visit: Visit) -> Bool {
  opaque
  every to: Way {
    every need: Need {
      if passages.turn_needs(Driver.of(trip), visit.way, to, need) {
        covers_step(found, visit.cost, to, need)
      }
    }
  }
}

proof fn is_now_explored(trip: Trip, found: Search, visit: Visit, turns: [RouteTurn]) {
  require every turn in turns {
    turn.from == visit.way
      and passages.is_needed(Driver.of(trip), turn)
      and covers_step(found, visit.cost, turn.to, turn.passage.need(trip.truck))
  }

  require every to: Way {
    every need: Need {
      if passages.turn_needs(Driver.of(trip), visit.way, to, need) {
        any turn in turns { turn.to == to }
      }
    }
  }

  claim is_explored(trip, found, visit)
}

proof fn stays_explored(trip: Trip, before: Search, after: Search) {
  require every way: Way {
    every cost: Cost {
      if before.covers(way, cost) { after.covers(way, cost) }
    }
  }

  claim every visit: Visit {
    if is_explored(trip, before, visit) { is_explored(trip, after, visit) }
  }
}

// The search has been everywhere that costs less than `latest`, or everywhere if that's none.
spec fn has_got_to(trip: Trip, found: Search, latest: Cost?) -> Bool {
  covers_starts(trip, found)
    and (every way: Way {
      if found.visits.get(way) is some(made) {
        made.cost == latest or is_explored(trip, found, made)
      }
    })
    and every way: Way {
      every cost: Cost {
        if found.covers(way, cost) {
          found.visits.has(way) or (latest is some(least) and least <= cost)
        }
      }
    }
}

// The way's own visit, or else the latest one, was no worse than this.
spec fn is_matched(found: Search, latest: Cost?, way: Way, mending: Mending, turns: Int) -> Bool {
  (found.visits.get(way) is some(made)
      and is_no_worse(mending_in(made.cost), made.cost.turns, mending, turns))
    or (latest is some(least) and is_no_worse(mending_in(least), least.turns, mending, turns))
}

proof fn nothing_is_cheaper(trip: Trip, found: Search, latest: Cost?) {
  require has_got_to(trip, found, latest)
  claim every way: Way {
    every mending: Mending {
      every turns: Steps {
        if gets_to(trip, way, mending, turns.count) {
          is_matched(found, latest, way, mending, turns.count)
        }
      }
    }
  } by {
    route_is_matched(trip, found, latest, way, mending, turns.count)
  }
}

proof fn route_is_matched(
  trip: Trip,
  found: Search,
  latest: Cost?,
  way: Way,
  mending: Mending,
  turns: Int,
) {
  require has_got_to(trip, found, latest), gets_to(trip, way, mending, turns)
  claim is_matched(found, latest, way, mending, turns)
  decreases turns

  prove every last: Way {
    every need: Need {
      if turns > 0
          and passages.turn_needs(Driver.of(trip), last, way, need)
          and gets_to(trip, last, mending.minus(need), turns - 1) {
        is_matched(found, latest, way, mending, turns)
      }
    }
  } by {
    route_is_matched(trip, found, latest, last, mending.minus(need), turns - 1)
  }
}
