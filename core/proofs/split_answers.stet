// Why a split changes no answer about a network. Each lemma applies the one that a module of core/
// has for a single trip or flaw.

part of lanes

// The change turned one network into the other, and no depot is at its cut.
spec fn is_split(before: Network, after: Network, change: Splitting) -> Bool {
  change.is_valid()
    and identical(change.old_map, before.map)
    and identical(change.old_exceptions, before.exceptions)
    and identical(change.map, after.map)
    and identical(change.exceptions, after.exceptions)
    and identical(after.depots, before.depots)
    and every _, depot in before.depots { depot.junction != change.cut.junction }
}

proof fn split_keeps_reach(before: Network, after: Network, change: Splitting) {
  require is_split(before, after, change)
  claim have_same_reach(before, after)

  prove every _, origin in before.depots {
    every _, depot in before.depots {
      every truck: Truck {
        SplitTrip { change, origin, truck }.after().reaches(depot)
          == SplitTrip { change, origin, truck }.before().reaches(depot)
      }
    }
  } by {
    reach.split_keeps_reach(SplitTrip { change, origin, truck }, depot)
  }
}

proof fn split_keeps_mending(before: Network, after: Network, change: Splitting) {
  require is_split(before, after, change)
  claim every from: DepotId {
    every to: DepotId {
      every truck: Truck {
        every was: Route? {
          every now: Route? {
            if before.is_best_route(from, to, truck, was)
                and after.is_best_route(from, to, truck, now) {
              routes.need_the_same(was, now, truck)
            }
          }
        }
      }
    }
  } by {
    if before.depots.get(from) is some(origin) and before.depots.get(to) is some(depot) {
      routes.split_keeps_mending(SplitTrip { change, origin, truck }, depot, was, now)
    }
  }
}

proof fn split_keeps_lane_warnings(before: Network, after: Network, change: Splitting) {
  require is_split(before, after, change)
  claim every flaw: Flaw {
    every lane: Lane {
      after.warns_of(lane, flaw) == any was: Lane {
        lane == change.cut.carry_lane(was) and before.warns_of(was, flaw)
      }
    }
  } by {
    warnings.split_keeps_flaws(change, flaw)
  }

  prove every was: Lane {
    if before.map.has_lane(was) {
      after.ends_at_depot(change.cut.carry_lane(was).way) == before.ends_at_depot(was.way)
    }
  }
}
