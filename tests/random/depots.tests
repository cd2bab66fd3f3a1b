// The unreachable depots, routes and limits of random maps.

import ../../core/limits { DepotLimits }
import ../answers { limits_from, missed_by, route_of, trucks }
import ../maps { all_connections }
import ../plain { is_within }
import ../sessions { played, town }

test "the unreachable depots are those that a plain search misses" (seed: u64) {
  session = played(seed)
  connections = all_connections(session.network)
  for origin in session.depots {
    for truck in trucks {
      expect missed_by(session.network, origin, truck)
        == plain.missed(session.roads, connections, origin, session.depots, truck)
    }
  }
}

test "the best routes are the plain version's" (seed: u64) {
  var session = each(played(seed), town(seed))
  truck = session.pick(trucks)
  turns = plain.all_turns(session.roads, all_connections(session.network), truck)
  for from in session.depots {
    candidates = plain.best_routes(session.roads, turns, from, truck)
    for to in session.depots {
      expect route_of(session.network, from, to, truck)
        == plain.route_between(session.roads, candidates, from, to)
    }
  }
}

test "the limits are the largest trucks that a plain search gets there and back" (seed: u64) {
  session = each(played(seed), town(seed))
  connections = all_connections(session.network)
  for origin in session.depots {
    expect limits_from(session.network, origin) == session.depots.map(depot => DepotLimits {
      depot: depot.id,
      there: plain.limit_between(session.roads, connections, origin, depot),
      back: plain.limit_between(session.roads, connections, depot, origin),
    })
  }
}

// Rule 5.
test "the answers about a depot agree" (seed: u64) {
  var session = each(played(seed), town(seed))
  truck = session.pick(trucks)
  for from in session.depots {
    missed = missed_by(session.network, from, truck)
    listed = limits_from(session.network, from)
    for at, to in session.depots {
      is_open = route_of(session.network, from, to, truck) is some(route)
        and route.turns.all(turn => turn.passage is :open(_))
      expect is_open != missed.has(to.id) and is_open == is_within(truck, listed[at].there)
    }
  }
}
