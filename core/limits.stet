// Finds the largest truck that gets from one depot to each of the others, and back.

import ./exceptions { Exceptions }
import ./reach { Depot, Truck }
import ./road { DepotId, Way }
import ./road_map { RoadMap }
import ./search { Search, Visit }
import ./junction

// Which trucks get through by some route.
pub type Limit =
  | no_truck
  // This truck does, and any with a smaller turning radius.
  | up_to(Truck)
  | any_truck

// The way back is a fresh trip that starts at this depot.
pub data DepotLimits { depot: DepotId, there: Limit, back: Limit }

// How much smaller a turning radius has to be than the largest that a Truck can have. It's 0 for a
// straight path, and a route is as tight as its tightest turn.
type Tightness = u32

data Step { to: Way, tightness: Tightness }

// Where a search can go from each way.
type Steps = Map<Way, List<Step>>

// In order of the depots' ids.
pub fn depot_limits(
  map: RoadMap,
  exceptions: Exceptions,
  depots: [Depot],
  origin: Depot,
) -> List<DepotLimits> {
  // One search runs against the traffic, so that it finds every depot's way back at once.
  (with_traffic, against_traffic) = all_steps(map, exceptions)
  there = widest_routes(with_traffic, reach.departures(map, origin))
  back = widest_routes(against_traffic, reach.gates(map, origin))
  depots.sorted_by(depot => depot.id).map(depot => {
    if reach.are_neighbors(origin, depot) {
      return DepotLimits { depot: depot.id, there: :any_truck, back: :any_truck }
    }

    DepotLimits {
      depot: depot.id,
      there: limit_at(there, reach.gates(map, depot)),
      back: limit_at(back, reach.departures(map, depot)),
    }
  })
}

// A step for each connection, and the same steps in reverse.
fn all_steps(map: RoadMap, exceptions: Exceptions) -> (Steps, Steps) {
  var onward = Steps(), backward = Steps()
  for id in map.junctions() {
    for from in map.unsorted_ways_into(id) {
      for found in junction.connections_from(map, exceptions, from) {
        tightness = u32.max_value() - reach.clearance_cm(found)
        onward.get_or_insert(from, []).push(Step { to: found.to.way, tightness })
        backward.get_or_insert(found.to.way, []).push(Step { to: from, tightness })
      }
    }
  }

  (onward, backward)
}

// The least tight route to each way that has one.
fn widest_routes(steps: Steps, starts: [Way]) -> Map<Way, Visit<Tightness>> {
  var found = Search<Tightness>.new()
  for way in starts { found.offer(Visit { cost: 0, way, previous: none }) }
  while found.next() is some(visit) {
    for step in steps.get(visit.way) else continue {
      found.offer(Visit {
        cost: max(visit.cost, step.tightness),
        way: step.to,
        previous: visit.way,
      })
    }
  }

  found.visits
}

// The limit for getting to any of these ways.
fn limit_at(visits: Map<Way, Visit<Tightness>>, ways: [Way]) -> Limit {
  least = ways.filter_map(way => visits.get(way)?.cost).min() else return :no_truck
  if least == 0 { :any_truck } else { :up_to(Truck { turn_radius_cm: u32.max_value() - least }) }
}
