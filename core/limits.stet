// Finds the largest truck that gets from one depot to each of the others, and back.

import ./exceptions { Exceptions }
import ./reach { Depot, Truck }
import ./road { DepotId, Way }
import ./road_map { RoadMap }
import ./widest { Step }
import ./junction

// Which trucks get through by some route.
pub type Limit =
  | no_truck
  // This truck does, and any with a smaller turning radius.
  | up_to(Truck)
  | any_truck

// The way back is a fresh trip that starts at this depot.
pub data DepotLimits { depot: DepotId, there: Limit, back: Limit }

// In order of the depots' ids.
pub fn depot_limits(
  map: RoadMap,
  exceptions: Exceptions,
  depots: [Depot],
  origin: Depot,
) -> List<DepotLimits> {
  // One search runs against the traffic, so that it finds every depot's way back at once.
  (with_traffic, against_traffic) = all_steps(map, exceptions)
  there = widest.clearances(with_traffic, numbers(map, reach.departures(map, origin)))
  back = widest.clearances(against_traffic, numbers(map, reach.gates(map, origin)))
  depots.sorted_by(depot => depot.id).map(depot => {
    if reach.are_neighbors(origin, depot) {
      return DepotLimits { depot: depot.id, there: :any_truck, back: :any_truck }
    }

    DepotLimits {
      depot: depot.id,
      there: limit_at(there, numbers(map, reach.gates(map, depot))),
      back: limit_at(back, numbers(map, reach.departures(map, depot))),
    }
  })
}

// The search keeps its ways in lists, which are faster than Maps.
fn number(map: RoadMap, way: Way) -> Size {
  at = map.roads.position(way.road) else panic("the road exists")
  2 * at + Int(way.direction)
}

fn numbers(map: RoadMap, ways: [Way]) -> List<Size> { ways.map(way => number(map, way)) }

// The steps from each way, one for each connection, and the same steps in reverse.
fn all_steps(map: RoadMap, exceptions: Exceptions) -> (List<List<Step>>, List<List<Step>>) {
  var onward = List.filled(2 * map.roads.size, List<Step>()), backward = copy onward

  // Going junction by junction keeps the roads that are looked up in the cache.
  for way in map.junctions().flat_map(id => map.unsorted_ways_into(id)) {
    from = number(map, way)
    for found in junction.connections_from(map, exceptions, way) {
      to = number(map, found.to.way)
      clearance_cm = reach.clearance_cm(found)
      onward[from].push(Step { to, clearance_cm })
      backward[to].push(Step { to: from, clearance_cm })
    }
  }

  (onward, backward)
}

// The limit for getting to any of these ways.
fn limit_at(clearances_cm: [u32?], ways: [Size]) -> Limit {
  largest = ways.filter_map(way => clearances_cm[way]).max() else return :no_truck
  if largest == u32.max_value() { :any_truck } else { :up_to(Truck { turn_radius_cm: largest }) }
}
