// Finds the largest truck that gets from one depot to each of the others, and back.

part proofs/limits

import ./exceptions { Exceptions, Link }
import ./reach { Depot, Steps, Trip, Truck }
import ./road { DepotId, Way }
import ./road_map { RoadMap }
import ./widest { Length, Paths, Step }
import ./junction { Connection }

// Which trucks get through by some route.
pub type Limit =
  | no_truck
  // This truck does, and any with a smaller turning radius.
  | up_to(Truck)
  | any_truck

// The way back is a fresh trip that starts at this depot.
pub data DepotLimits { depot: DepotId, there: Limit, back: Limit }

pub spec fn Limit.admits(self, truck: Truck) -> Bool {
  match self {
    :no_truck => false
    :up_to(largest) => truck.turn_radius_cm <= largest.turn_radius_cm
    :any_truck => true
  }
}

// Some truck is too large, unless it's `any_truck`. So no two limits admit the same trucks.
pub spec fn Limit.is_proper(self) -> Bool {
  if self is :up_to(largest) { largest.turn_radius_cm < u32.max_value() }
}

// It admits just the trucks that can get from one depot to the other.
pub spec fn is_limit(
  map: RoadMap,
  exceptions: Exceptions,
  origin: Depot,
  depot: Depot,
  limit: Limit,
) -> Bool {
  limit.is_proper() and every truck: Truck {
    limit.admits(truck) == Trip { map, exceptions, origin, truck }.reaches(depot)
  }
}

// The limits of each of the depots, in their order.
pub fn depot_limits(
  map: RoadMap,
  exceptions: Exceptions,
  depots: [Depot],
  origin: Depot,
) -> List<DepotLimits> {
  claim result.size == depots.size
  claim every at, depot in depots {
    result[at].depot == depot.id
      and is_limit(map, exceptions, origin, depot, result[at].there)
      and is_limit(map, exceptions, depot, origin, result[at].back)
  }

  // One search runs against the traffic, so that it finds every depot's way back at once.
  graph = graph_of(map, exceptions)
  there = widest.clearances(graph.onward, nodes_of(map, reach.departures(map, origin)))
  back = widest.clearances(graph.backward, nodes_of(map, reach.gates(map, origin)))
  proof searches_match_trips(map, exceptions, graph, origin, there, back)
  depots.map(depot => limits_of(map, origin, depot, there, back))
}

fn limits_of(
  map: RoadMap,
  origin: Depot,
  depot: Depot,
  there: [u32?],
  back: [u32?],
) -> DepotLimits {
  proved require there.size == node_count(map), back.size == node_count(map)
  claim result.depot == depot.id and result.there.is_proper() and result.back.is_proper()
  claim every truck: Truck {
    result.there.admits(truck)
      == (reach.are_neighbors(origin, depot) or ends_at(map, there, depot, truck))
  }

  claim every truck: Truck {
    result.back.admits(truck)
      == (reach.are_neighbors(origin, depot) or starts_at(map, back, depot, truck))
  }

  if reach.are_neighbors(origin, depot) {
    return DepotLimits { depot: depot.id, there: :any_truck, back: :any_truck }
  }

  DepotLimits {
    depot: depot.id,
    there: best_of(map, there, reach.gates(map, depot)),
    back: best_of(map, back, reach.departures(map, depot)),
  }
}

// The limit of whichever of these ways has the largest.
fn best_of(map: RoadMap, clearances_cm: [u32?], ways: [Way]) -> Limit {
  proved require clearances_cm.size == node_count(map),
    every way in ways { map.roads.has(way.road) }
  claim result.is_proper()
  claim every truck: Truck {
    result.admits(truck) == any way in ways { fits(map, clearances_cm, way, truck) }
  }

  found = ways.filter_map(way => clearances_cm[node_of(map, way)])
  prove every way in ways {
    if clearances_cm[node_of(map, way)] is some(clearance) { found.has(clearance) }
  }

  prove every clearance in found {
    any way in ways { clearances_cm[node_of(map, way)] == clearance }
  }

  largest = found.max() else return :no_truck
  if largest == u32.max_value() { :any_truck } else { :up_to(Truck { turn_radius_cm: largest }) }
}

// A node for each way, and a step for each connection. The ways are numbered because the search is
// faster with lists than with Maps.
data Graph { onward: List<List<Step>>, backward: List<List<Step>> }

fn node_count(map: RoadMap) -> Size { 2 * map.roads.size }

fn node_of(map: RoadMap, way: Way) -> Size {
  proved require map.roads.has(way.road)
  claim result < node_count(map) and way_at(map, result) == way

  at = map.roads.position(way.road) else panic("the road exists")
  2 * at + Int(way.direction)
}

fn nodes_of(map: RoadMap, ways: [Way]) -> List<Size> {
  proved require every way in ways { map.roads.has(way.road) }
  claim every node: Size {
    result.has(node) == (way_at(map, node) is some(way) and ways.has(way))
  }

  ways.map(way => node_of(map, way))
}

fn graph_of(map: RoadMap, exceptions: Exceptions) -> Graph {
  claim is_graph_of(map, exceptions, result)

  no_steps = List.filled(node_count(map), List<Step>())
  var graph = Graph { onward: no_steps, backward: no_steps }

  ways = all_ways(map)
  for done, way in ways {
    invariant graph.has_size(node_count(map)) and graph.is_mirrored()
    invariant has_turns_from(map, exceptions, graph, ways[..done])

    connections = junction.connections_from(map, exceptions, way)
    steps = connections.map(found => step_of(map, found))
    graph.add(node_of(map, way), steps)
    proof steps_are_turns(map, exceptions, way, connections, steps)
  }

  graph
}

// They go junction by junction, so that the roads that are looked up next are in the cache.
fn all_ways(map: RoadMap) -> List<Way> {
  claim every way: Way { result.has(way) == map.roads.has(way.road) }

  junctions = map.junctions()
  prove every way: Way {
    if map.arrival(way) is some(end) {
      junctions.has(end.junction) and map.unsorted_ways_into(end.junction).has(way)
    }
  }

  junctions.flat_map(id => map.unsorted_ways_into(id))
}

fn step_of(map: RoadMap, connection: Connection) -> Step {
  proved require map.roads.has(connection.to.way.road)

  Step { to: node_of(map, connection.to.way), clearance_cm: reach.clearance_cm(connection) }
}

fn Graph.add(edit self, from: Size, steps: [Step]) {
  proved require @has_size(@onward.size), @is_mirrored(), from < @onward.size
  proved require every step in steps { step.to < @onward.size }
  claim @has_size((old self).onward.size) and @is_mirrored()
  claim every a: Size {
    every b: Size {
      every width_cm: u32 {
        widest.has_step(@onward, a, b, width_cm)
          == (widest.has_step(old @onward, a, b, width_cm)
            or (a == from and leads_to(steps, b, width_cm)))
      }
    }
  }

  for step in steps {
    add_step(edit @onward, from, step)
    add_step(edit @backward, step.to, Step { ..step, to: from })
  }
}

fn add_step(edit steps: List<List<Step>>, from: Size, step: Step) {
  proved require widest.is_graph(steps), from < steps.size, step.to < steps.size
  claim widest.is_graph(steps) and steps.size == (old steps).size
  claim every a: Size {
    every b: Size {
      every width_cm: u32 {
        widest.has_step(steps, a, b, width_cm)
          == (widest.has_step(old steps, a, b, width_cm)
            or (a == from and b == step.to and width_cm <= step.clearance_cm))
      }
    }
  }

  steps[from].push(step)
}
