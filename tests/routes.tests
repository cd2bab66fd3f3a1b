// The best route from depot 10 to depot 30, and the largest trucks that get there and back.

import ../core/limits { DepotLimits }
import ../core/passages { RouteTurn }
import ../core/reach { Depot, Truck }
import ../core/road { DepotId, JunctionId, Road, RoadId }
import ../lanes { Network }
import ./maps {
  backward_lane, banned, between, connected, cut, depot_at, disconnected, end_at, forward,
  forward_lane, route, there_and_back, up_to, with_depots,
}

fn bend() -> List<Road> {
  [between(1, (10, 0), (20, 180)), between(2, (20, 90), (30, 270))]
}

fn bend_with_detour() -> Network {
  with_depots(
    bend() + [
      between(3, (20, 0), (40, 180)),
      between(4, (40, 60), (50, 240)),
      between(5, (50, 120), (30, 300)),
    ]
  )
}

fn bend_with_loop() -> Network {
  with_depots(bend() + [between(3, (20, 0), (40, 180)), between(4, (40, 350), (40, 10))])
}

// How far the route turns to the right as it enters that loop.
fn angle_into_loop(network: Network, turn_radius_cm: u32) -> Int? {
  found = try network.best_route(DepotId(10), DepotId(30), Truck { turn_radius_cm })
  turn = try found.turns.first_where(other => other.to.road == RoadId(4))
  if turn.passage is :open(connection) { connection.angle } else { none }
}

fn only_turn(network: Network, turn_radius_cm: u32) -> RouteTurn {
  found = network.best_route(DepotId(10), DepotId(30), Truck { turn_radius_cm })
  [turn] = (found else panic("there's a route")).turns else panic("it has one turn")
  turn
}

// The lanes and the radius of the connection that the route's only turn comes with.
fn widest(network: Network, turn_radius_cm: u32) -> (u8, u8, Int?) {
  match only_turn(network, turn_radius_cm).passage {
    :open(found) | :tight(found) => (found.from.index, found.to.index, found.radius_cm)
    :closed => panic("the turn has a connection")
  }
}

test "a bend is open for a truck that just fits, before and after a split" {
  var network = with_depots(bend())
  expect route(network, 975) == "1f open 2f" and route(network, 976) == "1f tight 2f"
  expect widest(network, 975) == (0, 0, 975) and widest(network, 976) == (0, 0, 975)
  expect only_turn(network, 975) == RouteTurn {
    junction: JunctionId(20),
    from: forward(1),
    to: forward(2),
    passage: :open(network.connections_from(forward(1))[0]),
  }

  expect route(network, 976, from: 30, to: 10) == "2b open 1b"
  expect there_and_back(network) == (up_to(975), up_to(1_325))
  expect there_and_back(network, 10) == (:any_truck, :any_truck)

  network.split_road(cut(1, new_road: 6, junction: 60))
  expect route(network, 976) == "1f open 6f tight 2f"
  expect there_and_back(network) == (up_to(975), up_to(1_325))
}

test "a detour is taken while it has fewer tight turns" {
  network = bend_with_detour()
  expect route(network, 975) == "1f open 2f"
  expect route(network, each(976, 1_817)) == "1f open 3f open 4f open 5f"
  expect route(network, 1_818) == "1f tight 2f"
  expect there_and_back(network) == (up_to(1_817), up_to(2_167))
}

test "a ban is respected if it can be, and a connection set by hand goes through it" {
  var network = bend_with_detour()
  network.add_exception(banned(forward(1), forward(2)))
  expect route(network, 1_818) == "1f open 3f tight 4f tight 5f"

  network.add_exception(banned(forward(1), forward(3)))
  expect route(network, 825) == "1f closed 2f"
  expect there_and_back(network) == (:no_truck, up_to(2_167))

  network.add_exception(connected(forward_lane(1), forward_lane(2)))
  expect route(network, 825) == "1f open 2f"
  expect there_and_back(network) == (up_to(975), up_to(2_167))
}

test "a turn is only closed if it would be generated" {
  var network = with_depots(bend())
  network.add_exception(disconnected(forward_lane(1), forward_lane(2)))
  expect route(network, 825) == "1f closed 2f"
  expect there_and_back(network) == (:no_truck, up_to(1_325))

  _ = network.put_roads([Road { ..bend()[1], start: end_at(20, 90, 201) }])
  expect route(network, 825) == "no route"

  _ = network.put_roads([between(2, (20, 151), (30, 270))])
  expect route(network, 825) == "no route"

  network.add_exception(connected(forward_lane(1), forward_lane(2)))
  expect route(network, 825) == "1f tight 2f"
  expect there_and_back(network) == (up_to(122), :no_truck)
}

test "a route may have one road, have none, or not exist" {
  var network = with_depots([Road { ..between(1, (10, 0), (30, 180)), backward_lanes: 0 }])
  network.put_depot(Depot { ..depot_at(10, 200), id: DepotId(11) })
  network.put_depot(Depot { ..depot_at(10, 201), id: DepotId(12) })
  expect route(network, 825) == "1f"
  expect route(network, 825, to: 10) == "" and route(network, 825, to: 11) == ""
  expect route(network, 825, to: 12) == "no route"
  expect route(network, 825, from: 30, to: 10) == "no route"
  expect route(network, 825, from: 99) fails :unknown_depot(DepotId(99))
  expect route(network, 825, to: 99) fails :unknown_depot(DepotId(99))
  expect route(network, 825, from: 99, to: 98) fails :unknown_depot(DepotId(99))

  expect network.depot_limits(DepotId(99)) fails :unknown_depot(DepotId(99))
  expect network.depot_limits(DepotId(10)) == [
    DepotLimits { depot: DepotId(10), there: :any_truck, back: :any_truck },
    DepotLimits { depot: DepotId(11), there: :any_truck, back: :any_truck },
    DepotLimits { depot: DepotId(12), there: :no_truck, back: :no_truck },
    DepotLimits { depot: DepotId(30), there: :any_truck, back: :no_truck },
  ]
}

test "the least shortfall wins, and then the lowest id from the last road back" {
  network = with_depots(bend() + [between(3, (20, 270), (30, 90))])
  expect route(network, 825) == "1f open 2f" and route(network, 1_400) == "1f tight 3f"
  expect widest(network, 1_400) == (0, 0, 1_325)

  side_by_side = with_depots([
    between(4, (10, 0), (20, 180)),
    between(2, (20, 0), (30, 180)),
    between(1, (10, 90), (40, 270)),
    between(3, (40, 90), (30, 270)),
  ])

  expect route(side_by_side, 825) == "4f open 2f"
}

test "a turn comes with the first of its widest connections" {
  var network = with_depots([between(1, (10, 0), (20, 180), 2), between(2, (20, 270), (30, 90), 2)])
  expect widest(network, 825) == (1, 1, 2_025)
  expect there_and_back(network) == (up_to(2_025), up_to(1_325))

  _ = network.put_roads([between(2, (20, 0), (30, 180), 2)])
  expect widest(network, 825) == (0, 0, none)
  expect there_and_back(network) == (:any_truck, :any_truck)

  // A connection that's set by hand comes after the generated ones.
  network.add_exception(connected(forward_lane(1), forward_lane(2)))
  expect widest(network, 825) == (1, 1, none)
}

test "a turn with a radius of 0 is open for a truck of 0" {
  network = with_depots([
    between(1, (10, 0), (20, 180), 2),
    between(2, (20, 145), (30, 270), 2),
    between(3, (20, 0), (40, 180)),
  ])

  expect route(network, 0) == "1f open 2f" and route(network, 1) == "1f tight 2f"
  expect widest(network, 0) == (1, 1, 0)
  expect there_and_back(network) == (up_to(0), up_to(648))
}

test "a route may drive a road both ways, and goes forward round a loop if it can go either way" {
  var network = bend_with_loop()
  expect route(network, 1_000) == "1f open 3f open 4f open 3b open 2f"

  _ = network.remove_road(RoadId(4))
  network.add_exception(connected(forward_lane(3), backward_lane(3)))
  network.add_exception(banned(forward(1), forward(2)))
  expect route(network, 1_000) == "1f open 3f tight 3b open 2f"
}

test "a reversal can change which of two equally good routes is shown" {
  var network = bend_with_loop()
  expect route(network, 1_000) == "1f open 3f open 4f open 3b open 2f"
  expect angle_into_loop(network, 1_000) == -1_000 and there_and_back(network).0 == up_to(1_325)

  network.reverse_road(RoadId(4))
  expect route(network, 1_000) == "1f open 3f open 4f open 3b open 2f"
  expect angle_into_loop(network, 1_000) == 1_000 and there_and_back(network).0 == up_to(1_325)
}
