import ../core/reach { Truck }
import ../core/road { DepotId, Road, RoadId }
import ../lanes { Network }
import ./maps {
  backward, backward_lane, banned, connected, crossroads, depot_at, end_at, forward, forward_lane,
  hub, missed, spoke,
}

fn crossroads_with_depots() -> Network {
  var network = crossroads()
  for id in [4, 3, 2, 1] { network.put_depot(depot_at(u64(id))) }
  network
}

expect Truck.of_length(2_525).turn_radius_cm == 1_263

test "a longer truck loses the right turn, and then the left" {
  network = crossroads_with_depots()
  expect missed(network, 3, 975) == []
  expect missed(network, 3, 976) == [2]
  expect missed(network, 3, 1_326) == [2, 4]
  expect missed(network, 3, u32.max_value()) == [2, 4]
}

test "a wider corner lets a longer truck through" {
  var network = crossroads_with_depots()
  network.set_corner(hub, 1_200)
  expect missed(network, 3, 1_375) == []
  expect missed(network, 3, 1_376) == [2]
}

test "a one-way road can be driven one way" {
  var network = crossroads_with_depots()
  _ = network.put_roads([spoke(2, 90, 1, 0)])
  expect missed(network, 3) == [2]
  expect missed(network, 2) == []
  _ = network.put_roads([spoke(2, 90, 0, 1)])
  expect missed(network, 2) == [1, 3, 4]
}

test "a truck goes round a ban if there's a U-turn that it can make" {
  var network = crossroads_with_depots()
  network.add_exception(banned(forward(3), backward(4)))
  expect missed(network, 3) == [4]
  network.add_exception(connected(backward_lane(1), forward_lane(1)))
  expect missed(network, 3, 175) == []
  expect missed(network, 3, 176) == [4]
}

test "a truck goes round a loop to avoid a tight turn" {
  var network = crossroads_with_depots()
  expect missed(network, 3, 1_000) == [2]

  // It goes north, round the loop and back, and then turns left instead of right.
  ring = Road { ..spoke(5, 0), start: end_at(1, 0), end: end_at(1, 10) }
  _ = network.put_roads([ring])
  expect missed(network, 3, 1_000) == []
}

test "a bridge over a depot doesn't lead to it" {
  var network = crossroads_with_depots()
  _ = network.put_roads([spoke(1, 0, height_cm: 600), spoke(3, 180, height_cm: 600)])
  network.put_depot(depot_at(0))
  expect missed(network, 3) == [0, 2, 4]
  expect missed(network, 0) == [1, 3]
}

test "a depot with no road only reaches itself" {
  var network = crossroads_with_depots()
  _ = network.remove_road(RoadId(1))
  expect missed(network, 1) == [2, 3, 4]
  expect missed(network, 2) == [1]
  network.remove_depot(DepotId(1))
  expect missed(network, 2) == []
  expect missed(network, 1) fails :unknown_depot(_)
  expect network.remove_depot(DepotId(1)) fails :unknown_depot(_)
}

test "a lane that ends at a depot leads somewhere, unless it's on another level" {
  var network = crossroads_with_depots()
  expect network.lanes_to_nowhere() == []
  network.put_depot(depot_at(2, height_cm: 600))
  expect network.lanes_to_nowhere() == [backward_lane(2)]
}
