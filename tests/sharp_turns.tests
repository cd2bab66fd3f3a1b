// Turns of more than 150 degrees, which only a designer can connect.

import ../core/reach { Truck }
import ../core/road { DepotId }
import ../lanes { Network }
import ./maps {
  backward, backward_lane, banned, connected, depot_at, disconnected, forward, forward_lane, hub,
  network_of, radii_from, spoke, turns_from,
}

// Road 1 is the ordinary road. One carriageway leaves as road 2, and the other arrives as road 3.
fn end_of_dual_carriageway(lanes: u8 = 2, degrees_apart: Int = 10) -> Network {
  half = degrees_apart / 2
  network_of([spoke(1, 180), spoke(2, half, 0, lanes), spoke(3, 360 - half, lanes, 0)])
}

test "both lanes merge where a dual carriageway ends" {
  network = end_of_dual_carriageway(degrees_apart: each(2, 4, 10, 20))
  expect turns_from(network, 3) == "0 straight 1.0, 1 straight 1.0"
  expect turns_from(network, 1) == "0 straight 2.0"
}

expect radii_from(end_of_dual_carriageway(), forward_lane(3, 0)) == [3_380]
  and radii_from(end_of_dual_carriageway(), forward_lane(3, 1)) == [26_164]

test "three lanes merge where a dual carriageway ends" {
  network = end_of_dual_carriageway(lanes: 3)
  expect turns_from(network, 3) == "0 straight 1.0, 1 straight 1.0, 2 straight 1.0"
}

test "no lane is sent back up the other branch of a narrow fork" {
  network = network_of([spoke(1, 180), spoke(2, 0, 2, 1), spoke(3, 340)])
  expect turns_from(network, 2) == "0 straight 1.0, 1 straight 1.0"
  expect turns_from(network, 3) == "0 straight 1.0"
  expect turns_from(network, 1) == "0 straight 3.0, 0 straight 2.0"
}

test "a bend of 150 degrees is connected, and a sharper one is a dead end whatever its corner" {
  var bend = spoke(2, 150)
  var network = network_of([spoke(1, 180), bend])
  expect turns_from(network, 1) == "0 right 2.0" and radii_from(network, forward_lane(1)) == [133]
  expect turns_from(network, 2) == "0 left 1.0" and radii_from(network, forward_lane(2)) == [483]

  bend.end.bearing = 15_001
  _ = network.put_roads([bend])
  network.set_corner(hub, each(0, 800, 65_535))
  expect network.connections_at(hub) == []
  expect network.lanes_to_nowhere()
    == [forward_lane(2), forward_lane(1), backward_lane(1), backward_lane(2)]
}

test "a sharp turn can be banned, and connected by hand" {
  var network = end_of_dual_carriageway()
  network.add_exception(banned(forward(3), backward(2)))
  expect network.all_exceptions() == [banned(forward(3), backward(2))]
  expect network.connections_at(hub) == end_of_dual_carriageway().connections_at(hub)

  network.add_exception(connected(forward_lane(3), backward_lane(2)))
  expect turns_from(network, 3) == "0 straight 1.0, 1 straight 1.0, 0 left 2.0 by hand"
  expect radii_from(network, forward_lane(3, 0)) == [3_380, 0]
  expect radii_from(network, forward_lane(3, 1)) == [26_164]
}

test "a ban or a disconnection on a sharp turn is kept, and can be saved and loaded" {
  item = each(banned(forward(3), backward(2)), disconnected(forward_lane(3), backward_lane(2)))
  var network = end_of_dual_carriageway(), loaded = end_of_dual_carriageway()
  network.add_exception(item)
  for saved in network.all_exceptions() { loaded.restore_exception(saved) }
  expect loaded.all_exceptions() == [item] and loaded.suspended_exceptions() == []
  expect loaded.connections_at(hub) == end_of_dual_carriageway().connections_at(hub)
}

test "a truck takes a wide hairpin only once it's connected by hand" {
  var network = network_of([spoke(1, 180), spoke(2, 160)])
  network.set_corner(hub, 10_000)
  network.put_depot(depot_at(1))
  network.put_depot(depot_at(2))
  truck = Truck.of_length(1_650)
  expect network.unreachable_depots(DepotId(1), truck) == [DepotId(2)]

  network.add_exception(connected(forward_lane(1), backward_lane(2)))
  expect radii_from(network, forward_lane(1)) == [1_650]
  expect network.unreachable_depots(DepotId(1), truck) == []
}
