// Lanes that have a connection, but none that a truck can take.

import ../core/reach { Truck }
import ../core/road { Lane }
import ../lanes { Network }
import ./maps {
  backward, backward_lane, banned, connected, cut, depot_at, disconnected, forward, forward_lane,
  hub, missed, network_of, radii_from, spoke,
}

fn tight(network: Network, turn_radius_cm: u32) -> List<Lane> {
  network.tight_lanes(Truck { turn_radius_cm })
}

// Road 1 narrows into road 2, so its right lane only turns into road 3.
fn side_road(degrees: Int, lanes: u8) -> Network {
  network_of([spoke(1, 180, 2, 2), spoke(2, 0), spoke(3, degrees, lanes, lanes)])
}

test "a sharp side road makes lanes tight, until a wider turn is connected by hand" {
  var network = side_road(145, lanes: 2)
  expect radii_from(network, forward_lane(1, 1)) == [0]
    and radii_from(network, forward_lane(3)) == [648]
  expect tight(network, 0) == []
  expect tight(network, 1) == [forward_lane(1, 1)]
  expect tight(network, 825) == [forward_lane(3), forward_lane(1, 1)]

  network.add_exception(connected(forward_lane(1, 1), backward_lane(2)))
  expect tight(network, 825) == [forward_lane(3)]
}

test "a lane isn't tight if the truck just fits, or if it ends at a depot" {
  var network = side_road(120, lanes: 1)
  expect tight(network, 372) == []
  expect tight(network, 373) == [forward_lane(1, 1)]

  network.put_depot(depot_at(0, 200))
  expect tight(network, 373) == []
  network.put_depot(depot_at(0, 201))
  expect tight(network, 373) == [forward_lane(1, 1)]
}

test "a split passes a tight lane to the new half" {
  var network = side_road(120, lanes: 1)
  network.split_road(cut(1, new_road: 4, junction: 9))
  expect tight(network, 373) == [forward_lane(4, 1)]
}

test "a lane that only turns back is tight, until that turn is banned" {
  var network = network_of([spoke(1, 180), spoke(2, 15, 0, 2), spoke(3, 345, 2, 0)])
  expect tight(network, 825) == [forward_lane(3)] and radii_from(network, forward_lane(3)) == [133]

  network.add_exception(banned(forward(3), backward(2)))
  expect tight(network, 825) == [] and network.doubtful_exceptions() == []
}

test "a lane with no connection leads nowhere, and isn't tight" {
  var network = network_of([spoke(1, 180), spoke(2, 90)])
  expect tight(network, 1_263) == [forward_lane(1)]

  network.add_exception(disconnected(forward_lane(1), backward_lane(2)))
  expect network.lanes_to_nowhere().has(forward_lane(1)) and tight(network, 1_263) == []
}

test "a lane is tight even if the truck could change lanes first" {
  var network = side_road(120, lanes: 1)
  network.put_depot(depot_at(1))
  network.put_depot(depot_at(2))
  expect missed(network, 1, 373) == [] and tight(network, 373) == [forward_lane(1, 1)]
}

test "a U-turn that's set by hand can make a dead end's lane tight" {
  var network = network_of([spoke(1, 180)])
  network.add_exception(connected(forward_lane(1), backward_lane(1)))
  expect tight(network, 825) == [forward_lane(1)]
    and network.lanes_to_nowhere() == [backward_lane(1)]
}

test "a larger corner can mend a tight lane" {
  var network = network_of([spoke(1, 180), spoke(2, 90)])
  network.set_corner(hub, 1_100)
  expect tight(network, 1_263) == []
}

test "a straight lane isn't tight for any truck" {
  expect tight(network_of([spoke(1, 180), spoke(2, 0)]), u32.max_value()) == []
}
