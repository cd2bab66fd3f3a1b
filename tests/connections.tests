import ../core/road { Road, RoadId }
import ./maps {
  backward_lane, crossroads, end_at, forward, forward_lane, hub, network_of, spoke, turns_from,
}

test "a crossroads has a left, a straight and a right from each side" {
  network = crossroads(2)
  expect turns_from(network, 3) == "0 left 4.0, 0 straight 1.0, 1 straight 1.1, 1 right 2.1"
  expect turns_from(network, 1) == "0 left 2.0, 0 straight 3.0, 1 straight 3.1, 1 right 4.1"
  expect network.connections_at(hub).size == 16
}

test "a one-way street is only entered from its start" {
  network = network_of([spoke(1, 180), spoke(2, 90, 1, 0), spoke(3, 270, 0, 1)])
  expect turns_from(network, 1) == "0 left 3.0"
  expect turns_from(network, 3) == ""
}

test "a bridge isn't connected to the road under it" {
  var network = crossroads()
  _ = network.put_roads([spoke(2, 90, height_cm: 201), spoke(4, 270, height_cm: 200)])
  expect turns_from(network, 3) == "0 left 4.0, 0 straight 1.0"
  expect turns_from(network, 2) == "0 straight 4.0"
}

test "a ramp joins a motorway on its own side" {
  from_right = network_of([spoke(1, 0, 0, 3), spoke(2, 178, 2, 0), spoke(3, 165, 1, 0)])
  expect turns_from(from_right, 2) == "0 straight 1.0, 1 straight 1.1"
  expect turns_from(from_right, 3) == "0 straight 1.2"

  from_left = network_of([spoke(1, 0, 0, 3), spoke(2, 180, 2, 0), spoke(3, 195, 1, 0)])
  expect turns_from(from_left, 2) == "0 straight 1.1, 1 straight 1.2"
  expect turns_from(from_left, 3) == "0 straight 1.0"
}

test "a hundredth of a degree decides which exit is on the left" {
  left = spoke(3, 15, 0, 2)
  var right = spoke(2, 15, 0, 1)
  right.end.bearing += 1
  network = network_of([spoke(1, 180, 3, 0), right, left])
  expect turns_from(network, 1) == "0 straight 3.0, 1 straight 3.1, 2 straight 2.0"
}

test "a loop leads back into itself" {
  ring = Road { ..spoke(1, 0, 1, 0), start: end_at(0, 180) }
  expect network_of([ring]).connections_at(hub).map(found => found.to) == [forward_lane(1)]
}

test "lanes lead nowhere at a dead end, and where every road points inward" {
  network = network_of([spoke(1, 0, 2, 0), spoke(2, 90, 1, 1)])
  expect network.lanes_to_nowhere() == [forward_lane(2), backward_lane(2)]
}

test "connections follow an edit" {
  var network = crossroads()
  _ = network.remove_road(RoadId(4))
  _ = network.put_roads([spoke(2, 300)])
  expect turns_from(network, 3) == "0 left 2.0, 0 straight 1.0"
  expect network.connections_from(forward(4)) == []
  expect network.junctions().size == 4
}
