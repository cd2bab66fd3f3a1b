import ../core/road { JunctionId, Road, RoadId }
import ./maps {
  backward, backward_lane, banned, between, connected, cut, depot_at, disconnected, forward,
  forward_lane, line, network_of, there_and_back, with_depots,
}

test "a road can be reversed and then joined, and keeps the ban at its far end" {
  var network = with_depots([
    between(1, (10, 0), (20, 180)),
    between(2, (30, 180), (20, 0)),
    between(3, (30, 90), (40, 270)),
  ])
  network.put_depot(depot_at(40))
  network.add_exception(banned(backward(2), forward(3)))
  expect there_and_back(network, 40).0 == :no_truck

  network.reverse_road(RoadId(2))
  expect network.road(RoadId(2)) == between(2, (20, 0), (30, 180))
  expect network.all_exceptions() == [banned(forward(2), forward(3))]
  expect network.suspended_exceptions() == [] and there_and_back(network, 40).0 == :no_truck

  expect network.join_roads(RoadId(1), RoadId(2)) == []
  expect network.all_exceptions() == [banned(forward(1), forward(3))]
  expect there_and_back(network, 40).0 == :no_truck
}

test "a U-turn stays at its junction, and a second reversal puts everything back" {
  var network = network_of([Road { ..between(1, (10, 0), (20, 180), 2), forward_lanes: 3 }])
  network.add_exception(connected(forward_lane(1, 2), backward_lane(1, 1)))
  before = copy network

  network.reverse_road(RoadId(1))
  expect network.road(RoadId(1)) == Road { ..between(1, (20, 180), (10, 0), 2), backward_lanes: 3 }
  expect network.all_exceptions() == [connected(backward_lane(1, 2), forward_lane(1, 1))]
  expect network.connections_at(JunctionId(20)).map(found => (found.from, found.to))
    == [(backward_lane(1, 2), forward_lane(1, 1))]

  network.reverse_road(RoadId(1))
  expect network == before
  expect network.reverse_road(RoadId(9)) fails :unknown_road(RoadId(9))
  expect network == before
}

test "exceptions at a road's two ends can trade names" {
  var network = network_of([between(1, (10, 0), (each(10, 20), 180))])
  network.add_exception(connected(forward_lane(1), backward_lane(1)))
  network.add_exception(disconnected(backward_lane(1), forward_lane(1)))
  network.reverse_road(RoadId(1))
  expect network.all_exceptions() == [
    disconnected(forward_lane(1), backward_lane(1)),
    connected(backward_lane(1), forward_lane(1)),
  ]
}

test "a suspended exception stays suspended, though its old name would be in force" {
  var network = network_of([between(1, (10, 0), (20, 180)), between(2, (30, 180), (20, 0))])
  network.restore_exception(connected(forward_lane(1), forward_lane(2)))
  network.reverse_road(RoadId(2))
  expect network.suspended_exceptions() == [connected(forward_lane(1), backward_lane(2))]
}

test "each kind of exception follows its lanes through a split, two reversals and a join" {
  var network = network_of([between(1, (10, 0), (20, 180), 2)])
  network.add_exception(banned(forward(1), backward(1)))
  network.add_exception(connected(forward_lane(1, 1), backward_lane(1, 0)))
  network.add_exception(disconnected(backward_lane(1, 0), forward_lane(1, 1)))
  network.split_road(cut(1, new_road: 2, junction: 15))
  expect network.all_exceptions() == [
    disconnected(backward_lane(1, 0), forward_lane(1, 1)),
    banned(forward(2), backward(2)),
    connected(forward_lane(2, 1), backward_lane(2, 0)),
  ]

  network.reverse_road(RoadId(1))
  network.reverse_road(RoadId(2))
  expect network.join_roads(RoadId(2), RoadId(1)) == []
  expect network.suspended_exceptions() == []
  expect network.road(RoadId(2)) == between(2, (20, 180), (10, 0), 2)
  expect network.all_exceptions() == [
    disconnected(forward_lane(2, 0), backward_lane(2, 1)),
    banned(backward(2), forward(2)),
    connected(backward_lane(2, 1), forward_lane(2, 0)),
  ]
}

test "sending a road again with its ends swapped suspends a ban, and moves a U-turn" {
  var network = line()
  network.add_exception(connected(forward_lane(1), backward_lane(1)))
  network.add_exception(banned(forward(1), forward(2)))
  expect network.put_roads([between(1, (20, 180), (10, 0))]) == []
  expect network.suspended_exceptions() == [banned(forward(1), forward(2))]
  expect network.connections_at(JunctionId(10)).map(found => (found.from, found.to))
    == [(forward_lane(1), backward_lane(1))]
}
