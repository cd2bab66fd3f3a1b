import ../core/road { JunctionId, Road, RoadId }
import ./maps {
  all_connections, backward, backward_lane, banned, between, connected, crossroads, disconnected,
  end_at, forward, forward_lane, network_of, spoke, there_and_back, turns_from, up_to, with_depots,
}

test "a designer can add a U-turn, and take it back" {
  var network = crossroads()
  network.add_exception(connected(forward_lane(3), backward_lane(3)))
  expect turns_from(network, 3) == "0 left 4.0, 0 straight 1.0, 0 right 2.0, 0 u_turn 3.0 by hand"
  network.remove_exception(connected(forward_lane(3), backward_lane(3)))
  expect turns_from(network, 3) == turns_from(crossroads(), 3)
  expect network.remove_exception(
    connected(forward_lane(3), backward_lane(3))
  ) fails :unknown_exception
}

test "of connecting and disconnecting two lanes, the later one holds" {
  var network = network_of([spoke(1, 0), spoke(2, 180)])
  network.add_exception(connected(forward_lane(1), backward_lane(2)))
  expect turns_from(network, 1) == "0 straight 2.0 by hand"
  network.add_exception(disconnected(forward_lane(1), backward_lane(2)))
  expect turns_from(network, 1) == "" and network.lanes_to_nowhere().has(forward_lane(1))
  network.add_exception(connected(forward_lane(1), backward_lane(2)))
  expect network.all_exceptions() == [connected(forward_lane(1), backward_lane(2))]
}

test "adding or restoring an exception returns the one that it replaced, for undo" {
  var network = with_depots([between(1, (10, 0), (20, 180)), between(2, (20, 160), (30, 270))])
  network.set_corner(JunctionId(20), 10_000)
  by_hand = connected(forward_lane(1), forward_lane(2))
  closed = disconnected(forward_lane(1), forward_lane(2))
  expect network.add_exception(by_hand) == []
  expect network.add_exception(by_hand) == []
  expect there_and_back(network).0 == up_to(1_650)
  expect network.add_exception(closed) == [by_hand]
  expect there_and_back(network).0 == :no_truck
  expect network.restore_exception(by_hand) == [closed]
  expect there_and_back(network).0 == up_to(1_650)
  expect network.add_exception(banned(forward(1), forward(2))) == []
}

test "a ban frees its lane for other exits, and outlasts a change of width" {
  var network = crossroads(2)
  network.add_exception(banned(forward(3), backward(4)))
  _ = network.put_roads([spoke(3, 180, 3), spoke(4, 270, 1, 3)])
  expect turns_from(network, 3) == "0 straight 1.0, 1 straight 1.1, 2 right 2.1"
  network.add_exception(connected(forward_lane(3, 1), backward_lane(4, 2)))
  expect turns_from(network, 3).ends_with("1 left 4.2 by hand")
}

test "a ban doesn't move the connections of another approach that merges with it" {
  var network = network_of([
    Road { ..between(1, (10, 0), (20, 180)), backward_lanes: 0 },
    Road { ..between(2, (20, 0), (30, 180), 2), backward_lanes: 0 },
    Road { ..between(3, (40, 345), (20, 165)), backward_lanes: 0 },
  ])
  expect all_connections(network).map(found => (found.from, found.to))
    == [(forward_lane(3), forward_lane(2, 1)), (forward_lane(1), forward_lane(2, 0))]

  network.add_exception(banned(forward(1), forward(2)))
  expect all_connections(network).map(found => (found.from, found.to))
    == [(forward_lane(3), forward_lane(2, 1))]
  expect network.lanes_to_nowhere() == [forward_lane(1), forward_lane(2, 0), forward_lane(2, 1)]
}

test "a lane can't be connected against its direction, or if it isn't there" {
  var network = crossroads()
  expect network.add_exception(connected(forward_lane(3), forward_lane(1))) fails :lanes_apart
  expect network.add_exception(connected(forward_lane(3), backward_lane(1, 1))) fails :unknown_lane(
    _
  )
  expect network.restore_exception(
    connected(forward_lane(9), backward_lane(1))
  ) fails :unknown_lane(_)
  expect network.all_exceptions() == []
}

test "a connection survives turning, raising and narrowing, until it loses a lane" {
  var network = crossroads(3)
  by_hand = connected(forward_lane(3, 1), backward_lane(4, 1))
  network.add_exception(by_hand)
  expect network.put_roads([spoke(4, 120, 0, 2, height_cm: 900)]) == []
  expect network.remove_road(RoadId(1)) == []
  expect turns_from(network, 3).ends_with("1 right 4.1 by hand")

  expect network.put_roads([spoke(4, 270, 3, 1)]) == [by_hand]
  _ = network.put_roads([spoke(4, 270, 3, 3)])
  expect network.all_exceptions() == []
}

test "a connection is suspended while its roads are apart, and can be saved like that" {
  var network = crossroads()
  by_hand = connected(forward_lane(3), backward_lane(4))
  network.add_exception(by_hand)
  moved = Road { ..spoke(4, 270), end: end_at(9, 270) }
  expect network.put_roads([moved]) == []
  expect network.suspended_exceptions() == [by_hand]
  expect turns_from(network, 3) == "0 straight 1.0, 0 right 2.0"

  var loaded = network_of([spoke(3, 180), moved])
  for saved in network.all_exceptions() { loaded.restore_exception(saved) }
  _ = loaded.put_roads([spoke(4, 270)])
  expect turns_from(loaded, 3) == "0 left 4.0 by hand"
  expect loaded.suspended_exceptions() == []
}

test "an edit returns what it dropped in order and once, wherever the other road is" {
  var network = crossroads(2)
  for id in [4, 3, 2] {
    network.add_exception(connected(forward_lane(u64(id), 1), backward_lane(4, 1)))
    network.add_exception(connected(forward_lane(4, 1), backward_lane(u64(id), 1)))
  }

  _ = network.put_roads([Road { ..spoke(2, 90, 2, 2), end: end_at(9, 90) }])
  all = network.all_exceptions()
  expect all.size == 5 and network.suspended_exceptions().size == 2
  expect network.put_roads([spoke(4, 270), spoke(3, 180)]) == all
  expect network.all_exceptions() == []
}
