// Joins road 1 to road 2, which meet at junction 20.

import ../core/exceptions { Exception }
import ../core/road { JunctionId, Road, RoadId }
import ../lanes { Network }
import ./maps {
  backward, backward_lane, banned, between, connected, cut, depot_at, disconnected, end_at, forward,
  forward_lane, line, network_of, refusal_of, route, there_and_back, turns_from, up_to, with_depots,
}

fn join(edit network: Network) -> List<Exception> { network.join_roads(RoadId(1), RoadId(2)) }

fn refusal(network: Network, first: u64 = 1, second: u64 = 2) -> Text {
  refusal_of(network, edited => { _ = edited.join_roads(RoadId(first), RoadId(second)) })
}

test "two roads in line become one, which can be split again" {
  var network = line()
  expect join(edit network) == []
  expect network.road(RoadId(1)) == between(1, (10, 0), (30, 180))
  expect network.road(RoadId(2)) is none
  expect network.junctions() == [JunctionId(10), JunctionId(30)]
  expect there_and_back(network) == (:any_truck, :any_truck)
  network.split_road(cut(1, new_road: 2, junction: 20))
  expect network == line()
}

test "exceptions at the far junction pass to the joined road" {
  var network = line()
  _ = network.put_roads([between(3, (30, 90), (40, 270))])
  network.put_depot(depot_at(40))
  network.add_exception(banned(forward(2), forward(3)))
  network.add_exception(disconnected(backward_lane(3), backward_lane(2)))
  expect there_and_back(network, 40) == (:no_truck, :no_truck)
  expect join(edit network) == []
  expect network.all_exceptions()
    == [banned(forward(1), forward(3)), disconnected(backward_lane(3), backward_lane(1))]
  expect there_and_back(network, 40) == (:no_truck, :no_truck)
  expect route(network, 0, to: 40) == "1f closed 3f"
}

test "a ban between the two roads goes with their junction" {
  var network = line()
  network.add_exception(banned(forward(1), forward(2)))
  expect network.lanes_to_nowhere() == [forward_lane(1)] and there_and_back(network).0 == :no_truck
  expect join(edit network) == [banned(forward(1), forward(2))]
  expect network.all_exceptions() == []
  expect network.lanes_to_nowhere() == [] and there_and_back(network).0 == :any_truck
}

test "a join is refused rather than drop a hand-set U-turn that trucks rely on" {
  var network = with_depots([
    between(4, (10, 0), (15, 180)),
    between(1, (15, 0), (20, 180), 3),
    between(2, (20, 0), (30, 180), 3),
    between(3, (15, 270), (40, 90)),
  ])
  network.put_depot(depot_at(40))
  u_turn = connected(forward_lane(1, 2), backward_lane(1, 2))
  network.add_exception(banned(forward(4), forward(3)))
  network.add_exception(u_turn)
  expect refusal(network)
    == "the join would drop the hand-set connection from road 1 forward lane 2 to road 1 backward lane 2"
  expect there_and_back(network, 40).0 == up_to(875)

  network.remove_exception(u_turn)
  expect join(edit network) == []
}

test "a U-turn on the second road is dropped, and can only be restored after a split" {
  var network = with_depots([
    between(1, (10, 0), (20, 180), 3),
    between(2, (20, 0), (25, 180), 3),
    between(3, (25, 90), (40, 270)),
    between(4, (25, 0), (30, 180)),
  ])
  network.put_depot(depot_at(40))
  u_turn = connected(backward_lane(2, 2), forward_lane(2, 2))
  network.add_exception(banned(backward(4), forward(3)))
  network.add_exception(u_turn)
  expect there_and_back(network, 40, from: 30).0 == up_to(875)

  expect join(edit network) == [u_turn]
  expect there_and_back(network, 40, from: 30).0 == :no_truck
  expect refusal_of(network, edited => { _ = edited.restore_exception(u_turn) })
    == "road 2 has no backward lane 2"

  network.split_road(cut(1, new_road: 2, junction: 20))
  network.restore_exception(u_turn)
  expect there_and_back(network, 40, from: 30).0 == up_to(875)
}

test "a suspended connection refuses a join too, and the first in the list is named" {
  var network = line()
  _ = network.put_roads([between(3, (20, 90), (40, 270))])
  network.add_exception(connected(backward_lane(3), backward_lane(1)))
  network.add_exception(connected(forward_lane(1), forward_lane(3)))
  _ = network.put_roads([between(3, (21, 90), (40, 270))])
  expect refusal(network)
    == "the join would drop the hand-set connection from road 1 forward lane 0 to road 3 forward lane 0"
  expect network.suspended_exceptions()
    == [connected(forward_lane(1), forward_lane(3)), connected(backward_lane(3), backward_lane(1))]
}

test "a join's other reasons for refusing come before a hand-set connection" {
  var network = line()
  network.add_exception(connected(forward_lane(1), backward_lane(1)))
  network.put_depot(depot_at(20))
  expect refusal(network) == "junction 20 has a depot"
  _ = network.put_roads([between(2, (20, 31), (30, 180))])
  expect refusal(network) == "the turn from road 1 to road 2 is more than 30 degrees"
}

test "the junction's other exceptions are returned, and don't move to the joined road's ends" {
  var network = line()
  items: List<Exception> = [
    banned(forward(1), backward(1)),
    connected(forward_lane(1), forward_lane(2)),
    connected(backward_lane(2), forward_lane(2)),
  ]
  for item in items { network.add_exception(item) }
  expect join(edit network) == items
  expect network.all_exceptions() == []
}

test "U-turns at the outer junctions stay, even if one takes the name of one that's dropped" {
  var network = line()
  network.add_exception(connected(backward_lane(1), forward_lane(1)))
  network.add_exception(connected(forward_lane(2), backward_lane(2)))
  network.add_exception(connected(forward_lane(1), backward_lane(1)))
  expect refusal(network).ends_with("from road 1 forward lane 0 to road 1 backward lane 0")

  middle = disconnected(forward_lane(1), backward_lane(1))
  network.add_exception(middle)
  expect join(edit network) == [middle]
  expect network.all_exceptions()
    == [connected(forward_lane(1), backward_lane(1)), connected(backward_lane(1), forward_lane(1))]
}

test "a suspended exception is dropped just if one of its ends is at the junction" {
  var network = line()
  _ = network.put_roads([between(3, (40, 0), (50, 180))])
  far = forward_lane(3)
  for lane in [forward_lane(1), backward_lane(1), forward_lane(2), backward_lane(2)] {
    network.restore_exception(connected(lane, far))
    network.restore_exception(connected(far, lane))
  }

  // These two would refuse the join while they're connections.
  expect refusal(network).ends_with("from road 1 forward lane 0 to road 3 forward lane 0")
  network.restore_exception(disconnected(forward_lane(1), far))
  expect refusal(network).ends_with("from road 3 forward lane 0 to road 1 backward lane 0")
  network.restore_exception(disconnected(far, backward_lane(1)))

  expect join(edit network) == [
    disconnected(forward_lane(1), far),
    connected(backward_lane(2), far),
    disconnected(far, backward_lane(1)),
    connected(far, forward_lane(2)),
  ]
  expect network.suspended_exceptions() == [
    connected(forward_lane(1), far),
    connected(backward_lane(1), far),
    connected(far, forward_lane(1)),
    connected(far, backward_lane(1)),
  ]
}

test "a slight bend is no longer a turn" {
  var network = line(3_000, 200)
  expect there_and_back(network) == (up_to(4_117), up_to(4_467))
  expect join(edit network) == []
  expect there_and_back(network) == (:any_truck, :any_truck)
}

test "a split doesn't bring back a joined bend, but sending both roads again does" {
  bend = [between(1, (10, 0), (20, 180)), between(2, (20, 30), (30, 180))]
  var network = with_depots(bend)
  network.set_corner(JunctionId(20), 0)
  expect there_and_back(network).0 == up_to(1_131)
  expect join(edit network) == []
  network.split_road(cut(1, new_road: 2, junction: 20))
  expect there_and_back(network).0 == :any_truck
  _ = network.put_roads(bend)
  expect there_and_back(network).0 == up_to(1_131)
}

test "a join is refused beyond 30 degrees or 2 m, either way" {
  expect refusal(line(each(3_000, 33_000), each(200, -200))) == "accepted"
  expect refusal(line(each(3_001, 32_999)))
    == "the turn from road 1 to road 2 is more than 30 degrees"
  expect refusal(line(3_000, each(201, -201)))
    == "the ends of roads 1 and 2 are more than 2 m apart in height"
}

test "a join needs two roads, and the second has to start where the first ends" {
  var network = line()
  expect refusal(network, 2, 1) == "road 1 doesn't start where road 2 ends"
  expect refusal(network, 1, 1) == "road 1 can't be joined to itself"
  expect refusal(network, 1, 9) == "there's no road 9"
  expect refusal(network, 9, 2) == "there's no road 9"
  _ = network.put_roads([between(2, (30, 180), (20, 0))])
  expect refusal(network) == "road 2 doesn't start where road 1 ends"
}

test "a join is refused if the junction has a depot, at any height" {
  var network = line()
  network.put_depot(depot_at(20, each(0, 900)))
  expect refusal(network) == "junction 20 has a depot"
}

test "a join is refused if the junction has another road end, even one of the two roads' own" {
  var network = line()
  bridge = Road { ..between(3, (20, 90), (40, 270)), start: end_at(20, 90, 900) }
  other = each(bridge, between(1, (20, 90), (20, 180)), between(2, (20, 0), (20, 90)))
  _ = network.put_roads([other])
  expect refusal(network) == "junction 20 has another road end"
}

test "a join is refused if the roads' lanes differ" {
  var network = line()
  second = between(2, (20, 0), (30, 180))
  changed = each(Road { ..second, forward_lanes: 2 }, Road { ..second, backward_lanes: 0 })
  _ = network.put_roads([changed])
  expect refusal(network) == "roads 1 and 2 have different numbers of forward or backward lanes"
}

test "a ring of two roads becomes a loop" {
  var network = network_of([between(1, (10, 0), (20, 180)), between(2, (20, 0), (10, 180))])
  network.add_exception(connected(forward_lane(2), forward_lane(1)))
  expect join(edit network) == []
  expect network.road(RoadId(1)) == between(1, (10, 0), (10, 180))
  expect network.junctions() == [JunctionId(10)]
  expect turns_from(network, 1) == "0 straight 1.0 by hand"
  expect refusal(network, 1, 1) == "road 1 can't be joined to itself"
}
