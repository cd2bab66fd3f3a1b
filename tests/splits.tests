import ../core/road { JunctionId, Road }
import ../core/split { Split }
import ./maps {
  backward_lane, connected, crossroads, cut, depot_at, end_at, forward_lane, missed, network_of,
  spoke, turns_from,
}

// A cut at an odd bearing, and far above the road's ends.
fn odd_cut(road: u64, new_road: u64 = 10, junction: u64 = 11, bearing: u16 = 1_234) -> Split {
  cut(road, new_road, junction, bearing, height_cm: 5_000)
}

test "each lane runs straight through a cut, and nothing turns round there" {
  var network = network_of([spoke(1, 0, 3, 2)])
  network.set_corner(JunctionId(11), 0)
  network.split_road(odd_cut(1))
  connections = network.connections_at(JunctionId(11))
  expect connections.size == 5
  expect connections.all(found => found.from.index == found.to.index and found.radius_cm is none)
  expect turns_from(network, 1) == "0 straight 10.0, 1 straight 10.1, 2 straight 10.2"
}

test "connections set by hand stay at both ends of a split road" {
  var network = crossroads()
  network.add_exception(connected(forward_lane(3), backward_lane(3)))
  network.add_exception(connected(backward_lane(3), forward_lane(3)))
  network.add_exception(connected(forward_lane(1), backward_lane(3)))
  network.split_road(odd_cut(3))
  expect network.all_exceptions() == [
    connected(forward_lane(1), backward_lane(10)),
    connected(backward_lane(3), forward_lane(3)),
    connected(forward_lane(10), backward_lane(10)),
  ]
  expect network.suspended_exceptions() == []
}

test "a loop can be split" {
  var network = network_of([Road { ..spoke(1, 0), start: end_at(0, 180) }])
  network.add_exception(connected(forward_lane(1), forward_lane(1)))
  network.split_road(odd_cut(1))
  expect turns_from(network, 10) == "0 straight 1.0 by hand"
}

test "a split can't join up anything that was apart" {
  var network = crossroads()
  network.put_depot(depot_at(1))
  network.put_depot(depot_at(7))
  expect network.split_road(odd_cut(1, junction: 2)) fails :junction_in_use(_)
  expect network.split_road(odd_cut(1, junction: 7)) fails :junction_in_use(_)
  expect network.split_road(odd_cut(1, new_road: each(1, 2))) fails :road_in_use(_)
  expect network.split_road(odd_cut(1, bearing: 36_000)) fails :bad_bearing(_)
  expect network.split_road(odd_cut(9)) fails :unknown_road(_)
  expect missed(network, 1) == [7]
}
