// Disconnections whose turn has come back, and connections set by hand between two levels.

import ../core/road { Road }
import ../lanes { Network }
import ./maps {
  backward, backward_lane, banned, connected, cut, depot_at, disconnected, end_at, forward,
  forward_lane, missed, network_of, spoke, turns_from,
}

const closed = disconnected(forward_lane(1), backward_lane(2))
const joined = connected(forward_lane(1), backward_lane(2))

// A right turn whose one connection is disconnected.
fn closed_turn() -> Network {
  var network = network_of([spoke(1, 180), spoke(2, 90)])
  network.add_exception(closed)
  network
}

fn reopened_turn() -> Network {
  var network = closed_turn()
  _ = network.put_roads([spoke(2, 90, 1, 2)])
  network
}

fn joined_roads() -> Network {
  var network = network_of([spoke(1, 180), spoke(2, 0)])
  network.put_depot(depot_at(1))
  network.put_depot(depot_at(2))
  network.add_exception(joined)
  network
}

test "a disconnection is doubtful once its turn comes back in a new lane" {
  expect closed_turn().doubtful_exceptions() == []

  network = reopened_turn()
  expect turns_from(network, 1) == "0 right 2.1"
  expect network.doubtful_exceptions() == [closed] and network.suspended_exceptions() == []
}

test "closing the turn again clears the doubt" {
  var network = reopened_turn()
  network.add_exception(disconnected(forward_lane(1), backward_lane(2, 1)))
  expect network.doubtful_exceptions() == []
  network.remove_exception(disconnected(forward_lane(1), backward_lane(2, 1)))
  expect network.doubtful_exceptions() == [closed]

  network.add_exception(banned(forward(1), backward(2)))
  expect network.doubtful_exceptions() == [] and network.all_exceptions().has(closed)
}

test "setting the new connection by hand clears the doubt" {
  var network = reopened_turn()
  network.add_exception(connected(forward_lane(1), backward_lane(2, 1)))
  expect network.doubtful_exceptions() == []
}

test "a connection to another exit raises no doubt" {
  var network = reopened_turn()
  _ = network.put_roads([spoke(2, 170, 1, 2), spoke(3, 0)])
  expect turns_from(network, 1) == "0 straight 3.0" and network.doubtful_exceptions() == []
}

// README.md warns of this. The map is the same as one where a designer closed one lane of two.
test "a disconnection whose lanes are still paired isn't doubtful, though a new lane turns" {
  var network = closed_turn()
  _ = network.put_roads([spoke(1, 180, 2, 1)])
  expect turns_from(network, 1) == "1 right 2.0" and network.doubtful_exceptions() == []
}

test "a disconnection is doubtful once its turn moves to another lane of the approach" {
  var network = closed_turn()
  _ = network.put_roads([spoke(1, 180, 2, 1), spoke(3, 0)])
  expect turns_from(network, 1) == "0 straight 3.0, 1 right 2.0"
  expect network.doubtful_exceptions() == [closed]
}

test "a connection by hand isn't doubtful over a step of up to 2 m" {
  var network = joined_roads()
  _ = network.put_roads([spoke(2, 0, height_cm: each(0, 200, -200))])
  expect network.doubtful_exceptions() == []
}

test "a connection by hand is doubtful over a higher step, and trucks still drive it" {
  var network = joined_roads()
  _ = network.put_roads([spoke(2, 0, height_cm: each(201, 800, -201, i32.min_value()))])
  expect network.doubtful_exceptions() == [joined] and missed(network, 1, 825) == []
}

test "a suspended connection isn't doubtful" {
  var network = joined_roads()
  _ = network.put_roads([Road { ..spoke(2, 0), end: end_at(9, 0, 800) }])
  expect network.suspended_exceptions() == [joined] and network.doubtful_exceptions() == []
}

test "both kinds share one list, and a split keeps them" {
  var network = reopened_turn()
  _ = network.put_roads([spoke(3, 0, height_cm: 800)])
  step = connected(forward_lane(2), backward_lane(3))
  network.add_exception(step)
  expect network.doubtful_exceptions() == [closed, step]

  network.split_road(cut(1, new_road: 4, junction: 9, height_cm: 800))
  expect network.doubtful_exceptions() == [step, disconnected(forward_lane(4), backward_lane(2))]
}
