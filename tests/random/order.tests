// The order of the answers depends on the map, and not on how it was built.

import ../answers { expect_same_answers }
import ../maps { all_connections, network_of }
import ../plain { lanes_in_order }
import ../sessions { played }

test "answers go junction by junction, and clockwise from north, with no repeats" (seed: u64) {
  session = played(seed)
  ends = session.roads.map(drawn => drawn.start) + session.roads.map(drawn => drawn.end)
  expect session.network.junctions() == Set.of(ends.map(end => end.junction)).keys().sorted()

  lanes = lanes_in_order(session.roads)
  stranded = session.network.lanes_to_nowhere()
  expect stranded == lanes.filter(lane => stranded.has(lane))

  approaches = lanes.filter(lane => lane.index == 0).map(lane => lane.way)
  expect all_connections(session.network)
    == approaches.flat_map(way => session.network.connections_from(way))
}

test "a map that's loaded in another order gives the same answers" (seed: u64) {
  session = played(seed)
  var loaded = network_of(session.roads.reversed())
  for item in session.network.all_exceptions().reversed() { loaded.restore_exception(item) }
  for id, radius_cm in session.corners_cm { loaded.set_corner(id, radius_cm) }
  for depot in session.depots.reversed() { loaded.put_depot(depot) }
  expect_same_answers(session, loaded)
}
