// A junction's corner stays until it's reset, even once the junction has gone.

import ../core/road { JunctionId, RoadId }
import ./maps { between, cut, line, there_and_back, up_to }

test "the corner setting outlasts the junction" {
  var network = line()
  network.set_corner(JunctionId(20), 1_100)
  _ = network.join_roads(RoadId(1), RoadId(2))
  network.split_road(cut(1, new_road: 2, junction: 20))
  _ = network.put_roads([between(2, (20, 90), (30, 270))])
  expect there_and_back(network).0 == up_to(1_275)
}

test "a reused junction id's old corner can be seen, and put back to the default" {
  var network = line()
  (reused, unused) = (JunctionId(20), JunctionId(99))
  expect network.corner(reused) == 800 and network.corner(unused) == 800
  network.set_corner(reused, 0)
  _ = network.join_roads(RoadId(1), RoadId(2))
  expect network.corner(reused) == 0

  _ = network.put_roads([between(1, (10, 0), (20, 180)), between(2, (20, 90), (30, 270))])
  expect there_and_back(network).0 == up_to(175)
  network.reset_corner(reused)
  expect network.corner(reused) == 800 and there_and_back(network).0 == up_to(975)

  before = copy network
  network.reset_corner(unused)
  expect network == before
}
