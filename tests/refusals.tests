// The messages that a designer sees. Those for joins are in joins.tests.

import ./maps {
  backward_lane, banned, between, connected, cut, forward, forward_lane, line, refusal_of,
}

test "a refused edit to a road names the road or the junction" {
  first = between(1, (10, 0), (20, 180))
  expect refusal_of(line(), network => { _ = network.put_roads([first, first]) })
    == "road 1 is given twice"
  expect refusal_of(line(), network => { _ = network.put_roads([between(3, (20, 0), (40, 180))]) })
    == "road 3 leaves a junction on top of another road"
  expect refusal_of(line(), network => network.split_road(cut(1, new_road: 3, junction: 30)))
    == "junction 30 already has a road or a depot"
}

test "a refused edit to an exception says why" {
  apart = connected(forward_lane(1), backward_lane(2))
  expect refusal_of(line(), network => { _ = network.add_exception(apart) })
    == "the second lane doesn't begin where the first one ends"
  expect refusal_of(line(), network => network.remove_exception(banned(forward(1), forward(2))))
    == "there's no such exception"
}
