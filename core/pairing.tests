fn exit_at(degrees: Int, lanes: u8) -> Exit {
  Exit { angle: degrees * 100, lanes, keeps_right: degrees > 30 }
}

// "0>b1" says that lane 0 leads to lane 1 of the second exit.
fn paired(lanes_in: u8, exits: [(Int, u8)]) -> Text {
  pairs = pair_lanes(lanes_in, exits.map(((degrees, lanes)) => exit_at(degrees, lanes)))
  pairs.map(pair => "{pair.from}>{Char(u8(97 + pair.exit))}{pair.to}").join(" ")
}

test "at a crossroads, spare lanes become turning lanes, left first" {
  crossroads: List<(Int, u8)> = [(-90, 2), (0, 2), (90, 2)]
  expect paired(1, crossroads) == "0>a0 0>b0 0>c1"
  expect paired(2, crossroads) == "0>a0 0>b0 1>b1 1>c1"
  expect paired(3, crossroads) == "0>a0 1>b0 2>b1 2>c1"
  expect paired(4, crossroads) == "0>a0 1>b0 2>b1 3>c1"
  expect paired(5, crossroads) == "0>a0 1>a1 2>b0 3>b1 4>c1"
}

test "the stem of a T is split between its sides" {
  expect paired(1, [(-90, 2), (90, 2)]) == "0>a0 0>b1"
  expect paired(2, [(-90, 2), (90, 2)]) == "0>a0 1>b1"
  expect paired(4, [(-90, 1), (90, 3)]) == "0>a0 1>b0 2>b1 3>b2"
}

test "a ramp leaves from the outer lane, even if it's straighter than the motorway" {
  expect paired(3, [(-10, 3), (0, 1)]) == "0>a0 1>a1 2>a2 2>b0"
  expect paired(3, [(0, 2), (15, 1)]) == "0>a0 1>a1 2>b0"
  expect paired(4, [(-10, 2), (10, 2)]) == "0>a0 1>a1 2>b0 3>b1"
}

expect paired(3, [(0, 2)]) == "0>a0 1>a1 2>a1"
expect paired(3, [(90, 2)]) == "0>a0 1>a0 2>a1"
expect paired(2, []) == ""
expect paired(0, [(0, 2)]) == ""

test "every lane leads somewhere, and every exit is served" (lanes_in: u8, exits: List<Exit>) {
  if lanes_in == 0 or exits.is_empty() { return }
  pairs = pair_lanes(lanes_in, exits.sorted_by(exit => exit.angle))
  expect Set.of(pairs.map(pair => pair.from)).size == lanes_in
  expect Set.of(pairs.map(pair => pair.exit)).size == exits.size
  expect Set.of(pairs).size == pairs.size
}
