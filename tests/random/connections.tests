// The connections of random maps.

import ../../core/exceptions { Link }
import ../../core/junction { Connection }
import ../../core/road { Road }
import ../maps { all_connections, banned, connected, network_of }
import ../model { have_same_items }
import ../plain { all_lanes, head, is_at, is_too_sharp, lanes_after, lanes_of, tail }
import ../sessions { played }

// Draws a connection as a straight line between two points on a circle round its junction. Lanes
// are drawn so narrow that those of roads 0.01 degrees apart don't mingle.
fn chord(roads: [Road], found: Connection) -> ((F64, F64), (F64, F64)) {
  // Seen from above, a driver's right is anticlockwise on the way in, and clockwise on the way out.
  from = F64(head(roads, found.from).bearing) / 100.0 - F64(found.from.index + 1) / 1_000.0
  to = F64(tail(roads, found.to).bearing) / 100.0 + F64(found.to.index + 1) / 1_000.0
  (on_circle(from), on_circle(to))
}

fn on_circle(degrees: F64) -> (F64, F64) {
  (degrees.to_radians().sin(), degrees.to_radians().cos())
}

// Whether the ends of `b` are on opposite sides of the line through `a`.
fn separates(a: ((F64, F64), (F64, F64)), b: ((F64, F64), (F64, F64))) -> Bool {
  (p, q) = a
  sides = [b.0, b.1].map(r => (q.0 - p.0) * (r.1 - p.1) - (q.1 - p.1) * (r.0 - p.0))
  sides[0] * sides[1] < 0.0
}

test "drawn on paper, generated connections from one approach don't cross" (seed: u64) {
  session = played(seed)
  generated = all_connections(session.network).filter(found => not found.is_by_hand)
  for a in generated {
    for b in generated.filter(other => other.from.way == a.from.way) {
      expect not separates(chord(session.roads, a), chord(session.roads, b))
    }
  }
}

test "connections run from the end of one lane to the start of another" (seed: u64) {
  session = played(seed)
  connections = all_connections(session.network)
  expect Set.of(connections.map(found => (found.from, found.to))).size == connections.size
  lanes = all_lanes(session.roads)
  for found in connections {
    expect lanes.has(found.from) and lanes.has(found.to)
    expect head(session.roads, found.from).junction == tail(session.roads, found.to).junction
  }

  stranded = lanes.filter(lane => {
    not connections.any(found => found.from == lane)
      and not session.depots.any(depot => is_at(head(session.roads, lane), depot))
  })

  expect Set.of(session.network.lanes_to_nowhere()) == Set.of(stranded)
}

test "an approach is connected to just its level exits that aren't too sharp" (seed: u64) {
  roads = played(seed).roads
  network = network_of(roads)
  for from in all_lanes(roads) {
    exits = lanes_after(roads, from).filter(to => {
      (head(roads, from).height_cm - tail(roads, to).height_cm).abs() <= 200
        and not is_too_sharp(roads, from, to)
    })

    connections = network.connections_from(from.way)
    expect Set.of(connections.map(found => found.to.way)) == Set.of(exits.map(to => to.way))
  }
}

test "the generated connections are the plain version's, whatever the exceptions" (seed: u64) {
  session = played(seed)
  for way in Set.of(all_lanes(session.roads).map(lane => lane.way)) {
    expected = plain.generated_links(session.roads, session.exceptions, way).filter(link => {
      not session.exceptions.has(:disconnected(link))
        and not session.exceptions.has(:connected(link))
    })

    generated = session.network.connections_from(way).filter(found => not found.is_by_hand)
    expect generated.map(found => Link { from: found.from, to: found.to }) == expected
  }
}

test "a connection's shape depends only on its two roads and its corner" (seed: u64) {
  session = played(seed)
  for found in all_connections(session.network) {
    ids = [found.from.way.road, found.to.way.road]
    var alone = network_of(session.roads.filter(drawn => ids.has(drawn.id)))
    junction = head(session.roads, found.from).junction
    alone.set_corner(junction, session.corners_cm.get(junction) else 800)
    alone.add_exception(connected(found.from, found.to))
    expect alone.connections_from(found.from.way).last() == Connection { ..found, is_by_hand: true }
    expect found.angle == plain.turn_angle(session.roads, found.from, found.to)
  }
}

test "banning the turns that are too sharp changes no connection" (seed: u64) {
  session = played(seed)
  var with_bans = copy session.network
  for from in all_lanes(session.roads) {
    for to in lanes_after(session.roads, from) {
      if is_too_sharp(session.roads, from, to) { with_bans.add_exception(banned(from.way, to.way)) }
    }
  }

  expect all_connections(with_bans) == all_connections(session.network)
}

test "each connection that was set by hand is shown or suspended" (seed: u64) {
  session = played(seed)
  shown = all_connections(session.network).filter(found => found.is_by_hand)
  by_hand = session.exceptions.filter(item => item is :connected(_))
  apart = session.exceptions.filter(item => {
    not lanes_after(session.roads, lanes_of(item).from).has(lanes_of(item).to)
  })

  expect have_same_items(session.network.suspended_exceptions(), apart)
  expect have_same_items(
    shown.map(found => connected(found.from, found.to)),
    by_hand.filter(item => not apart.has(item)),
  )
}
