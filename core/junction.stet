// Works out the connections at a junction from the roads that meet there. Nothing is cached, so an
// answer is never out of date.

import ./exceptions { Exception, Exceptions, Link, Turn }
import ./pairing { Exit }
import ./road { JunctionId, Lane, Way, are_level }
import ./road_map { RoadMap }
import ./turns { Arm, TurnKind }

pub data Connection {
  from: Lane,
  to: Lane,
  kind: TurnKind,
  // How far the driver turns, in hundredths of a degree. Left is negative.
  angle: Int,
  // An estimate of the radius of the path's tightest part. It's none if the path is straight.
  radius_cm: Int?,
  is_by_hand: Bool,
}

// Both lanes exist, the first arrives at the junction that the second leaves, and the angle is the
// one between their roads.
pub spec fn is_sound(map: RoadMap, found: Connection) -> Bool {
  map.has_lane(found.from)
    and map.has_lane(found.to)
    and map.arrival(found.from.way) is some(entry)
    and map.arrival(found.to.way.opposite()) is some(exit)
    and entry.junction == exit.junction
    and found.angle == (Int(exit.bearing) - entry.bearing).floor_mod(36_000) - 18_000
}

// Whether `a` begins to the left of `b` on the same approach, and ends to the right of it. Two
// exits at the same angle count as a crossing, since neither would be on the left.
pub spec fn are_crossing(a: Connection, b: Connection) -> Bool {
  a.from.way == b.from.way
    and a.from.index < b.from.index
    and if a.to.way == b.to.way { a.to.index > b.to.index } else { a.angle >= b.angle }
}

// Nothing turns by more than 150 degrees, unless a designer asked for it.
pub spec fn has_no_generated_hairpin(connections: [Connection]) -> Bool {
  every found in connections { found.is_by_hand or -15_000 <= found.angle <= 15_000 }
}

// Whether the approach's lane with this number has a connection.
spec fn leads_on(connections: [Connection], lane: u8) -> Bool {
  any found in connections { found.from.index == lane }
}

// If an approach has a generated connection, each of its lanes has a connection too, unless a
// designer disconnected it.
pub spec fn leaves_no_lane_out(
  map: RoadMap,
  exceptions: Exceptions,
  approach: Way,
  connections: [Connection],
) -> Bool {
  (every found in connections { found.is_by_hand }) or every lane in 0..map.lane_count(approach) {
    leads_on(connections, lane) or any link: Link {
      link.from.way == approach and link.from.index == lane and exceptions.has(:disconnected(link))
    }
  }
}

// Whether a connection that was set by hand is among these.
pub spec fn shows(connections: [Connection], link: Link) -> Bool {
  any found in connections {
    found.is_by_hand and found.from == link.from and found.to == link.to
  }
}

// The generated connections from left to right, and then those that were set by hand.
pub fn connections_from(map: RoadMap, exceptions: Exceptions, way: Way) -> List<Connection> {
  claim every found in result { found.from.way == way and is_sound(map, found) }
  claim has_no_generated_hairpin(result)
  claim leaves_no_lane_out(map, exceptions, way, result)
  claim every a in result {
    every b in result { a.is_by_hand or b.is_by_hand or not are_crossing(a, b) }
  }

  claim every link: Link {
    shows(result, link)
      == (link.from.way == way and exceptions.has(:connected(link)) and is_drivable(map, link))
  }

  end = map.arrival(way) else return []
  changes = exceptions.of(way)
  generated = generate(map, end.junction, arm_of(map, way), arms_at(map, end.junction), changes)
  connections =
    generated.filter(found => not is_overridden(found, changes)) + set_by_hand(map, changes)

  // Why no lane is left out: a generated connection is kept, replaced by hand or disconnected.
  prove every found in generated {
    link = Link { from: found.from, to: found.to }
    connections.has(found) or shows(connections, link) or exceptions.has(:disconnected(link))
  }

  connections
}

fn is_overridden(found: Connection, changes: [Exception]) -> Bool {
  link = Link { from: found.from, to: found.to }
  changes.has(:disconnected(link)) or changes.has(:connected(link))
}

pub fn is_drivable(map: RoadMap, link: Link) -> Bool {
  map.has_lane(link.from) and map.has_lane(link.to) and map.meet(link.from.way, link.to.way)
}

fn set_by_hand(map: RoadMap, changes: [Exception]) -> List<Connection> {
  claim every found in result {
    found.is_by_hand
      and is_sound(map, found)
      and changes.has(:connected(Link { from: found.from, to: found.to }))
  }

  claim every link: Link {
    if changes.has(:connected(link)) and is_drivable(map, link) { shows(result, link) }
  }

  var connections = List<Connection>()
  for change in changes {
    if change is :connected(link) and is_drivable(map, link) {
      approach = arm_of(map, link.from.way)
      exit = arm_of(map, link.to.way.opposite())
      connections.push(Connection {
        ..connect(map, approach, link.from.index, exit, link.to.index),
        is_by_hand: true,
      })
    }
  }

  connections
}

// The arm describes a road end that the map has at this junction.
spec fn is_arm(map: RoadMap, junction: JunctionId, arm: Arm) -> Bool {
  map.arrival(arm.way_in) == arm.end
    and arm.end.junction == junction
    and arm.lanes_in == map.lane_count(arm.way_in)
    and arm.lanes_out == map.lane_count(arm.way_in.opposite())
}

spec fn are_arms(map: RoadMap, junction: JunctionId, arms: [Arm]) -> Bool {
  (every arm in arms { is_arm(map, junction, arm) }) and every j in 0..arms.size {
    every i in 0..j { arms[i].way_in != arms[j].way_in }
  }
}

fn arm_of(map: RoadMap, way_in: Way) -> Arm {
  require map.roads.has(way_in.road)
  claim result.way_in == way_in and is_arm(map, result.end.junction, result)

  Arm.of(map.roads[way_in.road], way_in.direction)
}

fn arms_at(map: RoadMap, junction: JunctionId) -> List<Arm> {
  claim are_arms(map, junction, result)

  map.ways_into(junction).map(way_in => arm_of(map, way_in))
}

fn generate(
  map: RoadMap,
  junction: JunctionId,
  approach: Arm,
  arms: [Arm],
  changes: [Exception],
) -> List<Connection> {
  proved require is_arm(map, junction, approach), are_arms(map, junction, arms)
  claim every found in result {
    found.from.way == approach.way_in and is_sound(map, found) and not found.is_by_hand
  }

  claim has_no_generated_hairpin(result)
  claim result.is_empty() or every lane in 0..approach.lanes_in { leads_on(result, lane) }

  claim every a in result {
    every b in result { not are_crossing(a, b) }
  }

  var targets =
    arms.filter(arm => can_turn(approach, arm) and not is_banned(approach, arm, changes))
  prove are_arms(map, junction, targets)
  targets.sort_by(arm => turns.angle(approach, arm))
  prove are_arms(map, junction, targets)

  // There are no ties, since two arms with one bearing that are level with a third would overlap.
  prove every arm in targets { can_turn(approach, arm) and arm.end.bearing < 36_000 }
  prove every j in 0..targets.size {
    every i in 0..j { targets[i].end.bearing != targets[j].end.bearing }
  }

  prove are_left_to_right(approach, targets)

  exits = targets.map(arm => exit_of(approach, arm, arms))
  pairs = pairing.pair_lanes(approach.lanes_in, exits)
  pairs.map(pair => connect(map, approach, pair.from, targets[pair.exit], pair.to))
}

spec fn are_left_to_right(approach: Arm, arms: [Arm]) -> Bool {
  every j in 0..arms.size {
    every i in 0..j {
      turns.angle(approach, arms[i]) < turns.angle(approach, arms[j])
    }
  }
}

// Angles can't tell whether a sharper turn is meant, so a designer has to connect it.
const max_generated_angle = 15_000

// A turn to another level is never generated. Nor is one that's too sharp, as every U-turn is.
fn can_turn(approach: Arm, exit: Arm) -> Bool {
  approach.lanes_in > 0
    and exit.lanes_out > 0
    and turns.angle(approach, exit).abs() <= max_generated_angle
    and are_level(approach.end.height_cm, exit.end.height_cm)
}

fn is_banned(approach: Arm, exit: Arm, changes: [Exception]) -> Bool {
  changes.has(:banned(Turn { from: approach.way_in, to: exit.way_in.opposite() }))
}

// Traffic keeps right if it turns right, or if it merges with straight traffic from its left.
fn exit_of(approach: Arm, exit: Arm, arms: [Arm]) -> Exit {
  require exit.lanes_out > 0

  angle = turns.angle(approach, exit)
  keeps_right = match turns.kind_of(angle) {
    :u_turn | :left => false
    :straight => arms.any(other => goes_straight(other, exit) and turns.angle(other, exit) < angle)
    :right => true
  }

  Exit { angle, lanes: exit.lanes_out, keeps_right }
}

fn goes_straight(approach: Arm, exit: Arm) -> Bool {
  can_turn(approach, exit) and turns.kind_of(turns.angle(approach, exit)) is :straight
}

fn connect(map: RoadMap, approach: Arm, from: u8, exit: Arm, to: u8) -> Connection {
  angle = turns.angle(approach, exit)
  Connection {
    from: Lane { way: approach.way_in, index: from },
    to: Lane { way: exit.way_in.opposite(), index: to },
    kind: turns.kind_of(angle),
    angle,
    radius_cm: turns.radius_cm(approach, from, exit, to, map.corner_cm(approach.end.junction)),
    is_by_hand: false,
  }
}
