// Works out the connections at a junction from the roads that meet there. Nothing is cached, so an
// answer is never out of date.

import ./pairing { Exit }
import ./road { JunctionId, Lane, RoadEnd, Way, are_level }
import ./road_map { RoadMap }
import ./turns { Arm, TurnKind }

pub data Connection {
  from: Lane,
  to: Lane,
  kind: TurnKind,
  // How far the driver turns, in hundredths of a degree. Left is negative.
  angle: Int,
  // An estimate of the radius of the path's tightest part. It's none if the path is straight.
  radius_cm: Int?,
}

// Both lanes exist, the first arrives at the junction that the second leaves, and the angle is the
// one between their roads.
pub spec fn is_sound(map: RoadMap, found: Connection) -> Bool {
  map.has_lane(found.from)
    and map.has_lane(found.to)
    and map.arrival(found.from.way) is some(entry)
    and map.arrival(found.to.way.opposite()) is some(exit)
    and entry.junction == exit.junction
    and found.angle == (Int(exit.bearing) - entry.bearing).floor_mod(36_000) - 18_000
}

// Whether `a` begins to the left of `b` on the same approach, and ends to the right of it.
pub spec fn are_crossing(a: Connection, b: Connection) -> Bool {
  a.from.way == b.from.way
    and a.from.index < b.from.index
    and (a.angle > b.angle or (a.to.way == b.to.way and a.to.index > b.to.index))
}

pub fn connections_from(map: RoadMap, way: Way) -> List<Connection> {
  claim every found in result { found.from.way == way and is_sound(map, found) }
  claim every a in result {
    every b in result { not are_crossing(a, b) }
  }

  end = map.arrival(way) else return []
  generate(map, end.junction, arm_of(map, way), arms_at(map, end.junction))
}

// The arm describes a road end that the map has at this junction.
spec fn is_arm(map: RoadMap, junction: JunctionId, arm: Arm) -> Bool {
  map.arrival(arm.way_in) == RoadEnd { junction, bearing: arm.bearing, height_cm: arm.height_cm }
    and arm.lanes_in == map.lane_count(arm.way_in)
    and arm.lanes_out == map.lane_count(arm.way_in.opposite())
}

spec fn are_arms(map: RoadMap, junction: JunctionId, arms: [Arm]) -> Bool {
  (every arm in arms { is_arm(map, junction, arm) }) and every j in 0..arms.size {
    every i in 0..j { arms[i].way_in != arms[j].way_in }
  }
}

fn arm_of(map: RoadMap, way_in: Way) -> Arm {
  require map.roads.has(way_in.road)
  claim result.way_in == way_in
  claim map.arrival(way_in) is some(end) and is_arm(map, end.junction, result)

  Arm.of(map.roads[way_in.road], way_in.direction)
}

fn arms_at(map: RoadMap, junction: JunctionId) -> List<Arm> {
  claim are_arms(map, junction, result)

  map.ways_into(junction).map(way_in => arm_of(map, way_in))
}

fn generate(map: RoadMap, junction: JunctionId, approach: Arm, arms: [Arm]) -> List<Connection> {
  proved require is_arm(map, junction, approach), are_arms(map, junction, arms)
  claim every found in result { found.from.way == approach.way_in and is_sound(map, found) }
  claim every a in result {
    every b in result { not are_crossing(a, b) }
  }

  var targets = arms.filter(arm => can_turn(approach, arm))
  prove are_arms(map, junction, targets)
  targets.sort_by(arm => turns.angle(approach, arm))
  prove are_arms(map, junction, targets)
  prove every j in 0..targets.size {
    every i in 0..j {
      turns.angle(approach, targets[i]) <= turns.angle(approach, targets[j])
    }
  }

  exits = targets.map(arm => exit_of(approach, arm, arms))
  pairs = pairing.pair_lanes(approach.lanes_in, exits)
  pairs.map(pair => connect(approach, pair.from, targets[pair.exit], pair.to))
}

// A U-turn, or a turn to another level, is never generated.
fn can_turn(approach: Arm, exit: Arm) -> Bool {
  approach.lanes_in > 0
    and exit.lanes_out > 0
    and exit.way_in != approach.way_in
    and are_level(approach.height_cm, exit.height_cm)
}

// Traffic keeps right if it turns right, or if it merges with straight traffic from its left.
fn exit_of(approach: Arm, exit: Arm, arms: [Arm]) -> Exit {
  angle = turns.angle(approach, exit)
  keeps_right = match turns.kind_of(angle) {
    :u_turn | :left => false
    :straight => arms.any(other => goes_straight(other, exit) and turns.angle(other, exit) < angle)
    :right => true
  }

  Exit { angle, lanes: exit.lanes_out, keeps_right }
}

fn goes_straight(approach: Arm, exit: Arm) -> Bool {
  can_turn(approach, exit) and turns.kind_of(turns.angle(approach, exit)) is :straight
}

fn connect(approach: Arm, from: u8, exit: Arm, to: u8) -> Connection {
  angle = turns.angle(approach, exit)
  Connection {
    from: Lane { way: approach.way_in, index: from },
    to: Lane { way: exit.way_in.opposite(), index: to },
    kind: turns.kind_of(angle),
    angle,
    radius_cm: turns.radius_cm(approach, from, exit, to, turns.default_corner_cm),
  }
}
