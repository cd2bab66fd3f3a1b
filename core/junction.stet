// Works out the connections at a junction from the roads that meet there. Nothing is cached, so an
// answer is never out of date.

part proofs/junction, proofs/split_links

import ./exceptions { Exception, Exceptions, Link, Turn }
import ./pairing { Exit, Pairing }
import ./renaming { Renaming }
import ./road { JunctionId, Lane, RoadEnd, Way, are_level }
import ./road_map { RoadMap }
import ./split { Split }
import ./turns { Arm, TurnKind }

pub data Connection {
  from: Lane,
  to: Lane,
  kind: TurnKind,
  // How far the driver turns, in hundredths of a degree. Left is negative.
  angle: Int,
  // An estimate of the radius of the path's tightest part. It's none if the path is straight.
  radius_cm: Int?,
  is_by_hand: Bool,
}

// Both lanes exist, the first arrives at the junction that the second leaves, and the angle is the
// one between their roads.
pub spec fn is_sound(map: RoadMap, found: Connection) -> Bool {
  map.has_lane(found.from)
    and map.has_lane(found.to)
    and map.arrival(found.from.way) is some(entry)
    and map.arrival(found.to.way.opposite()) is some(exit)
    and entry.junction == exit.junction
    and found.angle == angle_between(entry, exit)
}

// Whether `a` begins to the left of `b` on the same approach, and ends to the right of it. Two
// exits at the same angle count as a crossing, since neither would be on the left.
pub spec fn are_crossing(a: Connection, b: Connection) -> Bool {
  a.from.way == b.from.way
    and a.from.index < b.from.index
    and if a.to.way == b.to.way { a.to.index > b.to.index } else { a.angle >= b.angle }
}

// Nothing turns by more than 150 degrees, unless a designer asked for it.
pub spec fn has_no_generated_hairpin(connections: [Connection]) -> Bool {
  every found in connections { found.is_by_hand or -15_000 <= found.angle <= 15_000 }
}

// How far a driver turns between two road ends. Left is negative.
spec fn angle_between(entry: RoadEnd, exit: RoadEnd) -> Int {
  (Int(exit.bearing) - entry.bearing).floor_mod(36_000) - 18_000
}

// Its ways have lanes and meet within 2 m of each other's height, and it's no sharper than 150
// degrees.
pub spec fn is_possible(map: RoadMap, from: Way, to: Way) -> Bool {
  map.lane_count(from) > 0
    and map.lane_count(to) > 0
    and map.arrival(from) is some(entry)
    and map.arrival(to.opposite()) is some(exit)
    and entry.junction == exit.junction
    and -200 <= entry.height_cm - exit.height_cm <= 200
    and -15_000 <= angle_between(entry, exit) <= 15_000
}

// A turn that has to be generated.
pub spec fn is_allowed(map: RoadMap, exceptions: Exceptions, from: Way, to: Way) -> Bool {
  is_possible(map, from, to) and not exceptions.has(:banned(Turn { from, to }))
}

// If an approach has an allowed exit, each of its lanes has a connection, unless a designer
// disconnected all that were generated for it.
pub spec fn leaves_no_lane_out(
  map: RoadMap,
  exceptions: Exceptions,
  approach: Way,
  generated: [Link],
  connections: [Connection],
) -> Bool {
  (every exit: Way { not is_allowed(map, exceptions, approach, exit) })
    or every lane in 0..map.lane_count(approach) {
      (any found in connections { found.from.index == lane })
        or is_cut_off(exceptions, generated, lane)
    }
}

spec fn is_cut_off(exceptions: Exceptions, generated: [Link], lane: u8) -> Bool {
  leads_on(generated, lane) and every link in generated {
    if link.from.index == lane { exceptions.has(:disconnected(link)) }
  }
}

// Whether the approach's lane with this number has a link.
spec fn leads_on(links: [Link], lane: u8) -> Bool {
  any link in links { link.from.index == lane }
}

// Whether a generated connection is among these.
pub spec fn shows_generated(connections: [Connection], link: Link) -> Bool {
  any found in connections {
    not found.is_by_hand and found.from == link.from and found.to == link.to
  }
}

// Whether a designer has disconnected these two lanes, or connected them by hand.
pub spec fn is_decided(exceptions: Exceptions, link: Link) -> Bool {
  exceptions.has(:disconnected(link)) or exceptions.has(:connected(link))
}

// Whether a connection that was set by hand is among these.
pub spec fn shows(connections: [Connection], link: Link) -> Bool {
  any found in connections {
    found.is_by_hand and found.from == link.from and found.to == link.to
  }
}

// Whether traffic can go from one lane to another.
pub spec fn is_connected(map: RoadMap, exceptions: Exceptions, link: Link) -> Bool {
  if exceptions.has(:connected(link)) { return is_drivable(map, link) }
  generate(map, exceptions, link.from.way).has(link) and not exceptions.has(:disconnected(link))
}

// These are all of an approach's connections, and nothing else.
pub spec fn are_complete(
  map: RoadMap,
  exceptions: Exceptions,
  approach: Way,
  connections: [Connection],
) -> Bool {
  every link: Link {
    (link.from.way == approach and is_connected(map, exceptions, link))
      == any found in connections { found.from == link.from and found.to == link.to }
  }
}

// The radius that's estimated from a link's own two roads, and the corner of their junction.
pub spec fn has_radius(map: RoadMap, link: Link, radius_cm: Int?) -> Bool {
  from = map.roads.get(link.from.way.road) else return false
  to = map.roads.get(link.to.way.road) else return false
  approach = Arm.of(from, link.from.way.direction)
  exit = Arm.of(to, link.to.way.opposite().direction)
  corner_cm = map.corner_cm(approach.end.junction)
  turns.is_radius(approach, link.from.index, exit, link.to.index, corner_cm, radius_cm)
}

// A connection with this radius is in force from one way to another.
pub spec fn turn_has_radius(
  map: RoadMap,
  exceptions: Exceptions,
  from: Way,
  to: Way,
  radius_cm: Int?,
) -> Bool {
  opaque
  any link: Link {
    link.from.way == from
      and link.to.way == to
      and is_connected(map, exceptions, link)
      and has_radius(map, link, radius_cm)
  }
}

pub spec fn Connection.link(self) -> Link { Link { from: @from, to: @to } }

// The generated connections from left to right, and then those that were set by hand.
pub fn connections_from(map: RoadMap, exceptions: Exceptions, way: Way) -> List<Connection> {
  claim every found in result { found.from.way == way and is_sound(map, found) }
  claim has_no_generated_hairpin(result)
  claim every link: Link {
    shows_generated(result, link)
      == (generate(map, exceptions, way).has(link) and not is_decided(exceptions, link))
  }

  claim every found in result { has_radius(map, found.link(), found.radius_cm) }
  claim are_complete(map, exceptions, way, result)
  claim leaves_no_lane_out(map, exceptions, way, generate(map, exceptions, way), result)
  claim every a in result {
    every b in result { a.is_by_hand or b.is_by_hand or not are_crossing(a, b) }
  }

  claim every link: Link {
    shows(result, link)
      == (link.from.way == way and exceptions.has(:connected(link)) and is_drivable(map, link))
  }

  changes = exceptions.of(way)
  var links = generate(map, exceptions, way)
  spec generated = links
  links.retain(link => not is_overridden(link, changes))
  prove every link: Link {
    links.has(link) == (generated.has(link) and not is_decided(exceptions, link))
  }

  var connections = connect_all(map, way, links)
  connections += set_by_hand(map, changes)

  // Why no lane is left out: a generated connection is kept, replaced by hand or disconnected.
  prove every link in generated {
    shows_generated(connections, link)
      or shows(connections, link)
      or exceptions.has(:disconnected(link))
  }

  connections
}

fn connect_all(map: RoadMap, way: Way, links: [Link]) -> List<Connection> {
  proved require every link in links { link.from.way == way and is_drivable(map, link) }
  proved require keep_their_order(map, links)
  claim every found in result {
    is_sound(map, found) and not found.is_by_hand and links.has(found.link())
  }

  claim every found in result { has_radius(map, found.link(), found.radius_cm) }
  claim every link in links { shows_generated(result, link) }
  claim every a in result {
    every b in result { not are_crossing(a, b) }
  }

  if links.is_empty() { return [] }
  approach = arm_of(map, way)
  corner_cm = map.corner_cm(approach.end.junction)
  links.map(link => connect(link, approach, arm_of(map, link.to.way.opposite()), corner_cm))
}

pub fn is_overridden(link: Link, changes: [Exception]) -> Bool {
  changes.has(:disconnected(link)) or changes.has(:connected(link))
}

pub fn is_drivable(map: RoadMap, link: Link) -> Bool {
  map.has_lane(link.from) and map.has_lane(link.to) and map.meet(link.from.way, link.to.way)
}

fn set_by_hand(map: RoadMap, changes: [Exception]) -> List<Connection> {
  claim every found in result { has_radius(map, found.link(), found.radius_cm) }
  claim every found in result {
    found.is_by_hand and is_sound(map, found) and changes.has(:connected(found.link()))
  }

  claim every link: Link {
    if changes.has(:connected(link)) and is_drivable(map, link) { shows(result, link) }
  }

  var connections = List<Connection>()
  for change in changes {
    if change is :connected(link) and is_drivable(map, link) {
      approach = arm_of(map, link.from.way)
      exit = arm_of(map, link.to.way.opposite())
      corner_cm = map.corner_cm(approach.end.junction)
      connections.push(Connection { ..connect(link, approach, exit, corner_cm), is_by_hand: true })
    }
  }

  connections
}

// The arm describes a road end that the map has at this junction.
spec fn is_arm(map: RoadMap, junction: JunctionId, arm: Arm) -> Bool {
  map.arrival(arm.way_in) == arm.end
    and arm.end.junction == junction
    and arm.lanes_in == map.lane_count(arm.way_in)
    and arm.lanes_out == map.lane_count(arm.way_in.opposite())
}

spec fn are_arms(map: RoadMap, junction: JunctionId, arms: [Arm]) -> Bool {
  (every arm in arms { is_arm(map, junction, arm) }) and every j in 0..arms.size {
    every i in 0..j { arms[i].way_in != arms[j].way_in }
  }
}

fn arm_of(map: RoadMap, way_in: Way) -> Arm {
  require map.roads.has(way_in.road)
  claim result.way_in == way_in and is_arm(map, result.end.junction, result)

  Arm.of(map.roads[way_in.road], way_in.direction)
}

fn arms_at(map: RoadMap, junction: JunctionId) -> List<Arm> {
  claim are_arms(map, junction, result)
  claim every arm: Arm {
    if is_arm(map, junction, arm) { result.has(arm) }
  }

  map.unsorted_ways_into(junction).map(way_in => arm_of(map, way_in))
}

spec fn is_in_order(map: RoadMap, left: Link, right: Link) -> Bool {
  if left.to.way == right.to.way { return left.to.index <= right.to.index }
  map.arrival(left.from.way) is some(entry)
    and map.arrival(left.to.way.opposite()) is some(first)
    and map.arrival(right.to.way.opposite()) is some(second)
    and angle_between(entry, first) < angle_between(entry, second)
}

// A lane never ends up to the right of one that began on its right.
spec fn keep_their_order(map: RoadMap, links: [Link]) -> Bool {
  every a in links {
    every b in links { a.from.index >= b.from.index or is_in_order(map, a, b) }
  }
}

// The lanes that are paired for an approach, from left to right. Bans are heeded here, and the
// other exceptions apply afterward.
pub fn generate(map: RoadMap, exceptions: Exceptions, way: Way) -> List<Link> {
  claim never panics
  claim terminates
  claim every link in result {
    link.from.way == way
      and is_drivable(map, link)
      and is_allowed(map, exceptions, way, link.to.way)
  }

  claim every exit: Way {
    if is_allowed(map, exceptions, way, exit) {
      any link in result { link.to.way == exit }
    }
  }

  claim result.is_empty() or every lane in 0..map.lane_count(way) { leads_on(result, lane) }
  claim keep_their_order(map, result)

  end = map.arrival(way) else return []
  approach = arm_of(map, way)
  arms = arms_at(map, end.junction)
  targets = targets_of(map, exceptions, approach, arms)
  exits = exits_of(approach, targets, arms)
  pairs = pairing.pair_lanes(approach.lanes_in, exits)
  links = links_of(way, targets, pairs)

  prove every exit: Way {
    if is_allowed(map, exceptions, way, exit) { targets.has(arm_of(map, exit.opposite())) }
  }

  prove every at in 0..targets.size {
    any link in links { link.to.way == targets[at].way_in.opposite() }
  }

  links
}

fn links_of(approach: Way, targets: [Arm], pairs: [Pairing]) -> List<Link> {
  proved require every pair in pairs { pair.exit < targets.size }

  pairs.map(pair => Link {
    from: Lane { way: approach, index: pair.from },
    to: Lane { way: targets[pair.exit].way_in.opposite(), index: pair.to },
  })
}

// The arms that an approach's lanes are shared among.
fn targets_of(map: RoadMap, exceptions: Exceptions, approach: Arm, arms: [Arm]) -> List<Arm> {
  proved require is_arm(map, approach.end.junction, approach),
    are_arms(map, approach.end.junction, arms)
  claim are_arms(map, approach.end.junction, result) and are_left_to_right(approach, result)
  claim every arm: Arm {
    result.has(arm)
      == (arms.has(arm) and is_allowed(map, exceptions, approach.way_in, arm.way_in.opposite()))
  }

  changes = exceptions.of(approach.way_in)
  var targets =
    arms.filter(arm => can_turn(approach, arm) and not is_banned(approach, arm, changes))
  prove are_arms(map, approach.end.junction, targets)
  targets.sort_by(arm => turns.angle(approach, arm))
  prove are_arms(map, approach.end.junction, targets)

  // There are no ties, since two arms with one bearing that are level with a third would overlap.
  prove every arm in targets { can_turn(approach, arm) and arm.end.bearing < 36_000 }
  prove every j in 0..targets.size {
    every i in 0..j { targets[i].end.bearing != targets[j].end.bearing }
  }

  targets
}

spec fn are_left_to_right(approach: Arm, arms: [Arm]) -> Bool {
  every j in 0..arms.size {
    every i in 0..j {
      turns.angle(approach, arms[i]) < turns.angle(approach, arms[j])
    }
  }
}

// Angles can't tell whether a sharper turn is meant, so a designer has to connect it.
const max_generated_angle = 15_000

// A turn to another level is never generated. Nor is one that's too sharp, as every U-turn is.
fn can_turn(approach: Arm, exit: Arm) -> Bool {
  approach.lanes_in > 0
    and exit.lanes_out > 0
    and turns.angle(approach, exit).abs() <= max_generated_angle
    and are_level(approach.end.height_cm, exit.end.height_cm)
}

// Whether a turn would have a connection if there were no bans or disconnections.
pub fn would_generate(map: RoadMap, from: Way, to: Way) -> Bool {
  claim result == is_possible(map, from, to)

  map.meet(from, to) and can_turn(arm_of(map, from), arm_of(map, to.opposite()))
}

fn is_banned(approach: Arm, exit: Arm, changes: [Exception]) -> Bool {
  changes.has(:banned(Turn { from: approach.way_in, to: exit.way_in.opposite() }))
}

fn exits_of(approach: Arm, targets: [Arm], arms: [Arm]) -> List<Exit> {
  proved require every arm in targets { arm.lanes_out > 0 }

  targets.map(arm => exit_of(approach, arm, arms))
}

// Traffic keeps right if it turns right, or if it merges with straight traffic from its left.
fn exit_of(approach: Arm, exit: Arm, arms: [Arm]) -> Exit {
  require exit.lanes_out > 0

  angle = turns.angle(approach, exit)
  keeps_right = match turns.kind_of(angle) {
    :u_turn | :left => false
    :straight => arms.any(other => goes_straight(other, exit) and turns.angle(other, exit) < angle)
    :right => true
  }

  Exit { angle, lanes: exit.lanes_out, keeps_right }
}

fn goes_straight(approach: Arm, exit: Arm) -> Bool {
  can_turn(approach, exit) and turns.kind_of(turns.angle(approach, exit)) is :straight
}

fn connect(link: Link, approach: Arm, exit: Arm, corner_cm: u16) -> Connection {
  claim turns.is_radius(approach, link.from.index, exit, link.to.index, corner_cm, result.radius_cm)

  angle = turns.angle(approach, exit)
  Connection {
    from: link.from,
    to: link.to,
    kind: turns.kind_of(angle),
    angle,
    radius_cm: turns.radius_cm(approach, link.from.index, exit, link.to.index, corner_cm),
    is_by_hand: false,
  }
}
