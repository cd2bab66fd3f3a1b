// Plays random editing sessions on small, crowded maps, and holds the network to the rules in
// NOTES.md. What the designer has drawn is kept here too, in plain lists.

import random
import ../core/exceptions { Exception }
import ../core/junction { Connection }
import ../core/reach { Depot, Truck }
import ../core/road { DepotId, Direction, JunctionId, Lane, Road, RoadEnd, RoadId, Way }
import ../core/split { Split }
import ../lanes { Network }
import ./maps { banned, connected, disconnected, network_of }

const trucks: List<Truck> =
  [0, 300, 975, 1_300, 3_000, 1_000_000].map(radius => Truck { turn_radius_cm: u32(radius) })

type Session {
  rng: random.Rng,
  network: Network = Network.new(),
  roads: List<Road> = [],
  depots: List<Depot> = [],
  by_hand: List<(Lane, Lane)> = [],
}

fn Session.pick<T: Copy>(edit self, choices: [T]) -> T { choices[@rng.below(choices.size)] }

fn Session.any_end(edit self) -> RoadEnd {
  RoadEnd {
    junction: JunctionId(u64(@rng.below(6))),
    bearing: u16(@rng.below(24) * 1_500),
    height_cm: i32(@pick([0, 0, 0, 0, 200, -200, 600])),
  }
}

// Makes an edit, and checks that it changes nothing if it's refused.
fn Session.edit_once(edit self) {
  before = copy @network
  @try_an_edit() catch _ { expect @network == before }
  @by_hand.retain(((from, to)) => has_lane(@roads, from) and has_lane(@roads, to))
}

fn Session.try_an_edit(edit self) {
  id = RoadId(u64(@rng.below(12)))
  match @rng.below(12) {
    0..=4 => @put_road(id)
    5 => {
      _ = @network.remove_road(id)
      @roads.retain(drawn => drawn.id != id)
    }
    6..=9 => @add_exception()
    10 => {
      end = @any_end()
      depot = Depot {
        id: DepotId(u64(@depots.size)),
        junction: end.junction,
        height_cm: end.height_cm,
      }

      @network.put_depot(depot)
      @depots.push(depot)
    }
    else => @split(id)
  }
}

fn Session.put_road(edit self, id: RoadId) {
  start = @any_end()
  end = @any_end()
  var new = Road {
    id,
    start,
    end,
    forward_lanes: u8(@rng.below(5)),
    backward_lanes: u8(@rng.below(3)),
  }

  if @roads.first_where(drawn => drawn.id == id) is some(drawn) and @rng.below(3) > 0 {
    new = Road { ..new, start: drawn.start, end: drawn.end }
  }

  _ = @network.put_roads([new])
  @roads.retain(drawn => drawn.id != id)
  @roads.push(new)
}

fn Session.add_exception(edit self) {
  lanes = all_lanes(@roads)
  if lanes.is_empty() { return }
  from = @pick(lanes)
  onward = lanes_after(@roads, from)
  to = @pick(if onward.is_empty() { lanes } else { onward })
  item = @pick([connected(from, to), disconnected(from, to), banned(from.way, to.way)])
  @network.add_exception(item)
  if item is :connected(_) { @by_hand.push_unique((from, to)) }
  if item is :disconnected(_) { @by_hand.retain(pair => pair != (from, to)) }
}

// Rule 4.
fn Session.split(edit self, id: RoadId) {
  end = @any_end()
  new_road = RoadId(u64(@rng.below(24)))
  junction = JunctionId(u64(@rng.below(24)))
  before = @all_missed()
  @network.split_road(Split {
    road: id,
    new_road,
    junction,
    bearing: end.bearing,
    height_cm: end.height_cm,
  })

  expect @all_missed() == before

  @roads.retain(drawn => drawn.id != id)
  for half in [id, new_road] {
    @roads.push(@network.road(half) else panic("it was just made"))
  }

  for edit pair in @by_hand {
    if pair.0.way == Way { road: id, direction: :forward } { pair.0.way.road = new_road }
    if pair.1.way == Way { road: id, direction: :backward } { pair.1.way.road = new_road }
  }
}

fn Session.all_missed(self) -> List<List<DepotId>> {
  @depots.flat_map(origin => trucks.map(truck => missed_by(@network, origin, truck)))
}

fn missed_by(network: Network, origin: Depot, truck: Truck) -> List<DepotId> {
  network.unreachable_depots(origin.id, truck) catch _ { panic("the depot exists") }
}

fn played(seed: u64) -> Session {
  var session = Session { rng: random.new(seed) }
  for _ in 0..session.rng.below(70) { session.edit_once() }
  session
}

fn all_connections(network: Network) -> List<Connection> {
  network.junctions().flat_map(id => network.connections_at(id))
}

fn all_lanes(roads: [Road]) -> List<Lane> {
  var lanes = List<Lane>()
  for drawn in roads {
    for index in 0..drawn.forward_lanes {
      lanes.push(Lane { way: Way { road: drawn.id, direction: :forward }, index })
    }

    for index in 0..drawn.backward_lanes {
      lanes.push(Lane { way: Way { road: drawn.id, direction: :backward }, index })
    }
  }

  lanes
}

fn has_lane(roads: [Road], lane: Lane) -> Bool { all_lanes(roads).has(lane) }

// Where a lane ends, and where it begins.
fn head(roads: [Road], lane: Lane) -> RoadEnd { ends_of(roads, lane).1 }
fn tail(roads: [Road], lane: Lane) -> RoadEnd { ends_of(roads, lane).0 }

fn ends_of(roads: [Road], lane: Lane) -> (RoadEnd, RoadEnd) {
  drawn = roads.first_where(other => other.id == lane.way.road) else panic("the road exists")
  if lane.way.direction is :forward { (drawn.start, drawn.end) } else { (drawn.end, drawn.start) }
}

// The lanes that leave the junction at which this one arrives.
fn lanes_after(roads: [Road], from: Lane) -> List<Lane> {
  all_lanes(roads).filter(lane => tail(roads, lane).junction == head(roads, from).junction)
}

// A driver turns by more than 150 degrees between road ends that are less than 30 degrees apart.
fn is_too_sharp(roads: [Road], from: Lane, to: Lane) -> Bool {
  apart = (Int(head(roads, from).bearing) - tail(roads, to).bearing).abs()
  min(apart, 36_000 - apart) < 3_000
}

// Draws a connection as a straight line between two points on a circle round its junction.
fn chord(roads: [Road], found: Connection) -> ((F64, F64), (F64, F64)) {
  // Seen from above, a driver's right is anticlockwise on the way in, and clockwise on the way out.
  from = F64(head(roads, found.from).bearing) / 100.0 - F64(found.from.index) - 1.0
  to = F64(tail(roads, found.to).bearing) / 100.0 + F64(found.to.index) + 1.0
  (on_circle(from), on_circle(to))
}

fn on_circle(degrees: F64) -> (F64, F64) {
  (degrees.to_radians().sin(), degrees.to_radians().cos())
}

// Whether the ends of `b` are on opposite sides of the line through `a`.
fn separates(a: ((F64, F64), (F64, F64)), b: ((F64, F64), (F64, F64))) -> Bool {
  (p, q) = a
  sides = [b.0, b.1].map(r => (q.0 - p.0) * (r.1 - p.1) - (q.1 - p.1) * (r.0 - p.0))
  sides[0] * sides[1] < 0.0
}

fn is_at(end: RoadEnd, depot: Depot) -> Bool {
  end.junction == depot.junction and (end.height_cm - depot.height_cm).abs() <= 200
}

// Spreads out lane by lane until nothing changes.
fn Session.plainly_missed(
  self,
  connections: [Connection],
  origin: Depot,
  truck: Truck,
) -> List<DepotId> {
  lanes = all_lanes(@roads)
  var reached = Set.of(lanes.filter(lane => is_at(tail(@roads, lane), origin))), size = 0
  while size < reached.size {
    size = reached.size
    for found in connections {
      fits = (found.radius_cm else Int.max_value()) >= truck.turn_radius_cm
      if fits and reached.has(found.from) {
        reached.extend(lanes.filter(lane => lane.way == found.to.way))
      }
    }
  }

  yard = RoadEnd { junction: origin.junction, bearing: 0, height_cm: origin.height_cm }
  ends = [yard] + reached.map(lane => head(@roads, lane))
  @depots.filter(depot => not ends.any(end => is_at(end, depot))).map(depot => depot.id)
}

test "drawn on paper, generated connections from one approach don't cross" (seed: u64) {
  session = played(seed)
  generated = all_connections(session.network).filter(found => not found.is_by_hand)
  for a in generated {
    for b in generated.filter(other => other.from.way == a.from.way) {
      expect not separates(chord(session.roads, a), chord(session.roads, b))
    }
  }
}

test "connections run from the end of one lane to the start of another" (seed: u64) {
  session = played(seed)
  connections = all_connections(session.network)
  expect Set.of(connections.map(found => (found.from, found.to))).size == connections.size
  lanes = all_lanes(session.roads)
  for found in connections {
    expect lanes.has(found.from) and lanes.has(found.to)
    expect head(session.roads, found.from).junction == tail(session.roads, found.to).junction
  }

  stranded = lanes.filter(lane => {
    not connections.any(found => found.from == lane)
      and not session.depots.any(depot => is_at(head(session.roads, lane), depot))
  })

  expect Set.of(session.network.lanes_to_nowhere()) == Set.of(stranded)
}

test "an approach is connected to just its level exits that aren't too sharp" (seed: u64) {
  roads = played(seed).roads
  network = network_of(roads)
  for from in all_lanes(roads) {
    exits = lanes_after(roads, from).filter(to => {
      (head(roads, from).height_cm - tail(roads, to).height_cm).abs() <= 200
        and not is_too_sharp(roads, from, to)
    })

    connections = network.connections_from(from.way)
    expect Set.of(connections.map(found => found.to.way)) == Set.of(exits.map(to => to.way))
  }
}

test "banning the turns that are too sharp changes no connection" (seed: u64) {
  session = played(seed)
  var with_bans = copy session.network
  for from in all_lanes(session.roads) {
    for to in lanes_after(session.roads, from) {
      if is_too_sharp(session.roads, from, to) { with_bans.add_exception(banned(from.way, to.way)) }
    }
  }

  expect all_connections(with_bans) == all_connections(session.network)
}

test "each connection that was set by hand is shown or suspended" (seed: u64) {
  session = played(seed)
  shown = all_connections(session.network).filter(found => found.is_by_hand)
  suspended = session.network.suspended_exceptions().filter(item => item is :connected(_))
  expect shown.size + suspended.size == session.by_hand.size
  for (from, to) in session.by_hand {
    if head(session.roads, from).junction == tail(session.roads, to).junction {
      expect shown.any(found => found.from == from and found.to == to)
    } else {
      expect suspended.has(connected(from, to))
    }
  }
}

test "the unreachable depots are those that a plain search misses" (seed: u64) {
  session = played(seed)
  connections = all_connections(session.network)
  for origin in session.depots {
    for truck in trucks {
      expect missed_by(session.network, origin, truck)
        == session.plainly_missed(connections, origin, truck)
    }
  }
}

test "splitting any road changes no depot's reach" (seed: u64) {
  var session = played(seed)
  for drawn in copy session.roads {
    session.split(drawn.id) catch _ {}
  }
}

test "a map that's loaded in another order gives the same answers" (seed: u64) {
  session = played(seed)
  var loaded = network_of(session.roads.reversed())
  for item in session.network.all_exceptions().reversed() { loaded.restore_exception(item) }
  for depot in session.depots.reversed() { loaded.put_depot(depot) }
  expect all_connections(loaded) == all_connections(session.network)
  expect loaded.all_exceptions() == session.network.all_exceptions()
  expect loaded.lanes_to_nowhere() == session.network.lanes_to_nowhere()
  expect Session { ..session, network: loaded }.all_missed() == session.all_missed()
}
