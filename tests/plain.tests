// Slow, plain versions of the library's answers, which work on lists and call nothing in core/.

import ../core/exceptions { Exception, Link }
import ../core/junction { Connection }
import ../core/limits { Limit }
import ../core/passages { Passage, RouteTurn }
import ../core/reach { Depot, Truck }
import ../core/road { DepotId, Lane, Road, RoadEnd, Way }
import ../core/routes { Route }
import ./maps { banned }

pub fn all_lanes(roads: [Road]) -> List<Lane> {
  var lanes = List<Lane>()
  for drawn in roads {
    for index in 0..drawn.forward_lanes {
      lanes.push(Lane { way: Way { road: drawn.id, direction: :forward }, index })
    }

    for index in 0..drawn.backward_lanes {
      lanes.push(Lane { way: Way { road: drawn.id, direction: :backward }, index })
    }
  }

  lanes
}

// Junction by junction, and then clockwise from north, from the lowest and from the left.
pub fn lanes_in_order(roads: [Road]) -> List<Lane> {
  all_lanes(roads).sorted_by(lane => {
    end = head(roads, lane)
    (end.junction, end.bearing, end.height_cm, lane.index)
  })
}

pub fn has_lane(roads: [Road], lane: Lane) -> Bool { all_lanes(roads).has(lane) }

pub fn has_lanes(roads: [Road], item: Exception) -> Bool {
  has_lane(roads, lanes_of(item).from) and has_lane(roads, lanes_of(item).to)
}

// A way has a lane just if it has lane 0, so that one stands for a ban.
pub fn lanes_of(item: Exception) -> Link {
  match item {
    :connected(link) | :disconnected(link) => link
    :banned(turn) => Link {
      from: Lane { way: turn.from, index: 0 },
      to: Lane { way: turn.to, index: 0 },
    }
  }
}

// Where a lane ends, and where it begins.
pub fn head(roads: [Road], lane: Lane) -> RoadEnd { ends_of(roads, lane).1 }
pub fn tail(roads: [Road], lane: Lane) -> RoadEnd { ends_of(roads, lane).0 }

pub fn ends_of(roads: [Road], lane: Lane) -> (RoadEnd, RoadEnd) {
  drawn = roads.first_where(other => other.id == lane.way.road) else panic("the road exists")
  if lane.way.direction is :forward { (drawn.start, drawn.end) } else { (drawn.end, drawn.start) }
}

// The lanes that leave the junction at which this one arrives.
pub fn lanes_after(roads: [Road], from: Lane) -> List<Lane> {
  all_lanes(roads).filter(lane => tail(roads, lane).junction == head(roads, from).junction)
}

// A driver turns by more than 150 degrees between road ends that are less than 30 degrees apart.
pub fn is_too_sharp(roads: [Road], from: Lane, to: Lane) -> Bool {
  apart = (Int(head(roads, from).bearing) - tail(roads, to).bearing).abs()
  min(apart, 36_000 - apart) < 3_000
}

// How far a driver turns to the right.
pub fn turn_angle(roads: [Road], from: Lane, to: Lane) -> Int {
  heading = Int(head(roads, from).bearing) + 18_000
  var angle = tail(roads, to).bearing - heading
  while angle < -18_000 { angle += 36_000 }

  angle
}

fn is_possible(roads: [Road], from: Lane, to: Lane) -> Bool {
  head(roads, from).junction == tail(roads, to).junction
    and (head(roads, from).height_cm - tail(roads, to).height_cm).abs() <= 200
    and not is_too_sharp(roads, from, to)
}

data Exit { angle: Int, lanes: List<Lane>, share: Int = 0 }

fn is_straight(angle: Int) -> Bool { angle.abs() <= 3_000 }

// What's generated for an approach, from left to right, before any of it is disconnected.
pub fn generated_links(roads: [Road], exceptions: [Exception], approach: Way) -> List<Link> {
  lanes = all_lanes(roads)
  first_lanes = lanes.filter(lane => lane.index == 0)
  arriving = lanes.filter(lane => lane.way == approach)
  var exits = List<Exit>()
  for to in first_lanes {
    if is_possible(roads, arriving[0], to) and not exceptions.has(banned(approach, to.way)) {
      angle = turn_angle(roads, arriving[0], to)
      exits.push(Exit { angle, lanes: lanes.filter(lane => lane.way == to.way) })
    }
  }

  exits.sort_by(exit => {
    (not is_straight(exit.angle), -exit.lanes.size, exit.angle.abs(), exit.angle)
  })

  main_angle = (exits.first() else return []).angle
  deal(arriving.size, edit exits)

  var links = List<Link>()
  for exit in exits.sorted_by(exit => exit.angle) {
    taken = exits.filter(other => other.angle < exit.angle).sum(other => other.share)
    var own = copy arriving[taken..taken + exit.share]
    if own.is_empty() {
      own.push(arriving[if exit.angle < main_angle { taken } else { taken - 1 }])
    }

    others = first_lanes.filter(from => is_possible(roads, from, exit.lanes[0]))
    angles = others.map(from => turn_angle(roads, from, exit.lanes[0]))
    merges = angles.any(angle => is_straight(angle) and angle < exit.angle)
    links += if exit.angle > 3_000 or merges {
      paired_off(own.reversed(), exit.lanes.reversed()).reversed()
    } else {
      paired_off(own, exit.lanes)
    }
  }

  links
}

// The main exit comes first.
fn deal(lane_count: Int, edit exits: List<Exit>) {
  exits[0].share = if is_straight(exits[0].angle) {
    min(lane_count, exits[0].lanes.size)
  } else {
    1
  }

  for round in 1..=lane_count {
    waiting = exits.filter(exit => exit.share < round <= exit.lanes.size).map(exit => exit.angle)
    spare = lane_count - exits.sum(exit => exit.share)
    for edit exit in exits {
      if waiting.sorted().first_items(spare).has(exit.angle) { exit.share += 1 }
    }
  }

  exits[0].share += lane_count - exits.sum(exit => exit.share)
}

// Lanes that are left over merge into the last one.
fn paired_off(from: [Lane], to: [Lane]) -> List<Link> {
  List.filled_by(from.size, at => Link { from: from[at], to: to[min(at, to.size - 1)] })
}

// How far apart in height the end of one lane and the start of another are.
pub fn step_cm(roads: [Road], from: Lane, to: Lane) -> Int {
  (Int(head(roads, from).height_cm) - tail(roads, to).height_cm).abs()
}

pub fn is_doubtful(roads: [Road], exceptions: [Exception], item: Exception) -> Bool {
  Link { from, to } = lanes_of(item)
  if item is :banned(_) or not lanes_after(roads, from).has(to) { return false }
  if item is :connected(_) { return step_cm(roads, from, to) > 200 }

  turn = generated_links(roads, exceptions, from.way).filter(link => link.to.way == to.way)
  not turn.has(Link { from, to })
    and turn.any(
      link => not exceptions.has(:disconnected(link)) and not exceptions.has(:connected(link))
    )
}

pub fn is_at(end: RoadEnd, depot: Depot) -> Bool {
  end.junction == depot.junction and (end.height_cm - depot.height_cm).abs() <= 200
}

fn are_side_by_side(a: Depot, b: Depot) -> Bool {
  is_at(RoadEnd { junction: a.junction, bearing: 0, height_cm: a.height_cm }, b)
}

pub fn fits(truck: Truck, connection: Connection) -> Bool {
  (connection.radius_cm else Int.max_value()) >= truck.turn_radius_cm
}

// The depots that a truck can't reach. It spreads out lane by lane until nothing changes.
pub fn missed(
  roads: [Road],
  connections: [Connection],
  origin: Depot,
  depots: [Depot],
  truck: Truck,
) -> List<DepotId> {
  lanes = all_lanes(roads)
  var reached = Set.of(lanes.filter(lane => is_at(tail(roads, lane), origin))), size = 0
  while size < reached.size {
    size = reached.size
    for found in connections {
      if fits(truck, found) and reached.has(found.from) {
        reached.extend(lanes.filter(lane => lane.way == found.to.way))
      }
    }
  }

  ends = reached.map(lane => head(roads, lane))
  depots
    .filter(depot => not are_side_by_side(origin, depot) and not ends.any(end => is_at(end, depot)))
    .map(depot => depot.id)
}

// A limit can only be the radius of some connection, so this searches among those.
pub fn limit_between(roads: [Road], connections: [Connection], from: Depot, to: Depot) -> Limit {
  radii = Set.of(connections.filter_map(found => found.radius_cm) + [1 << 31]).keys().sorted()
  fitting = radii.partition_point(radius => {
    missed(roads, connections, from, [to], Truck { turn_radius_cm: u32(radius) }).is_empty()
  })

  if fitting == radii.size { return :any_truck }
  if fitting == 0 { :no_truck } else { :up_to(Truck { turn_radius_cm: u32(radii[fitting - 1]) }) }
}

pub fn is_within(truck: Truck, limit: Limit) -> Bool {
  match limit {
    :no_truck => false
    :up_to(largest) => truck.turn_radius_cm <= largest.turn_radius_cm
    :any_truck => true
  }
}

pub fn all_turns(roads: [Road], connections: [Connection], truck: Truck) -> List<RouteTurn> {
  var turns = List<RouteTurn>()
  for from in all_lanes(roads).filter(lane => lane.index == 0) {
    for to in lanes_after(roads, from).filter(lane => lane.index == 0) {
      joining = connections.filter(found => found.from.way == from.way and found.to.way == to.way)
      widest = joining.sorted_by(found => -(found.radius_cm else Int.max_value())).first()
      if widest is none and not is_possible(roads, from, to) { continue }
      is_open = joining.any(found => fits(truck, found))
      passage: Passage = match widest {
        some(found) => if is_open { :open(found) } else { :tight(found) }
        none => :closed
      }

      junction = head(roads, from).junction
      turns.push(RouteTurn { junction, from: from.way, to: to.way, passage })
    }
  }

  turns
}

// A route's closed turns, its tight turns and its total shortfall.
pub fn mending(route: Route, truck: Truck) -> (Int, Int, Int) {
  shortfalls = route.turns.filter_map(turn => {
    :tight(widest) = turn.passage else return none
    truck.turn_radius_cm - try widest.radius_cm
  })

  (route.turns.count(turn => turn.passage is :closed), shortfalls.size, shortfalls.sum())
}

fn rank(route: Route, truck: Truck) -> ((Int, Int, Int), Int, List<(u64, Bool)>) {
  ids = route.ways.reversed().map(way => (u64(way.road), way.direction is :backward))
  (mending(route, truck), route.ways.size, ids)
}

// The best route onto each way. It tries every turn after every route, until none gets better.
pub fn best_routes(roads: [Road], turns: [RouteTurn], origin: Depot, truck: Truck) -> List<Route> {
  starts = all_lanes(roads).filter(lane => is_at(tail(roads, lane), origin))
  var best = Map.of(starts, lane => (lane.way, Route { ways: [lane.way], turns: [] }))
  loop {
    before = copy best
    for turn in turns {
      so_far = before.get(turn.from) else continue
      longer = Route { ways: so_far.ways + [turn.to], turns: so_far.turns + [turn] }
      if best.get(turn.to) is some(known) and rank(known, truck) <= rank(longer, truck) { continue }
      best[turn.to] = longer
    }

    if best == before { return best.values().sorted_by(route => rank(route, truck)) }
  }
}

// The first of an origin's best routes that ends at a depot.
pub fn route_between(roads: [Road], candidates: [Route], from: Depot, to: Depot) -> Route? {
  if are_side_by_side(from, to) { return Route { ways: [], turns: [] } }
  candidates.first_where(route => {
    is_at(head(roads, Lane { way: route.ways[route.turns.size], index: 0 }), to)
  })
}
