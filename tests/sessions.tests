// Plays random editing sessions on small, crowded maps, and holds the network to the rules in
// NOTES.md. What the designer has drawn is kept here too, in plain lists.

import random
import ../core/exceptions { Exception, Link }
import ../core/junction { Connection }
import ../core/limits { DepotLimits, Limit }
import ../core/problem { Problem }
import ../core/reach { Depot, Truck }
import ../core/road { DepotId, Direction, JunctionId, Lane, Road, RoadEnd, RoadId, Way }
import ../core/routes { Route }
import ../core/split { Split }
import ../lanes { Network }
import ./maps {
  all_connections, backward_lane, banned, connected, disconnected, end_at, forward_lane, network_of,
}
import ./plain {
  all_lanes, has_lane, has_lanes, head, is_at, is_too_sharp, is_within, lanes_after, lanes_in_order,
  lanes_of, tail,
}

const trucks: List<Truck> =
  [0, 300, 975, 1_300, 3_000, 1_000_000].map(radius => Truck { turn_radius_cm: u32(radius) })

type Session {
  rng: random.Rng,
  network: Network = Network.new(),
  roads: List<Road> = [],
  corners_cm: Map<JunctionId, u16> = Map(),
  depots: List<Depot> = [],
  exceptions: List<Exception> = [],
}

fn Session.pick<T: Copy>(edit self, choices: [T]) -> T { choices[@rng.below(choices.size)] }

// Most ends are on a coarse grid, so that they tie and meet limits exactly. A few are just off it.
fn Session.any_end(edit self) -> RoadEnd {
  bearing = @rng.below(24) * 1_500 + @pick([0, 0, 0, 0, 0, 1])
  RoadEnd {
    junction: JunctionId(u64(@rng.below(6))),
    bearing: if @rng.below(50) == 0 { 36_000 } else { u16(bearing) },
    height_cm: i32(@pick([0, 0, 0, 0, 0, 200, 201, -200, 600])),
  }
}

// Now and then it's a junction that only a split gives a road to.
fn Session.any_junction(edit self) -> JunctionId {
  count = @pick([6, 6, 6, 24])
  JunctionId(u64(@rng.below(count)))
}

fn Session.edit_once(edit self) {
  id = RoadId(u64(@rng.below(12)))
  match @rng.below(38) {
    0..=7 => @put_roads([@any_road(id)])
    8..=9 => @put_several_roads()
    10 => @rotate_junction()
    11..=12 => @remove_road(id)
    13..=14 => @set_corner()
    15..=23 => @add_exception()
    24 => @remove_exception()
    25..=28 => @put_depot()
    29 => @remove_depot()
    30..=31 => @split(@any_cut(id))
    32 => @reset_corner()
    33..=34 => @reverse(id)
    else => @join_any(id)
  }

  @expect_just_what_is_drawn()
}

fn Session.expect_just_what_is_drawn(self) {
  expect have_same_items(@network.all_exceptions(), @exceptions)
  for number in 0..24 {
    other = RoadId(u64(number))
    expect @network.road(other) == @roads.first_where(drawn => drawn.id == other)
    junction = JunctionId(u64(number))
    expect @network.corner(junction) == (@corners_cm.get(junction) else 800)
  }
}

// Checks that an edit is accepted just if it's valid, and that it changes nothing otherwise.
fn Session.attempt(edit self, is_valid: Bool, change: fn(edit Network) fails Problem) {
  before = copy @network
  change(edit @network) catch _ {
    expect not is_valid and @network == before
    return
  }

  expect is_valid
}

fn have_same_items(a: [Exception], b: [Exception]) -> Bool {
  a.size == b.size and Set.of(a) == Set.of(b)
}

fn Session.any_road(edit self, id: RoadId) -> Road {
  start = @any_end()
  end = @any_end()
  new = Road { id, start, end, forward_lanes: u8(@rng.below(5)), backward_lanes: u8(@rng.below(3)) }
  if @roads.first_where(drawn => drawn.id == id) is some(drawn) and @rng.below(3) > 0 {
    return Road { ..new, start: drawn.start, end: drawn.end }
  }

  new
}

fn Session.put_roads(edit self, batch: [Road]) {
  roads = @roads.filter(drawn => not batch.any(new => new.id == drawn.id)) + batch
  is_valid = are_valid(roads)
  dropped = @exceptions.filter(item => not has_lanes(roads, item))
  @attempt(is_valid, network => {
    returned = network.put_roads(batch)
    expect have_same_items(returned, dropped)
  })

  if is_valid {
    @roads = roads
    @exceptions.retain(item => not dropped.has(item))
  }
}

fn are_valid(roads: [Road]) -> Bool {
  ends = roads.map(drawn => drawn.start) + roads.map(drawn => drawn.end)
  Set.of(roads.map(drawn => drawn.id)).size == roads.size
    and roads.all(drawn => drawn.forward_lanes > 0 or drawn.backward_lanes > 0)
    and ends.all(end => end.bearing < 36_000 and ends.count(other => coincide(end, other)) == 1)
}

fn coincide(a: RoadEnd, b: RoadEnd) -> Bool {
  (a.junction, a.bearing) == (b.junction, b.bearing) and (a.height_cm - b.height_cm).abs() <= 400
}

fn Session.put_several_roads(edit self) {
  var batch = List<Road>()
  for _ in 0..@rng.below(5) { batch.push(@any_road(RoadId(u64(@rng.below(12))))) }

  @put_roads(batch)
}

// A road may move into the place that another one leaves in the same edit.
fn Session.rotate_junction(edit self) {
  junction = @any_junction()
  angle = @rng.below(24) * 1_500
  var batch = @roads.filter(drawn => [drawn.start.junction, drawn.end.junction].has(junction))
  for edit drawn in batch {
    if drawn.start.junction == junction { rotate(edit drawn.start, angle) }
    if drawn.end.junction == junction { rotate(edit drawn.end, angle) }
  }

  @put_roads(batch)
}

fn rotate(edit end: RoadEnd, angle: Int) { end.bearing = u16((end.bearing + angle) % 36_000) }

fn Session.remove_road(edit self, id: RoadId) {
  is_drawn = @roads.any(drawn => drawn.id == id)
  @roads.retain(drawn => drawn.id != id)
  dropped = @exceptions.filter(item => not has_lanes(@roads, item))
  @attempt(is_drawn, network => {
    returned = network.remove_road(id)
    expect have_same_items(returned, dropped)
  })

  @exceptions.retain(item => not dropped.has(item))
}

fn Session.set_corner(edit self) {
  junction = @any_junction()
  radius_cm = u16(@pick([0, 300, 1_200, 5_000, 65_535]))
  @network.set_corner(junction, radius_cm)
  @corners_cm[junction] = radius_cm
}

fn Session.reset_corner(edit self) {
  junction = @any_junction()
  @network.reset_corner(junction)
  @corners_cm.swap_remove(junction)
}

// Its lanes mostly meet, and are often connected already. Now and then one of them isn't there.
fn Session.any_exception(edit self) -> Exception {
  lanes = all_lanes(@roads) + [forward_lane(u64(@rng.below(12)), 3)]
  from = @pick(lanes)
  onward = if has_lane(@roads, from) { lanes_after(@roads, from) } else { [] }
  joined = @network.connections_from(from.way).filter(found => found.from == from)
  choices = @pick([lanes, onward, onward, onward, joined.map(found => found.to)])
  to = @pick(if choices.is_empty() { lanes } else { choices })
  @pick([connected(from, to), disconnected(from, to), banned(from.way, to.way)])
}

fn Session.add_exception(edit self) {
  item = @any_exception()
  Link { from, to } = lanes_of(item)
  is_restored = @rng.below(4) == 0
  is_valid = has_lanes(@roads, item) and (is_restored or lanes_after(@roads, from).has(to))
  opposites = [connected(from, to), disconnected(from, to)]
  replaced =
    @exceptions.filter(other => other != item and opposites.has(other) and opposites.has(item))
  @attempt(is_valid, network => {
    returned = if is_restored {
      network.restore_exception(item)
    } else {
      network.add_exception(item)
    }

    expect returned == replaced
  })

  if not is_valid { return }
  @exceptions.retain(other => not replaced.has(other))
  @exceptions.push_unique(item)
}

fn Session.remove_exception(edit self) {
  other = @any_exception()
  item = @pick(@exceptions + [other])
  @attempt(@exceptions.has(item), network => network.remove_exception(item))
  @exceptions.retain(kept => kept != item)
}

fn Session.put_depot(edit self) {
  id = DepotId(u64(@rng.below(12)))
  junction = @any_junction()
  depot = Depot { id, junction, height_cm: @any_end().height_cm }
  @network.put_depot(depot)
  @depots = (@depots.filter(other => other.id != id) + [depot]).sorted_by(other => other.id)
}

fn Session.remove_depot(edit self) {
  id = DepotId(u64(@rng.below(12)))
  @attempt(@depots.any(depot => depot.id == id), network => network.remove_depot(id))
  @depots.retain(depot => depot.id != id)
}

fn Session.any_cut(edit self, id: RoadId) -> Split {
  new_road = u64(@rng.below(24))
  junction = u64(@rng.below(24))
  RoadEnd { bearing, height_cm, .. } = @any_end()
  maps.cut(u64(id), new_road, junction, bearing, height_cm)
}

fn Session.can_split(self, cut: Split) -> Bool {
  Split { road: id, new_road, junction, bearing, .. } = cut
  @roads.any(drawn => drawn.id == id)
    and @roads.all(drawn => drawn.id != new_road)
    and @roads.all(drawn => drawn.start.junction != junction and drawn.end.junction != junction)
    and @depots.all(depot => depot.junction != junction)
    and bearing < 36_000
}

fn Session.split(edit self, cut: Split) {
  is_valid = @can_split(cut)
  @attempt(is_valid, network => network.split_road(cut))
  if not is_valid { return }

  Split { road: id, new_road, junction, bearing, height_cm } = cut
  ahead = RoadEnd { junction, bearing, height_cm }
  at = @roads.find_where(drawn => drawn.id == id) else panic("the road is drawn")
  @roads.push(Road { ..@roads[at], id: new_road, start: ahead })
  @roads[at].end = ahead
  rotate(edit @roads[at].end, 18_000)

  for edit item in @exceptions {
    var link = lanes_of(item)
    if link.from.way == Way { road: id, direction: :forward } { link.from.way.road = new_road }
    if link.to.way == Way { road: id, direction: :backward } { link.to.way.road = new_road }
    item = with_lanes(item, link)
  }
}

fn with_lanes(item: Exception, link: Link) -> Exception {
  match item {
    :connected(_) => :connected(link)
    :disconnected(_) => :disconnected(link)
    :banned(_) => banned(link.from.way, link.to.way)
  }
}

// A split whose ids no random edit uses.
fn fresh_cut(drawn: Road) -> Split {
  unused = 100 + u64(drawn.id)
  maps.cut(u64(drawn.id), unused, unused, drawn.end.bearing, drawn.end.height_cm)
}

// The two roads mostly meet.
fn Session.join_any(edit self, id: RoadId) {
  onward = @roads.filter(next => {
    @roads.any(drawn => drawn.id == id and drawn.end.junction == next.start.junction)
  })

  other = RoadId(u64(@rng.below(24)))
  second = @pick(onward.map(next => next.id) + [other])
  @join(id, second)
}

fn Session.can_join(self, first_id: RoadId, second_id: RoadId) -> Bool {
  first = @roads.first_where(drawn => drawn.id == first_id) else return false
  second = @roads.first_where(drawn => drawn.id == second_id) else return false
  middle = first.end.junction
  ends = @roads.map(drawn => drawn.start) + @roads.map(drawn => drawn.end)
  (from, to) = (forward_lane(u64(first_id)), forward_lane(u64(second_id)))
  first_id != second_id
    and second.start.junction == middle
    and ends.count(end => end.junction == middle) == 2
    and @depots.all(depot => depot.junction != middle)
    and (first.forward_lanes, first.backward_lanes) == (second.forward_lanes, second.backward_lanes)
    and plain.turn_angle(@roads, from, to).abs() <= 3_000
    and plain.step_cm(@roads, from, to) <= 200
}

fn Session.is_at_junction(self, item: Exception, id: JunctionId) -> Bool {
  Link { from, to } = lanes_of(item)
  head(@roads, from).junction == id or tail(@roads, to).junction == id
}

// The hand-set connections that a join would drop though their lanes would still exist.
fn Session.in_the_way(self, first: RoadId, second: RoadId) -> List<Exception> {
  if not @can_join(first, second) { return [] }
  middle = head(@roads, forward_lane(u64(first))).junction
  left = @roads.filter(drawn => drawn.id != second)
  @network.all_exceptions().filter(
    item => item is :connected(_) and @is_at_junction(item, middle) and has_lanes(left, item)
  )
}

// Like a designer, this removes each connection that a refusal names, and tries again.
fn Session.join(edit self, first: RoadId, second: RoadId) {
  for item in @in_the_way(first, second) {
    before = copy @network
    expect @network.join_roads(first, second) fails :drops_connection(lanes_of(item))
    expect @network == before
    @network.remove_exception(item)
    @exceptions.retain(kept => kept != item)
  }

  is_valid = @can_join(first, second)
  var returned = List<Exception>()
  @attempt(is_valid, network => { returned = network.join_roads(first, second) })
  if not is_valid { return }

  (middle, end) = plain.ends_of(@roads, forward_lane(u64(second)))
  dropped = @exceptions.filter(item => @is_at_junction(item, middle.junction))
  expect have_same_items(returned, dropped)
  @exceptions.retain(item => not dropped.has(item))
  for edit item in @exceptions {
    var link = lanes_of(item)
    if link.from.way.road == second { link.from.way.road = first }
    if link.to.way.road == second { link.to.way.road = first }
    item = with_lanes(item, link)
  }

  @roads.retain(drawn => drawn.id != second)
  for edit drawn in @roads {
    if drawn.id == first { drawn.end = end }
  }
}

// Few sessions have two roads that can be joined. This splits a road, and then bends and raises the
// cut, at times by just too much for a join.
fn Session.split_and_bend(edit self, drawn: Road) {
  @split(fresh_cut(drawn))
  var second = @roads[@roads.size - 1]
  rotate(edit second.start, @pick([0, 1, 1_500, 3_000, 3_001, 32_999, 33_000]))
  second.start.height_cm += i32(@pick([0, 0, 0, 200, -200, 201, -201]))
  @put_roads([second])
}

fn Session.reverse(edit self, id: RoadId) {
  @attempt(@roads.any(drawn => drawn.id == id), network => network.reverse_road(id))
  for edit drawn in @roads {
    if drawn.id == id {
      swap(edit drawn.start, edit drawn.end)
      swap(edit drawn.forward_lanes, edit drawn.backward_lanes)
    }
  }

  @exceptions = @exceptions.map(item => turned_exception(item, id))
}

// A lane's name once a road has been reversed.
fn turned(lane: Lane, id: RoadId) -> Lane {
  if lane.way.road != id { return lane }
  if lane.way.direction is :forward {
    backward_lane(u64(id), lane.index)
  } else {
    forward_lane(u64(id), lane.index)
  }
}

fn turned_exception(item: Exception, id: RoadId) -> Exception {
  with_lanes(item, Link {
    from: turned(lanes_of(item).from, id),
    to: turned(lanes_of(item).to, id),
  })
}

// Whether each exception that's drawn is listed as doubtful.
fn Session.doubts(self) -> List<Bool> {
  doubtful = @network.doubtful_exceptions()
  @exceptions.map(item => doubtful.has(item))
}

// The part of a lane that still ends where the whole of it did.
fn last_half(lane: Lane, cut: Split) -> Lane {
  if lane.way != Way { road: cut.road, direction: :forward } { return lane }
  Lane { ..lane, way: Way { road: cut.new_road, direction: :forward } }
}

fn Session.lane_warnings(self) -> List<List<Lane>> {
  trucks.map(truck => @network.tight_lanes(truck)) + [@network.lanes_to_nowhere()]
}

fn Session.all_missed(self) -> List<List<DepotId>> {
  @depots.flat_map(origin => trucks.map(truck => missed_by(@network, origin, truck)))
}

fn missed_by(network: Network, origin: Depot, truck: Truck) -> List<DepotId> {
  network.unreachable_depots(origin.id, truck) catch _ { panic("the depot exists") }
}

fn route_of(network: Network, from: Depot, to: Depot, truck: Truck) -> Route? {
  network.best_route(from.id, to.id, truck) catch _ { panic("the depots exist") }
}

fn Session.all_routes(self, truck: Truck) -> List<Route?> {
  @depots.flat_map(from => @depots.map(to => route_of(@network, from, to, truck)))
}

fn Session.all_mending(self, truck: Truck) -> List<(Int, Int, Int)?> {
  @all_routes(truck).map(found => found.map(route => plain.mending(route, truck)))
}

fn limits_from(network: Network, origin: Depot) -> List<DepotLimits> {
  network.depot_limits(origin.id) catch _ { panic("the depot exists") }
}

fn Session.all_limits(self) -> List<DepotLimits> {
  @depots.flat_map(origin => limits_from(@network, origin))
}

fn played(seed: u64) -> Session {
  var session = Session { rng: random.new(seed) }
  for _ in 0..session.rng.below(110) { session.edit_once() }
  session
}

// Few sessions reopen a turn by themselves, so this one closes many and then widens some roads.
fn spoiled(seed: u64) -> Session {
  var session = played(seed)
  for found in all_connections(session.network) {
    if not found.is_by_hand and session.rng.below(2) == 0 {
      session.network.add_exception(disconnected(found.from, found.to))
      session.exceptions.push(disconnected(found.from, found.to))
    }
  }

  for drawn in copy session.roads {
    added = u8(session.rng.below(2))
    session.put_roads([Road { ..drawn, forward_lanes: drawn.forward_lanes + added }])
  }

  session
}

// Most sessions' routes are short. This one begins with a grid, where they're longer and often tie.
fn town(seed: u64) -> Session {
  var session = Session { rng: random.new(seed) }
  var ids = List.filled_by(24, id => RoadId(u64(id)))
  session.rng.shuffle(edit ids)
  for at, id in ids {
    (row, column) = (u64(at % 12 / 3), u64(at % 3))
    var ends = if at < 12 {
      [end_at(4 * row + column, 90), end_at(4 * row + column + 1, 270)]
    } else {
      [end_at(4 * column + row, 0), end_at(4 * column + row + 4, 180)]
    }

    session.rng.shuffle(edit ends)
    forward_lanes = u8(session.pick([1, 1, 2]))
    backward_lanes = u8(session.pick([0, 1, 1, 1]))
    session.put_roads([Road { id, start: ends[0], end: ends[1], forward_lanes, backward_lanes }])
  }

  for _ in 0..session.rng.below(40) { session.add_exception() }
  for _ in 0..session.rng.below(20) { session.set_corner() }
  for _ in 0..5 { session.put_depot() }
  session
}

// Draws a connection as a straight line between two points on a circle round its junction. Lanes
// are drawn so narrow that those of roads 0.01 degrees apart don't mingle.
fn chord(roads: [Road], found: Connection) -> ((F64, F64), (F64, F64)) {
  // Seen from above, a driver's right is anticlockwise on the way in, and clockwise on the way out.
  from = F64(head(roads, found.from).bearing) / 100.0 - F64(found.from.index + 1) / 1_000.0
  to = F64(tail(roads, found.to).bearing) / 100.0 + F64(found.to.index + 1) / 1_000.0
  (on_circle(from), on_circle(to))
}

fn on_circle(degrees: F64) -> (F64, F64) {
  (degrees.to_radians().sin(), degrees.to_radians().cos())
}

// Whether the ends of `b` are on opposite sides of the line through `a`.
fn separates(a: ((F64, F64), (F64, F64)), b: ((F64, F64), (F64, F64))) -> Bool {
  (p, q) = a
  sides = [b.0, b.1].map(r => (q.0 - p.0) * (r.1 - p.1) - (q.1 - p.1) * (r.0 - p.0))
  sides[0] * sides[1] < 0.0
}

test "drawn on paper, generated connections from one approach don't cross" (seed: u64) {
  session = played(seed)
  generated = all_connections(session.network).filter(found => not found.is_by_hand)
  for a in generated {
    for b in generated.filter(other => other.from.way == a.from.way) {
      expect not separates(chord(session.roads, a), chord(session.roads, b))
    }
  }
}

test "connections run from the end of one lane to the start of another" (seed: u64) {
  session = played(seed)
  connections = all_connections(session.network)
  expect Set.of(connections.map(found => (found.from, found.to))).size == connections.size
  lanes = all_lanes(session.roads)
  for found in connections {
    expect lanes.has(found.from) and lanes.has(found.to)
    expect head(session.roads, found.from).junction == tail(session.roads, found.to).junction
  }

  stranded = lanes.filter(lane => {
    not connections.any(found => found.from == lane)
      and not session.depots.any(depot => is_at(head(session.roads, lane), depot))
  })

  expect Set.of(session.network.lanes_to_nowhere()) == Set.of(stranded)
}

test "an approach is connected to just its level exits that aren't too sharp" (seed: u64) {
  roads = played(seed).roads
  network = network_of(roads)
  for from in all_lanes(roads) {
    exits = lanes_after(roads, from).filter(to => {
      (head(roads, from).height_cm - tail(roads, to).height_cm).abs() <= 200
        and not is_too_sharp(roads, from, to)
    })

    connections = network.connections_from(from.way)
    expect Set.of(connections.map(found => found.to.way)) == Set.of(exits.map(to => to.way))
  }
}

test "the generated connections are the plain version's, whatever the exceptions" (seed: u64) {
  session = played(seed)
  for way in Set.of(all_lanes(session.roads).map(lane => lane.way)) {
    expected = plain.generated_links(session.roads, session.exceptions, way).filter(link => {
      not session.exceptions.has(:disconnected(link))
        and not session.exceptions.has(:connected(link))
    })

    generated = session.network.connections_from(way).filter(found => not found.is_by_hand)
    expect generated.map(found => Link { from: found.from, to: found.to }) == expected
  }
}

test "a connection's shape depends only on its two roads and its corner" (seed: u64) {
  session = played(seed)
  for found in all_connections(session.network) {
    ids = [found.from.way.road, found.to.way.road]
    var alone = network_of(session.roads.filter(drawn => ids.has(drawn.id)))
    junction = head(session.roads, found.from).junction
    alone.set_corner(junction, session.corners_cm.get(junction) else 800)
    alone.add_exception(connected(found.from, found.to))
    expect alone.connections_from(found.from.way).last() == Connection { ..found, is_by_hand: true }
    expect found.angle == plain.turn_angle(session.roads, found.from, found.to)
  }
}

test "banning the turns that are too sharp changes no connection" (seed: u64) {
  session = played(seed)
  var with_bans = copy session.network
  for from in all_lanes(session.roads) {
    for to in lanes_after(session.roads, from) {
      if is_too_sharp(session.roads, from, to) { with_bans.add_exception(banned(from.way, to.way)) }
    }
  }

  expect all_connections(with_bans) == all_connections(session.network)
}

test "each connection that was set by hand is shown or suspended" (seed: u64) {
  session = played(seed)
  shown = all_connections(session.network).filter(found => found.is_by_hand)
  by_hand = session.exceptions.filter(item => item is :connected(_))
  apart = session.exceptions.filter(item => {
    not lanes_after(session.roads, lanes_of(item).from).has(lanes_of(item).to)
  })

  expect have_same_items(session.network.suspended_exceptions(), apart)
  expect have_same_items(
    shown.map(found => connected(found.from, found.to)),
    by_hand.filter(item => not apart.has(item)),
  )
}

test "the unreachable depots are those that a plain search misses" (seed: u64) {
  session = played(seed)
  connections = all_connections(session.network)
  for origin in session.depots {
    for truck in trucks {
      expect missed_by(session.network, origin, truck)
        == plain.missed(session.roads, connections, origin, session.depots, truck)
    }
  }
}

test "the best routes are the plain version's" (seed: u64) {
  var session = each(played(seed), town(seed))
  truck = session.pick(trucks)
  turns = plain.all_turns(session.roads, all_connections(session.network), truck)
  for from in session.depots {
    candidates = plain.best_routes(session.roads, turns, from, truck)
    for to in session.depots {
      expect route_of(session.network, from, to, truck)
        == plain.route_between(session.roads, candidates, from, to)
    }
  }
}

test "the limits are the largest trucks that a plain search gets there and back" (seed: u64) {
  session = each(played(seed), town(seed))
  connections = all_connections(session.network)
  for origin in session.depots {
    expect limits_from(session.network, origin) == session.depots.map(depot => DepotLimits {
      depot: depot.id,
      there: plain.limit_between(session.roads, connections, origin, depot),
      back: plain.limit_between(session.roads, connections, depot, origin),
    })
  }
}

// Rule 5.
test "the answers about a depot agree" (seed: u64) {
  var session = each(played(seed), town(seed))
  truck = session.pick(trucks)
  for from in session.depots {
    missed = missed_by(session.network, from, truck)
    listed = limits_from(session.network, from)
    for at, to in session.depots {
      is_open = route_of(session.network, from, to, truck) is some(route)
        and route.turns.all(turn => turn.passage is :open(_))
      expect is_open != missed.has(to.id) and is_open == is_within(truck, listed[at].there)
    }
  }
}

// Rule 9.
test "a lane with no depot has a way out for a truck, is tight, or leads nowhere" (seed: u64) {
  session = played(seed)
  connections = all_connections(session.network)
  stranded = session.network.lanes_to_nowhere()
  lanes = lanes_in_order(session.roads).filter(lane => {
    not session.depots.any(depot => is_at(head(session.roads, lane), depot))
  })

  for truck in trucks {
    wide = connections.filter(found => plain.fits(truck, found))
    stuck = lanes.filter(lane => not wide.any(found => found.from == lane))
    expect stranded.all(lane => stuck.has(lane))
    expect session.network.tight_lanes(truck) == stuck.filter(lane => not stranded.has(lane))
  }
}

test "the doubtful exceptions are the plain version's, in the order of all of them" (seed: u64) {
  session = spoiled(seed)
  expect session.network.doubtful_exceptions() == session.network.all_exceptions()
    .filter(item => { plain.is_doubtful(session.roads, session.exceptions, item) })
}

test "removing the doubtful exceptions takes away just the connections between levels" (seed: u64) {
  session = spoiled(seed)
  var mended = copy session.network
  for item in session.network.doubtful_exceptions() { mended.remove_exception(item) }
  expect mended.doubtful_exceptions() == []
  expect all_connections(mended) == all_connections(session.network)
    .filter(found => { plain.step_cm(session.roads, found.from, found.to) <= 200 })
}

// Rule 4. A random cut is often refused, so each road gets a fresh one too.
test "splitting any road changes no depot's reach" (seed: u64) {
  var session = each(played(seed), spoiled(seed), town(seed))
  before = session.all_missed()
  for drawn in copy session.roads {
    for cut in [session.any_cut(drawn.id), fresh_cut(drawn)] {
      session.split(cut)
      expect session.all_missed() == before
    }
  }
}

// Rule 4.
test "splitting any road neither adds nor removes a warning" (seed: u64) {
  var session = each(played(seed), spoiled(seed), town(seed))
  var warned = session.lane_warnings()
  doubted = session.doubts()
  for drawn in copy session.roads {
    for cut in [session.any_cut(drawn.id), fresh_cut(drawn)] {
      if session.can_split(cut) {
        warned = warned.map(lanes => lanes.map(lane => last_half(lane, cut)))
      }

      session.split(cut)
      expect session.lane_warnings() == warned
      expect session.doubts() == doubted
    }
  }
}

// Rule 4.
test "splitting any road changes no limit, and no route's mending" (seed: u64) {
  var session = each(played(seed), town(seed))
  truck = session.pick(trucks)
  before = (session.all_limits(), session.all_mending(truck))
  for drawn in copy session.roads {
    session.network.split_road(fresh_cut(drawn))
    expect (session.all_limits(), session.all_mending(truck)) == before
  }
}

// Rule 10.
test "splitting roads and joining their halves, in any order, changes no answer" (seed: u64) {
  var session = each(spoiled(seed), town(seed))
  var network = copy session.network, cuts = session.roads.map(drawn => fresh_cut(drawn))
  for cut in cuts { network.split_road(cut) }
  session.rng.shuffle(edit cuts)
  for cut in cuts { expect network.join_roads(cut.road, cut.new_road) == [] }
  expect network == session.network
  session.expect_same_answers(network)
}

test "a join drops just its junction's exceptions, and is refused just as it should be" (
  seed: u64,
) {
  var session = played(seed)
  whole = copy session.roads.first_items(4)
  for drawn in whole { session.split_and_bend(drawn) }
  for _ in 0..40 { session.add_exception() }
  for drawn in whole {
    session.join(drawn.id, fresh_cut(drawn).new_road)
    session.expect_just_what_is_drawn()
  }
}

test "a join that drops nothing lowers no limit" (seed: u64) {
  var session = each(played(seed), town(seed))
  for drawn in copy session.roads.first_items(4) {
    session.split_and_bend(drawn)
    before = session.all_limits()
    session.join(drawn.id, fresh_cut(drawn).new_road)
    for at, now in session.all_limits() {
      expect is_no_lower(now.there, before[at].there) and is_no_lower(now.back, before[at].back)
    }
  }
}

fn is_no_lower(now: Limit, was: Limit) -> Bool {
  match was {
    :no_truck => true
    :up_to(largest) => is_within(largest, now)
    :any_truck => now is :any_truck
  }
}

// Rule 11.
test "reversing any road changes nothing but its lanes' names" (seed: u64) {
  var session = each(spoiled(seed), town(seed))
  truck = session.pick(trucks)
  for drawn in copy session.roads.first_items(4) {
    before = copy session
    id = drawn.id
    session.reverse(id)
    session.expect_just_what_is_drawn()

    expect Set.of(all_connections(session.network))
      == Set.of(all_connections(before.network).map(found => {
        Connection { ..found, from: turned(found.from, id), to: turned(found.to, id) }
      }))

    expect have_same_items(
      session.network.suspended_exceptions(),
      before.network.suspended_exceptions().map(item => turned_exception(item, id)),
    )
    expect session.lane_warnings()
      == before.lane_warnings().map(lanes => lanes.map(lane => turned(lane, id)))
    expect session.doubts() == before.doubts()
    expect session.all_limits() == before.all_limits()
    expect session.all_mending(truck) == before.all_mending(truck)
  }
}

test "reversing roads twice, in any order, changes no answer" (seed: u64) {
  var session = each(spoiled(seed), town(seed))
  var network = copy session.network, ids = (session.roads + session.roads).map(drawn => drawn.id)
  session.rng.shuffle(edit ids)
  for id in ids { network.reverse_road(id) }
  expect network == session.network
  session.expect_same_answers(network)
}

test "answers go junction by junction, and clockwise from north, with no repeats" (seed: u64) {
  session = played(seed)
  ends = session.roads.map(drawn => drawn.start) + session.roads.map(drawn => drawn.end)
  expect session.network.junctions() == Set.of(ends.map(end => end.junction)).keys().sorted()

  lanes = lanes_in_order(session.roads)
  stranded = session.network.lanes_to_nowhere()
  expect stranded == lanes.filter(lane => stranded.has(lane))

  approaches = lanes.filter(lane => lane.index == 0).map(lane => lane.way)
  expect all_connections(session.network)
    == approaches.flat_map(way => session.network.connections_from(way))
}

test "a map that's loaded in another order gives the same answers" (seed: u64) {
  session = played(seed)
  var loaded = network_of(session.roads.reversed())
  for item in session.network.all_exceptions().reversed() { loaded.restore_exception(item) }
  for id, radius_cm in session.corners_cm { loaded.set_corner(id, radius_cm) }
  for depot in session.depots.reversed() { loaded.put_depot(depot) }
  session.expect_same_answers(loaded)
}

fn Session.expect_same_answers(self, network: Network) {
  expect network.junctions() == @network.junctions()
  expect all_connections(network) == all_connections(@network)
  expect network.all_exceptions() == @network.all_exceptions()
  expect network.suspended_exceptions() == @network.suspended_exceptions()
  expect network.doubtful_exceptions() == @network.doubtful_exceptions()
  expect network.lanes_to_nowhere() == @network.lanes_to_nowhere()
  expect trucks.all(truck => network.tight_lanes(truck) == @network.tight_lanes(truck))

  other = Session { ..self, network }
  expect other.all_missed() == @all_missed()
  expect other.all_limits() == @all_limits()
  expect trucks.all(truck => other.all_routes(truck) == @all_routes(truck))
}
