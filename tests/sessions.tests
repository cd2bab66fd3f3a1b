// Plays random editing sessions on small, crowded maps, for the tests in random/. What the designer
// has drawn is kept here too, in plain lists.

import random
import ../core/exceptions { Exception, Link }
import ../core/problem { Problem }
import ../core/reach { Depot }
import ../core/road { DepotId, JunctionId, Lane, Road, RoadEnd, RoadId, Way }
import ../core/split { Split }
import ../lanes { Network }
import ./maps {
  all_connections, backward_lane, banned, connected, disconnected, end_at, forward_lane,
}
import ./plain { all_lanes, has_lane, has_lanes, head, lanes_after, lanes_of, tail }

pub data Session {
  rng: random.Rng,
  network: Network = Network.new(),
  roads: List<Road> = [],
  corners_cm: Map<JunctionId, u16> = Map(),
  depots: List<Depot> = [],
  exceptions: List<Exception> = [],
}

pub fn Session.pick<T: Copy>(edit self, choices: [T]) -> T { choices[@rng.below(choices.size)] }

// Most ends are on a coarse grid, so that they tie and meet limits exactly. A few are just off it.
fn Session.any_end(edit self) -> RoadEnd {
  bearing = @rng.below(24) * 1_500 + @pick([0, 0, 0, 0, 0, 1])
  RoadEnd {
    junction: JunctionId(u64(@rng.below(6))),
    bearing: if @rng.below(50) == 0 { 36_000 } else { u16(bearing) },
    height_cm: i32(@pick([0, 0, 0, 0, 0, 200, 201, -200, 600])),
  }
}

// Now and then it's a junction that only a split gives a road to.
fn Session.any_junction(edit self) -> JunctionId {
  count = @pick([6, 6, 6, 24])
  JunctionId(u64(@rng.below(count)))
}

fn Session.edit_once(edit self) {
  id = RoadId(u64(@rng.below(12)))
  match @rng.below(38) {
    0..=7 => @put_roads([@any_road(id)])
    8..=9 => @put_several_roads()
    10 => @rotate_junction()
    11..=12 => @remove_road(id)
    13..=14 => @set_corner()
    15..=23 => @add_exception()
    24 => @remove_exception()
    25..=28 => @put_depot()
    29 => @remove_depot()
    30..=31 => @split(@any_cut(id))
    32 => @reset_corner()
    33..=34 => @reverse(id)
    else => @join_any(id)
  }

  @expect_just_what_is_drawn()
}

pub fn Session.expect_just_what_is_drawn(self) {
  expect have_same_items(@network.all_exceptions(), @exceptions)
  for number in 0..24 {
    other = RoadId(u64(number))
    expect @network.road(other) == @roads.first_where(drawn => drawn.id == other)
    junction = JunctionId(u64(number))
    expect @network.corner(junction) == (@corners_cm.get(junction) else 800)
  }
}

// Checks that an edit is accepted just if it's valid, and that it changes nothing otherwise.
fn Session.attempt(edit self, is_valid: Bool, change: fn(edit Network) fails Problem) {
  before = copy @network
  change(edit @network) catch _ {
    expect not is_valid and @network == before
    return
  }

  expect is_valid
}

pub fn have_same_items(a: [Exception], b: [Exception]) -> Bool {
  a.size == b.size and Set.of(a) == Set.of(b)
}

fn Session.any_road(edit self, id: RoadId) -> Road {
  start = @any_end()
  end = @any_end()
  new = Road { id, start, end, forward_lanes: u8(@rng.below(5)), backward_lanes: u8(@rng.below(3)) }
  if @roads.first_where(drawn => drawn.id == id) is some(drawn) and @rng.below(3) > 0 {
    return Road { ..new, start: drawn.start, end: drawn.end }
  }

  new
}

fn Session.put_roads(edit self, batch: [Road]) {
  roads = @roads.filter(drawn => not batch.any(new => new.id == drawn.id)) + batch
  is_valid = are_valid(roads)
  dropped = @exceptions.filter(item => not has_lanes(roads, item))
  @attempt(is_valid, network => {
    returned = network.put_roads(batch)
    expect have_same_items(returned, dropped)
  })

  if is_valid {
    @roads = roads
    @exceptions.retain(item => not dropped.has(item))
  }
}

fn are_valid(roads: [Road]) -> Bool {
  ends = roads.map(drawn => drawn.start) + roads.map(drawn => drawn.end)
  Set.of(roads.map(drawn => drawn.id)).size == roads.size
    and roads.all(drawn => drawn.forward_lanes > 0 or drawn.backward_lanes > 0)
    and ends.all(end => end.bearing < 36_000 and ends.count(other => coincide(end, other)) == 1)
}

fn coincide(a: RoadEnd, b: RoadEnd) -> Bool {
  (a.junction, a.bearing) == (b.junction, b.bearing) and (a.height_cm - b.height_cm).abs() <= 400
}

fn Session.put_several_roads(edit self) {
  var batch = List<Road>()
  for _ in 0..@rng.below(5) { batch.push(@any_road(RoadId(u64(@rng.below(12))))) }

  @put_roads(batch)
}

// A road may move into the place that another one leaves in the same edit.
fn Session.rotate_junction(edit self) {
  junction = @any_junction()
  angle = @rng.below(24) * 1_500
  var batch = @roads.filter(drawn => [drawn.start.junction, drawn.end.junction].has(junction))
  for edit drawn in batch {
    if drawn.start.junction == junction { rotate(edit drawn.start, angle) }
    if drawn.end.junction == junction { rotate(edit drawn.end, angle) }
  }

  @put_roads(batch)
}

fn rotate(edit end: RoadEnd, angle: Int) { end.bearing = u16((end.bearing + angle) % 36_000) }

fn Session.remove_road(edit self, id: RoadId) {
  is_drawn = @roads.any(drawn => drawn.id == id)
  @roads.retain(drawn => drawn.id != id)
  dropped = @exceptions.filter(item => not has_lanes(@roads, item))
  @attempt(is_drawn, network => {
    returned = network.remove_road(id)
    expect have_same_items(returned, dropped)
  })

  @exceptions.retain(item => not dropped.has(item))
}

fn Session.set_corner(edit self) {
  junction = @any_junction()
  radius_cm = u16(@pick([0, 300, 1_200, 5_000, 65_535]))
  @network.set_corner(junction, radius_cm)
  @corners_cm[junction] = radius_cm
}

fn Session.reset_corner(edit self) {
  junction = @any_junction()
  @network.reset_corner(junction)
  @corners_cm.swap_remove(junction)
}

// Its lanes mostly meet, and are often connected already. Now and then one of them isn't there.
fn Session.any_exception(edit self) -> Exception {
  lanes = all_lanes(@roads) + [forward_lane(u64(@rng.below(12)), 3)]
  from = @pick(lanes)
  onward = if has_lane(@roads, from) { lanes_after(@roads, from) } else { [] }
  joined = @network.connections_from(from.way).filter(found => found.from == from)
  choices = @pick([lanes, onward, onward, onward, joined.map(found => found.to)])
  to = @pick(if choices.is_empty() { lanes } else { choices })
  @pick([connected(from, to), disconnected(from, to), banned(from.way, to.way)])
}

pub fn Session.add_exception(edit self) {
  item = @any_exception()
  Link { from, to } = lanes_of(item)
  is_restored = @rng.below(4) == 0
  is_valid = has_lanes(@roads, item) and (is_restored or lanes_after(@roads, from).has(to))
  opposites = [connected(from, to), disconnected(from, to)]
  replaced =
    @exceptions.filter(other => other != item and opposites.has(other) and opposites.has(item))
  @attempt(is_valid, network => {
    returned = if is_restored {
      network.restore_exception(item)
    } else {
      network.add_exception(item)
    }

    expect returned == replaced
  })

  if not is_valid { return }
  @exceptions.retain(other => not replaced.has(other))
  @exceptions.push_unique(item)
}

fn Session.remove_exception(edit self) {
  other = @any_exception()
  item = @pick(@exceptions + [other])
  @attempt(@exceptions.has(item), network => network.remove_exception(item))
  @exceptions.retain(kept => kept != item)
}

fn Session.put_depot(edit self) {
  id = DepotId(u64(@rng.below(12)))
  junction = @any_junction()
  depot = Depot { id, junction, height_cm: @any_end().height_cm }
  @network.put_depot(depot)
  @depots = (@depots.filter(other => other.id != id) + [depot]).sorted_by(other => other.id)
}

fn Session.remove_depot(edit self) {
  id = DepotId(u64(@rng.below(12)))
  @attempt(@depots.any(depot => depot.id == id), network => network.remove_depot(id))
  @depots.retain(depot => depot.id != id)
}

pub fn Session.any_cut(edit self, id: RoadId) -> Split {
  new_road = u64(@rng.below(24))
  junction = u64(@rng.below(24))
  RoadEnd { bearing, height_cm, .. } = @any_end()
  maps.cut(u64(id), new_road, junction, bearing, height_cm)
}

pub fn Session.can_split(self, cut: Split) -> Bool {
  Split { road: id, new_road, junction, bearing, .. } = cut
  @roads.any(drawn => drawn.id == id)
    and @roads.all(drawn => drawn.id != new_road)
    and @roads.all(drawn => drawn.start.junction != junction and drawn.end.junction != junction)
    and @depots.all(depot => depot.junction != junction)
    and bearing < 36_000
}

pub fn Session.split(edit self, cut: Split) {
  is_valid = @can_split(cut)
  @attempt(is_valid, network => network.split_road(cut))
  if not is_valid { return }

  Split { road: id, new_road, junction, bearing, height_cm } = cut
  ahead = RoadEnd { junction, bearing, height_cm }
  at = @roads.find_where(drawn => drawn.id == id) else panic("the road is drawn")
  @roads.push(Road { ..@roads[at], id: new_road, start: ahead })
  @roads[at].end = ahead
  rotate(edit @roads[at].end, 18_000)

  for edit item in @exceptions {
    var link = lanes_of(item)
    if link.from.way == Way { road: id, direction: :forward } { link.from.way.road = new_road }
    if link.to.way == Way { road: id, direction: :backward } { link.to.way.road = new_road }
    item = with_lanes(item, link)
  }
}

fn with_lanes(item: Exception, link: Link) -> Exception {
  match item {
    :connected(_) => :connected(link)
    :disconnected(_) => :disconnected(link)
    :banned(_) => banned(link.from.way, link.to.way)
  }
}

// A split whose ids no random edit uses.
pub fn fresh_cut(drawn: Road) -> Split {
  unused = 100 + u64(drawn.id)
  maps.cut(u64(drawn.id), unused, unused, drawn.end.bearing, drawn.end.height_cm)
}

// The two roads mostly meet.
fn Session.join_any(edit self, id: RoadId) {
  onward = @roads.filter(next => {
    @roads.any(drawn => drawn.id == id and drawn.end.junction == next.start.junction)
  })

  other = RoadId(u64(@rng.below(24)))
  second = @pick(onward.map(next => next.id) + [other])
  @join(id, second)
}

fn Session.can_join(self, first_id: RoadId, second_id: RoadId) -> Bool {
  first = @roads.first_where(drawn => drawn.id == first_id) else return false
  second = @roads.first_where(drawn => drawn.id == second_id) else return false
  middle = first.end.junction
  ends = @roads.map(drawn => drawn.start) + @roads.map(drawn => drawn.end)
  (from, to) = (forward_lane(u64(first_id)), forward_lane(u64(second_id)))
  first_id != second_id
    and second.start.junction == middle
    and ends.count(end => end.junction == middle) == 2
    and @depots.all(depot => depot.junction != middle)
    and (first.forward_lanes, first.backward_lanes) == (second.forward_lanes, second.backward_lanes)
    and plain.turn_angle(@roads, from, to).abs() <= 3_000
    and plain.step_cm(@roads, from, to) <= 200
}

fn Session.is_at_junction(self, item: Exception, id: JunctionId) -> Bool {
  Link { from, to } = lanes_of(item)
  head(@roads, from).junction == id or tail(@roads, to).junction == id
}

// The hand-set connections that a join would drop though their lanes would still exist.
fn Session.in_the_way(self, first: RoadId, second: RoadId) -> List<Exception> {
  if not @can_join(first, second) { return [] }
  middle = head(@roads, forward_lane(u64(first))).junction
  left = @roads.filter(drawn => drawn.id != second)
  @network.all_exceptions().filter(
    item => item is :connected(_) and @is_at_junction(item, middle) and has_lanes(left, item)
  )
}

// Like a designer, this removes each connection that a refusal names, and tries again.
pub fn Session.join(edit self, first: RoadId, second: RoadId) {
  for item in @in_the_way(first, second) {
    before = copy @network
    expect @network.join_roads(first, second) fails :drops_connection(lanes_of(item))
    expect @network == before
    @network.remove_exception(item)
    @exceptions.retain(kept => kept != item)
  }

  is_valid = @can_join(first, second)
  var returned = List<Exception>()
  @attempt(is_valid, network => { returned = network.join_roads(first, second) })
  if not is_valid { return }

  (middle, end) = plain.ends_of(@roads, forward_lane(u64(second)))
  dropped = @exceptions.filter(item => @is_at_junction(item, middle.junction))
  expect have_same_items(returned, dropped)
  @exceptions.retain(item => not dropped.has(item))
  for edit item in @exceptions {
    var link = lanes_of(item)
    if link.from.way.road == second { link.from.way.road = first }
    if link.to.way.road == second { link.to.way.road = first }
    item = with_lanes(item, link)
  }

  @roads.retain(drawn => drawn.id != second)
  for edit drawn in @roads {
    if drawn.id == first { drawn.end = end }
  }
}

// Few sessions have two roads that can be joined. This splits a road, and then bends and raises the
// cut, at times by just too much for a join.
pub fn Session.split_and_bend(edit self, drawn: Road) {
  @split(fresh_cut(drawn))
  var second = @roads[@roads.size - 1]
  rotate(edit second.start, @pick([0, 1, 1_500, 3_000, 3_001, 32_999, 33_000]))
  second.start.height_cm += i32(@pick([0, 0, 0, 200, -200, 201, -201]))
  @put_roads([second])
}

pub fn Session.reverse(edit self, id: RoadId) {
  @attempt(@roads.any(drawn => drawn.id == id), network => network.reverse_road(id))
  for edit drawn in @roads {
    if drawn.id == id {
      swap(edit drawn.start, edit drawn.end)
      swap(edit drawn.forward_lanes, edit drawn.backward_lanes)
    }
  }

  @exceptions = @exceptions.map(item => turned_exception(item, id))
}

// A lane's name once a road has been reversed.
pub fn turned(lane: Lane, id: RoadId) -> Lane {
  if lane.way.road != id { return lane }
  if lane.way.direction is :forward {
    backward_lane(u64(id), lane.index)
  } else {
    forward_lane(u64(id), lane.index)
  }
}

pub fn turned_exception(item: Exception, id: RoadId) -> Exception {
  with_lanes(item, Link {
    from: turned(lanes_of(item).from, id),
    to: turned(lanes_of(item).to, id),
  })
}

pub fn played(seed: u64) -> Session {
  var session = Session { rng: random.new(seed) }
  for _ in 0..session.rng.below(110) { session.edit_once() }
  session
}

// Few sessions reopen a turn by themselves, so this one closes many and then widens some roads.
pub fn spoiled(seed: u64) -> Session {
  var session = played(seed)
  for found in all_connections(session.network) {
    if not found.is_by_hand and session.rng.below(2) == 0 {
      session.network.add_exception(disconnected(found.from, found.to))
      session.exceptions.push(disconnected(found.from, found.to))
    }
  }

  for drawn in copy session.roads {
    added = u8(session.rng.below(2))
    session.put_roads([Road { ..drawn, forward_lanes: drawn.forward_lanes + added }])
  }

  session
}

// Most sessions' routes are short. This one begins with a grid, where they're longer and often tie.
pub fn town(seed: u64) -> Session {
  var session = Session { rng: random.new(seed) }
  var ids = List.filled_by(24, id => RoadId(u64(id)))
  session.rng.shuffle(edit ids)
  for at, id in ids {
    (row, column) = (u64(at % 12 / 3), u64(at % 3))
    var ends = if at < 12 {
      [end_at(4 * row + column, 90), end_at(4 * row + column + 1, 270)]
    } else {
      [end_at(4 * column + row, 0), end_at(4 * column + row + 4, 180)]
    }

    session.rng.shuffle(edit ends)
    forward_lanes = u8(session.pick([1, 1, 2]))
    backward_lanes = u8(session.pick([0, 1, 1, 1]))
    session.put_roads([Road { id, start: ends[0], end: ends[1], forward_lanes, backward_lanes }])
  }

  for _ in 0..session.rng.below(40) { session.add_exception() }
  for _ in 0..session.rng.below(20) { session.set_corner() }
  for _ in 0..5 { session.put_depot() }
  session
}
