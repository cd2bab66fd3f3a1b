// A plain model of the edits. Each one is made both to a network and to lists of what the designer
// has drawn, which predict whether it's refused and what it returns. sessions.tests chooses them.

import random
import ../core/exceptions { Exception, Link }
import ../core/problem { Problem }
import ../core/reach { Depot }
import ../core/road { DepotId, JunctionId, Lane, Road, RoadEnd, RoadId, Way }
import ../core/split { Split }
import ../lanes { Network }
import ./maps { backward_lane, banned, connected, disconnected, forward_lane }
import ./plain { has_lanes, head, lanes_after, lanes_of, tail }

pub data Session {
  // No edit here uses this. It lets a test go on making choices from the same seed.
  rng: random.Rng,
  network: Network = Network.new(),
  roads: List<Road> = [],
  corners_cm: Map<JunctionId, u16> = Map(),
  depots: List<Depot> = [],
  exceptions: List<Exception> = [],
}

pub fn Session.pick<T: Copy>(edit self, choices: [T]) -> T { choices[@rng.below(choices.size)] }

pub fn Session.expect_just_what_is_drawn(self) {
  expect have_same_items(@network.all_exceptions(), @exceptions)
  for number in 0..24 {
    other = RoadId(u64(number))
    expect @network.road(other) == @roads.first_where(drawn => drawn.id == other)
    junction = JunctionId(u64(number))
    expect @network.corner(junction) == (@corners_cm.get(junction) else 800)
  }
}

pub fn have_same_items(a: [Exception], b: [Exception]) -> Bool {
  a.size == b.size and Set.of(a) == Set.of(b)
}

// Checks that an edit is accepted just if it's valid, and that it changes nothing otherwise.
fn Session.attempt(edit self, is_valid: Bool, change: fn(edit Network) fails Problem) {
  before = copy @network
  change(edit @network) catch _ {
    expect not is_valid and @network == before
    return
  }

  expect is_valid
}

pub fn Session.put_roads(edit self, batch: [Road]) {
  roads = @roads.filter(drawn => not batch.any(new => new.id == drawn.id)) + batch
  is_valid = are_valid(roads)
  dropped = @exceptions.filter(item => not has_lanes(roads, item))
  @attempt(is_valid, network => {
    returned = network.put_roads(batch)
    expect have_same_items(returned, dropped)
  })

  if is_valid {
    @roads = roads
    @exceptions.retain(item => not dropped.has(item))
  }
}

fn are_valid(roads: [Road]) -> Bool {
  ends = roads.map(drawn => drawn.start) + roads.map(drawn => drawn.end)
  Set.of(roads.map(drawn => drawn.id)).size == roads.size
    and roads.all(drawn => drawn.forward_lanes > 0 or drawn.backward_lanes > 0)
    and ends.all(end => end.bearing < 36_000 and ends.count(other => coincide(end, other)) == 1)
}

fn coincide(a: RoadEnd, b: RoadEnd) -> Bool {
  (a.junction, a.bearing) == (b.junction, b.bearing) and (a.height_cm - b.height_cm).abs() <= 400
}

pub fn Session.remove_road(edit self, id: RoadId) {
  is_drawn = @roads.any(drawn => drawn.id == id)
  @roads.retain(drawn => drawn.id != id)
  dropped = @exceptions.filter(item => not has_lanes(@roads, item))
  @attempt(is_drawn, network => {
    returned = network.remove_road(id)
    expect have_same_items(returned, dropped)
  })

  @exceptions.retain(item => not dropped.has(item))
}

pub fn Session.can_split(self, cut: Split) -> Bool {
  Split { road: id, new_road, junction, bearing, .. } = cut
  @roads.any(drawn => drawn.id == id)
    and @roads.all(drawn => drawn.id != new_road)
    and @roads.all(drawn => drawn.start.junction != junction and drawn.end.junction != junction)
    and @depots.all(depot => depot.junction != junction)
    and bearing < 36_000
}

pub fn Session.split(edit self, cut: Split) {
  is_valid = @can_split(cut)
  @attempt(is_valid, network => network.split_road(cut))
  if not is_valid { return }

  Split { road: id, new_road, junction, bearing, height_cm } = cut
  ahead = RoadEnd { junction, bearing, height_cm }
  at = @roads.find_where(drawn => drawn.id == id) else panic("the road is drawn")
  @roads.push(Road { ..@roads[at], id: new_road, start: ahead })
  @roads[at].end = ahead
  rotate(edit @roads[at].end, 18_000)

  for edit item in @exceptions {
    var link = lanes_of(item)
    if link.from.way == Way { road: id, direction: :forward } { link.from.way.road = new_road }
    if link.to.way == Way { road: id, direction: :backward } { link.to.way.road = new_road }
    item = with_lanes(item, link)
  }
}

pub fn rotate(edit end: RoadEnd, angle: Int) { end.bearing = u16((end.bearing + angle) % 36_000) }

fn with_lanes(item: Exception, link: Link) -> Exception {
  match item {
    :connected(_) => :connected(link)
    :disconnected(_) => :disconnected(link)
    :banned(_) => banned(link.from.way, link.to.way)
  }
}

fn Session.can_join(self, first_id: RoadId, second_id: RoadId) -> Bool {
  first = @roads.first_where(drawn => drawn.id == first_id) else return false
  second = @roads.first_where(drawn => drawn.id == second_id) else return false
  middle = first.end.junction
  ends = @roads.map(drawn => drawn.start) + @roads.map(drawn => drawn.end)
  (from, to) = (forward_lane(u64(first_id)), forward_lane(u64(second_id)))
  first_id != second_id
    and second.start.junction == middle
    and ends.count(end => end.junction == middle) == 2
    and @depots.all(depot => depot.junction != middle)
    and (first.forward_lanes, first.backward_lanes) == (second.forward_lanes, second.backward_lanes)
    and plain.turn_angle(@roads, from, to).abs() <= 3_000
    and plain.step_cm(@roads, from, to) <= 200
}

fn Session.is_at_junction(self, item: Exception, id: JunctionId) -> Bool {
  Link { from, to } = lanes_of(item)
  head(@roads, from).junction == id or tail(@roads, to).junction == id
}

// The hand-set connections that a join would drop though their lanes would still exist.
fn Session.in_the_way(self, first: RoadId, second: RoadId) -> List<Exception> {
  if not @can_join(first, second) { return [] }
  middle = head(@roads, forward_lane(u64(first))).junction
  left = @roads.filter(drawn => drawn.id != second)
  @network.all_exceptions().filter(
    item => item is :connected(_) and @is_at_junction(item, middle) and has_lanes(left, item)
  )
}

// Like a designer, this removes each connection that a refusal names, and tries again.
pub fn Session.join(edit self, first: RoadId, second: RoadId) {
  for item in @in_the_way(first, second) {
    before = copy @network
    expect @network.join_roads(first, second) fails :drops_connection(lanes_of(item))
    expect @network == before
    @network.remove_exception(item)
    @exceptions.retain(kept => kept != item)
  }

  is_valid = @can_join(first, second)
  var returned = List<Exception>()
  @attempt(is_valid, network => { returned = network.join_roads(first, second) })
  if not is_valid { return }

  (middle, end) = plain.ends_of(@roads, forward_lane(u64(second)))
  dropped = @exceptions.filter(item => @is_at_junction(item, middle.junction))
  expect have_same_items(returned, dropped)
  @exceptions.retain(item => not dropped.has(item))
  for edit item in @exceptions {
    var link = lanes_of(item)
    if link.from.way.road == second { link.from.way.road = first }
    if link.to.way.road == second { link.to.way.road = first }
    item = with_lanes(item, link)
  }

  @roads.retain(drawn => drawn.id != second)
  for edit drawn in @roads {
    if drawn.id == first { drawn.end = end }
  }
}

pub fn Session.reverse(edit self, id: RoadId) {
  @attempt(@roads.any(drawn => drawn.id == id), network => network.reverse_road(id))
  for edit drawn in @roads {
    if drawn.id == id {
      swap(edit drawn.start, edit drawn.end)
      swap(edit drawn.forward_lanes, edit drawn.backward_lanes)
    }
  }

  @exceptions = @exceptions.map(item => turned_exception(item, id))
}

// A lane's name once a road has been reversed.
pub fn turned(lane: Lane, id: RoadId) -> Lane {
  if lane.way.road != id { return lane }
  if lane.way.direction is :forward {
    backward_lane(u64(id), lane.index)
  } else {
    forward_lane(u64(id), lane.index)
  }
}

pub fn turned_exception(item: Exception, id: RoadId) -> Exception {
  with_lanes(item, Link {
    from: turned(lanes_of(item).from, id),
    to: turned(lanes_of(item).to, id),
  })
}

pub fn Session.set_corner(edit self, junction: JunctionId, radius_cm: u16) {
  @network.set_corner(junction, radius_cm)
  @corners_cm[junction] = radius_cm
}

pub fn Session.reset_corner(edit self, junction: JunctionId) {
  @network.reset_corner(junction)
  @corners_cm.swap_remove(junction)
}

pub fn Session.add_exception(edit self, item: Exception, is_restored: Bool) {
  Link { from, to } = lanes_of(item)
  is_valid = has_lanes(@roads, item) and (is_restored or lanes_after(@roads, from).has(to))
  opposites = [connected(from, to), disconnected(from, to)]
  replaced =
    @exceptions.filter(other => other != item and opposites.has(other) and opposites.has(item))
  @attempt(is_valid, network => {
    returned = if is_restored {
      network.restore_exception(item)
    } else {
      network.add_exception(item)
    }

    expect returned == replaced
  })

  if not is_valid { return }
  @exceptions.retain(other => not replaced.has(other))
  @exceptions.push_unique(item)
}

pub fn Session.remove_exception(edit self, item: Exception) {
  @attempt(@exceptions.has(item), network => network.remove_exception(item))
  @exceptions.retain(kept => kept != item)
}

pub fn Session.put_depot(edit self, depot: Depot) {
  @network.put_depot(depot)
  @depots = (@depots.filter(other => other.id != depot.id) + [depot]).sorted_by(other => other.id)
}

pub fn Session.remove_depot(edit self, id: DepotId) {
  @attempt(@depots.any(depot => depot.id == id), network => network.remove_depot(id))
  @depots.retain(depot => depot.id != id)
}
