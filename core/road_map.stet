// Keeps the roads, and finds the ones that meet at a junction.

import ./join { Join }
import ./problem { Problem }
import ./split { Split }
import ./road { JunctionId, Lane, Road, RoadEnd, RoadId, Way, are_level, full_circle }
import ./turns { Arm }

// The radius of the curb between two roads that meet at a right angle, unless a designer sets it.
export const default_corner_cm = 800

pub type RoadMap {
  pub readonly roads: Map<RoadId, Road> = Map(),
  // The ways that arrive at each junction. That includes ways with no lanes, so there's one for
  // each road end.
  arrivals: Map<JunctionId, Set<Way>> = Map(),
  corners_cm: Map<JunctionId, u16> = Map(),
}
  claim is_indexed(@roads, @arrivals)
  claim every id: RoadId {
    if @roads.get(id) is some(found) { is_valid(found) }
  }
  claim have_no_overlap(@roads)

spec fn is_indexed(roads: Map<RoadId, Road>, arrivals: Map<JunctionId, Set<Way>>) -> Bool {
  has_right_ids = every id: RoadId {
    if roads.get(id) is some(found) { found.id == id }
  }

  has_no_empty_junction = every junction: JunctionId {
    if arrivals.get(junction) is some(ways) { not ways.is_empty() }
  }

  has_right_ids and has_no_empty_junction and every junction: JunctionId {
    every way: Way {
      is_listed(arrivals, junction, way) == arrives_at(roads, way, junction)
    }
  }
}

spec fn is_valid(found: Road) -> Bool {
  found.forward_lanes + found.backward_lanes > 0
    and found.start.bearing < 36_000
    and found.end.bearing < 36_000
}

// Road ends that share a junction and a bearing are more than 4 m apart in height.
spec fn are_apart(a: RoadEnd, b: RoadEnd) -> Bool {
  a.junction != b.junction
    or a.bearing != b.bearing
    or not (-400 <= a.height_cm - b.height_cm <= 400)
}

spec fn have_no_overlap(roads: Map<RoadId, Road>) -> Bool {
  every a: Way {
    every b: Way {
      if a != b and roads.get(a.road) is some(first) and roads.get(b.road) is some(second) {
        are_apart(first.arrival(a.direction), second.arrival(b.direction))
      }
    }
  }
}

spec fn is_listed(arrivals: Map<JunctionId, Set<Way>>, junction: JunctionId, way: Way) -> Bool {
  arrivals.get(junction) is some(ways) and ways.has(way)
}

pub spec fn arrives_at(roads: Map<RoadId, Road>, way: Way, junction: JunctionId) -> Bool {
  roads.get(way.road) is some(found) and found.arrival(way.direction).junction == junction
}

pub fn RoadMap.new() -> RoadMap { RoadMap {} }

pub fn RoadMap.lane_count(self, way: Way) -> u8 {
  if @roads.get(way.road) is some(found) { found.lane_count(way.direction) } else { 0 }
}

pub fn RoadMap.has_lane(self, lane: Lane) -> Bool { lane.index < @lane_count(lane.way) }

// The end at which a way's traffic arrives.
pub fn RoadMap.arrival(self, way: Way) -> RoadEnd? {
  (try @roads.get(way.road)).arrival(way.direction)
}

// Whether `to` leaves the junction at which `from` arrives.
pub fn RoadMap.meet(self, from: Way, to: Way) -> Bool {
  @arrival(from) is some(a) and @arrival(to.opposite()) is some(b) and a.junction == b.junction
}

pub fn RoadMap.corner_cm(self, junction: JunctionId) -> u16 {
  @corners_cm.get(junction) else default_corner_cm
}

pub fn RoadMap.set_corner(edit self, junction: JunctionId, radius_cm: u16) {
  @corners_cm[junction] = radius_cm
}

pub fn RoadMap.reset_corner(edit self, junction: JunctionId) { @corners_cm.swap_remove(junction) }

pub spec fn RoadMap.has_road_at(self, junction: JunctionId) -> Bool {
  any way: Way { arrives_at(@roads, way, junction) }
}

// In order of their ids.
pub fn RoadMap.junctions(self) -> List<JunctionId> {
  claim every junction: JunctionId { result.has(junction) == @has_road_at(junction) }

  prove every junction, ways in @arrivals { is_listed(@arrivals, junction, ways.key_at(0)) }
  @arrivals.keys().sorted()
}

// A way for each road end at a junction, in an order that depends on how the map was built.
pub fn RoadMap.unsorted_ways_into(self, junction: JunctionId) -> List<Way> {
  claim every way: Way { result.has(way) == arrives_at(@roads, way, junction) }
  claim every j in 0..result.size {
    every i in 0..j { result[i] != result[j] }
  }

  (@arrivals.get(junction) else return []).keys()
}

// The same, clockwise from north, and then from the lowest.
pub fn RoadMap.ways_into(self, junction: JunctionId) -> List<Way> {
  claim every way: Way { result.has(way) == arrives_at(@roads, way, junction) }
  claim every j in 0..result.size {
    every i in 0..j { result[i] != result[j] }
  }

  var ways = @unsorted_ways_into(junction)
  ways.sort_by(way => {
    end = @roads[way.road].arrival(way.direction)
    (end.bearing, end.height_cm)
  })

  ways
}

spec fn have_own_ids(batch: [Road]) -> Bool {
  every j in 0..batch.size {
    every i in 0..j { batch[i].id != batch[j].id }
  }
}

spec fn is_replaced(batch: [Road], id: RoadId) -> Bool {
  any new in batch { new.id == id }
}

spec fn is_clear_of(new: Road, end: RoadEnd) -> Bool {
  are_apart(new.start, end) and are_apart(new.end, end)
}

// A road of the batch overlaps neither itself, nor an earlier one, nor one that stays on the map.
spec fn has_room(map: RoadMap, batch: [Road], at: Int) -> Bool {
  batch.get(at) is some(new)
    and are_apart(new.start, new.end)
    and (every i in 0..at {
      is_clear_of(new, batch[i].start) and is_clear_of(new, batch[i].end)
    })
    and every way: Way {
      if map.arrival(way) is some(end) and not is_replaced(batch, way.road) {
        is_clear_of(new, end)
      }
    }
}

// The map would be sound with all of these roads put in it.
pub spec fn can_put(map: RoadMap, batch: [Road]) -> Bool {
  have_own_ids(batch)
    and every at in 0..batch.size { is_valid(batch[at]) and has_room(map, batch, at) }
}

fn checked_ids(batch: [Road]) -> Set<RoadId> fails Problem {
  claim succeeds == (have_own_ids(batch) and every new in batch { is_valid(new) })
  claim if succeeds {
    every id: RoadId { result.has(id) == is_replaced(batch, id) }
  }

  var ids = Set<RoadId>()
  for at, new in batch {
    invariant every id: RoadId {
      ids.has(id) == any i in 0..at { batch[i].id == id }
    }

    if not ids.add(new.id) { fail :repeated_road(new.id) }
    if new.forward_lanes == 0 and new.backward_lanes == 0 { fail :no_lanes(new.id) }
    if max(new.start.bearing, new.end.bearing) >= full_circle { fail :bad_bearing(new.id) }
  }

  ids
}

fn RoadMap.check(self, batch: [Road]) fails Problem {
  claim succeeds == can_put(self, batch)

  var places = Places { moving: checked_ids(batch) }
  for at, new in batch {
    invariant every id: RoadId { places.moving.has(id) == is_replaced(batch, id) }
    invariant every i in 0..at { has_room(self, batch, i) }
    invariant every end: RoadEnd {
      places.has(self, end)
        == (stays(self, places.moving, end)
          or any i in 0..at { end == batch[i].start or end == batch[i].end })
    }

    if not (places.occupy(self, new.start) and places.occupy(self, new.end)) {
      prove not has_room(self, batch, at)
      fail :overlapping_road(new.id)
    }
  }
}

// The road ends that are in place partway through a batch. A junction's are only looked up once the
// batch touches it.
type Places { moving: Set<RoadId>, taken: Map<JunctionId, List<RoadEnd>> = Map() }

spec fn Places.has(self, map: RoadMap, end: RoadEnd) -> Bool {
  if @taken.get(end.junction) is some(ends) { ends.has(end) } else { stays(map, @moving, end) }
}

// Adds a road end, and returns whether it's clear of the others.
fn Places.occupy(edit self, map: RoadMap, end: RoadEnd) -> Bool {
  claim every other: RoadEnd {
    @has(map, other) == (other == end or (old self).has(map, other))
  }

  claim result == every other: RoadEnd {
    if (old self).has(map, other) { are_apart(end, other) }
  }

  edit ends = @taken.get_or_insert_by(end.junction, () => map.ends_except(end.junction, @moving))
  is_clear = not ends.any(other => other.overlaps(end))
  ends.push(end)
  is_clear
}

spec fn stays(map: RoadMap, moving: Set<RoadId>, end: RoadEnd) -> Bool {
  any way: Way { map.arrival(way) == end and not moving.has(way.road) }
}

fn RoadMap.ends_except(self, junction: JunctionId, ids: Set<RoadId>) -> List<RoadEnd> {
  claim every end: RoadEnd {
    result.has(end) == (end.junction == junction and stays(self, ids, end))
  }

  staying = @ways_into(junction).filter(way => not ids.has(way.road))
  staying.map(way => @roads[way.road].arrival(way.direction))
}

// Checks the roads together, so that two of them can trade places, and puts them in.
pub fn RoadMap.put_all(edit self, batch: [Road]) fails Problem {
  claim if fails { identical(self, old self) }
  claim succeeds == can_put(old self, batch)
  claim if succeeds {
    every new in batch { @roads.get(new.id) == new }
  }

  claim every id: RoadId {
    is_replaced(batch, id) or @roads.get(id) == (old @roads).get(id)
  }

  @check(batch)
  for at, new in batch {
    invariant is_indexed(@roads, @arrivals)
    invariant every i in 0..at { @roads.get(batch[i].id) == batch[i] }
    invariant every id: RoadId {
      is_replaced(batch, id) or @roads.get(id) == (old @roads).get(id)
    }

    put(edit @roads, edit @arrivals, new)
  }
}

// One road has become two that meet at an unused junction, and nothing else has changed.
pub spec fn is_split(before: RoadMap, after: RoadMap, cut: Split) -> Bool {
  not before.roads.has(cut.new_road)
    and before.roads.get(cut.road) is some(whole)
    and after.roads.get(cut.road) == cut.halves(whole)[0]
    and after.roads.get(cut.new_road) == cut.halves(whole)[1]
    and identical(after.corners_cm, before.corners_cm)
    and (every way: Way { not arrives_at(before.roads, way, cut.junction) })
    and every id: RoadId {
      id == cut.road or id == cut.new_road or after.roads.get(id) == before.roads.get(id)
    }
}

pub spec fn can_split(map: RoadMap, cut: Split) -> Bool {
  map.roads.has(cut.road)
    and not map.roads.has(cut.new_road)
    and not map.has_road_at(cut.junction)
    and cut.bearing < 36_000
}

pub fn RoadMap.split(edit self, cut: Split) fails Problem {
  claim if fails { identical(self, old self) } else { is_split(old self, self, cut) }
  claim succeeds == can_split(old self, cut)

  prove if @arrivals.get(cut.junction) is some(ways) {
    is_listed(@arrivals, cut.junction, ways.key_at(0))
  }

  whole = @roads.get(cut.road) else fail :unknown_road(cut.road)
  if @roads.has(cut.new_road) { fail :road_in_use(cut.new_road) }
  if @arrivals.has(cut.junction) { fail :junction_in_use(cut.junction) }
  if cut.bearing >= full_circle { fail :bad_bearing(cut.road) }

  halves = cut.halves(whole)
  put(edit @roads, edit @arrivals, halves[0])
  put(edit @roads, edit @arrivals, halves[1])
}

// Two roads with the same lanes meet within 30 degrees of straight and 2 m in height, at a junction
// that has no other road end.
pub spec fn can_join(map: RoadMap, pair: Join) -> Bool {
  pair.first != pair.second
    and map.roads.get(pair.first) is some(first)
    and map.roads.get(pair.second) is some(second)
    and first.end.junction == second.start.junction
    and first.forward_lanes == second.forward_lanes
    and first.backward_lanes == second.backward_lanes
    and 15_000 <= (Int(first.end.bearing) - second.start.bearing).abs() <= 21_000
    and -200 <= first.end.height_cm - second.start.height_cm <= 200
    and every way: Way {
      if arrives_at(map.roads, way, first.end.junction) {
        way == Way { road: pair.first, direction: :forward }
          or way == Way { road: pair.second, direction: :backward }
      }
    }
}

// The first road has taken the second's end, the second is gone, and no other road has changed.
pub spec fn is_join(before: RoadMap, after: RoadMap, pair: Join) -> Bool {
  before.roads.get(pair.first) is some(first)
    and before.roads.get(pair.second) is some(second)
    and after.roads.get(pair.first) == Road { ..first, end: second.end }
    and not after.roads.has(pair.second)
    and every id: RoadId {
      id == pair.first or id == pair.second or after.roads.get(id) == before.roads.get(id)
    }
}

// Checks that the roads allow a join, and returns the junction that would go.
pub fn RoadMap.check_join(self, pair: Join) -> JunctionId fails Problem {
  claim succeeds == can_join(self, pair)
  claim if succeeds { result == @roads[pair.first].end.junction }

  first = @roads.get(pair.first) else fail :unknown_road(pair.first)
  second = @roads.get(pair.second) else fail :unknown_road(pair.second)
  if pair.first == pair.second { fail :same_road(pair.first) }

  junction = first.end.junction
  if second.start.junction != junction { fail :roads_apart(pair) }
  if @unsorted_ways_into(junction).any(way => not pair.is_inward(way)) {
    fail :junction_has_other_road(junction)
  }

  if first.forward_lanes != second.forward_lanes or first.backward_lanes != second.backward_lanes {
    fail :lanes_differ(pair)
  }

  angle = turns.angle(Arm.of(first, :forward), Arm.of(second, :backward))
  if turns.kind_of(angle) is not :straight { fail :not_straight(pair) }
  if not are_level(first.end.height_cm, second.start.height_cm) { fail :not_level(pair) }
  junction
}

pub fn RoadMap.join(edit self, pair: Join) {
  proved require can_join(self, pair)
  claim is_join(old self, self, pair)

  whole = Road { ..@roads[pair.first], end: @roads[pair.second].end }
  take_out(edit @roads, edit @arrivals, pair.second)
  put(edit @roads, edit @arrivals, whole)
}

// One road's ends have swapped, as have its numbers of lanes, and nothing else has changed.
pub spec fn is_reversal(before: RoadMap, after: RoadMap, id: RoadId) -> Bool {
  before.roads.get(id) is some(was)
    and after.roads.get(id) is some(now)
    and (now.start, now.end) == (was.end, was.start)
    and (now.forward_lanes, now.backward_lanes) == (was.backward_lanes, was.forward_lanes)
    and identical(after.corners_cm, before.corners_cm)
    and every other: RoadId {
      other == id or after.roads.get(other) == before.roads.get(other)
    }
}

pub fn RoadMap.reverse(edit self, id: RoadId) fails Problem {
  claim if fails { identical(self, old self) } else { is_reversal(old self, self, id) }
  claim succeeds == (old @roads).has(id)

  drawn = @roads.get(id) else fail :unknown_road(id)
  put(edit @roads, edit @arrivals, drawn.reversed())
}

pub fn RoadMap.remove(edit self, id: RoadId) {
  claim not @roads.has(id)
  claim every other: RoadId { other == id or @roads.get(other) == (old @roads).get(other) }

  take_out(edit @roads, edit @arrivals, id)
}

// Adds a road, or replaces the one that has its id. It isn't a method, since roads may overlap
// partway through a batch.
fn put(edit roads: Map<RoadId, Road>, edit arrivals: Map<JunctionId, Set<Way>>, new: Road) {
  proved require is_indexed(roads, arrivals)
  claim is_indexed(roads, arrivals)
  claim every id: RoadId {
    roads.get(id) == if id == new.id { new } else { (old roads).get(id) }
  }

  take_out(edit roads, edit arrivals, new.id)
  roads[new.id] = new
  attach(edit arrivals, new.end.junction, Way { road: new.id, direction: :forward })
  attach(edit arrivals, new.start.junction, Way { road: new.id, direction: :backward })
}

fn take_out(edit roads: Map<RoadId, Road>, edit arrivals: Map<JunctionId, Set<Way>>, id: RoadId) {
  proved require is_indexed(roads, arrivals)
  claim is_indexed(roads, arrivals)
  claim not roads.has(id)
  claim every other: RoadId { other == id or roads.get(other) == (old roads).get(other) }

  removed = roads.swap_remove(id) else return
  detach(edit arrivals, removed.end.junction, Way { road: id, direction: :forward })
  detach(edit arrivals, removed.start.junction, Way { road: id, direction: :backward })
}

fn attach(edit arrivals: Map<JunctionId, Set<Way>>, junction: JunctionId, way: Way) {
  arrivals.get_or_insert(junction, Set()).add(way)
}

fn detach(edit arrivals: Map<JunctionId, Set<Way>>, junction: JunctionId, way: Way) {
  proved require is_listed(arrivals, junction, way)

  arrivals[junction].swap_remove(way)
  if arrivals[junction].is_empty() { arrivals.swap_remove(junction) }
}
