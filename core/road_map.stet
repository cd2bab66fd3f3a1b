// Keeps the roads, and finds the ones that meet at a junction.

import ./problem { Problem }
import ./split { Split }
import ./road { JunctionId, Lane, Road, RoadEnd, RoadId, Way, full_circle }

// The radius of the curb between two roads that meet at a right angle, unless a designer sets it.
export const default_corner_cm = 800

pub type RoadMap {
  pub readonly roads: Map<RoadId, Road> = Map(),
  // The ways that arrive at each junction. That includes ways with no lanes, so there's one for
  // each road end.
  arrivals: Map<JunctionId, Set<Way>> = Map(),
  corners_cm: Map<JunctionId, u16> = Map(),
}
  claim every id: RoadId {
    if @roads.get(id) is some(found) { found.id == id }
  }
  claim every junction: JunctionId {
    every way: Way {
      is_listed(@arrivals, junction, way) == arrives_at(@roads, way, junction)
    }
  }

spec fn is_listed(arrivals: Map<JunctionId, Set<Way>>, junction: JunctionId, way: Way) -> Bool {
  arrivals.get(junction) is some(ways) and ways.has(way)
}

pub spec fn arrives_at(roads: Map<RoadId, Road>, way: Way, junction: JunctionId) -> Bool {
  roads.get(way.road) is some(found) and found.arrival(way.direction).junction == junction
}

pub fn RoadMap.new() -> RoadMap { RoadMap {} }

pub fn RoadMap.lane_count(self, way: Way) -> u8 {
  if @roads.get(way.road) is some(found) { found.lane_count(way.direction) } else { 0 }
}

pub fn RoadMap.has_lane(self, lane: Lane) -> Bool { lane.index < @lane_count(lane.way) }

// The end at which a way's traffic arrives.
pub fn RoadMap.arrival(self, way: Way) -> RoadEnd? {
  (try @roads.get(way.road)).arrival(way.direction)
}

// Whether `to` leaves the junction at which `from` arrives.
pub fn RoadMap.meet(self, from: Way, to: Way) -> Bool {
  @arrival(from) is some(a) and @arrival(to.opposite()) is some(b) and a.junction == b.junction
}

pub fn RoadMap.corner_cm(self, junction: JunctionId) -> u16 {
  @corners_cm.get(junction) else default_corner_cm
}

pub fn RoadMap.set_corner(edit self, junction: JunctionId, radius_cm: u16) {
  @corners_cm[junction] = radius_cm
}

// In order of their ids.
pub fn RoadMap.junctions(self) -> List<JunctionId> { @arrivals.keys().sorted() }

// A way for each road end at a junction, clockwise from north, and then from the lowest.
pub fn RoadMap.ways_into(self, junction: JunctionId) -> List<Way> {
  claim every way: Way { result.has(way) == arrives_at(@roads, way, junction) }
  claim every j in 0..result.size {
    every i in 0..j { result[i] != result[j] }
  }

  var ways = (@arrivals.get(junction) else return []).keys()
  ways.sort_by(way => {
    end = @roads[way.road].arrival(way.direction)
    (end.bearing, end.height_cm)
  })

  ways
}

// Fails unless the map would be sound with all of these roads put in it.
fn RoadMap.check(self, batch: [Road]) fails Problem {
  var ids = Set<RoadId>()
  for new in batch {
    if not ids.add(new.id) { fail :repeated_road(new.id) }
    if new.forward_lanes == 0 and new.backward_lanes == 0 { fail :no_lanes(new.id) }
    if max(new.start.bearing, new.end.bearing) >= full_circle { fail :bad_bearing(new.id) }
  }

  var taken = Map<JunctionId, List<RoadEnd>>()
  for new in batch {
    for end in [new.start, new.end] {
      edit ends = taken.get_or_insert_by(end.junction, () => @ends_except(end.junction, ids))
      if ends.any(other => other.overlaps(end)) { fail :overlapping_road(new.id) }
      ends.push(end)
    }
  }
}

fn RoadMap.ends_except(self, junction: JunctionId, ids: Set<RoadId>) -> List<RoadEnd> {
  staying = @ways_into(junction).filter(way => not ids.has(way.road))
  staying.map(way => @roads[way.road].arrival(way.direction))
}

// Whether putting this road in would take a lane away.
pub fn RoadMap.would_narrow(self, new: Road) -> Bool {
  @roads.get(new.id) is some(found)
    and (new.forward_lanes < found.forward_lanes or new.backward_lanes < found.backward_lanes)
}

// Checks the roads together, so that two of them can trade places, and puts them in.
pub fn RoadMap.put_all(edit self, batch: [Road]) fails Problem {
  claim if fails { identical(self, old self) }
  claim if not batch.any(new => (old self).would_narrow(new)) {
    every way: Way { @lane_count(way) >= (old self).lane_count(way) }
  }

  @check(batch)
  for new in batch { @put(new) }
}

pub fn RoadMap.split(edit self, cut: Split) fails Problem {
  claim if fails { identical(self, old self) }
  claim if succeeds {
    not (old @roads).has(cut.new_road)
      and (old @roads).get(cut.road) is some(whole)
      and @roads.get(cut.road) == cut.halves(whole)[0]
      and @roads.get(cut.new_road) == cut.halves(whole)[1]
  }

  claim every id: RoadId {
    id == cut.road or id == cut.new_road or @roads.get(id) == (old @roads).get(id)
  }

  whole = @roads.get(cut.road) else fail :unknown_road(cut.road)
  if @roads.has(cut.new_road) { fail :road_in_use(cut.new_road) }
  if @arrivals.has(cut.junction) { fail :junction_in_use(cut.junction) }
  if cut.bearing >= full_circle { fail :bad_bearing(cut.road) }

  halves = cut.halves(whole)
  @put(halves[0])
  @put(halves[1])
}

// Adds a road, or replaces the one that has its id.
fn RoadMap.put(edit self, new: Road) {
  claim every id: RoadId {
    @roads.get(id) == if id == new.id { new } else { (old @roads).get(id) }
  }

  @remove(new.id)
  @roads[new.id] = new
  attach(edit @arrivals, new.end.junction, Way { road: new.id, direction: :forward })
  attach(edit @arrivals, new.start.junction, Way { road: new.id, direction: :backward })
}

pub fn RoadMap.remove(edit self, id: RoadId) {
  claim not @roads.has(id)
  claim every other: RoadId { other == id or @roads.get(other) == (old @roads).get(other) }

  removed = @roads.swap_remove(id) else return
  detach(edit @arrivals, removed.end.junction, Way { road: id, direction: :forward })
  detach(edit @arrivals, removed.start.junction, Way { road: id, direction: :backward })
}

fn attach(edit arrivals: Map<JunctionId, Set<Way>>, junction: JunctionId, way: Way) {
  arrivals.get_or_insert(junction, Set()).add(way)
}

fn detach(edit arrivals: Map<JunctionId, Set<Way>>, junction: JunctionId, way: Way) {
  proved require is_listed(arrivals, junction, way)

  arrivals[junction].swap_remove(way)
  if arrivals[junction].is_empty() { arrivals.swap_remove(junction) }
}
