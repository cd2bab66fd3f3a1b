// The words that the editor and the library share: roads, and the lanes on them.

// Every id is the editor's own.
pub type RoadId = distinct u64
pub type JunctionId = distinct u64
pub type DepotId = distinct u64

// Angles are whole hundredths of a degree, so that equal ones compare equal.
export const full_circle = 36_000
pub const half_circle = full_circle / 2

// Where a road meets a junction. A junction exists as soon as a road names it.
pub data RoadEnd {
  junction: JunctionId,
  // The direction in which the road leaves the junction, in hundredths of a degree clockwise from
  // north. It has to be less than 36,000.
  bearing: u16,
  // The elevation of the road's surface.
  height_cm: i32,
}

// A one-way road has no lanes in the other direction. Both ends may be at the same junction.
pub data Road { id: RoadId, start: RoadEnd, end: RoadEnd, forward_lanes: u8, backward_lanes: u8 }

// Forward is from a road's start to its end.
pub type Direction = forward | backward

// One direction of one road. It's an approach of the junction that it arrives at, and an exit of
// the junction that it leaves.
pub data Way { road: RoadId, direction: Direction }

// Lanes are numbered from the driver's left, starting at 0.
pub data Lane { way: Way, index: u8 }

pub fn Lane.sort_key(self) -> (RoadId, Int, u8) { (@way.road, Int(@way.direction), @index) }

pub fn Way.sort_key(self) -> (RoadId, Int) { (@road, Int(@direction)) }

pub fn Way.opposite(self) -> Way {
  Way { road: @road, direction: if @direction is :forward { :backward } else { :forward } }
}

pub fn Road.lane_count(self, direction: Direction) -> u8 {
  if direction is :forward { @forward_lanes } else { @backward_lanes }
}

// The end at which traffic in this direction arrives.
pub fn Road.arrival(self, direction: Direction) -> RoadEnd {
  if direction is :forward { @end } else { @start }
}

// The same road, drawn from its other end.
pub fn Road.reversed(self) -> Road {
  Road {
    id: @id,
    start: @end,
    end: @start,
    forward_lanes: @backward_lanes,
    backward_lanes: @forward_lanes,
  }
}

// Road ends that differ by more than this are on different levels, as at a bridge.
const max_step_cm = 200

pub fn are_level(a_cm: i32, b_cm: i32) -> Bool { (Int(a_cm) - b_cm).abs() <= max_step_cm }

// Whether two road ends lie on top of each other. If a third road were level with both, nothing
// would say which of the two is on its left.
pub fn RoadEnd.overlaps(self, other: RoadEnd) -> Bool {
  @junction == other.junction
    and @bearing == other.bearing
    and (Int(@height_cm) - other.height_cm).abs() <= 2 * max_step_cm
}
