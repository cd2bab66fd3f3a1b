// What becomes of a road, and of its exceptions, when it's cut in two.

import ./exceptions { Exception }
import ./renaming { Renaming }
import ./road { JunctionId, Road, RoadEnd, RoadId, Way, full_circle, half_circle }

// The half from the road's start to the cut keeps the road's id. Both halves keep its lanes.
pub data Split {
  road: RoadId,
  // An unused id for the half from the cut to the road's end.
  new_road: RoadId,
  // An unused id for the cut.
  junction: JunctionId,
  // The way that forward traffic faces at the cut, in hundredths of a degree clockwise from north.
  bearing: u16,
  height_cm: i32,
}

// The halves are in line and level, so the cut is never a turn that could stop a truck.
pub fn Split.halves(self, whole: Road) -> [Road; 2] {
  ahead = RoadEnd { junction: @junction, bearing: @bearing, height_cm: @height_cm }
  behind = RoadEnd { ..ahead, bearing: u16((Int(@bearing) + half_circle) % full_circle) }
  [Road { ..whole, end: behind }, Road { ..whole, id: @new_road, start: ahead }]
}

// An exception stays at its junction, so one at the road's end passes to the new half.
pub Split is Renaming {
  fn carry_approach(self, way: Way) -> Way {
    if way == Way { road: @road, direction: :forward } {
      Way { ..way, road: @new_road }
    } else {
      way
    }
  }

  fn may_rename(self, item: Exception) -> Bool { @carry(item) != item }
}

// The way that this one was part of before the split.
pub spec fn Split.whole(self, way: Way) -> Way {
  if way.road == @new_road { Way { ..way, road: @road } } else { way }
}
