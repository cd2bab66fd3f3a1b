// What becomes of two roads' exceptions when the roads are joined into one.

import ./exceptions { Exception }
import ./renaming { Renaming }
import ./road { RoadId, Way }

// The second road starts at the junction where the first ends. The joined road has the first's id.
pub data Join { first: RoadId, second: RoadId }

// Whether a way arrives at the junction between the two roads.
pub fn Join.is_inward(self, way: Way) -> Bool {
  way.road == if way.direction is :forward { @first } else { @second }
}

// An exception goes with the junction. One that's suspended may have just one of its lanes there.
pub fn Join.drops(self, item: Exception) -> Bool {
  @is_inward(item.link().from.way) or @is_inward(item.link().to.way.opposite())
}

// A connection set by hand can't go unless it loses a lane, and only the second road's lanes go.
pub fn Join.is_blocked_by(self, item: Exception) -> Bool {
  :connected(link) = item else return false
  @drops(item) and link.from.way.road != @second and link.to.way.road != @second
}

// An exception that isn't dropped stays where it is, under the joined road's id.
pub Join is Renaming {
  fn carry_approach(self, way: Way) -> Way {
    if way.road == @second { Way { ..way, road: @first } } else { way }
  }
}
