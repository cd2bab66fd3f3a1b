// What becomes of a road's exceptions when the road is turned round.

import ./renaming { Renaming }
import ./road { RoadId, Way }

// The road's forward lanes become its backward ones, and the reverse. No lane moves.
pub data Reversal { road: RoadId }

pub Reversal is Renaming {
  fn carry_approach(self, way: Way) -> Way {
    if way.road == @road { way.opposite() } else { way }
  }
}
