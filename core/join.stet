// What becomes of two roads' exceptions when the roads are joined into one.

import ./exceptions { Exception, Link, Turn }
import ./road { Lane, RoadId, Way }

// The second road starts at the junction where the first ends. The joined road has the first's id.
pub data Join { first: RoadId, second: RoadId }

// Whether a way arrives at the junction between the two roads.
pub fn Join.is_inward(self, way: Way) -> Bool {
  way.road == if way.direction is :forward { @first } else { @second }
}

// An exception goes with the junction. One that's suspended may have just one of its lanes there.
pub fn Join.drops(self, item: Exception) -> Bool {
  @is_inward(item.link().from.way) or @is_inward(item.link().to.way.opposite())
}

// A connection set by hand can't go unless it loses a lane, and only the second road's lanes go.
pub fn Join.is_blocked_by(self, item: Exception) -> Bool {
  :connected(link) = item else return false
  @drops(item) and link.from.way.road != @second and link.to.way.road != @second
}

// Any other stays where it is, under the joined road's id.
pub fn Join.carry(self, item: Exception) -> Exception {
  match item {
    :connected(link) => :connected(@carry_link(link))
    :disconnected(link) => :disconnected(@carry_link(link))
    :banned(turn) => :banned(Turn { from: @carry_way(turn.from), to: @carry_way(turn.to) })
  }
}

fn Join.carry_link(self, link: Link) -> Link {
  Link {
    from: Lane { ..link.from, way: @carry_way(link.from.way) },
    to: Lane { ..link.to, way: @carry_way(link.to.way) },
  }
}

fn Join.carry_way(self, way: Way) -> Way {
  if way.road == @second { Way { ..way, road: @first } } else { way }
}
