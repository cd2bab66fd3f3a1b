// What becomes of a road's exceptions when the road is turned round.

import ./exceptions { Exception, Link, Turn }
import ./road { Lane, RoadId, Way }

// The road's forward lanes become its backward ones, and the reverse. No lane moves.
pub data Reversal { road: RoadId }

// An exception follows its lanes, so it stays at the same road ends.
pub fn Reversal.carry(self, item: Exception) -> Exception {
  match item {
    :connected(link) => :connected(@carry_link(link))
    :disconnected(link) => :disconnected(@carry_link(link))
    :banned(turn) => :banned(Turn { from: @carry_way(turn.from), to: @carry_way(turn.to) })
  }
}

pub fn Reversal.carry_link(self, link: Link) -> Link {
  Link { from: @carry_lane(link.from), to: @carry_lane(link.to) }
}

pub fn Reversal.carry_lane(self, lane: Lane) -> Lane { Lane { ..lane, way: @carry_way(lane.way) } }

pub fn Reversal.carry_way(self, way: Way) -> Way {
  if way.road == @road { way.opposite() } else { way }
}
