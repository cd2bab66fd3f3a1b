// How exceptions follow their lanes through an edit that renames them: a split, a join or a
// reversal. Each of those says what becomes of a way.

import ./exceptions { Exception, Exceptions, Link, Turn }
import ./road { Lane, RoadId, Way }

pub trait Renaming {
  // The way that now arrives where this one did.
  pure carry_approach(self, way: Way) -> Way

  // This is only for speed. An edit that leaves many of its road's exceptions alone says which.
  pure may_rename(self, _item: Exception) -> Bool { true }
}

// The way that now leaves from where this one did.
pub fn Renaming.carry_exit(self, way: Way) -> Way { @carry_approach(way.opposite()).opposite() }

// The lane that now ends where this one did.
pub spec fn Renaming.carry_lane(self, lane: Lane) -> Lane {
  Lane { ..lane, way: @carry_approach(lane.way) }
}

pub fn Renaming.carry_link(self, link: Link) -> Link {
  Link {
    from: Lane { ..link.from, way: @carry_approach(link.from.way) },
    to: Lane { ..link.to, way: @carry_exit(link.to.way) },
  }
}

// An exception stays at the same road ends, under its lanes' new names.
pub fn Renaming.carry(self, item: Exception) -> Exception {
  match item {
    :connected(link) => :connected(@carry_link(link))
    :disconnected(link) => :disconnected(@carry_link(link))
    :banned(turn) => :banned(Turn { from: @carry_approach(turn.from), to: @carry_exit(turn.to) })
  }
}

// Gives every exception its new name. Only those on the renamed road need to be looked at.
pub fn Renaming.carry_all(self, edit all: Exceptions, renamed: RoadId) {
  proved require every item: Exception {
    (item.is_on(renamed) and @may_rename(item)) or @carry(item) == item
  }

  claim every item: Exception {
    if (old all).has(item) { all.has(@carry(item)) }
  }

  claim every item: Exception {
    if all.has(item) {
      any was: Exception { (old all).has(was) and item == @carry(was) }
    }
  }

  // They're all taken out first, since two may trade names.
  moving = all.extract([renamed], item => @may_rename(item))
  for item in moving { all.add(@carry(item)) }
}
