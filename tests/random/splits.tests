// What a split leaves as it was, on random maps. These all test rule 4.

import ../../core/road { Lane, Way }
import ../../core/split { Split }
import ../answers { all_limits, all_mending, all_missed, doubts, lane_warnings, trucks }
import ../sessions { any_cut, fresh_cut, played, spoiled, town }

// The part of a lane that still ends where the whole of it did.
fn last_half(lane: Lane, cut: Split) -> Lane {
  if lane.way != Way { road: cut.road, direction: :forward } { return lane }
  Lane { ..lane, way: Way { road: cut.new_road, direction: :forward } }
}

// A random cut is often refused, so each road gets a fresh one too.
test "splitting any road changes no depot's reach" (seed: u64) {
  var session = each(played(seed), spoiled(seed), town(seed))
  before = all_missed(session)
  for drawn in copy session.roads {
    for cut in [any_cut(edit session, drawn.id), fresh_cut(drawn)] {
      session.split(cut)
      expect all_missed(session) == before
    }
  }
}

test "splitting any road neither adds nor removes a warning" (seed: u64) {
  var session = each(played(seed), spoiled(seed), town(seed))
  var warned = lane_warnings(session)
  doubted = doubts(session)
  for drawn in copy session.roads {
    for cut in [any_cut(edit session, drawn.id), fresh_cut(drawn)] {
      if session.can_split(cut) {
        warned = warned.map(lanes => lanes.map(lane => last_half(lane, cut)))
      }

      session.split(cut)
      expect lane_warnings(session) == warned
      expect doubts(session) == doubted
    }
  }
}

test "splitting any road changes no limit, and no route's mending" (seed: u64) {
  var session = each(played(seed), town(seed))
  truck = session.pick(trucks)
  before = (all_limits(session), all_mending(session, truck))
  for drawn in copy session.roads {
    session.network.split_road(fresh_cut(drawn))
    expect (all_limits(session), all_mending(session, truck)) == before
  }
}
