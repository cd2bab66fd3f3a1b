// Why a split neither adds nor removes a warning: the old junctions keep their connections, and the
// cut has no exception, and a straight connection from each lane.

part of warnings

pub proof fn split_keeps_flaws(change: Splitting, flaw: Flaw) {
  require change.is_valid()
  claim every lane: Lane {
    has_flaw(change.map, change.exceptions, lane, flaw) == any was: Lane {
      lane == change.cut.carry_lane(was)
        and has_flaw(change.old_map, change.old_exceptions, was, flaw)
    }
  }

  Splitting { cut, old_map, old_exceptions, map, exceptions } = change

  // No flaw is lost.
  prove every was: Lane {
    if has_flaw(old_map, old_exceptions, was, flaw) {
      has_flaw(map, exceptions, cut.carry_lane(was), flaw)
    }
  } by {
    flaw_is_carried(change, was, flaw)
  }

  // No flaw is new.
  prove every lane: Lane {
    if has_flaw(map, exceptions, lane, flaw) {
      any was: Lane {
        lane == cut.carry_lane(was) and has_flaw(old_map, old_exceptions, was, flaw)
      }
    }
  } by {
    if road_map.arrives_at(map.roads, lane.way, cut.junction) {
      cut_has_no_flaw(change, lane, flaw)
    } else {
      flaw_is_carried(change, Lane { ..lane, way: cut.whole(lane.way) }, flaw)
    }
  }
}

proof fn cut_has_no_flaw(change: Splitting, lane: Lane, flaw: Flaw) {
  require change.is_valid(), change.map.has_lane(lane)
  require road_map.arrives_at(change.map.roads, lane.way, change.cut.junction)
  claim not has_flaw(change.map, change.exceptions, lane, flaw)

  whole = Lane { ..lane, way: change.cut.whole(lane.way) }
  junction.cut_is_straight(change, whole)
  prove change.link_through(whole).from == lane
}

proof fn flaw_is_carried(change: Splitting, was: Lane, flaw: Flaw) {
  require change.is_valid(), change.old_map.has_lane(was)
  claim has_flaw(change.map, change.exceptions, change.cut.carry_lane(was), flaw)
    == has_flaw(change.old_map, change.old_exceptions, was, flaw)

  Splitting { cut, old_map, old_exceptions, map, exceptions } = change
  now = cut.carry_lane(was)
  junction.lane_keeps_its_links(change, was)
  prove has_connection(map, exceptions, now) == has_connection(old_map, old_exceptions, was)
  if flaw is :tight(truck) {
    prove can_leave(map, exceptions, now, truck) == can_leave(old_map, old_exceptions, was, truck)
  }
}

pub proof fn split_keeps_doubts(change: Splitting) {
  require change.is_valid()
  claim every item: Exception {
    is_doubtful(change.map, change.exceptions, item) == any was: Exception {
      item == change.cut.carry(was) and is_doubtful(change.old_map, change.old_exceptions, was)
    }
  }

  Splitting { cut, old_map, old_exceptions, map, exceptions } = change
  prove every was: Exception {
    if old_exceptions.has(was) {
      is_doubtful(map, exceptions, cut.carry(was)) == is_doubtful(old_map, old_exceptions, was)
    }
  } by {
    doubt_is_carried(change, was)
  }
}

proof fn doubt_is_carried(change: Splitting, item: Exception) {
  require change.is_valid(), change.old_exceptions.has(item)
  claim is_doubtful(change.map, change.exceptions, change.cut.carry(item))
    == is_doubtful(change.old_map, change.old_exceptions, item)

  Splitting { cut, old_map, old_exceptions, map, exceptions } = change
  was = item.link()
  now = cut.carry_link(was)
  paired = junction.generate(old_map, old_exceptions, was.from.way)
  junction.pairing_is_carried(change, was.from.way)
  prove every link in paired {
    junction.is_decided(exceptions, cut.carry_link(link))
      == junction.is_decided(old_exceptions, link)
  } by {
    junction.exception_is_carried(change, :connected(link))
    junction.exception_is_carried(change, :disconnected(link))
  }

  prove every link in paired {
    (cut.carry_link(link).to.way == now.to.way) == (link.to.way == was.to.way)
  }

  prove junction.generate(map, exceptions, now.from.way).has(now) == paired.has(was)
  prove has_generated_connection(map, exceptions, now.from.way, now.to.way)
    == has_generated_connection(old_map, old_exceptions, was.from.way, was.to.way)
}
