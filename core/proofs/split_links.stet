// Why a split keeps every connection and its radius, and only adds straight ones through the cut.

part of junction

// A network before and after a split.
pub spec data Splitting {
  cut: Split,
  old_map: RoadMap,
  old_exceptions: Exceptions,
  map: RoadMap,
  exceptions: Exceptions,
}

pub spec fn Splitting.is_valid(self) -> Bool {
  road_map.is_split(@old_map, @map, @cut)
    and (every item: Exception {
      if @old_exceptions.has(item) { @is_old(item.link()) and @exceptions.has(@cut.carry(item)) }
    })
    and every item: Exception {
      if @exceptions.has(item) {
        any was: Exception { @old_exceptions.has(was) and item == @cut.carry(was) }
      }
    }
}

// Both of its roads were there before the split.
spec fn Splitting.is_old(self, link: Link) -> Bool {
  @old_map.roads.has(link.from.way.road) and @old_map.roads.has(link.to.way.road)
}

// The lanes that these were part of before the split.
pub spec fn Splitting.whole(self, link: Link) -> Link {
  Link {
    from: Lane { ..link.from, way: @cut.whole(link.from.way) },
    to: Lane { ..link.to, way: @cut.whole(link.to.way) },
  }
}

// Two lanes were connected, and still are under their new names, with the same radius.
pub spec fn Splitting.keeps(self, was: Link, now: Link) -> Bool {
  is_connected(@old_map, @old_exceptions, was)
    and is_connected(@map, @exceptions, now)
    and every radius: Int? {
      has_radius(@old_map, was, radius) == has_radius(@map, now, radius)
    }
}

pub proof fn split_loses_no_link(change: Splitting, link: Link) {
  require change.is_valid(), is_connected(change.old_map, change.old_exceptions, link)
  claim change.keeps(link, change.cut.carry_link(link))

  link_is_carried(change, link)
  radius_is_carried(change, link)
}

// A link that's new goes from one half to the other, in the same direction.
pub proof fn split_adds_no_turn(change: Splitting, link: Link) {
  spec was = change.whole(link)

  require change.is_valid(), is_connected(change.map, change.exceptions, link)

  claim was.from.way == was.to.way or change.keeps(was, link)

  prove is_drivable(change.map, link)
  if road_map.arrives_at(change.map.roads, link.from.way, change.cut.junction) {
    cut_has_no_exception(change, :connected(link))
    prove is_allowed(change.map, change.exceptions, link.from.way, link.to.way)
  } else {
    link_is_not_new(change, link)
  }
}

proof fn link_is_not_new(change: Splitting, link: Link) {
  spec was = change.whole(link)

  require change.is_valid(), is_connected(change.map, change.exceptions, link)
  require not road_map.arrives_at(change.map.roads, link.from.way, change.cut.junction)

  claim change.keeps(was, link)

  prove is_drivable(change.map, link)
  prove change.is_old(was) and change.cut.carry_link(was) == link
  link_is_carried(change, was)
  radius_is_carried(change, was)
}

// A lane has the same connections at its far end as before.
pub proof fn lane_keeps_its_links(change: Splitting, from: Lane) {
  require change.is_valid(), change.old_map.has_lane(from)
  claim every was: Link {
    if was.from == from and is_connected(change.old_map, change.old_exceptions, was) {
      change.keeps(was, change.cut.carry_link(was))
    }
  } by {
    split_loses_no_link(change, was)
  }

  claim every now: Link {
    if now.from == change.cut.carry_lane(from)
        and is_connected(change.map, change.exceptions, now) {
      change.whole(now).from == from and change.keeps(change.whole(now), now)
    }
  } by {
    link_is_not_new(change, now)
  }
}

// From a split lane's first half to its second.
pub spec fn Splitting.link_through(self, lane: Lane) -> Link {
  Link { from: Lane { ..lane, way: @cut.carry_exit(lane.way) }, to: @cut.carry_lane(lane) }
}

pub proof fn cut_is_straight(change: Splitting, lane: Lane) {
  spec link = change.link_through(lane)

  require change.is_valid(), lane.way.road == change.cut.road, change.old_map.has_lane(lane)

  claim is_connected(change.map, change.exceptions, link) and has_radius(change.map, link, none)

  Splitting { cut, map, exceptions, .. } = change
  cut_has_no_exception(change, :disconnected(link))
  cut_has_no_exception(change, :banned(Turn { from: link.from.way, to: link.to.way }))
  prove every exit: Way {
    is_allowed(map, exceptions, link.from.way, exit) == (exit == link.to.way)
  }

  lanes_carry_on(map, exceptions, link)

  approach = arm_of(map, link.from.way)
  exit = arm_of(map, link.to.way.opposite())
  turns.lane_in_line_is_straight(approach, exit, lane.index, map.corner_cm(cut.junction))
}

// If an approach's only exit is as wide as it is, each lane leads to the one with its number.
proof fn lanes_carry_on(map: RoadMap, exceptions: Exceptions, link: Link) {
  require every exit: Way {
    is_allowed(map, exceptions, link.from.way, exit) == (exit == link.to.way)
  }

  require map.lane_count(link.from.way) == map.lane_count(link.to.way)
  require map.has_lane(link.from), link.from.index == link.to.index
  claim generate(map, exceptions, link.from.way).has(link)

  prove is_allowed(map, exceptions, link.from.way, link.to.way)

  approach = arm_of(map, link.from.way)
  targets = targets_of(map, exceptions, approach, arms_at(map, approach.end.junction))
  exit = arm_of(map, link.to.way.opposite())
  prove targets.has(exit)
  prove every arm in targets { arm == exit }
  prove if targets.size > 1 { targets[0] == targets[1] }
  prove targets == [exit]
  prove every other in generate(map, exceptions, link.from.way) {
    other.from.index == other.to.index
  }

  prove leads_on(generate(map, exceptions, link.from.way), link.from.index)
}

proof fn cut_has_no_exception(change: Splitting, item: Exception) {
  require change.is_valid()
  require road_map.arrives_at(change.map.roads, item.link().from.way, change.cut.junction)
  claim not change.exceptions.has(item)
}

pub proof fn exception_is_carried(change: Splitting, item: Exception) {
  require change.is_valid(), change.is_old(item.link())
  claim change.exceptions.has(change.cut.carry(item)) == change.old_exceptions.has(item)
}

proof fn arms_are_carried(before: RoadMap, after: RoadMap, cut: Split, junction: JunctionId) {
  require road_map.is_split(before, after, cut), junction != cut.junction
  claim have_same_arms(before, after, junction, way => cut.carry_approach(way))

  prove every way: Way {
    if road_map.arrives_at(after.roads, way, junction) {
      road_map.arrives_at(before.roads, cut.whole(way), junction)
        and cut.carry_approach(cut.whole(way)) == way
    }
  }
}

pub proof fn pairing_is_carried(change: Splitting, from: Way) {
  require change.is_valid(), change.old_map.roads.has(from.road)
  claim generate(change.map, change.exceptions, change.cut.carry_approach(from))
    == generate(change.old_map, change.old_exceptions, from)
      .map(link => change.cut.carry_link(link))

  Splitting { cut, old_map, old_exceptions, map, exceptions } = change
  junction = arm_of(old_map, from).end.junction

  // The pairing only depends on the bans and the arms, and a split just renames both.
  prove every to: Way {
    if old_map.meet(from, to) {
      exceptions.has(cut.carry(:banned(Turn { from, to })))
        == old_exceptions.has(:banned(Turn { from, to }))
    }
  } by {
    exception_is_carried(change, :banned(Turn { from, to }))
  }

  arms_are_carried(old_map, map, cut, junction)
  generates_the_same(
    old_map,
    old_exceptions,
    map,
    exceptions,
    junction,
    from,
    way => cut.carry_approach(way),
  )
}

proof fn link_is_carried(change: Splitting, link: Link) {
  require change.is_valid(), change.is_old(link)
  claim is_connected(change.map, change.exceptions, change.cut.carry_link(link))
    == is_connected(change.old_map, change.old_exceptions, link)

  Splitting { cut, old_map, old_exceptions, .. } = change
  from = link.from.way
  exception_is_carried(change, :connected(link))
  exception_is_carried(change, :disconnected(link))
  pairing_is_carried(change, from)
  prove every other in generate(old_map, old_exceptions, from) {
    if cut.carry_link(other) == cut.carry_link(link) { other == link }
  }
}

proof fn radius_is_carried(change: Splitting, link: Link) {
  require change.is_valid(), change.is_old(link)
  claim every radius: Int? {
    has_radius(change.old_map, link, radius)
      == has_radius(change.map, change.cut.carry_link(link), radius)
  }

  radius_is_the_same(change.old_map, link, change.map, change.cut.carry_link(link))
}

// A turn at an old junction has the same radii as before, and is no more or less possible.
pub proof fn turn_is_carried(change: Splitting, from: Way, to: Way) {
  spec new_from = change.cut.carry_approach(from)
  spec new_to = change.cut.carry_exit(to)

  require change.is_valid(), change.old_map.roads.has(from.road), change.old_map.roads.has(to.road)

  claim is_possible(change.old_map, from, to) == is_possible(change.map, new_from, new_to)
  claim every radius: Int? {
    turn_has_radius(change.old_map, change.old_exceptions, from, to, radius)
      == turn_has_radius(change.map, change.exceptions, new_from, new_to, radius)
  }

  prove every was: Link {
    if was.from.way == from
        and was.to.way == to
        and is_connected(change.old_map, change.old_exceptions, was) {
      change.keeps(was, change.cut.carry_link(was))
    }
  } by {
    split_loses_no_link(change, was)
  }

  prove every now: Link {
    if now.from.way == new_from
        and now.to.way == new_to
        and is_connected(change.map, change.exceptions, now) {
      change.whole(now).from.way == from
        and change.whole(now).to.way == to
        and change.keeps(change.whole(now), now)
    }
  } by {
    link_is_not_new(change, now)
  }
}

// There's no U-turn at the cut.
pub proof fn cut_only_leads_on(change: Splitting, from: Way, to: Way) {
  require change.is_valid(), road_map.arrives_at(change.map.roads, from, change.cut.junction)
  claim every radius: Int? {
    if turn_has_radius(change.map, change.exceptions, from, to, radius) {
      is_possible(change.map, from, to)
    }
  }

  claim if is_possible(change.map, from, to) {
    change.cut.whole(from).road == change.cut.road
      and from == change.cut.carry_exit(change.cut.whole(from))
      and to == change.cut.carry_approach(change.cut.whole(from))
  }

  prove every link: Link {
    if link.from.way == from and is_connected(change.map, change.exceptions, link) {
      is_possible(change.map, from, link.to.way)
    }
  } by {
    cut_has_no_exception(change, :connected(link))
  }

  // The road's own two ends aren't at the cut.
  Splitting { cut, old_map, .. } = change
  prove not road_map.arrives_at(
    old_map.roads,
    Way { road: cut.road, direction: :forward },
    cut.junction,
  )
  prove not road_map.arrives_at(
    old_map.roads,
    Way { road: cut.road, direction: :backward },
    cut.junction,
  )
}
