// Why an approach's generated connections depend only on its bans and the shape of its junction,
// and not on the roads' ids or the order in which they were added.

part of junction

// A way of one map ends in the same place as a way of another, and their roads have the same lanes.
pub spec fn are_alike(a: RoadMap, was: Way, b: RoadMap, now: Way) -> Bool {
  a.arrival(was) == b.arrival(now)
    and a.lane_count(was) == b.lane_count(now)
    and a.lane_count(was.opposite()) == b.lane_count(now.opposite())
}

// Two maps have the same road ends at a junction, once the ways that arrive there are renamed.
pub spec fn have_same_arms(
  a: RoadMap,
  b: RoadMap,
  junction: JunctionId,
  rename: pure fn(Way) -> Way,
) -> Bool {
  (every way: Way {
    if road_map.arrives_at(a.roads, way, junction) { are_alike(a, way, b, rename(way)) }
  })
    and every way: Way {
      if road_map.arrives_at(b.roads, way, junction) {
        any was: Way {
          road_map.arrives_at(a.roads, was, junction) and rename(was) == way
        }
      }
    }
}

// An approach has the same bans, once the ways that arrive at its junction are renamed.
pub spec fn have_same_bans(
  map: RoadMap,
  a: Exceptions,
  b: Exceptions,
  from: Way,
  rename: pure fn(Way) -> Way,
) -> Bool {
  every to: Way {
    if map.meet(from, to) {
      a.has(:banned(Turn { from, to }))
        == b.has(:banned(Turn { from: rename(from), to: rename(to.opposite()).opposite() }))
    }
  }
}

pub spec fn renamed(link: Link, rename: pure fn(Way) -> Way) -> Link {
  Link {
    from: Lane { ..link.from, way: rename(link.from.way) },
    to: Lane { ..link.to, way: rename(link.to.way.opposite()).opposite() },
  }
}

spec fn renamed_arm(arm: Arm, rename: pure fn(Way) -> Way) -> Arm {
  Arm { ..arm, way_in: rename(arm.way_in) }
}

pub proof fn generates_the_same(
  a: RoadMap,
  exceptions_a: Exceptions,
  b: RoadMap,
  exceptions_b: Exceptions,
  junction: JunctionId,
  way: Way,
  rename: pure fn(Way) -> Way,
) {
  require road_map.arrives_at(a.roads, way, junction), have_same_arms(a, b, junction, rename)
  require have_same_bans(a, exceptions_a, exceptions_b, way, rename)
  claim generate(b, exceptions_b, rename(way))
    == generate(a, exceptions_a, way).map(link => renamed(link, rename))

  approach_a = arm_of(a, way)
  approach_b = arm_of(b, rename(way))
  prove approach_b == renamed_arm(approach_a, rename)

  arms_a = arms_at(a, junction)
  arms_b = arms_at(b, junction)
  prove every arm in arms_a { arms_b.has(renamed_arm(arm, rename)) }
  prove every was: Way {
    if road_map.arrives_at(a.roads, was, junction) { arms_a.has(arm_of(a, was)) }
  }

  prove are_renamed(arms_a, arms_b, rename)

  targets_a = targets_of(a, exceptions_a, approach_a, arms_a)
  targets_b = targets_of(b, exceptions_b, approach_b, arms_b)
  prove every arm in arms_a {
    is_allowed(a, exceptions_a, way, arm.way_in.opposite())
      == is_allowed(b, exceptions_b, rename(way), rename(arm.way_in).opposite())
  }

  prove are_renamed(targets_a, targets_b, rename)
  have_one_order(approach_a, targets_a, targets_b, rename)

  exits_are_the_same(approach_a, targets_a, arms_a, arms_b, rename)
  exits = exits_of(approach_a, targets_a, arms_a)
  prove exits_of(approach_b, targets_b, arms_b) == exits

  pairs = pairing.pair_lanes(approach_a.lanes_in, exits)
  steps_of_generate(a, exceptions_a, way, targets_a, exits)
  steps_of_generate(b, exceptions_b, rename(way), targets_b, exits)
  links_are_renamed(way, targets_a, targets_b, pairs, rename)
}

proof fn steps_of_generate(
  map: RoadMap,
  exceptions: Exceptions,
  way: Way,
  targets: [Arm],
  exits: [Exit],
) {
  require map.roads.has(way.road)

  spec approach = arm_of(map, way)
  spec arms = arms_at(map, approach.end.junction)

  require targets == targets_of(map, exceptions, approach, arms),
    exits == exits_of(approach, targets, arms)

  claim generate(map, exceptions, way)
    == links_of(way, targets, pairing.pair_lanes(approach.lanes_in, exits))
}

proof fn links_are_renamed(
  way: Way,
  a: [Arm],
  b: [Arm],
  pairs: [Pairing],
  rename: pure fn(Way) -> Way,
) {
  require b == a.map(arm => renamed_arm(arm, rename)), every pair in pairs { pair.exit < a.size }
  claim links_of(rename(way), b, pairs)
    == links_of(way, a, pairs).map(link => renamed(link, rename))
}

// The second list has the renamed arms of the first, in any order.
spec fn are_renamed(a: [Arm], b: [Arm], rename: pure fn(Way) -> Way) -> Bool {
  (every arm in a { b.has(renamed_arm(arm, rename)) }) and every arm in b {
    any was in a { arm == renamed_arm(was, rename) }
  }
}

proof fn have_one_order(approach: Arm, a: [Arm], b: [Arm], rename: pure fn(Way) -> Way) {
  require are_renamed(a, b, rename),
    are_left_to_right(approach, a),
    are_left_to_right(renamed_arm(approach, rename), b)
  claim b == a.map(arm => renamed_arm(arm, rename))

  same_members_sorted(
    b,
    a.map(arm => renamed_arm(arm, rename)),
    (left, right) => turns.angle(approach, left) < turns.angle(approach, right),
  )
}

proof fn exits_are_the_same(
  approach: Arm,
  targets: [Arm],
  a: [Arm],
  b: [Arm],
  rename: pure fn(Way) -> Way,
) {
  require are_renamed(a, b, rename), every arm in targets { arm.lanes_out > 0 }
  claim every arm in targets {
    exit_of(renamed_arm(approach, rename), renamed_arm(arm, rename), b) == exit_of(approach, arm, a)
  }
}

// A radius depends on the shape of its two road ends, and not on their names.
pub proof fn radius_is_the_same(a: RoadMap, was: Link, b: RoadMap, now: Link) {
  require are_alike(a, was.from.way, b, now.from.way)
  require are_alike(a, was.to.way.opposite(), b, now.to.way.opposite())
  require was.from.index == now.from.index, was.to.index == now.to.index
  require every at: JunctionId { a.corner_cm(at) == b.corner_cm(at) }
  claim every radius: Int? { has_radius(a, was, radius) == has_radius(b, now, radius) }

  // The estimate is given the same two arms, apart from their ids.
  if a.roads.has(was.from.way.road) and a.roads.has(was.to.way.road) {
    approach = arm_of(a, was.from.way)
    exit = arm_of(a, was.to.way.opposite())
    prove arm_of(b, now.from.way) == Arm { ..approach, way_in: now.from.way }
    prove arm_of(b, now.to.way.opposite()) == Arm { ..exit, way_in: now.to.way.opposite() }
    turns.radius_ignores_ids(
      approach,
      was.from.index,
      exit,
      was.to.index,
      a.corner_cm(approach.end.junction),
      now.from.way,
      now.to.way.opposite(),
    )
  }
}

// Neither the order in which a map was built, nor a corner, nor any exception but the approach's
// own bans changes how its lanes are paired.
pub proof fn only_roads_and_bans_matter(
  a: RoadMap,
  exceptions_a: Exceptions,
  b: RoadMap,
  exceptions_b: Exceptions,
  way: Way,
) {
  require every id: road.RoadId { a.roads.get(id) == b.roads.get(id) }
  require every to: Way {
    exceptions_a.has(:banned(Turn { from: way, to }))
      == exceptions_b.has(:banned(Turn { from: way, to }))
  }

  claim generate(a, exceptions_a, way) == generate(b, exceptions_b, way)

  if a.arrival(way) is some(end) {
    generates_the_same(a, exceptions_a, b, exceptions_b, end.junction, way, same => same)
  }
}
