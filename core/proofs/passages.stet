// Why an approach's connections show just what each turn needs, and why a split doesn't change
// that.

part of passages

pub spec fn Passage.need(self, truck: Truck) -> Need {
  match self {
    :open(_) => :nothing
    :tight(_) => :widening(shortfall_cm(self, truck))
    :closed => :reopening
  }
}

// The turn needs what its passage says, and nothing else.
pub spec fn is_needed(driver: Driver, turn: RouteTurn) -> Bool {
  not (turn.passage is :tight(widest) and driver.truck.can_drive(widest))
    and turn_needs(driver, turn.from, turn.to, turn.passage.need(driver.truck))
    and every need: Need {
      if turn_needs(driver, turn.from, turn.to, need) { need == turn.passage.need(driver.truck) }
    }
}

pub proof fn turn_is_needed(driver: Driver, turn: RouteTurn) {
  require is_turn(driver, turn)
  claim is_needed(driver, turn)

  can_turn_if_wide(driver, turn.from, turn.to)
}

proof fn can_turn_if_wide(driver: Driver, from: Way, to: Way) {
  claim driver.can_turn(from, to) == any radius_cm: Int? {
    junction.turn_has_radius(driver.map, driver.exceptions, from, to, radius_cm)
      and if radius_cm is some(radius) { radius >= driver.truck.turn_radius_cm }
  }
}

proof fn turns_are_listed(driver: Driver, from: Way, connections: [Connection]) {
  require junction.are_complete(driver.map, driver.exceptions, from, connections)
  require every found in connections {
    junction.has_radius(driver.map, found.link(), found.radius_cm)
  }

  claim every to: Way {
    every radius_cm: Int? {
      junction.turn_has_radius(driver.map, driver.exceptions, from, to, radius_cm)
        == any found in connections { found.to.way == to and found.radius_cm == radius_cm }
    }
  }

  claim every to: Way {
    driver.can_turn(from, to)
      == any found in connections { found.to.way == to and driver.truck.can_drive(found) }
  }

  claim every to: Way {
    every need: Need {
      if turn_needs(driver, from, to, need) {
        junction.is_possible(driver.map, from, to)
          or any found in connections { found.to.way == to }
      }
    }
  }

  reach.turns_are_listed(driver.map, driver.exceptions, driver.truck, from, connections)
}

pub proof fn turns_meet(driver: Driver, from: Way) {
  claim every to: Way {
    every need: Need {
      if turn_needs(driver, from, to, need) {
        driver.map.meet(from, to)
          and driver.map.lane_count(from) > 0
          and driver.map.lane_count(to) > 0
      }
    }
  } by {
    prove every radius_cm: Int? {
      if junction.turn_has_radius(driver.map, driver.exceptions, from, to, radius_cm) {
        driver.map.meet(from, to)
          and driver.map.lane_count(from) > 0
          and driver.map.lane_count(to) > 0
      }
    }
  }
}

pub proof fn need_is_carried(trips: SplitTrip, from: Way, to: Way, need: Need) {
  spec cut = trips.change.cut

  require trips.is_valid()
  require trips.change.old_map.roads.has(from.road), trips.change.old_map.roads.has(to.road)

  claim turn_needs(Driver.of(trips.before()), from, to, need)
    == turn_needs(Driver.of(trips.after()), cut.carry_approach(from), cut.carry_exit(to), need)

  junction.turn_is_carried(trips.change, from, to)
  can_turn_if_wide(Driver.of(trips.before()), from, to)
  can_turn_if_wide(Driver.of(trips.after()), cut.carry_approach(from), cut.carry_exit(to))
  prove every radius: Int? {
    is_widest(Driver.of(trips.before()), from, to, radius)
      == is_widest(Driver.of(trips.after()), cut.carry_approach(from), cut.carry_exit(to), radius)
  }
}

pub proof fn cut_needs_nothing(trips: SplitTrip, way: Way) {
  spec cut = trips.change.cut

  require trips.is_valid(), way.road == cut.road, trips.change.old_map.lane_count(way) > 0

  claim every need: Need {
    turn_needs(Driver.of(trips.after()), cut.carry_exit(way), cut.carry_approach(way), need)
      == (need is :nothing)
  }

  junction.cut_is_straight(trips.change, Lane { way, index: 0 })
  prove junction.turn_has_radius(
    trips.change.map,
    trips.change.exceptions,
    cut.carry_exit(way),
    cut.carry_approach(way),
    none,
  )
}

pub proof fn need_is_not_new(trips: SplitTrip, from: Way, to: Way, need: Need) {
  spec cut = trips.change.cut

  require trips.is_valid(), turn_needs(Driver.of(trips.after()), from, to, need)

  claim (cut.whole(from) == cut.whole(to) and need is :nothing)
    or turn_needs(Driver.of(trips.before()), cut.whole(from), cut.whole(to), need)

  turns_meet(Driver.of(trips.after()), from)
  if road_map.arrives_at(trips.change.map.roads, from, cut.junction) {
    junction.cut_only_leads_on(trips.change, from, to)
    can_turn_if_wide(Driver.of(trips.after()), from, to)
    cut_needs_nothing(trips, cut.whole(from))
  } else {
    prove cut.carry_approach(cut.whole(from)) == from and cut.carry_exit(cut.whole(to)) == to
    need_is_carried(trips, cut.whole(from), cut.whole(to), need)
  }
}
