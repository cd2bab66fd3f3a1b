// Splitting, joining and reversing roads. These edits rename lanes, and the exceptions follow.

part of lanes

// Cuts a road in two at a new junction. That never changes which depots are reachable, and neither
// adds nor removes a warning.
export fn Network.split_road(edit self, cut: Split) fails Problem {
  claim if fails { identical(self, old self) }
  claim succeeds
    == (road_map.can_split(old @map, cut)
      and every _, depot in @depots { depot.junction != cut.junction })
  claim if succeeds { road_map.is_split(old @map, @map, cut) }

  claim have_same_reach(old self, self)
  claim have_same_limits(old self, self) by { same_reach_gives_same_limits(old self, self) }

  // Each best route needs the same mending as before.
  claim every from: DepotId {
    every to: DepotId {
      every truck: Truck {
        if (old self).best_route(from, to, truck) returns before
            and @best_route(from, to, truck) returns after {
          routes.need_the_same(before, after, truck)
        }
      }
    }
  }

  // Each exception survives, and joins lanes at the same road ends as before.
  claim if succeeds {
    every item: Exception {
      if (old @exceptions).has(item) {
        @exceptions.has(cut.carry(item)) and is_in_same_place(old @map, item, @map, cut.carry(item))
      }
    }
  }

  // No exception is added.
  claim if succeeds {
    every item: Exception {
      if @exceptions.has(item) {
        any was: Exception { (old @exceptions).has(was) and item == cut.carry(was) }
      }
    }
  }

  // The warnings are the old ones, under their new names.
  claim if succeeds {
    every flaw: Flaw {
      every lane: Lane {
        @warns_of(lane, flaw) == any was: Lane {
          lane == cut.carry_lane(was) and (old self).warns_of(was, flaw)
        }
      }
    }
  }

  claim if succeeds {
    every item: Exception {
      @is_doubtful(item)
        == any was: Exception { item == cut.carry(was) and (old self).is_doubtful(was) }
    }
  }

  // A depot that's waiting at the junction would suddenly have a road.
  if @has_depot_at(cut.junction) { fail :junction_in_use(cut.junction) }

  @map.split(cut)
  cut.carry_all(edit @exceptions, cut.road)

  spec change = Splitting {
    cut,
    old_map: old @map,
    old_exceptions: old @exceptions,
    map: @map,
    exceptions: @exceptions,
  }

  prove change.is_valid()
  proof split_keeps_reach(old self, self, change)
  proof split_keeps_mending(old self, self, change)
  proof warnings.split_keeps_doubts(change)
  proof split_keeps_lane_warnings(old self, self, change)
}

// Joins two roads into one, which undoes a split. The second has to carry straight on from the
// first's end, level and with the same lanes, at a junction that has nothing else. The joined road
// has the first's id. Returns the exceptions that were dropped with the junction. It's refused if
// one of those would be a connection set by hand that uses no lane of the second road.
export fn Network.join_roads(edit self, first: RoadId, second: RoadId) -> List<Exception>
    fails Problem {
  claim if fails { identical(self, old self) }
  claim succeeds
    == (road_map.can_join(old @map, Join { first, second })
      and (every _, depot in @depots { depot.junction != (old @map).roads[first].end.junction })
      and every link: Link {
        if (old @exceptions).has(:connected(link))
            and is_at(old @map, :connected(link), (old @map).roads[first].end.junction) {
          link.from.way.road == second or link.to.way.road == second
        }
      })

  claim if succeeds { road_map.is_join(old @map, @map, Join { first, second }) }

  // The junction goes, and just its exceptions are returned.
  claim if succeeds and (old self).road(first) is some(was) {
    not @map.has_road_at(was.end.junction) and every item: Exception {
      result.has(item) == ((old @exceptions).has(item) and is_at(old @map, item, was.end.junction))
    }
  }

  // A connection only goes if it has lost a lane, even if another would take its name.
  claim if succeeds {
    every link: Link {
      if result.has(:connected(link)) { not has_lanes(@map, :connected(link)) }
    }
  }

  // Each of the others survives, and joins lanes at the same road ends as before.
  claim if succeeds {
    every item: Exception {
      if (old @exceptions).has(item) and not result.has(item) {
        now = Join { first, second }.carry(item)
        @exceptions.has(now)
          and are_same_kind(item, now)
          and is_in_same_place(old @map, item, @map, now)
      }
    }
  }

  // No exception is added.
  claim if succeeds {
    every item: Exception {
      if @exceptions.has(item) {
        any was: Exception {
          (old @exceptions).has(was)
            and not result.has(was)
            and item == Join { first, second }.carry(was)
        }
      }
    }
  }

  pair = Join { first, second }
  middle = @map.check_join(pair)
  if @has_depot_at(middle) { fail :junction_has_depot(middle) }
  if @exceptions.on_roads([first]).first_where(item => pair.is_blocked_by(item)) is some(item) {
    fail :drops_connection(item.link())
  }

  @map.join(pair)

  // The dropped exceptions go first, since another may take one's name.
  dropped = @exceptions.extract([first, second], item => pair.drops(item))
  pair.carry_all(edit @exceptions, second)
  dropped
}

// Swaps a road's start and end, and its forward and backward lanes. Each exception follows its
// lanes, so nothing changes but their names.
export fn Network.reverse_road(edit self, id: RoadId) fails Problem {
  spec names = Reversal { road: id }

  claim if fails { identical(self, old self) } else { road_map.is_reversal(old @map, @map, id) }
  claim succeeds == ((old self).road(id) is not none)

  // Each exception survives at the same road ends, in force or suspended as before.
  claim if succeeds {
    every item: Exception {
      if (old @exceptions).has(item) {
        now = names.carry(item)
        @exceptions.has(now)
          and are_same_kind(item, now)
          and is_in_same_place(old @map, item, @map, now)
          and junction.is_drivable(old @map, item.link()) == junction.is_drivable(@map, now.link())
      }
    }
  }

  // No exception is added.
  claim if succeeds {
    every item: Exception {
      @exceptions.has(item) == (old @exceptions).has(names.carry(item))
    }
  }

  // The connections, their radii and the warnings are the old ones, under their new names.
  claim if succeeds {
    every link: Link { have_same_link(old self, link, self, names.carry_link(link)) }
  }

  claim if succeeds {
    every flaw: Flaw {
      every lane: Lane {
        (old self).warns_of(lane, flaw) == @warns_of(names.carry_lane(lane), flaw)
      }
    }
  }

  claim if succeeds {
    every item: Exception {
      (old self).is_doubtful(item) == @is_doubtful(names.carry(item))
    }
  }

  claim have_same_reach(old self, self)
  claim have_same_limits(old self, self) by { same_reach_gives_same_limits(old self, self) }

  @map.reverse(id)
  Reversal { road: id }.carry_all(edit @exceptions, id)
  proof reversal_keeps_answers(old self, self, names)
}

fn Network.has_depot_at(self, id: JunctionId) -> Bool {
  @depots.any((_, depot) => depot.junction == id)
}

// ## Terms that the claims use

spec fn have_same_reach(a: Network, b: Network) -> Bool {
  every from: DepotId {
    every to: DepotId {
      every truck: Truck {
        a.is_unreachable(from, to, truck) == b.is_unreachable(from, to, truck)
      }
    }
  }
}

spec fn have_same_limits(a: Network, b: Network) -> Bool {
  every from: DepotId {
    if a.depot_limits(from) returns first and b.depot_limits(from) returns second {
      every one in first {
        every other in second { one.depot != other.depot or one == other }
      }
    }
  }
}

// The lanes are connected in both or in neither, and have the same radius.
spec fn have_same_link(a: Network, was: Link, b: Network, now: Link) -> Bool {
  junction.is_connected(a.map, a.exceptions, was) == junction.is_connected(b.map, b.exceptions, now)
    and every radius: Int? {
      junction.has_radius(a.map, was, radius) == junction.has_radius(b.map, now, radius)
    }
}

spec fn are_same_kind(a: Exception, b: Exception) -> Bool {
  (a is :connected(_)) == (b is :connected(_)) and (a is :banned(_)) == (b is :banned(_))
}

spec fn is_in_same_place(before: RoadMap, was: Exception, after: RoadMap, now: Exception) -> Bool {
  a = was.link()
  b = now.link()
  a.from.index == b.from.index
    and a.to.index == b.to.index
    and before.arrival(a.from.way) == after.arrival(b.from.way)
    and before.arrival(a.to.way.opposite()) == after.arrival(b.to.way.opposite())
}

// It's from a lane that arrives at the junction, or to one that leaves it.
spec fn is_at(map: RoadMap, item: Exception, id: JunctionId) -> Bool {
  road_map.arrives_at(map.roads, item.link().from.way, id)
    or road_map.arrives_at(map.roads, item.link().to.way.opposite(), id)
}
