// Sending, reading and removing roads.

part of lanes

export fn Network.road(self, id: RoadId) -> Road? { @map.roads.get(id) }

// Adds roads, or replaces the ones that have their ids, all in one edit. Returns the exceptions
// that were dropped because they lost a lane.
export fn Network.put_roads(edit self, roads: [Road]) -> List<Exception> fails Problem {
  claim if fails { identical(self, old self) }
  claim succeeds == road_map.can_put(old @map, roads)
  claim adds_no_exception(old @exceptions, @exceptions)
  claim if succeeds { lists_lost_exceptions(old @exceptions, @exceptions, result) }
  claim if succeeds {
    every new in roads { @road(new.id) == new }
  }

  claim every id: RoadId {
    roads.any(new => new.id == id) or @road(id) == (old self).road(id)
  }

  @map.put_all(roads)
  drop_orphans(edit @exceptions, @map, roads.map(new => new.id))
}

// Returns the exceptions that were dropped with the road.
export fn Network.remove_road(edit self, id: RoadId) -> List<Exception> fails Problem {
  claim if fails { identical(self, old self) }
  claim succeeds == ((old self).road(id) is not none)
  claim adds_no_exception(old @exceptions, @exceptions)
  claim if succeeds { lists_lost_exceptions(old @exceptions, @exceptions, result) }
  claim every other: RoadId {
    @road(other) == if other == id { none } else { (old self).road(other) }
  }

  if not @map.roads.has(id) { fail :unknown_road(id) }
  @map.remove(id)
  drop_orphans(edit @exceptions, @map, [id])
}

// Takes out the exceptions that lost a lane when these roads were edited, and returns them.
fn drop_orphans(edit all: Exceptions, map: RoadMap, edited: [RoadId]) -> List<Exception> {
  all.extract(edited, item => not has_lanes(map, item))
}

// ## Terms that the claims use

spec fn adds_no_exception(before: Exceptions, after: Exceptions) -> Bool {
  every item: Exception {
    if after.has(item) { before.has(item) }
  }
}
