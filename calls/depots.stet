// Placing depots, and asking which trucks get from one to another.

part of lanes

// Adds a depot, or replaces the one that has its id. Its junction needn't have roads yet.
export fn Network.put_depot(edit self, depot: Depot) {
  claim every id: DepotId {
    @depots.get(id) == if id == depot.id { depot } else { (old @depots).get(id) }
  }

  @depots[depot.id] = depot
}

export fn Network.remove_depot(edit self, id: DepotId) fails Problem {
  claim if fails { identical(self, old self) }
  claim succeeds == (old @depots).has(id)
  claim every other: DepotId {
    @depots.get(other) == if other == id { none } else { (old @depots).get(other) }
  }

  if not @depots.has(id) { fail :unknown_depot(id) }
  @depots.swap_remove(id)
}

// The depots that a truck can't get to from the given one, in order of their ids.
export fn Network.unreachable_depots(self, from: DepotId, truck: Truck) -> List<DepotId>
    fails Problem {
  claim succeeds == @depots.has(from)
  claim if succeeds {
    every id: DepotId { result.has(id) == @is_unreachable(from, id, truck) }
  }

  origin = @depots.get(from) else fail :unknown_depot(from)
  reach.unreachable_depots(@map, @exceptions, @depots.values(), origin, truck)
}

// The route from one depot to another that needs the least mending for a truck. It has the fewest
// closed turns, then the fewest tight ones, the least total shortfall and the fewest roads. It's
// empty if the depots are side by side, and none if even closed turns don't lead there.
export fn Network.best_route(self, from: DepotId, to: DepotId, truck: Truck) -> Route?
    fails Problem {
  claim succeeds == (@depots.has(from) and @depots.has(to))
  claim if succeeds { @is_best_route(from, to, truck, result) }
  claim if succeeds { routes.is_open(result) != @is_unreachable(from, to, truck) }

  origin = @depots.get(from) else fail :unknown_depot(from)
  destination = @depots.get(to) else fail :unknown_depot(to)
  routes.best_route(@map, @exceptions, origin, destination, truck)
}

// The largest truck that gets from the given depot to each depot, itself included, and the largest
// that gets back. They're in order of the depots' ids.
export fn Network.depot_limits(self, from: DepotId) -> List<DepotLimits> fails Problem {
  claim succeeds == @depots.has(from)
  claim if succeeds {
    every id: DepotId {
      @depots.has(id) == any item in result { item.depot == id }
    }
  }

  claim if succeeds {
    every item in result {
      @is_limit(from, item.depot, item.there) and @is_limit(item.depot, from, item.back)
    }
  }

  origin = @depots.get(from) else fail :unknown_depot(from)
  limits.depot_limits(@map, @exceptions, @depots.values().sorted_by(depot => depot.id), origin)
}

// ## Terms that the claims use

// Both depots exist, and no route that the truck can drive leads from the first to the second.
spec fn Network.is_unreachable(self, from: DepotId, to: DepotId, truck: Truck) -> Bool {
  @depots.get(from) is some(origin)
    and @depots.get(to) is some(depot)
    and not Trip { map: @map, exceptions: @exceptions, origin, truck }.reaches(depot)
}

spec fn Network.is_best_route(
  self,
  from: DepotId,
  to: DepotId,
  truck: Truck,
  found: Route?,
) -> Bool {
  @depots.get(from) is some(origin)
    and @depots.get(to) is some(depot)
    and routes.is_best(Trip { map: @map, exceptions: @exceptions, origin, truck }, depot, found)
}

// It admits just the trucks for which the second depot isn't unreachable from the first.
spec fn Network.is_limit(self, from: DepotId, to: DepotId, limit: Limit) -> Bool {
  limit.is_proper()
    and every truck: Truck { limit.admits(truck) != @is_unreachable(from, to, truck) }
}
