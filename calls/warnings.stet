// The lanes and exceptions that a designer should look at again.

part of lanes

// The lanes that arrive at a junction and have no connection or depot there, junction by junction.
export fn Network.lanes_to_nowhere(self) -> List<Lane> {
  claim every lane: Lane { result.has(lane) == @warns_of(lane, :unconnected) }

  @flawed_lanes(:unconnected)
}

// The lanes that have a connection, but none that this truck can take, in the order of
// `lanes_to_nowhere`. Each is judged alone, and those that end at a depot are left out.
export fn Network.tight_lanes(self, truck: Truck) -> List<Lane> {
  claim every lane: Lane { result.has(lane) == @warns_of(lane, :tight(truck)) }

  @flawed_lanes(:tight(truck))
}

// A lane with no depot has a way out for the truck or is on one of the two lists, and never two of
// those. So no truck is stuck in a lane without a warning.
pub proof fn each_lane_is_accounted_for(network: Network, truck: Truck, lane: Lane) {
  require network.map.has_lane(lane), not network.ends_at_depot(lane.way)
  claim if network.tight_lanes(truck) returns tight
      and network.lanes_to_nowhere() returns stranded {
    if warnings.can_leave(network.map, network.exceptions, lane, truck) {
      not tight.has(lane) and not stranded.has(lane)
    } else {
      tight.has(lane) != stranded.has(lane)
    }
  }
}

// The exceptions that an edit may have spoiled, in the order of `all_exceptions`. They are each
// disconnection whose lanes wouldn't be paired anyway, while a generated connection makes the same
// turn, and each connection set by hand that's in force between road ends more than 2 m apart in
// height.
export fn Network.doubtful_exceptions(self) -> List<Exception> {
  claim every item: Exception { result.has(item) == @is_doubtful(item) }

  // No truck climbs onto a bridge unnoticed.
  claim every link: Link {
    if junction.is_connected(@map, @exceptions, link) and warnings.is_steep(@map, link) {
      result.has(:connected(link))
    }
  }

  // An approach's lanes are paired just once, however many exceptions it has.
  @exceptions.ways().flat_map(way => warnings.doubtful_exceptions(@map, @exceptions, way))
}

fn Network.flawed_lanes(self, flaw: Flaw) -> List<Lane> {
  claim every lane: Lane { result.has(lane) == @warns_of(lane, flaw) }

  to_depots = @ways_to_depots()
  var stranded = List<Lane>()
  junctions = @junctions()
  for done, id in junctions {
    invariant every lane: Lane {
      stranded.has(lane)
        == (@has_flaw(lane, flaw)
          and not to_depots.has(lane.way)
          and @map.arrival(lane.way) is some(end)
          and junctions[..done].has(end.junction))
    }

    spec earlier = stranded
    ways = @map.ways_into(id)
    for at, way in ways {
      invariant every lane: Lane {
        stranded.has(lane)
          == (earlier.has(lane)
            or (@has_flaw(lane, flaw) and not to_depots.has(lane.way) and ways[..at].has(lane.way)))
      }

      if not to_depots.has(way) {
        stranded += warnings.flawed_lanes(@map, @exceptions, way, flaw)
      }
    }
  }

  stranded
}

fn Network.ways_to_depots(self) -> Set<Way> {
  claim every way: Way { result.has(way) == @ends_at_depot(way) }

  Set.of(@depots.values().flat_map(depot => reach.gates(@map, depot)))
}

// ## Terms that the claims use

spec fn Network.warns_of(self, lane: Lane, flaw: Flaw) -> Bool {
  @has_flaw(lane, flaw) and not @ends_at_depot(lane.way)
}

spec fn Network.has_flaw(self, lane: Lane, flaw: Flaw) -> Bool {
  warnings.has_flaw(@map, @exceptions, lane, flaw)
}

spec fn Network.ends_at_depot(self, way: Way) -> Bool {
  any _, depot in @depots { reach.is_gate(@map, depot, way) }
}

spec fn Network.is_doubtful(self, item: Exception) -> Bool {
  warnings.is_doubtful(@map, @exceptions, item)
}
