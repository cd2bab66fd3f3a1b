// Which lanes are connected at each junction.

part of lanes

// The connections from one approach: the generated ones from left to right, and then those that
// were set by hand. There are none if its road doesn't exist.
export fn Network.connections_from(self, approach: Way) -> List<Connection> {
  spec generated = junction.generate(@map, @exceptions, approach)

  claim every found in result { found.from.way == approach and is_sound(@map, found) }
  claim junction.has_no_generated_hairpin(result)
  claim every found in result { junction.has_radius(@map, found.link(), found.radius_cm) }
  claim junction.are_complete(@map, @exceptions, approach, result)
  claim junction.leaves_no_lane_out(@map, @exceptions, approach, generated, result)
  claim every a in result {
    every b in result { a.is_by_hand or b.is_by_hand or not are_crossing(a, b) }
  }

  // Just the allowed turns are generated, so a ban takes effect and closes no other exit.
  claim every found in result {
    found.is_by_hand or junction.is_allowed(@map, @exceptions, approach, found.to.way)
  }

  claim every exit: Way {
    if junction.is_allowed(@map, @exceptions, approach, exit) {
      any link in generated {
        link.to.way == exit
          and (junction.shows_generated(result, link) or junction.is_decided(@exceptions, link))
      }
    }
  }

  // Disconnecting two lanes, or connecting them by hand, takes away just that generated connection.
  claim every link: Link {
    junction.shows_generated(result, link)
      == (generated.has(link) and not junction.is_decided(@exceptions, link))
  }

  claim every link: Link {
    shows(result, link)
      == (link.from.way == approach
        and @exceptions.has(:connected(link))
        and @map.meet(approach, link.to.way))
  }

  junction.connections_from(@map, @exceptions, approach)
}

// The connections of each approach to a junction, clockwise from north.
export fn Network.connections_at(self, id: JunctionId) -> List<Connection> {
  claim every found in result {
    road_map.arrives_at(@map.roads, found.from.way, id)
      and @connections_from(found.from.way).has(found)
  }

  claim every approach in @map.ways_into(id) {
    every found in @connections_from(approach) { result.has(found) }
  }

  claim every found in result { is_sound(@map, found) }
  claim junction.has_no_generated_hairpin(result)
  claim every a in result {
    every b in result { a.is_by_hand or b.is_by_hand or not are_crossing(a, b) }
  }

  @map.ways_into(id).flat_map(approach => @connections_from(approach))
}

// Every junction that has a road, in order of their ids.
export fn Network.junctions(self) -> List<JunctionId> { @map.junctions() }
