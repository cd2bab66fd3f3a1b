// An editable road network that connects the lanes at its junctions.

import ./core/junction { Connection, are_crossing, is_sound }
import ./core/problem { Problem }
import ./core/road { JunctionId, Lane, Road, RoadId, Way }
import ./core/road_map { RoadMap }

pub type Network { map: RoadMap }

export fn Network.new() -> Network { Network { map: RoadMap.new() } }

export fn Network.road(self, id: RoadId) -> Road? { @map.roads.get(id) }

// Adds roads, or replaces the ones that have their ids, all in one edit.
export fn Network.put_roads(edit self, roads: [Road]) fails Problem {
  @map.check(roads)
  for new in roads { @map.put(new) }
}

export fn Network.remove_road(edit self, id: RoadId) fails Problem {
  if not @map.roads.has(id) { fail :unknown_road(id) }
  @map.remove(id)
}

// The connections from one approach. There are none if its road doesn't exist.
export fn Network.connections_from(self, approach: Way) -> List<Connection> {
  claim every found in result { found.from.way == approach and is_sound(@map, found) }
  claim every a in result {
    every b in result { not are_crossing(a, b) }
  }

  junction.connections_from(@map, approach)
}

// The connections of each approach to a junction, clockwise from north.
export fn Network.connections_at(self, id: JunctionId) -> List<Connection> {
  @map.ways_into(id).flat_map(approach => @connections_from(approach))
}

// Every junction that has a road, in order of their ids.
export fn Network.junctions(self) -> List<JunctionId> { @map.junctions() }

// The lanes that arrive at a junction and have no connection there, junction by junction.
export fn Network.lanes_to_nowhere(self) -> List<Lane> {
  var stranded = List<Lane>()
  for id in @junctions() {
    for way in @map.ways_into(id) {
      connections = @connections_from(way)
      for index in 0..@map.lane_count(way) {
        lane = Lane { way, index }
        if not connections.any(found => found.from == lane) { stranded.push(lane) }
      }
    }
  }

  stranded
}
