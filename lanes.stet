// An editable road network that connects the lanes at its junctions.

import ./core/problem { Problem }
import ./core/road { Road, RoadId }
import ./core/road_map { RoadMap }

pub type Network { map: RoadMap }

export fn Network.new() -> Network { Network { map: RoadMap.new() } }

export fn Network.road(self, id: RoadId) -> Road? { @map.roads.get(id) }

// Adds roads, or replaces the ones that have their ids, all in one edit.
export fn Network.put_roads(edit self, roads: [Road]) fails Problem {
  @map.check(roads)
  for new in roads { @map.put(new) }
}

export fn Network.remove_road(edit self, id: RoadId) fails Problem {
  if not @map.roads.has(id) { fail :unknown_road(id) }
  @map.remove(id)
}
