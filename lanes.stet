// An editable road network that connects the lanes at its junctions.
//
// This file has the type, and what holds across all its calls. The calls are in calls/, by subject.
// Each file there has its calls first, with their claims, and then their helpers and terms.

// A panic would take the editor down with it.
must only panic explicitly

part calls/roads        // road, put_roads, remove_road
part calls/reshaping    // split_road, join_roads, reverse_road
part calls/corners      // corner, set_corner, reset_corner
part calls/exceptions   // add_, restore_ and remove_exception, all_ and suspended_exceptions
part calls/connections  // connections_from, connections_at, junctions
part calls/warnings     // lanes_to_nowhere, tight_lanes, doubtful_exceptions
part calls/depots       // put_depot, remove_depot, unreachable_depots, best_route, depot_limits

// The lemmas, and the promises that span several edits, such as that a join undoes a split.
part core/proofs/split_answers, core/proofs/split_and_join
part core/proofs/same_answers, core/proofs/reversal

import ./core/exceptions { Exception, Exceptions, Link }
import ./core/join { Join }
import ./core/junction { Connection, Splitting, are_crossing, is_sound, shows }
import ./core/limits { DepotLimits, Limit }
import ./core/problem { Problem }
import ./core/reach { Depot, SplitTrip, Trip, Truck }
import ./core/renaming { Renaming }
import ./core/reversal { Reversal }
import ./core/road { DepotId, JunctionId, Lane, Road, RoadId, Way }
import ./core/road_map { RoadMap }
import ./core/routes { Route }
import ./core/split { Split }
import ./core/warnings { Flaw }

pub type Network { map: RoadMap, exceptions: Exceptions, depots: Map<DepotId, Depot> }
  claim every item: Exception {
    if @exceptions.has(item) { has_lanes(@map, item) }
  }
  claim every id, depot in @depots { depot.id == id }
  // An exception survives every edit that leaves both its lanes, unless the designer takes it back.
  // Splits, joins and reversals rename lanes, so they have claims of their own.
  claim every method except [
    add_exception,
    restore_exception,
    remove_exception,
    split_road,
    join_roads,
    reverse_road,
  ] {
    every item: Exception {
      if (old @exceptions).has(item) and has_lanes(@map, item) { @exceptions.has(item) }
    }
  }
  // A join may drop a ban or a disconnection with its junction, but not such a connection.
  claim every method except [
    add_exception,
    restore_exception,
    remove_exception,
    split_road,
    reverse_road,
  ] {
    every link: Link {
      if (old @exceptions).has(:connected(link)) and has_lanes(@map, :connected(link)) {
        @exceptions.has(:connected(link))
      }
    }
  }
  // Roads, corners and depots are each left alone by all but their own edits.
  claim every method except [put_roads, remove_road, split_road, join_roads, reverse_road] {
    identical(@map.roads, (old @map).roads)
  }
  claim every method except [set_corner, reset_corner] {
    every at: JunctionId { @map.corner_cm(at) == (old @map).corner_cm(at) }
  }
  claim every method except [put_depot, remove_depot] { identical(@depots, old @depots) }

fn has_lanes(map: RoadMap, item: Exception) -> Bool {
  map.has_lane(item.link().from) and map.has_lane(item.link().to)
}

export fn Network.new() -> Network {
  Network { map: RoadMap.new(), exceptions: Exceptions.new(), depots: Map() }
}
