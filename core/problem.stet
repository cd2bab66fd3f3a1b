import ./road { DepotId, JunctionId, Lane, RoadId }

// Why a call was refused. A call that's refused changes nothing.
pub type Problem =
  | unknown_road(RoadId)
  | repeated_road(RoadId)
  | no_lanes(RoadId)
  | bad_bearing(RoadId)
  | overlapping_road(RoadId)
  | road_in_use(RoadId)
  | junction_in_use(JunctionId)
  | unknown_lane(Lane)
  | lanes_apart
  | unknown_exception
  | unknown_depot(DepotId)
  // A direction or a kind isn't one of the header's constants. lanes.hpp refuses such a call, since
  // passing it on would end the process.
  | bad_constant

// A message to show the designer.
export fn describe(problem: Problem) -> Text {
  match problem {
    :unknown_road(id) => "there's no road {id}"
    :repeated_road(id) => "road {id} is given twice"
    :no_lanes(id) => "road {id} has no lanes"
    :bad_bearing(id) => "road {id} has a bearing of 360 degrees or more"
    :overlapping_road(id) => "road {id} leaves a junction on top of another road"
    :road_in_use(id) => "there's already a road {id}"
    :junction_in_use(id) => "junction {id} already has a road or a depot"
    :unknown_lane(lane) => "road {lane.way.road} has no {lane.way.direction.name} lane {lane.index}"
    :lanes_apart => "the second lane doesn't begin where the first one ends"
    :unknown_exception => "there's no such exception"
    :unknown_depot(id) => "there's no depot {id}"
    :bad_constant => "a direction or a kind isn't valid"
  }
}
