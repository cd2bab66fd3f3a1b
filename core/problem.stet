import ./exceptions { Link }
import ./join { Join }
import ./road { DepotId, JunctionId, Lane, RoadId }

// Why a call was refused. A call that's refused changes nothing.
pub type Problem =
  | unknown_road(RoadId)
  | repeated_road(RoadId)
  | no_lanes(RoadId)
  | bad_bearing(RoadId)
  | overlapping_road(RoadId)
  | road_in_use(RoadId)
  | junction_in_use(JunctionId)
  | unknown_lane(Lane)
  | lanes_apart
  | unknown_exception
  | unknown_depot(DepotId)
  // A direction or a kind isn't one of the header's constants. lanes.hpp refuses such a call, since
  // passing it on would end the process.
  | bad_constant
  | same_road(RoadId)
  | roads_apart(Join)
  | junction_has_other_road(JunctionId)
  | junction_has_depot(JunctionId)
  | lanes_differ(Join)
  | not_straight(Join)
  | not_level(Join)
  | drops_connection(Link)

// A message to show the designer.
export fn describe(problem: Problem) -> Text {
  match problem {
    :unknown_road(id) => "there's no road {id}"
    :repeated_road(id) => "road {id} is given twice"
    :no_lanes(id) => "road {id} has no lanes"
    :bad_bearing(id) => "road {id} has a bearing of 360 degrees or more"
    :overlapping_road(id) => "road {id} leaves a junction on top of another road"
    :road_in_use(id) => "there's already a road {id}"
    :junction_in_use(id) => "junction {id} already has a road or a depot"
    :unknown_lane(lane) => "road {lane.way.road} has no {lane.way.direction.name} lane {lane.index}"
    :lanes_apart => "the second lane doesn't begin where the first one ends"
    :unknown_exception => "there's no such exception"
    :unknown_depot(id) => "there's no depot {id}"
    :bad_constant => "a direction or a kind isn't valid"
    :same_road(id) => "road {id} can't be joined to itself"
    :roads_apart(pair) => "road {pair.second} doesn't start where road {pair.first} ends"
    :junction_has_other_road(id) => "junction {id} has another road end"
    :junction_has_depot(id) => "junction {id} has a depot"
    :lanes_differ(pair) =>
      "roads {pair.first} and {pair.second} have different numbers of forward or backward lanes"
    :not_straight(pair) =>
      "the turn from road {pair.first} to road {pair.second} is more than 30 degrees"
    :not_level(pair) =>
      "the ends of roads {pair.first} and {pair.second} are more than 2 m apart in height"
    :drops_connection(link) =>
      "the join would drop the hand-set connection from {name_of(link.from)} to {name_of(link.to)}"
  }
}

fn name_of(lane: Lane) -> Text {
  "road {lane.way.road} {lane.way.direction.name} lane {lane.index}"
}
