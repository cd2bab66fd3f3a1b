// Short ways to write roads and lanes in tests.

import ../core/exceptions { Exception, Link, Turn }
import ../core/junction { Connection }
import ../core/limits { Limit }
import ../core/problem { Problem, describe }
import ../core/reach { Depot, Truck }
import ../core/road { DepotId, JunctionId, Lane, Road, RoadEnd, RoadId, Way }
import ../core/split { Split }
import ../lanes { Network }

pub const hub = JunctionId(0)

pub fn end_at(junction: u64, degrees: Int, height_cm: i32 = 0) -> RoadEnd {
  RoadEnd { junction: JunctionId(junction), bearing: u16(degrees * 100), height_cm }
}

// A road to the hub from a junction that has the road's own number. So its forward lanes arrive at
// the hub, and its backward ones leave it.
pub fn spoke(
  id: u64,
  degrees: Int,
  lanes_in: u8 = 1,
  lanes_out: u8 = 1,
  height_cm: i32 = 0,
) -> Road {
  Road {
    id: RoadId(id),
    start: end_at(id, (degrees + 180) % 360),
    end: end_at(0, degrees, height_cm),
    forward_lanes: lanes_in,
    backward_lanes: lanes_out,
  }
}

pub fn network_of(roads: [Road]) -> Network {
  var network = Network.new()
  _ = network.put_roads(roads) catch e { panic("the test's roads were refused") }
  network
}

// Forward is from a road's start to its end.
pub fn forward(id: u64) -> Way { Way { road: RoadId(id), direction: :forward } }
pub fn backward(id: u64) -> Way { Way { road: RoadId(id), direction: :backward } }

pub fn forward_lane(id: u64, index: u8 = 0) -> Lane { Lane { way: forward(id), index } }
pub fn backward_lane(id: u64, index: u8 = 0) -> Lane { Lane { way: backward(id), index } }

// Roads 1 to 4 come from the north, east, south and west.
pub fn crossroads(lanes: u8 = 1) -> Network {
  network_of([1, 2, 3, 4].map(id => spoke(u64(id), (id - 1) * 90, lanes, lanes)))
}

// "0 left 4.1" says that lane 0 of the spoke turns left into lane 1 of road 4.
pub fn turns_from(network: Network, id: u64) -> Text {
  network.connections_from(forward(id)).map(summary).join(", ")
}

fn summary(found: Connection) -> Text {
  note = if found.is_by_hand { " by hand" } else { "" }
  "{found.from.index} {found.kind.name} {found.to.way.road}.{found.to.index}{note}"
}

pub fn all_connections(network: Network) -> List<Connection> {
  network.junctions().flat_map(id => network.connections_at(id))
}

pub fn radii_from(network: Network, lane: Lane) -> List<Int?> {
  network.connections_from(lane.way)
    .filter(found => found.from == lane)
    .map(found => found.radius_cm)
}

pub fn connected(from: Lane, to: Lane) -> Exception { :connected(Link { from, to }) }
pub fn disconnected(from: Lane, to: Lane) -> Exception { :disconnected(Link { from, to }) }
pub fn banned(from: Way, to: Way) -> Exception { :banned(Turn { from, to }) }

pub fn cut(road: u64, new_road: u64, junction: u64, bearing: u16 = 0, height_cm: i32 = 0) -> Split {
  Split {
    road: RoadId(road),
    new_road: RoadId(new_road),
    junction: JunctionId(junction),
    bearing,
    height_cm,
  }
}

// A depot that has its junction's number.
pub fn depot_at(junction: u64, height_cm: i32 = 0) -> Depot {
  Depot { id: DepotId(junction), junction: JunctionId(junction), height_cm }
}

pub fn missed(network: Network, from: u64, turn_radius_cm: u32 = 0) -> List<Int> {
  network.unreachable_depots(DepotId(from), Truck { turn_radius_cm }).map(id => Int(id))
}

// Each end is a junction and a bearing in degrees.
pub fn between(id: u64, start: (u64, Int), end: (u64, Int), lanes: u8 = 1) -> Road {
  Road {
    id: RoadId(id),
    start: end_at(start.0, start.1),
    end: end_at(end.0, end.1),
    forward_lanes: lanes,
    backward_lanes: lanes,
  }
}

// The depots are 10 and 30, which `route` and `there_and_back` ask about by default.
pub fn with_depots(roads: [Road]) -> Network {
  var network = network_of(roads)
  network.put_depot(depot_at(10))
  network.put_depot(depot_at(30))
  network
}

// Roads 1 and 2 lead from depot 10, through junction 20, to depot 30. The bearing and the height
// are those of road 2's start.
pub fn line(bearing: u16 = 0, height_cm: i32 = 0) -> Network {
  var second = between(2, (20, 0), (30, 180))
  second.start.bearing = bearing
  second.start.height_cm = height_cm
  with_depots([between(1, (10, 0), (20, 180)), second])
}

// "1f open 2b" drives road 1 forward, takes an open turn, and drives road 2 backward.
pub fn route(network: Network, turn_radius_cm: u32, from: u64 = 10, to: u64 = 30) -> Text {
  found =
    network.best_route(DepotId(from), DepotId(to), Truck { turn_radius_cm }) else return "no route"

  var words = List<Text>()
  for at, way in found.ways {
    if at > 0 {
      words.push(match found.turns[at - 1].passage {
        :open(_) => "open"
        :tight(_) => "tight"
        :closed => "closed"
      })
    }

    words.push("{way.road}{way.direction.name[..1]}")
  }

  words.join(" ")
}

pub fn up_to(turn_radius_cm: u32) -> Limit { :up_to(Truck { turn_radius_cm }) }

pub fn there_and_back(network: Network, to: u64 = 30, from: u64 = 10) -> (Limit, Limit) {
  listed = network.depot_limits(DepotId(from)).first_where(item => item.depot == DepotId(to))
    else panic("the depot is listed")
  (listed.there, listed.back)
}

// The message that an edit is refused with. This also checks that the refusal changes nothing.
pub fn refusal_of(network: Network, change: fn(edit Network) fails Problem) -> Text {
  var edited = copy network
  change(edit edited) catch why {
    expect edited == network
    return describe(why)
  }

  "accepted"
}
