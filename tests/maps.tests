// Short ways to write roads and lanes in tests.

import ../core/road { JunctionId, Lane, Road, RoadEnd, RoadId, Way }
import ../lanes { Network }

pub const hub = JunctionId(0)

pub fn end_at(junction: u64, degrees: Int, height_cm: i32 = 0) -> RoadEnd {
  RoadEnd { junction: JunctionId(junction), bearing: u16(degrees * 100), height_cm }
}

// A road to the hub from a junction that has the road's own number.
pub fn spoke(
  id: u64,
  degrees: Int,
  lanes_in: u8 = 1,
  lanes_out: u8 = 1,
  height_cm: i32 = 0,
) -> Road {
  Road {
    id: RoadId(id),
    start: end_at(id, (degrees + 180) % 360),
    end: end_at(0, degrees, height_cm),
    forward_lanes: lanes_in,
    backward_lanes: lanes_out,
  }
}

pub fn network_of(roads: [Road]) -> Network {
  var network = Network.new()
  _ = network.put_roads(roads) catch e { panic("the test's roads were refused") }
  network
}
