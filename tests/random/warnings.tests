// The tight lanes and doubtful exceptions of random maps.

import ../answers { trucks }
import ../maps { all_connections }
import ../plain { head, is_at, lanes_in_order }
import ../sessions { played, spoiled }

// Rule 9.
test "a lane with no depot has a way out for a truck, is tight, or leads nowhere" (seed: u64) {
  session = played(seed)
  connections = all_connections(session.network)
  stranded = session.network.lanes_to_nowhere()
  lanes = lanes_in_order(session.roads).filter(lane => {
    not session.depots.any(depot => is_at(head(session.roads, lane), depot))
  })

  for truck in trucks {
    wide = connections.filter(found => plain.fits(truck, found))
    stuck = lanes.filter(lane => not wide.any(found => found.from == lane))
    expect stranded.all(lane => stuck.has(lane))
    expect session.network.tight_lanes(truck) == stuck.filter(lane => not stranded.has(lane))
  }
}

test "the doubtful exceptions are the plain version's, in the order of all of them" (seed: u64) {
  session = spoiled(seed)
  expect session.network.doubtful_exceptions() == session.network.all_exceptions()
    .filter(item => { plain.is_doubtful(session.roads, session.exceptions, item) })
}

test "removing the doubtful exceptions takes away just the connections between levels" (seed: u64) {
  session = spoiled(seed)
  var mended = copy session.network
  for item in session.network.doubtful_exceptions() { mended.remove_exception(item) }
  expect mended.doubtful_exceptions() == []
  expect all_connections(mended) == all_connections(session.network)
    .filter(found => { plain.step_cm(session.roads, found.from, found.to) <= 200 })
}
