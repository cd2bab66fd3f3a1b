// Asks a session's network about all its depots, and several trucks, for tests to compare.

import ../core/limits { DepotLimits }
import ../core/reach { Depot, Truck }
import ../core/road { DepotId, Lane }
import ../core/routes { Route }
import ../lanes { Network }
import ./maps { all_connections }
import ./model { Session }
import ./plain

pub const trucks: List<Truck> =
  [0, 300, 975, 1_300, 3_000, 1_000_000].map(radius => Truck { turn_radius_cm: u32(radius) })

pub fn missed_by(network: Network, origin: Depot, truck: Truck) -> List<DepotId> {
  network.unreachable_depots(origin.id, truck) catch _ { panic("the depot exists") }
}

pub fn route_of(network: Network, from: Depot, to: Depot, truck: Truck) -> Route? {
  network.best_route(from.id, to.id, truck) catch _ { panic("the depots exist") }
}

pub fn limits_from(network: Network, origin: Depot) -> List<DepotLimits> {
  network.depot_limits(origin.id) catch _ { panic("the depot exists") }
}

pub fn all_missed(session: Session) -> List<List<DepotId>> {
  session.depots.flat_map(origin => trucks.map(truck => missed_by(session.network, origin, truck)))
}

pub fn all_routes(session: Session, truck: Truck) -> List<Route?> {
  session.depots.flat_map(
    from => session.depots.map(to => route_of(session.network, from, to, truck))
  )
}

pub fn all_mending(session: Session, truck: Truck) -> List<(Int, Int, Int)?> {
  all_routes(session, truck).map(found => found.map(route => plain.mending(route, truck)))
}

pub fn all_limits(session: Session) -> List<DepotLimits> {
  session.depots.flat_map(origin => limits_from(session.network, origin))
}

pub fn lane_warnings(session: Session) -> List<List<Lane>> {
  trucks.map(truck => session.network.tight_lanes(truck)) + [session.network.lanes_to_nowhere()]
}

// Whether each exception that's drawn is listed as doubtful.
pub fn doubts(session: Session) -> List<Bool> {
  doubtful = session.network.doubtful_exceptions()
  session.exceptions.map(item => doubtful.has(item))
}

pub fn expect_same_answers(session: Session, network: Network) {
  expect network.junctions() == session.network.junctions()
  expect all_connections(network) == all_connections(session.network)
  expect network.all_exceptions() == session.network.all_exceptions()
  expect network.suspended_exceptions() == session.network.suspended_exceptions()
  expect network.doubtful_exceptions() == session.network.doubtful_exceptions()
  expect network.lanes_to_nowhere() == session.network.lanes_to_nowhere()
  expect trucks.all(truck => network.tight_lanes(truck) == session.network.tight_lanes(truck))

  other = Session { ..session, network }
  expect all_missed(other) == all_missed(session)
  expect all_limits(other) == all_limits(session)
  expect trucks.all(truck => all_routes(other, truck) == all_routes(session, truck))
}
