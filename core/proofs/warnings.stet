// Why an approach's list of connections is enough to judge its lanes.

part of warnings

proof fn flaw_is_shown(
  map: RoadMap,
  exceptions: Exceptions,
  connections: [Connection],
  lane: Lane,
  flaw: Flaw,
) {
  require junction.are_complete(map, exceptions, lane.way, connections)
  require every found in connections { junction.has_radius(map, found.link(), found.radius_cm) }
  require map.has_lane(lane)
  claim shows_flaw(connections, lane, flaw) == has_flaw(map, exceptions, lane, flaw)

  prove has_connection(map, exceptions, lane) == any found in connections { found.from == lane }

  if flaw is :tight(truck) {
    prove can_leave(map, exceptions, lane, truck)
      == any found in connections { found.from == lane and truck.can_drive(found) }
  }
}
