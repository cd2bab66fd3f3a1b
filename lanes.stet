// An editable road network that connects the lanes at its junctions.

// A panic would take the editor down with it.
must only panic explicitly

part core/proofs/split_answers
part core/proofs/split_and_join
part core/proofs/same_answers
part core/proofs/reversal

import ./core/exceptions { Exception, Exceptions, Link }
import ./core/join { Join }
import ./core/junction { Connection, Splitting, are_crossing, is_sound, shows }
import ./core/limits { DepotLimits, Limit }
import ./core/problem { Problem }
import ./core/reach { Depot, SplitTrip, Trip, Truck }
import ./core/reversal { Reversal }
import ./core/road { DepotId, JunctionId, Lane, Road, RoadId, Way }
import ./core/road_map { RoadMap }
import ./core/routes { Route }
import ./core/split { Split }
import ./core/warnings { Flaw }
import ./core/renaming { Renaming }

pub type Network { map: RoadMap, exceptions: Exceptions, depots: Map<DepotId, Depot> }
  claim every item: Exception {
    if @exceptions.has(item) { has_lanes(@map, item) }
  }
  claim every id, depot in @depots { depot.id == id }
  // An exception survives every edit that leaves both its lanes, unless the designer takes it back.
  // Splits, joins and reversals rename lanes, so they have claims of their own.
  claim every method except [
    add_exception,
    restore_exception,
    remove_exception,
    split_road,
    join_roads,
    reverse_road,
  ] {
    every item: Exception {
      if (old @exceptions).has(item) and has_lanes(@map, item) { @exceptions.has(item) }
    }
  }
  // A join may drop a ban or a disconnection with its junction, but not such a connection.
  claim every method except [
    add_exception,
    restore_exception,
    remove_exception,
    split_road,
    reverse_road,
  ] {
    every link: Link {
      if (old @exceptions).has(:connected(link)) and has_lanes(@map, :connected(link)) {
        @exceptions.has(:connected(link))
      }
    }
  }
  // Roads, corners and depots are each left alone by all but their own edits.
  claim every method except [put_roads, remove_road, split_road, join_roads, reverse_road] {
    identical(@map.roads, (old @map).roads)
  }
  claim every method except [set_corner, reset_corner] {
    every at: JunctionId { @map.corner_cm(at) == (old @map).corner_cm(at) }
  }
  claim every method except [put_depot, remove_depot] { identical(@depots, old @depots) }

fn has_lanes(map: RoadMap, item: Exception) -> Bool {
  map.has_lane(item.link().from) and map.has_lane(item.link().to)
}

export fn Network.new() -> Network {
  Network { map: RoadMap.new(), exceptions: Exceptions.new(), depots: Map() }
}

// ## Roads

export fn Network.road(self, id: RoadId) -> Road? { @map.roads.get(id) }

// Adds roads, or replaces the ones that have their ids, all in one edit. Returns the exceptions
// that were dropped because they lost a lane.
export fn Network.put_roads(edit self, roads: [Road]) -> List<Exception> fails Problem {
  claim if fails { identical(self, old self) }
  claim succeeds == road_map.can_put(old @map, roads)
  claim adds_no_exception(old @exceptions, @exceptions)
  claim if succeeds { lists_lost_exceptions(old @exceptions, @exceptions, result) }
  claim if succeeds {
    every new in roads { @road(new.id) == new }
  }

  claim every id: RoadId {
    roads.any(new => new.id == id) or @road(id) == (old self).road(id)
  }

  @map.put_all(roads)
  drop_orphans(edit @exceptions, @map, roads.map(new => new.id))
}

// Returns the exceptions that were dropped with the road.
export fn Network.remove_road(edit self, id: RoadId) -> List<Exception> fails Problem {
  claim if fails { identical(self, old self) }
  claim succeeds == ((old self).road(id) is not none)
  claim adds_no_exception(old @exceptions, @exceptions)
  claim if succeeds { lists_lost_exceptions(old @exceptions, @exceptions, result) }
  claim every other: RoadId {
    @road(other) == if other == id { none } else { (old self).road(other) }
  }

  if not @map.roads.has(id) { fail :unknown_road(id) }
  @map.remove(id)
  drop_orphans(edit @exceptions, @map, [id])
}

spec fn adds_no_exception(before: Exceptions, after: Exceptions) -> Bool {
  every item: Exception {
    if after.has(item) { before.has(item) }
  }
}

// Cuts a road in two at a new junction. That never changes which depots are reachable, and neither
// adds nor removes a warning.
export fn Network.split_road(edit self, cut: Split) fails Problem {
  claim if fails { identical(self, old self) }
  claim succeeds
    == (road_map.can_split(old @map, cut)
      and every _, depot in @depots { depot.junction != cut.junction })
  claim if succeeds { road_map.is_split(old @map, @map, cut) }

  claim have_same_reach(old self, self)
  claim have_same_limits(old self, self) by { same_reach_gives_same_limits(old self, self) }

  claim every from: DepotId {
    every to: DepotId {
      every truck: Truck {
        if (old self).best_route(from, to, truck) returns before
            and @best_route(from, to, truck) returns after {
          routes.need_the_same(before, after, truck)
        }
      }
    }
  }

  // Each exception survives, and joins lanes at the same road ends as before.
  claim if succeeds {
    every item: Exception {
      if (old @exceptions).has(item) {
        @exceptions.has(cut.carry(item)) and is_in_same_place(old @map, item, @map, cut.carry(item))
      }
    }
  }

  // No exception is added.
  claim if succeeds {
    every item: Exception {
      if @exceptions.has(item) {
        any was: Exception { (old @exceptions).has(was) and item == cut.carry(was) }
      }
    }
  }

  // The warnings are the old ones, under their new names.
  claim if succeeds {
    every flaw: Flaw {
      every lane: Lane {
        @warns_of(lane, flaw) == any was: Lane {
          lane == cut.carry_lane(was) and (old self).warns_of(was, flaw)
        }
      }
    }
  }

  claim if succeeds {
    every item: Exception {
      @is_doubtful(item)
        == any was: Exception { item == cut.carry(was) and (old self).is_doubtful(was) }
    }
  }

  // A depot that's waiting at the junction would suddenly have a road.
  if @has_depot_at(cut.junction) { fail :junction_in_use(cut.junction) }

  @map.split(cut)
  cut.carry_all(edit @exceptions, cut.road)

  spec change = Splitting {
    cut,
    old_map: old @map,
    old_exceptions: old @exceptions,
    map: @map,
    exceptions: @exceptions,
  }

  prove change.is_valid()
  proof split_keeps_reach(old self, self, change)
  proof split_keeps_mending(old self, self, change)
  proof warnings.split_keeps_doubts(change)
  proof split_keeps_lane_warnings(old self, self, change)
}

spec fn is_in_same_place(before: RoadMap, was: Exception, after: RoadMap, now: Exception) -> Bool {
  a = was.link()
  b = now.link()
  a.from.index == b.from.index
    and a.to.index == b.to.index
    and before.arrival(a.from.way) == after.arrival(b.from.way)
    and before.arrival(a.to.way.opposite()) == after.arrival(b.to.way.opposite())
}

// Joins two roads into one, which undoes a split. The second has to carry straight on from the
// first's end, level and with the same lanes, at a junction that has nothing else. The joined road
// has the first's id. Returns the exceptions that were dropped with the junction. It's refused if
// one of those would be a connection set by hand that uses no lane of the second road.
export fn Network.join_roads(edit self, first: RoadId, second: RoadId) -> List<Exception>
    fails Problem {
  claim if fails { identical(self, old self) }
  claim succeeds
    == (road_map.can_join(old @map, Join { first, second })
      and (every _, depot in @depots { depot.junction != (old @map).roads[first].end.junction })
      and every link: Link {
        if (old @exceptions).has(:connected(link))
            and is_at(old @map, :connected(link), (old @map).roads[first].end.junction) {
          link.from.way.road == second or link.to.way.road == second
        }
      })

  claim if succeeds { road_map.is_join(old @map, @map, Join { first, second }) }

  // The junction goes, and just its exceptions are returned.
  claim if succeeds and (old self).road(first) is some(was) {
    not @map.has_road_at(was.end.junction) and every item: Exception {
      result.has(item) == ((old @exceptions).has(item) and is_at(old @map, item, was.end.junction))
    }
  }

  // A connection only goes if it has lost a lane, even if another would take its name.
  claim if succeeds {
    every link: Link {
      if result.has(:connected(link)) { not has_lanes(@map, :connected(link)) }
    }
  }

  // Each of the others survives, and joins lanes at the same road ends as before.
  claim if succeeds {
    every item: Exception {
      if (old @exceptions).has(item) and not result.has(item) {
        now = Join { first, second }.carry(item)
        @exceptions.has(now)
          and are_same_kind(item, now)
          and is_in_same_place(old @map, item, @map, now)
      }
    }
  }

  // No exception is added.
  claim if succeeds {
    every item: Exception {
      if @exceptions.has(item) {
        any was: Exception {
          (old @exceptions).has(was)
            and not result.has(was)
            and item == Join { first, second }.carry(was)
        }
      }
    }
  }

  pair = Join { first, second }
  middle = @map.check_join(pair)
  if @has_depot_at(middle) { fail :junction_has_depot(middle) }
  if @exceptions.on_roads([first]).first_where(item => pair.is_blocked_by(item)) is some(item) {
    fail :drops_connection(item.link())
  }

  @map.join(pair)

  // The dropped exceptions go first, since another may take one's name.
  dropped = @exceptions.extract([first, second], item => pair.drops(item))
  pair.carry_all(edit @exceptions, second)
  dropped
}

spec fn are_same_kind(a: Exception, b: Exception) -> Bool {
  (a is :connected(_)) == (b is :connected(_)) and (a is :banned(_)) == (b is :banned(_))
}

// It's from a lane that arrives at the junction, or to one that leaves it.
spec fn is_at(map: RoadMap, item: Exception, id: JunctionId) -> Bool {
  road_map.arrives_at(map.roads, item.link().from.way, id)
    or road_map.arrives_at(map.roads, item.link().to.way.opposite(), id)
}

// Swaps a road's start and end, and its forward and backward lanes. Each exception follows its
// lanes, so nothing changes but their names.
export fn Network.reverse_road(edit self, id: RoadId) fails Problem {
  spec names = Reversal { road: id }

  claim if fails { identical(self, old self) } else { road_map.is_reversal(old @map, @map, id) }
  claim succeeds == ((old self).road(id) is not none)

  // Each exception survives at the same road ends, in force or suspended as before.
  claim if succeeds {
    every item: Exception {
      if (old @exceptions).has(item) {
        now = names.carry(item)
        @exceptions.has(now)
          and are_same_kind(item, now)
          and is_in_same_place(old @map, item, @map, now)
          and junction.is_drivable(old @map, item.link()) == junction.is_drivable(@map, now.link())
      }
    }
  }

  // No exception is added.
  claim if succeeds {
    every item: Exception {
      @exceptions.has(item) == (old @exceptions).has(names.carry(item))
    }
  }

  // The connections, their radii and the warnings are the old ones, under their new names.
  claim if succeeds {
    every link: Link { have_same_link(old self, link, self, names.carry_link(link)) }
  }

  claim if succeeds {
    every flaw: Flaw {
      every lane: Lane {
        (old self).warns_of(lane, flaw) == @warns_of(names.carry_lane(lane), flaw)
      }
    }
  }

  claim if succeeds {
    every item: Exception {
      (old self).is_doubtful(item) == @is_doubtful(names.carry(item))
    }
  }

  claim have_same_reach(old self, self)
  claim have_same_limits(old self, self) by { same_reach_gives_same_limits(old self, self) }

  @map.reverse(id)
  Reversal { road: id }.carry_all(edit @exceptions, id)
  proof reversal_keeps_answers(old self, self, names)
}

// The lanes are connected in both or in neither, and have the same radius.
spec fn have_same_link(a: Network, was: Link, b: Network, now: Link) -> Bool {
  junction.is_connected(a.map, a.exceptions, was) == junction.is_connected(b.map, b.exceptions, now)
    and every radius: Int? {
      junction.has_radius(a.map, was, radius) == junction.has_radius(b.map, now, radius)
    }
}

// The radius of a junction's curbs. A setting outlasts the junction's roads, so any id may have
// one.
export fn Network.corner(self, id: JunctionId) -> u16 { @map.corner_cm(id) }

// Sets the radius of a junction's curbs. A larger one makes most turns wider, but not a U-turn, and
// it can make a very tight turn's estimate a little smaller.
export fn Network.set_corner(edit self, id: JunctionId, radius_cm: u16) {
  claim every other: JunctionId {
    @corner(other) == if other == id { radius_cm } else { (old self).corner(other) }
  }

  @map.set_corner(id, radius_cm)
}

// Puts a junction's corner back to the default, as before its id is used for another junction.
export fn Network.reset_corner(edit self, id: JunctionId) {
  claim every other: JunctionId {
    @corner(other) == if other == id { 800 } else { (old self).corner(other) }
  }

  @map.reset_corner(id)
}

fn drop_orphans(edit all: Exceptions, map: RoadMap, edited: [RoadId]) -> List<Exception> {
  all.extract(edited, item => not has_lanes(map, item))
}

// ## Exceptions

// Records a designer's change. Its lanes have to exist, and the second has to leave the junction at
// which the first arrives. Connecting two lanes replaces disconnecting them, and the reverse.
// Returns the exception that it replaced, if there was one, which can be restored to undo it.
export fn Network.add_exception(edit self, added: Exception) -> ignorable List<Exception>
    fails Problem {
  claim succeeds == junction.is_drivable(old @map, added.link())
  claim if fails { identical(self, old self) } else { is_added(old self, self, added) }
  claim if succeeds { lists_lost_exceptions(old @exceptions, @exceptions, result) }

  link = added.link()
  @check_lanes(link)
  if not @map.meet(link.from.way, link.to.way) { fail :lanes_apart }
  @restore_exception(added)
}

// The same, but its lanes needn't meet. This is for loading a map, and for undo.
export fn Network.restore_exception(edit self, added: Exception) -> ignorable List<Exception>
    fails Problem {
  claim succeeds == has_lanes(old @map, added)
  claim if fails { identical(self, old self) } else { is_added(old self, self, added) }
  claim if succeeds { lists_lost_exceptions(old @exceptions, @exceptions, result) }

  @check_lanes(added.link())
  var replaced = List<Exception>()
  if added.contrary() is some(contrary) and @exceptions.has(contrary) {
    @exceptions.remove(contrary)
    replaced.push(contrary)
  }

  @exceptions.add(added)
  replaced
}

// The list has just the exceptions that were there before, and no longer are.
spec fn lists_lost_exceptions(before: Exceptions, after: Exceptions, listed: [Exception]) -> Bool {
  every item: Exception {
    listed.has(item) == (before.has(item) and not after.has(item))
  }
}

spec fn is_added(before: Network, after: Network, added: Exception) -> Bool {
  identical(after.map, before.map) and every item: Exception {
    after.exceptions.has(item)
      == (item == added or (before.exceptions.has(item) and not replaces(added, item)))
  }
}

// One connects the two lanes that the other disconnects.
spec fn replaces(added: Exception, item: Exception) -> Bool {
  (added is :connected(link) and item == :disconnected(link))
    or (added is :disconnected(link) and item == :connected(link))
}

fn Network.check_lanes(self, link: Link) fails Problem {
  if not @map.has_lane(link.from) { fail :unknown_lane(link.from) }
  if not @map.has_lane(link.to) { fail :unknown_lane(link.to) }
}

// Takes back a designer's change.
export fn Network.remove_exception(edit self, removed: Exception) fails Problem {
  claim if fails { identical(self, old self) }
  claim succeeds == (old @exceptions).has(removed)
  claim every item: Exception {
    @exceptions.has(item) == (item != removed and (old @exceptions).has(item))
  }

  if not @exceptions.has(removed) { fail :unknown_exception }
  @exceptions.remove(removed)
}

// Every exception, for the editor to save with its map.
export fn Network.all_exceptions(self) -> List<Exception> {
  claim every item: Exception { result.has(item) == @exceptions.has(item) }

  @exceptions.matching(_ => true)
}

// The exceptions that have no effect for now, because their lanes no longer meet.
export fn Network.suspended_exceptions(self) -> List<Exception> {
  @exceptions.matching(item => not junction.is_drivable(@map, item.link()))
}

// ## Connections

// The connections from one approach: the generated ones from left to right, and then those that
// were set by hand. There are none if its road doesn't exist.
export fn Network.connections_from(self, approach: Way) -> List<Connection> {
  spec generated = junction.generate(@map, @exceptions, approach)

  claim every found in result { found.from.way == approach and is_sound(@map, found) }
  claim junction.has_no_generated_hairpin(result)
  claim every found in result { junction.has_radius(@map, found.link(), found.radius_cm) }
  claim junction.are_complete(@map, @exceptions, approach, result)
  claim junction.leaves_no_lane_out(@map, @exceptions, approach, generated, result)
  claim every a in result {
    every b in result { a.is_by_hand or b.is_by_hand or not are_crossing(a, b) }
  }

  // Just the allowed turns are generated, so a ban takes effect and closes no other exit.
  claim every found in result {
    found.is_by_hand or junction.is_allowed(@map, @exceptions, approach, found.to.way)
  }

  claim every exit: Way {
    if junction.is_allowed(@map, @exceptions, approach, exit) {
      any link in generated {
        link.to.way == exit
          and (junction.shows_generated(result, link) or junction.is_decided(@exceptions, link))
      }
    }
  }

  // Disconnecting two lanes, or connecting them by hand, takes away just that generated connection.
  claim every link: Link {
    junction.shows_generated(result, link)
      == (generated.has(link) and not junction.is_decided(@exceptions, link))
  }

  claim every link: Link {
    shows(result, link)
      == (link.from.way == approach
        and @exceptions.has(:connected(link))
        and @map.meet(approach, link.to.way))
  }

  junction.connections_from(@map, @exceptions, approach)
}

// The connections of each approach to a junction, clockwise from north.
export fn Network.connections_at(self, id: JunctionId) -> List<Connection> {
  claim every found in result {
    road_map.arrives_at(@map.roads, found.from.way, id)
      and @connections_from(found.from.way).has(found)
  }

  claim every approach in @map.ways_into(id) {
    every found in @connections_from(approach) { result.has(found) }
  }

  claim every found in result { is_sound(@map, found) }
  claim junction.has_no_generated_hairpin(result)
  claim every a in result {
    every b in result { a.is_by_hand or b.is_by_hand or not are_crossing(a, b) }
  }

  @map.ways_into(id).flat_map(approach => @connections_from(approach))
}

// Every junction that has a road, in order of their ids.
export fn Network.junctions(self) -> List<JunctionId> { @map.junctions() }

// The lanes that arrive at a junction and have no connection or depot there, junction by junction.
export fn Network.lanes_to_nowhere(self) -> List<Lane> {
  claim every lane: Lane { result.has(lane) == @warns_of(lane, :unconnected) }

  @flawed_lanes(:unconnected)
}

fn Network.flawed_lanes(self, flaw: Flaw) -> List<Lane> {
  claim every lane: Lane { result.has(lane) == @warns_of(lane, flaw) }

  to_depots = @ways_to_depots()
  var stranded = List<Lane>()
  junctions = @junctions()
  for done, id in junctions {
    invariant every lane: Lane {
      stranded.has(lane)
        == (@has_flaw(lane, flaw)
          and not to_depots.has(lane.way)
          and @map.arrival(lane.way) is some(end)
          and junctions[..done].has(end.junction))
    }

    spec earlier = stranded
    ways = @map.ways_into(id)
    for at, way in ways {
      invariant every lane: Lane {
        stranded.has(lane)
          == (earlier.has(lane)
            or (@has_flaw(lane, flaw) and not to_depots.has(lane.way) and ways[..at].has(lane.way)))
      }

      if not to_depots.has(way) {
        stranded += warnings.flawed_lanes(@map, @exceptions, way, flaw)
      }
    }
  }

  stranded
}

spec fn Network.warns_of(self, lane: Lane, flaw: Flaw) -> Bool {
  @has_flaw(lane, flaw) and not @ends_at_depot(lane.way)
}

spec fn Network.has_flaw(self, lane: Lane, flaw: Flaw) -> Bool {
  warnings.has_flaw(@map, @exceptions, lane, flaw)
}

spec fn Network.ends_at_depot(self, way: Way) -> Bool {
  any _, depot in @depots { reach.is_gate(@map, depot, way) }
}

fn Network.ways_to_depots(self) -> Set<Way> {
  claim every way: Way { result.has(way) == @ends_at_depot(way) }

  Set.of(@depots.values().flat_map(depot => reach.gates(@map, depot)))
}

// ## Warnings

// The lanes that have a connection, but none that this truck can take, in the order of
// `lanes_to_nowhere`. Each is judged alone, and those that end at a depot are left out.
export fn Network.tight_lanes(self, truck: Truck) -> List<Lane> {
  claim every lane: Lane { result.has(lane) == @warns_of(lane, :tight(truck)) }

  @flawed_lanes(:tight(truck))
}

// A lane with no depot has a way out for the truck or is on one of the two lists, and never two of
// those. So no truck is stuck in a lane without a warning.
pub proof fn each_lane_is_accounted_for(network: Network, truck: Truck, lane: Lane) {
  require network.map.has_lane(lane), not network.ends_at_depot(lane.way)
  claim if network.tight_lanes(truck) returns tight
      and network.lanes_to_nowhere() returns stranded {
    if warnings.can_leave(network.map, network.exceptions, lane, truck) {
      not tight.has(lane) and not stranded.has(lane)
    } else {
      tight.has(lane) != stranded.has(lane)
    }
  }
}

// The exceptions that an edit may have spoiled, in the order of `all_exceptions`. They are each
// disconnection whose lanes wouldn't be paired anyway, while a generated connection makes the same
// turn, and each connection set by hand that's in force between road ends more than 2 m apart in
// height.
export fn Network.doubtful_exceptions(self) -> List<Exception> {
  claim every item: Exception { result.has(item) == @is_doubtful(item) }

  // No truck climbs onto a bridge unnoticed.
  claim every link: Link {
    if junction.is_connected(@map, @exceptions, link) and warnings.is_steep(@map, link) {
      result.has(:connected(link))
    }
  }

  // An approach's lanes are paired just once, however many exceptions it has.
  @exceptions.ways().flat_map(way => warnings.doubtful_exceptions(@map, @exceptions, way))
}

spec fn Network.is_doubtful(self, item: Exception) -> Bool {
  warnings.is_doubtful(@map, @exceptions, item)
}

// ## Depots

// Adds a depot, or replaces the one that has its id. Its junction needn't have roads yet.
export fn Network.put_depot(edit self, depot: Depot) {
  claim every id: DepotId {
    @depots.get(id) == if id == depot.id { depot } else { (old @depots).get(id) }
  }

  @depots[depot.id] = depot
}

export fn Network.remove_depot(edit self, id: DepotId) fails Problem {
  claim if fails { identical(self, old self) }
  claim succeeds == (old @depots).has(id)
  claim every other: DepotId {
    @depots.get(other) == if other == id { none } else { (old @depots).get(other) }
  }

  if not @depots.has(id) { fail :unknown_depot(id) }
  @depots.swap_remove(id)
}

fn Network.has_depot_at(self, id: JunctionId) -> Bool {
  @depots.any((_, depot) => depot.junction == id)
}

// The depots that a truck can't get to from the given one, in order of their ids.
export fn Network.unreachable_depots(self, from: DepotId, truck: Truck) -> List<DepotId>
    fails Problem {
  claim succeeds == @depots.has(from)
  claim if succeeds {
    every id: DepotId { result.has(id) == @is_unreachable(from, id, truck) }
  }

  origin = @depots.get(from) else fail :unknown_depot(from)
  reach.unreachable_depots(@map, @exceptions, @depots.values(), origin, truck)
}

// Both depots exist, and no route that the truck can drive leads from the first to the second.
spec fn Network.is_unreachable(self, from: DepotId, to: DepotId, truck: Truck) -> Bool {
  @depots.get(from) is some(origin)
    and @depots.get(to) is some(depot)
    and not Trip { map: @map, exceptions: @exceptions, origin, truck }.reaches(depot)
}

// The route from one depot to another that needs the least mending for a truck. It has the fewest
// closed turns, then the fewest tight ones, the least total shortfall and the fewest roads. It's
// empty if the depots are side by side, and none if even closed turns don't lead there.
export fn Network.best_route(self, from: DepotId, to: DepotId, truck: Truck) -> Route?
    fails Problem {
  claim succeeds == (@depots.has(from) and @depots.has(to))
  claim if succeeds { @is_best_route(from, to, truck, result) }
  claim if succeeds { routes.is_open(result) != @is_unreachable(from, to, truck) }

  origin = @depots.get(from) else fail :unknown_depot(from)
  destination = @depots.get(to) else fail :unknown_depot(to)
  routes.best_route(@map, @exceptions, origin, destination, truck)
}

spec fn Network.is_best_route(
  self,
  from: DepotId,
  to: DepotId,
  truck: Truck,
  found: Route?,
) -> Bool {
  @depots.get(from) is some(origin)
    and @depots.get(to) is some(depot)
    and routes.is_best(Trip { map: @map, exceptions: @exceptions, origin, truck }, depot, found)
}

// The largest truck that gets from the given depot to each depot, itself included, and the largest
// that gets back. They're in order of the depots' ids.
export fn Network.depot_limits(self, from: DepotId) -> List<DepotLimits> fails Problem {
  claim succeeds == @depots.has(from)
  claim if succeeds {
    every id: DepotId {
      @depots.has(id) == any item in result { item.depot == id }
    }
  }

  claim if succeeds {
    every item in result {
      @is_limit(from, item.depot, item.there) and @is_limit(item.depot, from, item.back)
    }
  }

  origin = @depots.get(from) else fail :unknown_depot(from)
  limits.depot_limits(@map, @exceptions, @depots.values().sorted_by(depot => depot.id), origin)
}

// It admits just the trucks for which the second depot isn't unreachable from the first.
spec fn Network.is_limit(self, from: DepotId, to: DepotId, limit: Limit) -> Bool {
  limit.is_proper()
    and every truck: Truck { limit.admits(truck) != @is_unreachable(from, to, truck) }
}

spec fn have_same_reach(a: Network, b: Network) -> Bool {
  every from: DepotId {
    every to: DepotId {
      every truck: Truck {
        a.is_unreachable(from, to, truck) == b.is_unreachable(from, to, truck)
      }
    }
  }
}

spec fn have_same_limits(a: Network, b: Network) -> Bool {
  every from: DepotId {
    if a.depot_limits(from) returns first and b.depot_limits(from) returns second {
      every one in first {
        every other in second { one.depot != other.depot or one == other }
      }
    }
  }
}
