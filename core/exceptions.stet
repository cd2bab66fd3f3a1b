// What designers have changed by hand.

import ./road { Direction, Lane, RoadId, Way }

pub data Link { from: Lane, to: Lane }
pub data Turn { from: Way, to: Way }

pub type Exception =
  // Connects two lanes, whatever would be generated or is banned.
  | connected(Link)
  // Removes one generated connection, and leaves the others as they are.
  | disconnected(Link)
  // Generates nothing for a turn, so that its lanes go to the approach's other exits.
  | banned(Turn)

// The two lanes that an exception can't do without. A ban only needs each way to have a lane.
pub fn Exception.link(self) -> Link {
  match self {
    :connected(link) | :disconnected(link) => link
    :banned(turn) => Link {
      from: Lane { way: turn.from, index: 0 },
      to: Lane { way: turn.to, index: 0 },
    }
  }
}

pub spec fn Exception.is_on(self, id: RoadId) -> Bool {
  @link().from.way.road == id or @link().to.way.road == id
}

// The exception that can't hold together with this one.
pub fn Exception.contrary(self) -> Exception? {
  match self {
    :connected(link) => :disconnected(link)
    :disconnected(link) => :connected(link)
    :banned(_) => none
  }
}

// No two exceptions that hold together have the same key.
fn Exception.sort_key(self) -> ((RoadId, Int, u8), (RoadId, Int, u8), Bool) {
  (@link().from.sort_key(), @link().to.sort_key(), self is :banned(_))
}

// Each exception is listed under both of its roads, so that an edit finds the ones that it affects
// without a search. The roads may be far apart, if the exception is suspended.
pub type Exceptions { by_road: Map<RoadId, Set<Exception>> }
  claim every id: RoadId {
    every item: Exception {
      is_listed(@by_road, id, item)
        == (item.is_on(id) and is_listed(@by_road, item.link().from.way.road, item))
    }
  }

fn is_listed(by_road: Map<RoadId, Set<Exception>>, id: RoadId, item: Exception) -> Bool {
  by_road.get(id) is some(group) and group.has(item)
}

pub fn Exceptions.new() -> Exceptions {
  claim every item: Exception { not result.has(item) }

  Exceptions { by_road: Map() }
}

pub fn Exceptions.has(self, item: Exception) -> Bool {
  is_listed(@by_road, item.link().from.way.road, item)
}

fn Exceptions.on_road(self, id: RoadId) -> List<Exception> {
  claim every item: Exception { result.has(item) == (@has(item) and item.is_on(id)) }

  (@by_road.get(id) else return []).keys()
}

// In order, and with no repeats.
pub fn Exceptions.on_roads(self, ids: [RoadId]) -> List<Exception> {
  claim every item: Exception {
    result.has(item) == (@has(item) and any id in ids { item.is_on(id) })
  }

  var found = Set<Exception>()
  for id in ids { found.extend(@on_road(id)) }
  found.keys().sorted_by(item => item.sort_key())
}

// Both ways of each road that has an exception, in the order of their exceptions.
pub fn Exceptions.ways(self) -> List<Way> {
  claim every item: Exception {
    if @has(item) { result.has(item.link().from.way) }
  }

  @by_road.keys()
    .sorted()
    .flat_map(id => Direction.all.map(direction => Way { road: id, direction }))
}

// The exceptions of one approach, in order.
pub fn Exceptions.of(self, approach: Way) -> List<Exception> {
  claim every item: Exception {
    result.has(item) == (@has(item) and item.link().from.way == approach)
  }

  var found = @on_road(approach.road)
  found.retain(item => item.link().from.way == approach)
  found.sort_by(item => item.sort_key())
  found
}

// Every exception that passes a test, in order.
pub fn Exceptions.matching(self, passes: pure fn(Exception) -> Bool) -> List<Exception> {
  claim every item: Exception { result.has(item) == (@has(item) and passes(item)) }

  var found = List<Exception>()
  for id, group in @by_road {
    invariant every other: Exception {
      found.has(other)
        == (@has(other) and passes(other) and not _rest.has(other.link().from.way.road))
    }

    found += group.keys().filter(item => item.link().from.way.road == id and passes(item))
  }

  found.sort_by(item => item.sort_key())
  found
}

pub fn Exceptions.add(edit self, added: Exception) {
  claim every item: Exception { @has(item) == (item == added or (old self).has(item)) }

  @by_road.get_or_insert(added.link().from.way.road, Set()).add(added)
  @by_road.get_or_insert(added.link().to.way.road, Set()).add(added)
}

pub fn Exceptions.remove(edit self, removed: Exception) {
  claim every item: Exception { @has(item) == (item != removed and (old self).has(item)) }

  unlist(edit @by_road, removed.link().from.way.road, removed)
  unlist(edit @by_road, removed.link().to.way.road, removed)
}

fn unlist(edit by_road: Map<RoadId, Set<Exception>>, id: RoadId, item: Exception) {
  edit group = by_road.get(id) else return
  group.swap_remove(item)
  if group.is_empty() { by_road.swap_remove(id) }
}

// Removes the exceptions on these roads that pass a test, and returns them in order.
pub fn Exceptions.extract(
  edit self,
  roads: [RoadId],
  passes: pure fn(Exception) -> Bool,
) -> List<Exception> {
  claim every item: Exception {
    result.has(item)
      == ((old self).has(item) and passes(item) and any id in roads { item.is_on(id) })
  }

  claim every item: Exception {
    @has(item) == ((old self).has(item) and not result.has(item))
  }

  found = @on_roads(roads).filter(item => passes(item))
  for item in found { @remove(item) }
  found
}
