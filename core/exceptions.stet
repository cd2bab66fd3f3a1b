// What designers have changed by hand.

import ./road { Lane, RoadId, Way }

pub data Link { from: Lane, to: Lane }
pub data Turn { from: Way, to: Way }

pub type Exception =
  // Connects two lanes, whatever would be generated or is banned.
  | connected(Link)
  // Removes one generated connection, and leaves the others as they are.
  | disconnected(Link)
  // Generates nothing for a turn, so that its lanes go to the approach's other exits.
  | banned(Turn)

// The two lanes that an exception can't do without. A ban only needs each way to have a lane.
pub fn Exception.link(self) -> Link {
  match self {
    :connected(link) | :disconnected(link) => link
    :banned(turn) => Link {
      from: Lane { way: turn.from, index: 0 },
      to: Lane { way: turn.to, index: 0 },
    }
  }
}

// The exception that can't hold together with this one.
pub fn Exception.contrary(self) -> Exception? {
  match self {
    :connected(link) => :disconnected(link)
    :disconnected(link) => :connected(link)
    :banned(_) => none
  }
}

// No two exceptions that hold together have the same key.
fn Exception.sort_key(self) -> ((RoadId, Int, u8), (RoadId, Int, u8), Bool) {
  (@link().from.sort_key(), @link().to.sort_key(), self is :banned(_))
}

pub type Exceptions { by_approach: Map<Way, Set<Exception>> }
  claim every way, group in @by_approach {
    every item in group { item.link().from.way == way }
  }

pub fn Exceptions.new() -> Exceptions {
  claim every item: Exception { not result.has(item) }

  Exceptions { by_approach: Map() }
}

pub fn Exceptions.has(self, item: Exception) -> Bool {
  @by_approach.get(item.link().from.way) is some(group) and group.has(item)
}

// The exceptions of one approach, in order.
pub fn Exceptions.of(self, approach: Way) -> List<Exception> {
  claim every item: Exception {
    result.has(item) == (@has(item) and item.link().from.way == approach)
  }

  (@by_approach.get(approach) else return []).keys().sorted_by(item => item.sort_key())
}

// Every exception that passes a test, in order.
pub fn Exceptions.matching(self, passes: pure fn(Exception) -> Bool) -> List<Exception> {
  claim every item: Exception { result.has(item) == (@has(item) and passes(item)) }

  var found = List<Exception>()
  for _, group in @by_approach {
    invariant every other: Exception {
      found.has(other) == (@has(other) and passes(other) and not _rest.has(other.link().from.way))
    }

    spec earlier = found
    for item in group {
      invariant every other: Exception {
        found.has(other)
          == (earlier.has(other) or (group.has(other) and passes(other) and not _rest.has(other)))
      }

      if passes(item) { found.push(item) }
    }
  }

  found.sort_by(item => item.sort_key())
  found
}

pub fn Exceptions.add(edit self, added: Exception) {
  claim every item: Exception { @has(item) == (item == added or (old self).has(item)) }

  @by_approach.get_or_insert(added.link().from.way, Set()).add(added)
}

pub fn Exceptions.remove(edit self, removed: Exception) {
  claim every item: Exception { @has(item) == (item != removed and (old self).has(item)) }

  approach = removed.link().from.way
  edit group = @by_approach.get(approach) else return
  group.swap_remove(removed)
  if group.is_empty() { @by_approach.swap_remove(approach) }
}

// Removes and returns every exception that passes a test.
pub fn Exceptions.extract(edit self, passes: pure fn(Exception) -> Bool) -> List<Exception> {
  claim every item: Exception { result.has(item) == ((old self).has(item) and passes(item)) }
  claim every item: Exception { @has(item) == ((old self).has(item) and not passes(item)) }

  found = @matching(passes)
  for item in found { @remove(item) }
  found
}
