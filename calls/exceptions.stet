// Recording, taking back and listing designers' changes.

part of lanes

// Records a designer's change. Its lanes have to exist, and the second has to leave the junction at
// which the first arrives. Connecting two lanes replaces disconnecting them, and the reverse.
// Returns the exception that it replaced, if there was one, which can be restored to undo it.
export fn Network.add_exception(edit self, added: Exception) -> ignorable List<Exception>
    fails Problem {
  claim succeeds == junction.is_drivable(old @map, added.link())
  claim if fails { identical(self, old self) } else { is_added(old self, self, added) }
  claim if succeeds { lists_lost_exceptions(old @exceptions, @exceptions, result) }

  link = added.link()
  @check_lanes(link)
  if not @map.meet(link.from.way, link.to.way) { fail :lanes_apart }
  @restore_exception(added)
}

// The same, but its lanes needn't meet. This is for loading a map, and for undo.
export fn Network.restore_exception(edit self, added: Exception) -> ignorable List<Exception>
    fails Problem {
  claim succeeds == has_lanes(old @map, added)
  claim if fails { identical(self, old self) } else { is_added(old self, self, added) }
  claim if succeeds { lists_lost_exceptions(old @exceptions, @exceptions, result) }

  @check_lanes(added.link())
  var replaced = List<Exception>()
  if added.contrary() is some(contrary) and @exceptions.has(contrary) {
    @exceptions.remove(contrary)
    replaced.push(contrary)
  }

  @exceptions.add(added)
  replaced
}

// Takes back a designer's change.
export fn Network.remove_exception(edit self, removed: Exception) fails Problem {
  claim if fails { identical(self, old self) }
  claim succeeds == (old @exceptions).has(removed)
  claim every item: Exception {
    @exceptions.has(item) == (item != removed and (old @exceptions).has(item))
  }

  if not @exceptions.has(removed) { fail :unknown_exception }
  @exceptions.remove(removed)
}

// Every exception, for the editor to save with its map.
export fn Network.all_exceptions(self) -> List<Exception> {
  claim every item: Exception { result.has(item) == @exceptions.has(item) }

  @exceptions.matching(_ => true)
}

// The exceptions that have no effect for now, because their lanes no longer meet.
export fn Network.suspended_exceptions(self) -> List<Exception> {
  @exceptions.matching(item => not junction.is_drivable(@map, item.link()))
}

fn Network.check_lanes(self, link: Link) fails Problem {
  if not @map.has_lane(link.from) { fail :unknown_lane(link.from) }
  if not @map.has_lane(link.to) { fail :unknown_lane(link.to) }
}

// ## Terms that the claims use

spec fn is_added(before: Network, after: Network, added: Exception) -> Bool {
  identical(after.map, before.map) and every item: Exception {
    after.exceptions.has(item)
      == (item == added or (before.exceptions.has(item) and not replaces(added, item)))
  }
}

// One connects the two lanes that the other disconnects.
spec fn replaces(added: Exception, item: Exception) -> Bool {
  (added is :connected(link) and item == :disconnected(link))
    or (added is :disconnected(link) and item == :connected(link))
}

// The list has just the exceptions that were there before, and no longer are.
spec fn lists_lost_exceptions(before: Exceptions, after: Exceptions, listed: [Exception]) -> Bool {
  every item: Exception {
    listed.has(item) == (before.has(item) and not after.has(item))
  }
}
