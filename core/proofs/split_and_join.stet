// Why joining a split road's halves puts everything back.

part of lanes

// The join always succeeds, and drops nothing. Nothing calls this, but it's ordinary code because a
// lemma can't make an edit.
pub fn join_undoes_split(before: Network, cut: Split) -> ProofOnly<Bool> {
  claim result

  var network = copy before
  network.split_road(cut) catch _ { return proof_only(true) }
  spec halves = network
  proof halves_can_be_joined(before.map, halves.map, cut)
  dropped = network.join_roads(cut.road, cut.new_road) catch _ { return proof_only(false) }

  prove every item: Exception {
    if before.exceptions.has(item) {
      not is_at(halves.map, cut.carry(item), cut.junction)
        and halves_of(cut).carry(cut.carry(item)) == item
    }
  } by {
    exception_is_carried_back(before.map, halves.map, cut, item)
  }

  prove every item: Exception { not dropped.has(item) }
  prove if dropped.size > 0 { dropped.has(dropped[0]) }
  prove every item: Exception {
    if before.exceptions.has(item) { network.exceptions.has(item) }
  }

  prove every item: Exception {
    if network.exceptions.has(item) { before.exceptions.has(item) }
  }

  prove every id: RoadId { before.road(id) == network.road(id) }
  prove hold_the_same(before, network)
  proof_only(dropped.is_empty() and hold_the_same(before, network))
}

spec fn hold_the_same(a: Network, b: Network) -> Bool {
  (every id: RoadId { a.road(id) == b.road(id) })
    and (every at: JunctionId { a.map.corner_cm(at) == b.map.corner_cm(at) })
    and (every item: Exception { a.exceptions.has(item) == b.exceptions.has(item) })
    and identical(a.depots, b.depots)
}

spec fn halves_of(cut: Split) -> Join { Join { first: cut.road, second: cut.new_road } }

proof fn halves_can_be_joined(before: RoadMap, after: RoadMap, cut: Split) {
  require road_map.is_split(before, after, cut), cut.bearing < 36_000
  claim road_map.can_join(after, halves_of(cut))

  only_halves_reach_cut(before, after, cut)
}

proof fn exception_is_carried_back(before: RoadMap, after: RoadMap, cut: Split, item: Exception) {
  require road_map.is_split(before, after, cut), has_lanes(before, item)
  claim not is_at(after, cut.carry(item), cut.junction)
  claim halves_of(cut).carry(cut.carry(item)) == item

  only_halves_reach_cut(before, after, cut)
}

proof fn only_halves_reach_cut(before: RoadMap, after: RoadMap, cut: Split) {
  require road_map.is_split(before, after, cut)
  claim every way: Way {
    road_map.arrives_at(after.roads, way, cut.junction) == halves_of(cut).is_inward(way)
  }

  // The road's own two ends aren't at the cut.
  forward = Way { road: cut.road, direction: :forward }
  prove not road_map.arrives_at(before.roads, forward, cut.junction)
  prove not road_map.arrives_at(before.roads, forward.opposite(), cut.junction)
}
