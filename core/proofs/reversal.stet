// Why reversing a road changes nothing but its lanes' names.

part of lanes

// A second reversal always succeeds, and puts everything back. Nothing calls this, but it's
// ordinary code because a lemma can't make an edit.
pub fn reversal_undoes_itself(before: Network, id: RoadId) -> ProofOnly<Bool> {
  claim result

  var network = copy before
  network.reverse_road(id) catch _ { return proof_only(true) }
  network.reverse_road(id) catch _ { return proof_only(false) }
  proof_only(hold_the_same(before, network))
}

proof fn reversal_keeps_answers(before: Network, after: Network, reversal: Reversal) {
  require road_map.is_reversal(before.map, after.map, reversal.road)
  require identical(before.depots, after.depots)
  require every item: Exception {
    after.exceptions.has(item) == before.exceptions.has(reversal.carry(item))
  }

  claim every link: Link {
    have_same_link(before, link, after, reversal.carry_link(link))
  }

  claim every flaw: Flaw {
    every lane: Lane {
      before.warns_of(lane, flaw) == after.warns_of(reversal.carry_lane(lane), flaw)
    }
  }

  claim every item: Exception {
    before.is_doubtful(item) == after.is_doubtful(reversal.carry(item))
  }

  claim have_same_reach(before, after)

  prove every item: Exception {
    renamed_exception(item, way => reversal.carry_approach(way)) == reversal.carry(item)
      and reversal.carry(reversal.carry(item)) == item
  }

  twins_give_same_answers(before, after, way => reversal.carry_approach(way))
}
