// Joins on random maps.

import ../../core/limits { Limit }
import ../answers { all_limits, expect_same_answers }
import ../plain { is_within }
import ../sessions { add_any_exception, fresh_cut, played, split_and_bend, spoiled, town }

fn is_no_lower(now: Limit, was: Limit) -> Bool {
  match was {
    :no_truck => true
    :up_to(largest) => is_within(largest, now)
    :any_truck => now is :any_truck
  }
}

// Rule 10.
test "splitting roads and joining their halves, in any order, changes no answer" (seed: u64) {
  var session = each(spoiled(seed), town(seed))
  var network = copy session.network, cuts = session.roads.map(drawn => fresh_cut(drawn))
  for cut in cuts { network.split_road(cut) }
  session.rng.shuffle(edit cuts)
  for cut in cuts { expect network.join_roads(cut.road, cut.new_road) == [] }
  expect network == session.network
  expect_same_answers(session, network)
}

test "a join drops just its junction's exceptions, and is refused just as it should be" (
  seed: u64,
) {
  var session = played(seed)
  whole = copy session.roads.first_items(4)
  for drawn in whole { split_and_bend(edit session, drawn) }
  for _ in 0..40 { add_any_exception(edit session) }
  for drawn in whole {
    session.join(drawn.id, fresh_cut(drawn).new_road)
    session.expect_just_what_is_drawn()
  }
}

test "a join that drops nothing lowers no limit" (seed: u64) {
  var session = each(played(seed), town(seed))
  for drawn in copy session.roads.first_items(4) {
    split_and_bend(edit session, drawn)
    before = all_limits(session)
    session.join(drawn.id, fresh_cut(drawn).new_road)
    for at, now in all_limits(session) {
      expect is_no_lower(now.there, before[at].there) and is_no_lower(now.back, before[at].back)
    }
  }
}
