// Reversals on random maps. These both test rule 11.

import ../../core/junction { Connection }
import ../answers { all_limits, all_mending, doubts, expect_same_answers, lane_warnings, trucks }
import ../maps { all_connections }
import ../model { have_same_items, turned, turned_exception }
import ../sessions { spoiled, town }

test "reversing any road changes nothing but its lanes' names" (seed: u64) {
  var session = each(spoiled(seed), town(seed))
  truck = session.pick(trucks)
  for drawn in copy session.roads.first_items(4) {
    before = copy session
    id = drawn.id
    session.reverse(id)
    session.expect_just_what_is_drawn()

    expect Set.of(all_connections(session.network))
      == Set.of(all_connections(before.network).map(found => {
        Connection { ..found, from: turned(found.from, id), to: turned(found.to, id) }
      }))

    expect have_same_items(
      session.network.suspended_exceptions(),
      before.network.suspended_exceptions().map(item => turned_exception(item, id)),
    )
    expect lane_warnings(session)
      == lane_warnings(before).map(lanes => lanes.map(lane => turned(lane, id)))
    expect doubts(session) == doubts(before)
    expect all_limits(session) == all_limits(before)
    expect all_mending(session, truck) == all_mending(before, truck)
  }
}

test "reversing roads twice, in any order, changes no answer" (seed: u64) {
  var session = each(spoiled(seed), town(seed))
  var network = copy session.network, ids = (session.roads + session.roads).map(drawn => drawn.id)
  session.rng.shuffle(edit ids)
  for id in ids { network.reverse_road(id) }
  expect network == session.network
  expect_same_answers(session, network)
}
