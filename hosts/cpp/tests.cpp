// Checks that each call works from C++. The rules themselves are tested in Stet.
#undef NDEBUG
#include <cassert>
#include <functional>

#include "lanes.hpp"

using namespace lanes;

// A two-way road to junction 0 from a junction that has the road's own number.
static Road spoke(uint64_t id, int degrees, uint8_t lanes = 1) {
  RoadEnd start{id, uint16_t((degrees + 180) % 360 * 100), 0}, end{0, uint16_t(degrees * 100), 0};
  return {id, start, end, lanes, lanes};
}

template <class Call>
static std::string refusal(Call call) {
  try {
    call();
  } catch (const Refused &refused) {
    return refused.what();
  }
  return "accepted";
}

static void roads_are_edited() {
  Network network;
  network.put_roads({});
  network.put_roads({spoke(1, 0), spoke(UINT64_MAX, 90, 2)});
  network.remove_road(1);

  Network moved = std::move(network);
  assert(!moved.road(1));
  assert(moved.road(UINT64_MAX)->forward_lanes == 2);
}

static void bad_input_is_an_exception() {
  Network network;
  assert(refusal([&] { network.remove_road(7); }) == "there's no road 7");
  assert(refusal([&] { network.put_roads({spoke(1, 0, 0)}); }) == "road 1 has no lanes");
  assert(refusal([&] { network.put_roads({spoke(1, 360)}); }) ==
         "road 1 has a bearing of 360 degrees or more");
}

static Network crossroads() {
  Network network;
  network.put_roads({spoke(1, 0), spoke(2, 90), spoke(3, 180), spoke(4, 270)});
  return network;
}

static void a_crossroads_is_connected() {
  Network network = crossroads();
  assert((network.junctions() == std::vector<uint64_t>{0, 1, 2, 3, 4}));
  assert(network.connections_at(0).size() == 12);
  assert(network.connections_at(99).empty());
  assert(network.lanes_to_nowhere().size() == 4);

  std::vector<Connection> turns = network.connections_from(forward(3));
  assert(turns.size() == 3);
  assert(turns[0].kind == lanes_TurnKind_left && turns[0].to.way.road == 4);
  assert(turns[1].kind == lanes_TurnKind_straight && !turns[1].radius_cm.is_some);
  assert(turns[2].angle == 9000 && turns[2].radius_cm.value == 975);
}

static void exceptions_are_kept_and_handed_back() {
  Network network = crossroads();
  network.add_exception(connected({forward(3), 0}, {backward(3), 0}));
  network.add_exception(disconnected({forward(3), 0}, {backward(1), 0}));
  network.add_exception(banned(forward(3), backward(4)));
  assert(network.connections_from(forward(3)).size() == 2);
  assert(network.connections_from(forward(3))[1].is_by_hand);
  assert(refusal([&] { network.add_exception(connected({forward(3), 1}, {backward(1), 0})); }) ==
         "road 3 has no forward lane 1");

  std::vector<Exception> dropped = network.remove_road(4);
  assert(dropped.size() == 1 && dropped[0].kind == lanes_Exception_banned);
  network.put_roads({spoke(4, 270)});
  network.restore_exception(dropped[0]);
  assert(network.all_exceptions().size() == 3 && network.suspended_exceptions().empty());
  network.remove_exception(dropped[0]);
  assert(network.connections_from(forward(3)).size() == 3);
}

static void a_replaced_exception_is_handed_back() {
  Network network = crossroads();
  const Lane from{forward(3), 0}, to{backward(3), 0};
  assert(network.add_exception(connected(from, to)).empty());
  std::vector<Exception> replaced = network.add_exception(disconnected(from, to));
  assert(replaced.size() == 1 && replaced[0].kind == lanes_Exception_connected);
  assert(network.restore_exception(replaced[0]).at(0).kind == lanes_Exception_disconnected);
  assert(network.connections_from(from.way).back().is_by_hand);
}

static void a_damaged_saved_exception_is_refused() {
  Network network = crossroads();
  Exception saved = banned(forward(3), backward(4));
  saved.kind = 3;
  assert(refusal([&] { network.restore_exception(saved); }) == "a direction or a kind isn't valid");
  assert(network.all_exceptions().empty() && network.connections_at(0).size() == 12);
}

// Whatever is in one byte of an argument, the call returns or is refused. It changes nothing if it's
// refused, and only a direction or a kind that isn't one of the header's is refused as not valid.
template <class Value, class Call>
static void damage_each_byte(const Value &sound, size_t bad_values, Call call) {
  size_t refused_as_invalid = 0;
  for (size_t at = 0; at < sizeof sound; at++) {
    for (int byte = 0; byte < 256; byte++) {
      Value damaged = sound;
      reinterpret_cast<unsigned char *>(&damaged)[at] = byte;
      Network network = crossroads();
      std::string answer = refusal([&] { call(network, damaged); });
      refused_as_invalid += answer == "a direction or a kind isn't valid";
      if (answer == "accepted") continue;
      assert(network.all_exceptions().empty() && network.connections_at(0).size() == 12);
    }
  }
  assert(refused_as_invalid == bad_values);
}

static void no_argument_ends_the_process() {
  const size_t bad_directions = 256 - 2, bad_kinds = 256 - 3;
  const Lane from{forward(3), 0}, to{backward(4), 0};
  for (Exception sound : {connected(from, to), disconnected(from, to), banned(from.way, to.way)}) {
    // If two lanes are read as a ban, the second road's id lies where a direction should be.
    const size_t misread = sound.kind != lanes_Exception_banned;
    const size_t bad_values = bad_kinds + 2 * bad_directions + misread;
    damage_each_byte(sound, bad_values, std::mem_fn(&Network::add_exception));
    damage_each_byte(sound, bad_values, std::mem_fn(&Network::restore_exception));
    damage_each_byte(sound, bad_values, std::mem_fn(&Network::remove_exception));
  }
  damage_each_byte(from.way, bad_directions, std::mem_fn(&Network::connections_from));
  damage_each_byte(Split{3, 30, 31, 0, 0}, 0, std::mem_fn(&Network::split_road));
  damage_each_byte(Depot{1, 1, 0}, 0, std::mem_fn(&Network::put_depot));
  damage_each_byte(spoke(5, 45), 0, [](Network &network, Road road) { network.put_roads({road}); });
}

static void a_long_truck_misses_a_depot() {
  Network network = crossroads();
  for (uint64_t id : {1, 2, 3, 4}) network.put_depot({id, id, 0});
  assert(network.unreachable_depots(3, truck_of_length(1650)).empty());
  assert(network.unreachable_depots(3, truck_of_length(2525)) == std::vector<uint64_t>{2});
  network.set_corner(0, 1200);
  assert(network.unreachable_depots(3, truck_of_length(2525)).empty());

  network.remove_depot(3);
  assert(refusal([&] { network.unreachable_depots(3, Truck{0}); }) == "there's no depot 3");
}

static void a_corner_is_read_and_reset() {
  Network network;
  network.set_corner(20, 0);
  assert(network.corner(20) == 0 && network.corner(99) == lanes_default_corner_cm);
  network.reset_corner(20);
  assert(network.corner(20) == 800);
}

static void a_route_shows_what_blocks_it() {
  Network network = crossroads();
  for (uint64_t id : {2, 3, 9}) network.put_depot({id, id, 0});
  Route route = network.best_route(3, 2, Truck{975}).value();
  assert(route.ways.size() == 2 && route.turns.size() == 1);
  assert(route.ways[0].road == 3 && route.ways[0].direction == lanes_Direction_forward);
  assert(route.ways[1].road == 2 && route.ways[1].direction == lanes_Direction_backward);
  assert(route.turns[0].junction == 0 && route.turns[0].passage.kind == lanes_Passage_open);

  RouteTurn turn = network.best_route(3, 2, Truck{976})->turns[0];
  assert(turn.passage.kind == lanes_Passage_tight && turn.passage.tight.radius_cm.value == 975);
  network.add_exception(banned(turn.from, turn.to));
  assert(network.best_route(3, 2, Truck{0})->turns[0].passage.kind == lanes_Passage_closed);

  assert(network.best_route(3, 3, Truck{0}).value().ways.empty());
  assert(!network.best_route(3, 9, Truck{0}));
  assert(refusal([&] { network.best_route(3, 99, Truck{0}); }) == "there's no depot 99");
}

static void each_depot_has_two_limits() {
  Network network = crossroads();
  for (uint64_t id : {9, 3, 2}) network.put_depot({id, id, 0});
  std::vector<DepotLimits> limits = network.depot_limits(3);
  assert(limits.size() == 3);
  assert(limits[0].depot == 2 && limits[0].there.kind == lanes_Limit_up_to);
  assert(limits[0].there.up_to.turn_radius_cm == 975);
  assert(limits[0].back.up_to.turn_radius_cm == 1325);
  assert(limits[1].depot == 3 && limits[1].there.kind == lanes_Limit_any_truck);
  assert(limits[2].depot == 9 && limits[2].back.kind == lanes_Limit_no_truck);
  assert(refusal([&] { network.depot_limits(99); }) == "there's no depot 99");
}

static void a_lane_is_too_tight_for_a_truck() {
  Network network;
  assert(network.tight_lanes(Truck{825}).empty());
  network.put_roads({spoke(1, 180, 2), spoke(2, 0), spoke(3, 145, 2)});
  assert(network.tight_lanes(Truck{0}).empty());

  std::vector<Lane> tight = network.tight_lanes(Truck{825});
  assert(tight.size() == 2);
  assert(tight[0].way.road == 3 && tight[0].index == 0);
  assert(tight[1].way.road == 1 && tight[1].index == 1);
}

static void edits_make_exceptions_doubtful() {
  Network network = crossroads();
  network.add_exception(disconnected({forward(3), 0}, {backward(2), 0}));
  network.add_exception(connected({forward(3), 0}, {backward(1), 0}));
  assert(network.doubtful_exceptions().empty());

  Road bridge = spoke(1, 0);
  bridge.end.height_cm = 800;
  network.put_roads({bridge, spoke(2, 90, 2)});
  std::vector<Exception> doubtful = network.doubtful_exceptions();
  assert(doubtful.size() == 2);
  assert(doubtful[0].kind == lanes_Exception_connected && doubtful[0].connected.to.way.road == 1);
  assert(doubtful[1].kind == lanes_Exception_disconnected);
  for (const Exception &item : doubtful) network.remove_exception(item);
  assert(network.doubtful_exceptions().empty());
}

static void a_split_moves_an_exception_to_the_new_half() {
  Network network = crossroads();
  network.add_exception(banned(forward(3), backward(4)));
  network.split_road({3, 30, 31, 0, 0});
  assert(network.road(3)->end.junction == 31);
  assert(network.all_exceptions()[0].banned.from.road == 30);
  assert(refusal([&] { network.split_road({3, 30, 32, 0, 0}); }) == "there's already a road 30");
}

static void a_join_undoes_a_split() {
  Network network = crossroads();
  network.add_exception(banned(forward(3), backward(4)));
  network.split_road({3, 30, 31, 0, 0});
  const Exception u_turn = connected({forward(3), 0}, {backward(3), 0});
  network.add_exception(u_turn);
  assert(refusal([&] { network.join_roads(30, 3); }) == "road 3 doesn't start where road 30 ends");
  assert(refusal([&] { network.join_roads(3, 30); }) ==
         "the join would drop the hand-set connection from road 3 forward lane 0 to road 3 "
         "backward lane 0");

  network.remove_exception(u_turn);
  network.add_exception(connected({forward(3), 0}, {forward(30), 0}));
  std::vector<Exception> dropped = network.join_roads(3, 30);
  assert(dropped.size() == 1 && dropped[0].kind == lanes_Exception_connected);
  assert(network.road(3)->end.junction == 0 && !network.road(30));
  assert(network.all_exceptions().size() == 1 && network.all_exceptions()[0].banned.from.road == 3);
}

static void a_ban_follows_a_reversed_road() {
  Network network = crossroads();
  network.add_exception(banned(forward(3), backward(4)));
  network.reverse_road(3);
  assert(network.road(3)->start.junction == 0 && network.suspended_exceptions().empty());
  assert(network.all_exceptions().at(0).banned.from.direction == lanes_Direction_backward);
  assert(refusal([&] { network.reverse_road(9); }) == "there's no road 9");
}

int main() {
  roads_are_edited();
  bad_input_is_an_exception();
  a_crossroads_is_connected();
  exceptions_are_kept_and_handed_back();
  a_replaced_exception_is_handed_back();
  no_argument_ends_the_process();
  a_damaged_saved_exception_is_refused();
  a_long_truck_misses_a_depot();
  a_corner_is_read_and_reset();
  a_route_shows_what_blocks_it();
  each_depot_has_two_limits();
  a_lane_is_too_tight_for_a_truck();
  edits_make_exceptions_doubtful();
  a_split_moves_an_exception_to_the_new_half();
  a_join_undoes_a_split();
  a_ban_follows_a_reversed_road();
}
