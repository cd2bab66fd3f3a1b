// Runs each call on a very large map, checks its answer and prints how long it took.
#undef NDEBUG
#include <algorithm>
#include <cassert>
#include <chrono>
#include <cstdio>
#include <map>
#include <random>
#include <string>

#include "lanes.hpp"

using namespace lanes;

template <class Job>
static double milliseconds(Job job) {
  auto start = std::chrono::steady_clock::now();
  job();
  std::chrono::duration<double, std::milli> took = std::chrono::steady_clock::now() - start;
  return took.count();
}

template <class Job>
static double timed(const char *name, Job job) {
  double took = milliseconds(job);
  std::printf("%9.1f ms  %s\n", took, name);
  std::fflush(stdout);
  return took;
}

// Junction j has road 2j to its east, and road 2j + 1 to its north.
static std::vector<Road> grid(uint64_t side) {
  std::vector<Road> roads;
  for (uint64_t j = 0; j < side * side; j++) {
    if (j % side < side - 1) roads.push_back({2 * j, {j, 9000, 0}, {j + 1, 27000, 0}, 2, 2});
    if (j / side < side - 1) roads.push_back({2 * j + 1, {j, 0, 0}, {j + side, 18000, 0}, 2, 2});
  }
  return roads;
}

// Whether a job takes less than so many times as long as another. It gets three tries, since a busy
// machine can slow any one call.
template <class Job, class Other>
static bool keeps_up(const char *name, Job job, double times, Other other) {
  for (int tries = 0; tries < 3; tries++) {
    double allowed = times * milliseconds(other);
    if (timed(name, job) < allowed) return true;
  }
  return false;
}

// Neither list of warnings takes much longer than the lanes to nowhere.
static void time_warnings(const Network &network, Truck truck, size_t tight, size_t doubtful) {
  auto list_stranded = [&] { network.lanes_to_nowhere(); };
  auto list_tight = [&] { assert(network.tight_lanes(truck).size() == tight); };
  auto list_doubtful = [&] { assert(network.doubtful_exceptions().size() == doubtful); };
  assert(keeps_up("list the tight lanes", list_tight, 2, list_stranded));
  assert(keeps_up("list the doubtful exceptions", list_doubtful, 2, list_stranded));
}

static void a_continent() {
  const uint64_t side = 320, junctions = side * side, unused = 10 * junctions;
  std::vector<Road> roads = grid(side);
  Network network;
  timed("load 204,160 roads", [&] { network.put_roads(roads); });
  timed("add 20,416 exceptions and 1,024 depots", [&] {
    for (size_t i = 0; i < roads.size(); i += 10) {
      network.add_exception(connected({forward(roads[i].id), 0}, {backward(roads[i].id), 0}));
    }
    for (uint64_t j = 0; j < junctions; j += 100) network.put_depot({j, j, 0});
  });
  double listing = timed("list every connection", [&] {
    size_t count = 0;
    for (uint64_t junction : network.junctions()) count += network.connections_at(junction).size();
    assert(count > 15 * junctions);
  });
  timed("list the lanes to nowhere", [&] { assert(network.lanes_to_nowhere().empty()); });
  timed("list the unreachable depots",
        [&] { assert(network.unreachable_depots(0, truck_of_length(1650)).empty()); });
  timed("list the exceptions", [&] { assert(network.all_exceptions().size() == 20416); });
  // Only the four lanes into each corner of the map can't go straight on, along with the two into
  // each other junction on its edge. Depots are at one corner and 69 of the others.
  time_warnings(network, Truck{5000}, 3 * 4 + (4 * (side - 2) - 69) * 2, 0);

  std::vector<uint64_t> missed = network.unreachable_depots(0, Truck{5000});
  assert(!missed.empty());
  timed("split 100 roads", [&] {
    for (uint64_t i = 0; i < 100; i++) network.split_road({roads[i].id, unused + i, unused + i, 0, 0});
  });
  assert(network.unreachable_depots(0, Truck{5000}) == missed);
  timed("widen 100 roads", [&] {
    for (size_t i = 100; i < 200; i++) {
      roads[i].forward_lanes = 3;
      assert(network.put_roads({roads[i]}).empty());
    }
  });
  timed("remove 100 roads", [&] {
    for (size_t i = 200; i < 300; i++) assert(network.remove_road(roads[i].id).size() == (i % 10 == 0));
  });

  // Editing the whole map, a road at a time, takes about as long as reading it.
  double joining = timed("split and join all the other roads", [&] {
    for (uint64_t i = 300; i < roads.size(); i++) {
      network.split_road({roads[i].id, unused + i, unused + i, 0, 0});
      assert(network.join_roads(roads[i].id, unused + i).empty());
    }
  });
  assert(joining < 20 * listing);
  double reversing = timed("reverse all the other roads twice", [&] {
    for (uint64_t i = 300; i < roads.size(); i++) {
      network.reverse_road(roads[i].id);
      network.reverse_road(roads[i].id);
    }
  });
  assert(reversing < 20 * listing);
  double editing = timed("split and remove all the other roads", [&] {
    for (uint64_t i = 300; i < roads.size(); i++) {
      network.split_road({roads[i].id, unused + i, unused + i, 0, 0});
      assert(network.remove_road(roads[i].id).empty());
      assert(network.remove_road(unused + i).size() == (i % 10 == 0));
    }
  });
  assert(editing < 20 * listing);
}

// Nearly every turn has its own radius, and the roads are in no order. Neither a route nor the limits
// take five times as long as the unreachable depots, even if the whole map has to be searched.
static void a_crooked_continent() {
  const uint64_t side = 320, junctions = side * side, corner = junctions - 1, island = junctions;
  std::vector<Road> roads = grid(side);
  std::mt19937_64 random(1);
  for (Road &road : roads) {
    road.id = random();
    road.start.bearing += random() % 4000;
    road.end.bearing += random() % 4000;
  }
  std::sort(roads.begin(), roads.end(), [](Road a, Road b) { return a.id < b.id; });
  Network network;
  network.put_roads(roads);
  for (uint64_t j = 0; j < junctions; j += 100) network.put_depot({j, j, 0});
  for (uint64_t j : {corner, island}) network.put_depot({j, j, 0});

  std::vector<DepotLimits> limits;
  auto list_missed = [&] { assert(network.unreachable_depots(0, Truck{0}).size() == 1); };
  auto list_limits = [&] { limits = network.depot_limits(0); };
  assert(keeps_up("list the limits of 1,026 depots", list_limits, 5, list_missed));
  assert(limits.size() == 1026 && limits[1025].back.kind == lanes_Limit_no_truck);
  assert(limits[1024].there.kind == lanes_Limit_up_to);

  auto is_open = [&](Truck truck) {
    Route route = network.best_route(0, corner, truck).value();
    assert(route.ways.size() >= 2 * (side - 1));
    return std::all_of(route.turns.begin(), route.turns.end(),
                       [](RouteTurn turn) { return turn.passage.kind == lanes_Passage_open; });
  };
  const Truck largest = limits[1024].there.up_to, larger{largest.turn_radius_cm + 1};
  auto find_open = [&] { assert(is_open(largest)); };
  auto find_tight = [&] { assert(!is_open(larger)); };
  auto find_none = [&] { assert(!network.best_route(0, island, Truck{UINT32_MAX})); };
  assert(keeps_up("find an open route across the map", find_open, 5, list_missed));
  assert(keeps_up("find a tight one", find_tight, 5, list_missed));
  assert(keeps_up("find that there's no route", find_none, 5, list_missed));
}

// Every connection is disconnected, and then every road is widened.
static void a_continent_of_closed_turns() {
  const uint64_t side = 320;
  std::vector<Road> roads = grid(side);
  Network network;
  network.put_roads(roads);
  size_t right_turns = 0;
  for (uint64_t junction : network.junctions()) {
    for (const Connection &turn : network.connections_at(junction)) {
      network.add_exception(disconnected(turn.from, turn.to));
      right_turns += turn.kind == lanes_TurnKind_right;
    }
  }
  for (uint64_t j : {uint64_t(0), side * side - 1}) network.put_depot({j, j, 0});
  timed("find a route whose every turn is closed", [&] {
    Route route = network.best_route(0, side * side - 1, Truck{0}).value();
    assert(route.ways.size() == 2 * (side - 1));
    for (const RouteTurn &turn : route.turns) assert(turn.passage.kind == lanes_Passage_closed);
  });

  for (Road &road : roads) road.forward_lanes = road.backward_lanes = 3;
  timed("widen every road, with 1.6 million exceptions", [&] { network.put_roads(roads); });

  // Each right turn moves to the new lanes, apart from the two at each corner of the map.
  time_warnings(network, Truck{0}, 0, right_turns - 4 * 2);
}

// Makes each call that's about one road or junction in many places, on a map with an exception on
// every road. Returns each call's median time, which a busy machine hardly changes.
static std::map<std::string, double> typical_times(uint64_t side) {
  std::vector<Road> roads = grid(side);
  Network network;
  network.put_roads(roads);
  for (const Road &road : roads) {
    network.add_exception(connected({forward(road.id), 1}, {backward(road.id), 1}));
  }
  for (uint64_t j = 0; j < side * side; j += 100) network.put_depot({j, j, 0});

  std::map<std::string, std::vector<double>> times;
  auto time = [&](const char *name, auto call) { times[name].push_back(milliseconds(call)); };
  for (size_t i = 0; i < 200; i++) {
    Road road = roads[i];
    const uint64_t id = road.id, junction = road.end.junction, unused = 10 * side * side + i;
    const Exception ban = banned(forward(id), backward(id));
    time("road", [&] { network.road(id); });
    time("connections_from", [&] { network.connections_from(forward(id)); });
    time("connections_at", [&] { network.connections_at(junction); });
    time("set_corner", [&] { network.set_corner(junction, 900); });
    time("corner", [&] { assert(network.corner(junction) == 900); });
    time("reset_corner", [&] { network.reset_corner(junction); });
    time("put_depot", [&] { network.put_depot({unused, junction, 0}); });
    time("remove_depot", [&] { network.remove_depot(unused); });
    time("add_exception", [&] { network.add_exception(ban); });
    time("remove_exception", [&] { network.remove_exception(ban); });
    time("restore_exception", [&] { network.restore_exception(ban); });
    time("reverse_road", [&] { network.reverse_road(id); });
    network.reverse_road(id);
    road.forward_lanes = 3;
    time("put_roads, widening", [&] { network.put_roads({road}); });
    road.forward_lanes = 1;
    time("put_roads, narrowing", [&] { assert(network.put_roads({road}).size() == 1); });
    time("split_road", [&] { network.split_road({id, unused, unused, 0, 0}); });
    time("join_roads", [&] { assert(network.join_roads(id, unused).empty()); });
    network.split_road({id, unused, unused, 0, 0});
    time("remove_road", [&] { assert(network.remove_road(unused).size() == 1); });
  }

  std::map<std::string, double> medians;
  for (auto &[name, all] : times) {
    std::sort(all.begin(), all.end());
    medians[name] = all[all.size() / 2];
  }
  return medians;
}

// A call about one place takes about as long on a map that's 270 times as large. The margin is for
// cache misses and the clock's resolution.
static void local_calls_stay_fast() {
  std::map<std::string, double> small = typical_times(20), large = typical_times(320);
  bool are_fast = true;
  for (auto &[name, took] : large) {
    std::printf("%9.4f ms  %s (%.4f ms on a small map)\n", took, name.c_str(), small[name]);
    are_fast &= took < 20 * small[name] + 0.002;
  }
  std::fflush(stdout);
  assert(are_fast);
}

static void an_absurd_junction() {
  std::vector<Road> roads;
  for (uint64_t id = 1; id <= 360; id++) {
    roads.push_back({id, {id, 0, 0}, {0, uint16_t((id - 1) * 100), 0}, 255, 255});
  }
  Network network;
  network.put_roads(roads);
  // Each approach has 301 exits within 150 degrees. The straight one takes all 255 lanes, and each
  // of the others shares one.
  timed("connect 360 roads of 255 lanes each way at one junction",
        [&] { assert(network.connections_at(0).size() == 360 * (255 + 300)); });

  for (uint64_t id : {1, 2}) network.put_depot({id, id, 0});
  timed("find no route through it", [&] { assert(!network.best_route(1, 2, Truck{0})); });
  timed("list its limits", [&] { assert(network.depot_limits(1).size() == 2); });
}

int main() {
  local_calls_stay_fast();
  a_continent();
  a_crooked_continent();
  a_continent_of_closed_turns();
  an_absurd_junction();
}
