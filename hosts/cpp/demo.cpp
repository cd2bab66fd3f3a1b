// A designer draws a T junction, finds that a long truck can't reach a depot, and mends that.
#include <iostream>

#include "lanes.hpp"

using namespace lanes;

enum : uint64_t { center = 1, praha, brno, quarry };  // Junctions, and the depots at them.
enum : uint64_t { west_road = 1, east_road, quarry_road };

static void print_turns(const Network &network, Way approach) {
  const char *kinds[] = {"U-turn", "left", "straight", "right"};
  for (const Connection &turn : network.connections_from(approach)) {
    std::cout << "  lane " << int(turn.from.index) << " goes " << kinds[turn.kind] << " to road "
              << turn.to.way.road << " lane " << int(turn.to.index);
    if (turn.radius_cm.is_some) std::cout << ", radius " << turn.radius_cm.value / 100.0 << " m";
    std::cout << (turn.is_by_hand ? ", by hand\n" : "\n");
  }
}

static void print_missed(const Network &network) {
  std::vector<uint64_t> missed = network.unreachable_depots(praha, truck_of_length(2525));
  if (missed.empty()) std::cout << "  a 25 m truck reaches every depot\n";
  for (uint64_t depot : missed) std::cout << "  a 25 m truck can't reach depot " << depot << "\n";
}

static void print_blocks(const Network &network) {
  Route route = network.best_route(praha, quarry, truck_of_length(2525)).value();
  for (const RouteTurn &turn : route.turns) {
    const char *kinds[] = {"open", "tight", "closed"};
    std::cout << "  the turn from road " << turn.from.road << " to road " << turn.to.road << " is "
              << kinds[turn.passage.kind] << "\n";
  }
  for (const DepotLimits &item : network.depot_limits(praha)) {
    if (item.there.kind != lanes_Limit_up_to) continue;
    std::cout << "  depot " << item.depot << " takes a turning radius of up to "
              << item.there.up_to.turn_radius_cm / 100.0 << " m\n";
  }
}

int main() {
  // A road is {id, start, end, forward lanes, backward lanes}, and each of its ends is
  // {junction, bearing in hundredths of a degree, height in cm}.
  Network network;
  network.put_roads({
      {west_road, {praha, 9000, 0}, {center, 27000, 0}, 2, 2},
      {east_road, {center, 9000, 0}, {brno, 27000, 0}, 2, 2},
      {quarry_road, {center, 18000, 0}, {quarry, 0, 0}, 1, 1},
  });
  for (uint64_t id : {praha, brno, quarry}) network.put_depot({id, id, 0});

  std::cout << "Generated, coming from Praha:\n";
  print_turns(network, forward(west_road));
  print_missed(network);
  print_blocks(network);

  std::cout << "With a wider corner, and a turn from the left lane:\n";
  network.set_corner(center, 1100);
  network.add_exception(connected({forward(west_road), 0}, {forward(quarry_road), 0}));
  print_turns(network, forward(west_road));
  print_missed(network);
  print_blocks(network);

  std::cout << "Lanes that lead nowhere once the quarry has closed:\n";
  network.remove_depot(quarry);
  for (Lane lane : network.lanes_to_nowhere()) {
    std::cout << "  road " << lane.way.road << " lane " << int(lane.index) << "\n";
  }
}
