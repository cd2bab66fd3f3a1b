// A plugin, which editor.cpp lends its network to.
#undef NDEBUG
#include <cassert>

#include "lanes.hpp"
#include "random_call.hpp"

using namespace lanes;

#pragma GCC visibility push(default)
extern "C" {

void check_line_and_widen(Network &network) {
  assert(network.road(1));
  assert(network.connections_at(2).size() == 2);
  assert(network.lanes_to_nowhere().size() == 1);
  assert(network.unreachable_depots(1, Truck{825}).empty());
  network.put_roads({{1, {1, 0, 0}, {2, 18000, 0}, 2, 2}});
}

void make_random_call(Network &network, uint64_t seed, std::string &answer) {
  answer = random_call(network, seed);
}

void start_afresh(Network &network) { network = Network(); }

bool has_road_in_c(const lanes_Network *handle, uint64_t id) {
  return lanes_Network_road(handle, id).is_some;
}

}
#pragma GCC visibility pop
