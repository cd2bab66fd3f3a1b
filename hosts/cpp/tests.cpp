// Checks that each call works from C++. The rules themselves are tested in Stet.
#undef NDEBUG
#include <cassert>

#include "lanes.hpp"

using namespace lanes;

// A two-way road to junction 0 from a junction that has the road's own number.
static Road spoke(uint64_t id, int degrees, uint8_t lanes = 1) {
  RoadEnd start{id, uint16_t((degrees + 180) % 360 * 100), 0}, end{0, uint16_t(degrees * 100), 0};
  return {id, start, end, lanes, lanes};
}

template <class Call>
static std::string refusal(Call call) {
  try {
    call();
  } catch (const Refused &refused) {
    return refused.what();
  }
  return "accepted";
}

static void roads_are_edited() {
  Network network;
  network.put_roads({});
  network.put_roads({spoke(1, 0), spoke(UINT64_MAX, 90, 2)});
  network.remove_road(1);

  Network moved = std::move(network);
  assert(!moved.road(1));
  assert(moved.road(UINT64_MAX)->forward_lanes == 2);
}

static void bad_input_is_an_exception() {
  Network network;
  assert(refusal([&] { network.remove_road(7); }) == "there's no road 7");
  assert(refusal([&] { network.put_roads({spoke(1, 0, 0)}); }) == "road 1 has no lanes");
  assert(refusal([&] { network.put_roads({spoke(1, 360)}); }) ==
         "road 1 has a bearing of 360 degrees or more");
}

int main() {
  roads_are_edited();
  bad_input_is_an_exception();
}
