// The library for C++17. This owns the memory that lanes.h hands out, and turns a refusal into an
// exception. lanes.h, which the build writes, documents each type and call.
#pragma once

#include <optional>
#include <stdexcept>
#include <string>
#include <utility>
#include <vector>

// Otherwise the C types are hidden, and GCC warns about every class that holds one.
#ifndef STET_HIDES_NOTHING
#define STET_HIDES_NOTHING
#endif
#include "lanes.h"

namespace lanes {

using Road = lanes_Road;
using RoadEnd = lanes_RoadEnd;

// A call that throws this has changed nothing.
class Refused : public std::runtime_error {
 public:
  explicit Refused(const lanes_Problem &why) : std::runtime_error(describe(why)), problem(why) {}

  lanes_Problem problem;

 private:
  static std::string describe(const lanes_Problem &why) {
    lanes_Text text = lanes_describe(&why);
    std::string message(text.data, text.size);
    lanes_drop_Text(&text);
    return message;
  }
};

// Several threads may call the const methods at once. An edit needs the network to itself.
class Network {
 public:
  Network() { lanes_Network_new(&handle_); }
  ~Network() { lanes_drop_Network(&handle_); }
  Network(Network &&other) noexcept : Network() { std::swap(handle_, other.handle_); }
  Network &operator=(Network &&other) noexcept {
    std::swap(handle_, other.handle_);
    return *this;
  }

  std::optional<Road> road(uint64_t id) const {
    lanes_RoadOrNone found = lanes_Network_road(&handle_, id);
    return found.is_some ? std::optional(found.value) : std::nullopt;
  }

  void put_roads(const std::vector<Road> &roads) {
    check(lanes_Network_put_roads(&handle_, {roads.data(), roads.size()}));
  }

  void remove_road(uint64_t id) { check(lanes_Network_remove_road(&handle_, id)); }

 private:
  static void check(const lanes_NothingOrProblem &result) {
    if (result.kind != lanes_NothingOrProblem_ok) throw Refused(result.failed);
  }

  lanes_Network handle_;
};

}  // namespace lanes
