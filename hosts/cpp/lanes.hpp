// The library for C++17. This owns the memory that lanes.h hands out, and turns a refusal into an
// exception. lanes.h, which the build writes, documents each type and call.
#pragma once

#include <memory>
#include <optional>
#include <stdexcept>
#include <string>
#include <type_traits>
#include <utility>
#include <vector>

// Otherwise the C types are hidden, and GCC warns about every class that holds one.
#ifndef STET_HIDES_NOTHING
#define STET_HIDES_NOTHING
#endif
#include "lanes.h"

namespace lanes {

using Connection = lanes_Connection;
using Depot = lanes_Depot;
using DepotLimits = lanes_DepotLimits;
using Exception = lanes_Exception;
using Lane = lanes_Lane;
using Limit = lanes_Limit;
using Road = lanes_Road;
using RoadEnd = lanes_RoadEnd;
using RouteTurn = lanes_RouteTurn;
using Split = lanes_Split;
using Truck = lanes_Truck;
using Way = lanes_Way;

// The ways are in driving order, and turns[i] leads from ways[i] to ways[i + 1].
struct Route {
  std::vector<Way> ways;
  std::vector<RouteTurn> turns;
};

inline Way forward(uint64_t road) { return {road, lanes_Direction_forward}; }
inline Way backward(uint64_t road) { return {road, lanes_Direction_backward}; }

inline Truck truck_of_length(uint32_t length_cm) { return lanes_Truck_of_length(length_cm); }

inline Exception connected(Lane from, Lane to) {
  Exception made{};
  made.kind = lanes_Exception_connected;
  made.connected = {from, to};
  return made;
}

inline Exception disconnected(Lane from, Lane to) {
  Exception made{};
  made.kind = lanes_Exception_disconnected;
  made.disconnected = {from, to};
  return made;
}

inline Exception banned(Way from, Way to) {
  Exception made{};
  made.kind = lanes_Exception_banned;
  made.banned = {from, to};
  return made;
}

// A call that throws this has changed nothing.
class Refused : public std::runtime_error {
 public:
  explicit Refused(const lanes_Problem &why) : std::runtime_error(describe(why)), problem(why) {}

  lanes_Problem problem;

 private:
  static std::string describe(const lanes_Problem &why) {
    lanes_Text text = lanes_describe(&why);
    std::string message(text.data, text.size);
    lanes_drop_Text(&text);
    return message;
  }
};

// One copy of the library. An editor and its plugins may each link their own, and each copy has its
// own hash seed, so it can't find anything in a network that another made.
struct Library {
  decltype(&lanes_Network_new) make = lanes_Network_new;
  decltype(&lanes_Network_road) road = lanes_Network_road;
  decltype(&lanes_Network_put_roads) put_roads = lanes_Network_put_roads;
  decltype(&lanes_Network_remove_road) remove_road = lanes_Network_remove_road;
  decltype(&lanes_Network_split_road) split_road = lanes_Network_split_road;
  decltype(&lanes_Network_join_roads) join_roads = lanes_Network_join_roads;
  decltype(&lanes_Network_reverse_road) reverse_road = lanes_Network_reverse_road;
  decltype(&lanes_Network_corner) corner = lanes_Network_corner;
  decltype(&lanes_Network_set_corner) set_corner = lanes_Network_set_corner;
  decltype(&lanes_Network_reset_corner) reset_corner = lanes_Network_reset_corner;
  decltype(&lanes_Network_add_exception) add_exception = lanes_Network_add_exception;
  decltype(&lanes_Network_restore_exception) restore_exception = lanes_Network_restore_exception;
  decltype(&lanes_Network_remove_exception) remove_exception = lanes_Network_remove_exception;
  decltype(&lanes_Network_all_exceptions) all_exceptions = lanes_Network_all_exceptions;
  decltype(&lanes_Network_suspended_exceptions) suspended_exceptions =
      lanes_Network_suspended_exceptions;
  decltype(&lanes_Network_doubtful_exceptions) doubtful_exceptions =
      lanes_Network_doubtful_exceptions;
  decltype(&lanes_Network_junctions) junctions = lanes_Network_junctions;
  decltype(&lanes_Network_connections_from) connections_from = lanes_Network_connections_from;
  decltype(&lanes_Network_connections_at) connections_at = lanes_Network_connections_at;
  decltype(&lanes_Network_lanes_to_nowhere) lanes_to_nowhere = lanes_Network_lanes_to_nowhere;
  decltype(&lanes_Network_tight_lanes) tight_lanes = lanes_Network_tight_lanes;
  decltype(&lanes_Network_put_depot) put_depot = lanes_Network_put_depot;
  decltype(&lanes_Network_remove_depot) remove_depot = lanes_Network_remove_depot;
  decltype(&lanes_Network_unreachable_depots) unreachable_depots = lanes_Network_unreachable_depots;
  decltype(&lanes_Network_best_route) best_route = lanes_Network_best_route;
  decltype(&lanes_Network_depot_limits) depot_limits = lanes_Network_depot_limits;

  decltype(&lanes_drop_Network) drop_network = lanes_drop_Network;
  decltype(&lanes_drop_ExceptionList) drop_exceptions = lanes_drop_ExceptionList;
  decltype(&lanes_drop_U64List) drop_ids = lanes_drop_U64List;
  decltype(&lanes_drop_ConnectionList) drop_connections = lanes_drop_ConnectionList;
  decltype(&lanes_drop_LaneList) drop_lanes = lanes_drop_LaneList;
  decltype(&lanes_drop_Route) drop_route = lanes_drop_Route;
  decltype(&lanes_drop_DepotLimitsList) drop_limits = lanes_drop_DepotLimitsList;
};

inline constexpr Library this_library;

// Several threads may call the const methods at once. An edit needs the network to itself.
class Network {
 public:
  Network() : Network(&this_library) {}
  ~Network() { library_->drop_network(&handle_); }
  Network(Network &&other) noexcept : Network(other.library_) { std::swap(handle_, other.handle_); }
  Network &operator=(Network &&other) noexcept {
    std::swap(library_, other.library_);
    std::swap(handle_, other.handle_);
    return *this;
  }

  std::optional<Road> road(uint64_t id) const {
    lanes_RoadOrNone found = library_->road(&handle_, id);
    return found.is_some ? std::optional(found.value) : std::nullopt;
  }

  // These two return the exceptions that were dropped because they lost a lane.
  std::vector<Exception> put_roads(const std::vector<Road> &roads) {
    return dropped(library_->put_roads(&handle_, {roads.data(), roads.size()}));
  }

  std::vector<Exception> remove_road(uint64_t id) {
    return dropped(library_->remove_road(&handle_, id));
  }

  void split_road(const Split &cut) { check(library_->split_road(&handle_, &cut)); }

  // Returns the exceptions that were dropped with the junction between the two roads.
  std::vector<Exception> join_roads(uint64_t first, uint64_t second) {
    return dropped(library_->join_roads(&handle_, first, second));
  }

  void reverse_road(uint64_t id) { check(library_->reverse_road(&handle_, id)); }

  uint16_t corner(uint64_t junction) const { return library_->corner(&handle_, junction); }
  void reset_corner(uint64_t junction) { library_->reset_corner(&handle_, junction); }

  void set_corner(uint64_t junction, uint16_t radius_cm) {
    library_->set_corner(&handle_, junction, radius_cm);
  }

  // These two return the exception that was replaced, if there was one.
  std::vector<Exception> add_exception(const Exception &added) {
    return dropped(library_->add_exception(&handle_, checked(added)));
  }

  std::vector<Exception> restore_exception(const Exception &added) {
    return dropped(library_->restore_exception(&handle_, checked(added)));
  }

  void remove_exception(const Exception &removed) {
    check(library_->remove_exception(&handle_, checked(removed)));
  }

  std::vector<Exception> all_exceptions() const {
    return take(library_->all_exceptions(&handle_), library_->drop_exceptions);
  }

  std::vector<Exception> suspended_exceptions() const {
    return take(library_->suspended_exceptions(&handle_), library_->drop_exceptions);
  }

  std::vector<Exception> doubtful_exceptions() const {
    return take(library_->doubtful_exceptions(&handle_), library_->drop_exceptions);
  }

  std::vector<uint64_t> junctions() const {
    return take(library_->junctions(&handle_), library_->drop_ids);
  }

  std::vector<Connection> connections_from(Way approach) const {
    return take(library_->connections_from(&handle_, checked(approach)),
                library_->drop_connections);
  }

  std::vector<Connection> connections_at(uint64_t junction) const {
    return take(library_->connections_at(&handle_, junction), library_->drop_connections);
  }

  std::vector<Lane> lanes_to_nowhere() const {
    return take(library_->lanes_to_nowhere(&handle_), library_->drop_lanes);
  }

  std::vector<Lane> tight_lanes(const Truck &truck) const {
    return take(library_->tight_lanes(&handle_, &truck), library_->drop_lanes);
  }

  void put_depot(const Depot &depot) { library_->put_depot(&handle_, &depot); }
  void remove_depot(uint64_t id) { check(library_->remove_depot(&handle_, id)); }

  std::vector<uint64_t> unreachable_depots(uint64_t from, const Truck &truck) const {
    auto result = library_->unreachable_depots(&handle_, from, &truck);
    if (result.kind != lanes_U64ListOrProblem_ok) throw Refused(result.failed);
    return take(result.ok, library_->drop_ids);
  }

  // It's empty if the depots are side by side, and nullopt if there's no route.
  std::optional<Route> best_route(uint64_t from, uint64_t to, const Truck &truck) const {
    auto result = library_->best_route(&handle_, from, to, &truck);
    if (result.kind != lanes_RouteOrNoneOrProblem_ok) throw Refused(result.failed);
    if (!result.ok.is_some) return std::nullopt;
    std::unique_ptr<lanes_Route, void (*)(lanes_Route *)> owner(&result.ok.value,
                                                                library_->drop_route);
    return Route{copy(owner->ways), copy(owner->turns)};
  }

  std::vector<DepotLimits> depot_limits(uint64_t from) const {
    auto result = library_->depot_limits(&handle_, from);
    if (result.kind != lanes_DepotLimitsListOrProblem_ok) throw Refused(result.failed);
    return take(result.ok, library_->drop_limits);
  }

 private:
  explicit Network(const Library *library) : library_(library) { library_->make(&handle_); }

  template <class List>
  using Item = std::decay_t<decltype(*std::declval<List>().data)>;

  // If this is inlined, GCC 12 may wrongly warn of a bad delete in the caller at -O2.
  template <class List>
  [[gnu::noinline]] static std::vector<Item<List>> copy(const List &list) {
    return std::vector<Item<List>>(list.data, list.data + list.size);
  }

  // Copies one of the library's lists, and frees it.
  template <class List>
  static std::vector<Item<List>> take(List list, void (*drop)(List *)) {
    std::unique_ptr<List, void (*)(List *)> owner(&list, drop);
    return copy(list);
  }

  static void check(const lanes_NothingOrProblem &result) {
    if (result.kind != lanes_NothingOrProblem_ok) throw Refused(result.failed);
  }

  std::vector<Exception> dropped(const lanes_ExceptionListOrProblem &result) const {
    if (result.kind != lanes_ExceptionListOrProblem_ok) throw Refused(result.failed);
    return take(result.ok, library_->drop_exceptions);
  }

  static bool is_valid(const Way &way) {
    return way.direction == lanes_Direction_forward || way.direction == lanes_Direction_backward;
  }

  static bool is_valid(const Exception &item) {
    switch (item.kind) {
      case lanes_Exception_connected:
        return is_valid(item.connected.from.way) && is_valid(item.connected.to.way);
      case lanes_Exception_disconnected:
        return is_valid(item.disconnected.from.way) && is_valid(item.disconnected.to.way);
      case lanes_Exception_banned:
        return is_valid(item.banned.from) && is_valid(item.banned.to);
      default:
        return false;
    }
  }

  // The C calls end the process if a direction or a kind isn't one of their constants, and one that
  // comes from a damaged file may not be.
  template <class Value>
  static const Value *checked(const Value &value) {
    if (is_valid(value)) return &value;
    lanes_Problem problem{};
    problem.kind = lanes_Problem_bad_constant;
    throw Refused(problem);
  }

  // The copy that made the handle. Every call has to go through it, whoever is calling.
  const Library *library_;
  lanes_Network handle_;
};

}  // namespace lanes
