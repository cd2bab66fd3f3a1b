// Makes any one of a network's calls at random, and puts its answer into words. All of this is
// static, so that editor.cpp and plugin.cpp each make the calls themselves.
#pragma once

#include <random>
#include <sstream>

#include "lanes.hpp"

using Out = std::ostream;

static Out &operator<<(Out &out, lanes::Way way) { return out << way.road << "fb"[way.direction]; }
static Out &operator<<(Out &out, lanes::Lane lane) { return out << lane.way << int(lane.index); }

static Out &operator<<(Out &out, const lanes::Road &road) {
  return out << road.start.junction << ":" << road.end.junction << ":" << +road.forward_lanes;
}

static Out &operator<<(Out &out, const lanes::Connection &turn) {
  return out << turn.from << turn.to << (turn.radius_cm.is_some ? turn.radius_cm.value : -1);
}

static Out &operator<<(Out &out, const lanes::Exception &item) {
  if (item.kind == lanes_Exception_banned) return out << item.banned.from << item.banned.to;
  return out << +item.kind << ":" << item.connected.from << item.connected.to;
}

static Out &operator<<(Out &out, const lanes::DepotLimits &item) {
  return out << item.depot << ":" << +item.there.kind << +item.back.kind;
}

template <class Item>
static Out &operator<<(Out &out, const std::vector<Item> &items) {
  for (const Item &item : items) out << item << " ";
  return out;
}

static Out &operator<<(Out &out, const lanes::Route &route) { return out << route.ways; }

template <class Value>
static Out &operator<<(Out &out, const std::optional<Value> &found) {
  return found ? out << *found : out << "none";
}

static std::string random_call(lanes::Network &network, uint64_t seed) {
  using namespace lanes;
  std::mt19937_64 random(seed);
  // A map with only a few roads, junctions or depots is right even in another copy of the library.
  const uint64_t id = random() % 30, other = random() % 30, spare = id + 30;
  auto any_end = [&] { return RoadEnd{random() % 15, uint16_t(random() % 36000), 0}; };
  auto any_way = [&](uint64_t road) { return random() % 2 ? forward(road) : backward(road); };
  const Lane from{any_way(id), 0}, to{any_way(other), 0};
  const Exception items[] = {connected(from, to), disconnected(from, to), banned(from.way, to.way)};
  const Exception item = items[random() % 3];
  const Road road{id, any_end(), any_end(), uint8_t(1 + random() % 2), uint8_t(random() % 3)};
  const Truck truck{uint32_t(random() % 2000)};

  std::ostringstream out;
  try {
    switch (random() % 34) {
      case 0: out << network.road(id); break;
      case 1: out << network.remove_road(random() % 2 ? id : spare); break;
      case 2: network.split_road({id, spare, spare, 0, 0}); break;
      case 3: out << network.join_roads(id, spare); break;
      case 4: network.set_corner(id, random() % 2000); break;
      case 5: out << network.add_exception(item); break;
      case 6: out << network.restore_exception(item); break;
      case 7: network.remove_exception(item); break;
      case 8: out << network.all_exceptions(); break;
      case 9: out << network.suspended_exceptions(); break;
      case 10: out << network.doubtful_exceptions(); break;
      case 11: out << network.junctions(); break;
      case 12: out << network.connections_from(from.way); break;
      case 13: out << network.connections_at(id); break;
      case 14: out << network.lanes_to_nowhere(); break;
      case 15: out << network.tight_lanes(truck); break;
      case 16: network.put_depot({id, other / 2, 0}); break;
      case 17: network.remove_depot(id); break;
      case 18: out << network.unreachable_depots(id, truck); break;
      case 19: out << network.best_route(id, other, truck); break;
      case 20: out << network.depot_limits(id); break;
      case 21: out << network.corner(id); break;
      case 22: network.reset_corner(id); break;
      case 23: network.reverse_road(id); break;
      case 24: {
        Network moved = std::move(network);
        network = std::move(moved);
        break;
      }
      default: out << network.put_roads({road});
    }
  } catch (const Refused &refused) {
    return refused.what();
  }
  return out.str();
}
