# Lanes
An editable road network for a C++ map editor. Send it roads, with their lane counts and their angles and heights at each junction. It returns the lane connections and how tight each is, the lanes that lead nowhere, and the depots that a truck can't reach. It shows the route to a depot, what blocks it, and the largest truck that gets there. Designers' exceptions survive later edits. It warns of lanes that are too tight to leave, and of exceptions that an edit may have spoiled.

## Build it and run the demo
```sh
stet release lanes.stet --lib c -o dist/c
c++ -std=c++17 -Idist/c -Ihosts/cpp hosts/cpp/demo.cpp dist/c/liblanes.a -pthread -o dist/demo
dist/demo
```
Build your own program the same way. It needs GCC or Clang (clang-cl on Windows), and has only been tried with GCC on Linux.

```cpp
#include <iostream>
#include "lanes.hpp"

int main() {
  lanes::Network network;
  // {id, start, end, forward lanes, backward lanes}. An end is {junction, bearing, height}.
  network.put_roads({{1, {10, 0, 0}, {20, 18000, 0}, 1, 1},
                     {2, {20, 9000, 0}, {30, 27000, 0}, 1, 1}});
  network.put_depot({100, 10, 0});  // {id, junction, height}
  network.put_depot({200, 30, 0});

  for (auto turn : network.connections_at(20)) {
    if (turn.radius_cm.is_some) std::cout << turn.radius_cm.value << " cm\n";  // 1325, then 975
  }
  for (auto depot : network.unreachable_depots(100, lanes::truck_of_length(2525))) {
    std::cout << "can't reach " << depot << "\n";  // 200
  }
}
```
Ids are the editor's own. Lengths are in centimeters. A bearing is the direction in which a road *leaves* its junction, in hundredths of a degree clockwise from north. Lanes are numbered from the driver's left, starting at 0.

| To | Call |
|-|-|
| Edit roads | `put_roads`, `remove_road`, `split_road`, `join_roads`, `reverse_road`, `road` |
| Read, set or reset a junction's corner, in centimeters | `corner`, `set_corner`, `reset_corner` |
| Connect or disconnect two lanes, or ban a turn | `add_exception`, `remove_exception`, `suspended_exceptions` |
| Read the connections | `connections_at`, `connections_from`, `junctions`, `lanes_to_nowhere` |
| Check depots | `put_depot`, `remove_depot`, `unreachable_depots` |
| See what blocks a depot, and which trucks get there and back | `best_route`, `depot_limits` |
| Check for warnings | `tight_lanes`, `doubtful_exceptions` |
| Save and load | Save `all_exceptions` with your roads, corners and depots. Load the roads, and then `restore_exception` each. |

dist/c/lanes.h documents each call, and [NOTES.md](NOTES.md) has the rules for pairing lanes. A refused call throws `lanes::Refused`. Running out of memory ends the process. So does a direction or a kind that isn't one of the header's constants, if you call lanes.h directly. lanes.hpp refuses those.

On a map of 200,000 roads and 20,000 exceptions, an edit to one road takes a few microseconds, and a question about the whole map takes up to about 0.5 s. A route can take about 1 s, and the depots' limits about 1.5 s (hosts/cpp/scale.cpp). A split or a join also looks at every depot, which takes a microsecond or two for each 1,000.

## Reversing a road
`reverse_road` turns a road round, as when it has to be joined to one that was drawn the other way. Its start and end swap, as do its numbers of forward and backward lanes. No lane moves, but each takes a new name, so forward lane 2 becomes backward lane 2. Each exception follows its lanes and stays at the same road ends, in force or suspended as before. Only an unknown road is refused.
```cpp
network.reverse_road(2);  // A ban from backward(2) to forward(3) is now from forward(2).
```
**Use it rather than sending the road again with its ends swapped.** `put_roads` leaves exceptions under their old names, which suspends most of them, and moves a U-turn to the road's other end.

## Reusing a junction's id
A corner outlasts its junction's roads, so a new junction with an old id has the old corner. `corner` gives any id's, and `reset_corner` puts it back to the default of 800 cm. Neither is ever refused.

## Undoing an exception
Connecting two lanes replaces their disconnection, and the reverse. `add_exception` and `restore_exception` return what they replaced, as other edits return what they drop. The list is empty if the exception replaced nothing, or was already there.
```cpp
auto closed = lanes::disconnected({lanes::forward(1), 0}, {lanes::forward(2), 0});
std::vector<lanes::Exception> replaced = network.add_exception(closed);

network.remove_exception(closed);  // Undo it, given that it wasn't there before.
for (auto item : replaced) network.restore_exception(item);
```

## Sharing a network with a plugin
An editor can lend its `lanes::Network` to a plugin, which gets the same answers, and whose edits count. Each may link its own copy of the library, since every call goes to the copy that made the network. The plugin can be linked at the start or loaded later.
```sh
c++ -std=c++17 -Idist/c -fPIC -shared -Wl,-z,nodelete hosts/cpp/plugin.cpp dist/c/liblanes.a -pthread -o dist/plugin.so
c++ -std=c++17 -Idist/c hosts/cpp/editor.cpp dist/c/liblanes.a -pthread -ldl -o dist/editor
dist/editor dist/plugin.so  # It prints nothing if all is well.
```
- Build them all from the same version of the library and of lanes.hpp. Nothing checks that.
- A plugin has to stay loaded while a network that it made exists, even one that it assigned to the editor's. `-z nodelete` sees to that. A plugin that only uses the editor's network can leave it out, and be unloaded.
- **If you call lanes.h directly, never pass a `lanes_Network` from one copy to another.** Nothing refuses it, and it gives wrong answers, loses edits or ends the process. Have them all link one shared library instead:
```sh
stet release lanes.stet --lib c --shared -o dist/shared
c++ -std=c++17 -Idist/shared -fPIC -shared -Wl,-z,nodelete hosts/cpp/plugin.cpp dist/shared/liblanes.so -pthread -o dist/plugin.so
c++ -std=c++17 -Idist/shared hosts/cpp/editor.cpp dist/shared/liblanes.so -Wl,-rpath,'$ORIGIN/shared' -pthread -ldl -o dist/editor
```

## Joining two roads
`join_roads` undoes a split, as when a side road has been deleted and its junction is no longer needed.
```cpp
network.split_road({1, 3, 40, 0, 0});  // {road, new road, junction, bearing, height}
network.put_roads({{4, {40, 9000, 0}, {50, 27000, 0}, 1, 1}});
network.remove_road(4);

std::vector<lanes::Exception> dropped = network.join_roads(1, 3);  // Road 1 is whole again.
```
The second road starts at the junction where the first ends. The joined road has the first's id, start and lanes, and the second's end, and the second's id is free again. Exceptions at the two outer junctions stay there, under the joined road's id.

The junction between them goes, though its corner setting is kept. Each exception from a lane that arrived there, or to one that left there, is dropped and returned under its old name, so only restore it after splitting the road again. A slight bend there is no longer a turn, so a depot's limit may rise. It may fall if trucks relied on a U-turn that was set there by hand on the second road.

A join is refused, with a message for the designer, if:
- either road is unknown, or they're the same road;
- the second doesn't start where the first ends, which [reversing one](#reversing-a-road) may mend;
- that junction has any other road end, or a depot, at any height;
- the roads differ in their number of forward lanes, or of backward ones;
- the turn between them is more than 30 degrees, or their ends are more than 2 m apart in height;
- none of those applies, but it would drop a connection set by hand that uses no lane of the second road, such as a U-turn on the first. That includes a suspended one. The message names the first in `all_exceptions`. Remove it, and join again.

## Finding what blocks a depot
On the map above, a 25 m truck can't reach depot 200. `best_route` shows why, so the designer mends that turn and asks again.
```cpp
auto truck = lanes::truck_of_length(2525);  // It needs a radius of 1263 cm.
auto show_route = [&] {
  std::optional<lanes::Route> route = network.best_route(100, 200, truck);
  if (!route) {
    std::cout << "no route\n";
    return;
  }
  for (auto turn : route->turns) {
    std::cout << "road " << turn.from.road << " to " << turn.to.road << " at " << turn.junction;
    if (turn.passage.kind == lanes_Passage_open) std::cout << " is open\n";
    if (turn.passage.kind == lanes_Passage_closed) std::cout << " is closed\n";
    if (turn.passage.kind == lanes_Passage_tight) {
      std::cout << " is tight: " << turn.passage.tight.radius_cm.value << " cm\n";
    }
  }
};

show_route();  // road 1 to 2 at 20 is tight: 975 cm
network.set_corner(20, 1100);
show_route();  // road 1 to 2 at 20 is open
```
A route has its `ways` (roads with their directions) in driving order, and a turn between each and the next. An open or tight turn comes with its widest connection.

| A turn is | If | To mend it |
|-|-|-|
| Open | A connection is in force that the truck can take | |
| Tight | A connection is in force, but none that the truck can take | Try a larger corner, ease the angle, or connect a wider pair of lanes by hand |
| Closed | None is in force, but one would be generated without bans and disconnections | Remove the ban or disconnection, or connect its lanes by hand. Then ask again, since it may be tight |

Nothing else is a turn, so a route only changes level, or turns by more than 150 degrees, by a connection that was set by hand. If even closed turns don't lead to the depot, there's no route (`std::nullopt`). The route to the same depot, or to one beside it at its junction and level, is empty.

The best route has the fewest closed turns, then the fewest tight ones, the least total shortfall (the truck's radius less each tight turn's) and the fewest roads. Road ids break ties. **The fewest roads needn't be the shortest drive, since roads have no lengths.**

## The largest truck
`depot_limits` lists every depot in order of their ids, with a limit for the way there and one for the way back. The way back is a fresh trip that starts at the listed depot. Closed turns are never driven.
```cpp
for (auto item : network.depot_limits(100)) {
  if (item.there.kind == lanes_Limit_up_to) {  // For 200, once it's mended, this is 1275.
    std::cout << item.depot << " takes up to " << item.there.up_to.turn_radius_cm << " cm\n";
  }
  if (item.back.kind == lanes_Limit_no_truck) std::cout << "no way back from " << item.depot << "\n";
}
```
A limit is `any_truck`, `no_truck`, or `up_to` the largest turning radius that gets through by some route. A limit of 0 isn't `no_truck`. Neither question changes the map, and both refuse an unknown depot.

## Sharp turns
A turn of more than 150 degrees, left or right, is never generated, whatever the corner. The approach's lanes are shared among its other exits, as if that turn were banned. With no other exit they lead nowhere, as at a dead end.

To get a sharper turn, connect its lanes by hand. It has a kind and a radius like any other, and a truck that fits can drive it. If it's too tight, try a larger corner with `set_corner`. That helps less the sharper the turn is, and doesn't widen a U-turn at all, so give a dead end a loop of road for trucks to turn round on.
```cpp
// From lane 0 of road 1, which ends at the junction, to lane 0 of road 2, which starts there.
network.add_exception(lanes::connected({lanes::forward(1), 0}, {lanes::forward(2), 0}));
```

## Warnings
An ordinary edit can spoil a junction. Two questions about the whole map find where, and change nothing.
```cpp
for (auto lane : network.tight_lanes(lanes::truck_of_length(2525))) {
  std::cout << "road " << lane.way.road << " lane " << int(lane.index) << " is tight\n";
}
for (auto item : network.doubtful_exceptions()) {
  if (item.kind == lanes_Exception_disconnected) {
    std::cout << "a turn from road " << item.disconnected.from.way.road << " is open again\n";
  } else {
    std::cout << "a connection from road " << item.connected.from.way.road << " changes level\n";
  }
}
```

**A tight lane** has a connection, generated or set by hand, but none that the truck can take. A side road at a sharp angle can cause that. Each lane is judged alone, even if the truck could change lanes first, and those that end at a depot are left out. To mend one, connect it by hand to an easier exit, ease the angle, try a larger corner, or ban the turn so that the lane goes to another exit, if there is one.

**A doubtful disconnection** is between two lanes that wouldn't be paired anyway, while a generated connection makes the same turn, as when the exit has been widened. To close the turn again, ban it, or disconnect the new pair too. If the turn is welcome, remove the disconnection.

**A ban is the way to close a turn for good.** It covers every lane for as long as both ways have one, and only a connection set by hand goes through it. A disconnection covers just two lanes. **That limits the warning:** while those would still be paired it isn't doubtful, even if a new lane of the approach takes the turn.
```cpp
network.add_exception(lanes::banned(lanes::forward(1), lanes::forward(2)));
```

**A doubtful connection** was set by hand, and is in force between road ends that are more than 2 m apart in height, as when one has been raised into a bridge. It stays in force, and trucks may still drive it. Remove it, or bring the ends within 2 m. The library can't tell whether a designer meant to join two levels, so a connection that was meant is listed too, and can't be marked as accepted.

Bans and suspended exceptions are never doubtful.

Every radius is an estimate. The lane width (3.5 m), the default corner (8 m) and `truck_of_length` (half the length) are guesses, which nobody has compared with the game.

## What's proved
Most of the claims are on the calls in lanes.stet, and the longer proofs are in core/proofs/.

A *way* is one direction of a road. It's an *approach* to the junction where it arrives, and an *exit* from the one that it leaves. A truck *can take* a connection whose estimated radius is at least its turning radius, or that has no radius because it doesn't bend at all. A connection of the kind `straight` may still bend, and be too tight.

**Connections**
- Generated connections from one approach never cross: a lane never ends up to the right of one that began on its right. No two of its generated turns are at the same angle.
- Every connection runs from a lane that arrives at a junction to a lane that leaves it, and both lanes exist.
- A turn is generated exactly when it's allowed: both its ways have lanes, their ends meet within 2 m in height, it turns by 150 degrees or less, and it isn't banned.
- Disconnecting two lanes, or connecting them by hand, takes away that generated connection and no other. The pairing of lanes depends only on the roads and the approach's own bans, and not on the order in which they were added.
- If an approach has an allowed turn, each of its lanes has a connection, unless a designer disconnected all that were generated for that lane. The connection may be too tight for any real truck.
- `connections_from` shows a connection as set by hand exactly when a designer set it and its lanes meet. `connections_at` has just the connections of its junction's approaches.
- `lanes_to_nowhere` lists exactly the lanes that have no connection and don't end at a depot.

**Depots**
- `unreachable_depots` lists a depot exactly when it isn't beside the origin and no route leads to it. A route leaves the origin, uses only connections that the truck can take, changes lanes freely between them, and ends at the depot's junction and level.
- Splitting a road never changes which depots are reachable, from any depot and for any truck.

**Routes and limits**
- A route from `best_route` leaves the first depot, takes turns that the map has, and ends at the second. Each turn has its junction and is rightly called open, tight or closed, and its connection is in force and is one of the widest.
- No other route is better by its closed turns, tight turns, total shortfall and number of roads, in that order. There's no route only if none exists, and it's empty just if the depots are side by side. How ties are broken is only tested.
- `depot_limits` lists every depot and no other. A depot is reachable for a truck exactly when its route exists and has only open turns, and exactly when the truck is within its limit. The limit for the way back agrees in the same way with a trip from the listed depot.
- Splitting a road changes no limit, nor whether there's a route, nor a best route's number of closed turns, number of tight turns or total shortfall.
- Both questions are refused just if they name a depot that isn't there.

**Warnings**
- `tight_lanes` lists exactly the lanes that have a connection, have none that the truck can take, and don't end at a depot.
- For any truck, a lane that doesn't end at a depot is exactly one of these: it has a connection that the truck can take, it's listed as tight, or it's listed as leading nowhere.
- `doubtful_exceptions` lists exactly the doubtful disconnections and connections, as [Warnings](#warnings) describes them. Every connection between road ends more than 2 m apart in height is on it.
- Splitting a road neither adds nor removes a tight lane, a lane to nowhere or a doubtful exception, though their lanes may take the new road's id.

**Edits**
- A connection set by hand survives every edit, a join included, while both its lanes exist, unless the designer removes it or disconnects those lanes. Lanes go by their names, so a join only drops one that uses a lane of the second road. In a split or a reversal it follows its lanes.
- A ban or a disconnection is kept while both its lanes exist, unless the designer removes or replaces it, or a join drops it with its junction.
- An exception that's kept may not stay in force or in place: sending a road again, moved or with its ends swapped, can suspend it or take it to another junction.
- A split, a join or a reversal leaves each exception that it keeps at the same road ends.
- `join_roads` changes just its two roads, leaves no road at their junction, and adds no exception. It drops and returns just the exceptions from a lane that arrived there, or to one that left there. That includes a suspended one that was set at another junction, before its road was sent again with its ends swapped.
- Splitting a road and then joining its halves always succeeds, drops nothing, and gives back the same roads, corners, depots and exceptions. So the same lanes are connected, with the same radii, and the warnings, unreachable depots and limits are the same. That the routes, and the order of each list, are the same too is only tested.
- `reverse_road` swaps just its road's ends and numbers of lanes, and keeps every exception, in force or suspended as before. It changes no connection, radius, warning, unreachable depot or limit, except in its lanes' names.
- Reversing a road twice gives back the same roads, corners, depots and exceptions. As with a split and a join, that the routes and the order of each list are the same too is only tested.
- `put_roads` and `remove_road` change just the roads that they're given, and return just the exceptions that they dropped.
- `add_exception` and `restore_exception` take away no exception but the opposite one for the same two lanes, and return just what they took away.
- `set_corner`, `reset_corner`, `put_depot` and `remove_depot` change just the corner or depot that they name, and no other call changes one. `corner` then gives what was set, or 800 cm after a reset.
- Two road ends with the same junction and bearing are always more than 4 m apart in height.
- An edit is refused only if it breaks a rule in NOTES.md or names something that isn't there, and then it changes nothing.
- No index or sum goes out of range.

## Where the proofs stop
- They cover calls that return. That the searches end is only tested.
- A few things are checked at run time instead, and a failure would end the editor's process: that a radius and a route's totals fit their number types, and that a search can look up the roads and turns that it found.
- They assume that Stet's own lists, maps and sets work as documented.
- They take a radius as the formula gives it. They show that the formula is given the right roads, lanes and corner, but not that its answer is a good estimate.
- They share the code's small definitions of which end a way arrives at, how many lanes it has, and whether two ways meet. The tests have their own.
- Crossing is judged by the order of lanes and bearings, and not by the width of the roads.

## What's only tested
Random sessions make every kind of edit on small, crowded maps. They predict each refusal, and compare the answers with plain versions (tests/sessions.tests and tests/plain.tests).
- The choice of lanes is the one in NOTES.md, with any exceptions in force, and lanes are shared out exactly as if the turns of more than 150 degrees were banned.
- The kinds of turn, the radii and `truck_of_length`.
- Which of several equally good routes is chosen, and which of a turn's equally wide connections.
- The list of suspended exceptions.
- A join that drops no exception lowers no limit.
- A reversal changes no connection's kind or angle, and no best route's number of closed turns, number of tight turns or total shortfall.
- Lists are in their stated order, have no repeats, and are the same in whatever order the map was loaded.
- Which reason a refusal gives, in fixed examples, and which connection a refused join names.
- The C++ wrapper, by hosts/cpp/tests.cpp. test/hosts.sh runs all the C++ programs.
- A network gives the same answers when an editor shares it with a plugin, with a copy of the library each or one shared library, by hosts/cpp/editor.cpp.
- A call about one road or junction stays fast as the map grows, by hosts/cpp/scale.cpp.
- Each list of warnings takes less than twice as long as `lanes_to_nowhere` on 200,000 roads, even with 1.6 million exceptions, by the same program.
- A route and the limits each take less than five times as long as an `unreachable_depots` that searches the whole map, on 200,000 roads with 1,000 depots, by the same program. If the truck is stuck near its origin, that list comes at once, but these two may still search everything.
