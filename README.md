# Lanes
Lanes is a library for a C++ map editor, and saves its designers from connecting lanes by hand. The editor sends it roads. The library works out which lane leads to which at each junction, estimates how tight each turn is, and tells which depots a long truck can't reach, and why. A designer can overrule it, and those changes survive later edits.

## The words it uses
- A **road** runs from a start to an end, and each is at a **junction**. Its **forward** lanes go from start to end, and its **backward** lanes go back. Lanes are numbered from the driver's left, starting at 0.
- Each road end has a **height**, and a **bearing**, which is the direction in which the road *leaves* the junction. Two things are **level** if their heights are within 2 m.
- A **way** is one direction of a road. It's an **approach** to the junction where it arrives, and an **exit** from the one that it leaves.
- A **turn** leads from an approach to an exit, and a **connection** links one lane of each. The library **generates** connections for turns of up to 150 degrees between level road ends.
- A connection's **radius** estimates how tightly it bends, and it has none if it doesn't bend at all. It depends on the junction's **corner**, the radius of its curbs, which is 8 m until you set it.
- A **truck** is just a turning radius. It **can take** a connection whose radius is at least that, or that has none.
- A **depot** is a place at a junction where trucks start and finish.
- An **exception** is a designer's change to the connections. It has nothing to do with C++'s exceptions.

Ids are the editor's own. Lengths are in centimeters, and bearings are in hundredths of a degree, clockwise from north.

## Connecting lanes and checking a depot
This program draws two roads that meet at a right angle, with a depot at each far end. A 25 m truck can't make the turn until the corner is larger.
```cpp
#include <iostream>
#include "lanes.hpp"

int main() {
  lanes::Network network;
  // A road is {id, start, end, forward lanes, backward lanes}.
  // An end is {junction, bearing, height}.
  network.put_roads({{1, {10, 0, 0}, {20, 18000, 0}, 1, 1},
                     {2, {20, 9000, 0}, {30, 27000, 0}, 1, 1}});
  network.put_depot({100, 10, 0});  // A depot is {id, junction, height}.
  network.put_depot({200, 30, 0});

  for (auto found : network.connections_at(20)) {
    std::cout << "road " << found.from.way.road << " leads to road " << found.to.way.road;
    if (found.radius_cm.is_some) std::cout << ", radius " << found.radius_cm.value << " cm";
    std::cout << "\n";
  }

  auto truck = lanes::truck_of_length(2525);  // It needs a radius of 1263 cm.
  for (auto depot : network.unreachable_depots(100, truck)) {
    std::cout << "can't reach depot " << depot << "\n";
    auto route = network.best_route(100, depot, truck);
    if (!route) continue;
    for (auto turn : route->turns) {
      if (turn.passage.kind == lanes_Passage_open) continue;
      std::cout << "blocked at junction " << turn.junction << "\n";
    }
  }

  network.set_corner(20, 1100);
  for (auto item : network.depot_limits(100)) {
    if (item.there.kind != lanes_Limit_up_to) continue;
    std::cout << "depot " << item.depot << " now takes a turning radius of up to "
              << item.there.up_to.turn_radius_cm << " cm\n";
  }
}
```
Save it as example.cpp in this folder, and run these commands.
```sh
stet release lanes.stet --lib c -o dist/c
c++ -std=c++17 -Idist/c -Ihosts/cpp example.cpp dist/c/liblanes.a -pthread -o dist/example
dist/example
```
It prints this.
```text
road 2 leads to road 1, radius 1325 cm
road 1 leads to road 2, radius 975 cm
can't reach depot 200
blocked at junction 20
depot 200 now takes a turning radius of up to 1275 cm
```
To change a road, send it again with `put_roads`. A call that's refused changes nothing, and throws `lanes::Refused` with a message for the designer.

The build writes dist/c/lanes.h, which documents every call. hosts/cpp/demo.cpp is a longer example, and [NOTES.md](NOTES.md) has the finer rules, such as which lanes are paired.

**Every radius is an estimate.** The lane width (3.5 m), the default corner and `truck_of_length` (half the length) are guesses from European norms, which nobody has compared with the game. A connection of the kind `straight` may still bend, and be too tight.

## Routes and limits
`best_route` shows what stands between two depots for a truck. A **route** has its ways in driving order, and a turn between each and the next. Each turn is one of three kinds.
- An **open** turn has a connection that the truck can take.
- A **tight** turn has connections, but none that the truck can take. Try a larger corner, ease the angle, or connect a wider pair of lanes by hand.
- A **closed** turn has no connection, but would have a generated one without the exceptions. Remove the exception or connect the lanes by hand, and then ask again, since the turn may be tight.

Nothing else is a turn of a route. If even closed turns don't lead to the depot, the answer is `std::nullopt`. The route is empty if the two depots are level at one junction, or are the same.

The best route needs the least **mending**: it has the fewest closed turns, then the fewest tight ones, and then the least total **shortfall**, which is the truck's radius less each tight turn's. After that it has the fewest roads. **The fewest roads needn't be the shortest drive, since roads have no lengths.**

`depot_limits` lists every depot in order of their ids, with a **limit** for the way there and one for the way back, which is a fresh trip. A limit is `any_truck`, `no_truck`, or `up_to` the largest turning radius that gets through by some route with no closed turn. A limit of 0 isn't `no_truck`.

## Changing connections by hand
`add_exception` records one of three kinds of exception, and `remove_exception` takes it back.
```cpp
lanes::Lane from{lanes::forward(1), 0}, to{lanes::forward(2), 0};
network.add_exception(lanes::connected(from, to));
network.add_exception(lanes::disconnected(from, to));
network.add_exception(lanes::banned(from.way, to.way));
```
- A **hand-set connection** links two lanes, whatever would be generated.
- A **disconnection** takes away the generated connection between just those two lanes, so the turn comes back if an edit pairs others.
- A **ban** closes a turn for good. It covers every lane while both ways have one, and only a hand-set connection goes through it. The approach's lanes are shared among its other exits.

An edit that takes away one of an exception's lanes **drops** the exception, and returns it. If both lanes still exist but no longer meet at a junction, the exception is **suspended**: it's kept, `suspended_exceptions` lists it, and it has no effect until they meet again. Otherwise it's **in force**.

A turn of more than 150 degrees has to be connected by hand, whatever the corner. A larger corner helps less the sharper the turn is, and doesn't widen a U-turn at all, so give a dead end a loop of road for trucks to turn round on.

## Warnings
An ordinary edit can spoil a junction. Three calls look over the whole map for that, and the first two leave out lanes that end at a depot.

`lanes_to_nowhere` lists the lanes that have no connection, as at a dead end.

`tight_lanes` lists those that have a connection, but none that a given truck can take. Each is judged alone, even if the truck could change lanes first. Mend it like a tight turn, or ban the turn so that the lane goes to another exit.

`doubtful_exceptions` lists two kinds of exception that may no longer do what was meant. It never lists a ban or a suspended exception.
- A disconnection is **doubtful** if its lanes wouldn't be paired anyway, while a generated connection makes the same turn, as when the exit has been widened. Ban the turn to close it again, or else remove the disconnection. **There's no warning while the two lanes would still be paired,** even if a new lane of the approach takes the turn.
- A hand-set connection is doubtful if its road ends aren't level, as when one has been raised into a bridge. Trucks may still drive it. One that the designer meant is listed too, and can't be marked as accepted.

## Splitting, joining and reversing roads
```cpp
network.split_road({1, 3, 40, 0, 0});  // This is {road, new road, new junction, bearing, height}.
auto dropped = network.join_roads(1, 3);  // Road 1 is whole again.
network.reverse_road(1);
```
These edits rename lanes. Each exception that they keep stays at the same road ends, under its lanes' new names.

**A split** cuts a road in two at a new junction. The first half keeps the road's id.

**A join** undoes a split. The joined road has the first's id, start and lanes, and the second's end, and the second's id is free again. A join is refused unless all of these hold:
- The roads are different, and have the same numbers of forward and of backward lanes.
- The second starts where the first ends, level with it and within 30 degrees of straight on.
- That junction has no other road end and no depot, at any height.
- Each hand-set connection that would be dropped uses a lane of the second road. Any other, such as a U-turn there on the first road, has to be removed beforehand, even if it's suspended.

A join drops each exception from a lane that arrived at its junction, or to one that left it. That includes a suspended one, even if it was set at another junction. They're returned under their old names, so only restore one after splitting the road again.

A slight bend at that junction is no longer a turn, so a depot's limit may rise. It may fall if trucks relied on a hand-set U-turn there on the second road. **A split doesn't bring back a joined bend,** since its halves are always in line. To get the bend back, send both old roads again.

**A reversal** swaps a road's start and end, and its forward and backward lanes, as when it has to be joined to a road that was drawn the other way. No lane moves, but forward lane 2 becomes backward lane 2. **It can change which of two equally good routes is shown,** since ties prefer forward to backward.

Use a reversal rather than sending the road again with its ends swapped. `put_roads` leaves exceptions under their old names, which suspends most of them, and moves a U-turn to the road's other end with no warning.

## Saving, undoing and reusing ids
To save a map, store `all_exceptions` with your roads, corners and depots. To load it, send the roads and then call `restore_exception` for each, which also accepts suspended ones.

Connecting two lanes replaces their disconnection, and the reverse. `add_exception` and `restore_exception` return a list of what they replaced. To undo either, remove the exception, unless it was there before, and restore what was returned.

A corner outlasts its junction's roads, even after a join, so a new junction with an old id has the old corner. `corner` shows any id's, and `reset_corner` puts it back to 8 m. Neither is ever refused.

## Sharing a network with a plugin
An editor can lend its `lanes::Network` to a plugin, whether that's linked at the start or loaded later. Each may link its own copy of the library, since every call goes to the copy that made the network.
```sh
c++ -std=c++17 -Idist/c -fPIC -shared -Wl,-z,nodelete hosts/cpp/plugin.cpp dist/c/liblanes.a -pthread -o dist/plugin.so
c++ -std=c++17 -Idist/c hosts/cpp/editor.cpp dist/c/liblanes.a -pthread -ldl -o dist/editor
dist/editor dist/plugin.so  # It prints nothing if all is well.
```
- Build them all from the same version of the library and of lanes.hpp. Nothing checks that.
- A plugin has to stay loaded while a network that it made exists, even one that it assigned to the editor's. `-z nodelete` sees to that. A plugin that only uses the editor's network can leave it out, and be unloaded.
- **If you call lanes.h directly, never pass a `lanes_Network` from one copy to another.** Nothing refuses it, and it gives wrong answers, loses edits or ends the process. Have them all link one shared library instead:
```sh
stet release lanes.stet --lib c --shared -o dist/shared
c++ -std=c++17 -Idist/shared -fPIC -shared -Wl,-z,nodelete hosts/cpp/plugin.cpp dist/shared/liblanes.so -pthread -o dist/plugin.so
c++ -std=c++17 -Idist/shared hosts/cpp/editor.cpp dist/shared/liblanes.so -Wl,-rpath,'$ORIGIN/shared' -pthread -ldl -o dist/editor
```

## Platforms, crashes and speed
The library needs GCC or Clang (clang-cl on Windows), and has only been tried with GCC on Linux.

Running out of memory ends the process. So does a direction or a kind that isn't one of the header's constants, if you call lanes.h directly. lanes.hpp refuses those.

On a map of 200,000 roads and 20,000 exceptions, an edit to one road takes a few microseconds, and a question about the whole map takes up to about 0.5 s. A route can take about 1 s and the limits about 1.5 s, even if the truck is stuck near its origin. A split or a join also looks at every depot, which takes a microsecond or two for each 1,000.

## What's proved
Stet's compiler proves these for every map. Most of the claims that state them are in lanes.stet and calls/, and the longer proofs are in core/proofs/.

**Connections**
- Generated connections from one approach never cross: a lane never ends up to the right of one that began on its right.
- Every connection runs from a lane that arrives at a junction to one that leaves it, and both lanes exist.
- A turn is generated exactly when both its ways have lanes, its road ends are level, it turns by 150 degrees or less, and it isn't banned. If an approach has such a turn, each of its lanes has a connection, unless a designer disconnected them all. The connection may be too tight for any real truck.
- The pairing of lanes depends only on the roads and the approach's own bans. Disconnecting two lanes, or connecting them by hand, takes away that generated connection and no other.
- A hand-set connection is shown exactly when its lanes meet.

**Depots, routes and warnings**
- `unreachable_depots` lists a depot exactly when no route of open turns leads to it. `best_route` and `depot_limits` always agree with it.
- A best route leads from one depot to the other, and none is better. Its turns are rightly called open, tight or closed, and each open or tight one comes with one of its widest connections. There's no route only if none exists.
- The three lists of warnings have exactly what [Warnings](#warnings) describes. So a lane that doesn't end at a depot either has a connection that the truck can take, or is on just one list.

**Edits**
- A hand-set connection survives every edit while both its lanes exist, unless the designer removes or replaces it. So does a ban or a disconnection, unless a join drops it. An exception that's kept may still be suspended or moved by sending its road again.
- An edit changes just the roads, corner or depot that it names, and returns just the exceptions that it dropped or replaced. A split, a join or a reversal leaves the others at the same road ends.
- A split changes no unreachable depot or limit, nor how much mending a best route needs. It neither adds nor removes a warning.
- A reversal changes no connection, radius, warning, unreachable depot or limit, except in its lanes' names. It keeps every exception, in force or suspended as before.
- Splitting a road and joining its halves, or reversing it twice, always gives back the same roads, corners, depots and exceptions. Two maps that have the same of those have the same connections, radii, warnings, unreachable depots and limits.
- An edit is refused only if it breaks a rule here or in NOTES.md, or names something that isn't there, and then it changes nothing. A question is only refused for an unknown depot.
- No index or sum goes out of range.

### Where the proofs stop
- They cover calls that return. That the searches end is only tested.
- A few things are checked at run time instead, and a failure would end the editor's process: that a radius and a route's totals fit their number types, and that a search can look up the roads and turns that it found.
- They assume that Stet's own lists, maps and sets work as documented.
- They show that the formula for a radius is given the right roads, lanes and corner, but not that its answer is a good estimate.
- They share the code's small definitions of which end a way arrives at, how many lanes it has, whether two ways meet, and what an edit renames it to. The tests have their own.
- They judge crossing by the order of lanes and bearings, and not by the width of the roads.

## What's only tested
The tests in tests/ try fixed examples, and compare random editing sessions with a slow, plain model. Only they check that:
- lanes are paired as NOTES.md says, and a turn of more than 150 degrees takes no lane from another exit;
- the kinds of turn, the radii, `truck_of_length` and the list of suspended exceptions are right;
- ties between routes, and between equally wide connections, are broken as NOTES.md says;
- lists are in their stated order, and have no repeats;
- the routes and the order of each list are the same after loading a map in another order, after a split and a join, and after two reversals;
- a join that drops no exception lowers no limit;
- a reversal changes no connection's kind or angle, nor how much mending a best route needs;
- a refusal gives the right reason, in fixed examples, and a refused join names the right connection.

test/hosts.sh runs the C++ programs in hosts/cpp/, and the program above. Only they check that:
- lanes.hpp works, and an editor and a plugin get the same answers, with a copy of the library each or a shared one;
- a call about one road or junction stays fast as the map grows;
- on 200,000 roads, the other warnings take less than twice as long as `lanes_to_nowhere`, and a route or the limits less than five times as long as an `unreachable_depots` that searches the whole map.

To run it all, use `stet prove --thorough`, and then `stet test --thorough --scripts`.
