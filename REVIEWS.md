# Reviews
## 2027-01-08, at e0188f3
**No bug found.** I called the release build from C++ programs that aren't committed.
- 20,000 random sessions of 120 edits, against a separate C++ model of the rules. After each edit I compared the refusal, the dropped exceptions, every list and its order, and every route and limit. They had 23,000 joins, splits that were joined again, loops, reversed roads, reloads in another order, extreme ids and heights, and both sides of 30 and 150 degrees, 2 m and 4 m. The model took its radii from the library.
- Radii across angles and corners for up to 4 lanes each way, and at the extremes with 255 lanes.
- A road split into a million pieces and joined again, in both orders (under 1 s each, and about 2 s for a route along it). A grid of 204,000 roads full of ties, and its limits with 100,000 depots (under 1 s).
- Eight threads reading at once, floating-point traps and other rounding modes, a 32 KB stack, a check for leaks, each message for a refused join, and README.md's samples.

### For the owner to decide
Each of these follows the written rules, but could hurt a designer. The worst is first. "1: 10@0 to 20@180" is road 1, from junction 10 at a bearing of 0 degrees to junction 20 at 180, with one lane each way. "1f0" is its forward lane 0. The line is that road and 2: 20@0 to 30@180. Depots are at the junctions with their ids.

1. **Reversing a road in order to join it loses the exceptions at its other end.** Take 1: 10@0 to 20@180, 2: 30@180 to 20@0 and 3: 30@90 to 40@270, and ban 2b to 3f at junction 30. Roads 1 and 2 can't be joined until one is reversed. Send road 2 again as 20@0 to 30@180: nothing is returned, the ban is suspended, and the limit from depot 10 to 40 goes from no truck to 975. The join then drops the ban and returns it as one of junction 20's. Should there be an edit that reverses a road, and keeps its exceptions at their junctions?
2. **A dropped U-turn can be restored at the wrong junction.** Give the line three lanes each way, connect 1f2 to 1b2 at junction 20, and join. The U-turn is returned, and a depot that relied on it fell from 875 to no truck. `restore_exception`, which lanes.h offers for undo, then accepts it and puts it in force at junction 30, with no warning. README.md says to split again first. This bears on the open question in NOTES.md.
3. **A split doesn't undo a join at a bend.** Start the line's road 2 at 30 degrees, with a corner of 0. The limit from depot 10 to 30 is 1131. After a join and a split it's any truck, so an editor's undo has to send both old roads again too. README.md doesn't say so.
4. **A reused junction id has its old corner, and no call shows or clears it.** After the join in 3, a new right angle at junction 20 has a limit of 175, and not 975. The editor has to remember to set the default again.
5. **A route may point to a ban that's no use to lift.** Take 1: 10@0 to 20@180, 2: 20@150 to 30@270 and 3: 20@0 to 30@180, and ban both turns from 1f. For a turning radius of 825, the route from depot 10 to 30 is 1f, 2f. Lift that ban and it's still 1f, 2f, now tight at 133. Neither answer shows that lifting the other would let any truck through.

These gaps are as described, and earlier tickets settled them: a disconnected turn reopens with no warning when its approach gains a lane, a reversed road's U-turn moves to its other end, and a depot hides the tight lanes that end at it. As README.md says, a bad direction passed straight to lanes.h ends the process.

### Smaller things
- A sharper turn can get a wider estimate. From a one-way lane into a road with three lanes each way, a right turn is 165 cm at 133.9 degrees, 222 at 145.5 and 0 at 145.6. The largest such rise that I saw was 75 cm.
- GCC 12 at -O2 gave a `-Wfree-nonheap-object` warning through lanes.hpp for `join_roads(a, b).empty()` in a loop, in one of my callers. AddressSanitizer found nothing there, but it would stop a build with `-Werror`.

## 2027-01-08, at 72e70e5
**One bug found,** in how the library is linked, and none in its rules. I looked where the review above didn't, by calling the release build from C++ programs that aren't committed.
- The radii of 1.5 million generated connections, against arcs and straights drawn in the plane, for up to 4 lanes each way and corners of 0 to 30 m.
- 100,000 random maps, each against a copy with its junctions rotated and raised, its ids changed and half its roads drawn the other way. The connections, lanes warned of, unreachable depots and limits all agreed.
- Times on 204,000 roads with eight patterns of ids, such as pointers, tile codes and high bits only. None was slow. Nor was a junction of 1,600 roads (2 s).
- Five million rounds of splitting, adding a side road, removing it and joining, and 15,000 networks passed between short-lived threads. Memory didn't grow.
- Valgrind, C++20 and 23, `-flto`, `-ffast-math`, `-fshort-enums`, `-static`, and an editor with a plugin.

### Bug: a network that's passed to a plugin gives wrong answers, loses edits or ends the process
**Input.** An editor and its plugin each link liblanes.a, as README.md's command does, and the editor lends the plugin its network.
```cpp
// plugin.cpp
#include <iostream>
#include "lanes.hpp"

extern "C" void check(lanes::Network &network) {
  std::cout << network.road(1).has_value() << " " << network.connections_at(2).size() << " "
            << network.lanes_to_nowhere().size() << " "
            << network.unreachable_depots(1, {825}).size() << std::endl;
  network.put_roads({{1, {1, 0, 0}, {2, 18000, 0}, 2, 2}});
}
```
```cpp
// editor.cpp
#include <iostream>
#include "lanes.hpp"

extern "C" void check(lanes::Network &network);

int main() {
  lanes::Network network;
  for (uint64_t i = 1; i <= 20; i++) network.put_roads({{i, {i, 0, 0}, {i + 1, 18000, 0}, 1, 1}});
  network.put_depot({1, 1, 0});
  network.put_depot({2, 3, 0});
  check(network);
  std::cout << int(network.road(1)->forward_lanes) << " " << network.junctions().size() << "\n";
}
```
```sh
c++ -std=c++17 -O2 -Idist/c -Ihosts/cpp -fPIC -shared plugin.cpp dist/c/liblanes.a -pthread -o plugin.so
c++ -std=c++17 -O2 -Idist/c -Ihosts/cpp editor.cpp ./plugin.so dist/c/liblanes.a -pthread -o editor
./editor
```
**The right answer** is `1 2 1 0`, and then `2 21`. The map is a straight line of 20 roads, with a dead end at junction 21. The editor gets those first four numbers when it asks by itself, and NOTES.md's rules 5 and 7 allow no others.

**It printed** `0 0 0 1`, and then `1 23`, with no refusal or warning. So the plugin finds no road 1, no connections and no lane to nowhere, and calls a reachable depot unreachable. Its edit is accepted, but the editor still sees one lane, and now lists 23 junctions on a map of 21. With 8 roads in place of 20, the plugin's `put_roads` ends the process with `lanes: MissingKey at core/road_map.stet:413`.

It went wrong in each of 100 runs, with 9, 20 and 1,000 roads alike, and also does if the plugin is loaded by `dlopen`. Without `-O2` it prints `1 0 0 1`, and then `2 21`. A small trial would miss it, since the answers are right with 7 roads. They were also right with 20 when both parts used one liblanes.so, from `stet build --lib c --shared`.

I count it as a bug because editors often have plugins, and nothing says that a process may have only one copy of the library. The nearest is lanes.h's "Pass a handle … only if the library made it".

### For the owner to decide
The words are those of the review above, whose five points still stand.

1. **Undoing a disconnection loses the hand-set connection that it replaced.** Take 1: 10@0 to 20@180 and 2: 20@160 to 30@270, with a corner of 100 m, and connect 1f0 to 2f0. The limit from depot 10 to 30 is 1650. Disconnect those lanes, and then remove the disconnection: no exception is left, and the limit is no truck. NOTES.md says that the later one holds. But `add_exception` doesn't return what it replaced, though every other edit that drops an exception does, so an editor's undo has to look first.
2. **A new road can lower the limit of a turn that it's no part of.** Take 1: 10@0 to 20@180 and 2: 20@240 to 30@90, with two lanes each way. The limit is 1391, by 1f1. Add 3: 20@0 to 40@180, also with two. Only 1f0 now turns left, and the limit is 1041, so a 25 m truck (1263) loses depot 30. Both lanes can go straight on, so neither is tight. Only the questions about depots show it.

### Smaller things
- Every estimate of more than 438 cm had a drawn path at least that wide. A path that may swing out can be up to a third wider than the estimate. From the right lane of a road with two each way, a left turn of 109 degrees into a one-way lane is 824 cm, where 947 can be drawn. So the estimates err toward calling a depot unreachable.
