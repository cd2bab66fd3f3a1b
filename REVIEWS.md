# Reviews
## 2027-01-08, at e0188f3
**No bug found.** I called the release build from C++ programs that aren't committed.
- 20,000 random sessions of 120 edits, against a separate C++ model of the rules. After each edit I compared the refusal, the dropped exceptions, every list and its order, and every route and limit. They had 23,000 joins, splits that were joined again, loops, reversed roads, reloads in another order, extreme ids and heights, and both sides of 30 and 150 degrees, 2 m and 4 m. The model took its radii from the library.
- Radii across angles and corners for up to 4 lanes each way, and at the extremes with 255 lanes.
- A road split into a million pieces and joined again, in both orders (under 1 s each, and about 2 s for a route along it). A grid of 204,000 roads full of ties, and its limits with 100,000 depots (under 1 s).
- Eight threads reading at once, floating-point traps and other rounding modes, a 32 KB stack, a check for leaks, each message for a refused join, and README.md's samples.

### For the owner to decide
Each of these follows the written rules, but could hurt a designer. The worst is first. "1: 10@0 to 20@180" is road 1, from junction 10 at a bearing of 0 degrees to junction 20 at 180, with one lane each way. "1f0" is its forward lane 0. The line is that road and 2: 20@0 to 30@180. Depots are at the junctions with their ids.

1. **Reversing a road in order to join it loses the exceptions at its other end.** Take 1: 10@0 to 20@180, 2: 30@180 to 20@0 and 3: 30@90 to 40@270, and ban 2b to 3f at junction 30. Roads 1 and 2 can't be joined until one is reversed. Send road 2 again as 20@0 to 30@180: nothing is returned, the ban is suspended, and the limit from depot 10 to 40 goes from no truck to 975. The join then drops the ban and returns it as one of junction 20's. Should there be an edit that reverses a road, and keeps its exceptions at their junctions?
2. **A dropped U-turn can be restored at the wrong junction.** Give the line three lanes each way, connect 1f2 to 1b2 at junction 20, and join. The U-turn is returned, and a depot that relied on it fell from 875 to no truck. `restore_exception`, which lanes.h offers for undo, then accepts it and puts it in force at junction 30, with no warning. README.md says to split again first. This bears on the open question in NOTES.md.
3. **A split doesn't undo a join at a bend.** Start the line's road 2 at 30 degrees, with a corner of 0. The limit from depot 10 to 30 is 1131. After a join and a split it's any truck, so an editor's undo has to send both old roads again too. README.md doesn't say so.
4. **A reused junction id has its old corner, and no call shows or clears it.** After the join in 3, a new right angle at junction 20 has a limit of 175, and not 975. The editor has to remember to set the default again.
5. **A route may point to a ban that's no use to lift.** Take 1: 10@0 to 20@180, 2: 20@150 to 30@270 and 3: 20@0 to 30@180, and ban both turns from 1f. For a turning radius of 825, the route from depot 10 to 30 is 1f, 2f. Lift that ban and it's still 1f, 2f, now tight at 133. Neither answer shows that lifting the other would let any truck through.

These gaps are as described, and earlier tickets settled them: a disconnected turn reopens with no warning when its approach gains a lane, a reversed road's U-turn moves to its other end, and a depot hides the tight lanes that end at it. As README.md says, a bad direction passed straight to lanes.h ends the process.

### Smaller things
- A sharper turn can get a wider estimate. From a one-way lane into a road with three lanes each way, a right turn is 165 cm at 133.9 degrees, 222 at 145.5 and 0 at 145.6. The largest such rise that I saw was 75 cm.
- GCC 12 at -O2 gave a `-Wfree-nonheap-object` warning through lanes.hpp for `join_roads(a, b).empty()` in a loop, in one of my callers. AddressSanitizer found nothing there, but it would stop a build with `-Werror`.
