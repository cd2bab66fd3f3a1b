# Notes
## Open questions
SPEC.md leaves these open. Each has the answer that the library gives today.
- **Are "heights" elevations or clearances?** Elevations. They tell a bridge from a crossroads. A truck's own height isn't checked.
- **Is left-hand traffic needed?** No. Traffic keeps right on the whole map.
- **Where does a truck start?** At a depot that the caller names. Only the way there is checked, so ask from the other depot for the way back.
- **May a truck change lanes?** Yes, on any road, since the editor sends no lengths. It never reverses, and doesn't use a depot on the way to turn round.
- **What if a hand-set connection's lanes both exist, but no longer meet?** It's suspended: kept, listed, and back in force once they meet again.
- **Should a turn that no truck can drive take a lane, or be reported?** It takes one, with no warning, since only the angle limits what's generated. Between roads with two lanes each way, a right turn of 142 degrees or more has a radius of 0, and with three it's from 130. A lane may have only that turn, and isn't listed as leading nowhere. Where a dual carriageway's halves end 30 degrees apart, the overtaking lane only turns back, at 1.33 m. Such lanes could be listed, or such turns left out.
- **Should a disconnection keep a turn closed when its lanes are paired anew?** It doesn't. If a designer disconnects a right turn's one connection and then widens its exit, the turn comes back into the new lane. The disconnection is kept, has no effect, and isn't listed as suspended. A ban keeps the turn closed.
- **Should a hand-set connection be suspended when one of its roads is raised?** It stays in force at any height, so a truck can reach a depot by an 8 m step onto a bridge. Suspending it would also stop designers from joining two levels on purpose.
- **Should exceptions follow a road whose start and end are swapped?** They stay with its forward and backward lanes. So most are suspended, and a hand-set U-turn moves to the road's other end with no warning. A call to reverse a road could carry them, as a split does.
- **Should roads that leave a junction almost together be refused?** Only equal bearings are. Roads 0.01 degrees apart are accepted, and their bearings say which is on the left, though their lanes would overlap on the ground.
- **Should a banned merge still move straight traffic to the right?** It does, so the exit's left lane can be left with nothing entering it. Otherwise a ban would move another approach's connections.
- **Should a larger corner widen every turn?** A U-turn's radius comes from the lanes alone, and is 5.25 m between the outer lanes of a four-lane road. Between roads of unlike widths, a very sharp turn can even get tighter: 1.94 m with the default corner, and 1.74 m with one of 11 m. With up to four lanes each way, that's only been seen for radii under 6 m.
- **Are the estimates right for the game's trucks?** The lane width, the default corner and the turning radius for a length are guesses from European norms. Nobody has compared them with the game.

## Rules that must always hold
1. Generated connections from one approach never cross each other.
2. No connection enters a lane against its direction, or uses a lane that isn't there.
3. A connection set by hand survives edits while both its lanes exist.
4. Splitting a road in two never changes which depots are reachable.
5. A depot is reported as unreachable exactly when no route that the truck can drive leads to it.
6. An edit that's refused changes nothing.
7. The same map gives the same answers, in whatever order it was built.
8. No generated connection turns by more than 150 degrees.
9. A turn that's too sharp to be generated never takes a lane from the other exits.

## Other rules
**Roads**
- A road has 0 to 255 lanes each way, and at least one in all. A bearing is less than 360 degrees, and a batch can't name a road twice.
- Two road ends at one junction can't have the same bearing unless they're more than 4 m apart in height, since nothing would say which is on the left. `put_roads` judges a batch as a whole, so a junction can be rotated in one call.
- A split needs an unused road id, and a junction with no road or depot. The first half keeps the road's id.
- A junction's corner is 8 m until it's set. The setting outlasts its roads.

**Generated connections**
- A turn of up to 30 degrees is straight.
- Nothing is generated between road ends more than 2 m apart in height.
- The lanes of an approach with no exit to take, as at a dead end, lead nowhere unless a depot is there.
- The main exit is a straight one if there is one, then the widest, the straightest and the leftmost. A straight main exit gets as many lanes as it has room for, and any other starts with one. Spare lanes are dealt evenly to the exits from the left, and any still left merge into the main exit.
- An exit with no lane of its own shares the nearest one on the main exit's side.
- Traffic enters an exit's left lanes, unless it turns right or merges with straight traffic from its left. That traffic counts even if its turn is banned, so a ban never moves another approach's connections.
- Lanes are 3.5 m wide. A radius depends only on the two roads and the corner, and is 0 if the lanes overlap.

**Exceptions**
- `add_exception` needs two lanes that meet. `restore_exception` only needs them to exist.
- A connection set by hand may cross others, make a U-turn or any other sharp turn, change level or go through a ban. It doesn't move the generated ones.
- Of connecting and disconnecting the same two lanes, the later one holds.
- A ban covers every lane of a turn, and lasts while both its ways have a lane. The other exits share out its lanes.
- A ban or a disconnection on a turn that's too sharp to be generated is accepted and kept.
- A lane is known by its road, direction and number, so narrowing a road removes its rightmost lanes. The edit returns the exceptions that it dropped, and widening the road again doesn't bring them back.

**Depots**
- A depot opens onto the roads of its junction that are within 2 m of its height. The turn through its gate isn't checked.
- A depot reaches itself, and any other at its junction and level.
- A truck can take a connection whose radius is at least its own. `truck_of_length` takes that to be half its length.
