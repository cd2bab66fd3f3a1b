# Notes
## Rules that must always hold
Comments in tests/ cite these by number.

1. Generated connections from one approach never cross each other.
2. No connection enters a lane against its direction, or uses a lane that isn't there.
3. A connection set by hand survives every edit, a join included, while both its lanes exist, unless the designer removes or replaces it. In a split or a reversal it follows its lanes.
4. Splitting a road never changes which depots are reachable, any limit, or a best route's number of closed turns, number of tight turns or total shortfall. It neither adds nor removes a warning, though a warning's lanes may take the new road's id.
5. A depot is reported as unreachable exactly when no route that the truck can drive leads to it. It's reachable exactly when its best route exists and has only open turns, and exactly when the truck is within its limit.
6. An edit that's refused changes nothing.
7. The same map gives the same answers, in whatever order it was built.
8. A turn of more than 150 degrees is never generated, and never takes a lane from the other exits.
9. For any truck, a lane that doesn't end at a depot is exactly one of these: it has a connection that the truck can take, it's listed as tight, or it's listed as leading nowhere.
10. Splitting a road and then joining its halves always succeeds, drops nothing, and leaves every answer as it was before the split.
11. Reversing a road changes no connection, radius, warning or limit, except in its lanes' names. Reversing it twice leaves every answer as it was.
12. A `lanes::Network` gives the same answers to an editor and to its plugins, and each one's edits count, even if each has its own copy of the library.

## Other rules
**Roads**
- Heights are elevations, which tell a bridge from a crossroads. A truck's own height isn't checked.
- Traffic keeps right on the whole map.
- A road has 0 to 255 lanes each way, and at least one in all. A bearing is less than 360 degrees, and a batch can't name a road twice.
- Two road ends at one junction can't have the same bearing unless they're more than 4 m apart in height, since nothing would say which is on the left. `put_roads` judges a batch as a whole, so a junction can be rotated in one call.
- Roads 0.01 degrees apart are accepted, since ramps leave at small angles. Their bearings say which is on the left, though their lanes would overlap on the ground.
- A split needs an unused road id, and a junction with no road or depot. The first half keeps the road's id.
- A join needs two different roads with the same numbers of forward and of backward lanes. The second starts at the junction where the first ends, within 30 degrees of straight on and 2 m of its height. That junction has no other road end and no depot, at any height.
- The joined road has the first's id, start and lanes, and the second's end. The second's id is free again.
- A reversal swaps a road's start and end, and its numbers of forward and backward lanes. Only an unknown road is refused.
- A junction's corner is 8 m until it's set. The setting outlasts its roads, until it's put back to the default. Any id's corner can be asked for or put back, used or not.

**Generated connections**
- A turn of up to 30 degrees is straight.
- Nothing is generated between road ends more than 2 m apart in height.
- A turn's radius never decides whether it's generated, so a lane's only turn can have a radius of 0.
- The lanes of an approach with no exit to take, as at a dead end, lead nowhere unless a depot is there.
- The main exit is a straight one if there is one, then the widest, the straightest and the leftmost. A straight main exit gets as many lanes as it has room for, and any other starts with one. Spare lanes are dealt evenly to the exits from the left, and any still left merge into the main exit.
- An exit with no lane of its own shares the nearest one on the main exit's side.
- Traffic enters an exit's left lanes, unless it turns right or merges with straight traffic from its left. That traffic counts even if its turn is banned, so a ban never moves another approach's connections. The exit's left lane may then have nothing entering it.

**Radii**
- Lanes are 3.5 m wide. A radius depends only on the two roads and the corner, and is 0 if the lanes overlap.
- A larger corner needn't widen every turn. A U-turn's radius comes from the lanes alone, and a very sharp turn between roads of unlike widths can get a little tighter.
- The lane width, the default corner and the turning radius for a length are guesses from European norms. Nobody has compared them with the game.

**Exceptions**
- `add_exception` needs two lanes that meet. `restore_exception` only needs them to exist.
- An exception whose lanes both exist, but no longer meet, is suspended: kept, listed, and back in force once they meet again.
- In a reversal, forward lane 2 becomes backward lane 2. Each exception follows its lanes and stays at the same road ends, in force or suspended as before.
- When a road is sent again with its ends swapped, exceptions stay with its forward and backward lanes. So most are suspended, and a hand-set U-turn moves to the road's other end with no warning.
- A connection set by hand may cross others, make a U-turn or any other sharp turn, change level or go through a ban. It doesn't move the generated ones.
- Of connecting and disconnecting the same two lanes, the later one holds. Adding or restoring it returns the one that it replaced, and nothing if it replaced nothing or was already there.
- A disconnection only covers its own two lanes, so its turn comes back if an edit pairs other lanes for it.
- A ban covers every lane of a turn, and lasts while both its ways have a lane. The other exits share out its lanes.
- A ban or a disconnection on a turn that's too sharp to be generated is accepted and kept.
- A lane is known by its road, direction and number, so narrowing a road removes its rightmost lanes. The edit returns the exceptions that it dropped, and widening the road again doesn't bring them back.
- A join is refused if it would drop a connection set by hand, in force or suspended, that uses no lane of the second road. The refusal names the first in `all_exceptions`, and any other reason for refusing comes before it.
- Otherwise a join drops each exception from a lane that arrives at its junction, or to one that leaves it, even a suspended one. They're returned under their old names, in the order of `all_exceptions`. The rest stay at their road ends, under the joined road's id.

**Depots**
- A truck starts at the depot that the caller names. `unreachable_depots` and `best_route` only check the way there.
- A truck changes lanes freely, on any road. It never reverses, and doesn't use a depot on the way to turn round.
- A depot opens onto the roads of its junction that are within 2 m of its height. The turn through its gate isn't checked.
- A depot reaches itself, and any other at its junction and level.
- A truck can take a connection whose radius is at least its own. `truck_of_length` takes that to be half its length.

**Routes and limits**
- A turn of a route is open if a connection is in force that the truck can take, and tight if there are only others. It's closed if none is in force, but one would be generated without bans or disconnections. Nothing else is a turn.
- An open or tight turn comes with its widest connection. One with no radius is the widest, and among equals it's the first in `connections_from`.
- The best route has the fewest closed turns, then the fewest tight ones, the least total shortfall and the fewest roads. Among equals it has the lowest road ids, compared from the last road back, with forward before backward.
- A closed turn has no shortfall, though it may prove to be tight once it's reopened.
- A split adds a road to the routes through it, so another route that needs the same mending may become the best.
- The route to the same depot, or to one at its junction and level, is empty. If even closed turns don't lead to a depot there's no route, which isn't a refusal.
- A limit is any truck, no truck, or the largest turning radius that gets through by some route with no closed turn. The way back is a fresh trip from the listed depot.
- If both of a route's depots are unknown, the refusal names the first.

**Warnings**
- A generated connection that a designer has also set by hand no longer counts as generated, so it makes no disconnection doubtful.
- A disconnection whose lanes are still paired isn't doubtful, even if a new lane of its approach takes the turn. That's a limit of the warning: the map is the same as one where a designer closed one lane of two on purpose.
- A disconnection is judged by the map as it is, so it can be doubtful though its lanes were never paired.
- Tight lanes are in the order of `lanes_to_nowhere`, and doubtful exceptions in that of `all_exceptions`.
