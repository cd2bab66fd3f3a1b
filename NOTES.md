# Notes
## Rules that must always hold
Comments in tests/ cite these by number.

1. Generated connections from one approach never cross each other.
2. No connection enters a lane against its direction, or uses a lane that isn't there.
3. A connection set by hand survives every edit, a join included, while both its lanes exist, unless the designer removes or replaces it. In a split or a reversal it follows its lanes.
4. Splitting a road never changes which depots are reachable, any limit, or a best route's number of closed turns, number of tight turns or total shortfall. It neither adds nor removes a warning, though a warning's lanes may take the new road's id.
5. A depot is reported as unreachable exactly when no route that the truck can drive leads to it. It's reachable exactly when its best route exists and has only open turns, and exactly when the truck is within its limit.
6. An edit that's refused changes nothing.
7. The same map gives the same answers, in whatever order it was built.
8. A turn of more than 150 degrees is never generated, and never takes a lane from the other exits.
9. For any truck, a lane that doesn't end at a depot is exactly one of these: it has a connection that the truck can take, it's listed as tight, or it's listed as leading nowhere.
10. Splitting a road and then joining its halves always succeeds, drops nothing, and leaves every answer as it was before the split.
11. Reversing a road changes no connection, radius, warning or limit, except in its lanes' names. Reversing it twice leaves every answer as it was.
12. A `lanes::Network` gives the same answers to an editor and to its plugins, and each one's edits count, even if each has its own copy of the library.

## Other rules
README.md explains the words, and gives the rest of the rules.

**Roads**
- Traffic keeps right on the whole map.
- A road has 0 to 255 lanes each way, and at least one in all. A bearing is less than 360 degrees, and a batch can't name a road twice.
- Two road ends at one junction can't have the same bearing unless they're more than 4 m apart in height. `put_roads` judges a batch as a whole, so a junction can be rotated in one call.
- Roads 0.01 degrees apart are accepted, since ramps leave at small angles, though their lanes would overlap on the ground.
- A split needs an unused road id, and a junction with no road or depot. A reversal is only refused for an unknown road.

**Generated connections**
- A turn of up to 30 degrees is straight.
- A turn's radius never decides whether it's generated, so a lane's only turn can have a radius of 0.
- An approach's main exit is a straight one if there is one, then the widest, the straightest and the leftmost. A straight main exit gets as many lanes as it has room for, and any other starts with one. Spare lanes are dealt evenly to the exits from the left, and any still left merge into the main exit.
- An exit with no lane of its own shares the nearest one on the main exit's side.
- Traffic enters an exit's left lanes, unless it turns right or merges with straight traffic from its left. That traffic counts even if its turn is banned, so the exit's left lane may have nothing entering it.

**Radii**
- A radius depends only on the two roads and the corner, and is 0 if the lanes overlap.
- A larger corner can make a very sharp turn between roads of unlike widths a little tighter.

**Exceptions**
- `add_exception` needs two lanes that meet. `restore_exception` only needs them to exist.
- A hand-set connection may cross others, and doesn't move the generated ones.
- A ban or a disconnection on a turn that's too sharp to be generated is accepted and kept.
- Adding or restoring an exception that's already there is accepted, and returns nothing.
- Narrowing a road removes its rightmost lanes. Widening it again doesn't bring back their exceptions.
- A join that's refused for hand-set connections names the first of them in `all_exceptions`, and any other reason for refusing comes before that. The exceptions that a join drops are in the same order.

**Depots and routes**
- `unreachable_depots` and `best_route` only check the way there.
- A truck changes lanes freely, on any road. It never reverses, and doesn't use a depot on the way to turn round. Its own height isn't checked.
- A depot opens onto the roads of its junction that are level with it. The turn through its gate isn't checked.
- A connection with no radius is the widest. Among a turn's equally wide ones, a route shows the first in `connections_from`.
- Among equally good routes, the best has the lowest road ids, compared from the last road back, with forward before backward.
- A split adds a road to the routes through it, so another route that needs the same mending may become the best.
- If both of a route's depots are unknown, the refusal names the first.

**Warnings**
- A generated connection that a designer has also set by hand no longer counts as generated, so it makes no disconnection doubtful.
- A disconnection is judged by the map as it is, so it can be doubtful though its lanes were never paired.
- Tight lanes are in the order of `lanes_to_nowhere`, and doubtful exceptions in that of `all_exceptions`.
