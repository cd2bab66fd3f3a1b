# Notes
## Open questions
SPEC.md leaves these open. Each has the answer that the library gives today.
- **Are "heights" elevations or clearances?** Elevations. They tell a bridge from a crossroads. A truck's own height isn't checked.
- **Is left-hand traffic needed?** No. Traffic keeps right on the whole map.
- **Where does a truck start?** At a depot that the caller names. Only the way there is checked, so ask from the other depot for the way back.
- **May a truck change lanes?** Yes, on any road, since the editor sends no lengths. It never reverses, and doesn't use a depot on the way to turn round.
- **What if a hand-set connection's lanes both exist, but no longer meet?** It's suspended: kept, listed, and back in force once they meet again.
- **Are the estimates right for the game's trucks?** The lane width, the default corner and the turning radius for a length are guesses from European norms. Nobody has compared them with the game.

## Rules that must always hold
1. Generated connections from one approach never cross each other.
2. No connection enters a lane against its direction, or uses a lane that isn't there.
3. A connection set by hand survives edits while both its lanes exist.
4. Splitting a road in two never changes which depots are reachable.
5. A depot is reported as unreachable exactly when no route that the truck can drive leads to it.
6. An edit that's refused changes nothing.
7. The same map gives the same answers, in whatever order it was built.
