// Reading, setting and resetting a junction's corner.

part of lanes

// The radius of a junction's curbs. A setting outlasts the junction's roads, so any id may have
// one.
export fn Network.corner(self, id: JunctionId) -> u16 { @map.corner_cm(id) }

// Sets the radius of a junction's curbs. A larger one makes most turns wider, but not a U-turn, and
// it can make a very tight turn's estimate a little smaller.
export fn Network.set_corner(edit self, id: JunctionId, radius_cm: u16) {
  claim every other: JunctionId {
    @corner(other) == if other == id { radius_cm } else { (old self).corner(other) }
  }

  @map.set_corner(id, radius_cm)
}

// Puts a junction's corner back to the default, as before its id is used for another junction.
export fn Network.reset_corner(edit self, id: JunctionId) {
  claim every other: JunctionId {
    @corner(other) == if other == id { 800 } else { (old self).corner(other) }
  }

  @map.reset_corner(id)
}
