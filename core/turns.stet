// The shape of a turn: which way it goes, and how tight it is.

import ./road { Direction, Road, RoadEnd, Way, full_circle, half_circle }

// A road as one of its junctions sees it.
pub data Arm { way_in: Way, end: RoadEnd, lanes_in: u8, lanes_out: u8 }

// The arm at the end where traffic in this direction arrives.
pub fn Arm.of(source: Road, direction: Direction) -> Arm {
  way_in = Way { road: source.id, direction }
  Arm {
    way_in,
    end: source.arrival(direction),
    lanes_in: source.lane_count(direction),
    lanes_out: source.lane_count(way_in.opposite().direction),
  }
}

// How far a driver turns, in hundredths of a degree. Left is negative, and -18,000 is straight
// back.
pub fn angle(approach: Arm, exit: Arm) -> Int {
  claim -half_circle <= result < half_circle

  (Int(exit.end.bearing) - approach.end.bearing).floor_mod(full_circle) - half_circle
}

pub type TurnKind = u_turn | left | straight | right

const max_straight_angle = 3_000

pub fn kind_of(turn_angle: Int) -> TurnKind {
  if turn_angle == -half_circle { return :u_turn }
  if -max_straight_angle <= turn_angle <= max_straight_angle { return :straight }
  if turn_angle < 0 { :left } else { :right }
}

const lane_width_cm = 350.0

fn Arm.half_width(self) -> F64 { F64(Int(@lanes_in) + @lanes_out) * lane_width_cm / 2.0 }

// How far the middle of a lane is to the driver's right of the middle of its road.
fn Arm.offset(self, lane: u8, lane_count: u8) -> F64 {
  @half_width() - (F64(lane_count) - F64(lane) - 0.5) * lane_width_cm
}

// Estimates the radius of the tightest part of the path from one lane to another. It's none if the
// path is straight, and 0 if the turn is so sharp that the two lanes overlap.
//
// Each road stops short of the junction's center by the corner's radius and half the other's width.
// No third road is involved, so a bridge doesn't change the turns under it.
pub fn radius_cm(approach: Arm, from: u8, exit: Arm, to: u8, corner_cm: u16) -> Int? {
  setback_in = F64(corner_cm) + exit.half_width()
  setback_out = F64(corner_cm) + approach.half_width()
  offset_in = approach.offset(from, approach.lanes_in)
  offset_out = exit.offset(to, exit.lanes_out)
  turn_angle = angle(approach, exit)
  if turn_angle == 0 and offset_in == offset_out { return none }

  // The gap between the two lanes' ends, measured along the heading halfway through the turn.
  half = (F64(turn_angle) / 200.0).to_radians()
  ahead = (setback_in + setback_out) * half.cos() - (offset_in + offset_out) * half.sin()
  aside = (setback_out - setback_in) * half.sin() + (offset_out - offset_in) * half.cos()
  if ahead <= 0.0 { return 0 }

  gap = Gap { ahead, aside: aside.abs(), half_turn: half.abs() }
  best = if turn_angle == 0 { gap.two_arcs() } else { max(gap.one_arc(), gap.two_arcs()) }
  best.round().to_int() else panic("a turn of 0.01 degrees or more has a finite radius")
}

// The estimate returns this radius. It's opaque so that other proofs needn't look at its floats.
pub spec fn is_radius(
  approach: Arm,
  from: u8,
  exit: Arm,
  to: u8,
  corner_cm: u16,
  radius: Int?,
) -> Bool {
  opaque
  radius_cm(approach, from, exit, to, corner_cm) returns _
    and radius_cm(approach, from, exit, to, corner_cm) == radius
}

data Gap { ahead: F64, aside: F64, half_turn: F64 }

// The radius of one arc, with a straight before or after it. It's negative if none fits.
fn Gap.one_arc(self) -> F64 {
  (@ahead - @aside / @half_turn.tan()) / (2.0 * @half_turn.sin())
}

// The smaller radius of two arcs with equal chords, which can also shift a driver sideways.
fn Gap.two_arcs(self) -> F64 {
  chord = @ahead.hypot(@aside) / (2.0 * (@half_turn / 2.0).cos())
  chord / (2.0 * (@half_turn / 2.0 + @aside.atan2(@ahead)).sin())
}

pub proof fn radius_ignores_ids(
  approach: Arm,
  from: u8,
  exit: Arm,
  to: u8,
  corner_cm: u16,
  way_in: Way,
  way_back: Way,
) {
  claim every radius: Int? {
    is_radius(approach, from, exit, to, corner_cm, radius) == is_radius(
      Arm { ..approach, way_in },
      from,
      Arm { ..exit, way_in: way_back },
      to,
      corner_cm,
      radius,
    )
  }
}

pub proof fn lane_in_line_is_straight(approach: Arm, exit: Arm, lane: u8, corner_cm: u16) {
  require angle(approach, exit) == 0
  require approach.lanes_in == exit.lanes_out, approach.lanes_out == exit.lanes_in
  claim is_radius(approach, lane, exit, lane, corner_cm, none)

  // The offset isn't NaN, so it equals itself.
  prove approach.offset(lane, approach.lanes_in).abs() <= 1e7
}
