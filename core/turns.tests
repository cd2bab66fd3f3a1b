import ./road { JunctionId, RoadId }

fn arm(degrees: Int, lanes_in: u8 = 1, lanes_out: u8 = 1) -> Arm {
  way_in = Way { road: RoadId(1), direction: :forward }
  end = RoadEnd { junction: JunctionId(0), bearing: u16(degrees * 100), height_cm: 0 }
  Arm { way_in, end, lanes_in, lanes_out }
}

test "a driver from the south has west on the left" {
  kinds = [180, 181, 270, 329, 330, 0, 30, 31, 90, 179].map(to => kind_of(angle(arm(180), arm(to))))
  expect kinds
    == [:u_turn, :left, :left, :left, :straight, :straight, :straight, :right, :right, :right]
}

test "radii at a crossroads match a drawing" {
  // The curb's 8 m and half a lane, and then the same with one more lane to cross.
  expect radius_cm(arm(180), 0, arm(90), 0, 800) == 975
  expect radius_cm(arm(180), 0, arm(270), 0, 800) == 1_325
  expect radius_cm(arm(180), 0, arm(0), 0, 800) is none
  expect radius_cm(arm(180), 0, arm(180), 0, 800) == 175
}

test "a shift of one lane is an S-bend" {
  // Two arcs that cover 23 m and shift by 3.5 m: (23² + 3.5²) / (4 × 3.5) = 38.66.
  expect radius_cm(arm(180, 2, 0), 1, arm(0, 0, 2), 0, 800) == 3_866
}

test "a right turn along the curb is the same whatever the roads' widths" {
  a = each(1..5)
  b = each(1..5)
  expect radius_cm(arm(180, u8(a), 2), u8(a - 1), arm(90, 1, u8(b)), u8(b - 1), 800) == 975
}

test "a sharper turn between like roads is never wider" {
  lanes = u8(each(1..5))
  side = each(-1, 1)
  lane = if side == 1 { lanes - 1 } else { 0 }
  var widest = Int.max_value()
  for degrees in 1..180 {
    exit = arm((360 + side * degrees) % 360, lanes, lanes)
    radius = radius_cm(arm(180, lanes, lanes), lane, exit, lane, 800) else panic("it's a turn")
    expect radius <= widest
    widest = radius
  }

  expect widest < 200
}

test "any two lanes have a radius" (approach: Arm, from: u8, exit: Arm, to: u8, corner_cm: u16) {
  expect (radius_cm(approach, from, exit, to, corner_cm) else 0) >= 0
}

test "the widest roads have a radius at every angle" {
  corner_cm = u16(each(0, 65_535))
  (from, to) = (u8(each(0, 254)), u8(each(0, 254)))
  var exit = arm(0, u8(each(0, 255)), 255)
  for bearing in 0..full_circle {
    exit.end.bearing = u16(bearing)
    expect (radius_cm(arm(180, 255, 255), from, exit, to, corner_cm) else 0) >= 0
  }
}

// A route's shortfall and a depot's limit rely on this.
test "the widest curves have a radius that a truck's can be compared with" {
  lanes = u8(each(1, 255))
  back = u8(each(0, 255))
  var exit = arm(0, back, lanes)
  exit.end.bearing = u16(each(1, 35_999))
  radius = radius_cm(arm(180, lanes, back), each(0, lanes - 1), exit, each(0, lanes - 1), 65_535)
  expect radius is some(found) and 0 < found < 1_800_000_000
}
