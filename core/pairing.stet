// Decides which lanes of one approach lead to which lanes of its exits.

import ./turns

pub data Exit {
  angle: Int,
  lanes: u8,
  // Whether traffic that doesn't fill the exit takes its right lanes, and not its left ones.
  keeps_right: Bool,
} where lanes > 0 and -18_000 <= angle < 18_000

// `exit` is a position in the list of exits.
pub data Pairing { from: u8, exit: Size, to: u8 }

// A lane never ends up to the right of one that began on its right.
pub spec fn keeps_order(pairs: [Pairing]) -> Bool {
  every a in pairs {
    every b in pairs {
      if a.from < b.from { a.exit < b.exit or (a.exit == b.exit and a.to <= b.to) }
    }
  }
}

pub spec fn serves(pairs: [Pairing], exit: Int) -> Bool {
  any pair in pairs { pair.exit == exit }
}

// The exits have to be in order from left to right. Each gets a run of neighboring lanes, and two
// runs have at most one lane in common.
pub fn pair_lanes(lanes_in: u8, exits: [Exit]) -> List<Pairing> {
  require exits.size <= 1 << 32  // A junction's ways are in a Set, which can't hold more.

  // Every lane that's used exists.
  claim every pair in result {
    pair.from < lanes_in and pair.exit < exits.size and pair.to < exits[pair.exit].lanes
  }

  // Every lane is used.
  claim exits.is_empty() or every lane in 0..lanes_in {
    any pair in result { pair.from == lane }
  }

  // Every exit is served.
  claim lanes_in == 0 or every at in 0..exits.size { serves(result, at) }

  // Where a road just carries on, each lane does too.
  claim if exits.size == 1 and exits[0].lanes == lanes_in {
    every pair in result { pair.to == pair.from }
  }

  claim keeps_order(result)

  var pairs = List<Pairing>()
  if lanes_in == 0 or exits.is_empty() { return pairs }

  main = main_exit(exits)
  shares = share_lanes(lanes_in, exits, main)
  var next_lane = 0
  for at, exit in exits {
    invariant next_lane == shares[..at].sum()
    invariant pairs.size <= next_lane + at  // So the list can't fill up, and the call returns.

    // No exit or lane has been passed over.
    invariant every done in 0..at { serves(pairs, done) }
    invariant every lane in 0..next_lane {
      any pair in pairs { pair.from == lane }
    }

    // Why nothing crosses: the exits so far have only used lanes up to the next exit's first.
    invariant every pair in pairs {
      pair.exit < at and pair.from <= next_lane and (at <= main or pair.from < next_lane)
    }

    // An exit with no lane of its own borrows the nearest one on the main exit's side.
    first = if shares[at] == 0 and at > main { next_lane - 1 } else { next_lane }
    count = max(shares[at], 1)
    for step in 0..count {
      invariant step == 0 or serves(pairs, at)
      invariant every lane in 0..first + step {
        any pair in pairs { pair.from == lane }
      }

      // This exit's lanes are paired in order, and no earlier exit has one to their right.
      invariant every pair in pairs {
        if pair.exit == at {
          first <= pair.from < first + step and pair.to == exit.lane_for(pair.from - first, count)
        } else {
          pair.exit < at and pair.from <= first
        }
      }

      pairs.push(Pairing { from: u8(first + step), exit: at, to: exit.lane_for(step, count) })
    }

    next_lane += shares[at]
  }

  pairs
}

// The exit that most traffic would take: a straight one if there is one, then the widest, then the
// straightest, and then the leftmost.
fn main_exit(exits: [Exit]) -> Size {
  require not exits.is_empty()

  exits.find_min_by(exit => (not exit.is_straight(), -Int(exit.lanes), exit.angle.abs()))
    else panic("there's an exit")
}

// How many lanes each exit gets to itself. A straight main exit is filled first. The rest are dealt
// out evenly from the left, and any that no exit has room for merge into the main one.
fn share_lanes(lanes_in: u8, exits: [Exit], main: Size) -> List<Int> {
  require lanes_in > 0, main < exits.size
  claim result.size == exits.size and result.sum() == lanes_in and result[main] > 0
  claim every share in result { share >= 0 }

  reserved = if exits[main].is_straight() { Int(min(lanes_in, exits[main].lanes)) } else { 1 }
  var shares = List.filled(exits.size, 0)
  shares[main] = reserved
  for _ in reserved..Int(lanes_in) { shares[neediest_exit(exits, shares) else main] += 1 }

  shares
}

// The first of the exits that have the fewest lanes so far, among those with room for another.
fn neediest_exit(exits: [Exit], shares: [Int]) -> Size? {
  require shares.size == exits.size
  claim if result is some(at) { at < exits.size }

  var neediest: Size? = none
  for at, exit in exits {
    if shares[at] >= exit.lanes { continue }
    if neediest is some(best) and shares[best] <= shares[at] { continue }
    neediest = at
  }

  neediest
}

fn Exit.is_straight(self) -> Bool { turns.kind_of(@angle) is :straight }

// The lane that's entered by one of `count` neighboring lanes. Any that don't fit merge.
fn Exit.lane_for(self, step: Int, count: Int) -> u8 {
  require 0 <= step < count

  last = Int(@lanes) - 1
  u8(if @keeps_right { max(last - (count - 1 - step), 0) } else { min(step, last) })
}
