// Chooses random edits on small, crowded maps, and plays them through model.tests. The tests in
// random/ start from these sessions.

import random
import ../core/exceptions { Exception }
import ../core/reach { Depot }
import ../core/road { DepotId, JunctionId, Road, RoadEnd, RoadId }
import ../core/split { Split }
import ./maps { all_connections, banned, connected, disconnected, end_at, forward_lane }
import ./model { Session, rotate }
import ./plain { all_lanes, has_lane, lanes_after }

pub fn played(seed: u64) -> Session {
  var session = Session { rng: random.new(seed) }
  for _ in 0..session.rng.below(110) { session.edit_once() }
  session
}

// Few sessions reopen a turn by themselves, so this one closes many and then widens some roads.
pub fn spoiled(seed: u64) -> Session {
  var session = played(seed)
  for found in all_connections(session.network) {
    if not found.is_by_hand and session.rng.below(2) == 0 {
      session.network.add_exception(disconnected(found.from, found.to))
      session.exceptions.push(disconnected(found.from, found.to))
    }
  }

  for drawn in copy session.roads {
    added = u8(session.rng.below(2))
    session.put_roads([Road { ..drawn, forward_lanes: drawn.forward_lanes + added }])
  }

  session
}

// Most sessions' routes are short. This one begins with a grid, where they're longer and often tie.
pub fn town(seed: u64) -> Session {
  var session = Session { rng: random.new(seed) }
  var ids = List.filled_by(24, id => RoadId(u64(id)))
  session.rng.shuffle(edit ids)
  for at, id in ids {
    (row, column) = (u64(at % 12 / 3), u64(at % 3))
    var ends = if at < 12 {
      [end_at(4 * row + column, 90), end_at(4 * row + column + 1, 270)]
    } else {
      [end_at(4 * column + row, 0), end_at(4 * column + row + 4, 180)]
    }

    session.rng.shuffle(edit ends)
    forward_lanes = u8(session.pick([1, 1, 2]))
    backward_lanes = u8(session.pick([0, 1, 1, 1]))
    session.put_roads([Road { id, start: ends[0], end: ends[1], forward_lanes, backward_lanes }])
  }

  for _ in 0..session.rng.below(40) { add_any_exception(edit session) }
  for _ in 0..session.rng.below(20) { session.set_any_corner() }
  for _ in 0..5 { session.put_any_depot() }
  session
}

fn Session.edit_once(edit self) {
  id = RoadId(u64(@rng.below(12)))
  match @rng.below(38) {
    0..=7 => @put_roads([@any_road(id)])
    8..=9 => @put_several_roads()
    10 => @rotate_junction()
    11..=12 => @remove_road(id)
    13..=14 => @set_any_corner()
    15..=23 => add_any_exception(edit self)
    24 => @remove_any_exception()
    25..=28 => @put_any_depot()
    29 => @remove_depot(DepotId(u64(@rng.below(12))))
    30..=31 => @split(any_cut(edit self, id))
    32 => @reset_corner(@any_junction())
    33..=34 => @reverse(id)
    else => @join_any(id)
  }

  @expect_just_what_is_drawn()
}

// Most ends are on a coarse grid, so that they tie and meet limits exactly. A few are just off it.
fn Session.any_end(edit self) -> RoadEnd {
  bearing = @rng.below(24) * 1_500 + @pick([0, 0, 0, 0, 0, 1])
  RoadEnd {
    junction: JunctionId(u64(@rng.below(6))),
    bearing: if @rng.below(50) == 0 { 36_000 } else { u16(bearing) },
    height_cm: i32(@pick([0, 0, 0, 0, 0, 200, 201, -200, 600])),
  }
}

// Now and then it's a junction that only a split gives a road to.
fn Session.any_junction(edit self) -> JunctionId {
  count = @pick([6, 6, 6, 24])
  JunctionId(u64(@rng.below(count)))
}

fn Session.any_road(edit self, id: RoadId) -> Road {
  start = @any_end()
  end = @any_end()
  new = Road { id, start, end, forward_lanes: u8(@rng.below(5)), backward_lanes: u8(@rng.below(3)) }
  if @roads.first_where(drawn => drawn.id == id) is some(drawn) and @rng.below(3) > 0 {
    return Road { ..new, start: drawn.start, end: drawn.end }
  }

  new
}

fn Session.put_several_roads(edit self) {
  var batch = List<Road>()
  for _ in 0..@rng.below(5) { batch.push(@any_road(RoadId(u64(@rng.below(12))))) }

  @put_roads(batch)
}

// A road may move into the place that another one leaves in the same edit.
fn Session.rotate_junction(edit self) {
  junction = @any_junction()
  angle = @rng.below(24) * 1_500
  var batch = @roads.filter(drawn => [drawn.start.junction, drawn.end.junction].has(junction))
  for edit drawn in batch {
    if drawn.start.junction == junction { rotate(edit drawn.start, angle) }
    if drawn.end.junction == junction { rotate(edit drawn.end, angle) }
  }

  @put_roads(batch)
}

fn Session.set_any_corner(edit self) {
  junction = @any_junction()
  @set_corner(junction, u16(@pick([0, 300, 1_200, 5_000, 65_535])))
}

// Its lanes mostly meet, and are often connected already. Now and then one of them isn't there.
fn Session.any_exception(edit self) -> Exception {
  lanes = all_lanes(@roads) + [forward_lane(u64(@rng.below(12)), 3)]
  from = @pick(lanes)
  onward = if has_lane(@roads, from) { lanes_after(@roads, from) } else { [] }
  joined = @network.connections_from(from.way).filter(found => found.from == from)
  choices = @pick([lanes, onward, onward, onward, joined.map(found => found.to)])
  to = @pick(if choices.is_empty() { lanes } else { choices })
  @pick([connected(from, to), disconnected(from, to), banned(from.way, to.way)])
}

pub fn add_any_exception(edit session: Session) {
  item = session.any_exception()
  session.add_exception(item, is_restored: session.rng.below(4) == 0)
}

fn Session.remove_any_exception(edit self) {
  other = @any_exception()
  @remove_exception(@pick(@exceptions + [other]))
}

fn Session.put_any_depot(edit self) {
  id = DepotId(u64(@rng.below(12)))
  junction = @any_junction()
  @put_depot(Depot { id, junction, height_cm: @any_end().height_cm })
}

pub fn any_cut(edit session: Session, id: RoadId) -> Split {
  new_road = u64(session.rng.below(24))
  junction = u64(session.rng.below(24))
  RoadEnd { bearing, height_cm, .. } = session.any_end()
  maps.cut(u64(id), new_road, junction, bearing, height_cm)
}

// A split whose ids no random edit uses.
pub fn fresh_cut(drawn: Road) -> Split {
  unused = 100 + u64(drawn.id)
  maps.cut(u64(drawn.id), unused, unused, drawn.end.bearing, drawn.end.height_cm)
}

// The two roads mostly meet.
fn Session.join_any(edit self, id: RoadId) {
  onward = @roads.filter(next => {
    @roads.any(drawn => drawn.id == id and drawn.end.junction == next.start.junction)
  })

  other = RoadId(u64(@rng.below(24)))
  second = @pick(onward.map(next => next.id) + [other])
  @join(id, second)
}

// Few sessions have two roads that can be joined. This splits a road, and then bends and raises the
// cut, at times by just too much for a join.
pub fn split_and_bend(edit session: Session, drawn: Road) {
  session.split(fresh_cut(drawn))
  var second = session.roads[session.roads.size - 1]
  rotate(edit second.start, session.pick([0, 1, 1_500, 3_000, 3_001, 32_999, 33_000]))
  second.start.height_cm += i32(session.pick([0, 0, 0, 200, -200, 201, -201]))
  session.put_roads([second])
}
