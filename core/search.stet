// The search behind `best_route`. It visits ways in order of what it costs to get to them, as in
// Dijkstra's algorithm. The caller says where each way leads, and a step must never lower the cost.
//
// This is the only one of the library's three searches that ranks routes and can retrace them. The
// other two are for speed, as they explain: `reach.ways_reached` and `widest.clearances`.

import ./road { Way }

// What a route is judged by, with what matters most first.
pub data Cost { closed: Int = 0, tight: Int = 0, shortfall_cm: Int = 0, turns: Int = 0 }

pub Cost is Ordered

// One means of getting onto a way. A way that the search starts on has no previous one.
pub data Visit { cost: Cost, way: Way, previous: Way? }

pub type Search {
  // The cheapest visit to each way, in the order in which they were made.
  pub readonly visits: Map<Way, Visit>,
  queue: Heap<Visit>,
}
  claim is_heap(@queue.items(), comes_first)
  claim every way: Way {
    if @visits.get(way) is some(made) {
      made.way == way and every waiting in @queue.items() { made.cost <= waiting.cost }
    }
  }

// The visit has been made, or is on offer.
pub spec fn Search.holds(self, visit: Visit) -> Bool {
  @visits.get(visit.way) == visit or @queue.items().has(visit)
}

// The way has had a visit that cost no more than this, or will have one.
pub spec fn Search.covers(self, way: Way, cost: Cost) -> Bool {
  if @visits.get(way) is some(made) { return made.cost <= cost }
  any waiting in @queue.items() { waiting.way == way and waiting.cost <= cost }
}

// No visit so far has cost more than this.
pub spec fn Search.is_within(self, cost: Cost) -> Bool {
  every way: Way {
    if @visits.get(way) is some(made) { made.cost <= cost }
  }
}

// Ties go to the lowest way, and then to the lowest one before it.
fn comes_first(a: Visit, b: Visit) -> Bool {
  if a.cost != b.cost { return a.cost < b.cost }
  if a.way != b.way { return a.way.sort_key() < b.way.sort_key() }
  (a.previous else a.way).sort_key() < (b.previous else b.way).sort_key()
}

pub fn Search.new() -> Search {
  claim result.visits.is_empty() and every visit: Visit { not result.holds(visit) }

  Search { visits: Map(), queue: Heap() }
}

pub fn Search.offer(edit self, visit: Visit) {
  proved require @is_within(visit.cost)
  claim identical(@visits, old @visits) and @covers(visit.way, visit.cost)
  claim every other: Visit {
    if @holds(other) { other == visit or (old self).holds(other) }
  }

  claim every way: Way {
    every cost: Cost {
      if (old self).covers(way, cost) { @covers(way, cost) }
    }
  }

  if not @visits.has(visit.way) { @queue.push(visit, comes_first) }
}

// Makes the cheapest visit that's on offer to a way that hasn't had one.
pub fn Search.next(edit self) -> Visit? {
  claim if result is some(visit) { not (old @visits).has(visit.way) and @is_within(visit.cost) }
  claim every way: Way {
    @visits.get(way)
      == if result is some(visit) and visit.way == way { result } else { (old @visits).get(way) }
  }

  claim every other: Visit {
    if @holds(other) { (old self).holds(other) }
  }

  // Nothing on offer is lost, and none of it is cheaper.
  claim every way: Way {
    every cost: Cost {
      if (old self).covers(way, cost) {
        @covers(way, cost) and (@visits.has(way) or (result is some(visit) and visit.cost <= cost))
      }
    }
  }

  while @queue.pop(comes_first) is some(visit) {
    invariant identical(@visits, old @visits) and is_heap(@queue.items(), comes_first)
    invariant every waiting in @queue.items() { (old @queue).items().has(waiting) }
    invariant every waiting in (old @queue).items() {
      @visits.has(waiting.way) or @queue.items().has(waiting)
    }

    if not @visits.has(visit.way) {
      @visits[visit.way] = visit
      return visit
    }
  }

  none
}
