// Visits ways in order of what it costs to get to them, as in Dijkstra's algorithm. The caller says
// where each way leads, and a step must never lower the cost.

import ./road { Way }

// One means of getting onto a way. A way that the search starts on has no previous one.
pub data Visit<Cost> { cost: Cost, way: Way, previous: Way? }

pub type Search<Cost: Ordered + Plain> {
  // The cheapest visit to each way, in the order in which they were made.
  pub readonly visits: Map<Way, Visit<Cost>>,
  queue: Heap<Visit<Cost>>,
}
  claim is_heap(@queue.items(), comes_first)
  claim every way: Way {
    if @visits.get(way) is some(made) {
      made.way == way and every waiting in @queue.items() { made.cost <= waiting.cost }
    }
  }

// The visit has been made, or is on offer.
pub spec fn Search.holds(self, visit: Visit<Cost>) -> Bool {
  @visits.get(visit.way) == visit or @queue.items().has(visit)
}

// The way has had a visit that cost no more than this, or will have one.
pub spec fn Search.covers(self, way: Way, cost: Cost) -> Bool {
  if @visits.get(way) is some(made) { return made.cost <= cost }
  any waiting in @queue.items() { waiting.way == way and waiting.cost <= cost }
}

// No visit so far has cost more than this.
pub spec fn Search.is_within(self, cost: Cost) -> Bool {
  every way: Way {
    if @visits.get(way) is some(made) { made.cost <= cost }
  }
}

// Ties go to the lowest way, and then to the lowest one before it.
fn comes_first<Cost: Ordered + Plain>(a: Visit<Cost>, b: Visit<Cost>) -> Bool {
  if a.cost != b.cost { return a.cost < b.cost }
  if a.way != b.way { return a.way.sort_key() < b.way.sort_key() }
  (a.previous else a.way).sort_key() < (b.previous else b.way).sort_key()
}

pub fn Search.new() -> Search<Cost> {
  claim result.visits.is_empty() and every visit: Visit<Cost> { not result.holds(visit) }

  Search { visits: Map(), queue: Heap() }
}

pub fn Search.offer(edit self, visit: Visit<Cost>) {
  proved require @is_within(visit.cost)
  claim identical(@visits, old @visits) and @covers(visit.way, visit.cost)
  claim every other: Visit<Cost> {
    if @holds(other) { other == visit or (old self).holds(other) }
  }

  claim every way: Way {
    every cost: Cost {
      if (old self).covers(way, cost) { @covers(way, cost) }
    }
  }

  if not @visits.has(visit.way) { @queue.push(visit, comes_first) }
}

// Makes the cheapest visit that's on offer to a way that hasn't had one.
pub fn Search.next(edit self) -> Visit<Cost>? {
  claim if result is some(visit) { not (old @visits).has(visit.way) and @is_within(visit.cost) }
  claim every way: Way {
    @visits.get(way)
      == if result is some(visit) and visit.way == way { result } else { (old @visits).get(way) }
  }

  claim every other: Visit<Cost> {
    if @holds(other) { (old self).holds(other) }
  }

  // Nothing on offer is lost, and none of it is cheaper.
  claim every way: Way {
    every cost: Cost {
      if (old self).covers(way, cost) {
        @covers(way, cost) and (@visits.has(way) or (result is some(visit) and visit.cost <= cost))
      }
    }
  }

  while @queue.pop(comes_first) is some(visit) {
    invariant identical(@visits, old @visits) and is_heap(@queue.items(), comes_first)
    invariant every waiting in @queue.items() { (old @queue).items().has(waiting) }
    invariant every waiting in (old @queue).items() {
      @visits.has(waiting.way) or @queue.items().has(waiting)
    }

    if not @visits.has(visit.way) {
      @visits[visit.way] = visit
      return visit
    }
  }

  none
}
