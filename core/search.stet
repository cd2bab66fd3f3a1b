// Visits ways in order of what it costs to get to them, as in Dijkstra's algorithm. The caller says
// where each way leads, and a step must never lower the cost.

import ./road { Way }

// One means of getting onto a way. A way that the search starts on has no previous one.
pub data Visit<Cost> { cost: Cost, way: Way, previous: Way? }

pub type Search<Cost: Ordered + Plain> {
  // The cheapest visit to each way, in the order in which they were made.
  pub readonly visits: Map<Way, Visit<Cost>>,
  queue: Heap<Visit<Cost>>,
}

// Ties go to the lowest way, and then to the lowest one before it.
fn comes_first<Cost: Ordered + Plain>(a: Visit<Cost>, b: Visit<Cost>) -> Bool {
  if a.cost != b.cost { return a.cost < b.cost }
  if a.way != b.way { return a.way.sort_key() < b.way.sort_key() }
  (a.previous else a.way).sort_key() < (b.previous else b.way).sort_key()
}

pub fn Search.new() -> Search<Cost> { Search { visits: Map(), queue: Heap() } }

pub fn Search.offer(edit self, visit: Visit<Cost>) {
  if not @visits.has(visit.way) { @queue.push(visit, comes_first) }
}

// Makes the cheapest visit that's on offer to a way that hasn't had one.
pub fn Search.next(edit self) -> Visit<Cost>? {
  while @queue.pop(comes_first) is some(visit) {
    if not @visits.has(visit.way) {
      @visits[visit.way] = visit
      return visit
    }
  }

  none
}
