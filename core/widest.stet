// Finds the widest path to each node of a graph. A path is as wide as its narrowest step.
//
// This gives the depots' limits for all trucks at once, where `reach.ways_reached` answers for one.
// A search like the one in search.stet could too, but it took over twice as long. Here the nodes
// are positions in a list and not keys of a Map, and most steps skip the heap.

part proofs/widest

pub data Step { to: Size, clearance_cm: u32 }

// Each node has a list of the steps that leave it, and they all lead to nodes.
pub spec fn is_graph(steps: [List<Step>]) -> Bool {
  every from in 0..steps.size {
    every step in steps[from] { step.to < steps.size }
  }
}

pub spec fn has_step(steps: [List<Step>], from: Int, to: Int, width_cm: u32) -> Bool {
  0 <= from < steps.size
    and any step in steps[from] { step.to == to and step.clearance_cm >= width_cm }
}

// The paths from some starts whose every step is at least so wide.
pub spec data Paths { steps: List<List<Step>>, starts: List<Size>, width_cm: u32 }

// A number of steps, with no upper limit.
pub spec data Length { count: Int }

pub spec fn Paths.reach_within(self, node: Size, count: Int) -> Bool {
  decreases count

  @starts.has(node)
    or (count > 0 and any last: Size {
      has_step(@steps, last, node, @width_cm) and @reach_within(last, count - 1)
    })
}

pub spec fn Paths.reach(self, node: Size) -> Bool {
  any length: Length { @reach_within(node, length.count) }
}

pub spec fn admits(clearance_cm: u32?, width_cm: u32) -> Bool {
  clearance_cm is some(clearance) and clearance >= width_cm
}

pub spec fn are_widest(steps: [List<Step>], starts: [Size], found: [u32?]) -> Bool {
  found.size == steps.size and every node in 0..found.size {
    every width_cm: u32 {
      admits(found[node], width_cm) == Paths { steps, starts, width_cm }.reach(node)
    }
  }
}

// The clearance of the widest path from any of the starts to each node, if there's a path.
pub fn clearances(steps: [List<Step>], starts: [Size]) -> List<u32?> {
  proved require is_graph(steps), every start in starts { start < steps.size }
  claim are_widest(steps, starts, result)

  var found = List<u32?>.filled(steps.size, none), queue = Queue.new()
  for at, to in starts {
    invariant every step: Step {
      queue.has(step) == (starts[..at].has(step.to) and step.clearance_cm == u32.max_value())
    }

    queue.push(Step { to, clearance_cm: u32.max_value() })
  }

  while queue.pop() is some(widest) {
    invariant every step: Step {
      if queue.has(step) { step.to < steps.size and is_reached(steps, starts, step) }
    }

    invariant every to in 0..found.size {
      if found[to] is some(clearance_cm) {
        clearance_cm >= queue.level_cm and is_reached(steps, starts, Step { to, clearance_cm })
      }
    }

    invariant every start in starts { is_covered(found, queue, start, u32.max_value()) }
    invariant every from in 0..found.size { is_explored(steps, found, queue, from) }

    if found[widest.to] is not none { continue }
    found[widest.to] = widest.clearance_cm
    proof steps_are_reached(steps, starts, widest)
    queue.push_onward(steps[widest.to], found)
  }

  proof nothing_is_wider(steps, starts, found)
  found
}

// The last steps of paths, each with the clearance of its whole path. None is wider than the last
// that was taken out. Most are just as wide as that one, and those needn't go through the heap.
type Queue { level_cm: u32, level: List<Step>, narrower: Heap<Step> }
  claim every step in @level { step.clearance_cm == @level_cm }
  claim every step in @narrower.items() { step.clearance_cm <= @level_cm }
  claim is_heap(@narrower.items(), is_wider)

fn is_wider(a: Step, b: Step) -> Bool { a.clearance_cm > b.clearance_cm }

spec fn Queue.has(self, step: Step) -> Bool { @level.has(step) or @narrower.items().has(step) }

fn Queue.new() -> Queue {
  Queue { level_cm: u32.max_value(), level: [], narrower: Heap() }
}

fn Queue.push(edit self, step: Step) {
  proved require step.clearance_cm <= @level_cm
  claim @level_cm == old @level_cm
  claim every other: Step { @has(other) == (other == step or (old self).has(other)) }

  if step.clearance_cm == @level_cm { @level.push(step) } else { @narrower.push(step, is_wider) }
}

// Extends the path that was last taken out, to the nodes that haven't been found.
fn Queue.push_onward(edit self, steps: [Step], found: [u32?]) {
  proved require every step in steps { step.to < found.size }
  claim @level_cm == old @level_cm
  claim every other: Step {
    @has(other)
      == ((old self).has(other)
        or any step in steps { found[step.to] is none and other == step.after(@level_cm) })
  }

  for step in steps {
    if found[step.to] is none { @push(step.after(@level_cm)) }
  }
}

fn Step.after(self, path_cm: u32) -> Step {
  Step { to: @to, clearance_cm: min(@clearance_cm, path_cm) }
}

// Takes out one of the widest.
fn Queue.pop(edit self) -> Step? {
  claim @level_cm <= old @level_cm
  claim if result is some(step) { (old self).has(step) and step.clearance_cm == @level_cm }
  claim every other: Step {
    (old self).has(other) == (result is some(step) and (other == step or @has(other)))
  }

  claim every other: Step { not @has(other) or (old self).has(other) }

  if @level.pop() is some(step) { return step }
  step = try @narrower.pop(is_wider)
  @level_cm = step.clearance_cm
  step
}
