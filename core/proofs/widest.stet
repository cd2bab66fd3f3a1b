// Why the search finds the widest paths: it only queues real ones, and covers every step that
// leaves a node that it has found.

part of widest

// Some path leads to the step's node, for any width up to the step's clearance.
spec fn is_reached(steps: [List<Step>], starts: [Size], step: Step) -> Bool {
  every width_cm: u32 {
    if width_cm <= step.clearance_cm { Paths { steps, starts, width_cm }.reach(step.to) }
  }
}

// A path that's at least so wide has been found to the node, or is in the queue.
spec fn is_covered(found: [u32?], queue: Queue, node: Size, width_cm: u32) -> Bool {
  (node < found.size and admits(found[node], width_cm)) or any step: Step {
    queue.has(step) and step.to == node and step.clearance_cm >= width_cm
  }
}

spec fn is_explored(steps: [List<Step>], found: [u32?], queue: Queue, from: Size) -> Bool {
  if from < steps.size and from < found.size and found[from] is some(clearance_cm) {
    every step in steps[from] {
      is_covered(found, queue, step.to, min(step.clearance_cm, clearance_cm))
    }
  }
}

proof fn reached_in(paths: Paths, node: Size, length: Length) {
  require paths.reach_within(node, length.count)
  claim paths.reach(node)
}

pub proof fn reached_next(paths: Paths, from: Size, to: Size) {
  require paths.reach(from), has_step(paths.steps, from, to, paths.width_cm)
  claim paths.reach(to)

  prove every length: Length {
    if paths.reach_within(from, length.count) { paths.reach(to) }
  } by {
    prove paths.reach_within(from, max(length.count, 0))
    reached_in(paths, to, Length { count: max(length.count, 0) + 1 })
  }
}

proof fn steps_are_reached(steps: [List<Step>], starts: [Size], last: Step) {
  require last.to < steps.size, is_reached(steps, starts, last)
  claim every step in steps[last.to] { is_reached(steps, starts, step.after(last.clearance_cm)) }

  prove every step in steps[last.to] {
    every width_cm: u32 {
      if width_cm <= min(step.clearance_cm, last.clearance_cm) {
        Paths { steps, starts, width_cm }.reach(step.to)
      }
    }
  } by {
    reached_next(Paths { steps, starts, width_cm }, last.to, step.to)
  }
}

// No start is left out, and no step leads to a node whose clearance it would improve.
spec fn is_settled(steps: [List<Step>], starts: [Size], found: [u32?]) -> Bool {
  found.size == steps.size
    and (every start in starts { start < found.size and admits(found[start], u32.max_value()) })
    and every from in 0..found.size {
      if found[from] is some(clearance_cm) {
        every step in steps[from] {
          step.to < found.size and admits(found[step.to], min(step.clearance_cm, clearance_cm))
        }
      }
    }
}

proof fn nothing_is_wider(steps: [List<Step>], starts: [Size], found: [u32?]) {
  require is_settled(steps, starts, found)
  claim every node in 0..found.size {
    every width_cm: u32 {
      if Paths { steps, starts, width_cm }.reach(node) { admits(found[node], width_cm) }
    }
  } by {
    prove every length: Length {
      if Paths { steps, starts, width_cm }.reach_within(node, length.count) {
        admits(found[node], width_cm)
      }
    } by {
      nothing_is_wider_within(Paths { steps, starts, width_cm }, found, length.count)
    }
  }
}

proof fn nothing_is_wider_within(paths: Paths, found: [u32?], count: Int) {
  require is_settled(paths.steps, paths.starts, found)
  claim every node: Size {
    if paths.reach_within(node, count) { node < found.size and admits(found[node], paths.width_cm) }
  }

  if count > 0 { nothing_is_wider_within(paths, found, count - 1) }
}
