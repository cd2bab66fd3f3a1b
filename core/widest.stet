// Finds the widest path to each node of a graph. A path is as wide as its narrowest step.

pub data Step { to: Size, clearance_cm: u32 }

// The clearance of the widest path from any of the starts to each node, if there's one.
pub fn clearances(steps: [List<Step>], starts: [Size]) -> List<u32?> {
  var found = List<u32?>.filled(steps.size, none), waiting = Heap<Step>()
  for to in starts {
    waiting.push(Step { to, clearance_cm: u32.max_value() }, is_wider)
  }

  while waiting.pop(is_wider) is some(widest) {
    var ready: List<Size> = [widest.to]
    while ready.pop() is some(node) {
      if found[node] is not none { continue }
      found[node] = widest.clearance_cm
      for step in steps[node] {
        if found[step.to] is not none { continue }
        if is_wider(widest, step) { waiting.push(step, is_wider) } else { ready.push(step.to) }
      }
    }
  }

  found
}

fn is_wider(a: Step, b: Step) -> Bool { a.clearance_cm > b.clearance_cm }
