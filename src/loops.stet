// Finds the loops that have no way out, in time that's linear in the size of the chart.
part proofs/loops

import ./chart { Chart }
import ./routes { has_way, leads_to }

// Whether a reader's walk can be over at this step, because it's an ending or has a dead end.
pub spec fn is_exit(chart: Chart, at: Size) -> Bool {
  step = chart.steps.get(at) else return true
  step.next.is_empty() or step.next.has(none)
}

// Wherever a reader goes from this step, they can't stop, and they can come round to it again.
pub spec fn is_in_endless_loop(chart: Chart, at: Size) -> Bool {
  every later: Size {
    if leads_to(chart, at, later) { not is_exit(chart, later) and leads_to(chart, later, at) }
  }
}

// Whether these are all the steps of one endless loop, and no others.
pub spec fn is_endless_loop(chart: Chart, steps: [Size]) -> Bool {
  first = steps.first() else return false
  is_in_endless_loop(chart, first)
    and every at: Size { steps.has(at) == leads_to(chart, first, at) }
}

// Each loop's steps are in order, and the loops are in order of their first steps.
pub fn find(chart: Chart) -> List<List<Size>> {
  claim every steps in result { is_endless_loop(chart, steps) }
  claim every at: Size {
    if is_in_endless_loop(chart, at) { is_in_any(result, at) }
  }

  // A step is settled once it's known to be in a loop that has been found, or else in none. That
  // goes for all that leads to an exit, and for all that leads to a step that has been tried.
  ways_in = routes.ways_in(chart)
  var settled = List.filled(chart.steps.size, false), loops = List<List<Size>>()
  for at, step in chart.steps {
    invariant every earlier in 0..at {
      if is_exit(chart, earlier) { settled[earlier] }
    }

    if step.is_ending() or step.next.has(none) {
      routes.mark_all_before(chart, ways_in, at, edit settled)
    }
  }

  for at in 0..chart.steps.size {
    invariant are_accounted_for(chart, settled, loops)
    invariant every step, is_settled in settled {
      if step < at or is_exit(chart, step) { is_settled }
    }

    if settled[at] { continue }
    if try_step(chart, ways_in, at, edit settled) is some(steps) { loops.push(steps) }
  }

  loops
}

pub spec fn is_in_any(loops: [List<Size>], at: Size) -> Bool {
  any steps in loops { steps.has(at) }
}

spec fn are_accounted_for(chart: Chart, settled: [Bool], loops: [List<Size>]) -> Bool {
  every at, is_settled in settled {
    if is_settled and is_in_endless_loop(chart, at) { is_in_any(loops, at) }
  }
}

// Settles all that leads to `at`, and returns the endless loop that it's in, if any. It leads to no
// step that was settled before, so it's in one just if all that it leads to is settled now.
fn try_step(
  chart: Chart,
  ways_in: [List<Size>],
  at: Size,
  edit settled: List<Bool>,
) -> List<Size>? {
  proved require routes.are_ways_in(chart, ways_in), routes.is_closed_backward(chart, settled)
  proved require at < settled.size and not settled[at]
  proved require every step, is_settled in settled {
    if is_exit(chart, step) { is_settled }
  }

  claim routes.is_closed_backward(chart, settled) and settled[at]
  claim every step, was_settled in old settled {
    if was_settled { settled[step] }
  }

  claim if result is some(steps) { is_endless_loop(chart, steps) }
  claim every step, was_settled in old settled {
    if settled[step] and not was_settled and is_in_endless_loop(chart, step) {
      result is some(steps) and steps.has(step)
    }
  }

  spec before = settled
  routes.mark_all_before(chart, ways_in, at, edit settled)
  prove every later in 0..settled.size {
    if leads_to(chart, at, later) { not before[later] }
  } by {
    routes.marks_spread_back(chart, before, at, later)
  }

  // If any step that has just been settled is in an endless loop, `at` is in the same one.
  prove every step in 0..settled.size {
    if leads_to(chart, step, at) and is_in_endless_loop(chart, step) {
      is_in_endless_loop(chart, at)
    }
  } by {
    loop_is_shared(chart, step, at)  // since that step leads to it
  }

  ahead = try routes.all_after(chart, at, settled)
  steps = ahead.keys().sorted()
  proof steps_of_loop(chart, at, steps)
  steps
}
