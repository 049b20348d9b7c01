// Which steps lead to which.
part proofs/routes

import graph
import ./chart { Chart }

// The step that a reader is at after taking each of these ways in turn, if they get that far.
pub spec fn destination(chart: Chart, start: Size, ways: [Int]) -> Size? {
  decreases ways.size

  way = ways.last() else return start
  before = destination(chart, start, ways[..ways.size - 1]) else return none
  step = chart.steps.get(before) else return none
  step.next.get(way) else none
}

// The ways that a reader takes. There may be any number of them, even none.
pub spec data Route { ways: List<Int> }

pub spec fn leads_to(chart: Chart, from: Size, to: Size) -> Bool {
  opaque

  any route: Route { destination(chart, from, route.ways) == to }
}

pub spec fn is_reachable(chart: Chart, at: Size) -> Bool {
  any start in chart.starts { leads_to(chart, start, at) }
}

pub spec fn has_way(chart: Chart, from: Size, to: Size) -> Bool {
  chart.steps.get(from) is some(step) and step.next.has(to)
}

pub fn reachable_steps(chart: Chart) -> Set<Size> {
  claim every at: Size { result.has(at) == is_reachable(chart, at) }

  reached = graph.reachable(chart.starts, at => chart.successors(at))
  proof search_is_exact(chart, chart.starts, reached)
  reached
}

// Returns all the steps that `from` leads to, or none unless they're all marked. It doesn't look
// past a step that isn't.
pub fn all_after(chart: Chart, from: Size, marked: [Bool]) -> Set<Size>? {
  claim if result is some(steps) {
    every at: Size { steps.has(at) == leads_to(chart, from, at) }
  }

  claim (result is not none) == every at: Size {
    if leads_to(chart, from, at) { marked.get(at) == true }
  }

  starts: List<Size> = [from]
  found =
    graph.reachable(starts, at => if marked.get(at) == true { chart.successors(at) } else { [] })
  proof all_found_are_led_to(chart, starts, found)
  if not found.all(at => marked.get(at) == true) { return none }
  proof search_is_exact(chart, starts, found)
  found
}

pub spec fn are_ways_in(chart: Chart, ways_in: [List<Size>]) -> Bool {
  ways_in.size == chart.steps.size and every to, sources in ways_in {
    every from: Size { sources.has(from) == has_way(chart, from, to) }
  }
}

// For each step, the steps that come right before it.
pub fn ways_in(chart: Chart) -> List<List<Size>> {
  claim are_ways_in(chart, result)

  var lists = List.filled(chart.steps.size, List<Size>())
  for at, step in chart.steps {
    for way, next in step.next {
      invariant every to, sources in lists {
        every from: Size {
          sources.has(from)
            == ((from < at and has_way(chart, from, to))
              or (from == at and step.next[..way].has(to)))
        }
      }

      if next is some(to) { lists[to].push(at) }
    }
  }

  lists
}

// There's a mark for each step, and it's set for any step that comes right before a marked one.
pub spec fn is_closed_backward(chart: Chart, marked: [Bool]) -> Bool {
  marked.size == chart.steps.size and every to, is_marked in marked {
    every from: Size {
      if is_marked and has_way(chart, from, to) { marked[from] }
    }
  }
}

// Marks all the steps that lead to `goal`. It doesn't look at any that were marked already.
pub fn mark_all_before(chart: Chart, ways_in: [List<Size>], goal: Size, edit marked: List<Bool>) {
  proved require are_ways_in(chart, ways_in), is_closed_backward(chart, marked)
  claim is_closed_backward(chart, marked) and goal < marked.size and marked[goal]
  claim every at, was_marked in old marked {
    marked[at] == (was_marked or leads_to(chart, at, goal))
  }

  proof leads_to_itself(chart, goal)
  var pending = List<Size>()
  if not marked[goal] { pending.push(goal) }
  marked[goal] = true
  while pending.pop() is some(at) {
    invariant is_marking(chart, goal, old marked, marked, pending)
    invariant every to, is_marked in marked {
      every from: Size {
        if is_marked and has_way(chart, from, to) { marked[from] or pending.has(to) }
      }
    }

    for done, before in ways_in[at] {
      invariant every to, is_marked in marked {
        every from: Size {
          if is_marked and has_way(chart, from, to) { marked[from] or pending.has(to) or to == at }
        }
      }

      invariant every from in ways_in[at][..done] { marked[from] }

      proof way_leads(chart, before, at)
      proof leads_on(chart, before, at, goal)
      if not marked[before] { pending.push(before) }
      marked[before] = true
    }
  }

  prove every at in 0..marked.size {
    if leads_to(chart, at, goal) { marked[at] }
  } by {
    marks_spread_back(chart, marked, at, goal)
  }
}
