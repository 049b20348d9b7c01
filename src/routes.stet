// Which steps lead to which.
part proofs/routes

import graph
import ./chart { Chart }

// The step that a reader is at after taking each of these ways in turn, if they get that far.
pub spec fn destination(chart: Chart, start: Size, ways: [Int]) -> Size? {
  decreases ways.size

  way = ways.last() else return start
  before = destination(chart, start, ways[..ways.size - 1]) else return none
  step = chart.steps.get(before) else return none
  step.next.get(way) else none
}

// The ways that a reader takes. There may be any number of them, even none.
pub spec data Route { ways: List<Int> }

pub spec fn leads_to(chart: Chart, from: Size, to: Size) -> Bool {
  opaque

  any route: Route { destination(chart, from, route.ways) == to }
}

pub spec fn is_reachable(chart: Chart, at: Size) -> Bool {
  any start in chart.starts { leads_to(chart, start, at) }
}

pub spec fn has_way(chart: Chart, from: Size, to: Size) -> Bool {
  chart.steps.get(from) is some(step) and step.next.has(to)
}

pub fn reachable_steps(chart: Chart) -> Set<Size> {
  claim every at: Size { result.has(at) == is_reachable(chart, at) }

  reached = graph.reachable(chart.starts, at => chart.successors(at))
  proof search_is_exact(chart, chart.starts, reached)
  reached
}
