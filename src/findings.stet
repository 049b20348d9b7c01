// Finds what an editor has to mend in an export: steps that nobody gets to, and dead ends.
import graph
import json
import ./chart { Chart, Step }
import ./export { Export }

pub type Finding =
  | unreachable(step: Size)
  | dead_end(step: Size, way: Size)
  | endless_loop(steps: List<Size>)  // Whatever the reader answers, they stay among these steps.

// The step that a reader is at after taking each of these ways in turn, if they get that far.
pub spec fn destination(chart: Chart, start: Size, ways: [Int]) -> Size? {
  decreases ways.size

  way = ways.last() else return start
  before = destination(chart, start, ways[..ways.size - 1]) else return none
  step = chart.steps.get(before) else return none
  step.next.get(way) else none
}

pub spec fn is_reported_rightly(chart: Chart, at: Size, findings: [Finding]) -> Bool {
  step = chart.steps.get(at) else return true
  not findings.has(:unreachable(at)) and every way, next in step.next {
    if next is none { findings.has(:dead_end(at, way)) }
  }
}

pub fn find(chart: Chart) -> List<Finding> {
  // A step that a reader can get to is never called unreachable, and all its dead ends are
  // reported.
  claim every start in chart.starts {
    every ways: List<Int> {
      if destination(chart, start, ways) is some(at) { is_reported_rightly(chart, at, result) }
    }
  }

  reached = reachable_steps(chart)
  var findings = List<Finding>()
  for at, step in chart.steps {
    invariant every earlier in 0..at {
      if reached.has(earlier) { is_reported_rightly(chart, earlier, findings) }
    }

    invariant every found in findings {
      if found is :unreachable(lost) { not reached.has(lost) }
    }

    if reached.has(at) {
      findings.append(dead_ends(at, step))
    } else {
      findings.push(:unreachable(at))
    }
  }

  loops = endless_loops(chart).filter(steps => reached.has(steps[0]))
  findings + loops.map(steps => Finding.endless_loop(steps))
}

fn reachable_steps(chart: Chart) -> Set<Size> {
  claim every start in chart.starts {
    every ways: List<Int> {
      if destination(chart, start, ways) is some(at) { result.has(at) }
    }
  }

  reached = graph.reachable(chart.starts, at => chart.successors(at))
  prove every start in chart.starts {
    every ways: List<Int> {
      if destination(chart, start, ways) is some(at) { reached.has(at) }
    }
  } by {
    stays_inside(chart, reached, start, ways)
  }

  reached
}

proof fn stays_inside(chart: Chart, steps: Set<Size>, start: Size, ways: [Int]) {
  require steps.has(start)
  require every at, step in chart.steps {
    every next in step.next {
      if steps.has(at) and next is some(to) { steps.has(to) }
    }
  }

  claim if destination(chart, start, ways) is some(at) { steps.has(at) }
  decreases ways.size

  if not ways.is_empty() { stays_inside(chart, steps, start, ways[..ways.size - 1]) }
}

fn dead_ends(at: Size, step: Step) -> List<Finding> {
  claim every way, next in step.next {
    if next is none { result.has(:dead_end(at, way)) }
  }

  claim every finding in result { finding is :dead_end(_, _) }

  var found = List<Finding>()
  for way, next in step.next {
    if next is none { found.push(:dead_end(at, way)) }
  }

  found
}

fn endless_loops(chart: Chart) -> List<List<Size>> {
  edges =
    graph.Graph.filled_by(chart.steps.size, (edges, at) => edges.add_all(chart.successors(at)))
  components = edges.strongly_connected_components()
  var loops = List<List<Size>>()
  for component in 0..components.count {
    members = components.members(component)
    is_endless = members.all(member => {
      step = chart.steps[member]
      not step.is_ending()
        and step.next.all(next => next is some(to) and components.labels[to] == component)
    })

    if is_endless { loops.push(members.map(member => Size(member)).sorted()) }
  }

  loops.sorted()
}

pub fn Finding.describe(self, export: Export) -> Text {
  match self {
    :unreachable(step) => "unreachable: no flow leads to step {quoted_id(export, step)}"
    :dead_end(step, way) => "dead end: {describe_dead_end(export, step, way)}"
    :endless_loop(steps) => {
      ids = steps.map(step => quoted_id(export, step))
      "dead end: there's no way out of the loop through {ids.join(", ")}"
    }
  }
}

fn describe_dead_end(export: Export, step: Size, way: Size) -> Text {
  var subject = "step {quoted_id(export, step)}"
  if export.chart.steps[step].screen.answers.get(way) is some(answer) {
    subject = "the answer {json.quote(answer)} to {subject}"
  }

  match export.sources[step].next_ids[way] {
    some(id) => "{subject} leads to {json.quote(id)}, which isn't a step"
    none => "{subject} leads nowhere"
  }
}

fn quoted_id(export: Export, step: Size) -> Text { json.quote(export.sources[step].id) }
