// Finds what an editor has to mend in an export: steps that nobody gets to, and dead ends.
import json
import ./chart { Chart }
import ./export { Export }

pub type Finding =
  | unreachable(step: Size)
  | dead_end(step: Size, way: Size)
  | endless_loop(steps: List<Size>)  // Whatever the reader answers, they stay among these steps.

pub fn find(chart: Chart) -> List<Finding> {
  is_reached = chart.graph().reached(chart.starts)
  var findings = List<Finding>()
  for at, step in chart.steps {
    if not is_reached[at] {
      findings.push(:unreachable(at))
      continue
    }

    for way, next in step.next {
      if next is none { findings.push(:dead_end(at, way)) }
    }
  }

  for steps in endless_loops(chart) {
    if is_reached[steps[0]] { findings.push(:endless_loop(steps)) }
  }

  findings
}

fn endless_loops(chart: Chart) -> List<List<Size>> {
  components = chart.graph().strongly_connected_components()
  var loops = List<List<Size>>()
  for component in 0..components.count {
    members = components.members(component)
    is_endless = members.all(member => {
      step = chart.steps[member]
      not step.is_ending()
        and step.next.all(next => next is some(to) and components.labels[to] == component)
    })

    if is_endless { loops.push(members.map(member => Size(member)).sorted()) }
  }

  loops.sorted()
}

pub fn Finding.describe(self, export: Export) -> Text {
  match self {
    :unreachable(step) => "unreachable: no flow leads to step {quoted_id(export, step)}"
    :dead_end(step, way) => "dead end: {describe_dead_end(export, step, way)}"
    :endless_loop(steps) => {
      ids = steps.map(step => quoted_id(export, step))
      "dead end: there's no way out of the loop through {ids.join(", ")}"
    }
  }
}

fn describe_dead_end(export: Export, step: Size, way: Size) -> Text {
  var subject = "step {quoted_id(export, step)}"
  if export.chart.steps[step].screen.answers.get(way) is some(answer) {
    subject = "the answer {json.quote(answer)} to {subject}"
  }

  match export.sources[step].next_ids[way] {
    some(id) => "{subject} leads to {json.quote(id)}, which isn't a step"
    none => "{subject} leads nowhere"
  }
}

fn quoted_id(export: Export, step: Size) -> Text { json.quote(export.sources[step].id) }
