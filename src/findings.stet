// Finds what an editor has to mend in an export: steps that nobody gets to, and dead ends.
import json
import ./chart { Chart }
import ./export { Export }
import ./loops
import ./routes { is_reachable }

pub type Finding =
  | unreachable(step: Size)
  | dead_end(step: Size, way: Size)
  | endless_loop(steps: List<Size>)  // Whatever the reader answers, they stay among these steps.

pub spec fn is_dead_end(chart: Chart, at: Size, way: Size) -> Bool {
  chart.steps.get(at) is some(step) and way < step.next.size and step.next[way] is none
}

// Every step that nobody gets to is reported, and so is every dead end that somebody does.
pub spec fn is_reported(chart: Chart, at: Size, findings: [Finding]) -> Bool {
  if not is_reachable(chart, at) { return findings.has(:unreachable(at)) }
  every way: Size {
    if is_dead_end(chart, at, way) { findings.has(:dead_end(at, way)) }
  }
}

pub spec fn Finding.is_true_of(self, chart: Chart) -> Bool {
  match self {
    :unreachable(at) => at < chart.steps.size and not is_reachable(chart, at)
    :dead_end(at, way) => is_reachable(chart, at) and is_dead_end(chart, at, way)
    :endless_loop(_) => true
  }
}

pub fn find(chart: Chart) -> List<Finding> {
  claim every at in 0..chart.steps.size { is_reported(chart, at, result) }
  claim every finding in result { finding.is_true_of(chart) }

  reached = routes.reachable_steps(chart)
  var findings = List<Finding>()
  for at in 0..chart.steps.size {
    invariant every earlier in 0..at { is_reported(chart, earlier, findings) }
    invariant every finding in findings { finding.is_true_of(chart) }

    if reached.has(at) {
      findings.append(dead_ends(chart, at))
    } else {
      findings.push(:unreachable(at))
    }
  }

  reached_loops = loops.find(chart).filter(steps => reached.has(steps[0]))
  findings + reached_loops.map(steps => Finding.endless_loop(steps))
}

fn dead_ends(chart: Chart, at: Size) -> List<Finding> {
  claim every way: Size {
    if is_dead_end(chart, at, way) { result.has(:dead_end(at, way)) }
  }

  claim every finding in result {
    finding is :dead_end(step, way) and step == at and is_dead_end(chart, at, way)
  }

  var found = List<Finding>()
  for way, next in chart.steps[at].next {
    if next is none { found.push(:dead_end(at, way)) }
  }

  found
}

pub fn Finding.describe(self, export: Export) -> Text {
  match self {
    :unreachable(step) => "unreachable: no flow leads to step {quoted_id(export, step)}"
    :dead_end(step, way) => "dead end: {describe_dead_end(export, step, way)}"
    :endless_loop(steps) => {
      ids = steps.map(step => quoted_id(export, step))
      "dead end: there's no way out of the loop through {ids.join(", ")}"
    }
  }
}

fn describe_dead_end(export: Export, step: Size, way: Size) -> Text {
  var subject = "step {quoted_id(export, step)}"
  if export.chart.steps[step].screen.answers.get(way) is some(answer) {
    subject = "the answer {json.quote(answer)} to {subject}"
  }

  match export.sources[step].next_ids[way] {
    some(id) => "{subject} leads to {json.quote(id)}, which isn't a step"
    none => "{subject} leads nowhere"
  }
}

fn quoted_id(export: Export, step: Size) -> Text { json.quote(export.sources[step].id) }
