// Finds what an editor has to mend in an export: steps that nobody gets to, and dead ends.
import json
import ./chart { Chart }
import ./export { Export }
import ./loops
import ./routes { is_reachable, leads_to }

pub type Finding =
  | unreachable(step: Size)
  | dead_end(step: Size, way: Size)
  | endless_loop(steps: List<Size>)  // Whatever the reader answers, they stay among these steps.

spec fn is_dead_end(chart: Chart, at: Size, way: Size) -> Bool {
  chart.steps.get(at) is some(step) and way < step.next.size and step.next[way] is none
}

// Every step that nobody gets to is reported. So is every dead end and endless loop that somebody
// does get to, and nothing else.
pub spec fn are_exact(findings: [Finding], chart: Chart) -> Bool {
  (every at in 0..chart.steps.size {
    is_reported(chart, at, findings)
      and if is_reachable(chart, at) and loops.is_in_endless_loop(chart, at) {
        is_in_reported_loop(at, findings)
      }
  }) and every finding in findings { finding.is_true_of(chart) }
}

spec fn is_reported(chart: Chart, at: Size, findings: [Finding]) -> Bool {
  if not is_reachable(chart, at) { return findings.has(:unreachable(at)) }
  every way: Size {
    if is_dead_end(chart, at, way) { findings.has(:dead_end(at, way)) }
  }
}

spec fn is_in_reported_loop(at: Size, findings: [Finding]) -> Bool {
  any finding in findings { finding is :endless_loop(steps) and steps.has(at) }
}

spec fn Finding.is_true_of(self, chart: Chart) -> Bool {
  match self {
    :unreachable(at) => at < chart.steps.size and not is_reachable(chart, at)
    :dead_end(at, way) => is_reachable(chart, at) and is_dead_end(chart, at, way)
    :endless_loop(steps) => loops.is_endless_loop(chart, steps) and is_reachable(chart, steps[0])
  }
}

// The harm that findings are for: if there are none, then wherever a reader has got to, some
// answers still take them to an ending.
pub proof fn nobody_is_stuck_unreported(chart: Chart, at: Size) {
  require are_exact([], chart), is_reachable(chart, at)
  require chart.is_whole()
  claim any end, step in chart.steps { leads_to(chart, at, end) and step.is_ending() }

  // A dead end or an endless loop would have been reported, which leaves only an ending.
  loops.leads_to_exit_or_loop(chart, at)
}

pub fn find(chart: Chart) -> List<Finding> {
  claim are_exact(result, chart)

  reached = routes.reachable_steps(chart)
  var findings = List<Finding>()
  for at in 0..chart.steps.size {
    invariant every earlier in 0..at { is_reported(chart, earlier, findings) }
    invariant every finding in findings { finding.is_true_of(chart) }

    if reached.has(at) {
      findings.append(dead_ends(chart, at))
    } else {
      findings.push(:unreachable(at))
    }
  }

  findings + endless_loops(chart, reached)
}

fn endless_loops(chart: Chart, reached: Set<Size>) -> List<Finding> {
  proved require every at: Size { reached.has(at) == is_reachable(chart, at) }
  claim every finding in result { finding.is_true_of(chart) }
  claim every at: Size {
    if is_reachable(chart, at) and loops.is_in_endless_loop(chart, at) {
      is_in_reported_loop(at, result)
    }
  }

  all = loops.find(chart)
  prove every steps in all {
    every at in steps {
      if is_reachable(chart, at) { reached.has(steps[0]) }
    }
  } by {
    routes.reaches_on(chart, at, steps[0])
  }

  all.filter(steps => reached.has(steps[0])).map(steps => Finding.endless_loop(steps))
}

fn dead_ends(chart: Chart, at: Size) -> List<Finding> {
  claim every way: Size {
    if is_dead_end(chart, at, way) { result.has(:dead_end(at, way)) }
  }

  claim every finding in result {
    finding is :dead_end(step, way) and step == at and is_dead_end(chart, at, way)
  }

  var found = List<Finding>()
  for way, next in chart.steps[at].next {
    if next is none { found.push(:dead_end(at, way)) }
  }

  found
}

pub fn Finding.describe(self, export: Export) -> Text {
  match self {
    :unreachable(step) => "unreachable: no flow leads to step {quoted_id(export, step)}"
    :dead_end(step, way) => "dead end: {describe_dead_end(export, step, way)}"
    :endless_loop(steps) => {
      ids = steps.map(step => quoted_id(export, step))
      "dead end: there's no way out of the loop through {ids.join(", ")}"
    }
  }
}

fn describe_dead_end(export: Export, step: Size, way: Size) -> Text {
  var subject = "step {quoted_id(export, step)}"
  if export.chart.steps[step].screen.answers.get(way) is some(answer) {
    subject = "the answer {json.quote(answer)} to {subject}"
  }

  match export.sources[step].next_ids[way] {
    some(id) => "{subject} leads to {json.quote(id)}, which isn't a step"
    none => "{subject} leads nowhere"
  }
}

pub fn quoted_id(export: Export, step: Size) -> Text { json.quote(export.sources[step].id) }
