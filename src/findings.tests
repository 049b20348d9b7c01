import ./samples { DrawnStep, from_drawn, sketch }

fn report(steps: Str, starts: Str = "a") -> List<Text> {
  export = sketch(steps, starts)
  find(export.chart).map(finding => finding.describe(export))
}

test "a loop with a way out is fine" { expect report("a>b b?a,c c").is_empty() }

test "a step is unreachable only if no flow leads to it" {
  expect report("a>c b>c c") == [`unreachable: no flow leads to step "b"`]
  expect report("a>c b>c c", starts: "a b").is_empty()
}

test "each kind of dead end is described" {
  expect report("a?b,,gone,c b> c>d d?c,d") == [
    `dead end: the answer "No" to step "a" leads nowhere`,
    `dead end: the answer "Maybe" to step "a" leads to "gone", which isn't a step`,
    `dead end: step "b" leads nowhere`,
    `dead end: there's no way out of the loop through "c", "d"`,
  ]
}

// The steps that a reader can get to from these, found by going over the chart again and again.
fn slowly_reached(chart: Chart, starts: [Size]) -> Set<Size> {
  var reached = Set.of(starts)
  for _ in chart.steps {
    for at, step in chart.steps {
      if reached.has(at) { reached.extend(step.next.filter_map(next => next)) }
    }
  }

  reached
}

test "the findings match a plain search" (drawn: List<DrawnStep>) {
  flowchart = from_drawn(drawn.first_items(30)).chart
  findings = find(flowchart)
  reached = slowly_reached(flowchart, flowchart.starts)
  ahead = List.filled_by(flowchart.steps.size, at => slowly_reached(flowchart, [at]))
  for at, step in flowchart.steps {
    expect findings.has(:unreachable(at)) == not reached.has(at)
    for way, next in step.next {
      expect findings.has(:dead_end(at, way)) == (reached.has(at) and next is none)
    }

    always_returns = ahead[at].all(later => {
      ways = flowchart.steps[later].next
      ahead[later].has(at) and not ways.is_empty() and not ways.has(none)
    })

    is_in_reported_loop = findings.any(found => found is :endless_loop(steps) and steps.has(at))
    expect is_in_reported_loop == (reached.has(at) and always_returns)
  }
}
