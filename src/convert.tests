// These tests are of the layout as a whole. Those on sharing, titles and warnings are in convert/.
import ./plan { Planned }
import ./routes
import ./samples { DrawnStep, SmallCount, every_chart_of_three_steps, from_drawn, sketch }

fn texts(steps: Str, starts: Str = "a", max_steps: Int = 20) -> List<Text> {
  convert(sketch(steps, starts), Limits { max_steps, max_depth: 2 }, min_shared: 3)
    .map(page => page.text)
}

test "a long flow goes on in a second part" {
  expect texts("a>b b>c c>d d", max_steps: 2) == [
    "# Flow a\n\n1. A\n\n2. B *Continue with [Flow a (part 2)](flow-a-part-2.md).*\n",
    "# Flow a (part 2)\n\n1. C\n\n2. D *Stop here.*\n",
  ]
}

test "flows that start at the same step each have an article" {
  expect texts("a", starts: "a a") == [
    "# Flow a\n\n1. A *Stop here.*\n",
    "# Flow a again\n\n*Continue with [Flow a](flow-a.md).*\n",
  ]
}

test "a link can lead to a file whose name isn't ASCII" {
  var export = sketch("a", starts: "a a")
  export.flow_titles[0] = "Écran (noir)"
  expect convert(export, Limits { max_steps: 1, max_depth: 1 }, min_shared: 1)[1].text
    == "# Flow a again\n\n*Continue with [Écran (noir)](écran-noir.md).*\n"
}

test "an unreachable step is left out, and a dead end says that it is one" {
  expect texts("a>gone b>a") == ["# Flow a\n\n1. A *This guide goes no further.*\n"]
}

test "branches that meet inside a case meet at a labeled step" {
  expect texts("a?b,d b?c,c c>d d>e e")[0].contains(`**1b.** <a id="step-1b"></a>C`)
}

test "the largest limits work, even with more paths than can be counted" {
  steps = List.filled_by(70, at => "s{at}?s{at + 1},s{at + 1}").join(" ") + " s70"
  most = Int.max_value()
  expect convert(
    sketch(steps, starts: "s0"),
    Limits { max_steps: most, max_depth: most },
    most,
  ).size == 1
}

// `convert` fails unless its articles are right, so these show that it never has to give up.
test "any chart converts" (drawn: List<DrawnStep>, max_depth: SmallCount, min_shared: SmallCount) {
  expect convert(
    from_drawn(drawn),
    Limits { max_steps: each(1, 3, 8, 1000), max_depth },
    min_shared,
  ) succeeds
}

test "every chart of three steps converts" {
  limits = Limits { max_steps: each(2, 20), max_depth: 2 }
  for export in every_chart_of_three_steps() {
    expect convert(export, limits, min_shared: 2) succeeds
  }
}

test "a plan lays the articles out as more flows would" (
  drawn: List<DrawnStep>,
  picks: List<u8>,
  min_shared: SmallCount,
) {
  export = from_drawn(drawn)
  reached = routes.reachable_steps(export.chart).keys()
  var plan = Plan {}, more_flows = copy export
  for pick in picks.first_items(6) {
    start = reached[Int(pick) % reached.size]
    if more_flows.chart.starts.has(start) { continue }
    title = "STEP {start + 1}"  // Another article may have to give way to this.
    plan.articles.push(Planned { start, title })
    more_flows.chart.starts.push(start)
    more_flows.flow_titles.push(title)
  }

  limits = Limits { max_steps: each(1, 3, 20), max_depth: 2 }
  expect convert(export, limits, min_shared, plan) == convert(more_flows, limits, min_shared)
}
