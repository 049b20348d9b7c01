// Finds the endings that are short enough to repeat in each article that needs them. Such an ending
// is all the steps from one on, up to any other articles. It has no loop, and weighs less than
// `min_shared`.
import graph
import ../chart { Chart }
import ../output { Count }
import ./tally { weight_of }

pub type ShortEndings {
  chart: read Chart,
  min_shared: Count,
  most_weight: Int,  // No article weighs more.

  // For each step that's known to begin a short ending, a bound on its weight.
  bounds: List<Int?>,
}

pub fn ShortEndings.new(chart: Chart, min_shared: Count) -> ShortEndings {
  // A step is written at most once for each way to it, and a question at most once.
  most_weight = 1 + chart.steps.sum(step => step.next.size + weight_of(step) - 1)
  ShortEndings { chart, min_shared, most_weight, bounds: List.filled(chart.steps.size, none) }
}

pub fn ShortEndings.start_at(self, step: Size) -> Bool { @bounds[step] is not none }

// Steps are weighed from the last to the first. So one that a loop goes back to hasn't been weighed
// yet, and counts as long.
pub fn ShortEndings.weigh(edit self, step: Size, heads: Set<Size>) {
  var sum = weight_of(@chart.steps[step])
  for target in @chart.successors_except(step, heads) { sum += @bounds[target] else return }

  // The sum counts twice what two branches share, but usually it's small enough to spare a search.
  var bound = min(sum, @most_weight)
  if bound >= @min_shared { bound = @exact_weight(step, heads) }
  if bound < @min_shared { @bounds[step] = bound }
}

fn ShortEndings.exact_weight(self, first: Size, heads: Set<Size>) -> Int {
  steps = graph.reachable([first], step => @chart.successors_except(step, heads))
  steps.keys().sum(step => weight_of(@chart.steps[step]))
}
