// Repeats short endings where they're needed, so that nobody follows a link just to read a line or
// two. That's done in two stages: first for each answer, and then for each article.
import ../chart { Chart, Screen, Step }

// A chart in which no answer shares an ending step, unless that starts an article. The copies come
// after the original steps, and `origins` has the original of every step. Many copies may never be
// written, so they don't get their words until `separate`.
pub data Unshared { chart: Chart, origins: List<Size> }

// Gives each answer that leads straight to an ending step its own copy, unless that's a head.
pub fn copy_replies(take chart: Chart, heads: Set<Size>) -> Unshared {
  var origins = List.filled_by(chart.steps.size, at => Size(at))
  for at in 0..chart.steps.size {
    for way in 0..chart.steps[at].screen.answers.size {
      target = chart.steps[at].next[way] else continue
      if not chart.steps[target].is_ending() or heads.has(target) { continue }
      chart.steps[at].next[way] = chart.steps.size
      chart.steps.push(Step { screen: Screen { text: "" }, next: [] })
      origins.push(target)
    }
  }

  Unshared { chart, origins }
}

// A chart in which no two articles share a step, so that each is only entered at its head.
// `origins` has the step of the original chart that each step is a copy of.
pub data Separated { chart: Chart, heads: Set<Size>, origins: List<Size> }

// Each article gets its own copy of all the steps that it reaches before another head.
pub fn separate(unshared: Unshared, heads: Set<Size>) -> Separated {
  chart = unshared.chart
  var copied_from = heads.keys()
  var head_copies = Map<Size, Size>()
  var next_of = Map<Size, List<Size?>>()
  for at, head in copied_from { head_copies[head] = at }
  for article in 0..heads.size {
    var copies = Map<Size, Size>(), pending: List<Size> = [article]
    while pending.pop() is some(at) {
      step = chart.steps[copied_from[at]]
      next_of[at] = step.next.map(next => {
        target = try next
        if head_copies.get(target) is some(head) { return head }
        if copies.get(target) is some(earlier) { return earlier }
        added = copied_from.size
        copied_from.push(target)
        pending.push(added)
        copies[target] = added
        added
      })
    }
  }

  origins = copied_from.map(step => unshared.origins[step])
  steps = List.filled_by(origins.size, at => Step {
    screen: chart.steps[origins[at]].screen,
    next: next_of[at],
  })

  starts = chart.starts.map(start => head_copies[start])
  Separated { chart: Chart { steps, starts }, heads: Set.of(head_copies.values()), origins }
}
