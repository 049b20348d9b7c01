// Repeats short endings where they're needed, so that nobody follows a link just to read a line or
// two.
import ../chart { Chart, Step }

// A chart in which no two articles share a step, so that each is only entered at its head.
// `origins` has the step of the first chart that each step is a copy of.
pub data Separated { chart: Chart, heads: Set<Size>, origins: List<Size> }

// Each article gets its own copy of all the steps that it reaches before another head. Within one,
// an answer that leads straight to an ending gets its own copy of that too.
pub fn separate(chart: Chart, heads: Set<Size>) -> Separated {
  var origins = heads.keys(), head_copies = Map<Size, Size>(), next_of = Map<Size, List<Size?>>()
  for at, head in origins { head_copies[head] = at }
  for article in 0..heads.size {
    var copies = Map<Size, Size>(), pending: List<Size> = [article]
    while pending.pop() is some(at) {
      step = chart.steps[origins[at]]
      next_of[at] = step.next.map(next => {
        target = try next
        if head_copies.get(target) is some(head) { return head }
        is_reply = chart.is_reply(origins[at], target)
        if not is_reply and copies.get(target) is some(earlier) { return earlier }
        added = origins.size
        origins.push(target)
        pending.push(added)
        if not is_reply { copies[target] = added }
        added
      })
    }
  }

  steps = List.filled_by(origins.size, at => Step {
    screen: chart.steps[origins[at]].screen,
    next: next_of[at],
  })

  starts = chart.starts.map(start => head_copies[start])
  Separated { chart: Chart { steps, starts }, heads: Set.of(head_copies.values()), origins }
}
