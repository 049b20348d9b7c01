// Decides whether the numbering goes on where one flow's branches meet, or an article begins there.
import graph { Dominators, Graph }
import ../chart { Chart }
import ../output { Count }
import ./shape { Shape }

pub type Meetings {
  shape: read Shape,
  max_steps: Count,
  dominated: List<Size>,  // How many steps each step dominates, counting itself.

  // Here, a step dominates another if no reader can finish from the other without passing it.
  inevitable: Dominators,
}

pub fn Meetings.new(chart: Chart, shape: Shape, max_steps: Count) -> Meetings {
  Meetings {
    shape,
    max_steps,
    dominated: count_dominated(chart, shape),
    inevitable: post_dominators(chart),
  }
}

// Whether branches meet at this step, and a long stretch from there on is better in an article of
// its own. It is if the branches fill an article by themselves, or if the stretch is an ending that
// only some of the readers get to. It's no ending if branches meet again in it.
pub fn Meetings.is_break(self, step: Size, meets_again: Bool) -> Bool {
  parting = @shape.parent(step) else return false
  if not @shape.is_meeting(step) { return false }

  // This counts the steps that have moved to other articles too.
  steps_before = @dominated[parting] - @dominated[step]
  steps_before >= @max_steps or (not meets_again and not @inevitable.dominates(step, parting))
}

fn count_dominated(chart: Chart, shape: Shape) -> List<Size> {
  var counts = List<Size>.filled(chart.steps.size, 1)
  for step in reverse shape.order {
    if shape.parent(step) is some(parent) { counts[parent] += counts[step] }
  }

  counts
}

fn post_dominators(chart: Chart) -> Dominators {
  finish = chart.steps.size
  edges = Graph.filled_by(finish + 1, (edges, at) => if chart.steps.get(at) is some(step) {
    if step.is_ending() { edges.add(finish) }
    for next in step.next { edges.add(next else finish) }
  })

  edges.reversed().dominators(finish)
}
