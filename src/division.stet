// Chooses the steps that articles start at, which are called heads.
import graph { Dominators, Graph }
import ./article { Count, Limits }
import ./chart { Chart, Step }
import ./outline { max_case_steps }
import ./shape { Shape }

const free_answers = 5

// What a step counts as when it's measured against `min_shared`, so that a long menu isn't copied.
// The limits on an article count only steps.
fn weight_of(step: Step) -> Int { 1 + max(step.screen.answers.size - free_answers, 0) }

// A step together with the steps that it dominates.
data Stretch {
  size: Size = 1,             // This leaves out what has been moved to other articles.
  weight: Int = 1,            // That of the steps that `size` counts.
  has_meeting: Bool = false,  // Whether branches meet later in it, other than at a last step.

  // A bound on the weight that an article would have from its first step on. It's none if those
  // steps have a loop, or weigh too much to repeat.
  short_weight: Int? = none,

  // The nearest step that dominates all that it leads to, apart from other articles and short
  // endings, as a rank in the shape's order. If that's its own first step, then nobody has to come
  // back from it.
  scope: Int = 0,
}

type Divider {
  chart: read Chart,
  shape: read Shape,
  limits: Limits,
  min_shared: Count,
  most_weight: Int,  // No article weighs more.
  stretches: List<Stretch>,
  heads: Set<Size>,
}

// The flows' starts come first. `min_shared` is the weight that makes a shared stretch long. Only a
// short ending can be reached from more than one head without passing another.
pub fn choose_heads(chart: Chart, limits: Limits, min_shared: Count) -> Set<Size> {
  shape = Shape(chart)
  stretches = List.filled(chart.steps.size, Stretch {})

  // A step is written at most once for each way to it, and a question at most once.
  most_weight = 1 + chart.steps.sum(step => step.next.size + weight_of(step) - 1)
  var divider = Divider {
    chart,
    shape,
    limits,
    min_shared,
    most_weight,
    stretches,
    heads: Set.of(chart.starts),
  }

  dominated = count_dominated(chart, shape)
  inevitable = post_dominators(chart)
  for step in reverse shape.order {
    divider.move_long_branches(step)
    stretch = divider.measure(step)
    divider.stretches[step] = stretch
    parent = shape.parent(step) else {
      if not divider.is_short(step) { divider.heads.add(step) }
      continue
    }

    // Where branches meet, the numbering usually just goes on. But not if the branches fill an
    // article by themselves, or if this is an ending that only some of the readers get to.
    is_far = dominated[parent] - dominated[step] >= limits.max_steps
    is_one_ending = not stretch.has_meeting and not inevitable.dominates(step, parent)
    is_long_and_shared = shape.is_meeting(step) and stretch.weight >= min_shared
    if is_long_and_shared and divider.stands_alone(step) and (is_far or is_one_ending) {
      divider.heads.add(step)
    }
  }

  var heads = Set.of(chart.starts)
  heads.extend(shape.order.filter(step => divider.heads.has(step)))
  heads
}

// How many steps each step dominates, counting itself.
fn count_dominated(chart: Chart, shape: Shape) -> List<Size> {
  var counts = List<Size>.filled(chart.steps.size, 1)
  for step in reverse shape.order {
    if shape.parent(step) is some(parent) { counts[parent] += counts[step] }
  }

  counts
}

// In the result, a step dominates another if no reader can finish from the other without passing
// it.
fn post_dominators(chart: Chart) -> Dominators {
  finish = chart.steps.size
  edges = Graph.filled_by(finish + 1, (edges, at) => if chart.steps.get(at) is some(step) {
    if step.is_ending() { edges.add(finish) }
    for next in step.next { edges.add(next else finish) }
  })

  edges.reversed().dominators(finish)
}

fn Divider.kept_children(self, step: Size) -> List<Size> {
  @shape.children(step).filter(child => not @heads.has(child))
}

fn Divider.stands_alone(self, step: Size) -> Bool { @stretches[step].scope == @shape.rank(step) }

fn Divider.is_short(self, step: Size) -> Bool { @stretches[step].short_weight is not none }

// A step that a loop goes back to hasn't been measured yet, so it counts as long.
fn Divider.short_weight(self, step: Size) -> Int? {
  var sum = weight_of(@chart.steps[step])
  for target in @kept_successors(step) { sum += try @stretches[target].short_weight }

  // The sum counts twice what two branches share, but usually it's small enough to spare a search.
  var weight = min(sum, @most_weight)
  if weight >= @min_shared { weight = @weigh_from(step) }
  if weight < @min_shared { weight } else { none }
}

fn Divider.kept_successors(self, step: Size) -> List<Size> {
  @chart.successors(step).filter(target => not @heads.has(target))
}

// The weight that an article would have from this step on.
fn Divider.weigh_from(self, first: Size) -> Int {
  steps = graph.reachable([first], step => {
    @kept_successors(step).filter(target => not @chart.is_reply(step, target))
  })

  steps.keys().sum(step => {
    reply_count = @kept_successors(step).count(target => @chart.is_reply(step, target))
    weight_of(@chart.steps[step]) + reply_count
  })
}

fn Divider.measure(self, step: Size) -> Stretch {
  var stretch = Stretch {
    weight: weight_of(@chart.steps[step]),
    short_weight: @short_weight(step),
    scope: @shape.rank(step),
  }

  for target in @kept_successors(step) {
    if not @is_short(target) {
      stretch.scope = min(stretch.scope, @shape.scope_of(step, target))
    }
  }

  for child in @shape.children(step) {
    is_meeting = @shape.is_meeting(child) and not @chart.steps[child].is_ending()
    if is_meeting or @stretches[child].has_meeting { stretch.has_meeting = true }
    if @heads.has(child) { continue }
    stretch.size += @stretches[child].size
    stretch.weight += @stretches[child].weight
    stretch.scope = min(stretch.scope, @stretches[child].scope)
  }

  stretch
}

// If a question's branches don't fit in one article, the longest stays and the other long ones go.
fn Divider.move_long_branches(edit self, step: Size) {
  children = @kept_children(step)
  if 1 + children.sum(child => @stretches[child].size) <= @limits.max_steps { return }
  longest = children.max_by(child => @stretches[child].size)
  for child in children {
    is_long_branch = not @shape.is_meeting(child) and @stretches[child].size > max_case_steps
    if is_long_branch and child != longest and @stands_alone(child) { @heads.add(child) }
  }
}
