// Divides a chart into articles. The steps that they start at are called heads.
import graph
import ../chart { Chart, Step }
import ../output { Count, Limits }
import ./meetings { Meetings }
import ./outline { max_case_steps }
import ./repeats { Separated }
import ./shape { Shape }

const free_answers = 5

// What a step counts as when it's measured against `min_shared`, so that a long menu isn't copied.
// The limits on an article count only steps.
fn weight_of(step: Step) -> Int { 1 + max(step.screen.answers.size - free_answers, 0) }

// A step together with the steps that it dominates, and the ending steps that they lead to. Those
// are written with it whatever else leads to them, so several stretches may have the same one.
data Stretch {
  size: Size = 1,              // This leaves out `endings`, and what has moved to other articles.
  weight: Int = 1,             // That of the steps that `size` counts.
  endings: Set<Size> = Set(),  // The stretch around this one takes these once it's measured.
  meets_again: Bool = false,   // Whether branches meet later in it, other than at a last step.

  // A bound on the weight that an article would have from its first step on. It's none if those
  // steps have a loop, or weigh too much to repeat.
  short_weight: Int? = none,

  // The nearest step that dominates all that it leads to, apart from other articles and short
  // endings, as a rank in the shape's order. If that's its own first step, then nobody has to come
  // back from it.
  scope: Int = 0,
}

fn Stretch.written_size(self) -> Int { @size + @endings.size }
fn Stretch.written_weight(self) -> Int { @weight + @endings.size }

type Divider {
  chart: read Chart,
  shape: read Shape,
  limits: Limits,
  min_shared: Count,
  most_weight: Int,  // No article weighs more.
  meetings: Meetings,
  stretches: List<Stretch>,
  heads: Set<Size>,
}

fn Divider.new(
  chart: Chart,
  shape: Shape,
  limits: Limits,
  min_shared: Count,
  take heads: Set<Size>,
) -> Divider {
  Divider {
    chart,
    shape,
    limits,
    min_shared,

    // A step is written at most once for each way to it, and a question at most once.
    most_weight: 1 + chart.steps.sum(step => step.next.size + weight_of(step) - 1),
    meetings: Meetings(chart, shape, limits.max_steps),
    stretches: List.filled(chart.steps.size, Stretch {}),
    heads,
  }
}

// The flows' starts are the first heads. `min_shared` is the weight that makes a shared stretch
// long.
pub fn divide(take chart: Chart, limits: Limits, min_shared: Count) -> Separated {
  // The ending steps are decided first. Each answer then gets a copy of one that starts no article,
  // so it can make no difference to the rest whether answers shared it.
  first_heads = Set.of(chart.starts + shared_ending_steps(chart, limits, min_shared))
  unshared = repeats.copy_replies(chart, first_heads)
  repeats.separate(unshared, choose_heads(unshared.chart, limits, min_shared, first_heads))
}

// Returns all the heads, in reading order after the flows' starts. Only a short ending can be
// reached from more than one of them without passing another.
fn choose_heads(
  chart: Chart,
  limits: Limits,
  min_shared: Count,
  take first_heads: Set<Size>,
) -> Set<Size> {
  shape = Shape(chart)
  var divider = Divider(chart, shape, limits, min_shared, first_heads)
  for step in reverse shape.order {
    divider.move_long_branches(step)
    divider.measure(step)
    if not divider.is_ending(step) and divider.is_shared_article(step) { divider.heads.add(step) }
  }

  Set.of(chart.starts + shape.order.filter(step => divider.heads.has(step)))
}

// The ending steps that are articles by themselves. This is `is_shared_article` for a stretch of
// one step, which leads nowhere and so needs no measuring.
fn shared_ending_steps(chart: Chart, limits: Limits, min_shared: Count) -> List<Size> {
  // An ending step has no answers, so it weighs 1, and is too short for any higher `min_shared`.
  if min_shared > 1 { return [] }

  shape = Shape(chart)
  meetings = Meetings(chart, shape, limits.max_steps)
  shape.order.filter(
    step => chart.steps[step].is_ending()
      and (shape.parent(step) is none or meetings.is_break(step, meets_again: false))
  )
}

// Whether a step that has just been measured begins a shared stretch that gets an article.
fn Divider.is_shared_article(self, step: Size) -> Bool {
  if @shape.parent(step) is none { return not @is_short(step) }  // Different flows meet here.
  stretch = @stretches[step]
  stretch.written_weight() >= @min_shared
    and @stands_alone(step)
    and @meetings.is_break(step, stretch.meets_again)
}

// Ending steps are left out, since they're counted with the steps that lead to them.
fn Divider.kept_children(self, step: Size) -> List<Size> {
  @shape.children(step).filter(child => not @heads.has(child) and not @is_ending(child))
}

fn Divider.is_ending(self, step: Size) -> Bool { @chart.steps[step].is_ending() }

fn Divider.stands_alone(self, step: Size) -> Bool { @stretches[step].scope == @shape.rank(step) }

fn Divider.is_short(self, step: Size) -> Bool { @stretches[step].short_weight is not none }

// A step that a loop goes back to hasn't been measured yet, so it counts as long.
fn Divider.short_weight(self, step: Size) -> Int? {
  var sum = weight_of(@chart.steps[step])
  for target in @kept_successors(step) { sum += try @stretches[target].short_weight }

  // The sum counts twice what two branches share, but usually it's small enough to spare a search.
  var weight = min(sum, @most_weight)
  if weight >= @min_shared { weight = @weigh_from(step) }
  if weight < @min_shared { weight } else { none }
}

fn Divider.kept_successors(self, step: Size) -> List<Size> {
  @chart.successors(step).filter(target => not @heads.has(target))
}

// The weight that an article would have from this step on.
fn Divider.weigh_from(self, first: Size) -> Int {
  steps = graph.reachable([first], step => @kept_successors(step))
  steps.keys().sum(step => weight_of(@chart.steps[step]))
}

fn Divider.measure(edit self, step: Size) {
  var stretch = Stretch {
    weight: weight_of(@chart.steps[step]),
    short_weight: @short_weight(step),
    scope: @shape.rank(step),
  }

  for target in @kept_successors(step) {
    if @is_ending(target) { stretch.endings.add(target) }
    if not @is_short(target) {
      stretch.scope = min(stretch.scope, @shape.scope_of(step, target))
    }
  }

  for child in @shape.children(step) {
    if @is_ending(child) { continue }
    if @shape.is_meeting(child) or @stretches[child].meets_again { stretch.meets_again = true }
    if @heads.has(child) { continue }
    stretch.size += @stretches[child].size
    stretch.weight += @stretches[child].weight
    stretch.scope = min(stretch.scope, @stretches[child].scope)

    // The smaller set goes into the larger, or a long chain would take quadratic time.
    var endings = replace(edit @stretches[child].endings, Set())
    if endings.size > stretch.endings.size { swap(edit endings, edit stretch.endings) }
    stretch.endings.add_all(endings)
  }

  @stretches[step] = stretch
}

// How many steps would be written for a step and these children of it, in one article.
fn Divider.size_together(self, step: Size, children: [Size]) -> Int {
  var endings = Set.of(@kept_successors(step).filter(target => @is_ending(target)))

  // As in `measure`, the largest set isn't gone through.
  fullest = children.max_by(child => @stretches[child].endings.size) else return 1 + endings.size
  for child in children {
    if child != fullest { endings.add_all(@stretches[child].endings) }
  }

  most = @stretches[fullest].endings
  ending_count = most.size + endings.count(ending => not most.has(ending))
  1 + children.sum(child => @stretches[child].size) + ending_count
}

// If a question's branches don't fit in one article, the longest stays and the other long ones go.
fn Divider.move_long_branches(edit self, step: Size) {
  children = @kept_children(step)
  if children.size < 2 or @size_together(step, children) <= @limits.max_steps { return }
  longest = children.max_by(child => @stretches[child].written_size())
  for child in children {
    is_long_branch =
      not @shape.is_meeting(child) and @stretches[child].written_size() > max_case_steps
    if is_long_branch and child != longest and @stands_alone(child) { @heads.add(child) }
  }
}
