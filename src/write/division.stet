// Divides a chart into articles. The steps that they start at are called heads.
//
// Apart from a flow's start, a step is a head for one of three reasons, each with its own measure.
// - Different flows meet there, and it doesn't begin one of the `ShortEndings`, which are repeated.
// - One flow's branches meet there, the weight of its stretch's `Tally` is at least `min_shared`,
//   and `Meetings` says that the numbering shouldn't just go on.
// - It begins a long branch, and the size of its question's `Tally` is over `max_steps`.
import ../chart { Chart }
import ../output { Count, Limits }
import ./meetings { Meetings }
import ./outline { max_case_steps }
import ./repeats { Separated }
import ./shape { Shape }
import ./short_endings { ShortEndings }
import ./tally { Tally }

// The flows' starts are the first of the result's heads.
pub fn divide(take chart: Chart, limits: Limits, min_shared: Count) -> Separated {
  // The ending steps are decided first. Each answer then gets a copy of one that starts no article,
  // so it can make no difference to the rest whether answers shared it.
  first_heads = Set.of(chart.starts + shared_ending_steps(chart, limits, min_shared))
  unshared = repeats.copy_replies(chart, first_heads)
  repeats.separate(unshared, choose_heads(unshared.chart, limits, min_shared, first_heads))
}

// The ending steps that are articles by themselves. This is `is_shared_article` for a stretch of
// one step, which leads nowhere and so needs no measuring.
fn shared_ending_steps(chart: Chart, limits: Limits, min_shared: Count) -> List<Size> {
  // An ending step has no answers, so it weighs 1, and is too short for any higher `min_shared`.
  if min_shared > 1 { return [] }

  shape = Shape(chart)
  meetings = Meetings(chart, shape, limits.max_steps)
  shape.order.filter(
    step => chart.steps[step].is_ending()
      and (shape.parent(step) is none or meetings.is_break(step, meets_again: false))
  )
}

// Returns all the heads, in reading order after the flows' starts. Only a short ending can be
// reached from more than one of them without passing another.
fn choose_heads(
  chart: Chart,
  limits: Limits,
  min_shared: Count,
  take first_heads: Set<Size>,
) -> Set<Size> {
  shape = Shape(chart)
  var divider = Divider {
    chart,
    shape,
    max_steps: limits.max_steps,
    min_shared,
    meetings: Meetings(chart, shape, limits.max_steps),
    short_endings: ShortEndings(chart, min_shared),
    stretches: List.filled(chart.steps.size, Stretch {}),
    heads: first_heads,
  }

  for step in reverse shape.order { divider.visit(step) }
  Set.of(chart.starts + shape.order.filter(step => divider.heads.has(step)))
}

// A step together with the steps that it dominates, and the ending steps that they lead to. Those
// are written with it whatever else leads to them, so several stretches may have the same one.
data Stretch {
  // This leaves out what has moved to other articles. The stretch around this one takes it over.
  tally: Tally = Tally.empty(),
  meets_again: Bool = false,  // Whether branches meet later in it, other than at an ending step.

  // The nearest step that dominates all that it leads to, apart from other articles and short
  // endings, as a rank in the shape's order. If that's its own first step, then nobody has to come
  // back from it.
  scope: Int = 0,
}

type Divider {
  chart: read Chart,
  shape: read Shape,
  max_steps: Count,
  min_shared: Count,
  meetings: Meetings,
  short_endings: ShortEndings,
  stretches: List<Stretch>,
  heads: Set<Size>,
}

// Steps are visited from the last to the first, so each comes after all that it dominates.
fn Divider.visit(edit self, step: Size) {
  if @is_ending(step) { return @short_endings.weigh(step, @heads) }

  // Ending steps are left out here, since they're counted with the steps that lead to them.
  var children = @shape.children(step)
  children.retain(child => not @is_ending(child))
  meets_again = children.any(child => @shape.is_meeting(child) or @stretches[child].meets_again)
  children.retain(child => not @heads.has(child))

  // This comes before the rest, since it may make some of the children heads.
  kept = @keep_what_fits(step, children)
  @short_endings.weigh(step, @heads)
  @stretches[step] = Stretch { tally: kept, meets_again, scope: @scope_from(step, children) }
  if @is_shared_article(step) { @heads.add(step) }
}

fn Divider.is_ending(self, step: Size) -> Bool { @chart.steps[step].is_ending() }

// Returns the tally of a step and of what stays with it. If its branches don't fit in one article,
// the longest stays, and the other long ones become heads.
fn Divider.keep_what_fits(edit self, step: Size, branches: [Size]) -> Tally {
  ending_steps = @chart.successors_except(step, @heads).filter(target => @is_ending(target))
  longest = branches.max_by(branch => @stretches[branch].tally.size())
  var kept = Tally(@chart.steps[step], ending_steps)
  var spare = Tally.empty()
  var spare_heads = List<Size>()
  for branch in branches {
    is_spare = branch != longest and @is_long_branch(branch)
    counted = replace(edit @stretches[branch].tally, Tally.empty())
    if is_spare {
      spare.add(counted)
      spare_heads.push(branch)
    } else {
      kept.add(counted)
    }
  }

  if kept.size_with(spare) <= @max_steps { kept.add(spare) } else { @heads.extend(spare_heads) }
  kept
}

fn Divider.is_long_branch(self, step: Size) -> Bool {
  not @shape.is_meeting(step)
    and @stretches[step].tally.size() > max_case_steps
    and @stands_alone(step)
}

fn Divider.scope_from(self, step: Size, children: [Size]) -> Int {
  var scope: Int = @shape.rank(step)
  for target in @chart.successors_except(step, @heads) {
    if not @short_endings.start_at(target) { scope = min(scope, @shape.scope_of(step, target)) }
  }

  for child in children {
    if not @heads.has(child) { scope = min(scope, @stretches[child].scope) }
  }

  scope
}

// Whether nobody has to come back from a step's stretch.
fn Divider.stands_alone(self, step: Size) -> Bool { @stretches[step].scope == @shape.rank(step) }

fn Divider.is_shared_article(self, step: Size) -> Bool {
  if @shape.parent(step) is none { return not @short_endings.start_at(step) }  // Flows meet here.
  stretch = @stretches[step]
  stretch.tally.weight() >= @min_shared
    and @stands_alone(step)
    and @meetings.is_break(step, stretch.meets_again)
}
