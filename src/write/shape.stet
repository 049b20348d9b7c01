// Finds where a chart's branches meet.
//
// A step dominates another if every way to the other passes through it. A step's parent is the
// nearest one that dominates it, so the parent of a step where branches meet is the question where
// they parted. Flows' starts have no parent, and nor do the steps where different flows meet.
import graph { Dominators, Graph }
import ../chart { Chart }

pub type Shape {
  // The steps that can be reached. Each comes before those that it leads to, apart from loops.
  pub readonly order: List<Size>,
  ranks: Map<Size, Size>,
  dominators: Dominators,
  root: Size,  // One more node after the steps, which leads to every start.
  ways_in: List<Size>,
}

pub fn Shape.new(chart: Chart) -> Shape {
  root = chart.steps.size

  // The search takes the last way first, so that its reverse has answers in their own order.
  edges = Graph.filled_by(root + 1, (edges, at) => {
    targets = if at == root { chart.starts } else { chart.successors(at) }
    edges.add_all(targets.reversed())
  })

  dominators = edges.dominators(root)
  order = edges.postorder([root]).reversed()[1..].map(step => Size(step))
  var ranks = Map<Size, Size>(), ways_in = List<Size>.filled(root, 0)
  for rank, step in order {
    ranks[step] = rank
    for target in edges.successors(step) {
      if not dominators.dominates(target, step) { ways_in[target] += 1 }
    }
  }

  Shape { order, ranks, dominators, root, ways_in }
}

// Whether several ways lead to this step. A loop's way back to its own first step doesn't count.
pub fn Shape.is_meeting(self, step: Size) -> Bool { @ways_in[step] > 1 }

pub fn Shape.parent(self, step: Size) -> Size? {
  parent = try @dominators.immediate_dominator(step)
  if parent == @root { none } else { parent }
}

// The first steps of a step's own branches, and then the steps where those meet.
pub fn Shape.children(self, step: Size) -> List<Size> {
  children = @dominators.tree.successors(step).map(child => Size(child))
  children.sorted_by(child => (@is_meeting(child), @ranks[child]))
}

// A step's position in `order`, which is after all the steps that dominate it.
pub fn Shape.rank(self, step: Size) -> Size { @ranks[step] }

// For a way from one step to another, the rank of the nearest step that dominates both, or -1 if
// none does.
pub fn Shape.scope_of(self, from: Size, to: Size) -> Int {
  if @dominators.dominates(to, from) { return @rank(to) }
  if @parent(to) is some(parent) { @rank(parent) } else { -1 }
}
