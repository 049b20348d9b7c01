// Puts steps in reading order, and decides which branches are indented under their cases.
import ../chart { Chart }
import ../output { Limits }
import ./article { Entry }
import ./shape { Shape }

// With more steps than this in a case, the reader loses sight of the question.
pub const max_case_steps = 5

// How a step's children are laid out. `size` counts the steps in all of that, and `height` the
// levels of cases that it needs.
data Block {
  indented: List<Size> = [],
  following: List<Size> = [],
  size: Size = 1,
  height: Size = 0,
}

// Returns the entries for each of `heads`, which are the steps that articles start at. They have to
// include every step that has no parent. A numbered step and its cases fit in one article, but the
// whole list may not.
pub fn outline(chart: Chart, heads: Set<Size>, limits: Limits) -> List<List<Entry>> {
  shape = Shape(chart)
  var blocks = List.filled(chart.steps.size, Block {})
  for step in reverse shape.order {
    children = shape.children(step).filter(child => not heads.has(child))
    var block = if chart.steps[step].is_question() {
      arrange_question(shape, children, blocks, limits)
    } else {
      Block { following: children }
    }

    for child in block.following {
      block.size += blocks[child].size
      block.height = max(block.height, blocks[child].height)
    }

    blocks[step] = block
  }

  heads.map(head => list_entries(chart, blocks, head, 0))
}

// The result's size and height don't yet include what follows.
fn arrange_question(shape: Shape, children: [Size], blocks: [Block], limits: Limits) -> Block {
  // If there's only one branch to speak of, it's the main line, and isn't indented.
  has_main_line = not children.any(child => shape.is_meeting(child))
    and children.count(child => blocks[child].size > 1) == 1

  var block = Block { height: 1 }
  for child in children {
    branch = blocks[child]
    can_indent = not shape.is_meeting(child)
      and branch.size <= (if has_main_line { 1 } else { max_case_steps })
      and branch.height < limits.max_depth
      and block.size + branch.size <= limits.max_steps

    if can_indent {
      block.indented.push(child)
      block.size += branch.size
      block.height = max(block.height, branch.height + 1)
    } else {
      block.following.push(child)
    }
  }

  block
}

// Only indented branches recurse, and those are small.
fn list_entries(chart: Chart, blocks: [Block], first: Size, depth: Size) -> List<Entry> {
  var entries = List<Entry>(), pending: List<Size> = [first]
  while pending.pop() is some(step) {
    entries.push(Entry { depth, step })
    indented = Set.of(blocks[step].indented)
    for way in 0..chart.steps[step].screen.answers.size {
      entries.push(Entry { depth: depth + 1, step, way })
      if chart.steps[step].next[way] is some(target) and indented.has(target) {
        entries.append(list_entries(chart, blocks, target, depth + 1))
      }
    }

    pending.append(blocks[step].following.reversed())
  }

  entries
}
