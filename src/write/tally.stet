// Counts steps as they'd be written in one article.
import ../chart { Step }

const free_answers = 5

// What a step counts as when it's measured against `min_shared`, so that a long menu isn't copied.
pub fn weight_of(step: Step) -> Int { 1 + max(step.screen.answers.size - free_answers, 0) }

// An ending step is written once for all the instructions that lead to it, so those steps are kept
// as a set. The other two fields leave them out.
pub type Tally { other_steps: Size, other_weight: Int, ending_steps: Set<Size> }

pub fn Tally.empty() -> Tally {
  Tally { other_steps: 0, other_weight: 0, ending_steps: Set() }
}

// One step, and the ending steps that come right after it.
pub fn Tally.new(step: Step, ending_steps: [Size]) -> Tally {
  Tally { other_steps: 1, other_weight: weight_of(step), ending_steps: Set.of(ending_steps) }
}

// This is what `max_steps` limits, and is the length of a branch.
pub fn Tally.size(self) -> Int { @other_steps + @ending_steps.size }

// This is what `min_shared` is compared with.
pub fn Tally.weight(self) -> Int { @other_weight + @ending_steps.size }

pub fn Tally.add(edit self, take more: Tally) {
  @other_steps += more.other_steps
  @other_weight += more.other_weight

  // The smaller set goes into the larger, or a long chain would take quadratic time.
  if more.ending_steps.size > @ending_steps.size {
    swap(edit more.ending_steps, edit @ending_steps)
  }

  @ending_steps.add_all(more.ending_steps)
}

// The size that `add` would give. It takes time only for the endings of `more`.
pub fn Tally.size_with(self, more: Tally) -> Int {
  @size() + more.size() - more.ending_steps.count(ending => @ending_steps.has(ending))
}
