// A flowchart, as the reader of a troubleshooter experiences it.

// All that the reader sees at one step. Only a question has answers.
pub data Screen { warnings: List<Text> = [], text: Text, answers: List<Text> = [] }

// `next` has the step that each way on leads to, or none for a dead end. An instruction has one way
// on, a question has one for each answer, and an ending has none.
pub data Step { screen: Screen, next: List<Size?> }

pub fn Step.is_question(self) -> Bool { not @screen.answers.is_empty() }
pub fn Step.is_ending(self) -> Bool { @next.is_empty() }

// Steps refer to each other by their positions. Each flow has a start, and flows may share steps.
pub data Chart { steps: List<Step>, starts: List<Size> }

pub fn Chart.successors(self, at: Size) -> List<Size> { @steps[at].next.filter_map(next => next) }

pub fn Chart.successors_except(self, at: Size, left_out: Set<Size>) -> List<Size> {
  @steps[at].next.filter_map(next => if left_out.has(try next) { none } else { next })
}

// Whether every start and every way on, other than a dead end, is one of the chart's steps.
pub spec fn Chart.is_whole(self) -> Bool {
  (every start in @starts { start < @steps.size }) and every step in @steps {
    every next in step.next {
      if next is some(to) { to < @steps.size }
    }
  }
}

pub spec type Sight = screen(Screen) | dead_end

// What a reader sees, in order, if they start at `at` and take each of these ways in turn. The walk
// is over if a step has no such way.
pub spec fn walk(chart: Chart, at: Size?, ways: [Int]) -> [Sight] {
  decreases ways.size

  here = at else return [:dead_end]
  step = chart.steps.get(here) else return []
  way = ways.first() else return [:screen(step.screen)]
  next = step.next.get(way) else return [:screen(step.screen)]
  [:screen(step.screen)] + walk(chart, next, ways[1..])
}
