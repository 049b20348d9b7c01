// What's written once and what's repeated, when flows or answers share steps.
import random
import ../convert { convert }
import ../export { Export }
import ../output { Count, Limits }
import ../samples { DrawnStep, SmallCount, from_drawn, sketch }
import ../write/division

test "a shared ending is written once, under its own title" {
  var export = sketch("a>x b>x x>y y>z z", starts: "a b")
  export.sources[2].title = "Get help"
  expect convert(export, Limits { max_steps: 20, max_depth: 2 }, min_shared: 3)
      .map(page => page.text)
    == [
      "# Flow a\n\n1. A *Continue with [Get help](get-help.md).*\n",
      "# Flow b\n\n1. B *Continue with [Get help](get-help.md).*\n",
      "# Get help\n\n1. X\n\n2. Y\n\n3. Z *Stop here.*\n",
    ]
}

test "a short shared ending is repeated, with its warning" {
  var export = sketch("a>z b>z z", starts: "a b")
  export.chart.steps[2].screen.warnings = ["Hot."]
  pages = convert(export, Limits { max_steps: 20, max_depth: 2 }, min_shared: 3)
  expect pages.map(page => page.text) == [
    "# Flow a\n\n1. A\n\n2. **Warning:** Hot.\\\n   Z *Stop here.*\n",
    "# Flow b\n\n1. B\n\n2. **Warning:** Hot.\\\n   Z *Stop here.*\n",
  ]
}

test "a short shared ending is repeated, even if two answers lead to the rest of it" {
  export = sketch("a>x b>x x?y,y y>z z", starts: "a b")
  pages = convert(export, Limits { max_steps: 20, max_depth: 2 }, min_shared: 4)
  expect pages.map(page => page.file) == ["flow-a.md", "flow-b.md"]
}

// Gives each answer that leads to this ending a copy of it.
fn with_copies(take export: Export, ending: Size) -> Export {
  for at in 0..export.chart.steps.size {
    for way in 0..export.chart.steps[at].screen.answers.size {
      if export.chart.steps[at].next[way] != ending { continue }
      export.chart.steps[at].next[way] = export.chart.steps.size
      export.chart.steps.push(export.chart.steps[ending])
      export.sources.push(export.sources[ending])
    }
  }

  export
}

fn expect_same_with_copies(export: Export, ending: Size, limits: Limits, min_shared: Count) {
  copied = with_copies(export, ending)
  if division.head_steps(export.chart, limits, min_shared).has(ending) { return }
  if division.head_steps(copied.chart, limits, min_shared).has(ending) { return }
  expect convert(export, limits, min_shared).map(page => (page.file, page.text))
    == convert(copied, limits, min_shared).map(page => (page.file, page.text))
}

test "the articles are the same whether answers share an ending or each has a copy" (
  drawn: List<DrawnStep>,
  seed: u64,
  min_shared: SmallCount,
) {
  set_time_limit(120s)
  var export = from_drawn(drawn.first_items(40)), rng = random.new(seed)
  ending = export.chart.steps.size - 1
  for edit step in export.chart.steps {
    if step.is_question() and rng.below(2) == 0 { step.next[0] = ending }
  }

  for max_steps in [2, 4, 8, 16] {
    expect_same_with_copies(export, ending, Limits { max_steps, max_depth: 2 }, min_shared)
  }
}

// Drawn charts seldom have long branches that every reader leaves by one ending.
test "long branches give the same articles whether their answers share an ending or not" {
  steps = each(
    "ok a?b,m b>c c?ok,d d>e e?ok,f f?ok,ok m>n n?ok,o o>p p?ok,q q>r r>ok",
    "ok a?b,m b>c c?ok,d d>e e?ok,f f?ok,ok m>n n?ok,o o?p,q p>ok q>r r>ok",
    "ok a?b,m b?ok,c c?ok,x m?ok,x x?p,q p>r q>r r?ok,ok",
  )

  for max_steps in 1..=20 {
    for min_shared in 1..=8 {
      expect_same_with_copies(sketch(steps), 0, Limits { max_steps, max_depth: 2 }, min_shared)
    }
  }
}
