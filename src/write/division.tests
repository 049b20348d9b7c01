import graph
import ../samples { DrawnStep, from_drawn, sketch }

// The steps of the chart that its articles start at.
pub fn head_steps(flowchart: Chart, limits: Limits, min_shared: Count) -> List<Size> {
  divided = divide(flowchart, limits, min_shared)
  divided.heads.map(head => divided.origins[head])
}

fn heads(steps: Str, starts: Str = "a", max_steps: Int = 20) -> Text {
  export = sketch(steps, starts)
  chosen = head_steps(export.chart, Limits { max_steps, max_depth: 2 }, min_shared: 3)
  chosen.map(step => export.sources[step].id).join(" ")
}

test "what two flows share is an article" {
  expect heads("a>x b>x x>y y>z z", starts: "a b") == "a b x"
}

test "where all branches meet, the article goes on, unless they've filled it" {
  steps = "a?b,c b>x c>x x>y y>z z"
  expect heads(steps) == "a"
  expect heads(steps, max_steps: 3) == "a x"
}

test "an ending that some branches share is an article, if it's long" {
  expect heads("a?b,c b?d,x c?e,x d e x>y y>z z") == "a x"
  expect heads("a?b,c b?d,x c?e,x d e x>z z") == "a"
}

test "a check that may fix the problem doesn't start a new article after it" {
  expect heads("a?b,d b?c,d c d?e,g e?f,g f g>h h") == "a"
}

test "a stretch that sends the reader back stays where it is" {
  expect heads("a>b b?c,d c?e,x d?f,x e f x>y y>z z>b") == "a"
}

test "a stretch may start the flow over, or loop by itself, and still be an article" {
  expect heads("a?b,c b?d,x c?e,x d e x>y y>z z?x,a") == "a x"
}

test "a long branch is an article only if there's no room for it" {
  steps = "a?b,m b>c c>d d>e e>f f>g g m>n n>o o>p p>q q>r r>s s"
  expect heads(steps, max_steps: 14) == "a"
  expect heads(steps, max_steps: 13) == "a b"
}

test "a short ending isn't an article, even if flows share it" {
  expect heads("a>y b>y y>z z", starts: "a b") == "a b"
  expect heads("a>w b>w c>x w>x x>y y>z z", starts: "a b c") == "a b c x"
}

test "a shared ending may finish with a step that others use too" {
  expect heads("a?b,c b?d,w c?z,w d>z w>x x>y y>z z") == "a w"
}

// A question whose answers all lead to one step.
fn menu(id: Str, answer_count: Size, target: Str) -> Text {
  "{id}?" + List.filled(answer_count, "{target}").join(",")
}

test "a menu that branches of one flow share is an article, if it has enough answers" {
  expect heads("a?b,c b?d,x c?e,x d e {menu("x", 6, "a")}") == "a"
  expect heads("a?b,c b?d,x c?e,x d e {menu("x", 7, "a")}") == "a x"
}

test "a menu's answers count toward the stretch that leads to it" {
  expect heads("a>x b>x x>y {menu("y", 5, "a")}", starts: "a b") == "a b"
  expect heads("a>x b>x x>y {menu("y", 6, "a")}", starts: "a b") == "a b x"
  expect heads("a?b,c b?d,x c?e,x d e x>y {menu("y", 5, "a")}") == "a"
  expect heads("a?b,c b?d,x c?e,x d e x>y {menu("y", 6, "a")}") == "a x"
}

test "answers don't count toward --max-steps, or toward the length of a branch" {
  long = "m>n n>o o>p p>q q>r r>s s"
  expect heads("a?b,m b>c c>d d>e e>f f>g {menu("g", 20, "a")} {long}", max_steps: 14) == "a"
  expect heads("a?b,m {menu("b", 20, "a")} {long}", max_steps: 3) == "a"
  expect heads("a?b,c {menu("b", 20, "x")} c>x x>y y>z z", max_steps: 4) == "a"
}

// How many steps the article has from this one on, with one more for each answer after a fifth.
fn written_size(written: Separated, from: Size) -> Size {
  steps = graph.reachable([from], at => {
    written.chart.successors(at).filter(next => not written.heads.has(next))
  })

  var size = steps.size
  for at in steps {
    for way in 0..written.chart.steps[at].screen.answers.size {
      if way >= 5 { size += 1 }
    }
  }

  size
}

type MinShared = Int where 1 <= it <= 24

// There are no loops here and there's room for every branch, so only length makes an article.
test "no shared article is shorter than --min-shared, and nothing so long is repeated" (
  drawn: List<DrawnStep>,
  min_shared: MinShared,
) {
  var flowchart = from_drawn(drawn.first_items(30)).chart
  for at, edit step in flowchart.steps {
    for edit next in step.next {
      if next is some(to) and to <= at { next = at + 1 }
    }
  }

  // Two more flows share all that comes after the first step.
  for _ in 0..2 {
    flowchart.starts.push(flowchart.steps.size)
    flowchart.steps.push(flowchart.steps[0])
  }

  written = divide(flowchart, Limits { max_steps: 1000, max_depth: 2 }, min_shared)
  for at, origin in written.origins {
    if written.heads.has(at) and not flowchart.starts.has(origin) {
      expect written_size(written, at) >= min_shared
    }

    // An answer repeats an ending step whatever the limit.
    is_repeated = written.origins.count(other => other == origin) > 1
    if is_repeated and not flowchart.steps[origin].is_ending() {
      expect written_size(written, at) < min_shared
    }
  }
}

// Another flow leads to `common` too, and a third starts at `linked`.
type Ending = plain | common | linked

const other_steps = "plain common linked z>common"
const flow_starts = "a z linked"

// A step of a branch. An answer may leave it for an ending, at once or after one instruction.
type Rung = instruction | answer(Ending) | aside(Ending)
data DrawnBranch { rungs: List<Rung>, last: Ending }

// Its first step is `name` and 0.
fn DrawnBranch.steps(self, name: Str) -> Text {
  rungs = @rungs.first_items(6)
  var steps = ""
  for at, rung in rungs {
    (id, next) = ("{name}{at}", "{name}{at + 1}")
    steps.add(match rung {
      :instruction => "{id}>{next} "
      :answer(ending) => "{id}?{ending.name},{next} "
      :aside(ending) => "{id}?{id}x,{next} {id}x>{ending.name} "
    })
  }

  steps + "{name}{rungs.size}>{@last.name}"
}

// How many steps would be written in an article that started at this one.
fn size_as_article(steps: Str, id: Str) -> Size {
  flowchart = sketch(steps, "{id} {flow_starts}").chart
  starts = Set.of(flowchart.starts)
  written_size(repeats.separate(repeats.copy_replies(flowchart, starts), starts), 0)
}

test "branches are measured as they'd be written, whatever leads to their endings" (
  b: DrawnBranch,
  c: DrawnBranch,
  d: DrawnBranch,
) {
  steps = "a?b0,c0,d0 {b.steps("b")} {c.steps("c")} {d.steps("d")} {other_steps}"
  total = size_as_article(steps, "a")
  expect heads(steps, flow_starts, max_steps: total) == flow_starts

  branches: List<Text> = ["b0", "c0", "d0"]
  longest = branches.max_by(id => size_as_article(steps, id))
  moved = branches.filter(id => id != longest and size_as_article(steps, id) > 5)
  expect heads(steps, flow_starts, max_steps: total - 1)
    == flow_starts + moved.map(id => " {id}").join("")
}

test "a shared ending is measured as it would be written, whatever leads to its last steps" (
  shared_part: DrawnBranch,
  way_out: Ending,
  other: DrawnBranch,
) {
  steps = "a?b,c,d0 b?{way_out.name},s0 c?{way_out.name},s0 "
    + "{shared_part.steps("s")} {other.steps("d")} {other_steps}"

  size = size_as_article(steps, "s0")
  export = sketch(steps, flow_starts)
  for min_shared in size..=size + 1 {
    chosen = head_steps(export.chart, Limits { max_steps: 1000, max_depth: 2 }, min_shared)
    expect chosen.any(step => export.sources[step].id == "s0") == (min_shared == size)
  }
}
