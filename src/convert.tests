import json
import random
import unicode
import ./chart { Screen }
import ./check/paragraphs { Document }
import ./export as exports
import ./plan { Planned }
import ./routes
import ./samples { DrawnStep, from_drawn, sketch }
import ./write/division

fn texts(steps: Str, starts: Str = "a", max_steps: Int = 20) -> List<Text> {
  convert(sketch(steps, starts), Limits { max_steps, max_depth: 2 }, min_shared: 3)
    .map(page => page.text)
}

test "a long flow goes on in a second part" {
  expect texts("a>b b>c c>d d", max_steps: 2) == [
    "# Flow a\n\n1. A\n\n2. B *Continue with [Flow a (part 2)](flow-a-part-2.md).*\n",
    "# Flow a (part 2)\n\n1. C\n\n2. D *Stop here.*\n",
  ]
}

test "a shared ending is written once, under its own title" {
  var export = sketch("a>x b>x x>y y>z z", starts: "a b")
  export.sources[2].title = "Get help"
  expect convert(export, Limits { max_steps: 20, max_depth: 2 }, min_shared: 3)
      .map(page => page.text)
    == [
      "# Flow a\n\n1. A *Continue with [Get help](get-help.md).*\n",
      "# Flow b\n\n1. B *Continue with [Get help](get-help.md).*\n",
      "# Get help\n\n1. X\n\n2. Y\n\n3. Z *Stop here.*\n",
    ]
}

test "a short shared ending is repeated, with its warning" {
  var export = sketch("a>z b>z z", starts: "a b")
  export.chart.steps[2].screen.warnings = ["Hot."]
  pages = convert(export, Limits { max_steps: 20, max_depth: 2 }, min_shared: 3)
  expect pages.map(page => page.text) == [
    "# Flow a\n\n1. A\n\n2. **Warning:** Hot.\\\n   Z *Stop here.*\n",
    "# Flow b\n\n1. B\n\n2. **Warning:** Hot.\\\n   Z *Stop here.*\n",
  ]
}

test "a short shared ending is repeated, even if two answers lead to the rest of it" {
  export = sketch("a>x b>x x?y,y y>z z", starts: "a b")
  pages = convert(export, Limits { max_steps: 20, max_depth: 2 }, min_shared: 4)
  expect pages.map(page => page.file) == ["flow-a.md", "flow-b.md"]
}

test "a flow that's called Next steps keeps its title and its file, and isn't counted" {
  var export = sketch("a>x b>x x>y y>z z", starts: "a b")
  export.flow_titles[0] = "Next steps"
  for edit step in export.chart.steps[..3] { step.screen.warnings = ["Hot."] }
  pages = convert(export, Limits { max_steps: 20, max_depth: 2 }, min_shared: 3)
  expect pages.map(page => "{page.file}: {page.text.cut('\n').0}")
    == ["next-steps.md: # Next steps", "flow-b.md: # Flow b", "next-steps-2.md: # Next steps (2)"]
}

test "flows that start at the same step each have an article" {
  expect texts("a", starts: "a a") == [
    "# Flow a\n\n1. A *Stop here.*\n",
    "# Flow a again\n\n*Continue with [Flow a](flow-a.md).*\n",
  ]
}

test "a link can lead to a file whose name isn't ASCII" {
  var export = sketch("a", starts: "a a")
  export.flow_titles[0] = "Écran (noir)"
  expect convert(export, Limits { max_steps: 1, max_depth: 1 }, min_shared: 1)[1].text
    == "# Flow a again\n\n*Continue with [Écran (noir)](écran-noir.md).*\n"
}

test "an unreachable step is left out, and a dead end says that it is one" {
  expect texts("a>gone b>a") == ["# Flow a\n\n1. A *This guide goes no further.*\n"]
}

test "branches that meet inside a case meet at a labeled step" {
  expect texts("a?b,d b?c,c c>d d>e e")[0].contains(`**1b.** <a id="step-1b"></a>C`)
}

test "the largest limits work, even with more paths than can be counted" {
  steps = List.filled_by(70, at => "s{at}?s{at + 1},s{at + 1}").join(" ") + " s70"
  most = Int.max_value()
  expect convert(
    sketch(steps, starts: "s0"),
    Limits { max_steps: most, max_depth: most },
    most,
  ).size == 1
}

// Gives every step the same warning, and returns what each article's warnings are written for.
fn warning_heads(steps: Str, max_steps: Int = 20) -> List<Text> {
  var export = sketch(steps)
  for edit step in export.chart.steps { step.screen.warnings = ["Hot."] }
  convert(export, Limits { max_steps, max_depth: 2 }, min_shared: 9).map(page => {
    page.text.split_text("**").filter(piece => piece.starts_with("Warning")).join(" ")
  })
}

test "a step that a link leads to keeps its warnings, and may begin a range" {
  expect warning_heads("a?b,d b>c c>d d>e e")
    == ["Warning: Warning (steps 1a and 1b): Warning (steps 2 and 3):"]

  expect warning_heads("a>b b>c c>d d>e e?c,")
    == ["Warning (steps 1 and 2): Warning (steps 3 to 5):"]

  expect warning_heads("a>b b>b") == ["Warning: Warning:"]
}

test "a link from another article ends a range too" {
  expect warning_heads("a>b b>c c>d d>e e>f f>g g>h h>b", max_steps: 4)
    == ["Warning: Warning (steps 2 to 4):", "Warning (steps 1 to 4):"]
}

test "a range ends with its article, and the next part gives the warnings again" {
  expect warning_heads("a>b b>c c>d d>e e", max_steps: 3)
    == ["Warning (steps 1 to 3):", "Warning (steps 1 and 2):"]
}

type SmallCount = Int where 1 <= it <= 4

// `convert` fails unless its articles are right, so these show that it never has to give up.
test "any chart converts" (drawn: List<DrawnStep>, max_depth: SmallCount, min_shared: SmallCount) {
  expect convert(
    from_drawn(drawn),
    Limits { max_steps: each(1, 3, 8, 1000), max_depth },
    min_shared,
  ) succeeds
}

// Titles that look like a later part's, like each other, or like those that the tool makes up.
const odd_titles: List<Text> = [
  "Next steps", "Next steps 2", "Fix", "Fix (part 2)", "Fix (part 02)", "(part 2)", "(", "1. *A*",
  "Two\nlines", ". Dot", "Écran", "???", "Fix (2)", "Fix (3)", "Fix (2) (part 2)",
  "Fix (part 2) (2)",
]

test "no title or text makes the check refuse good articles" (
  drawn: List<DrawnStep>,
  seed: u64,
  max_steps: SmallCount,
) {
  var export = from_drawn(drawn), rng = random.new(seed)

  // An export is refused if two flows' titles are alike.
  var unused = copy odd_titles
  for edit title in export.flow_titles {
    if not unused.is_empty() { title = unused.swap_remove(rng.below(unused.size)) }
  }

  for at in 0..export.sources.size {
    export.chart.steps[at].screen.text = odd_titles[rng.below(odd_titles.size)]
    export.sources[at].title = odd_titles.get(rng.below(2 * odd_titles.size))
  }

  expect convert(export, Limits { max_steps, max_depth: 2 }, min_shared: 1) succeeds
}

fn titles_of(export: Export, max_steps: Count) -> List<Text> {
  convert(export, Limits { max_steps, max_depth: 2 }, min_shared: 1)
    .map(page => paragraphs.parse(page.text).title)
}

// The titles that the test below draws from differ only in ASCII case and spaces.
fn plainly_numbered(name: Str, earlier: [Text]) -> Text {
  var title = copy name, number = 1
  while earlier.any(
    other => other.lower_ascii().words().list() == title.lower_ascii().words().list()
  ) {
    number += 1
    title = "{name} ({number})"
  }

  title
}

test "titles are numbered in the order written, and parts build on the final title" (
  drawn: List<DrawnStep>,
  seed: u64,
  max_steps: SmallCount,
) {
  names: List<Text> = ["Fix", "Fix (3)", "Fix (part 2)", "Fix (2) (part 2)", "Fix (2)"]
  var export = from_drawn(drawn), rng = random.new(seed)

  // Titles don't change the layout, so a run with ids for titles shows what each article is.
  export.flow_titles = List.filled_by(export.flow_titles.size, at => "flow {at}")
  for edit source in export.sources { source.title = source.id }
  ids = titles_of(export, max_steps)

  var unused = copy names
  for edit title in export.flow_titles {
    if not unused.is_empty() { title = unused.swap_remove(rng.below(unused.size)) }
  }

  for edit source in export.sources {
    name = names[rng.below(names.size)]
    source.title = if rng.below(2) == 0 { name } else { name.upper_ascii().replace(" ", "\n") }
  }

  var expected = copy export.flow_titles, are_made_up = export.flow_titles.map(_ => false)
  for id in ids[export.flow_titles.size..] {
    name = if id.cut_text(" (part ") is (whole, some(rest)) {
      "{expected[ids.find(whole) else panic("a first part comes first")]} (part {rest}"
    } else {
      export.sources.first_where(source => source.id == id)?.title
        else panic("each step has a title")
    }

    title = plainly_numbered(name, expected)
    are_made_up.push(id.contains(" (part ") or title != name)
    expected.push(title)
  }

  expect titles_of(export, max_steps) == expected
  pages = convert(export, Limits { max_steps, max_depth: 2 }, min_shared: 1)
  expect pages.map(page => page.to_name is not none) == are_made_up
}

// What a text can be trimmed or cut at, or that shows as nothing.
const odd_pieces: List<Text> = [
  "a",
  "1",
  " ",
  "\t",
  "\n",
  "\r\n",
  "\u{a0}",
  "\u{2028}",
  "\u{200b}",
  "\u{feff}",
  "\u{301}",
  ".",
  "?",
  "。",
]

// With --min-shared 1, the text is also cut down to the title of the shared step's article, which
// has to show.
fn expect_converts_unless_blank(text: Str) {
  source = `{"flows": [{"title": TEXT, "start": "a"}, {"title": "B", "start": "b"}], "steps": [`
    + `{"id": "a", "kind": "instruction", "text": TEXT, "warnings": [TEXT], "next": "z"},`
    + `{"id": "b", "kind": "question", "text": "B", "answers": [{"label": TEXT, "next": "z"}]},`
    + `{"id": "z", "kind": "ending", "text": TEXT}]}`

  is_blank = text.chars.all(c => c.is_space() or unicode.is_default_ignorable(c))
  export = exports.parse(source.replace("TEXT", json.quote(text))) catch e {
    expect e.message.ends_with("is blank") and is_blank
    return
  }

  expect not is_blank
  for title in titles_of(export, max_steps: 20) {
    expect title.chars.any(c => not c.is_space() and not unicode.is_default_ignorable(c))
  }
}

test "every text of three odd pieces converts, unless it's blank" {
  for first in odd_pieces {
    for second in odd_pieces {
      for third in odd_pieces { expect_converts_unless_blank(first + second + third) }
    }
  }
}

test "any longer text of odd pieces converts, unless it's blank" (picks: List<u8>) {
  expect_converts_unless_blank(picks.map(pick => odd_pieces[Int(pick) % odd_pieces.size]).join(""))
}

// A page's file name, and all of its text but the steps themselves, which `convert` has checked.
fn without_steps(page: Page) -> (Text, Document) {
  var document = paragraphs.parse(page.text)
  for edit paragraph in document.paragraphs {
    paragraph.warnings = []
    paragraph.scope = :this_step
    paragraph.text = ""
    paragraph.answer = none
  }

  (page.file, document)
}

// If any of a step's words got into a heading, a link or a file name, that would change with them.
test "a step that has warnings lends its words to nothing else" (
  drawn: List<DrawnStep>,
  max_depth: SmallCount,
  min_shared: SmallCount,
) {
  export = from_drawn(drawn)
  var reworded = copy export
  for edit step in reworded.chart.steps {
    if step.screen.warnings.is_empty() { continue }
    step.screen = Screen {
      warnings: step.screen.warnings.map(_ => "Back up first."),
      text: "Erase everything.",
      answers: List.filled_by(step.screen.answers.size, way => "Wipe disk {way}"),
    }
  }

  limits = Limits { max_steps: each(1, 3, 8, 1000), max_depth }
  expect convert(reworded, limits, min_shared).map(without_steps)
    == convert(export, limits, min_shared).map(without_steps)
}

// Most steps get the first list, so that there are long ranges. The others are nearly the same.
const warning_lists: List<List<Text>> = [["Hot.", "Wet."], ["Wet.", "Hot."], ["Hot."], ["hot."], []]

// A step's warnings are left out just if it can only be read right after a step with the same ones.
fn expect_warned_once(pages: [Page]) {
  for page in pages {
    all = paragraphs.parse(page.text).paragraphs
    for at, step in all {
      is_repeat = all.get(at - 1) is some(above)
        and not step.warnings.is_empty()
        and above.warnings == step.warnings
        and above.direction is none
        and not pages.any(other => other.text.contains("({page.file}#step-{step.label})"))
        and not page.text.contains("(#step-{step.label})")

      expect (step.scope == :covered) == is_repeat
    }
  }
}

test "repeated warnings are written once wherever they can be, and nothing else changes" (
  drawn: List<DrawnStep>,
  seed: u64,
  max_depth: SmallCount,
  min_shared: SmallCount,
) {
  set_time_limit(120s)
  var repeated = from_drawn(drawn), distinct = from_drawn(drawn), rng = random.new(seed)
  for at in 0..repeated.chart.steps.size {
    warnings = warning_lists.get(rng.below(4 * warning_lists.size)) else warning_lists[0]
    repeated.chart.steps[at].screen.warnings = warnings
    distinct.chart.steps[at].screen.warnings = warnings.map(warning => "{warning} {at}")
  }

  limits = Limits { max_steps: each(3, 8, 1000), max_depth }
  pages = convert(repeated, limits, min_shared)
  expect_warned_once(pages)
  expect pages.map(without_steps) == convert(distinct, limits, min_shared).map(without_steps)
}

// All that may follow a step's id, in a sketch of three steps with at most two answers each.
fn small_shapes() -> List<Text> {
  ways = ["a", "b", "c", ""]
  var shapes: List<Text> = [""]
  for first in ways {
    shapes.push(">{first}")
    for second in ways { shapes.push("?{first},{second}") }
  }

  shapes
}

test "every chart of three steps with one warning has it written once wherever it can be" {
  shapes = small_shapes()
  limits = Limits { max_steps: each(2, 20), max_depth: 2 }
  for a in shapes {
    for b in shapes {
      for c in shapes {
        var export = sketch("a{a} b{b} c{c}")
        for edit step in export.chart.steps { step.screen.warnings = ["Hot."] }
        expect_warned_once(convert(export, limits, min_shared: 2))
      }
    }
  }
}

test "every chart of three steps converts" {
  shapes = small_shapes()
  limits = Limits { max_steps: each(2, 20), max_depth: 2 }
  for a in shapes {
    for b in shapes {
      for c in shapes {
        expect convert(sketch("a{a} b{b} c{c}"), limits, min_shared: 2) succeeds
      }
    }
  }
}

test "a plan lays the articles out as more flows would" (
  drawn: List<DrawnStep>,
  picks: List<u8>,
  min_shared: SmallCount,
) {
  export = from_drawn(drawn)
  reached = routes.reachable_steps(export.chart).keys()
  var plan = Plan {}, more_flows = copy export
  for pick in picks.first_items(6) {
    start = reached[Int(pick) % reached.size]
    if more_flows.chart.starts.has(start) { continue }
    title = "STEP {start + 1}"  // Another article may have to give way to this.
    plan.articles.push(Planned { start, title })
    more_flows.chart.starts.push(start)
    more_flows.flow_titles.push(title)
  }

  limits = Limits { max_steps: each(1, 3, 20), max_depth: 2 }
  expect convert(export, limits, min_shared, plan) == convert(more_flows, limits, min_shared)
}

// Gives each answer that leads to this ending a copy of it.
fn with_copies(take export: Export, ending: Size) -> Export {
  for at in 0..export.chart.steps.size {
    for way in 0..export.chart.steps[at].screen.answers.size {
      if export.chart.steps[at].next[way] != ending { continue }
      export.chart.steps[at].next[way] = export.chart.steps.size
      export.chart.steps.push(export.chart.steps[ending])
      export.sources.push(export.sources[ending])
    }
  }

  export
}

fn expect_same_with_copies(export: Export, ending: Size, limits: Limits, min_shared: Count) {
  copied = with_copies(export, ending)
  if division.head_steps(export.chart, limits, min_shared).has(ending) { return }
  if division.head_steps(copied.chart, limits, min_shared).has(ending) { return }
  expect convert(export, limits, min_shared).map(page => (page.file, page.text))
    == convert(copied, limits, min_shared).map(page => (page.file, page.text))
}

test "the articles are the same whether answers share an ending or each has a copy" (
  drawn: List<DrawnStep>,
  seed: u64,
  min_shared: SmallCount,
) {
  set_time_limit(120s)
  var export = from_drawn(drawn.first_items(40)), rng = random.new(seed)
  ending = export.chart.steps.size - 1
  for edit step in export.chart.steps {
    if step.is_question() and rng.below(2) == 0 { step.next[0] = ending }
  }

  for max_steps in [2, 4, 8, 16] {
    expect_same_with_copies(export, ending, Limits { max_steps, max_depth: 2 }, min_shared)
  }
}

// Drawn charts seldom have long branches that every reader leaves by one ending.
test "long branches give the same articles whether their answers share an ending or not" {
  steps = each(
    "ok a?b,m b>c c?ok,d d>e e?ok,f f?ok,ok m>n n?ok,o o>p p?ok,q q>r r>ok",
    "ok a?b,m b>c c?ok,d d>e e?ok,f f?ok,ok m>n n?ok,o o?p,q p>ok q>r r>ok",
    "ok a?b,m b?ok,c c?ok,x m?ok,x x?p,q p>r q>r r?ok,ok",
  )

  for max_steps in 1..=20 {
    for min_shared in 1..=8 {
      expect_same_with_copies(sketch(steps), 0, Limits { max_steps, max_depth: 2 }, min_shared)
    }
  }
}
