// Where a step's warnings are written, and that its words never get ahead of them.
import random
import ../chart { Screen }
import ../check/paragraphs { Document }
import ../convert { convert }
import ../output { Limits, Page }
import ../samples { DrawnStep, SmallCount, every_chart_of_three_steps, from_drawn, sketch }

// Gives every step the same warning, and returns what each article's warnings are written for.
fn warning_heads(steps: Str, max_steps: Int = 20) -> List<Text> {
  var export = sketch(steps)
  for edit step in export.chart.steps { step.screen.warnings = ["Hot."] }
  convert(export, Limits { max_steps, max_depth: 2 }, min_shared: 9).map(page => {
    page.text.split_text("**").filter(piece => piece.starts_with("Warning")).join(" ")
  })
}

test "a step that a link leads to keeps its warnings, and may begin a range" {
  expect warning_heads("a?b,d b>c c>d d>e e")
    == ["Warning: Warning (steps 1a and 1b): Warning (steps 2 and 3):"]

  expect warning_heads("a>b b>c c>d d>e e?c,")
    == ["Warning (steps 1 and 2): Warning (steps 3 to 5):"]

  expect warning_heads("a>b b>b") == ["Warning: Warning:"]
}

test "a link from another article ends a range too" {
  expect warning_heads("a>b b>c c>d d>e e>f f>g g>h h>b", max_steps: 4)
    == ["Warning: Warning (steps 2 to 4):", "Warning (steps 1 to 4):"]
}

test "a range ends with its article, and the next part gives the warnings again" {
  expect warning_heads("a>b b>c c>d d>e e", max_steps: 3)
    == ["Warning (steps 1 to 3):", "Warning (steps 1 and 2):"]
}

// A page's file name, and all of its text but the steps themselves, which `convert` has checked.
fn without_steps(page: Page) -> (Text, Document) {
  var document = paragraphs.parse(page.text)
  for edit paragraph in document.paragraphs {
    paragraph.warnings = []
    paragraph.scope = :this_step
    paragraph.text = ""
    paragraph.answer = none
  }

  (page.file, document)
}

// If any of a step's words got into a heading, a link or a file name, that would change with them.
test "a step that has warnings lends its words to nothing else" (
  drawn: List<DrawnStep>,
  max_depth: SmallCount,
  min_shared: SmallCount,
) {
  export = from_drawn(drawn)
  var reworded = copy export
  for edit step in reworded.chart.steps {
    if step.screen.warnings.is_empty() { continue }
    step.screen = Screen {
      warnings: step.screen.warnings.map(_ => "Back up first."),
      text: "Erase everything.",
      answers: List.filled_by(step.screen.answers.size, way => "Wipe disk {way}"),
    }
  }

  limits = Limits { max_steps: each(1, 3, 8, 1000), max_depth }
  expect convert(reworded, limits, min_shared).map(without_steps)
    == convert(export, limits, min_shared).map(without_steps)
}

// Most steps get the first list, so that there are long ranges. The others are nearly the same.
const warning_lists: List<List<Text>> = [["Hot.", "Wet."], ["Wet.", "Hot."], ["Hot."], ["hot."], []]

// A step's warnings are left out just if it can only be read right after a step with the same ones.
fn expect_warned_once(pages: [Page]) {
  for page in pages {
    all = paragraphs.parse(page.text).paragraphs
    for at, step in all {
      is_repeat = all.get(at - 1) is some(above)
        and not step.warnings.is_empty()
        and above.warnings == step.warnings
        and above.direction is none
        and not pages.any(other => other.text.contains("({page.file}#step-{step.label})"))
        and not page.text.contains("(#step-{step.label})")

      expect (step.scope == :covered) == is_repeat
    }
  }
}

test "repeated warnings are written once wherever they can be, and nothing else changes" (
  drawn: List<DrawnStep>,
  seed: u64,
  max_depth: SmallCount,
  min_shared: SmallCount,
) {
  set_time_limit(120s)
  var repeated = from_drawn(drawn), distinct = from_drawn(drawn), rng = random.new(seed)
  for at in 0..repeated.chart.steps.size {
    warnings = warning_lists.get(rng.below(4 * warning_lists.size)) else warning_lists[0]
    repeated.chart.steps[at].screen.warnings = warnings
    distinct.chart.steps[at].screen.warnings = warnings.map(warning => "{warning} {at}")
  }

  limits = Limits { max_steps: each(3, 8, 1000), max_depth }
  pages = convert(repeated, limits, min_shared)
  expect_warned_once(pages)
  expect pages.map(without_steps) == convert(distinct, limits, min_shared).map(without_steps)
}

test "every chart of three steps with one warning has it written once wherever it can be" {
  limits = Limits { max_steps: each(2, 20), max_depth: 2 }
  var charts = every_chart_of_three_steps()
  for edit export in charts {
    for edit step in export.chart.steps { step.screen.warnings = ["Hot."] }
    expect_warned_once(convert(export, limits, min_shared: 2))
  }
}
