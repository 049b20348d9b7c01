import ../plan { Planned }
import ../samples { sketch }

const page = """
  # Flow a

  1. <a id="step-1"></a>**Warning:** Hot.\\
     A

  2. <a id="step-2"></a>B

     - **Yes:** C *Stop here.*

     - **No:**

       **2a.** D

       - **Yes:** C *Stop here.*

       - **No:** *Go back to [step 1](#step-1).*

  """

fn verdict(text: Str, max_steps: Int = 5, max_depth: Int = 2) -> Text {
  var original = sketch("a>b b?c,d c d?c,a")
  original.chart.steps[0].screen.warnings = ["Hot."]
  verify(original, Limits { max_steps, max_depth }, [Page { file: "flow-a.md", text }]) catch e {
    return e.reason
  }

  "passed"
}

test "faithful articles pass, even if they repeat a step" { expect verdict(page) == "passed" }

test "each limit is exact" {
  expect verdict(page, max_steps: 4) == "an article is too long"
  expect verdict(page, max_depth: 1) == "an article nests too deeply"
}

table Slip           | from: Str                      | to: Str {
  lost_warning       | "**Warning:** Hot.\\\n   "     | ""
  warning_as_text    | "**Warning:** Hot.\\\n   "     | "Hot.<br>"
  other_text         | "D"                            | "E"
  other_answer       | "**No:** *Go"                  | "**Never:** *Go"
  lost_case          | "\n\n     - **No:** *Go back to [step 1](#step-1).*" | ""
  skipped_step       | "[step 1](#step-1)"            | "[step 2](#step-2)"
  new_dead_end       | "Go back to [step 1](#step-1)" | "This guide goes no further"
  ending_as_dead_end | "Stop here"                    | "This guide goes no further"
  extra_step         | "(#step-1).*"                  | "(#step-1).*\n\n3. C *Stop here.*"
}

test "any change to what the reader sees is caught" {
  slip = each(Slip.all)
  expect verdict(page.replace(slip.from, slip.to), max_steps: 6)
    == "the articles don't lead through the same steps as the flows"
}

test "a broken link is caught" {
  expect verdict(page.replace("(#step-1)", "(#top)")) == "flow-a.md: there's no anchor top"
  expect verdict(page.replace("[step 1]", "[step 2]"))
    == "flow-a.md: the link to step 1 says step 2"
}

// Steps a and b of the export have a warning, and c leads back to `target`, which is step `number`.
fn range_verdict(range: Str, target: Str = "a", number: Int = 1) -> Text {
  var export = sketch("a>b b>c c>{target}")
  for edit step in export.chart.steps[..2] { step.screen.warnings = ["Hot."] }
  text = "# Flow a\n\n1. **Warning{range}:** Hot.\\\n   A\n\n2. B\n\n"
    + "3. C *Go back to [step {number}](#step-{number}).*\n"

  anchored = text.replace("\n{number}. ", "\n{number}. <a id=\"step-{number}\"></a>")
  pages = [Page { file: "flow-a.md", text: anchored }]
  verify(export, Limits { max_steps: 3, max_depth: 1 }, pages) catch e { return e.reason }
  "passed"
}

test "a range has to name just the steps that have its warning" {
  expect range_verdict(" (steps 1 and 2)") == "passed"
  expect range_verdict(each("", " (steps 1 to 3)"))
    == "the articles don't lead through the same steps as the flows"
}

test "a link to a step whose warning is left out is caught" {
  expect range_verdict(" (steps 1 and 2)", "b", 2) == "a link can lead past a warning"
}

// A page with one step, which is an ending.
fn ending(file: Str, title: Str, step: Str) -> Page {
  Page { file, text: "# {title}\n\n1. {step} *Stop here.*\n" }
}

test "articles can't have each other's flow titles" {
  export = sketch("a b", starts: "a b")
  limits = Limits { max_steps: 1, max_depth: 1 }
  right = [ending("flow-a.md", "Flow a", "A"), ending("flow-b.md", "Flow b", "B")]
  swapped = [ending("flow-b.md", "Flow b", "A"), ending("flow-a.md", "Flow a", "B")]
  expect verify(export, limits, right) succeeds
  expect verify(export, limits, swapped) fails Mismatch {
    reason: "a flow's article doesn't have its title",
  }
}

// Flow a goes on to step b, in an article that has this title and file.
fn title_verdict(export: Export, title: Str, file: Str, to_name: Size? = 1) -> Text {
  warnings = export.chart.steps[1].screen.warnings.map(text => "**Warning:** {text}\\\n   ")
  pages = [
    Page { file: "flow-a.md", text: "# Flow a\n\n1. A *Continue with [{title}]({file}).*\n" },
    Page { ..ending(file, title, warnings.join("") + "B"), to_name },
  ]

  verify(export, Limits { max_steps: 1, max_depth: 1 }, pages) catch e { return e.reason }
  "passed"
}

const misnamed = "an article isn't named for its first step"

fn with_warning() -> Export {
  var export = sketch("a>b b")
  export.chart.steps[1].screen.warnings = ["Hot."]
  export
}

test "only a step without warnings may lend its words to a title" {
  expect title_verdict(sketch("a>b b"), "B", "b.md") == "passed"
  expect title_verdict(with_warning(), "Next steps", "next-steps.md") == "passed"
  expect title_verdict(with_warning(), "Next steps 2", "next-steps-2.md") == "passed"
  expect title_verdict(with_warning(), "Flow a (part 2)", "flow-a-part-2.md") == "passed"

  title = each("B", "Hot.", "Next steps B", "B (part 2)", "Flow a (part B)", "Flow a (part 2) B")
  expect title_verdict(with_warning(), title, "x.md") == misnamed
}

test "an article can't take another step's or a flow's name" {
  var export = sketch("a>b b")
  export.sources[0].title = "Start"
  expect title_verdict(export, each("A", "Start", "Flow a", "Next steps"), "x.md") == misnamed
}

test "a title that an editor gave has to be used" {
  var export = with_warning()
  export.sources[1].title = "B"
  expect title_verdict(export, "B", "b.md") == "passed"
  expect title_verdict(export, "Next steps", "next-steps.md") == misnamed
}

test "a file name can't have words that its title doesn't" {
  expect title_verdict(with_warning(), "Next steps", each("b.md", "next-steps-b.md"))
    == "a file isn't named after its title"
}

test "a title that's like an earlier one has to have a number, and no other may" {
  var export = sketch("a>b b")
  expect title_verdict(export, "B (2)", "b-2.md") == misnamed
  export.sources[1].title = "FLOW  A"
  expect title_verdict(export, "FLOW  A", "flow-a-2.md")
    == "two articles have titles that are alike"
  expect title_verdict(export, "FLOW  A (2)", "flow-a-2.md") == "passed"
  expect title_verdict(export, each("Flow a (2)", "FLOW  A (B)", "FLOW  A (2) B"), "x.md")
    == misnamed
}

// The plan is for an article called "Mine" at step c. `first` is the rest of flow a's article, and
// `second` is the whole of the other.
fn plan_verdict(first: Str, second: Str) -> Text {
  pages = [
    Page { file: "flow-a.md", text: "# Flow a\n\n1. A\n\n   - **Yes:** {first}\n" },
    Page { file: "mine.md", text: "{second}\n" },
  ]

  var export = sketch("a?b,c b c")
  export.chart.steps[1].screen.text = "C"  // Only the way there tells b from c.
  plan = Plan { articles: [Planned { start: 2, title: "Mine" }] }
  verify(export, Limits { max_steps: 9, max_depth: 2 }, pages, plan) catch e { return e.reason }

  "passed"
}

test "a planned article has to begin at its own step, and have its title" {
  link = "*Continue with [Mine](mine.md).*"
  right = "C *Stop here.*\n\n   - **No:** {link}"
  mine = "# Mine\n\n1. C *Stop here.*"
  expect plan_verdict(right, mine) == "passed"
  expect plan_verdict(right.replace("Mine", "MINE"), mine.replace("Mine", "MINE"))
    == "a planned article doesn't have its title"
  expect plan_verdict("{link}\n\n   - **No:** C *Stop here.*", mine)
    == "a planned article doesn't begin at its step"
  expect plan_verdict(
    "C *Stop here.*\n\n   - **No:**\n\n     **1a.** <a id=\"step-1a\"></a>C *Stop here.*",
    "# Mine\n\n*Continue with [step 1a of Flow a](flow-a.md#step-1a).*",
  ) == "a planned article doesn't begin at its step"
}

test "a planned step has an article, and is written nowhere else" {
  export = sketch("a?b,b b")
  limits = Limits { max_steps: 9, max_depth: 2 }
  plan = Plan { articles: [Planned { start: 1, title: "Mine" }] }
  front = "# Flow a\n\n1. A\n\n   - **Yes:** B *Stop here.*\n\n   - **No:** "
  expect verify(
    export,
    limits,
    [Page { file: "flow-a.md", text: front + "B *Stop here.*\n" }],
    plan,
  ) fails Mismatch { reason: "a flow or a planned step has no article" }

  pages = [
    Page { file: "flow-a.md", text: front + "*Continue with [Mine](mine.md).*\n" },
    ending("mine.md", "Mine", "B"),
  ]

  expect verify(export, limits, pages, plan) fails Mismatch {
    reason: "a planned step is written twice",
  }
}

test "a given file name has to be used, and only for its own article" {
  export = sketch("a")
  limits = Limits { max_steps: 1, max_depth: 1 }
  var plan = Plan {}
  plan.files.all.add("flow-a.md")
  expect verify(export, limits, [ending("flow-a-2.md", "Flow a", "A")], plan) succeeds
  expect verify(export, limits, [ending("flow-a.md", "Flow a", "A")], plan) fails Mismatch { .. }

  plan.files.all.add("mine.md")
  plan.files.of_article[0] = "mine.md"
  expect verify(export, limits, [ending("mine.md", "Flow a", "A")], plan) succeeds
  expect verify(export, limits, [ending("flow-a-2.md", "Flow a", "A")], plan) fails Mismatch { .. }
}

const mislisted = "the list of what's left to name is wrong"

test "a made-up title has to be left to name, at its article's first step" {
  var export = sketch("a>b b")
  expect title_verdict(export, "B", "b.md", to_name: none) == mislisted
  expect title_verdict(export, "B", "b.md", to_name: 0) == mislisted
  export.sources[1].title = "B"
  expect title_verdict(export, "B", "b.md", to_name: none) == "passed"
  expect title_verdict(export, "Flow a (part 2)", "flow-a-part-2.md", to_name: none) == mislisted
  export.sources[1].title = "Flow a"
  expect title_verdict(export, "Flow a (2)", "flow-a-2.md", to_name: none) == mislisted
}

test "a flow's article isn't left to name" {
  pages = [Page { ..ending("flow-a.md", "Flow a", "A"), to_name: 0 }]
  expect verify(sketch("a"), Limits { max_steps: 1, max_depth: 1 }, pages) fails Mismatch {
    reason: "the list of what's left to name is wrong",
  }
}
