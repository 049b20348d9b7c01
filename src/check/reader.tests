import ../samples { sketch }

const one = """
  # One

  1. A

  2. <a id="step-2"></a>B

     - **Yes:** C *Stop here.*

     - **No:**

       **2a.** D *Go back to [step 2](#step-2).*

     - **Maybe:** *This guide goes no further.*

     - **Other:** *Continue with [Two](two.md).*

  """

const two = "# Two\n\n1. E *Continue with [step 2 of One](one.md#step-2).*\n"

fn edited(from: Str, to: Str) -> List<Page> {
  [
    Page { file: "one.md", text: one.replace(from, to) },
    Page { file: "two.md", text: two.replace(from, to) },
    Page { file: "three.md", text: "# Three\n\n*Continue with [One](one.md).*\n" },
  ]
}

test "the articles read as a chart" {
  reading = read_back(edited("A", "A"))
  expect reading.chart == sketch("a>b b?c,d,,e c d>b e>b", starts: "a e a").chart
  expect reading.documents.map(document => (document.step_count(), document.depth()))
    == [(4, 1), (1, 0), (0, 0)]
}

table Slip    | from: Str             | to: Str              | reason: Str {
  no_article  | "(two.md)"            | "(2.md)"             | "there's no article 2.md"
  no_anchor   | `<a id="step-2"></a>` | ""                   | "there's no anchor step-2"
  open_end    | " *Stop here.*"       | ""                   | "a list ends without saying what to do next"
  bare_stop   | "C *Stop"             | "*Stop"              | "a case stops without a step"
  stray_cases | "</a>B"               | "</a>B *Stop here.*" | "there are cases without a question"
}

test "a broken link or an unclear step is refused" {
  slip = each(Slip.all)
  expect read_back(edited(slip.from, slip.to)) fails Unreadable {
    file: "one.md",
    reason: slip.reason,
  }
}

test "two steps can't have the same label or anchor" {
  expect read_back(edited("**2a.**", "**2.**")) fails Unreadable {
    file: "one.md",
    reason: `expected "**2a.** ", on line 11, column 6`,
  }

  expect read_back(edited("1. A", `1. <a id="step-2"></a>A`)) fails Unreadable {
    file: "one.md",
    reason: `expected "step-1"></a>", on line 3, column 11`,
  }
}

test "two articles can't have the same file" {
  page = Page { file: "a.md", text: "# A\n\n1. A *Stop here.*\n" }
  expect read_back([page, page]) fails Unreadable { reason: "two articles have this name", .. }
}
