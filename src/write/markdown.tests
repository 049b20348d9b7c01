import ../samples { sketch }

fn step(at: Size, depth: Size = 0) -> Entry { Entry { depth, step: at } }
fn case(question: Size, way: Size) -> Entry { Entry { depth: 1, step: question, way } }

test "steps, cases, warnings and references" {
  var flowchart = sketch("a>b b?c,d,f, c d>e e>a f").chart
  flowchart.steps[0].screen.warnings = ["Hot.", "Sharp."]
  flowchart.steps[4].screen.warnings = ["Wet."]
  entries: List<Entry> = [
    step(0),
    step(1),
    case(1, 0),
    step(2, depth: 1),
    case(1, 1),
    step(3, depth: 1),
    step(4, depth: 1),
    case(1, 2),
    case(1, 3),
    step(5),
  ]

  text = """
    # Fix it

    1. <a id="step-1"></a>**Warning:** Hot.\\
       **Warning:** Sharp.\\
       A

    2. B

       - **Yes:** C *Stop here.*

       - **No:**

         **2a.** D

         **2b.** **Warning:** Wet.\\
         E *Go back to [step 1](#step-1).*

       - **Maybe:** *Continue with [step 3](#step-3).*

       - **Other:** *This guide goes no further.*

    3. <a id="step-3"></a>F *Stop here.*

    """

  expect write(flowchart, [Article { title: "Fix it", start: 0, entries }])
    == [Page { file: "fix-it.md", text }]
}

test "a link names an article, or a step in one" {
  pages = write(sketch("a>b b>c c>b").chart, [
    Article { title: "One", start: 0, entries: [step(0), step(1)] },
    Article { title: "Two", start: 2, entries: [step(2)] },
    Article { title: "Three", start: 0, entries: [] },
  ])

  expect pages.map(page => page.text) == [
    "# One\n\n1. A\n\n2. <a id=\"step-2\"></a>B *Continue with [Two](two.md).*\n",
    "# Two\n\n1. C *Continue with [step 2 of One](one.md#step-2).*\n",
    "# Three\n\n*Continue with [One](one.md).*\n",
  ]
}

// CommonMark ends a list item at a block that starts to the left of the item's own text.
test "what's under a step lines up with its text, however wide its number is" {
  (number, margin) = each((9, "   "), (10, "    "), (99, "    "), (100, "     "))
  lead_in = List.filled_by(number - 1, at => "s{at + 1}>s{at + 2} ").join("")
  var flowchart = sketch("{lead_in}s{number}?z z", starts: "s1").chart
  for edit last in flowchart.steps[number - 1..] { last.screen.warnings = ["Hot."] }
  var entries = List.filled_by(number, at => step(at))
  entries.extend([case(number - 1, 0), step(number, depth: 1)])
  [page] = write(flowchart, [Article { title: "T", start: 0, entries }]) else panic("one page")
  expect page.text.ends_with(
    "\n\n{number}. **Warning:** Hot.\\\n{margin}S{number}\n\n{margin}- **Yes:**\n\n"
      + "{margin}  **{number}a.** **Warning:** Hot.\\\n{margin}  Z *Stop here.*\n"
  )
}

test "letters go on after z" {
  expect [1, 26, 27, 52, 703].map(letters) == ["a", "z", "aa", "az", "aaa"]
}

test "text is never taken for markup" {
  expect escape(`Delete C:\tmp\*.log & <b>`) == `Delete C:\\tmp\\\*.log & \<b>`
  expect escape("1. Settings > Apps\n2. &amp;") == `1\. Settings > Apps<br>2. \&amp;`
  expect escape("- [x](y)") == `\- \[x\](y)`
}
