const one = """
  # One

  1. <a id="step-1"></a>A

     - **Yes:** *Go back to [step 1](#step-1).*

     - **No:** *Continue with [Two](two.md).*

  """

const two = "# Two\n\n1. B *Continue with [step 1 of One](one.md#step-1).*\n"
const three = "# Three\n\n*Continue with [One](one.md).*\n"

fn verdict(from: Str, to: Str) -> Text {
  pages = [("one.md", one), ("two.md", two), ("three.md", three)].map(((file, text)) => Page {
    file,
    text: text.replace(from, to),
  })

  check(pages, pages.map(page => paragraphs.parse(page.text))) catch BadLink(bad) {
    return "{bad.file}: {bad.reason}"
  }

  "passed"
}

test "a link may name a step, an article, or a step in one" { expect verdict("A", "A") == "passed" }

table Slip       | from: Str         | to: Str           | verdict: Str {
  no_article     | "(two.md)"        | "(2.md)"          | "one.md: there's no article 2.md"
  no_anchor      | "(one.md#step-1)" | "(two.md#step-1)" | "two.md: there's no anchor step-1"
  wrong_number   | "[step 1]"        | "[step 2]"        | "one.md: the link to step 1 says step 2"
  wrong_title    | "[Two]"           | "[One]"           | "one.md: the link to Two says One"
  no_title       | "1 of One"        | "1"               | "two.md: the link to step 1 of One says step 1"
  step_words     | "[step 1]"        | "[step 1, A]"     | "one.md: the link to step 1 says step 1, A"
  wrong_redirect | "[One]"           | "[Two]"           | "three.md: the link to One says Two"
}

test "a link that has no target, or says anything but its name, is refused" {
  slip = each(Slip.all)
  expect verdict(slip.from, slip.to) == slip.verdict
}
