import ../output { Limits }
import ../samples { sketch }
import ./outline

// The steps of each part, with a space between parts.
fn cut(steps: Str, max_steps: Int) -> Text {
  export = sketch(steps)
  limits = Limits { max_steps, max_depth: 2 }
  entries = outline.outline(export.chart, Set.of(export.chart.starts), limits)[0]
  parts = split(export.chart, entries, max_steps).map(part => {
    part.filter(entry => not entry.is_case()).map(entry => export.sources[entry.step].id).join("")
  })

  parts.join(" ")
}

test "parts are even, and as few as will do" {
  steps = "a>b b>c c>d d>e e>f f"
  expect cut(steps, 6) == "abcdef"
  expect cut(steps, 5) == "abc def"
  expect cut(steps, 2) == "ab cd ef"
  expect cut(steps, 1) == "a b c d e f"
}

test "a loop stays in one part if it can" {
  expect cut("a>b b>c c>d d>e e?c,f f>g g>h h", 6) == "abcde fgh"
}

test "a branch that skips ahead stays in one part if it can" {
  expect cut("a>b b?c,i c>d d>e e>f f>g g>h h>i i>j j>k k>l l", 9) == "abcdefgh ijkl"
}

test "cases stay with their question" { expect cut("a>b b?c,d c>e d>e e>f f", 4) == "abcd ef" }
