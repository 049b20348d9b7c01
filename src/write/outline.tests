import ../samples { sketch }

// The steps in order, each with a > for every case that it's inside.
fn layout(steps: Str, max_steps: Int = 20, max_depth: Int = 2) -> Text {
  export = sketch(steps)
  entries = outline(export.chart, Set.of(export.chart.starts), Limits { max_steps, max_depth })[0]
  listed = entries.filter(entry => not entry.is_case())
  listed.map(entry => ">".repeat(entry.depth) + export.sources[entry.step].id).join(" ")
}

test "branches are indented, and numbering goes on where they meet" {
  expect layout("a?b,d b>c c>e d>e e>f f") == "a >b >c >d e f"
}

test "a ladder of things to try stays flat" {
  expect layout("a?x,b x b>c c?y,d y d>e e?z,a z") == "a >x b c >y d e >z"
}

test "a branch that would nest too deeply is numbered instead" {
  steps = "a?b,g b?c,f c?d,e d>f e>f f>g g"
  expect layout(steps, max_depth: 3) == "a >b >>c >>>d >>>e >f g"
  expect layout(steps, max_depth: 2) == "a b >c >>d >>e f g"
  expect layout(steps, max_depth: 1) == "a b c >d >e f g"
}

test "a long branch is numbered instead" {
  expect layout("a?b,h b>c c>d d>e e>f f>h h") == "a >b >c >d >e >f h"
  expect layout("a?b,h b>c c>d d>e e>f f>g g>h h") == "a b c d e f g h"
}

test "a question's cases fit in one article" {
  expect layout("a?b,c,d b c d", max_steps: 3) == "a >b >c d"
}

test "a loop with two ways in has each step once" {
  expect layout("a?b,c b>c c?b,d d") == "a c >d b"
}
