import ../samples { sketch }

// The id of every step in the result, in alphabetical order.
fn copied(steps: Str, starts: Str = "a") -> Text {
  export = sketch(steps, starts)
  heads = Set.of(export.chart.starts)
  separated = separate(copy_replies(export.chart, heads), heads)
  separated.origins.map(origin => export.sources[origin].id).sorted().join("")
}

test "each article has one copy of what it shares" {
  expect copied("a?c,d b>x c>x d>x x>y y", starts: "a b") == "abcdxxyy"
}

test "each answer has its own copy of an ending" { expect copied("a?x,b b?x,x x") == "abxxx" }

test "a head is never copied" { expect copied("a?b,b b", starts: "a b") == "ab" }
