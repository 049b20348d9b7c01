import ./samples { sketch }

fn loops_in(steps: Str) -> List<List<Size>> { find(sketch(steps).chart) }

test "a loop is endless unless it has an ending or a dead end ahead" {
  expect loops_in("a>a") == [[0]]
  expect loops_in("a?a,b b").is_empty()
  expect loops_in("a?a,").is_empty()
}

test "a loop that leads on into an endless one isn't one itself, whichever comes first" {
  expect loops_in("a>b b?a,c c>d d>c") == [[2, 3]]
  expect loops_in("c>d d>c a>b b?a,c") == [[0, 1]]
}

test "loops and their steps are in the export's order" {
  expect loops_in("a?e,d b>d c>e d>f e>c f>b") == [[1, 3, 5], [2, 4]]
}
