import ../samples { sketch }

test "an ending step counts once, and answers after a fifth add only to the weight" {
  steps = sketch("a>x b?x,x,x,x,x,x,x x").chart.steps
  var together = Tally(steps[0], [2])
  menu = Tally(steps[1], each([], [2]))
  expect together.size_with(menu) == 3
  together.add(menu)
  expect together.size() == 3 and together.weight() == 5
}
