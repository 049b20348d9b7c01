import ../samples { sketch }

test "branches meet under the question where they parted" {
  shape = Shape(sketch("a?b,c b>d c>d d e>d").chart)
  expect shape.order == [0, 1, 2, 3]
  expect shape.children(0) == [1, 2, 3] and shape.parent(3) == 0
  expect shape.order.filter(step => shape.is_meeting(step)) == [3]
}

test "trying again isn't a meeting, but a loop with two ways in is" {
  expect not Shape(sketch("a>b b>c c?b,d d").chart).is_meeting(1)
  tangle = Shape(sketch("a?b,c b>c c?b,d d").chart)
  expect tangle.is_meeting(1) and tangle.is_meeting(2)
}

test "a step that two flows share has no parent" {
  shape = Shape(sketch("a>c b>c c>d d", starts: "a b").chart)
  expect shape.order.map(step => shape.parent(step)) == [none, none, none, 2]
}
