import ./grid { origin }

test "a step and its reverse use the same link" (u: i16, v: i16, direction: Direction) {
  step = Step { from: Point { u, v }, direction }
  expect step.reversed().link() == step.link()
  expect step.link().forward() == step or step.link().forward() == step.reversed()
}

test "a walk can turn at a joint, but only goes straight through an overpass" {
  var star = Network {}
  for direction in Direction.all { star.links.add(Step { from: origin, direction }.link()) }
  expect star.points().size == 7
  expect star.steps_from(star.node(origin, :x)).size == 6

  star.overpasses[origin] = :y
  expect star.steps_from(star.node(origin, :x)).map(step => step.direction) == [:east, :west]
}
