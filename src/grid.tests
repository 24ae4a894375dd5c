test "each direction goes where its name says" {
  places = Direction.all.map(direction => {
    point = origin.moved(direction)
    (point.column(), point.row())
  })

  expect places == [(2, 0), (1, -1), (-1, -1), (-2, 0), (-1, 1), (1, 1)]
}

test "a step along each axis comes back on the page, but not in space" {
  var point = origin, position = Position {}
  for axis in Axis.all {
    point = point.moved(axis.forward())
    position = position.moved(axis.forward())
  }

  expect point == origin
  expect position == Position { x: 1, y: 1, z: 1 }
}

test "turning keeps neighbors together" (u: i16, v: i16, direction: Direction, sixths: Sixths) {
  point = Point { u, v }
  expect point.moved(direction).turned(sixths)
    == point.turned(sixths).moved(direction.turned(sixths))
  expect direction.turned(3) == direction.opposite()
  expect direction.turned(2).axis == direction.axis.next()
}
