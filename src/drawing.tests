import ./samples

test "a triangle has two links along each axis" {
  triangle = parse(samples.triangle)
  expect Axis.all.map(axis => triangle.links.count(link => link.axis == axis)) == [2, 2, 2]
  expect triangle.arms(grid.origin) == [:south_west, :south_east]
  expect triangle.overpasses.is_empty()
}

test "the stroke at a crossing is the beam on top" {
  star = parse(samples.star)
  expect star.links.size == 18 and star.overpasses.size == 6
  expect star.overpasses.get(grid.origin.moved(:south_west)) == Axis.z
  expect star.overpasses.get(grid.origin.moved(:south_east)) == Axis.x
}

test "indents, comments and the habits of other editors change nothing" {
  expect parse("\u{feff}\r\n . o---o  # élan\r\n") == parse("o---o")
}

test "each mistake is reported with its place" {
  expect parse(" . .\n# o---o") fails :empty
  expect parse("o---o\n\to") fails :at(2, 1, :unknown_character)
  expect parse("o--o") fails :at(1, 4, :off_grid)
  expect parse("o---o\n\no---o") fails :at(3, 1, :off_grid)
  expect parse("o---o   o") fails :at(1, 9, :lone_joint)
  expect parse("o- -o") fails :at(1, 3, :broken_beam)
  expect parse("o---") fails :at(1, 5, :broken_beam)
  expect parse("---") fails :at(1, 1, :stray_stroke)
  expect parse("o --o") fails :at(1, 3, :stray_stroke)
  expect parse("o---/---o") fails :at(1, 5, :stray_stroke)
}

test "a drawing with any one mark rubbed out is refused" {
  var bytes = copy samples.star.bytes
  at = each(0..bytes.size)
  if at <= bytes.find_or_end('\n') or not `o-/\`.has(bytes[at]) { return }
  bytes[at] = ' '
  expect parse(bytes.utf8_lossy()) fails :at(_, _, _)
}
