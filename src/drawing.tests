import ./samples

test "a triangle has two links along each axis" {
  triangle = parse(samples.triangle)
  expect Axis.all.map(axis => triangle.links.count(link => link.axis == axis)) == [2, 2, 2]
  expect triangle.arms(grid.origin) == [:south_west, :south_east]
  expect triangle.overpasses.is_empty()
}

test "the stroke at a crossing is the beam on top" {
  star = parse(samples.star)
  expect star.links.size == 18 and star.overpasses.size == 6
  expect star.overpasses.get(grid.origin.moved(:south_west)) == Axis.z
  expect star.overpasses.get(grid.origin.moved(:south_east)) == Axis.x
}

test "indents, comments and the habits of other editors change nothing" {
  expect parse("\u{feff}\r\n . o---o  # élan\r\n") == parse("o---o")
}

test "each mistake is reported with its place" {
  expect parse(" . .\n# o---o") fails :empty
  expect parse("o---o\n\to") fails :at(2, 1, :unknown_character)
  expect parse("o--o") fails :at(1, 4, :off_grid)
  expect parse("o---o\n\no---o") fails :at(3, 1, :off_grid)
  expect parse("o---o   o") fails :at(1, 9, :lone_joint)
  expect parse("o- -o") fails :at(1, 3, :broken_beam)
  expect parse("o---") fails :at(1, 5, :broken_beam)
  expect parse("---") fails :at(1, 1, :stray_stroke)
  expect parse("o --o") fails :at(1, 3, :stray_stroke)
  expect parse("o---/---o") fails :at(1, 5, :stray_stroke)
}

test "a drawing with any one mark rubbed out is refused" {
  var bytes = copy samples.star.bytes
  at = each(0..bytes.size)
  if at <= bytes.find_or_end('\n') or not `o-/\`.has(bytes[at]) { return }
  bytes[at] = ' '
  expect parse(bytes.utf8_lossy()) fails :at(_, _, _)
}

test "a drawing is written as a person would draw it" {
  without_comment = samples.star.cut('\n').1 else panic("there's only one line")
  expect write(parse(samples.star)) == without_comment.replace(".", " ")
}

test "what's written reads back as the same network" (seed: Int) {
  design = samples.scribble(seed)
  shift = design.points().keys().min_by(point => (point.row(), point.column())) else panic("empty")
  expect samples.shifted(parse(write(design)), shift) == design
}

// The proof that a border keeps its motif's loops relies on this.
test "however a mark is changed, an overpass is only ever where beams cross" {
  var bytes = copy samples.star.bytes
  bytes[each(0..bytes.size)] = each('o', '-', '/', '\\')
  design = parse(bytes.utf8_lossy()) catch _ { Network {} }
  for at, on_top in design.overpasses {
    expect design.is_crossing(at) and design.arms(at).has(on_top.forward())
  }
}
