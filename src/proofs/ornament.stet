// Why a tone's polygons fill just the triangles that show it. Chaining sides into polygons doesn't
// change what they cross, and along a band, the count changes exactly where the tone does.
part of ornament

spec fn shows(picture: Picture, face: Axis, cell: Cell) -> Bool {
  any triangle, patch in picture { cell_of(triangle) == cell and patch.face == face }
}

spec fn next_cell(cell: Cell) -> Cell { Cell { ..cell, position: cell.position + 1 } }

// 1 if a side goes up the page, -1 if it goes down, and 0 if it's level.
spec fn rise(side: Step) -> Int {
  match side.direction {
    :north_east | :north_west => 1
    :south_east | :south_west => -1
    :east | :west => 0
  }
}

// The cell that's just west of a side that isn't level.
spec fn cell_before(side: Step) -> Cell {
  Point { u, v } = side.from
  match side.direction {
    :north_west => Cell { band: v, position: 2 * u - 1 }
    :north_east => Cell { band: v, position: 2 * u }
    :south_east => Cell { band: v - 1, position: 2 * u - 1 }
    else => Cell { band: v - 1, position: 2 * u - 2 }
  }
}

// The cells on the left and on the right of someone who walks along such a side.
spec fn left_cell(side: Step) -> Cell {
  if rise(side) > 0 { cell_before(side) } else { next_cell(cell_before(side)) }
}

spec fn right_cell(side: Step) -> Cell {
  if rise(side) > 0 { next_cell(cell_before(side)) } else { cell_before(side) }
}

spec fn side_crossing(side: Step, cell: Cell) -> Int {
  before = cell_before(side)
  if before.band == cell.band and before.position >= cell.position { rise(side) } else { 0 }
}

spec fn side_crossings(sides: [Step], cell: Cell) -> Int {
  sides.sum(side => side_crossing(side, cell))
}

// Some side ends the cell on the east, and rises or falls as given.
spec fn has_wall(sides: [Step], cell: Cell, sign: Int) -> Bool {
  any side in sides { rise(side) == sign and cell_before(side) == cell }
}

// There's a side going up wherever the tone ends along a band, and one going down where it begins.
spec fn is_boundary(sides: [Step], picture: Picture, face: Axis) -> Bool {
  every cell: Cell {
    has_wall(sides, cell, 1)
        == (shows(picture, face, cell) and not shows(picture, face, next_cell(cell)))
      and has_wall(sides, cell, -1)
        == (not shows(picture, face, cell) and shows(picture, face, next_cell(cell)))
  }
}

spec fn is_on_rim(side: Step, picture: Picture, face: Axis) -> Bool {
  rise(side) == 0
    or shows(picture, face, left_cell(side)) and not shows(picture, face, right_cell(side))
}

// To the east and to the west, the cell has either more of its tone or one of the sides.
spec fn is_walled_in(sides: Set<Step>, picture: Picture, face: Axis, cell: Cell) -> Bool {
  previous = Cell { ..cell, position: cell.position - 1 }
  (shows(picture, face, next_cell(cell))
      or any side in sides { rise(side) == 1 and cell_before(side) == cell })
    and (shows(picture, face, previous)
      or any side in sides { rise(side) == -1 and cell_before(side) == previous })
}

proof fn walls_make_boundary(sides: Set<Step>, picture: Picture, face: Axis) {
  require every side in sides { is_on_rim(side, picture, face) }
  require every triangle, patch in picture {
    patch.face != face or is_walled_in(sides, picture, face, cell_of(triangle))
  }

  claim is_boundary(sides.keys(), picture, face)
}

// The side begins at the corner, or straight ahead of it.
spec fn is_ahead(corner: Point, side: Step) -> Bool {
  (du, dv) = (side.from.u - corner.u, side.from.v - corner.v)
  match side.direction.axis {
    :x => dv == 0
    :y => du == 0 and dv * side.direction.sign >= 0
    :z => du == dv and dv * side.direction.sign <= 0
  }
}

proof fn lines_extend(corner: Point, side: Step, end: Point) {
  require is_ahead(corner, side), space.is_one_step(side.from, side.direction, end)

  claim filling.is_on_grid_line(corner, end)
  claim every cell: Cell {
    crossing(corner, end, cell) == crossing(corner, side.from, cell) + side_crossing(side, cell)
  }
}

proof fn count_changes_at_walls(sides: [Step], cell: Cell) {
  require sides.all_distinct(side => side)

  claim side_crossings(sides, cell) - side_crossings(sides, next_cell(cell))
    == Int(has_wall(sides, cell, 1)) - Int(has_wall(sides, cell, -1))

  if sides.size > 0 { count_changes_at_walls(sides[..sides.size - 1], cell) }
}

// A position that's to the right of all the cells.
spec fn beyond(cells: [Cell]) -> Int {
  claim every cell in cells { cell.position < result }

  last = cells.last() else return 0
  max(beyond(cells[..cells.size - 1]), last.position + 1)
}

proof fn count_from_the_right(sides: [Step], picture: Picture, face: Axis, cell: Cell, end: Int) {
  require sides.all_distinct(side => side), is_boundary(sides, picture, face)
  require every side in sides { cell_before(side).position < end }
  require every triangle, _ in picture { cell_of(triangle).position < end }
  decreases end - cell.position

  claim side_crossings(sides, cell) == Int(shows(picture, face, cell))

  if cell.position < end {
    count_from_the_right(sides, picture, face, next_cell(cell), end)
    count_changes_at_walls(sides, cell)
  }
}

proof fn boundaries_enclose(sides: [Step], picture: Picture, face: Axis, triangle: Triangle) {
  require sides.all_distinct(side => side), is_boundary(sides, picture, face)

  claim side_crossings(sides, cell_of(triangle)) == Int(picture.get(triangle)?.face == face)

  end = max(
    beyond(sides.map(side => cell_before(side))),
    beyond(picture.keys().map(each => cell_of(each))),
  )
  count_from_the_right(sides, picture, face, cell_of(triangle), end)
}
