// What it means for polygons to fill a small triangle. This is SVG's own rule: go right from the
// triangle, and add up the sides that cross that line, as 1 going up and -1 going down.
import ./grid { Point }
import ./picture { Triangle }

// A small triangle, by the band that it's in and its position there from left to right. Band v lies
// between the points whose v is that and one more.
pub spec data Cell { band: Int, position: Int }

pub spec fn cell_of(triangle: Triangle) -> Cell {
  Point { u, v } = triangle.corner
  if triangle.points_up {
    Cell { band: v, position: 2 * u + 1 }
  } else {
    Cell { band: v - 1, position: 2 * u }
  }
}

pub spec fn is_on_grid_line(from: Point, to: Point) -> Bool {
  from.v == to.v or from.u == to.u or from.u - from.v == to.u - to.v
}

// What one side adds to the count, if it's on a line of the grid.
pub spec fn crossing(from: Point, to: Point, cell: Cell) -> Int {
  next_position = if from.u == to.u { 2 * from.u } else { 2 * (cell.band + from.u - from.v) + 1 }
  if next_position <= cell.position {
    0
  } else if from.v <= cell.band < to.v {
    1
  } else if to.v <= cell.band < from.v {
    -1
  } else {
    0
  }
}

// The count for a line through the corners, which isn't closed.
pub spec fn crossings(corners: [Point], cell: Cell) -> Int {
  last = corners.size - 1
  if last < 1 { return 0 }
  crossings(corners[..last], cell) + crossing(corners[last - 1], corners[last], cell)
}

pub spec fn winding(corners: [Point], cell: Cell) -> Int {
  last = corners.last() else return 0
  crossings(corners, cell) + crossing(last, corners[0], cell)
}

// How many times the polygons cover the cell.
pub spec fn layers(polygons: [List<Point>], cell: Cell) -> Int {
  polygons.sum(corners => winding(corners, cell))
}

// No side cuts through a small triangle, so each is filled either wholly or not at all.
pub spec fn follows_grid(corners: [Point]) -> Bool {
  corners.size > 0
    and is_on_grid_line(corners[corners.size - 1], corners[0])
    and every i in 1..corners.size { is_on_grid_line(corners[i - 1], corners[i]) }
}
