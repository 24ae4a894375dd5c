// The triangular grid, and the three axes of space that it's a view of.
//
// Space is seen along its diagonal, so a step forward on any axis also comes nearer to the viewer,
// and one step along each of the three ends at the same point of the page.
//
//     y
//      \
//       o--- x
//      /
//     z
import ./plane

pub type Axis = x | y | z

// The axis that's a third of a turn counterclockwise.
pub fn Axis.next(self) -> Axis {
  match self {
    :x => :y
    :y => :z
    :z => :x
  }
}

pub fn Axis.forward(self) -> Direction {
  match self {
    :x => :east
    :y => :north_west
    :z => :south_west
  }
}

pub fn Axis.backward(self) -> Direction {
  match self {
    :x => :west
    :y => :south_east
    :z => :north_east
  }
}

// The six ways to leave a point of the page, counterclockwise, and what each one means in space.
pub table Direction | axis: Axis | sign: Int {
  east              | :x         | 1
  north_east        | :z         | -1
  north_west        | :y         | 1
  west              | :x         | -1
  south_west        | :z         | 1
  south_east        | :y         | -1
}

pub fn Direction.opposite(self) -> Direction {
  if @sign > 0 { @axis.backward() } else { @axis.forward() }
}

// A counterclockwise turn, in sixths of a circle.
pub type Sixths = Int where 0 <= it < 6

pub fn Direction.turned(self, sixths: Sixths) -> Direction {
  Direction.all[(Int(self) + sixths) % 6]
}

// How far one step in this direction moves along an axis of space.
pub fn Direction.along(self, axis: Axis) -> Int {
  if @axis == axis { @sign } else { 0 }
}

// A point of the page, which is `u` steps east of the origin and then `v` steps north-west.
pub data Point { u: Int, v: Int }

pub const origin = Point { u: 0, v: 0 }

pub fn Point.moved(self, direction: Direction, steps: Int = 1) -> Point {
  Point {
    u: @u + steps * (direction.along(:x) - direction.along(:z)),
    v: @v + steps * (direction.along(:y) - direction.along(:z)),
  }
}

pub fn Point.plus(self, offset: Point) -> Point { Point { u: @u + offset.u, v: @v + offset.v } }

pub fn Point.scaled(self, factor: Int) -> Point { Point { u: @u * factor, v: @v * factor } }

// Turns the point about the origin.
pub fn Point.turned(self, sixths: Sixths) -> Point {
  claim plane.place_of(result) == plane.turned(plane.place_of(self), sixths)

  origin.moved(Direction.east.turned(sixths), @u).moved(Direction.north_west.turned(sixths), @v)
}

// The fewest steps that lead here from the origin.
pub fn Point.radius(self) -> Int { max(max(@u.abs(), @v.abs()), (@u - @v).abs()) }

// How far the point is to the right of the origin, in half steps.
pub fn Point.column(self) -> Int { 2 * @u - @v }

// How many rows the point is below the origin.
pub fn Point.row(self) -> Int { -@v }

// The columns and rows that some points span, including both ends.
pub data Extent { left: Int, right: Int, top: Int, bottom: Int }

pub spec fn Extent.covers(self, at: plane.Place) -> Bool {
  2 * @left <= 2 * at.u - at.v <= 2 * @right and 2 * @top <= -at.v <= 2 * @bottom
}

pub fn Extent.of(points: [Point]) -> Extent {
  require not points.is_empty()

  claim every point in points { result.covers(plane.place_of(point)) }

  columns = points.map(point => point.column()).sorted()
  rows = points.map(point => point.row()).sorted()
  last = points.size - 1
  Extent { left: columns[0], right: columns[last], top: rows[0], bottom: rows[last] }
}

pub fn Extent.has(self, point: Point) -> Bool {
  @left <= point.column() <= @right and @top <= point.row() <= @bottom
}

// A place in space, or the difference between two places, in grid steps.
pub data Position { x: Int = 0, y: Int = 0, z: Int = 0 }

pub fn Position.along(self, axis: Axis) -> Int {
  match axis {
    :x => @x
    :y => @y
    :z => @z
  }
}

pub fn Position.moved(self, direction: Direction) -> Position {
  Position { x: @x + direction.along(:x), y: @y + direction.along(:y), z: @z + direction.along(:z) }
}
