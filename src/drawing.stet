// The text in which a network is drawn. README.md describes it.
import ./grid { Axis, Direction, Extent, Point }
import ./moving
import ./network { Link, Network, Step }
import ./plane
import ./space

// A place in the text. Both numbers count from 0.
data Cell { line: Int, column: Int }

pub table Mistake   | message: LogLine {
  unknown_character | "a drawing has only o, -, /, \\, dots, spaces and # comments"
  off_grid          | "this joint isn't on the same grid as the first one"
  lone_joint        | "this joint has no beam"
  broken_beam       | "a beam stops here without reaching a joint"
  stray_stroke      | "this stroke isn't on a beam between two joints"
}

pub type DrawingError = empty | at(line: Int, column: Int, mistake: Mistake)

pub DrawingError is Shown {
  fn text(self) -> LogLine {
    match self {
      :empty => "the drawing has no beams"
      :at(line, column, mistake) => "line {line}, column {column}: {mistake.message}"
    }
  }
}

fn Cell.error(self, mistake: Mistake) -> DrawingError { :at(@line + 1, @column + 1, mistake) }

type Mark = joint | stroke(Axis)

// The cell of a grid point, given the cell of the origin.
fn cell_of(point: Point, origin: Cell) -> Cell {
  Cell { line: origin.line + 2 * point.row(), column: origin.column + 2 * point.column() }
}

// The grid point in a cell, if there's one.
fn point_in(cell: Cell, origin: Cell) -> Point? {
  v = (origin.line - cell.line) / 2
  point = Point { u: (cell.column - origin.column + 2 * v) / 4, v }
  if cell_of(point, origin) == cell { point } else { none }
}

// The cells between a link's two ends, in order.
fn stroke_cells(link: Link, origin: Cell) -> List<Cell> {
  Cell { line, column } = cell_of(link.from, origin)
  match link.axis {
    :x => [1, 2, 3].map(offset => Cell { line, column: column + offset })
    :y => [Cell { line: line - 1, column: column - 1 }]
    :z => [Cell { line: line + 1, column: column - 1 }]
  }
}

fn read_marks(text: Str) -> Map<Cell, Mark> {
  var marks = Map<Cell, Mark>()
  for line, characters in text.trim_prefix("\u{feff}").lines() {
    for column, character in characters.cut('#').0.bytes {
      cell = Cell { line, column }
      match character {
        ' ' | '.' => {}
        'o' => marks[cell] = :joint
        '-' => marks[cell] = :stroke(:x)
        '\\' => marks[cell] = :stroke(:y)
        '/' => marks[cell] = :stroke(:z)
        else => fail cell.error(:unknown_character)
      }
    }
  }

  marks
}

// Follows beams through the marks, and remembers which marks they account for.
type Tracer {
  marks: Map<Cell, Mark>,
  origin: Cell,
  used: Set<Cell> = Set(),
  network: Network = Network {},
}

// Adds the beam that leaves a joint forward along an axis, if there's one, up to the next joint.
fn Tracer.follow_beam(edit self, joint: Point, axis: Axis) {
  var link = Link { from: joint, axis }
  if @marks.get(stroke_cells(link, @origin)[0]) != Mark.stroke(axis) { return }
  @used.add(cell_of(joint, @origin))

  loop {
    for cell in stroke_cells(link, @origin) {
      if @marks.get(cell) != Mark.stroke(axis) { fail cell.error(:broken_beam) }
      @used.add(cell)
    }

    @network.links.add(link)
    end = cell_of(link.to(), @origin)
    mark = @marks.get(end) else fail end.error(:broken_beam)
    if mark is :stroke(on_top) and on_top != axis {
      @network.overpasses[link.to()] = on_top
    } else {
      @used.add(end)
    }

    if mark is :joint { return }
    link = Link { from: link.to(), axis }
  }
}

// Reads a drawing. Its first joint becomes the origin of the grid.
pub fn parse(text: Str) -> Network {
  marks = read_marks(text)
  first_mark = marks.keys().first() else fail DrawingError.empty
  joint_cells = marks.filter((_, mark) => mark is :joint).keys()
  origin = joint_cells.first() else fail first_mark.error(:stray_stroke)
  joints = joint_cells.map(cell => point_in(cell, origin) else fail cell.error(:off_grid))

  var tracer = Tracer { marks, origin }
  for joint in joints {
    for axis in Axis.all { tracer.follow_beam(joint, axis) }
  }

  // A stray stroke is reported first, since it's often the reason that a joint has no beam.
  unused = tracer.marks.filter((cell, _) => not tracer.used.has(cell))
  for cell, mark in unused {
    if mark is :stroke(_) { fail cell.error(:stray_stroke) }
  }

  if unused.keys().first() is some(cell) { fail cell.error(:lone_joint) }
  tracer.network
}

fn Mark.character(self) -> u8 {
  match self {
    :joint => 'o'
    :stroke(:x) => '-'
    :stroke(:y) => '\\'
    :stroke(:z) => '/'
  }
}

fn mark_at(network: Network, point: Point) -> Mark {
  if network.overpasses.get(point) is some(on_top) { return :stroke(on_top) }
  match network.arms(point) {
    [one, other] if one.axis == other.axis => :stroke(one.axis)
    else => :joint
  }
}

// Writes a drawing that `parse` reads as the same network, apart from where its origin is.
pub fn write(network: Network) -> Text {
  points = network.points().keys()
  extent = Extent.of(points)
  origin = Cell { line: -2 * extent.top, column: -2 * extent.left }
  blank_line = List.filled(2 * (extent.right - extent.left) + 1, u8(' '))
  var lines = List.filled(2 * (extent.bottom - extent.top) + 1, blank_line)
  for link in network.links {
    for cell in stroke_cells(link, origin) {
      lines[cell.line][cell.column] = Mark.stroke(link.axis).character()
    }
  }

  for point in points {
    cell = cell_of(point, origin)
    lines[cell.line][cell.column] = mark_at(network, point).character()
  }

  lines.map(line => "{line.trim_end().utf8_lossy()}\n").join("")
}

// The network as it's read from its own drawing. It's only moved, but its links are in the
// drawing's order, and that decides which loops are marked and which of two equal bridges is built.
pub fn reread(network: Network) -> Network {
  claim moving.is_moved(network, result)
  claim if plane.overpasses_are_crossings(network) { plane.overpasses_are_crossings(result) }
  claim if space.has_impossible_loop(network) { space.has_impossible_loop(result) }

  parsed = parse(write(network)) catch _ { panic("a drawing that was written can be read") }
  if not moving.check_moved(network, parsed) { panic("the drawing shows another design") }
  parsed
}
