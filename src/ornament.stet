// Draws a picture as SVG: one shape for each of the three tones, and one for the lines of ink.
//
// The shapes never overlap, so each one can be printed or cut as a layer of its own.
import colors { Color }
import markup
import ./grid { Axis, Direction, Point }
import ./network { Link, Step }
import ./picture { Picture, Triangle }
import ./svg { Bounds, Figure, Spot }

pub data Palette {
  light: Color = colors.rgb(0xf6, 0xdf, 0xb2),
  middle: Color = colors.rgb(0xe0, 0x7a, 0x4f),
  dark: Color = colors.rgb(0x35, 0x5c, 0x73),
  ink: Color = colors.rgb(0x14, 0x21, 0x2b),
}

// The light comes from the upper left.
pub fn Palette.tone(self, face: Axis) -> Color {
  match face {
    :x => @middle
    :y => @light
    :z => @dark
  }
}

// The sides of small triangles that have this tone on their left, and not on their right.
fn boundary(picture: Picture, face: Axis) -> Set<Step> {
  var sides = Set<Step>()
  for triangle, patch in picture {
    if patch.face != face { continue }
    for side in triangle.sides() {
      if picture.get(Triangle.right_of(side))?.face != face { sides.add(side) }
    }
  }

  sides
}

// Chains the sides into polygons, and returns the corners of each. As many sides leave a point as
// reach it, so a chain can only stop where it began.
fn polygons(take sides: Set<Step>) -> List<List<Point>> {
  var found = List<List<Point>>()
  for first in sides.keys() {
    if not sides.swap_remove(first) { continue }
    var corners: List<Point> = [first.from], side = first
    while side.to() != first.from {
      from = side.to()
      direction = Direction.all.first_where(way => sides.has(Step { from, direction: way }))
        else panic("a boundary is closed")
      if direction != side.direction { corners.push(from) }
      side = Step { from, direction }
      sides.swap_remove(side)
    }

    found.push(corners)
  }

  found
}

// The two ends of each straight line where a surface ends. Without these lines, a beam would seem
// to melt into any face of the same tone that it passes over.
fn edges(picture: Picture) -> List<[Point; 2]> {
  var inked = Set<Link>()
  for triangle, patch in picture {
    for side in triangle.sides() {
      is_flush =
        picture.get(Triangle.right_of(side)) is some(beside) and patch.is_flush_with(beside)
      if not is_flush { inked.add(side.link()) }
    }
  }

  inked.filter_map(first => {
    if inked.has(Link { ..first, from: first.from.moved(first.axis.backward()) }) { return none }
    var next = first
    while inked.has(next) { next.from = next.to() }
    [first.from, next.from]
  })
}

pub fn draw(picture: Picture, palette: Palette) -> Figure {
  tones: List<Html> = Axis.all.map(face => {
    outlines = polygons(boundary(picture, face)).map(corners => svg.polygon(corners.map(Spot.of)))
    """
      <path class="{face.name}-faces" fill="{palette.tone(face).text()}" d="{outlines.join("")}"/>

      """
  })

  lines = edges(picture).map(ends => ends.map(Spot.of))
  Figure {
    shapes: """
      {tones}<path class="edges" fill="none" stroke="{palette.ink.text()}" stroke-width="0.6" d="{lines.map(line => svg.polyline(line)).join("")}"/>
      """,
    bounds: Bounds.around(lines.flat_map(line => line), svg.cube_edge),
  }
}
