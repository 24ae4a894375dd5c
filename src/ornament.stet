// Draws a picture as SVG: one shape for each of the three tones, and one for the lines of ink.
//
// The shapes never overlap, so each one can be printed or cut as a layer of its own.
part proofs/ornament

import colors { Color }
import markup
import ./filling { Cell, cell_of, crossing, crossings, follows_grid, layers }
import ./grid { Axis, Direction, Point }
import ./network { Link, Network, Step }
import ./paper { Ink }
import ./picture { Picture, Pitch, Triangle }
import ./space
import ./svg { Bounds, Figure, Spot }

// The part of a line's width that's scaled with the beams, in pixels.
pub fn scaled_width(ink: Ink) -> F64 { F64(ink.scaled_percent) * svg.cube_edge / 100.0 }

const usual_line_width = scaled_width(paper.usual_ink)

pub data Palette {
  light: Color = colors.rgb(0xf6, 0xdf, 0xb2),
  middle: Color = colors.rgb(0xe0, 0x7a, 0x4f),
  dark: Color = colors.rgb(0x35, 0x5c, 0x73),
  ink: Color = colors.rgb(0x14, 0x21, 0x2b),
}

// The light comes from the upper left.
pub fn Palette.tone(self, face: Axis) -> Color {
  match face {
    :x => @middle
    :y => @light
    :z => @dark
  }
}

fn tone_ends_at(side: Step, picture: Picture, face: Axis) -> Bool {
  claim rise(side) == 0 or result == not shows(picture, face, right_cell(side))

  picture.get(Triangle.right_of(side))?.face != face
}

// Adds those of one triangle's sides where its tone ends.
fn add_rim(edit sides: Set<Step>, picture: Picture, triangle: Triangle, face: Axis) {
  proved require shows(picture, face, cell_of(triangle))

  claim every side in old sides { sides.has(side) }
  claim every side in sides { (old sides).has(side) or is_on_rim(side, picture, face) }
  claim is_walled_in(sides, picture, face, cell_of(triangle))

  for side in triangle.sides() {
    if tone_ends_at(side, picture, face) { sides.add(side) }
  }
}

// The sides of small triangles that have this tone on their left, and not on their right.
fn boundary(picture: Picture, face: Axis) -> Set<Step> {
  claim is_boundary(result.keys(), picture, face)

  var sides = Set<Step>()
  for triangle, patch in picture {
    invariant every done, seen in picture {
      _rest.has(done) or seen.face != face or is_walled_in(sides, picture, face, cell_of(done))
    }

    if patch.face == face { add_rim(edit sides, picture, triangle, face) }
  }

  proof walls_make_boundary(sides, picture, face)

  sides
}

// Chains the sides into polygons, and returns the corners of each. As many sides leave a point as
// reach it, so a chain can only stop where it began.
fn polygons(take sides: Set<Step>) -> List<List<Point>> {
  claim every corners in result { follows_grid(corners) }
  claim every cell: Cell {
    layers(result, cell) == side_crossings((old sides).keys(), cell)
  }

  var found = List<List<Point>>()
  firsts = sides.keys()
  for i, first in firsts {
    invariant every side in sides { firsts[i..].has(side) }
    invariant every corners in found { follows_grid(corners) }
    invariant every cell: Cell {
      layers(found, cell) + side_crossings(sides.keys(), cell) == side_crossings(firsts, cell)
    }

    if not sides.swap_remove(first) { continue }
    var corners: List<Point> = [first.from], side = first
    while side.to() != first.from {
      invariant every rest in sides { firsts[i + 1..].has(rest) }
      invariant corners.size > 0
        and corners[0] == first.from
        and is_ahead(corners[corners.size - 1], side)
      invariant every k in 1..corners.size { filling.is_on_grid_line(corners[k - 1], corners[k]) }
      invariant every cell: Cell {
        layers(found, cell)
            + crossings(corners, cell)
            + crossing(corners[corners.size - 1], side.from, cell)
            + side_crossing(side, cell)
            + side_crossings(sides.keys(), cell)
          == side_crossings(firsts, cell)
      }

      from = side.to()
      proof lines_extend(corners[corners.size - 1], side, from)
      direction = Direction.all.first_where(way => sides.has(Step { from, direction: way }))
        else panic("a boundary is closed")
      if direction != side.direction { corners.push(from) }
      side = Step { from, direction }
      sides.swap_remove(side)
    }

    proof lines_extend(corners[corners.size - 1], side, first.from)
    found.push(corners)
  }

  found
}

// The polygons of one tone.
fn outlines(picture: Picture, face: Axis) -> List<List<Point>> {
  // They cover each triangle that shows this face once, and no other triangle at all.
  claim every corners in result { follows_grid(corners) }
  claim every triangle: Triangle {
    layers(result, cell_of(triangle)) == if picture.get(triangle)?.face == face { 1 } else { 0 }
  }

  sides = boundary(picture, face)
  prove every triangle: Triangle {
    side_crossings(sides.keys(), cell_of(triangle)) == Int(picture.get(triangle)?.face == face)
  } by {
    boundaries_enclose(sides.keys(), picture, face, triangle)
  }

  polygons(sides)
}

// Every small triangle shows at most one face: no two tones are painted on it.
pub proof fn tones_never_overlap(picture: Picture, triangle: Triangle, one: Axis, other: Axis) {
  claim one == other
    or layers(outlines(picture, one), cell_of(triangle)) == 0
    or layers(outlines(picture, other), cell_of(triangle)) == 0
}

// The two ends of each straight line where a surface ends. Without these lines, a beam would seem
// to melt into any face of the same tone that it passes over.
fn edges(picture: Picture) -> List<[Point; 2]> {
  var inked = Set<Link>()
  for triangle, patch in picture {
    for side in triangle.sides() {
      is_flush =
        picture.get(Triangle.right_of(side)) is some(beside) and patch.is_flush_with(beside)
      if not is_flush { inked.add(side.link()) }
    }
  }

  inked.filter_map(first => {
    if inked.has(Link { ..first, from: first.from.moved(first.axis.backward()) }) { return none }
    var next = first
    while inked.has(next) { next.from = next.to() }
    [first.from, next.from]
  })
}

fn face_paths(picture: Picture, places: svg.Places) -> List<Text> {
  Axis.all.map(face => {
    outlines(picture, face).map(corners => svg.polygon(corners.map(Spot.of), places)).join("")
  })
}

// A design's shapes as path data, before they have colors. Every ornament is drawn by making one of
// these and then coloring it. Making it is most of a run's work, so keep it to color it again.
pub type Stencil {
  pub readonly design: read Network,
  pub readonly pitch: Pitch,
  faces: List<Text>,  // in the order of the axes
  edges: Text,
  bounds: Bounds,
  places: svg.Places,
}

pub fn Stencil.of(design: Network, pitch: Pitch, places: svg.Places = 2) -> Stencil {
  claim identical(result.design, design) and result.pitch == pitch
  claim before picture.paint(network, cubes) { identical(network, design) and cubes == pitch }

  painted = picture.paint(design, pitch)
  faces = face_paths(painted, places)
  lines = edges(painted).map(ends => ends.map(Spot.of))
  Stencil {
    design,
    pitch,
    faces,
    edges: lines.map(line => svg.polyline(line, places)).join(""),
    bounds: Bounds.around(lines.flat_map(line => line), svg.cube_edge),
    places,
  }
}

// The width of a line is in pixels, and half of it lies outside the edge that it marks.
pub fn Stencil.colored(self, palette: Palette, line_width: F64 = usual_line_width) -> Figure {
  tones: List<Html> = Axis.all.map(face => {
    """
      <path class="{face.name}-faces" fill="{palette.tone(face).text()}" d="{@faces[Int(face)]}"/>

      """
  })

  Figure {
    shapes: """
      {tones}<path class="edges" fill="none" stroke="{palette.ink.text()}" stroke-width="{svg.number(line_width, @places)}" d="{@edges}"/>
      """,
    bounds: @bounds,
  }
}
