import ./drawing
import ./reading
import ./samples

fn image_of(design: Network, pitch: Pitch) -> Text {
  Stencil.of(design, pitch).colored(Palette {}).document("Beam ornament")
}

// How many times the polygons go counterclockwise around a spot.
fn winding(shapes: [List<Spot>], spot: Spot) -> Int {
  var turns = 0
  for corners in shapes {
    for i, a in corners {
      b = corners[(i + 1) % corners.size]
      if (a.y < spot.y) != (b.y < spot.y)
          and a.x + (b.x - a.x) * (spot.y - a.y) / (b.y - a.y) > spot.x {
        turns += if b.y < a.y { 1 } else { -1 }
      }
    }
  }

  turns
}

test "the SVG covers each small triangle once in its own tone, and never in another" (seed: Int) {
  design = samples.scribble(seed)
  painted = picture.paint(design, 3)
  image = image_of(design, 3)
  for face in Axis.all {
    shapes = reading.polygons(image, "{face.name}-faces")
    for u in -6..16 {
      for v in -6..16 {
        for points_up in [true, false] {
          corner = Spot.of(Point { u, v })
          inside = Spot { x: corner.x + 5.0, y: corner.y + if points_up { -3.0 } else { 3.0 } }
          is_shown = painted.get(Triangle { corner: Point { u, v }, points_up })?.face == face
          expect winding(shapes, inside) == if is_shown { 1 } else { 0 }
        }
      }
    }
  }
}

test "a lone beam is drawn with the nine edges of a box" {
  expect edges(picture.paint(drawing.parse("o---o---o"), 4)).size == 9
}

test "the Penrose triangle is three bent bands, drawn with twelve lines" {
  painted = picture.paint(drawing.parse(samples.triangle), 4)
  expect polygons(boundary(painted, each(Axis.all))).size == 1
  expect edges(painted).size == 12
}

test "the beam on top of an overpass keeps all of its edges" {
  crossing = drawing.parse("""
          o
         /
    o-------o
       /
      o
    """)
  top_beam = Network { links: crossing.links.filter(link => link.axis == :x) }
  crossing_edges = edges(picture.paint(crossing, 4))
  expect edges(picture.paint(top_beam, 4)).all(edge => crossing_edges.has(edge))
}

test "the SVG shows the design's beams, and no others" (seed: Int, pitch: samples.SmallPitch) {
  design = samples.scribble(seed)
  image = image_of(design, pitch)
  expect reading.beams(image, pitch) == design.links
  expect reading.shows(image, design, pitch)
}

test "the SVG has ink wherever a surface ends, and nowhere else" (seed: Int) {
  design = samples.scribble(seed)
  painted = picture.paint(design, 3)
  var inked = reading.inked(image_of(design, 3))
  var stray = copy inked
  for triangle, patch in painted {
    for side in triangle.sides() {
      goes_on = painted.get(Triangle.right_of(side)) is some(next) and patch.is_flush_with(next)
      expect inked.has(side.link()) != goes_on
      stray.swap_remove(side.link())
    }
  }

  expect stray.is_empty()
}
