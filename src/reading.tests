// Reads the saved pictures back, as someone who had only the files would. The geometry here is
// worked out afresh, so that it can't share a mistake with the code that draws.
import ./grid { Axis, Direction, Point }
import ./network { Link, Network, Step }
import ./picture { Pitch, Triangle }
import ./svg { Bounds, Spot }

// The value of the first attribute that has this name.
pub fn attribute(image: Str, name: Str) -> Str {
  rest = image.cut_text(" {name}=").1 else panic("there's no such attribute")
  rest[1..].cut(if rest[0] == '"' { '"' } else { '\'' }).0
}

pub fn numbers(text: Str) -> List<F64> {
  text.replace(",", " ").words().map(digits => digits.to_float() else panic("not a number"))
}

// The number that's the value of the first attribute with this name.
pub fn measure(image: Str, name: Str) -> F64 { numbers(attribute(image, name))[0] }

pub fn view_box(image: Str) -> Bounds {
  [left, top, width, height] = numbers(attribute(image, "viewBox")) else panic("not a box")
  Bounds { left, top, width, height }
}

pub fn paths(image: Str, class: Str) -> List<Str> {
  image.lines().filter(line => line.contains("class=\"{class}\""))
}

// The corners of each polygon in the paths of one class.
pub fn polygons(image: Str, class: Str) -> List<List<Spot>> {
  paths(image, class).flat_map(path => {
    attribute(path, "d").split('Z').filter(part => not part.is_empty()).map(part => {
      numbers(part.trim_prefix("M")).chunks(2).map(pair => Spot { x: pair[0], y: pair[1] })
    })
  })
}

// The colors of the light, middle and dark faces, and of the edges. The light is at the upper left,
// where the y axis points, so the faces that look down along z are the darkest.
pub fn colors(image: Str) -> List<Text> {
  var found = List<Text>()
  for class in ["y-faces", "x-faces", "z-faces"] {
    found.push(attribute(paths(image, class)[0], "fill"))
  }

  found + [attribute(paths(image, "edges")[0], "stroke")]
}

// The point that's drawn at a spot, on a grid whose step is `pitch` cubes of 10 pixels.
pub fn point_at(spot: Spot, pitch: Int) -> Point {
  v = -spot.y / (5.0 * 3.0.sqrt() * F64(pitch))
  u = spot.x / (10.0 * F64(pitch)) + v / 2.0
  expect (u - u.round()).abs() < 0.01 and (v - v.round()).abs() < 0.01
  Point { u: u.round().to_int() else panic("too far"), v: v.round().to_int() else panic("too far") }
}

// The direction of the straight line between two points, and its length in steps.
pub fn line_between(from: Point, to: Point) -> (Direction, Int) {
  length = max((to.u - from.u).abs(), (to.v - from.v).abs())
  direction = Direction.all.first_where(way => from.moved(way, length) == to)
    else panic("the line doesn't follow the grid")
  (direction, length)
}

// The small triangles that some polygons fill, found by scanning each band between two rows of the
// fine grid. Along a band, a side is numbered by the sum of its ends' u, and a triangle by the side
// on its left.
fn filled(outlines: [List<Spot>]) -> List<Triangle> {
  var crossings = Map<Int, List<(Int, Int)>>()
  for corners in outlines {
    points = corners.map(spot => point_at(spot, 1))
    for i, from in points {
      (direction, length) = line_between(from, points[(i + 1) % points.size])
      for steps in 0..length {
        (a, b) = (from.moved(direction, steps), from.moved(direction, steps + 1))
        if a.v != b.v {
          crossings.get_or_insert(min(a.v, b.v), []).push((a.u + b.u, a.v - b.v))
        }
      }
    }
  }

  var triangles = List<Triangle>()
  for v, unsorted in crossings {
    var layers = 0, behind = 0
    for (number, change) in unsorted.sorted() {
      for passed in behind..number {
        expect layers == 0 or layers == 1
        points_up = passed.floor_mod(2) == 1
        corner = Point { u: passed.floor_div(2), v: if points_up { v } else { v + 1 } }
        if layers == 1 { triangles.push(Triangle { corner, points_up }) }
      }

      layers += change
      behind = number
    }
  }

  triangles
}

// The face that each small triangle shows. No triangle may show two, or be cut off by the page.
pub fn faces(image: Str) -> Map<Triangle, Axis> {
  page = view_box(image)
  var shown = Map<Triangle, Axis>()
  for face in Axis.all {
    outlines = polygons(image, "{face.name}-faces")
    for spot in outlines.flat_map(corners => corners) {
      expect 0.0 < spot.x - page.left < page.width and 0.0 < spot.y - page.top < page.height
    }

    for triangle in filled(outlines) {
      expect not shown.has(triangle)
      shown[triangle] = face
    }
  }

  shown
}

// The links that carry a beam. Only a link's own beam can cover the middle of it.
pub fn beams(image: Str, pitch: Pitch) -> Set<Link> {
  var links = Set<Link>()
  for triangle, _ in faces(image) {
    for side in triangle.sides() {
      axis = side.direction.axis
      start = side.link().from.moved(axis.backward(), pitch / 2)
      if start.u % pitch == 0 and start.v % pitch == 0 and side.direction.sign > 0 {
        links.add(Link { from: Point { u: start.u / pitch, v: start.v / pitch }, axis })
      }
    }
  }

  links
}

// Says whether an image shows just this design, with each overpass the right way up.
pub fn shows(image: Str, design: Network, pitch: Pitch) -> Bool {
  painted = picture.paint(design, pitch).map((triangle, patch) => (triangle, patch.face))
  faces(image) == Map.of_pairs(painted)
}

fn edge_path(image: Str) -> Str {
  [path] = paths(image, "edges") else panic("there's one path for the edges")
  path
}

// The sides of small triangles that have a line of ink on them, of about the usual width.
pub fn inked(image: Str) -> Set<Link> {
  expect 0.2 < measure(edge_path(image), "stroke-width") < 2.0
  inked_at_any_width(image)
}

pub fn inked_at_any_width(image: Str) -> Set<Link> {
  var links = Set<Link>()
  for line in attribute(edge_path(image), "d").split('M').list()[1..] {
    [from, to] = numbers(line).chunks(2).map(pair => point_at(Spot { x: pair[0], y: pair[1] }, 1))
      else panic("a line has two ends")
    (direction, length) = line_between(from, to)
    for done in 0..length {
      links.add(Step { from: from.moved(direction, done), direction }.link())
    }
  }

  links
}
