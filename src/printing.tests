// Measures a saved sheet in millimeters, as someone would who had printed it.
import ./paper { Sheet }
import ./reading
import ./svg { Spot }

// NOTES.md allows 0.05 mm, and 0.005 mm for the ink's width, but nothing should come near that.
const tolerance = 0.001

fn millimeters(image: Str, name: Str) -> F64 {
  reading.attribute(image, name).strip_suffix("mm")?.to_float() else panic("it isn't in mm")
}

// The corners of each polygon and the ends of each line of ink, in the picture's own coordinates.
fn shapes_of(image: Str) -> List<List<Spot>> {
  ["x-faces", "y-faces", "z-faces", "edges"].flat_map(class => {
    [path] = reading.paths(image, class) else panic("there's one path of each class")
    reading.attribute(path, "d").replace("Z", "").split('M').list()[1..].map(part => {
      reading.numbers(part).chunks(2).map(pair => Spot { x: pair[0], y: pair[1] })
    })
  })
}

// Checks the picture against the options, and against the two lines that were printed about it.
pub fn check_sheet(image: Str, printed: Str, sheet: Sheet) {
  (width, height) = (millimeters(image, "width"), millimeters(image, "height"))
  expect width == F64(sheet.width) and height == F64(sheet.height)
  expect image.count("<path ") == 4 and image.count("<") == 8  // The rest are svg and title.
  expect image.contains(`stroke-linejoin="round" stroke-linecap="round"`)

  view = reading.view_box(image)
  scale = width / view.width
  expect (scale * view.height - height).abs() < tolerance

  [told_width, told_height, _, _, beam, clear_width, clear_height] =
    printed.words().filter_map(word => word.to_float()) else panic("the lines have seven numbers")
  expect told_width == width and told_height == height
  expect (beam - 10.0 * scale).abs() < 0.005 + tolerance

  // From here on, everything is measured from the middle of the sheet.
  shapes = shapes_of(image).map(corners => corners.map(spot => Spot {
    x: (spot.x - view.left) * scale - width / 2.0,
    y: (spot.y - view.top) * scale - height / 2.0,
  }))

  // The ink has the width that was given, or else 6% of a beam's.
  stroke = reading.measure(image, "stroke-width")
  if sheet.ink == paper.usual_ink {
    expect stroke == 0.6
  } else {
    expect (scale * stroke - F64(sheet.ink.fixed_width)).abs() < tolerance
  }

  ink = scale * stroke / 2.0
  inked = svg.Bounds.around(shapes.flat_map(corners => corners), ink)
  expect (2.0 * inked.left + inked.width).abs() < tolerance
  expect (2.0 * inked.top + inked.height).abs() < tolerance

  inside = Spot { x: width / 2.0 - F64(sheet.margin), y: height / 2.0 - F64(sheet.margin) }
  shortfalls = [inside.x + inked.left, inside.y + inked.top]
  expect shortfalls.all(short => -tolerance < short < F64(sheet.slack) + tolerance)
  expect shortfalls.any(short => short < tolerance)

  expect_empty(shapes, ink, Spot { x: clear_width / 2.0, y: clear_height / 2.0 })
  expect_empty(shapes, ink, inside.shifted(-F64(sheet.band), -F64(sheet.band)))
}

// Says whether a line stays at least `room` away from the centered rectangle that has this corner.
// It may lie beyond one of the sides, or pass a corner on the slant.
fn misses(a: Spot, b: Spot, corner: Spot, room: F64) -> Bool {
  (x, y) = (corner.x + room, corner.y + room)
  if min(a.x, b.x) > x or max(a.x, b.x) < -x or min(a.y, b.y) > y or max(a.y, b.y) < -y {
    return true
  }

  (run, rise) = ((b.x - a.x).abs(), (b.y - a.y).abs())
  (a.x * b.y - a.y * b.x).abs() > corner.x * rise + corner.y * run + room * run.hypot(rise)
}

// Nothing is painted in that rectangle: no line touches it, and no tone lies under the whole of it.
fn expect_empty(shapes: [List<Spot>], ink: F64, corner: Spot) {
  var turns = 0
  for corners in shapes {
    for i, a in corners {
      b = corners[(i + 1) % corners.size]
      expect misses(a, b, corner, ink - tolerance)
      if (a.y < 0.0) != (b.y < 0.0) and a.x - (b.x - a.x) * a.y / (b.y - a.y) > 0.0 {
        turns += if b.y < a.y { 1 } else { -1 }
      }
    }
  }

  expect turns == 0
}

test "a slanting line may pass a corner, but not cut it or ink it" {
  (a, b) = (Spot { x: 0.0, y: 4.0 }, Spot { x: 4.0, y: 0.0 })
  expect misses(a, b, Spot { x: 1.0, y: 2.0 }, 0.7)
  expect not misses(a, b, Spot { x: 1.0, y: 2.0 }, 0.71)
  expect not misses(a, b, Spot { x: 2.1, y: 2.0 }, 0.0)
}
