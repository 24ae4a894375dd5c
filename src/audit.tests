// Checks a key against its ornament, as a doubtful reader would who had the two files.
import ./grid { Axis, Direction, Point, Position }
import ./network { Link, Network, Step }
import ./picture { Pitch }
import ./reading { measure }
import ./svg { Bounds, Spot }

const path_letters = ascii_set("MZ")

// The figures in a part of the page.
fn figures(image: Str) -> List<Text> {
  image.split_text("<svg").list()[1..].map(part => part.cut_text("</svg>").0)
}

fn between(a: Spot, b: Spot) -> F64 { (a.x - b.x).hypot(a.y - b.y) }

// A trace runs beside the middle of its beams, but less than half a beam's width from it. So each
// side of it names one line of the grid, and each corner is where two of those lines meet.
pub fn corners_of(trace: [Spot], pitch: Pitch) -> List<Point> {
  row_height = 5.0 * 3.0.sqrt() * F64(pitch)
  List.filled_by(trace.size, i => {
    lines = [(i + trace.size - 1) % trace.size, (i + 1) % trace.size].map(neighbor => {
      (here, there) =
        (line_numbers(trace[i], row_height), line_numbers(trace[neighbor], row_height))
      axis = Axis.all.first_where(along => (here[Int(along)] - there[Int(along)]).abs() < 0.001)
        else panic("the trace leaves the lines of the grid")
      number = here[Int(axis)]
      expect (number - number.round()).abs() * F64(pitch) < 1.0
      (axis, number.round().to_int() else panic("too far"))
    })

    match lines.sorted_by(line => Int(line.0))[..] {
      [(:x, v), (:y, u)] => Point { u, v }
      [(:x, v), (:z, difference)] => Point { u: v + difference, v }
      [(:y, u), (:z, difference)] => Point { u, v: u - difference }
      else => panic("the trace doesn't turn here")
    }
  })
}

// Which line of the grid a spot is on, among those that run along x, along y and along z.
fn line_numbers(spot: Spot, row_height: F64) -> [F64; 3] {
  v = -spot.y / row_height
  u = spot.x * 0.75.sqrt() / row_height + v / 2.0
  [v, u, u - v]
}

fn steps_around(corners: [Point]) -> List<Step> {
  var steps = List<Step>()
  for i, corner in corners {
    (direction, length) = reading.line_between(corner, corners[(i + 1) % corners.size])
    for done in 0..length {
      steps.push(Step { from: corner.moved(direction, done), direction })
    }
  }

  steps
}

// Follows a loop along the design's beams. It may not turn at an overpass.
pub fn follow(design: Network, corners: [Point]) -> List<Step> {
  expect not corners.any(corner => design.overpasses.has(corner))
  steps = steps_around(corners)
  expect steps.all(step => design.has(step))
  steps
}

pub fn end_of(route: [Direction]) -> Position {
  var at = Position {}
  for direction in route { at = at.moved(direction) }
  at
}

fn links_of(steps: [Step]) -> Set<Link> { Set.of(steps.map(step => step.link())) }

// Walks a sum such as "+2x +2y +2z = (2, 2, 2)" from a point, and checks its total.
fn walk_sum(sum: Str, start: Point) -> List<Step> {
  var steps = List<Step>(), at = start
  for term in sum.cut('=').0.words() {
    axis = Axis.from_name(term.last_bytes(1)) else panic("not an axis")
    count = term[..term.size - 1].to_int() else panic("not a number")
    for _ in 0..count.abs() {
      step = Step { from: at, direction: if count > 0 { axis.forward() } else { axis.backward() } }
      steps.push(step)
      at = step.to()
    }
  }

  end = end_of(steps.map(step => step.direction))
  expect at == start and end != Position {} and sum.ends_with("= ({end.x}, {end.y}, {end.z})")
  steps
}

// The light, middle and dark tones, and the ink.
pub const usual_colors: List<Text> = ["#f6dfb2", "#e07a4f", "#355c73", "#14212b"]

// The map is the whole ornament in the usual colors, faded but not hidden, with the traces on top.
fn expect_ornament_beneath(map: Str, ornament: Str) {
  var shapes: Text =
    (ornament.cut_text("</title>\n").1 else panic("no title")).cut_text("\n</svg>").0
  chosen = reading.colors(ornament)
  for i, before in [`y-faces" fill="`, `x-faces" fill="`, `z-faces" fill="`, `stroke="`] {
    shapes = shapes.replace(before + chosen[i], before + usual_colors[i])
  }

  opacity = reading.attribute(map, "opacity")
  (beneath, some(_)) =
    map.cut_text("<g opacity='{opacity}'>{shapes}</g>") else panic("the ornament isn't in the key")
  expect 0.1 <= measure(map, "opacity") <= 0.5 and not beneath.contains("<")
  expect reading.view_box(map) == reading.view_box(ornament)
}

// The part of the page that a figure is fitted to.
fn place_of(figure: Str) -> Bounds {
  Bounds {
    left: measure(figure, "x"),
    top: measure(figure, "y"),
    width: measure(figure, "width"),
    height: measure(figure, "height"),
  }
}

// How many pixels of the key, at the size that it gives itself, show one pixel of the ornament.
pub fn map_scale(key: Str) -> F64 {
  page = Bounds {
    left: 0.0,
    top: 0.0,
    width: measure(key, "width"),
    height: measure(key, "height"),
  }

  expect reading.view_box(key) == page
  map = figures(key)[1]
  (place, shown) = (place_of(map), reading.view_box(map))
  min(place.width / shown.width, place.height / shown.height)
}

// A grid step on the map is 12 pixels for each of its beam widths, or more if that fits in 1120 by
// 800. The map is on the page, between a heading and cards that have their usual sizes.
pub fn expect_readable(key: Str) {
  (page, map) = (reading.view_box(key), figures(key)[1])
  (place, shown) = (place_of(map), reading.view_box(map))
  usual_scale = min(1120.0 / shown.width, 800.0 / shown.height)
  expect map_scale(key) > 1.2 - 1e-12  // This allows only for the rounding of a division.
  expect (map_scale(key) - max(1.2, usual_scale)).abs() < 0.001
  expect page.width == max(1200.0, place.width + 80.0) and place.left == 40.0

  (heading, some(cards)) = key.cut_text(map) else panic("the map is in the key")
  expect measure(heading, "font-size") == 26.0
  expect heading.split_text("<text")
    .list()[1..]
    .all(label => measure(label, "y") + 10.0 < place.top)

  map_bottom = place.top + place.height
  expect map_bottom < page.height
  for label in cards.lines().filter(line => line.starts_with("<text x=")) {
    expect map_bottom + 20.0 < measure(label, "y") < page.height
  }

  for figure in figures(cards).map(place_of) {
    expect figure.width == 270.0 and figure.height == 200.0
    expect map_bottom < figure.top and figure.top + figure.height < page.height
  }
}

// The strip of a link that one color's trace paints, as distances across the page in pixels.
data Stripe { path: Int, low: F64, high: F64 }

// Where traces of different shapes follow one link, they run side by side, so neither is hidden.
pub fn expect_traces_apart(key: Str, pitch: Pitch) {
  var stripes = Map<Link, List<Stripe>>()
  for path, text in reading.paths(key, "contradictions") {
    width = measure(text, "stroke-width")
    expect width > 0.0
    for trace in reading.polygons(text, "contradictions") {
      corners = corners_of(trace, pitch)
      for i, corner in corners {
        (direction, length) = reading.line_between(corner, corners[(i + 1) % corners.size])
        middle = line_numbers(trace[i], 1.0)[Int(direction.axis)]
        (low, high) = (middle - width / 2.0, middle + width / 2.0)
        for done in 0..length {
          link = Step { from: corner.moved(direction, done), direction }.link()
          edit others = stripes.get_or_insert(link, [])
          expect others.all(other => other.path == path or other.high < low or high < other.low)
          others.push(Stripe { path, low, high })
        }
      }
    }
  }
}

// The lines of text on a page or a part of it.
fn labels(image: Str) -> List<Str> {
  image.split_text("</text>")
    .filter_map(part => part.cut_last('>').1)
    .filter(text => not text.is_blank())
}

// Reads the sum on a card, and checks that it and both figures are about this loop.
fn check_card(card: Str, loop_steps: [Step], design: Network, pitch: Pitch) -> Text {
  lines = (card.cut_text("monospace").1 else panic("there's no sum")).cut_text("</g>").0
  sum = labels(lines).join(" ")
  lowest = loop_steps.map(step => step.from).min_by(at => (at.v, at.u)) else panic("no steps")
  steps = walk_sum(sum, lowest)
  expect links_of(steps) == links_of(loop_steps)

  [as_drawn, built] = figures(card) else panic("a card has two figures")
  overpasses = design.overpasses.filter((at, _) => steps.any(step => step.from == at))
  expect reading.shows(as_drawn, Network { links: links_of(steps), overpasses }, pitch)
  expect reading.colors(as_drawn) == usual_colors
  expect_built(built, steps, pitch)
  sum
}

// Every triangle has one level side. So this tries each pair of joints in a row, with a third
// corner above them and with one below.
fn triangles_of(design: Network) -> List<Set<Link>> {
  joints = design.points().keys().filter(at => not design.overpasses.has(at))
  var found = List<Set<Link>>()
  for row in joints.group_by(at => at.v).values() {
    for left in row {
      for right in row.filter(at => at.u > left.u) {
        for way in [Direction.north_east, Direction.south_east] {
          apex = left.moved(way, right.u - left.u)
          if design.overpasses.has(apex) { continue }
          steps = steps_around([left, right, apex])
          if steps.all(step => design.has(step)) { found.push(links_of(steps)) }
        }
      }
    }
  }

  found
}

// A loop on the map, and which of the map's paths traces it.
data Traced { links: Set<Link>, path: Int }

// Every triangle is traced once, and all that have one size are traced by one path.
fn expect_triangles_traced(design: Network, traced: [Traced]) {
  var path_by_size = Map<Int, Int>()
  for triangle in triangles_of(design) {
    paths = traced.filter(found => found.links == triangle).map(found => found.path)
    expect paths.size == 1
    expect path_by_size.get_or_insert(triangle.size, paths[0]) == paths[0]
  }
}

// Returns the verdict that the key gives, in the words that the command prints.
pub fn check_key(key: Str, ornament: Str, design: Network, pitch: Pitch) -> Text {
  expect reading.shows(ornament, design, pitch)
  parts = (key.cut_text("</title>").1 else panic("no title")).split_text(">Loop ").list()
  [map] = figures(parts[0]) else panic("there's one map")
  expect_ornament_beneath(map, ornament)
  expect_readable(key)
  expect_traces_apart(map, pitch)
  expect_numbers_apart(map)

  cards = parts[1..]
  paths = reading.paths(map, "contradictions").reversed()
  badges = map.lines().filter(line => line.contains("<circle"))
  expect cards.size == paths.size and badges.size == paths.size

  var verdict = labels(parts[0])[0].replace("&#39;", "'"), traced = List<Traced>()
  for i, path in paths {
    traces = reading.polygons(path, "contradictions")
    loops = traces.map(trace => follow(design, corners_of(trace, pitch)))
    for steps in loops {
      expect end_of(steps.map(step => step.direction)) != Position {}
      links = links_of(steps)
      expect not traced.any(other => other.links == links)
      traced.push(Traced { links, path: i })
    }

    // The card is about the copy that has its number.
    expect labels(badges[i]) == ["{i + 1}"] and is_on_trace(badges[i], traces[0])
    expect reading.attribute(badges[i], "fill") == reading.attribute(path, "stroke")
    title = "{i + 1}, in {loops.size.with_noun("place", "places")}"
    expect cards[i].starts_with("{title}<")
    sum = check_card(cards[i], loops[0], design, pitch)
    verdict.add("\nLoop {title}: {sum}")
  }

  expect_triangles_traced(design, traced)
  expect verdict.starts_with(
    if traced.is_empty() {
      "Not impossible"
    } else {
      "Impossible: found {traced.size.with_commas()} loop"
    }
  )
  verdict
}

// The part of the map that a number covers, with its white rim.
data Disc { center: Spot, radius: F64 }

fn disc_of(badge: Str) -> Disc {
  transform = reading.attribute(badge, "transform")
  [x, y, scale] = transform.split('(')
      .list()[1..]
      .flat_map(part => reading.numbers(part.cut(')').0))
    else panic("a number is moved and then scaled")
  radius = measure(badge, "r") + 0.5
  Disc { center: Spot { x, y }, radius: scale * radius }
}

// How much of a straight line is under the disc.
fn Disc.covered_length(self, from: Spot, to: Spot) -> F64 {
  (length, near, far) = (between(from, to), between(from, @center), between(to, @center))
  along = (length * length + near * near - far * far) / (2.0 * length)
  half_chord = max(0.0, @radius * @radius - near * near + along * along).sqrt()
  max(0.0, min(length, along + half_chord) - max(0.0, along - half_chord))
}

fn sides_of(trace: [Spot]) -> List<(Spot, Spot)> {
  List.filled_by(trace.size, i => (trace[i], trace[(i + 1) % trace.size]))
}

fn is_on_trace(badge: Str, trace: [Spot]) -> Bool {
  at = disc_of(badge).center
  sides_of(trace)
    .any(((from, to)) => between(from, at) + between(at, to) < between(from, to) + 0.05)
}

// No number on the map touches another, or covers as much as half of any loop.
pub fn expect_numbers_apart(key: Str) {
  map = key.cut_text("</svg>").0
  traces = reading.polygons(map, "contradictions").map(sides_of)
  discs = map.lines().filter(line => line.contains("<circle")).map(disc_of)
  for i, disc in discs {
    expect discs[..i].all(other => between(disc.center, other.center) > disc.radius + other.radius)
    for sides in traces {
      covered = sides.sum(((from, to)) => disc.covered_length(from, to))
      expect covered < sides.sum(((from, to)) => between(from, to)) / 2.0
    }
  }
}

// The built loop is a row of cubes that follows the steps, drawn from far to near, with a dot on
// each end. The dots say how far things slide sideways as they come nearer.
fn expect_built(figure: Str, steps: [Step], pitch: Pitch) {
  var cubes: List<Position> = [Position {}]
  for step in steps {
    for _ in 0..pitch { cubes.push(cubes[cubes.size - 1].moved(step.direction)) }
  }

  [start, end] = figure.split_text("<circle")
      .list()[1..]
      .map(dot => Spot { x: measure(dot, "cx"), y: measure(dot, "cy") })
    else panic("a loop has two ends")

  slide = (end.x - start.x) / F64(3 * cubes[cubes.size - 1].x)
  expect slide.abs() > 2.0 and end.y == start.y
  centers = cubes
    .sorted_by(cube => cube.x + cube.y + cube.z)
    .map(
      cube => start.shifted(
        5.0 * F64(2 * cube.x - cube.y - cube.z) + slide * F64(cube.x + cube.y + cube.z),
        5.0 * 3.0.sqrt() * F64(cube.z - cube.y),
      )
    )

  // A cube's three faces meet at its nearest corner, which is the third one of each.
  for tone in usual_colors[..3] {
    faces = figure.split_text("<path fill='{tone}'").list()[1..]
    expect faces.size == centers.size
    for i, face in faces {
      corners = reading.numbers(reading.attribute(face, "d").trim_chars(path_letters))
      expect between(Spot { x: corners[4], y: corners[5] }, centers[i]) < 0.5
    }
  }
}
