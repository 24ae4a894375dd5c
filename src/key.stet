// Draws the key. It's a faded copy of the ornament with every contradiction traced on it, and then
// a card for each shape of loop.
import markup
import unicode/wrapping
import ./grid { Direction }
import ./lanes { Lane }
import ./network { Network, Step }
import ./ornament { Palette, Stencil }
import ./picture { Pitch }
import ./report { Family }
import ./side_view
import ./svg { Bounds, Figure, Spot, number }
import ./verdict { Verdict }

const usual_page_width = 1200.0
const margin = 40.0
const inner_width = usual_page_width - 2.0 * margin
const heading_height = 140.0
const usual_map_height = 800.0
const least_beam_width = 12.0  // on the map
const card_width = (inner_width - margin) / 2.0
const figure_height = 200.0
const line_height = 20.0
const letter_width = 9.1  // in a monospace font of size 15

// The page is white, so the beams have the usual colors, whatever the ornament's are.
const palette = Palette {}

const highlights: List<Text> = [
  "#d7191c", "#1565d8", "#14873a", "#8e24aa", "#d97400", "#00838f", "#d81b8c", "#5d4037",
]

fn highlight(family: Family) -> Str { highlights[(family.number - 1) % highlights.size] }

// The same loop, with most of what it encloses on its left.
fn counterclockwise(steps: [Step]) -> List<Step> {
  if network.is_counterclockwise(steps) { steps } else { network.walked_back(steps) }
}

// The vector of length 1 that points to the left of a direction.
fn left_of(direction: Direction) -> Spot {
  ahead = Spot.of(grid.origin.moved(direction))
  Spot { x: ahead.y / svg.cube_edge, y: -ahead.x / svg.cube_edge }
}

// A family, and the lane in which all of its loops are traced.
data Track { family: Family, lane: Lane }

fn tracks_of(families: [Family]) -> List<Track> {
  routes = families.map(family => family.members.flat_map(found => counterclockwise(found.steps)))
  assigned = lanes.assign(routes)
  List.filled_by(families.size, i => Track { family: families[i], lane: assigned[i] })
}

fn trace_corners(steps: [Step], pitch: Pitch, distance: F64) -> List<Spot> {
  legs = report.legs_of(counterclockwise(steps))
  List.filled_by(legs.size, i => {
    before = left_of(legs[(i + legs.size - 1) % legs.size].direction)
    after = left_of(legs[i].direction)
    miter = distance / (1.0 + before.x * after.x + before.y * after.y)
    Spot.of(legs[i].from.scaled(pitch))
      .shifted(miter * (before.x + after.x), miter * (before.y + after.y))
  })
}

fn traces(track: Track, pitch: Pitch) -> Html {
  Track { family, lane } = track
  outlines = family.members.map(found => svg.polygon(trace_corners(found.steps, pitch, lane.inset)))
  """
    <path class="contradictions" fill="none" stroke="{highlight(family)}" stroke-width="{number(lane.width)}" d="{outlines.join("")}"/>

    """
}

fn badge(family: Family, at: Spot, radius: F64) -> Html {
  """
    <g transform="translate({number(at.x)} {number(at.y)}) scale({number(radius / 10.0)})"><circle r="10" fill="{highlight(family)}" stroke="white"/><text y="4" font-size="11" font-weight="bold" fill="white" text-anchor="middle">{family.number}</text></g>

    """
}

// Where a family's number could go: on its first loop's trace, at the middle of any link.
fn badge_spots(track: Track, pitch: Pitch) -> List<Spot> {
  counterclockwise(track.family.members[0].steps).map(step => {
    (from, to) = (Spot.of(step.from.scaled(pitch)), Spot.of(step.to().scaled(pitch)))
    middle = Spot { x: (from.x + to.x) / 2.0, y: (from.y + to.y) / 2.0 }
    left = left_of(step.direction)
    middle.shifted(track.lane.inset * left.x, track.lane.inset * left.y)
  })
}

// The radius that keeps a badge and its rim less than halfway to any other, up to its full size.
fn radius_among(others: [Spot], at: Spot, full: F64) -> F64 {
  nearest = others.map(other => at.distance_to(other)).min() else return full
  min(full, 0.45 * nearest)
}

// Numbers the first loop of each family. A badge shrinks only if a loop has no room for its own.
fn badges(tracks: [Track], pitch: Pitch) -> List<Html> {
  // On the stoutest beams, the usual size would hide the smallest triangle's trace.
  full = if pitch == 3 { 4.5 } else { 7.0 }
  var placed = List<Spot>()
  for track in tracks {
    spots = badge_spots(track, pitch)
    roomiest = spots.first_where(at => radius_among(placed, at, full) == full)
      else spots.max_by(at => radius_among(placed, at, full))
      else panic("a loop has steps")
    placed.push(roomiest)
  }

  List.filled_by(tracks.size, i => {
    badge(tracks[i].family, placed[i], radius_among(placed[..i] + placed[i + 1..], placed[i], full))
  })
}

fn loop_alone(stencil: Stencil, steps: [Step]) -> Figure {
  var beams = Network {}
  for step in steps {
    beams.links.add(step.link())
    if stencil.design.overpasses.get(step.from) is some(on_top) {
      beams.overpasses[step.from] = on_top
    }
  }

  Stencil.of(beams, stencil.pitch).colored(palette)
}

fn captioned(figure: Figure, caption: Str, box: Bounds) -> Html {
  below = Spot { x: box.left + box.width / 2.0, y: box.top + box.height + 10.0 }
  label = svg.label(caption, below, 13)
  "{figure.fitted(box)}<g text-anchor='middle' fill='#5f6b75'>{label}</g>"
}

data Card { shapes: Html, bottom: F64 }

fn card(stencil: Stencil, family: Family, at: Spot) -> Card {
  box = Bounds { left: at.x, top: at.y + 48.0, width: card_width / 2.0, height: figure_height }
  beside = Bounds { ..box, left: box.left + box.width }
  drawn = loop_alone(stencil, family.members[0].steps)
  built = side_view.draw(family.members[0].steps, stencil.pitch, palette, highlight(family))
  var baseline = box.top + box.height + line_height, sum = List<Html>()
  for line in wrapping.at_spaces(
    family.equation(),
    card_width,
    text => F64(text.size) * letter_width,
  ) {
    baseline += line_height
    sum.push(svg.label(line, Spot { x: at.x, y: baseline }, 15))
  }

  Card {
    shapes: """
      <path stroke="#cfd4d8" d="{svg.polyline([at, at.shifted(card_width, 0.0)])}"/>
      {badge(family, at.shifted(13.0, 26.0), 13.0)}{svg.label(family.title(), at.shifted(36.0, 32.0), 18)}
      {captioned(drawn, "as drawn", box)}
      {captioned(built, "built in space, and seen from the side", beside)}
      <g font-family="monospace">{sum}</g>

      """,
    bottom: baseline,
  }
}

const explanation: List<Text> = [
  "Each colored loop closes on the page. In space, its steps add up to something other than (0, 0, 0), so its ends never meet.",
  "A sum starts at the lowest left corner. +x is a grid step to the right, +y is one up and left, and +z is one down and left.",
]

// Where the map goes. It's fitted to the usual page, unless it would be too small to read there.
fn map_box(shown: Bounds) -> Bounds {
  fitted_height = min(usual_map_height, inner_width * shown.height / shown.width)
  Bounds {
    left: margin,
    top: heading_height,
    width: max(inner_width, least_on_map(shown.width)),
    height: max(fitted_height, least_on_map(shown.height)),
  }
}

// Sizes are written in hundredths, so this rounds up to one, or the map could be a hair too small.
fn least_on_map(size: F64) -> F64 {
  hundredths = (100.0 * size).round()
  (hundredths * least_beam_width / svg.cube_edge).ceil() / 100.0
}

pub fn draw(stencil: Stencil, verdict: Verdict) -> Text {
  var parts: List<Html> = [svg.label(report.headline(verdict), Spot { x: margin, y: 60.0 }, 26)]
  if verdict.is_impossible() {
    for i, line in explanation {
      parts.push(svg.label(line, Spot { x: margin, y: 88.0 + F64(i) * line_height }, 15))
    }
  }

  // The shortest loops are traced last, so that they're on top.
  families = report.families(verdict)
  tracks = tracks_of(families)
  traced = tracks.reversed().map(track => traces(track, stencil.pitch))
  art = stencil.colored(palette)
  map = Figure {
    ..art,
    shapes: "<g opacity='0.25'>{art.shapes}</g>\n{traced}{badges(tracks, stencil.pitch)}",
  }

  box = map_box(map.bounds)
  parts.push(map.fitted(box))

  var bottom = box.top + box.height
  for row in families.chunks(2) {
    top = bottom + line_height
    for column, family in row {
      placed =
        card(stencil, family, Spot { x: margin + F64(column) * (card_width + margin), y: top })
      bottom = max(bottom, placed.bottom)
      parts.push(placed.shapes)
    }
  }

  page = Figure {
    shapes: """
      <rect width="100%" height="100%" fill="white"/>
      <g font-family="sans-serif" fill="#14212b">{parts}</g>
      """,
    bounds: Bounds {
      left: 0.0,
      top: 0.0,
      width: box.width + 2.0 * margin,
      height: bottom + margin,
    },
  }

  page.document("Key to a beam ornament")
}
