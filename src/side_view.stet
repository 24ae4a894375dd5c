// Builds a loop from real cubes, and shows it from a little to one side, where its gap appears.
import markup
import ./grid { Axis, Point, Position }
import ./network { Step }
import ./ornament { Palette }
import ./picture { Pitch }
import ./svg { Bounds, Figure, Spot }

// The ornament's own view, except that things slide to the right as they come nearer.
type View { slide: F64 }

// Slides the way that draws a loop's ends apart, and not across each other, if it's cut at its
// lowest corner.
fn View.opening(steps: [Step]) -> View {
  ends_on_left = Int(steps[steps.size - 1].direction.opposite()) > Int(steps[0].direction)
  View { slide: if ends_on_left { -0.22 } else { 0.22 } }
}

fn View.project(self, at: Position) -> Spot {
  nearness = F64(at.x + at.y + at.z) * svg.cube_edge
  Spot.of(Point { u: at.x - at.z, v: at.y - at.z }).shifted(@slide * nearness, 0.0)
}

// The far corner of each cube, from one end of the loop to the other.
fn cubes_along(steps: [Step], pitch: Pitch) -> List<Position> {
  var at = Position {}, cubes: List<Position> = [at]
  for step in steps {
    for _ in 0..pitch {
      at = at.moved(step.direction)
      cubes.push(at)
    }
  }

  cubes
}

fn View.draw_face(self, cube: Position, face: Axis, palette: Palette) -> Html {
  (across, up) = (face.next().forward(), face.next().next().forward())
  corner = cube.moved(face.forward())
  corners = [corner, corner.moved(across), corner.moved(across).moved(up), corner.moved(up)]
  outline = corners.map(at => @project(at))
  "<path fill='{palette.tone(face).text()}' d='{svg.polygon(outline)}'/>"
}

fn View.near_corner(self, cube: Position) -> Spot {
  @project(Position { x: cube.x + 1, y: cube.y + 1, z: cube.z + 1 })
}

pub fn draw(steps: [Step], pitch: Pitch, palette: Palette, gap_color: Str) -> Figure {
  cut = network.from_lowest_corner(steps)
  view = View.opening(cut)
  cubes = cubes_along(cut, pitch)
  ends = [cubes[0], cubes[cubes.size - 1]].map(cube => view.near_corner(cube))
  dots: List<Html> =
    ends.map(end => "<circle cx='{svg.number(end.x)}' cy='{svg.number(end.y)}' r='3.5'/>")

  // A cube can only hide those that are farther along the diagonal, so they're drawn first.
  faces = cubes
    .sorted_by(cube => cube.x + cube.y + cube.z)
    .flat_map(cube => Axis.all.map(face => view.draw_face(cube, face, palette)))
  Figure {
    shapes: """
      <g stroke="{palette.ink.text()}" stroke-width="0.4">{faces}</g>
      <path fill="none" stroke="{gap_color}" stroke-width="2" stroke-dasharray="2 4" d="{svg.polyline(ends)}"/>
      <g fill="{gap_color}" stroke="white">{dots}</g>
      """,
    bounds: Bounds.around(cubes.map(cube => view.project(cube)), 2.0 * svg.cube_edge),
  }
}
