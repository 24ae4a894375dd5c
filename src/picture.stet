// Works out which face is seen in each small triangle of the picture.
//
// A beam is a row of cubes. The picture has a finer grid than the network, with a cube's edge as
// its step, so a cube is a hexagon of six small triangles, two for each face that's toward us.
//
// An impossible design has no depth that's right everywhere. But cubes only hide each other close
// to a point of the network's grid, so each cube's depth is measured from the nearest such point.
// That's why every corner looks sound.
import ./grid { Axis, Direction, Point }
import ./network { Network, Step }

// The number of cubes in one step of the network's grid. With fewer than three, the cubes of
// neighboring joints would hide each other.
pub type Pitch = Int where it >= 3

// A small triangle, named by the left end of its level side.
pub data Triangle { corner: Point, points_up: Bool }

pub fn Triangle.left_of(side: Step) -> Triangle {
  corner = match side.direction {
    :east | :south_east => side.from
    :west | :south_west => side.to()
    :north_west => side.from.moved(:west)
    :north_east => side.to().moved(:west)
  }

  Triangle { corner, points_up: side.direction.sign > 0 }
}

pub fn Triangle.right_of(side: Step) -> Triangle { Triangle.left_of(side.reversed()) }

// The three sides, counterclockwise.
pub fn Triangle.sides(self) -> [Step; 3] {
  first = Step { from: @corner, direction: if @points_up { :east } else { :south_east } }
  second = Step { from: first.to(), direction: first.direction.turned(2) }
  [first, second, Step { from: second.to(), direction: second.direction.turned(2) }]
}

// What's seen in one small triangle.
pub data Patch {
  face: Axis,   // the axis that the face looks along, which gives it its tone
  beam: Axis?,  // the axis of the cube's beam, or none for a joint's cube, which its beams share
  nearness: Int,
}

// Says whether two patches that lie side by side are parts of one flat surface.
pub fn Patch.is_flush_with(self, other: Patch) -> Bool {
  @face == other.face and (@beam is none or other.beam is none or @beam == other.beam)
}

// A triangle is a key here, so it can't show more than one face.
pub type Picture = Map<Triangle, Patch>

// How far a beam is set back at a point, to pass beneath others. Where three cross, they're
// stacked in the order x, y, z, x, from the one on top.
fn setback(network: Network, at: Point, beam: Axis) -> Int {
  on_top = network.overpasses.get(at) else return 0
  layer = if beam == on_top { 0 } else if beam == on_top.next() { 1 } else { 2 }
  3 * layer  // Three cubes of each beam take part in a crossing.
}

fn paint_face(edit picture: Picture, center: Point, patch: Patch) {
  diagonal = Step { from: center, direction: patch.face.forward() }
  for triangle in [Triangle.left_of(diagonal), Triangle.right_of(diagonal)] {
    edit seen = picture.get_or_insert(triangle, patch)
    if patch.nearness > seen.nearness { seen = patch }
  }
}

pub fn paint(network: Network, pitch: Pitch) -> Picture {
  var picture: Picture = Map()
  for link in network.links {
    for cube in 0..=pitch {
      (nearest, offset) = if 2 * cube <= pitch {
        (link.from, cube)
      } else {
        (link.to(), cube - pitch)
      }

      center = nearest.scaled(pitch).moved(link.axis.forward(), offset)
      beam = if offset == 0 { network.node(nearest, link.axis).strand } else { link.axis }
      nearness = offset - setback(network, nearest, link.axis)
      for face in Axis.all {
        is_inside_beam = face == link.axis and cube < pitch
        if not is_inside_beam {
          paint_face(edit picture, center, Patch { face, beam, nearness })
        }
      }
    }
  }

  picture
}
