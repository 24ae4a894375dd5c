import ./drawing
import ./samples

// The model is a ray tracer for solid boxes, which knows nothing of cubes or of rhombuses.
data Solid { low: [F64; 3], high: [F64; 3] }

// Builds the beams that leave one point for real, around the origin of space.
fn real_corner(network: Network, at: Point) -> List<Solid> {
  network.arms(at).map(arm => {
    axis = Int(arm.axis)
    layer = if network.overpasses.get(at) is some(top) { (axis - Int(top) + 3) % 3 } else { 0 }
    depth = -100.0 * F64(layer)
    var solid = Solid { low: [depth - 0.5; 3], high: [depth + 0.5; 3] }
    if arm.sign > 0 { solid.high[axis] += 20.0 } else { solid.low[axis] -= 20.0 }
    solid
  })
}

// A flat surface: the axis that it looks along, and where it is on that axis.
data Surface { face: Axis, level: F64 }

// Looks along the line (u + t, v + t, t), from large t to small, and returns the first face on it.
fn first_surface(solids: [Solid], u: F64, v: F64) -> Surface? {
  start = [u, v, 0.0]
  var nearest = -F64.infinity(), seen: Surface? = none
  for solid in solids {
    for face in Axis.all {
      t = solid.high[Int(face)] - start[Int(face)]
      is_on_face = [0, 1, 2].all(i => i == Int(face) or solid.low[i] < start[i] + t < solid.high[i])
      if is_on_face and t > nearest {
        nearest = t
        seen = Surface { face, level: solid.high[Int(face)] }
      }
    }
  }

  seen
}

// Compares every triangle that is nearer to this point of the grid than to any other.
fn expect_sound_corner(network: Network, picture: Picture, pitch: Pitch, at: Point) {
  var surfaces = Map<Triangle, Surface>()
  for u in -pitch..=pitch {
    for v in -pitch..=pitch {
      for points_up in [true, false] {
        middle_u = F64(u) + if points_up { 2.0 / 3.0 } else { 1.0 / 3.0 }
        middle_v = F64(v) + if points_up { 1.0 / 3.0 } else { -1.0 / 3.0 }
        toward_neighbors = [
          2.0 * middle_u - middle_v,
          2.0 * middle_v - middle_u,
          middle_u + middle_v,
        ]
        if toward_neighbors.any(twice => twice.abs() > F64(pitch) + 0.01) { continue }

        corner = Point { u: at.u * pitch + u, v: at.v * pitch + v }
        triangle = Triangle { corner, points_up }
        seen = first_surface(real_corner(network, at), middle_u, middle_v)
        expect picture.get(triangle)?.face == seen?.face
        if seen is some(surface) { surfaces[triangle] = surface }
      }
    }
  }

  // A line of ink is drawn between two triangles unless they're flush.
  for triangle, surface in surfaces {
    for beside in triangle.sides().map(Triangle.right_of) {
      if surfaces.get(beside) is some(other) {
        expect picture[triangle].is_flush_with(picture[beside]) == (surface == other)
      }
    }
  }
}

test "every possible joint and overpass looks as real beams would" {
  arms = each(1..64)
  pitch = each(3..6)
  var corner = Network {}
  for bit, direction in Direction.all {
    if ((arms >> bit) & 1) == 1 {
      corner.links.add(Step { from: grid.origin, direction }.link())
    }
  }

  expect_sound_corner(corner, paint(corner, pitch), pitch, grid.origin)
  for on_top in Axis.all {
    corner.overpasses[grid.origin] = on_top
    expect_sound_corner(corner, paint(corner, pitch), pitch, grid.origin)
  }
}

test "corners don't spoil each other, however crowded" (seed: Int, is_slender: Bool) {
  pitch = if is_slender { 4 } else { 3 }
  design = samples.scribble(seed)
  picture = paint(design, pitch)
  for point in design.points() { expect_sound_corner(design, picture, pitch, point) }
}

test "a lone beam shows one end and two long faces" {
  picture = paint(drawing.parse("o---o"), 4)
  expect Axis.all.map(face => picture.count((_, patch) => patch.face == face)) == [2, 10, 10]
}

test "a triangle is on the left of each of its sides" (u: i16, v: i16, points_up: Bool) {
  triangle = Triangle { corner: Point { u, v }, points_up }
  expect triangle.sides().all(side => Triangle.left_of(side) == triangle)
}
