import ./samples
import ./verdict

test "the two ends of a built loop are plainly apart" (seed: Int) {
  for found in verdict.judge(samples.scribble(seed)).contradictions {
    cubes = cubes_along(found.steps, 3)
    last = cubes[cubes.size - 1]
    expect last == Position { x: 3 * found.gap, y: 3 * found.gap, z: 3 * found.gap }
    view = View.opening(network.from_lowest_corner(found.steps))
    expect (view.project(cubes[0]).x - view.project(last).x).abs() > 1.9 * svg.cube_edge
  }
}
