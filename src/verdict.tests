import ./drawing
import ./grid { Sixths }
import ./samples

fn gaps(text: Str) -> List<Int> {
  judge(drawing.parse(text)).contradictions.map(each => each.gap)
}

test "a triangle misses by the length of its side" {
  expect gaps(samples.triangle) == [2]
  expect gaps(samples.star) == [3, 3]
}

test "a lone beam, a flat frame and a hexagon can all be built" {
  expect gaps("o---o") == []
  expect gaps(samples.window) == []
  expect gaps("""
      o---o
     /     \\
    o       o
     \\     /
      o---o
    """)
    == []
}

test "an hourglass is two loops if its waist is a joint, and one if it is an overpass" {
  hourglass = """
    o---o
     \\ /
      ?
     / \\
    o---o
    """
  expect gaps(hourglass.replace("?", "o")) == [1, 1]
  expect gaps(hourglass.replace("?", "/")) == [2]
}

// The model gives each end of each link a depth, and pushes ends nearer until every link climbs by
// exactly one. That settles within one round for each link, unless some loop climbs forever.
fn depths_settle(design: Network) -> Bool {
  var depths = Map<(Int, Int, Int), Int>()
  for _ in 0..=design.links.size {
    var is_settled = true
    for link in design.links {
      [far, near] = [link.from, link.to()].map(end => {
        (end.u, end.v, if design.overpasses.has(end) { Int(link.axis) } else { -1 })
      }) else panic("a link has two ends")

      far_depth = depths.get(far) else 0
      near_depth = depths.get(near) else 0
      if near_depth != far_depth + 1 { is_settled = false }
      depths[far] = max(far_depth, near_depth - 1)
      depths[near] = max(far_depth + 1, near_depth)
    }

    if is_settled { return true }
  }

  false
}

test "the verdict agrees with a model that looks for no loops" {
  var impossible_count = 0
  for seed in 0..300 {
    design = samples.scribble(seed)
    is_impossible = judge(design).is_impossible()
    expect is_impossible == not depths_settle(design)
    if is_impossible { impossible_count += 1 }
  }

  expect 30 < impossible_count < 270  // Both answers were tried often.
}

test "the check refuses a walk that's empty, open, off the beams or turns at an overpass" {
  var design = drawing.parse(samples.triangle)
  steps = judge(design).contradictions[0].steps
  expect check_loop(design, steps)
  expect not check_loop(design, [])
  expect not check_loop(design, steps[1..])
  expect not check_loop(drawing.parse(samples.window), steps)
  design.overpasses[grid.origin] = :y
  expect not check_loop(design, steps)
}

test "a triangle's twin is found too, whichever link is explored first" {
  twins = drawing.parse("""
        o-------o
       / \\     /
      /   \\   /
     /     \\ /
    o-------o
    """).links
    .keys()
  first = each(0..twins.size)
  design = Network { links: Set.of(twins[first..] + twins[..first]) }
  expect judge(design).contradictions.map(found => found.gap) == [2, 2]
}

// Three beams that cross in pairs around a triangle of two steps, and run on past its corners.
fn crossed_beams(sixths: Sixths) -> Network {
  crossed = drawing.parse("""
            o   o
             \\ /
              o
             / \\
            /   \\
           /     \\
      o---o-------o---o
         /         \\
        o           o
    """)
  Network { links: Set.of(crossed.links.keys().map(link => link.turned(sixths))) }
}

test "a crossing whose beams don't join is no corner, whichever way the triangle points" {
  var design = crossed_beams(each(0, 1))
  expect judge(design).contradictions.map(found => found.gap) == [2]
  corner = design.points().keys().filter(at => design.is_crossing(at))[each(0..3)]
  design.overpasses[corner] = design.arms(corner)[each(0, 1)].axis
  expect not judge(design).is_impossible()
}

test "the triangles crowd out no other loop that the survey finds" (seed: Int) {
  design = samples.scribble(seed)
  marked = judge(design).contradictions.map(found => Set.of(found.steps.map(step => step.link())))
  for steps in survey.openings(design) + survey.explore(design).loops {
    expect marked.has(Set.of(steps.map(step => step.link()))) == (movement(steps, :x) != 0)
  }
}
