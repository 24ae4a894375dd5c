import ./drawing
import ./reading
import ./rosette { Recipe, Symmetry }
import ./samples { Few, SmallGap, SmallRadius, shifted }
import ./verdict

test "one copy is the motif itself" (seed: Int) {
  motif = samples.scribble(seed)
  expect repeat(motif, Layout { across: 1, down: 1, gap: 3 }) == motif
}

test "copies in a strip touch, or are bridged across the gap" {
  motif = drawing.parse("  o\n / \\\no---o")
  expect repeat(motif, Layout { across: 3, down: 1, gap: 0 }) == drawing.parse("""
      o   o   o
     / \\ / \\ / \\
    o---o---o---o
    """)
  expect repeat(motif, Layout { across: 2, down: 1, gap: 2 }) == drawing.parse("""
      o           o
     / \\         / \\
    o---o-------o---o
    """)
}

test "a frame has copies only around its edge" {
  frame = repeat(drawing.parse(samples.star), Layout { across: 5, down: 4, gap: 1 })
  expect frame.overpasses.size == 14 * 6
}

test "a bridge never ends at an overpass" (seed: Int, across: Few, down: Few, room: Few) {
  design = repeat(samples.scribble(seed), Layout { across, down, gap: room - 1 })
  expect design.overpasses.all((at, _) => design.is_crossing(at))
}

test "the border of a generated motif is impossible, and in one piece" (
  seed: Int,
  symmetry: Symmetry,
  radius: SmallRadius,
  across: Few,
  down: Few,
  room: Few,
) {
  motif = rosette.generate(Recipe { seed, symmetry, radius })
  judged = verdict.judge(repeat(motif, Layout { across, down, gap: room - 1 }))
  expect judged.is_impossible() and judged.pieces == 1
}

test "even a single beam makes a frame" {
  motif = drawing.parse(each("o---o", "o\n \\\n  o", "  o\n /\no"))
  judged = verdict.judge(repeat(motif, Layout { across: 3, down: 3, gap: each(0, 1, 9) }))
  expect judged.has_loops and judged.pieces == 1
}

// The spacing that NOTES.md gives, found by sliding a copy away until there's enough room.
fn model_periods(motif: Network, gap: Int) -> (Point, Point) {
  points = motif.points().keys()
  var rightward = Point { u: 1, v: 0 }, downward = Point { u: -1, v: -2 }
  while points.any(a => points.any(b => a.plus(rightward).column() - b.column() < 2 * gap)) {
    rightward = rightward.plus(Point { u: 1, v: 0 })
  }

  while points.any(a => points.any(b => a.plus(downward).row() - b.row() < gap)) {
    downward = downward.plus(Point { u: -1, v: -2 })
  }

  (rightward, downward)
}

test "a frame is copies at the stated spacing, and the same bridges between each pair" (
  seed: Int,
  across: Few,
  down: Few,
  gap: SmallGap,
) {
  motif = samples.scribble(seed)
  (rightward, downward) = model_periods(motif, gap)
  (to_right, to_below) = (bridges(motif, rightward), bridges(motif, downward))
  var expected = Network {}
  for row in 0..=down {
    for column in 0..=across {
      (is_top_or_bottom, is_side) = (row == 0 or row == down, column == 0 or column == across)
      var parts = List<Network>()
      if is_top_or_bottom or is_side { parts.push(motif) }
      if is_top_or_bottom and column < across { parts.push(to_right) }
      if is_side and row < down { parts.push(to_below) }
      for part in parts {
        placed = shifted(part, rightward.scaled(column).plus(downward.scaled(row)))
        expected.links.add_all(placed.links)
        for at, on_top in placed.overpasses { expected.overpasses[at] = on_top }
      }
    }
  }

  expect repeat(motif, Layout { across: across + 1, down: down + 1, gap }) == expected
}

// Every shortest bridge, as the points along it, found by trying walks of each length in turn.
fn model_bridges(motif: Network, offset: Point) -> List<List<Point>> {
  (near, far) = (motif.points().keys(), shifted(motif, offset).points().keys())
  room = Extent.of(near + far)
  overpasses = motif.overpasses.keys() + shifted(motif, offset).overpasses.keys()
  var length = 0
  loop {
    var walks: List<List<Point>> = near.map(start => [start])
    for steps_left in reverse 0..=length {
      good_ends = Set.of(walks.map(walk => walk[walk.size - 1])).filter(at => {
        is_in_reach = far.any(end => end.plus(at.scaled(-1)).radius() <= steps_left)
        is_in_reach and room.has(at) and not overpasses.has(at)
      })

      walks.retain(walk => good_ends.has(walk[walk.size - 1]))
      if steps_left > 0 {
        walks =
          walks.flat_map(walk => Direction.all.map(way => walk + [walk[walk.size - 1].moved(way)]))
      }
    }

    if not walks.is_empty() { return walks }
    length += 1
  }
}

fn links_along(walk: [Point]) -> Set<Link> {
  Set.of(List.filled_by(walk.size - 1, i => {
    Step { from: walk[i], direction: reading.line_between(walk[i], walk[i + 1]).0 }.link()
  }))
}

fn expect_outermost_bridges(motif: Network, gap: Int) {
  (rightward, downward) = model_periods(motif, gap)
  for offset in [rightward, downward] {
    by_reach = model_bridges(motif, offset)
      .group_by(walk => walk.sum(at => if offset == rightward { at.row() } else { at.column() }))
    reaches = by_reach.keys().sorted()
    ones = by_reach[reaches[0]].map(links_along)
    others = by_reach[reaches[reaches.size - 1]].map(links_along)
    built = bridges(motif, offset)
    expect ones.any(one => others.any(other => built == Network { links: one.union(other) }))
  }
}

test "neighbors are tied by the two outermost of the shortest bridges" (seed: Int, gap: SmallGap) {
  set_time_limit(120s)  // The model lists every shortest bridge, and there may be thousands.
  expect_outermost_bridges(samples.scribble(seed), gap)
}

test "the outermost bridge is found when it lands level with an inner one" {
  expect_outermost_bridges(samples.scribble(each(-15, 159, 191)), 0)
}

test "of four bridges that are as short, the two in the middle are left out" {
  motif = drawing.parse("o---o---o\n \\     /\n  o---o")
  expect repeat(motif, Layout { across: 1, down: 2, gap: 1 }) == drawing.parse("""
    o---o---o
     \\     /
      o---o
     /     \\
    o---o---o
     \\     /
      o---o
    """)
}
