// Repeats a motif along a strip or around a frame, and ties each copy to the next with bridges.
import ./grid { Direction, Extent, Point }
import ./network { Link, Network, Step }

pub data Layout { across: Int, down: Int, gap: Int } where across >= 1 and down >= 1 and gap >= 0

fn stamp(edit design: Network, part: Network, offset: Point) {
  for link in part.links {
    design.links.add(Link { ..link, from: link.from.plus(offset) })
  }

  for at, on_top in part.overpasses { design.overpasses[at.plus(offset)] = on_top }
}

// How many steps each open point is from the near side, until the far side is reached.
fn distances(
  near_side: [Point],
  far_side: Set<Point>,
  is_open: fn(Point) -> Bool,
) -> Map<Point, Int> {
  var found = Map.of(near_side, point => (point, 0)), frontier: List<Point> = near_side
  while not frontier.any(point => far_side.has(point)) {
    if frontier.is_empty() { panic("there's always a way along the outside of a motif") }
    for from in replace(edit frontier, []) {
      for direction in Direction.all {
        to = from.moved(direction)
        if found.has(to) or not is_open(to) { continue }
        found[to] = found[from] + 1
        frontier.push(to)
      }
    }
  }

  found
}

// The shortest bridge from the motif to its copy at an offset, or the two outermost if there's a
// tie. A bridge keeps off overpasses, and inside the pair's extent, so it can't spoil any copy.
fn bridges(motif: Network, offset: Point) -> Network {
  near_side = motif.points().filter(point => not motif.overpasses.has(point)).keys()
  far_side = near_side.map(point => point.plus(offset))
  room = Extent.of(near_side + far_side)
  blocked = Set.of(motif.overpasses.keys().flat_map(point => [point, point.plus(offset)]))
  distance = distances(near_side, Set.of(far_side), at => room.has(at) and not blocked.has(at))
  landings = far_side.filter(point => distance.has(point))

  var built = Network {}
  for side in [-1, 1] {
    var at = landings.max_by(point => side * sideways(point, offset)) else panic("one was reached")
    while distance[at] > 0 {
      steps = Direction.all.map(direction => Step { from: at, direction })
      nearer = steps.filter(step => distance.get(step.to()) == distance[at] - 1)
      outermost = nearer.max_by(step => side * sideways(step.to(), offset))
        else panic("a point was reached from a nearer one")
      built.links.add(outermost.link())
      at = outermost.to()
    }
  }

  built
}

// How far a point is to one side of a line of copies, which runs either across or down.
fn sideways(point: Point, offset: Point) -> Int {
  if offset.row() == 0 { point.row() } else { point.column() }
}

// Puts copies in a line, with the first one at `start`.
fn add_side(edit design: Network, motif: Network, start: Point, period: Point, copies: Int) {
  for i in 0..copies { stamp(edit design, motif, start.plus(period.scaled(i))) }
  if copies == 1 { return }
  ties = bridges(motif, period)
  for i in 0..copies - 1 { stamp(edit design, ties, start.plus(period.scaled(i))) }
}

pub fn repeat(motif: Network, layout: Layout) -> Network {
  extent = Extent.of(motif.points().keys())
  rightward = grid.origin.moved(:east, (extent.right - extent.left).ceil_div(2) + layout.gap)

  // Only every second row of the grid has a point that's straight below the origin.
  row_pairs = max(1, (extent.bottom - extent.top + layout.gap).ceil_div(2))
  downward = grid.origin.moved(:south_east, row_pairs).moved(:south_west, row_pairs)

  var design = Network {}
  for row in [0, layout.down - 1] {
    add_side(edit design, motif, downward.scaled(row), rightward, layout.across)
  }

  for column in [0, layout.across - 1] {
    add_side(edit design, motif, rightward.scaled(column), downward, layout.down)
  }

  design
}
