// Repeats a motif along a strip or around a frame, and ties each copy to the next with bridges.
part proofs/border

import ./grid { Direction, Extent, Point }
import ./network { Link, Network, Step }
import ./plane
import ./space { is_loop }

pub data Layout { across: Int, down: Int, gap: Int } where across >= 1 and down >= 1 and gap >= 0

fn stamp(edit design: Network, part: Network, offset: Point) {
  claim every link in old design.links { design.links.has(link) }
  claim if offset == grid.origin {
    every link in part.links { design.links.has(link) }
  }

  claim every at, _ in design.overpasses {
    (old design.overpasses).has(at) or any source, _ in part.overpasses {
      at.u == source.u + offset.u and at.v == source.v + offset.v
    }
  }

  for link in part.links {
    design.links.add(Link { ..link, from: link.from.plus(offset) })
  }

  for at, on_top in part.overpasses { design.overpasses[at.plus(offset)] = on_top }
}

// How many steps each open point is from the near side, until the far side is reached.
fn distances(
  near_side: [Point],
  far_side: Set<Point>,
  is_open: fn(Point) -> Bool,
) -> Map<Point, Int> {
  var found = Map.of(near_side, point => (point, 0)), frontier: List<Point> = near_side
  while not frontier.any(point => far_side.has(point)) {
    if frontier.is_empty() { panic("there's always a way along the outside of a motif") }
    for from in replace(edit frontier, []) {
      for direction in Direction.all {
        to = from.moved(direction)
        if found.has(to) or not is_open(to) { continue }
        found[to] = found[from] + 1
        frontier.push(to)
      }
    }
  }

  found
}

// Of the shortest bridges to the landings, the one whose points are farthest out in all. It can't
// be chosen a step at a time, since two ways that are level at first may part later.
fn outermost(
  distance: Map<Point, Int>,
  landings: [Point],
  outward: fn(Point) -> Int,
) -> List<Link> {
  var totals = Map.of(landings, at => (at, outward(at))), way_on = Map<Point, Step>()
  for remaining in reverse 0..distance[landings[0]] {
    for from, so_far in replace(edit totals, Map()) {
      for direction in Direction.all {
        to = from.moved(direction)
        if distance.get(to) != remaining { continue }
        total = so_far + outward(to)
        if totals.get(to) is some(best) and best >= total { continue }
        totals[to] = total
        way_on[to] = Step { from: to, direction: direction.opposite() }
      }
    }
  }

  var at = totals.keys().max_by(start => totals[start]) else panic("a landing was reached")
  var links = List<Link>()
  while way_on.get(at) is some(step) {
    links.push(step.link())
    at = step.to()
  }

  links.reversed()
}

// The shortest bridge from the motif to its copy at an offset, or the two outermost if there's a
// tie. A bridge keeps off overpasses, and inside the pair's extent, so it can't spoil any copy.
fn bridges(motif: Network, offset: Point) -> Network {
  claim result.overpasses.is_empty()

  near_side = motif.points().filter(point => not motif.overpasses.has(point)).keys()
  far_side = near_side.map(point => point.plus(offset))
  room = Extent.of(near_side + far_side)
  blocked = Set.of(motif.overpasses.keys().flat_map(point => [point, point.plus(offset)]))
  distance = distances(near_side, Set.of(far_side), at => room.has(at) and not blocked.has(at))
  landings = far_side.filter(point => distance.has(point))

  var built = Network {}
  for side in [-1, 1] {
    built.links.extend(outermost(distance, landings, at => side * sideways(at, offset)))
  }

  built
}

// How far a point is to one side of a line of copies, which runs either across or down.
fn sideways(point: Point, offset: Point) -> Int {
  if offset.row() == 0 { point.row() } else { point.column() }
}

// Puts copies in a line, with the first one at `start`.
fn add_side(edit design: Network, motif: Network, start: Point, period: Point, copies: Int) {
  claim every link in old design.links { design.links.has(link) }
  claim if start == grid.origin and copies >= 1 {
    every link in motif.links { design.links.has(link) }
  }

  claim every extent: Extent {
    if has_overpasses_inside(extent, motif)
        and clears(extent, start)
        and clears(extent, period)
        and spares(old design, motif, extent) {
      spares(design, motif, extent)
    }
  }

  for i in 0..copies { stamp(edit design, motif, start.plus(period.scaled(i))) }
  if copies == 1 { return }
  ties = bridges(motif, period)
  for i in 0..copies - 1 { stamp(edit design, ties, start.plus(period.scaled(i))) }
}

// The offsets from a copy of the motif to the next one across, and to the next one down.
pub fn periods(extent: Extent, gap: Int) -> (Point, Point) {
  rightward = grid.origin.moved(:east, (extent.right - extent.left).ceil_div(2) + gap)

  // Only every second row of the grid has a point that's straight below the origin.
  row_pairs = max(1, (extent.bottom - extent.top + gap).ceil_div(2))
  (rightward, grid.origin.moved(:south_east, row_pairs).moved(:south_west, row_pairs))
}

pub fn repeat(motif: Network, layout: Layout) -> Network {
  // Neither another copy nor a bridge cuts a loop of the motif, so an impossible one stays so.
  claim if plane.overpasses_are_crossings(motif) {
    every steps: [Step] {
      if is_loop(motif, steps) { is_loop(result, steps) }
    }
  }

  extent = Extent.of(motif.points().keys())
  (rightward, downward) = periods(extent, layout.gap)

  var design = Network {}
  for row in [0, layout.down - 1] {
    add_side(edit design, motif, downward.scaled(row), rightward, layout.across)
  }

  for column in [0, layout.across - 1] {
    add_side(edit design, motif, rightward.scaled(column), downward, layout.down)
  }

  prove encloses(extent, motif)
  proof overpasses_are_inside(extent, motif)
  prove clears(extent, rightward) and clears(extent, downward)
  prove if has_overpasses_inside(extent, motif) { spares(design, motif, extent) }
  prove every steps: [Step] {
    if spares(design, motif, extent) and is_loop(motif, steps) { is_loop(design, steps) }
  } by {
    loops_are_kept(design, motif, extent, steps)
  }

  design
}
