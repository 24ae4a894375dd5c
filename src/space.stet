// What it means for a loop to be in a design, and for a design to fit in space. The claims of the
// other modules are written in these terms, which don't rely on the code that walks the grid.
import ./grid { Axis, Direction, Point, Position }
import ./network { Link, Network, Node, Step }

// On the page, a step along z is the same as a step back along both x and y.
pub spec fn is_one_step(from: Point, direction: Direction, to: Point) -> Bool {
  match direction.axis {
    :x => to.u == from.u + direction.sign and to.v == from.v
    :y => to.u == from.u and to.v == from.v + direction.sign
    :z => to.u == from.u - direction.sign and to.v == from.v - direction.sign
  }
}

pub spec fn is_on_link(step: Step, link: Link) -> Bool {
  link.axis == step.direction.axis
    and if step.direction.sign > 0 {
      step.from == link.from
    } else {
      is_one_step(step.from, step.direction, link.from)
    }
}

pub spec fn is_on_beam(network: Network, step: Step) -> Bool {
  any link in network.links { is_on_link(step, link) }
}

// The second step starts where the first one ends, and doesn't change beams at an overpass.
pub spec fn leads_to(network: Network, first: Step, second: Step) -> Bool {
  is_one_step(first.from, first.direction, second.from)
    and (not network.overpasses.has(second.from) or first.direction.axis == second.direction.axis)
}

pub spec fn is_walk(network: Network, steps: [Step]) -> Bool {
  (every step in steps { is_on_beam(network, step) })
    and every i in 1..steps.size { leads_to(network, steps[i - 1], steps[i]) }
}

pub spec fn is_loop(network: Network, steps: [Step]) -> Bool {
  steps.size > 0 and is_walk(network, steps) and leads_to(network, steps[steps.size - 1], steps[0])
}

pub spec fn displacement(steps: [Step], axis: Axis) -> Int {
  steps.sum(step => if step.direction.axis == axis { step.direction.sign } else { 0 })
}

pub spec fn is_displaced_by(steps: [Step], gap: Int) -> Bool {
  displacement(steps, :x) == gap
    and displacement(steps, :y) == gap
    and displacement(steps, :z) == gap
}

pub spec fn has_impossible_loop(network: Network) -> Bool {
  any steps: [Step] { is_loop(network, steps) and not is_displaced_by(steps, 0) }
}

// One coordinate of a beam's place in space, at a point of the page.
pub spec fn coordinate(
  network: Network,
  places: Map<Node, Position>,
  at: Point,
  beam: Axis,
  axis: Axis,
) -> Int {
  (places.get(network.node(at, beam)) else Position {}).along(axis)
}

// The places put the link's ends one step apart along its own axis, and level along the others.
pub spec fn link_fits(network: Network, places: Map<Node, Position>, link: Link) -> Bool {
  every end: Point, axis: Axis {
    if is_one_step(link.from, link.axis.forward(), end) {
      coordinate(network, places, end, link.axis, axis)
          - coordinate(network, places, link.from, link.axis, axis)
        == if axis == link.axis { 1 } else { 0 }
    }
  }
}

pub spec fn fits(network: Network, places: Map<Node, Position>) -> Bool {
  every link in network.links { link_fits(network, places, link) }
}

proof fn walks_add_up(
  network: Network,
  places: Map<Node, Position>,
  steps: [Step],
  count: Int,
  axis: Axis,
) {
  require fits(network, places), is_walk(network, steps), 0 <= count < steps.size

  claim displacement(steps[..count], axis)
    == coordinate(network, places, steps[count].from, steps[count].direction.axis, axis)
      - coordinate(network, places, steps[0].from, steps[0].direction.axis, axis)

  if count > 0 {
    walks_add_up(network, places, steps, count - 1, axis)
    step_adds_up(network, places, steps[count - 1], steps[count], axis)
  }
}

proof fn step_adds_up(
  network: Network,
  places: Map<Node, Position>,
  step: Step,
  next: Step,
  axis: Axis,
) {
  require fits(network, places), is_on_beam(network, step), leads_to(network, step, next)

  claim coordinate(network, places, next.from, next.direction.axis, axis)
      - coordinate(network, places, step.from, step.direction.axis, axis)
    == step.direction.along(axis)
}

// If a design fits in space in any way at all, each of its loops closes. So one loop that doesn't
// close shows that the design can never be built.
pub proof fn loops_close(network: Network, places: Map<Node, Position>, steps: [Step]) {
  claim if fits(network, places) and is_loop(network, steps) { is_displaced_by(steps, 0) }

  if fits(network, places) and is_loop(network, steps) {
    prove every axis: Axis { displacement(steps, axis) == 0 } by {
      walks_add_up(network, places, steps, steps.size - 1, axis)
      step_adds_up(network, places, steps[steps.size - 1], steps[0], axis)
    }
  }
}
