// Tells whether one design is another that was moved on the page, and says what a move keeps.
import ./grid { Point }
import ./network { Link, Network, Step }
import ./plane { overpasses_are_crossings }
import ./space { has_impossible_loop, is_displaced_by, is_loop }

spec fn is_offset(from: Point, to: Point, u: Int, v: Int) -> Bool {
  to.u == from.u + u and to.v == from.v + v
}

// The move takes each beam onto a beam, and each overpass onto one that's the same way up.
spec fn lands_on(design: Network, other: Network, u: Int, v: Int) -> Bool {
  (every link in design.links {
    any moved in other.links {
      moved.axis == link.axis and is_offset(link.from, moved.from, u, v)
    }
  })
    and every at, on_top in design.overpasses {
      any moved, moved_top in other.overpasses {
        moved_top == on_top and is_offset(at, moved, u, v)
      }
    }
}

spec fn is_moved_by(design: Network, moved: Network, offset: Point) -> Bool {
  lands_on(design, moved, offset.u, offset.v) and lands_on(moved, design, -offset.u, -offset.v)
}

pub spec fn is_moved(design: Network, moved: Network) -> Bool {
  any offset: Point { is_moved_by(design, moved, offset) }
}

// The design is symmetric about its own center, wherever that is.
pub spec fn has_symmetry(design: Network, sixths: Int) -> Bool {
  any centered: Network {
    plane.is_symmetric(centered, sixths) and is_moved(centered, design)
  }
}

fn check_landing(design: Network, other: Network, offset: Point) -> Bool {
  claim if result { lands_on(design, other, offset.u, offset.v) }

  design.links.all(link => other.links.has(Link { ..link, from: link.from.plus(offset) }))
    and design.overpasses.all((at, on_top) => other.overpasses.get(at.plus(offset)) == on_top)
}

fn top_left(points: Set<Point>) -> Point {
  points.keys().min_by(at => (at.row(), at.column())) else panic("a design has beams")
}

// Checks `is_moved` at run time, by lining up the two designs' top left points.
pub fn check_moved(design: Network, other: Network) -> Bool {
  claim if result { is_moved(design, other) }
  claim if result and overpasses_are_crossings(design) { overpasses_are_crossings(other) }
  claim if result and has_impossible_loop(design) { has_impossible_loop(other) }

  offset = top_left(other.points()).plus(top_left(design.points()).scaled(-1))
  if not check_landing(design, other, offset) { return false }
  if not check_landing(other, design, offset.scaled(-1)) { return false }

  proof crossings_move(design, other, offset)
  prove every steps: [Step] {
    if is_loop(design, steps) and not is_displaced_by(steps, 0) { has_impossible_loop(other) }
  } by {
    loops_move(design, other, offset, steps)
  }

  true
}

proof fn crossings_move(design: Network, moved: Network, offset: Point) {
  require is_moved_by(design, moved, offset)

  claim if overpasses_are_crossings(design) { overpasses_are_crossings(moved) }
}

proof fn loops_move(design: Network, moved: Network, offset: Point, steps: [Step]) {
  require is_moved_by(design, moved, offset), is_loop(design, steps), not is_displaced_by(steps, 0)

  // The move takes no beam's end past the largest coordinate.
  require every link in moved.links {
    any end: Point { space.is_one_step(link.from, link.axis.forward(), end) }
  }

  claim has_impossible_loop(moved)

  prove every step in steps {
    any at: Point { is_offset(step.from, at, offset.u, offset.v) }
  }

  copied = steps.map(step => Step {
    ..step,
    from: Point { u: step.from.u + offset.u, v: step.from.v + offset.v },
  })

  prove every step in copied { space.is_on_beam(moved, step) }
  prove is_loop(moved, copied)
  prove not is_displaced_by(copied, 0)
}
