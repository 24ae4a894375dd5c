// Invents a design from a seed, by turning a few closed figures around the origin.
part proofs/rosette

import random { Rng }
import ./grid { Axis, Direction, Point, Sixths }
import ./network { Link, Network, Step }
import ./plane {
  Place, arm_count, crosses_at, has_beam_at, has_overpass_at, is_symmetric, links_are_symmetric,
  middle, place_of, runs_through, turned,
}
import ./space
import ./verdict

pub type Symmetry = Int where it == 2 or it == 3 or it == 6, "has to be 2, 3 or 6"

pub data Recipe {
  seed: Int,
  symmetry: Symmetry,
  radius: Int,  // No beam is more steps than this from the origin.
} where radius >= 2

// Any two of the turns add up to another of them.
spec fn is_closed(turns: [Sixths]) -> Bool {
  every first in turns, second in turns { turns.has((first + second) % 6) }
}

// The turns that leave the design as it was.
fn Recipe.turns(self) -> List<Sixths> {
  claim is_closed(result) and result.has(6 / @symmetry)

  List.filled_by(@symmetry, i => i * 6 / @symmetry)
}

// The lengths of a figure's sides, one for each direction in order.
fn random_sides(edit rng: Rng, radius: Int) -> [Int; 6] {
  long = rng.between(2, radius + 2)
  short = rng.between(1, long)
  match rng.below(8) {
    0 => [long, short, 0, long, short, 0]         // a parallelogram
    1 => [long + short, 0, long, short, long, 0]  // a trapezoid
    2 => [long, short, long, short, long, short]  // a hexagon
    else => [long, 0, long, 0, long, 0]           // a triangle
  }
}

// The links of one figure, or none if it strays outside the radius.
fn random_figure(edit rng: Rng, radius: Int) -> List<Link>? {
  tilt = rng.below(6)
  var at = Point { u: rng.between(-radius, radius), v: rng.between(-radius, radius) }
  var links = List<Link>()
  for side, length in random_sides(edit rng, radius) {
    for _ in 0..length {
      if at.radius() > radius { return none }
      step = Step { from: at, direction: Direction.all[side].turned(tilt) }
      links.push(step.link())
      at = step.to()
    }
  }

  links
}

// A figure at every turn, or none if its copies would run along each other.
fn ring_of(figure: [Link], turns: [Sixths]) -> Network? {
  proved require is_closed(turns)
  claim if result is some(found) {
    every sixths in turns { links_are_symmetric(found.links, sixths) }
  }

  var copies = List<Set<Link>>(), ring = Network {}
  for i, sixths in turns {
    invariant every links in copies { has_only_copies(links, figure, turns) }
    invariant every done in turns[..i] {
      any links in copies { has_copy(links, figure, done) }
    }

    links = Set.of(figure.map(link => link.turned(sixths)))
    prove has_copy(links, figure, sixths) and has_only_copies(links, figure, turns)
    copies.push_unique(links)
  }

  for i, links in copies {
    invariant has_only_copies(ring.links, figure, turns)
    invariant every done in copies[..i], link in done { ring.links.has(link) }

    if ring.links.has_any(links) { return none }
    ring.links.add_all(links)
  }

  prove every sixths in turns { links_are_symmetric(ring.links, sixths) } by {
    copies_are_symmetric(ring.links, figure, turns, sixths)
  }

  ring
}

// A design that's being invented.
type Sketch {
  turns: List<Sixths>,
  design: Network = Network {},
  welds: Set<Point> = Set(),  // points that have to stay joints
}
  claim every method { @turns == old @turns }
  claim is_closed(@turns)
  claim every sixths in @turns { links_are_symmetric(@design.links, sixths) }

  // Three beams never cross at one point, where no choice of the top one would be symmetric.
  claim every at: Point { arm_count(@design.links, place_of(at)) <= 4 }
  claim plane.overpasses_are_crossings(@design)
  claim every at, _ in @design.overpasses {
    every sixths in @turns {
      has_overpass_at(@design.overpasses, turned(place_of(at), sixths))
    }
  }

// Keeps a point a joint, at every turn.
fn Sketch.add_welds(edit self, point: Point) {
  @welds.extend(@turns.map(sixths => point.turned(sixths)))
}

// Adds the ring, if it touches the design without running along it or crowding a point, where the
// eye couldn't follow the beams. It's welded where it first touches, so that it can't come loose.
fn Sketch.try_ring(edit self, ring: Network) -> Bool {
  proved require every sixths in @turns { links_are_symmetric(ring.links, sixths) }

  points = ring.points().keys()
  is_crowded = points.any(at => ring.arms(at).size + @design.arms(at).size > 4)
  if is_crowded or @design.links.has_any(ring.links) { return false }

  if not @design.links.is_empty() {
    contact = points.first_where(at => not @design.arms(at).is_empty()) else return false
    @add_welds(contact)
  }

  spec before = @design
  @design.links.add_all(ring.links)
  prove every sixths in @turns { links_are_symmetric(@design.links, sixths) } by {
    plane.unions_stay_symmetric(@design.links, ring.links, before.links, sixths)
  }

  prove every at: Point { arm_count(@design.links, place_of(at)) <= 4 } by {
    plane.arms_add_up(@design.links, ring.links, before.links, place_of(at))
    prove not points.has(at)
      or arm_count(ring.links, place_of(at)) + arm_count(before.links, place_of(at)) <= 4
  }

  true
}

// x passes over y, y over z and z over x, which is the same at every turn, and takes a beam over
// one side of a triangle and under the next.
fn top_beam(design: Network, at: Point) -> Axis {
  proved require arm_count(design.links, place_of(at)) <= 4
  proved require any axis: Axis { crosses_at(design.links, place_of(at), axis) }

  claim crosses_at(design.links, place_of(at), result)

  axes = design.arms(at).map(arm => arm.axis)
  if axes.has(axes[0].next()) { axes[0] } else { axes[1] }
}

// Makes an overpass of a crossing, at every turn.
fn Sketch.add_overpasses(edit self, point: Point) {
  proved require any axis: Axis { crosses_at(@design.links, place_of(point), axis) }

  prove every sixths in @turns, axis: Axis {
    if crosses_at(@design.links, place_of(point), axis) {
      crosses_at(@design.links, turned(place_of(point), sixths), plane.turned_axis(axis, sixths))
    }
  } by {
    plane.crossings_turn(@design.links, place_of(point), axis, sixths)
  }

  for i, sixths in @turns {
    invariant plane.overpasses_are_crossings(@design)

    invariant every at, _ in old @design.overpasses { @design.overpasses.has(at) }
    invariant every done in @turns[..i] {
      has_overpass_at(@design.overpasses, turned(place_of(point), done))
    }

    invariant every at, _ in @design.overpasses {
      (old @design.overpasses).has(at)
        or any done in @turns { place_of(at) == turned(place_of(point), done) }
    }

    at = point.turned(sixths)
    @design.overpasses[at] = top_beam(@design, at)
  }

  prove every first in @turns, second in @turns {
    has_overpass_at(@design.overpasses, turned(turned(place_of(point), first), second))
  } by {
    plane.turns_add_up(place_of(point), first, second)
    prove @turns.has((first + second) % 6)
  }

  prove every at: Place {
    if has_overpass_at(old @design.overpasses, at) { has_overpass_at(@design.overpasses, at) }
  }

  prove every at, _ in old @design.overpasses {
    every sixths in @turns {
      has_overpass_at(@design.overpasses, turned(place_of(at), sixths))
    }
  }
}

// Turns most crossings into overpasses.
fn Sketch.weave(edit self, edit rng: Rng) {
  for point in @design.points() {
    is_decided = @welds.has(point) or @design.overpasses.has(point)
    if is_decided or not @design.is_crossing(point) { continue }
    if rng.chance(0.7) { @add_overpasses(point) } else { @add_welds(point) }
  }
}

// Most figures don't fit, and late in a design there may be no room for any.
const tries_for_a_ring = 60

fn propose(edit rng: Rng, recipe: Recipe) -> Network {
  claim is_symmetric(result, 6 / recipe.symmetry)
  claim plane.overpasses_are_crossings(result)

  var sketch = Sketch { turns: recipe.turns() }
  for _ in 0..rng.between(2, 2 + recipe.radius / recipe.symmetry) {
    for _ in 0..tries_for_a_ring {
      figure = random_figure(edit rng, recipe.radius) else continue
      ring = ring_of(figure, sketch.turns) else continue
      if sketch.try_ring(ring) { break }
    }
  }

  sketch.weave(edit rng)
  proof sketch_is_symmetric(sketch, 6 / recipe.symmetry)
  sketch.design
}

fn is_acceptable(design: Network) -> Bool {
  judged = verdict.judge(design)
  judged.is_impossible() and judged.pieces == 1
}

// Proposes designs until one is impossible and in one piece.
pub fn generate(recipe: Recipe) -> Network {
  claim space.has_impossible_loop(result)
  claim is_symmetric(result, 6 / recipe.symmetry)
  claim plane.overpasses_are_crossings(result)

  var rng = random.new(recipe.seed)
  loop {
    design = propose(edit rng, recipe)
    if is_acceptable(design) { return design }
  }
}
