// Invents a design from a seed, by turning a few closed figures around the origin.
import random { Rng }
import ./grid { Direction, Point, Sixths }
import ./network { Link, Network, Step }
import ./space { is_displaced_by, is_loop }
import ./verdict

pub type Symmetry = Int where it == 2 or it == 3 or it == 6, "has to be 2, 3 or 6"

pub data Recipe {
  seed: Int,
  symmetry: Symmetry,
  radius: Int,  // No beam is more steps than this from the origin.
} where radius >= 2

// The turns that leave the design as it was.
fn Recipe.turns(self) -> List<Sixths> { List.filled_by(@symmetry, i => i * 6 / @symmetry) }

// The lengths of a figure's sides, one for each direction in order.
fn random_sides(edit rng: Rng, radius: Int) -> [Int; 6] {
  long = rng.between(2, radius + 2)
  short = rng.between(1, long)
  match rng.below(8) {
    0 => [long, short, 0, long, short, 0]         // a parallelogram
    1 => [long + short, 0, long, short, long, 0]  // a trapezoid
    2 => [long, short, long, short, long, short]  // a hexagon
    else => [long, 0, long, 0, long, 0]           // a triangle
  }
}

// The links of one figure, or none if it strays outside the radius.
fn random_figure(edit rng: Rng, radius: Int) -> List<Link>? {
  tilt = rng.below(6)
  var at = Point { u: rng.between(-radius, radius), v: rng.between(-radius, radius) }
  var links = List<Link>()
  for side, length in random_sides(edit rng, radius) {
    for _ in 0..length {
      if at.radius() > radius { return none }
      step = Step { from: at, direction: Direction.all[side].turned(tilt) }
      links.push(step.link())
      at = step.to()
    }
  }

  links
}

// A figure at every turn, or none if its copies would run along each other.
fn ring_of(figure: [Link], turns: [Sixths]) -> Network? {
  var copies = List<Set<Link>>(), ring = Network {}
  for sixths in turns {
    copies.push_unique(Set.of(figure.map(link => link.turned(sixths))))
  }

  for links in copies {
    if ring.links.has_any(links) { return none }
    ring.links.add_all(links)
  }

  ring
}

// A design that's being invented.
type Sketch {
  turns: List<Sixths>,
  design: Network = Network {},
  welds: Set<Point> = Set(),  // points that have to stay joints
}

// Adds the ring, if it touches the design without running along it or crowding a point, where the
// eye couldn't follow the beams. It's welded where it first touches, so that it can't come loose.
fn Sketch.try_ring(edit self, ring: Network) -> Bool {
  points = ring.points().keys()
  is_crowded = points.any(at => ring.arms(at).size + @design.arms(at).size > 4)
  if is_crowded or @design.links.has_any(ring.links) { return false }

  if not @design.links.is_empty() {
    contact = points.first_where(at => not @design.arms(at).is_empty()) else return false
    @welds.extend(@turns.map(sixths => contact.turned(sixths)))
  }

  @design.links.add_all(ring.links)
  true
}

// Turns most crossings into overpasses. x passes over y, y over z and z over x, which is the same
// at every turn, and takes a beam over one side of a triangle and under the next.
fn Sketch.weave(edit self, edit rng: Rng) {
  for point in @design.points() {
    is_decided = @welds.has(point) or @design.overpasses.has(point)
    if is_decided or not @design.is_crossing(point) { continue }
    is_woven = rng.chance(0.7)
    for at in @turns.map(sixths => point.turned(sixths)) {
      if is_woven {
        axes = @design.arms(at).map(arm => arm.axis)
        @design.overpasses[at] = if axes.has(axes[0].next()) { axes[0] } else { axes[1] }
      } else {
        @welds.add(at)
      }
    }
  }
}

// Most figures don't fit, and late in a design there may be no room for any.
const tries_for_a_ring = 60

fn propose(edit rng: Rng, recipe: Recipe) -> Network {
  var sketch = Sketch { turns: recipe.turns() }
  for _ in 0..rng.between(2, 2 + recipe.radius / recipe.symmetry) {
    for _ in 0..tries_for_a_ring {
      figure = random_figure(edit rng, recipe.radius) else continue
      ring = ring_of(figure, sketch.turns) else continue
      if sketch.try_ring(ring) { break }
    }
  }

  sketch.weave(edit rng)
  sketch.design
}

fn is_acceptable(design: Network) -> Bool {
  judged = verdict.judge(design)
  judged.is_impossible() and judged.pieces == 1
}

// Proposes designs until one is impossible and in one piece.
pub fn generate(recipe: Recipe) -> Network {
  claim any steps: [Step] { is_loop(result, steps) and not is_displaced_by(steps, 0) }

  var rng = random.new(recipe.seed)
  loop {
    design = propose(edit rng, recipe)
    if is_acceptable(design) { return design }
  }
}
