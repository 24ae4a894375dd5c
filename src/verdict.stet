// Adds up the movement around loops, and decides whether a design is impossible.
import ./grid { Axis, Position }
import ./network { Link, Network, Node, Step }
import ./space { fits, is_displaced_by, is_loop }
import ./survey

// A loop that closes on the page, but in space ends `gap` steps from its start along each of the
// three axes. That's straight toward the viewer, which is why the gap can't be seen.
pub data Contradiction { steps: List<Step>, gap: Int }

pub data Verdict { contradictions: List<Contradiction>, has_loops: Bool, pieces: Int }

pub fn Verdict.is_impossible(self) -> Bool { not @contradictions.is_empty() }

fn movement(steps: [Step], axis: Axis) -> Int { steps.sum(step => step.direction.along(axis)) }

// The same loop, walked in whichever direction doesn't end farther from the viewer.
fn climbing(steps: [Step]) -> List<Step> {
  if movement(steps, :x) >= 0 { steps } else { network.walked_back(steps) }
}

fn check_loop(network: Network, steps: [Step]) -> Bool {
  claim if result { is_loop(network, steps) }

  for i, step in steps {
    invariant space.is_walk(network, steps[..i])

    if not network.has(step) { return false }
    if i > 0 and network.arrival(steps[i - 1]) != network.departure(step) { return false }
  }

  steps.last() is some(last) and network.arrival(last) == network.departure(steps[0])
}

fn check_link(network: Network, places: Map<Node, Position>, link: Link) -> Bool {
  claim if result { space.link_fits(network, places, link) }

  step = link.forward()
  places[network.departure(step)].moved(step.direction) == places[network.arrival(step)]
}

pub spec fn is_contradiction(network: Network, found: Contradiction) -> Bool {
  is_loop(network, found.steps) and is_displaced_by(found.steps, found.gap) and found.gap > 0
}

fn contradiction_in(network: Network, candidate: [Step]) -> Contradiction? {
  claim if result is some(found) { is_contradiction(network, found) }

  steps = climbing(candidate)
  gap = movement(steps, :x)
  if not (check_loop(network, steps)
      and movement(steps, :y) == gap
      and movement(steps, :z) == gap) {
    panic("the survey found a loop that isn't one")
  }

  if gap > 0 { Contradiction { steps, gap } } else { none }
}

pub fn judge(network: Network) -> Verdict {
  // Each contradiction is a loop of this design's beams that doesn't close in space.
  claim every found in result.contradictions { is_contradiction(network, found) }

  // A design that could be built, in whatever way, is never called impossible.
  claim if result.is_impossible() {
    every places: Map<Node, Position> { not fits(network, places) }
  }

  // If it isn't called impossible, all of its loops close, and not just those that were tried.
  claim if not result.is_impossible() {
    every steps: [Step] {
      if is_loop(network, steps) { is_displaced_by(steps, 0) }
    }
  }

  explored = survey.explore(network)
  loops = survey.openings(network) + explored.loops + survey.triangles(network)
  suspects = loops.filter(steps => movement(steps, :x) != 0)
  var contradictions = List<Contradiction>()
  for candidate in survey.with_copies(network, suspects) {
    invariant every found in contradictions { is_contradiction(network, found) }

    if contradiction_in(network, candidate) is some(found) { contradictions.push(found) }
  }

  if contradictions.is_empty() {
    for link in network.links {
      if not check_link(network, explored.places, link) { panic("the survey missed a loop") }
    }

    // The survey has shown one way to fit the design in space, so every loop has to close.
    prove fits(network, explored.places)
    prove every steps: [Step] {
      if is_loop(network, steps) { is_displaced_by(steps, 0) }
    } by {
      space.loops_close(network, explored.places, steps)
    }
  } else {
    prove every places: Map<Node, Position> { not fits(network, places) } by {
      space.loops_close(network, places, contradictions[0].steps)
    }
  }

  Verdict { contradictions, has_loops: not explored.loops.is_empty(), pieces: explored.pieces }
}
