// Adds up the movement around loops, and decides whether a design is impossible.
import ./grid { Axis, Position }
import ./network { Network, Node, Step }
import ./survey

// A loop that closes on the page, but in space ends `gap` steps from its start along each of the
// three axes. That's straight toward the viewer, which is why the gap can't be seen.
pub data Contradiction { steps: List<Step>, gap: Int }

pub data Verdict {
  contradictions: List<Contradiction>,
  loop_count: Int,  // the number of independent loops, whether they close or not
  pieces: Int,
}

pub fn Verdict.is_impossible(self) -> Bool { not @contradictions.is_empty() }

fn movement(steps: [Step], axis: Axis) -> Int { steps.sum(step => step.direction.along(axis)) }

// The same loop, walked in whichever direction doesn't end farther from the viewer.
fn climbing(steps: [Step]) -> List<Step> {
  if movement(steps, :x) >= 0 { steps } else { steps.reversed().map(step => step.reversed()) }
}

pub fn judge(network: Network) -> Verdict {
  found = survey.explore(network)
  var contradictions = List<Contradiction>()
  for candidate in found.loops {
    steps = climbing(candidate)
    gap = movement(steps, :x)
    if gap > 0 { contradictions.push(Contradiction { steps, gap }) }
  }

  Verdict { contradictions, loop_count: found.loops.size, pieces: found.pieces }
}
