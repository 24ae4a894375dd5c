// Gives each shape of loop a lane for its trace in the key, so that no trace hides another.
import ./network { Step }
import ./svg

// A strip that runs to the left of the middle of some beams. Both sizes are in pixels.
pub data Lane { inset: F64, width: F64 }

const max_inset = 0.83 * svg.cube_edge  // This is just inside a beam's edge.
const least_lane_count = 3

// A number for each route, which is the lowest that no earlier route has on any of its steps.
fn numbers(routes: [List<Step>]) -> List<Int> {
  var taken = Set<(Step, Int)>()
  routes.map(steps => {
    var number = 0
    while steps.any(step => taken.has((step, number))) { number += 1 }
    for step in steps { taken.add((step, number)) }
    number
  })
}

// Routes that share a step get different lanes, which are narrower the more of them there are.
// Those that walk a link in opposite directions are on different sides of it already.
pub fn assign(routes: [List<Step>]) -> List<Lane> {
  chosen = numbers(routes)
  count = max(least_lane_count, Set.of(chosen).size)
  spacing = max_inset / (F64(count) - 0.5)
  chosen.map(number => {
    place = (number + (count - 1) / 2) % count  // The first choice is the middle lane.
    Lane { inset: (F64(place) + 0.5) * spacing, width: 0.9 * spacing }
  })
}
