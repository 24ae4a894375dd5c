// Designs that the tests of several modules share.
import random
import ./grid { Axis, Point }
import ./network { Link, Network }

pub const triangle: Str = embed "../examples/triangle.txt"
pub const window: Str = embed "../examples/window.txt"
pub const star: Str = embed "../examples/star.txt"

pub type SmallPitch = Int where 3 <= it <= 7
pub type SmallGap = Int where 0 <= it <= 7
pub type SmallRadius = Int where 2 <= it <= 8

// A random network on a small patch of the grid. It may be sparse or full, and in several pieces.
pub fn scribble(seed: Int) -> Network {
  var rng = random.new(seed), scribbled = Network {}
  scribbled.links.add(Link { from: grid.origin, axis: :x })
  density = 0.15 + 0.8 * rng.float()
  for u in 0..4 {
    for v in 0..4 {
      for axis in Axis.all {
        if rng.chance(density) { scribbled.links.add(Link { from: Point { u, v }, axis }) }
      }
    }
  }

  for point in scribbled.points() {
    arms = scribbled.arms(point)
    if scribbled.is_crossing(point) and rng.chance(0.7) {
      scribbled.overpasses[point] = arms[rng.below(arms.size)].axis
    }
  }

  scribbled
}
