// Designs and helpers that the tests of several modules share.
import random
import ./grid { Axis, Point }
import ./network { Link, Network }
import ./svg { Spot }

pub const triangle: Str = embed "../examples/triangle.txt"
pub const window: Str = embed "../examples/window.txt"
pub const star: Str = embed "../examples/star.txt"

// A random network on a small patch of the grid. It may be sparse or full, and in several pieces.
pub fn scribble(seed: Int) -> Network {
  var rng = random.new(seed), scribbled = Network {}
  scribbled.links.add(Link { from: grid.origin, axis: :x })
  density = 0.15 + 0.8 * rng.float()
  for u in 0..4 {
    for v in 0..4 {
      for axis in Axis.all {
        if rng.chance(density) { scribbled.links.add(Link { from: Point { u, v }, axis }) }
      }
    }
  }

  for point in scribbled.points() {
    arms = scribbled.arms(point)
    if scribbled.is_crossing(point) and rng.chance(0.7) {
      scribbled.overpasses[point] = arms[rng.below(arms.size)].axis
    }
  }

  scribbled
}

// Reads back the polygons of every path of one class, from the text of an SVG.
pub fn read_polygons(image: Str, class: Str) -> List<List<Spot>> {
  image.lines().filter(line => line.contains("class=\"{class}\"")).flat_map(line => {
    path_data = (line.cut_text(` d="`).1 else panic("no path data")).cut('"').0
    path_data.split('Z').filter(part => not part.is_empty()).map(part => {
      part.trim_prefix("M").words().map(pair => {
        [x, y] = pair.split(',').filter_map(digits => digits.to_float()) else panic("not a pair")
        Spot { x, y }
      })
    })
  })
}
