// Designs and sheets that the tests of several modules share.
import random
import ./fitting { Count, Request }
import ./grid { Axis, Point }
import ./network { Link, Network }
import ./paper { Distance, Format, Ink, InkWidth, Margin, Measure, Millimeters, Sheet }

pub const triangle: Str = embed "../examples/triangle.txt"
pub const window: Str = embed "../examples/window.txt"
pub const star: Str = embed "../examples/star.txt"

pub type Few = Int where 1 <= it <= 4
pub type SmallPitch = Int where 3 <= it <= 7
pub type SmallGap = Int where 0 <= it <= 7
pub type SmallRadius = Int where 2 <= it <= 8

// A random network on a small patch of the grid. It may be sparse or full, and in several pieces.
pub fn scribble(seed: Int) -> Network {
  var rng = random.new(seed), scribbled = Network {}
  scribbled.links.add(Link { from: grid.origin, axis: :x })
  density = 0.15 + 0.8 * rng.float()
  for u in 0..4 {
    for v in 0..4 {
      for axis in Axis.all {
        if rng.chance(density) { scribbled.links.add(Link { from: Point { u, v }, axis }) }
      }
    }
  }

  for point in scribbled.points() {
    arms = scribbled.arms(point)
    if scribbled.is_crossing(point) and rng.chance(0.7) {
      scribbled.overpasses[point] = arms[rng.below(arms.size)].axis
    }
  }

  scribbled
}

pub fn shifted(part: Network, offset: Point) -> Network {
  Network {
    links: Set.of(part.links.map(link => Link { ..link, from: link.from.plus(offset) })),
    overpasses: Map.of_pairs(part.overpasses.map((at, on_top) => (at.plus(offset), on_top))),
  }
}

pub fn given_ink(width: Distance) -> Ink { Ink { scaled_percent: 0, fixed_width: width } }

// Reads a sheet as the command line would. An option that's empty is left out.
pub fn sheet_of(
  size: Str,
  margin: Str = "",
  band: Str = "",
  slack: Str = "",
  ink: Str = "",
) -> Sheet {
  format = Format.read(size) else panic("not a size")
  ink_width = if ink.is_empty() { none } else { InkWidth.read(ink) else panic("not an ink width") }
  format.sheet(Margin.read(margin), Measure.read(band), Measure.read(slack), ink_width)
}

pub fn request_for(
  size: Str,
  margin: Str = "",
  band: Str = "",
  slack: Str = "",
  ink: Str = "",
) -> Request {
  Request {
    sheet: sheet_of(size, margin, band, slack, ink),
    across: none,
    down: none,
    gap: 1,
    pitch: 4,
  }
}

pub type InkHundredths = Int where 5 <= it <= 500

pub fn ink_in_hundredths(hundredths: InkHundredths) -> Ink {
  given_ink(Millimeters.units(100 * hundredths))
}

// The lengths are in proportion to each other, so that a frame fits about as often as not.
pub fn random_request(
  seed: Int,
  gap: SmallGap,
  pitch: SmallPitch,
  ink: Ink = paper.usual_ink,
) -> Request {
  var rng = random.new(seed)
  shorter = 100 + rng.below(30_000)
  longer = shorter + rng.below(2 * shorter)
  (width, height) = if rng.chance(0.5) { (shorter, longer) } else { (longer, shorter) }
  sheet = Sheet {
    width: Millimeters.units(1000 * width),
    height: Millimeters.units(1000 * height),
    margin: Millimeters.units(1000 * rng.below(shorter / 10)),
    band: Millimeters.units(1000 * (1 + rng.below(shorter / [3, 30][rng.below(2)]))),
    slack: Millimeters.units(1000 * (1 + rng.below(shorter / [5, 100][rng.below(2)]))),
    ink,
  }

  across = if rng.chance(0.25) { Count.of(2 + rng.below(30)) } else { none }
  down = if rng.chance(0.25) { Count.of(2 + rng.below(30)) } else { none }
  Request { sheet, across, down, gap, pitch }
}
