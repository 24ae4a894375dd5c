// Designs and sheets that the tests of several modules share.
import random
import ./fitting { Count, Request }
import ./grid { Axis, Point }
import ./network { Link, Network }
import ./paper { Format, InkWidth, Margin, Measure, Millimeters, Sheet }

pub const triangle: Str = embed "../examples/triangle.txt"
pub const window: Str = embed "../examples/window.txt"
pub const star: Str = embed "../examples/star.txt"

pub type SmallPitch = Int where 3 <= it <= 7
pub type SmallGap = Int where 0 <= it <= 7
pub type SmallRadius = Int where 2 <= it <= 8

// A random network on a small patch of the grid. It may be sparse or full, and in several pieces.
pub fn scribble(seed: Int) -> Network {
  var rng = random.new(seed), scribbled = Network {}
  scribbled.links.add(Link { from: grid.origin, axis: :x })
  density = 0.15 + 0.8 * rng.float()
  for u in 0..4 {
    for v in 0..4 {
      for axis in Axis.all {
        if rng.chance(density) { scribbled.links.add(Link { from: Point { u, v }, axis }) }
      }
    }
  }

  for point in scribbled.points() {
    arms = scribbled.arms(point)
    if scribbled.is_crossing(point) and rng.chance(0.7) {
      scribbled.overpasses[point] = arms[rng.below(arms.size)].axis
    }
  }

  scribbled
}

pub fn shifted(part: Network, offset: Point) -> Network {
  Network {
    links: Set.of(part.links.map(link => Link { ..link, from: link.from.plus(offset) })),
    overpasses: Map.of_pairs(part.overpasses.map((at, on_top) => (at.plus(offset), on_top))),
  }
}

pub fn request_for(size: Str, margin: Str = "", band: Str = "", slack: Str = "") -> Request {
  sheet = Format.read(size)?.sheet(Margin.read(margin), Measure.read(band), Measure.read(slack))
    else panic("not a sheet")
  Request { sheet, across: none, down: none, gap: 1, pitch: 4 }
}

pub fn with_ink(request: Request, width: Str) -> Request {
  ink = InkWidth.read(width) else panic("not an ink width")
  Request { ..request, sheet: request.sheet.with_ink(ink) else panic("it fills the sheet") }
}

pub type InkHundredths = Int where 5 <= it <= 500

pub fn ink_text(hundredths: InkHundredths) -> Text {
  "{hundredths / 100}.{(hundredths % 100).zero_pad(2)}"
}

// The lengths are in proportion to each other, so that a frame fits about as often as not.
pub fn random_request(seed: Int, gap: SmallGap, pitch: SmallPitch) -> Request {
  var rng = random.new(seed)
  shorter = 100 + rng.below(30_000)
  longer = shorter + rng.below(2 * shorter)
  (width, height) = if rng.chance(0.5) { (shorter, longer) } else { (longer, shorter) }
  sheet = Sheet {
    width: Millimeters.units(1000 * width),
    height: Millimeters.units(1000 * height),
    margin: Millimeters.units(1000 * rng.below(shorter / 10)),
    band: Millimeters.units(1000 * (1 + rng.below(shorter / [3, 30][rng.below(2)]))),
    slack: Millimeters.units(1000 * (1 + rng.below(shorter / [5, 100][rng.below(2)]))),
  }

  across = if rng.chance(0.25) { Count.of(2 + rng.below(30)) } else { none }
  down = if rng.chance(0.25) { Count.of(2 + rng.below(30)) } else { none }
  Request { sheet, across, down, gap, pitch }
}
