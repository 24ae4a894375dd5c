// What it means for a design on the page to be symmetric, and for beams to cross. Like those in
// the space module, these terms don't rely on the code that walks the grid.
import ./grid { Axis, Direction, Point }
import ./network { Link, Network }

// A place on the page in half steps, so that the middle of a link is one too.
pub spec data Place { u: Int, v: Int }

pub spec fn place_of(point: Point) -> Place { Place { u: 2 * point.u, v: 2 * point.v } }

// The place that's half a step from another, forward along an axis for 1 and backward for -1.
pub spec fn beside(at: Place, axis: Axis, sign: Int) -> Place {
  match axis {
    :x => Place { u: at.u + sign, v: at.v }
    :y => Place { u: at.u, v: at.v + sign }
    :z => Place { u: at.u - sign, v: at.v - sign }
  }
}

// No two links have the same middle.
pub spec fn middle(link: Link) -> Place { beside(place_of(link.from), link.axis, 1) }

pub spec fn has_beam_at(links: Set<Link>, at: Place) -> Bool {
  any link in links { middle(link) == at }
}

pub spec fn runs_through(links: Set<Link>, at: Place, axis: Axis) -> Bool {
  has_beam_at(links, beside(at, axis, 1)) and has_beam_at(links, beside(at, axis, -1))
}

// Two beams run straight through the place: one along this axis, and one along the next.
pub spec fn crosses_at(links: Set<Link>, at: Place, axis: Axis) -> Bool {
  runs_through(links, at, axis) and runs_through(links, at, turned_axis(axis, 2))
}

pub spec fn overpasses_are_crossings(design: Network) -> Bool {
  every at, on_top in design.overpasses { crosses_at(design.links, place_of(at), on_top) }
}

pub spec fn arm_count(links: Set<Link>, at: Place) -> Int {
  Direction.all.count(way => has_beam_at(links, beside(at, way.axis, way.sign)))
}

// Turns a place counterclockwise about the origin, by 0 to 5 sixths of a circle.
pub spec fn turned(at: Place, sixths: Int) -> Place {
  match sixths {
    1 => Place { u: at.u - at.v, v: at.u }
    2 => Place { u: -at.v, v: at.u - at.v }
    3 => Place { u: -at.u, v: -at.v }
    4 => Place { u: at.v - at.u, v: -at.u }
    5 => Place { u: at.v, v: at.v - at.u }
    else => at
  }
}

pub spec fn turned_axis(axis: Axis, sixths: Int) -> Axis {
  match (sixths, axis) {
    (1 | 4, :y) | (2 | 5, :z) => :x
    (1 | 4, :z) | (2 | 5, :x) => :y
    (1 | 4, :x) | (2 | 5, :y) => :z
    else => axis
  }
}

pub spec fn links_are_symmetric(links: Set<Link>, sixths: Int) -> Bool {
  every link in links { has_beam_at(links, turned(middle(link), sixths)) }
}

// The turn takes each beam onto a beam, and each overpass onto one that's the same way up.
pub spec fn is_symmetric(design: Network, sixths: Int) -> Bool {
  links_are_symmetric(design.links, sixths) and every at, on_top in design.overpasses {
    any other, other_top in design.overpasses {
      place_of(other) == turned(place_of(at), sixths) and other_top == turned_axis(on_top, sixths)
    }
  }
}

pub proof fn crossings_turn(links: Set<Link>, at: Place, axis: Axis, sixths: Int) {
  require links_are_symmetric(links, sixths), crosses_at(links, at, axis)

  claim crosses_at(links, turned(at, sixths), turned_axis(axis, sixths))

  // Each of the two beams turns onto a beam.
  beams_turn(links, at, axis, sixths)
  beams_turn(links, at, turned_axis(axis, 2), sixths)
}

proof fn beams_turn(links: Set<Link>, at: Place, axis: Axis, sixths: Int) {
  require links_are_symmetric(links, sixths), runs_through(links, at, axis)

  claim runs_through(links, turned(at, sixths), turned_axis(axis, sixths))
}

pub proof fn arms_add_up(both: Set<Link>, one: Set<Link>, other: Set<Link>, at: Place) {
  require every link in both { one.has(link) or other.has(link) }

  claim arm_count(both, at) <= arm_count(one, at) + arm_count(other, at)

  prove every place: Place {
    if has_beam_at(both, place) { has_beam_at(one, place) or has_beam_at(other, place) }
  }
}

pub proof fn unions_stay_symmetric(both: Set<Link>, one: Set<Link>, other: Set<Link>, sixths: Int) {
  require every link: Link { both.has(link) == (one.has(link) or other.has(link)) }
  require links_are_symmetric(one, sixths), links_are_symmetric(other, sixths)

  claim links_are_symmetric(both, sixths)
}

pub proof fn turns_add_up(at: Place, first: Int, second: Int) {
  require 0 <= first < 6, 0 <= second < 6

  claim turned(turned(at, first), second) == turned(at, (first + second) % 6)
}

pub spec fn has_overpass_at(overpasses: Map<Point, Axis>, at: Place) -> Bool {
  any point, _ in overpasses { place_of(point) == at }
}

pub proof fn only_one_pair_crosses(links: Set<Link>, at: Place, one: Axis, other: Axis) {
  require crosses_at(links, at, one), crosses_at(links, at, other), arm_count(links, at) <= 4

  claim one == other
}

// Along this axis, beams leave the place both ways or not at all.
pub spec fn is_balanced(links: Set<Link>, at: Place, axis: Axis) -> Bool {
  has_beam_at(links, beside(at, axis, 1)) == has_beam_at(links, beside(at, axis, -1))
}

pub proof fn balanced_arms_cross(links: Set<Link>, at: Place) {
  require arm_count(links, at) >= 4
  require is_balanced(links, at, :x), is_balanced(links, at, :y), is_balanced(links, at, :z)

  claim crosses_at(links, at, :x) or crosses_at(links, at, :y) or crosses_at(links, at, :z)
}
