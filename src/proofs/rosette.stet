// Why a generated design is symmetric.
part of rosette

spec fn has_copy(links: Set<Link>, figure: [Link], sixths: Sixths) -> Bool {
  every link in figure { has_beam_at(links, turned(middle(link), sixths)) }
}

spec fn has_only_copies(links: Set<Link>, figure: [Link], turns: [Sixths]) -> Bool {
  every link in links {
    any original in figure, sixths in turns { middle(link) == turned(middle(original), sixths) }
  }
}

proof fn copies_are_symmetric(links: Set<Link>, figure: [Link], turns: [Sixths], sixths: Sixths) {
  require is_closed(turns), turns.has(sixths), has_only_copies(links, figure, turns)
  require every first in turns { has_copy(links, figure, first) }

  claim links_are_symmetric(links, sixths)

  prove every original in figure, first in turns {
    has_beam_at(links, turned(turned(middle(original), first), sixths))
  } by {
    prove has_copy(links, figure, (first + sixths) % 6)
  }
}

// The turn takes an overpass to another, where the same two beams cross. No third one does, so the
// rule for which goes on top has only one answer there.
proof fn sketch_is_symmetric(sketch: Sketch, sixths: Sixths) {
  require sketch.turns.has(sixths)

  claim is_symmetric(sketch.design, sixths)

  Network { links, overpasses } = sketch.design
  prove every at, on_top in overpasses {
    every other, other_top in overpasses {
      if place_of(other) == turned(place_of(at), sixths) {
        other_top == plane.turned_axis(on_top, sixths)
      }
    }
  } by {
    plane.crossings_turn(links, place_of(at), on_top, sixths)
    plane.only_one_pair_crosses(
      links,
      place_of(other),
      other_top,
      plane.turned_axis(on_top, sixths),
    )
  }
}
