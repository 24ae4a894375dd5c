// Puts a verdict in words. An ornament repeats, so loops of one shape are listed together.
import ./grid { Direction, Point }
import ./network { Step }
import ./verdict { Contradiction, Verdict }

// A straight stretch of a loop.
pub data Leg { from: Point, direction: Direction, length: Int }

// Splits a loop at its corners.
pub fn legs_of(steps: [Step]) -> List<Leg> {
  network.from_lowest_corner(steps)
    .chunks_by(step => step.direction)
    .map(run => Leg { from: run[0].from, direction: run[0].direction, length: run.size })
}

// Each leg's length and the turn after it, starting from the leg that makes the list least.
fn turn_by_turn(legs: [Leg]) -> List<(Int, Int)> {
  twice = List.filled_by(2 * legs.size, i => {
    (leg, next) = (legs[i % legs.size], legs[(i + 1) % legs.size])
    (leg.length, (Int(next.direction) - Int(leg.direction)).floor_mod(6))
  })

  var least = 0
  for start in 1..legs.size {
    if twice[start..start + legs.size] < twice[least..least + legs.size] { least = start }
  }

  twice[least..least + legs.size]
}

// This is the same for two loops just if one can be moved and turned to lie on the other.
fn shape_of(steps: [Step]) -> List<(Int, Int)> {
  forward = turn_by_turn(legs_of(steps))
  backward = turn_by_turn(legs_of(network.walked_back(steps)))
  if forward < backward { forward } else { backward }
}

// The contradictions of one shape. The first one stands for them all.
pub data Family { number: Int, members: List<Contradiction> } where members.size > 0

// The shortest loops come first.
pub fn families(verdict: Verdict) -> List<Family> {
  sorted = verdict.contradictions.sorted_by(found => found.steps.size)
  groups = sorted.group_by(found => shape_of(found.steps)).values()
  List.filled_by(groups.size, i => Family { number: i + 1, members: groups[i] })
}

pub fn Family.title(self) -> Text {
  "Loop {@number}, in {@members.size.with_noun("place", "places")}"
}

// The movement around the loop as a sum, such as "+2x +2y +2z = (2, 2, 2)".
pub fn Family.equation(self) -> Text {
  Contradiction { steps, gap } = @members[0]
  terms = legs_of(steps).map(leg => {
    "{if leg.direction.sign > 0 { "+" } else { "-" }}{leg.length}{leg.direction.axis.name}"
  })

  "{terms.join(" ")} = ({gap}, {gap}, {gap})"
}

pub fn headline(verdict: Verdict) -> Text {
  if verdict.is_impossible() {
    loops = verdict.contradictions.size.with_noun("loop", "loops")
    "Impossible: found {loops} that can't close in space."
  } else if not verdict.has_loops {
    "Not impossible: there are no loops."
  } else {
    "Not impossible: every loop closes in space."
  }
}

pub fn summary(verdict: Verdict) -> Text {
  var text = headline(verdict)
  for family in families(verdict) { text.add("\n{family.title()}: {family.equation()}") }
  text
}
