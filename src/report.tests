import ./drawing
import ./grid { Sixths }
import ./samples

fn summary_of(text: Str) -> Text { summary(verdict.judge(drawing.parse(text))) }

test "the summary gives the verdict, and the sum around each shape of loop" {
  expect summary_of("o---o") == "Not impossible: there are no loops."
  expect summary_of(samples.window) == "Not impossible: every loop closes in space."
  expect summary_of(samples.star) == """
    Impossible: found 2 loops that can't close in space.
    Loop 1, in 2 places: +3x +3y +3z = (3, 3, 3)
    """
}

test "a loop keeps its shape when it's turned, or begun elsewhere" (seed: Int, sixths: Sixths) {
  for found in verdict.judge(samples.scribble(seed)).contradictions {
    turned = (found.steps[1..] + found.steps[..1]).map(step => Step {
      from: step.from.turned(sixths),
      direction: step.direction.turned(sixths),
    })

    expect shape_of(turned) == shape_of(found.steps)
  }
}

test "each printed sum is right, for every loop that it stands for" (seed: Int) {
  judged = verdict.judge(samples.scribble(seed))
  expect families(judged).sum(family => family.members.size) == judged.contradictions.size
  for family in families(judged) {
    equation = family.equation()
    terms = equation.cut('=').0.words().list()
    totals =
      ["x", "y", "z"].map(axis => terms.filter_map(term => term.strip_suffix(axis)?.to_int()).sum())
    expect equation.ends_with("= ({totals[0]}, {totals[1]}, {totals[2]})")
    expect family.members.all(found => totals == [found.gap, found.gap, found.gap])
  }
}

// The loop's links at each of the six turns, each time moved so that the least is at the origin.
fn poses(steps: [Step]) -> List<List<(Int, Int, Int)>> {
  List.filled_by(6, sixths => {
    links = steps.map(step => step.link().turned(sixths))
    sorted = links.map(link => (link.from.u, link.from.v, Int(link.axis))).sorted()
    sorted.map(((u, v, axis)) => (u - sorted[0].0, v - sorted[0].1, axis))
  })
}

test "loops are listed together just if one can be moved and turned onto the other" (seed: Int) {
  listed = families(verdict.judge(samples.scribble(seed)))
  expect listed.map(family => family.members[0].steps.size).is_sorted()
  for family in listed {
    shape = poses(family.members[0].steps)
    for other in listed {
      for found in other.members {
        expect shape.has(poses(found.steps)[0]) == (other.number == family.number)
      }
    }
  }
}

test "a loop and its mirror image are different shapes" {
  pair = drawing.parse("""
          o               o
         / \\             / \\
        /   \\           /   \\
       /     \\         /     \\
      /       o       o       \\
     /       /         \\       \\
    o       /           \\       o
     \\     /             \\     /
      o---o               o---o
    """)
  expect families(verdict.judge(pair)).size == 2
}
