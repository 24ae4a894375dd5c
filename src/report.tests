import ./drawing
import ./grid { Sixths }
import ./samples

fn summary_of(text: Str) -> Text { summary(verdict.judge(drawing.parse(text))) }

test "the summary gives the verdict, and the sum around each shape of loop" {
  expect summary_of("o---o") == "Not impossible: there are no loops."
  expect summary_of(samples.window) == "Not impossible: every loop closes in space."
  expect summary_of(samples.star) == """
    Impossible: found 2 loops that can't close in space.
    Loop 1, in 2 places: +3x +3y +3z = (3, 3, 3)
    """
}

test "a loop keeps its shape when it's turned, or begun elsewhere" (seed: Int, sixths: Sixths) {
  for found in verdict.judge(samples.scribble(seed)).contradictions {
    turned = (found.steps[1..] + found.steps[..1]).map(step => Step {
      from: step.from.turned(sixths),
      direction: step.direction.turned(sixths),
    })

    expect shape_of(turned) == shape_of(found.steps)
  }
}

test "each printed sum is right, for every loop that it stands for" (seed: Int) {
  judged = verdict.judge(samples.scribble(seed))
  expect families(judged).sum(family => family.members.size) == judged.contradictions.size
  for family in families(judged) {
    equation = family.equation()
    terms = equation.cut('=').0.words().list()
    totals =
      ["x", "y", "z"].map(axis => terms.filter_map(term => term.strip_suffix(axis)?.to_int()).sum())
    expect equation.ends_with("= ({totals[0]}, {totals[1]}, {totals[2]})")
    expect family.members.all(found => totals == [found.gap, found.gap, found.gap])
  }
}
