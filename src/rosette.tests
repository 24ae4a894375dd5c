import ./drawing
import ./samples { SmallRadius }

test "a generated design is impossible, symmetric and within its radius" (
  seed: Int,
  radius: SmallRadius,
) {
  for (symmetry, sixths) in [(2, 3), (3, 2), (6, 1)] {
    design = generate(Recipe { seed, symmetry, radius })
    expect verdict.judge(design).is_impossible()
    expect design.points().all(point => point.radius() <= radius)
    expect design.links.all(link => design.links.has(link.turned(sixths)))
    for at, on_top in design.overpasses {
      expect design.is_crossing(at) and design.arms(at).has(on_top.forward())
      expect design.overpasses.get(at.turned(sixths)) == on_top.forward().turned(sixths).axis
    }
  }
}

test "a design is rejected if it's empty, could be built or falls apart" {
  expect is_acceptable(drawing.parse(samples.triangle))
  expect not is_acceptable(Network {})
  expect not is_acceptable(drawing.parse(samples.window))
  expect not is_acceptable(drawing.parse(samples.star))
}

test "enough proposals are accepted that the search soon ends" {
  recipe = Recipe { seed: 1, symmetry: each(2, 3, 6), radius: each(2, 3, 4, 6, 12) }
  var rng = random.new(recipe.seed)
  expect List
      .filled_by(100, _ => is_acceptable(propose(edit rng, recipe)))
      .count(is_kept => is_kept)
    >= 10
}

test "different seeds give different designs" {
  var designs = List<Network>()
  for seed in 0..20 {
    designs.push_unique(generate(Recipe { seed, symmetry: 3, radius: 5 }))
  }

  expect designs.size == 20
}

test "the contradictions are as symmetric as the design" (seed: Int) {
  found = verdict.judge(generate(Recipe { seed, symmetry: 6, radius: 5 })).contradictions
  loops = found.map(each => Set.of(each.steps.map(step => step.link())))
  expect loops.all(links => loops.has(Set.of(links.map(link => link.turned(1)))))
}
