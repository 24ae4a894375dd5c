// Runs `generate`, whose motif is planned as if it had been drawn.
import server/scenarios { CommandResult, read_file, run_command }
import ./grid { Point }
import ./network { Network }
import ./reading
import ./rosette { Recipe, Symmetry }
import ./samples { Few, SmallGap, SmallPitch, SmallRadius }
import ./tool { drawing_of, saved, with_tool }

// The motif that's asked for.

fn center_of(points: [Point]) -> Point {
  Point { u: points.sum(at => at.u) / points.size, v: points.sum(at => at.v) / points.size }
}

test "a generated ornament has the symmetry, radius and seed that were asked for" (
  seed: Int,
  radius: SmallRadius,
) with scenarios {
  with_tool(() => {
    for (symmetry, sixths) in [(2, 3), (3, 2), (6, 1)] {
      options = "--seed {seed} --symmetry {symmetry} --radius {radius}"
      expect run_command("generate {options} -o a").stdout.starts_with("Impossible")
      image = saved("a/ornament.svg")
      shown = Network { links: reading.beams(image, 4) }
      center = center_of(shown.points().keys())
      links = samples.shifted(shown, center.scaled(-1)).links
      expect links.all(link => links.has(link.turned(sixths)) and link.from.radius() <= radius)
      motif = rosette.generate(Recipe { seed, symmetry, radius })
      expect reading.shows(image, samples.shifted(motif, center), 4)
    }
  })
}

test "a seed always gives the same ornament" with scenarios {
  with_tool(() => {
    for arguments in ["--seed 7 -o a", "--seed 7 -o b", "--seed 8 -o c"] {
      expect run_command("generate --symmetry 6 {arguments}").exit_code == 0
    }

    expect saved("a/ornament.svg") == saved("b/ornament.svg")
    expect saved("a/key.svg") == saved("b/key.svg")
    expect saved("a/ornament.svg") != saved("c/ornament.svg")
    expect run_command("generate --symmetry 4 -o a").stderr.contains("has to be 2, 3 or 6")
  })
}

// The same as its drawing.

test "a generated motif can be saved as a drawing, and drawn again" with scenarios {
  with_tool(() => {
    expect run_command("generate --seed 2 --radius 3 --drawing motif.txt -o a").exit_code == 0
    expect saved("motif.txt") == drawing_of(Recipe { seed: 2, symmetry: 3, radius: 3 })
    expect run_command("draw motif.txt --across 3 --down 3 -o b").stdout.starts_with("Impossible")
  })
}

test "a generated motif and its unedited drawing have the same loops marked" with scenarios {
  with_tool(() => {
    generated = run_command("generate --seed 43 --symmetry 2 --radius 2 --drawing m.txt -o art")
    expect generated == CommandResult {
      stdout: """
        Impossible: found 12 loops that can't close in space.
        Loop 1, in 4 places: +2x +1y -1x +1z = (1, 1, 1)
        Loop 2, in 6 places: +1y -2z +1x +3z = (1, 1, 1)
        Loop 3, in 2 places: +3y +3x +3z = (3, 3, 3)

        """,
    }

    expect run_command("draw m.txt -o art") == generated
  })
}

test "with no --drawing, a motif, a strip and a poster still get their drawing's verdict"
    with scenarios {
  with_tool(() => {
    expect run_command("generate --seed 7 -o art").stdout == """
      Impossible: found 37 loops that can't close in space.
      Loop 1, in 6 places: +1y +1x +1z = (1, 1, 1)
      Loop 2, in 6 places: +2x +2y +2z = (2, 2, 2)
      Loop 3, in 3 places: +1x -2z +1y +3z = (1, 1, 1)
      Loop 4, in 3 places: -1z +2x +1y +2z -1x = (1, 1, 1)
      Loop 5, in 3 places: +2x -2z +2y +4z = (2, 2, 2)
      Loop 6, in 3 places: +4x +4y +4z = (4, 4, 4)
      Loop 7, in 3 places: +1x -3z -2y +1z +3y +3z = (1, 1, 1)
      Loop 8, in 3 places: +2x +1y -3x -2z +2x +3z = (1, 1, 1)
      Loop 9, in 3 places: +6x +5y +3z -1x +2z = (5, 5, 5)
      Loop 10, in 4 places: +6x +6y +6z = (6, 6, 6)

      """
    expect run_command("generate --seed 31 --symmetry 2 --radius 2 --across 3 -o art").stdout == """
      Impossible: found 3 loops that can't close in space.
      Loop 1, in 3 places: +2x +4y +2x +4z = (4, 4, 4)

      """
    expect run_command("generate --paper A1 -o art").stdout == """
      Sheet 594 x 841 mm: 8 across, 12 down, beams 2.00 mm wide.
      Clear area 439.8 x 702.9 mm, centered.
      Impossible: found 564 loops that can't close in space.
      Loop 1, in 22 places: +3x +2y -2x +1z -1y = (1, 1, 1)
      Loop 2, in 108 places: +3y -2z +3x -2y +3z -2x = (1, 1, 1)
      Loop 3, in 108 places: +2y -2z +3x -2y +2z +1y +1z -2x = (1, 1, 1)
      Loop 4, in 108 places: +2y +1x -2z +1y +2x -2y +3z -2x = (1, 1, 1)
      Loop 5, in 108 places: +2x -1z +2y -2z +2x +3z -2x +2y +2z -2y = (2, 2, 2)
      Loop 6, in 108 places: -1z +2x +2y -2z +2x +3z -2x +2y +2z -2y = (2, 2, 2)
      Loop 7, in 1 place: +2y -2x +2y -1x +2z -2x +2y +1z -2x +2y -1x +4y -2x +3y -2z +1y -2z +1y -1z +3y -2z +1y -2z +1y -1z +3y -2z +1y -2z +1y -1z +3y -2z +1y -2z +1y -1z +3y -2z +1y -2z +1y -1z +3y -2z +1y -2z +1y -1z +3y -2z +1y -2z +1y -1z +3y -2z +1y -2z +1y -1z +3y -2z +1y -2z +1y -1z +3y -2z +1y -2z +1y -1z +2x -1z +2x -2z +2x -2y -1z +2x -1y +2x -2z +2x -2y -1z +2x -1y +2x -2z +2x -2y -1z +2x -1y +2x -2z +2x -2y -1z +2x -1y +2x -2z +2x -2y -1z +2x -1y +2x -2z +2x -2y -1z +2x -1y +2x -2z +2x -3y +1z -1y +2z -1y +2z -3y +1z -1y +2z -1y +2z -3y +1z -1y +2z -1y +2z -3y +1z -1y +2z -1y +2z -3y +1z -1y +2z -1y +2z -3y +1z -1y +2z -1y +2z -3y +1z -1y +2z -1y +2z -3y +1z -1y +2z -1y +2z -3y +1z -1y +2z -1y +2z -3y +1z -1y +2z -1y +2z -3y +1z -1y +2z -1y +1z -2x +3z -2x +1y +1z -2x +2y -2x +2z -2x +1y +1z -2x +2y -2x +2z -2x +1y +1z -2x +2y -2x +2z -2x +1y +1z -2x +2y -2x +2z -2x +1y +1z -2x = (2, 2, 2)
      Loop 8, in 1 place: +2y -1x +4y -1z +2x -3z +2y -1x +4y -1z +2x -3z +2y -1x +4y -1z +2x -3z +2y -1x +4y -1z +2x -3z +2y -1x +4y -1z +2x -3z +2y -1x +4y -1z +2x -3z +2y -1x +4y -1z +2x -3z +2y -1x +4y -1z +2x -3z +2y -1x +4y -1z +2x -3z +2y -1x +4y -1z +2x -3z +2y -1x +4y -1z +2x -2z +2x -3y +2x -1z +2x -2z +2x -3y +2x -1z +2x -2z +2x -3y +2x -1z +2x -2z +2x -3y +2x -1z +2x -2z +2x -3y +2x -1z +2x -2z +2x -3y +2x -1z +2x -2z +2x -3y +1z -1y +2z -1y +2z -3y +1z -1y +2z -1y +2z -3y +1z -1y +2z -1y +2z -3y +1z -1y +2z -1y +2z -3y +1z -1y +2z -1y +2z -3y +1z -1y +2z -1y +2z -3y +1z -1y +2z -1y +2z -3y +1z -1y +2z -1y +2z -3y +1z -1y +2z -1y +2z -3y +1z -1y +2z -1y +2z -3y +1z -1y +2z -1y +1z -2x +2y -1x +2y -3x +2z -1y +1z -2x +2y -1x +2y -3x +2z -1y +1z -2x +2y -1x +2y -3x +2z -1y +1z -2x +2y -1x +2y -3x +2z -1y +1z -2x +2y -1x +2y -3x +2z -1y +1z -2x +2y -1x +2y -3x +2z -1y +1z -2x = (11, 11, 11)

      """
  })
}

// With or without --drawing, `generate` prints and saves just what `draw` does for its drawing.
fn expect_same_as_drawn(recipe: Str, options: Str) {
  expect run_command("generate {recipe} --drawing m.txt -o motif").exit_code == 0
  drawn = run_command("draw m.txt {options} -o drawn")
  for saving in ["", "--drawing m.txt"] {
    expect run_command("generate {recipe} {options} {saving} -o generated") == drawn
    for name in ["key.svg", "ornament.svg"] {
      expect read_file("generated/{name}") == read_file("drawn/{name}")
    }
  }
}

test "any generated motif, strip or frame is the same as its drawing's" (
  seed: Int,
  symmetry: Symmetry,
  radius: SmallRadius,
  across: Few,
  down: Few,
  gap: SmallGap,
  length: SmallPitch,
) with scenarios {
  with_tool(
    () => expect_same_as_drawn(
      "--seed {seed} --symmetry {symmetry} --radius {radius}",
      "--across {across} --down {down} --gap {gap} --length {length}",
    )
  )
}

test "any generated sheet is the same as its drawing's" (
  seed: Int,
  symmetry: Symmetry,
  gap: SmallGap,
) with scenarios {
  with_tool(
    () => expect_same_as_drawn(
      "--seed {seed} --symmetry {symmetry} --radius 3",
      "--paper A2 --band 120 --slack 60 --gap {gap}",
    )
  )
}

test "a generated frame whose bridges tie is the same as its drawing's" with scenarios {
  with_tool(
    () => expect_same_as_drawn(
      "--seed {each(396, 513)} --symmetry 2 --radius 4",
      "--across 2 --down 2 --gap 0",
    )
  )
}

test "where two bridges tie, a seed's border takes the one that its drawing gets" with scenarios {
  with_tool(() => {
    command = "generate --seed 396 --symmetry 2 --radius 4 --across 2 --down 2 --gap 0 -o art"
    expect run_command(command) == CommandResult {
      stdout: """
        Impossible: found 28 loops that can't close in space.
        Loop 1, in 4 places: +1x +2y +1x +2z = (2, 2, 2)
        Loop 2, in 4 places: +2x +2y +2z = (2, 2, 2)
        Loop 3, in 4 places: +1x +3y +1z -2y = (1, 1, 1)
        Loop 4, in 12 places: +3x +3y +3z = (3, 3, 3)
        Loop 5, in 4 places: +3y +3x +1z -1x -2y -1x = (1, 1, 1)

        """,
    }
  })
}
