// Runs the command from end to end. tool.tests says where the other such tests are.
import server/scenarios { CommandResult, read_file, run_command, write_file }
import ./audit
import ./border { Layout }
import ./drawing
import ./grid { Point }
import ./network { Network }
import ./reading
import ./rosette { Recipe, Symmetry }
import ./samples { Few, SmallGap, SmallPitch, SmallRadius }
import ./tool { disk_contents, drawing_of, make_symlink, my_edit, saved, with_tool }

// Runs a command, and checks that both files and the printed verdict are about this design.
fn expect_run_makes(command: Str, design: Network, length: Int) {
  outcome = run_command("{command} -o a")
  in_key = audit.check_key(saved("a/key.svg"), saved("a/ornament.svg"), design, length)
  expect outcome == CommandResult { stdout: "{in_key}\n" }
}

test "a drawing gives the same ornament from a file and from standard input" with scenarios {
  with_tool(() => {
    expect run_command("draw triangle.txt -o a").exit_code == 0
    expect run_command("draw - -o b/c", input: samples.triangle).exit_code == 0
    expect saved("a/ornament.svg").starts_with("<svg ")
    expect saved("a/ornament.svg") == saved("b/c/ornament.svg")
  })
}

test "the artist chooses the colors" with scenarios {
  with_tool(() => {
    expect run_command("draw triangle.txt -o a --tones white '#888' navy --ink red").exit_code == 0
    for part in [`fill="#ffffff"`, `fill="#888888"`, `fill="#000080"`, `stroke="#ff0000"`] {
      expect saved("a/ornament.svg").count(part) == 1
    }

    expect reading.colors(saved("a/ornament.svg")) == ["#ffffff", "#888888", "#000080", "#ff0000"]
  })
}

test "tones for dark paper don't vanish on the key" with scenarios {
  with_tool(() => {
    command = "draw triangle.txt --tones white white black --ink transparent -o art"
    expect run_command(command).exit_code == 0
    expect reading.colors(saved("art/key.svg")) == audit.usual_colors
  })
}

test "whatever the colors, the key is the same file as without them" (
  light: u32,
  middle: u32,
  dark: u32,
  ink: u32,
) with scenarios {
  with_tool(() => {
    command = each(
      "draw star.txt",
      "generate --radius 2 --across 2",
      "draw triangle.txt --paper A4 --slack 20",
    )
    usual = run_command("{command} -o usual")
    tones = "--tones '#{light.hex(8)}' '#{middle.hex(8)}' '#{dark.hex(8)}'"
    for options in [tones, "--ink '#{ink.hex(8)}'"] {
      expect run_command("{command} {options} -o colored") == usual
      expect saved("colored/key.svg") == saved("usual/key.svg")
    }
  })
}

test "an option that's left out has the value that README.md gives" with scenarios {
  with_tool(() => {
    expect run_command("generate -o a") == run_command(
      "generate --seed 1 --symmetry 3 --radius 5 --across 1 --down 1 --length 4 -o b"
    )
    expect saved("a/ornament.svg") == saved("b/ornament.svg")
    expect reading.colors(saved("a/ornament.svg")) == audit.usual_colors

    expect run_command("draw triangle.txt --across 2 -o a").exit_code == 0
    expect run_command("draw triangle.txt --across 2 --gap 1 -o b").exit_code == 0
    expect saved("a/ornament.svg") == saved("b/ornament.svg")
  })
}

test "--across makes a row, and --down a column, with the gap and length given" with scenarios {
  with_tool(() => {
    small = "  o\n / \\\no---o"
    row = drawing.parse("""
        o               o
       / \\             / \\
      o---o-----------o---o
      """)
    column = drawing.parse("""
        o
       / \\
      o---o
       \\ /
        o
       / \\
      o   o
       \\ /
        o
       / \\
      o---o
      """)

    expect run_command("draw - --across 2 --gap 3 --length 9 -o a", input: small).exit_code == 0
    expect reading.shows(saved("a/ornament.svg"), row, 9)
    expect run_command("draw - --down 2 --gap 3 --length 3 -o b", input: small).exit_code == 0
    expect reading.shows(saved("b/ornament.svg"), column, 3)
  })
}

test "a drawing's ornament and key show the border that was asked for" (
  across: Few,
  down: Few,
  gap: SmallGap,
  length: SmallPitch,
) with scenarios {
  with_tool(() => {
    options = "--across {across} --down {down} --gap {gap} --length {length}"
    design = border.repeat(drawing.parse(samples.star), Layout { across, down, gap })
    expect_run_makes("draw star.txt {options}", design, length)
  })
}

test "a generated border's key traces an impossible loop on its beams" (
  seed: Int,
  symmetry: Symmetry,
  radius: SmallRadius,
  across: Few,
  down: Few,
  gap: SmallGap,
) with scenarios {
  with_tool(() => {
    recipe = "--seed {seed} --symmetry {symmetry} --radius {radius}"
    layout = "--across {across} --down {down} --gap {gap}"
    motif = drawing.parse(drawing_of(Recipe { seed, symmetry, radius }))
    design = border.repeat(motif, Layout { across, down, gap })
    expect_run_makes("generate {recipe} {layout} --tones white gray navy --ink red", design, 4)
    expect saved("a/key.svg").contains(">Impossible")
  })
}

test "a verdict of over a thousand loops agrees with its key" with scenarios {
  with_tool(() => {
    motif = drawing.parse(drawing_of(Recipe { seed: 7, symmetry: 6, radius: 8 }))
    design = border.repeat(motif, Layout { across: 4, down: 4, gap: 0 })
    options = "--seed 7 --symmetry 6 --radius 8 --across 4 --down 4 --gap 0"
    expect_run_makes("generate {options}", design, 4)
    expect saved("a/key.svg").contains("found 1,020 loops")
  })
}

test "bridges can make a border impossible, though its motif could be built" with scenarios {
  with_tool(() => {
    write_file("beam.txt", "o---o")
    expect_run_makes("draw beam.txt", drawing.parse("o---o"), 4)
    expect saved("a/key.svg").contains(">Not impossible")
    hourglass = drawing.parse("o---o\n \\ /\n  o\n / \\\no---o")
    expect_run_makes("draw beam.txt --down 2", hourglass, 4)
    expect saved("a/key.svg").contains(">Impossible: found 2 loops")
  })
}

test "a lone beam has no loops, and two of them bridged have two triangles" with scenarios {
  with_tool(() => {
    expect run_command("draw - -o art", input: "o---o\n")
      == CommandResult { stdout: "Not impossible: there are no loops.\n" }
    expect run_command("draw - --down 2 -o art", input: "o---o\n") == CommandResult {
      stdout: """
        Impossible: found 2 loops that can't close in space.
        Loop 1, in 2 places: +1y +1x +1z = (1, 1, 1)

        """,
    }
  })
}

fn center_of(points: [Point]) -> Point {
  Point { u: points.sum(at => at.u) / points.size, v: points.sum(at => at.v) / points.size }
}

test "a generated ornament has the symmetry, radius and seed that were asked for" (
  seed: Int,
  radius: SmallRadius,
) with scenarios {
  with_tool(() => {
    for (symmetry, sixths) in [(2, 3), (3, 2), (6, 1)] {
      options = "--seed {seed} --symmetry {symmetry} --radius {radius}"
      expect run_command("generate {options} -o a").stdout.starts_with("Impossible")
      image = saved("a/ornament.svg")
      shown = Network { links: reading.beams(image, 4) }
      center = center_of(shown.points().keys())
      links = samples.shifted(shown, center.scaled(-1)).links
      expect links.all(link => links.has(link.turned(sixths)) and link.from.radius() <= radius)
      motif = rosette.generate(Recipe { seed, symmetry, radius })
      expect reading.shows(image, samples.shifted(motif, center), 4)
    }
  })
}

test "a mistake is explained, and nothing is written" with scenarios {
  with_tool(() => {
    expect run_command("draw - -o a", input: "o---o   o")
      == CommandResult { exit_code: 1, stderr: "beams: line 1, column 9: this joint has no beam\n" }
    expect run_command("draw - -o a", input: "# nothing")
      == CommandResult { exit_code: 1, stderr: "beams: the drawing has no beams\n" }
    expect run_command("draw x -o a")
      == CommandResult { exit_code: 2, stderr: "beams: \"x\": no such file or folder\n" }
    expect run_command("draw triangle.txt -o a --length 2").exit_code == 2
    expect run_command("draw triangle.txt -o a --ink mud").exit_code == 2
    expect read_file("a/ornament.svg") is none
  })
}

test "a seed always gives the same ornament" with scenarios {
  with_tool(() => {
    for arguments in ["--seed 7 -o a", "--seed 7 -o b", "--seed 8 -o c"] {
      expect run_command("generate --symmetry 6 {arguments}").exit_code == 0
    }

    expect saved("a/ornament.svg") == saved("b/ornament.svg")
    expect saved("a/key.svg") == saved("b/key.svg")
    expect saved("a/ornament.svg") != saved("c/ornament.svg")
    expect run_command("generate --symmetry 4 -o a").stderr.contains("has to be 2, 3 or 6")
  })
}

test "the verdict is printed, and a drawing that could be built is still drawn" with scenarios {
  with_tool(() => {
    expect run_command("draw triangle.txt -o a") == CommandResult {
      stdout: """
        Impossible: found 1 loop that can't close in space.
        Loop 1, in 1 place: +2x +2y +2z = (2, 2, 2)

        """,
    }

    expect run_command("draw window.txt -o b")
      == CommandResult { stdout: "Not impossible: every loop closes in space.\n" }
    expect saved("b/ornament.svg").ends_with("</svg>\n")
  })
}

const nested_triangles = """
      o
     / \\
    o---o
   /     \\
  o-------o
  """

test "a triangle is marked though another beam lies inside it" with scenarios {
  with_tool(() => {
    expect run_command("draw - -o art", input: nested_triangles) == CommandResult {
      stdout: """
        Impossible: found 3 loops that can't close in space.
        Loop 1, in 1 place: +1x +1y +1z = (1, 1, 1)
        Loop 2, in 1 place: +2x +1y -1x +1z = (1, 1, 1)
        Loop 3, in 1 place: +2x +2y +2z = (2, 2, 2)

        """,
    }
  })
}

test "a border's triangles of one size share a line of the verdict" with scenarios {
  with_tool(() => {
    expect run_command("draw - --across 3 --gap 0 -o art", input: nested_triangles)
      == CommandResult {
        stdout: """
          Impossible: found 9 loops that can't close in space.
          Loop 1, in 3 places: +1x +1y +1z = (1, 1, 1)
          Loop 2, in 3 places: +2x +1y -1x +1z = (1, 1, 1)
          Loop 3, in 3 places: +2x +2y +2z = (2, 2, 2)

          """,
      }
  })
}

test "a triangle's side may run through an overpass, which is no corner" with scenarios {
  with_tool(() => {
    crossed = """
              o
             / \\
            o---o
           /     \\
      o---/-----------o
         /         \\
        o-----------o
      """
    expect run_command("draw - -o art", input: crossed) == CommandResult {
      stdout: """
        Impossible: found 3 loops that can't close in space.
        Loop 1, in 1 place: +1x +1y +1z = (1, 1, 1)
        Loop 2, in 1 place: +3x +2y -1x +2z = (2, 2, 2)
        Loop 3, in 1 place: +3x +3y +3z = (3, 3, 3)

        """,
    }
  })
}

test "a generated motif can be saved as a drawing, and drawn again" with scenarios {
  with_tool(() => {
    expect run_command("generate --seed 2 --radius 3 --drawing motif.txt -o a").exit_code == 0
    expect saved("motif.txt") == drawing_of(Recipe { seed: 2, symmetry: 3, radius: 3 })
    expect run_command("draw motif.txt --across 3 --down 3 -o b").stdout.starts_with("Impossible")
  })
}

test "a generated motif and its unedited drawing have the same loops marked" with scenarios {
  with_tool(() => {
    generated = run_command("generate --seed 43 --symmetry 2 --radius 2 --drawing m.txt -o art")
    expect generated == CommandResult {
      stdout: """
        Impossible: found 12 loops that can't close in space.
        Loop 1, in 4 places: +2x +1y -1x +1z = (1, 1, 1)
        Loop 2, in 6 places: +1y -2z +1x +3z = (1, 1, 1)
        Loop 3, in 2 places: +3y +3x +3z = (3, 3, 3)

        """,
    }

    expect run_command("draw m.txt -o art") == generated
  })
}

test "with no --drawing, a motif, a strip and a poster still get their drawing's verdict"
    with scenarios {
  with_tool(() => {
    expect run_command("generate --seed 7 -o art").stdout == """
      Impossible: found 37 loops that can't close in space.
      Loop 1, in 6 places: +1y +1x +1z = (1, 1, 1)
      Loop 2, in 6 places: +2x +2y +2z = (2, 2, 2)
      Loop 3, in 3 places: +1x -2z +1y +3z = (1, 1, 1)
      Loop 4, in 3 places: -1z +2x +1y +2z -1x = (1, 1, 1)
      Loop 5, in 3 places: +2x -2z +2y +4z = (2, 2, 2)
      Loop 6, in 3 places: +4x +4y +4z = (4, 4, 4)
      Loop 7, in 3 places: +1x -3z -2y +1z +3y +3z = (1, 1, 1)
      Loop 8, in 3 places: +2x +1y -3x -2z +2x +3z = (1, 1, 1)
      Loop 9, in 3 places: +6x +5y +3z -1x +2z = (5, 5, 5)
      Loop 10, in 4 places: +6x +6y +6z = (6, 6, 6)

      """
    expect run_command("generate --seed 31 --symmetry 2 --radius 2 --across 3 -o art").stdout == """
      Impossible: found 3 loops that can't close in space.
      Loop 1, in 3 places: +2x +4y +2x +4z = (4, 4, 4)

      """
    expect run_command("generate --paper A1 -o art").stdout == """
      Sheet 594 x 841 mm: 8 across, 12 down, beams 2.00 mm wide.
      Clear area 439.8 x 702.9 mm, centered.
      Impossible: found 564 loops that can't close in space.
      Loop 1, in 22 places: +3x +2y -2x +1z -1y = (1, 1, 1)
      Loop 2, in 108 places: +3y -2z +3x -2y +3z -2x = (1, 1, 1)
      Loop 3, in 108 places: +2y -2z +3x -2y +2z +1y +1z -2x = (1, 1, 1)
      Loop 4, in 108 places: +2y +1x -2z +1y +2x -2y +3z -2x = (1, 1, 1)
      Loop 5, in 108 places: +2x -1z +2y -2z +2x +3z -2x +2y +2z -2y = (2, 2, 2)
      Loop 6, in 108 places: -1z +2x +2y -2z +2x +3z -2x +2y +2z -2y = (2, 2, 2)
      Loop 7, in 1 place: +2y -2x +2y -1x +2z -2x +2y +1z -2x +2y -1x +4y -2x +3y -2z +1y -2z +1y -1z +3y -2z +1y -2z +1y -1z +3y -2z +1y -2z +1y -1z +3y -2z +1y -2z +1y -1z +3y -2z +1y -2z +1y -1z +3y -2z +1y -2z +1y -1z +3y -2z +1y -2z +1y -1z +3y -2z +1y -2z +1y -1z +3y -2z +1y -2z +1y -1z +3y -2z +1y -2z +1y -1z +2x -1z +2x -2z +2x -2y -1z +2x -1y +2x -2z +2x -2y -1z +2x -1y +2x -2z +2x -2y -1z +2x -1y +2x -2z +2x -2y -1z +2x -1y +2x -2z +2x -2y -1z +2x -1y +2x -2z +2x -2y -1z +2x -1y +2x -2z +2x -3y +1z -1y +2z -1y +2z -3y +1z -1y +2z -1y +2z -3y +1z -1y +2z -1y +2z -3y +1z -1y +2z -1y +2z -3y +1z -1y +2z -1y +2z -3y +1z -1y +2z -1y +2z -3y +1z -1y +2z -1y +2z -3y +1z -1y +2z -1y +2z -3y +1z -1y +2z -1y +2z -3y +1z -1y +2z -1y +2z -3y +1z -1y +2z -1y +1z -2x +3z -2x +1y +1z -2x +2y -2x +2z -2x +1y +1z -2x +2y -2x +2z -2x +1y +1z -2x +2y -2x +2z -2x +1y +1z -2x +2y -2x +2z -2x +1y +1z -2x = (2, 2, 2)
      Loop 8, in 1 place: +2y -1x +4y -1z +2x -3z +2y -1x +4y -1z +2x -3z +2y -1x +4y -1z +2x -3z +2y -1x +4y -1z +2x -3z +2y -1x +4y -1z +2x -3z +2y -1x +4y -1z +2x -3z +2y -1x +4y -1z +2x -3z +2y -1x +4y -1z +2x -3z +2y -1x +4y -1z +2x -3z +2y -1x +4y -1z +2x -3z +2y -1x +4y -1z +2x -2z +2x -3y +2x -1z +2x -2z +2x -3y +2x -1z +2x -2z +2x -3y +2x -1z +2x -2z +2x -3y +2x -1z +2x -2z +2x -3y +2x -1z +2x -2z +2x -3y +2x -1z +2x -2z +2x -3y +1z -1y +2z -1y +2z -3y +1z -1y +2z -1y +2z -3y +1z -1y +2z -1y +2z -3y +1z -1y +2z -1y +2z -3y +1z -1y +2z -1y +2z -3y +1z -1y +2z -1y +2z -3y +1z -1y +2z -1y +2z -3y +1z -1y +2z -1y +2z -3y +1z -1y +2z -1y +2z -3y +1z -1y +2z -1y +2z -3y +1z -1y +2z -1y +1z -2x +2y -1x +2y -3x +2z -1y +1z -2x +2y -1x +2y -3x +2z -1y +1z -2x +2y -1x +2y -3x +2z -1y +1z -2x +2y -1x +2y -3x +2z -1y +1z -2x +2y -1x +2y -3x +2z -1y +1z -2x +2y -1x +2y -3x +2z -1y +1z -2x = (11, 11, 11)

      """
  })
}

// With or without --drawing, `generate` prints and saves just what `draw` does for its drawing.
fn expect_same_as_drawn(recipe: Str, options: Str) {
  expect run_command("generate {recipe} --drawing m.txt -o motif").exit_code == 0
  drawn = run_command("draw m.txt {options} -o drawn")
  for saving in ["", "--drawing m.txt"] {
    expect run_command("generate {recipe} {options} {saving} -o generated") == drawn
    for name in ["key.svg", "ornament.svg"] {
      expect read_file("generated/{name}") == read_file("drawn/{name}")
    }
  }
}

test "any generated motif, strip or frame is the same as its drawing's" (
  seed: Int,
  symmetry: Symmetry,
  radius: SmallRadius,
  across: Few,
  down: Few,
  gap: SmallGap,
  length: SmallPitch,
) with scenarios {
  with_tool(
    () => expect_same_as_drawn(
      "--seed {seed} --symmetry {symmetry} --radius {radius}",
      "--across {across} --down {down} --gap {gap} --length {length}",
    )
  )
}

test "so is any generated sheet" (seed: Int, symmetry: Symmetry, gap: SmallGap) with scenarios {
  with_tool(
    () => expect_same_as_drawn(
      "--seed {seed} --symmetry {symmetry} --radius 3",
      "--paper A2 --band 120 --slack 60 --gap {gap}",
    )
  )
}

test "so is a frame in which two bridges are as short and as far out" with scenarios {
  with_tool(
    () => expect_same_as_drawn(
      "--seed {each(396, 513)} --symmetry 2 --radius 4",
      "--across 2 --down 2 --gap 0",
    )
  )
}

test "where two bridges tie, a seed's border takes the one that its drawing gets" with scenarios {
  with_tool(() => {
    command = "generate --seed 396 --symmetry 2 --radius 4 --across 2 --down 2 --gap 0 -o art"
    expect run_command(command) == CommandResult {
      stdout: """
        Impossible: found 28 loops that can't close in space.
        Loop 1, in 4 places: +1x +2y +1x +2z = (2, 2, 2)
        Loop 2, in 4 places: +2x +2y +2z = (2, 2, 2)
        Loop 3, in 4 places: +1x +3y +1z -2y = (1, 1, 1)
        Loop 4, in 12 places: +3x +3y +3z = (3, 3, 3)
        Loop 5, in 4 places: +3y +3x +1z -1x -2y -1x = (1, 1, 1)

        """,
    }
  })
}

test "a folder's path may end in a dot" with scenarios {
  with_tool(() => {
    command = "draw - --tones white white black --ink transparent -o art/."
    expect run_command(command, input: samples.triangle) == CommandResult {
      stdout: """
        Impossible: found 1 loop that can't close in space.
        Loop 1, in 1 place: +2x +2y +2z = (2, 2, 2)

        """,
    }

    generated = run_command("generate --seed 2 --radius 2 --drawing art/m.txt -o art/./.")
    expect generated == CommandResult {
      stdout: """
        Impossible: found 1 loop that can't close in space.
        Loop 1, in 1 place: +3x +3y +3z = (3, 3, 3)

        """,
    }

    expect run_command("draw art/m.txt -o ./.") == generated
    expect read_file("art/key.svg") is not none and read_file("key.svg") is not none
  })
}

// What a command prints and leaves behind, on a disk that has a few things in its way.
fn effects_of(command: Str) -> (CommandResult, Map<Text, List<u8>>, List<Text>) {
  var effects: (CommandResult, Map<Text, List<u8>>, List<Text>)? = none
  with_tool(() => {
    write_file("earlier/key.svg", "<svg/>")
    write_file("spoiled/mine.txt", my_edit)
    make_symlink("mine.txt", "spoiled/ornament.svg")
    make_symlink("earlier", "linked")
    outcome = run_command(command)
    contents = disk_contents()
    effects = (outcome, contents.files, contents.folders.keys().sorted())
  })

  effects else panic("the scene has run")
}

test "dots at the end of a folder's path change nothing that a run does" (dots: List<Few>)
    with scenarios {
  ending = dots.map(slashes => "{"/".repeat(slashes)}.").join("")
  folder = each(
    "new",
    "new/deep",
    "earlier",
    "linked",
    "spoiled",
    "star.txt",
    ".",
    "/",
    "/tmp",
    "new.",
    "earlier/..",
  )
  for command in ["draw triangle.txt", "generate --radius 2 --drawing new/../star.txt"] {
    expect effects_of("{command} -o {folder}{ending}") == effects_of("{command} -o {folder}")
  }
}

test "a grid step is 48 pixels on the map of a poster's key" with scenarios {
  with_tool(() => {
    expect run_command("generate --paper A1 -o art").exit_code == 0
    expect 48.0 <= 40.0 * audit.map_scale(saved("art/key.svg")) < 48.001
  })
}
