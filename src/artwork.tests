// Runs the command, and reads back the verdict and the two pictures.
import server/scenarios { CommandResult, run_command, write_file }
import ./audit
import ./border { Layout }
import ./drawing
import ./network { Network }
import ./reading
import ./rosette { Recipe, Symmetry }
import ./samples { Few, SmallGap, SmallPitch, SmallRadius }
import ./tool { drawing_of, saved, with_tool }

// The printed verdict.

test "the verdict is printed, and a drawing that could be built is still drawn" with scenarios {
  with_tool(() => {
    expect run_command("draw triangle.txt -o a") == CommandResult {
      stdout: """
        Impossible: found 1 loop that can't close in space.
        Loop 1, in 1 place: +2x +2y +2z = (2, 2, 2)

        """,
    }

    expect run_command("draw window.txt -o b")
      == CommandResult { stdout: "Not impossible: every loop closes in space.\n" }
    expect saved("b/ornament.svg").ends_with("</svg>\n")
  })
}

test "a lone beam has no loops, and two of them bridged have two triangles" with scenarios {
  with_tool(() => {
    expect run_command("draw - -o art", input: "o---o\n")
      == CommandResult { stdout: "Not impossible: there are no loops.\n" }
    expect run_command("draw - --down 2 -o art", input: "o---o\n") == CommandResult {
      stdout: """
        Impossible: found 2 loops that can't close in space.
        Loop 1, in 2 places: +1y +1x +1z = (1, 1, 1)

        """,
    }
  })
}

const nested_triangles = """
      o
     / \\
    o---o
   /     \\
  o-------o
  """

test "a triangle is marked though another beam lies inside it" with scenarios {
  with_tool(() => {
    expect run_command("draw - -o art", input: nested_triangles) == CommandResult {
      stdout: """
        Impossible: found 3 loops that can't close in space.
        Loop 1, in 1 place: +1x +1y +1z = (1, 1, 1)
        Loop 2, in 1 place: +2x +1y -1x +1z = (1, 1, 1)
        Loop 3, in 1 place: +2x +2y +2z = (2, 2, 2)

        """,
    }
  })
}

test "a border's triangles of one size share a line of the verdict" with scenarios {
  with_tool(() => {
    expect run_command("draw - --across 3 --gap 0 -o art", input: nested_triangles)
      == CommandResult {
        stdout: """
          Impossible: found 9 loops that can't close in space.
          Loop 1, in 3 places: +1x +1y +1z = (1, 1, 1)
          Loop 2, in 3 places: +2x +1y -1x +1z = (1, 1, 1)
          Loop 3, in 3 places: +2x +2y +2z = (2, 2, 2)

          """,
      }
  })
}

test "a triangle's side may run through an overpass, which is no corner" with scenarios {
  with_tool(() => {
    crossed = """
              o
             / \\
            o---o
           /     \\
      o---/-----------o
         /         \\
        o-----------o
      """
    expect run_command("draw - -o art", input: crossed) == CommandResult {
      stdout: """
        Impossible: found 3 loops that can't close in space.
        Loop 1, in 1 place: +1x +1y +1z = (1, 1, 1)
        Loop 2, in 1 place: +3x +2y -1x +2z = (2, 2, 2)
        Loop 3, in 1 place: +3x +3y +3z = (3, 3, 3)

        """,
    }
  })
}

// The pictures of a border.

// Runs a command, and checks that both files and the printed verdict are about this design.
fn expect_run_makes(command: Str, design: Network, length: Int) {
  outcome = run_command("{command} -o a")
  in_key = audit.check_key(saved("a/key.svg"), saved("a/ornament.svg"), design, length)
  expect outcome == CommandResult { stdout: "{in_key}\n" }
}

test "a drawing's ornament and key show the border that was asked for" (
  across: Few,
  down: Few,
  gap: SmallGap,
  length: SmallPitch,
) with scenarios {
  with_tool(() => {
    options = "--across {across} --down {down} --gap {gap} --length {length}"
    design = border.repeat(drawing.parse(samples.star), Layout { across, down, gap })
    expect_run_makes("draw star.txt {options}", design, length)
  })
}

test "a generated border's key traces an impossible loop on its beams" (
  seed: Int,
  symmetry: Symmetry,
  radius: SmallRadius,
  across: Few,
  down: Few,
  gap: SmallGap,
) with scenarios {
  with_tool(() => {
    recipe = "--seed {seed} --symmetry {symmetry} --radius {radius}"
    layout = "--across {across} --down {down} --gap {gap}"
    motif = drawing.parse(drawing_of(Recipe { seed, symmetry, radius }))
    design = border.repeat(motif, Layout { across, down, gap })
    expect_run_makes("generate {recipe} {layout} --tones white gray navy --ink red", design, 4)
    expect saved("a/key.svg").contains(">Impossible")
  })
}

test "a verdict of over a thousand loops agrees with its key" with scenarios {
  with_tool(() => {
    motif = drawing.parse(drawing_of(Recipe { seed: 7, symmetry: 6, radius: 8 }))
    design = border.repeat(motif, Layout { across: 4, down: 4, gap: 0 })
    options = "--seed 7 --symmetry 6 --radius 8 --across 4 --down 4 --gap 0"
    expect_run_makes("generate {options}", design, 4)
    expect saved("a/key.svg").contains("found 1,020 loops")
  })
}

test "bridges can make a border impossible, though its motif could be built" with scenarios {
  with_tool(() => {
    write_file("beam.txt", "o---o")
    expect_run_makes("draw beam.txt", drawing.parse("o---o"), 4)
    expect saved("a/key.svg").contains(">Not impossible")
    hourglass = drawing.parse("o---o\n \\ /\n  o\n / \\\no---o")
    expect_run_makes("draw beam.txt --down 2", hourglass, 4)
    expect saved("a/key.svg").contains(">Impossible: found 2 loops")
  })
}

test "a grid step is 48 pixels on the map of a poster's key" with scenarios {
  with_tool(() => {
    expect run_command("generate --paper A1 -o art").exit_code == 0
    expect 48.0 <= 40.0 * audit.map_scale(saved("art/key.svg")) < 48.001
  })
}

// Colors.

test "the artist chooses the colors" with scenarios {
  with_tool(() => {
    expect run_command("draw triangle.txt -o a --tones white '#888' navy --ink red").exit_code == 0
    for part in [`fill="#ffffff"`, `fill="#888888"`, `fill="#000080"`, `stroke="#ff0000"`] {
      expect saved("a/ornament.svg").count(part) == 1
    }

    expect reading.colors(saved("a/ornament.svg")) == ["#ffffff", "#888888", "#000080", "#ff0000"]
  })
}

test "tones for dark paper don't vanish on the key" with scenarios {
  with_tool(() => {
    command = "draw triangle.txt --tones white white black --ink transparent -o art"
    expect run_command(command).exit_code == 0
    expect reading.colors(saved("art/key.svg")) == audit.usual_colors
  })
}

test "whatever the colors, the key is the same file as without them" (
  light: u32,
  middle: u32,
  dark: u32,
  ink: u32,
) with scenarios {
  with_tool(() => {
    command = each(
      "draw star.txt",
      "generate --radius 2 --across 2",
      "draw triangle.txt --paper A4 --slack 20",
    )
    usual = run_command("{command} -o usual")
    tones = "--tones '#{light.hex(8)}' '#{middle.hex(8)}' '#{dark.hex(8)}'"
    for options in [tones, "--ink '#{ink.hex(8)}'"] {
      expect run_command("{command} {options} -o colored") == usual
      expect saved("colored/key.svg") == saved("usual/key.svg")
    }
  })
}
