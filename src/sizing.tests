// Runs the command with --paper.
import server/scenarios { CommandResult, run_command }
import ./paper { Sheet }
import ./printing
import ./reading
import ./rosette { Recipe }
import ./samples { given_ink }
import ./tool { drawing_of, expect_refusal, saved, with_tool }

// A run on a sheet prints two lines, and then the verdict of the same command with these counts and
// no sheet. The key and the beams are that command's too. Returns all that it printed.
fn run_on_sheet(command: Str, sheet_options: Str, sheet: Sheet, input: Str = "") -> Text {
  outcome = run_command("{command} {sheet_options} -o art", input: input)
  expect outcome.exit_code == 0 and outcome.stderr == ""
  two_lines = outcome.stdout.lines()[..2].join("\n")
  [_, _, _, _, _, across, _, down, ..] = two_lines.words().list() else panic("there are no counts")
  plain = run_command("{command} --across {across} --down {down} -o plain", input: input)
  expect outcome.stdout == "{two_lines}\n{plain.stdout}"
  expect saved("art/key.svg") == saved("plain/key.svg")

  (image, plain_image) = (saved("art/ornament.svg"), saved("plain/ornament.svg"))
  printing.check_sheet(image, two_lines, sheet)
  expect reading.faces(image) == reading.faces(plain_image)
  expect reading.inked_at_any_width(image) == reading.inked(plain_image)
  expect reading.colors(image) == reading.colors(plain_image)
  outcome.stdout
}

// Frames on sheets.

const a1 = Sheet { width: 594, height: 841, margin: 10, band: 74.25, slack: 5.94 }
const triangle_on_a1 = """
  Sheet 594 x 841 mm: 8 across, 10 down, beams 6.10 mm wide.
  Clear area 451.2 x 707.8 mm, centered.
  Impossible: found 51 loops that can't close in space.
  Loop 1, in 50 places: +2x +2y +2z = (2, 2, 2)
  Loop 2, in 1 place: +2y -2z +2y -2z +2y -2z +2y -2z +2y -2z +2y -2z +2y -2z +2y -2z +2y -2z +19x -2y +2z -2y +2z -2y +2z -2y +2z -2y +2z -2y +2z -2y +2z -2y +2z -2y +2z -1x +2y +2z -1x +2y +2z -1x +2y +2z -1x +2y +2z -1x +2y +2z -1x +2y +2z -1x = (12, 12, 12)

  """

test "a frame is fitted to a named sheet" with scenarios {
  with_tool(() => {
    expect run_on_sheet("draw -", "--paper A1", a1, samples.triangle) == triangle_on_a1
  })
}

test "README.md's first example prints what it shows" with scenarios {
  with_tool(() => {
    expect run_on_sheet("draw star.txt", "--paper A1", a1) == """
      Sheet 594 x 841 mm: 8 across, 9 down, beams 4.51 mm wide.
      Clear area 441.9 x 679.7 mm, centered.
      Impossible: found 60 loops that can't close in space.
      Loop 1, in 60 places: +3x +3y +3z = (3, 3, 3)

      """
  })
}

const landscape = Sheet { width: 594, height: 420, margin: 15, band: 80, slack: 4.2 }
const star_on_landscape = """
  Sheet 594 x 420 mm: 9 across, 5 down, beams 3.95 mm wide.
  Clear area 449.8 x 266.4 mm, centered.
  Impossible: found 48 loops that can't close in space.
  Loop 1, in 48 places: +3x +3y +3z = (3, 3, 3)

  """

test "the artist chooses the sheet's size, its margin and the band" with scenarios {
  with_tool(() => {
    options = "--paper 594x420 --margin 15 --band 80"
    expect run_on_sheet("draw star.txt", options, landscape) == star_on_landscape
  })
}

const a2 = Sheet { width: 420, height: 594, margin: 10, band: 52.5, slack: 4.2 }
const rosette_on_a2 = """
  Sheet 420 x 594 mm: 8 across, 9 down, beams 4.19 mm wide.
  Clear area 305.8 x 471.8 mm, centered.
  Impossible: found 240 loops that can't close in space.
  Loop 1, in 180 places: +1x +1y +1z = (1, 1, 1)
  Loop 2, in 60 places: +3y +3x +3z = (3, 3, 3)

  """

test "a generated motif is fitted to a sheet too" with scenarios {
  with_tool(() => {
    recipe = "generate --seed 3 --symmetry 6 --radius 3 --length 3"
    expect run_on_sheet(recipe, "--paper A2", a2) == rosette_on_a2
  })
}

test "a count that's given is kept, and the other is chosen" with scenarios {
  with_tool(() => {
    sheet = Sheet { width: 420, height: 594, margin: 10, band: 90, slack: 50 }
    expect run_on_sheet("draw triangle.txt", "--paper A2 --across 12 --band 90 --slack 50", sheet)
      == """
        Sheet 420 x 594 mm: 12 across, 15 down, beams 2.82 mm wide.
        Clear area 343.3 x 521.6 mm, centered.
        Impossible: found 79 loops that can't close in space.
        Loop 1, in 78 places: +2x +2y +2z = (2, 2, 2)
        Loop 2, in 1 place: +2y -2z +2y -2z +2y -2z +2y -2z +2y -2z +2y -2z +2y -2z +2y -2z +2y -2z +2y -2z +2y -2z +2y -2z +2y -2z +2y -2z +31x -2y +2z -2y +2z -2y +2z -2y +2z -2y +2z -2y +2z -2y +2z -2y +2z -2y +2z -2y +2z -2y +2z -2y +2z -2y +2z -2y +2z -1x +2y +2z -1x +2y +2z -1x +2y +2z -1x +2y +2z -1x +2y +2z -1x +2y +2z -1x +2y +2z -1x +2y +2z -1x +2y +2z -1x +2y +2z -1x = (20, 20, 20)

        """
  })
}

test "a sheet may have decimals and no margin" with scenarios {
  with_tool(() => {
    sheet = Sheet { width: 215.9, height: 279.4, margin: 0, band: 30.5, slack: 2.159 }
    expect run_on_sheet(
      "draw window.txt --gap 0",
      "--paper 215.9x279.4 --margin 0 --band 30.5",
      sheet,
    ) == """
      Sheet 215.9 x 279.4 mm: 9 across, 20 down, beams 1.96 mm wide.
      Clear area 160.7 x 241.1 mm, centered.
      Not impossible: every loop closes in space.

      """
  })
}

test "both counts are kept, and transparent ink takes as much room as any" with scenarios {
  with_tool(() => {
    sheet = Sheet { width: 210, height: 297, margin: 10, band: 85, slack: 60 }
    options = "--paper A4 --across 7 --down 5 --band 85 --slack 60"
    printed = run_on_sheet("draw star.txt", options, sheet)
    expect printed.starts_with("Sheet 210 x 297 mm: 7 across, 5 down,")
    expect run_on_sheet("draw star.txt --ink transparent --tones red tan navy", options, sheet)
      == printed
  })
}

// Ink of a given width.

// The next three widths are so near the usual ones that the same sizes are printed.
test "the artist chooses the width of the ink" with scenarios {
  with_tool(() => {
    sheet = Sheet { ..a1, ink: given_ink(0.35) }
    expect run_on_sheet("draw -", "--paper A1 --ink-width 0.35", sheet, samples.triangle)
      == triangle_on_a1
  })
}

test "ink of a given width keeps its color" with scenarios {
  with_tool(() => {
    sheet = Sheet { ..landscape, ink: given_ink(0.22) }
    options = "--paper 594x420 --margin 15 --band 80 --ink-width 0.22"
    expect run_on_sheet("draw - --ink black", options, sheet, samples.star) == star_on_landscape
    expect reading.colors(saved("art/ornament.svg"))[3] == "#000000"
  })
}

test "a generated motif takes an ink width too" with scenarios {
  with_tool(() => {
    sheet = Sheet { ..a2, ink: given_ink(0.25) }
    recipe = "generate --seed 3 --symmetry 6 --radius 3 --length 3"
    expect run_on_sheet(recipe, "--paper A2 --ink-width 0.25", sheet) == rosette_on_a2
  })
}

test "bold or fine, the ink just touches the margin, and the sizes allow for it" with scenarios {
  with_tool(() => {
    sheet = Sheet { width: 594, height: 841, margin: 0, band: 74.25, slack: 5.94 }
    ink = each<paper.Distance>(0.05, 1.5)
    options = "--paper A1 --margin 0 --ink-width {paper.shortest_text(ink)}"
    _ = run_on_sheet("draw triangle.txt", options, Sheet { ..sheet, ink: given_ink(ink) })
  })
}

test "ink that's exactly a quarter of a beam is printed" with scenarios {
  with_tool(() => {
    sheet = Sheet { width: 242.5, height: 250, margin: 10, band: 110, slack: 70 }
    options = "--paper 242.5x250 --across 2 --down 2 --band 110 --slack 70 --ink-width 2.5"
    expect run_on_sheet("draw -", options, Sheet { ..sheet, ink: given_ink(2.5) }, samples.triangle)
      == """
        Sheet 242.5 x 250 mm: 2 across, 2 down, beams 10.00 mm wide.
        Clear area 17.5 x 49.4 mm, centered.
        Impossible: found 6 loops that can't close in space.
        Loop 1, in 6 places: +2x +2y +2z = (2, 2, 2)

        """
  })
}

// Refusals.

test "a run that's refused over its sheet says why, and leaves the disk as it was" with scenarios {
  with_tool(() => {
    expect run_command("draw triangle.txt -o earlier").exit_code == 0
    for (options, name, reason) in [
      ("--paper A4 --band 0.1", "--band", "--slack"),
      ("--paper A4 --across 3 --down 200", "--band", "--slack"),
      ("--paper A4 --band 95", "--band", "half"),
      ("--paper A4 --margin 78.8", "--margin", "half"),
      ("--paper 20x500", "--margin", "half"),
      ("--paper A4 --across 1", "--across", "2 to 200"),
      ("--paper A4 --down 1", "--down", "2 to 200"),
      ("--paper A4 --across 201", "--across", "2 to 200"),
      ("--paper A4 --down 201", "--down", "2 to 200"),
      ("--paper A6", "--paper", "A0 to A5"),
      ("--paper 10000.1x500", "--paper", "10000"),
      ("--paper A4 --margin -1", "--margin", "from 0"),
      ("--paper A4 --band 30.25", "--band", "one decimal"),
      ("--paper A4 --slack 0", "--slack", "above 0"),
      ("--margin 10", "--margin", "--paper"),
      ("--across 5 --down 7 --band 40", "--band", "--paper"),
      ("--slack 5", "--slack", "--paper"),
      ("--across 5 --down 7 --ink-width 0.3", "--ink-width", "--paper"),
      ("--paper A1 --ink-width 0.04", "--ink-width", "0.05 to 5"),
      ("--paper A1 --ink-width 5.01", "--ink-width", "0.05 to 5"),
      ("--paper A1 --ink-width 0.355", "--ink-width", "two decimals"),
      ("--paper A4 --slack 20 --ink-width 2", "--ink-width", "quarter"),
      ("--paper 3x3 --margin 0 --ink-width 3", "--ink-width", "quarter"),
      ("--paper A4 --band 4 --ink-width 5", "--ink-width", "--band or --slack"),
    ] {
      for command in ["draw triangle.txt", "generate --radius 3 --drawing motif.txt"] {
        for folder in ["earlier", "new/and/deep"] {
          expect_refusal("{command} {options} -o {folder}", name, reason)
        }
      }
    }
  })
}

test "a frame that doesn't fit leaves no drawing behind" with scenarios {
  with_tool(() => {
    recipe = "generate --seed 3 --symmetry 6 --radius 3 --paper A2 --drawing motif.txt -o art"
    expect_refusal("{recipe} --across 5 --down 5", "--band", "--slack")
    expect_refusal("draw motif.txt -o art", "motif.txt", "no such file")
    expect run_command(recipe).exit_code == 0
    expect saved("motif.txt") == drawing_of(Recipe { seed: 3, symmetry: 6, radius: 3 })
  })
}

test "ink that would swamp the tones leaves no drawing behind" with scenarios {
  with_tool(() => {
    recipe = "generate --seed 3 --symmetry 6 --radius 3 --paper A4 --drawing motif.txt -o art"
    expect_refusal("{recipe} --ink-width 1", "--ink-width", "quarter")
    expect_refusal("draw motif.txt -o art", "motif.txt", "no such file")
  })
}

test "a sheet's options are checked before the drawing is read" with scenarios {
  with_tool(() => {
    expect run_command("draw - --margin 10 -o art", input: "o---o   o\n") == CommandResult {
      exit_code: 2,
      stderr: "beams: --margin, --band and --slack can only be given with --paper.\n",
    }
  })
}
