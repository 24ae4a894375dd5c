// Runs the command, to see that its options mean what README.md says.
import server/scenarios { CommandResult, read_file, run_command, write_file }
import ./audit
import ./drawing
import ./reading
import ./samples { Few }
import ./tool { disk_contents, make_symlink, my_edit, saved, with_tool }

test "an option that's left out has the value that README.md gives" with scenarios {
  with_tool(() => {
    expect run_command("generate -o a") == run_command(
      "generate --seed 1 --symmetry 3 --radius 5 --across 1 --down 1 --length 4 -o b"
    )
    expect saved("a/ornament.svg") == saved("b/ornament.svg")
    expect reading.colors(saved("a/ornament.svg")) == audit.usual_colors

    expect run_command("draw triangle.txt --across 2 -o a").exit_code == 0
    expect run_command("draw triangle.txt --across 2 --gap 1 -o b").exit_code == 0
    expect saved("a/ornament.svg") == saved("b/ornament.svg")
  })
}

test "--across makes a row, and --down a column, with the gap and length given" with scenarios {
  with_tool(() => {
    small = "  o\n / \\\no---o"
    row = drawing.parse("""
        o               o
       / \\             / \\
      o---o-----------o---o
      """)
    column = drawing.parse("""
        o
       / \\
      o---o
       \\ /
        o
       / \\
      o   o
       \\ /
        o
       / \\
      o---o
      """)

    expect run_command("draw - --across 2 --gap 3 --length 9 -o a", input: small).exit_code == 0
    expect reading.shows(saved("a/ornament.svg"), row, 9)
    expect run_command("draw - --down 2 --gap 3 --length 3 -o b", input: small).exit_code == 0
    expect reading.shows(saved("b/ornament.svg"), column, 3)
  })
}

// Dots at the end of the output folder's path.

test "a folder's path may end in a dot" with scenarios {
  with_tool(() => {
    command = "draw - --tones white white black --ink transparent -o art/."
    expect run_command(command, input: samples.triangle) == CommandResult {
      stdout: """
        Impossible: found 1 loop that can't close in space.
        Loop 1, in 1 place: +2x +2y +2z = (2, 2, 2)

        """,
    }

    generated = run_command("generate --seed 2 --radius 2 --drawing art/m.txt -o art/./.")
    expect generated == CommandResult {
      stdout: """
        Impossible: found 1 loop that can't close in space.
        Loop 1, in 1 place: +3x +3y +3z = (3, 3, 3)

        """,
    }

    expect run_command("draw art/m.txt -o ./.") == generated
    expect read_file("art/key.svg") is not none and read_file("key.svg") is not none
  })
}

// What a command prints and leaves behind, on a disk that has a few things in its way.
fn effects_of(command: Str) -> (CommandResult, Map<Text, List<u8>>, List<Text>) {
  var effects: (CommandResult, Map<Text, List<u8>>, List<Text>)? = none
  with_tool(() => {
    write_file("earlier/key.svg", "<svg/>")
    write_file("spoiled/mine.txt", my_edit)
    make_symlink("mine.txt", "spoiled/ornament.svg")
    make_symlink("earlier", "linked")
    outcome = run_command(command)
    contents = disk_contents()
    effects = (outcome, contents.files, contents.folders.keys().sorted())
  })

  effects else panic("the scene has run")
}

test "dots at the end of a folder's path change nothing that a run does" (dots: List<Few>)
    with scenarios {
  ending = dots.map(slashes => "{"/".repeat(slashes)}.").join("")
  folder = each(
    "new",
    "new/deep",
    "earlier",
    "linked",
    "spoiled",
    "star.txt",
    ".",
    "/",
    "/tmp",
    "new.",
    "earlier/..",
  )
  for command in ["draw triangle.txt", "generate --radius 2 --drawing new/../star.txt"] {
    expect effects_of("{command} -o {folder}{ending}") == effects_of("{command} -o {folder}")
  }
}
