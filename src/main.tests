// These tests run the real main on a simulated machine.
import server/scenarios { CommandResult, check_concurrent, read_file, run_command }
import ./samples

fn with_tool(scene: fn()) {
  files = [("triangle.txt", samples.triangle), ("window.txt", samples.window)]
  scenarios.run(main, autostart: false, files: files.map(x => (x.0, x.1.bytes)), scene)
}

fn saved(path: Str) -> Text { read_file(path) else panic("the file wasn't saved") }

test "a drawing gives the same ornament from a file and from standard input" with scenarios {
  with_tool(() => {
    expect run_command("draw triangle.txt -o a").exit_code == 0
    expect run_command("draw - -o b/c", input: samples.triangle).exit_code == 0
    expect saved("a/ornament.svg").starts_with("<svg ")
    expect saved("a/ornament.svg") == saved("b/c/ornament.svg")
  })
}

test "the artist chooses the colors" with scenarios {
  with_tool(() => {
    expect run_command("draw triangle.txt -o a --tones white '#888' navy --ink red").exit_code == 0
    for part in [`fill="#ffffff"`, `fill="#888888"`, `fill="#000080"`, `stroke="#ff0000"`] {
      expect saved("a/ornament.svg").count(part) == 1
    }
  })
}

test "a mistake is explained, and nothing is written" with scenarios {
  with_tool(() => {
    expect run_command("draw - -o a", input: "o---o   o")
      == CommandResult { exit_code: 1, stderr: "beams: line 1, column 9: this joint has no beam\n" }
    expect run_command("draw x -o a")
      == CommandResult { exit_code: 2, stderr: "beams: \"x\": no such file or folder\n" }
    expect run_command("draw triangle.txt -o a --length 2").exit_code == 2
    expect run_command("draw triangle.txt -o a --ink mud").exit_code == 2
    expect read_file("a/ornament.svg") is none
  })
}

test "a seed always gives the same ornament" with scenarios {
  with_tool(() => {
    for arguments in ["--seed 7 -o a", "--seed 7 -o b", "--seed 8 -o c"] {
      expect run_command("generate --symmetry 6 {arguments}").exit_code == 0
    }

    expect saved("a/ornament.svg") == saved("b/ornament.svg")
    expect saved("a/ornament.svg") != saved("c/ornament.svg")
    expect run_command("generate --symmetry 4 -o a").stderr.contains("has to be 2, 3 or 6")
  })
}

test "the verdict is printed, and a drawing that could be built is still drawn" with scenarios {
  with_tool(() => {
    expect run_command("draw triangle.txt -o a") == CommandResult {
      stdout: """
        Impossible: found 1 loop that can't close in space.
        Loop 1, in 1 place: +2x +2y +2z = (2, 2, 2)

        """,
    }

    expect run_command("draw window.txt -o b")
      == CommandResult { stdout: "Not impossible: every loop closes in space.\n" }
    expect saved("b/ornament.svg").ends_with("</svg>\n")
  })
}

test "a generated motif can be saved as a drawing, and drawn again" with scenarios {
  with_tool(() => {
    expect run_command("generate --seed 2 --radius 3 --drawing motif.txt -o a").exit_code == 0
    expect saved("motif.txt")
      == drawing.write(rosette.generate(Recipe { seed: 2, symmetry: 3, radius: 3 }))
    expect run_command("draw motif.txt --across 3 --down 3 -o b").stdout.starts_with("Impossible")
  })
}

test "two runs into one folder act as if one came after the other" with scenarios {
  with_tool(() => check_concurrent("draw triangle.txt -o a", "draw window.txt -o a"))
}

test "whatever fails, a key is never left beside another design's ornament" with scenarios {
  with_tool(() => {
    expect run_command("draw triangle.txt -o a").exit_code == 0
    old_ornament = saved("a/ornament.svg")
    simulate(() => { _ = run_command("draw window.txt -o a") })
    if read_file("a/key.svg") is some(image) {
      expect image.contains(">Impossible") == (saved("a/ornament.svg") == old_ornament)
    }
  })
}
