// Runs the command from end to end. tool.tests says where the other such tests are.
import server/scenarios { CommandResult, read_file, run_command }
import ./samples
import ./tool { saved, with_tool }

test "a drawing gives the same ornament from a file and from standard input" with scenarios {
  with_tool(() => {
    expect run_command("draw triangle.txt -o a").exit_code == 0
    expect run_command("draw - -o b/c", input: samples.triangle).exit_code == 0
    expect saved("a/ornament.svg").starts_with("<svg ")
    expect saved("a/ornament.svg") == saved("b/c/ornament.svg")
  })
}

test "a mistake is explained, and nothing is written" with scenarios {
  with_tool(() => {
    expect run_command("draw - -o a", input: "o---o   o")
      == CommandResult { exit_code: 1, stderr: "beams: line 1, column 9: this joint has no beam\n" }
    expect run_command("draw - -o a", input: "# nothing")
      == CommandResult { exit_code: 1, stderr: "beams: the drawing has no beams\n" }
    expect run_command("draw x -o a")
      == CommandResult { exit_code: 2, stderr: "beams: \"x\": no such file or folder\n" }
    expect run_command("draw triangle.txt -o a --length 2").exit_code == 2
    expect run_command("draw triangle.txt -o a --ink mud").exit_code == 2
    expect read_file("a/ornament.svg") is none
  })
}
