// Runs the command on a disk that has files to lose.
import io
import sim
import tasks
import server/scenarios {
  CommandResult, check_concurrent, main_host, read_file, run_command, write_file,
}
import ./rosette { Recipe }
import ./samples
import ./tool {
  disk_contents, drawing_of, expect_refusal, make_hard_link, make_symlink, my_edit, saved,
  small_drawing, with_tool,
}

// The output folder.

test "the drawing can be saved in an output folder that isn't there yet" with scenarios {
  with_tool(() => {
    expect run_command("generate --drawing art/motif.txt -o art").exit_code == 0
    expect saved("art/motif.txt") == drawing_of(Recipe { seed: 1, symmetry: 3, radius: 5 })
  })
}

test "a run that can't make its folder saves no drawing, and spoils none" with scenarios {
  with_tool(() => {
    expect run_command("generate --drawing motif.txt -o window.txt").exit_code == 2
    expect read_file("motif.txt") is none
    expect run_command("generate --drawing star.txt -o window.txt").exit_code == 2
    expect saved("star.txt") == samples.star
  })
}

test "two runs into one folder act as if one came after the other" with scenarios {
  with_tool(() => check_concurrent("draw triangle.txt -o a", "draw window.txt -o a"))
}

test "whatever fails, a key is never left beside another design's ornament" with scenarios {
  with_tool(() => {
    expect run_command("draw triangle.txt -o a").exit_code == 0
    old_ornament = saved("a/ornament.svg")
    simulate(() => { _ = run_command("draw window.txt -o a") })
    if read_file("a/key.svg") is some(image) {
      expect image.contains(">Impossible") == (saved("a/ornament.svg") == old_ornament)
    }
  })
}

// A drawing's file that's already there.

test "repeating a command doesn't destroy the edits to its drawing" with scenarios {
  with_tool(() => {
    generate = "generate --seed 2 --radius 2 --drawing motif.txt -o art"
    write_file("motif.txt", my_edit)
    expect run_command(generate) == CommandResult {
      exit_code: 2,
      stderr: "beams: \"motif.txt\" holds something other than this drawing. Delete it, or pick another name.\n",
    }

    expect run_command("draw motif.txt -o art") == CommandResult {
      stdout: """
        Impossible: found 1 loop that can't close in space.
        Loop 1, in 1 place: +1x +1y +1z = (1, 1, 1)

        """,
    }

    write_file(
      "motif.txt",
      """
              o
             / \\
            /   \\
           /     \\
          /       \\
         /         \\
        o-----------o

        """,
    )
    expect run_command(generate) == CommandResult {
      stdout: """
        Impossible: found 1 loop that can't close in space.
        Loop 1, in 1 place: +3x +3y +3z = (3, 3, 3)

        """,
    }
  })
}

// Each puts some bytes in place of a stretch of a file, which may be empty or all of it.
data Edit { start: u8, removed: u16, added: List<u8> }

test "a drawing's file is accepted just if it holds what would be saved" (
  seed: Int,
  edits: List<Edit>,
) with scenarios {
  with_tool(() => {
    original = small_drawing(seed)
    var held = copy original.bytes
    for Edit { start, removed, added } in edits {
      at = min(Int(start), held.size)
      held = concat([held[..at], added, held[min(at + removed, held.size)..]])
    }

    expect run_command("draw triangle.txt -o earlier").exit_code == 0
    write_file("motif.txt", held)
    for folder in ["earlier", "new", "new/and/deep"] {
      command = "generate --seed {seed} --radius 3 --drawing motif.txt -o {folder}"
      if held == original.bytes {
        expect run_command(command).exit_code == 0 and saved("motif.txt") == original
      } else {
        expect_refusal(command, "motif.txt", "Delete it")
      }
    }
  })
}

test "the least change to a drawing keeps it, however its path is spelled" with scenarios {
  with_tool(() => {
    original = small_drawing(1)
    write_file(
      "motif.txt",
      each(
        "",
        "{original}# mine\n",
        original.trim_end(),
        original.replace("\n", "\r\n"),
        original.replace(" ", "."),
      ),
    )
    make_symlink("motif.txt", "link.txt")
    for path in ["motif.txt", "link.txt", "art/../motif.txt"] {
      expect_refusal("generate --radius 3 --drawing {path} -o art", path, "Delete it")
    }
  })
}

test "a folder, a device and a link to nothing are refused too" with scenarios {
  with_tool(() => {
    write_file("motifs/first.txt", my_edit)
    make_symlink("motif.txt", "link.txt")
    for path in ["motifs", "/dev/null", "link.txt"] {
      expect_refusal("generate --drawing {path} -o art", path, "pick another name")
    }
  })
}

test "a file that an editor saves during a run isn't replaced" with scenarios {
  with_tool(() => {
    command = "generate --radius 3 --drawing motif.txt -o art"
    operation = each(1..=100)
    (outcome, came_first) = sim.pause_at_file_operation(
      operation,
      1m,
      () => run_command(command),
      _ => {
        is_first = read_file("motif.txt") is none
        write_file("motif.txt", my_edit)
        is_first
      },
    )

    if operation == 100 { expect came_first is none }  // So no operation was left out.
    expect saved("motif.txt") == if came_first is none { small_drawing(1) } else { my_edit }
    expect outcome.exit_code == if came_first == true { 2 } else { 0 }
    expect disk_contents().folders.has("art") == (outcome.exit_code == 0)
  })
}

test "two runs that name one drawing act as if one came after the other" with scenarios {
  with_tool(
    () => check_concurrent(
      "generate --seed 1 --radius 3 --drawing motif.txt -o a",
      "generate --seed {each(1, 2)} --radius 3 --drawing motif.txt -o {each("a", "b")}",
    )
  )
}

test "a run that's refused never spoils another that shares its new folder" with scenarios {
  with_tool(() => simulate(only: [], () => {
    codes = tasks.map([1, 2], seed => {
      run_command("generate --seed {seed} --radius 3 --drawing motif.txt -o art").exit_code
    })

    expect codes.sorted() == [0, 2] and read_file("art/key.svg") is not none
    expect saved("motif.txt") == small_drawing(if codes[0] == 0 { 1 } else { 2 })
  }))
}

// A drawing with a picture's name.

test "a picture doesn't replace a drawing that has its name" with scenarios {
  with_tool(() => {
    expect run_command("generate --drawing art/key.svg -o art") == CommandResult {
      exit_code: 2,
      stderr: "beams: \"art/key.svg\" is named like one of the pictures. Give the drawing another name.\n",
    }

    write_file("art/ornament.svg", my_edit)
    expect_refusal("draw art/ornament.svg -o art", "ornament.svg", "another name")
  })
}

test "no drawing may have the name of any file that a run writes, in any folder" with scenarios {
  with_tool(() => {
    expect run_command("draw triangle.txt -o art").exit_code == 0
    written = disk_contents().files.keys().filter(path => path.starts_with("art/"))
    expect written.size >= 2
    folder = each("", "art/", "new/", "else/where/", "/tmp/")
    contents = each<Text?>(none, small_drawing(1), "not a drawing")
    for path in written {
      file = "{folder}{path.trim_prefix("art/")}"
      if contents is some(text) { write_file(file, text) }
      for command in ["draw {file}", "generate --radius 3 --drawing {file}"] {
        for out in ["art", "new"] {
          expect_refusal("{command} -o {out}", file, "Give the drawing")
        }
      }
    }
  })
}

test "a drawing may have any other name, and outlasts the run" with scenarios {
  with_tool(() => {
    write_file("key.svg/other.txt", "")
    file = each("art/my-key.svg", "art/key.svg.txt", "art/ornament", "Key.svg", "key.svg/motif.txt")
    for command in ["generate --radius 3 --drawing {file}", "draw {file}"] {
      expect run_command("{command} -o art").exit_code == 0 and saved(file) == small_drawing(1)
    }
  })
}

// Links.

test "a picture isn't written through a link to the drawing" with scenarios {
  with_tool(() => {
    write_file("art/mine.txt", small_drawing(1))
    make_symlink("mine.txt", "art/ornament.svg")
    command = each("draw art/mine.txt", "generate --radius 3 --drawing art/mine.txt")
    expect run_command("{command} -o art") == CommandResult {
      exit_code: 2,
      stderr: "beams: \"art/ornament.svg\" is a symbolic link. Remove it, or pick another output folder.\n",
    }

    expect saved("art/mine.txt") == small_drawing(1)
  })
}

test "a picture doesn't replace a drawing that's named by a link to it" with scenarios {
  with_tool(() => {
    write_file("art/key.svg", my_edit)
    make_symlink("art/key.svg", "mine.txt")
    expect run_command("draw mine.txt -o art") == CommandResult {
      exit_code: 2,
      stderr: "beams: \"mine.txt\" is art/key.svg under another name. Move the drawing to a file of its own, or pick another output folder.\n",
    }

    expect saved("art/key.svg") == my_edit
  })
}

// Where a drawing is kept, and how the command line reaches it.
table Home    | path: Literal {
  outside     | "mine.txt"
  inside      | "art/mine.txt"
  other_key   | "other/key.svg"
  as_ornament | "art/ornament.svg"
  as_key      | "art/key.svg"
}

type Alias = symlink | two_symlinks | hard_link

// What a run finds at a picture's name.
type Occupant = nothing | file | hard_link | symlink(Target)

table Target | path: Literal {
  drawing    | "../named.txt"
  neighbor   | "notes.txt"
  key        | "key.svg"
  outside    | "../star.txt"
  folder     | "."
  nowhere    | "missing.txt"
}

test "whatever links there are, a run is refused or changes only its own two files" (
  home: Home,
  alias: Alias,
  at_ornament: Occupant,
  at_key: Occupant,
  is_generated: Bool,
  is_folder_linked: Bool,
) with scenarios {
  with_tool(() => {
    write_file("art/notes.txt", "Call the printer.")
    write_file(home.path, small_drawing(1))
    make_symlink("art", "linked")
    make_symlink("{home.path}", "between.txt")
    match alias {
      :symlink => make_symlink("{home.path}", "named.txt")
      :two_symlinks => make_symlink("between.txt", "named.txt")
      :hard_link => make_hard_link("{home.path}", "named.txt")
    }

    out = if is_folder_linked { "linked" } else { "art" }
    var culprits = List<Text>()
    for (name, occupant) in [("ornament.svg", at_ornament), ("key.svg", at_key)] {
      if home.path == "art/{name}" or occupant is :symlink(_) { culprits.push("{out}/{name}") }
      if home.path == "art/{name}" { continue }
      match occupant {
        :nothing => {}
        :file => write_file("art/{name}", small_drawing(1))
        :hard_link => make_hard_link("art/notes.txt", "art/{name}")
        :symlink(target) => make_symlink("{target.path}", "art/{name}")
      }
    }

    command = if is_generated { "generate --radius 3 --drawing" } else { "draw" }
    if culprits.first() is some(culprit) {
      expect_refusal("{command} named.txt -o {out}", culprit, "pick another output folder")
      return
    }

    before = disk_contents().stats
    expect run_command("{command} named.txt -o {out}").exit_code == 0
    changed = disk_contents().stats.filter((name, stat) => before.get(name) != stat)
    expect changed.keys() == ["art/key.svg", "art/ornament.svg"]
    expect changed.all((name, _) => saved(name).starts_with("<svg"))
    expect main_host().run_function(() => io.read_text("named.txt")) == small_drawing(1)
  })
}

test "a link that's made during a run isn't written through" with scenarios {
  with_tool(() => {
    write_file("art/mine.txt", my_edit)
    (name, operation) = (each("ornament.svg", "key.svg"), each(1..=100))
    (_, was_paused) = sim.pause_at_file_operation(
      operation,
      1m,
      () => run_command("draw art/mine.txt -o art"),
      _ => if read_file("art/{name}") is none { make_symlink("mine.txt", "art/{name}") },
    )

    if operation == 100 { expect was_paused is none }  // So no operation was left out.
    expect saved("art/mine.txt") == my_edit
  })
}

test "on a disk that ignores case, a picture doesn't replace Key.svg" with scenarios {
  with_tool(() => {
    main_host().edit_disk(disk => { disk.ignores_case = true })
    outcome = run_command("generate --radius 3 --drawing art/Key.svg -o art")
    expect outcome.exit_code == 2 and outcome.stderr.contains("under another name")
    expect_refusal("draw art/Key.svg -o art", "art/Key.svg", "under another name")
    expect saved("art/Key.svg") == small_drawing(1)
  })
}
