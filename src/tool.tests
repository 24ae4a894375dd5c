// Helpers for the tests that run the real main on a simulated machine. Those tests are beside the
// module that does their job: command_line, plan, sizing, artwork or saving.
import file_details
import io
import server/scenarios { main_host, read_file, run_command }
import ./drawing
import ./main
import ./rosette { Recipe }
import ./samples

pub fn with_tool(scene: fn()) {
  files = [
    ("triangle.txt", samples.triangle),
    ("window.txt", samples.window),
    ("star.txt", samples.star),
  ]
  scenarios.run(main.main, autostart: false, files: files.map(x => (x.0, x.1.bytes)), scene)
}

pub fn saved(path: Str) -> Text { read_file(path) else panic("the file wasn't saved") }

pub fn drawing_of(recipe: Recipe) -> Text { drawing.write(rosette.generate(recipe)) }

pub fn small_drawing(seed: Int) -> Text { drawing_of(Recipe { seed, symmetry: 3, radius: 3 }) }

pub const my_edit = "# My own edit.\n  o\n / \\\no---o\n"

pub fn make_symlink(target: Path, at: Path) {
  main_host().run_function(() => file_details.make_symlink(target, at))
}

pub fn make_hard_link(target: Path, at: Path) {
  main_host().run_function(() => file_details.make_hard_link(target, at))
}

pub data DiskContents {
  files: Map<Text, List<u8>>,
  folders: Map<Text, Bool>,
  stats: Map<Text, io.Stat>,  // of each name that isn't a folder's, since `files` leaves out links
}

pub fn disk_contents() -> DiskContents {
  entries = main_host().run_function(() => io.walk(".", _ => true))
  stats = Map.of(
    entries.filter(entry => entry.stat.kind is not :folder),
    entry => (entry.name, entry.stat),
  )
  main_host().edit_disk(disk => DiskContents { files: disk.files, folders: disk.folders, stats })
}

// The run names the file or option and says what to do, and leaves the disk as it was.
pub fn expect_refusal(command: Str, culprit: Str, advice: Str) {
  before = disk_contents()
  outcome = run_command(command)
  expect outcome.exit_code == 2 and outcome.stdout == ""
  expect outcome.stderr.contains(culprit) and outcome.stderr.contains(advice)
  expect disk_contents() == before
}
