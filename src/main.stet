// Runs a command: it plans what to make, makes it, and saves it. README.md shows how it's used.
import cli
import io
import ./artwork
import ./command_line { Options }
import ./drawing { DrawingError }
import ./fitting
import ./plan { Plan }
import ./saving { Refusal }
import ./sizing { Misfit }

fn run(options: Options) {
  // What's saved and printed is made from the plan for these options. Plan.of and artwork.make have
  // the claims about what's in it.
  claim before Plan.of(given) { identical(given, options) }
  claim before artwork.make(plan) { last Plan.of returned planned and identical(plan, planned) }
  claim before saving.save_pair(_, ornament_svg, key_svg) {
    last artwork.make returned made
      and ornament_svg == made.ornament_svg
      and key_svg == made.key_svg
  }

  claim before Console.print(text) { last artwork.make returned made and text == made.summary }

  // A run makes no folder if no frame fits its sheet, or if its ink is over a quarter of a beam.
  claim fitting.choose.calls.size <= 1
  claim before io.make_folders(_) {
    options.paper is none
      or (last fitting.choose returned some(frame) and fitting.leaves_tones(frame))
  }

  // Nothing but the two pictures is saved in a way that could replace a file.
  claim never uses files except [
    files.read,
    io.make_folders,
    io.lock,
    io.save_new,
    io.remove_folder_if_empty,
    saving.save_pair,
  ]

  // No file is saved until the output folder is there.
  claim before io.save(_, _) { io.make_folders(options.folder()) returned _ }
  claim before io.save_new(_, _) { io.make_folders(options.folder()) returned _ }

  folder = options.folder()
  drawing_file = options.command.drawing_file()
  saving.check_files(folder, drawing_file)

  plan = Plan.of(options)
  _lock = if options.command is :generate(wanted) and wanted.drawing is some(file) {
    saving.open_folder_with_drawing(folder, file, drawing.write(plan.motif))
  } else {
    saving.open_folder(folder)
  }

  made = artwork.make(plan)
  saving.save_pictures(folder, drawing_file, made.ornament_svg, made.key_svg)
  Console.print(made.summary)
}

// This is pub so that the tests of other modules can run the command.
pub fn main() -> u8 {
  options = cli.read<Options>("beams") catch e { return cli.report(e) }
  run(options) catch e {
    return match e {
      DrawingError(mistake) => io.report(1, "beams: {mistake}")
      Refusal(refusal) => io.report(2, "beams: {refusal}")
      Misfit(misfit) => io.report(2, "beams: {misfit.message}")
      io.Error(failure) => io.report(2, "beams: {failure}")
    }
  }

  0
}
