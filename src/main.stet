// Runs a command. README.md shows how it's used.
import cli
import io
import ./border { Layout }
import ./command_line { Command, Copies, Generate, Options }
import ./drawing { DrawingError }
import ./fitting { Frame }
import ./key
import ./moving
import ./network { Network, Step }
import ./ornament { Stencil }
import ./plane
import ./poster
import ./report
import ./rosette { Recipe }
import ./saving { Refusal }
import ./sizing { Misfit }
import ./space { is_displaced_by, is_loop }
import ./verdict

fn motif_for(command: Command) -> Network {
  claim if succeeds and command is :generate(wanted) {
    moving.has_symmetry(result, 6 / wanted.symmetry)
      and plane.overpasses_are_crossings(result)
      and space.has_impossible_loop(result)
  }

  claim before rosette.generate(recipe) {
    command is :generate(wanted) and recipe.seed == wanted.seed and recipe.radius == wanted.radius
  }

  match command {
    :draw(file) => drawing.parse(io.reader_or_stdin(file.path()).read_all().utf8_lossy())
    :generate(Generate { seed, symmetry, radius, .. }) =>
      drawing.reread(rosette.generate(Recipe { seed, symmetry, radius }))
  }
}

// A count that's left out is 1, unless there's a sheet to choose it for.
spec fn is_count_kept(options: Options, given: Copies?, used: Int) -> Bool {
  if given is some(count) { used == count } else { options.paper is not none or used == 1 }
}

fn run(options: Options) {
  // The design is the border that was asked for, and a generated motif has the symmetry asked for.
  claim before border.repeat(motif, layout) {
    is_count_kept(options, options.across, layout.across)
      and is_count_kept(options, options.down, layout.down)
      and layout.gap == options.gap
      and if options.command is :generate(wanted) {
        moving.has_symmetry(motif, 6 / wanted.symmetry)
      }
  }

  // Which loops are marked depends on the order of a motif's links. So whatever the command, the
  // motif is just as it was read from a drawing.
  claim before border.repeat(motif, _) {
    last drawing.parse returned parsed and identical(motif, parsed)
  }

  // On a sheet, that border is the frame that was chosen for its motif, and so are the picture and
  // the sizes that are printed.
  claim before border.repeat(motif, layout) {
    options.paper is none or any fitting.choose(measured, request) returned some(frame) {
      identical(measured, motif)
        and sizing.is_asked_for(request, options)
        and layout == frame.layout
    }
  }

  claim fitting.choose.calls.size <= 1
  claim before poster.draw(_, _, _, frame) {
    last fitting.choose returned some(chosen) and frame == chosen
  }

  claim before Frame.summary(frame) {
    last fitting.choose returned some(chosen) and frame == chosen
  }

  // A run that has no frame for its sheet makes no folder, and so it saves nothing.
  claim before io.make_folders(_) { options.paper is none or fitting.choose returned some(_) }

  // Nor does one whose ink is wider than a quarter of a beam.
  claim before io.make_folders(_) {
    options.paper is none
      or (last fitting.choose returned some(frame) and fitting.leaves_tones(frame))
  }

  claim before key.draw(stencil, _) {
    stencil.pitch == options.length
      and last border.repeat returned design
      and identical(stencil.design, design)
  }

  // The verdict is about the whole border, and a generated one is always impossible.
  claim before key.draw(stencil, judged) {
    (every found in judged.contradictions { verdict.is_contradiction(stencil.design, found) })
      and every steps: [Step] {
        if is_loop(stencil.design, steps) { judged.is_impossible() or is_displaced_by(steps, 0) }
      }
  }

  claim before key.draw(_, judged) {
    if options.command is :generate(_) { judged.is_impossible() }
  }

  // What's saved is that key, and the picture of that design in the colors that were asked for.
  claim before saving.save_pair(_, ornament_svg, key_svg) {
    any key.draw(stencil, _) returned image {
      key_svg == image
        and (if options.paper is none {
          ornament_svg == stencil.colored(options.palette()).document("Beam ornament")
        } else {
          any poster.draw(design, pitch, palette, _) returned sheet_svg {
            ornament_svg == sheet_svg
              and identical(design, stencil.design)
              and pitch == stencil.pitch
              and identical(palette, options.palette())
          }
        })
        and identical(stencil, Stencil.of(stencil.design, stencil.pitch))
    }
  }

  // Nothing but the two pictures is saved in a way that could replace a file.
  claim never uses files except [
    files.read,
    io.make_folders,
    io.lock,
    io.save_new,
    io.remove_folder_if_empty,
    saving.save_pair,
  ]

  // No file is saved until the output folder is there.
  claim before io.save(_, _) { io.make_folders(options.folder()) returned _ }
  claim before io.save_new(_, _) { io.make_folders(options.folder()) returned _ }

  folder = options.folder()
  drawing_file = options.command.drawing_file()
  saving.check_files(folder, drawing_file)

  request = sizing.request_for(options)
  motif = motif_for(options.command)
  frame: Frame? = if request is some(wanted) { sizing.frame_for(motif, wanted) } else { none }

  _lock = if options.command is :generate(wanted) and wanted.drawing is some(file) {
    saving.open_folder_with_drawing(folder, file, drawing.write(motif))
  } else {
    saving.open_folder(folder)
  }

  layout = frame?.layout
    else Layout { across: options.across else 1, down: options.down else 1, gap: options.gap }
  design = border.repeat(motif, layout)

  // The border keeps the motif's loops, so the verdict has one to find.
  prove if options.command is :generate(_) { space.has_impossible_loop(design) }
  judged = verdict.judge(design)

  stencil = Stencil.of(design, options.length)
  ornament_svg = if frame is some(fitted) {
    poster.draw(design, options.length, options.palette(), fitted)
  } else {
    stencil.colored(options.palette()).document("Beam ornament")
  }

  key_svg = key.draw(stencil, judged)

  saving.save_pictures(folder, drawing_file, ornament_svg, key_svg)
  if frame is some(fitted) { Console.print(fitted.summary()) }
  Console.print(report.summary(judged))
}

fn main() -> u8 {
  options = cli.read<Options>("beams") catch e { return cli.report(e) }
  run(options) catch e {
    return match e {
      DrawingError(mistake) => io.report(1, "beams: {mistake}")
      Refusal(refusal) => io.report(2, "beams: {refusal}")
      Misfit(misfit) => io.report(2, "beams: {misfit.message}")
      io.Error(failure) => io.report(2, "beams: {failure}")
    }
  }

  0
}
