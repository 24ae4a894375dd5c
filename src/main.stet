// The command line, and all of the reading and writing. README.md shows how it's used.
import cli
import colors { Color }
import file_details
import io
import ./border { Layout }
import ./drawing { DrawingError }
import ./fitting { Count, Frame, Request }
import ./key
import ./moving
import ./network { Network, Step }
import ./ornament { Palette, Stencil }
import ./paper { Format, InkWidth, Margin, Measure }
import ./picture
import ./plane
import ./poster
import ./report
import ./rosette { Recipe, Symmetry }
import ./space { is_displaced_by, is_loop }
import ./verdict
import ./saving

// Sizes and counts stop at a million, which is far beyond any poster. The limit is only there to
// keep coordinates from overflowing.
type Length = Int where 3 <= it <= 1_000_000
type Copies = Int where 1 <= it <= 1_000_000
type Gap = Int where 0 <= it <= 1_000_000
type Radius = Int where 2 <= it <= 1_000_000

// Joins isometric beams into ornaments, and finds the loops that could never close in space.
data Options {
  command: Command,
  out: cli.File,  // the folder to write into
  across: Copies?,  // how many copies to put side by side: 1 by default, or what fits --paper
  down: Copies?,  // how many to put one below another. With --across, they make a frame
  gap: Gap = 1,  // the least room between copies, in grid steps
  length: Length = 4,  // the length of a grid step, in beam widths
  tones: (Color, Color, Color)?,  // the CSS colors of the three faces
  ink: Color?,  // the CSS color of the edges
  paper: Format?,  // fit a frame to this sheet: A0 to A5, or millimeters such as 594x420
  margin: Margin?,  // the sheet's blank edge (10 by default)
  // how far inward from the margin the frame may reach (1/8 of the shorter side by default)
  band: Measure?,
  // how far short of the margin it may stop (1/100 of the shorter side by default)
  slack: Measure?,
  // how wide the edges print on the sheet, from 0.05 to 5 (6% of a beam's width by default)
  ink_width: InkWidth?,
}

type Command =
  | draw(file: cli.FileOrDash)  // make an ornament from a drawing, or from standard input for -
  | generate(Generate)          // invent an impossible ornament

data Generate {
  seed: Int = 1,           // the same seed gives the same design
  symmetry: Symmetry = 3,  // how many times it repeats around its center: 2, 3 or 6
  radius: Radius = 5,      // how far it may reach from its center, in grid steps
  drawing: cli.File?,      // also save it as a drawing, to edit by hand
}

Options is cli.Cli {
  command as "COMMAND",
  out as "-o --out FOLDER",
  tones as "--tones LIGHT MIDDLE DARK",
  ink as "--ink COLOR",
  paper as "--paper SIZE",
  margin as "--margin MM",
  band as "--band MM",
  slack as "--slack MM",
  ink_width as "--ink-width MM"
}

// A path that ends in /. can't have a name added to it, so the folder is spelled without that.
fn Options.folder(self) -> Path {
  given = @out.setting()
  if not given.ends_with("/.") { return @out.path() }
  names = given.split_settings("/")
  last = names.find_last_where(name => name != "" and name != ".") else 0
  var folder = copy names[0]
  for name in names[1..last + 1] { folder = "{folder}/{name}" }
  if folder.is_empty() { folder = "{folder}/" }  // The root keeps its slash.
  "{folder}"
}

fn Options.palette(self) -> Palette {
  usual = Palette {}
  (light, middle, dark) = @tones else (usual.light, usual.middle, usual.dark)
  Palette { light, middle, dark, ink: @ink else usual.ink }
}

// Why a run can't put a frame on a sheet.
table Misfit | message: LogLine {
  no_paper   | "--margin, --band and --slack can only be given with --paper."
  bad_count  | "with --paper, --across and --down have to be from 2 to 200."
  no_middle  | "--margin and --band together have to be less than half of the sheet's shorter side."
  no_frame   | "no frame fits this sheet. Try a larger --band or --slack."
  stray_ink  | "--ink-width can only be given with --paper."
  ink_misfit | "no frame fits this sheet with this --ink-width. Try a larger --band or --slack."
  wide_ink   | "--ink-width is more than a quarter of a beam's width. Try finer ink."
}

fn count_on_paper(given: Copies?) -> Count? {
  copies = try given
  Count.of(copies) else fail Misfit.bad_count
}

// What the frame has to fit, if there's a sheet.
fn Options.request(self) -> Request? {
  format = @paper else {
    if @margin is not none or @band is not none or @slack is not none { fail Misfit.no_paper }
    if @ink_width is not none { fail Misfit.stray_ink }
    return none
  }

  sheet = format.sheet(@margin, @band, @slack) else fail Misfit.no_middle
  Request {
    sheet: sheet.with_ink(@ink_width) else fail Misfit.wide_ink,
    across: count_on_paper(@across),
    down: count_on_paper(@down),
    gap: @gap,
    pitch: @length,
  }
}

// The chosen frame has the widest beams that fit, so if the ink swamps it, no other would do.
fn frame_for(motif: Network, request: Request) -> Frame {
  frame = fitting.choose(motif, request) else {
    fail if request.sheet.ink_width is none { Misfit.no_frame } else { Misfit.ink_misfit }
  }

  if frame.is_swamped() { fail Misfit.wide_ink }
  frame
}

fn motif_for(command: Command) -> Network {
  claim if succeeds and command is :generate(wanted) {
    moving.has_symmetry(result, 6 / wanted.symmetry)
      and plane.overpasses_are_crossings(result)
      and space.has_impossible_loop(result)
  }

  claim before rosette.generate(recipe) {
    command is :generate(wanted) and recipe.seed == wanted.seed and recipe.radius == wanted.radius
  }

  match command {
    :draw(file) => drawing.parse(io.reader_or_stdin(file.path()).read_all().utf8_lossy())
    :generate(Generate { seed, symmetry, radius, .. }) =>
      drawing.reread(rosette.generate(Recipe { seed, symmetry, radius }))
  }
}

// The file that the drawing is read from or saved in, if there's one.
fn Command.drawing_file(self) -> cli.File? {
  match self {
    :draw(source) => source.file()
    :generate(wanted) => wanted.drawing
  }
}

// A count that's left out is 1, unless there's a sheet to choose it for.
spec fn is_count_kept(options: Options, given: Copies?, used: Int) -> Bool {
  if given is some(count) { used == count } else { options.paper is not none or used == 1 }
}

spec fn is_asked_for(request: Request, options: Options) -> Bool {
  options.paper is some(format)
    and format.sheet(options.margin, options.band, options.slack)
      == paper.Sheet { ..request.sheet, ink_width: none }
    and request.sheet.ink_width == options.ink_width
    and request.across == options.across
    and request.down == options.down
    and request.gap == options.gap
    and request.pitch == options.length
}

fn run(options: Options) {
  // The design is the border that was asked for, and a generated motif has the symmetry asked for.
  claim before border.repeat(motif, layout) {
    is_count_kept(options, options.across, layout.across)
      and is_count_kept(options, options.down, layout.down)
      and layout.gap == options.gap
      and if options.command is :generate(wanted) {
        moving.has_symmetry(motif, 6 / wanted.symmetry)
      }
  }

  // Which loops are marked depends on the order of a motif's links. So whatever the command, the
  // motif is just as it was read from a drawing.
  claim before border.repeat(motif, _) {
    last drawing.parse returned parsed and identical(motif, parsed)
  }

  // On a sheet, that border is the frame that was chosen for its motif, and so are the picture and
  // the sizes that are printed.
  claim before border.repeat(motif, layout) {
    options.paper is none or any fitting.choose(measured, request) returned some(frame) {
      identical(measured, motif) and is_asked_for(request, options) and layout == frame.layout
    }
  }

  claim fitting.choose.calls.size <= 1
  claim before poster.draw(_, _, frame) {
    last fitting.choose returned some(chosen) and frame == chosen
  }

  claim before Frame.summary(frame) {
    last fitting.choose returned some(chosen) and frame == chosen
  }

  // A run that has no frame for its sheet makes no folder, and so it saves nothing.
  claim before io.make_folders(_) { options.paper is none or fitting.choose returned some(_) }

  // Nor does one whose ink is wider than a quarter of a beam.
  claim before io.make_folders(_) {
    options.paper is none
      or (last fitting.choose returned some(frame) and fitting.leaves_tones(frame))
  }

  claim before key.draw(subject, _, _) {
    subject.pitch == options.length
      and last border.repeat returned design
      and identical(subject.design, design)
  }

  // The verdict is about the whole border, and a generated one is always impossible.
  claim before key.draw(subject, _, judged) {
    (every found in judged.contradictions { verdict.is_contradiction(subject.design, found) })
      and every steps: [Step] {
        if is_loop(subject.design, steps) { judged.is_impossible() or is_displaced_by(steps, 0) }
      }
  }

  claim before key.draw(_, _, judged) {
    if options.command is :generate(_) { judged.is_impossible() }
  }

  // What's saved is that key, and the picture of that design in the colors that were asked for.
  claim before saving.save_pair(_, ornament_svg, key_svg) {
    any key.draw(subject, stencil, _) returned image {
      key_svg == image
        and (if options.paper is none {
          ornament_svg == stencil.colored(options.palette()).document("Beam ornament")
        } else {
          any poster.draw(painted, palette, _) returned sheet_svg {
            ornament_svg == sheet_svg
              and identical(painted, picture.paint(subject.design, subject.pitch))
              and identical(palette, options.palette())
          }
        })
        and identical(stencil, Stencil.of(picture.paint(subject.design, subject.pitch)))
    }
  }

  // Nothing but the two pictures is saved in a way that could replace a file.
  claim never uses files except [
    files.read,
    io.make_folders,
    io.lock,
    io.save_new,
    io.remove_folder_if_empty,
    saving.save_pair,
  ]

  // No file is saved until the output folder is there.
  claim before io.save(_, _) { io.make_folders(options.folder()) returned _ }
  claim before io.save_new(_, _) { io.make_folders(options.folder()) returned _ }

  folder = options.folder()
  drawing_file = options.command.drawing_file()
  saving.check_files(folder, drawing_file)

  request = options.request()
  motif = motif_for(options.command)
  frame: Frame? = if request is some(wanted) { frame_for(motif, wanted) } else { none }

  _lock = if options.command is :generate(wanted) and wanted.drawing is some(file) {
    saving.open_folder_with_drawing(folder, file, drawing.write(motif))
  } else {
    saving.open_folder(folder)
  }

  layout = frame?.layout
    else Layout { across: options.across else 1, down: options.down else 1, gap: options.gap }
  design = border.repeat(motif, layout)

  // The border keeps the motif's loops, so the verdict has one to find.
  prove if options.command is :generate(_) { space.has_impossible_loop(design) }
  judged = verdict.judge(design)

  subject = key.Subject { design, pitch: options.length }
  stencil = Stencil.of(picture.paint(design, subject.pitch))
  ornament_svg = if frame is some(fitted) {
    poster.draw(picture.paint(design, subject.pitch), options.palette(), fitted)
  } else {
    stencil.colored(options.palette()).document("Beam ornament")
  }

  key_svg = key.draw(subject, stencil, judged)

  saving.save_pictures(folder, drawing_file, ornament_svg, key_svg)
  if frame is some(fitted) { Console.print(fitted.summary()) }
  Console.print(report.summary(judged))
}

fn main() -> u8 {
  options = cli.read<Options>("beams") catch e { return cli.report(e) }
  run(options) catch e {
    return match e {
      DrawingError(mistake) => io.report(1, "beams: {mistake}")
      saving.Refusal(refusal) => io.report(2, "beams: {refusal}")
      Misfit(misfit) => io.report(2, "beams: {misfit.message}")
      io.Error(failure) => io.report(2, "beams: {failure}")
    }
  }

  0
}
