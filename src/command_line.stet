// The commands and their options. The comments on them are the text of --help.
import cli
import colors { Color }
import ./ornament { Palette }
import ./paper { Format, InkWidth, Margin, Measure }
import ./rosette { Symmetry }

// Sizes and counts stop at a million, which is far beyond any poster. The limit is only there to
// keep coordinates from overflowing.
type Length = Int where 3 <= it <= 1_000_000
pub type Copies = Int where 1 <= it <= 1_000_000
type Gap = Int where 0 <= it <= 1_000_000
type Radius = Int where 2 <= it <= 1_000_000

// Joins isometric beams into ornaments, and finds the loops that could never close in space.
pub data Options {
  command: Command,
  out: cli.File,  // the folder to write into
  across: Copies?,  // how many copies to put side by side: 1 by default, or what fits --paper
  down: Copies?,  // how many to put one below another. With --across, they make a frame
  gap: Gap = 1,  // the least room between copies, in grid steps
  length: Length = 4,  // the length of a grid step, in beam widths
  tones: (Color, Color, Color)?,  // the CSS colors of the three faces
  ink: Color?,  // the CSS color of the edges
  paper: Format?,  // fit a frame to this sheet: A0 to A5, or millimeters such as 594x420
  margin: Margin?,  // the sheet's blank edge (10 by default)
  // how far inward from the margin the frame may reach (1/8 of the shorter side by default)
  band: Measure?,
  // how far short of the margin it may stop (1/100 of the shorter side by default)
  slack: Measure?,
  // how wide the edges print on the sheet, from 0.05 to 5 (6% of a beam's width by default)
  ink_width: InkWidth?,
}

pub type Command =
  | draw(file: cli.FileOrDash)  // make an ornament from a drawing, or from standard input for -
  | generate(Generate)          // invent an impossible ornament

pub data Generate {
  seed: Int = 1,           // the same seed gives the same design
  symmetry: Symmetry = 3,  // how many times it repeats around its center: 2, 3 or 6
  radius: Radius = 5,      // how far it may reach from its center, in grid steps
  drawing: cli.File?,      // also save it as a drawing, to edit by hand
}

pub Options is cli.Cli {
  command as "COMMAND",
  out as "-o --out FOLDER",
  tones as "--tones LIGHT MIDDLE DARK",
  ink as "--ink COLOR",
  paper as "--paper SIZE",
  margin as "--margin MM",
  band as "--band MM",
  slack as "--slack MM",
  ink_width as "--ink-width MM"
}

// A path that ends in /. can't have a name added to it, so the folder is spelled without that.
pub fn Options.folder(self) -> Path {
  given = @out.setting()
  if not given.ends_with("/.") { return @out.path() }
  names = given.split_settings("/")
  last = names.find_last_where(name => name != "" and name != ".") else 0
  var folder = copy names[0]
  for name in names[1..last + 1] { folder = "{folder}/{name}" }
  if folder.is_empty() { folder = "{folder}/" }  // The root keeps its slash.
  "{folder}"
}

pub fn Options.palette(self) -> Palette {
  usual = Palette {}
  (light, middle, dark) = @tones else (usual.light, usual.middle, usual.dark)
  Palette { light, middle, dark, ink: @ink else usual.ink }
}

// The file that the drawing is read from or saved in, if there's one.
pub fn Command.drawing_file(self) -> cli.File? {
  match self {
    :draw(source) => source.file()
    :generate(wanted) => wanted.drawing
  }
}
