// Works out what a run will make. It changes no file, so a run that's refused here leaves no trace.
import io
import ./border { Layout }
import ./command_line { Command, Copies, Generate, Options }
import ./drawing
import ./fitting { Frame }
import ./moving
import ./network { Network }
import ./ornament { Palette }
import ./picture { Pitch }
import ./plane
import ./rosette { Recipe }
import ./sizing
import ./space

pub type Placement = no_sheet(Layout) | on_sheet(Frame)

pub fn Placement.layout(self) -> Layout {
  match self {
    :no_sheet(layout) => layout
    :on_sheet(frame) => frame.layout
  }
}

pub data Plan { motif: Network, placement: Placement, pitch: Pitch, palette: Palette }

// The motif has a loop that doesn't close, and any border of it will keep that loop.
pub spec fn stays_impossible(motif: Network) -> Bool {
  plane.overpasses_are_crossings(motif) and space.has_impossible_loop(motif)
}

fn motif_for(command: Command) -> Network {
  claim if succeeds and command is :generate(wanted) {
    moving.has_symmetry(result, 6 / wanted.symmetry) and stays_impossible(result)
  }

  claim before rosette.generate(recipe) {
    command is :generate(wanted) and recipe.seed == wanted.seed and recipe.radius == wanted.radius
  }

  match command {
    :draw(file) => drawing.parse(io.reader_or_stdin(file.path()).read_all().utf8_lossy())
    :generate(Generate { seed, symmetry, radius, .. }) =>
      drawing.reread(rosette.generate(Recipe { seed, symmetry, radius }))
  }
}

// A count that's left out is 1, unless there's a sheet to choose it for.
spec fn is_count_kept(options: Options, given: Copies?, used: Int) -> Bool {
  if given is some(count) { used == count } else { options.paper is not none or used == 1 }
}

spec fn is_layout_kept(options: Options, layout: Layout) -> Bool {
  is_count_kept(options, options.across, layout.across)
    and is_count_kept(options, options.down, layout.down)
    and layout.gap == options.gap
}

pub fn Plan.of(options: Options) -> Plan {
  // The counts, gap, length and colors are those that were asked for.
  claim if succeeds {
    is_layout_kept(options, result.placement.layout())
      and result.pitch == options.length
      and identical(result.palette, options.palette())
  }

  claim if succeeds and options.command is :generate(wanted) {
    moving.has_symmetry(result.motif, 6 / wanted.symmetry) and stays_impossible(result.motif)
  }

  // Which loops are marked depends on the order of a motif's links. So whatever the command, the
  // motif is just as it was read from a drawing.
  claim if succeeds {
    last drawing.parse returned parsed and identical(result.motif, parsed)
  }

  // With --paper, the frame is the one that was chosen for this motif and these options.
  claim if succeeds {
    if result.placement is :on_sheet(frame) {
      any fitting.choose(measured, request) returned some(chosen) {
        frame == chosen
          and identical(measured, result.motif)
          and sizing.is_asked_for(request, options)
      }
    } else {
      options.paper is none
    }
  }

  claim never uses files except [files.read]

  // A mistake in a sheet's options is reported before any in the drawing.
  request = sizing.request_for(options)
  motif = motif_for(options.command)
  placement: Placement = if request is some(wanted) {
    :on_sheet(sizing.frame_for(motif, wanted))
  } else {
    :no_sheet(Layout { across: options.across else 1, down: options.down else 1, gap: options.gap })
  }

  Plan { motif, placement, pitch: options.length, palette: options.palette() }
}
