// Finds the frame that a run's options ask for on a sheet, or says why there can't be one.
import ./command_line { Copies, Options }
import ./fitting { Count, Frame, Request }
import ./network { Network }
import ./paper { Ink }

// Why a run can't put a frame on a sheet.
pub table Misfit   | message: LogLine {
  no_paper         | "--margin, --band and --slack can only be given with --paper."
  no_paper_for_ink | "--ink-width can only be given with --paper."
  bad_count        | "with --paper, --across and --down have to be from 2 to 200."
  no_middle        | "--margin and --band together have to be less than half of the sheet's shorter side."
  no_frame         | "no frame fits this sheet. Try a larger --band or --slack."
  no_frame_for_ink | "no frame fits this sheet with this --ink-width. Try a larger --band or --slack."
  wide_ink         | "--ink-width is more than a quarter of a beam's width. Try finer ink."
}

fn count_on_paper(given: Copies?) -> Count? {
  copies = try given
  Count.of(copies) else fail Misfit.bad_count
}

pub spec fn is_asked_for(request: Request, options: Options) -> Bool {
  options.paper is some(format)
    and format.sheet(options.margin, options.band, options.slack, options.ink_width) returns sheet
    and request.sheet == sheet
    and sheet.ink.fixed_width == (options.ink_width?.length else 0)
    and (sheet.ink.scaled_percent == 0) == (options.ink_width is not none)
    and request.across == options.across
    and request.down == options.down
    and request.gap == options.gap
    and request.pitch == options.length
}

// What the frame has to fit, if there's a sheet.
pub fn request_for(options: Options) -> Request? {
  format = options.paper else {
    if options.margin is not none or options.band is not none or options.slack is not none {
      fail Misfit.no_paper
    }

    if options.ink_width is not none { fail Misfit.no_paper_for_ink }
    return none
  }

  sheet = format.sheet(options.margin, options.band, options.slack, options.ink_width) catch e {
    fail match e {
      :no_middle => Misfit.no_middle
      :all_ink => Misfit.wide_ink
    }
  }

  Request {
    sheet,
    across: count_on_paper(options.across),
    down: count_on_paper(options.down),
    gap: options.gap,
    pitch: options.length,
  }
}

// If no frame fits, the message names --ink-width just if that was given.
fn no_frame_in(ink: Ink) -> Misfit {
  if ink == paper.usual_ink { :no_frame } else { :no_frame_for_ink }
}

pub fn frame_for(motif: Network, request: Request) -> Frame {
  frame = fitting.choose(motif, request) else fail no_frame_in(request.sheet.ink)

  // The chosen frame has the widest beams that fit, so if the ink swamps it, no other would do.
  if frame.is_swamped() { fail Misfit.wide_ink }
  frame
}
