// Chooses the frame for a sheet of paper. Frames are measured without being built.
//
// Ties are common, and a frame can be exactly at its band, so nothing here is compared as a float.
// Lengths in the ornament are whole numbers of a tiny unit, and only a row's height is rounded.
//
// A frame is measured to the outer edge of its ink. The usual ink is scaled with the beams, so it's
// part of the ornament's size. Ink whose width was given isn't, so it comes off the sheet's room.
part proofs/fitting

import ./border { Layout }
import ./grid { Extent }
import ./network { Network }
import ./paper { Distance, Sheet }
import ./picture { Pitch }

const beam_width = 1_000_000_000_000
const column_width = beam_width / 2
const row_height = units_of(0.75.sqrt())

fn units_of(beams: F64) -> Int {
  (beams * F64(beam_width)).round().to_int() else panic("it's less than a beam's width")
}

pub type Count = Int where 2 <= it <= 200

// A count that's none is left to be chosen.
pub data Request { sheet: Sheet, across: Count?, down: Count?, gap: Int, pitch: Pitch }
  where gap >= 0

// A frame's size in one direction, with any ink that's scaled.
pub data Span {
  whole: i128,
  side: i128,  // the thickness of the side at each end
} where 0 < side <= whole

// The frame's width and its height. A joint's cube reaches two columns and a row from its middle.
fn spans(extent: Extent, layout: Layout, request: Request) -> (Span, Span) {
  pitch = request.pitch
  scaled_ink = Int(request.sheet.ink.scaled_percent) * (beam_width / 100)
  (rightward, downward) = border.periods(extent, layout.gap)
  width = (i128(extent.right - extent.left) * pitch + 4) * column_width + scaled_ink
  height = (i128(extent.bottom - extent.top) * pitch + 2) * row_height + scaled_ink
  to_last_across = i128(layout.across - 1) * rightward.column() * pitch * column_width
  to_last_down = i128(layout.down - 1) * downward.row() * pitch * row_height
  (
    Span { whole: to_last_across + width, side: width },
    Span { whole: to_last_down + height, side: height },
  )
}

// A length of `art` in the ornament is printed `paper` long, in the units of Millimeters.
pub data Scale { paper: Int, art: i128 } where paper > 0 and art > 0

fn Scale.is_below(self, other: Scale) -> Bool { @paper * other.art < other.paper * @art }

// A frame that's centered on a sheet.
pub data Frame { sheet: Sheet, layout: Layout, wide: Span, high: Span, scale: Scale }

// What ink that isn't scaled adds to a frame, or to one of its sides: half a line at each end.
fn fixed_ink(sheet: Sheet) -> Int { sheet.ink.fixed_width.units }

// The length that's left for a span between the margins, along an edge of the sheet.
fn room(sheet: Sheet, edge: Distance) -> Int { (edge - sheet.margin * 2).units - fixed_ink(sheet) }

// The frame with these counts, as large as the margin allows.
fn candidate(extent: Extent, request: Request, across: Count, down: Count) -> Frame {
  claim result.sheet == request.sheet and result.layout == Layout { across, down, gap: request.gap }
  claim (result.wide, result.high) == spans(extent, result.layout, request)
  claim fills_margin(result)

  sheet = request.sheet
  layout = Layout { across, down, gap: request.gap }
  (wide, high) = spans(extent, layout, request)
  by_width = Scale { paper: room(sheet, sheet.width), art: wide.whole }
  by_height = Scale { paper: room(sheet, sheet.height), art: high.whole }
  Frame {
    sheet,
    layout,
    wide,
    high,
    scale: if by_width.is_below(by_height) { by_width } else { by_height },
  }
}

// A frame for each pair of counts that the request allows.
fn candidates(extent: Extent, request: Request) -> List<Frame> {
  claim every frame in result { is_candidate(frame, extent, request) }
  claim every across: Int, down: Int {
    if request.allows(across, down) { has_counts(result, across, down) }
  }

  var frames = List<Frame>()
  for across in (request.across else 2)..(request.across else 200) + 1 {
    for down in (request.down else 2)..(request.down else 200) + 1 {
      frames.push(candidate(extent, request, across, down))
    }
  }

  frames
}

// Says whether two opposite sides keep to the slack and the band. To avoid dividing, each length is
// that of both sides together, times the scale's `art`.
fn Frame.fits_along(self, edge: Distance, span: Span) -> Bool {
  shortfall = room(@sheet, edge) * @scale.art - span.whole * @scale.paper
  reach = shortfall + 2 * (span.side * @scale.paper + fixed_ink(@sheet) * @scale.art)
  shortfall <= 2 * @sheet.slack.units * @scale.art and reach <= 2 * @sheet.band.units * @scale.art
}

fn Frame.fits(self) -> Bool {
  claim result == keeps_to_band_and_slack(self)

  @fits_along(@sheet.width, @wide) and @fits_along(@sheet.height, @high)
}

fn Frame.copies(self) -> Int { 2 * (@layout.across + @layout.down) - 4 }

fn Frame.is_better_than(self, other: Frame) -> Bool {
  other.scale.is_below(@scale) or (not @scale.is_below(other.scale) and @copies() > other.copies())
}

fn best_of(frames: [Frame]) -> Frame? {
  claim if result is some(frame) {
    frames.has(frame) and every other in frames { is_as_good(frame, other) }
  } else {
    frames.is_empty()
  }

  var best = try frames.first()
  for i, frame in frames {
    invariant frames.has(best) and every other in frames[..i] { is_as_good(best, other) }

    if frame.is_better_than(best) { best = frame }
  }

  best
}

// Of the frames that fit, the one with the widest beams, and on a tie the most copies.
pub fn choose(motif: Network, request: Request) -> Frame? {
  claim if result is some(frame) {
    is_candidate(frame, Extent.of(motif.points().keys()), request)
      and keeps_to_band_and_slack(frame)
  }

  claim every other in candidates(Extent.of(motif.points().keys()), request) {
    if keeps_to_band_and_slack(other) { result is some(frame) and is_as_good(frame, other) }
  }

  best_of(candidates(Extent.of(motif.points().keys()), request).filter(frame => frame.fits()))
}

// How many beam widths a length on the sheet is.
pub fn Frame.in_beams(self, length: Distance) -> F64 {
  F64(length.units * @scale.art) / F64(i128(beam_width) * @scale.paper)
}

// Says whether ink of a given width is wider than a quarter of a beam. The usual ink never is.
pub fn Frame.is_swamped(self) -> Bool {
  claim result == not leaves_tones(self)

  4 * fixed_ink(@sheet) * @scale.art > i128(beam_width) * @scale.paper
}

pub type Hundredths = Decimal(2)
pub type Tenths = Decimal(1)

// The width of a beam in millimeters, to the nearest hundredth.
pub fn Frame.beam_width(self) -> Hundredths {
  claim (100 * result.units - 50) * @scale.art <= beam_width * @scale.paper
  claim beam_width * @scale.paper < (100 * result.units + 50) * @scale.art

  count = (i128(beam_width) * @scale.paper).div_round(100 * @scale.art, :half_up) else never
  Hundredths.units(Int(count))
}

// The length between two opposite sides in millimeters, rounded down.
fn Frame.clear_length(self, span: Span) -> Tenths {
  // Centered on a sheet of any length, it never reaches into the frame's ink. A tenth more would.
  claim every length: Distance {
    inner_edge(self, length, span) <= (length.units - 1000 * result.units) * @scale.art
      and (length.units - 1000 * (result.units + 1)) * @scale.art < inner_edge(self, length, span)
  }

  clear = (span.whole - 2 * span.side) * @scale.paper - fixed_ink(@sheet) * @scale.art
  Tenths.units(Int(clear.floor_div(1000 * @scale.art)))
}

pub fn Frame.summary(self) -> Text {
  size = "{paper.shortest_text(@sheet.width)} x {paper.shortest_text(@sheet.height)}"
  """
    Sheet {size} mm: {@layout.across} across, {@layout.down} down, beams {@beam_width()} mm wide.
    Clear area {@clear_length(@wide)} x {@clear_length(@high)} mm, centered.
    """
}
