// What it means for a frame to fit its sheet. Distances are measured inward from the sheet's edge,
// and are multiplied by twice the scale's `art`, which makes them whole numbers.
part of fitting

spec fn scaled(frame: Frame, distance: Distance) -> Int { 2 * frame.scale.art * distance.units }

// How far ink of a given width spreads to each side of an edge. The usual ink is in the spans.
spec fn spread(frame: Frame) -> Int { frame.scale.art * frame.sheet.ink.fixed_width.units }

// Where the ink of a centered frame begins, and where it ends.
spec fn outer_edge(frame: Frame, length: Distance, span: Span) -> Int {
  length.units * frame.scale.art - span.whole * frame.scale.paper - spread(frame)
}

spec fn inner_edge(frame: Frame, length: Distance, span: Span) -> Int {
  outer_edge(frame, length, span) + 2 * span.side * frame.scale.paper + 2 * spread(frame)
}

// The frame touches the margin, and nowhere enters it.
spec fn fills_margin(frame: Frame) -> Bool {
  Frame { sheet, wide, high, .. } = frame
  min(outer_edge(frame, sheet.width, wide), outer_edge(frame, sheet.height, high))
    == scaled(frame, sheet.margin)
}

spec fn keeps_to_band_and_slack(frame: Frame) -> Bool {
  Frame { sheet, wide, high, .. } = frame
  outer = max(outer_edge(frame, sheet.width, wide), outer_edge(frame, sheet.height, high))
  inner = max(inner_edge(frame, sheet.width, wide), inner_edge(frame, sheet.height, high))
  margin = scaled(frame, sheet.margin)
  outer <= margin + scaled(frame, sheet.slack) and inner <= margin + scaled(frame, sheet.band)
}

spec fn Request.allows(self, across: Int, down: Int) -> Bool {
  2 <= across <= 200
    and 2 <= down <= 200
    and (@across else across) == across
    and (@down else down) == down
}

spec fn is_candidate(frame: Frame, extent: Extent, request: Request) -> Bool {
  frame.sheet == request.sheet
    and frame.layout.gap == request.gap
    and request.allows(frame.layout.across, frame.layout.down)
    and (frame.wide, frame.high) == spans(extent, frame.layout, request)
    and fills_margin(frame)
}

spec fn has_counts(frames: [Frame], across: Int, down: Int) -> Bool {
  any frame in frames { frame.layout.across == across and frame.layout.down == down }
}

// It has wider beams, or beams as wide and at least as many copies.
spec fn is_as_good(one: Frame, other: Frame) -> Bool {
  lead = one.scale.paper * other.scale.art - other.scale.paper * one.scale.art
  lead > 0
    or (lead == 0
      and one.layout.across + one.layout.down >= other.layout.across + other.layout.down)
}

// Four lines of ink side by side are no wider than a beam, before any rounding.
pub spec fn leaves_tones(frame: Frame) -> Bool {
  4 * spread(frame) <= beam_width * frame.scale.paper
}
