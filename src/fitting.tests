import ./drawing
import ./ornament { Palette, Stencil }
import ./reading
import ./samples { InkHundredths, SmallGap, SmallPitch, random_request, request_for }
import ./svg

fn triangle_frame(request: Request) -> Frame? { choose(drawing.parse(samples.triangle), request) }

test "the Penrose triangle on A1" {
  expect triangle_frame(request_for("A1"))?.summary() == """
    Sheet 594 x 841 mm: 8 across, 10 down, beams 6.10 mm wide.
    Clear area 451.2 x 707.8 mm, centered.
    """
}

// With 2 across, the frame is 22.06 beams wide, and its sides are 10.06 thick. So with 220.6 mm
// between the margins, a beam is just 10 mm wide, and the frame reaches just 100.6 mm inward.
fn two_across(size: Str, band: Str) -> Frame? {
  triangle_frame(Request { ..request_for(size, band: band, slack: "70"), across: 2, down: 2 })
}

test "a frame that's exactly at its band fits, and an exact clear area isn't rounded down" {
  expect two_across("240.6x250", "100.6")?.summary() == """
    Sheet 240.6 x 250 mm: 2 across, 2 down, beams 10.00 mm wide.
    Clear area 19.4 x 51.3 mm, centered.
    """
  expect two_across("240.6x250", "100.5") is none
}

// Without ink, that frame is 22 beams wide and its sides are 10 thick. So with 222 mm between the
// margins and 2 mm of ink, a beam is just 10 mm wide, and the frame reaches just 102 mm inward.
fn two_across_in_ink(band: Str, ink: Str) -> Frame? {
  request = request_for("242x250", band: band, slack: "70", ink: ink)
  triangle_frame(Request { ..request, across: 2, down: 2 })
}

test "ink of a given width counts toward the margin, the band and the clear area" {
  expect two_across_in_ink("102", "2")?.summary() == """
    Sheet 242 x 250 mm: 2 across, 2 down, beams 10.00 mm wide.
    Clear area 18.0 x 49.9 mm, centered.
    """
  expect two_across_in_ink("101.9", "2") is none
  expect two_across_in_ink("102", "2.01") is none
}

test "ink may be a quarter of a beam's width before rounding, and no more" {
  for (size, is_swamped) in [("242.5x250", false), ("242.4x250", true)] {
    request = request_for(size, band: "110", slack: "70", ink: "2.5")
    frame = triangle_frame(Request { ..request, across: 2, down: 2 }) else panic("it fits")
    expect frame.beam_width() == 10 and frame.is_swamped() == is_swamped
  }
}

test "of frames whose beams are as wide, the one with the most copies is taken" {
  request = Request { ..request_for("A2", band: "90", slack: "50"), across: 12 }
  [fewer, most] =
    [14, 15].filter_map(down => triangle_frame(Request { ..request, down })) else panic("both fit")
  expect fewer.scale == most.scale and triangle_frame(request) == most
}

test "the counts go from 2 to 200" {
  expect triangle_frame(request_for("240.6x250", band: "105", slack: "10"))?.layout
    == Layout { across: 2, down: 2, gap: 1 }

  // 200 across are 2398.06 beams wide, so their sides only just keep to a band of 10.1 mm.
  expect triangle_frame(request_for("2418x2412.1", band: "10.1"))?.layout
    == Layout { across: 200, down: 173, gap: 1 }
  expect triangle_frame(request_for("2418x2412.1", band: "9.9")) is none
}

test "the largest sheet, gap and length don't overflow" {
  sized = request_for("10000x10000", "0", ink: each("", "5"))
  request = Request { ..sized, gap: 1_000_000, pitch: 1_000_000 }
  expect triangle_frame(request)?.layout == Layout { across: 7, down: 8, gap: 1_000_000 }
}

// The width and height of a design in beam widths, as they're read from its picture. They include
// the ink, unless the sheet has a width of its own for that.
fn drawn_size(design: Network, request: Request) -> [F64; 2] {
  image = Stencil.of(design, request.pitch).colored(Palette {}).document("")
  stroke = reading.measure(image, "stroke-width")
  ends = reading.inked(image).keys().flat_map(link => [link.from, link.to()]).map(svg.Spot.of)
  bounds =
    svg.Bounds.around(ends, if request.sheet.ink == paper.usual_ink { stroke / 2.0 } else { 0.0 })
  [bounds.width / 10.0, bounds.height / 10.0]
}

data Modeled { across: Int, down: Int, beam: F64, clear: List<F64> }

// The choice of frame that README.md gives, in plain millimeters. Its sizes come from pictures of a
// motif and a frame.
fn model_choice(motif: Network, request: Request) -> Modeled? {
  Request { sheet, gap, .. } = request
  one = drawn_size(motif, request)
  two = drawn_size(border.repeat(motif, Layout { across: 2, down: 2, gap }), request)
  ink = F64(sheet.ink.fixed_width)
  edges = [F64(sheet.width), F64(sheet.height)]
  (margin, band, slack) = (F64(sheet.margin), F64(sheet.band), F64(sheet.slack))
  var fitting = List<Modeled>()
  for across in 2..=200 {
    for down in 2..=200 {
      if (request.across else across) != across or (request.down else down) != down { continue }
      size = [
        one[0] + F64(across - 1) * (two[0] - one[0]),
        one[1] + F64(down - 1) * (two[1] - one[1]),
      ]
      beam =
        min((edges[0] - 2.0 * margin - ink) / size[0], (edges[1] - 2.0 * margin - ink) / size[1])
      outer = [0, 1].map(i => (edges[i] - beam * size[i] - ink) / 2.0)
      inner = [0, 1].map(i => outer[i] + beam * one[i] + ink)
      if outer.all(at => at <= margin + slack) and inner.all(at => at <= margin + band + 1e-9) {
        fitting.push(Modeled {
          across,
          down,
          beam,
          clear: [0, 1].map(i => edges[i] - 2.0 * inner[i]),
        })
      }
    }
  }

  fitting.max_by(frame => (frame.beam, frame.across + frame.down))
}

fn expect_modeled_choice(motif: Network, request: Request) {
  (chosen, modeled) = (choose(motif, request), model_choice(motif, request))
  expect chosen?.layout
    == modeled.map(frame => Layout { across: frame.across, down: frame.down, gap: request.gap })
  if chosen is some(frame) and modeled is some(expected) {
    expect (F64(frame.beam_width()) - expected.beam).abs() <= 0.005 + 1e-9
    for i, span in [frame.wide, frame.high] {
      expect -1e-9 <= expected.clear[i] - F64(frame.clear_length(span)) < 0.1
    }
  }
}

test "the choice and its sizes are those of a plain model" (
  seed: Int,
  gap: SmallGap,
  pitch: SmallPitch,
) {
  expect_modeled_choice(samples.scribble(seed), random_request(seed, gap, pitch))
}

test "with ink of any width, the choice and its sizes are those of a plain model" (
  seed: Int,
  gap: SmallGap,
  pitch: SmallPitch,
  ink: InkHundredths,
) {
  request = random_request(seed, gap, pitch, samples.ink_in_hundredths(ink))
  expect_modeled_choice(samples.scribble(seed), request)
}
