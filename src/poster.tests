import ./border
import ./drawing
import ./fitting { Request }
import ./printing
import ./reading
import ./samples { InkHundredths, SmallGap, SmallPitch, request_for }

fn check_poster(motif: Network, request: Request, frame: Frame) {
  design = border.repeat(motif, frame.layout)
  image = draw(design, request.pitch, Palette {}, frame)
  printing.check_sheet(image, frame.summary(), request.sheet)
  expect reading.shows(image, design, request.pitch)
}

test "a frame keeps to its band and slack, and out of the margin and the clear area" (
  seed: Int,
  gap: SmallGap,
  pitch: SmallPitch,
) {
  set_time_limit(120s)  // A narrow band takes hundreds of copies.
  motif = samples.scribble(seed)
  request = samples.random_request(seed, gap, pitch)
  if fitting.choose(motif, request) is some(frame) { check_poster(motif, request, frame) }
}

test "ink of any width prints as it was given, and keeps to the frame's room" (
  seed: Int,
  gap: SmallGap,
  pitch: SmallPitch,
  ink: InkHundredths,
) {
  set_time_limit(120s)
  motif = samples.scribble(seed)
  request = samples.random_request(seed, gap, pitch, samples.ink_in_hundredths(ink))
  if fitting.choose(motif, request) is some(frame) { check_poster(motif, request, frame) }
}

test "the finest and the boldest ink are exact, even where beams are over a meter wide" {
  motif = drawing.parse(each(samples.triangle, "o---o", "o\n \\\n  o"))
  widest = request_for("10000x10000", "0", "4999.9", "4999.9", ink: each("0.05", "0.07", "5"))
  request = Request { ..widest, gap: 0, pitch: 3 }
  check_poster(motif, request, fitting.choose(motif, request) else panic("a frame fits"))
}

test "a poster is exact on the largest sheet and on a tiny one, and for a single beam" {
  motif = drawing.parse(each(samples.triangle, samples.star, "o---o", "o\n \\\n  o"))
  (size, band) = each(("10000x10000", "4999.9"), ("1x1.2", "0.4"))
  request = Request { ..request_for(size, "0", band, band), gap: each(0, 1), pitch: each(3, 4) }
  check_poster(motif, request, fitting.choose(motif, request) else panic("a frame fits"))
}

test "a beam may slant past a corner of the clear area" {
  (motif, request) = (samples.scribble(199), samples.random_request(199, 1, 3))
  check_poster(motif, request, fitting.choose(motif, request) else panic("a frame fits"))
}
