// Draws a frame on its sheet of paper, at true size.
import ./fitting { Frame }
import ./network { Network }
import ./ornament { Palette, Stencil }
import ./paper
import ./picture { Pitch }
import ./svg { Bounds }

// A pixel can be over 100 mm on a large sheet, where the usual two decimals would be too coarse.
// That's why a poster makes a stencil of its own, and doesn't share the key's.
const places = 6

// The ornament keeps its own coordinates, and the view is widened to the edges of the sheet.
pub fn draw(design: Network, pitch: Pitch, palette: Palette, frame: Frame) -> Text {
  claim before Stencil.of(network, cubes, _) { identical(network, design) and cubes == pitch }

  ink = frame.sheet.ink
  line_width = ornament.scaled_width(ink) + frame.in_beams(ink.fixed_width) * svg.cube_edge
  art = Stencil.of(design, pitch, places).colored(palette, line_width)
  width = frame.in_beams(frame.sheet.width) * svg.cube_edge
  height = frame.in_beams(frame.sheet.height) * svg.cube_edge
  view = Bounds {
    left: art.bounds.left + (art.bounds.width - width) / 2.0,
    top: art.bounds.top + (art.bounds.height - height) / 2.0,
    width,
    height,
  }

  svg.page(
    "Beam ornament",
    art.shapes,
    view.view_box(places),
    "{paper.shortest_text(frame.sheet.width)}mm",
    "{paper.shortest_text(frame.sheet.height)}mm",
  )
}
