// Draws a frame on its sheet of paper, at true size.
import ./fitting { Frame }
import ./ornament { Palette }
import ./paper
import ./picture { Picture }
import ./svg { Bounds }

// A pixel can be over 100 mm on a large sheet, where the usual two decimals would be too coarse.
const places = 6

// The ornament keeps its own coordinates, and the view is widened to the edges of the sheet.
pub fn draw(picture: Picture, palette: Palette, frame: Frame) -> Text {
  ink = frame.sheet.ink
  line_width = ornament.scaled_width(ink) + frame.in_beams(ink.fixed_width()) * svg.cube_edge
  art = ornament.draw(picture, palette, places, line_width)
  width = frame.in_beams(frame.sheet.width) * svg.cube_edge
  height = frame.in_beams(frame.sheet.height) * svg.cube_edge
  view = Bounds {
    left: art.bounds.left + (art.bounds.width - width) / 2.0,
    top: art.bounds.top + (art.bounds.height - height) / 2.0,
    width,
    height,
  }

  svg.page(
    "Beam ornament",
    art.shapes,
    view.view_box(places),
    "{paper.shortest_text(frame.sheet.width)}mm",
    "{paper.shortest_text(frame.sheet.height)}mm",
  )
}
