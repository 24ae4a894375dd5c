// The little of SVG that the ornament and its key both need.
import markup
import ./grid { Point }

// The length of a cube's edge in the picture, in pixels.
pub const cube_edge = 10.0

// A place in an SVG image, where y grows downward.
pub data Spot { x: F64, y: F64 }

// Where a point of the picture's fine grid is drawn.
pub fn Spot.of(point: Point) -> Spot {
  Spot { x: F64(point.column()) * cube_edge / 2.0, y: F64(point.row()) * cube_edge * 0.75.sqrt() }
}

pub fn Spot.shifted(self, right: F64, down: F64) -> Spot { Spot { x: @x + right, y: @y + down } }

pub fn Spot.distance_to(self, other: Spot) -> F64 { (@x - other.x).hypot(@y - other.y) }

pub data Bounds { left: F64, top: F64, width: F64, height: F64 }

pub fn Bounds.around(spots: [Spot], margin: F64) -> Bounds {
  require not spots.is_empty()

  var low = spots[0], high = spots[0]
  for spot in spots {
    low = Spot { x: min(low.x, spot.x), y: min(low.y, spot.y) }
    high = Spot { x: max(high.x, spot.x), y: max(high.y, spot.y) }
  }

  Bounds {
    left: low.x - margin,
    top: low.y - margin,
    width: high.x - low.x + 2.0 * margin,
    height: high.y - low.y + 2.0 * margin,
  }
}

// How many decimals a number is written with. Two are enough for a picture that's shown in pixels.
pub type Places = Int where 0 <= it <= 6

pub fn Bounds.view_box(self, places: Places = 2) -> Text {
  [@left, @top, @width, @height].map(value => number(value, places)).join(" ")
}

pub fn number(value: F64, places: Places = 2) -> Text {
  value.round_to(places).to_fixed(places).without_trailing_zeros()
}

// The path data for a line through the spots.
pub fn polyline(spots: [Spot], places: Places = 2) -> Text {
  "M" + spots.map(spot => "{number(spot.x, places)},{number(spot.y, places)}").join(" ")
}

pub fn polygon(corners: [Spot], places: Places = 2) -> Text { polyline(corners, places) + "Z" }

pub data Figure { shapes: Html, bounds: Bounds }

// Scales the figure to fit a box, and centers it there.
pub fn Figure.fitted(self, box: Bounds) -> Html {
  """
    <svg x="{number(box.left)}" y="{number(box.top)}" width="{number(box.width)}" height="{number(box.height)}" viewBox="{@bounds.view_box()}">
    {@shapes}
    </svg>

    """
}

// A line of text that starts at the spot.
pub fn label(text: Str, at: Spot, size: Int) -> Html {
  "<text x='{number(at.x)}' y='{number(at.y)}' font-size='{size}'>{text}</text>\n"
}

pub fn Figure.document(self, title: Str) -> Text {
  page(title, @shapes, @bounds.view_box(), number(@bounds.width), number(@bounds.height))
}

// A whole SVG file. Its width and height may have units.
pub fn page(title: Str, shapes: Html, view_box: Str, width: Str, height: Str) -> Text {
  image: Html = """
    <svg xmlns="http://www.w3.org/2000/svg" viewBox="{view_box}" width="{width}" height="{height}" stroke-linejoin="round" stroke-linecap="round">
    <title>{title}</title>
    {shapes}
    </svg>

    """
  image.xml()
}
