// The sheet of paper that a frame is printed on, and the room that the frame has there.

// Four places hold an eighth or a hundredth of any length that can be typed, without rounding.
pub type Millimeters = Decimal(4)
pub type Distance = Millimeters where 0 <= it <= 10_000

// Reads digits with only so many decimals. Decimal's own reader would also take "1e2" or "10.50".
fn read_distance(text: Str, max_decimals: Int = 1) -> Distance? {
  (whole, decimals) = text.cut('.')
  if whole.parse_digits(10) is none { return none }
  if decimals is some(digits) and (digits.size > max_decimals or digits.parse_digits(10) is none) {
    return none
  }

  Distance.of(try Millimeters.read(text))
}

pub fn shortest_text(length: Millimeters) -> Text { length.text().without_trailing_zeros() }

// The value of --margin.
pub data Margin { length: Distance }

pub Margin is Shown {
  fn text(self) -> Text { shortest_text(@length) }
}

pub Margin is FromText {
  misfit = "must be from 0 to 10000 mm, with one decimal at most"

  fn read(text: Str) -> Margin? { Margin { length: try read_distance(text) } }
}

// The value of --band or --slack, or one side of a sheet.
pub data Measure { length: Distance } where length > 0

pub Measure is Shown {
  fn text(self) -> Text { shortest_text(@length) }
}

pub Measure is FromText {
  misfit = "must be above 0 and up to 10000 mm, with one decimal at most"

  fn read(text: Str) -> Measure? {
    length = try read_distance(text)
    if length > 0 { Measure { length } } else { none }
  }
}

// The value of --ink-width.
pub data InkWidth { length: Distance } where 0.05 <= length <= 5

pub InkWidth is Shown {
  fn text(self) -> Text { shortest_text(@length) }
}

pub InkWidth is FromText {
  misfit = "must be from 0.05 to 5 mm, with two decimals at most"

  fn read(text: Str) -> InkWidth? {
    length = try read_distance(text, max_decimals: 2)
    if 0.05 <= length <= 5 { InkWidth { length } } else { none }
  }
}

// The value of --paper.
pub data Format { width: Measure, height: Measure }

table standard_size(name: Str) -> Str? {
  "A0" => "841x1189"
  "A1" => "594x841"
  "A2" => "420x594"
  "A3" => "297x420"
  "A4" => "210x297"
  "A5" => "148x210"
  else => none
}

pub Format is Shown {
  fn text(self) -> Text { "{@width}x{@height}" }
}

pub Format is FromText {
  misfit =
    "must be A0 to A5, or such as 594x420, each above 0 and up to 10000 mm with one decimal at most"

  fn read(text: Str) -> Format? {
    (width, height) = (standard_size(text) else text).cut('x')
    Format { width: try Measure.read(width), height: try Measure.read(try height) }
  }
}

pub data Sheet {
  width: Distance,
  height: Distance,
  margin: Distance,             // the blank edge all round
  band: Distance,               // how far inward from the margin the frame may reach
  slack: Distance,              // how far short of the margin the frame may stop
  ink_width: InkWidth? = none,  // with none, the ink grows with the beams
}
  where (margin + band) * 2 < min(width, height)
    and margin * 2 + (ink_width?.length else 0) < min(width, height)

// There's no such sheet if the ink alone would fill it from margin to margin.
pub fn Sheet.with_ink(self, ink_width: InkWidth?) -> Sheet? {
  if @margin * 2 + (ink_width?.length else 0) >= min(@width, @height) { return none }
  Sheet { ..self, ink_width }
}

// Fills in the defaults. There's no sheet if the margin and the band would leave it no middle.
pub fn Format.sheet(self, margin: Margin?, band: Measure?, slack: Measure?) -> Sheet? {
  (width, height) = (@width.length, @height.length)
  shorter = min(width, height)
  blank = margin?.length else 10
  reach = band?.length else shorter.div(8, :floor)
  if (blank + reach) * 2 >= shorter { return none }
  Sheet {
    width,
    height,
    margin: blank,
    band: reach,
    slack: slack?.length else shorter.div(100, :floor),
  }
}
