// The sheet of paper that a frame is printed on, and the room that the frame has there.

// Four places hold an eighth or a hundredth of any length that can be typed, without rounding.
pub type Millimeters = Decimal(4)
pub type Distance = Millimeters where 0 <= it <= 10_000

// Reads digits with only so many decimals. Decimal's own reader would also take "1e2" or "10.50".
fn read_distance(text: Str, max_decimals: Int = 1) -> Distance? {
  (whole, decimals) = text.cut('.')
  if whole.parse_digits(10) is none { return none }
  if decimals is some(digits) and (digits.size > max_decimals or digits.parse_digits(10) is none) {
    return none
  }

  Distance.of(try Millimeters.read(text))
}

pub fn shortest_text(length: Millimeters) -> Text { length.text().without_trailing_zeros() }

// The value of --margin.
pub data Margin { length: Distance }

pub Margin is Shown {
  fn text(self) -> Text { shortest_text(@length) }
}

pub Margin is FromText {
  misfit = "must be from 0 to 10000 mm, with one decimal at most"

  fn read(text: Str) -> Margin? { Margin { length: try read_distance(text) } }
}

// The value of --band or --slack, or one side of a sheet.
pub data Measure { length: Distance } where length > 0

pub Measure is Shown {
  fn text(self) -> Text { shortest_text(@length) }
}

pub Measure is FromText {
  misfit = "must be above 0 and up to 10000 mm, with one decimal at most"

  fn read(text: Str) -> Measure? {
    length = try read_distance(text)
    if length > 0 { Measure { length } } else { none }
  }
}

// The value of --ink-width.
pub data InkWidth { length: Distance } where 0.05 <= length <= 5

pub InkWidth is Shown {
  fn text(self) -> Text { shortest_text(@length) }
}

pub InkWidth is FromText {
  misfit = "must be from 0.05 to 5 mm, with two decimals at most"

  fn read(text: Str) -> InkWidth? {
    length = try read_distance(text, max_decimals: 2)
    if 0.05 <= length <= 5 { InkWidth { length } } else { none }
  }
}

// The value of --paper.
pub data Format { width: Measure, height: Measure }

table standard_size(name: Str) -> Str? {
  "A0" => "841x1189"
  "A1" => "594x841"
  "A2" => "420x594"
  "A3" => "297x420"
  "A4" => "210x297"
  "A5" => "148x210"
  else => none
}

pub Format is Shown {
  fn text(self) -> Text { "{@width}x{@height}" }
}

pub Format is FromText {
  misfit =
    "must be A0 to A5, or such as 594x420, each above 0 and up to 10000 mm with one decimal at most"

  fn read(text: Str) -> Format? {
    (width, height) = (standard_size(text) else text).cut('x')
    Format { width: try Measure.read(width), height: try Measure.read(try height) }
  }
}

// How wide the edges print. A line's width is the sum of a part that's scaled with the beams and a
// part that's fixed, so the code that measures or draws it needn't ask which ink it has.
pub data Ink {
  scaled_percent: u8,  // of a beam's width
  fixed_width: Distance,
}

pub const usual_ink = Ink { scaled_percent: 6, fixed_width: 0 }

fn ink_for(ink_width: InkWidth?) -> Ink {
  given = ink_width else return usual_ink
  Ink { scaled_percent: 0, fixed_width: given.length }
}

pub data Sheet {
  width: Distance,
  height: Distance,
  margin: Distance,  // the blank edge all round
  band: Distance,    // how far inward from the margin the frame may reach
  slack: Distance,   // how far short of the margin the frame may stop
  ink: Ink = usual_ink,
}
  where (margin + band) * 2 < min(width, height)
    and margin * 2 + ink.fixed_width < min(width, height)

pub type SheetError =
  | no_middle  // the margin and the band reach the middle of the sheet
  | all_ink    // one line of ink would fill it from margin to margin

// Fills in the defaults.
pub fn Format.sheet(
  self,
  margin: Margin?,
  band: Measure?,
  slack: Measure?,
  ink_width: InkWidth?,
) -> Sheet {
  (width, height) = (@width.length, @height.length)
  shorter = min(width, height)
  blank = margin?.length else 10
  reach = band?.length else shorter.div(8, :floor)
  ink = ink_for(ink_width)
  if (blank + reach) * 2 >= shorter { fail SheetError.no_middle }
  if blank * 2 + ink.fixed_width >= shorter { fail SheetError.all_ink }
  Sheet {
    width,
    height,
    margin: blank,
    band: reach,
    slack: slack?.length else shorter.div(100, :floor),
    ink,
  }
}
