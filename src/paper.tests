import ./samples { sheet_of }

test "each A size is upright, and is half of the one before" {
  var (width, height) = (841, 1189)
  for number in 0..=5 {
    expect Format.read("A{number}")?.text() == "{width}x{height}"
    (width, height) = (height / 2, width)
  }
}

test "a size is a width and a height" {
  size = each("594x420", "215.9x279.4", "0.1x10000")
  expect Format.read(size)?.text() == size
}

expect Format.read(each("", "A", "A6", "a4", "B2", "594", "594X420", "1x2x3", "A4x5")) is none

type Tenths = Int where 1 <= it <= 100_000

test "a length is read exactly, with or without its decimal" (tenths: Tenths) {
  expect Measure.read("{tenths / 10}.{tenths % 10}")?.length == Millimeters(tenths).div(10, :floor)
  expect Margin.read("{tenths / 10}")?.length == Millimeters(tenths / 10)
}

test "only a margin may be 0" {
  zero = each("0", "0.0")
  expect Margin.read(zero) == Margin { length: 0 } and Measure.read(zero) is none
  expect Format.read("{zero}x5") is none and Format.read("5x{zero}") is none
}

test "anything else is refused, wherever a length goes" {
  text = each(
    "",
    "10000.1",
    "1.25",
    "10.50",
    ".5",
    "5.",
    "-1",
    "-0",
    "+5",
    "1e2",
    "5mm",
    " 5",
    "nan",
    "9".repeat(30),
  )
  expect Margin.read(text) is none and Measure.read(text) is none
  expect Format.read("{text}x5") is none and Format.read("5x{text}") is none
}

test "an ink width goes from 0.05 to 5, and is read exactly" {
  for hundredths in 0..=600 {
    width = InkWidth.read("{hundredths / 100}.{(hundredths % 100).zero_pad(2)}")
    expect (width is not none) == (5 <= hundredths <= 500)
    if width is some(ink) { expect ink.length * 100 == Millimeters(hundredths) }
  }

  text = each("0.05", "0.5", "1", "5")
  expect InkWidth.read(text)?.text() == text
}

test "an ink width is plain digits, with two decimals at most" {
  text = each("", "0.355", "0.350", ".35", "1.", "1.+5", "1.e0", "-1", "+1", "1e0", "0,35", "1mm")
  expect InkWidth.read(text) is none
}

test "the default band and slack are exact shares of the shorter side" {
  expect sheet_of("A1") == Sheet { width: 594, height: 841, margin: 10, band: 74.25, slack: 5.94 }
  expect sheet_of("279.4x215.9")
    == Sheet { width: 279.4, height: 215.9, margin: 10, band: 26.9875, slack: 2.159 }
  expect sheet_of("A1", "0", "30.5", "7")
    == Sheet { width: 594, height: 841, margin: 0, band: 30.5, slack: 7 }
}

test "ink has to be narrower than the room between the margins" {
  size = each("25x300", "300x25")
  usual = sheet_of(size, band: "1")
  expect usual.ink == usual_ink
  expect sheet_of(size, band: "1", ink: "4.99") == Sheet { ..usual, ink: samples.given_ink(4.99) }
  expect sheet_of(size, band: "1", ink: "5") fails :all_ink
}

test "the margin and the band together stay under half of the shorter side" {
  size = each("200x300", "300x200")
  expect sheet_of(size, "20", "79.9") succeeds and sheet_of(size, "20", "80") fails :no_middle
  expect sheet_of(size, "74.9") succeeds and sheet_of(size, "75") fails :no_middle
  expect sheet_of(size, band: "89.9") succeeds and sheet_of(size, band: "90") fails :no_middle
}
