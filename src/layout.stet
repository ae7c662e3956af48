// Where each distance and time goes in the picture.
import ./canvas { Rect, Side }

// The smallest picture leaves room for the labels, and the largest takes over a gigabyte to draw.
pub type Width = Int where 640 <= it <= 10_000, "must be from 640 to 10000"
pub type Height = Int where 400 <= it <= 10_000, "must be from 400 to 10000"

pub type Value = Int where -1_000_000_000_000_000 <= it <= 1_000_000_000_000_000
pub data Span { low: Value, high: Value } where low < high

pub type Pixel = Int where 0 <= it < 10_000

// Spreads a span of values evenly over a run of pixels.
pub data Scale { span: Span, first_pixel: Pixel, pixels: Side }

// Values are placed to this fraction of a pixel, so that a line through them looks smooth.
const subpixels = 64

// Cut the span into equal parts, and the value is in this one. A value at the span's high end is in
// the last, and one outside the span goes to the nearer end.
pub spec fn is_in_part(value: Int, span: Span, part: Int, parts: Int) -> Bool {
  if value < span.low { return part == 0 }
  if value >= span.high { return part == parts - 1 }
  length = span.high - span.low
  0 <= part < parts and part * length <= (value - span.low) * parts < (part + 1) * length
}

fn Scale.subpixel_of(self, value: Int) -> Int {
  claim @first_pixel * subpixels <= result < (@first_pixel + @pixels) * subpixels
  claim is_in_part(value, @span, result - @first_pixel * subpixels, @pixels * subpixels)

  offset: i128 = value.clamp(@span.low, @span.high) - @span.low
  steps = @pixels * subpixels
  @first_pixel * subpixels + min(Int(offset * steps / (@span.high - @span.low)), steps - 1)
}

pub fn Scale.pixel_of(self, value: Int) -> Int {
  claim is_in_part(value, @span, result - @first_pixel, @pixels)

  @subpixel_of(value) / subpixels
}

// Like `pixel_of`, but with the fraction.
pub fn Scale.position_of(self, value: Int) -> F32 {
  claim @is_position_of(value, result)

  F32(@subpixel_of(value)) / F32(subpixels)
}

// Cut each pixel into 64 parts, and the position is where the value's part begins, but for
// rounding.
pub spec fn Scale.is_position_of(self, value: Int, position: F32) -> Bool {
  any part in @first_pixel * 64..(@first_pixel + @pixels) * 64 {
    is_in_part(value, @span, part - @first_pixel * 64, @pixels * 64)
      and (F64(position) - F64(part) / 64).abs() <= 0.004
  }
}

// The value at the middle of the scale's nth pixel.
pub fn Scale.value_at(self, n: Int) -> F64 {
  F64(@span.low) + F64(@span.high - @span.low) * (F64(n) + 0.5) / F64(@pixels)
}

// The left margin is widened for long labels.
pub const usual_left_margin = 90
pub type LeftMargin = Int where usual_left_margin <= it <= 200

const right_margin = 110
const top_margin = 44
const gap_below_strip = 40
const bottom_margin = 60

// Distance runs across the plot, and time runs down it.
pub type Layout {
  pub readonly width: Width,
  pub readonly height: Height,
  pub readonly across: Scale,
  pub readonly down: Scale,
}
  claim 0 < @across.first_pixel and @across.first_pixel + @across.pixels < @width
  claim 0 < @down.first_pixel and @down.first_pixel + @down.pixels < @height

pub fn Layout.new(
  width: Width,
  height: Height,
  distances: Span,
  times: Span,
  left_margin: LeftMargin = usual_left_margin,
) -> Layout {
  claim never panics
  claim result.width == width and result.height == height
  claim result.across.span == distances and result.down.span == times
  claim result.across.pixels > width / 2 and result.down.pixels > height / 3

  across = Scale {
    span: distances,
    first_pixel: left_margin,
    pixels: width - left_margin - right_margin,
  }

  plot_top = top_margin + strip_height(height) + gap_below_strip
  down = Scale { span: times, first_pixel: plot_top, pixels: height - plot_top - bottom_margin }
  Layout { width, height, across, down }
}

pub fn Layout.plot(self) -> Rect {
  Rect {
    left: @across.first_pixel,
    top: @down.first_pixel,
    width: @across.pixels,
    height: @down.pixels,
  }
}

// The elevation profile goes here, above the plot and on the same scale of distance.
pub fn Layout.strip(self) -> Rect {
  Rect { ..@plot(), top: top_margin, height: strip_height(@height) }
}

fn strip_height(height: Height) -> Side { height / 7 }

pub proof fn everything_lands_in_the_picture(layout: Layout, distance: Int, time: Int) {
  claim 0 <= layout.across.pixel_of(distance) < layout.width
  claim 0 <= layout.down.pixel_of(time) < layout.height
  claim 0 <= layout.across.position_of(distance) < F32(layout.width)
  claim 0 <= layout.down.position_of(time) < F32(layout.height)
}

// A scale neither runs backwards nor bunches its values up.
pub proof fn scale_keeps_order(scale: Scale, a: Int, b: Int) {
  require a <= b
  claim scale.pixel_of(a) <= scale.pixel_of(b)
  claim if scale.span.low <= a
      and b <= scale.span.high
      and (b - a) * scale.pixels > scale.span.high - scale.span.low {
    scale.pixel_of(a) < scale.pixel_of(b)
  }
}

test "a scale spreads its span evenly, and keeps both ends" {
  scale = Scale { span: Span { low: 100, high: 200 }, first_pixel: 7, pixels: 10 }
  expect [-5, 100, 109, 110, 199, 200, 999].map(value => scale.pixel_of(value))
    == [7, 7, 7, 8, 16, 16, 16]
  expect [-5, 100, 125, 200].map(value => scale.position_of(value)) == [7, 7, 9.5, 16.984375]
  expect scale.value_at(0) == 105 and scale.value_at(9) == 195
}

test "any value lands on any scale" (span: Span, pixels: Side, value: Int) {
  scale = Scale { span, first_pixel: 3, pixels }
  expect 3 <= scale.pixel_of(value) < 3 + pixels
  expect scale.position_of(value).to_int() == scale.pixel_of(value)
}
