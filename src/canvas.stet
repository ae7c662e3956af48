// A picture in linear light, so that colors blend as light does.
import shading { Rgb }

pub type Side = Int where 1 <= it <= 10_000

pub data Rect { left: Int, top: Int, width: Side, height: Side }

pub fn Rect.right(self) -> Int { @left + @width }
pub fn Rect.bottom(self) -> Int { @top + @height }

// Where a pixel is in a list of this area's pixels, row by row.
pub fn Rect.index_of(self, x: Int, y: Int) -> Int { (y - @top) * @width + x - @left }

pub type Canvas { pub readonly width: Side, pub readonly height: Side, pixels: List<Rgb> }
  claim @pixels.size == @width * @height

pub fn Canvas.new(width: Side, height: Side, color: Rgb) -> Canvas {
  Canvas { width, height, pixels: List.filled(width * height, color) }
}

pub fn Canvas.has(self, x: Int, y: Int) -> Bool { 0 <= x < @width and 0 <= y < @height }

// What `at` gives, for claims. It's none outside the picture.
pub spec fn Canvas.pixel(self, x: Int, y: Int) -> Rgb? {
  opaque
  if 0 <= x < @width and 0 <= y < @height { @pixels.get(y * @width + x) } else { none }
}

pub fn Canvas.at(self, x: Int, y: Int) -> Rgb {
  require @has(x, y)
  claim identical(@pixel(x, y), some(result))

  @pixels[y * @width + x]
}

pub fn Canvas.set(edit self, x: Int, y: Int, color: Rgb) {
  require @has(x, y)
  claim @width == old @width and @height == old @height
  claim identical(@pixel(x, y), some(color))
  claim every column in 0..@width {
    every row in 0..@height {
      column == x and row == y or identical(@pixel(column, row), (old self).pixel(column, row))
    }
  }

  @pixels[y * @width + x] = color
}

pub fn Canvas.fill(edit self, area: Rect, color: Rgb) {
  for y in area.top..area.bottom() {
    for x in area.left..area.right() { @set(x, y, color) }
  }
}

// Encodes the picture as a binary PPM, in sRGB.
pub fn Canvas.to_ppm(self) -> List<u8> {
  var bytes = "P6\n{@width} {@height}\n255\n".into_bytes()
  bytes.reserve(@pixels.size * 3)
  for pixel in @pixels { bytes.extend(pixel.opaque().to_packed().le_bytes()[..3]) }
  bytes
}

test "a PPM has a header, and then each row's red, green and blue" {
  var canvas = Canvas(2, 2, shading.white)
  canvas.set(1, 0, shading.srgb(0x10_80_f0))
  expect canvas.to_ppm()
    == concat(["P6\n2 2\n255\n", [255, 255, 255, 0x10, 0x80, 0xf0, 255, 255, 255, 255, 255, 255]])
}
