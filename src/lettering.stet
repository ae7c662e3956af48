// Writes labels with a pen, as a plotter does, since a PPM has no text of its own.
import shading { Rgb, Vec2 }
import ./canvas { Canvas }
import ./pen { Pen, middle_of }

// A point is two hex digits, x and then y, and a comma lifts the pen. Digits run from y = 0 to the
// baseline at a, and short letters start at 3. Only the characters that the chart uses are here.
table strokes_of(character: u8) -> Str? {
  '0'  => "20 40 51 63 67 59 4a 2a 19 07 03 11 20"
  '1'  => "12 30 3a,0a 6a"
  '2'  => "02 11 20 40 51 62 64 0a 6a"
  '3'  => "01 20 40 61 63 45 25,45 67 68 4a 2a 09"
  '4'  => "5a 50 07 67"
  '5'  => "60 10 04 44 66 68 4a 2a 09"
  '6'  => "50 30 11 04 08 2a 4a 68 66 44 24 06"
  '7'  => "00 60 2a"
  '8'  => "20 40 62 63 45 25 03 02 20,25 07 08 2a 4a 68 67 45"
  '9'  => "1a 3a 59 66 62 40 20 02 04 26 46 64"
  'a'  => "13 43 54 5a,56 16 07 09 1a 3a 58"
  'c'  => "53 23 05 08 2a 5a"
  'd'  => "50 5a,54 43 23 05 08 2a 4a 59"
  'e'  => "06 56 54 43 23 05 08 2a 5a"
  'f'  => "40 20 11 1a,03 43"
  'g'  => "53 5b 3d 1d,54 43 23 05 08 2a 4a 59"
  'h'  => "00 0a,05 23 43 54 5a"
  'i'  => "00,03 0a"
  'k'  => "00 0a,43 07,26 5a"
  'l'  => "00 09 1a"
  'm'  => "03 0a,04 23 33 44 4a,44 63 73 84 8a"
  'n'  => "03 0a,05 23 43 54 5a"
  'o'  => "23 43 65 68 4a 2a 08 05 23"
  'p'  => "03 0d,04 13 33 55 58 3a 1a 09"
  'r'  => "03 0a,05 23 43"
  's'  => "53 13 04 05 16 47 58 59 4a 0a"
  't'  => "11 19 2a 4a,03 43"
  'u'  => "53 5a,03 09 1a 3a 58"
  'v'  => "03 3a 63"
  'w'  => "03 2a 44 6a 83"
  '('  => "20 03 09 2c"
  ')'  => "00 23 29 0c"
  '.'  => "09 0a"
  '-'  => "06 46"
  ' '  => ""
  else => none
}

const digit_height = 10
const letter_gap = 3

// Which part of a label is at the x that's given.
pub type Anchor = left | middle | right

// The label is centered on y.
pub fn write(edit canvas: Canvas, text: Str, x: Int, y: Int, anchor: Anchor, color: Rgb) {
  require has_glyphs(text)

  var left = left_of(text, x, anchor)
  for character in text.bytes {
    for stroke in glyph(character) {
      points = stroke.map(((across, down)) => middle_of(left + across, y - digit_height / 2 + down))
      Pen { color, width: 1.5 }.draw(edit canvas, points)
    }

    left += advance(character)
  }
}

pub fn left_of(text: Str, x: Int, anchor: Anchor) -> Int {
  require has_glyphs(text)

  match anchor {
    :left => x
    :middle => x - width_of(text) / 2
    :right => x - width_of(text)
  }
}

pub fn width_of(text: Str) -> Int {
  require has_glyphs(text)

  text.bytes.sum(character => advance(character)) - letter_gap
}

pub fn has_glyphs(text: Str) -> Bool {
  text.bytes.all(character => strokes_of(character) is not none)
}

fn advance(character: u8) -> Int {
  if character == ' ' { return 5 }
  rightmost = glyph(character).flat_map(stroke => stroke.map(point => point.0)).max()
  (rightmost else panic("only a space is empty")) + letter_gap
}

fn glyph(character: u8) -> List<List<(Int, Int)>> {
  strokes = strokes_of(character) else panic("a label has a character with no glyph")
  strokes.split(',').map(stroke => stroke.words().map(point => (hex(point[0]), hex(point[1]))))
}

fn hex(digit: u8) -> Int { digit.to_digit(16) else panic("a glyph's points are in hex") }

expect width_of("1.5") == 18

test "every glyph can be read" {
  character = u8(each(0..128))
  if strokes_of(character) is not none { expect advance(character) >= letter_gap }
}

test "a label is placed by its anchor" {
  (anchor, x) = each((Anchor.left, 10), (Anchor.middle, 12), (Anchor.right, 14))
  var picture = Canvas(20, 20, shading.white)
  write(edit picture, "-", x, 9, anchor, shading.black)
  expect List
      .filled_by(20, column => column)
      .filter(column => picture.at(column, 10) == shading.black)
    == [10, 11, 12, 13, 14]
}
