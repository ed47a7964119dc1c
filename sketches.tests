// The colors, points and small images that many tests use.

import ./color { Color }
import ./geometry { Point }
import ./image { Image }

pub const black = Color.rgb(0, 0, 0)
pub const white = Color.rgb(255, 255, 255)
pub const red = Color.rgb(255, 0, 0)
pub const green = Color.rgb(0, 255, 0)
pub const blue = Color.rgb(0, 0, 255)
pub const yellow = Color.rgb(255, 255, 0)
pub const orange = Color.rgb(255, 150, 0)
pub const brown = Color.rgb(140, 90, 40)
pub const half_red = Color.rgba(255, 0, 0, 128)
pub const purple = Color.rgb(128, 0, 127)  // This is half_red on blue.

pub fn gray(level: u8) -> Color { Color.rgb(level, level, level) }

pub fn point(x: F64, y: F64) -> Point { Point { x, y } }

pub fn row_of(colors: [Color]) -> Image { Image.painted(colors.size, 1, (x, _) => colors[x]) }

// A sketch is an image written as text, with a letter for each pixel and a space between rows.
const letters = ".kwrgbyRp"
const letter_colors = [color.clear, black, white, red, green, blue, yellow, half_red, purple]

pub fn pictured(sketch: Str) -> Image {
  rows = sketch.split(' ').list()
  Image.painted(rows[0].size, rows.size, (x, y) => {
    letter_colors[letters.find(rows[y][x]) else panic("that letter has no color")]
  })
}

pub fn drawn(picture: Image) -> Text {
  var sketch = ""
  for at, pixel in picture.pixels {
    if at > 0 and at % picture.width == 0 { sketch.push(' ') }
    sketch.push(if letter_colors.find(pixel) is some(found) { letters[found] } else { '?' })
  }

  sketch
}
