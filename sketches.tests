// Small images written as text, with a letter for each pixel and a space between rows.

import ./color { Color }
import ./image { Image }

pub const red = Color.rgb(255, 0, 0)
pub const green = Color.rgb(0, 255, 0)
pub const blue = Color.rgb(0, 0, 255)
pub const yellow = Color.rgb(255, 255, 0)
pub const half_red = Color.rgba(255, 0, 0, 128)
pub const purple = Color.rgb(128, 0, 127)  // This is half_red on blue.

const letters = ".wrgbyRp"
const colors = [color.clear, color.white, red, green, blue, yellow, half_red, purple]

pub fn pictured(sketch: Str) -> Image {
  rows = sketch.split(' ').list()
  Image.painted(rows[0].size, rows.size, (x, y) => {
    colors[letters.find(rows[y][x]) else panic("that letter has no color")]
  })
}

pub fn drawn(picture: Image) -> Text {
  var sketch = ""
  for at, pixel in picture.pixels {
    if at > 0 and at % picture.width == 0 { sketch.push(' ') }
    sketch.push(if colors.find(pixel) is some(found) { letters[found] } else { '?' })
  }

  sketch
}
