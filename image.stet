// A rectangle of colors, for a costume, a backdrop or a drawing of the stage.

import ./color { Color }
import ./tile { Colors, Pixel, strip_width }

// Positions in a costume are worked out in 64-bit fixed point, which has room for no more.
pub const max_side = 16_384

pub type Side = Int where 1 <= it <= max_side

// The pixels go row by row, from the top left.
pub type Image {
  pub readonly width: Side,
  pub readonly height: Side,
  pub readonly pixels: List<Color>,
} where pixels.size == width * height

pub type BadImage = side_out_of_range | wrong_byte_count

BadImage is Shown {
  fn text(self) -> Text {
    match self {
      :side_out_of_range => "an image's width and height have to be from 1 to {max_side}"
      :wrong_byte_count => "an image needs exactly four bytes for each pixel"
    }
  }
}

pub fn Image.filled(width: Side, height: Side, color: Color) -> Image {
  Image { width, height, pixels: List.filled(width * height, color) }
}

// Makes an image by asking `color_at` for the pixel at each x and y.
pub fn Image.painted(width: Side, height: Side, color_at: fn(Int, Int) -> Color) -> Image {
  pixels = List.filled_by(width * height, at => color_at(at % width, at / width))
  Image { width, height, pixels }
}

// Reads four bytes for each pixel, as an image decoder or a canvas gives them.
pub fn Image.from_rgba(width: Int, height: Int, bytes: [u8]) -> Image fails BadImage {
  claim succeeds
    == (1 <= width <= max_side and 1 <= height <= max_side and bytes.size == 4 * width * height)

  if not (1 <= width <= max_side and 1 <= height <= max_side) { fail :side_out_of_range }
  if bytes.size != 4 * width * height { fail :wrong_byte_count }
  pixels = List.filled_by(width * height, at => {
    Color.rgba(bytes[4 * at], bytes[4 * at + 1], bytes[4 * at + 2], bytes[4 * at + 3])
  })

  Image { width, height, pixels }
}

pub fn Image.to_rgba(self) -> List<u8> {
  var bytes = List.filled(4 * @pixels.size, u8(0))
  for at, pixel in @pixels { bytes.store_le32(4 * at, pixel.bits) }
  bytes
}

// Returns none outside the image.
pub fn Image.get(self, x: Int, y: Int) -> Color? {
  claim (result is not none) == (0 <= x < @width and 0 <= y < @height)
  claim if result is some(pixel) { pixel == @color_at(x, y) }

  if 0 <= x < @width and 0 <= y < @height { @pixels[y * @width + x] } else { none }
}

// An image is clear beyond its edges.
internal spec fn Image.color_at(self, x: Int, y: Int) -> Color {
  if 0 <= x < @width and 0 <= y < @height { @pixels[y * @width + x] } else { color.clear }
}

internal spec fn Image.at(self, pixel: Pixel) -> Color { @color_at(pixel.x, pixel.y) }

// Writes as much of a strip as fits.
internal inline fn Image.write_strip(edit self, x: Int, y: Int, colors: Colors) {
  claim @width == old @width and @height == old @height
  claim every pixel: Pixel {
    is_written = pixel.y == y and x <= pixel.x < min(x + strip_width, @width)
    @at(pixel) == if is_written { Color.of_bits(colors[pixel.x - x]) } else { (old self).at(pixel) }
  }

  edit row = @row(y)[x..]
  if row.size >= strip_width {
    for k in 0..strip_width { row[k] = Color.of_bits(colors[k]) }
  } else {
    for k in 0..row.size { row[k] = Color.of_bits(colors[k]) }
  }
}

internal inline fn Image.paint_row(edit self, y: Int, start: Int, end: Int, ink: Color) {
  claim @width == old @width and @height == old @height
  claim every pixel: Pixel {
    before = (old self).at(pixel)
    @at(pixel)
      == if pixel.y == y and start <= pixel.x < end { ink.over_opaque(before) } else { before }
  }

  proof rows_are_apart(@width, y)
  for edit pixel in @row(y)[start..end] { pixel = ink.over_opaque(pixel) }
}

proof fn rows_are_apart(width: Int, y: Int) {
  claim every pixel: Pixel {
    if pixel.x < width {
      (y * width <= pixel.y * width + pixel.x < (y + 1) * width) == (pixel.y == y)
    }
  }
}

internal fn Image.row(self, y: Int) -> edit [Color] {
  require 0 <= y < @height

  @pixels[y * @width..(y + 1) * @width]
}
