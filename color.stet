// Colors, and what one looks like on top of another. The pen mixes its inks by a rule of its own,
// which is in coating.stet.

part coating

import masks
import ./tile { Colors, strip_width }

// `bits` is 0xAABBGGRR, so its bytes in little-endian order are red, green, blue and alpha. The
// channels aren't multiplied by the alpha.
pub type Color { pub readonly bits: u32 }

pub const clear = Color.rgba(0, 0, 0, 0)
pub const white = Color.rgb(255, 255, 255)

// An alpha of 0 is clear, and one of 255 is opaque.
pub fn Color.rgba(red: u8, green: u8, blue: u8, alpha: u8) -> Color {
  claim result.red() == red and result.green() == green and result.blue() == blue
  claim result.alpha() == alpha

  Color { bits: u32(red) | (u32(green) << 8) | (u32(blue) << 16) | (u32(alpha) << 24) }
}

pub fn Color.rgb(red: u8, green: u8, blue: u8) -> Color { Color.rgba(red, green, blue, 255) }

pub fn Color.of_bits(bits: u32) -> Color { Color { bits } }

pub fn Color.red(self) -> u8 { u8.wrap(@bits) }
pub fn Color.green(self) -> u8 { u8.wrap(@bits >> 8) }
pub fn Color.blue(self) -> u8 { u8.wrap(@bits >> 16) }
pub fn Color.alpha(self) -> u8 { u8(@bits >> 24) }

pub fn Color.is_opaque(self) -> Bool { @bits >= 0xff00_0000 }
pub fn Color.is_clear(self) -> Bool { @bits < 0x0100_0000 }

// Returns the color with its alpha scaled by `opacity` out of 255. If that leaves no alpha, it's
// `clear`, which is what the pen layer keeps where it has no ink.
internal inline fn Color.faded(self, opacity: u8) -> Color {
  claim is_mixture(result.alpha(), @alpha(), 0, opacity)
  claim if result.is_clear() {
    result == clear
  } else {
    result.red() == @red() and result.green() == @green() and result.blue() == @blue()
  }

  claim result.is_opaque() == (@is_opaque() and opacity == 255)
  claim if opacity == 255 and not @is_clear() { result == self }
  claim if opacity == 0 or @is_clear() { result.is_clear() }

  alpha = mix(@bits >> 24, 0, opacity)
  Color { bits: if alpha == 0 { 0 } else { (@bits & 0xff_ffff) | (alpha << 24) } }
}

// Returns what's seen when this color is painted on an opaque one. The alpha of `below` is ignored.
internal inline fn Color.over_opaque(self, below: Color) -> Color {
  claim result.is_opaque()
  claim is_mixture(result.red(), @red(), below.red(), @alpha())
  claim is_mixture(result.green(), @green(), below.green(), @alpha())
  claim is_mixture(result.blue(), @blue(), below.blue(), @alpha())
  claim if @is_opaque() { result == self }
  claim if @is_clear() and below.is_opaque() { result == below }

  alpha = @bits >> 24
  red = mix(@bits & 255, below.bits & 255, alpha)
  green = mix((@bits >> 8) & 255, (below.bits >> 8) & 255, alpha)
  blue = mix((@bits >> 16) & 255, (below.bits >> 16) & 255, alpha)
  Color { bits: red | (green << 8) | (blue << 16) | 0xff00_0000 }
}

// Whether `level` is the whole number that's nearest to the weighted mean.
spec fn is_mixture(level: Int, top: Int, below: Int, alpha: Int) -> Bool {
  -127 <= 255 * level - (top * alpha + below * (255 - alpha)) <= 127
}

inline fn mix(top: Level, below: Level, alpha: Level) -> Level {
  claim is_mixture(result, top, below, alpha)

  // The shifts divide by 255, which vectors do slowly.
  sum = top * alpha + below * (255 - alpha) + 128
  (sum + (sum >> 8)) >> 8
}

// A channel is mixed in 32 bits, so that vectors of colors needn't be unpacked.
type Level = u32 where it <= 255

// Does `faded` for each pixel of a strip.
pub inline fn strip_faded(colors: Colors, opacity: u8) -> Colors {
  claim every k in 0..strip_width { result[k] == Color.of_bits(colors[k]).faded(opacity).bits }

  var inks = [u32(0); strip_width]
  for k in 0..strip_width { inks[k] = Color { bits: colors[k] }.faded(opacity).bits }
  inks
}

// Does `over_opaque` for each pixel of a strip.
pub inline fn strip_over_opaque(top: Colors, below: Colors) -> Colors {
  claim every k in 0..strip_width {
    result[k] == Color.of_bits(top[k]).over_opaque(Color.of_bits(below[k])).bits
  }

  var seen = [u32(0); strip_width]
  for k in 0..strip_width { seen[k] = bits_over_opaque(top[k], below[k]) }
  seen
}

// This mixes red and blue at once, in the two halves of a word.
inline fn bits_over_opaque(top: u32, below: u32) -> u32 {
  claim result == Color { bits: top }.over_opaque(Color { bits: below }).bits

  alpha = top >> 24
  outer = (top & 0xff_00ff) * alpha + (below & 0xff_00ff) * (255 - alpha) + 0x80_0080
  green = (top & 0xff00) * alpha + (below & 0xff00) * (255 - alpha) + 0x8000
  prove outer
    == weighted(top & 255, below & 255, alpha)
      + 0x1_0000 * weighted((top >> 16) & 255, (below >> 16) & 255, alpha)
  prove green == 0x100 * weighted((top >> 8) & 255, (below >> 8) & 255, alpha)
  divide_and_join(outer, green)
}

spec fn weighted(top: Level, below: Level, alpha: Level) -> u32 {
  top * alpha + below * (255 - alpha) + 128
}

spec fn divided(sum: u32) -> u32 { (sum + (sum >> 8)) >> 8 }

const max_sum = 255 * 255 + 128

// Divides each channel's sum by 255, and makes an opaque color of them.
inline fn divide_and_join(outer: u32, green: u32) -> u32 {
  proved require (outer & 0xffff) <= max_sum,
    (outer >> 16) <= max_sum,
    (green >> 8) <= max_sum,
    (green & 255) == 0
  claim result
    == (divided(outer & 0xffff)
      | (divided(green >> 8) << 8)
      | (divided(outer >> 16) << 16)
      | 0xff00_0000) by bits

  red_and_blue = (outer + ((outer >> 8) & 0xff_00ff)) & 0xff00_ff00
  ((red_and_blue | ((green + (green >> 8)) & 0xff_0000)) >> 8) | 0xff00_0000
}
