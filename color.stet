// Colors, and what one looks like on top of another.

import masks
import ./tile { Colors, strip_width }

// `bits` is 0xAABBGGRR, so its bytes in little-endian order are red, green, blue and alpha. The
// channels aren't multiplied by the alpha.
pub type Color { pub readonly bits: u32 }

pub const clear = Color.rgba(0, 0, 0, 0)
pub const white = Color.rgb(255, 255, 255)

// An alpha of 0 is clear, and one of 255 is opaque.
pub fn Color.rgba(red: u8, green: u8, blue: u8, alpha: u8) -> Color {
  claim result.red() == red and result.green() == green and result.blue() == blue
  claim result.alpha() == alpha

  Color { bits: u32(red) | (u32(green) << 8) | (u32(blue) << 16) | (u32(alpha) << 24) }
}

pub fn Color.rgb(red: u8, green: u8, blue: u8) -> Color { Color.rgba(red, green, blue, 255) }

pub fn Color.of_bits(bits: u32) -> Color { Color { bits } }

pub fn Color.red(self) -> u8 { u8.wrap(@bits) }
pub fn Color.green(self) -> u8 { u8.wrap(@bits >> 8) }
pub fn Color.blue(self) -> u8 { u8.wrap(@bits >> 16) }
pub fn Color.alpha(self) -> u8 { u8(@bits >> 24) }

pub fn Color.is_opaque(self) -> Bool { @bits >= 0xff00_0000 }
pub fn Color.is_clear(self) -> Bool { @bits < 0x0100_0000 }

// Returns the color with its alpha scaled by `opacity` out of 255. If that leaves no alpha, it's
// `clear`, which is what the pen layer keeps where it has no ink.
internal inline fn Color.faded(self, opacity: u8) -> Color {
  claim is_mixture(result.alpha(), @alpha(), 0, opacity)
  claim if result.is_clear() {
    result == clear
  } else {
    result.red() == @red() and result.green() == @green() and result.blue() == @blue()
  }

  claim result.is_opaque() == (@is_opaque() and opacity == 255)
  claim if opacity == 255 and not @is_clear() { result == self }
  claim if opacity == 0 or @is_clear() { result.is_clear() }

  alpha = mix(@bits >> 24, 0, opacity)
  Color { bits: if alpha == 0 { 0 } else { (@bits & 0xff_ffff) | (alpha << 24) } }
}

// Returns what's seen when this color is painted on an opaque one. The alpha of `below` is ignored.
internal inline fn Color.over_opaque(self, below: Color) -> Color {
  claim result.is_opaque()
  claim is_mixture(result.red(), @red(), below.red(), @alpha())
  claim is_mixture(result.green(), @green(), below.green(), @alpha())
  claim is_mixture(result.blue(), @blue(), below.blue(), @alpha())
  claim if @is_opaque() { result == self }
  claim if @is_clear() and below.is_opaque() { result == below }

  alpha = @bits >> 24
  red = mix(@bits & 255, below.bits & 255, alpha)
  green = mix((@bits >> 8) & 255, (below.bits >> 8) & 255, alpha)
  blue = mix((@bits >> 16) & 255, (below.bits >> 16) & 255, alpha)
  Color { bits: red | (green << 8) | (blue << 16) | 0xff00_0000 }
}

// Returns the one color that has the effect of painting `below` and then this.
fn Color.over(self, below: Color) -> Color {
  spec top_share = 255 * @alpha()
  spec below_share = below.alpha() * (255 - @alpha())
  claim is_mixture(result.alpha(), 255, below.alpha(), @alpha())
  claim is_mean(result.red(), @red(), top_share, below.red(), below_share)
  claim is_mean(result.green(), @green(), top_share, below.green(), below_share)
  claim is_mean(result.blue(), @blue(), top_share, below.blue(), below_share)
  claim is_between(result.red(), @red(), below.red())
  claim is_between(result.green(), @green(), below.green())
  claim is_between(result.blue(), @blue(), below.blue())
  claim result.alpha() >= below.alpha()

  if @is_clear() { return below }
  if @is_opaque() or below.is_clear() { return self }

  upper = u32(@alpha()) * 255
  lower = u32(below.alpha()) * (255 - @alpha())
  Color.rgba(
    weighted_mean(@red(), upper, below.red(), lower),
    weighted_mean(@green(), upper, below.green(), lower),
    weighted_mean(@blue(), upper, below.blue(), lower),
    u8((upper + lower + 127) / 255),
  )
}

fn weighted_mean(a: u8, a_weight: u32, b: u8, b_weight: u32) -> u8 {
  proved require 0 < a_weight <= 255 * 255, 0 < b_weight <= 255 * 255
  claim is_mean(result, a, a_weight, b, b_weight) and is_between(result, a, b)

  total = a_weight + b_weight
  u8((a * a_weight + b * b_weight + total / 2) / total)
}

// Returns what the pen layer keeps when this ink is painted on `below`. That's `over`, except that
// no channel stands still short of the ink's color, or else rounding could undo every faint coat.
internal fn Color.coating(self, below: Color) -> Color {
  claim if @is_clear() { result == below } else { result.is_nudged(@over(below), below, self) }
  claim @is_clear() or result.steps_to(self) <= max(below.steps_to(self) - 1, 0)
  claim if @is_opaque() or not @is_clear() and below.is_clear() { result == self }

  @over(below).nudged(below, self)
}

// Moves each channel that's as it was by 1 toward the ink's color, unless the ink is clear.
inline fn Color.nudged(self, was: Color, ink: Color) -> Color {
  claim if ink.is_clear() { result == self } else { result.is_nudged(self, was, ink) }
  claim if self == ink and (ink.is_opaque() or was.is_clear()) { result == ink }

  red = nudge(@bits & 255, was.bits & 255, ink.bits & 255)
  green = nudge((@bits >> 8) & 255, (was.bits >> 8) & 255, (ink.bits >> 8) & 255)
  blue = nudge((@bits >> 16) & 255, (was.bits >> 16) & 255, (ink.bits >> 16) & 255)
  alpha = nudge(@bits >> 24, was.bits >> 24, 255)
  bits = red | (green << 8) | (blue << 16) | (alpha << 24)
  Color { bits: if ink.is_clear() { @bits } else { bits } }
}

inline fn nudge(mixed: Level, was: Level, goal: Level) -> Level {
  claim is_nudge(result, mixed, was, goal)

  if mixed == was { u32(i32(goal).clamp(i32(was) - 1, i32(was) + 1)) } else { mixed }
}

spec fn Color.is_nudged(self, mixed: Color, was: Color, ink: Color) -> Bool {
  is_nudge(@red(), mixed.red(), was.red(), ink.red())
    and is_nudge(@green(), mixed.green(), was.green(), ink.green())
    and is_nudge(@blue(), mixed.blue(), was.blue(), ink.blue())
    and is_nudge(@alpha(), mixed.alpha(), was.alpha(), 255)
}

// Whether `level` is the mixture, or is 1 nearer the goal if the mixture is as the channel was.
spec fn is_nudge(level: Int, mixed: Int, was: Int, goal: Int) -> Bool {
  level == if mixed == was { was + (goal - was).sign() } else { mixed }
}

// The most that any of the four channels is from being the ink's color, opaque.
internal spec fn Color.steps_to(self, ink: Color) -> Int {
  (red, green) = (Int(@red()) - ink.red(), Int(@green()) - ink.green())
  (blue, alpha) = (Int(@blue()) - ink.blue(), 255 - @alpha())
  max(max(red.abs(), green.abs()), max(blue.abs(), alpha))
}

spec fn is_between(level: Int, a: Int, b: Int) -> Bool { min(a, b) <= level <= max(a, b) }

// Whether `level` is within a half of the mean of a and b, with these weights.
spec fn is_mean(level: Int, a: Int, a_weight: Int, b: Int, b_weight: Int) -> Bool {
  total = a_weight + b_weight
  -total <= 2 * (level * total - (a * a_weight + b * b_weight)) <= total
}

// Whether `level` is the whole number that's nearest to the weighted mean.
spec fn is_mixture(level: Int, top: Int, below: Int, alpha: Int) -> Bool {
  -127 <= 255 * level - (top * alpha + below * (255 - alpha)) <= 127
}

inline fn mix(top: Level, below: Level, alpha: Level) -> Level {
  claim is_mixture(result, top, below, alpha)

  // The shifts divide by 255, which vectors do slowly.
  sum = top * alpha + below * (255 - alpha) + 128
  (sum + (sum >> 8)) >> 8
}

// A channel is mixed in 32 bits, so that vectors of colors needn't be unpacked.
type Level = u32 where it <= 255

// Does `faded` for each pixel of a strip.
pub inline fn strip_faded(colors: Colors, opacity: u8) -> Colors {
  claim every k in 0..strip_width { result[k] == Color.of_bits(colors[k]).faded(opacity).bits }

  var inks = [u32(0); strip_width]
  for k in 0..strip_width { inks[k] = Color { bits: colors[k] }.faded(opacity).bits }
  inks
}

// Does `over_opaque` for each pixel of a strip.
pub inline fn strip_over_opaque(top: Colors, below: Colors) -> Colors {
  claim every k in 0..strip_width {
    result[k] == Color.of_bits(top[k]).over_opaque(Color.of_bits(below[k])).bits
  }

  var seen = [u32(0); strip_width]
  for k in 0..strip_width { seen[k] = bits_over_opaque(top[k], below[k]) }
  seen
}

// This mixes red and blue at once, in the two halves of a word.
inline fn bits_over_opaque(top: u32, below: u32) -> u32 {
  claim result == Color { bits: top }.over_opaque(Color { bits: below }).bits

  alpha = top >> 24
  outer = (top & 0xff_00ff) * alpha + (below & 0xff_00ff) * (255 - alpha) + 0x80_0080
  green = (top & 0xff00) * alpha + (below & 0xff00) * (255 - alpha) + 0x8000
  prove outer
    == weighted(top & 255, below & 255, alpha)
      + 0x1_0000 * weighted((top >> 16) & 255, (below >> 16) & 255, alpha)
  prove green == 0x100 * weighted((top >> 8) & 255, (below >> 8) & 255, alpha)
  divide_and_join(outer, green)
}

spec fn weighted(top: Level, below: Level, alpha: Level) -> u32 {
  top * alpha + below * (255 - alpha) + 128
}

spec fn divided(sum: u32) -> u32 { (sum + (sum >> 8)) >> 8 }

const max_sum = 255 * 255 + 128

// Divides each channel's sum by 255, and makes an opaque color of them.
inline fn divide_and_join(outer: u32, green: u32) -> u32 {
  proved require (outer & 0xffff) <= max_sum,
    (outer >> 16) <= max_sum,
    (green >> 8) <= max_sum,
    (green & 255) == 0
  claim result
    == (divided(outer & 0xffff)
      | (divided(green >> 8) << 8)
      | (divided(outer >> 16) << 16)
      | 0xff00_0000) by bits

  red_and_blue = (outer + ((outer >> 8) & 0xff_00ff)) & 0xff00_ff00
  ((red_and_blue | ((green + (green >> 8)) & 0xff_0000)) >> 8) | 0xff00_0000
}

// Does `coating` for each pixel of a strip. Few of them need its divisions.
pub inline fn strip_coating(top: Colors, below: Colors) -> Colors {
  claim every k in 0..strip_width {
    result[k] == Color.of_bits(top[k]).coating(Color.of_bits(below[k])).bits
  }

  var both = [u32(0); strip_width]
  for k in 0..strip_width {
    both[k] = if Color { bits: top[k] }.is_opaque() { top[k] } else { below[k] }
  }

  var translucent = masks.bitmask_x16(k => (top[k] >= 0x0100_0000) & (top[k] < 0xff00_0000))
  if translucent == 0 { return both }

  while translucent != 0 {
    invariant every j in 0..strip_width {
      has_bit(translucent, j) or both[j] == Color.of_bits(top[j]).over(Color.of_bits(below[j])).bits
    }

    k = translucent.trailing_zeros()
    both[k] = Color { bits: top[k] }.over(Color { bits: below[k] }).bits
    translucent &= translucent - 1
  }

  var coats = [u32(0); strip_width]
  for k in 0..strip_width {
    coats[k] = Color { bits: both[k] }.nudged(Color { bits: below[k] }, Color { bits: top[k] }).bits
  }

  coats
}
