// How a coat of ink, from a line or a stamp, mixes with what the pen layer has already.
//
// The two are mixed as translucent colors, and rounded. Rounding alone could undo every faint coat,
// so a channel that it would leave as it was, which has stalled, moves by 1 toward the ink's color.

part of color

// Returns what the pen layer keeps when this ink is painted on `below`.
internal fn Color.coating(self, below: Color) -> Color {
  claim if @is_clear() {
    result == below
  } else {
    result.follows_pen_rule(@over(below), below, self)
  }

  claim @is_clear() or result.steps_to(self) <= max(below.steps_to(self) - 1, 0)
  claim if @is_opaque() or not @is_clear() and below.is_clear() { result == self }

  @over(below).with_stalls_moved(below, self)
}

// Whether each channel is as the README's rule says, given the rounded mixture. An alpha heads for
// 255, and the other channels for the ink's.
spec fn Color.follows_pen_rule(self, mixed: Color, was: Color, ink: Color) -> Bool {
  @red() == expected_level(mixed.red(), was.red(), ink.red())
    and @green() == expected_level(mixed.green(), was.green(), ink.green())
    and @blue() == expected_level(mixed.blue(), was.blue(), ink.blue())
    and @alpha() == expected_level(mixed.alpha(), was.alpha(), 255)
}

spec fn expected_level(mixed: Int, was: Int, goal: Int) -> Int {
  if mixed == was { was + (goal - was).sign() } else { mixed }
}

// The most that any of the four channels is from being the ink's color, opaque.
internal spec fn Color.steps_to(self, ink: Color) -> Int {
  (red, green) = (Int(@red()) - ink.red(), Int(@green()) - ink.green())
  (blue, alpha) = (Int(@blue()) - ink.blue(), 255 - @alpha())
  max(max(red.abs(), green.abs()), max(blue.abs(), alpha))
}

// Returns the one color that has the effect of painting `below` and then this.
fn Color.over(self, below: Color) -> Color {
  spec top_share = 255 * @alpha()
  spec below_share = below.alpha() * (255 - @alpha())
  claim is_mixture(result.alpha(), 255, below.alpha(), @alpha())
  claim is_mean(result.red(), @red(), top_share, below.red(), below_share)
  claim is_mean(result.green(), @green(), top_share, below.green(), below_share)
  claim is_mean(result.blue(), @blue(), top_share, below.blue(), below_share)
  claim is_between(result.red(), @red(), below.red())
  claim is_between(result.green(), @green(), below.green())
  claim is_between(result.blue(), @blue(), below.blue())
  claim result.alpha() >= below.alpha()

  if @is_clear() { return below }
  if @is_opaque() or below.is_clear() { return self }

  upper = u32(@alpha()) * 255
  lower = u32(below.alpha()) * (255 - @alpha())
  Color.rgba(
    weighted_mean(@red(), upper, below.red(), lower),
    weighted_mean(@green(), upper, below.green(), lower),
    weighted_mean(@blue(), upper, below.blue(), lower),
    u8((upper + lower + 127) / 255),
  )
}

fn weighted_mean(a: u8, a_weight: u32, b: u8, b_weight: u32) -> u8 {
  proved require 0 < a_weight <= 255 * 255, 0 < b_weight <= 255 * 255
  claim is_mean(result, a, a_weight, b, b_weight) and is_between(result, a, b)

  total = a_weight + b_weight
  u8((a * a_weight + b * b_weight + total / 2) / total)
}

spec fn is_between(level: Int, a: Int, b: Int) -> Bool { min(a, b) <= level <= max(a, b) }

// Whether `level` is within a half of the mean of a and b, with these weights.
spec fn is_mean(level: Int, a: Int, a_weight: Int, b: Int, b_weight: Int) -> Bool {
  total = a_weight + b_weight
  -total <= 2 * (level * total - (a * a_weight + b * b_weight)) <= total
}

// Returns this mixture with each stalled channel moved, unless the ink is clear.
inline fn Color.with_stalls_moved(self, was: Color, ink: Color) -> Color {
  claim if ink.is_clear() { result == self } else { result.follows_pen_rule(self, was, ink) }
  claim if self == ink and (ink.is_opaque() or was.is_clear()) { result == ink }

  red = step_if_stalled(@bits & 255, was.bits & 255, ink.bits & 255)
  green = step_if_stalled((@bits >> 8) & 255, (was.bits >> 8) & 255, (ink.bits >> 8) & 255)
  blue = step_if_stalled((@bits >> 16) & 255, (was.bits >> 16) & 255, (ink.bits >> 16) & 255)
  alpha = step_if_stalled(@bits >> 24, was.bits >> 24, 255)
  bits = red | (green << 8) | (blue << 16) | (alpha << 24)
  Color { bits: if ink.is_clear() { @bits } else { bits } }
}

inline fn step_if_stalled(mixed: Level, was: Level, goal: Level) -> Level {
  claim result == expected_level(mixed, was, goal)

  if mixed == was { u32(i32(goal).clamp(i32(was) - 1, i32(was) + 1)) } else { mixed }
}

// Does `coating` for each pixel of a strip.
pub inline fn strip_coating(top: Colors, below: Colors) -> Colors {
  claim every k in 0..strip_width {
    result[k] == Color.of_bits(top[k]).coating(Color.of_bits(below[k])).bits
  }

  // First settle the opaque and the clear inks, which need no mixing. Most strips have no others.
  var mixed = [u32(0); strip_width]
  for k in 0..strip_width {
    mixed[k] = if Color { bits: top[k] }.is_opaque() { top[k] } else { below[k] }
  }

  var translucent = masks.bitmask_x16(k => (top[k] >= 0x0100_0000) & (top[k] < 0xff00_0000))
  if translucent == 0 { return mixed }

  // Then mix the translucent inks one at a time, since that takes divisions.
  while translucent != 0 {
    invariant every j in 0..strip_width {
      has_bit(translucent, j)
        or mixed[j] == Color.of_bits(top[j]).over(Color.of_bits(below[j])).bits
    }

    k = translucent.trailing_zeros()
    mixed[k] = Color { bits: top[k] }.over(Color { bits: below[k] }).bits
    translucent &= translucent - 1
  }

  // Last, move the stalled channels of the whole strip at once. The first pass left none to move.
  var coats = [u32(0); strip_width]
  for k in 0..strip_width {
    (was, ink) = (Color { bits: below[k] }, Color { bits: top[k] })
    coats[k] = Color { bits: mixed[k] }.with_stalls_moved(was, ink).bits
  }

  coats
}
