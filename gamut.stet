// Bounds the colors that can be mixed from a set of colors, so that a question can skip the places
// where no mixture could be the one that it wants.
//
// A mixture lies between its two colors. So if the wanted color is further than all of a set in
// some direction, such as "bluer" or "more red than green", no mixture of them can reach it.
//
// Likewise, mixing colors that are all near one gives another that's near it. So if the question is
// about anything but that color, such a set counts as short in every direction, and any other set
// as short in none.

part proofs/gamut

import masks
import ./color { Color }
import ./shades { Shades }
import ./tile { Colors, strip_width }

pub const direction_count = 32

// A direction has a weight for red, green and blue. These are the first half, and the rest are
// their opposites. Each direction's weights come to at most 4, without their signs.
const red_weights = both_ways([4, 0, 0, 2, 0, -2, 2, 0, 2, 2, -1, -1, 1, -1, -1, 1])
const green_weights = both_ways([0, 4, 0, -2, 2, 0, 2, 2, 0, -1, 2, -1, -1, 1, -1, 1])
const blue_weights = both_ways([0, 0, 4, 0, -2, 2, 0, 2, 2, -1, -1, 2, -1, -1, 1, 1])

type Weight = i16 where -4 <= it <= 4

fn both_ways(half: [Weight; direction_count / 2]) -> [Weight; direction_count] {
  var all: [Weight; direction_count] = [0; direction_count]
  for k, weight in half { (all[k], all[half.size + k]) = (weight, -weight) }
  all
}

// Rounding moves each channel of a mixture by less than a half. Along one channel, or two with
// equal weights, that's less than a whole step, so it can't pass a color. Along three, it can by 1.
inline fn can_drift(direction: Int) -> Bool { direction % (direction_count / 2) >= 9 }

// The distance is measured from the middle of the cube of colors, so it's from -510 to 510.
inline fn distance(shade: Color, direction: Int) -> i16 {
  claim -510 <= result <= 510

  twice = red_weights[direction] * (2 * i16(shade.red()) - 255)
    + green_weights[direction] * (2 * i16(shade.green()) - 255)
    + blue_weights[direction] * (2 * i16(shade.blue()) - 255)
  twice >> 1
}

// No color that matches is less far than this. Each step of tolerance gives up at most 4.
inline fn least_distance(wanted: Shades, direction: Int) -> i16 {
  claim -510 - max_spread <= result <= 510

  distance(wanted.color, direction) - 4 * i16(wanted.tolerance)
}

// Whether a color is so far short of `wanted` in a direction that it would still be short after the
// rounding of this many mixtures.
pub spec fn is_short(shade: Color, wanted: Shades, direction: Int, mixes: Int) -> Bool {
  require 0 <= direction < direction_count

  if wanted.is_anything_but { return wanted.is_near(shade) }
  distance(shade, direction) + (if can_drift(direction) { mixes } else { 0 })
    < least_distance(wanted, direction)
}

// Whether a color goes far enough toward `wanted` in every direction but the given ones.
pub spec fn reaches(shade: Color, wanted: Shades, given: Directions, mixes: Int) -> Bool {
  every k in 0..direction_count { has_bit32(given, k) or not is_short(shade, wanted, k, mixes) }
}

// Distances are compared as bytes. That can make two of them equal, but never swaps them.
inline fn coarse(amount: i16) -> i8 { i8((amount >> 2).clamp(-128, 127)) }

// How far the furthest color of a set is in each direction. Alphas are ignored.
pub type Gamut { furthest: [i8; direction_count] }

pub spec fn Gamut.has(self, shade: Color) -> Bool {
  opaque

  every k in 0..direction_count { coarse(distance(shade, k)) <= @furthest[k] }
}

pub spec fn Gamut.has_all(self, other: Gamut) -> Bool {
  every shade: Color {
    if other.has(shade) { @has(shade) }
  }
}

// Whether it has each of a strip's colors that isn't clear.
pub spec fn Gamut.has_strip(self, colors: Colors) -> Bool {
  every k in 0..strip_width {
    Color.of_bits(colors[k]).is_clear() or @has(Color.of_bits(colors[k]))
  }
}

pub const no_colors = Gamut { furthest: [i8.min_value(); direction_count] }

pub inline fn Gamut.add(edit self, shade: Color) {
  claim @has(shade) and @has_all(old self)

  for k in 0..direction_count { @furthest[k] = max(@furthest[k], coarse(distance(shade, k))) }
}

// Adds the colors of a strip that aren't clear.
pub inline fn Gamut.add_strip(edit self, colors: Colors) {
  claim @has_strip(colors) and @has_all(old self)

  var rest = masks.bitmask_x16(k => not Color.of_bits(colors[k]).is_clear())
  while rest != 0 {
    invariant every k in 0..strip_width {
      has_bit32(rest, k) or Color.of_bits(colors[k]).is_clear() or @has(Color.of_bits(colors[k]))
    }

    bits = colors[rest.trailing_zeros()]
    @add(Color.of_bits(bits))
    rest &= (rest - 1) & masks.bitmask_x16(k => colors[k] != bits)
  }
}

pub inline fn Gamut.add_all(edit self, other: Gamut) {
  claim @has_all(other) and @has_all(old self)

  for k in 0..direction_count { @furthest[k] = max(@furthest[k], other.furthest[k]) }
}

// The least distance of the wanted shades in each direction.
pub type Distances { each_way: [i16; direction_count], pub readonly wanted: Shades }
  claim every k in 0..direction_count { @each_way[k] == least_distance(@wanted, k) }

pub inline fn Distances.new(wanted: Shades) -> Distances {
  claim result.wanted == wanted

  var each_way = [i16(0); direction_count]
  for k in 0..direction_count { each_way[k] = least_distance(wanted, k) }
  Distances { each_way, wanted }
}

// How far a set has to go in each direction, if it's to give one of the wanted shades.
pub type Target {
  least: [i8; direction_count],
  pub readonly wanted: Shades,
  pub readonly mixes: ProofOnly<Size>,
}
  claim every k in 0..direction_count { @least[k] == least_for(@wanted, k, @mixes) }

// Whether a color is short of the target in every direction but the given ones.
pub spec fn Target.is_beyond(self, shade: Color, given: Directions) -> Bool {
  every k in 0..direction_count { has_bit32(given, k) or is_short(shade, @wanted, k, @mixes) }
}

// No two colors are further apart than this.
const max_spread = 4 * 255

// Allows for the rounding of this many mixtures, one on top of another.
pub inline fn Distances.target(self, mixes: Size) -> Target {
  claim result.wanted == @wanted and result.mixes == mixes

  drift = i16(min(mixes, max_spread))
  var least = [i8(0); direction_count]
  for k in 0..direction_count {
    least[k] = coarse(@each_way[k] - (if can_drift(k) { drift } else { 0 }))
  }

  Target { least, wanted: @wanted, mixes: proof_only(mixes) }
}

// A bit for each direction.
pub type Directions = u32

pub const all_directions: Directions = 0xffff_ffff

// Returns the directions in which this set goes far enough. Several sets can only be mixed into a
// wanted shade if they have all the directions between them.
pub inline fn Gamut.reach(self, target: Target) -> Directions {
  claim every shade: Color {
    if @has(shade) { target.is_beyond(shade, result) }
  }

  if target.wanted.is_anything_but {
    return if @is_all_near(target.wanted) { 0 } else { all_directions }
  }

  masks.bitmask_x32(k => @furthest[k] >= target.least[k])
}

inline fn Gamut.is_all_near(self, wanted: Shades) -> Bool {
  claim every shade: Color {
    if result and @has(shade) { wanted.is_near(shade) }
  }

  wanted.color.is_opaque()
    and @stays_near(0, wanted.color.red(), wanted.tolerance)
    and @stays_near(1, wanted.color.green(), wanted.tolerance)
    and @stays_near(2, wanted.color.blue(), wanted.tolerance)
}

// The first three directions are along the channels, where a coarse distance loses nothing.
inline fn Gamut.stays_near(self, channel: Int, level: u8, tolerance: u8) -> Bool {
  highest = 128 + Int(@furthest[channel])
  lowest = 127 - Int(@furthest[direction_count / 2 + channel])
  highest - level <= tolerance and level - lowest <= tolerance
}

// This is why the shortcut is safe: mixing two colors that fall short gives one that falls short,
// with one mixture less to spare.
pub proof fn mixture_is_short(
  top: Color,
  below: Color,
  wanted: Shades,
  direction: Int,
  mixes: Int,
) {
  require 0 <= direction < direction_count
  require is_short(top, wanted, direction, mixes + 1), is_short(below, wanted, direction, mixes + 1)
  claim is_short(top.over_opaque(below), wanted, direction, mixes)

  mixture_barely_drifts(top, below, direction)
}

// Fading only changes a color's alpha, which distances ignore.
pub proof fn fade_stays_short(target: Target, shade: Color, opacity: u8, given: Directions) {
  spec ink = shade.faded(opacity)
  claim if target.is_beyond(shade, given) { ink.is_clear() or target.is_beyond(ink, given) }
}

// A wanted shade isn't short in any direction.
pub proof fn match_reaches(shade: Color, wanted: Shades) {
  require wanted.has(shade)
  claim reaches(shade, wanted, 0, 0)
}

// If any of the set goes far enough wherever the tints don't, they have every direction together.
pub spec fn Gamut.is_full_with(self, target: Target, tints: Directions) -> Bool {
  every shade: Color {
    if @has(shade) and reaches(shade, target.wanted, tints, target.mixes) {
      (tints | @reach(target)) == all_directions
    }
  }
}

pub proof fn source_fills_reach(shades: Gamut, target: Target, tints: Directions) {
  claim shades.is_full_with(target, tints)

  has_every_direction(tints, shades.reach(target))
}

pub proof fn has_every_direction(a: Directions, b: Directions) {
  claim every k in 0..direction_count {
    has_bit32(a | b, k) == (has_bit32(a, k) or has_bit32(b, k))
  }

  claim ((a | b) == all_directions)
    == every k in 0..direction_count { has_bit32(a, k) or has_bit32(b, k) } by bits
}
