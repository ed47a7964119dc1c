// Bounds the colors that can be mixed from a set of colors, so that a question can skip the places
// where no mixture could be the one that it wants.
//
// A mixture lies between its two colors. So if the wanted color is further than all of a set in
// some direction, such as "bluer" or "more red than green", no mixture of them can reach it.

import masks
import ./color { Color }
import ./tile { Colors }

const direction_count = 32

// A direction has a weight for red, green and blue. These are the first half, and the rest are
// their opposites. Each direction's weights come to at most 4, without their signs.
const red_weights = both_ways([4, 0, 0, 2, 0, -2, 2, 0, 2, 2, -1, -1, 1, -1, -1, 1])
const green_weights = both_ways([0, 4, 0, -2, 2, 0, 2, 2, 0, -1, 2, -1, -1, 1, -1, 1])
const blue_weights = both_ways([0, 0, 4, 0, -2, 2, 0, 2, 2, -1, -1, 2, -1, -1, 1, 1])

type Weight = i16 where -4 <= it <= 4

fn both_ways(half: [Weight; direction_count / 2]) -> [Weight; direction_count] {
  var all: [Weight; direction_count] = [0; direction_count]
  for k, weight in half { (all[k], all[half.size + k]) = (weight, -weight) }
  all
}

// Rounding moves each channel of a mixture by less than a half. Along one channel, or two with
// equal weights, that's less than a whole step, so it can't pass a color. Along three, it can by 1.
inline fn can_drift(direction: Int) -> Bool { direction % (direction_count / 2) >= 9 }

// The distance is measured from the middle of the cube of colors, so it's from -510 to 510.
inline fn distance(shade: Color, direction: Int) -> i16 {
  twice = red_weights[direction] * (2 * i16(shade.red()) - 255)
    + green_weights[direction] * (2 * i16(shade.green()) - 255)
    + blue_weights[direction] * (2 * i16(shade.blue()) - 255)
  twice >> 1
}

// Distances are compared as bytes. That can make two of them equal, but never swaps them.
inline fn coarse(amount: i16) -> i8 { i8((amount >> 2).clamp(-128, 127)) }

// How far the furthest color of a set is in each direction. Alphas are ignored.
pub type Gamut { furthest: [i8; direction_count] }

pub const no_colors = Gamut { furthest: [i8.min_value(); direction_count] }

pub inline fn Gamut.add(edit self, shade: Color) {
  for k in 0..direction_count { @furthest[k] = max(@furthest[k], coarse(distance(shade, k))) }
}

// Adds the colors of a strip that aren't clear.
pub inline fn Gamut.add_strip(edit self, colors: Colors) {
  var rest = masks.bitmask_x16(k => not Color.of_bits(colors[k]).is_clear())
  while rest != 0 {
    bits = colors[rest.trailing_zeros()]
    @add(Color.of_bits(bits))
    rest &= (rest - 1) & masks.bitmask_x16(k => colors[k] != bits)
  }
}

pub inline fn Gamut.add_all(edit self, other: Gamut) {
  for k in 0..direction_count { @furthest[k] = max(@furthest[k], other.furthest[k]) }
}

// A color's distance in each direction.
pub type Distances { each_way: [i16; direction_count] }

pub inline fn Distances.new(wanted: Color) -> Distances {
  var each_way = [i16(0); direction_count]
  for k in 0..direction_count { each_way[k] = distance(wanted, k) }
  Distances { each_way }
}

// How far a set has to go in each direction, if it's to give a color.
pub type Target { least: [i8; direction_count] }

// No two colors are further apart than this.
const max_spread = 4 * 255

// Allows for the rounding of this many mixtures, one on top of another.
pub inline fn Distances.target(self, mixes: Size) -> Target {
  drift = i16(min(mixes, max_spread))
  var least = [i8(0); direction_count]
  for k in 0..direction_count {
    least[k] = coarse(@each_way[k] - (if can_drift(k) { drift } else { 0 }))
  }

  Target { least }
}

// A bit for each direction.
pub type Directions = u32

pub const all_directions: Directions = 0xffff_ffff

// Returns the directions in which this set goes far enough. Several sets can only be mixed into the
// target's color if they have all the directions between them.
pub inline fn Gamut.reach(self, target: Target) -> Directions {
  masks.bitmask_x32(k => @furthest[k] >= target.least[k])
}
