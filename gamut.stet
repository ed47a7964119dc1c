// Bounds the colors that can be mixed from a set of colors, so that a question can skip the places
// where no mixture could be the one that it wants.
//
// A mixture lies between its two colors. So if the wanted color is further than all of a set in
// some direction, such as "bluer" or "more red than green", no mixture of them can reach it.

import masks
import ./color { Color }
import ./tile { Colors }

const direction_count = 32

// A direction is a weight for red, green and blue.
const directions: [[i16; 3]; direction_count] = [
  [1, 0, 0],
  [0, 1, 0],
  [0, 0, 1],
  [-1, 0, 0],
  [0, -1, 0],
  [0, 0, -1],
  [1, -1, 0],
  [0, 1, -1],
  [-1, 0, 1],
  [-1, 1, 0],
  [0, -1, 1],
  [1, 0, -1],
  [1, 1, 0],
  [0, 1, 1],
  [1, 0, 1],
  [-1, -1, 0],
  [0, -1, -1],
  [-1, 0, -1],
  [2, -1, -1],
  [-1, 2, -1],
  [-1, -1, 2],
  [-2, 1, 1],
  [1, -2, 1],
  [1, 1, -2],
  [1, -1, -1],
  [-1, 1, -1],
  [-1, -1, 1],
  [-1, 1, 1],
  [1, -1, 1],
  [1, 1, -1],
  [1, 1, 1],
  [-1, -1, -1],
]

type Weight = i16 where -2 <= it <= 2

const red_weights = weights(0)
const green_weights = weights(1)
const blue_weights = weights(2)

fn weights(channel: Int) -> [Weight; direction_count] {
  var all: [Weight; direction_count] = [0; direction_count]
  for k in 0..direction_count { all[k] = directions[k][channel] }
  all
}

// Rounding moves each channel of a mixture by less than a half. In the directions up to here, that
// adds up to less than 1, and so to nothing. In the rest, it can take each mixture 1 further.
const exact_count = 18

inline fn distance(shade: Color, direction: Int) -> i16 {
  red_weights[direction] * i16(shade.red())
    + green_weights[direction] * i16(shade.green())
    + blue_weights[direction] * i16(shade.blue())
}

// How far the furthest color of a set is in each direction. Alphas are ignored.
pub type Gamut { furthest: [i16; direction_count] }

pub const no_colors = Gamut { furthest: [i16.min_value(); direction_count] }

pub inline fn Gamut.add(edit self, shade: Color) {
  for k in 0..direction_count { @furthest[k] = max(@furthest[k], distance(shade, k)) }
}

// Adds the colors of a strip that aren't clear.
pub inline fn Gamut.add_strip(edit self, colors: Colors) {
  var rest = masks.bitmask_x16(k => not Color.of_bits(colors[k]).is_clear())
  while rest != 0 {
    bits = colors[rest.trailing_zeros()]
    @add(Color.of_bits(bits))
    rest &= (rest - 1) & masks.bitmask_x16(k => colors[k] != bits)
  }
}

pub inline fn Gamut.add_all(edit self, other: Gamut) {
  for k in 0..direction_count { @furthest[k] = max(@furthest[k], other.furthest[k]) }
}

// How far a set has to go in each direction, if it's to give a color.
pub type Target { least: [i16; direction_count] }

pub inline fn Target.new(wanted: Color) -> Target {
  var least = [i16(0); direction_count]
  for k in 0..direction_count { least[k] = distance(wanted, k) }
  Target { least }
}

// No two colors are further apart than this.
const max_spread = 4 * 255

// Allows for the rounding of this many mixtures, one on top of another.
pub inline fn Target.after(self, mixes: Size) -> Target {
  drift = i16(min(mixes, max_spread))
  var least = [i16(0); direction_count]
  for k in 0..direction_count {
    least[k] = @least[k] - (if k < exact_count { 0 } else { drift })
  }

  Target { least }
}

// A bit for each direction.
pub type Directions = u32

pub const all_directions: Directions = 0xffff_ffff

// Returns the directions in which this set goes far enough. Several sets can only be mixed into the
// target's color if they have all the directions between them.
pub inline fn Gamut.reach(self, target: Target) -> Directions {
  masks.bitmask_x32(k => @furthest[k] >= target.least[k])
}
