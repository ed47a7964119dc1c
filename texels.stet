// A costume's colors, row by row. A large one with few colors, such as a maze, takes a byte for
// each texel in place of four.

import ./color { Color }
import ./tile { Pixels, Strip, Strips, strip_count, strip_width }

// If there are `picks`, each chooses one of `colors`. Otherwise `colors` has every texel.
pub type Texels { colors: List<u32>, picks: List<u8> }
  claim every pick in @picks { pick < @colors.size }

pub spec fn Texels.size(self) -> Int {
  if @picks.is_empty() { @colors.size } else { @picks.size }
}

// Whether these are exactly the given colors.
pub spec fn Texels.are(self, texels: [Color]) -> Bool {
  @size() == texels.size and every index in 0..texels.size { @at(index) == texels[index] }
}

// A costume that's smaller than this stays in the cache, where one read is quicker than two.
const min_packed_size = 1 << 16

pub fn Texels.new(texels: [Color], pack_from: Size = min_packed_size) -> Texels {
  claim result.are(texels)

  if texels.size >= pack_from and packed(texels) is some(small) { return small }
  Texels { colors: texels.map(texel => texel.bits), picks: [] }
}

// Returns none if there are too many colors.
fn packed(texels: [Color]) -> Texels? {
  claim if result is some(small) { small.are(texels) }

  var known = Map<u32, u8>(), colors = List<u32>(), picks = List.filled(texels.size, u8(0))
  var pick = u8(0)
  for index, texel in texels {
    invariant every bits, place in known { colors.get(place) == bits }
    invariant every i in 0..index { colors.get(picks[i]) == texels[i].bits }
    invariant index == 0 or pick == picks[index - 1]

    if index == 0 or texel != texels[index - 1] {
      if not known.has(texel.bits) {
        known[texel.bits] = try u8.of(colors.size)
        colors.push(texel.bits)
      }

      pick = known[texel.bits]
    }

    picks[index] = pick
  }

  Texels { colors, picks }
}

pub fn Texels.at(self, index: Int) -> Color {
  proved require 0 <= index < @size()

  Color.of_bits(@colors[if @picks.is_empty() { index } else { Int(@picks[index]) }])
}

// Replaces each index in the given strips with the color there.
pub inline fn Texels.look_up(self, strips: u32, edit pixels: Pixels) {
  proved require every strip in 0..strip_count {
    every k in 0..strip_width {
      if has_bit32(strips, strip) { pixels[strip][k] < @size() }
    }
  }

  claim every strip in 0..strip_count {
    every k in 0..strip_width {
      if has_bit32(strips, strip) { @has_at((old pixels)[strip][k], pixels[strip][k]) }
    }
  }

  (colors, picks) = (@colors[..], @picks[..])
  if not picks.is_empty() {
    for strip in tile.strips_in(strips) {
      invariant @has_looked_up(strips, _rest, old pixels, pixels)

      spec before = pixels
      for k in 0..strip_width {
        invariant @has_begun(strip, k, before, pixels)

        pixels[strip][k] = colors[picks[pixels[strip][k]]]
      }
    }
  } else {
    for strip in tile.strips_in(strips) {
      invariant @has_looked_up(strips, _rest, old pixels, pixels)

      spec before = pixels
      for k in 0..strip_width {
        invariant @has_begun(strip, k, before, pixels)

        pixels[strip][k] = colors[pixels[strip][k]]
      }
    }
  }
}

spec fn Texels.has_at(self, index: u32, bits: u32) -> Bool {
  index < @size() and @at(index).bits == bits
}

spec fn Texels.has_looked_up(
  self,
  strips: u32,
  rest: Strips,
  indexes: Pixels,
  pixels: Pixels,
) -> Bool {
  every strip in 0..strip_count {
    if rest.has(strip) {
      has_bit32(strips, strip) and pixels[strip] == indexes[strip]
    } else {
      not has_bit32(strips, strip)
        or every k in 0..strip_width { @has_at(indexes[strip][k], pixels[strip][k]) }
    }
  }
}

// Whether just the first `count` of one strip have been looked up.
spec fn Texels.has_begun(self, strip: Strip, count: Int, indexes: Pixels, pixels: Pixels) -> Bool {
  (every other in 0..strip_count { other == strip or pixels[other] == indexes[other] })
    and every k in 0..strip_width {
      if k < count {
        @has_at(indexes[strip][k], pixels[strip][k])
      } else {
        pixels[strip][k] == indexes[strip][k]
      }
    }
}
