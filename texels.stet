// A costume's colors, row by row. A large one with few colors, such as a maze, takes a byte for
// each texel in place of four.

import ./color { Color }
import ./tile { Pixels, strip_width }

// If there are `picks`, each chooses one of `colors`. Otherwise `colors` has every texel.
pub type Texels { colors: List<u32>, picks: List<u8> }
  claim every pick in @picks { pick < @colors.size }

pub spec fn Texels.size(self) -> Int {
  if @picks.is_empty() { @colors.size } else { @picks.size }
}

// Whether these are exactly the given colors.
pub spec fn Texels.are(self, texels: [Color]) -> Bool {
  @size() == texels.size and every index in 0..texels.size { @at(index) == texels[index] }
}

// A costume that's smaller than this stays in the cache, where one read is quicker than two.
const min_packed_size = 1 << 16

pub fn Texels.new(texels: [Color], pack_from: Size = min_packed_size) -> Texels {
  claim result.are(texels)

  if texels.size >= pack_from and packed(texels) is some(small) { return small }
  Texels { colors: texels.map(texel => texel.bits), picks: [] }
}

// Returns none if there are too many colors.
fn packed(texels: [Color]) -> Texels? {
  claim if result is some(small) { small.are(texels) }

  var known = Map<u32, u8>(), colors = List<u32>(), picks = List.filled(texels.size, u8(0))
  var pick = u8(0)
  for index, texel in texels {
    invariant every bits, place in known { colors.get(place) == bits }
    invariant every i in 0..index { colors.get(picks[i]) == texels[i].bits }
    invariant index == 0 or pick == picks[index - 1]

    if index == 0 or texel != texels[index - 1] {
      if not known.has(texel.bits) {
        known[texel.bits] = try u8.of(colors.size)
        colors.push(texel.bits)
      }

      pick = known[texel.bits]
    }

    picks[index] = pick
  }

  Texels { colors, picks }
}

pub fn Texels.at(self, index: Int) -> Color {
  proved require 0 <= index < @size()

  Color.of_bits(@colors[if @picks.is_empty() { index } else { Int(@picks[index]) }])
}

// Replaces each index in the given strips with the color there.
pub inline fn Texels.look_up(self, strips: u32, edit pixels: Pixels) {
  (colors, picks) = (@colors[..], @picks[..])
  if not picks.is_empty() {
    for strip in tile.strips_in(strips) {
      for k in 0..strip_width { pixels[strip][k] = colors[picks[pixels[strip][k]]] }
    }
  } else {
    for strip in tile.strips_in(strips) {
      for k in 0..strip_width { pixels[strip][k] = colors[pixels[strip][k]] }
    }
  }
}
