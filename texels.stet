// A costume's colors, row by row. A large one with few colors, such as a maze, takes a byte for
// each texel in place of four.

import ./color { Color }
import ./tile { Pixels, strip_width }

// If there are `picks`, each chooses one of `colors`. Otherwise `colors` has every texel.
pub type Texels { colors: List<u32>, picks: List<u8> }

// A costume that's smaller than this stays in the cache, where one read is quicker than two.
const min_packed_size = 1 << 16

pub fn Texels.new(texels: [Color], pack_from: Size = min_packed_size) -> Texels {
  if texels.size >= pack_from and packed(texels) is some(small) { return small }
  Texels { colors: texels.map(texel => texel.bits), picks: [] }
}

// Returns none if there are too many colors.
fn packed(texels: [Color]) -> Texels? {
  var known = Map<u32, Size>(), picks = List<u8>()
  picks.reserve_exact(texels.size)
  for run in texels.chunks_by(texel => texel.bits) {
    pick = known.get_or_insert(run[0].bits, known.size)
    picks.grow_by(run.size, try u8.of(pick))
  }

  Texels { colors: known.keys(), picks }
}

pub fn Texels.at(self, index: Int) -> Color {
  Color.of_bits(@colors[if @picks.is_empty() { index } else { Int(@picks[index]) }])
}

// Replaces each index in the given strips with the color there.
pub inline fn Texels.look_up(self, strips: u32, edit pixels: Pixels) {
  (colors, picks) = (@colors[..], @picks[..])
  if not picks.is_empty() {
    for strip in tile.strips_in(strips) {
      for k in 0..strip_width { pixels[strip][k] = colors[picks[pixels[strip][k]]] }
    }
  } else {
    for strip in tile.strips_in(strips) {
      for k in 0..strip_width { pixels[strip][k] = colors[pixels[strip][k]] }
    }
  }
}
