// A summary of a costume's colors, which may count in some that it doesn't have.

import ./color { Color }
import ./gamut { Directions, Gamut, Target, all_directions, no_colors }
import ./geometry { Rect, no_rect }
import ./image { Image }

// A pixel has only one opaque texel behind its mixtures, so opaque colors are bounded in families
// of similar ones. One gamut for black eyes and orange fur would count in every brown between them.
const family_count = 4

const bucket_bits = 12
const bucket_count = 1 << bucket_bits

pub type Palette {
  pub readonly whole: Gamut,
  pub readonly translucent: Gamut,
  families: [Gamut; family_count],
  boxes: [Rect; family_count],        // Each is around the texels of one family.
  buckets: [u64; bucket_count / 64],  // This has a bit for the hash of each opaque color.
}

pub simd fn Palette.new(image: Image) -> Palette {
  heads = unlike_colors(image)
  var translucent = no_colors, families = [no_colors; family_count]
  var boxes = [no_rect; family_count], buckets = [u64(0); bucket_count / 64]
  for y in 0..image.height {
    row = image.row(y)
    var right: Size = 0
    while right < row.size {
      (left, texel) = (right, row[right])
      right += 1
      while right < row.size and row[right] == texel { right += 1 }
      if texel.is_opaque() {
        family = nearest(heads, texel)
        families[family].add(texel)
        boxes[family] = boxes[family].union(Rect { left, top: y, right, bottom: y + 1 })
        buckets[bucket_of(texel) / 64] |= u64(1) << (bucket_of(texel) % 64)
      } else if not texel.is_clear() {
        translucent.add(texel)
      }
    }
  }

  var whole = translucent
  for family in families { whole.add_all(family) }
  Palette { whole, translucent, families, boxes, buckets }
}

// Picks opaque colors that are far apart, from a sample of the texels. A poor pick only costs time.
fn unlike_colors(image: Image) -> [Color; family_count] {
  var sample = List<Color>()
  for y in 0..image.height by image.height.ceil_div(32) {
    for x in 0..image.width by image.width.ceil_div(32) {
      if image.row(y)[x].is_opaque() { sample.push(image.row(y)[x]) }
    }
  }

  sample.dedup()
  var heads = [sample.first() else color.white; family_count]
  for count in 1..family_count {
    picked = heads[..count]
    heads[count] =
      sample.max_by(shade => difference(picked[nearest(picked, shade)], shade)) else break
  }

  heads
}

inline fn nearest(heads: [Color], shade: Color) -> Int {
  heads.find_min_by(head => difference(head, shade)) else panic("there's a head")
}

fn difference(a: Color, b: Color) -> Int {
  (Int(a.red()) - b.red()).abs()
    + (Int(a.green()) - b.green()).abs()
    + (Int(a.blue()) - b.blue()).abs()
}

fn bucket_of(shade: Color) -> u32 { (shade.bits *% 0x9e37_79b1) >> (32 - bucket_bits) }

// If this is false, no opaque texel is `wanted`.
pub fn Palette.may_have(self, wanted: Color) -> Bool {
  ((@buckets[bucket_of(wanted) / 64] >> (bucket_of(wanted) % 64)) & 1) != 0
}

// If this is false, no opaque texel gives the target's color behind tints that have this reach.
pub inline fn Palette.may_give(self, target: Target, tints: Directions) -> Bool {
  var most = u32(0)
  for at in 0..family_count { most = max(most, tints | @families[at].reach(target)) }
  most == all_directions
}

// Returns a box around the texels that make `may_give` true.
pub inline fn Palette.sources_of(self, target: Target, tints: Directions) -> Rect {
  var sources = no_rect
  for at in 0..family_count {
    if (tints | @families[at].reach(target)) == all_directions {
      sources = sources.union(@boxes[at])
    }
  }

  sources
}
