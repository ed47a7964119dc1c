// A summary of a costume's colors, which may count in some that it doesn't have.

import ./color { Color }
import ./gamut { Directions, Gamut, Target, all_directions, no_colors }
import ./geometry { Rect, no_rect }
import ./image { Image, max_side }
import ./shades { Shades }

// A pixel has only one opaque texel behind its mixtures, so opaque colors are bounded in families
// of similar ones. One gamut for black eyes and orange fur would count in every brown between them.
const family_count = 4

const bucket_bits = 12
const bucket_count = 1 << bucket_bits

pub type Palette {
  pub readonly whole: Gamut,
  pub readonly translucent: Gamut,
  families: [Gamut; family_count],
  boxes: [Rect; family_count],  // Each is around the texels of one family.
  buckets: Buckets,
}

// This has a bit for the hash of each opaque color.
type Buckets = [u64; bucket_count / 64]

// Whether it has counted in a texel of this color, at this place.
pub spec fn Palette.has(self, texel: Color, x: Int, y: Int) -> Bool {
  texel.is_clear()
    or @whole.has(texel) and is_sorted_in(@translucent, @families, @boxes, @buckets, texel, x, y)
}

spec fn is_sorted_in(
  translucent: Gamut,
  families: [Gamut; family_count],
  boxes: [Rect; family_count],
  buckets: Buckets,
  texel: Color,
  x: Int,
  y: Int,
) -> Bool {
  if not texel.is_opaque() { return texel.is_clear() or translucent.has(texel) }
  is_in_bucket(buckets, texel)
    and any at in 0..family_count { families[at].has(texel) and boxes[at].has(x, y) }
}

pub spec fn Palette.describes(self, image: Image) -> Bool {
  every y in 0..image.height {
    every x in 0..image.width { @has(image.color_at(x, y), x, y) }
  }
}

pub simd fn Palette.new(image: Image) -> Palette {
  claim result.describes(image)

  heads = unlike_colors(image)
  var translucent = no_colors, families = [no_colors; family_count]
  var boxes = [no_rect; family_count], buckets = [u64(0); bucket_count / 64]
  for y in 0..image.height {
    row = image.row(y)
    var right: Size = 0
    while right < row.size {
      invariant every above in 0..y + 1 {
        every x in 0..image.width {
          if above < y or x < right {
            is_sorted_in(translucent, families, boxes, buckets, image.color_at(x, above), x, above)
          }
        }
      }

      (left, texel) = (right, row[right])
      right += 1
      while right < row.size and row[right] == texel { right += 1 }
      prove every x in left..right { image.color_at(x, y) == texel }
      if texel.is_opaque() {
        family = nearest(heads, texel)
        families[family].add(texel)
        boxes[family] = boxes[family].union(Rect { left, top: y, right, bottom: y + 1 })
        add_to_bucket(edit buckets, texel)
      } else if not texel.is_clear() {
        translucent.add(texel)
      }
    }
  }

  var whole = translucent
  for at in 0..family_count {
    invariant whole.has_all(translucent) and every done in 0..at { whole.has_all(families[done]) }

    whole.add_all(families[at])
  }

  Palette { whole, translucent, families, boxes, buckets }
}

// Picks opaque colors that are far apart, from a sample of the texels. A poor pick only costs time.
fn unlike_colors(image: Image) -> [Color; family_count] {
  var sample = List<Color>()
  for y in 0..image.height by image.height.ceil_div(32) {
    for x in 0..image.width by image.width.ceil_div(32) {
      if image.row(y)[x].is_opaque() { sample.push(image.row(y)[x]) }
    }
  }

  sample.dedup()
  var heads = [sample.first() else color.white; family_count]
  for count in 1..family_count {
    picked = heads[..count]
    heads[count] =
      sample.max_by(shade => difference(picked[nearest(picked, shade)], shade)) else break
  }

  heads
}

inline fn nearest(heads: [Color], shade: Color) -> Int {
  heads.find_min_by(head => difference(head, shade)) else panic("there's a head")
}

fn difference(a: Color, b: Color) -> Int {
  (Int(a.red()) - b.red()).abs()
    + (Int(a.green()) - b.green()).abs()
    + (Int(a.blue()) - b.blue()).abs()
}

fn bucket_of(shade: Color) -> u32 { (shade.bits *% 0x9e37_79b1) >> (32 - bucket_bits) }

inline fn is_in_bucket(buckets: Buckets, shade: Color) -> Bool {
  ((buckets[bucket_of(shade) / 64] >> (bucket_of(shade) % 64)) & 1) != 0
}

inline fn add_to_bucket(edit buckets: Buckets, shade: Color) {
  claim is_in_bucket(buckets, shade)
  claim every other: Color {
    if is_in_bucket(old buckets, other) { is_in_bucket(buckets, other) }
  }

  buckets[bucket_of(shade) / 64] |= u64(1) << (bucket_of(shade) % 64)
}

// If this is false, no opaque texel is `wanted`. A hash can only rule out a single color.
pub inline fn Palette.may_have(self, wanted: Shades) -> Bool {
  if wanted.only_color() is some(only) { is_in_bucket(@buckets, only) } else { true }
}

// Whether this is one of its opaque texels, and goes far enough wherever the tints don't.
pub spec fn Palette.is_source(
  self,
  texel: Color,
  x: Int,
  y: Int,
  target: Target,
  tints: Directions,
) -> Bool {
  texel.is_opaque()
    and @has(texel, x, y)
    and gamut.reaches(texel, target.wanted, tints, target.mixes)
}

// If this is false, no opaque texel gives the target's color behind tints that have this reach.
pub inline fn Palette.may_give(self, target: Target, tints: Directions) -> Bool {
  claim every texel: Color {
    every y in 0..max_side {
      every x in 0..max_side {
        if @is_source(texel, x, y, target, tints) { result }
      }
    }
  }

  var most = u32(0)
  for at in 0..family_count {
    invariant every done in 0..at { (tints | @families[done].reach(target)) <= most }

    most = max(most, tints | @families[at].reach(target))
  }

  prove every at in 0..family_count { @families[at].is_full_with(target, tints) } by {
    gamut.source_fills_reach(@families[at], target, tints)
  }

  most == all_directions
}

// Returns a box around the texels that make `may_give` true.
pub inline fn Palette.sources_of(self, target: Target, tints: Directions) -> Rect {
  claim every texel: Color {
    every y in 0..max_side {
      every x in 0..max_side {
        if @is_source(texel, x, y, target, tints) { result.has(x, y) }
      }
    }
  }

  prove every at in 0..family_count { @families[at].is_full_with(target, tints) } by {
    gamut.source_fills_reach(@families[at], target, tints)
  }

  var sources = no_rect
  for at in 0..family_count {
    invariant every done in 0..at {
      if (tints | @families[done].reach(target)) == all_directions {
        sources.union(@boxes[done]) == sources
      }
    }

    if (tints | @families[at].reach(target)) == all_directions {
      sources = sources.union(@boxes[at])
    }
  }

  sources
}
