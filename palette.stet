// A summary of a costume's colors, which may count in some that it doesn't have.

import ./color { Color }
import ./gamut { Gamut, no_colors }
import ./image { Image }

const bucket_count = 4096

// `buckets` has a bit for the hash of each opaque color.
pub type Palette {
  pub readonly opaque: Gamut,
  pub readonly translucent: Gamut,
  buckets: [u64; bucket_count / 64],
}

pub simd fn Palette.new(image: Image) -> Palette {
  var opaque = no_colors, translucent = no_colors, buckets = [u64(0); bucket_count / 64]
  for texel in image.pixels {
    if texel.is_opaque() {
      opaque.add(texel)
      buckets[bucket_of(texel) / 64] |= u64(1) << (bucket_of(texel) % 64)
    } else if not texel.is_clear() {
      translucent.add(texel)
    }
  }

  Palette { opaque, translucent, buckets }
}

fn bucket_of(shade: Color) -> u32 { (shade.bits *% 0x9e37_79b1) >> 20 }

// If this is false, no opaque texel is `wanted`.
pub fn Palette.may_have(self, wanted: Color) -> Bool {
  ((@buckets[bucket_of(wanted) / 64] >> (bucket_of(wanted) % 64)) & 1) != 0
}
