// Finds where a sprite touches a color, by sampling just the row spans where it's opaque.

import idmap { Id }
import masks
import ./color { Color }
import ./gamut { Target, all_directions }
import ./geometry { Rect }
import ./ground { Ground }
import ./layers { Layers }
import ./painter { Painter }
import ./sprite { Sprite }
import ./tile { Mask, Tile }

// The pixels of row y from `start` up to `end`, which isn't included.
pub data Run { y: Int, start: Int, end: Int }

pub simd fn has_contact(ground: Ground, layers: Layers, key: Id<Sprite>, wanted: Color) -> Bool {
  asker = layers.sprites.at(key)
  var has_hit = false
  search(ground, layers, asker, asker.tiles, wanted, (_, _) => {
    has_hit = true
    false
  })

  has_hit
}

// Returns every pixel that touches, from the top row down, in runs that are as long as they can be.
pub simd fn contact(ground: Ground, layers: Layers, key: Id<Sprite>, wanted: Color) -> List<Run> {
  asker = layers.sprites.at(key)
  var runs = List<Run>(), found = List<(Tile, Mask)>()
  for band in asker.tiles.top..asker.tiles.bottom {
    found.clear()
    tiles = Rect { ..asker.tiles, top: band, bottom: band + 1 }
    search(ground, layers, asker, tiles, wanted, (here, hits) => {
      found.push((here, hits))
      true
    })

    for y in 0..tile.height {
      for (here, hits) in found { add_runs(edit runs, here.left(), here.top() + y, hits[y]) }
    }
  }

  runs
}

// Appends the runs in one row of a mask, and lengthens the last of `runs` if they carry on from it.
fn add_runs(edit runs: List<Run>, left: Int, y: Int, row: u32) {
  var rest = u64(row), start = left
  while rest != 0 {
    gap = rest.trailing_zeros()
    count = (~(rest >> gap)).trailing_zeros()
    start += gap
    if runs.last() is some(last) and last.y == y and last.end == start {
      runs[runs.size - 1].end += count
    } else {
      runs.push(Run { y, start, end: start + count })
    }

    start += count
    rest >>= gap + count
  }
}

// Calls `found` with each of `tiles` that has hits, for as long as it returns true.
inline fn search(
  ground: Ground,
  layers: Layers,
  asker: Sprite,
  tiles: Rect,
  wanted: Color,
  found: fn(Tile, Mask) -> Bool,
) {
  if not wanted.is_opaque() { return }

  exact = Target(wanted)
  for band in tiles.top..tiles.bottom {
    for column in tiles.left..tiles.right {
      here = Tile { column, band }
      target = exact.after(layers.depth(here) + 1)  // The pen is mixed too.
      if (ground.gamut(here).reach(target) | layers.reach(here, target)) != all_directions {
        continue
      }

      mask = candidates(ground, layers, asker, here, wanted, target)
      if tile.is_empty(mask) { continue }

      hits = hits_among(mask, ground, layers, asker, here, wanted)
      if not tile.is_empty(hits) and not found(here, hits) { return }
    }
  }
}

// Returns the asker's pixels that may show the color, without reading a texel.
inline fn candidates(
  ground: Ground,
  layers: Layers,
  asker: Sprite,
  here: Tile,
  wanted: Color,
  target: Target,
) -> Mask {
  // A pixel is open until it meets something opaque, and tinted once it has met something
  // translucent.
  var open = copy asker.silhouette(here).opaque, tinted = tile.no_pixels, found = tile.no_pixels
  var tints = u32(0)
  if tile.is_empty(open) { return found }

  layers.front_to_back(here, (_, sprite) => {
    if sprite.layer == asker.layer { return true }
    silhouette = sprite.silhouette(here)
    palette = sprite.costume.palette()
    if palette.may_give(target, tints) {
      sources = here.mask(sprite.area_of(palette.sources_of(target, tints)))
      may_have = if palette.may_have(wanted) { ~u32(0) } else { 0 }
      for y in 0..tile.height {
        found[y] |= open[y] & silhouette.opaque[y] & sources[y] & (may_have | tinted[y])
      }
    }

    var soft = tile.no_pixels
    for y in 0..tile.height {
      open[y] &= ~silhouette.opaque[y]
      soft[y] = open[y] & silhouette.shown[y]
      tinted[y] |= soft[y]
    }

    tints |= palette.translucent.reach(target) * u32(Int(not tile.is_empty(soft)))
    not tile.is_empty(open)
  })

  on_ground = ground.gamut(here).reach(target)
  may_have = if on_ground == all_directions { ~u32(0) } else { 0 }
  may_mix = if (tints | on_ground) == all_directions { ~u32(0) } else { 0 }
  for y in 0..tile.height { found[y] |= open[y] & (may_have | tinted[y]) & may_mix }
  found
}

simd fn hits_among(
  mask: Mask,
  ground: Ground,
  layers: Layers,
  asker: Sprite,
  here: Tile,
  wanted: Color,
) -> Mask {
  var painter = Painter(), hits = tile.no_pixels
  painter.paint(ground, layers, here, mask, asker.layer)
  tile.each_strip(tile.strips_of(mask), strip => {
    same = masks.bitmask_x16(k => painter.pixels[strip][k] == wanted.bits)
    hits[strip % 16] |= u32(same) << (strip / 16 * 16)
  })

  for y in 0..tile.height { hits[y] &= mask[y] }
  hits
}
