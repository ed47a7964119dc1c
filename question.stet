// Finds where a sprite touches a color, by sampling just the row spans where it's opaque.

import idmap { Id }
import masks
import ./color { Color }
import ./ground { Ground }
import ./layers { Layers }
import ./painter { Painter }
import ./sprite { Sprite }
import ./tile { Mask, Tile }

// The pixels of row y from `start` up to `end`, which isn't included.
pub data Run { y: Int, start: Int, end: Int }

pub simd fn has_contact(ground: Ground, layers: Layers, key: Id<Sprite>, wanted: Color) -> Bool {
  asker = layers.sprites.at(key)
  for band in asker.tiles.top..asker.tiles.bottom {
    for column in asker.tiles.left..asker.tiles.right {
      if not tile.is_empty(hits_in(ground, layers, asker, Tile { column, band }, wanted)) {
        return true
      }
    }
  }

  false
}

// Returns every pixel that touches, from the top row down, in runs that are as long as they can be.
pub simd fn contact(ground: Ground, layers: Layers, key: Id<Sprite>, wanted: Color) -> List<Run> {
  asker = layers.sprites.at(key)
  var runs = List<Run>(), found = List<(Tile, Mask)>()
  for band in asker.tiles.top..asker.tiles.bottom {
    found.clear()
    for column in asker.tiles.left..asker.tiles.right {
      here = Tile { column, band }
      hits = hits_in(ground, layers, asker, here, wanted)
      if not tile.is_empty(hits) { found.push((here, hits)) }
    }

    if found.is_empty() { continue }
    for y in 0..tile.height {
      for (here, hits) in found { add_runs(edit runs, here.left(), here.top() + y, hits[y]) }
    }
  }

  runs
}

// Appends the runs in one row of a mask, and lengthens the last of `runs` if they carry on from it.
fn add_runs(edit runs: List<Run>, left: Int, y: Int, row: u32) {
  var rest = u64(row), start = left
  while rest != 0 {
    gap = rest.trailing_zeros()
    count = (~(rest >> gap)).trailing_zeros()
    start += gap
    if runs.last() is some(last) and last.y == y and last.end == start {
      runs[runs.size - 1].end += count
    } else {
      runs.push(Run { y, start, end: start + count })
    }

    start += count
    rest >>= gap + count
  }
}

simd fn hits_in(ground: Ground, layers: Layers, asker: Sprite, here: Tile, wanted: Color) -> Mask {
  mask = asker.silhouette(here).opaque
  var painter = Painter(), hits = tile.no_pixels
  painter.paint(ground, layers, here, mask, asker.layer)
  tile.each_strip(tile.strips_of(mask), strip => {
    same = masks.bitmask_x16(k => painter.pixels[strip][k] == wanted.bits)
    hits[strip % 16] |= u32(same) << (strip / 16 * 16)
  })

  for y in 0..tile.height { hits[y] &= mask[y] }
  hits
}
