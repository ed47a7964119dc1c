// Finds where a sprite touches a color, without drawing the stage.
//
// The search takes the asker's tiles in turn, and narrows each in three steps:
// 1. The tile is skipped if no mixture of all the colors in it could be the wanted one.
// 2. The asker's row spans are overlapped with the other sprites', from front to back. That shows
//    what each pixel's color is made of, and rules out those whose parts can't give the wanted one.
// 3. The few pixels that are left are sampled, by the same code that draws the stage.

import idmap { Id }
import masks
import ./color { Color }
import ./gamut { Distances, Target, all_directions }
import ./geometry { Rect }
import ./layers { Meeting }
import ./painter { Painter }
import ./scene { Scene }
import ./sprite { Sprite }
import ./tile { Mask, Tile }

// The pixels of row y from `start` up to `end`, which isn't included.
pub data Run { y: Int, start: Int, end: Int }

pub data Question { scene: Scene, asker: Id<Sprite>, wanted: Color }

pub simd fn Question.has_contact(self) -> Bool {
  var has_hit = false
  @search(@scene.layers.sprites.at(@asker).tiles, (_, _) => {
    has_hit = true
    false
  })

  has_hit
}

// Returns every pixel that touches, from the top row down, in runs that are as long as they can be.
pub simd fn Question.contact(self) -> List<Run> {
  tiles = @scene.layers.sprites.at(@asker).tiles
  var runs = List<Run>(), found = List<(Tile, Mask)>()
  for band in tiles.top..tiles.bottom {
    found.clear()
    @search(Rect { ..tiles, top: band, bottom: band + 1 }, (here, hits) => {
      found.push((here, hits))
      true
    })

    for y in 0..tile.height {
      for (here, hits) in found { add_runs(edit runs, here.left(), here.top() + y, hits[y]) }
    }
  }

  runs
}

// Appends the runs in one row of a mask, and lengthens the last of `runs` if they carry on from it.
fn add_runs(edit runs: List<Run>, left: Int, y: Int, row: u32) {
  var rest = u64(row), start = left
  while rest != 0 {
    gap = rest.trailing_zeros()
    count = (~(rest >> gap)).trailing_zeros()
    start += gap
    if runs.last() is some(last) and last.y == y and last.end == start {
      runs[runs.size - 1].end += count
    } else {
      runs.push(Run { y, start, end: start + count })
    }

    start += count
    rest >>= gap + count
  }
}

// Calls `found` with each of `tiles` that has hits, for as long as it returns true.
inline fn Question.search(self, tiles: Rect, found: fn(Tile, Mask) -> Bool) {
  proved require every here: Tile {
    if here.is_in(tiles) { here.is_in(tile.covering(@scene.ground.bounds)) }
  }

  if not @wanted.is_opaque() { return }

  distances = Distances(@wanted)
  for band in tiles.top..tiles.bottom {
    for column in tiles.left..tiles.right {
      here = Tile { column, band }
      target = distances.target(@scene.layers.depth(here) + 1)  // The pen is mixed too.
      reach = @scene.ground.gamut(here).reach(target) | @scene.layers.reach(here, target)
      if reach != all_directions { continue }

      mask = @candidates(here, target) else continue
      hits = @hits_among(here, mask)
      if not tile.is_empty(hits) and not found(here, hits) { return }
    }
  }
}

// Returns the asker's pixels that may show the color, if there are any, without reading a texel.
inline fn Question.candidates(self, here: Tile, target: Target) -> Mask? {
  proved require here.is_in(tile.covering(@scene.ground.bounds))

  // A pixel is open until it meets something opaque, and tinted once it has met something
  // translucent. `tints` is the reach of all that any pixel has been tinted by.
  var open = @scene.layers.opaque_pixels(@asker, here), tinted = tile.no_pixels, tints = u32(0)
  var found = tile.no_pixels, has_source = false, is_open = true
  var walk = @scene.layers.walk(here, @asker)
  while is_open {
    Meeting { key, costume, silhouette } = walk.next() else break
    palette = costume.palette()
    if palette.may_give(target, tints) {
      able = tile.either(tinted, tile.all_if(palette.may_have(@wanted)))
      met = tile.both(tile.both(open, silhouette.opaque), able)
      if not tile.is_empty(met) {
        sources =
          here.mask(@scene.layers.sprites.at(key).area_of(palette.sources_of(target, tints)))
        found = tile.either(found, tile.both(met, sources))
        has_source = true
      }
    }

    open = tile.without(open, silhouette.opaque)
    soft = tile.both(open, silhouette.shown)
    tinted = tile.either(tinted, soft)

    // An `if` here would often be mispredicted.
    tints |= palette.translucent.reach(target) * u32(Int(not tile.is_empty(soft)))
    is_open = not tile.is_empty(open)
  }

  if is_open {
    on_ground = @scene.ground.gamut(here).reach(target)
    if (tints | on_ground) == all_directions {
      able = tile.either(tinted, tile.all_if(on_ground == all_directions))
      found = tile.either(found, tile.both(open, able))
      has_source = true
    }
  }

  if has_source and not tile.is_empty(found) { found } else { none }
}

simd fn Question.hits_among(self, here: Tile, mask: Mask) -> Mask {
  proved require here.is_in(tile.covering(@scene.ground.bounds))

  var painter = Painter(), hits = tile.no_pixels
  painter.paint(@scene, here, mask)
  for strip in tile.strips_in(tile.strips_of(mask)) {
    same = masks.bitmask_x16(k => painter.pixels[strip][k] == @wanted.bits)
    tile.add_part(edit hits, strip, same & tile.part_in(mask, strip))
  }

  hits
}
