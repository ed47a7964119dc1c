// Indexes that say where a color may be, so that a question can skip everywhere else.
//
// Colors are hashed into buckets, which keeps an index small however many colors there are. Two
// colors in one bucket only cost a look at pixels that turn out not to match.

import ./color { Color }
import ./geometry { Coordinate, Rect, Span, no_rect, no_span }
import ./image { Image }

const bucket_count = 256

fn bucket_of(color: Color) -> u8 { u8((color.bits *% 0x9e37_79b1) >> 24) }

// For a costume: the box around the opaque texels of each bucket, and around the translucent ones.
pub type ColorBoxes { opaque: List<Rect>, translucent: Rect } where opaque.size == bucket_count

pub fn ColorBoxes.new(image: Image) -> ColorBoxes {
  var opaque = List.filled(bucket_count, no_rect), translucent = no_rect
  for y in 0..image.height {
    for x, texel in image.row(y) {
      if texel.is_clear() { continue }
      edit box = if texel.is_opaque() { opaque[bucket_of(texel)] } else { translucent }
      box = box.union(Rect.of_pixel(x, y))
    }
  }

  ColorBoxes { opaque, translucent }
}

pub fn ColorBoxes.all_opaque(self) -> Rect {
  var all = no_rect
  for box in @opaque { all = all.union(box) }
  all
}

pub fn ColorBoxes.all_visible(self) -> Rect { @all_opaque().union(@translucent) }

// Returns a box around the texels that could make the stage show `wanted`. A translucent one might
// mix to it.
pub fn ColorBoxes.sources_of(self, wanted: Color) -> Rect {
  @opaque[bucket_of(wanted)].union(@translucent)
}

pub const tile_side = 16

// For the ground: a bit for each bucket in each tile, which is set if the tile has had such a
// color.
pub type ColorTiles { across: Size, tiles: List<[u64; bucket_count / 64]> }

pub fn ColorTiles.new(image: Image) -> ColorTiles {
  across = image.width.ceil_div(tile_side)
  count = across * image.height.ceil_div(tile_side)
  var index = ColorTiles { across, tiles: List.filled(count, [u64(0); bucket_count / 64]) }
  for y in 0..image.height { index.note(0, y, image.row(y)) }
  index
}

// Records the pixels from (x, y) rightward. The colors that they replace aren't forgotten.
pub fn ColorTiles.note(edit self, x: Coordinate, y: Coordinate, colors: [Color]) {
  edit row = @tiles[y / tile_side * @across..]
  for at, color in colors {
    bucket = bucket_of(color)
    row[(x + at) / tile_side][bucket / 64] |= u64(1) << (bucket % 64)
  }
}

// Trims the ends of `columns` where the row of tiles that has row y can't have `wanted`.
pub fn ColorTiles.narrow(self, columns: Span, y: Coordinate, wanted: Color) -> Span {
  row = @tiles[y / tile_side * @across..]
  bucket = bucket_of(wanted)
  (word, bit) = (bucket / 64, u64(1) << (bucket % 64))
  var first = columns.start / tile_side, end = columns.end.ceil_div(tile_side)
  while first < end and (row[first][word] & bit) == 0 { first += 1 }
  while first < end and (row[end - 1][word] & bit) == 0 { end -= 1 }
  if first == end { return no_span }
  Span { start: max(columns.start, first * tile_side), end: min(columns.end, end * tile_side) }
}
