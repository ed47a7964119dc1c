// The stage is cut into tiles of 32 by 16 pixels. A set of a tile's pixels is a mask, which has a
// word for each row, so one vector instruction finds where sixteen rows' spans overlap.

import masks
import ./geometry { Coordinate, Rect }
import ./image { max_side }

pub const width = 32
pub const height = 16

pub type Column = Int where 0 <= it < max_side / width
pub type Band = Int where 0 <= it < max_side / height

// A band is a row of tiles.
pub data Tile { column: Column, band: Band }

pub fn Tile.around(x: Coordinate, y: Coordinate) -> Tile {
  Tile { column: x / width, band: y / height }
}

// Numbers the tiles band by band, on a stage that's `across` tiles wide.
pub fn Tile.index(self, across: Coordinate) -> Int { @band * across + @column }

pub fn Tile.left(self) -> Coordinate { @column * width }
pub fn Tile.top(self) -> Coordinate { @band * height }

// Returns the columns and bands of the tiles that have some of an area's pixels.
pub fn covering(area: Rect) -> Rect {
  Rect {
    left: area.left / width,
    top: area.top / height,
    right: area.right.ceil_div(width),
    bottom: area.bottom.ceil_div(height),
  }
}

// The lowest bit of a row is its leftmost pixel.
pub type Mask = [u32; height]

pub const no_pixels: Mask = [0; height]

pub inline fn is_empty(mask: Mask) -> Bool { masks.bitmask_x16(y => mask[y] != 0) == 0 }

// Returns those of the tile's pixels that are in `area`.
pub inline fn Tile.mask(self, area: Rect) -> Mask {
  columns = bits_below(area.right - @left()) & ~bits_below(area.left - @left())
  rows = bits_below(area.bottom - @top()) & ~bits_below(area.top - @top())
  var mask = no_pixels
  for y in 0..height {
    mask[y] = if (rows & (u32(1) << y)) != 0 { columns } else { 0 }
  }

  mask
}

inline fn bits_below(end: Int) -> u32 { u32((u64(1) << end.clamp(0, 32)) - 1) }

// Calls `visit` with each tile of the given columns and bands, from left to right and then down.
pub inline fn each_in(tiles: Rect, visit: fn(Tile)) {
  for band in tiles.top..tiles.bottom {
    for column in tiles.left..tiles.right { visit(Tile { column, band }) }
  }
}

// Colors are sampled a strip at a time, which is half a row. The left halves are numbered first.
pub const strip_width = 16

pub type Strip = Int where 0 <= it < 2 * height

// The bits of each color, since vectors can't hold records.
pub type Colors = [u32; strip_width]
pub type Pixels = [Colors; 2 * height]

pub const blank: Pixels = [[0; strip_width]; 2 * height]

pub fn strip_around(x: Coordinate, y: Coordinate) -> Strip {
  x % width / strip_width * height + y % height
}

pub inline fn Tile.start_of(self, strip: Strip) -> (Coordinate, Coordinate) {
  (@left() + strip / height * strip_width, @top() + strip % height)
}

// Returns a bit for each strip that has any of the mask's pixels.
pub inline fn strips_of(mask: Mask) -> u32 {
  left = masks.bitmask_x16(y => (mask[y] & 0xffff) != 0)
  right = masks.bitmask_x16(y => (mask[y] & 0xffff_0000) != 0)
  u32(left) | (u32(right) << height)
}

// Returns the mask's pixels in one strip.
pub inline fn part_in(mask: Mask, strip: Strip) -> u32 {
  (mask[strip % height] >> (strip / height * strip_width)) & 0xffff
}

pub inline fn add_part(edit mask: Mask, strip: Strip, part: u32) {
  mask[strip % height] |= part << (strip / height * strip_width)
}

pub inline fn each_strip(strips: u32, visit: fn(Strip)) {
  var rest = strips
  while rest != 0 {
    visit(rest.trailing_zeros())
    rest &= rest - 1
  }
}
