// Finds which pixels of a tile a sprite covers, without reading a texel for most of them.
//
// The tile is cut into cells of 4 by 4 pixels. One look at the costume's shape usually shows that a
// whole cell is clear or opaque, and only the cells along an edge are read a pixel at a time.

import masks
import ./geometry { Rect }
import ./image { Image, Side }
import ./placement { Placement, Ramp, fraction_bits }
import ./tile { Mask, Tile, no_pixels }

// `shown` has the pixels that aren't clear, so `opaque` is part of it.
pub data Silhouette { shown: Mask = no_pixels, opaque: Mask = no_pixels }

// For each texel, `squares` has the side of a square whose top left corner is there, and whose
// texels are all opaque or all clear. It's positive if they're opaque, negative if they're clear,
// and 0 at a translucent texel. An extra column and row stand for everything outside the costume.
pub type Shape { width: Side, height: Side, squares: List<i8> }

const max_square = 127

pub fn Shape.new(image: Image) -> Shape {
  stride = image.width + 1
  var squares = List.filled(stride * (image.height + 1), i8(-max_square))
  for y in reverse 0..image.height {
    for x, texel in reverse image.row(y) {
      at = y * stride + x
      (right, below, beyond) = (squares[at + 1], squares[at + stride], squares[at + stride + 1])
      squares[at] = if texel.is_opaque() {
        min(right, min(below, beyond)).clamp(0, max_square - 1) + 1
      } else if texel.is_clear() {
        max(right, max(below, beyond)).clamp(1 - max_square, 0) - 1
      } else {
        0
      }
    }
  }

  Shape { width: image.width, height: image.height, squares }
}

// Returns the square at each of sixteen texels, which may be outside the costume.
inline fn Shape.squares_at(self, u: [i32; 16], v: [i32; 16]) -> [i32; 16] {
  (width, height) = (u32(@width), u32(@height))
  var index = [u32(0); 16], found = [i32(0); 16]
  for k in 0..16 {
    // As an unsigned number, a negative position is beyond the costume too.
    index[k] = min(u32.wrap(v[k]), height) * (width + 1) + min(u32.wrap(u[k]), width)
  }

  for k in 0..16 { found[k] = @squares[index[k]] }
  found
}

// Fills `silhouettes` with one for each of `tiles`, band by band.
pub simd fn Shape.trace(self, placement: Placement, tiles: Rect, edit silhouettes: [Silhouette]) {
  (u, v) = (placement.u, placement.v)
  (pixel_u, pixel_v) = (u.lattice(4, 1), v.lattice(4, 1))
  (cell_u, cell_v) = (u.lattice(8, 4), v.lattice(8, 4))
  reach = i32(max(texels_in_cell(u), texels_in_cell(v)))
  var next = 0
  for band in tiles.top..tiles.bottom {
    for column in tiles.left..tiles.right {
      here = Tile { column, band }
      (left, top) = (here.left(), here.top())

      // These have a bit for each cell, row by row.
      var solid = u32(0), empty = u32(0)
      for half in 0..2 {
        least_u = cell_u.texels(u.at(left, top + 8 * half) + least_in_cell(u))
        least_v = cell_v.texels(v.at(left, top + 8 * half) + least_in_cell(v))
        var from_u = [i32(0); 16], from_v = [i32(0); 16], needed = [i32(0); 16]
        for k in 0..16 {
          from_u[k] = max(least_u[k], 0)
          from_v[k] = max(least_v[k], 0)
          needed[k] = min(least_u[k], least_v[k])
        }

        squares = @squares_at(from_u, from_v)
        solid |= u32(masks.bitmask_x16(k => (squares[k] >= reach) & (needed[k] >= 0)))
          << (16 * half)
        empty |= u32(masks.bitmask_x16(k => min(squares[k], needed[k]) <= -reach)) << (16 * half)
      }

      var opaque = pixels_of_cells(solid)
      var shown = copy opaque, edge = u64(~(solid | empty))
      while edge != 0 {
        cell = masks.first_set_bit(edge)
        edge = masks.clear_first_set_bit(edge)
        (x, y) = (cell % 8 * 4, cell / 8 * 4)
        squares = @squares_at(
          pixel_u.texels(u.at(left + x, top + y)),
          pixel_v.texels(v.at(left + x, top + y)),
        )

        add_cell(edit shown, x, y, masks.bitmask_x16(k => squares[k] >= 0))
        add_cell(edit opaque, x, y, masks.bitmask_x16(k => squares[k] > 0))
      }

      inside = here.mask(placement.area)
      edit silhouette = silhouettes[next]
      for y in 0..16 { silhouette.shown[y] = shown[y] & inside[y] }
      for y in 0..16 { silhouette.opaque[y] = opaque[y] & inside[y] }
      next += 1
    }
  }
}

// Returns how far the least position in a cell is from that of its first pixel.
inline fn least_in_cell(ramp: Ramp) -> Int { 3 * (min(ramp.per_column, 0) + min(ramp.per_row, 0)) }

// Returns the most texels that a cell can stretch over.
inline fn texels_in_cell(ramp: Ramp) -> Int {
  (3 * (ramp.per_column.abs() + ramp.per_row.abs())).ceil_div(1 << fraction_bits) + 1
}

// Turns each cell's bit into four bits in each of four rows.
inline fn pixels_of_cells(cells: u32) -> Mask {
  var mask = no_pixels
  for y in 0..16 {
    var bits = (cells >> (y / 4 * 8)) & 255
    bits = (bits | (bits << 12)) & 0x000f_000f
    bits = (bits | (bits << 6)) & 0x0303_0303
    mask[y] = ((bits | (bits << 3)) & 0x1111_1111) * 15
  }

  mask
}

// Adds the pixels of the cell at `left` and `top` in the tile, which have a bit each, row by row.
inline fn add_cell(edit mask: Mask, left: Int, top: Int, pixels: u32) {
  require 0 <= left <= 28, 0 <= top <= 12

  first = u32(top)
  for y in 0..16 {
    row = ((pixels >> (y % 4 * 4)) & 15) << left
    mask[y] |= if u32(y / 4 * 4) == first { row } else { 0 }
  }
}
