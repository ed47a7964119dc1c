// Finds which pixels of each tile a sprite covers, without reading its texels.
//
// The stage is taken in cells of 4 by 4 pixels. Unless the sprite is shrunk to about a third or
// less, a cell lies within a patch of 16 by 16 texels. At two bits a texel, a patch fits in one
// vector, so a shuffle and a shift look up all of the cell's pixels at once.

import ./geometry { Coordinate, Rect }
import ./image { Image, Side }
import ./placement { Lattice, Placement, Ramp, fraction_bits }
import ./tile { Mask, Tile, no_pixels }

// `shown` has the pixels that aren't clear, so `opaque` is part of it.
pub data Silhouette { shown: Mask = no_pixels, opaque: Mask = no_pixels }

const shown_bit = u32(1)
const opaque_bit = u32(2)

const patch_side = 16
const ribbon_gap = 4

// A block is 4 by 4 cells, and is half of a tile. Cells and their pixels go column by column.
const block_side = 16

// Two bits for each texel of a costume. They're kept in upright ribbons, which have a word for each
// row. A ribbon starts at every fourth column, so any patch is sixteen words that are side by side.
// A clear margin, as wide as a patch, stands for everything outside the costume.
pub type Shape { width: Side, height: Side, words: List<u32> }
  where words.size == ribbon_count(width) * (height + patch_side) + patch_side

fn ribbon_count(width: Side) -> Int { (width + patch_side) / ribbon_gap + 1 }

pub fn Shape.new(image: Image) -> Shape {
  length = image.height + patch_side
  var words = List.filled(ribbon_count(image.width) * length + patch_side, u32(0))
  for y in 0..image.height {
    row = image.row(y)
    var word = u32(0)
    for x in reverse -patch_side..row.size {
      word = word <<% 2  // This drops the texel that's now past the ribbon's right edge.
      if x >= 0 and not row[x].is_clear() {
        word |= if row[x].is_opaque() { shown_bit | opaque_bit } else { shown_bit }
      }

      if x % ribbon_gap == 0 {
        words[(x + patch_side) / ribbon_gap * length + patch_side + y] = word
      }
    }
  }

  Shape { width: image.width, height: image.height, words }
}

// Where each of sixteen texels is kept: in which word, and how many bits up.
type Places { words: [u32; 16], shifts: [u32; 16] }

inline fn Shape.places_of(self, u: [i32; 16], v: [i32; 16]) -> Places {
  (width, height) = (i32(@width), i32(@height))
  var places = Places { words: [0; 16], shifts: [0; 16] }
  for k in 0..16 {
    column = u32(u[k].clamp(-patch_side, width) + patch_side)
    row = u32(v[k].clamp(-patch_side, height) + patch_side)
    places.words[k] = column / ribbon_gap * u32(height + patch_side) + row
    places.shifts[k] = column % ribbon_gap * 2
  }

  places
}

// Calls `visit` with the silhouette in each of `tiles`, which have to be near the sprite.
pub inline fn Shape.trace(self, placement: Placement, tiles: Rect, visit: fn(Tile, Silhouette)) {
  (u, v) = (Axis(placement.u), Axis(placement.v))
  fits_patches =
    texels_in_cell(u.ramp) <= patch_side - (ribbon_gap - 1) and texels_in_cell(v.ramp) <= patch_side
  area = placement.area
  for here in tile.tiles_in(tiles) {
    var traced = Silhouette {}
    for half in 0..2 {
      left = here.left() + half * block_side
      if left >= area.right or left + block_side <= area.left { continue }

      block = if fits_patches {
        @read_patches(u, v, left, here.top())
      } else {
        @read_pixels(u, v, left, here.top(), area)
      }

      traced.add_block(block, half * block_side)
    }

    inside = here.mask(area)
    traced.shown = tile.both(traced.shown, inside)
    traced.opaque = tile.both(traced.opaque, inside)
    visit(here, traced)
  }
}

// Starts to fetch the patches that tracing a tile will read.
pub inline fn Shape.prefetch(self, placement: Placement, here: Tile) {
  (u, v) = (Axis(placement.u), Axis(placement.v))
  for left in [here.left(), here.left() + block_side] {
    (first_u, first_v) = (u.ramp.at(left, here.top()), v.ramp.at(left, here.top()))
    corners = @places_of(u.cells.texels(first_u), v.cells.texels(first_v))
    for cell in 0..16 { @words.prefetch(Int(corners.words[cell]) + patch_side - 1) }
  }
}

// One of a sprite's ramps, over the pixels of a cell and over the cells of a block. Each cell
// is measured from its least position, which is its patch's corner.
type Axis { ramp: Ramp, pixels: Lattice, cells: Lattice }

inline fn Axis.new(ramp: Ramp) -> Axis {
  Axis {
    ramp,
    pixels: ramp.lattice(4, 1, -least_in_cell(ramp)),
    cells: ramp.lattice(4, 4, least_in_cell(ramp)),
  }
}

// Returns how far the least position in a cell is from that of its first pixel.
inline fn least_in_cell(ramp: Ramp) -> Int { 3 * (min(ramp.per_column, 0) + min(ramp.per_row, 0)) }

// Returns the most texels that a cell can stretch over.
inline fn texels_in_cell(ramp: Ramp) -> Int {
  (3 * (ramp.per_column.abs() + ramp.per_row.abs())).ceil_div(1 << fraction_bits) + 1
}

// This has a word for each pixel of a cell, in which each cell has two bits, at `slot_of` it.
type Block = [u32; 16]

// Cells that are side by side are four bits apart, as they are in a mask.
inline fn slot_of(cell: Int) -> Int { cell / 4 * 4 + cell % 2 * 2 + cell % 4 / 2 * 16 }

inline fn Shape.read_patches(self, u: Axis, v: Axis, left: Coordinate, top: Coordinate) -> Block {
  (first_u, first_v) = (u.ramp.at(left, top), v.ramp.at(left, top))
  corners = @places_of(u.cells.texels(first_u), v.cells.texels(first_v))
  (room_u, room_v) = (u.cells.rooms(first_u), v.cells.rooms(first_v))
  var block = [u32(0); 16]
  for cell in 0..16 {
    start = Int(corners.words[cell])
    words = @words[start..start + patch_side]
    var patch = [u32(0); patch_side]
    for k in 0..patch_side { patch[k] = words[k] }

    (columns, rows) =
      (u.pixels.texels_past(room_u[cell], scale: 2), v.pixels.texels_past(room_v[cell]))
    (shift, slot) = (corners.shifts[cell], slot_of(cell))
    for k in 0..16 {
      // The cell fits the patch, so nothing wraps, and the masks change nothing. They only let this
      // be one shuffle and one shift.
      bits = patch[Int(rows[k] & 15)] >> Int((u32.wrap(columns[k]) +% shift) & 31)
      block[k] |= (bits <<% slot) & (u32(3) << slot)
    }
  }

  block
}

// Only reads the cells that overlap `area`.
inline fn Shape.read_pixels(
  self,
  u: Axis,
  v: Axis,
  left: Coordinate,
  top: Coordinate,
  area: Rect,
) -> Block {
  var block = [u32(0); 16]
  for column in max(area.left - left, 0) / 4..min(area.right - left, block_side).ceil_div(4) {
    for row in max(area.top - top, 0) / 4..min(area.bottom - top, block_side).ceil_div(4) {
      (x, y) = (left + 4 * column, top + 4 * row)
      places = @places_of(
        u.pixels.texels(u.ramp.at(x, y) + least_in_cell(u.ramp)),
        v.pixels.texels(v.ramp.at(x, y) + least_in_cell(v.ramp)),
      )

      var words = [u32(0); 16]
      for k in 0..16 { words[k] = @words[places.words[k]] }
      slot = slot_of(4 * column + row)
      for k in 0..16 { block[k] |= ((words[k] >> places.shifts[k]) & 3) << slot }
    }
  }

  block
}

// Rearranges a block's pixels into rows, and adds them from the tile's column `left`.
inline fn Silhouette.add_block(edit self, block: Block, left: Int) {
  // Each of these has two columns of every cell, in the low two of the cell's four bits.
  var shown = [no_pixels; 2], opaque = [no_pixels; 2]
  for pair in 0..2 {
    for y in 0..16 {
      (first, second) = (block[8 * pair + y % 4], block[8 * pair + 4 + y % 4])
      shown[pair][y] = interleave(first, second <<% 1) >> slot_of(y / 4)
      opaque[pair][y] = interleave(first >> 1, second) >> slot_of(y / 4)
    }
  }

  for y in 0..16 {
    @shown[y] |= ((shown[0][y] & 0x3333) | ((shown[1][y] & 0x3333) << 2)) << left
    @opaque[y] |= ((opaque[0][y] & 0x3333) | ((opaque[1][y] & 0x3333) << 2)) << left
  }
}

// Takes the even bits from one word, and the odd bits from the other.
inline fn interleave(even: u32, odd: u32) -> u32 { (even & 0x5555_5555) | (odd & 0xaaaa_aaaa) }
