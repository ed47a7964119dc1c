// Finds which pixels of each tile a sprite covers, without reading its texels.
//
// The stage is taken in cells of 4 by 4 pixels. Unless the sprite is shrunk to about a third or
// less, a cell lies within a patch of 16 by 16 texels. At two bits a texel, a patch fits in one
// vector, so a shuffle and a shift look up all of the cell's pixels at once.

part proofs/silhouette

import ./color { Color }
import ./geometry { Coordinate, Rect }
import ./image { Image, Side }
import ./placement { Lattice, Placement, Ramp, fraction_bits, room_of, texel_of }
import ./tile { Mask, Pixel, Tile, no_pixels }

// `shown` has the pixels that aren't clear, so `opaque` is part of it.
pub data Silhouette { shown: Mask = no_pixels, opaque: Mask = no_pixels }

// Whether the silhouette is right about a pixel that has this color.
pub spec fn Silhouette.fits(self, pixel: Pixel, shade: Color) -> Bool {
  tile.has(@shown, pixel) == (not shade.is_clear())
    and tile.has(@opaque, pixel) == shade.is_opaque()
}

// Returns what's left of a sprite's silhouette at an opacity. A pixel that's shown may still have
// faded to nothing, if its alpha was low.
pub inline fn Silhouette.faded(self, opacity: u8) -> Silhouette {
  claim every pixel: Pixel {
    tile.has(result.shown, pixel) == (tile.has(@shown, pixel) and opacity > 0)
      and tile.has(result.opaque, pixel) == (tile.has(@opaque, pixel) and opacity == 255)
  }

  Silhouette {
    shown: tile.both(@shown, tile.all_if(opacity > 0)),
    opaque: tile.both(@opaque, tile.all_if(opacity == 255)),
  }
}

const shown_bit = u32(1)
const opaque_bit = u32(2)

const patch_side = 16
const ribbon_gap = 4

// A patch may start partway across its ribbon, so it's only sure to have this many columns.
const patch_columns = patch_side - (ribbon_gap - 1)

// A block is 4 by 4 cells, and is half of a tile. Cells and their pixels go column by column.
const block_side = 16

// Two bits for each texel of a costume. They're kept in upright ribbons, which have a word for each
// row. A ribbon starts at every fourth column, so any patch is sixteen words that are side by side.
// A clear margin, as wide as a patch, stands for everything outside the costume.
pub type Shape { width: Side, height: Side, words: List<u32>, pub readonly image: ProofOnly<Image> }
  where words.size == ribbon_count(width) * (height + patch_side) + patch_side
  claim @width == @image.width and @height == @image.height
  claim every at in 0..@words.size { is_word_at(@words[at], @image, at) }

fn ribbon_count(width: Side) -> Int { (width + patch_side) / ribbon_gap + 1 }

pub fn Shape.new(image: Image) -> Shape {
  claim result.image == image

  length = image.height + patch_side
  var words = List.filled(ribbon_count(image.width) * length + patch_side, u32(0))
  for y in 0..image.height {
    row = image.row(y)
    var word = u32(0)
    for x in reverse -patch_side..row.size {
      invariant every at in 0..words.size {
        is_done = at % length < patch_side + y
          or at % length == patch_side + y and at / length * ribbon_gap - patch_side >= x
        if is_done { is_word_at(words[at], image, at) } else { words[at] == 0 }
      }

      spec before = word
      word = word <<% 2  // This drops the texel that's now past the ribbon's right edge.
      if x >= 0 and not row[x].is_clear() {
        word |= if row[x].is_opaque() { shown_bit | opaque_bit } else { shown_bit }
      }

      prove word == (before <<% 2) | code_at(image, x, y)
      proof word_grows(before, image, x, y)
      if x % ribbon_gap == 0 {
        words[(x + patch_side) / ribbon_gap * length + patch_side + y] = word
      }
    }
  }

  Shape { width: image.width, height: image.height, words, image: proof_only(image) }
}

// Where each of sixteen texels is kept: in which word, and how many bits up.
type Places { words: [u32; 16], shifts: [u32; 16] }

inline fn Shape.places_of(self, u: [i32; 16], v: [i32; 16]) -> Places {
  claim every k in 0..16 { @is_patch(result.words[k], result.shifts[k], u[k], v[k]) }

  (width, height) = (i32(@width), i32(@height))
  var places = Places { words: [0; 16], shifts: [0; 16] }
  for k in 0..16 {
    column = u32(u[k].clamp(-patch_side, width) + patch_side)
    row = u32(v[k].clamp(-patch_side, height) + patch_side)
    places.words[k] = column / ribbon_gap * u32(height + patch_side) + row
    places.shifts[k] = column % ribbon_gap * 2
    proof patch_is_found(self, u[k], v[k], column, row)  // This is why clamping loses nothing.
  }

  places
}

// Traces a shape in one place, with all that's the same for each tile worked out once.
pub type Tracer { shape: read Shape, u: Axis, v: Axis, fits_patches: Bool, area: Rect }
  claim if @fits_patches { @u.spans(patch_columns) and @v.spans(patch_side) }

pub inline fn Shape.tracer(self, placement: Placement) -> Tracer {
  claim every pixel: Pixel {
    result.color_at(pixel)
      == if pixel.is_in(placement.area) { placement.color_at(@image, pixel) } else { color.clear }
  }

  (u, v) = (Axis(placement.u), Axis(placement.v))
  fits_patches = texels_in_cell(u.ramp) <= patch_columns and texels_in_cell(v.ramp) <= patch_side
  Tracer { shape: self, u, v, fits_patches, area: placement.area }
}

pub spec fn Tracer.color_at(self, pixel: Pixel) -> Color {
  if not pixel.is_in(@area) { return color.clear }
  @shape.image.color_at(@u.ramp.texel_at(pixel), @v.ramp.texel_at(pixel))
}

// Returns the silhouette in a tile.
pub inline fn Tracer.trace(self, here: Tile) -> Silhouette {
  claim every pixel: Pixel {
    if pixel.tile() == here { result.fits(pixel, @color_at(pixel)) }
  }

  var traced = Silhouette {}
  for half in 0..2 {
    invariant every pixel: Pixel {
      if pixel.tile() == here and pixel.is_in(@area) {
        traced.fits(pixel, if half_of(pixel) < half { @color_at(pixel) } else { color.clear })
      }
    }

    left = here.left() + half * block_side
    if left >= @area.right or left + block_side <= @area.left { continue }

    block = @read_block(left, here.top())
    traced.add_block(block, half * block_side)
  }

  inside = here.mask(@area)
  Silhouette { shown: tile.both(traced.shown, inside), opaque: tile.both(traced.opaque, inside) }
}

inline fn Tracer.read_block(self, left: Coordinate, top: Coordinate) -> Block {
  proved require left % block_side == 0, top % block_side == 0
  claim every pixel: Pixel {
    if pixel.is_in(@area) and left <= pixel.x < left + 16 and top <= pixel.y < top + 16 {
      code_in(result, cell_of(pixel), place_of(pixel)) == code_of(@color_at(pixel))
    }
  }

  if @fits_patches {
    @shape.read_patches(@u, @v, left, top)
  } else {
    @shape.read_pixels(@u, @v, left, top, @area)
  }
}

// Starts to fetch the patches that tracing a tile will read.
pub inline fn Shape.prefetch(self, placement: Placement, here: Tile) {
  (u, v) = (Axis(placement.u), Axis(placement.v))
  for left in [here.left(), here.left() + block_side] {
    (first_u, first_v) = (u.ramp.at(left, here.top()), v.ramp.at(left, here.top()))
    corners = @places_of(u.cells.texels(first_u), v.cells.texels(first_v))
    for cell in 0..16 { @words.prefetch(Int(corners.words[cell]) + patch_side - 1) }
  }
}

// One of a sprite's ramps, over the pixels of a cell and over the cells of a block. Each cell
// is measured from its least position, which is its patch's corner.
type Axis { ramp: Ramp, pixels: Lattice, cells: Lattice }
  claim every k in 0..16 {
    @pixels.distance(k) == across_cell(@ramp, k) - least_in_cell(@ramp)
  }
  claim every k in 0..16 {
    @cells.distance(k) == 4 * across_cell(@ramp, k) + least_in_cell(@ramp)
  }

inline fn Axis.new(ramp: Ramp) -> Axis {
  claim result.ramp == ramp

  Axis {
    ramp,
    pixels: ramp.lattice(4, 1, -least_in_cell(ramp)),
    cells: ramp.lattice(4, 4, least_in_cell(ramp)),
  }
}

// Returns how far the least position in a cell is from that of its first pixel.
inline fn least_in_cell(ramp: Ramp) -> Int { 3 * (min(ramp.per_column, 0) + min(ramp.per_row, 0)) }

// Returns the most texels that a cell can stretch over.
inline fn texels_in_cell(ramp: Ramp) -> Int {
  (3 * (ramp.per_column.abs() + ramp.per_row.abs())).ceil_div(1 << fraction_bits) + 1
}

// This has a word for each pixel of a cell, in which each cell has two bits, at `slot_of` it.
type Block = [u32; 16]

// Cells that are side by side are four bits apart, as they are in a mask.
inline fn slot_of(cell: Int) -> Int { cell / 4 * 4 + cell % 2 * 2 + cell % 4 / 2 * 16 }

inline fn Shape.read_patches(self, u: Axis, v: Axis, left: Coordinate, top: Coordinate) -> Block {
  proved require u.spans(patch_columns), v.spans(patch_side)
  claim every cell in 0..16 {
    every k in 0..16 {
      code_in(result, cell, k) == @code_under(u, v, left, top, cell, k)
    }
  }

  (first_u, first_v) = (u.ramp.at(left, top), v.ramp.at(left, top))
  corners = @places_of(u.cells.texels(first_u), v.cells.texels(first_v))
  (room_u, room_v) = (u.cells.rooms(first_u), v.cells.rooms(first_v))
  var block = [u32(0); 16]
  for cell in 0..16 {
    invariant every other in 0..16 {
      every k in 0..16 {
        code_in(block, other, k)
          == if other < cell { @code_under(u, v, left, top, other, k) } else { 0 }
      }
    }

    start = Int(corners.words[cell])
    words = @words[start..start + patch_side]
    var patch = [u32(0); patch_side]
    for k in 0..patch_side { patch[k] = words[k] }

    (columns, rows) =
      (u.pixels.texels_past(room_u[cell], scale: 2), v.pixels.texels_past(room_v[cell]))
    (shift, slot) = (corners.shifts[cell], slot_of(cell))
    spec before = block
    for k in 0..16 {
      invariant every j in 0..16 {
        block[j]
          == if j < k {
            before[j] | (@code_under(u, v, left, top, cell, j) << slot)
          } else {
            before[j]
          }
      }

      proof texel_in_cell(u, left, top, cell, k)
      proof texel_in_cell(v, left, top, cell, k)
      prove 0 <= rows[k] < 16 and 0 <= columns[k] < 2 * patch_columns and shift <= 6

      // The cell fits the patch, so nothing wraps, and the masks change nothing. They only let this
      // be one shuffle and one shift.
      bits = patch[Int(rows[k] & 15)] >> Int((u32.wrap(columns[k]) +% shift) & 31)
      prove bits == patch[rows[k]] >> (shift + columns[k])
      prove bits & 3 == @code_under(u, v, left, top, cell, k)
      prove (bits <<% slot) & (u32(3) << slot) == (bits & 3) << slot
      block[k] |= (bits <<% slot) & (u32(3) << slot)
    }

    prove every other in 0..16 {
      every k in 0..16 {
        code_in(block, other, k)
          == if other == cell {
            @code_under(u, v, left, top, cell, k)
          } else {
            code_in(before, other, k)
          }
      }
    } by {
      code_is_added(before[k], @code_under(u, v, left, top, cell, k), cell, other)
    }
  }

  block
}

// Only reads the cells that overlap `area`.
inline fn Shape.read_pixels(
  self,
  u: Axis,
  v: Axis,
  left: Coordinate,
  top: Coordinate,
  area: Rect,
) -> Block {
  claim every cell in 0..16 {
    every k in 0..16 {
      if area.has(left + x_in_block(cell, k), top + y_in_block(cell, k)) {
        code_in(result, cell, k) == @code_under(u, v, left, top, cell, k)
      }
    }
  }

  var block = [u32(0); 16]
  for column in max(area.left - left, 0) / 4..min(area.right - left, block_side).ceil_div(4) {
    // The earlier columns of cells have been read.
    invariant @has_read(block, u, v, left, top, area, 4 * column)

    for row in max(area.top - top, 0) / 4..min(area.bottom - top, block_side).ceil_div(4) {
      invariant @has_read(block, u, v, left, top, area, 4 * column + row)

      (x, y) = (left + 4 * column, top + 4 * row)
      places = @places_of(
        u.pixels.texels(u.ramp.at(x, y) + least_in_cell(u.ramp)),
        v.pixels.texels(v.ramp.at(x, y) + least_in_cell(v.ramp)),
      )

      var words = [u32(0); 16]
      for k in 0..16 { words[k] = @words[places.words[k]] }
      slot = slot_of(4 * column + row)
      spec before = block
      prove every k in 0..16 {
        (words[k] >> places.shifts[k]) & 3 == @code_under(u, v, left, top, 4 * column + row, k)
      }

      for k in 0..16 { block[k] |= ((words[k] >> places.shifts[k]) & 3) << slot }
      spec cell = 4 * column + row
      prove every other in 0..16 {
        every k in 0..16 {
          code_in(block, other, k)
            == if other == cell {
              @code_under(u, v, left, top, cell, k)
            } else {
              code_in(before, other, k)
            }
        }
      } by {
        code_is_added(before[k], @code_under(u, v, left, top, cell, k), cell, other)
      }
    }
  }

  block
}

// Rearranges a block's pixels into rows, and adds them from the tile's column `left`.
inline fn Silhouette.add_block(edit self, block: Block, left: Int) {
  proved require left == 0 or left == block_side
  claim every pixel: Pixel {
    code = if half_of(pixel) * block_side == left {
      code_in(block, cell_of(pixel), place_of(pixel))
    } else {
      0
    }

    tile.has(@shown, pixel) == (tile.has(old @shown, pixel) or (code & shown_bit) != 0)
      and tile.has(@opaque, pixel) == (tile.has(old @opaque, pixel) or (code & opaque_bit) != 0)
  }

  // Each of these has two columns of every cell, in the low two of the cell's four bits.
  var shown = [no_pixels; 2], opaque = [no_pixels; 2]
  for pair in 0..2 {
    invariant every done in 0..pair {
      every y in 0..16 {
        shown[done][y] == shown_pair(block, done, y)
          and opaque[done][y] == opaque_pair(block, done, y)
      }
    }

    for y in 0..16 {
      (first, second) = (block[8 * pair + y % 4], block[8 * pair + 4 + y % 4])
      shown[pair][y] = interleave(first, second <<% 1) >> slot_of(y / 4)
      opaque[pair][y] = interleave(first >> 1, second) >> slot_of(y / 4)
    }
  }

  spec before = self
  for y in 0..16 {
    @shown[y] |= join_pairs(shown[0][y], shown[1][y]) << left
    @opaque[y] |= join_pairs(opaque[0][y], opaque[1][y]) << left
  }

  prove every y in 0..16 {
    @shown[y] == before.shown[y] | (shown_row(block, y) << left)
      and @opaque[y] == before.opaque[y] | (opaque_row(block, y) << left)
  }

  prove every pixel: Pixel {
    code = if half_of(pixel) * block_side == left {
      code_in(block, cell_of(pixel), place_of(pixel))
    } else {
      0
    }

    tile.has(@shown, pixel) == (tile.has(before.shown, pixel) or (code & shown_bit) != 0)
      and tile.has(@opaque, pixel) == (tile.has(before.opaque, pixel) or (code & opaque_bit) != 0)
  } by {
    rows_have_codes(block, pixel.x % 16, pixel.y % 16)
    row_is_added(
      before.shown[pixel.y % 16],
      shown_row(block, pixel.y % 16),
      left,
      pixel.x % tile.width,
    )
    row_is_added(
      before.opaque[pixel.y % 16],
      opaque_row(block, pixel.y % 16),
      left,
      pixel.x % tile.width,
    )
  }
}

inline fn join_pairs(first: u32, second: u32) -> u32 { (first & 0x3333) | ((second & 0x3333) << 2) }

// Takes the even bits from one word, and the odd bits from the other.
inline fn interleave(even: u32, odd: u32) -> u32 { (even & 0x5555_5555) | (odd & 0xaaaa_aaaa) }
