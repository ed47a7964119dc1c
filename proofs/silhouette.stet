// Why tracing gives exactly the pixels that a sprite covers.

part of silhouette

// The two bits that are kept for a texel.
spec fn code_of(texel: Color) -> u32 {
  if texel.is_opaque() { shown_bit | opaque_bit } else if texel.is_clear() { 0 } else { shown_bit }
}

spec fn code_at(image: Image, x: Int, y: Int) -> u32 {
  opaque

  claim result <= 3
  claim if not (0 <= x < image.width and 0 <= y < image.height) { result == 0 }

  code_of(image.color_at(x, y))
}

spec fn pair_at(word: u32, shift: Int) -> u32 {
  if 0 <= shift < 32 { (word >> shift) & 3 } else { 0 }
}

// Whether a word has the sixteen texels from x and y rightward.
spec fn is_word(word: u32, image: Image, x: Int, y: Int) -> Bool {
  every i in 0..16 { pair_at(word, 2 * i) == code_at(image, x + i, y) }
}

// Whether it's the word that belongs at this index of a shape.
spec fn is_word_at(word: u32, image: Image, at: Int) -> Bool {
  length = image.height + patch_side
  is_word(word, image, at / length * ribbon_gap - patch_side, at % length - patch_side)
}

proof fn word_grows(word: u32, image: Image, x: Int, y: Int) {
  require is_word(word, image, x + 1, y)
  claim is_word((word <<% 2) | code_at(image, x, y), image, x, y)
}

// Whether the words from `start`, and their bits from `shift`, have the texels from u and v on.
spec fn Shape.is_patch(self, start: Int, shift: Int, u: Int, v: Int) -> Bool {
  0 <= start <= @words.size - patch_side and 0 <= shift <= 6 and every row in 0..patch_side {
    every column in 0..patch_columns {
      pair_at(@words[start + row], shift + 2 * column) == code_at(@image, u + column, v + row)
    }
  }
}

// A ribbon runs on into the next one's margin, which is as clear as what's below the costume.
proof fn word_is_found(shape: Shape, ribbon: Int, row: Int) {
  require 0 <= ribbon < ribbon_count(shape.width), 0 <= row < shape.height + 2 * patch_side
  claim 0 <= ribbon * (shape.height + patch_side) + row < shape.words.size
  claim is_word(
    shape.words[ribbon * (shape.height + patch_side) + row],
    shape.image,
    ribbon * ribbon_gap - patch_side,
    row - patch_side,
  )

  length = shape.height + patch_side
  mul_monotonic(ribbon + 1, ribbon_count(shape.width), length)
  if row < length {
    index_splits(ribbon, row, length)
  } else {
    index_splits(ribbon + 1, row - length, length)
  }
}

// A patch that's further out than the margin is moved into it, and is clear in both places.
proof fn patch_is_found(shape: Shape, u: Int, v: Int, column: Int, row: Int) {
  require column == max(-patch_side, min(u, shape.width)) + patch_side
  require row == max(-patch_side, min(v, shape.height)) + patch_side
  claim shape.is_patch(
    column / ribbon_gap * (shape.height + patch_side) + row,
    column % ribbon_gap * 2,
    u,
    v,
  )

  start = column / ribbon_gap * (shape.height + patch_side) + row

  // The patch's first and last words are in the list, and each word has its row's texels.
  word_is_found(shape, column / ribbon_gap, row)
  word_is_found(shape, column / ribbon_gap, row + 15)
  prove every down in 0..patch_side {
    every across in 0..patch_columns {
      pair_at(shape.words[start + down], column % ribbon_gap * 2 + 2 * across)
        == code_at(shape.image, u + across, v + down)
    }
  } by {
    word_is_found(shape, column / ribbon_gap, row + down)
    prove pair_at(shape.words[start + down], 2 * (column % ribbon_gap + across))
      == code_at(shape.image, column - patch_side + across, row + down - patch_side)
  }
}

// How far along a ramp a cell's pixel k is from its first.
spec fn across_cell(ramp: Ramp, k: Int) -> Int { k / 4 * ramp.per_column + k % 4 * ramp.per_row }

// Whether each cell stretches over at most this many texels.
spec fn Axis.spans(self, texels: Int) -> Bool {
  every k in 0..16 { 0 <= @pixels.distance(k) <= (texels - 1) << fraction_bits }
}

spec fn x_in_block(cell: Int, k: Int) -> Int { cell / 4 * 4 + k / 4 }
spec fn y_in_block(cell: Int, k: Int) -> Int { cell % 4 * 4 + k % 4 }

// Which block of its tile a pixel is in, which cell of that, and which place in that.
spec fn half_of(pixel: Pixel) -> Int { pixel.x % tile.width / block_side }
spec fn cell_of(pixel: Pixel) -> Int { pixel.x % 16 / 4 * 4 + pixel.y % 16 / 4 }
spec fn place_of(pixel: Pixel) -> Int { pixel.x % 4 * 4 + pixel.y % 4 }

spec fn code_in(block: Block, cell: Int, k: Int) -> u32 {
  require 0 <= cell < 16, 0 <= k < 16

  pair_at(block[k], slot_of(cell))
}

spec fn Axis.texel_under(self, left: Int, top: Int, cell: Int, k: Int) -> Int {
  texel_of(@ramp.position(left + x_in_block(cell, k), top + y_in_block(cell, k)))
}

// What a block should have for one of its pixels.
spec fn Shape.code_under(self, u: Axis, v: Axis, left: Int, top: Int, cell: Int, k: Int) -> u32 {
  code_at(@image, u.texel_under(left, top, cell, k), v.texel_under(left, top, cell, k))
}

// A pixel's texel is that of its patch's corner, plus how many it's past that.
proof fn texel_in_cell(axis: Axis, left: Int, top: Int, cell: Int, k: Int) {
  require 0 <= cell < 16, 0 <= k < 16

  spec corner = axis.ramp.position(left, top) + axis.cells.distance(cell)
  claim axis.texel_under(left, top, cell, k)
    == texel_of(corner)
      + texel_of((1 << fraction_bits) - 1 - room_of(corner) + axis.pixels.distance(k))
}

// Writing to one cell's bits leaves the others alone.
proof fn code_is_added(word: u32, code: u32, cell: Int, other: Int) {
  require code <= 3, 0 <= cell < 16, 0 <= other < 16
  claim pair_at(word | (code << slot_of(cell)), slot_of(other))
    == pair_at(word, slot_of(other)) | (if other == cell { code } else { 0 })
}

// Whether a block has the area's pixels in the cells before `end`, and nothing in the rest.
spec fn Shape.has_read(
  self,
  block: Block,
  u: Axis,
  v: Axis,
  left: Int,
  top: Int,
  area: Rect,
  end: Int,
) -> Bool {
  every cell in 0..16 {
    every k in 0..16 {
      if cell >= end {
        code_in(block, cell, k) == 0
      } else if area.has(left + x_in_block(cell, k), top + y_in_block(cell, k)) {
        code_in(block, cell, k) == @code_under(u, v, left, top, cell, k)
      } else {
        true
      }
    }
  }
}

// What `add_block` works out for row y: first for each pair of a cell's columns, and then for both.
spec fn shown_pair(block: Block, pair: Int, y: Int) -> u32 {
  require 0 <= pair < 2, 0 <= y < 16

  interleave(block[8 * pair + y % 4], block[8 * pair + 4 + y % 4] <<% 1) >> slot_of(y / 4)
}

spec fn opaque_pair(block: Block, pair: Int, y: Int) -> u32 {
  require 0 <= pair < 2, 0 <= y < 16

  interleave(block[8 * pair + y % 4] >> 1, block[8 * pair + 4 + y % 4]) >> slot_of(y / 4)
}

spec fn shown_row(block: Block, y: Int) -> u32 {
  require 0 <= y < 16
  claim result <= 0xffff

  join_pairs(shown_pair(block, 0, y), shown_pair(block, 1, y))
}

spec fn opaque_row(block: Block, y: Int) -> u32 {
  require 0 <= y < 16
  claim result <= 0xffff

  join_pairs(opaque_pair(block, 0, y), opaque_pair(block, 1, y))
}

proof fn rows_have_codes(block: Block, x: Int, y: Int) {
  require 0 <= x < 16, 0 <= y < 16

  spec code = code_in(block, x / 4 * 4 + y / 4, x % 4 * 4 + y % 4)
  claim has_bit32(shown_row(block, y), x) == ((code & shown_bit) != 0)
  claim has_bit32(opaque_row(block, y), x) == ((code & opaque_bit) != 0)

  columns_are_joined(block[y % 4], block[4 + y % 4], block[8 + y % 4], block[12 + y % 4], x, y / 4)
}

// The four words are those of a cell's four columns, in one of its rows.
proof fn columns_are_joined(a: u32, b: u32, c: u32, d: u32, x: Int, cell_row: Int) {
  require 0 <= x < 16, 0 <= cell_row < 4

  spec slot = slot_of(cell_row)
  spec word = if x % 4 == 0 { a } else if x % 4 == 1 { b } else if x % 4 == 2 { c } else { d }
  spec code = pair_at(word, slot_of(x / 4 * 4 + cell_row))
  claim has_bit32(join_pairs(interleave(a, b <<% 1) >> slot, interleave(c, d <<% 1) >> slot), x)
    == ((code & shown_bit) != 0) by bits
  claim has_bit32(join_pairs(interleave(a >> 1, b) >> slot, interleave(c >> 1, d) >> slot), x)
    == ((code & opaque_bit) != 0) by bits
}

proof fn row_is_added(word: u32, row: u32, left: Int, x: Int) {
  require row <= 0xffff, left == 0 or left == block_side, 0 <= x < tile.width
  claim has_bit32(word | (row << left), x)
    == (has_bit32(word, x)
      or x / block_side * block_side == left and has_bit32(row, x % 16)) by bits
}
