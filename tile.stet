// The stage is cut into tiles of 32 by 16 pixels. A set of a tile's pixels is a mask, which has a
// word for each row, so one vector instruction finds where sixteen rows' spans overlap.

import masks
import ./color { Color }
import ./geometry { Coordinate, Rect }
import ./image { max_side }

pub const width = 32
pub const height = 16

pub type Column = Int where 0 <= it < max_side / width
pub type Band = Int where 0 <= it < max_side / height

// A band is a row of tiles.
pub data Tile { column: Column, band: Band }

pub fn Tile.around(x: Coordinate, y: Coordinate) -> Tile {
  Tile { column: x / width, band: y / height }
}

// Numbers the tiles band by band, on a stage that's `across` tiles wide.
pub fn Tile.index(self, across: Coordinate) -> Int {
  // No two tiles of a stage share a number.
  claim if @column < across { numbered(result, across) == self }

  @band * across + @column
}

pub spec fn numbered(index: Int, across: Coordinate) -> Tile {
  opaque

  if index < 0 or across == 0 { return Tile { column: 0, band: 0 } }
  Tile {
    column: min(index % across, max_side / width - 1),
    band: min(index / across, max_side / height - 1),
  }
}

pub spec fn is_stage(area: Rect) -> Bool {
  area.left == 0 and area.top == 0 and not area.is_empty()
}

// Whether a list has just one item for each tile of a stage, which is `across` tiles wide.
pub spec fn is_grid(stage: Rect, across: Coordinate, count: Int) -> Bool {
  is_stage(stage)
    and across == covering(stage).right
    and (every here: Tile {
      if here.is_in(covering(stage)) { 0 <= here.index(across) < count }
    })
    and is_numbering(across, count)
}

spec fn is_numbering(across: Coordinate, count: Int) -> Bool {
  every a in 0..count {
    every b in 0..count {
      if numbered(a, across) == numbered(b, across) { a == b }
    }
  }
}

pub proof fn covering_is_grid(stage: Rect) {
  require is_stage(stage)

  spec tiles = covering(stage)
  claim is_grid(stage, tiles.right, tiles.size())
}

pub fn Tile.left(self) -> Coordinate { @column * width }
pub fn Tile.top(self) -> Coordinate { @band * height }

pub fn Tile.is_in(self, tiles: Rect) -> Bool { tiles.has(@column, @band) }

// Any pixel of the largest stage. Most claims are about every one of these.
pub data Pixel { x: Offset, y: Offset }

type Offset = Int where 0 <= it < max_side

pub spec fn Pixel.is_in(self, area: Rect) -> Bool { area.has(@x, @y) }
pub spec fn Pixel.tile(self) -> Tile { Tile { column: @x / width, band: @y / height } }
pub spec fn Pixel.strip(self) -> Strip { @x % width / strip_width * height + @y % height }
pub spec fn Pixel.lane(self) -> Int { @x % strip_width }

// Returns the columns and bands of the tiles that have some of an area's pixels.
pub fn covering(area: Rect) -> Rect {
  claim every pixel: Pixel {
    if pixel.is_in(area) { pixel.tile().is_in(result) }
  }

  Rect {
    left: area.left / width,
    top: area.top / height,
    right: area.right.ceil_div(width),
    bottom: area.bottom.ceil_div(height),
  }
}

// The lowest bit of a row is its leftmost pixel.
pub type Mask = [u32; height]

pub const no_pixels: Mask = [0; height]

// A mask doesn't know its tile, so this only looks at where the pixel is within its own.
pub spec fn has(mask: Mask, pixel: Pixel) -> Bool {
  has_bit32(mask[pixel.y % height], pixel.x % width)
}

pub inline fn is_empty(mask: Mask) -> Bool {
  claim if result {
    every pixel: Pixel { not has(mask, pixel) }
  }

  claim result == every y in 0..height { mask[y] == 0 }

  masks.bitmask_x16(y => mask[y] != 0) == 0
}

pub proof fn has_a_pixel(here: Tile, mask: Mask) {
  require not is_empty(mask)
  claim any pixel: Pixel { pixel.tile() == here and has(mask, pixel) }

  if mask.find_where(row => row != 0) is some(y) {
    pixel = Pixel { x: here.left() + mask[y].trailing_zeros(), y: here.top() + y }
    prove pixel.tile() == here and has(mask, pixel)
  }
}

pub inline fn both(a: Mask, b: Mask) -> Mask {
  claim every pixel: Pixel { has(result, pixel) == (has(a, pixel) and has(b, pixel)) }

  var mask = no_pixels
  for y in 0..height { mask[y] = a[y] & b[y] }
  mask
}

pub inline fn either(a: Mask, b: Mask) -> Mask {
  claim every pixel: Pixel { has(result, pixel) == (has(a, pixel) or has(b, pixel)) }

  var mask = no_pixels
  for y in 0..height { mask[y] = a[y] | b[y] }
  mask
}

pub inline fn without(a: Mask, b: Mask) -> Mask {
  claim every pixel: Pixel { has(result, pixel) == (has(a, pixel) and not has(b, pixel)) }

  var mask = no_pixels
  for y in 0..height { mask[y] = a[y] & ~b[y] }
  mask
}

pub inline fn all_if(is_full: Bool) -> Mask {
  claim every pixel: Pixel { has(result, pixel) == is_full }

  [if is_full { ~u32(0) } else { 0 }; height]
}

// Returns those of the tile's pixels that are in `area`.
pub inline fn Tile.mask(self, area: Rect) -> Mask {
  claim every pixel: Pixel {
    if pixel.tile() == self { has(result, pixel) == pixel.is_in(area) }
  }

  columns = bits_between(area.left - @left(), area.right - @left())
  rows = bits_between(area.top - @top(), area.bottom - @top())
  var mask = no_pixels
  for y in 0..height {
    mask[y] = if (rows & (u32(1) << y)) != 0 { columns } else { 0 }
  }

  mask
}

inline fn bits_between(start: Int, end: Int) -> u32 {
  claim every k in 0..32 { has_bit32(result, k) == (start <= k < end) }

  bits_below(end) & ~bits_below(start)
}

inline fn bits_below(end: Int) -> u32 { u32((u64(1) << end.clamp(0, 32)) - 1) }

// Goes through the given columns and bands, from left to right and then down.
pub inline fn tiles_in(tiles: Rect) -> Tiles {
  proved require are_tiles(tiles)
  claim every here: Tile { result.has(here) == here.is_in(tiles) }

  Tiles { tiles, column: tiles.left, band: if tiles.is_empty() { tiles.bottom } else { tiles.top } }
}

pub type Tiles { tiles: Rect, column: Coordinate, band: Coordinate }
  claim are_tiles(@tiles) and (@band >= @tiles.bottom or @tiles.has(@column, @band))

pub spec fn are_tiles(tiles: Rect) -> Bool {
  tiles.right <= max_side / width and tiles.bottom <= max_side / height
}

// Whether a tile is still to come.
pub spec fn Tiles.has(self, here: Tile) -> Bool {
  here.is_in(@tiles) and (here.band > @band or here.band == @band and here.column >= @column)
}

pub Tiles is Iterator {
  inline fn next(edit self) -> Tile? {
    claim every here: Tile { (old self).has(here) == (@has(here) or result == here) }
    claim if result is some(here) { (old self).has(here) and not @has(here) }
    claim if result is none {
      every here: Tile { not @has(here) }
    }

    if @band >= @tiles.bottom { return none }
    here = Tile { column: @column, band: @band }
    @column += 1
    if @column >= @tiles.right { (@column, @band) = (@tiles.left, @band + 1) }
    here
  }
}

// Colors are sampled a strip at a time, which is half a row. The left halves are numbered first.
pub const strip_width = 16
pub const strip_count = width / strip_width * height

pub type Strip = Int where 0 <= it < strip_count

// The bits of each color, since vectors can't hold records.
pub type Colors = [u32; strip_width]
pub type Pixels = [Colors; strip_count]

pub const blank: Pixels = [[0; strip_width]; strip_count]

pub spec fn color_in(pixels: Pixels, pixel: Pixel) -> Color {
  Color.of_bits(pixels[pixel.strip()][pixel.lane()])
}

pub spec fn Tile.pixel_at(self, strip: Strip, lane: Int) -> Pixel {
  require 0 <= lane < strip_width
  claim result.tile() == self and result.strip() == strip and result.lane() == lane

  Pixel { x: @left() + strip / height * strip_width + lane, y: @top() + strip % height }
}

pub fn strip_around(x: Coordinate, y: Coordinate) -> Strip {
  x % width / strip_width * height + y % height
}

pub inline fn Tile.start_of(self, strip: Strip) -> (Coordinate, Coordinate) {
  (@left() + strip / height * strip_width, @top() + strip % height)
}

// Returns a bit for each strip that has any of the mask's pixels.
pub inline fn strips_of(mask: Mask) -> u32 {
  claim every pixel: Pixel {
    if has(mask, pixel) { has_bit32(result, pixel.strip()) }
  }

  left = masks.bitmask_x16(y => (mask[y] & 0xffff) != 0)
  right = masks.bitmask_x16(y => (mask[y] & 0xffff_0000) != 0)
  u32(left) | (u32(right) << height)
}

// Returns a bit for each of the tile's strips that starts on the stage.
pub inline fn Tile.strips_on(self, stage: Rect) -> u32 {
  proved require is_stage(stage)
  claim every strip in 0..strip_count {
    has_bit32(result, strip) == @pixel_at(strip, 0).is_in(stage)
  }

  claim every pixel: Pixel {
    if pixel.tile() == self and pixel.is_in(stage) { has_bit32(result, pixel.strip()) }
  }

  rows = bits_between(0, min(stage.bottom - @top(), height))
  (if @left() < stage.right { rows } else { 0 })
    | (if @left() + strip_width < stage.right { rows << height } else { 0 })
}

// Returns the mask's pixels in one strip.
pub inline fn part_in(mask: Mask, strip: Strip) -> u32 {
  claim every pixel: Pixel {
    if pixel.strip() == strip { has_bit32(result, pixel.lane()) == has(mask, pixel) }
  }

  (mask[strip % height] >> (strip / height * strip_width)) & 0xffff
}

// Returns one strip's colors, with those that aren't in the mask made clear.
pub inline fn masked(pixels: Pixels, mask: Mask, strip: Strip) -> Colors {
  claim every pixel: Pixel {
    if pixel.strip() == strip {
      Color.of_bits(result[pixel.lane()])
        == if has(mask, pixel) { color_in(pixels, pixel) } else { color.clear }
    }
  }

  part = part_in(mask, strip)
  var colors = [u32(0); strip_width]
  for k in 0..strip_width {
    colors[k] = if (part & (u32(1) << k)) != 0 { pixels[strip][k] } else { 0 }
  }

  colors
}

pub inline fn add_part(edit mask: Mask, strip: Strip, part: u32) {
  proved require part <= 0xffff
  claim every pixel: Pixel {
    has(mask, pixel)
      == (has(old mask, pixel) or pixel.strip() == strip and has_bit32(part, pixel.lane()))
  }

  mask[strip % height] |= part << (strip / height * strip_width)
}

// Goes through the strips that have a bit in `bits`.
pub inline fn strips_in(bits: u32) -> Strips { Strips { bits } }

pub type Strips { bits: u32 }

// Whether a strip is still to come.
pub spec fn Strips.has(self, strip: Int) -> Bool { has_bit32(@bits, strip) }

pub Strips is Iterator {
  inline fn next(edit self) -> Strip? {
    claim every strip in 0..strip_count {
      (old self).has(strip) == (@has(strip) or result == strip)
    }

    claim if result is some(strip) { (old self).has(strip) and not @has(strip) }
    claim if result is none {
      every strip in 0..strip_count { not @has(strip) }
    }

    if @bits == 0 { return none }
    strip = @bits.trailing_zeros()
    @bits &= @bits - 1
    strip
  }
}
