// Everything that's behind the sprites: plain white, the backdrop and the pen layer.

import ./color { Color }
import ./gamut { Gamut, no_colors }
import ./geometry { Coordinate, Rect, Span }
import ./image { Image }
import ./sheet { Patchwork, Sheet }
import ./sprite { Sprite }
import ./stroke { Stroke }
import ./tile { Colors, Pixel, Pixels, Strip, Tile, strip_count, strip_width }

// Each list has an item for each tile, band by band.
pub type Ground {
  pub readonly bounds: Rect,
  across: Coordinate,
  backdrop: List<Sheet>,  // This has been put on white.
  pen: List<Patchwork>,   // This has just the strips that the pen has marked.
  backdrop_gamuts: List<Gamut>,
  gamuts: List<Gamut>,  // These have the colors of the backdrop and the pen.
}
  claim tile.is_grid(@bounds, @across, @gamuts.size)
  claim @backdrop.size == @pen.size == @backdrop_gamuts.size == @gamuts.size
  // What each tile remembers of its colors is true.
  claim every at in 0..@gamuts.size {
    has_sheet(@backdrop_gamuts[at], @backdrop[at])
      and has_sheet(@gamuts[at], @backdrop[at])
      and has_marks(@gamuts[at], @pen[at])
  }

spec fn has_sheet(shades: Gamut, sheet: Sheet) -> Bool {
  every strip in 0..strip_count { shades.has_strip(sheet.get(strip)) }
}

spec fn has_marks(shades: Gamut, marks: Patchwork) -> Bool {
  every strip in 0..strip_count { shades.has_strip(marks.get(strip)) }
}

// The colors of the two layers at a pixel. Off the stage, they're clear.
pub spec fn Ground.backdrop_at(self, pixel: Pixel) -> Color {
  if not pixel.is_in(@bounds) { return color.clear }
  Color.of_bits(@backdrop[pixel.tile().index(@across)].get(pixel.strip())[pixel.lane()])
}

pub spec fn Ground.pen_at(self, pixel: Pixel) -> Color {
  if not pixel.is_in(@bounds) { return color.clear }
  Color.of_bits(@pen[pixel.tile().index(@across)].get(pixel.strip())[pixel.lane()])
}

pub spec fn Ground.color_at(self, pixel: Pixel) -> Color {
  @pen_at(pixel).over_opaque(@backdrop_at(pixel))
}

pub spec fn Ground.is_opaque(self) -> Bool {
  every pixel: Pixel {
    if pixel.is_in(@bounds) { @backdrop_at(pixel).is_opaque() }
  }
}

// Whether the backdrop is this image, on white.
pub spec fn Ground.has_backdrop(self, image: Image) -> Bool {
  @bounds == Rect.of_image(image) and every pixel: Pixel {
    if pixel.is_in(@bounds) { @backdrop_at(pixel) == on_white(image, pixel) }
  }
}

pub spec fn Ground.has_backdrop_of(self, other: Ground) -> Bool {
  @bounds == other.bounds and every pixel: Pixel { @backdrop_at(pixel) == other.backdrop_at(pixel) }
}

spec fn on_white(image: Image, pixel: Pixel) -> Color {
  image.color_at(pixel.x, pixel.y).over_opaque(color.white)
}

pub fn Ground.new(backdrop: Image) -> Ground {
  claim result.has_backdrop(backdrop) and result.is_opaque()
  claim every pixel: Pixel { result.pen_at(pixel) == color.clear }

  bounds = Rect.of_image(backdrop)
  tiles = tile.covering(bounds)
  count = tiles.size()
  proof tile.covering_is_grid(bounds)
  var ground = Ground {
    bounds,
    across: tiles.right,
    backdrop: List.filled(count, Sheet()),
    pen: List.filled(count, Patchwork()),
    backdrop_gamuts: List.filled(count, no_colors),
    gamuts: List.filled(count, no_colors),
  }

  ground.set_backdrop(backdrop)
  ground
}

pub simd fn Ground.set_backdrop(edit self, backdrop: Image) {
  require Rect.of_image(backdrop) == @bounds
  claim @has_backdrop(backdrop) and @is_opaque()
  claim every pixel: Pixel { @pen_at(pixel) == (old self).pen_at(pixel) }

  for here in tile.tiles_in(tile.covering(@bounds)) {
    invariant every pixel: Pixel {
      if pixel.is_in(@bounds) and not _rest.has(pixel.tile()) {
        @backdrop_at(pixel) == on_white(backdrop, pixel)
      }
    }

    at = here.index(@across)
    (sheet, shades) = cut_sheet(backdrop, here)
    all_shades = with_marks(shades, @pen[at])
    (@backdrop[at], @backdrop_gamuts[at], @gamuts[at]) = (sheet, shades, all_shades)
  }
}

// Returns one tile of a backdrop, on white, and its colors.
inline fn cut_sheet(backdrop: Image, here: Tile) -> (Sheet, Gamut) {
  spec bounds = Rect.of_image(backdrop)
  claim has_sheet(result.1, result.0)
  claim every pixel: Pixel {
    if pixel.tile() == here and pixel.is_in(bounds) {
      result.0.get(pixel.strip())[pixel.lane()] == on_white(backdrop, pixel).bits
    }
  }

  var sheet = Sheet(), shades = no_colors
  for strip in tile.strips_in(here.strips_on(Rect.of_image(backdrop))) {
    invariant every other in 0..strip_count {
      if _rest.has(other) { here.pixel_at(other, 0).is_in(bounds) }
    }

    invariant has_sheet(shades, sheet) and every other in 0..strip_count {
      if _rest.has(other) { sheet.lacks(other) }
    }

    invariant every pixel: Pixel {
      if pixel.tile() == here and pixel.is_in(bounds) and not _rest.has(pixel.strip()) {
        sheet.get(pixel.strip())[pixel.lane()] == on_white(backdrop, pixel).bits
      }
    }

    (x, y) = here.start_of(strip)
    colors =
      color.strip_over_opaque(first_strip(backdrop.row(y)[x..]), [color.white.bits; strip_width])
    prove every pixel: Pixel {
      if pixel.tile() == here and pixel.is_in(bounds) and pixel.strip() == strip {
        pixel.x == x + pixel.lane()
          and pixel.y == y
          and colors[pixel.lane()] == on_white(backdrop, pixel).bits
      }
    }

    sheet.add(strip, colors)
    shades.add_strip(colors)
  }

  (sheet, shades)
}

// If there are too few colors, the first one fills the rest of the strip.
inline fn first_strip(row: [Color]) -> Colors {
  claim every k in 0..min(row.size, strip_width) { result[k] == row[k].bits }

  var colors = [row[0].bits; strip_width]
  if row.size >= strip_width {
    for k in 0..strip_width { colors[k] = row[k].bits }
  } else {
    for k, pixel in row { colors[k] = pixel.bits }
  }

  colors
}

inline fn with_marks(shades: Gamut, marks: Patchwork) -> Gamut {
  claim result.has_all(shades) and has_marks(result, marks)

  var both = shades
  for colors in marks.colors { both.add_strip(colors) }

  both
}

// Where the pen is translucent, the ground shows a mixture of two of these colors.
pub inline fn Ground.gamut(self, here: Tile) -> read Gamut {
  claim every pixel: Pixel {
    if pixel.tile() == here {
      (@backdrop_at(pixel).is_clear() or result.has(@backdrop_at(pixel)))
        and (@pen_at(pixel).is_clear() or result.has(@pen_at(pixel)))
    }
  }

  @gamuts[here.index(@across)]
}

// Copies the given strips of a tile into `pixels`.
pub inline fn Ground.read_strips(self, here: Tile, strips: u32, edit pixels: Pixels) {
  proved require here.is_in(tile.covering(@bounds))
  claim every pixel: Pixel {
    if pixel.tile() == here
        and has_bit32(strips, pixel.strip())
        and @backdrop_at(pixel).is_opaque() {
      tile.color_in(pixels, pixel) == @color_at(pixel)
    }
  }

  @backdrop[here.index(@across)].read_strips(strips, edit pixels)
  marks = @pen[here.index(@across)]
  spec bare = pixels
  for strip in tile.strips_in(strips & marks.strips) {
    invariant every other in 0..strip_count {
      is_marked = has_bit32(strips, other) and marks.has(other)
      (is_marked or not _rest.has(other))
        and pixels[other]
          == if is_marked and not _rest.has(other) {
            color.strip_over_opaque(marks.at(other), bare[other])
          } else {
            bare[other]
          }
    }

    pixels[strip] = color.strip_over_opaque(marks.at(strip), pixels[strip])
  }
}

pub fn Ground.clear_pen(edit self) {
  claim @has_backdrop_of(old self) and every pixel: Pixel { @pen_at(pixel) == color.clear }

  for edit marks in @pen { marks = Patchwork() }
  @gamuts.copy_from(@backdrop_gamuts)
}

pub simd fn Ground.draw_line(edit self, line: Stroke, ink: Color) {
  claim @has_backdrop_of(old self)
  claim every pixel: Pixel {
    @is_inked(old self, pixel, if line.has(@bounds, pixel) { ink } else { color.clear })
  }

  if ink.is_clear() { return }

  area = line.area(@bounds)
  for y in area.top..area.bottom {
    invariant every pixel: Pixel {
      @is_inked(
        old self,
        pixel,
        if pixel.y < y and line.has(@bounds, pixel) { ink } else { color.clear },
      )
    }

    @draw_span(y, line.span(y, area), ink)
  }
}

inline fn Ground.draw_span(edit self, y: Coordinate, span: Span, ink: Color) {
  proved require y < @bounds.bottom, span.end <= @bounds.right, not ink.is_clear()
  claim @has_backdrop_of(old self)
  claim every pixel: Pixel {
    @is_inked(
      old self,
      pixel,
      if pixel.y == y and span.start <= pixel.x < span.end { ink } else { color.clear },
    )
  }

  for count in span.start / strip_width..span.end.ceil_div(strip_width) {
    invariant every pixel: Pixel {
      is_drawn = pixel.y == y and span.start <= pixel.x < min(span.end, count * strip_width)
      @is_inked(old self, pixel, if is_drawn { ink } else { color.clear })
    }

    x = count * strip_width
    (first, end) = (i32(span.start - x), i32(span.end - x))
    var inks = [u32(0); strip_width]
    for k in 0..strip_width {
      inks[k] = if (first <= i32(k)) & (i32(k) < end) { ink.bits } else { 0 }
    }

    @mark(Tile.around(x, y), tile.strip_around(x, y), inks)
  }
}

pub simd fn Ground.stamp(edit self, sprite: Sprite) {
  proved require sprite.stage == @bounds
  claim @has_backdrop_of(old self)
  claim every pixel: Pixel { @is_inked(old self, pixel, sprite.ink_at(pixel)) }

  for here in tile.tiles_in(sprite.tiles) {
    invariant every pixel: Pixel {
      @is_inked(
        old self,
        pixel,
        if _rest.has(pixel.tile()) { color.clear } else { sprite.ink_at(pixel) },
      )
    }

    @stamp_tile(sprite, here)
  }
}

inline fn Ground.stamp_tile(edit self, sprite: Sprite, here: Tile) {
  proved require sprite.stage == @bounds, here.is_in(tile.covering(@bounds))
  claim @has_backdrop_of(old self)
  claim every pixel: Pixel {
    @is_inked(
      old self,
      pixel,
      if pixel.tile() == here { sprite.ink_at(pixel) } else { color.clear },
    )
  }

  shown = sprite.silhouette(here).faded(sprite.opacity).shown
  var scratch = tile.blank
  sprite.sample_ink(here, shown, edit scratch)
  for strip in tile.strips_in(tile.strips_of(shown)) {
    invariant every pixel: Pixel {
      is_done = pixel.tile() == here and not _rest.has(pixel.strip())
      @is_inked(old self, pixel, if is_done { sprite.ink_at(pixel) } else { color.clear })
    }

    @mark(here, strip, tile.masked(scratch, shown, strip))
  }
}

// Whether a pixel of the pen layer is what painting `ink` on an earlier one gives.
pub spec fn Ground.is_inked(self, before: Ground, pixel: Pixel, ink: Color) -> Bool {
  not pixel.is_in(@bounds) or @pen_at(pixel) == ink.coating(before.pen_at(pixel))
}

inline fn Ground.mark(edit self, here: Tile, strip: Strip, inks: Colors) {
  proved require here.is_in(tile.covering(@bounds))
  proved require every pixel: Pixel {
    ink = Color.of_bits(inks[pixel.lane()])
    if pixel.tile() == here and pixel.strip() == strip and ink.is_clear() { ink == color.clear }
  }

  claim @has_backdrop_of(old self)
  claim every pixel: Pixel {
    is_in_strip = pixel.tile() == here and pixel.strip() == strip
    @is_inked(
      old self,
      pixel,
      if is_in_strip { Color.of_bits(inks[pixel.lane()]) } else { color.clear },
    )
  }

  at = here.index(@across)
  edit marks = @pen[at]

  // An unmarked strip is all `clear`, and a coat on that is the ink itself. But a clear ink has to
  // leave its pixel as it was, so this shortcut needs each of those to be exactly `clear`.
  colors = if marks.has(strip) { color.strip_coating(inks, marks.at(strip)) } else { inks }
  marks.put(strip, colors)
  @gamuts[at].add_strip(colors)
}
