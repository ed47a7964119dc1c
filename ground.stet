// Everything that's behind the sprites: plain white, the backdrop and the pen layer.

import ./color { Color }
import ./gamut { Gamut, no_colors }
import ./geometry { Coordinate, Rect }
import ./image { Image }
import ./sheet { Patchwork, Sheet }
import ./sprite { Sprite }
import ./stroke { Stroke }
import ./tile { Colors, Pixels, Strip, Tile, strip_width }

// Each list has an item for each tile, band by band.
pub type Ground {
  pub readonly bounds: Rect,
  across: Coordinate,
  backdrop: List<Sheet>,  // This has been put on white.
  pen: List<Patchwork>,   // This has just the strips that the pen has marked.
  backdrop_gamuts: List<Gamut>,
  gamuts: List<Gamut>,  // These have the colors of the backdrop and the pen.
}

pub fn Ground.new(backdrop: Image) -> Ground {
  bounds = Rect.of_image(backdrop)
  tiles = tile.covering(bounds)
  count = tiles.size()
  var ground = Ground {
    bounds,
    across: tiles.right,
    backdrop: List.filled(count, Sheet()),
    pen: List.filled(count, Patchwork()),
    backdrop_gamuts: List.filled(count, no_colors),
    gamuts: List.filled(count, no_colors),
  }

  ground.set_backdrop(backdrop)
  ground
}

pub simd fn Ground.set_backdrop(edit self, backdrop: Image) {
  require Rect.of_image(backdrop) == @bounds

  for here in tile.tiles_in(tile.covering(@bounds)) {
    at = here.index(@across)
    var shades = no_colors
    @backdrop[at] = Sheet()
    for strip in tile.strips_in(tile.strips_of(here.mask(@bounds))) {
      (x, y) = here.start_of(strip)
      colors =
        color.strip_over_opaque(first_strip(backdrop.row(y)[x..]), [color.white.bits; strip_width])
      @backdrop[at].add(strip, colors)
      shades.add_strip(colors)
    }

    @backdrop_gamuts[at] = shades
    for colors in @pen[at].colors { shades.add_strip(colors) }
    @gamuts[at] = shades
  }
}

// If there are too few colors, the first one fills the rest of the strip.
inline fn first_strip(row: [Color]) -> Colors {
  var colors = [row[0].bits; strip_width]
  if row.size >= strip_width {
    for k in 0..strip_width { colors[k] = row[k].bits }
  } else {
    for k, pixel in row { colors[k] = pixel.bits }
  }

  colors
}

// Where the pen is translucent, the ground shows a mixture of two of these colors.
pub inline fn Ground.gamut(self, here: Tile) -> read Gamut { @gamuts[here.index(@across)] }

// Copies the given strips of a tile into `pixels`.
pub inline fn Ground.read_strips(self, here: Tile, strips: u32, edit pixels: Pixels) {
  @backdrop[here.index(@across)].each_strip(strips, (strip, colors) => { pixels[strip] = colors })
  marks = @pen[here.index(@across)]
  for strip in tile.strips_in(strips & marks.strips) {
    pixels[strip] = color.strip_over_opaque(marks.at(strip), pixels[strip])
  }
}

pub fn Ground.clear_pen(edit self) {
  for edit marks in @pen { marks = Patchwork() }
  @gamuts.copy_from(@backdrop_gamuts)
}

pub simd fn Ground.draw_line(edit self, line: Stroke, ink: Color) {
  area = line.area(@bounds)
  for y in area.top..area.bottom {
    span = line.span(y, area)
    for x in span.start / strip_width * strip_width..span.end by strip_width {
      (first, end) = (i32(span.start - x), i32(span.end - x))
      var inks = [u32(0); strip_width]
      for k in 0..strip_width {
        inks[k] = if (first <= i32(k)) & (i32(k) < end) { ink.bits } else { 0 }
      }

      @mark(Tile.around(x, y), tile.strip_around(x, y), inks)
    }
  }
}

pub simd fn Ground.stamp(edit self, sprite: Sprite) {
  for here in tile.tiles_in(sprite.tiles) {
    shown = sprite.silhouette(here).shown
    var scratch = tile.blank
    sprite.sample(here, shown, edit scratch)
    for strip in tile.strips_in(tile.strips_of(shown)) {
      @mark(here, strip, tile.masked(scratch, shown, strip))
    }
  }
}

inline fn Ground.mark(edit self, here: Tile, strip: Strip, inks: Colors) {
  at = here.index(@across)
  edit marks = @pen[at]
  colors = if marks.has(strip) { color.strip_over(inks, marks.at(strip)) } else { inks }
  marks.put(strip, colors)
  @gamuts[at].add_strip(colors)
}
