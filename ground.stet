// Everything that's behind the sprites: a white sheet, the backdrop and the pen layer.

import ./color { Color }
import ./gamut { Gamut, no_colors }
import ./geometry { Coordinate, Rect }
import ./image { Image }
import ./sprite { Sprite }
import ./stroke { Stroke }
import ./tile { Colors, Pixels, Strip, Tile, strip_width }

// Each list has an item for each tile, band by band.
pub type Ground {
  pub readonly bounds: Rect,
  across: Coordinate,
  backdrop: List<Pixels>,  // This has been put on white.
  pen: List<Marks>,
  backdrop_gamuts: List<Gamut>,
  gamuts: List<Gamut>,  // These have the colors of the backdrop and the pen.
}

// The pen's colors in a tile. Only the strips that it has marked are kept, in order.
type Marks { strips: u32 = 0, colors: List<Colors> = [] }

pub fn Ground.new(backdrop: Image) -> Ground {
  bounds = Rect.of_image(backdrop)
  tiles = tile.covering(bounds)
  count = tiles.size()
  var ground = Ground {
    bounds,
    across: tiles.right,
    backdrop: List.filled(count, tile.blank),
    pen: List.filled(count, Marks {}),
    backdrop_gamuts: List.filled(count, no_colors),
    gamuts: List.filled(count, no_colors),
  }

  ground.set_backdrop(backdrop)
  ground
}

pub simd fn Ground.set_backdrop(edit self, backdrop: Image) {
  require Rect.of_image(backdrop) == @bounds

  tile.each_in(tile.covering(@bounds), here => {
    at = here.index(@across)
    var shades = no_colors
    tile.each_strip(tile.strips_of(here.mask(@bounds)), strip => {
      (x, y) = here.start_of(strip)
      sheet = [color.white.bits; strip_width]
      @backdrop[at][strip] = color.strip_over_opaque(first_strip(backdrop.row(y)[x..]), sheet)
      shades.add_strip(@backdrop[at][strip])
    })

    @backdrop_gamuts[at] = shades
    for colors in @pen[at].colors { shades.add_strip(colors) }
    @gamuts[at] = shades
  })
}

// If there are too few colors, the first one fills the rest of the strip.
inline fn first_strip(row: [Color]) -> Colors {
  var colors = [row[0].bits; strip_width]
  if row.size >= strip_width {
    for k in 0..strip_width { colors[k] = row[k].bits }
  } else {
    for k, pixel in row { colors[k] = pixel.bits }
  }

  colors
}

// Where the pen is translucent, the ground shows a mixture of two of these colors.
pub inline fn Ground.gamut(self, here: Tile) -> read Gamut { @gamuts[here.index(@across)] }

// Calls `visit` with the ground's colors in each of the given strips of a tile.
pub inline fn Ground.each_strip(self, here: Tile, strips: u32, visit: fn(Strip, Colors)) {
  backdrop = @backdrop[here.index(@across)]
  marks = @pen[here.index(@across)]
  tile.each_strip(strips & ~marks.strips, strip => visit(strip, backdrop[strip]))
  tile.each_strip(strips & marks.strips, strip => {
    visit(strip, color.strip_over_opaque(marks.colors[marks.place_of(strip)], backdrop[strip]))
  })
}

pub fn Ground.clear_pen(edit self) {
  for edit marks in @pen { marks = Marks {} }
  @gamuts.copy_from(@backdrop_gamuts)
}

pub simd fn Ground.draw_line(edit self, line: Stroke, ink: Color) {
  area = line.area(@bounds)
  for y in area.top..area.bottom {
    span = line.span(y, area)
    for x in span.start / strip_width * strip_width..span.end by strip_width {
      (first, end) = (i32(span.start - x), i32(span.end - x))
      var inks = [u32(0); strip_width]
      for k in 0..strip_width {
        inks[k] = if (first <= i32(k)) & (i32(k) < end) { ink.bits } else { 0 }
      }

      @mark(Tile.around(x, y), tile.strip_around(x, y), inks)
    }
  }
}

pub simd fn Ground.stamp(edit self, sprite: Sprite) {
  tile.each_in(sprite.tiles, here => {
    shown = sprite.silhouette(here).shown
    var scratch = tile.blank
    sprite.each_strip(here, shown, edit scratch, (strip, inks) => @mark(here, strip, inks))
  })
}

inline fn Ground.mark(edit self, here: Tile, strip: Strip, inks: Colors) {
  at = here.index(@across)
  edit marks = @pen[at]
  place = marks.place_of(strip)
  if (marks.strips & (u32(1) << strip)) != 0 {
    marks.colors[place] = color.strip_over(inks, marks.colors[place])
  } else {
    marks.strips |= u32(1) << strip
    marks.colors.insert(place, inks)
  }

  @gamuts[at].add_strip(marks.colors[place])
}

inline fn Marks.place_of(self, strip: Strip) -> Int {
  (@strips & ((u32(1) << strip) - 1)).count_ones()
}
