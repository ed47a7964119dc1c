// The colors that a question counts as a match.

import masks
import ./color { Color }
import ./tile { Colors, Mask, Pixel, Pixels, strip_width }

// The opaque colors that are near this one, or else all those that aren't.
pub data Shades { color: Color, tolerance: u8 = 0, is_anything_but: Bool = false }

pub spec fn Shades.has(self, shade: Color) -> Bool {
  shade.is_opaque() and @is_near(shade) != @is_anything_but
}

// Nothing is near a color that isn't opaque. The shade's own alpha is ignored.
pub spec fn Shades.is_near(self, shade: Color) -> Bool {
  @color.is_opaque()
    and -@tolerance <= shade.red() - @color.red() <= @tolerance
    and -@tolerance <= shade.green() - @color.green() <= @tolerance
    and -@tolerance <= shade.blue() - @color.blue() <= @tolerance
}

pub inline fn Shades.is_empty(self) -> Bool {
  claim if result {
    every shade: Color { not @has(shade) }
  }

  not @color.is_opaque() and not @is_anything_but
}

// Returns the one color that matches, if there are no options.
pub inline fn Shades.only_color(self) -> Color? {
  claim if result is some(only) {
    every shade: Color { @has(shade) == (shade == only and only.is_opaque()) }
  }

  if @tolerance == 0 and not @is_anything_but { @color } else { none }
}

// Returns those of the mask's pixels whose colors match.
pub inline fn Shades.matches(self, pixels: Pixels, mask: Mask) -> Mask {
  claim every pixel: Pixel {
    tile.has(result, pixel) == (tile.has(mask, pixel) and @has(tile.color_in(pixels, pixel)))
  }

  var found = tile.no_pixels
  for strip in tile.strips_in(tile.strips_of(mask)) {
    invariant every pixel: Pixel {
      tile.has(found, pixel)
        == (tile.has(mask, pixel)
          and not _rest.has(pixel.strip())
          and @has(tile.color_in(pixels, pixel)))
    }

    tile.add_part(edit found, strip, @matches_in_strip(pixels[strip]) & tile.part_in(mask, strip))
  }

  found
}

inline fn Shades.matches_in_strip(self, colors: Colors) -> u16 {
  claim every k in 0..strip_width { has_bit(result, k) == @has(Color.of_bits(colors[k])) }

  if @only_color() is some(only) and only.is_opaque() {
    return masks.bitmask_x16(k => colors[k] == only.bits)
  }

  masks.bitmask_x16(k => {
    shade = Color.of_bits(colors[k])
    is_near = @color.is_opaque() & (widest_gap(shade, @color) <= @tolerance)
    shade.is_opaque() & (is_near != @is_anything_but)
  })
}

inline fn widest_gap(a: Color, b: Color) -> u32 {
  max(gap(a.red(), b.red()), max(gap(a.green(), b.green()), gap(a.blue(), b.blue())))
}

inline fn gap(a: u8, b: u8) -> u32 { (i32(a) - i32(b)).abs() }
