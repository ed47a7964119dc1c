// Works out the colors that the stage shows, for any of a tile's pixels. It goes through the
// sprites from front to back, so that nothing is sampled where it's hidden.

import idmap { Id }
import cpu/simd512
import ./color { Color }
import ./ground { Ground }
import ./image { Image }
import ./layers { Layers }
import ./sprite { Sprite }
import ./tile { Mask, Pixels, Tile, strip_width }

// `pixels` has the colors from the last call of `paint`.
pub type Painter { pub readonly pixels: Pixels, scratch: Pixels, exposures: List<Exposure> }

// The pixels where a sprite can be seen, perhaps through others.
type Exposure { key: Id<Sprite>, mask: Mask }

pub inline fn Painter.new() -> Painter {
  Painter { pixels: tile.blank, scratch: tile.blank, exposures: [] }
}

// Finds the colors of the pixels in `mask`, without the sprite whose key is `left_out`. The rest
// of `pixels` then means nothing.
pub simd fn Painter.paint(
  edit self,
  ground: Ground,
  layers: Layers,
  here: Tile,
  mask: Mask,
  left_out: Id<Sprite>?,
) {
  simd512.enable()
  var open = copy mask
  @exposures.clear()
  layers.front_to_back(here, (key, _, silhouette) => {
    if key == left_out { return true }
    seen = tile.both(open, silhouette.shown)
    open = tile.without(open, silhouette.opaque)
    if not tile.is_empty(seen) { @exposures.push(Exposure { key, mask: seen }) }
    not tile.is_empty(open)
  })

  // Mixing rounds, so it has to go from back to front.
  ground.read_strips(here, tile.strips_of(open), edit @pixels)
  for exposure in reverse @exposures {
    layers.sprites.at(exposure.key).sample(here, exposure.mask, edit @scratch)
    for strip in tile.strips_in(tile.strips_of(exposure.mask)) {
      colors = tile.masked(@scratch, exposure.mask, strip)
      @pixels[strip] = color.strip_over_opaque(colors, @pixels[strip])
    }
  }
}

// Draws the whole stage, without the sprite whose key is `left_out`.
pub simd fn render(ground: Ground, layers: Layers, left_out: Id<Sprite>?) -> Image {
  bounds = ground.bounds
  var picture = Image.filled(bounds.right, bounds.bottom, color.clear), painter = Painter()
  for here in tile.tiles_in(tile.covering(bounds)) {
    mask = here.mask(bounds)
    painter.paint(ground, layers, here, mask, left_out)
    for strip in tile.strips_in(tile.strips_of(mask)) {
      (x, y) = here.start_of(strip)
      edit row = picture.row(y)[x..]
      if row.size >= strip_width {
        for k in 0..strip_width { row[k] = Color.of_bits(painter.pixels[strip][k]) }
      } else {
        for k in 0..row.size { row[k] = Color.of_bits(painter.pixels[strip][k]) }
      }
    }
  }

  picture
}
