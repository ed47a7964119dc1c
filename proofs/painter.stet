// Why painting only what can be seen gives the same colors as painting every layer.

part of painter

spec fn are_shown(scene: Scene, here: Tile, exposures: [Exposure]) -> Bool {
  every exposure in exposures {
    scene.layers.sprites.has(exposure.key)
      and scene.layers.sprites.at(exposure.key).shows_all(here, exposure.mask)
  }
}

// What an exposure makes of the color below it. None stands for a color that isn't known.
spec fn Exposure.over(self, scene: Scene, pixel: Pixel, below: Color?) -> Color? {
  if not tile.has(@mask, pixel) { return below }
  if not scene.layers.sprites.has(@key) { return none }

  ink = scene.layers.sprites.at(@key).ink_at(pixel)
  if ink.is_opaque() { ink } else { ink.over_opaque(try below) }
}

// What all of them make of it, from back to front.
spec fn blend(scene: Scene, exposures: [Exposure], pixel: Pixel, below: Color?) -> Color? {
  last = exposures.last() else return below
  blend(scene, exposures[..exposures.size - 1], pixel, last.over(scene, pixel, below))
}

// Whether the exposures give a pixel its color, from the layers below `level` if it's still open,
// and otherwise from nothing.
spec fn is_exposed_at(
  scene: Scene,
  exposures: [Exposure],
  open: Mask,
  level: Int,
  pixel: Pixel,
) -> Bool {
  below = if tile.has(open, pixel) { some(scene.seen_below(level, pixel)) } else { none }
  blend(scene, exposures, pixel, below) == scene.color_at(pixel)
}

spec fn is_exposed_to(
  scene: Scene,
  here: Tile,
  mask: Mask,
  exposures: [Exposure],
  open: Mask,
  level: Int,
) -> Bool {
  every pixel: Pixel {
    if is_wanted(scene, here, mask, pixel) { is_exposed_at(scene, exposures, open, level, pixel) }
  }
}

proof fn blank_layers_are_passed(
  scene: Scene,
  here: Tile,
  mask: Mask,
  exposures: [Exposure],
  open: Mask,
  low: Int,
  high: Int,
) {
  require 0 <= low <= high, scene.layers.are_blank(here, scene.left_out, low, high)
  require is_exposed_to(scene, here, mask, exposures, open, high)
  claim is_exposed_to(scene, here, mask, exposures, open, low)

  prove every pixel: Pixel {
    if pixel.tile() == here {
      scene.seen_below(high, pixel) == scene.seen_below(low, pixel)
    }
  } by {
    clear_layers_change_nothing(scene, low, high, pixel)
  }
}

proof fn layer_is_passed(
  scene: Scene,
  earlier: [Exposure],
  exposure: Exposure,
  was_open: Mask,
  open: Mask,
  layer: Int,
  pixel: Pixel,
) {
  require 0 <= layer, is_exposed_at(scene, earlier, was_open, layer + 1, pixel)
  require scene.layers.sprites.has(exposure.key)

  spec ink = scene.ink(layer, pixel)

  require ink == scene.layers.sprites.at(exposure.key).ink_at(pixel)
  require tile.has(was_open, pixel) or not tile.has(exposure.mask, pixel)
  require ink.is_clear() or tile.has(exposure.mask, pixel) == tile.has(was_open, pixel)
  require tile.has(open, pixel) == (tile.has(was_open, pixel) and not ink.is_opaque())

  claim is_exposed_at(scene, earlier + [exposure], open, layer, pixel)
  claim tile.has(exposure.mask, pixel) or is_exposed_at(scene, earlier, open, layer, pixel)
}

// Whether painting the exposures on `below` will give a pixel its color.
spec fn leads_to_color(scene: Scene, exposures: [Exposure], pixel: Pixel, below: Color) -> Bool {
  blend(scene, exposures, pixel, none) == scene.color_at(pixel)
    or below.is_opaque() and blend(scene, exposures, pixel, below) == scene.color_at(pixel)
}

// What `lay_over` does to one pixel.
spec fn is_laid(sprite: Sprite, mask: Mask, pixel: Pixel, before: Color, after: Color) -> Bool {
  if not tile.has(mask, pixel) { return after == before or not before.is_opaque() }
  after == sprite.ink_at(pixel).over_opaque(before)
}

proof fn painting_leads_on(
  scene: Scene,
  exposures: [Exposure],
  pixel: Pixel,
  before: Color,
  after: Color,
) {
  require exposures.size > 0, leads_to_color(scene, exposures, pixel, before)

  spec last = exposures[exposures.size - 1]

  require scene.layers.sprites.has(last.key)
  require is_laid(scene.layers.sprites.at(last.key), last.mask, pixel, before, after)

  claim leads_to_color(scene, exposures[..exposures.size - 1], pixel, after)
}
