// The stage as it's drawn or asked about, and the plain rule for the color of each of its pixels.
// Drawings and answers are proved to follow that rule, which knows nothing of tiles or shortcuts.

import idmap { Id }
import ./color { Color }
import ./geometry { Rect }
import ./ground { Ground }
import ./image { Image }
import ./layers { Layers }
import ./sprite { Sprite }
import ./tile { Pixel }

pub type Scene {
  pub readonly ground: read Ground,
  pub readonly layers: read Layers,
  pub readonly left_out: Id<Sprite>?,
}
  claim @ground.bounds == @layers.bounds and @ground.is_opaque() and @layers.is_current()

pub inline fn Scene.new(ground: Ground, layers: Layers, left_out: Id<Sprite>?) -> Scene {
  proved require ground.bounds == layers.bounds, ground.is_opaque(), layers.is_current()

  Scene { ground, layers, left_out }
}

pub spec fn Scene.color_at(self, pixel: Pixel) -> Color {
  @seen_below(@layers.sprites.size(), pixel)
}

pub spec fn Scene.is_drawn_in(self, picture: Image) -> Bool {
  Rect.of_image(picture) == @ground.bounds and every pixel: Pixel {
    if pixel.is_in(@ground.bounds) { picture.at(pixel) == @color_at(pixel) }
  }
}

// The color that's left by painting each layer below `level` on the ground, from back to front.
pub spec fn Scene.seen_below(self, level: Int, pixel: Pixel) -> Color {
  claim result.is_opaque()

  if level <= 0 { return @ground.color_at(pixel) }
  @ink(level - 1, pixel).over_opaque(@seen_below(level - 1, pixel))
}

pub spec fn Scene.ink(self, layer: Int, pixel: Pixel) -> Color {
  @layers.ink(layer, pixel, @left_out)
}

pub proof fn clear_layers_change_nothing(scene: Scene, low: Int, high: Int, pixel: Pixel) {
  require 0 <= low <= high, every layer in low..high { scene.ink(layer, pixel).is_clear() }
  claim scene.seen_below(high, pixel) == scene.seen_below(low, pixel)
  decreases high - low

  if low < high { clear_layers_change_nothing(scene, low, high - 1, pixel) }
}

pub proof fn same_inks_look_alike(a: Scene, b: Scene, level: Int, pixel: Pixel) {
  require a.ground.color_at(pixel) == b.ground.color_at(pixel), a.left_out == b.left_out
  require b.layers.paints_like(a.layers, pixel, a.left_out)
  claim a.seen_below(level, pixel) == b.seen_below(level, pixel)
  decreases level

  if level > 0 {
    same_inks_look_alike(a, b, level - 1, pixel)
    prove a.ink(level - 1, pixel) == b.ink(level - 1, pixel)
  }
}
