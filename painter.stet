// Works out the colors that the stage shows, for any of a tile's pixels. It goes through the
// sprites from front to back, so that nothing is sampled where it's hidden.

part proofs/painter

import idmap { Id }
import cpu/simd512
import ./color { Color }
import ./geometry { Rect }
import ./image { Image }
import ./scene { Scene, clear_layers_change_nothing }
import ./sprite { Sprite }
import ./tile { Mask, Pixel, Pixels, Tile, strip_count }

// `pixels` has the colors from the last call of `paint`.
pub type Painter { pub readonly pixels: Pixels, scratch: Pixels, exposures: List<Exposure> }

// The pixels where a sprite can be seen, perhaps through others.
type Exposure { key: Id<Sprite>, mask: Mask }

pub inline fn Painter.new() -> Painter {
  Painter { pixels: tile.blank, scratch: tile.blank, exposures: [] }
}

// Whether a pixel is on the stage, in a tile, and in the mask there.
pub spec fn is_wanted(scene: Scene, here: Tile, mask: Mask, pixel: Pixel) -> Bool {
  pixel.is_in(scene.ground.bounds) and pixel.tile() == here and tile.has(mask, pixel)
}

// Finds the colors of the pixels in `mask`. The rest of `pixels` then means nothing.
pub simd fn Painter.paint(edit self, scene: Scene, here: Tile, mask: Mask) {
  proved require here.is_in(tile.covering(scene.ground.bounds))
  claim every pixel: Pixel {
    if is_wanted(scene, here, mask, pixel) {
      tile.color_in(@pixels, pixel) == scene.color_at(pixel)
    }
  }

  simd512.enable()
  open = expose(scene, here, mask, edit @exposures)

  // Mixing rounds, so it has to go from back to front.
  scene.ground.read_strips(here, tile.strips_of(open), edit @pixels)
  for at, exposure in reverse @exposures {
    invariant every pixel: Pixel {
      if is_wanted(scene, here, mask, pixel) {
        leads_to_color(scene, @exposures[..at], pixel, tile.color_in(@pixels, pixel))
      }
    }

    spec before = @pixels
    lay_over(
      scene.layers.sprites.at(exposure.key),
      here,
      exposure.mask,
      edit @scratch,
      edit @pixels,
    )
    prove every pixel: Pixel {
      if is_wanted(scene, here, mask, pixel) {
        leads_to_color(scene, @exposures[..at], pixel, tile.color_in(@pixels, pixel))
      }
    } by {
      painting_leads_on(
        scene,
        @exposures[..at + 1],
        pixel,
        tile.color_in(before, pixel),
        tile.color_in(@pixels, pixel),
      )
    }
  }
}

// Lists the sprites that can be seen in the mask, from front to back. Returns the pixels where the
// ground can be seen too.
inline fn expose(scene: Scene, here: Tile, mask: Mask, edit exposures: List<Exposure>) -> Mask {
  proved require here.is_in(tile.covering(scene.ground.bounds))
  claim is_exposed_to(scene, here, mask, exposures, result, 0) and are_shown(scene, here, exposures)

  var open = copy mask, walk = scene.layers.walk(here, scene.left_out)
  exposures.clear()
  loop {
    invariant walk.is_of(scene.layers, here, scene.left_out) and are_shown(scene, here, exposures)

    // The exposures so far give each pixel its color, with the lower layers where it's still open.
    invariant is_exposed_to(scene, here, mask, exposures, open, walk.level)

    spec (above, earlier, was_open) = (walk.level, exposures, open)
    met = walk.next() else {
      proof blank_layers_are_passed(scene, here, mask, exposures, open, 0, above)
      return open
    }

    proof blank_layers_are_passed(scene, here, mask, exposures, open, walk.level + 1, above)
    seen = tile.both(open, met.drawn.shown)
    open = tile.without(open, met.drawn.opaque)
    if not tile.is_empty(seen) { exposures.push(Exposure { key: met.key, mask: seen }) }
    prove every pixel: Pixel {
      if is_wanted(scene, here, mask, pixel) {
        is_exposed_at(scene, exposures, open, walk.level, pixel)
      }
    } by {
      prove is_exposed_at(scene, earlier, was_open, walk.level + 1, pixel)
      layer_is_passed(
        scene,
        earlier,
        Exposure { key: met.key, mask: seen },
        was_open,
        open,
        walk.level,
        pixel,
      )
    }

    if tile.is_empty(open) { return open }
  }
}

// Paints a sprite over the mask's pixels.
inline fn lay_over(
  sprite: Sprite,
  here: Tile,
  mask: Mask,
  edit scratch: Pixels,
  edit pixels: Pixels,
) {
  proved require sprite.shows_all(here, mask)
  claim every pixel: Pixel {
    if pixel.tile() == here {
      is_laid(sprite, mask, pixel, tile.color_in(old pixels, pixel), tile.color_in(pixels, pixel))
    }
  }

  sprite.sample_ink(here, mask, edit scratch)
  for strip in tile.strips_in(tile.strips_of(mask)) {
    invariant every pixel: Pixel {
      (before, after) = (tile.color_in(old pixels, pixel), tile.color_in(pixels, pixel))
      if _rest.has(pixel.strip()) {
        after == before
      } else {
        pixel.tile() != here or is_laid(sprite, mask, pixel, before, after)
      }
    }

    pixels[strip] = color.strip_over_opaque(tile.masked(scratch, mask, strip), pixels[strip])
  }
}

// Draws the whole scene.
pub simd fn render(scene: Scene) -> Image {
  claim scene.is_drawn_in(result)

  bounds = scene.ground.bounds
  var picture = Image.filled(bounds.right, bounds.bottom, color.clear), painter = Painter()
  for here in tile.tiles_in(tile.covering(bounds)) {
    invariant every pixel: Pixel {
      if pixel.is_in(bounds) and not _rest.has(pixel.tile()) {
        picture.at(pixel) == scene.color_at(pixel)
      }
    }

    painter.paint(scene, here, here.mask(bounds))
    copy_tile(painter.pixels, here, edit picture)
  }

  picture
}

inline fn copy_tile(pixels: Pixels, here: Tile, edit picture: Image) {
  spec bounds = Rect.of_image(old picture)
  claim Rect.of_image(picture) == bounds
  claim every pixel: Pixel {
    if pixel.is_in(bounds) {
      picture.at(pixel)
        == if pixel.tile() == here { tile.color_in(pixels, pixel) } else { (old picture).at(pixel) }
    }
  }

  for strip in tile.strips_in(here.strips_on(Rect.of_image(picture))) {
    invariant every other in 0..strip_count {
      if _rest.has(other) { here.pixel_at(other, 0).is_in(bounds) }
    }

    invariant every pixel: Pixel {
      is_done = pixel.tile() == here and not _rest.has(pixel.strip())
      if pixel.is_in(bounds) {
        picture.at(pixel)
          == if is_done { tile.color_in(pixels, pixel) } else { (old picture).at(pixel) }
      }
    }

    (x, y) = here.start_of(strip)
    picture.write_strip(x, y, pixels[strip])
  }
}
