// Why the shortcuts never skip a pixel that touches.
//
// The argument follows one touching pixel down through the layers. In any direction where the tints
// above it fall short of the wanted color, what's below them has to go far enough, or their mixture
// would fall short too.

part of question

// Whether the target allows for all the mixtures in a tile.
spec fn Question.is_target(self, target: Target, here: Tile) -> Bool {
  here.is_in(tile.covering(@scene.ground.bounds))
    and target.wanted == @wanted
    and target.mixes > @scene.layers.depth(here)
}

// Whether what's seen below `level` could give the wanted color, behind tints that have this reach.
spec fn Question.could_give(
  self,
  tints: Directions,
  is_tinted: Bool,
  level: Int,
  pixel: Pixel,
) -> Bool {
  seen = @scene.seen_below(level, pixel)
  (is_tinted or @wanted.has(seen)) and gamut.reaches(seen, @wanted, tints, @inks_from(level, pixel))
}

spec fn Question.inks_from(self, level: Int, pixel: Pixel) -> Int {
  @scene.layers.inks_from(level, pixel, @asker)
}

spec fn Search.has_found(self, pixel: Pixel) -> Bool { @has_source and tile.has(@found, pixel) }

spec fn Question.is_pending(self, search: Search, level: Int, pixel: Pixel) -> Bool {
  tile.has(search.open, pixel)
    and @could_give(search.tints, tile.has(search.tinted, pixel), level, pixel)
}

// Whether a search has only the asker's opaque pixels, and has lost none that touch.
spec fn Question.is_sound(self, search: Search, here: Tile, level: Int) -> Bool {
  every pixel: Pixel {
    if pixel.tile() == here {
      (@is_opaque(pixel) or not tile.has(search.open, pixel) and not tile.has(search.found, pixel))
        and (not @touches(pixel) or search.has_found(pixel) or @is_pending(search, level, pixel))
    }
  }
}

// Whether a sound search has come down to the sprite that's met at this layer.
spec fn Question.is_at(
  self,
  met: Meeting,
  search: Search,
  here: Tile,
  target: Target,
  layer: Int,
) -> Bool {
  @is_target(target, here)
    and 0 <= layer < @scene.layers.sprites.size()
    and @scene.layers.is_met(met, here, @asker, layer)
    and @is_sound(search, here, layer + 1)
}

spec fn Search.has_closed(self, mask: Mask) -> Bool {
  every pixel: Pixel { not tile.has(@open, pixel) or not tile.has(mask, pixel) }
}

proof fn opaque_texels_are_sources(
  question: Question,
  search: Search,
  here: Tile,
  target: Target,
  met: Meeting,
  layer: Int,
) {
  require question.is_at(met, search, here, target, layer)

  spec (sprite, palette) = (question.scene.layers.sprites.at(met.key), met.costume.palette())
  claim every pixel: Pixel {
    if pixel.tile() == here
        and question.is_pending(search, layer + 1, pixel)
        and sprite.ink_at(pixel).is_opaque() {
      palette.is_source(
        sprite.color_at(pixel),
        sprite.texel_x(pixel),
        sprite.texel_y(pixel),
        target,
        search.tints,
      ) and (tile.has(search.tinted, pixel) or palette.may_have(question.wanted))
    }
  } by {
    opaque_ink_reaches(question, target, search, layer, pixel)
  }
}

proof fn soft_pixels_stay_pending(
  question: Question,
  before: Search,
  after: Search,
  here: Tile,
  target: Target,
  met: Meeting,
  layer: Int,
) {
  spec soft = tile.both(before.open, met.drawn.shown)
  spec added = if tile.is_empty(soft) { 0 } else { met.tints.reach(target) }

  require question.is_at(met, before, here, target, layer), before.has_closed(met.drawn.opaque)
  require after
    == Search { ..before, tinted: tile.either(before.tinted, soft), tints: before.tints | added }

  spec sprite = question.scene.layers.sprites.at(met.key)
  claim every pixel: Pixel {
    if pixel.tile() == here and question.is_pending(before, layer + 1, pixel) {
      question.is_pending(after, layer, pixel)
    }
  } by {
    sprite.is_in_palette(pixel)
    prove sprite.ink_at(pixel).is_clear() or target.is_beyond(sprite.color_at(pixel), added)
    gamut.fade_stays_short(target, sprite.color_at(pixel), sprite.opacity, added)
    tint_is_passed(
      question,
      target,
      before.tints,
      added,
      tile.has(before.tinted, pixel),
      layer,
      pixel,
    )
  }
}

proof fn blank_layers_are_passed(
  question: Question,
  search: Search,
  here: Tile,
  low: Int,
  high: Int,
) {
  require 0 <= low <= high, question.scene.layers.are_blank(here, question.asker, low, high)
  require question.is_sound(search, here, high)
  claim question.is_sound(search, here, low)

  prove every pixel: Pixel {
    if pixel.tile() == here and question.is_pending(search, high, pixel) {
      question.is_pending(search, low, pixel)
    }
  } by {
    scene.clear_layers_change_nothing(question.scene, low, high, pixel)
    layers.inks_only_grow(question.scene.layers, low, high, pixel, question.asker)
  }
}

proof fn tint_is_passed(
  question: Question,
  target: Target,
  tints: Directions,
  added: Directions,
  is_tinted: Bool,
  layer: Int,
  pixel: Pixel,
) {
  require question.is_target(target, pixel.tile()),
    0 <= layer < question.scene.layers.sprites.size()
  require question.could_give(tints, is_tinted, layer + 1, pixel)

  spec ink = question.scene.ink(layer, pixel)

  require ink.is_clear() or target.is_beyond(ink, added)

  claim question.could_give(tints | added, is_tinted or not ink.is_clear(), layer, pixel)

  (below, mixes) = (question.scene.seen_below(layer, pixel), question.inks_from(layer + 1, pixel))
  layers.inks_fit_depth(question.scene.layers, layer, pixel, question.asker)
  if not ink.is_clear() {
    what_is_below_reaches(target, ink, below, tints, added, mixes)
  }
}

proof fn what_is_below_reaches(
  target: Target,
  top: Color,
  below: Color,
  tints: Directions,
  added: Directions,
  mixes: Int,
) {
  require mixes < target.mixes, target.is_beyond(top, added)
  require gamut.reaches(top.over_opaque(below), target.wanted, tints, mixes)
  claim gamut.reaches(below, target.wanted, tints | added, mixes + 1)

  prove every k in 0..gamut.direction_count {
    if not has_bit32(added, k) and gamut.is_short(below, target.wanted, k, mixes + 1) {
      has_bit32(tints, k)
    }
  } by {
    gamut.mixture_is_short(top, below, target.wanted, k, mixes)
  }
}

proof fn opaque_ink_reaches(
  question: Question,
  target: Target,
  search: Search,
  layer: Int,
  pixel: Pixel,
) {
  require question.is_target(target, pixel.tile()),
    0 <= layer,
    question.is_pending(search, layer + 1, pixel)

  spec ink = question.scene.ink(layer, pixel)

  require ink.is_opaque()

  claim gamut.reaches(ink, target.wanted, search.tints, target.mixes)
  claim tile.has(search.tinted, pixel) or question.wanted.has(ink)

  prove question.scene.seen_below(layer + 1, pixel) == ink
  layers.inks_fit_depth(question.scene.layers, layer + 1, pixel, question.asker)
}

proof fn ground_has_the_rest(
  question: Question,
  target: Target,
  tints: Directions,
  is_tinted: Bool,
  pixel: Pixel,
) {
  require question.is_target(target, pixel.tile()), pixel.is_in(question.scene.ground.bounds)
  require question.could_give(tints, is_tinted, 0, pixel)

  spec on_ground = question.scene.ground.gamut(pixel.tile()).reach(target)
  claim (tints | on_ground) == all_directions and (is_tinted or on_ground == all_directions)

  layers.inks_fit_depth(question.scene.layers, 0, pixel, question.asker)
  prove question.scene.seen_below(0, pixel) == question.scene.ground.color_at(pixel)
  ground_reaches(question.scene, target, tints, question.inks_from(0, pixel), pixel)
  if not is_tinted { ground_reaches(question.scene, target, 0, 0, pixel) }
}

proof fn ground_reaches(view: Scene, target: Target, tints: Directions, mixes: Int, pixel: Pixel) {
  require pixel.is_in(view.ground.bounds), mixes < target.mixes
  require gamut.reaches(view.ground.color_at(pixel), target.wanted, tints, mixes)

  spec on_ground = view.ground.gamut(pixel.tile()).reach(target)
  claim (tints | on_ground) == all_directions

  (pen, backdrop) = (view.ground.pen_at(pixel), view.ground.backdrop_at(pixel))
  prove target.is_beyond(backdrop, on_ground)
  gamut.has_every_direction(tints, on_ground)
  if not pen.is_clear() {
    what_is_below_reaches(target, pen, backdrop, tints, on_ground, mixes)
  }
}

// A whole tile is skipped by taking every layer in it for a tint.
proof fn tile_has_every_direction(
  question: Question,
  target: Target,
  in_layers: Directions,
  pixel: Pixel,
) {
  require question.is_target(target, pixel.tile()), question.touches(pixel)
  require in_layers == question.scene.layers.reach(pixel.tile(), target)
  claim (question.scene.ground.gamut(pixel.tile()).reach(target) | in_layers) == all_directions

  layers_are_passed(question, target, in_layers, 0, pixel)
  ground_has_the_rest(question, target, in_layers, true, pixel)
}

proof fn layers_are_passed(
  question: Question,
  target: Target,
  in_layers: Directions,
  level: Int,
  pixel: Pixel,
) {
  spec count = question.scene.layers.sprites.size()

  require question.is_target(target, pixel.tile()), question.touches(pixel), 0 <= level <= count
  require in_layers == question.scene.layers.reach(pixel.tile(), target)

  claim question.could_give(in_layers, true, level, pixel)

  decreases count - level

  if level < count {
    layers_are_passed(question, target, in_layers, level + 1, pixel)
    layers.reach_has_ink(question.scene.layers, target, level, pixel, question.asker)
    tint_is_passed(question, target, in_layers, in_layers, true, level, pixel)
  }
}
