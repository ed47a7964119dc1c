// The lemmas that the proofs of rules.stet use.

part of touching

proof fn only_others_paint(stage: Stage, id: SpriteId, level: Int, pixel: Pixel) {
  require 0 <= level <= stage.sprite_count(), stage.others_are_below(id, level, pixel)
  claim stage.scene(id.key).color_at(pixel) == stage.scene(id.key).seen_below(level, pixel)

  scene.clear_layers_change_nothing(stage.scene(id.key), level, stage.sprite_count(), pixel)
}

proof fn inks_agree(faded: Sprite, by_hand: Sprite, pixel: Pixel) {
  require is_faded_by_hand(by_hand.costume, faded), by_hand.opacity == 255
  require identical(by_hand.pose, faded.pose), by_hand.stage == faded.stage
  require faded.is_placed(), by_hand.is_placed()
  claim by_hand.ink_at(pixel) == faded.ink_at(pixel)

  sprite.same_frame_shows_same_texel(faded, by_hand, pixel)
  sprite.same_frame_shows_same_texel(by_hand, faded, pixel)
  texels_agree(faded, by_hand.costume, faded.texel_x(pixel), faded.texel_y(pixel))
  texels_agree(faded, by_hand.costume, by_hand.texel_x(pixel), by_hand.texel_y(pixel))
}

proof fn texels_agree(faded: Sprite, outfit: Costume, x: Int, y: Int) {
  require is_faded_by_hand(outfit, faded)

  spec (shade, original) = (outfit.source().color_at(x, y), faded.costume.source().color_at(x, y))
  claim shade.faded(255) == original.faded(faded.opacity)
}

// A change to one sprite can't be seen where that sprite paints as it did, or is left out.
proof fn stages_look_alike(
  before: Stage,
  after: Stage,
  id: SpriteId,
  left_out: Id<Sprite>?,
  pixel: Pixel,
) {
  require after.alters_only(before, id),
    after.layers.paints_as(before.layers, id.key, pixel, left_out)
  claim after.scene(left_out).color_at(pixel) == before.scene(left_out).color_at(pixel)

  prove every key: Id<Sprite> { after.layers.paints_as(before.layers, key, pixel, left_out) } by {
    other = SpriteId { key }
    prove other == id or after.keeps(before, other)
  }

  scene.same_inks_look_alike(
    before.scene(left_out),
    after.scene(left_out),
    before.sprite_count(),
    pixel,
  )
}

proof fn each_coat_gets_nearer(stages: [Stage], pixel: Pixel, ink: Color, count: Int) {
  require 0 <= count < stages.size, are_coats(stages, pixel, ink), ink.alpha() > 0
  claim stages[count].ground.pen_at(pixel).steps_to(ink) <= max(255 - count, 0)
  decreases count

  if count > 0 { each_coat_gets_nearer(stages, pixel, ink, count - 1) }
}
