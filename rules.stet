// The rules of NOTES.md, in its order, stated about the calls that a program makes and the pictures
// that it gets. Each is followed by the terms that it uses. Their lemmas are in proofs/rules.stet.
//
// Two rules aren't here. The compiler enforces rule 3, and rule 11 is only tested.

part of touching

// ---- Answers, contacts and highlights ----

// Rule 1: a sprite's answer and its contact go by the stage as it's drawn without the sprite, under
// just its opaque pixels that ask. It's proved for any Wanted, and so for a Color and for a Query.
pub proof fn answer_agrees_with_drawing<W: Wanted>(stage: Stage, id: SpriteId, wanted: W) {
  claim if stage.render_without(id) returns picture
      and stage.is_touching(id, wanted) returns answer {
    answer == any pixel: Pixel { stage.is_found_under(id, wanted.query(), picture, pixel) }
  }

  claim if stage.render_without(id) returns picture and stage.contact(id, wanted) returns contact {
    every pixel: Pixel {
      runs.have(contact, pixel) == stage.is_found_under(id, wanted.query(), picture, pixel)
    }
  }
}

spec fn Stage.is_found_under(
  self,
  id: SpriteId,
  wanted: Query,
  picture: Image,
  pixel: Pixel,
) -> Bool {
  @asks_at(id, wanted, pixel)
    and picture.get(pixel.x, pixel.y) is some(seen)
    and is_sought(wanted, seen)
}

// Rule 1: the code calls `query` too, so this says what it has to mean. A Query is taken as it is,
// and a Color asks for exactly that color, under any of the sprite's opaque pixels.
pub proof fn questions_mean_what_they_say(
  stage: Stage,
  id: SpriteId,
  options: Query,
  plain: Color,
) {
  claim options.query() == options
  claim if stage.render_without(id) returns picture {
    every pixel: Pixel {
      stage.is_found_under(id, plain.query(), picture, pixel)
        == (stage.sprite(id).color_at(pixel).is_opaque() and picture.get(pixel.x, pixel.y) == plain)
    }
  }
}

// Rule 1: a query with no options has the contact of its plain color.
pub proof fn no_options_change_nothing(stage: Stage, id: SpriteId, wanted: Color) {
  claim if stage.contact(id, wanted) returns plain
      and stage.contact(id, Query { color: wanted, tolerance: 0 }) returns contact {
    every pixel: Pixel { runs.have(contact, pixel) == runs.have(plain, pixel) }
  }
}

// Rule 1: a sprite never touches itself. With no other sprite at a pixel, it can only touch the
// backdrop and the pen there, whatever its own colors are.
pub proof fn sprite_never_touches_itself(stage: Stage, id: SpriteId, wanted: Query) {
  claim every pixel: Pixel {
    if stage.touches(id, wanted, pixel) and stage.others_are_below(id, 0, pixel) {
      is_sought(wanted, stage.ground.color_at(pixel))
    }
  } by {
    only_others_paint(stage, id, 0, pixel)
  }
}

// Rule 1: where another sprite is opaque, isn't faded and has no third one in front of it, only its
// own color can be touched, whatever is behind it.
pub proof fn hidden_color_is_not_touched(stage: Stage, id: SpriteId, lid: SpriteId, wanted: Query) {
  require lid != id, stage.has(lid), stage.sprite(lid).is_visible

  spec cover = stage.sprite(lid)
  claim every pixel: Pixel {
    if cover.color_at(pixel).is_opaque()
        and cover.opacity == 255
        and stage.others_are_below(id, cover.layer + 1, pixel)
        and stage.touches(id, wanted, pixel) {
      is_sought(wanted, cover.color_at(pixel))
    }
  } by {
    only_others_paint(stage, id, cover.layer + 1, pixel)
    prove stage.scene(id.key).ink(cover.layer, pixel) == cover.ink_at(pixel)
  }
}

// Whether each sprite that shows at a pixel, apart from this one, is in a layer below `level`.
spec fn Stage.others_are_below(self, id: SpriteId, level: Int, pixel: Pixel) -> Bool {
  every key: Id<Sprite> {
    if key != id.key and @layers.sprites.has(key) {
      other = @layers.sprites.at(key)
      other.layer < level or not other.is_visible or other.color_at(pixel).is_clear()
    }
  }
}

// Rule 2: an opaque highlight is on every pixel of the contact, and the rest is the usual drawing.
pub proof fn highlight_is_the_contact<W: Wanted>(
  stage: Stage,
  id: SpriteId,
  wanted: W,
  highlight: Color,
) {
  require stage.has(id), highlight.is_opaque()
  claim if stage.render() returns usual
      and stage.contact(id, wanted) returns contact
      and stage.render_contact(id, wanted, highlight) returns picture {
    every pixel: Pixel {
      picture.get(pixel.x, pixel.y)
        == if runs.have(contact, pixel) { some(highlight) } else { usual.get(pixel.x, pixel.y) }
    }
  }
}

// ---- A query's options ----

// Rule 4: raising either tolerance never loses a pixel of the contact with a color.
pub proof fn tolerance_loses_nothing(
  stage: Stage,
  id: SpriteId,
  strict: Query,
  tolerance: Int,
  own_tolerance: Int,
) {
  require not strict.is_anything_but
  require strict.tolerance <= tolerance, strict.own_tolerance <= own_tolerance
  claim if stage.contact(id, strict) returns before
      and stage.contact(id, Query { ..strict, tolerance, own_tolerance }) returns after {
    every pixel: Pixel {
      if runs.have(before, pixel) { runs.have(after, pixel) }
    }
  }
}

// Rule 5: a pixel that asks is in just one of the contacts with a color and with anything but it.
// Any other pixel, such as one that's off the stage, is in neither.
pub proof fn anything_but_is_the_rest(stage: Stage, id: SpriteId, wanted: Query) {
  claim if stage.contact(id, Query { ..wanted, is_anything_but: false }) returns on
      and stage.contact(id, Query { ..wanted, is_anything_but: true }) returns off {
    every pixel: Pixel {
      is_asking = pixel.is_in(stage.ground.bounds) and stage.asks_at(id, wanted, pixel)
      Int(runs.have(on, pixel)) + Int(runs.have(off, pixel)) == Int(is_asking)
    }
  }
}

// ---- Fading ----

// Rule 6: a faded sprite is drawn as it would be unfaded, in a costume that was faded by hand. It
// has the same ink too, which is what `stamp` claims to paint.
pub proof fn fade_is_a_faded_picture(stage: Stage, by_hand: Stage, id: SpriteId, outfit: Costume) {
  require stage.has(id), by_hand.alters_only(stage, id)

  spec faded = stage.sprite(id)

  require by_hand.names(id, outfit, faded.pose, faded.is_visible, 255),
    is_faded_by_hand(outfit, faded)
  require faded.is_placed(), by_hand.sprite(id).is_placed()

  claim every pixel: Pixel { by_hand.sprite(id).ink_at(pixel) == faded.ink_at(pixel) }
  claim if stage.render() returns drawn and by_hand.render() returns expected {
    is_same_picture(drawn, expected)
  }

  prove every pixel: Pixel { by_hand.sprite(id).ink_at(pixel) == faded.ink_at(pixel) } by {
    inks_agree(faded, by_hand.sprite(id), pixel)
  }

  prove every pixel: Pixel {
    by_hand.scene(none).color_at(pixel) == stage.scene(none).color_at(pixel)
  } by {
    stages_look_alike(stage, by_hand, id, none, pixel)
  }
}

// Whether a costume has the same size and center as a sprite's, and its picture already faded.
spec fn is_faded_by_hand(outfit: Costume, faded: Sprite) -> Bool {
  outfit.has_frame_of(faded.costume) and every y in 0..outfit.height() {
    every x in 0..outfit.width() {
      is_faded(outfit.source().color_at(x, y), faded.costume.source().color_at(x, y), faded.opacity)
    }
  }
}

// Whether a color is another one, faded. This is the README's rule, and no code calls it.
spec fn is_faded(shade: Color, original: Color, opacity: Int) -> Bool {
  shade.red() == original.red()
    and shade.green() == original.green()
    and shade.blue() == original.blue()
    and -255 < 2 * (255 * shade.alpha() - original.alpha() * opacity) < 255
}

spec fn is_same_picture(a: Image, b: Image) -> Bool {
  every pixel: Pixel { a.get(pixel.x, pixel.y) == b.get(pixel.x, pixel.y) }
}

// Rule 7: fading a sprite changes none of its answers or contacts.
pub proof fn fade_changes_no_answer(before: Stage, after: Stage, id: SpriteId, wanted: Query) {
  require after.fades_only(before, id)
  claim if before.is_touching(id, wanted) returns was
      and after.is_touching(id, wanted) returns now {
    now == was
  }

  claim if before.contact(id, wanted) returns was and after.contact(id, wanted) returns now {
    every pixel: Pixel { runs.have(now, pixel) == runs.have(was, pixel) }
  }

  prove every pixel: Pixel {
    after.touches(id, wanted, pixel) == before.touches(id, wanted, pixel)
  } by {
    stages_look_alike(before, after, id, id.key, pixel)
  }
}

// Whether `set_opacity` could have made this stage from the other.
spec fn Stage.fades_only(self, before: Stage, id: SpriteId) -> Bool {
  if not before.has(id) or not @has(id) { return false }
  was = before.sprite(id)
  @names(id, was.costume, was.pose, was.is_visible, @sprite(id).opacity)
    and @alters_only(before, id)
}

// Rule 8: a stage has no memory of fades. If two have the same backdrop and pen layer, and their
// sprites read back the same, they give the same drawing, answers and contacts.
pub proof fn fade_leaves_no_trace(unfaded: Stage, restored: Stage, id: SpriteId, wanted: Query) {
  require restored.alters_only(unfaded, id), restored.keeps(unfaded, id)
  claim if unfaded.render() returns was and restored.render() returns now {
    is_same_picture(now, was)
  }

  claim if unfaded.is_touching(id, wanted) returns was
      and restored.is_touching(id, wanted) returns now {
    now == was
  }

  claim if unfaded.contact(id, wanted) returns was and restored.contact(id, wanted) returns now {
    every pixel: Pixel { runs.have(now, pixel) == runs.have(was, pixel) }
  }

  if unfaded.has(id) { fade_changes_no_answer(unfaded, restored, id, wanted) }
  prove every pixel: Pixel {
    restored.scene(none).color_at(pixel) == unfaded.scene(none).color_at(pixel)
  } by {
    stages_look_alike(unfaded, restored, id, none, pixel)
  }
}

// ---- The pen ----

// Rule 9: a hair's difference from a whole or a half position gives the same line, which is all
// that `draw_line` goes by.
pub proof fn hair_moves_no_line(from: Point, to: Point, start: Point, end: Point, width: Int) {
  require are_alike(from.x, start.x), are_alike(from.y, start.y)
  require are_alike(to.x, end.x), are_alike(to.y, end.y)
  claim if Stroke.between(from, to, width) is some(line)
      and Stroke.between(start, end, width) is some(other) {
    identical(line, other)
  }
}

// Whether two coordinates are the same, or are both a hair from one whole or half number. The
// prover's own room for rounding keeps this just short of 2^-17, so that last sliver is only
// tested.
spec fn are_alike(a: F64, b: F64) -> Bool {
  identical(a, b) or any halves in -2_000_000_000..=2_000_000_000 {
    (a - F64(halves) / 2.0).abs() <= 0.000007 and (b - F64(halves) / 2.0).abs() <= 0.000007
  }
}

// Rule 10: 255 coats or more leave exactly the ink's color, opaque, whatever was there before.
pub proof fn coats_reach_their_ink(stages: [Stage], ink: Color) {
  require stages.size > 255, ink.alpha() > 0

  spec (last, solid) = (stages[stages.size - 1], Color.rgb(ink.red(), ink.green(), ink.blue()))
  claim every pixel: Pixel {
    if are_coats(stages, pixel, ink) {
      last.ground.pen_at(pixel) == solid and last.ground.color_at(pixel) == solid
    }
  } by {
    each_coat_gets_nearer(stages, pixel, ink, stages.size - 1)
  }
}

// Whether `draw_line` or `stamp` could have made each stage from the one before, by painting a
// pixel with this ink.
spec fn are_coats(stages: [Stage], pixel: Pixel, ink: Color) -> Bool {
  every n in 1..stages.size {
    pixel.is_in(stages[n].ground.bounds)
      and stages[n].ground.is_inked(stages[n - 1].ground, pixel, ink)
  }
}

// ---- Refusals ----

// Rule 12: the calls' own claims say that they refuse just what isn't in range. These are the
// ranges, in the README's numbers and not the code's, so that a slip in a limit can't change both.
pub proof fn ranges_are_as_documented(point: Point, pose: Pose, wanted: Query) {
  claim point.is_in_range() == (-1e9 <= point.x <= 1e9 and -1e9 <= point.y <= 1e9)
  claim pose.is_in_range()
    == (-1e9 <= pose.x <= 1e9
      and -1e9 <= pose.y <= 1e9
      and pose.degrees.is_finite()
      and 0.0 <= pose.size <= 16_384.0)
  claim wanted.is_in_range() == (0 <= wanted.tolerance <= 255 and 0 <= wanted.own_tolerance <= 255)
}
