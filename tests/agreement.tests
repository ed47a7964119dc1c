// Makes the same random changes to the real stage and the plain one, and compares them.

import random { Rng }
import ../sketches { blue, white }
import ../touching { Color, Costume, Image, Point, Pose }
import ./generators { any_color, any_image, any_opacity, any_query, one_of, opaque_colors }
import ./plain { PlainStage }
import ./twins { Change, Outfit, Twins, any_twins }

test "the picture is the plain stage's after every change" (seed: u64) {
  var rng = random.new(seed)
  var twins = any_twins(edit rng)
  for _ in 0..6 {
    twins.change(edit rng)
    expect twins.real.render().pixels == twins.plain.render()
    for layer, sprite in twins.plain.sprites {
      expect twins.real.layer(sprite.id) == layer
      expect twins.real.opacity(sprite.id) == sprite.opacity
    }
  }
}

// Returns what the plain stage shows at each of the asker's opaque pixels, and none at the rest.
fn touched_by(stage: PlainStage, layer: Int) -> List<Color?> {
  var without = copy stage
  asker = without.sprites.remove(layer)
  picture = without.render()
  mine = stage.pixels_of(asker)
  List.filled_by(mine.size, at => if mine[at].alpha() == 255 { some(picture[at]) } else { none })
}

// Returns the usual colors, some that are touched however slightly, and some that are just shown.
fn colors_to_ask(edit rng: Rng, touched: [Color?], picture: Image) -> List<Color> {
  distinct = Set.of(touched.filter_map(seen => seen)).keys()
  usual = List.filled_by(opaque_colors.size, at => opaque_colors[at])
  usual
    + rng.sample(distinct, min(distinct.size, 8))
    + rng.sample(picture.pixels, 1)
    + [any_color(edit rng)]
}

test "every answer agrees with a plain drawing that leaves out the asker" (seed: u64) {
  var rng = random.new(seed)
  twins = any_twins(edit rng)
  before = twins.real.render()
  for layer, sprite in twins.plain.sprites {
    touched = touched_by(twins.plain, layer)
    without = twins.real.render_without(sprite.id)
    for at, seen in touched { expect seen is none or seen == without.pixels[at] }
    for wanted in colors_to_ask(edit rng, touched, before) {
      expect twins.real.is_touching(sprite.id, wanted) == touched.has(wanted)
    }
  }

  expect twins.real.render().pixels == before.pixels
}

test "the contact and its highlight are exactly the pixels that touch" (seed: u64) {
  var rng = random.new(seed)
  twins = any_twins(edit rng)
  before = twins.real.render()
  highlight = Color.rgb(1, 2, 3)
  for layer, sprite in twins.plain.sprites {
    touched = touched_by(twins.plain, layer)
    for wanted in rng.sample(colors_to_ask(edit rng, touched, before), 3) {
      var listed = List<Int>(), expected = List<Int>(), picture = copy before.pixels
      for run in twins.real.contact(sprite.id, wanted) {
        for x in run.start..run.end { listed.push(run.y * before.width + x) }
      }

      for at, seen in touched {
        if seen != wanted { continue }
        expected.push(at)
        picture[at] = highlight
      }

      expect listed == expected
      expect twins.real.render_contact(sprite.id, wanted, highlight).pixels == picture
    }
  }

  expect twins.real.render().pixels == before.pixels
}

test "whatever the options, the answer, contact and highlight are the plain stage's" (seed: u64) {
  var rng = random.new(seed)
  twins = any_twins(edit rng)
  for layer in 0..twins.plain.sprites.size { twins.compare_queries(layer, edit rng) }
}

// Makes a stage on which most of the sprites have been faded.
fn faded_twins(edit rng: Rng) -> Twins {
  var twins = any_twins(edit rng)
  twins.apply(:add, edit rng)
  for _ in 0..2 * twins.plain.sprites.size { twins.apply(:fade, edit rng) }
  twins
}

test "the picture and the answers are the plain stage's when most sprites are faded" (seed: u64) {
  var rng = random.new(seed)
  twins = faded_twins(edit rng)
  expect twins.real.render().pixels == twins.plain.render()
  for layer in 0..twins.plain.sprites.size { twins.compare_queries(layer, edit rng) }
}

test "a faded sprite is drawn and stamped like one whose picture was faded beforehand" (seed: u64) {
  var rng = random.new(seed)
  twins = faded_twins(edit rng)
  var faded = copy twins.real, by_hand = copy twins.real
  for sprite in twins.plain.sprites {
    by_hand.set_opacity(sprite.id, 255)
    by_hand.set_costume(sprite.id, Costume.with_center(sprite.faded_image(), sprite.center))
    expect faded.render().pixels == by_hand.render().pixels
  }

  for sprite in twins.plain.sprites {
    faded.stamp(sprite.id)
    faded.remove(sprite.id)
    by_hand.stamp(sprite.id)
    by_hand.remove(sprite.id)
    expect faded.render().pixels == by_hand.render().pixels
  }
}

test "fading a sprite never changes what it touches" (seed: u64) {
  var rng = random.new(seed)
  var twins = faded_twins(edit rng)
  for sprite in twins.plain.sprites {
    seen = twins.real.render_without(sprite.id)
    wanted = any_query(edit rng, twins.plain.pixels_of(sprite), seen.pixels)
    contact = twins.real.contact(sprite.id, wanted)
    for opacity in [255, 0, any_opacity(edit rng)] {
      twins.real.set_opacity(sprite.id, opacity)
      expect twins.real.contact(sprite.id, wanted) == contact
      expect twins.real.is_touching(sprite.id, wanted) == not contact.is_empty()
    }
  }
}

test "a fade that's undone leaves no trace, whatever else happened meanwhile" (seed: u64) {
  var rng = random.new(seed)
  var faded = any_twins(edit rng)
  faded.apply(:add, edit rng)
  for sprite in faded.plain.sprites { faded.real.set_opacity(sprite.id, 255) }

  var unfaded = copy faded
  for _ in 0..8 {
    for _ in 0..3 { faded.apply(:fade, edit rng) }
    change = one_of(edit rng, [Change.add, :move, :dress, :show_or_hide, :reorder])
    var same_rng = copy rng
    faded.apply(change, edit rng)
    unfaded.apply(change, edit same_rng)
  }

  for sprite in faded.plain.sprites { faded.real.set_opacity(sprite.id, 255) }
  expect faded.real.render().pixels == unfaded.real.render().pixels
  for sprite in faded.plain.sprites {
    seen = unfaded.real.render_without(sprite.id)
    wanted = any_query(edit rng, faded.plain.pixels_of(sprite), seen.pixels)
    expect faded.real.contact(sprite.id, wanted) == unfaded.real.contact(sprite.id, wanted)
  }
}

test "a pile of sprites in one tile agrees too, as they're moved, reordered and removed" (
  seed: u64,
) {
  var rng = random.new(seed)
  backdrop = any_image(edit rng, 6, 5)
  var twins = Twins(backdrop)
  for _ in 0..45 {
    levels = List.filled_by(3, _ => u8(rng.below(4)))
    dark = Color.rgba(levels[0], levels[1], levels[2], one_of(edit rng, [u8(90), 128, 255]))
    twins.add(Outfit(Image.filled(2, 2, dark)), Pose { x: 6.0 * rng.float(), y: 5.0 * rng.float() })
  }

  for _ in 0..20 { twins.change(edit rng) }
  expect twins.real.render().pixels == twins.plain.render()
  for layer in [0, twins.plain.sprites.size - 1, rng.below(twins.plain.sprites.size)] {
    touched = touched_by(twins.plain, layer)
    for wanted in colors_to_ask(edit rng, touched, backdrop) {
      expect twins.real.is_touching(twins.plain.sprites[layer].id, wanted) == touched.has(wanted)
    }

    twins.compare_queries(layer, edit rng)
  }
}

test "a line's edge is the plain stage's, however long or wide the line is" {
  (run, rise) = each((1.0, 0.0), (0.0, -1.0), (0.6, 0.8), (-0.96, 0.28), (1.0, 1e-6))
  (behind, ahead) = each((0.0, 0.0), (9.0, 7.0), (1e5, 1e5), (4e8, 0.0), (3e8, 4e8))
  width = each(1, 2, 101, 5000, 999_999_999, 1_000_000_000)

  // The line passes half its width from the middle of the stage, so that its edge is in view.
  (x, y) = (20.5 - rise * F64(width) / 2.0, 10.5 + run * F64(width) / 2.0)
  from = Point { x: x - behind * run, y: y - behind * rise }
  to = Point { x: x + ahead * run, y: y + ahead * rise }

  var twins = Twins(Image.filled(40, 20, white))
  twins.draw_line(from, to, width, blue)
  picture = twins.agreed_picture()
  expect picture.has(blue) and picture.has(white)
}
