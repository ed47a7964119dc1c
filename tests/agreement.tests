// Makes the same random changes to the real stage and the plain one, and compares them.

import random { Rng }
import ../touching { Color, Image, Pose }
import ./generators { any_color, any_image, one_of, opaque_colors }
import ./plain { PlainStage }
import ./twins { Outfit, Twins, any_twins }

test "the picture is the plain stage's after every change" (seed: u64) {
  var rng = random.new(seed)
  var twins = any_twins(edit rng)
  for _ in 0..6 {
    twins.change(edit rng)
    expect twins.real.render().pixels == twins.plain.render()
    for layer, sprite in twins.plain.sprites {
      expect twins.real.layer(sprite.id) == layer
      expect twins.real.opacity(sprite.id) == sprite.opacity
    }
  }
}

// Returns what the plain stage shows at each of the asker's opaque pixels, and none at the rest.
fn touched_by(stage: PlainStage, layer: Int) -> List<Color?> {
  var without = copy stage
  asker = without.sprites.remove(layer)
  picture = without.render()
  mine = stage.pixels_of(asker)
  List.filled_by(mine.size, at => if mine[at].alpha() == 255 { some(picture[at]) } else { none })
}

// Returns the usual colors, some that are touched however slightly, and some that are just shown.
fn colors_to_ask(edit rng: Rng, touched: [Color?], picture: Image) -> List<Color> {
  distinct = Set.of(touched.filter_map(seen => seen)).keys()
  usual = List.filled_by(opaque_colors.size, at => opaque_colors[at])
  usual
    + rng.sample(distinct, min(distinct.size, 8))
    + rng.sample(picture.pixels, 1)
    + [any_color(edit rng)]
}

test "every answer agrees with a plain drawing that leaves out the asker" (seed: u64) {
  var rng = random.new(seed)
  twins = any_twins(edit rng)
  before = twins.real.render()
  for layer, sprite in twins.plain.sprites {
    touched = touched_by(twins.plain, layer)
    without = twins.real.render_without(sprite.id)
    for at, seen in touched { expect seen is none or seen == without.pixels[at] }
    for wanted in colors_to_ask(edit rng, touched, before) {
      expect twins.real.is_touching(sprite.id, wanted) == touched.has(wanted)
    }
  }

  expect twins.real.render().pixels == before.pixels
}

test "the contact and its highlight are exactly the pixels that touch" (seed: u64) {
  var rng = random.new(seed)
  twins = any_twins(edit rng)
  before = twins.real.render()
  highlight = Color.rgb(1, 2, 3)
  for layer, sprite in twins.plain.sprites {
    touched = touched_by(twins.plain, layer)
    for wanted in rng.sample(colors_to_ask(edit rng, touched, before), 3) {
      var listed = List<Int>(), expected = List<Int>(), picture = copy before.pixels
      for run in twins.real.contact(sprite.id, wanted) {
        for x in run.start..run.end { listed.push(run.y * before.width + x) }
      }

      for at, seen in touched {
        if seen != wanted { continue }
        expected.push(at)
        picture[at] = highlight
      }

      expect listed == expected
      expect twins.real.render_contact(sprite.id, wanted, highlight).pixels == picture
    }
  }

  expect twins.real.render().pixels == before.pixels
}

test "whatever the options, the answer, contact and highlight are the plain stage's" (seed: u64) {
  var rng = random.new(seed)
  twins = any_twins(edit rng)
  for layer in 0..twins.plain.sprites.size { twins.compare_queries(layer, edit rng) }
}

test "a pile of sprites in one tile agrees too, as they're moved, reordered and removed" (
  seed: u64,
) {
  var rng = random.new(seed)
  backdrop = any_image(edit rng, 6, 5)
  var twins = Twins(backdrop)
  for _ in 0..45 {
    levels = List.filled_by(3, _ => u8(rng.below(4)))
    dark = Color.rgba(levels[0], levels[1], levels[2], one_of(edit rng, [u8(90), 128, 255]))
    twins.add(Outfit(Image.filled(2, 2, dark)), Pose { x: 6.0 * rng.float(), y: 5.0 * rng.float() })
  }

  for _ in 0..20 { twins.change(edit rng) }
  expect twins.real.render().pixels == twins.plain.render()
  for layer in [0, twins.plain.sprites.size - 1, rng.below(twins.plain.sprites.size)] {
    touched = touched_by(twins.plain, layer)
    for wanted in colors_to_ask(edit rng, touched, backdrop) {
      expect twins.real.is_touching(twins.plain.sprites[layer].id, wanted) == touched.has(wanted)
    }

    twins.compare_queries(layer, edit rng)
  }
}
