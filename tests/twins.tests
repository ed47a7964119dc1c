// A real stage and a plain one, which are given the same changes so that they can be compared.

import random { Rng }
import ../touching { Color, Costume, Image, Point, Pose, Run, Stage, stage_with_giants }
import ./generators { any_color, any_image, any_opacity, any_point, any_pose, any_query, one_of }
import ./plain { PlainSprite, PlainStage, clear }

// A costume for the real stage, and the image and the center that the plain stage takes instead.
pub type Outfit { costume: Costume, image: Image, center: Point }

pub fn Outfit.new(image: Image) -> Outfit {
  middle = Point { x: F64(image.width) / 2.0, y: F64(image.height) / 2.0 }
  Outfit { costume: Costume(image), image, center: middle }
}

fn any_outfit(edit rng: Rng) -> Outfit {
  (width, height) = (rng.between(1, 40), rng.between(1, 20))
  image = any_image(edit rng, width, height)
  if rng.chance(0.5) { return Outfit(image) }

  center = any_point(edit rng, image)
  Outfit { costume: Costume.with_center(image, center), image, center }
}

pub data Twins { real: Stage, plain: PlainStage }

pub fn Twins.new(backdrop: Image) -> Twins {
  pen = List.filled(backdrop.pixels.size, clear)
  Twins { real: Stage(backdrop), plain: PlainStage { backdrop, pen } }
}

// Returns the picture, which both stages have to agree on.
pub fn Twins.agreed_picture(self) -> List<Color> {
  picture = @plain.render()
  expect @real.render().pixels == picture
  picture
}

pub fn Twins.add(edit self, outfit: Outfit, pose: Pose) {
  id = @real.add(outfit.costume, pose)
  @plain.sprites.push(PlainSprite {
    id,
    image: outfit.image,
    center: outfit.center,
    pose,
    is_visible: true,
  })
}

pub fn Twins.set_visible(edit self, layer: Int, is_visible: Bool) {
  @real.set_visible(@plain.sprites[layer].id, is_visible)
  @plain.sprites[layer].is_visible = is_visible
}

pub fn Twins.draw_line(edit self, from: Point, to: Point, width: Int, ink: Color) {
  @real.draw_line(from, to, width, ink)
  @plain.draw_line(from, to, width, ink)
}

pub fn Twins.stamp(edit self, layer: Int) {
  @real.stamp(@plain.sprites[layer].id)
  @plain.stamp(layer)
}

pub type Change =
  | add
  | remove
  | move
  | dress
  | show_or_hide
  | fade
  | reorder
  | line
  | stamp
  | erase
  | backdrop

pub fn Twins.change(edit self, edit rng: Rng) {
  change = if @plain.sprites.size < 2 { Change.add } else { one_of(edit rng, Change.all) }
  @apply(change, edit rng)
}

pub fn Twins.apply(edit self, change: Change, edit rng: Rng) {
  count = @plain.sprites.size
  layer = rng.below(max(count, 1))
  match change {
    :add => {
      outfit = any_outfit(edit rng)
      @add(outfit, any_pose(edit rng, @plain.backdrop))
    }
    :remove => @real.remove(@plain.sprites.remove(layer).id)
    :move => {
      edit sprite = @plain.sprites[layer]
      sprite.pose = any_pose(edit rng, @plain.backdrop)
      @real.set_pose(sprite.id, sprite.pose)
    }
    :dress => {
      edit sprite = @plain.sprites[layer]
      outfit = any_outfit(edit rng)
      (sprite.image, sprite.center) = (outfit.image, outfit.center)
      @real.set_costume(sprite.id, outfit.costume)
    }
    :show_or_hide => @set_visible(layer, not @plain.sprites[layer].is_visible)
    :fade => {
      edit sprite = @plain.sprites[layer]
      sprite.opacity = any_opacity(edit rng)
      @real.set_opacity(sprite.id, sprite.opacity)
    }
    :reorder => {
      sprite = @plain.sprites.remove(layer)
      to = rng.below(count)
      @real.set_layer(sprite.id, to)
      @plain.sprites.insert(to, sprite)
    }
    :line => {
      (from, to) = (any_point(edit rng, @plain.backdrop), any_point(edit rng, @plain.backdrop))
      (width, ink) = (one_of(edit rng, [1, 1, 2, 3, 10, 25]), any_color(edit rng))
      @draw_line(from, to, width, ink)
    }
    :stamp => @stamp(layer)
    :erase => {
      @real.clear_pen()
      @plain.pen.fill(clear)
    }
    :backdrop => {
      @plain.backdrop = any_image(edit rng, @plain.backdrop.width, @plain.backdrop.height)
      @real.set_backdrop(@plain.backdrop)
    }
  }
}

// Makes a stage that has been through some changes, and perhaps is crowded.
pub fn any_twins(edit rng: Rng) -> Twins {
  width = one_of(edit rng, [1, 17, 48, 64, 65, 150])
  height = one_of(edit rng, [1, 16, 17, 35])
  var twins = Twins(any_image(edit rng, width, height))
  if rng.chance(0.5) {
    twins.real = stage_with_giants(twins.plain.backdrop, rng.below(5))
  }

  for _ in 0..rng.below(6) { twins.apply(:add, edit rng) }
  for _ in 0..rng.below(12) { twins.change(edit rng) }
  twins
}

// Asks a few queries of one sprite, and compares all three kinds of answer with the plain stage's.
pub fn Twins.compare_queries(self, layer: Int, edit rng: Rng) {
  var without = copy @plain
  asker = without.sprites.remove(layer)
  (mine, seen, usual) = (@plain.pixels_of(asker), without.render(), @real.render())
  highlight = Color.rgb(1, 2, 3)
  for _ in 0..4 {
    wanted = any_query(edit rng, mine, seen)
    var expected = List<Run>(), picture = copy usual.pixels
    for at in 0..mine.size {
      if not plain.touches(wanted, mine[at], seen[at]) { continue }
      picture[at] = highlight
      (x, y) = (at % usual.width, at / usual.width)
      if edit expected.last() is some(run) and (run.end, run.y) == (x, y) {
        run.end += 1
      } else {
        expected.push(Run { y, start: x, end: x + 1 })
      }
    }

    expect @real.is_touching(asker.id, wanted) == not expected.is_empty()
    expect @real.contact(asker.id, wanted) == expected
    expect @real.render_contact(asker.id, wanted, highlight).pixels == picture
  }

  expect @real.render().pixels == usual.pixels
}
