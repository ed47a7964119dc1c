// Sprites with an opacity.

import random { Rng }
import ../sketches { black, blue, gray, green, orange, red, row_of, white, yellow }
import ../touching {
  BadOpacity, Color, Costume, Image, Pose, Query, Refusal, Run, SpriteId, Stage, stage_with_giants,
}
import ./generators { any_opacity, any_query, one_of }
import ./twins { Change, Twins, any_twins }

// A test is run once with its sprites in the tiles' stacks, and once with them as giants.
fn stage_of(width: Int, backdrop: Color) -> Stage {
  stage_with_giants(Image.filled(width, 1, backdrop), each(0, 1))
}

// Adds a sprite of one row, which starts at column 0.
fn add_row(edit stage: Stage, colors: [Color]) -> SpriteId {
  stage.add(Costume(row_of(colors)), Pose { x: F64(colors.size) / 2.0, y: 0.5 })
}

test "a sprite fades from its own color to what's behind it, and comes back" {
  var stage = stage_of(1, white)
  id = add_row(edit stage, [red])
  expect stage.opacity(id) == 255
  for (opacity, seen) in [
    (254, Color.rgb(255, 1, 1)),
    (128, Color.rgb(255, 127, 127)),
    (1, Color.rgb(255, 254, 254)),
    (0, white),
    (255, red),
  ] {
    stage.set_opacity(id, opacity)
    expect stage.opacity(id) == opacity and stage.render().pixels == [seen]
  }
}

test "each faded alpha is rounded, and the costume reads back unchanged" {
  var stage = stage_of(4, black)
  mist = [u8(255), 128, 1, 0].map(alpha => Color.rgba(255, 255, 255, alpha))
  id = add_row(edit stage, mist)
  stage.set_opacity(id, 128)
  expect stage.render().pixels == [gray(128), gray(64), gray(1), gray(0)]
  stage.set_opacity(id, 127)
  expect stage.render().pixels == [gray(127), gray(64), gray(0), gray(0)]
  expect stage.costume(id).image().pixels == mist
}

test "faded sprites are mixed in the order of their layers" {
  var stage = stage_of(1, white)
  back = add_row(edit stage, [red])
  front = add_row(edit stage, [blue])
  stage.set_opacity(front, 128)
  expect stage.render().pixels == [Color.rgb(127, 0, 128)]
  stage.set_opacity(back, 128)
  expect stage.render().pixels == [Color.rgb(127, 63, 191)]
  stage.bring_to_front(back)
  expect stage.render().pixels == [Color.rgb(191, 63, 127)]
}

test "a faded sprite asks with its costume's pixels and colors" {
  var stage = stage_of(3, blue)
  id = add_row(edit stage, [black, orange, Color.rgba(255, 150, 0, 254)])
  for opacity in [255, 100, 0] {
    stage.set_opacity(id, opacity)
    expect stage.is_touching(id, blue)
    expect stage.contact(id, blue) == [Run { y: 0, start: 0, end: 2 }]
    expect stage.contact(id, Query { color: blue, own: black }) == [Run { y: 0, start: 0, end: 1 }]
    expect not stage.is_touching(id, Query { color: blue, is_anything_but: true })
  }

  stage.set_opacity(id, 100)
  dim_orange = Color.rgb(100, 59, 155)
  expect stage.render().pixels == [Color.rgb(0, 0, 155), dim_orange, dim_orange]
  expect stage.render_contact(id, blue, yellow).pixels == [yellow, yellow, dim_orange]
}

test "other sprites touch a faded one's mixture, and at 0 what's behind it" {
  var stage = stage_of(1, blue)
  raft = add_row(edit stage, [red])
  hero = add_row(edit stage, [orange])
  purple = Color.rgb(128, 0, 127)
  for (opacity, seen) in [(128, purple), (0, blue), (255, red)] {
    stage.set_opacity(raft, opacity)
    for wanted in [red, purple, blue] { expect stage.is_touching(hero, wanted) == (wanted == seen) }
  }
}

// The swimmer's contact, when it's columns 8 to 11 of each row from this one to 257.
fn wet_from(top: Int) -> List<Run> {
  List.filled_by(258 - top, n => Run { y: top + n, start: 8, end: 12 })
}

test "a raft keeps its fade as it moves in and out of more than 512 tiles" {
  var stage = Stage(Image.filled(1024, 272, blue))
  (stacked, giant) = (Pose { x: 512.0, y: 128.0 }, Pose { x: 512.0, y: 129.0 })
  raft = stage.add(Costume(Image.filled(1024, 256, red)), stacked)
  swimmer = stage.add(Costume(Image.filled(4, 4, green)), Pose { x: 10.0, y: 256.0 })
  expect stage.contact(swimmer, blue) == wet_from(256)
  stage.set_pose(raft, giant)
  expect stage.contact(swimmer, blue) == wet_from(257)
  stage.set_opacity(raft, 0)
  expect stage.contact(swimmer, blue) == wet_from(254)
  stage.set_pose(raft, stacked)
  expect stage.contact(swimmer, blue) == wet_from(254)
  stage.set_opacity(raft, 255)
  expect stage.contact(swimmer, blue) == wet_from(256)
}

test "a stamp is as faded as the sprite was, and stays so" {
  var stage = stage_of(2, white)
  id = add_row(edit stage, [black])
  stage.set_visible(id, false)
  stage.set_opacity(id, 51)
  stage.stamp(id)
  expect stage.render().pixels == [gray(204), white]
  stage.stamp(id)
  expect stage.render().pixels == [gray(163), white]
  stage.set_opacity(id, 255)
  expect stage.render().pixels == [gray(163), white]

  stage.set_pose(id, Pose { x: 1.5, y: 0.5 })
  stage.set_opacity(id, 0)
  stage.stamp(id)
  expect stage.render().pixels == [gray(163), white]
}

// Returns a white stage with two sprites in one red costume, and the left one, which is faded.
fn faded_twin() -> (Stage, SpriteId) {
  var stage = stage_of(2, white)
  outfit = Costume(row_of([red]))
  id = stage.add(outfit, Pose { x: 0.5, y: 0.5 })
  _ = stage.add(outfit, Pose { x: 1.5, y: 0.5 })
  stage.set_opacity(id, 64)
  (stage, id)
}

test "a sprite keeps its opacity through other changes, and doesn't share it" {
  var (stage, id) = faded_twin()
  expect stage.render().pixels == [Color.rgb(255, 191, 191), red]
  stage.set_pose(id, Pose { ..stage.pose(id), degrees: 90.0 })
  stage.set_pose(id, Pose { ..stage.pose(id), is_mirrored: true })
  stage.set_costume(id, Costume(row_of([blue])))
  stage.bring_to_front(id)
  stage.set_visible(id, false)
  stage.set_visible(id, true)
  expect stage.opacity(id) == 64 and stage.render().pixels == [Color.rgb(191, 191, 255), red]
}

test "an opacity that's out of range is refused, unless the sprite has been removed" {
  var (stage, id) = faded_twin()
  opacity = each(-1, 256, Int.min_value(), Int.max_value())
  expect stage.set_opacity(id, opacity) fails BadOpacity { opacity }
  expect stage.opacity(id) == 64

  stage.remove(id)
  expect stage.opacity(id) fails :no_such_sprite
  expect stage.set_opacity(id, opacity) fails Refusal.no_such_sprite
  next = add_row(edit stage, [blue])
  expect stage.opacity(next) == 255 and stage.render().pixels == [blue, red]
}

expect "{BadOpacity { opacity: 256 }}" == "an opacity has to be from 0 to 255, and not 256"

// Makes a stage on which most of the sprites have been faded.
fn faded_twins(edit rng: Rng) -> Twins {
  var twins = any_twins(edit rng)
  twins.apply(:add, edit rng)
  for _ in 0..2 * twins.plain.sprites.size { twins.apply(:fade, edit rng) }
  twins
}

test "the picture and the answers are the plain stage's when most sprites are faded" (seed: u64) {
  var rng = random.new(seed)
  twins = faded_twins(edit rng)
  expect twins.real.render().pixels == twins.plain.render()
  for layer in 0..twins.plain.sprites.size { twins.compare_queries(layer, edit rng) }
}

test "a faded sprite is drawn and stamped like one whose picture was faded beforehand" (seed: u64) {
  var rng = random.new(seed)
  twins = faded_twins(edit rng)
  var faded = copy twins.real, by_hand = copy twins.real
  for sprite in twins.plain.sprites {
    by_hand.set_opacity(sprite.id, 255)
    by_hand.set_costume(sprite.id, Costume.with_center(sprite.faded_image(), sprite.center))
    expect faded.render().pixels == by_hand.render().pixels
  }

  for sprite in twins.plain.sprites {
    faded.stamp(sprite.id)
    faded.remove(sprite.id)
    by_hand.stamp(sprite.id)
    by_hand.remove(sprite.id)
    expect faded.render().pixels == by_hand.render().pixels
  }
}

test "fading a sprite never changes what it touches" (seed: u64) {
  var rng = random.new(seed)
  var twins = faded_twins(edit rng)
  for sprite in twins.plain.sprites {
    seen = twins.real.render_without(sprite.id)
    wanted = any_query(edit rng, twins.plain.pixels_of(sprite), seen.pixels)
    contact = twins.real.contact(sprite.id, wanted)
    for opacity in [255, 0, any_opacity(edit rng)] {
      twins.real.set_opacity(sprite.id, opacity)
      expect twins.real.contact(sprite.id, wanted) == contact
      expect twins.real.is_touching(sprite.id, wanted) == not contact.is_empty()
    }
  }
}

test "a fade that's undone leaves no trace, whatever else happened meanwhile" (seed: u64) {
  var rng = random.new(seed)
  var faded = any_twins(edit rng)
  faded.apply(:add, edit rng)
  for sprite in faded.plain.sprites { faded.real.set_opacity(sprite.id, 255) }

  var unfaded = copy faded
  for _ in 0..8 {
    for _ in 0..3 { faded.apply(:fade, edit rng) }
    change = one_of(edit rng, [Change.add, :move, :dress, :show_or_hide, :reorder])
    var same_rng = copy rng
    faded.apply(change, edit rng)
    unfaded.apply(change, edit same_rng)
  }

  for sprite in faded.plain.sprites { faded.real.set_opacity(sprite.id, 255) }
  expect faded.real.render().pixels == unfaded.real.render().pixels
  for sprite in faded.plain.sprites {
    seen = unfaded.real.render_without(sprite.id)
    wanted = any_query(edit rng, faded.plain.pixels_of(sprite), seen.pixels)
    expect faded.real.contact(sprite.id, wanted) == unfaded.real.contact(sprite.id, wanted)
  }
}
