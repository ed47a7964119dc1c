// What translucent coats of ink, from lines and stamps, leave on the pen layer.

import random { Rng }
import ../sketches { black, blue, gray, orange, point, red, row_of, white }
import ../touching { Color, Costume, Image, Point, Pose, SpriteId, Stage }
import ./generators { one_of }
import ./twins { Outfit, Twins }

const origin = Point { x: 0.0, y: 0.0 }

// Adds a hidden sprite to a stage of 1 by 1.
fn add_speck(edit stage: Stage, color: Color) -> SpriteId {
  id = stage.add(Costume(Image.filled(1, 1, color)), Pose { x: 0.5, y: 0.5 })
  stage.set_visible(id, false)
  id
}

test "a translucent line is one coat, and two that meet are two coats at the join" {
  (ink, once, twice) =
    (Color.rgba(0, 0, 255, 128), Color.rgb(127, 127, 255), Color.rgb(63, 63, 255))
  var stage = Stage(Image.filled(200, 100, white))
  stage.draw_line(point(50.0, 50.0), point(150.0, 50.0), 10, ink)
  expect stage.render().get(100, 50) == once

  stage.clear_pen()
  stage.draw_line(point(50.0, 50.0), point(100.0, 50.0), 10, ink)
  stage.draw_line(point(100.0, 50.0), point(150.0, 50.0), 10, ink)
  expect stage.render().get(100, 50) == twice and stage.render().get(75, 50) == once
}

test "a faded stamp on translucent ink can differ a little from how its sprite looked" {
  var stage = Stage(Image.filled(1, 1, white))
  stage.draw_line(origin, origin, 1, Color.rgba(0, 0, 0, 128))
  id = stage.add(Costume(row_of([orange])), Pose { x: 0.5, y: 0.5 })
  stage.set_opacity(id, 128)
  expect stage.render().pixels == [Color.rgb(191, 139, 63)]
  stage.stamp(id)
  expect stage.render_without(id).pixels == [Color.rgb(191, 138, 63)]
}

// Stamps white over a black dot, and returns what's shown after no stamps, one, and so on to 300.
fn fading_trail(opacity: Int) -> List<Color> {
  var stage = Stage(Image.filled(1, 1, white))
  stage.draw_line(origin, origin, 1, black)
  eraser = add_speck(edit stage, white)
  stage.set_opacity(eraser, opacity)

  var shown = List<Color>()
  for _ in 0..=300 {
    shown.push(stage.render().pixels[0])
    stage.stamp(eraser)
  }

  shown
}

test "a trail fades out under faint white stamps" {
  shown = fading_trail(10)
  expect [shown[1], shown[2], shown[73], shown[74]] == [gray(10), gray(20), gray(243), gray(244)]
  expect shown[84] != white and shown[85..].all(seen => seen == white)
}

test "the faintest stamps fade it a step at a time, and clear ones never do" {
  for count, seen in fading_trail(1) { expect seen == gray(u8(min(count, 255))) }
  expect fading_trail(0).all(seen => seen == black)
}

test "the faintest blue dots build up to pure blue" {
  var stage = Stage(Image.filled(1, 1, white))
  asker = add_speck(edit stage, red)
  for count in 1..=255 {
    stage.draw_line(origin, origin, 1, Color.rgba(0, 0, 255, 1))
    expect stage.render().pixels == [Color.rgb(u8(255 - count), u8(255 - count), 255)]
    expect stage.is_touching(asker, blue) == (count == 255)
  }
}

fn any_ink(edit rng: Rng, alphas: [Int]) -> Color {
  levels = List.filled_by(3, _ => u8(one_of(edit rng, [0, 255, rng.below(256), rng.below(256)])))
  Color.rgba(levels[0], levels[1], levels[2], u8(one_of(edit rng, alphas)))
}

// Returns a row of inks that's longer than a strip.
fn any_inks(edit rng: Rng) -> Image {
  row_of(List.filled_by(20, _ => any_ink(edit rng, [0, 1, 2, 127, 254, 255, rng.below(256)])))
}

fn solid(ink: Color) -> Color { Color.rgb(ink.red(), ink.green(), ink.blue()) }

test "255 coats of any ink or stamp leave its color, by the plain stage's steps" (seed: u64) {
  var rng = random.new(seed)
  var twins = Twins(any_inks(edit rng))
  (undercoat, image) = (any_inks(edit rng), any_inks(edit rng))
  for layer, picture in [undercoat, image] {
    twins.add(Outfit(picture), Pose { x: 10.0, y: 0.5 })
    twins.set_visible(layer, false)
  }

  twins.stamp(0)
  before = twins.agreed_picture()

  (ink, is_line) = (any_ink(edit rng, [1, 2, rng.between(1, 255)]), rng.chance(0.5))
  for _ in 0..255 {
    if is_line {
      twins.draw_line(origin, Point { x: 19.0, y: 0.0 }, 1, ink)
    } else {
      twins.stamp(1)
    }

    expect twins.real.render().pixels == twins.plain.render()
  }

  for x, seen in twins.real.render().pixels {
    painted = if is_line { ink } else { image.pixels[x] }
    expect seen == if painted.alpha() == 0 { before[x] } else { solid(painted) }
  }
}
