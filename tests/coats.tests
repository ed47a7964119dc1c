// What many faint coats of one ink or stamp leave on the pen layer.

import ../sketches { blue, red }
import ../touching { Color, Costume, Image, Point, Pose, SpriteId, Stage }

const black = Color.rgb(0, 0, 0)
const white = Color.rgb(255, 255, 255)
const origin = Point { x: 0.0, y: 0.0 }

fn gray(level: Int) -> Color { Color.rgb(u8(level), u8(level), u8(level)) }

// Adds a hidden sprite to a stage of 1 by 1.
fn add_speck(edit stage: Stage, color: Color) -> SpriteId {
  id = stage.add(Costume(Image.filled(1, 1, color)), Pose { x: 0.5, y: 0.5 })
  stage.set_visible(id, false)
  id
}

// Stamps white over a black dot, and returns what's shown after no stamps, one, and so on to 300.
fn fading_trail(opacity: Int) -> List<Color> {
  var stage = Stage(Image.filled(1, 1, white))
  stage.draw_line(origin, origin, 1, black)
  eraser = add_speck(edit stage, white)
  stage.set_opacity(eraser, opacity)

  var shown = List<Color>()
  for _ in 0..=300 {
    shown.push(stage.render().pixels[0])
    stage.stamp(eraser)
  }

  shown
}

test "a trail fades out under faint white stamps" {
  shown = fading_trail(10)
  expect [shown[1], shown[2], shown[73], shown[74]] == [gray(10), gray(20), gray(243), gray(244)]
  expect shown[84] != white and shown[85..].all(seen => seen == white)
}

test "the faintest stamps fade it a step at a time, and clear ones never do" {
  for count, seen in fading_trail(1) { expect seen == gray(min(count, 255)) }
  expect fading_trail(0).all(seen => seen == black)
}

test "the faintest blue dots build up to pure blue" {
  var stage = Stage(Image.filled(1, 1, white))
  asker = add_speck(edit stage, red)
  for count in 1..=255 {
    stage.draw_line(origin, origin, 1, Color.rgba(0, 0, 255, 1))
    expect stage.render().pixels == [Color.rgb(u8(255 - count), u8(255 - count), 255)]
    expect stage.is_touching(asker, blue) == (count == 255)
  }
}
