// What a pixel shows when its center is on the edge of one of a costume's pixels.

import ../sketches { blue, drawn, pictured, red }
import ../touching { Color, Costume, Image, Point, Pose, Run, Stage }

const brown = Color.rgb(140, 90, 40)

fn any_facing(x: F64, y: F64) -> Pose {
  Pose { x, y, degrees: each(0.0, 180.0), is_mirrored: each(false, true) }
}

test "no crack opens between two planks, whichever way they face" {
  var stage = Stage(Image.filled(200, 100, blue))
  plank = Costume(Image.filled(41, 20, brown))
  _ = stage.add(plank, any_facing(50.0, 50.0))
  _ = stage.add(plank, any_facing(91.0, 50.0))
  cat = stage.add(Costume(Image.filled(10, 10, red)), Pose { x: 70.0, y: 50.0 })
  expect not stage.is_touching(cat, blue)
}

test "a square stays on its pixels when it's mirrored or given quarter turns" {
  (side, middle, first) = each((41, 50.0, 29), (40, 50.5, 30))
  degrees = each(0.0, 90.0, 180.0, 270.0, 89.999999999, 90.000000001)
  pose = Pose { x: middle, y: middle, degrees, is_mirrored: each(false, true) }
  var stage = Stage(Image.filled(100, 100, blue))
  square = stage.add(Costume(Image.filled(side, side, red)), pose)
  expect stage.contact(square, blue)
    == List.filled_by(side, row => Run { y: first + row, start: first, end: 70 })
}

// Draws one sprite on a white stage. Its stamp has to leave the same picture.
fn shown(width: Int, height: Int, outfit: Costume, pose: Pose) -> Text {
  var stage = Stage(Image.filled(width, height, Color.rgb(255, 255, 255)))
  id = stage.add(outfit, pose)
  picture = drawn(stage.render())
  stage.stamp(id)
  expect drawn(stage.render_without(id)) == picture
  picture
}

test "a tie on an upright edge shows what's to its right" {
  (strip, pose) = (Costume(pictured("rgb")), Pose { x: 3.0, y: 0.5 })
  expect shown(7, 1, strip, pose) == "wrgbwww"
  expect shown(7, 1, strip, Pose { ..pose, is_mirrored: true }) == "wbgrwww"
  expect shown(7, 1, strip, Pose { ..pose, degrees: 180.0 }) == "wbgrwww"

  hinged = Costume.with_center(pictured("rgb"), Point { x: 0.0, y: 0.5 })
  expect shown(7, 1, hinged, Pose { x: 4.5, y: 0.5, is_mirrored: true }) == "wbgrwww"
}

test "a tie on a level edge shows what's below it" {
  strip = Costume(pictured("rgb"))
  expect shown(1, 7, strip, Pose { x: 0.5, y: 3.0, degrees: 90.0 }) == "w r g b w w w"
  expect shown(1, 7, strip, Pose { x: 0.5, y: 3.0, degrees: 270.0 }) == "w b g r w w w"
}

test "a shrunken sprite shows other columns when it's mirrored" {
  (strip, pose) = (Costume(pictured("rgby")), Pose { x: 2.0, y: 0.5, size: 0.5 })
  expect shown(4, 1, strip, pose) == "wgyw"
  expect shown(4, 1, strip, Pose { ..pose, is_mirrored: true }) == "wbrw"
}

// The stage's middle pixel is on the corner where the costume's four pixels meet.
fn shown_at_corner(degrees: F64) -> Text {
  picture = shown(3, 3, Costume(pictured("rg by")), Pose { x: 1.5, y: 1.5, degrees })
  picture[5..6]
}

test shown_at_corner {
  0.0   => "y"
  30.0  => "y"
  60.0  => "g"
  120.0 => "g"
  210.0 => "r"
  300.0 => "b"
}
