// Questions with options.

import ../sketches { black, blue, brown, gray, orange, red, row_of, white, yellow }
import ../touching {
  BadTolerance, Color, Costume, Image, Point, Pose, Query, Refusal, Run, SpriteId, Stage,
}

const road = gray(128)
const grass = Color.rgb(0, 180, 0)
const water = Color.rgb(40, 110, 230)

// Returns a stage of one row, and a red sprite that covers it.
fn covered(colors: [Color]) -> (Stage, SpriteId) {
  var stage = Stage(row_of(colors))
  middle = Pose { x: F64(colors.size) / 2.0, y: 0.5 }
  id = stage.add(Costume(Image.filled(colors.size, 1, red)), middle)
  (stage, id)
}

// Returns the first and last column of each run, on a stage of one row.
fn columns(stage: Stage, id: SpriteId, wanted: Query) -> List<(Int, Int)> {
  contact = stage.contact(id, wanted)
  expect stage.is_touching(id, wanted) == not contact.is_empty()
  contact.map(run => (run.start, run.end - 1))
}

const ripples = [
  water,
  Color.rgb(56, 94, 246),
  Color.rgb(57, 110, 230),
  Color.rgb(40, 93, 230),
  Color.rgb(24, 126, 214),
  Color.rgb(40, 110, 247),
]

test "a pixel matches when each of its channels is within the tolerance" {
  (stage, id) = covered(ripples)
  expect columns(stage, id, Query { color: water, tolerance: each(0, 15) }) == [(0, 0)]
  expect columns(stage, id, Query { color: water, tolerance: 16 }) == [(0, 1), (4, 4)]
  expect columns(stage, id, Query { color: water, tolerance: 17 }) == [(0, 5)]
}

test "anything but a color is the pixels that don't match it" {
  (stage, id) = covered(ripples)
  dry = Query { color: water, is_anything_but: true }
  expect columns(stage, id, dry) == [(1, 5)]
  expect columns(stage, id, Query { ..dry, tolerance: 16 }) == [(2, 3), (5, 5)]
  expect columns(stage, id, Query { ..dry, tolerance: 17 }) == []
}

test "a tolerance doesn't wrap around at black or white" {
  (stage, id) = covered([black, white])
  expect columns(stage, id, Query { color: Color.rgb(5, 5, 5), tolerance: 10 }) == [(0, 0)]
  expect columns(stage, id, Query { color: Color.rgb(250, 250, 250), tolerance: 10 }) == [(1, 1)]
  expect columns(stage, id, Query { color: black, tolerance: 254 }) == [(0, 0)]
  expect columns(stage, id, Query { color: black, tolerance: 255 }) == [(0, 1)]
}

test "a color that isn't opaque matches nothing" {
  (stage, id) = covered([black, white])
  wanted = Query { color: Color.rgba(0, 0, 0, 254), tolerance: each(0, 255) }
  expect columns(stage, id, wanted) == []
  expect columns(stage, id, Query { ..wanted, is_anything_but: true }) == [(0, 1)]
}

test "a tolerance is measured from the mixture that's seen" {
  var stage = Stage(row_of([red]))
  middle = Pose { x: 0.5, y: 0.5 }
  _ = stage.add(Costume(row_of([Color.rgba(0, 0, 255, 128)])), middle)
  expect stage.render().pixels == [Color.rgb(127, 0, 128)]
  id = stage.add(Costume(row_of([black])), middle)
  stage.set_layer(id, each(0, 1))
  (named, least) = each((Color.rgb(120, 5, 135), 7), (red, 128))
  own = each(none, some(black))
  expect stage.is_touching(id, Query { color: named, tolerance: least, own })
  expect not stage.is_touching(id, Query { color: named, tolerance: least - 1, own })
}

test "a translucent highlight is mixed with what's shown, even a sprite in front of the contact" {
  var stage = Stage(Image.filled(3, 1, blue))
  id = stage.add(Costume(row_of([red, red])), Pose { x: 1.0, y: 0.5 })
  _ = stage.add(Costume(row_of([Color.rgba(0, 255, 0, 128)])), Pose { x: 0.5, y: 0.5 })
  expect stage.render().pixels == [Color.rgb(127, 128, 0), red, blue]

  (wet, highlight) = (Query { color: blue, tolerance: 128 }, Color.rgba(255, 255, 0, 128))
  expect stage.render_contact(id, wet, highlight).pixels
    == [Color.rgb(191, 192, 0), Color.rgb(255, 128, 0), blue]
}

test "a car leaves the road when it's on anything but gray, and not when it's off the stage" {
  var stage = Stage(Image.painted(100, 100, (x, _) => if x < 60 { road } else { grass }))
  car = stage.add(Costume(Image.filled(10, 10, red)), Pose { x: each(55.0, 0.0), y: 50.0 })
  off_road = Query { color: Color.rgb(120, 120, 120), tolerance: 10, is_anything_but: true }
  expect not stage.is_touching(car, off_road)

  stage.set_pose(car, Pose { x: 56.0, y: 50.0 })
  expect stage.is_touching(car, off_road)
  expect stage.contact(car, off_road)
    == List.filled_by(10, n => Run { y: 45 + n, start: 60, end: 61 })
  var picture = copy stage.render().pixels
  for y in 45..=54 { picture[100 * y + 60] = yellow }
  expect stage.render_contact(car, off_road, yellow).pixels == picture
}

test "a hero's shoes tell the floor from the ceiling, even while it's hidden" {
  var stage = Stage(Image.painted(200, 200, (_, y) => if 20 <= y < 180 { white } else { brown }))
  shod = Image.painted(40, 40, (x, y) => if 4 <= x <= 35 and y >= 38 { black } else { orange })
  hero = stage.add(Costume(shod), Pose { x: 100.0, y: 161.0 })
  stage.set_visible(hero, each(true, false))
  standing = Query { color: brown, own: black }
  expect stage.contact(hero, standing) == [Run { y: 180, start: 84, end: 116 }]

  stage.set_pose(hero, Pose { x: 100.0, y: 39.0 })
  expect stage.is_touching(hero, brown) and not stage.is_touching(hero, standing)

  stage.set_pose(hero, Pose { x: 100.0, y: 39.0, degrees: 180.0 })
  expect stage.contact(hero, standing) == [Run { y: 19, start: 84, end: 116 }]
}

const middle_of_four = Pose { x: 2.0, y: 0.5 }

// Returns a blue stage of 4 by 1, and a sprite on it that's black, nearly black, soft and red.
fn striped() -> (Stage, SpriteId) {
  var stage = Stage(Image.filled(4, 1, blue))
  stripes = row_of([black, Color.rgb(8, 8, 8), Color.rgba(0, 0, 0, 254), red])
  id = stage.add(Costume(stripes), middle_of_four)
  (stage, id)
}

test "only the opaque pixels that match a sprite's own color ask, wherever its pose puts them" {
  var (stage, id) = striped()
  wet = Query { color: blue, own: black }
  expect columns(stage, id, Query { ..wet, own_tolerance: 7 }) == [(0, 0)]
  expect columns(stage, id, Query { ..wet, own_tolerance: 8 }) == [(0, 1)]
  expect columns(stage, id, Query { ..wet, own_tolerance: 255 }) == [(0, 1), (3, 3)]

  stage.set_pose(id, Pose { ..middle_of_four, is_mirrored: true })
  expect columns(stage, id, Query { ..wet, own_tolerance: 8 }) == [(2, 3)]
}

test "a sprite touches nothing with a color that it doesn't have, or one that isn't opaque" {
  (stage, id) = striped()
  (own, own_tolerance) = each((grass, 0), (grass, 171), (Color.rgba(0, 0, 0, 254), 255))
  expect columns(stage, id, Query { color: blue, own, own_tolerance }) == []
  expect columns(stage, id, Query { color: red, is_anything_but: true, own, own_tolerance }) == []
}

test "a sprite's own color goes by the costume that it's wearing now" {
  var (stage, id) = striped()
  stage.set_costume(id, Costume(row_of([grass, grass, black, grass])))
  expect columns(stage, id, Query { color: blue, own: black }) == [(2, 2)]
  expect columns(stage, id, Query { color: blue, own: red }) == []
}

test "a sprite in front changes what's seen, but not which pixels ask" {
  var (stage, id) = striped()
  _ = stage.add(Costume(Image.filled(4, 1, yellow)), middle_of_four)
  expect columns(stage, id, Query { color: blue, tolerance: each(0, 254), own: black }) == []
  expect columns(stage, id, Query { color: yellow, own: black }) == [(0, 0)]
  expect columns(stage, id, Query { color: blue, is_anything_but: true, own: black }) == [(0, 0)]
  expect columns(stage, id, Query { color: yellow, own: yellow }) == []
}

test "a robot's sensor follows a pen line, with all three options" {
  var stage = Stage(Image.filled(20, 20, white))
  stage.draw_line(
    Point { x: 0.0, y: 10.0 },
    Point { x: 19.0, y: 10.0 },
    1,
    Color.rgba(0, 0, 0, 240),
  )
  expect stage.render().get(10, 10) == Color.rgb(15, 15, 15)
  body = Image.painted(3, 3, (x, y) => if (x, y) == (1, 0) { Color.rgb(250, 4, 4) } else { orange })
  robot = stage.add(Costume(body), Pose { x: 10.5, y: 11.5 })
  on_line = Query { color: black, tolerance: 15, own: red, own_tolerance: 5 }
  expect stage.contact(robot, on_line) == [Run { y: 10, start: 10, end: 11 }]
  expect stage.contact(robot, Query { ..on_line, tolerance: 14 }) == []
  expect stage.contact(robot, Query { ..on_line, own_tolerance: 4 }) == []

  stage.set_pose(robot, Pose { x: 10.5, y: 11.5, degrees: 90.0 })
  expect stage.contact(robot, on_line) == []
  expect stage.contact(robot, Query { ..on_line, is_anything_but: true })
    == [Run { y: 11, start: 11, end: 12 }]
}

test "a tolerance that's out of range is refused, unless the sprite has been removed" {
  tolerance = each(-1, 256, Int.min_value(), Int.max_value())
  color = each(black, Color.rgba(0, 0, 0, 0))
  wanted = each(
    Query { color, tolerance },
    Query { color, tolerance, is_anything_but: true },
    Query { color, tolerance, own: red, own_tolerance: 999 },
    Query { color, own: red, own_tolerance: tolerance },
    Query { color, own_tolerance: tolerance },
  )

  var stage = Stage(row_of([black, white]))
  id = stage.add(Costume(row_of([red, red])), Pose { x: 1.0, y: 0.5, size: each(1.0, 0.0) })
  expect stage.is_touching(id, wanted) fails BadTolerance { tolerance }
  expect stage.contact(id, wanted) fails BadTolerance { tolerance }
  expect stage.render_contact(id, wanted, yellow) fails BadTolerance { tolerance }

  stage.remove(id)
  expect stage.is_touching(id, wanted) fails Refusal.no_such_sprite
  expect stage.contact(id, wanted) fails Refusal.no_such_sprite
  expect stage.render_contact(id, wanted, yellow) fails Refusal.no_such_sprite
}

expect "{BadTolerance { tolerance: 256 }}" == "a tolerance has to be from 0 to 255, and not 256"

// This only builds while the five cases are all that a question about a color can fail with.
fn answer_in_words(stage: Stage, id: SpriteId) -> Str {
  is_wet = stage.is_touching(id, blue) catch e {
    return match e {
      :no_such_sprite => "gone"
      :bad_center | :bad_pose | :bad_line | :wrong_backdrop_size => "refused"
    }
  }

  if is_wet { "wet" } else { "dry" }
}

test "a program that only asks about colors has no new failure to handle" {
  var (stage, id) = covered([blue])
  expect answer_in_words(stage, id) == "wet"
  stage.remove(id)
  expect answer_in_words(stage, id) == "gone"
}

test "a color can still be passed in a Box or a Frozen" {
  (stage, id) = covered([blue])
  expect stage.is_touching(id, Box.of(blue)) and not stage.is_touching(id, Box.of(red))
  expect stage.is_touching(id, Frozen.of(blue)) and not stage.is_touching(id, Frozen.of(red))
}
