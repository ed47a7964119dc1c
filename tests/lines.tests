// Where a pen line lands.

import ../sketches { red }
import ../touching { Color, Costume, Image, Point, Pose, Stage }

const black = Color.rgb(0, 0, 0)
const white = Color.rgb(255, 255, 255)

fn point(x: F64, y: F64) -> Point { Point { x, y } }

// Returns a white stage of 200 by 200, with a black line from each point to the next.
fn stage_with_path(path: [Point], width: Int) -> Stage {
  var stage = Stage(Image.filled(200, 200, white))
  for at in 1..path.size { stage.draw_line(path[at - 1], path[at], width, black) }
  stage
}

// Whether just these columns of these rows are black. Each range includes both of its ends.
fn has_only_block(stage: Stage, columns: (Int, Int), rows: (Int, Int)) -> Bool {
  block = Image.painted(200, 200, (x, y) => {
    if columns.0 <= x <= columns.1 and rows.0 <= y <= rows.1 { black } else { white }
  })

  stage.render().pixels == block.pixels
}

test "a turtle's straight line is straight, and a sprite slides along it" {
  path = [point(50.0, 150.0), point(49.99999999999998, 50.0)]
  var stage = stage_with_path(path, 1)
  expect has_only_block(stage, (50, 50), (50, 150))
  expect has_only_block(stage_with_path(path, 3), (49, 51), (49, 151))

  for y in [130.0, 70.0] {
    id = stage.add(Costume(Image.filled(10, 10, red)), Pose { x: 45.0, y })
    expect not stage.is_touching(id, black)
  }
}

test "so is one of an even width, from a half position" {
  stage = stage_with_path([point(50.5, 150.5), point(50.49999999999998, 50.5)], 2)
  expect has_only_block(stage, (50, 51), (50, 151))
}

test "an end that's more than a hair short of a pixel isn't on it" {
  dot = point(49.9999, 49.9999)
  expect has_only_block(stage_with_path([dot, dot], 1), (49, 49), (49, 49))
}

test "a turtle's square is the one with exact corners" {
  (near, width) = (each(50.0, 50.5), each(1..5))
  var walked: List<Point> = [point(near, near)]
  for side, degrees in [0.0, 90.0, 180.0, 270.0] {
    (from, heading) = (walked[side], degrees.to_radians())
    walked.push(point(from.x + 100.0 * heading.cos(), from.y + 100.0 * heading.sin()))
  }

  far = near + 100.0
  exact = [
    point(near, near),
    point(far, near),
    point(far, far),
    point(near, far),
    point(near, near),
  ]
  is_same =
    stage_with_path(walked, width).render().pixels == stage_with_path(exact, width).render().pixels
  expect is_same
}
