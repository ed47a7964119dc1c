// Where a pen line lands.

import random { Rng }
import ../sketches { black, blue, drawn, point, red, white }
import ../touching { Color, Costume, Image, Point, Pose, Query, Stage }
import ./generators { one_of }
import ./twins { Twins }

// Returns a white stage of 200 by 200, with a black line from each point to the next.
fn stage_with_path(path: [Point], width: Int) -> Stage {
  var stage = Stage(Image.filled(200, 200, white))
  for at in 1..path.size { stage.draw_line(path[at - 1], path[at], width, black) }
  stage
}

// Whether just these columns of these rows are black. Each range includes both of its ends.
fn has_only_block(stage: Stage, columns: (Int, Int), rows: (Int, Int)) -> Bool {
  block = Image.painted(200, 200, (x, y) => {
    if columns.0 <= x <= columns.1 and rows.0 <= y <= rows.1 { black } else { white }
  })

  stage.render().pixels == block.pixels
}

test "a turtle's straight line is straight, and a sprite slides along it" {
  path = [point(50.0, 150.0), point(49.99999999999998, 50.0)]
  var stage = stage_with_path(path, 1)
  expect has_only_block(stage, (50, 50), (50, 150))
  expect has_only_block(stage_with_path(path, 3), (49, 51), (49, 151))

  for y in [130.0, 70.0] {
    id = stage.add(Costume(Image.filled(10, 10, red)), Pose { x: 45.0, y })
    expect not stage.is_touching(id, black)
  }
}

test "so is one of an even width, from a half position" {
  stage = stage_with_path([point(50.5, 150.5), point(50.49999999999998, 50.5)], 2)
  expect has_only_block(stage, (50, 51), (50, 151))
}

test "an end that's more than a hair short of a pixel isn't on it" {
  dot = point(49.9999, 49.9999)
  expect has_only_block(stage_with_path([dot, dot], 1), (49, 49), (49, 49))
}

test "a turtle's square is the one with exact corners" {
  (near, width) = (each(50.0, 50.5), each(1..5))
  var walked: List<Point> = [point(near, near)]
  for side, degrees in [0.0, 90.0, 180.0, 270.0] {
    (from, heading) = (walked[side], degrees.to_radians())
    walked.push(point(from.x + 100.0 * heading.cos(), from.y + 100.0 * heading.sin()))
  }

  far = near + 100.0
  exact = [
    point(near, near),
    point(far, near),
    point(far, far),
    point(near, far),
    point(near, near),
  ]
  is_same =
    stage_with_path(walked, width).render().pixels == stage_with_path(exact, width).render().pixels
  expect is_same
}

test "a sprite of 1 by 1 misses its own dot at a whole position, and not at a half one" {
  (at, is_on_it) = each((50.0, false), (50.5, true))
  var stage = Stage(Image.filled(100, 100, white))
  stage.draw_line(point(at, at), point(at, at), 1, black)
  id = stage.add(Costume(Image.filled(1, 1, red)), Pose { x: at, y: at })
  expect stage.is_touching(id, black) == is_on_it
}

// Returns the rows of a square car that are off a level road as wide, when both are at y.
fn rows_off_road(width: Int, y: F64) -> List<Int> {
  var stage = stage_with_path([point(0.0, y), point(100.0, y)], width)
  car = stage.add(Costume(Image.filled(width, width, red)), Pose { x: 50.0, y })
  stage.contact(car, Query { color: black, is_anything_but: true }).map(run => run.y)
}

test rows_off_road {
  5, 50.0 => [47]
  5, 50.5 => []
  5, 50.3 => []
  4, 50.0 => []
  4, 50.5 => [48]
  4, 50.3 => []
}

const allowance = 1.0 / 131_072.0

// Returns a whole or a half number. It's mostly on a stage of 12 by 12, or near it.
fn any_exact_coordinate(edit rng: Rng) -> F64 {
  F64(rng.between(-4, 28)) / 2.0 + one_of(edit rng, [0.0, 0.0, 0.0, 0.0, -4e8, 4e8])
}

fn shifted(edit rng: Rng, end: Point, distances: [F64]) -> Point {
  misses = List.filled_by(2, _ => one_of(edit rng, [-1.0, 1.0]) * one_of(edit rng, distances))
  point(end.x + misses[0], end.y + misses[1])
}

// Draws one line on a stage of 12 by 12. The plain stage has to get the same picture.
fn picture_of_line(from: Point, to: Point, width: Int) -> List<Color> {
  var twins = Twins(Image.filled(12, 12, white))
  twins.draw_line(from, to, width, black)
  twins.agreed_picture()
}

test "a hair's difference never moves a line, and a larger one snaps as usual" (seed: u64) {
  var rng = random.new(seed)
  for width in 1..=6 {
    ends =
      List.filled_by(2, _ => point(any_exact_coordinate(edit rng), any_exact_coordinate(edit rng)))
    hairs = [0.0, 1e-300, 2e-14, allowance * rng.float(), allowance]
    near = ends.map(end => shifted(edit rng, end, hairs))
    expect picture_of_line(near[0], near[1], width) == picture_of_line(ends[0], ends[1], width)

    gaps = [allowance + 2e-15, allowance + 1e-7, 2.0 * allowance, 0.5 * rng.float()]
    apart = ends.map(end => shifted(edit rng, end, gaps))
    _ = picture_of_line(apart[0], apart[1], width)
  }
}

test "a slanted line covers the same pixels however long it is" {
  k = each(10.0, 1e6, 2e6, 2.5e8)
  var stage = Stage(Image.filled(8, 6, white))
  stage.draw_line(point(-4.0 * k, -3.0 * k), point(4.0 * k, 3.0 * k), 1, black)
  expect drawn(stage.render()) == "kwwwwwww wkkwwwww wwkkwwww wwwwkwww wwwwwkkw wwwwwwkk"
}

test "a line that ends a hair past a billion is refused, and draws nothing" {
  var stage = Stage(Image.filled(8, 6, white))
  expect stage.draw_line(
    point(0.0, 0.0),
    point(1_000_000_000.000001, 0.0),
    1,
    black,
  ) fails :bad_line
  expect stage.render().pixels.all(pixel => pixel == white)
}

// The center of the pixel at (6, 10) is inside this line by less than 1e-17.
test "a very long line covers a center that's only just inside it" {
  picture = picture_of_line(point(7.5, -399_999_993.5), point(8.5, 400_000_014.5), 3)
  expect picture[10 * 12 + 6] == black
}

test "however long or wide a line is, centers near its edge are settled exactly" (seed: u64) {
  var rng = random.new(seed)
  for _ in 0..6 {
    reach = rng.between(1, one_of(edit rng, [20, 1_000_000, 499_000_000]))
    (far, middle, lean) = (F64(reach), F64(rng.below(12)) + 0.5, F64(rng.below(4)))
    width = rng.between(1, 6)
    _ = picture_of_line(point(5.5, middle - far), point(5.5 + lean, middle + far), width)
    _ = picture_of_line(point(middle - far, 5.5 + lean), point(middle + far, 5.5), width)

    // The center at (5.5, 5.5) is only just inside this dot, or only just outside it.
    across = (reach - 1).isqrt() + 1
    down = across * across - rng.below(2)
    dot = point(5.5 + F64(across), 5.5 - F64(down))
    _ = picture_of_line(dot, dot, 2 * down + 1)
  }
}

test "a line's edge is the plain stage's, however long or wide the line is" {
  (run, rise) = each((1.0, 0.0), (0.0, -1.0), (0.6, 0.8), (-0.96, 0.28), (1.0, 1e-6))
  (behind, ahead) = each((0.0, 0.0), (9.0, 7.0), (1e5, 1e5), (4e8, 0.0), (3e8, 4e8))
  width = each(1, 2, 101, 5000, 999_999_999, 1_000_000_000)

  // The line passes half its width from the middle of the stage, so that its edge is in view.
  (x, y) = (20.5 - rise * F64(width) / 2.0, 10.5 + run * F64(width) / 2.0)
  from = Point { x: x - behind * run, y: y - behind * rise }
  to = Point { x: x + ahead * run, y: y + ahead * rise }

  var twins = Twins(Image.filled(40, 20, white))
  twins.draw_line(from, to, width, blue)
  picture = twins.agreed_picture()
  expect picture.has(blue) and picture.has(white)
}
