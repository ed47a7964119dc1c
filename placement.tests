import random
import ./tests/generators { one_of }

const largest = Rect { left: 0, top: 0, right: max_side, bottom: max_side }
const corner = Point { x: 0.0, y: 0.0 }
const three_by_two = Rect { left: 0, top: 0, right: 3, bottom: 2 }

// Returns the column and row of the texel at a pixel, which may be outside the costume.
pub fn texel_at(placement: Placement, x: Coordinate, y: Coordinate) -> (Int, Int) {
  claim result.0 == texel_of(placement.u.position(x, y))
  claim result.1 == texel_of(placement.v.position(x, y))

  (placement.u.at(x, y) >> fraction_bits, placement.v.at(x, y) >> fraction_bits)
}

// Draws a costume whose rows are "abc" and "def" on a stage of 6 by 6.
fn sketch(pose: Pose) -> Text {
  placement = Placement(pose, 3, 2, corner, Extent { box: three_by_two }, largest)
  rows = List.filled_by(6, y => {
    var row = ""
    for x in 0..6 {
      (u, v) = texel_at(placement, x, y)
      is_shown = placement.area.has(x, y) and three_by_two.has(u, v)
      row.push(if is_shown { "abcdef"[3 * v + u] } else { '.' })
    }

    row
  })

  rows.join(" ")
}

test sketch {
  Pose { x: 3.0, y: 3.0 }                    => "...... ...... ...... ...abc ...def ......"
  Pose { x: 3.0, y: 3.0, degrees: 90.0 }     => "...... ...... ...... .da... .eb... .fc..."
  Pose { x: 3.0, y: 3.0, degrees: 180.0 }    => "...... fed... cba... ...... ...... ......"
  Pose { x: 3.0, y: 3.0, degrees: -90.0 }    => "...cf. ...be. ...ad. ...... ...... ......"
  Pose { x: 3.0, y: 3.0, is_mirrored: true } => "...... ...... ...... cba... fed... ......"
  Pose { x: -1.0, y: 0.0, size: 2.0 }        => "abbcc. abbcc. deeff. deeff. ...... ......"
  Pose { x: 3.0, y: 3.0, size: 0.0 }         => "...... ...... ...... ...... ...... ......"
}

// Places the largest costume on the largest stage.
fn place_largest(pose: Pose, center: Point, visible: Rect = largest) -> Placement {
  Placement(pose, max_side, max_side, center, Extent { box: visible }, largest)
}

test "centers that fall on the edges of texels go right and down, across the largest stage" {
  (size, far) = (each(3, 6), Point { x: F64(max_side), y: F64(max_side) })
  pose = Pose { x: 0.5, y: 0.5, size: F64(size) }
  upright = place_largest(pose, corner)
  turned = place_largest(Pose { ..pose, degrees: each(180.0, 179.999999999, 180.000000001) }, far)
  for n in 0..max_side {
    expect texel_at(upright, n, n) == (n / size, n / size)
    expect texel_at(turned, n, n) == (max_side - 1 - n / size, max_side - 1 - n / size)
  }
}

test "each texel lands where trigonometry puts it, at every scale" (seed: u32) {
  var rng = random.new(seed)
  size = one_of(edit rng, [min_drawn_size, 0.01, 0.2 + 4.0 * rng.float(), 700.0, max_size])
  degrees = one_of(edit rng, [0.0, 90.0, 45.0, -1e-30, 1440.0 * rng.float() - 720.0])
  center = Point { x: one_of(edit rng, [0.0, 8000.5, -30_000.0]), y: 100.0 * rng.float() }
  is_mirrored = rng.chance(0.5)

  // Choose a pixel and a point inside a texel, and then the position that puts one on the other.
  (x, y) = (rng.below(2) * (max_side - 9) + rng.below(9), rng.below(2) * (max_side - 1))
  (u, v) = (rng.below(max_side), rng.below(max_side))
  right = (F64(u) + one_of(edit rng, [0.001, 0.5, 0.999]) - center.x) * size
  across = if is_mirrored { -right } else { right }
  down = (F64(v) + one_of(edit rng, [0.001, 0.5, 0.999]) - center.y) * size
  (sin, cos) = (degrees.to_radians().sin(), degrees.to_radians().cos())
  pose = Pose {
    x: F64(x) + 0.5 - (across * cos - down * sin),
    y: F64(y) + 0.5 - (across * sin + down * cos),
    degrees,
    size,
    is_mirrored,
  }

  texel = Rect { left: u, top: v, right: u + 1, bottom: v + 1 }
  placement = place_largest(pose, center, each(texel, largest))
  expect texel_at(placement, x, y) == (u, v)
  expect placement.area.has(x, y)
    and Extent { box: texel }.area(placement.u, placement.v, largest).has(x, y)
}

// The README's limit for the band around an edge that counts as a tie, in pixels of the stage.
fn band_limit(size: F64, stage: Rect) -> F64 {
  0.00001 + size * F64(stage.right + stage.bottom) / 2.0.powi(33)
}

expect band_limit(400.0, Rect { left: 0, top: 0, right: 480, bottom: 360 }) < 0.00005

// Whether a tie shows the later texel, along an axis that has this direction on the stage.
fn is_tie_later(x: F64, y: F64) -> Bool {
  if y.abs() > x.abs() + 1e-12 { y > 0.0 } else { x > 0.0 }
}

// Returns a column or a row. Rounding adds up most at the first or the last.
fn any_line(edit rng: random.Rng, count: Int) -> Int {
  one_of(edit rng, [0, count - 1, rng.below(count)])
}

test "at any size, a center on an edge is a tie, and one outside the band isn't" (seed: u32) {
  var rng = random.new(seed)
  for (right, bottom) in [(1, 1), (480, 360), (1920, 1080), (max_side, 9), (max_side, max_side)] {
    stage = Rect { left: 0, top: 0, right, bottom }
    size = one_of(edit rng, [1.0, 1.0 + rng.float(), 400.0, max_size.pow(rng.float()), max_size])
    degrees = one_of(edit rng, [15.0 * F64(rng.below(24)), 1440.0 * rng.float() - 720.0])
    center = Point { x: one_of(edit rng, [0.0, 8000.5, -6e8 / size]), y: 100.0 * rng.float() }
    flip = one_of(edit rng, [1.0, -1.0])
    (sin, cos) = (degrees.to_radians().sin(), degrees.to_radians().cos())
    (x, y) = (any_line(edit rng, right), any_line(edit rng, bottom))
    (u, v) = (rng.below(max_side), rng.below(max_side))

    // The pixel's center is on that texel's first corner, or just outside the band on either side.
    for past_u in [-1.0, 0.0, 1.0] {
      for past_v in [-1.0, 0.0, 1.0] {
        across = flip * ((F64(u) - center.x) * size + past_u * band_limit(size, stage))
        down = (F64(v) - center.y) * size + past_v * band_limit(size, stage)
        pose = Pose {
          x: F64(x) + 0.5 - (across * cos - down * sin),
          y: F64(y) + 0.5 - (across * sin + down * cos),
          degrees,
          size,
          is_mirrored: flip < 0.0,
        }

        is_u = if past_u == 0.0 { is_tie_later(flip * cos, flip * sin) } else { past_u > 0.0 }
        is_v = if past_v == 0.0 { is_tie_later(-sin, cos) } else { past_v > 0.0 }
        placement = Placement(pose, max_side, max_side, center, Extent { box: largest }, stage)
        expect texel_at(placement, x, y) == (u - Int(not is_u), v - Int(not is_v))
      }
    }
  }
}

test "the band doesn't grow at a size whose steps need no rounding, even on the largest stage" {
  (size, last) = (each(1.0, 2.0, 512.0, max_size), max_side - 1)
  for (short, texel) in [(0.000007, 0), (0.00001, -1)] {
    edge = F64(last) + 0.5 + short
    placement = place_largest(Pose { x: edge, y: edge, size }, corner)
    expect texel_at(placement, last, last) == (texel, texel)
  }
}

test "the smallest sprite fits the fixed point in the farthest corner" {
  (far, last) = (F64(max_side), max_side - 1)
  middle = Point { x: far / 2.0, y: far / 2.0 }
  pose = Pose { x: far, y: far, degrees: F64(each(0..24)) * 15.0, size: min_drawn_size }
  expect place_largest(pose, middle) != nowhere

  on_last = place_largest(Pose { ..pose, x: far - 0.5, y: far - 0.5 }, middle)

  // That pixel is on the corner of four texels.
  u = if 135.0 <= pose.degrees < 315.0 { 8191 } else { 8192 }
  v = if 45.0 <= pose.degrees < 225.0 { 8191 } else { 8192 }
  expect on_last.area.has(last, last) and texel_at(on_last, last, last) == (u, v)
}

// This is the one part of a change that isn't proved never to panic.
fn expect_axes(degrees: F64) {
  (across, down) = axes(Pose { x: 0.0, y: 0.0, degrees })
  angle = degrees.floor_mod(360.0).to_radians()
  expect (across.x - angle.cos()).abs() < 1e-14 and (across.y - angle.sin()).abs() < 1e-14
  expect down.x == -across.y and down.y == across.x
}

test "any finite angle has axes" (bits: u64) {
  degrees = F64.from_bits(bits)
  expect_axes(if degrees.is_finite() { degrees } else { F64.max_value() })
}

test "so do the floats on either side of each quarter turn" {
  for quarters in 0..9 {
    exact = (90.0 * F64(quarters)).bits()
    for bits in max(exact, 2) - 2..exact + 3 {
      expect_axes(F64.from_bits(bits))
      expect_axes(-F64.from_bits(bits))
    }
  }
}
