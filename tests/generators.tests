// Random inputs for tests, which favor the cases that are easy to get wrong.

import random { Rng }
import ../sketches { blue, red, white }
import ../touching { Color, Image, Point, Pose, Query }
import ./plain

// With so few colors, the same one turns up in many layers.
pub const opaque_colors = [blue, red, white]

pub fn one_of<T: Copy>(edit rng: Rng, choices: [T]) -> T { choices[rng.below(choices.size)] }

pub fn any_color(edit rng: Rng) -> Color {
  alpha = one_of(edit rng, [u8(0), 0, 255, 255, 255, 255, 255, 1, 128, 254])
  if rng.chance(0.1) {
    return Color.rgba(u8(rng.below(256)), u8(rng.below(256)), 7, alpha)
  }

  base = one_of(edit rng, opaque_colors)
  Color.rgba(base.red(), base.green(), base.blue(), alpha)
}

// An image is a few patches on a plain field, and now and then it's speckled too.
pub fn any_image(edit rng: Rng, width: Int, height: Int) -> Image {
  var pixels = List.filled(width * height, any_color(edit rng))
  for _ in 0..rng.below(5) {
    (left, top, patch) = (rng.below(width), rng.below(height), any_color(edit rng))
    right = rng.between(left + 1, width)
    for y in top..rng.between(top + 1, height) { pixels[y * width..][left..right].fill(patch) }
  }

  for _ in 0..one_of(edit rng, [0, 0, 1, pixels.size / 3]) {
    pixels[rng.below(pixels.size)] = any_color(edit rng)
  }

  Image.painted(width, height, (x, y) => pixels[y * width + x])
}

// Half of the points are on the pixel grid or halfway between, where ties happen.
pub fn any_point(edit rng: Rng, within: Image) -> Point {
  x = rng.float() * F64(within.width + 10) - 5.0
  y = rng.float() * F64(within.height + 10) - 5.0
  if rng.chance(0.5) { return Point { x, y } }
  Point { x: (2.0 * x).round() / 2.0, y: (2.0 * y).round() / 2.0 }
}

pub fn any_pose(edit rng: Rng, backdrop: Image) -> Pose {
  position = any_point(edit rng, backdrop)
  (angle, scale) = (720.0 * rng.float() - 360.0, 0.2 + 4.0 * rng.float())
  round_angle = 15.0 * F64(rng.below(24))
  Pose {
    x: if rng.chance(0.03) { one_of(edit rng, [-1e9, 1e9]) } else { position.x },
    y: position.y,
    degrees: one_of(edit rng, [0.0, 90.0, 180.0, 45.0, 1e300, round_angle, angle, angle, angle]),
    size: one_of(edit rng, [1.0, 1.0, 3.0, 12.0, scale, scale, scale, 0.0, 0.001, 16_384.0]),
    is_mirrored: rng.chance(0.3),
  }
}

pub fn any_opacity(edit rng: Rng) -> Int {
  one_of(edit rng, [0, 1, 127, 128, 254, 255, rng.below(256), rng.below(256)])
}

// Returns a color near this one, and a tolerance that often just reaches it or just doesn't.
fn any_shades(edit rng: Rng, near: Color) -> (Color, Int) {
  spread = one_of(edit rng, [0, 1, 3, 20, 255])
  levels = [near.red(), near.green(), near.blue()].map(level => {
    u8((level + rng.between(-spread, spread)).clamp(0, 255))
  })

  named = Color.rgba(levels[0], levels[1], levels[2], if rng.chance(0.05) { 254 } else { 255 })
  gap = plain.gap_between(named, near)
  (named, one_of(edit rng, [gap, gap, gap, max(gap - 1, 0), 0, rng.below(256), 254, 255]))
}

// Returns a query that's close to touching at one of the asker's opaque pixels, if it has any.
pub fn any_query(edit rng: Rng, mine: [Color], seen: [Color]) -> Query {
  opaque = List.filled_by(mine.size, at => at).filter(at => mine[at].is_opaque())
  at = rng.choice(opaque) else 0
  (color, tolerance) = any_shades(edit rng, seen[at])
  (own, own_tolerance) = any_shades(edit rng, mine[at])
  Query {
    color,
    tolerance,
    is_anything_but: rng.chance(0.5),
    own: if rng.chance(0.5) { own } else { none },
    own_tolerance,
  }
}
