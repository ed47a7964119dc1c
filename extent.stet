// Bounds the visible part of a costume, and finds the pixels of the stage that it can land on.
//
// Those are found by solving the ramps that say which texel each pixel shows, in whole numbers. So
// no rounding can leave a pixel out.

part proofs/extent

import ./geometry { Coordinate, Rect, no_rect }
import ./image { Image, max_side }
import ./placement { Ramp, Step, fraction_bits, texel_of }
import ./tile { Pixel }

// The texels in `box`. If there's a radius, it's only those that are that near the box's middle.
pub data Extent { box: Rect, radius: Radius? = none }

// This is in the ramps' fixed point.
type Radius = Int where 0 <= it <= max_side << fraction_bits

// This has room for any two products of steps.
type Scale = i128 where -max_scale <= it <= max_scale

const max_scale = i128(1) << 93
const half_texel = 1 << (fraction_bits - 1)

pub spec fn Extent.has(self, x: Int, y: Int) -> Bool {
  @box.has(x, y)
    and if @radius is some(radius) {
      squared_reach(@box, x, y) * half_texel * half_texel <= radius * radius
    }
}

// The square of how far a texel's furthest corner is from the middle of a box, in half texels.
spec fn squared_reach(box: Rect, x: Int, y: Int) -> Int {
  across = max(box.left + box.right - 2 * x, 2 * x + 2 - box.left - box.right)
  down = max(box.top + box.bottom - 2 * y, 2 * y + 2 - box.top - box.bottom)
  across * across + down * down
}

// Whether it has every texel of the image that isn't clear.
pub spec fn Extent.holds(self, image: Image) -> Bool {
  every y in 0..image.height {
    every x in 0..image.width { image.color_at(x, y).is_clear() or @has(x, y) }
  }
}

pub fn Extent.new(image: Image) -> Extent {
  claim result.holds(image)

  box = visible_box(image)

  // These are in half texels.
  (middle_x, middle_y) = (box.left + box.right, box.top + box.bottom)
  var furthest = 0
  for y in 0..image.height {
    invariant 0 <= furthest
    invariant every above in 0..y {
      every x in 0..image.width {
        image.color_at(x, above).is_clear() or squared_reach(box, x, above) <= furthest
      }
    }

    row = visible_row(image, y)
    if row.is_empty() { continue }

    across = max(middle_x - 2 * row.left, 2 * row.right - middle_x)
    down = max(middle_y - 2 * row.top, 2 * row.bottom - middle_y)
    prove every x in row.left..row.right {
      squared_reach(box, x, y) <= across * across + down * down
    } by {
      square_grows(max(middle_x - 2 * x, 2 * x + 2 - middle_x), across)
    }

    furthest = max(furthest, across * across + down * down)
  }

  // The square root is taken to 15 more bits, and rounded up.
  root = (furthest << 30).isqrt() + 1
  radius: Radius = root << (fraction_bits - 16)
  prove furthest * half_texel * half_texel <= radius * radius
  Extent { box, radius }
}

fn visible_box(image: Image) -> Rect {
  claim every y in 0..image.height {
    every x in 0..image.width { image.color_at(x, y).is_clear() or result.has(x, y) }
  }

  var box = no_rect
  for y in 0..image.height { box = box.union(visible_row(image, y)) }
  box
}

fn visible_row(image: Image, y: Int) -> Rect {
  require 0 <= y < image.height
  claim every x in 0..image.width { image.color_at(x, y).is_clear() or result.has(x, y) }

  row = image.row(y)
  prove every x in 0..image.width { image.color_at(x, y) == row[x] }
  left = row.find_where(texel => not texel.is_clear()) else return no_rect
  last = row.find_last_where(texel => not texel.is_clear()) else return no_rect
  Rect { left, top: y, right: last + 1, bottom: y + 1 }
}

// Returns a box around the pixels of `stage` that these ramps take to any of its texels.
pub inline fn Extent.area(self, u: Ramp, v: Ramp, stage: Rect) -> Rect {
  claim every pixel: Pixel {
    if pixel.is_in(stage) and @has(u.texel_at(pixel), v.texel_at(pixel)) { pixel.is_in(result) }
  }

  claim result.is_part_of(stage)

  // By Cramer's rule, x and y are each a weighted sum of how far the ramps have gone, over `scale`.
  scale: Scale = i128(u.per_column) * v.per_row - i128(u.per_row) * v.per_column
  (left, right) = @solve(u, v, v.per_row, -u.per_row, scale)
  (top, bottom) = @solve(u, v, -v.per_column, u.per_column, scale)
  prove every pixel: Pixel {
    is_solution(u, v, v.per_row, -u.per_row, scale, pixel, pixel.x)
      and is_solution(u, v, -v.per_column, u.per_column, scale, pixel, pixel.y)
  }

  stage.overlap(Rect { left, top, right, bottom })
}

// Returns the range of `(of_u * u + of_v * v) / scale` over its texels, where u and v are measured
// from the ramps' origins. The range is cut to fit the largest stage, and doesn't include its end.
inline fn Extent.solve(
  self,
  u: Ramp,
  v: Ramp,
  of_u: Step,
  of_v: Step,
  scale: Scale,
) -> (Coordinate, Coordinate) {
  claim every pixel: Pixel {
    every n in 0..max_side {
      if @has(u.texel_at(pixel), v.texel_at(pixel))
          and is_solution(u, v, of_u, of_v, scale, pixel, n) {
        result.0 <= n < result.1
      }
    }
  }

  middle = i128(of_u) * ((@box.left + @box.right) * half_texel - u.origin)
    + i128(of_v) * ((@box.top + @box.bottom) * half_texel - v.origin)
  reach = @reach(of_u, of_v)
  prove every pixel: Pixel {
    every n in 0..max_side {
      if @has(u.texel_at(pixel), v.texel_at(pixel))
          and is_solution(u, v, of_u, of_v, scale, pixel, n) {
        middle - reach <= scale * n <= middle + reach
      }
    }
  } by {
    sum_is_within_reach(
      self,
      of_u,
      of_v,
      reach,
      u.position(pixel.x, pixel.y),
      v.position(pixel.x, pixel.y),
    )
  }

  (forward, divisor) = if scale > 0 { (middle, scale) } else { (-middle, -scale) }
  (low, high) = (forward - reach, forward + reach)
  if divisor < 1 << 70 {
    quotients(low, high, divisor, 22)
  } else {
    quotients(low, high, divisor, 46)
  }
}

// Returns how far `of_u * u + of_v * v` can be from its value at the box's middle.
inline fn Extent.reach(self, of_u: Step, of_v: Step) -> i128 {
  claim @is_reach(of_u, of_v, result)

  (width, height) = (@box.right - @box.left, @box.bottom - @box.top)
  of_box = i128(of_u.abs()) * (width * half_texel) + i128(of_v.abs()) * (height * half_texel)
  radius = @radius else return of_box

  // A float proposes the length of the weights, which is only used if it's enough.
  length = (F64(of_u).powi(2) + F64(of_v).powi(2)).sqrt().to_int_clamped(0, 1 << 47) + 2
  if i128(length) * length < i128(of_u) * of_u + i128(of_v) * of_v { return of_box }
  prove if i128(length) * radius < of_box { @is_round_reach(of_u, of_v, length, length * radius) }
  min(of_box, i128(length) * radius)
}

// Returns a range that has each column or row that's from `low` to `high` once it's multiplied by
// `divisor`. Dividing 128-bit numbers is slow, so this drops their low bits and rounds outward.
inline fn quotients(
  low: i128,
  high: i128,
  divisor: i128,
  dropped: Int,
) -> (Coordinate, Coordinate) {
  proved require 0 <= divisor < 1 << (dropped + 48), dropped == 22 or dropped == 46
  claim every n in 0..max_side {
    if low <= divisor * n <= high { result.0 <= n < result.1 }
  }

  small = Int(divisor >> dropped)
  if small == 0 { return (0, max_side) }

  (least, most) =
    (Int((low >> dropped).clamp(0, 1 << 62)), Int((high >> dropped).clamp(-1, 1 << 62)))
  prove every n in 0..max_side {
    if low <= divisor * n <= high { least <= (small + 1) * n and small * n <= most }
  } by {
    mul_monotonic(small << dropped, divisor, n)
  }

  (min((least + small) / (small + 1), max_side), min((most + small) / small, max_side))
}
