// Says which texel, or pixel of a costume, each pixel of the stage shows. That's the texel under
// the pixel's center.
//
// Floats are used once for each pose, and the rest is fixed point. So a pixel gets the same texel
// whether it's reached by drawing a whole row or by asking about it alone.

import ./geometry { Coordinate, Point, Rect, Span, no_rect, no_span }
import ./image { max_side }

// At this size, one texel is as large as the largest stage.
pub const max_size = F64(max_side)

// Below this size, even the largest costume is smaller than a pixel, and a sprite isn't drawn.
const min_drawn_size = 1.0 / max_size

pub const fraction_bits = 32
const one_texel = 1 << fraction_bits

// Rounding the steps adds up to less than this across the largest stage. It's added to every
// position, so that a center that's exactly on the edge between two texels always gets the later.
const tie_breaker = 1 << 15

// The costume is mirrored left to right, scaled and then turned clockwise, all about its center,
// and that center is put at x and y.
pub data Pose { x: F64, y: F64, degrees: F64 = 0.0, size: F64 = 1.0, is_mirrored: Bool = false }

// This is false if any number is a NaN.
internal fn Pose.is_in_range(self) -> Bool {
  Point { x: @x, y: @y }.is_in_range() and @degrees.is_finite() and 0.0 <= @size <= max_size
}

// A step is largest at the smallest size. An origin is largest for such a sprite in the far corner.
const max_step = one_texel * max_side
const max_origin = 2 * max_step * max_side

type Step = Int where -max_step <= it <= max_step
type Origin = Int where -max_origin <= it <= max_origin

// A position along one axis of the costume, in fixed point, for each pixel of the stage.
pub data Ramp { origin: Origin, per_column: Step, per_row: Step }

pub fn Ramp.at(self, x: Coordinate, y: Coordinate) -> Int {
  @origin + @per_column * x + @per_row * y
}

// How far along a ramp each of sixteen pixels is from the first of them. The whole texels are kept
// apart from the fractions, so that each fits in a 32-bit lane and nothing is rounded.
pub type Lattice { wholes: [Reach; 16], fractions: [u32; 16] }

type Reach = i32 where -64 * max_side <= it <= 64 * max_side

// The pixels are `gap` apart, in rows of `columns`.
pub inline fn Ramp.lattice(self, columns: Int, gap: Int) -> Lattice {
  var lattice = Lattice { wholes: [0; 16], fractions: [0; 16] }
  for k in 0..16 {
    distance = k % columns * gap * @per_column + k / columns * gap * @per_row
    lattice.wholes[k] = i32(distance >> fraction_bits)
    lattice.fractions[k] = u32.wrap(distance)
  }

  lattice
}

// Returns the texel at each of the pixels, given the position of the first.
pub inline fn Lattice.texels(self, first: Int) -> [i32; 16] {
  (whole, room) = (i32(first >> fraction_bits), ~u32.wrap(first))
  var texels = [i32(0); 16]
  for k in 0..16 {
    texels[k] = whole + (if @fractions[k] > room { @wholes[k] + 1 } else { @wholes[k] })
  }

  texels
}

// Keeps just the columns whose position in row y is in the texels from `low` up to `high`.
fn Ramp.narrow(self, columns: Span, y: Coordinate, low: Coordinate, high: Coordinate) -> Span {
  claim every x: Coordinate {
    result.has(x) == (columns.has(x) and low * one_texel <= @at(x, y) < high * one_texel)
  }

  // A column x is kept if least <= per_column * x <= most.
  least = low * one_texel - @at(0, y)
  most = high * one_texel - 1 - @at(0, y)

  // Dividing is slow, and often the two ends show that all of the columns are kept, or none.
  (left, right) = (@per_column * columns.start, @per_column * (columns.end - 1))
  if columns.is_empty() or max(left, right) < least or min(left, right) > most { return no_span }
  if min(left, right) >= least and max(left, right) <= most { return columns }

  (first, last) = if @per_column > 0 {
    (least.ceil_div(@per_column), most.floor_div(@per_column))
  } else {
    ((-most).ceil_div(-@per_column), (-least).floor_div(-@per_column))
  }

  start = max(columns.start, first)
  end = min(columns.end, last + 1)
  if start < end { Span { start, end } } else { no_span }
}

// u runs across the costume and v runs down it. The sprite shows nothing outside `area`.
pub data Placement { u: Ramp, v: Ramp, area: Rect }

const flat = Ramp { origin: 0, per_column: 0, per_row: 0 }
pub const nowhere = Placement { u: flat, v: flat, area: no_rect }

// Places the part of a costume that's in `texels`.
pub fn Placement.new(pose: Pose, center: Point, texels: Rect, stage: Rect) -> Placement {
  require pose.is_in_range(), center.is_in_range()

  if pose.size < min_drawn_size or texels.is_empty() { return nowhere }
  (across, down) = axes(pose)

  // The box around a turned rectangle has the same middle.
  u = F64(texels.left + texels.right) / 2.0 - center.x
  v = F64(texels.top + texels.bottom) / 2.0 - center.y
  x = pose.x + (u * across.x + v * down.x) * pose.size
  y = pose.y + (u * across.y + v * down.y) * pose.size
  half_width = F64(texels.right - texels.left) / 2.0 * pose.size
  half_height = F64(texels.bottom - texels.top) / 2.0 * pose.size
  reach_x = half_width * across.x.abs() + half_height * down.x.abs()
  reach_y = half_width * across.y.abs() + half_height * down.y.abs()
  area = stage.part_around(
    Point { x: x - reach_x, y: y - reach_y },
    Point { x: x + reach_x, y: y + reach_y },
  )

  if area.is_empty() { return nowhere }
  Placement { u: ramp(pose, across, center.x), v: ramp(pose, down, center.y), area }
}

// Returns the directions on the stage of the costume's rows and of its columns.
fn axes(pose: Pose) -> (Point, Point) {
  // Whole quarter turns are made by swapping, so that they're exact.
  degrees = pose.degrees.floor_mod(360.0)
  quarters = (degrees / 90.0).floor()
  rest = (degrees - 90.0 * quarters).to_radians()
  var cos = rest.cos(), sin = rest.sin()
  for _ in 0..(quarters.to_int() else panic("the angle is finite")) { (cos, sin) = (-sin, cos) }

  across = if pose.is_mirrored { Point { x: -cos, y: -sin } } else { Point { x: cos, y: sin } }
  (across, Point { x: -sin, y: cos })
}

fn ramp(pose: Pose, axis: Point, center: F64) -> Ramp {
  first_pixel = center + ((0.5 - pose.x) * axis.x + (0.5 - pose.y) * axis.y) / pose.size
  Ramp {
    origin: to_fixed(first_pixel) + tie_breaker,
    per_column: to_fixed(axis.x / pose.size),
    per_row: to_fixed(axis.y / pose.size),
  }
}

fn to_fixed(texels: F64) -> Int {
  (texels * F64(one_texel)).round().to_int() else panic("the sprite is on the stage")
}

// Returns the column and row of the texel at a pixel, which may be outside the costume.
pub fn Placement.texel_at(self, x: Coordinate, y: Coordinate) -> (Int, Int) {
  (@u.at(x, y) >> fraction_bits, @v.at(x, y) >> fraction_bits)
}

// Returns those of the columns that show one of `texels` in row y.
pub fn Placement.span(self, texels: Rect, y: Coordinate, columns: Span) -> Span {
  claim every x: Coordinate {
    result.has(x)
      == (columns.has(x) and @area.has(x, y) and texels.has(@texel_at(x, y).0, @texel_at(x, y).1))
  }

  inside = Span { start: max(columns.start, @area.left), end: min(columns.end, @area.right) }
  if inside.is_empty() or not @area.top <= y < @area.bottom { return no_span }
  @v.narrow(@u.narrow(inside, y, texels.left, texels.right), y, texels.top, texels.bottom)
}
