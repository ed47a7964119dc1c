// A pen line with round ends, which covers each pixel whose center is within half its width.
//
// A line is kept in half pixels, since its snapped ends, its radius and each pixel's center are all
// whole numbers of those. Which pixels it covers is then exact.

import ./geometry { Coordinate, Point, Rect, Span, max_distance, no_span, rounding_allowance }
import ./image { max_side }
import ./tile { Pixel }

// The farthest coordinate is two billion half pixels. The prover allows one more for the rounding
// in `halves_in`, and snapping may add another.
const max_halves = 2_000_000_002

type Halves = Int where -max_halves <= it <= max_halves
type End { x: Halves, y: Halves }

pub type Stroke { from: End, to: End, radius: Halves, is_huge: Bool }

// A line is huge if its radius times its reach is more than this, and then floats may be too coarse
// for it. Its reach is 2 more than the sum of its four coordinates, without their signs.
//
// Floats hold every whole number up to 2^53. The reach is at least the line's length, so the limit
// in `covers_by_floats`, the square of the radius times the length, is at most 2^50. The pixels
// that are tried are within a reach and a radius of each end, so the other sums stay under 2^52.
// Only the square that's compared with the limit can be rounded, and then it's far above the limit.
const max_radius_times_reach = 1 << 25

// Returns none if an end is out of range, or the width is.
pub fn Stroke.between(from: Point, to: Point, width: Int) -> Stroke? {
  if not (from.is_in_range() and to.is_in_range() and 1 <= width and F64(width) <= max_distance) {
    return none
  }

  (first, last) = (snap(from, width), snap(to, width))
  radius = width  // It's half as long, but it's in half pixels.
  reach = 2 + first.x.abs() + first.y.abs() + last.x.abs() + last.y.abs()
  Stroke { from: first, to: last, radius, is_huge: radius * reach > max_radius_times_reach }
}

// Moves an end to the nearest pixel center for an odd width, or the nearest corner for an even one.
// A level line is then exactly as thick as its width, and even the smallest dot covers a pixel.
fn snap(end: Point, width: Int) -> End {
  proved require end.is_in_range()

  (x, y) = (halves_in(end.x), halves_in(end.y))
  if width % 2 == 1 { return End { x: center_of(x >> 1), y: center_of(y >> 1) } }

  End { x: 2 * ((x + 1) >> 1), y: 2 * ((y + 1) >> 1) }
}

// Returns the middle of a column or a row, in half pixels.
inline fn center_of(pixel: Int) -> Int { 2 * pixel + 1 }

// Counts the whole half pixels in a coordinate, including one that it's only a hair short of.
fn halves_in(coordinate: F64) -> Int {
  proved require coordinate.abs() <= max_distance
  claim result.abs() < max_halves
  claim every n in -2_000_000_000..=2_000_000_000 {
    if (coordinate - F64(n) / 2.0).abs() <= 0.000007 { result == n }
  }

  (2.0 * (coordinate + rounding_allowance)).floor().to_int() else panic("an end is in range")
}

// Returns a box around the part of the stage that the line covers.
pub fn Stroke.area(self, stage: Rect) -> Rect {
  claim result.is_part_of(stage)

  (left, right) = @pixels_around(@from.x, @to.x)
  (top, bottom) = @pixels_around(@from.y, @to.y)
  stage.overlap(Rect { left, top, right, bottom })
}

// Returns the first column or row that's within a radius of a or b, and the one after the last.
inline fn Stroke.pixels_around(self, a: Halves, b: Halves) -> (Coordinate, Coordinate) {
  (low, high) = (min(a, b) - @radius, max(a, b) + @radius)
  ((low >> 1).clamp(0, max_side), ((high + 1) >> 1).clamp(0, max_side))
}

// Whether the line is drawn on a pixel of the stage.
pub spec fn Stroke.has(self, stage: Rect, pixel: Pixel) -> Bool {
  area = @area(stage)
  area.top <= pixel.y < area.bottom
    and @span(pixel.y, area).start <= pixel.x < @span(pixel.y, area).end
}

// Returns the columns of the line's area that it covers in row y.
pub fn Stroke.span(self, y: Coordinate, area: Rect) -> Span {
  claim result == no_span or area.left <= result.start < result.end <= area.right

  near = @part_near_row(y, area)
  if @is_huge {
    covered_columns(near, x => @covers_by_integers(x, y))
  } else {
    covered_columns(near, x => @covers_by_floats(x, y))
  }
}

// Narrows the area to the part of the line that's within a radius of a row. No other can reach it.
// The box needn't be exact, so this works in pixels, by floats.
inline fn Stroke.part_near_row(self, y: Coordinate, area: Rect) -> Rect {
  if @from.y == @to.y { return area }

  (middle, radius) = (F64(y) + 0.5, in_pixels(@radius))
  (a, b) = (@point_nearest_height(middle - radius), @point_nearest_height(middle + radius))
  area.part_around(
    Point { x: min(a.x, b.x) - radius, y: min(a.y, b.y) - radius },
    Point { x: max(a.x, b.x) + radius, y: max(a.y, b.y) + radius },
  )
}

fn Stroke.point_nearest_height(self, y: F64) -> Point {
  (from, to) = (@from.point(), @to.point())
  share = ((y - from.y) / (to.y - from.y)).clamp(0.0, 1.0)
  Point { x: from.x + share * (to.x - from.x), y: from.y + share * (to.y - from.y) }
}

inline fn End.point(self) -> Point { Point { x: in_pixels(@x), y: in_pixels(@y) } }

inline fn in_pixels(length: Halves) -> F64 { F64(length) / 2.0 }

// Trims a box's columns from both sides. A line is convex, so it covers all of those that are left.
inline fn covered_columns(near: Rect, is_covered: fn(Coordinate) -> Bool) -> Span {
  claim result == no_span or near.left <= result.start < result.end <= near.right

  var start = near.left, end = near.right
  while start < end and not is_covered(start) { start += 1 }
  while start < end and not is_covered(end - 1) { end -= 1 }
  if start < end { Span { start, end } } else { no_span }
}

// Whether the line covers a pixel. This way can be wrong for a huge line, but it's the faster one,
// and as JavaScript it's many times faster.
inline fn Stroke.covers_by_floats(self, x: Coordinate, y: Coordinate) -> Bool {
  (run, rise) = (F64(@to.x - @from.x), F64(@to.y - @from.y))
  (right, down) = (F64(center_of(x) - @from.x), F64(center_of(y) - @from.y))
  along = right * run + down * rise
  (length_squared, radius_squared) = (run * run + rise * rise, F64(@radius).powi(2))
  if along <= 0.0 { return right.powi(2) + down.powi(2) <= radius_squared }
  if along >= length_squared {
    return (right - run).powi(2) + (down - rise).powi(2) <= radius_squared
  }

  (right * rise - down * run).powi(2) <= radius_squared * length_squared
}

// The same question, for any line. The products above could overflow an Int, so this measures both
// ends from the pixel's center, and then all but the last squares fit.
inline fn Stroke.covers_by_integers(self, column: Coordinate, row: Coordinate) -> Bool {
  (x, y) = (center_of(column), center_of(row))
  (ax, ay, bx, by) = (@from.x - x, @from.y - y, @to.x - x, @to.y - y)
  (to_first, to_last, shared) = (ax * ax + ay * ay, bx * bx + by * by, ax * bx + ay * by)
  if shared >= min(to_first, to_last) { return min(to_first, to_last) <= @radius * @radius }

  // The nearest point is between the ends.
  cross = ax * by - ay * bx
  length_squared = i128(to_first) + to_last - 2 * i128(shared)
  square(cross) <= (@radius * @radius) * length_squared
}

fn square(n: Int) -> i128 {
  claim never panics

  i128(n) * n
}
