// A pen line with round ends, which covers each pixel whose center is within half its width.

import ./geometry { Coordinate, Point, Rect, Span, max_distance, no_span, rounding_allowance }
import ./tile { Pixel }

// A line is huge if it's so long or wide that floats could round the squares in `covers`.
pub type Stroke { from: Point, to: Point, radius: F64, is_huge: Bool }
  where from.x.abs() <= max_end
    and from.y.abs() <= max_end
    and to.x.abs() <= max_end
    and to.y.abs() <= max_end
    and radius.abs() <= max_end

const max_end = max_distance + 2.0

// Returns none if an end is out of range, or the width is.
pub fn Stroke.between(from: Point, to: Point, width: Int) -> Stroke? {
  if not (from.is_in_range() and to.is_in_range() and 1 <= width and F64(width) <= max_distance) {
    return none
  }

  (first, last, radius) = (snap(from, width), snap(to, width), F64(width) / 2.0)
  reach = 1.0 + first.x.abs() + first.y.abs() + last.x.abs() + last.y.abs()
  Stroke { from: first, to: last, radius, is_huge: radius * reach > F64(1 << 23) }
}

// Moves an end to the nearest pixel center for an odd width, or the nearest corner for an even one.
// A level line is then exactly as thick as its width, and even the smallest dot covers a pixel.
fn snap(end: Point, width: Int) -> Point {
  proved require end.is_in_range()
  claim result.x.abs() <= max_end and result.y.abs() <= max_end

  (x, y) = (halves_in(end.x), halves_in(end.y))
  if width % 2 == 1 { return Point { x: F64(x >> 1) + 0.5, y: F64(y >> 1) + 0.5 } }

  Point { x: F64((x + 1) >> 1), y: F64((y + 1) >> 1) }
}

// Counts the whole half pixels in a coordinate, including one that it's only a hair short of.
fn halves_in(coordinate: F64) -> Int {
  proved require coordinate.abs() <= max_distance
  claim result.abs() <= 2_000_000_001
  claim every n in -2_000_000_000..=2_000_000_000 {
    if (coordinate - F64(n) / 2.0).abs() <= 0.000007 { result == n }
  }

  (2.0 * (coordinate + rounding_allowance)).floor().to_int() else panic("an end is in range")
}

// Returns a box around the part of the stage that the line covers.
pub fn Stroke.area(self, stage: Rect) -> Rect {
  claim result.is_part_of(stage)

  @box_around(@from, @to, stage)
}

// Whether the line is drawn on a pixel of the stage.
pub spec fn Stroke.has(self, stage: Rect, pixel: Pixel) -> Bool {
  area = @area(stage)
  area.top <= pixel.y < area.bottom
    and @span(pixel.y, area).start <= pixel.x < @span(pixel.y, area).end
}

fn Stroke.box_around(self, a: Point, b: Point, stage: Rect) -> Rect {
  stage.part_around(
    Point { x: min(a.x, b.x) - @radius, y: min(a.y, b.y) - @radius },
    Point { x: max(a.x, b.x) + @radius, y: max(a.y, b.y) + @radius },
  )
}

// Returns the columns that the line covers in row y. There are no gaps, since its shape is convex.
pub fn Stroke.span(self, y: Coordinate, stage: Rect) -> Span {
  claim result == no_span or stage.left <= result.start < result.end <= stage.right

  // Only the part of the line that's within a radius of the row can reach it.
  middle = F64(y) + 0.5
  near = if @from.y == @to.y {
    @area(stage)
  } else {
    @box_around(
      @point_nearest_height(middle - @radius),
      @point_nearest_height(middle + @radius),
      stage,
    )
  }

  if @is_huge { return @huge_span(y, near) }

  var start = near.left, end = near.right
  while start < end and not @covers(F64(start) + 0.5, middle) { start += 1 }
  while start < end and not @covers(F64(end) - 0.5, middle) { end -= 1 }
  if start < end { Span { start, end } } else { no_span }
}

fn Stroke.point_nearest_height(self, y: F64) -> Point {
  share = ((y - @from.y) / (@to.y - @from.y)).clamp(0.0, 1.0)
  Point { x: @from.x + share * (@to.x - @from.x), y: @from.y + share * (@to.y - @from.y) }
}

// This compares squares, which are exact unless the line is huge.
fn Stroke.covers(self, x: F64, y: F64) -> Bool {
  (run, rise) = (@to.x - @from.x, @to.y - @from.y)
  (right, down) = (x - @from.x, y - @from.y)
  along = right * run + down * rise
  length_squared = run * run + rise * rise
  if along <= 0.0 { return right.powi(2) + down.powi(2) <= @radius.powi(2) }
  if along >= length_squared {
    return (x - @to.x).powi(2) + (y - @to.y).powi(2) <= @radius.powi(2)
  }

  (right * rise - down * run).powi(2) <= @radius.powi(2) * length_squared
}

// Does the rest of `span` in whole numbers, which is slower.
fn Stroke.huge_span(self, y: Coordinate, near: Rect) -> Span {
  claim result == no_span or near.left <= result.start < result.end <= near.right

  from = (doubled(@from.x), doubled(@from.y))
  to = (doubled(@to.x), doubled(@to.y))
  width = doubled(@radius)
  var start = near.left, end = near.right
  while start < end and not is_covered(from, to, width, start, y) { start += 1 }
  while start < end and not is_covered(from, to, width, end - 1, y) { end -= 1 }
  if start < end { Span { start, end } } else { no_span }
}

// A length in half pixels, which is whole for a radius, a snapped end or a pixel's center.
type Halves = Int where -2_000_000_010 <= it <= 2_000_000_010

fn doubled(length: F64) -> Halves {
  proved require length.abs() <= max_end

  (2.0 * length).to_int() else panic("a line is in range")
}

// The ends are measured from the pixel's center, so that all but the last squares fit in an Int.
inline fn is_covered(
  from: (Halves, Halves),
  to: (Halves, Halves),
  width: Halves,
  column: Coordinate,
  row: Coordinate,
) -> Bool {
  (x, y) = (2 * column + 1, 2 * row + 1)
  (ax, ay, bx, by) = (from.0 - x, from.1 - y, to.0 - x, to.1 - y)
  (to_first, to_last, shared) = (ax * ax + ay * ay, bx * bx + by * by, ax * bx + ay * by)
  if shared >= min(to_first, to_last) { return min(to_first, to_last) <= width * width }

  // The nearest point is between the ends.
  cross = ax * by - ay * bx
  length_squared = i128(to_first) + to_last - 2 * i128(shared)
  square(cross) <= (width * width) * length_squared
}

fn square(n: Int) -> i128 {
  claim never panics

  i128(n) * n
}
