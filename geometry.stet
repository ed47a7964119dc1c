// Points, and runs and rectangles of whole pixels. x grows to the right, and y grows downward.

import ./image { Image, max_side }

// Within this distance, a float still places a point to about a millionth of a pixel.
pub const max_distance = 1e9

// A position that misses a tie by no more than this much of a pixel counts as a tie. It's 2^-17,
// which is well above what a program's floats lose within `max_distance`.
pub const rounding_allowance = 1.0 / 131_072.0

// The pixel at (0, 0) covers the square from the point (0, 0) to the point (1, 1).
pub data Point { x: F64, y: F64 }

// This is false for a NaN.
internal fn Point.is_in_range(self) -> Bool {
  @x.abs() <= max_distance and @y.abs() <= max_distance
}

// A column or a row of an image, or the edge after its last one.
pub type Coordinate = Int where 0 <= it <= max_side

// The columns from `start` up to `end`, which isn't included.
pub data Span { start: Coordinate, end: Coordinate }

pub const no_span = Span { start: 0, end: 0 }

// It counts pixels, texels or tiles. `right` and `bottom` aren't included.
pub data Rect { left: Coordinate, top: Coordinate, right: Coordinate, bottom: Coordinate }

// It's inside out, so that its union with any rectangle is that rectangle.
pub const no_rect = Rect { left: max_side, top: max_side, right: 0, bottom: 0 }

pub fn Rect.of_image(image: Image) -> Rect {
  Rect { left: 0, top: 0, right: image.width, bottom: image.height }
}

pub fn Rect.is_empty(self) -> Bool { @left >= @right or @top >= @bottom }

pub fn Rect.size(self) -> Int { max(@right - @left, 0) * max(@bottom - @top, 0) }

pub fn Rect.has(self, x: Int, y: Int) -> Bool { @left <= x < @right and @top <= y < @bottom }

// Whether it's inside the other. The only empty rectangle that counts is `no_rect`.
pub spec fn Rect.is_part_of(self, other: Rect) -> Bool {
  self == no_rect
    or other.left <= @left < @right <= other.right and other.top <= @top < @bottom <= other.bottom
}

pub fn Rect.overlap(self, other: Rect) -> Rect {
  part = Rect {
    left: max(@left, other.left),
    top: max(@top, other.top),
    right: min(@right, other.right),
    bottom: min(@bottom, other.bottom),
  }

  if part.is_empty() { no_rect } else { part }
}

// Returns the pixels of this rectangle that a shape with the given extent may reach.
pub fn Rect.part_around(self, low: Point, high: Point) -> Rect {
  claim result.is_part_of(self)

  @overlap(Rect {
    left: low.x.floor().to_int_clamped(0, max_side),
    top: low.y.floor().to_int_clamped(0, max_side),
    right: high.x.ceil().to_int_clamped(0, max_side),
    bottom: high.y.ceil().to_int_clamped(0, max_side),
  })
}

pub fn Rect.union(self, other: Rect) -> Rect {
  Rect {
    left: min(@left, other.left),
    top: min(@top, other.top),
    right: max(@right, other.right),
    bottom: max(@bottom, other.bottom),
  }
}
