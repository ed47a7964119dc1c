// A window is up to 64 neighboring pixels of one row. A set of its pixels is a mask, whose lowest
// bit is the leftmost pixel.

import masks
import ./color { Color }
import ./geometry { Coordinate, Rect, Span }

pub const width = 64

pub data Window { y: Coordinate, columns: Span } where 0 < columns.end - columns.start <= width

pub fn Window.area(self) -> Rect {
  Rect { left: @columns.start, top: @y, right: @columns.end, bottom: @y + 1 }
}

// Returns the mask of those of the window's pixels that are in `span`.
pub fn Window.mask(self, span: Span) -> u64 {
  first = max(span.start, @columns.start) - @columns.start
  end = min(span.end, @columns.end) - @columns.start
  if first < end { bits_between(first, end) } else { 0 }
}

fn bits_between(first: Int, end: Int) -> u64 {
  require 0 <= first < end <= width
  claim every bit in 0..64 { (((result >> bit) & 1) == 1) == (first <= bit < end) } by bits

  (~u64(0) >> (width - (end - first))) << first
}

// Returns the shortest span that has all the pixels of a mask.
pub fn Window.span_around(self, mask: u64) -> Span {
  require mask != 0

  Span { start: @columns.start + mask.trailing_zeros(), end: @columns.start + mask.bit_width() }
}

// The pixels of row y from `start` up to `end`, which isn't included.
pub data Run { y: Int, start: Int, end: Int }

// Appends the runs of a mask, and lengthens the last of `runs` if they carry on from it.
pub fn Window.add_runs(self, mask: u64, edit runs: List<Run>) {
  var rest = mask
  while rest != 0 {
    first = rest.trailing_zeros()
    count = (~(rest >> first)).trailing_zeros()
    rest &= ~bits_between(first, first + count)

    start = @columns.start + first
    if runs.last() is some(last) and last.y == @y and last.end == start {
      runs[runs.size - 1].end += count
    } else {
      runs.push(Run { y: @y, start, end: start + count })
    }
  }
}

// Returns the mask of the colors that are `wanted`.
pub simd fn mask_of(colors: [Color], wanted: Color) -> u64 {
  require colors.size == width

  masks.bitmask_x64(at => colors[at].bits == wanted.bits)
}
