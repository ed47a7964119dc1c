// Lists a set of pixels as runs along rows.

import ./color { Color }
import ./image { Image, max_side }
import ./tile { Band, Mask, Pixel, Tile }

// The pixels of row y from `start` up to `end`, which isn't included.
pub data Run { y: Int, start: Int, end: Int }

internal spec fn Run.has(self, pixel: Pixel) -> Bool { pixel.y == @y and @start <= pixel.x < @end }

pub spec fn have(runs: [Run], pixel: Pixel) -> Bool {
  any at in 0..runs.size { runs[at].has(pixel) }
}

// Whether none is empty, and they go from the top row down and from left to right, with gaps.
pub spec fn are_tidy(runs: [Run]) -> Bool {
  (every run in runs {
    0 <= run.y < max_side and 0 <= run.start < run.end <= max_side
  })
    and every later in 0..runs.size {
      every at in 0..later {
        runs[at].y < runs[later].y
          or runs[at].y == runs[later].y and runs[at].end < runs[later].start
      }
    }
}

// Whether they all come before this pixel.
pub spec fn end_by(runs: [Run], x: Int, y: Int) -> Bool {
  every run in runs { run.y < y or run.y == y and run.end <= x }
}

// Paints each pixel of the runs once.
pub fn paint(runs: [Run], ink: Color, edit picture: Image) {
  proved require are_tidy(runs),
    every run in runs { run.y < picture.height and run.end <= picture.width }
  claim picture.width == old picture.width and picture.height == old picture.height
  claim every pixel: Pixel {
    before = (old picture).at(pixel)
    picture.at(pixel) == if have(runs, pixel) { ink.over_opaque(before) } else { before }
  }

  for at, run in runs {
    invariant every pixel: Pixel {
      before = (old picture).at(pixel)
      picture.at(pixel) == if have(runs[..at], pixel) { ink.over_opaque(before) } else { before }
    }

    picture.paint_row(run.y, run.start, run.end, ink)
  }
}

// Whether these are tiles of one band, from left to right.
pub spec fn are_in_band(marks: [(Tile, Mask)], band: Int) -> Bool {
  (every at in 0..marks.size { marks[at].0.band == band }) and every later in 0..marks.size {
    every at in 0..later { marks[at].0.column < marks[later].0.column }
  }
}

pub spec fn is_marked(marks: [(Tile, Mask)], pixel: Pixel) -> Bool {
  any at in 0..marks.size { marks[at].0 == pixel.tile() and tile.has(marks[at].1, pixel) }
}

// Appends the pixels that are marked in some of a band's tiles.
pub inline fn add_band(edit runs: List<Run>, band: Band, marks: [(Tile, Mask)]) {
  proved require are_tidy(runs), end_by(runs, 0, band * tile.height), are_in_band(marks, band)
  claim are_tidy(runs) and end_by(runs, 0, (band + 1) * tile.height)
  claim every pixel: Pixel {
    have(runs, pixel) == (have(old runs, pixel) or is_marked(marks, pixel))
  }

  top = band * tile.height
  for row in 0..tile.height {
    invariant every pixel: Pixel {
      have(runs, pixel)
        == (have(old runs, pixel) or is_marked(marks, pixel) and pixel.y < top + row)
    }

    spec before = runs
    for at, (here, mask) in marks {
      // The runs so far end before this tile, so its own can follow them.
      invariant are_tidy(runs)
        and end_by(runs, if at == 0 { 0 } else { marks[at - 1].0.left() + tile.width }, top + row)
      invariant every pixel: Pixel {
        have(runs, pixel)
          == (have(before, pixel) or pixel.y == top + row and is_marked(marks[..at], pixel))
      }

      add_row(edit runs, here.left(), top + row, mask[row])
    }
  }
}

// Appends the runs in one row of a mask.
fn add_row(edit runs: List<Run>, left: Int, y: Int, row: u32) {
  proved require are_tidy(runs),
    end_by(runs, left, y),
    0 <= left <= max_side - tile.width,
    0 <= y < max_side
  claim are_tidy(runs) and end_by(runs, left + tile.width, y)
  claim every pixel: Pixel {
    have(runs, pixel) == (have(old runs, pixel) or pixel.y == y and has_bit32(row, pixel.x - left))
  }

  var rest = u64(row), start = left
  while rest != 0 {
    invariant left <= start <= left + tile.width and rest == u64(row) >> (start - left)
    invariant every pixel: Pixel {
      have(runs, pixel)
        == (have(old runs, pixel)
          or pixel.y == y and pixel.x < start and has_bit32(row, pixel.x - left))
    }

    gap = rest.trailing_zeros()
    count = (~(rest >> gap)).trailing_zeros()
    proof is_next_run(row, start - left, gap, count)
    start += gap
    add(edit runs, Run { y, start, end: start + count })
    start += count
    rest >>= gap + count
  }
}

proof fn is_next_run(row: u32, from: Int, gap: Int, count: Int) {
  require 0 <= from <= tile.width

  spec rest = u64(row) >> from

  require rest != 0,
    gap == rest.trailing_zeros(),
    0 <= gap < 64,
    count == (~(rest >> gap)).trailing_zeros()

  claim count > 0 and from + gap + count <= tile.width
  claim rest >> (gap + count) == u64(row) >> (from + gap + count)
  claim every k in 0..tile.width {
    if from <= k < from + gap + count { has_bit32(row, k) == (k >= from + gap) }
  }
}

// Lengthens the last run, if this one carries on from it.
inline fn add(edit runs: List<Run>, run: Run) {
  proved require are_tidy(runs), are_tidy([run]), end_by(runs, run.start, run.y)
  claim are_tidy(runs) and end_by(runs, run.end, run.y)
  claim every pixel: Pixel {
    have(runs, pixel) == (have(old runs, pixel) or run.has(pixel))
  }

  if runs.last() is some(last) and last.y == run.y and last.end == run.start {
    runs[runs.size - 1].end = run.end
  } else {
    runs.push(run)
  }
}
