// Finds where a sprite touches a color, without drawing the stage.
//
// Only the sprites that overlap the asker are looked at, and only along the row spans that they
// share with it. Each span is taken a window at a time. A mask says which of the window's pixels
// are still undecided, and each sprite, from front to back, decides those where it isn't clear.

import masks
import ./color { Color }
import ./geometry { Coordinate, Span }
import ./ground { Ground }
import ./sprite { Sprite }
import ./window { Run, Window }

// `others` has the visible sprites that overlap the asker, from front to back.
pub type Question {
  asker: read Sprite,
  wanted: Color,
  others: List<read Sprite>,
  ground: read Ground,
}

// `sprites` goes from back to front, and the one at `layer` is asking.
pub fn Question.new(ground: Ground, sprites: [Sprite], layer: Size, wanted: Color) -> Question {
  asker = sprites[layer]
  var others = List<read Sprite>()
  for at, other in reverse sprites {
    if at != layer and other.is_visible and other.placement.area.overlaps(asker.placement.area) {
      others.push(other)
    }
  }

  Question { asker, wanted, others, ground }
}

pub fn Question.has_contact(self) -> Bool {
  @search(:first_hit, (_, _) => {})
}

// Returns every pixel that touches, from the top row down, in runs that are as long as they can be.
pub fn Question.contact(self) -> List<Run> {
  var runs = List<Run>()
  _ = @search(:every_hit, (view, hits) => view.add_runs(hits, edit runs))
  runs
}

type Goal = first_hit | every_hit

// Calls `found` with the mask of each window that has hits, and returns whether there were any.
fn Question.search(self, goal: Goal, found: fn(Window, u64)) -> Bool {
  area = @asker.placement.area
  var samples = [color.clear; window.width], has_hit = false
  for y in area.top..area.bottom {
    span = @asker.opaque_span(y, area.columns())
    for start in span.start..span.end by window.width {
      view = Window { y, columns: Span { start, end: min(start + window.width, span.end) } }
      hits = @hits(view, goal, edit samples)
      if hits == 0 { continue }
      found(view, hits)
      if goal is :first_hit { return true }
      has_hit = true
    }
  }

  has_hit
}

// Returns the mask of the window's pixels that touch, or for :first_hit, at least one of them if
// there are any. `samples` is scratch space.
fn Question.hits(self, view: Window, goal: Goal, edit samples: [Color; window.width]) -> u64 {
  sample(@asker, view, view.mask(view.columns), edit samples)
  var undecided = view.mask(view.columns) & window.opaque_mask(samples)
  var hits = u64(0)
  for at, other in @others {
    if undecided == 0 { return hits }
    shared = undecided & view.mask(other.span(view.y, view.columns))
    if shared == 0 { continue }

    sample(other, view, shared, edit samples)
    shown = shared & ~window.clear_mask(samples)
    opaque = shared & window.opaque_mask(samples)
    hits |= (opaque & window.mask_of(samples, @wanted)) | @mixed_hits(at, view, shown & ~opaque)
    if hits != 0 and goal is :first_hit { return hits }
    undecided &= ~shown
  }

  hits | (undecided & @ground.mask_of(view, @wanted))
}

// Reads at least the pixels of `mask` into their places in `samples`. They're in the sprite's span.
fn sample(sprite: Sprite, view: Window, mask: u64, edit samples: [Color; window.width]) {
  span = view.span_around(mask)
  left = view.columns.start
  sprite.sample(span.start, view.y, edit samples[span.start - left..span.end - left])
}

// Decides the pixels of `mask`, where the frontmost sprite, others[front], is translucent.
fn Question.mixed_hits(self, front: Size, view: Window, mask: u64) -> u64 {
  var hits = u64(0), rest = mask
  while rest != 0 {
    bit = masks.first_set_bit(rest)
    if @color_seen(front, view.columns.start + bit, view.y) == @wanted { hits |= u64(1) << bit }
    rest = masks.clear_first_set_bit(rest)
  }

  hits
}

// Mixing rounds, so this finds the first opaque layer and then paints forward, as drawing does.
fn Question.color_seen(self, front: Size, x: Coordinate, y: Coordinate) -> Color {
  var back = front + 1
  while back < @others.size and not @others[back].color_at(x, y).is_opaque() { back += 1 }

  var seen = if back < @others.size {
    @others[back].color_at(x, y)
  } else {
    @ground.picture.row(y)[x]
  }

  for other in reverse @others[front..back] { seen = other.color_at(x, y).over_opaque(seen) }
  seen
}
