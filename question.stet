// Finds where a sprite touches a color, without drawing the stage.
//
// A pixel can only show the color if the ground has it there, or a sprite has a source of it there:
// a texel of that color, or a translucent one. So the search is narrowed to the row spans where the
// asker overlaps those, and each span is taken a window at a time. A mask says which of the
// window's pixels are still undecided, and each sprite, from front to back, decides those where it
// isn't clear.

import masks
import ./color { Color }
import ./color_index { tile_side }
import ./geometry { Coordinate, Rect, Span, no_rect }
import ./ground { Ground }
import ./sprite { Sprite }
import ./window { Run, Window }

pub type Question {
  asker: read Sprite,
  wanted: Color,
  ground: read Ground,
  others: List<read Sprite>,  // The visible sprites that overlap the asker, from front to back.
  sources: List<Source>,
  source_area: Rect,  // The box around the parts of the sources that overlap the asker.
}

// One of the others, and the box around its texels that could make the wanted color.
type Source { sprite: read Sprite, texels: Rect }

// `sprites` goes from back to front, and the one at `layer` is asking.
pub fn Question.new(ground: Ground, sprites: [Sprite], layer: Size, wanted: Color) -> Question {
  asker = sprites[layer]
  area = asker.placement.area
  var others = List<read Sprite>(), sources = List<Source>(), source_area = no_rect
  for at, other in reverse sprites {
    if at == layer or not other.is_visible or not other.placement.area.overlaps(area) { continue }
    others.push(other)

    texels = other.costume.sources_of(wanted)
    if texels.is_empty() { continue }
    sources.push(Source { sprite: other, texels })
    source_area = source_area.union(other.placement.area.intersection(area))
  }

  Question { asker, wanted, ground, others, sources, source_area }
}

pub fn Question.has_contact(self) -> Bool {
  @search(:first_hit, (_, _) => {})
}

// Returns every pixel that touches, from the top row down, in runs that are as long as they can be.
pub fn Question.contact(self) -> List<Run> {
  var runs = List<Run>()
  _ = @search(:every_hit, (view, hits) => view.add_runs(hits, edit runs))
  runs
}

type Goal = first_hit | every_hit

// Calls `found` with the mask of each window that has hits, and returns whether there were any.
fn Question.search(self, goal: Goal, found: fn(Window, u64)) -> Bool {
  area = @asker.placement.area
  var has_hit = false
  for band in area.top / tile_side..area.bottom.ceil_div(tile_side) {
    (top, bottom) = (max(band * tile_side, area.top), min((band + 1) * tile_side, area.bottom))
    on_ground = @ground.tiles.narrow(area.columns(), top, @wanted)
    for y in top..bottom {
      columns = on_ground.union(@source_area.columns_in(y))
      if columns.is_empty() { continue }
      span = @asker.opaque_span(y, columns)
      for start in span.start..span.end by window.width {
        view = Window { y, columns: Span { start, end: min(start + window.width, span.end) } }
        hits = @hits(view, view.mask(on_ground) != 0, goal)
        if hits == 0 { continue }
        found(view, hits)
        if goal is :first_hit { return true }
        has_hit = true
      }
    }
  }

  has_hit
}

// Adds to `mask` the window's pixels where a sprite may have a source of the color.
fn Question.with_sources(self, view: Window, mask: u64) -> u64 {
  whole = view.mask(view.columns)
  var found = mask
  for source in @sources {
    if found == whole { break }
    found |= view.mask(source.sprite.placement.span(source.texels, view.y, view.columns))
  }

  found
}

// Returns the mask of the window's pixels that touch, or for :first_hit, at least one of them if
// there are any.
fn Question.hits(self, view: Window, may_be_on_ground: Bool, goal: Goal) -> u64 {
  on_ground = if may_be_on_ground { @ground.mask_of(view, @wanted) } else { 0 }
  candidates = @with_sources(view, on_ground)
  if candidates == 0 { return 0 }

  var undecided = @asker.coverage(view, candidates, @wanted).opaque
  var hits = u64(0)
  for at, other in @others {
    if undecided == 0 { return hits }
    shared = undecided & view.mask(other.span(view.y, view.columns))
    if shared == 0 { continue }

    covered = other.coverage(view, shared, @wanted)
    hits |= covered.wanted | @mixed_hits(at, view, covered.shown & ~covered.opaque)
    if hits != 0 and goal is :first_hit { return hits }
    undecided &= ~covered.shown
  }

  hits | (undecided & on_ground)
}

// Decides the pixels of `mask`, where the frontmost sprite, others[front], is translucent.
fn Question.mixed_hits(self, front: Size, view: Window, mask: u64) -> u64 {
  var hits = u64(0), rest = mask
  while rest != 0 {
    bit = masks.first_set_bit(rest)
    x = view.columns.start + bit
    top = @others[front].color_at(x, view.y)
    if top.may_mix_to(@wanted) and top.over_opaque(@color_behind(front, x, view.y)) == @wanted {
      hits |= u64(1) << bit
    }

    rest = masks.clear_first_set_bit(rest)
  }

  hits
}

// Mixing rounds, so this finds the first opaque layer and then paints forward, as drawing does.
fn Question.color_behind(self, front: Size, x: Coordinate, y: Coordinate) -> Color {
  var back = front + 1
  while back < @others.size and not @others[back].color_at(x, y).is_opaque() { back += 1 }

  var seen = if back < @others.size {
    @others[back].color_at(x, y)
  } else {
    @ground.picture.row(y)[x]
  }

  for other in reverse @others[front + 1..back] { seen = other.color_at(x, y).over_opaque(seen) }
  seen
}
