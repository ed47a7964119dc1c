// Finds where a sprite touches a color, without drawing the stage.
//
// A pixel can only show the color if the ground has it there, or a sprite has a source of it there:
// a texel of that color, or a translucent one. So the search narrows to the sprites that overlap
// the asker, then to those in one band of rows, and then to the row spans where the asker overlaps
// such pixels. Each span is taken a window at a time. A mask says which of the window's pixels are
// still undecided, and each sprite, from front to back, decides those where it isn't clear.

import masks
import ./color { Color }
import ./color_index { tile_side }
import ./geometry { Coordinate, Rect, Span, no_span }
import ./ground { Ground }
import ./sprite { Sprite }
import ./window { Run, Window }

// `neighbors` has the visible sprites that overlap the asker, from front to back.
pub type Question {
  asker: read Sprite,
  wanted: Color,
  ground: read Ground,
  neighbors: List<Neighbor>,
}

// `sources` is the box around the sprite's texels that could make the wanted color.
type Neighbor { sprite: read Sprite, sources: Rect }

// `sprites` goes from back to front, and the one at `layer` is asking.
pub fn Question.new(ground: Ground, sprites: [Sprite], layer: Size, wanted: Color) -> Question {
  asker = sprites[layer]
  var neighbors = List<Neighbor>(), rest = sprites.size
  while last_overlapping(sprites[..rest], asker.placement.area) is some(at) {
    rest = at
    sprite = sprites[at]
    if at != layer and sprite.is_visible {
      neighbors.push(Neighbor { sprite, sources: sprite.costume.sources_of(wanted) })
    }
  }

  Question { asker, wanted, ground, neighbors }
}

// This is the only loop over every sprite, so it tests as little as it can.
fn last_overlapping(sprites: [Sprite], area: Rect) -> Int? {
  sprites.find_last_where(sprite => sprite.placement.area.overlaps(area))
}

pub fn Question.has_contact(self) -> Bool {
  @search(:first_hit, (_, _) => {})
}

// Returns every pixel that touches, from the top row down, in runs that are as long as they can be.
pub fn Question.contact(self) -> List<Run> {
  var runs = List<Run>()
  _ = @search(:every_hit, (view, hits) => view.add_runs(hits, edit runs))
  runs
}

type Goal = first_hit | every_hit

// The part of the asker's area that's in one row of the ground's tiles.
type Band {
  neighbors: List<Neighbor>,  // Those that reach the band, from front to back.
  on_ground: Span,            // The columns where the ground may have the color.
  columns: Span,              // The columns where the ground or a neighbor may.
}

// Calls `found` with the mask of each window that has hits, and returns whether there were any.
fn Question.search(self, goal: Goal, found: fn(Window, u64)) -> Bool {
  area = @asker.placement.area
  has_sources = @neighbors.any(neighbor => not neighbor.sources.is_empty())
  var band = Band { neighbors: [], on_ground: no_span, columns: no_span }, has_hit = false
  for tile_row in area.top / tile_side..area.bottom.ceil_div(tile_side) {
    top = max(tile_row * tile_side, area.top)
    bottom = min((tile_row + 1) * tile_side, area.bottom)
    on_ground = @ground.tiles.narrow(area.columns(), top, @wanted)
    if on_ground.is_empty() and not has_sources { continue }

    band.move_to(Rect { ..area, top, bottom }, on_ground, @neighbors)
    for y in top..bottom {
      span = @asker.opaque_span(y, band.columns)
      for start in span.start..span.end by window.width {
        view = Window { y, columns: Span { start, end: min(start + window.width, span.end) } }
        hits = @hits(band, view, goal)
        if hits == 0 { continue }
        found(view, hits)
        if goal is :first_hit { return true }
        has_hit = true
      }
    }
  }

  has_hit
}

// A band is moved, and not made again, so that its list is only allocated once.
fn Band.move_to(edit self, area: Rect, on_ground: Span, neighbors: [Neighbor]) {
  from neighbors

  @on_ground = on_ground
  @columns = on_ground
  @neighbors.clear()
  for neighbor in neighbors {
    reach = neighbor.sprite.placement.area
    if not reach.overlaps(area) { continue }
    @neighbors.push(neighbor)
    if not neighbor.sources.is_empty() { @columns = @columns.union(reach.columns()) }
  }
}

// Returns the mask of the window's pixels that touch, or for :first_hit, at least one of them if
// there are any.
fn Question.hits(self, band: Band, view: Window, goal: Goal) -> u64 {
  on_ground = if view.mask(band.on_ground) != 0 { @ground.mask_of(view, @wanted) } else { 0 }
  candidates = with_sources(band.neighbors, view, on_ground)
  if candidates == 0 { return 0 }

  var undecided = @asker.coverage(view, candidates, @wanted).opaque, hits = u64(0)
  for at, neighbor in band.neighbors {
    if undecided == 0 { break }
    if not neighbor.reaches(view) { continue }
    shared = undecided & view.mask(neighbor.sprite.span(view.y, view.columns))
    if shared == 0 { continue }

    covered = neighbor.sprite.coverage(view, shared, @wanted)
    hits |= covered.wanted
      | @mixed_hits(band.neighbors[at..], view, covered.shown & ~covered.opaque)
    if hits != 0 and goal is :first_hit { return hits }
    undecided &= ~covered.shown
  }

  hits | (undecided & on_ground)
}

// This is far cheaper than finding the neighbor's span.
fn Neighbor.reaches(self, view: Window) -> Bool { @sprite.placement.area.overlaps(view.area()) }

// Adds to `mask` the window's pixels where a neighbor may have a source of the color.
fn with_sources(neighbors: [Neighbor], view: Window, mask: u64) -> u64 {
  whole = view.mask(view.columns)
  var found = mask
  for neighbor in neighbors {
    if found == whole { break }
    if neighbor.sources.is_empty() or not neighbor.reaches(view) { continue }
    found |= view.mask(neighbor.sprite.placement.span(neighbor.sources, view.y, view.columns))
  }

  found
}

// Decides the pixels of `mask`, where the first of the layers is translucent and none is in front.
fn Question.mixed_hits(self, layers: [Neighbor], view: Window, mask: u64) -> u64 {
  var hits = u64(0), rest = mask
  while rest != 0 {
    bit = masks.first_set_bit(rest)
    x = view.columns.start + bit
    top = layers[0].sprite.color_at(x, view.y)
    if top.may_mix_to(@wanted) and top.over_opaque(@color_seen(layers[1..], x, view.y)) == @wanted {
      hits |= u64(1) << bit
    }

    rest = masks.clear_first_set_bit(rest)
  }

  hits
}

// Mixing rounds, so this finds the first opaque layer and then paints forward, as drawing does.
fn Question.color_seen(self, layers: [Neighbor], x: Coordinate, y: Coordinate) -> Color {
  base = layers.find_where(layer => layer.sprite.color_at(x, y).is_opaque())
  var seen = if base is some(at) {
    layers[at].sprite.color_at(x, y)
  } else {
    @ground.picture.row(y)[x]
  }

  for layer in reverse layers[..base else layers.size] {
    top = layer.sprite.color_at(x, y)
    if not top.is_clear() { seen = top.over_opaque(seen) }
  }

  seen
}
