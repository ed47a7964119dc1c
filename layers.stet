// The sprites, and for each tile, a stack of those that show in it.

import idmap { Id, IdMap }
import cpu/simd512
import ./costume { Costume }
import ./gamut { Directions, Gamut, Target, no_colors }
import ./geometry { Coordinate, Rect, no_rect }
import ./placement { Pose }
import ./silhouette { Silhouette }
import ./sprite { Sprite }
import ./stack { Stack }
import ./tile { Mask, Tile }

// A visible sprite that's in more tiles than this is a giant. It's in no stack, and is traced only
// where it's needed, so that no sprite takes long to move or much memory to keep.
const max_stacked_tiles = 512

pub type Layers {
  pub readonly sprites: IdMap<Sprite>,
  pub readonly bounds: Rect,
  across: Coordinate,
  stacks: List<Stack>,            // One for each tile, band by band.
  giants: List<Id<Sprite>> = [],  // These go from back to front.
  giants_gamut: Gamut = no_colors,
  max_tiles: Size,
}
  claim every key: Id<Sprite> {
    if @sprites.has(key) { @sprites.at(key).stage == @bounds }
  }

// Tests lower `max_tiles`, to have giants on a small stage.
pub fn Layers.new(bounds: Rect, max_tiles: Size = max_stacked_tiles) -> Layers {
  tiles = tile.covering(bounds)
  stacks = List.filled(tiles.size(), Stack())
  Layers { sprites: IdMap.new(), bounds, across: tiles.right, stacks, max_tiles }
}

pub fn Layers.add(edit self, take costume: Costume, pose: Pose) -> Id<Sprite> {
  key = @sprites.add(Sprite(costume, pose, @sprites.size(), @bounds))
  @list(key)
  key
}

pub fn Layers.remove(edit self, key: Id<Sprite>) {
  claim not @sprites.has(key)

  @unlist(key)
  @renumber(@sprites.at(key).layer, @sprites.size() - 1)
  _ = @sprites.remove(key)
}

// Most moves are small, so the sprite keeps its pieces in the tiles that it's still in.
pub simd fn Layers.set_pose(edit self, key: Id<Sprite>, pose: Pose) {
  (was_giant, before) = (@is_giant(@sprites.at(key)), @stacked_tiles(@sprites.at(key)))
  if was_giant { @unlist(key) }
  @sprites.at(key).set_pose(pose, @bounds)
  after = @stacked_tiles(@sprites.at(key))
  if before.union(after) != after {
    for here in tile.tiles_in(before) {
      if not after.has(here.column, here.band) {
        @stacks[here.index(@across)].remove(key, @sprites)
      }
    }
  }

  @list(key)
}

pub fn Layers.set_visible(edit self, key: Id<Sprite>, is_visible: Bool) {
  if is_visible == @sprites.at(key).is_visible { return }
  @unlist(key)
  @sprites.at(key).is_visible = is_visible
  @list(key)
}

pub fn Layers.set_costume(edit self, key: Id<Sprite>, take costume: Costume) {
  @unlist(key)
  @sprites.at(key).set_costume(costume, @bounds)
  @list(key)
}

pub fn Layers.set_layer(edit self, key: Id<Sprite>, layer: Size) {
  if layer == @sprites.at(key).layer { return }
  @unlist(key)
  @renumber(@sprites.at(key).layer, layer)
  @list(key)
}

fn Layers.renumber(edit self, from: Size, to: Size) {
  @sprites.each((_, edit sprite) => {
    if sprite.layer == from {
      sprite.layer = to
    } else if from < sprite.layer <= to {
      sprite.layer -= 1
    } else if to <= sprite.layer < from {
      sprite.layer += 1
    }
  })
}

fn Layers.is_giant(self, sprite: Sprite) -> Bool {
  sprite.is_visible and sprite.tiles.size() > @max_tiles
}

fn Layers.is_stacked(self, sprite: Sprite) -> Bool { sprite.is_visible and not @is_giant(sprite) }

fn Layers.stacked_tiles(self, sprite: Sprite) -> Rect {
  if @is_stacked(sprite) { sprite.tiles } else { no_rect }
}

// Puts a sprite in its stacks or among the giants, unless it's hidden.
simd fn Layers.list(edit self, key: Id<Sprite>) {
  simd512.enable()
  sprite = @sprites.at(key)
  if @is_stacked(sprite) {
    tracer = sprite.tracer()
    for here in tile.tiles_in(sprite.tiles) {
      @stacks[here.index(@across)].put(key, tracer.trace(here), @sprites)
    }
  } else if @is_giant(sprite) {
    @giants.insert(@giants.partition_point(other => @sprites.at(other).layer < sprite.layer), key)
    @giants_gamut.add_all(sprite.costume.palette().whole)
  }
}

// Undoes `list`.
simd fn Layers.unlist(edit self, key: Id<Sprite>) {
  sprite = @sprites.at(key)
  if @is_stacked(sprite) {
    for here in tile.tiles_in(sprite.tiles) { @stacks[here.index(@across)].remove(key, @sprites) }
  } else if @is_giant(sprite) {
    @giants.retain(other => other != key)
    @giants_gamut = no_colors
    for other in @giants {
      @giants_gamut.add_all(@sprites.at(other).costume.palette().whole)
    }
  }
}

// Returns the most sprites that any of the tile's pixels can have.
pub inline fn Layers.depth(self, here: Tile) -> Size {
  @stacks[here.index(@across)].pieces.size + @giants.size
}

// Returns the directions in which a sprite in the tile may go far enough.
pub inline fn Layers.reach(self, here: Tile, target: Target) -> Directions {
  @stacks[here.index(@across)].gamut.reach(target) | @giants_gamut.reach(target)
}

// Returns a sprite's opaque pixels in one of its tiles, even if it's hidden.
pub inline fn Layers.opaque_pixels(self, key: Id<Sprite>, here: Tile) -> Mask {
  stack = @stacks[here.index(@across)]
  if stack.find(key, @sprites) is some(place) { return stack.pieces[place].silhouette.opaque }

  sprite = @sprites.at(key)
  if @is_stacked(sprite) { tile.no_pixels } else { sprite.silhouette(here).opaque }
}

// Calls `visit` with each visible sprite that's in the tile, from front to back, for as long as it
// returns true.
pub inline fn Layers.front_to_back(
  self,
  here: Tile,
  visit: fn(Id<Sprite>, Costume, Silhouette) -> Bool,
) {
  var pieces = @stacks[here.index(@across)].pieces[..]
  for key in reverse @giants {
    giant = @sprites.at(key)
    if not giant.tiles.has(here.column, here.band) { continue }

    behind = pieces.partition_point(piece => @sprites.at(piece.key).layer < giant.layer)
    for piece in reverse pieces[behind..] {
      if not visit(piece.key, piece.costume, piece.silhouette) { return }
    }

    if not visit(key, giant.costume, giant.silhouette(here)) { return }
    pieces = pieces[..behind]
  }

  for piece in reverse pieces {
    if not visit(piece.key, piece.costume, piece.silhouette) { return }
  }
}
