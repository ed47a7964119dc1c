// The sprites, and for each tile, a stack of those that show in it.

part walk, proofs/layers

import idmap { Id, IdMap }
import cpu/simd512
import ./color { Color }
import ./costume { Costume }
import ./gamut { Directions, Gamut, Target, no_colors }
import ./geometry { Coordinate, Rect, no_rect }
import ./placement { Pose }
import ./silhouette { Silhouette }
import ./sprite { Sprite }
import ./stack { Piece, Stack }
import ./tile { Mask, Pixel, Tile }

// A visible sprite that's in more tiles than this is a giant. It's in no stack, and is traced only
// where it's needed, so that no sprite takes long to move or much memory to keep.
const max_stacked_tiles = 512

pub type Layers {
  pub readonly sprites: IdMap<Sprite>,
  pub readonly bounds: Rect,
  across: Coordinate,
  stacks: List<Stack>,            // One for each tile, band by band.
  giants: List<Id<Sprite>> = [],  // These go from back to front.
  giants_gamut: Gamut = no_colors,
  faded: Set<Id<Sprite>> = Set(),  // While this is empty, no opacity needs looking up.
  max_tiles: Size,
}
  claim tile.is_grid(@bounds, @across, @stacks.size) and sprite.have_own_layers(@sprites)
  claim every key: Id<Sprite> {
    if @sprites.has(key) { @sprites.at(key).stage == @bounds }
  }
  claim every at in 0..@stacks.size { @stacks[at].follows(@sprites) }
  claim are_in_order(@giants, @sprites)
  claim every at in 0..@giants.size {
    @giants_gamut.has_all(@sprites.at(@giants[at]).costume.palette().whole)
  }
  claim every key: Id<Sprite> {
    @faded.has(key) == (@sprites.has(key) and @sprites.at(key).is_faded())
  }

// Whether all that the tiles remember of the sprites is true. It's only false partway through a
// change, while one sprite is unlisted.
pub spec fn Layers.is_current(self) -> Bool {
  every key: Id<Sprite> {
    if @sprites.has(key) { @is_listed(key) }
  }
}

// Whether the same ids name the same sprites as before, apart from `key`'s and from their layers.
pub spec fn Layers.keeps_others(self, before: Layers, key: Id<Sprite>) -> Bool {
  @bounds == before.bounds and every other: Id<Sprite> {
    other == key
      or @sprites.has(other) == before.sprites.has(other)
        and (not @sprites.has(other) or @sprites.at(other).is_like(before.sprites.at(other)))
  }
}

// Whether each sprite that's still there has the layer that it would, if one went from `from` to
// `to`.
pub spec fn Layers.is_renumbered(self, before: Layers, from: Int, to: Int) -> Bool {
  every key: Id<Sprite> {
    if @sprites.has(key) and before.sprites.has(key) {
      @sprites.at(key).layer == moved(before.sprites.at(key).layer, from, to)
    }
  }
}

pub spec fn Layers.changes_only(self, before: Layers, key: Id<Sprite>) -> Bool {
  @keeps_others(before, key)
    and @is_renumbered(before, 0, 0)
    and @sprites.has(key)
    and @sprites.size() == before.sprites.size()
}

// What a layer paints at a pixel. That's nothing if its sprite is hidden or left out.
pub spec fn Layers.ink(self, layer: Int, pixel: Pixel, left_out: Id<Sprite>?) -> Color {
  key = @key_at(layer) else return color.clear
  if key != left_out and @sprites.at(key).is_visible {
    @sprites.at(key).ink_at(pixel)
  } else {
    color.clear
  }
}

spec fn Layers.key_at(self, layer: Int) -> Id<Sprite>? {
  opaque

  claim if result is some(key) { @sprites.has(key) and @sprites.at(key).layer == layer }
  claim every key: Id<Sprite> {
    if @sprites.has(key) and @sprites.at(key).layer == layer { result == key }
  }

  @sprites.id_at(try @sprites.values.find_where(sprite => sprite.layer == layer))
}

// Tests lower `max_tiles`, to have giants on a small stage.
pub fn Layers.new(bounds: Rect, max_tiles: Size = max_stacked_tiles) -> Layers {
  proved require tile.is_stage(bounds)
  claim result.is_current() and result.bounds == bounds and result.sprites.size() == 0

  tiles = tile.covering(bounds)
  stacks = List.filled(tiles.size(), Stack())
  proof tile.covering_is_grid(bounds)
  Layers { sprites: IdMap.new(), bounds, across: tiles.right, stacks, max_tiles }
}

pub fn Layers.add(edit self, take costume: Costume, pose: Pose) -> Id<Sprite> {
  proved require @is_current(), pose.is_in_range()
  claim @is_current() and @keeps_others(old self, result) and @is_renumbered(old self, 0, 0)
  claim not (old @sprites).has(result)
    and @sprites.has(result)
    and @sprites.size() == old @sprites.size() + 1
  claim @sprites.at(result).is_visible and @sprites.at(result).layer == old @sprites.size()
  claim @sprites.at(result).opacity == 255
  claim identical(@sprites.at(result).costume, costume)
    and identical(@sprites.at(result).pose, pose)

  key = @sprites.add(Sprite(costume, pose, @sprites.size(), @bounds))
  proof others_stay_listed(old self, self, key)
  @list(key)
  key
}

pub fn Layers.remove(edit self, key: Id<Sprite>) {
  proved require @is_current(), @sprites.has(key)
  claim not @sprites.has(key) and @sprites.size() == old @sprites.size() - 1
  claim @is_current() and @keeps_others(old self, key)
  claim @is_renumbered(old self, (old @sprites).at(key).layer, @sprites.size())

  @unlist(key)
  @renumber(key, @sprites.size() - 1)
  proof is_in_no_stack(self, key)
  _ = @sprites.remove(key)
  _ = @faded.swap_remove(key)
  prove every at in 0..@stacks.size { @stacks[at].follows(@sprites) }
}

// Most moves are small, so the sprite keeps its pieces in the tiles that it's still in.
pub simd fn Layers.set_pose(edit self, key: Id<Sprite>, pose: Pose) {
  proved require @is_current(), @sprites.has(key), pose.is_in_range()
  spec was = (old @sprites).at(key)
  claim @is_current() and @changes_only(old self, key)
  claim identical(@sprites.at(key).pose, pose) and identical(@sprites.at(key).costume, was.costume)
  claim @sprites.at(key).is_visible == was.is_visible and @sprites.at(key).opacity == was.opacity

  (was_giant, before) = (@is_giant(@sprites.at(key)), @stacked_tiles(@sprites.at(key)))
  if was_giant { @unlist(key) }
  spec unmoved = self
  prove @is_only_in(key, before)
  @sprites.at(key).set_pose(pose, @bounds)
  proof others_stay_listed(unmoved, self, key)
  after = @stacked_tiles(@sprites.at(key))
  if before.union(after) != after { @withdraw(key, before, after) }
  @list(key)
}

pub fn Layers.set_visible(edit self, key: Id<Sprite>, is_visible: Bool) {
  proved require @is_current(), @sprites.has(key)
  spec was = (old @sprites).at(key)
  claim @is_current() and @changes_only(old self, key)
  claim identical(@sprites.at(key).pose, was.pose)
    and identical(@sprites.at(key).costume, was.costume)
  claim @sprites.at(key).is_visible == is_visible and @sprites.at(key).opacity == was.opacity

  if is_visible == @sprites.at(key).is_visible { return }
  @unlist(key)
  @sprites.at(key).is_visible = is_visible
  @list(key)
}

// The tiles remember each sprite as it is unfaded, since that's how it asks. So they don't change.
pub fn Layers.set_opacity(edit self, key: Id<Sprite>, opacity: u8) {
  proved require @is_current(), @sprites.has(key)
  spec was = (old @sprites).at(key)
  claim @is_current() and @changes_only(old self, key)
  claim identical(@sprites.at(key).pose, was.pose)
    and identical(@sprites.at(key).costume, was.costume)
  claim @sprites.at(key).is_visible == was.is_visible and @sprites.at(key).opacity == opacity

  edit sprite = @sprites.at(key)
  sprite.opacity = opacity
  if sprite.is_faded() { @faded.add(key) } else { _ = @faded.swap_remove(key) }
}

pub fn Layers.set_costume(edit self, key: Id<Sprite>, take costume: Costume) {
  proved require @is_current(), @sprites.has(key)
  spec was = (old @sprites).at(key)
  claim @is_current() and @changes_only(old self, key)
  claim identical(@sprites.at(key).pose, was.pose) and identical(@sprites.at(key).costume, costume)
  claim @sprites.at(key).is_visible == was.is_visible and @sprites.at(key).opacity == was.opacity

  @unlist(key)
  @sprites.at(key).set_costume(costume, @bounds)
  @list(key)
}

pub fn Layers.set_layer(edit self, key: Id<Sprite>, layer: Size) {
  proved require @is_current(), @sprites.has(key), layer < @sprites.size()
  spec was = (old @sprites).at(key)
  claim @is_current()
    and @keeps_others(old self, key)
    and @is_renumbered(old self, was.layer, layer)
  claim @sprites.has(key)
    and @sprites.at(key).is_like(was)
    and @sprites.size() == old @sprites.size()

  if layer == @sprites.at(key).layer { return }
  @unlist(key)
  @renumber(key, layer)
  @list(key)
}

// The other sprites keep their order, so their stacks stay as they are.
fn Layers.renumber(edit self, key: Id<Sprite>, to: Size) {
  proved require @sprites.has(key),
    to < @sprites.size(),
    @lists_others(key),
    @is_only_in(key, no_rect)
  spec was = (old @sprites).at(key)
  claim @keeps_others(old self, key) and @is_renumbered(old self, was.layer, to)
  claim @sprites.has(key)
    and @sprites.at(key).is_like(was)
    and @sprites.size() == old @sprites.size()
  claim @lists_others(key) and @is_only_in(key, no_rect)

  move_layer(edit @sprites, @sprites.at(key).layer, to)
  prove sprite.have_own_layers(@sprites)
  prove every at in 0..@stacks.size { @stacks[at].follows(@sprites) }
  prove are_in_order(@giants, @sprites)
  proof others_stay_listed(old self, self, key)
}

fn move_layer(edit sprites: IdMap<Sprite>, from: Size, to: Size) {
  claim sprites.size() == old sprites.size()
  claim every key: Id<Sprite> { sprites.has(key) == (old sprites).has(key) }
  claim every key: Id<Sprite> {
    if sprites.has(key) {
      sprites.at(key).is_like((old sprites).at(key))
        and sprites.at(key).layer == moved((old sprites).at(key).layer, from, to)
    }
  }

  sprites.each((_, edit sprite) => {
    if sprite.layer == from {
      sprite.layer = to
    } else if from < sprite.layer <= to {
      sprite.layer -= 1
    } else if to <= sprite.layer < from {
      sprite.layer += 1
    }
  })
}

// Where a layer ends up when the one at `from` is taken out, and put back in at `to`.
pub spec fn moved(layer: Int, from: Int, to: Int) -> Int {
  if layer == from { return to }
  among_rest = layer - Int(layer > from)
  among_rest + Int(among_rest >= to)
}

fn Layers.is_giant(self, sprite: Sprite) -> Bool {
  sprite.is_visible and sprite.tiles.size() > @max_tiles
}

fn Layers.is_stacked(self, sprite: Sprite) -> Bool { sprite.is_visible and not @is_giant(sprite) }

fn Layers.stacked_tiles(self, sprite: Sprite) -> Rect {
  if @is_stacked(sprite) { sprite.tiles } else { no_rect }
}

// Puts a sprite in its stacks or among the giants, unless it's hidden.
simd fn Layers.list(edit self, key: Id<Sprite>) {
  proved require @sprites.has(key),
    @lists_others(key),
    @is_only_in(key, @stacked_tiles(@sprites.at(key)))
  claim @is_current() and identical(@sprites, old @sprites) and @bounds == old @bounds

  simd512.enable()
  sprite = @sprites.at(key)
  if @is_stacked(sprite) {
    tracer = sprite.tracer()
    for here in tile.tiles_in(sprite.tiles) {
      invariant every at in 0..@stacks.size {
        @stacks[at].follows(@sprites) and @stacks[at].keeps_others((old @stacks)[at], key)
      }

      invariant every other: Tile {
        if _rest.has(other) { other.is_in(sprite.tiles) }
      }

      invariant every at in 0..@stacks.size {
        other = tile.numbered(at, @across)
        _rest.has(other) or is_piece_of(@stacks[at].get(key), sprite, other)
      }

      @stacks[here.index(@across)].put(key, tracer.trace(here), @sprites)
      prove is_piece_of(@stacks[here.index(@across)].get(key), sprite, here)
    }
  } else if @is_giant(sprite) {
    @giants_gamut.add_all(sprite.costume.palette().whole)
    insert_in_order(edit @giants, key, @sprites)
  }

  proof others_stay_listed(old self, self, key)
}

fn insert_in_order(edit keys: List<Id<Sprite>>, key: Id<Sprite>, sprites: IdMap<Sprite>) {
  proved require are_in_order(keys, sprites),
    sprites.has(key),
    not keys.has(key),
    sprite.have_own_layers(sprites)
  claim are_in_order(keys, sprites)
  claim every other: Id<Sprite> { keys.has(other) == (other == key or (old keys).has(other)) }

  layer = sprites.at(key).layer
  keys.insert(keys.partition_point(other => sprites.at(other).layer < layer), key)
}

// Undoes `list`.
simd fn Layers.unlist(edit self, key: Id<Sprite>) {
  proved require @is_current(), @sprites.has(key)
  claim @lists_others(key) and @is_only_in(key, no_rect)
  claim identical(@sprites, old @sprites)
    and @bounds == old @bounds
    and @max_tiles == old @max_tiles

  sprite = @sprites.at(key)
  if @is_stacked(sprite) {
    @withdraw(key, sprite.tiles, no_rect)
  } else if @is_giant(sprite) {
    @giants.retain(other => other != key)
    var rest = no_colors
    for at, other in @giants {
      invariant every done in 0..at {
        rest.has_all(@sprites.at(@giants[done]).costume.palette().whole)
      }

      rest.add_all(@sprites.at(other).costume.palette().whole)
    }

    @giants_gamut = rest
    proof others_stay_listed(old self, self, key)
  }
}

// Takes a sprite's pieces out of those of `tiles` that aren't in `kept`.
inline fn Layers.withdraw(edit self, key: Id<Sprite>, tiles: Rect, kept: Rect) {
  proved require @sprites.has(key),
    @lists_others(key),
    @is_only_in(key, tiles),
    tile.are_tiles(tiles)
  proved require every here: Tile {
    if here.is_in(tiles) { here.is_in(tile.covering(@bounds)) }
  }

  claim @lists_others(key) and @is_only_in(key, kept)
  claim identical(@sprites, old @sprites)
    and @bounds == old @bounds
    and @max_tiles == old @max_tiles

  for here in tile.tiles_in(tiles) {
    invariant every at in 0..@stacks.size {
      other = tile.numbered(at, @across)
      @stacks[at].get(key) is none or _rest.has(other) or other.is_in(kept)
    }

    if not here.is_in(kept) { @stacks[here.index(@across)].remove(key, @sprites) }
  }
}

// Returns the most sprites that any of the tile's pixels can have.
pub inline fn Layers.depth(self, here: Tile) -> Size {
  proved require here.is_in(tile.covering(@bounds))
  claim never panics

  @stacks[here.index(@across)].pieces.size + @giants.size
}

// Returns the directions in which a sprite in the tile may go far enough.
pub inline fn Layers.reach(self, here: Tile, target: Target) -> Directions {
  @stacks[here.index(@across)].gamut.reach(target) | @giants_gamut.reach(target)
}

// Returns a sprite's opaque pixels in one of its tiles, even if it's hidden.
pub inline fn Layers.opaque_pixels(self, key: Id<Sprite>, here: Tile) -> Mask {
  proved require @is_current(), @sprites.has(key), here.is_in(@sprites.at(key).tiles)
  claim every pixel: Pixel {
    if pixel.tile() == here {
      tile.has(result, pixel) == @sprites.at(key).color_at(pixel).is_opaque()
    }
  }

  prove @is_listed(key)
  stack = @stacks[here.index(@across)]
  if stack.find(key, @sprites) is some(place) { return stack.pieces[place].silhouette.opaque }

  sprite = @sprites.at(key)
  if @is_stacked(sprite) { tile.no_pixels } else { sprite.silhouette(here).opaque }
}
