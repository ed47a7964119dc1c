// The sprites, and for each tile, a stack of the visible ones that are in it.

import idmap { Id, IdMap }
import ./costume { Costume }
import ./gamut { Directions, Gamut, Target, no_colors }
import ./geometry { Rect, no_rect }
import ./placement { Pose }
import ./sprite { Sprite }
import ./tile { Tile }

pub type Layers {
  pub readonly sprites: IdMap<Sprite>,
  bounds: Rect,
  across: Size,
  stacks: List<Stack>,  // One for each tile, band by band.
  giants: Stack,        // These would take too long to list in each of their tiles.
}

// The sprites go from front to back, and `gamut` has all of their colors.
type Stack { gamut: Gamut = no_colors, keys: List<Id<Sprite>> = [] }

// Where a sprite is listed.
type Listing { tiles: Rect = no_rect, is_giant: Bool = false }

const unlisted = Listing {}

fn listing_of(sprite: Sprite) -> Listing {
  if not sprite.is_visible { return unlisted }
  if sprite.is_giant() { Listing { is_giant: true } } else { Listing { tiles: sprite.tiles } }
}

pub fn Layers.new(bounds: Rect) -> Layers {
  tiles = tile.covering(bounds)
  stacks = List.filled(tiles.right * tiles.bottom, Stack {})
  Layers { sprites: IdMap.new(), bounds, across: tiles.right, stacks, giants: Stack {} }
}

pub fn Layers.add(edit self, take costume: Costume, pose: Pose) -> Id<Sprite> {
  key = @sprites.add(Sprite(costume, pose, @sprites.size(), @bounds))
  @relist(key, unlisted, @listing(key))
  key
}

pub fn Layers.remove(edit self, key: Id<Sprite>) {
  claim not @sprites.has(key)

  @relist(key, @listing(key), unlisted)
  @renumber(@sprites.at(key).layer, @sprites.size() - 1)
  _ = @sprites.remove(key)
}

pub fn Layers.set_pose(edit self, key: Id<Sprite>, pose: Pose) {
  before = @listing(key)
  @sprites.at(key).set_pose(pose, @bounds)
  @relist(key, before, @listing(key))
}

pub fn Layers.set_visible(edit self, key: Id<Sprite>, is_visible: Bool) {
  before = @listing(key)
  @sprites.at(key).is_visible = is_visible
  @relist(key, before, @listing(key))
}

pub fn Layers.set_costume(edit self, key: Id<Sprite>, take costume: Costume) {
  @relist(key, @listing(key), unlisted)
  @sprites.at(key).set_costume(costume, @bounds)
  @relist(key, unlisted, @listing(key))
}

pub fn Layers.set_layer(edit self, key: Id<Sprite>, layer: Size) {
  @relist(key, @listing(key), unlisted)
  @renumber(@sprites.at(key).layer, layer)
  @relist(key, unlisted, @listing(key))
}

fn Layers.renumber(edit self, from: Size, to: Size) {
  @sprites.each((_, edit sprite) => {
    if sprite.layer == from {
      sprite.layer = to
    } else if from < sprite.layer <= to {
      sprite.layer -= 1
    } else if to <= sprite.layer < from {
      sprite.layer += 1
    }
  })
}

fn Layers.listing(self, key: Id<Sprite>) -> Listing { listing_of(@sprites.at(key)) }

// Changes just the stacks that the sprite has left or entered.
simd fn Layers.relist(edit self, key: Id<Sprite>, before: Listing, after: Listing) {
  if before == after { return }
  if before.is_giant { @giants.remove(key, @sprites) }
  if after.is_giant { @giants.insert(key, @sprites) }
  tile.each_in(before.tiles, here => {
    if not after.tiles.has(here.column, here.band) {
      @stacks[here.band * @across + here.column].remove(key, @sprites)
    }
  })

  tile.each_in(after.tiles, here => {
    if not before.tiles.has(here.column, here.band) {
      @stacks[here.band * @across + here.column].insert(key, @sprites)
    }
  })
}

inline fn Stack.insert(edit self, key: Id<Sprite>, sprites: IdMap<Sprite>) {
  sprite = sprites.at(key)
  @keys.insert(@keys.partition_point(other => sprites.at(other).layer > sprite.layer), key)
  @gamut.add_all(sprite.costume.palette().whole)
}

inline fn Stack.remove(edit self, key: Id<Sprite>, sprites: IdMap<Sprite>) {
  _ = @keys.remove(@keys.find(key) else panic("the sprite is listed here"))
  var rest = no_colors
  for other in @keys { rest.add_all(sprites.at(other).costume.palette().whole) }
  @gamut = rest
}

// Returns the most sprites that any of the tile's pixels can have.
pub inline fn Layers.depth(self, here: Tile) -> Size {
  @stacks[here.band * @across + here.column].keys.size + @giants.keys.size
}

// Returns the directions in which a sprite in the tile may go far enough.
pub inline fn Layers.reach(self, here: Tile, target: Target) -> Directions {
  @stacks[here.band * @across + here.column].gamut.reach(target) | @giants.gamut.reach(target)
}

// Calls `visit` with each visible sprite that's in the tile, from front to back, for as long as it
// returns true.
pub inline fn Layers.front_to_back(self, here: Tile, visit: fn(Size, Sprite) -> Bool) {
  (keys, giants) = (@stacks[here.band * @across + here.column].keys[..], @giants.keys[..])
  var next = 0, next_giant = 0
  loop {
    decreases keys.size - next + giants.size - next_giant

    var at = 0
    if next_giant < giants.size
        and (next == keys.size
          or @sprites.at(giants[next_giant]).layer > @sprites.at(keys[next]).layer) {
      at = @sprites.position_of(giants[next_giant])
      next_giant += 1
      if not @sprites.values[at].tiles.has(here.column, here.band) { continue }
    } else if next < keys.size {
      at = @sprites.position_of(keys[next])
      next += 1
    } else {
      return
    }

    if not visit(at, @sprites.values[at]) { return }
  }
}
