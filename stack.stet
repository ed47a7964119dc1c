// The sprites that show in one tile, each with its silhouette there. All that a question needs to
// go through them is side by side in memory.

import idmap { Id, IdMap }
import masks
import ./costume { Costume }
import ./gamut { Gamut, no_colors }
import ./silhouette { Silhouette }
import ./sprite { Sprite }
import ./tile

// The part of a sprite that's in a tile.
pub data Piece { silhouette: Silhouette, costume: Costume, key: Id<Sprite> }

const tag_count = 32

pub type Stack {
  pub readonly gamut: Gamut = no_colors,    // This has the colors of all the costumes.
  pub readonly pieces: List<Piece> = [],    // These go from back to front.
  tags: [u16; tag_count] = [0; tag_count],  // Part of each of the first keys, to search at once.
}
  claim every at in 0..@pieces.size { @gamut.has_all(@pieces[at].costume.palette().whole) }
  claim every at in 0..min(@pieces.size, tag_count) { @tags[at] == tag_of(@pieces[at].key) }
  claim every front in 0..@pieces.size {
    every back in 0..front { @pieces[back].key != @pieces[front].key }
  }

pub fn Stack.new() -> Stack {
  claim result.pieces.size == 0

  Stack {}
}

fn tag_of(key: Id<Sprite>) -> u16 { u16.wrap(key.number()) }

// Where a sprite's piece is, or -1 if it has none.
pub spec fn Stack.place_of(self, key: Id<Sprite>) -> Int {
  opaque

  claim result == -1 or 0 <= result < @pieces.size and @pieces[result].key == key
  claim every at in 0..@pieces.size {
    if @pieces[at].key == key { result == at }
  }

  @pieces.find_where(piece => piece.key == key) else -1
}

// What it remembers of a sprite.
pub spec fn Stack.get(self, key: Id<Sprite>) -> Silhouette? {
  if @place_of(key) < 0 { none } else { @pieces[@place_of(key)].silhouette }
}

// Whether each piece has its sprite's costume, and they're in the order of their layers.
pub spec fn Stack.follows(self, sprites: IdMap<Sprite>) -> Bool {
  (every at in 0..@pieces.size {
    sprites.has(@pieces[at].key)
      and identical(@pieces[at].costume, sprites.at(@pieces[at].key).costume)
  })
    and every front in 0..@pieces.size {
      every back in 0..front {
        sprites.at(@pieces[back].key).layer < sprites.at(@pieces[front].key).layer
      }
    }
}

pub spec fn Stack.keeps_others(self, before: Stack, key: Id<Sprite>) -> Bool {
  every other: Id<Sprite> { other == key or @get(other) == before.get(other) }
}

// Returns where a sprite's piece is, if it has one.
pub inline fn Stack.find(self, key: Id<Sprite>, sprites: IdMap<Sprite>) -> Size? {
  proved require @follows(sprites)
  claim (result else -1) == @place_of(key)

  tag = tag_of(key)
  guess = masks.bitmask_x32(k => @tags[k] == tag).trailing_zeros()
  if guess >= @pieces.size { return none }
  if @pieces[guess].key == key { return guess }

  place = @place_for(key, sprites)
  if place < @pieces.size and @pieces[place].key == key { place } else { none }
}

fn Stack.place_for(self, key: Id<Sprite>, sprites: IdMap<Sprite>) -> Size {
  proved require @follows(sprites)
  claim sprites.has(key) and result <= @pieces.size
  claim every at in 0..@pieces.size {
    (at < result) == (sprites.at(@pieces[at].key).layer < sprites.at(key).layer)
  }

  layer = sprites.at(key).layer
  @pieces.partition_point(piece => sprites.at(piece.key).layer < layer)
}

// Gives a sprite's piece a new silhouette, and adds or removes the piece if need be.
pub inline fn Stack.put(
  edit self,
  key: Id<Sprite>,
  silhouette: Silhouette,
  sprites: IdMap<Sprite>,
) {
  proved require @follows(sprites), sprites.has(key), sprite.have_own_layers(sprites)
  claim @follows(sprites) and @keeps_others(old self, key)
  claim @get(key) == if tile.is_empty(silhouette.shown) { none } else { some(silhouette) }

  if tile.is_empty(silhouette.shown) { return @remove(key, sprites) }

  place = @find(key, sprites) else @insert(key, sprites)
  @pieces[place].silhouette = silhouette
}

simd fn Stack.insert(edit self, key: Id<Sprite>, sprites: IdMap<Sprite>) -> Size {
  proved require @follows(sprites),
    sprites.has(key),
    sprite.have_own_layers(sprites),
    @place_of(key) < 0
  claim @follows(sprites) and @keeps_others(old self, key) and result == @place_of(key)

  (place, costume) = (@place_for(key, sprites), sprites.at(key).costume)
  @gamut.add_all(costume.palette().whole)
  if @pieces.size < tag_count { @pieces.reserve_exact(1) }  // Doubling would waste more.
  @pieces.insert(place, Piece { silhouette: Silhouette {}, costume, key })
  for at in place..min(@pieces.size, tag_count) { @tags[at] = tag_of(@pieces[at].key) }
  prove every other: Id<Sprite> {
    was = (old self).place_of(other)
    other == key or @place_of(other) == was + Int(was >= place)
  }

  place
}

// Removes a sprite's piece, if it has one.
pub inline fn Stack.remove(edit self, key: Id<Sprite>, sprites: IdMap<Sprite>) {
  proved require @follows(sprites), sprites.has(key)
  claim @follows(sprites) and @keeps_others(old self, key) and @get(key) is none

  if @find(key, sprites) is some(place) { @remove_at(place) }
}

simd fn Stack.remove_at(edit self, place: Size) {
  proved require place < @pieces.size
  spec key = (old @pieces)[place].key
  claim identical(@pieces, (old @pieces).without(place))
  claim @keeps_others(old self, key) and @get(key) is none

  _ = @pieces.remove(place)
  if @pieces.size % 4 == 0 { @pieces.shrink_to_fit() }
  var rest = no_colors
  for at, piece in @pieces {
    rest.add_all(piece.costume.palette().whole)
    if at < tag_count { @tags[at] = tag_of(piece.key) }
  }

  @gamut = rest
}
