// The sprites that show in one tile, each with its silhouette there. All that a question needs to
// go through them is side by side in memory.

import idmap { Id, IdMap }
import masks
import ./costume { Costume }
import ./gamut { Gamut, no_colors }
import ./silhouette { Silhouette }
import ./sprite { Sprite }
import ./tile

// The part of a sprite that's in a tile.
pub data Piece { silhouette: Silhouette, costume: Costume, key: Id<Sprite> }

const tag_count = 32

pub type Stack {
  pub readonly gamut: Gamut = no_colors,    // This has the colors of all the costumes.
  pub readonly pieces: List<Piece> = [],    // These go from back to front.
  tags: [u16; tag_count] = [0; tag_count],  // Part of each of the first keys, to search at once.
}

pub fn Stack.new() -> Stack { Stack {} }

fn tag_of(key: Id<Sprite>) -> u16 { u16.wrap(key.number()) }

// Returns where a sprite's piece is, if it has one.
pub inline fn Stack.find(self, key: Id<Sprite>, sprites: IdMap<Sprite>) -> Size? {
  tag = tag_of(key)
  guess = masks.bitmask_x32(k => @tags[k] == tag).trailing_zeros()
  if guess >= @pieces.size { return none }
  if @pieces[guess].key == key { return guess }

  place = @place_for(key, sprites)
  if place < @pieces.size and @pieces[place].key == key { place } else { none }
}

fn Stack.place_for(self, key: Id<Sprite>, sprites: IdMap<Sprite>) -> Size {
  layer = sprites.at(key).layer
  @pieces.partition_point(piece => sprites.at(piece.key).layer < layer)
}

// Gives a sprite's piece a new silhouette, and adds or removes the piece if need be.
pub inline fn Stack.put(
  edit self,
  key: Id<Sprite>,
  silhouette: Silhouette,
  sprites: IdMap<Sprite>,
) {
  if tile.is_empty(silhouette.shown) { return @remove(key, sprites) }

  place = @find(key, sprites) else @insert(key, sprites)
  @pieces[place].silhouette = silhouette
}

simd fn Stack.insert(edit self, key: Id<Sprite>, sprites: IdMap<Sprite>) -> Size {
  (place, costume) = (@place_for(key, sprites), sprites.at(key).costume)
  @gamut.add_all(costume.palette().whole)
  if @pieces.size < tag_count { @pieces.reserve_exact(1) }  // Doubling would waste more.
  @pieces.insert(place, Piece { silhouette: Silhouette {}, costume, key })
  for at in place..min(@pieces.size, tag_count) { @tags[at] = tag_of(@pieces[at].key) }
  place
}

// Removes a sprite's piece, if it has one.
pub inline fn Stack.remove(edit self, key: Id<Sprite>, sprites: IdMap<Sprite>) {
  if @find(key, sprites) is some(place) { @remove_at(place) }
}

simd fn Stack.remove_at(edit self, place: Size) {
  _ = @pieces.remove(place)
  if @pieces.size % 4 == 0 { @pieces.shrink_to_fit() }
  var rest = no_colors
  for at, piece in @pieces {
    rest.add_all(piece.costume.palette().whole)
    if at < tag_count { @tags[at] = tag_of(piece.key) }
  }

  @gamut = rest
}
