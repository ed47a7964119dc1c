// What it means for the tiles to remember the truth about the sprites.

part of layers

spec fn are_in_order(keys: [Id<Sprite>], sprites: IdMap<Sprite>) -> Bool {
  (every at in 0..keys.size { sprites.has(keys[at]) }) and every front in 0..keys.size {
    every back in 0..front { sprites.at(keys[back]).layer < sprites.at(keys[front]).layer }
  }
}

// Whether this is what a tile should remember of a stacked sprite.
spec fn is_piece_of(piece: Silhouette?, sprite: Sprite, here: Tile) -> Bool {
  if piece is some(silhouette) {
    here.is_in(sprite.tiles) and sprite.is_traced(here, silhouette)
  } else {
    every pixel: Pixel {
      if pixel.tile() == here { sprite.color_at(pixel).is_clear() }
    }
  }
}

// A visible sprite is either among the giants, or has its exact silhouette in each tile that it
// shows in. It's nowhere else.
spec fn Layers.is_listed(self, key: Id<Sprite>) -> Bool {
  require @sprites.has(key)

  sprite = @sprites.at(key)
  @giants.has(key) == @is_giant(sprite) and every at in 0..@stacks.size {
    piece = @stacks[at].get(key)
    if @is_stacked(sprite) {
      is_piece_of(piece, sprite, tile.numbered(at, @across))
    } else {
      piece is none
    }
  }
}

spec fn Layers.lists_others(self, key: Id<Sprite>) -> Bool {
  every other: Id<Sprite> {
    if other != key and @sprites.has(other) { @is_listed(other) }
  }
}

// Whether a sprite isn't among the giants, and has no piece outside these tiles.
spec fn Layers.is_only_in(self, key: Id<Sprite>, tiles: Rect) -> Bool {
  not @giants.has(key) and every at in 0..@stacks.size {
    @stacks[at].get(key) is none or tile.numbered(at, @across).is_in(tiles)
  }
}

proof fn others_stay_listed(before: Layers, after: Layers, key: Id<Sprite>) {
  require before.lists_others(key), after.keeps_others(before, key)
  require after.max_tiles == before.max_tiles, after.stacks.size == before.stacks.size
  require every other: Id<Sprite> {
    other == key or after.giants.has(other) == before.giants.has(other)
  }

  require every at in 0..after.stacks.size { after.stacks[at].keeps_others(before.stacks[at], key) }
  claim after.lists_others(key)
}

proof fn is_in_no_stack(layers: Layers, key: Id<Sprite>) {
  require layers.is_only_in(key, no_rect)
  claim every stack in layers.stacks {
    every piece in stack.pieces { piece.key != key }
  }

  claim every other in layers.giants { other != key }
}

spec fn Layers.pieces_in(self, here: Tile) -> [Piece] {
  require here.is_in(tile.covering(@bounds))

  @stacks[here.index(@across)].pieces
}

spec fn Layers.layer_of(self, key: Id<Sprite>) -> Int {
  if @sprites.has(key) { @sprites.at(key).layer } else { -1 }
}

// Whether the first pieces and giants are those below `level`, apart from some that don't show.
spec fn Layers.is_rest(
  self,
  here: Tile,
  left_out: Id<Sprite>?,
  piece_count: Int,
  giant_count: Int,
  level: Int,
) -> Bool {
  require here.is_in(tile.covering(@bounds))

  pieces = @pieces_in(here)
  0 <= piece_count <= pieces.size
    and 0 <= giant_count <= @giants.size
    and (every at in 0..pieces.size {
      key = pieces[at].key
      if at < piece_count {
        @layer_of(key) < level
      } else {
        @layer_of(key) >= level or key == left_out
      }
    })
    and every at in 0..@giants.size {
      key = @giants[at]
      if at < giant_count {
        @layer_of(key) < level
      } else {
        @layer_of(key) >= level or key == left_out or not here.is_in(@sprites.at(key).tiles)
      }
    }
}

proof fn piece_is_exact(layers: Layers, here: Tile, at: Int) {
  require layers.is_current(),
    here.is_in(tile.covering(layers.bounds)),
    0 <= at < layers.pieces_in(here).size

  spec piece = layers.pieces_in(here)[at]
  claim layers.sprites.has(piece.key) and layers.is_stacked(layers.sprites.at(piece.key))
  claim layers.sprites.at(piece.key).is_traced(here, piece.silhouette)
    and not layers.giants.has(piece.key)

  prove layers.stacks[here.index(layers.across)].get(piece.key) == piece.silhouette
}

// A sprite that shows at a pixel is in that tile's stack, or is a giant.
proof fn ink_is_listed(layers: Layers, layer: Int, pixel: Pixel, left_out: Id<Sprite>?) {
  require layers.is_current(), not layers.ink(layer, pixel, left_out).is_clear()
  claim pixel.is_in(layers.bounds)
  claim layers.key_at(layer) is some(key)
    and key != left_out
    and pixel.tile().is_in(layers.sprites.at(key).tiles)
    and (layers.giants.has(key)
      or layers.stacks[pixel.tile().index(layers.across)].place_of(key) >= 0)

  if layers.key_at(layer) is some(key) { prove layers.is_listed(key) }
}

proof fn rest_has_all_that_shows(
  layers: Layers,
  here: Tile,
  left_out: Id<Sprite>?,
  piece_count: Int,
  giant_count: Int,
  level: Int,
) {
  require layers.is_current(), here.is_in(tile.covering(layers.bounds))
  require layers.is_rest(here, left_out, piece_count, giant_count, level)

  spec front_piece = if piece_count > 0 {
    layers.layer_of(layers.pieces_in(here)[piece_count - 1].key)
  } else {
    -1
  }

  spec front_giant = if giant_count > 0 {
    layers.layer_of(layers.giants[giant_count - 1])
  } else {
    -1
  }

  claim layers.are_blank(here, left_out, max(front_piece, front_giant) + 1, level)

  prove every layer in max(front_piece, front_giant) + 1..level {
    every pixel: Pixel {
      if pixel.tile() == here { layers.ink(layer, pixel, left_out).is_clear() }
    }
  } by {
    ink_is_listed(layers, layer, pixel, left_out)
  }
}

// How many layers paint a pixel, from `level` to the front.
pub spec fn Layers.inks_from(self, level: Int, pixel: Pixel, left_out: Id<Sprite>?) -> Int {
  claim result >= 0
  decreases @sprites.size() - level

  if level >= @sprites.size() { return 0 }
  @inks_from(level + 1, pixel, left_out) + Int(not @ink(level, pixel, left_out).is_clear())
}

pub proof fn inks_only_grow(
  layers: Layers,
  low: Int,
  high: Int,
  pixel: Pixel,
  left_out: Id<Sprite>?,
) {
  require low <= high
  claim layers.inks_from(high, pixel, left_out) <= layers.inks_from(low, pixel, left_out)
  decreases high - low

  if low < high { inks_only_grow(layers, low + 1, high, pixel, left_out) }
}

pub proof fn inks_fit_depth(layers: Layers, level: Int, pixel: Pixel, left_out: Id<Sprite>?) {
  require layers.is_current(), pixel.tile().is_in(tile.covering(layers.bounds))
  claim layers.inks_from(level, pixel, left_out) <= layers.depth(pixel.tile())

  inks_fit_entries(layers, level, pixel, left_out)
}

proof fn inks_fit_entries(layers: Layers, level: Int, pixel: Pixel, left_out: Id<Sprite>?) {
  require layers.is_current(), pixel.tile().is_in(tile.covering(layers.bounds))

  spec stacked = layers.pieces_in(pixel.tile()).map(piece => layers.layer_of(piece.key))
  spec giants = layers.giants.map(key => layers.layer_of(key))
  claim layers.inks_from(level, pixel, left_out)
    <= count_from(stacked, level) + count_from(giants, level)

  decreases layers.sprites.size() - level

  if level < layers.sprites.size() {
    inks_fit_entries(layers, level + 1, pixel, left_out)
    count_grows(stacked, level)
    if not layers.ink(level, pixel, left_out).is_clear() {
      ink_is_listed(layers, level, pixel, left_out)
      prove stacked.has(level) or giants.has(level)
    }
  }
}

spec fn count_from(numbers: [Int], least: Int) -> Int { numbers.count(number => number >= least) }

proof fn count_grows(numbers: [Int], least: Int) {
  claim count_from(numbers, least) >= count_from(numbers, least + 1) + Int(numbers.has(least))
}

pub proof fn reach_has_ink(
  layers: Layers,
  target: Target,
  layer: Int,
  pixel: Pixel,
  left_out: Id<Sprite>?,
) {
  require layers.is_current(), pixel.tile().is_in(tile.covering(layers.bounds))

  spec ink = layers.ink(layer, pixel, left_out)
  claim ink.is_clear() or target.is_beyond(ink, layers.reach(pixel.tile(), target))

  if not ink.is_clear() and layers.key_at(layer) is some(key) {
    ink_is_listed(layers, layer, pixel, left_out)
    stacked = layers.stacks[pixel.tile().index(layers.across)].gamut
    texel = layers.sprites.at(key).color_at(pixel)
    prove stacked.has(texel) or layers.giants_gamut.has(texel)
    opacity = layers.sprites.at(key).opacity
    gamut.fade_stays_short(target, texel, opacity, layers.reach(pixel.tile(), target))
  }
}

// Whether an id has the same layer here as in `other`, and paints the same at a pixel.
pub spec fn Layers.paints_as(
  self,
  other: Layers,
  key: Id<Sprite>,
  pixel: Pixel,
  left_out: Id<Sprite>?,
) -> Bool {
  if not @sprites.has(key) or not other.sprites.has(key) {
    return @sprites.has(key) == other.sprites.has(key)
  }

  (mine, theirs) = (@sprites.at(key), other.sprites.at(key))
  mine.layer == theirs.layer
    and (key == left_out
      or mine.is_visible == theirs.is_visible and mine.ink_at(pixel) == theirs.ink_at(pixel))
}

pub spec fn Layers.paints_like(self, other: Layers, pixel: Pixel, left_out: Id<Sprite>?) -> Bool {
  every key: Id<Sprite> { @paints_as(other, key, pixel, left_out) }
}
