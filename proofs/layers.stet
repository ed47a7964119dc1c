// What it means for the tiles to remember the truth about the sprites.

part of layers

spec fn are_in_order(keys: [Id<Sprite>], sprites: IdMap<Sprite>) -> Bool {
  (every at in 0..keys.size { sprites.has(keys[at]) }) and every front in 0..keys.size {
    every back in 0..front { sprites.at(keys[back]).layer < sprites.at(keys[front]).layer }
  }
}

// Whether this is what a tile should remember of a stacked sprite.
spec fn is_piece_of(piece: Silhouette?, sprite: Sprite, here: Tile) -> Bool {
  if piece is some(silhouette) {
    here.is_in(sprite.tiles) and sprite.is_traced(here, silhouette)
  } else {
    every pixel: Pixel {
      if pixel.tile() == here { sprite.color_at(pixel).is_clear() }
    }
  }
}

// A visible sprite is either among the giants, or has its exact silhouette in each tile that it
// shows in. It's nowhere else.
spec fn Layers.is_listed(self, key: Id<Sprite>) -> Bool {
  require @sprites.has(key)

  sprite = @sprites.at(key)
  @giants.has(key) == @is_giant(sprite) and every at in 0..@stacks.size {
    piece = @stacks[at].get(key)
    if @is_stacked(sprite) {
      is_piece_of(piece, sprite, tile.numbered(at, @across))
    } else {
      piece is none
    }
  }
}

spec fn Layers.lists_others(self, key: Id<Sprite>) -> Bool {
  every other: Id<Sprite> {
    if other != key and @sprites.has(other) { @is_listed(other) }
  }
}

// Whether a sprite isn't among the giants, and has no piece outside these tiles.
spec fn Layers.is_only_in(self, key: Id<Sprite>, tiles: Rect) -> Bool {
  not @giants.has(key) and every at in 0..@stacks.size {
    @stacks[at].get(key) is none or tile.numbered(at, @across).is_in(tiles)
  }
}

proof fn others_stay_listed(before: Layers, after: Layers, key: Id<Sprite>) {
  require before.lists_others(key), after.keeps_others(before, key)
  require after.max_tiles == before.max_tiles, after.stacks.size == before.stacks.size
  require every other: Id<Sprite> {
    other == key or after.giants.has(other) == before.giants.has(other)
  }

  require every at in 0..after.stacks.size { after.stacks[at].keeps_others(before.stacks[at], key) }
  claim after.lists_others(key)
}

proof fn is_in_no_stack(layers: Layers, key: Id<Sprite>) {
  require layers.is_only_in(key, no_rect)
  claim every stack in layers.stacks {
    every piece in stack.pieces { piece.key != key }
  }

  claim every other in layers.giants { other != key }
}
