// Goes through the sprites that show in a tile, from front to back.

part of layers

// A sprite as it's drawn in the tile, which is after any fading.
pub data Meeting {
  key: Id<Sprite>,
  costume: read Costume,
  drawn: Silhouette,
  tints: read Gamut,  // The colors of the texels that aren't drawn opaque.
}

// The first `piece_count` of the tile's pieces, and `giant_count` of the giants, are still to come.
// Most stages are plain, with no giant and no faded sprite. Testing that first is redundant, but it
// gives them a path of their own through `next`, which makes a question about a tenth faster.
pub type Walk {
  pub readonly layers: read Layers,
  pub readonly here: Tile,
  pub readonly left_out: Id<Sprite>?,
  pieces: [Piece],
  piece_count: Size,
  giant_count: Size,
  is_plain: Bool,
  pub readonly level: ProofOnly<Size>,  // It has passed this layer, and all in front.
}
  claim @layers.is_current() and @here.is_in(tile.covering(@layers.bounds))
  claim identical(@pieces, @layers.stacks[@here.index(@layers.across)].pieces)
  claim @level <= @layers.sprites.size()
  claim if @is_plain { @giant_count == 0 and @layers.faded.is_empty() }
  claim @layers.is_rest(@here, @left_out, @piece_count, @giant_count, @level)

pub inline fn Layers.walk(self, here: Tile, left_out: Id<Sprite>?) -> Walk {
  proved require @is_current(), here.is_in(tile.covering(@bounds))
  claim result.is_of(self, here, left_out) and result.level == @sprites.size()

  pieces = @stacks[here.index(@across)].pieces[..]
  (piece_count, giant_count) = (pieces.size, @giants.size)
  Walk {
    layers: self,
    here,
    left_out,
    pieces,
    piece_count,
    giant_count,
    is_plain: giant_count == 0 and @faded.is_empty(),
    level: proof_only(@sprites.size()),
  }
}

pub spec fn Walk.is_of(self, layers: Layers, here: Tile, left_out: Id<Sprite>?) -> Bool {
  identical(@layers, layers) and @here == here and @left_out == left_out
}

pub inline fn Walk.next(edit self) -> Meeting? {
  spec layers = old @layers
  spec here = old @here
  spec left_out = old @left_out
  spec above = old @level
  claim @is_of(layers, here, left_out)

  // It skips nothing that shows, and what it gives is exact.
  claim if result is none { layers.are_blank(here, left_out, 0, above) }
  claim if result is some(met) {
    @level < above
      and layers.are_blank(here, left_out, @level + 1, above)
      and layers.is_met(met, here, left_out, @level)
  }

  loop {
    invariant @is_of(layers, here, left_out) and @level == above
    invariant layers.is_rest(here, left_out, @piece_count, @giant_count, above)
    decreases @piece_count + @giant_count

    proof rest_has_all_that_shows(layers, here, left_out, @piece_count, @giant_count, above)
    if not @is_plain and @giant_count > 0 {
      key = @layers.giants[@giant_count - 1]
      giant = @layers.sprites.at(key)
      if key == @left_out or not @here.is_in(giant.tiles) {
        @giant_count -= 1
        continue
      }

      if @piece_count == 0
          or @layers.sprites.at(@pieces[@piece_count - 1].key).layer < giant.layer {
        silhouette = giant.silhouette(@here)
        (@giant_count, @level) = (@giant_count - 1, proof_only(giant.layer))
        return @meet(key, giant.costume, silhouette)
      }
    }

    if @piece_count == 0 { return none }
    @piece_count -= 1
    piece = @pieces[@piece_count]
    if piece.key != @left_out {
      proof piece_is_exact(layers, here, @piece_count)
      @level = proof_only(layers.sprites.at(piece.key).layer)
      return @meet(piece.key, piece.costume, piece.silhouette)
    }
  }
}

// Applies any fade to a sprite's own silhouette. While nothing is faded, it looks up no sprite.
inline fn Walk.meet(self, key: Id<Sprite>, costume: read Costume, own: Silhouette) -> Meeting {
  from costume
  proved require @layers.sprites.has(key)

  sprites = @layers.sprites
  if @is_plain or @layers.faded.is_empty() or not sprites.at(key).is_faded() {
    return Meeting { key, costume, drawn: own, tints: costume.palette().translucent }
  }

  // Even the opaque texels of a faded sprite are tints.
  drawn = own.faded(sprites.at(key).opacity)
  Meeting { key, costume, drawn, tints: costume.palette().whole }
}

// Whether these layers show nothing in a tile.
pub spec fn Layers.are_blank(self, here: Tile, left_out: Id<Sprite>?, low: Int, high: Int) -> Bool {
  every layer in low..high {
    every pixel: Pixel {
      if pixel.tile() == here { @ink(layer, pixel, left_out).is_clear() }
    }
  }
}

// Whether it's the sprite that's drawn at this layer, with its own costume, silhouette and tints.
pub spec fn Layers.is_met(
  self,
  met: Meeting,
  here: Tile,
  left_out: Id<Sprite>?,
  layer: Int,
) -> Bool {
  palette = met.costume.palette()
  @sprites.has(met.key)
    and identical(met.costume, @sprites.at(met.key).costume)
    and @sprites.at(met.key).is_drawn_as(here, met.drawn)
    and met.tints
      == (if @sprites.at(met.key).is_faded() { palette.whole } else { palette.translucent })
    and every pixel: Pixel {
      @ink(layer, pixel, left_out) == @sprites.at(met.key).ink_at(pixel)
    }
}
