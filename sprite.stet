// A costume in a pose, and the pixels that it shows in each tile of the stage.

part proofs/sprite

import idmap { Id, IdMap }
import cpu/simd512
import ./color { Color }
import ./costume { Costume }
import ./extent { Extent }
import ./geometry { Rect }
import ./image { Image, max_side }
import ./placement { Placement, Pose, Ramp, room_of, texel_of }
import ./silhouette { Silhouette, Tracer }
import ./tile { Mask, Pixel, Pixels, Tile, strip_count, strip_width }

pub type Sprite {
  pub layer: Size,
  pub readonly tiles: Rect,  // The columns and bands of the tiles that it may show in.
  pub is_visible: Bool,
  pub opacity: u8 = 255,
  pub readonly costume: Costume,
  placement: Placement,
  pub readonly pose: Pose,
  pub readonly stage: ProofOnly<Rect>,
}
  claim @pose.is_in_range()
  // The placement and the tiles are never out of date, and leave out nothing that it shows.
  claim @placement == @costume.place(@pose, @stage) and @tiles == tile.covering(@placement.area)
  claim @placement.area.is_part_of(@stage)
  claim every here: Tile {
    if here.is_in(@tiles) { here.is_in(tile.covering(@stage)) }
  }
  claim every pixel: Pixel {
    pixel.is_in(@placement.area)
      or shown_on(@stage, @placement, @costume.source(), pixel).is_clear()
  }

// Its own color at a pixel, whether or not it's hidden or faded. Off the stage, that's clear.
pub spec fn Sprite.color_at(self, pixel: Pixel) -> Color {
  claim result.is_clear() or pixel.is_in(@stage) and pixel.tile().is_in(@tiles)

  shown_on(@stage, @placement, @costume.source(), pixel)
}

// What it paints at a pixel, when it's drawn or stamped.
pub spec fn Sprite.ink_at(self, pixel: Pixel) -> Color { @color_at(pixel).faded(@opacity) }

pub inline fn Sprite.is_faded(self) -> Bool { @opacity < 255 }

spec fn shown_on(stage: Rect, placement: Placement, image: Image, pixel: Pixel) -> Color {
  if pixel.is_in(stage) { placement.color_at(image, pixel) } else { color.clear }
}

// The column and the row of the texel that it shows at a pixel.
pub spec fn Sprite.texel_x(self, pixel: Pixel) -> Int { @placement.u.texel_at(pixel) }
pub spec fn Sprite.texel_y(self, pixel: Pixel) -> Int { @placement.v.texel_at(pixel) }

pub proof fn Sprite.is_in_palette(self, pixel: Pixel) {
  claim @costume.palette().has(@color_at(pixel), @texel_x(pixel), @texel_y(pixel))
  claim @color_at(pixel).is_clear()
    or 0 <= @texel_x(pixel) < max_side and 0 <= @texel_y(pixel) < max_side
}

// Whether a silhouette is exactly this sprite's in a tile.
pub spec fn Sprite.is_traced(self, here: Tile, silhouette: Silhouette) -> Bool {
  every pixel: Pixel {
    if pixel.tile() == here { silhouette.fits(pixel, @color_at(pixel)) }
  }
}

// Whether a silhouette has all that it paints in a tile, and is opaque just where its ink is.
pub spec fn Sprite.is_drawn_as(self, here: Tile, drawn: Silhouette) -> Bool {
  every pixel: Pixel {
    if pixel.tile() == here {
      tile.has(drawn.shown, pixel) == (not @color_at(pixel).is_clear() and @opacity > 0)
        and tile.has(drawn.opaque, pixel) == @ink_at(pixel).is_opaque()
    }
  }
}

// Whether the sprites' layers are numbered from 0, with no two the same.
pub spec fn have_own_layers(sprites: IdMap<Sprite>) -> Bool {
  (every key: Id<Sprite> {
    if sprites.has(key) { sprites.at(key).layer < sprites.size() }
  })
    and every a: Id<Sprite> {
      every b: Id<Sprite> {
        if sprites.has(a) and sprites.has(b) and sprites.at(a).layer == sprites.at(b).layer {
          a == b
        }
      }
    }
}

// Whether nothing differs, unless it's the layer.
pub spec fn Sprite.is_like(self, other: Sprite) -> Bool {
  identical(@costume, other.costume)
    and identical(@pose, other.pose)
    and @is_visible == other.is_visible
    and @opacity == other.opacity
    and @tiles == other.tiles
    and @placement == other.placement
    and @stage == other.stage
}

pub fn Sprite.new(take costume: Costume, pose: Pose, layer: Size, stage: Rect) -> Sprite {
  proved require pose.is_in_range()
  claim identical(result.costume, costume) and identical(result.pose, pose)
  claim result.layer == layer and result.is_visible and result.stage == stage
  claim result.opacity == 255

  placement = costume.place(pose, stage)
  tiles = tile.covering(placement.area)
  Sprite { layer, tiles, is_visible: true, costume, placement, pose, stage: proof_only(stage) }
}

pub fn Sprite.set_pose(edit self, pose: Pose, stage: Rect) {
  proved require pose.is_in_range()
  claim identical(@pose, pose) and identical(@costume, old @costume)
  claim @layer == old @layer and @is_visible == old @is_visible and @stage == stage
  claim @opacity == old @opacity

  placement = @costume.place(pose, stage)
  (@pose, @placement, @tiles, @stage) =
    (pose, placement, tile.covering(placement.area), proof_only(stage))
}

pub fn Sprite.set_costume(edit self, take costume: Costume, stage: Rect) {
  claim identical(@pose, old @pose) and identical(@costume, costume)
  claim @layer == old @layer and @is_visible == old @is_visible and @stage == stage
  claim @opacity == old @opacity

  dressed = Sprite(costume, @pose, @layer, stage)
  self = Sprite { ..dressed, is_visible: @is_visible, opacity: @opacity }
}

// Returns a box around the pixels that show any of `texels`. It's inlined, since a call would make
// the search save its masks.
pub inline fn Sprite.area_of(self, texels: Rect) -> Rect {
  claim every pixel: Pixel {
    if not @color_at(pixel).is_clear() and texels.has(@texel_x(pixel), @texel_y(pixel)) {
      pixel.is_in(result)
    }
  }

  Extent { box: texels }.area(@placement.u, @placement.v, @placement.area)
}

pub inline fn Sprite.tracer(self) -> Tracer {
  claim every pixel: Pixel {
    result.color_at(pixel) == @color_at(pixel)
      or result.color_at(pixel).is_clear() and @color_at(pixel).is_clear()
  }

  @costume.shape().tracer(@placement)
}

// Traces just one of the sprite's tiles.
pub simd fn Sprite.silhouette(self, here: Tile) -> Silhouette {
  claim @is_traced(here, result)

  simd512.enable()

  // A giant's shape is seldom in the cache, and its tiles are taken from left to right.
  if here.column + 1 < @tiles.right {
    @costume.shape().prefetch(@placement, Tile { ..here, column: here.column + 1 })
  }

  @tracer().trace(here)
}

// Whether the sprite shows something at each of a mask's pixels.
pub spec fn Sprite.shows_all(self, here: Tile, mask: Mask) -> Bool {
  every pixel: Pixel {
    if pixel.tile() == here and tile.has(mask, pixel) { not @color_at(pixel).is_clear() }
  }
}

// Finds the sprite's colors at the mask's pixels. The rest of `pixels` then means nothing.
pub inline fn Sprite.sample(self, here: Tile, mask: Mask, edit pixels: Pixels) {
  proved require @shows_all(here, mask)
  claim every pixel: Pixel {
    if pixel.tile() == here and tile.has(mask, pixel) {
      tile.color_in(pixels, pixel) == @color_at(pixel)
    }
  }

  // Two short loops overlap their strips better than one long one.
  @find_texels(here, mask, edit pixels)
  prove every strip in 0..strip_count {
    every k in 0..strip_width {
      if has_bit32(tile.strips_of(mask), strip) {
        pixels[strip][k] == @index_at(mask, here.pixel_at(strip, k))
      }
    }
  }

  @costume.texels().look_up(tile.strips_of(mask), edit pixels)
}

// Does the same for what it paints.
pub inline fn Sprite.sample_ink(self, here: Tile, mask: Mask, edit pixels: Pixels) {
  proved require @shows_all(here, mask)
  claim every pixel: Pixel {
    if pixel.tile() == here and tile.has(mask, pixel) {
      tile.color_in(pixels, pixel) == @ink_at(pixel)
    }
  }

  @sample(here, mask, edit pixels)
  if not @is_faded() { return }

  for strip in tile.strips_in(tile.strips_of(mask)) {
    invariant every pixel: Pixel {
      if pixel.tile() == here and tile.has(mask, pixel) {
        tile.color_in(pixels, pixel)
          == if _rest.has(pixel.strip()) { @color_at(pixel) } else { @ink_at(pixel) }
      }
    }

    pixels[strip] = color.strip_faded(pixels[strip], @opacity)
  }
}

// Where a pixel's texel is among the costume's, or 0 if the pixel isn't shown or isn't in the mask.
spec fn Sprite.index_at(self, mask: Mask, pixel: Pixel) -> Int {
  claim 0 <= result < @costume.source().pixels.size

  if not tile.has(mask, pixel) or @color_at(pixel).is_clear() { return 0 }
  @texel_y(pixel) * @costume.width() + @texel_x(pixel)
}

// Writes the index of the texel at each of the mask's pixels, and 0 in the rest of their strips.
inline fn Sprite.find_texels(self, here: Tile, mask: Mask, edit indexes: Pixels) {
  proved require @shows_all(here, mask)
  claim every pixel: Pixel {
    if pixel.tile() == here and has_bit32(tile.strips_of(mask), pixel.strip()) {
      indexes[pixel.strip()][pixel.lane()] == @index_at(mask, pixel)
    }
  }

  (u, v, width) = (@placement.u, @placement.v, i32(@costume.width()))
  (starts_u, starts_v) = (strip_starts(u, here), strip_starts(v, here))
  (along_u, along_v) = (u.lattice(1, 1), v.lattice(1, 1))
  for strip in tile.strips_in(tile.strips_of(mask)) {
    invariant every pixel: Pixel {
      if pixel.tile() == here
          and has_bit32(tile.strips_of(mask), pixel.strip())
          and not _rest.has(pixel.strip()) {
        indexes[pixel.strip()][pixel.lane()] == @index_at(mask, pixel)
      }
    }

    columns = along_u.texels_past(starts_u.rooms[strip])
    rows = along_v.texels_past(starts_v.rooms[strip])
    first = starts_v.texels[strip] *% width +% starts_u.texels[strip]
    part = tile.part_in(mask, strip)
    spec before = indexes
    for k in 0..strip_width {
      invariant every other in 0..strip_count { other == strip or indexes[other] == before[other] }
      invariant every j in 0..k {
        indexes[strip][j] == @index_at(mask, here.pixel_at(strip, j))
      }

      // A strip can start far outside a tiny sprite, so the terms are taken modulo 2^32. Their sum
      // is still exact for a pixel that's shown.
      index = u32.wrap(first +% rows[k] *% width +% columns[k])
      spec pixel = here.pixel_at(strip, k)
      proof texel_in_strip(u, here, strip, k)
      proof texel_in_strip(v, here, strip, k)
      prove u.texel_at(pixel) == starts_u.texels[strip] + columns[k]
      prove v.texel_at(pixel) == starts_v.texels[strip] + rows[k]
      prove if tile.has(mask, pixel) { index == @index_at(mask, pixel) } by {
        wrapped_index_is_exact(
          starts_u.texels[strip],
          columns[k],
          starts_v.texels[strip],
          rows[k],
          width,
        )
      }

      indexes[strip][k] = if (part & (u32(1) << k)) != 0 { index } else { 0 }
    }
  }
}

// The texel and the room at the first pixel of each strip of a tile.
type Starts { texels: [i32; strip_count], rooms: [u32; strip_count] }

inline fn strip_starts(ramp: Ramp, here: Tile) -> Starts {
  claim every strip in 0..strip_count {
    result.texels[strip] == texel_of(start_of(ramp, here, strip))
      and result.rooms[strip] == room_of(start_of(ramp, here, strip))
  }

  downward = ramp.lattice(tile.height, 1)
  var starts = Starts { texels: [0; strip_count], rooms: [0; strip_count] }
  for half in 0..2 {
    first = ramp.at(here.left() + half * strip_width, here.top())
    (texels, rooms) = (downward.texels(first), downward.rooms(first))
    for y in 0..tile.height { starts.texels[half * tile.height + y] = texels[y] }
    for y in 0..tile.height { starts.rooms[half * tile.height + y] = rooms[y] }
  }

  starts
}
