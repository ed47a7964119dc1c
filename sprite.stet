// A costume in a pose, and the pixels that it shows in each tile of the stage.

import cpu/simd512
import ./costume { Costume }
import ./extent { Extent }
import ./geometry { Rect }
import ./placement { Placement, Pose, Ramp }
import ./silhouette { Silhouette, Tracer }
import ./tile { Colors, Mask, Pixels, Strip, Tile, strip_width }

pub type Sprite {
  pub layer: Size,
  pub readonly tiles: Rect,  // The columns and bands of the tiles that it may show in.
  pub is_visible: Bool,
  pub readonly costume: Costume,
  placement: Placement,
  pub readonly pose: Pose,
}

pub fn Sprite.new(take costume: Costume, pose: Pose, layer: Size, stage: Rect) -> Sprite {
  placement = costume.place(pose, stage)
  Sprite { layer, tiles: tile.covering(placement.area), is_visible: true, costume, placement, pose }
}

pub fn Sprite.set_pose(edit self, pose: Pose, stage: Rect) {
  @pose = pose
  @placement = @costume.place(pose, stage)
  @tiles = tile.covering(@placement.area)
}

pub fn Sprite.set_costume(edit self, take costume: Costume, stage: Rect) {
  @costume = costume
  @set_pose(@pose, stage)
}

// Returns a box around the pixels that show any of `texels`.
pub fn Sprite.area_of(self, texels: Rect) -> Rect {
  Extent { box: texels }.area(@placement.u, @placement.v, @placement.area)
}

pub inline fn Sprite.tracer(self) -> Tracer { @costume.shape().tracer(@placement) }

// Traces just one of the sprite's tiles.
pub simd fn Sprite.silhouette(self, here: Tile) -> Silhouette {
  simd512.enable()

  // A giant's shape is seldom in the cache, and its tiles are taken from left to right.
  if here.column + 1 < @tiles.right {
    @costume.shape().prefetch(@placement, Tile { ..here, column: here.column + 1 })
  }

  @tracer().trace(here)
}

// Calls `visit` with the sprite's colors in each strip that has any of `mask`, which has to be part
// of what it shows. The strip's other pixels are given as clear. `scratch` is overwritten.
pub inline fn Sprite.each_strip(
  self,
  here: Tile,
  mask: Mask,
  edit scratch: Pixels,
  visit: fn(Strip, Colors),
) {
  strips = tile.strips_of(mask)

  // Three short loops overlap their strips better than one long one.
  @find_texels(here, mask, edit scratch)
  @costume.texels().look_up(strips, edit scratch)
  for strip in tile.strips_in(strips) {
    part = tile.part_in(mask, strip)
    var colors = [u32(0); strip_width]
    for k in 0..strip_width {
      colors[k] = if (part & (u32(1) << k)) != 0 { scratch[strip][k] } else { 0 }
    }

    visit(strip, colors)
  }
}

// Writes the index of the texel at each of the mask's pixels, and 0 in the rest of their strips.
inline fn Sprite.find_texels(self, here: Tile, mask: Mask, edit indexes: Pixels) {
  (u, v, width) = (@placement.u, @placement.v, i32(@costume.width()))
  (starts_u, starts_v) = (strip_starts(u, here), strip_starts(v, here))
  (along_u, along_v) = (u.lattice(1, 1), v.lattice(1, 1))
  for strip in tile.strips_in(tile.strips_of(mask)) {
    columns = along_u.texels_past(starts_u.rooms[strip])
    rows = along_v.texels_past(starts_v.rooms[strip])
    first = starts_v.texels[strip] *% width +% starts_u.texels[strip]
    part = tile.part_in(mask, strip)
    for k in 0..strip_width {
      // A strip can start far outside a tiny sprite, so the terms are taken modulo 2^32. Their sum
      // is still exact for a pixel that's shown, and the read checks it.
      index = u32.wrap(first +% rows[k] *% width +% columns[k])
      indexes[strip][k] = if (part & (u32(1) << k)) != 0 { index } else { 0 }
    }
  }
}

// The texel and the room at the first pixel of each strip of a tile.
type Starts { texels: [i32; 2 * tile.height], rooms: [u32; 2 * tile.height] }

inline fn strip_starts(ramp: Ramp, here: Tile) -> Starts {
  downward = ramp.lattice(tile.height, 1)
  var starts = Starts { texels: [0; 2 * tile.height], rooms: [0; 2 * tile.height] }
  for half in 0..2 {
    first = ramp.at(here.left() + half * strip_width, here.top())
    (texels, rooms) = (downward.texels(first), downward.rooms(first))
    for y in 0..tile.height { starts.texels[half * tile.height + y] = texels[y] }
    for y in 0..tile.height { starts.rooms[half * tile.height + y] = rooms[y] }
  }

  starts
}
