// A costume in a pose, and the pixels that it shows in each tile of the stage.

import cpu/simd512
import ./costume { Costume }
import ./geometry { Rect }
import ./placement { Placement, Pose }
import ./silhouette { Silhouette }
import ./tile { Colors, Mask, Pixels, Strip, Tile, strip_width }

pub type Sprite {
  pub layer: Size,
  pub readonly tiles: Rect,  // The columns and bands of the tiles that it may show in.
  pub is_visible: Bool,
  pub readonly costume: Costume,
  placement: Placement,
  pub readonly pose: Pose,
}

pub fn Sprite.new(take costume: Costume, pose: Pose, layer: Size, stage: Rect) -> Sprite {
  placement = costume.place(pose, stage)
  Sprite { layer, tiles: tile.covering(placement.area), is_visible: true, costume, placement, pose }
}

pub fn Sprite.set_pose(edit self, pose: Pose, stage: Rect) {
  @pose = pose
  @placement = @costume.place(pose, stage)
  @tiles = tile.covering(@placement.area)
}

pub fn Sprite.set_costume(edit self, take costume: Costume, stage: Rect) {
  @costume = costume
  @set_pose(@pose, stage)
}

// Returns a box around the pixels that show any of `texels`.
pub fn Sprite.area_of(self, texels: Rect) -> Rect {
  @placement.projection.area_of(texels, @placement.area)
}

// Calls `visit` with the sprite's silhouette in each of `tiles`, which have to be among its own.
pub inline fn Sprite.trace(self, tiles: Rect, visit: fn(Tile, Silhouette)) {
  @costume.shape().trace(@placement, tiles, visit)
}

// Traces just one of the sprite's tiles.
pub simd fn Sprite.silhouette(self, here: Tile) -> Silhouette {
  simd512.enable()
  var traced = Silhouette {}
  @trace(Rect.of_pixel(here.column, here.band), (_, silhouette) => { traced = silhouette })
  traced
}

// Calls `visit` with the sprite's colors in each strip that has any of `mask`, which has to be part
// of what it shows. The strip's other pixels are given as clear.
pub inline fn Sprite.each_strip(
  self,
  here: Tile,
  mask: Mask,
  edit scratch: Pixels,
  visit: fn(Strip, Colors),
) {
  (texels, width) = (@costume.texels(), i32(@costume.width()))
  (across, down) = (@placement.u, @placement.v)
  (lattice_u, lattice_v) = (across.lattice(1, 1), down.lattice(1, 1))
  strips = tile.strips_of(mask)

  // Three short loops overlap their strips better than one long one. Only the index of a pixel
  // that's outside the costume can wrap, and that's not in the mask.
  tile.each_strip(strips, strip => {
    (x, y) = here.start_of(strip)
    (u, v) = (lattice_u.texels(across.at(x, y)), lattice_v.texels(down.at(x, y)))
    part = tile.part_in(mask, strip)
    for k in 0..strip_width {
      scratch[strip][k] = if (part & (u32(1) << k)) != 0 {
        u32.wrap(v[k] *% width +% u[k])
      } else {
        0
      }
    }
  })

  tile.each_strip(strips, strip => {
    for k in 0..strip_width { scratch[strip][k] = texels[scratch[strip][k]] }
  })

  tile.each_strip(strips, strip => {
    part = tile.part_in(mask, strip)
    var colors = [u32(0); strip_width]
    for k in 0..strip_width {
      colors[k] = if (part & (u32(1) << k)) != 0 { scratch[strip][k] } else { 0 }
    }

    visit(strip, colors)
  })
}
