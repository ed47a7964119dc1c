// A costume in a pose, and the pixels that it shows in each tile of the stage.

import ./costume { Costume }
import ./geometry { Rect, no_rect }
import ./placement { Placement, Pose, nowhere }
import ./silhouette { Silhouette }
import ./tile { Colors, Mask, Pixels, Strip, Tile, strip_width }

// A sprite that's in more tiles than this is a giant. Its silhouettes are traced only where they're
// needed, so that no sprite takes long to move, or more than 64 KB to keep.
const max_kept_tiles = 512

pub type Sprite {
  pub layer: Size,
  pub readonly tiles: Rect,       // The columns and bands of the tiles that it's in.
  silhouettes: List<Silhouette>,  // One for each of those tiles, unless it's a giant.
  pub readonly costume: Costume,
  placement: Placement,
  pub readonly pose: Pose,
  pub is_visible: Bool,
}

pub fn Sprite.new(take costume: Costume, pose: Pose, layer: Size, stage: Rect) -> Sprite {
  var sprite = Sprite {
    layer,
    tiles: no_rect,
    silhouettes: [],
    costume,
    placement: nowhere,
    pose,
    is_visible: true,
  }

  sprite.place(stage)
  sprite
}

pub fn Sprite.set_pose(edit self, pose: Pose, stage: Rect) {
  @pose = pose
  @place(stage)
}

pub fn Sprite.set_costume(edit self, take costume: Costume, stage: Rect) {
  @costume = costume
  @place(stage)
}

fn Sprite.place(edit self, stage: Rect) {
  @placement = @costume.place(@pose, stage)
  @tiles = tile.covering(@placement.area)
  count = if @tiles.is_empty() {
    0
  } else {
    (@tiles.right - @tiles.left) * (@tiles.bottom - @tiles.top)
  }

  if count == 0 or count > max_kept_tiles {
    @silhouettes = []
    return
  }

  @silhouettes.truncate(count)
  @silhouettes.reserve_exact(count - @silhouettes.size)
  @silhouettes.grow_to(count, Silhouette {})
  @costume.shape().trace(@placement, @tiles, edit @silhouettes)
}

pub fn Sprite.is_giant(self) -> Bool { @silhouettes.is_empty() and not @tiles.is_empty() }

// Returns a box around the pixels that show any of `texels`.
pub fn Sprite.area_of(self, texels: Rect) -> Rect {
  @placement.projection.area_of(texels, @placement.area)
}

// The tile has to be one of `tiles`.
pub inline fn Sprite.silhouette(self, here: Tile) -> Silhouette {
  if @silhouettes.is_empty() { return @traced(here) }
  @silhouettes[(here.band - @tiles.top) * (@tiles.right - @tiles.left) + here.column - @tiles.left]
}

fn Sprite.traced(self, here: Tile) -> Silhouette {
  var traced = [Silhouette {}]
  @costume.shape().trace(@placement, Rect.of_pixel(here.column, here.band), edit traced)
  traced[0]
}

// Calls `visit` with the sprite's colors in each strip that has any of `mask`, which has to be part
// of what it shows. The strip's other pixels are given as clear.
pub inline fn Sprite.each_strip(
  self,
  here: Tile,
  mask: Mask,
  edit scratch: Pixels,
  visit: fn(Strip, Colors),
) {
  (texels, width) = (@costume.texels(), i32(@costume.width()))
  (across, down) = (@placement.u, @placement.v)
  (lattice_u, lattice_v) = (across.lattice(1, 1), down.lattice(1, 1))
  strips = tile.strips_of(mask)

  // Three short loops overlap their strips better than one long one. Only the index of a pixel
  // that's outside the costume can wrap, and that's not in the mask.
  tile.each_strip(strips, strip => {
    (x, y) = here.start_of(strip)
    (u, v) = (lattice_u.texels(across.at(x, y)), lattice_v.texels(down.at(x, y)))
    part = tile.part_in(mask, strip)
    for k in 0..strip_width {
      scratch[strip][k] = if (part & (u32(1) << k)) != 0 {
        u32.wrap(v[k] *% width +% u[k])
      } else {
        0
      }
    }
  })

  tile.each_strip(strips, strip => {
    for k in 0..strip_width { scratch[strip][k] = texels[scratch[strip][k]] }
  })

  tile.each_strip(strips, strip => {
    part = tile.part_in(mask, strip)
    var colors = [u32(0); strip_width]
    for k in 0..strip_width {
      colors[k] = if (part & (u32(1) << k)) != 0 { scratch[strip][k] } else { 0 }
    }

    visit(strip, colors)
  })
}
