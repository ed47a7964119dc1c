// A costume in a pose, and the colors that it shows along a row of the stage.

import masks
import cpu/simd
import ./color { Color }
import ./costume { Costume }
import ./geometry { Coordinate, Rect, Span }
import ./image { Image }
import ./placement { Placement, Pose, fraction_bits }
import ./window { Window }

// Pixels are read in blocks of this many, side by side.
const lanes = 16

pub type Sprite {
  pub readonly costume: Costume,
  pub readonly pose: Pose,
  pub is_visible: Bool,
  pub readonly placement: Placement,
}

pub fn Sprite.new(take costume: Costume, pose: Pose, stage: Rect) -> Sprite {
  Sprite { placement: place(costume, pose, stage), costume, pose, is_visible: true }
}

pub fn Sprite.set_pose(edit self, pose: Pose, stage: Rect) {
  @pose = pose
  @placement = place(@costume, pose, stage)
}

pub fn Sprite.set_costume(edit self, take costume: Costume, stage: Rect) {
  @placement = place(costume, @pose, stage)
  @costume = costume
}

fn place(costume: Costume, pose: Pose, stage: Rect) -> Placement {
  Placement(pose, costume.center(), costume.visible_texels(), stage)
}

// Returns those of the columns where the sprite may have something other than a clear pixel.
pub fn Sprite.span(self, y: Coordinate, columns: Span) -> Span {
  @placement.span(@costume.visible_texels(), y, columns)
}

// Returns those of the columns where the sprite may be opaque.
pub fn Sprite.opaque_span(self, y: Coordinate, columns: Span) -> Span {
  @placement.span(@costume.opaque_texels(), y, columns)
}

pub fn Sprite.color_at(self, x: Coordinate, y: Coordinate) -> Color {
  if not @placement.area.has(x, y) { return color.clear }
  (u, v) = @placement.texel_at(x, y)
  @costume.color_at(u, v)
}

// Calls `visit` with each block of the sprite's pixels along a span of row y, and its offset in the
// span. The last block may run past the span's end, and the colors there mean nothing.
inline fn Sprite.each_block(self, span: Span, y: Coordinate, visit: fn(Size, [u32; lanes])) {
  texels = @costume.texels()
  (width, last) = (u32(@costume.width()), u32(texels.size - 1))
  (across, down) = (@placement.u, @placement.v)
  var u = [across.at(span.start, y); lanes], v = [down.at(span.start, y); lanes]
  for k in 0..lanes {
    u[k] += k * across.per_column
    v[k] += k * down.per_column
  }

  // Nothing wraps inside the span. Past its end, a position can be outside the costume, so there
  // the index is only kept safe to read.
  var offset: Size = 0
  while offset < span.end - span.start {
    var index = [u32(0); lanes], block = [u32(0); lanes]
    for k in 0..lanes {
      index[k] =
        min(u32.wrap(v[k] >> fraction_bits) *% width +% u32.wrap(u[k] >> fraction_bits), last)
    }

    for k in 0..lanes { block[k] = texels[index[k]] }
    visit(offset, block)
    for k in 0..lanes {
      u[k] = u[k] +% lanes * across.per_column
      v[k] = v[k] +% lanes * down.per_column
    }

    offset += lanes
  }
}

// Masks of a window's pixels. `wanted` is part of `opaque`, which is part of `shown`.
pub data Coverage { shown: u64, opaque: u64, wanted: u64 }

// Sorts the pixels of `mask` by what the sprite has there. They have to be inside its span.
pub simd fn Sprite.coverage(self, view: Window, mask: u64, wanted: Color) -> Coverage {
  simd.enable_gathers()
  span = view.span_around(mask)
  var shown = u64(0), opaque = u64(0), matching = u64(0)
  @each_block(span, view.y, (offset, block) => {
    shown |= lanes_where(block, texel => not texel.is_clear()) <<% offset
    opaque |= lanes_where(block, texel => texel.is_opaque()) <<% offset
    matching |= lanes_where(block, texel => texel.bits == wanted.bits) <<% offset
  })

  first = span.start - view.columns.start
  Coverage {
    shown: (shown <<% first) & mask,
    opaque: (opaque <<% first) & mask,
    wanted: ((opaque & matching) <<% first) & mask,
  }
}

inline fn lanes_where(block: [u32; lanes], is_set: fn(Color) -> Bool) -> u64 {
  masks.bitmask_x16(k => is_set(Color.of_bits(block[k])))
}

// Reads a span of row y into `colors`, which needs room for whole blocks.
simd fn Sprite.read_span(self, span: Span, y: Coordinate, edit colors: [Color]) {
  simd.enable_gathers()
  @each_block(span, y, (offset, block) => {
    edit target = colors[offset..offset + lanes]
    for k in 0..lanes { target[k] = Color.of_bits(block[k]) }
  })
}

// Calls `visit` with the sprite's pixels in each row, and the x and y of the first of them.
pub fn Sprite.each_row(self, visit: fn(Coordinate, Coordinate, [Color])) {
  area = @placement.area
  if area.is_empty() { return }

  var colors = List.filled((area.right - area.left).round_up(lanes), color.clear)
  for y in area.top..area.bottom {
    span = @span(y, area.columns())
    @read_span(span, y, edit colors)
    visit(span.start, y, colors[..span.end - span.start])
  }
}

// Paints the sprite on an opaque picture of the stage, if it's visible.
pub fn Sprite.draw(self, edit picture: Image) {
  if not @is_visible { return }
  @each_row((x, y, colors) => color.paint_row(colors, edit picture.row(y)[x..x + colors.size]))
}
