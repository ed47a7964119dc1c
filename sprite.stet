// A costume in a pose, and the colors that it shows along a row of the stage.

import ./color { Color }
import ./costume { Costume }
import ./geometry { Coordinate, Rect, Span }
import ./image { Image }
import ./placement { Placement, Pose, fraction_bits }

pub type Sprite {
  pub readonly costume: Costume,
  pub readonly pose: Pose,
  pub is_visible: Bool,
  pub readonly placement: Placement,
}

pub fn Sprite.new(take costume: Costume, pose: Pose, stage: Rect) -> Sprite {
  Sprite { placement: place(costume, pose, stage), costume, pose, is_visible: true }
}

pub fn Sprite.set_pose(edit self, pose: Pose, stage: Rect) {
  @pose = pose
  @placement = place(@costume, pose, stage)
}

pub fn Sprite.set_costume(edit self, take costume: Costume, stage: Rect) {
  @placement = place(costume, @pose, stage)
  @costume = costume
}

fn place(costume: Costume, pose: Pose, stage: Rect) -> Placement {
  Placement(pose, costume.center(), costume.visible_texels(), stage)
}

// Returns those of the columns where the sprite may have something other than a clear pixel.
pub fn Sprite.span(self, y: Coordinate, columns: Span) -> Span {
  @placement.span(@costume.visible_texels(), y, columns)
}

// Returns those of the columns where the sprite may be opaque.
pub fn Sprite.opaque_span(self, y: Coordinate, columns: Span) -> Span {
  @placement.span(@costume.opaque_texels(), y, columns)
}

pub fn Sprite.color_at(self, x: Coordinate, y: Coordinate) -> Color {
  if not @placement.area.has(x, y) { return color.clear }
  (u, v) = @placement.texel_at(x, y)
  @costume.image().get(u, v) else color.clear
}

// Fills `colors` with the sprite's pixels from (x, y) rightward. They have to be inside its span.
pub fn Sprite.sample(self, x: Coordinate, y: Coordinate, edit colors: [Color]) {
  image = @costume.image()
  var u = @placement.u.at(x, y), v = @placement.v.at(x, y)
  for edit sampled in colors {
    sampled = image.pixels[(v >> fraction_bits) * image.width + (u >> fraction_bits)]
    u += @placement.u.per_column
    v += @placement.v.per_column
  }
}

// Calls `visit` with the sprite's pixels in each row, and the x and y of the first of them.
pub fn Sprite.each_row(self, visit: fn(Coordinate, Coordinate, [Color])) {
  area = @placement.area
  if area.is_empty() { return }

  var colors = List.filled(area.right - area.left, color.clear)
  for y in area.top..area.bottom {
    span = @span(y, area.columns())
    count = span.end - span.start
    @sample(span.start, y, edit colors[..count])
    visit(span.start, y, colors[..count])
  }
}

// Paints the sprite on an opaque picture of the stage, if it's visible.
pub fn Sprite.draw(self, edit picture: Image) {
  if not @is_visible { return }
  @each_row((x, y, colors) => color.paint_row(colors, edit picture.row(y)[x..x + colors.size]))
}
