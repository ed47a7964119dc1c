// Everything that's behind the sprites: a white sheet, the backdrop and the pen layer.

import ./color { Color }
import ./color_index { ColorTiles }
import ./geometry { Coordinate, Rect }
import ./image { Image }
import ./sprite { Sprite }
import ./stroke { Stroke }
import ./window { Window }

// `backdrop` has been put on white. `picture` is the pen layer on top of that, and is kept up to
// date so that drawing and asking each read just one pixel.
pub type Ground {
  backdrop: Image,
  backdrop_tiles: ColorTiles,  // This is kept so that clearing the pen needn't index it again.
  pen: Image,
  pub readonly picture: Image,
  pub readonly tiles: ColorTiles,
}

pub fn Ground.new(backdrop: Image) -> Ground {
  opaque = on_white(backdrop)
  pen = Image.filled(backdrop.width, backdrop.height, color.clear)
  tiles = ColorTiles(opaque)
  Ground { backdrop: opaque, backdrop_tiles: tiles, pen, picture: opaque, tiles }
}

fn on_white(backdrop: Image) -> Image {
  var sheet = Image.filled(backdrop.width, backdrop.height, color.white)
  for y in 0..sheet.height { color.paint_row(backdrop.row(y), edit sheet.row(y)) }
  sheet
}

pub fn Ground.bounds(self) -> Rect { Rect.of_image(@picture) }

// Returns the mask of the window's pixels that are `wanted`.
pub fn Ground.mask_of(self, view: Window, wanted: Color) -> u64 {
  // A whole window is compared at once, even if that runs on into the next row.
  rest = @picture.pixels[view.y * @picture.width + view.columns.start..]
  if rest.size >= window.width {
    return window.mask_of(rest[..window.width], wanted) & view.mask(view.columns)
  }

  var last = [color.clear; window.width]
  last[..rest.size].copy_from(rest)
  window.mask_of(last, wanted) & view.mask(view.columns)
}

pub fn Ground.set_backdrop(edit self, backdrop: Image) {
  require Rect.of_image(backdrop) == @bounds()

  @backdrop = on_white(backdrop)
  @picture = @backdrop
  for y in 0..@pen.height { color.paint_row(@pen.row(y), edit @picture.row(y)) }
  @backdrop_tiles = ColorTiles(@backdrop)
  @tiles = ColorTiles(@picture)
}

pub fn Ground.clear_pen(edit self) {
  for y in 0..@pen.height {
    @pen.row(y).fill(color.clear)
    @picture.row(y).copy_from(@backdrop.row(y))
  }

  @tiles = @backdrop_tiles
}

pub fn Ground.draw_line(edit self, line: Stroke, ink: Color) {
  area = line.area(@bounds())
  if area.is_empty() { return }

  inks = List.filled(area.right - area.left, ink)
  for y in area.top..area.bottom {
    span = line.span(y, area)
    @mark(span.start, y, inks[..span.end - span.start])
  }
}

pub fn Ground.stamp(edit self, sprite: Sprite) {
  sprite.each_row((x, y, inks) => @mark(x, y, inks))
}

// Puts inks on the pen layer, from (x, y) rightward.
fn Ground.mark(edit self, x: Coordinate, y: Coordinate, inks: [Color]) {
  end = x + inks.size
  edit marks = @pen.row(y)[x..end]
  for at, ink in inks { marks[at] = ink.over(marks[at]) }

  edit seen = @picture.row(y)[x..end]
  seen.copy_from(@backdrop.row(y)[x..end])
  color.paint_row(marks, edit seen)
  @tiles.note(x, y, seen)
}
