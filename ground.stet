// Everything that's behind the sprites: a white sheet, the backdrop and the pen layer.

import ./color { Color }
import ./geometry { Coordinate, Rect }
import ./image { Image }
import ./sprite { Sprite }
import ./stroke { Stroke }
import ./tile { Pixels, Tile }

// `backdrop` has been put on white. `picture` is the pen layer on top of that, and is kept up to
// date so that drawing and asking each read just one pixel.
pub type Ground { backdrop: Image, pen: Image, pub readonly picture: Image }

pub fn Ground.new(backdrop: Image) -> Ground {
  opaque = on_white(backdrop)
  pen = Image.filled(backdrop.width, backdrop.height, color.clear)
  Ground { backdrop: opaque, pen, picture: opaque }
}

fn on_white(backdrop: Image) -> Image {
  var sheet = Image.filled(backdrop.width, backdrop.height, color.white)
  for y in 0..sheet.height { color.paint_row(backdrop.row(y), edit sheet.row(y)) }
  sheet
}

pub fn Ground.bounds(self) -> Rect { Rect.of_image(@picture) }

// Copies the given strips of a tile into `pixels`.
pub inline fn Ground.read_strips(self, here: Tile, strips: u32, edit pixels: Pixels) {
  tile.each_strip(strips, strip => {
    (x, y) = here.start_of(strip)
    row = @picture.row(y)[x..]
    if row.size >= 16 {
      for k in 0..16 { pixels[strip][k] = row[k].bits }
    } else {
      for k, pixel in row { pixels[strip][k] = pixel.bits }
    }
  })
}

pub fn Ground.set_backdrop(edit self, backdrop: Image) {
  require Rect.of_image(backdrop) == @bounds()

  @backdrop = on_white(backdrop)
  @picture = @backdrop
  for y in 0..@pen.height { color.paint_row(@pen.row(y), edit @picture.row(y)) }
}

pub fn Ground.clear_pen(edit self) {
  for y in 0..@pen.height {
    @pen.row(y).fill(color.clear)
    @picture.row(y).copy_from(@backdrop.row(y))
  }
}

pub fn Ground.draw_line(edit self, line: Stroke, ink: Color) {
  area = line.area(@bounds())
  if area.is_empty() { return }

  inks = List.filled(area.right - area.left, ink)
  for y in area.top..area.bottom {
    span = line.span(y, area)
    @mark(span.start, y, inks[..span.end - span.start])
  }
}

pub fn Ground.stamp(edit self, sprite: Sprite) {
  tile.each_in(sprite.tiles, here => {
    sprite.each_strip(here, sprite.silhouette(here).shown, (strip, texels) => {
      (x, y) = here.start_of(strip)
      @mark(x, y, texels.first_items(@picture.width - x).map(Color.of_bits))
    })
  })
}

// Puts inks on the pen layer, from (x, y) rightward.
fn Ground.mark(edit self, x: Coordinate, y: Coordinate, inks: [Color]) {
  end = x + inks.size
  edit marks = @pen.row(y)[x..end]
  for at, ink in inks { marks[at] = ink.over(marks[at]) }

  edit seen = @picture.row(y)[x..end]
  seen.copy_from(@backdrop.row(y)[x..end])
  color.paint_row(marks, edit seen)
}
