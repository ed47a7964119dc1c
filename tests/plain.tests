// A slow and obvious stage, which works out every pixel from every layer and remembers nothing.
//
// The one thing that it borrows from the real stage is which texel lies under a pixel, because a
// center on the very edge of a texel could fairly go either way. placement.tests checks that.

import ../extent { Extent }
import ../geometry { Rect }
import ../image { max_side }
import ../placement { Placement }
import ../touching { Color, Image, Point, Pose, SpriteId }

pub data PlainSprite { id: SpriteId, image: Image, center: Point, pose: Pose, is_visible: Bool }

// The sprites go from back to front.
pub data PlainStage { backdrop: Image, pen: List<Color>, sprites: List<PlainSprite> = [] }

pub const clear = Color.rgba(0, 0, 0, 0)

// Returns the sprite's color at every pixel of the stage.
pub fn PlainStage.pixels_of(self, sprite: PlainSprite) -> List<Color> {
  everything = Rect { left: 0, top: 0, right: max_side, bottom: max_side }
  placement = Placement(sprite.pose, sprite.center, Extent { box: everything }, everything)
  sheet = Image.painted(@backdrop.width, @backdrop.height, (x, y) => {
    (u, v) = placement.texel_at(x, y)
    if placement.area.is_empty() { clear } else { sprite.image.get(u, v) else clear }
  })

  sheet.pixels
}

pub fn PlainStage.render(self) -> List<Color> {
  var picture = List.filled(@backdrop.pixels.size, Color.rgb(255, 255, 255))
  paint(@backdrop.pixels, edit picture)
  paint(@pen, edit picture)
  for sprite in @sprites {
    if sprite.is_visible { paint(@pixels_of(sprite), edit picture) }
  }

  picture
}

pub fn PlainStage.stamp(edit self, layer: Int) { paint(@pixels_of(@sprites[layer]), edit @pen) }

// This counts in half pixels, so that it needs no floats.
pub fn PlainStage.draw_line(edit self, from: Point, to: Point, width: Int, ink: Color) {
  (ax, ay) = (snapped(from.x, width), snapped(from.y, width))
  (bx, by) = (snapped(to.x, width), snapped(to.y, width))
  sheet = Image.painted(@backdrop.width, @backdrop.height, (column, row) => {
    (x, y) = (2 * column + 1, 2 * row + 1)
    is_at_an_end = min(square(x - ax, y - ay), square(x - bx, y - by)) <= width * width
    is_between = (x - ax) * (bx - ax) + (y - ay) * (by - ay) > 0
      and (x - bx) * (ax - bx) + (y - by) * (ay - by) > 0
    twice_triangle = (ax - x) * (by - y) - (bx - x) * (ay - y)
    is_beside = twice_triangle.pow(2) <= width * width * square(bx - ax, by - ay)
    if is_at_an_end or (is_between and is_beside) { ink } else { clear }
  })

  paint(sheet.pixels, edit @pen)
}

fn snapped(position: F64, width: Int) -> Int {
  halves = (2.0 * position).floor().to_int() else panic("a position is finite")
  if halves.floor_mod(2) == width % 2 { halves } else { halves + 1 }
}

fn square(x: Int, y: Int) -> Int { x * x + y * y }

fn paint(sheet: [Color], edit picture: [Color]) {
  for at, top in sheet {
    if top.alpha() > 0 { picture[at] = over(top, picture[at]) }
  }
}

// This is Porter and Duff's "over". The weights are whole numbers, so a half is exactly a half.
fn over(top: Color, below: Color) -> Color {
  upper = F64(top.alpha()) * 255.0
  lower = F64(below.alpha()) * F64(255 - top.alpha())
  Color.rgba(
    nearest((F64(top.red()) * upper + F64(below.red()) * lower) / (upper + lower)),
    nearest((F64(top.green()) * upper + F64(below.green()) * lower) / (upper + lower)),
    nearest((F64(top.blue()) * upper + F64(below.blue()) * lower) / (upper + lower)),
    nearest((upper + lower) / 255.0),
  )
}

fn nearest(level: F64) -> u8 { u8(level.round().to_int() else panic("a level is finite")) }
