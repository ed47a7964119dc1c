// A slow and obvious stage, which works out every pixel from every layer and remembers nothing.
// It shares no code with the real stage, apart from the types that a program passes in.

import ../touching { Color, Image, Point, Pose, Query, SpriteId }

pub data PlainSprite {
  id: SpriteId,
  image: Image,
  center: Point,
  pose: Pose,
  is_visible: Bool,
  opacity: Int = 255,
}

// Returns its costume's picture, faded as a program would have to fade it by hand.
pub fn PlainSprite.faded_image(self) -> Image {
  Image.painted(@image.width, @image.height, (x, y) => {
    texel = @image.pixels[y * @image.width + x]
    alpha = nearest(F64(texel.alpha()) * F64(@opacity) / 255.0)
    Color.rgba(texel.red(), texel.green(), texel.blue(), alpha)
  })
}

// The sprites go from back to front.
pub data PlainStage { backdrop: Image, pen: List<Color>, sprites: List<PlainSprite> = [] }

pub const clear = Color.rgba(0, 0, 0, 0)

// Returns what the sprite paints at every pixel of the stage.
fn PlainStage.inks_of(self, sprite: PlainSprite) -> List<Color> {
  if sprite.opacity == 255 { return @pixels_of(sprite) }
  @pixels_of(PlainSprite { ..sprite, image: sprite.faded_image() })
}

// Returns the sprite's own color at every pixel of the stage.
pub fn PlainStage.pixels_of(self, sprite: PlainSprite) -> List<Color> {
  pose = sprite.pose
  if pose.size < 1.0 / 16_384.0 { return List.filled(@backdrop.pixels.size, clear) }

  // To get from the stage to the costume, undo the turn, the scaling and the mirroring.
  angle = pose.degrees.floor_mod(360.0).to_radians()
  (cos, sin) = (angle.cos() / pose.size, angle.sin() / pose.size)
  flip = if pose.is_mirrored { -1.0 } else { 1.0 }
  (right, down) = (0.5 - pose.x, 0.5 - pose.y)
  first_u = sprite.center.x + flip * (right * cos + down * sin)
  first_v = sprite.center.y + (down * cos - right * sin)
  turn = pose.degrees.floor_mod(360.0)
  (u_heading, v_heading) = (if pose.is_mirrored { turn + 180.0 } else { turn }, turn + 90.0)
  u = @axis([first_u, flip * cos, flip * sin], u_heading, pose.size)
  v = @axis([first_v, -sin, cos], v_heading, pose.size)
  sheet = Image.painted(@backdrop.width, @backdrop.height, (x, y) => {
    sprite.image.get(u.texel_at(x, y), v.texel_at(x, y)) else clear
  })

  sheet.pixels
}

// `terms` are the first pixel's position in the costume, and the steps for a column and for a row.
// `band` is how many texels from an edge still count as a tie.
data Axis { terms: List<F64>, band: F64, is_tie_past: Bool }

// `heading` is the way that the texels run on the stage, in degrees clockwise from the right.
fn PlainStage.axis(self, exact: [F64], heading: F64, size: F64) -> Axis {
  (terms, is_tie_past) = (exact.map(term => rounded(term)), is_right_or_below(heading))
  hair = 1.0 / 131_072.0
  if size <= 1.0 { return Axis { terms, band: hair, is_tie_past } }

  // It's a hair on the stage, plus the most that rounding takes any corner from a tie's side.
  var worst = 0.0
  for x in [0, @backdrop.width - 1] {
    for y in [0, @backdrop.height - 1] {
      error = F64(x) * (terms[1] - exact[1]) + F64(y) * (terms[2] - exact[2])
      worst = max(worst, if is_tie_past { -error } else { error })
    }
  }

  Axis { terms, band: min(rounded(hair / size + worst), hair), is_tie_past }
}

// As NOTES.md says, positions and steps are kept to 32 binary places.
fn rounded(texels: F64) -> F64 { (texels * 4_294_967_296.0).round() / 4_294_967_296.0 }

fn Axis.texel_at(self, x: Int, y: Int) -> Int {
  position = @terms[0] + F64(x) * @terms[1] + F64(y) * @terms[2]
  edge = position.round()
  is_past = if (position - edge).abs() <= @band { @is_tie_past } else { position > edge }
  (if is_past { edge } else { edge - 1.0 }).to_int_clamped(-1, 16_384)
}

// Whether crossing an edge at this heading leads to its right, or below it if it's nearer level
// than upright. One that's at 45 degrees, give or take a hair, counts as upright.
fn is_right_or_below(heading: F64) -> Bool {
  (degrees, hair) = (heading.floor_mod(360.0), 4e-8)
  is_to_the_right = degrees <= 45.0 + hair or degrees >= 315.0 - hair
  is_below = 45.0 + hair < degrees < 135.0 - hair
  is_to_the_right or is_below
}

pub fn PlainStage.render(self) -> List<Color> {
  var picture = List.filled(@backdrop.pixels.size, Color.rgb(255, 255, 255))
  paint(@backdrop.pixels, edit picture)
  paint(@pen, edit picture)
  for sprite in @sprites {
    if sprite.is_visible { paint(@inks_of(sprite), edit picture) }
  }

  picture
}

// Whether a pixel touches, if the asker has the color `mine` there and the stage shows `seen`.
pub fn touches(wanted: Query, mine: Color, seen: Color) -> Bool {
  if wanted.own is some(own) and not is_like(mine, own, wanted.own_tolerance) { return false }
  mine.alpha() == 255 and is_like(seen, wanted.color, wanted.tolerance) != wanted.is_anything_but
}

fn is_like(pixel: Color, named: Color, tolerance: Int) -> Bool {
  named.alpha() == 255 and gap_between(pixel, named) <= tolerance
}

// Returns the least tolerance at which two colors match.
pub fn gap_between(a: Color, b: Color) -> Int {
  (red, green) = (Int(a.red()) - b.red(), Int(a.green()) - b.green())
  max(red.abs(), max(green.abs(), (Int(a.blue()) - b.blue()).abs()))
}

pub fn PlainStage.stamp(edit self, layer: Int) { @coat(@inks_of(@sprites[layer])) }

// This counts in half pixels, so that it needs no floats. The longest lines take 128 bits.
pub fn PlainStage.draw_line(edit self, from: Point, to: Point, width: Int, ink: Color) {
  (ax, ay) = (snapped(from.x, width), snapped(from.y, width))
  (bx, by) = (snapped(to.x, width), snapped(to.y, width))
  sheet = Image.painted(@backdrop.width, @backdrop.height, (column, row) => {
    (x, y) = (i128(2 * column + 1), i128(2 * row + 1))
    is_at_an_end = min(square(x - ax, y - ay), square(x - bx, y - by)) <= width * width
    is_between = (x - ax) * (bx - ax) + (y - ay) * (by - ay) > 0
      and (x - bx) * (ax - bx) + (y - by) * (ay - by) > 0
    twice_triangle = (ax - x) * (by - y) - (bx - x) * (ay - y)
    is_beside = twice_triangle * twice_triangle <= width * width * square(bx - ax, by - ay)
    if is_at_an_end or (is_between and is_beside) { ink } else { clear }
  })

  @coat(sheet.pixels)
}

// A position that's within 2^-17 of a whole or a half number counts as that number.
fn snapped(position: F64, width: Int) -> i128 {
  var halves = (2.0 * position).floor().to_int() else panic("a position is finite")
  if position >= F64(halves + 1) / 2.0 - 1.0 / 131_072.0 { halves += 1 }
  if halves.floor_mod(2) == width % 2 { halves } else { halves + 1 }
}

fn square(x: i128, y: i128) -> i128 { x * x + y * y }

fn paint(sheet: [Color], edit picture: [Color]) {
  for at, top in sheet {
    if top.alpha() > 0 { picture[at] = over(top, picture[at]) }
  }
}

// Paints the pen layer, where a part that the rounding would leave as it was moves by 1.
fn PlainStage.coat(edit self, sheet: [Color]) {
  for at, ink in sheet {
    if ink.alpha() == 0 { continue }

    (was, mixed) = (@pen[at], over(ink, @pen[at]))
    @pen[at] = Color.rgba(
      moved(was.red(), mixed.red(), ink.red()),
      moved(was.green(), mixed.green(), ink.green()),
      moved(was.blue(), mixed.blue(), ink.blue()),
      moved(was.alpha(), mixed.alpha(), 255),
    )
  }
}

fn moved(was: u8, mixed: u8, goal: u8) -> u8 {
  if mixed == was { u8(was + (Int(goal) - was).sign()) } else { mixed }
}

// This is Porter and Duff's "over". The weights are whole numbers, so a half is exactly a half.
fn over(top: Color, below: Color) -> Color {
  upper = F64(top.alpha()) * 255.0
  lower = F64(below.alpha()) * F64(255 - top.alpha())
  Color.rgba(
    nearest((F64(top.red()) * upper + F64(below.red()) * lower) / (upper + lower)),
    nearest((F64(top.green()) * upper + F64(below.green()) * lower) / (upper + lower)),
    nearest((F64(top.blue()) * upper + F64(below.blue()) * lower) / (upper + lower)),
    nearest((upper + lower) / 255.0),
  )
}

fn nearest(level: F64) -> u8 { u8(level.round().to_int() else panic("a level is finite")) }
