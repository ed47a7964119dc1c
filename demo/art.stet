// The demo's backdrop and costumes. A real program would load them with `Image.from_rgba`.

import touching { Color, Costume, Image }

pub const blue = Color.rgb(50, 120, 230)

const clear = Color.rgba(0, 0, 0, 0)
const black = Color.rgb(30, 25, 30)

fn distance(x: Int, y: Int, to_x: Int, to_y: Int) -> F64 { F64(x - to_x).hypot(F64(y - to_y)) }

// Grass, with a winding river and a round pond.
pub fn garden() -> Image {
  Image.painted(480, 360, (x, y) => {
    from_river = (F64(x) - 170.0 - 25.0 * (F64(y) / 45.0).sin()).abs() - 28.0
    from_water = min(from_river, distance(x, y, 415, 262) - 72.0)
    if from_water < 0.0 { return blue }
    if from_water < 6.0 { return Color.rgb(232, 214, 160) }
    Color.rgb(u8(150 - y / 8), u8(210 - y / 10), 100)
  })
}

pub fn bridge() -> Costume {
  Costume(Image.painted(130, 76, (x, y) => {
    is_rail = y < 6 or y >= 70
    if is_rail or x % 13 == 0 { Color.rgb(115, 75, 40) } else { Color.rgb(190, 140, 85) }
  }))
}

pub fn lily_pad() -> Costume {
  Costume(Image.painted(61, 61, (x, y) => {
    is_notch = 4 * (y - 30).abs() < x - 30
    alpha = (255.0 * (30.0 - distance(x, y, 30, 30))).to_int_clamped(0, 255)
    if is_notch { clear } else { Color.rgba(40, 140, 70, u8(alpha)) }
  }))
}

// It faces right.
pub fn ladybug() -> Costume {
  spots = [(14, 14), (14, 30), (28, 10), (28, 34), (35, 17), (35, 27)]
  Costume(Image.painted(56, 45, (x, y) => {
    if distance(x, y, 22, 22) < 22.0 {
      is_marked = y == 22 or spots.any(((across, down)) => distance(x, y, across, down) < 4.0)
      return if is_marked { black } else { Color.rgb(225, 45, 40) }
    }

    if distance(x, (y - 22).abs(), 49, 5) < 2.5 { return Color.rgb(255, 255, 255) }
    if distance(x, y, 44, 22) < 11.5 { black } else { clear }
  }))
}
