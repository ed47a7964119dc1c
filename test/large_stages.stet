// Checks built code against its own drawings, on crowded stages and on the widest and tallest.

import random { Rng }
import touching { Color, Costume, Image, Point, Pose, Run, SpriteId, Stage }

const clear = Color.rgba(0, 0, 0, 0)

// Nothing else has this color, so it can stand for a stencil.
const magenta = Color.rgb(255, 0, 255)

const palette = [
  Color.rgb(0, 0, 255),
  Color.rgb(0, 200, 0),
  Color.rgb(0, 9, 9),
  Color.rgba(0, 0, 255, 90),
  clear,
]

fn blocks(edit rng: Rng, width: Int, height: Int) -> Image {
  colors = List.filled_by(61, _ => palette[rng.below(palette.size)])
  Image.painted(width, height, (x, y) => colors[(x / 7 + y / 5 * 13) % colors.size])
}

fn any_point(edit rng: Rng, width: Int, height: Int) -> Point {
  Point { x: rng.float() * F64(width), y: rng.float() * F64(height) }
}

// Returns a picture that's magenta wherever the sprite is opaque.
fn stencil(stage: Stage, id: SpriteId, width: Int, height: Int) -> Image {
  outfit = stage.costume(id)
  shape = Image.painted(outfit.width(), outfit.height(), (x, y) => {
    if outfit.color_at(x, y).is_opaque() { magenta } else { clear }
  })

  var alone = Stage(Image.filled(width, height, clear))
  _ = alone.add(Costume(shape), stage.pose(id))
  alone.render()
}

// Returns how many pixels were found to touch.
fn check(width: Int, height: Int, count: Int) -> Int {
  var rng = random.new(width), stage = Stage(blocks(edit rng, width, height))
  var ids = List<SpriteId>()
  giant = stage.add(Costume(blocks(edit rng, width, height)), Pose {
    x: F64(width / 2),
    y: F64(height / 2),
  })

  outfits = List.filled_by(5, _ => Costume(blocks(edit rng, 70, 45)))
  for n in 0..count {
    (from, to) = (any_point(edit rng, width, height), any_point(edit rng, width, height))
    if n < 20 { stage.draw_line(from, to, 1 + n, palette[n % palette.size]) }
    pose = Pose { x: to.x, y: to.y, degrees: 360.0 * rng.float(), size: 0.2 + 1.5 * rng.float() }
    ids.push(stage.add(outfits[n % outfits.size], pose))
  }

  var total = 0
  for id in [giant, ids[0], ids[count / 2], ids[count - 1]] {
    (mine, seen) = (stencil(stage, id, width, height), stage.render_without(id))
    for wanted in [palette[0], palette[1], Color.rgb(0, 129, 90), magenta] {
      touched = pixels_of(stage.contact(id, wanted), width)
      var expected = List<Int>()
      for at, pixel in seen.pixels {
        if pixel == wanted and mine.pixels[at] == magenta { expected.push(at) }
      }

      if touched != expected or stage.is_touching(id, wanted) == expected.is_empty() {
        panic("an answer disagrees with the picture")
      }

      total += touched.size
    }
  }

  total
}

fn pixels_of(runs: [Run], width: Int) -> List<Int> {
  runs.flat_map(run => List.filled_by(run.end - run.start, n => run.y * width + run.start + n))
}

// A stack guesses where a sprite is from 16 bits of its id, which these two share.
fn check_many_sprites() {
  var stage = Stage(Image.filled(2, 1, clear))
  (blue, green) = (palette[0], palette[1])
  dot = Costume(Image.filled(1, 1, blue))
  first = stage.add(dot, Pose { x: 0.5, y: 0.5 })
  for _ in 1..65_536 { _ = stage.add(dot, Pose { x: -9.0, y: 0.5 }) }

  last = stage.add(Costume(Image.filled(1, 1, green)), Pose { x: 0.5, y: 0.5 })
  were_touching = stage.is_touching(first, green) and stage.is_touching(last, blue)
  stage.set_pose(last, Pose { x: 1.5, y: 0.5 })
  if not were_touching or stage.render().pixels != [blue, green] {
    panic("two sprites were mixed up")
  }
}

fn main() {
  check_many_sprites()
  for (width, height, count) in [
    (480, 360, 300),
    (1920, 1080, 2000),
    (16_384, 40, 300),
    (40, 16_384, 300),
  ] {
    total = check(width, height, count)
    if total == 0 { panic("nothing touched, so little was checked") }
    Console.print("{width} by {height}, with {count} sprites: {total} touching pixels agree")
  }
}
