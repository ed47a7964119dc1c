// Checks built code against its own drawings, on crowded stages and on the widest and tallest.

import random { Rng }
import touching { Color, Costume, Image, Point, Pose, Query, Run, SpriteId, Stage }

const clear = Color.rgba(0, 0, 0, 0)

// Nothing else has this color, so it can stand for a stencil.
const magenta = Color.rgb(255, 0, 255)

const palette = [
  Color.rgb(0, 0, 255),
  Color.rgb(0, 200, 0),
  Color.rgb(0, 9, 9),
  Color.rgba(0, 0, 255, 90),
  clear,
]

fn blocks(edit rng: Rng, width: Int, height: Int) -> Image {
  colors = List.filled_by(61, _ => palette[rng.below(palette.size)])
  Image.painted(width, height, (x, y) => colors[(x / 7 + y / 5 * 13) % colors.size])
}

fn any_point(edit rng: Rng, width: Int, height: Int) -> Point {
  Point { x: rng.float() * F64(width), y: rng.float() * F64(height) }
}

const dull_green = Color.rgb(20, 180, 20)

const queries = [
  Query { color: dull_green, tolerance: 20 },
  Query { color: Color.rgb(0, 120, 100), tolerance: 10, own: palette[0] },
  Query { color: palette[0], is_anything_but: true },
  Query { color: Color.rgb(0, 100, 127), tolerance: 128, is_anything_but: true },
  Query {
    color: palette[2],
    tolerance: 90,
    is_anything_but: true,
    own: dull_green,
    own_tolerance: 20,
  },
]

fn is_near(pixel: Color, named: Color, tolerance: Int) -> Bool {
  (Int(pixel.red()) - named.red()).abs() <= tolerance
    and (Int(pixel.green()) - named.green()).abs() <= tolerance
    and (Int(pixel.blue()) - named.blue()).abs() <= tolerance
}

// Returns a picture that's magenta wherever the sprite is opaque, and has a color that asks.
fn stencil(stage: Stage, id: SpriteId, width: Int, height: Int, asks: fn(Color) -> Bool) -> Image {
  outfit = stage.costume(id)
  shape = Image.painted(outfit.width(), outfit.height(), (x, y) => {
    texel = outfit.color_at(x, y)
    if texel.is_opaque() and asks(texel) { magenta } else { clear }
  })

  var alone = Stage(Image.filled(width, height, clear))
  _ = alone.add(Costume(shape), stage.pose(id))
  alone.render()
}

// Returns how many pixels were found to touch a plain color, and how many a query.
fn check(width: Int, height: Int, count: Int) -> (Int, Int) {
  var rng = random.new(width), stage = Stage(blocks(edit rng, width, height))
  var ids = List<SpriteId>()
  giant = stage.add(Costume(blocks(edit rng, width, height)), Pose {
    x: F64(width / 2),
    y: F64(height / 2),
  })

  outfits = List.filled_by(5, _ => Costume(blocks(edit rng, 70, 45)))
  for n in 0..count {
    (from, to) = (any_point(edit rng, width, height), any_point(edit rng, width, height))
    if n < 20 { stage.draw_line(from, to, 1 + n, palette[n % palette.size]) }
    pose = Pose { x: to.x, y: to.y, degrees: 360.0 * rng.float(), size: 0.2 + 1.5 * rng.float() }
    ids.push(stage.add(outfits[n % outfits.size], pose))
  }

  var total = 0, queried = 0
  for id in [giant, ids[0], ids[count / 2], ids[count - 1]] {
    (mine, seen) = (stencil(stage, id, width, height, _ => true), stage.render_without(id))
    for wanted in [palette[0], palette[1], Color.rgb(0, 129, 90), magenta] {
      (answer, contact) = (stage.is_touching(id, wanted), stage.contact(id, wanted))
      total += check_answer(answer, contact, mine, seen, pixel => pixel == wanted)
    }

    for wanted in queries { queried += check_query(stage, id, wanted, seen) }
  }

  check_fades(stage, [giant] + ids, edit rng)
  (total, queried)
}

// Fades most of the sprites, and compares that with giving them pictures that were faded by hand.
fn check_fades(stage: Stage, ids: [SpriteId], edit rng: Rng) {
  var faded = copy stage, by_hand = copy stage
  for n, id in ids {
    opacity = [200, 255, 0, 1, 254, rng.below(256)][n % 6]
    outfit = stage.costume(id)
    picture = Image.painted(outfit.width(), outfit.height(), (x, y) => {
      texel = outfit.color_at(x, y)
      alpha = u8((2 * opacity * texel.alpha() + 255) / 510)
      Color.rgba(texel.red(), texel.green(), texel.blue(), alpha)
    })

    faded.set_opacity(id, opacity)
    by_hand.set_costume(id, Costume(picture))
    if n < 12 {
      faded.stamp(id)
      by_hand.stamp(id)
    }
  }

  if faded.render().pixels != by_hand.render().pixels { panic("a fade was drawn wrongly") }

  var touched = 0
  for id in ids[..4] {
    seen = by_hand.render_without(id)
    for wanted in queries { touched += check_query(faded, id, wanted, seen) }
  }

  if touched == 0 { panic("no faded sprite touched, so little was checked") }
}

// `seen` is the stage without the sprite. Returns how many pixels were found to touch.
fn check_query(stage: Stage, id: SpriteId, wanted: Query, seen: Image) -> Int {
  mine = stencil(stage, id, seen.width, seen.height, texel => {
    if wanted.own is some(own) { is_near(texel, own, wanted.own_tolerance) } else { true }
  })

  check_answer(stage.is_touching(id, wanted), stage.contact(id, wanted), mine, seen, pixel => {
    is_near(pixel, wanted.color, wanted.tolerance) != wanted.is_anything_but
  })
}

// Compares an answer and its contact with the pixels under the stencil `mine` whose color in `seen`
// counts. Returns how many there are.
fn check_answer(
  answer: Bool,
  contact: [Run],
  mine: Image,
  seen: Image,
  counts: fn(Color) -> Bool,
) -> Int {
  var expected = List<Int>()
  for at, pixel in seen.pixels {
    if counts(pixel) and mine.pixels[at] == magenta { expected.push(at) }
  }

  if pixels_of(contact, seen.width) != expected or answer == expected.is_empty() {
    panic("an answer disagrees with the picture")
  }

  expected.size
}

fn pixels_of(runs: [Run], width: Int) -> List<Int> {
  runs.flat_map(run => List.filled_by(run.end - run.start, n => run.y * width + run.start + n))
}

// A stack guesses where a sprite is from 16 bits of its id, which these two share.
fn check_many_sprites() {
  var stage = Stage(Image.filled(2, 1, clear))
  (blue, grass) = (palette[0], palette[1])
  dot = Costume(Image.filled(1, 1, blue))
  first = stage.add(dot, Pose { x: 0.5, y: 0.5 })
  for _ in 1..65_536 { _ = stage.add(dot, Pose { x: -9.0, y: 0.5 }) }

  last = stage.add(Costume(Image.filled(1, 1, grass)), Pose { x: 0.5, y: 0.5 })
  were_touching = stage.is_touching(first, grass) and stage.is_touching(last, blue)
  stage.set_pose(last, Pose { x: 1.5, y: 0.5 })
  if not were_touching or stage.render().pixels != [blue, grass] {
    panic("two sprites were mixed up")
  }
}

// Fades a faint line and a huge one under 255 of the faintest stamps, which have to leave no trace.
fn check_coats(width: Int, height: Int) {
  var rng = random.new(height), stage = Stage(blocks(edit rng, width, height))
  (corner, far) = (Point { x: 0.0, y: 0.0 }, Point { x: F64(width), y: F64(height) })
  stage.draw_line(corner, far, 9, palette[3])
  stage.draw_line(Point { x: -1e9, y: -1e9 }, Point { x: 1e9, y: 1e9 }, 30, palette[2])
  pose = Pose { x: far.x / 2.0, y: far.y / 2.0, size: 16_384.0 }
  veil = stage.add(Costume(Image.filled(1, 1, magenta)), pose)
  stage.set_opacity(veil, 1)

  rest = Query { color: magenta, is_anything_but: true }
  for _ in 0..255 {
    if not stage.is_touching(veil, rest) { panic("the faintest stamps covered it too soon") }
    stage.stamp(veil)
  }

  if stage.is_touching(veil, rest) or stage.render().pixels.any(pixel => pixel != magenta) {
    panic("255 stamps left a trace of what was under them")
  }
}

fn main() {
  check_many_sprites()
  for (width, height) in [(480, 360), (16_384, 3), (3, 16_384)] { check_coats(width, height) }
  for (width, height, count) in [
    (480, 360, 300),
    (1920, 1080, 2000),
    (16_384, 40, 300),
    (40, 16_384, 300),
  ] {
    (total, queried) = check(width, height, count)
    if total == 0 or queried == 0 { panic("nothing touched, so little was checked") }
    Console.print(
      "{width} by {height}, with {count} sprites: {total + queried} touching pixels agree"
    )
  }
}
