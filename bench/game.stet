// Plays a busy game, and prints how long it took and a digest of all that it saw.
//
// Creatures wander over a meadow and a maze. In every frame, each of them moves, turns and asks
// about four colors, ten of them draw with the pen, ten change their costumes, one is replaced, and
// the stage is drawn with a contact highlighted. Now and then one stamps, or the pen is cleared.
//
//     game [FRAMES [SPRITES [WIDTH HEIGHT [ZOOM [BLUR]]]]]
//
// ZOOM multiplies each sprite's size, and BLUR is the width in pixels of a soft edge.

import random { Rng }
import touching { Color, Costume, Image, Point, Pose, SpriteId, Stage }

const water = Color.rgb(40, 110, 230)
const wall = Color.rgb(90, 60, 40)
const ink = Color.rgb(130, 60, 160)
const absent = Color.rgb(255, 0, 255)
const highlight = Color.rgba(255, 235, 0, 200)

const furs = [
  Color.rgb(235, 60, 50),
  Color.rgb(250, 150, 30),
  Color.rgb(245, 220, 60),
  Color.rgb(140, 210, 60),
  Color.rgb(30, 160, 110),
  Color.rgb(60, 200, 220),
  Color.rgb(70, 90, 220),
  Color.rgb(160, 90, 230),
  Color.rgb(245, 130, 190),
  Color.rgb(170, 120, 70),
  Color.rgb(150, 155, 165),
  Color.rgb(240, 235, 220),
]

data Setup { frames: Int, sprites: Int, width: Int, height: Int, zoom: F64, blur: F64 }

// Returns a color that's `light` times as bright, and has `cover` of a full alpha.
fn lit(color: Color, light: F64, cover: F64) -> Color {
  Color.rgba(
    level(F64(color.red()) * light),
    level(F64(color.green()) * light),
    level(F64(color.blue()) * light),
    level(255.0 * cover),
  )
}

fn level(amount: F64) -> u8 { u8(amount.to_int_clamped(0, 255)) }

fn meadow(width: Int, height: Int) -> Image {
  Image.painted(width, height, (x, y) => {
    is_pond = (F64(x - width / 3) / 1.5).hypot(F64(y - height / 3)) < F64(height) / 6.0
    grass = Color.rgb(u8(50 + 40 * x / width), u8(140 + 80 * y / height), 70)
    if is_pond { water } else { grass }
  })
}

// Each room is 40 pixels square, and has a wall across it or down it.
fn maze(width: Int, height: Int) -> Image {
  Image.painted(width, height, (x, y) => {
    (right, down) = ((F64(x % 40) - 19.5).abs(), (F64(y % 40) - 19.5).abs())
    is_level = (x / 40 * 7 + y / 40 * 3 + x / 40 * (y / 40)) % 5 < 2
    (along, beside) = if is_level { (right, down) } else { (down, right) }
    lit(wall, 1.0, 4.9 - max(along - 15.0, 0.0).hypot(beside))
  })
}

// Returns about how far a point is inside a ball, a fish, a flower or a rounded box.
fn depth_in(shape: Int, x: F64, y: F64, radius: F64) -> F64 {
  match shape {
    0 => radius - x.hypot(y)
    1 => (radius - x.hypot(1.5 * y)) / 1.25
    2 => radius * (0.8 + 0.2 * (5.0 * y.atan2(x)).cos()) - x.hypot(y)
    else => radius / 2.0 - max(x.abs() - radius / 2.0, 0.0).hypot(max(y.abs() - radius / 2.0, 0.0))
  }
}

// A shaded creature with an eye. Nine of the twelve have soft edges.
fn creature(n: Int, blur: F64) -> Costume {
  side = 32 + 8 * n
  half = F64(side) / 2.0
  Costume(Image.painted(side, side, (column, row) => {
    (x, y) = (F64(column) + 0.5 - half, F64(row) + 0.5 - half)
    from_eye = (x - 0.35 * half).hypot(y + 0.2 * half) / half
    if from_eye < 0.08 { return Color.rgb(10, 10, 10) }
    if from_eye < 0.17 { return Color.rgb(255, 255, 255) }

    depth = depth_in(n % 4, x, y, half)
    cover = if n % 5 == 1 { depth.round() } else { depth / blur }
    lit(furs[n * 5 % 12], 1.0 - 0.25 * F64(row) / F64(side), cover)
  }))
}

type Actor { id: SpriteId, pose: Pose, step: Point, spin: F64 }

type Game {
  setup: Setup,
  rng: Rng,
  stage: Stage,
  maze: SpriteId,
  outfits: List<Costume>,
  actors: List<Actor> = [],
  touches: [Int; 4] = [0; 4],
  digest: u64 = 0,
}

fn Game.new(setup: Setup) -> Game {
  var stage = Stage(meadow(setup.width, setup.height))
  middle = Pose { x: F64(setup.width) / 2.0, y: F64(setup.height) / 2.0 }
  walls = stage.add(Costume(maze(setup.width, setup.height)), middle)
  outfits = List.filled_by(furs.size, n => creature(n, setup.blur))
  var game = Game { setup, rng: random.new(1), stage, maze: walls, outfits }
  for _ in 0..setup.sprites {
    actor = game.new_actor()
    game.actors.push(actor)
  }

  game
}

fn Game.new_actor(edit self) -> Actor {
  pose = Pose {
    x: @rng.float() * F64(@setup.width),
    y: @rng.float() * F64(@setup.height),
    degrees: 360.0 * @rng.float(),
    size: (0.2 + 0.8 * @rng.float()) * @setup.zoom,
  }

  step = Point { x: 8.0 * @rng.float() - 4.0, y: 8.0 * @rng.float() - 4.0 }
  outfit = @rng.below(@outfits.size)
  Actor { id: @stage.add(@outfits[outfit], pose), pose, step, spin: 10.0 * @rng.float() - 5.0 }
}

fn Game.note(edit self, seen: u64) { @digest = (@digest ^ seen) *% 0x100_0000_01b3 +% 1 }

fn Game.move_and_ask(edit self, n: Int) {
  edit actor = @actors[n]
  from = Point { x: actor.pose.x, y: actor.pose.y }
  if not 0.0 <= from.x + actor.step.x <= F64(@setup.width) { actor.step.x = -actor.step.x }
  if not 0.0 <= from.y + actor.step.y <= F64(@setup.height) { actor.step.y = -actor.step.y }
  to = Point { x: from.x + actor.step.x, y: from.y + actor.step.y }
  actor.pose = Pose { ..actor.pose, x: to.x, y: to.y, degrees: actor.pose.degrees + actor.spin }
  id = actor.id
  @stage.set_pose(id, actor.pose)
  if n < 10 { @stage.draw_line(from, to, 3, ink) }

  for which, wanted in [water, wall, ink, absent] {
    answer = Int(@stage.is_touching(id, wanted))
    @touches[which] += answer
    @note(u64(answer))
  }
}

fn Game.play_frame(edit self, frame: Int) {
  count = @actors.size
  for n in 0..count { @move_and_ask(n) }
  for _ in 0..10 {
    (n, outfit) = (@rng.below(count), @rng.below(@outfits.size))
    @stage.set_costume(@actors[n].id, @outfits[outfit])
  }

  leaving = @rng.below(count)
  @stage.remove(@actors[leaving].id)
  @actors[leaving] = @new_actor()
  @note(u64(Int(@stage.is_touching(@maze, ink))))

  star = @actors[frame % count].id
  if frame % 10 == 9 { @stage.stamp(star) }
  if frame % 100 == 99 { @stage.clear_pen() }

  // Reading all of every picture would take a large share of the time.
  picture = @stage.render_contact(star, water, highlight)
  if frame % 100 == 98 {
    for pixel in picture.pixels { @note(pixel.bits) }
  } else {
    for at in frame % 997..picture.pixels.size by 997 { @note(picture.pixels[at].bits) }
  }
}

fn main() {
  numbers = Env.args().map(arg => arg.to_int() else panic("each argument is a whole number"))
  setup = Setup {
    frames: numbers.get(0) else 5000,
    sprites: numbers.get(1) else 300,
    width: numbers.get(2) else 480,
    height: numbers.get(3) else 360,
    zoom: F64(numbers.get(4) else 1),
    blur: numbers.get(5).map(pixels => F64(pixels)) else 1.5,
  }

  start = Clock.monotonic()
  var game = Game(setup)
  ready = Clock.monotonic()
  for frame in 0..setup.frames { game.play_frame(frame) }
  each_frame = (Clock.monotonic() - ready) / setup.frames
  Console.print("touches {game.touches}, digest {game.digest}")
  Console.print("{ready - start} to set up, and {each_frame} a frame")
}
