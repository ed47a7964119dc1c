// What a pixel shows when its center is on the edge of one of a costume's pixels.

import random { Rng }
import ../sketches { blue, brown, drawn, pictured, red, white }
import ../touching { Color, Costume, Image, Point, Pose, Run, Stage }
import ./generators { any_image, one_of }

fn any_facing(x: F64, y: F64) -> Pose {
  Pose { x, y, degrees: each(0.0, 180.0), is_mirrored: each(false, true) }
}

test "no crack opens between two planks, whichever way they face" {
  var stage = Stage(Image.filled(200, 100, blue))
  plank = Costume(Image.filled(41, 20, brown))
  _ = stage.add(plank, any_facing(50.0, 50.0))
  _ = stage.add(plank, any_facing(91.0, 50.0))
  cat = stage.add(Costume(Image.filled(10, 10, red)), Pose { x: 70.0, y: 50.0 })
  expect not stage.is_touching(cat, blue)
}

test "nor beside a much enlarged sprite, as the two scroll together" {
  set_time_limit(120s)
  var stage = Stage(Image.filled(480, 360, blue))
  ground = stage.add(Costume(Image.filled(1, 1, brown)), Pose { x: 0.0, y: 0.0 })
  block = stage.add(Costume(Image.filled(40, 40, brown)), Pose { x: 0.0, y: 0.0 })
  cat = stage.add(Costume(Image.filled(10, 10, red)), Pose { x: 240.0, y: 180.0 })
  var wet_steps = List<Int>()
  for step in 0..=10_000 {
    x = 40.0 + F64(step) / 10_000.0
    stage.set_pose(ground, Pose { x, y: 180.0, size: 400.0 })
    stage.set_pose(block, Pose { x: x + 220.0, y: 180.0 })
    if stage.is_touching(cat, blue) { wet_steps.push(step) }
  }

  expect wet_steps == []
}

test "a much enlarged sprite covers a column once it's 0.0001 past the centers" {
  (degrees, is_mirrored) = (each(0.0, 90.0, 180.0, 270.0), each(false, true))
  var stage = Stage(Image.filled(480, 360, blue))
  ground = stage.add(Costume(Image.filled(1, 1, brown)), Pose { x: 0.0, y: 0.0 })
  for (x, end) in [(40.4999, 240), (40.5, 240), (40.5001, 241)] {
    stage.set_pose(ground, Pose { x, y: 180.0, degrees, size: 400.0, is_mirrored })
    expect stage.contact(ground, blue) == List.filled_by(360, y => Run { y, start: 0, end })
  }
}

test "a square stays on its pixels when it's mirrored or given quarter turns" {
  (side, middle, first) = each((41, 50.0, 29), (40, 50.5, 30))
  degrees = each(0.0, 90.0, 180.0, 270.0, 89.999999999, 90.000000001)
  pose = Pose { x: middle, y: middle, degrees, is_mirrored: each(false, true) }
  var stage = Stage(Image.filled(100, 100, blue))
  square = stage.add(Costume(Image.filled(side, side, red)), pose)
  expect stage.contact(square, blue)
    == List.filled_by(side, row => Run { y: first + row, start: first, end: 70 })
}

// Draws one sprite on a white stage. Its stamp has to leave the same picture.
fn shown(width: Int, height: Int, outfit: Costume, pose: Pose) -> Text {
  var stage = Stage(Image.filled(width, height, white))
  id = stage.add(outfit, pose)
  picture = drawn(stage.render())
  stage.stamp(id)
  expect drawn(stage.render_without(id)) == picture
  picture
}

test "a tie on an upright edge shows what's to its right" {
  (strip, pose) = (Costume(pictured("rgb")), Pose { x: 3.0, y: 0.5 })
  expect shown(7, 1, strip, pose) == "wrgbwww"
  expect shown(7, 1, strip, Pose { ..pose, is_mirrored: true }) == "wbgrwww"
  expect shown(7, 1, strip, Pose { ..pose, degrees: 180.0 }) == "wbgrwww"

  hinged = Costume.with_center(pictured("rgb"), Point { x: 0.0, y: 0.5 })
  expect shown(7, 1, hinged, Pose { x: 4.5, y: 0.5, is_mirrored: true }) == "wbgrwww"
}

test "a tie on a level edge shows what's below it" {
  strip = Costume(pictured("rgb"))
  expect shown(1, 7, strip, Pose { x: 0.5, y: 3.0, degrees: 90.0 }) == "w r g b w w w"
  expect shown(1, 7, strip, Pose { x: 0.5, y: 3.0, degrees: 270.0 }) == "w b g r w w w"
}

test "a shrunken sprite shows other columns when it's mirrored" {
  (strip, pose) = (Costume(pictured("rgby")), Pose { x: 2.0, y: 0.5, size: 0.5 })
  expect shown(4, 1, strip, pose) == "wgyw"
  expect shown(4, 1, strip, Pose { ..pose, is_mirrored: true }) == "wbrw"
}

// The stage's middle pixel is on the corner where the costume's four pixels meet.
fn shown_at_corner(degrees: F64) -> Text {
  picture = shown(3, 3, Costume(pictured("rg by")), Pose { x: 1.5, y: 1.5, degrees })
  picture[5..6]
}

test shown_at_corner {
  0.0   => "y"
  30.0  => "y"
  60.0  => "g"
  120.0 => "g"
  210.0 => "r"
  300.0 => "b"
}

test "an edge at 45 degrees, or a hair from it, shows what's to its right" {
  (degrees, right) = each((45.0, "g"), (135.0, "r"), (225.0, "b"), (315.0, "y"))
  expect shown_at_corner(degrees + each(0.0, -1e-9, 1e-9)) == right
  expect shown_at_corner(44.999999) == "y" and shown_at_corner(135.000001) == "r"
}

// A costume's image and center, which these tests can flip and turn for themselves.
data Art { image: Image, center: Point }

fn Art.flipped(self) -> Art {
  (width, height) = (@image.width, @image.height)
  Art {
    image: Image.painted(width, height, (x, y) => @image.pixels[y * width + (width - 1 - x)]),
    center: Point { x: F64(width) - @center.x, y: @center.y },
  }
}

fn Art.transposed(self) -> Art {
  Art {
    image: Image.painted(
      @image.height,
      @image.width,
      (x, y) => @image.pixels[x * @image.width + y],
    ),
    center: Point { x: @center.y, y: @center.x },
  }
}

fn Art.upside_down(self) -> Art { @transposed().flipped().transposed() }

// Each side is flipped at most once, so that the center is rounded no more than it has to be.
fn Art.as_posed(self, is_mirrored: Bool, quarter_turns: Int) -> Art {
  turns = quarter_turns.floor_mod(4)
  var art = self
  if is_mirrored != (turns >= 2) { art = art.flipped() }
  if turns == 1 or turns == 2 { art = art.upside_down() }
  if turns % 2 == 1 { art.transposed() } else { art }
}

// No two of its pixels are the same, and a few are clear or translucent.
fn any_art(edit rng: Rng) -> Art {
  (width, height) = (rng.between(1, 41), rng.between(1, 21))
  alphas = List.filled_by(width * height, _ => one_of(edit rng, [u8(255), 255, 255, 255, 128, 0]))
  Art {
    image: Image.painted(width, height, (x, y) => {
      Color.rgba(u8(6 * x), u8(12 * y), 9, alphas[y * width + x])
    }),
    center: Point { x: any_half_up_to(edit rng, width), y: any_half_up_to(edit rng, height) },
  }
}

fn any_half_up_to(edit rng: Rng, most: Int) -> F64 { F64(rng.between(0, 2 * most)) / 2.0 }

// All that a program can learn about where a sprite is.
data Sighting {
  drawing: List<Color>,
  is_touching: Bool,
  contact: List<Run>,
  highlighted: List<Color>,
  stamped: List<Color>,
}

fn sighting(backdrop: Image, art: Art, pose: Pose) -> Sighting {
  var stage = Stage(backdrop)
  id = stage.add(Costume.with_center(art.image, art.center), pose)
  wanted = stage.render_without(id).pixels[0]
  var seen = Sighting {
    drawing: stage.render().pixels,
    is_touching: stage.is_touching(id, wanted),
    contact: stage.contact(id, wanted),
    highlighted: stage.render_contact(id, wanted, brown).pixels,
    stamped: [],
  }

  stage.stamp(id)
  seen.stamped = stage.render_without(id).pixels
  seen
}

// Returns a distance in texels: none, a hair, the very end of the allowance for rounding, or any.
fn any_miss(edit rng: Rng) -> F64 {
  limit = 0.5.powi(17) + F64(rng.between(-2, 2)) * 0.5.powi(33)
  anything = rng.float()
  one_of(edit rng, [-1.0, 1.0]) * one_of(edit rng, [0.0, 1e-9, limit, limit, anything])
}

test "a mirrored or quarter-turned sprite is the same as one whose picture was made that way" (
  seed: u64,
) {
  var rng = random.new(seed)
  backdrop = any_image(edit rng, 40, 20)
  var art = any_art(edit rng)
  size = one_of(edit rng, [1.0, 1.0, 1.0, 0.5, 0.1, 1.0 / 16_384.0, 0.9, 3.0, 16_384.0])
  if rng.chance(0.3) { art.center.x += any_miss(edit rng) }
  if rng.chance(0.3) { art.center.y += any_miss(edit rng) }
  if rng.chance(0.2) {
    art.center.x += one_of(edit rng, [-9e8, 9e8]) / max(size, 1.0)
  }

  for is_mirrored in [false, true] {
    for quarter_turns in -1..5 {
      // This puts the costume's corner on the stage or just off it, however far away its center is.
      made = art.as_posed(is_mirrored, quarter_turns)
      unturned = Pose {
        x: any_half_up_to(edit rng, 30)
          - 10.0
          + (made.center.x.round() + any_miss(edit rng)) * size,
        y: any_half_up_to(edit rng, 15) - 5.0 + (made.center.y.round() + any_miss(edit rng)) * size,
        size,
      }

      turned = Pose { ..unturned, degrees: 90.0 * F64(quarter_turns), is_mirrored }
      expect sighting(backdrop, art, turned) == sighting(backdrop, made, unturned)
    }
  }
}

// It has pixels' centers on the costume's edges, even if it's slanted.
fn any_tied_pose(edit rng: Rng, degrees: F64) -> Pose {
  Pose {
    x: F64(rng.below(40)) + one_of(edit rng, [0.0, 0.5, 0.5]),
    y: F64(rng.below(20)) + one_of(edit rng, [0.0, 0.5, 0.5]),
    degrees,
    size: one_of(edit rng, [1.0, 1.0, 0.5, 3.0]),
    is_mirrored: rng.chance(0.5),
  }
}

const round_angles = [0.0, 30.0, 45.0, 60.0]

test "at a slant too, mirroring a sprite is the same as flipping its picture" (seed: u64) {
  var rng = random.new(seed)
  (backdrop, art) = (any_image(edit rng, 40, 20), any_art(edit rng))
  for quarter_turns in 0..4 {
    for angle in round_angles {
      pose = any_tied_pose(edit rng, 90.0 * F64(quarter_turns) + angle)
      expect sighting(backdrop, art, Pose { ..pose, is_mirrored: true })
        == sighting(backdrop, art.flipped(), Pose { ..pose, is_mirrored: false })
    }
  }
}

test "a hair's difference in a pose moves nothing" (seed: u64) {
  var rng = random.new(seed)
  (backdrop, art) = (any_image(edit rng, 40, 20), any_art(edit rng))
  hairs = [-1e-9, 0.0, 1e-9]
  for quarter_turns in 0..4 {
    for angle in round_angles {
      pose = any_tied_pose(edit rng, 90.0 * F64(quarter_turns) + angle)
      near = Pose {
        ..pose,
        x: pose.x + one_of(edit rng, hairs),
        y: pose.y + one_of(edit rng, hairs),
        degrees: pose.degrees + one_of(edit rng, hairs),
      }

      expect sighting(backdrop, art, near) == sighting(backdrop, art, pose)
    }
  }
}
