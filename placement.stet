// Says which texel, or pixel of a costume, each pixel of the stage shows. That's the texel under
// the pixel's center.
//
// Floats are used once for each pose, and the rest is fixed point. So a pixel gets the same texel
// whether it's reached by drawing a whole row or by asking about it alone.

import ./color { Color }
import ./extent { Extent }
import ./geometry { Coordinate, Point, Rect, no_rect, rounding_allowance }
import ./image { Image, Side, max_side }
import ./tile { Pixel }

// At this size, one texel is as large as the largest stage.
pub const max_size = F64(max_side)

// Below this size, even the largest costume is smaller than a pixel, and a sprite isn't drawn.
const min_drawn_size = 1.0 / max_size

pub const fraction_bits = 32
const one_texel = 1 << fraction_bits

// This is the allowance in fixed point, and is twice what steps can lose across the largest stage.
const max_tie_breaker = to_fixed(rounding_allowance)

// An edge counts as upright unless it's nearer level by more than this, so that an angle that's a
// hair from 45 degrees settles ties as 45 does.
const slant_allowance = 1e-9

// The costume is mirrored left to right, scaled and then turned clockwise, all about its center,
// and that center is put at x and y.
pub data Pose { x: F64, y: F64, degrees: F64 = 0.0, size: F64 = 1.0, is_mirrored: Bool = false }

// This is false if any number is a NaN.
internal fn Pose.is_in_range(self) -> Bool {
  Point { x: @x, y: @y }.is_in_range() and @degrees.is_finite() and 0.0 <= @size <= max_size
}

// A step is largest at the smallest size. An origin is largest for such a sprite in the far corner.
const max_step = one_texel * max_side
const max_origin = 2 * max_step * max_side

pub type Step = Int where -max_step <= it <= max_step
type Origin = Int where -max_origin <= it <= max_origin

// A position along one axis of the costume, in fixed point, for each pixel of the stage.
pub data Ramp { origin: Origin, per_column: Step, per_row: Step }

pub fn Ramp.at(self, x: Coordinate, y: Coordinate) -> Int {
  claim result == @position(x, y)

  @origin + @per_column * x + @per_row * y
}

// The same as `at`, for any numbers.
pub spec fn Ramp.position(self, x: Int, y: Int) -> Int { @origin + @per_column * x + @per_row * y }

// The column or the row of the texel at a position.
pub spec fn texel_of(position: Int) -> Int { position >> fraction_bits }

pub spec fn Ramp.texel_at(self, pixel: Pixel) -> Int { texel_of(@position(pixel.x, pixel.y)) }

// Returns the ramp that counts a row or a column of `side` texels from its other end.
fn Ramp.reversed(self, side: Side) -> Ramp {
  claim every pixel: Pixel { result.texel_at(pixel) == side - 1 - @texel_at(pixel) }

  Ramp { origin: side * one_texel - 1 - @origin, per_column: -@per_column, per_row: -@per_row }
}

// How far a position can advance and stay in its texel.
pub spec fn room_of(position: Int) -> Int { (texel_of(position) + 1) * one_texel - 1 - position }

// How far along a ramp each of sixteen pixels is from the first of them. The whole texels are kept
// apart from the fractions, so that each fits in a 32-bit lane and nothing is rounded.
pub type Lattice { wholes: [Reach; 16], fractions: [u32; 16] }

type Reach = i32 where -64 * max_side <= it <= 64 * max_side

pub spec fn Lattice.distance(self, k: Int) -> Int {
  require 0 <= k < 16

  @wholes[k] * one_texel + @fractions[k]
}

// The pixels are `gap` apart, and go down columns that are `rows` long. `lead` is added to each.
pub inline fn Ramp.lattice(self, rows: Int, gap: Int, lead: Int = 0) -> Lattice {
  proved require rows > 0
  claim every k in 0..16 {
    result.distance(k) == lead + k / rows * gap * @per_column + k % rows * gap * @per_row
  }

  var lattice = Lattice { wholes: [0; 16], fractions: [0; 16] }
  for k in 0..16 {
    distance = lead + k / rows * gap * @per_column + k % rows * gap * @per_row
    lattice.wholes[k] = i32(distance >> fraction_bits)
    lattice.fractions[k] = u32.wrap(distance)
  }

  lattice
}

// A position's whole texels, anywhere on the largest stage.
type Wholes = i32 where -5 * max_side * max_side <= it <= 5 * max_side * max_side

// Returns the texel at each of the pixels, given the position of the first.
pub inline fn Lattice.texels(self, first: Int) -> [i32; 16] {
  claim every k in 0..16 { result[k] == texel_of(first + @distance(k)) }

  whole: Wholes = i32(first >> fraction_bits)
  var texels = @texels_past(~u32.wrap(first))
  for k in 0..16 { texels[k] += whole }
  texels
}

// Returns `scale` times how many texels each pixel is past the first's, given the first's room.
pub inline fn Lattice.texels_past(self, room: u32, scale: i32 = 1) -> [i32; 16] {
  claim every k in 0..16 {
    result[k] == scale * texel_of(one_texel - 1 - room + @distance(k))
  }

  var texels = [i32(0); 16]
  for k in 0..16 {
    texels[k] = if @fractions[k] > room { @wholes[k] * scale + scale } else { @wholes[k] * scale }
  }

  texels
}

// Returns the room at each of the pixels, given the position of the first.
pub inline fn Lattice.rooms(self, first: Int) -> [u32; 16] {
  claim every k in 0..16 { result[k] == room_of(first + @distance(k)) }

  room = ~u32.wrap(first)
  var rooms = [u32(0); 16]
  for k in 0..16 { rooms[k] = room -% @fractions[k] }
  rooms
}

// u runs across the costume and v runs down it. The sprite shows nothing outside `area`.
pub data Placement { u: Ramp, v: Ramp, area: Rect }

// This puts every pixel just outside the costume.
const outside = Ramp { origin: -1, per_column: 0, per_row: 0 }
const nowhere = Placement { u: outside, v: outside, area: no_rect }

// Places a costume of `width` by `height`, whose visible texels are all in `visible`.
pub fn Placement.new(
  pose: Pose,
  width: Side,
  height: Side,
  center: Point,
  visible: Extent,
  stage: Rect,
) -> Placement {
  require pose.is_in_range(), center.is_in_range()
  claim result.area.is_part_of(stage)
  claim every pixel: Pixel {
    if pixel.is_in(stage) and visible.has(result.u.texel_at(pixel), result.v.texel_at(pixel)) {
      pixel.is_in(result.area)
    }
  }

  if pose.size < min_drawn_size or visible.box.is_empty() { return nowhere }
  (across, down) = axes(pose)
  u = ramp(pose, across, width, center.x, stage) else return nowhere
  v = ramp(pose, down, height, center.y, stage) else return nowhere
  Placement { u, v, area: visible.area(u, v, stage) }
}

// The prover can't follow a sine, so this range is checked as the program runs.
type Direction { x: F64, y: F64 } where x.abs() <= 1.0 and y.abs() <= 1.0

// Whether it leads to the side of an edge that a tie shows: to the right of one that's nearer
// upright, or below one that's nearer level. The edge is square to it.
fn Direction.is_forward(self) -> Bool {
  if @y.abs() > @x.abs() + slant_allowance { @y > 0.0 } else { @x > 0.0 }
}

// Returns the directions on the stage of the costume's rows and of its columns.
fn axes(pose: Pose) -> (Direction, Direction) {
  // Whole quarter turns are made by swapping, so that they're exact.
  degrees = pose.degrees.floor_mod(360.0)
  quarters = (degrees / 90.0).floor()
  rest = (degrees - 90.0 * quarters).to_radians()
  var cos = rest.cos(), sin = rest.sin()
  for _ in 0..(quarters.to_int() else panic("the angle is finite")) { (cos, sin) = (-sin, cos) }

  across = if pose.is_mirrored {
    Direction { x: -cos, y: -sin }
  } else {
    Direction { x: cos, y: sin }
  }

  (across, Direction { x: -sin, y: cos })
}

// Returns none if the costume is so far off that no step could bring the largest stage to it.
fn ramp(pose: Pose, axis: Direction, side: Side, center: F64, stage: Rect) -> Ramp? {
  proved require pose.is_in_range(), pose.size >= min_drawn_size
  proved require center.abs() <= geometry.max_distance
  claim never panics

  if axis.is_forward() { return forward_ramp(pose, axis, center, stage) }

  // This places the flipped picture, so that even the rounding is the same as for one that the
  // program flipped.
  flipped = try forward_ramp(pose, Direction { x: -axis.x, y: -axis.y }, F64(side) - center, stage)
  flipped.reversed(side)
}

// Gives each tie to the later texel. Its origin has room to be reversed.
fn forward_ramp(pose: Pose, axis: Direction, center: F64, stage: Rect) -> Ramp? {
  proved require pose.is_in_range(), pose.size >= min_drawn_size
  proved require center.abs() <= geometry.max_distance + F64(max_side)

  first_pixel = center + ((0.5 - pose.x) * axis.x + (0.5 - pose.y) * axis.y) / pose.size
  if first_pixel.abs() >= F64(max_origin / one_texel - max_side - 1) { return none }
  Ramp {
    origin: to_fixed(first_pixel) + tie_breaker(pose.size, axis, stage),
    per_column: to_fixed(axis.x / pose.size),
    per_row: to_fixed(axis.y / pose.size),
  }
}

// Every position is moved this far right or down the stage, so that a center that's on a texel's
// edge always goes that way. An enlarged sprite's texels are wide, so it only gets the allowance in
// the stage's pixels, and what its steps may have lost by the far side of this stage.
inline fn tie_breaker(size: F64, axis: Direction, stage: Rect) -> Int {
  claim if min_drawn_size <= size <= 1.0 and not stage.is_empty() { result == max_tie_breaker }

  lost =
    loss_in(axis.x / size) * F64(stage.right - 1) + loss_in(axis.y / size) * F64(stage.bottom - 1)
  needed = rounding_allowance * F64(one_texel) / size + lost
  (needed + 0.5).to_int_clamped(0, max_tie_breaker)
}

// Returns how much of its last place a step loses in `to_fixed`, or 0 if it's rounded up.
inline fn loss_in(step: F64) -> F64 {
  exact = step * F64(one_texel)
  max(exact - exact.round(), 0.0)
}

fn to_fixed(texels: F64) -> Int {
  (texels * F64(one_texel)).round().to_int() else panic("it's within an origin's range")
}

// The color that an image in this place has at a pixel of the stage.
pub spec fn Placement.color_at(self, image: Image, pixel: Pixel) -> Color {
  image.color_at(@u.texel_at(pixel), @v.texel_at(pixel))
}
