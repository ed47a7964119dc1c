// Why the vector loop that finds each pixel's texel is exact.

part of sprite

// A ramp's position at the first pixel of a strip.
spec fn start_of(ramp: Ramp, here: Tile, strip: Int) -> Int {
  ramp.position(here.left() + strip / tile.height * strip_width, here.top() + strip % tile.height)
}

// A pixel's texel is that of its strip's first, plus how many it's past that.
proof fn texel_in_strip(ramp: Ramp, here: Tile, strip: Int, k: Int) {
  require 0 <= strip < strip_count, 0 <= k < strip_width

  spec start = start_of(ramp, here, strip)
  claim ramp.texel_at(here.pixel_at(strip, k))
    == texel_of(start)
      + texel_of((1 << placement.fraction_bits) - 1 - room_of(start) + k * ramp.per_column)
}

// The terms may wrap, but their sum is right modulo 2^32, and so is exact if it's an index.
proof fn wrapped_index_is_exact(left: i32, across: i32, top: i32, down: i32, width: i32) {
  spec index = (top + down) * width + (left + across)

  require 0 <= index < 1 << 31

  claim u32.wrap(top *% width +% left +% down *% width +% across) == index
}

// Whether placing it passes the check of its angle, as it did when it was given its pose.
pub spec fn Sprite.is_placed(self) -> Bool { @costume.place(@pose, @stage) returns _ }

// Two costumes of the same size and center are placed alike, whatever is clear in each.
pub proof fn same_frame_shows_same_texel(a: Sprite, b: Sprite, pixel: Pixel) {
  require b.costume.has_frame_of(a.costume), identical(a.pose, b.pose), a.stage == b.stage
  require a.is_placed(), b.is_placed()

  spec texel = b.costume.source().color_at(a.texel_x(pixel), a.texel_y(pixel))
  claim a.color_at(pixel).is_clear()
    or b.color_at(pixel) == texel
    or b.color_at(pixel).is_clear() and texel.is_clear()
}
