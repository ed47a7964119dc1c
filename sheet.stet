// Compact ways to keep the colors of a tile.

import masks
import ./tile { Colors, Pixels, Strip, strip_count, strip_width }

// The colors of just some of a tile's strips, in order. `strips` has a bit for each of those.
pub type Patchwork { pub readonly strips: u32, pub readonly colors: List<Colors> }
  claim @colors.size == @strips.count_ones()

// A strip that it doesn't have is clear.
pub spec fn Patchwork.get(self, strip: Strip) -> Colors {
  if @has(strip) { @at(strip) } else { [0; strip_width] }
}

pub fn Patchwork.new() -> Patchwork {
  claim result.strips == 0

  Patchwork { strips: 0, colors: [] }
}

pub inline fn Patchwork.has(self, strip: Strip) -> Bool { (@strips & (u32(1) << strip)) != 0 }

pub inline fn Patchwork.at(self, strip: Strip) -> Colors {
  proved require @has(strip)

  @colors[place_of(@strips, strip)]
}

pub inline fn Patchwork.put(edit self, strip: Strip, colors: Colors) {
  claim every other in 0..strip_count { @has(other) == (other == strip or (old self).has(other)) }
  claim every other in 0..strip_count {
    @get(other) == if other == strip { colors } else { (old self).get(other) }
  }

  proof places_after_adding(@strips, strip)
  place = place_of(@strips, strip)
  if @has(strip) {
    @colors[place] = colors
  } else {
    @strips |= u32(1) << strip
    @colors.reserve_exact(4 - @colors.size % 4)  // Doubling would waste more.
    @colors.insert(place, colors)
  }
}

inline fn place_of(strips: u32, strip: Strip) -> Int {
  claim result + Int(has_bit32(strips, strip)) <= strips.count_ones()

  (strips & ((u32(1) << strip) - 1)).count_ones()
}

proof fn places_after_adding(strips: u32, strip: Strip) {
  spec more = strips | (u32(1) << strip)
  spec is_new = not has_bit32(strips, strip)
  claim more.count_ones() == strips.count_ones() + Int(is_new)
  claim every other in 0..strip_count {
    place_of(more, other) == place_of(strips, other) + Int(is_new and other > strip)
  }

  claim every other in 0..strip_count {
    if other < strip {
      place_of(strips, other) + Int(has_bit32(strips, other)) <= place_of(strips, strip)
    }
  }

  claim every other in 0..strip_count {
    if other > strip {
      place_of(strips, strip) + Int(not is_new) <= place_of(strips, other)
    }
  }
}

// All of a tile's colors. A strip of a drawing or a gradient seldom has more than four, and then it
// takes 20 bytes in place of 64.
pub type Sheet { simple: [SimpleStrip; strip_count], detailed: Patchwork }

// `picks` has two bits for each pixel, which choose its color.
type SimpleStrip { colors: [u32; 4] = [0; 4], picks: u32 = 0 }

pub spec fn Sheet.get(self, strip: Strip) -> Colors {
  if @detailed.has(strip) { @detailed.at(strip) } else { @simple[strip].unpacked() }
}

// Whether a strip is as it was when the sheet was new.
pub spec fn Sheet.lacks(self, strip: Strip) -> Bool {
  claim if result { @get(strip) == [0; strip_width] }

  not @detailed.has(strip) and @simple[strip] == SimpleStrip {}
}

pub fn Sheet.new() -> Sheet {
  claim every strip in 0..strip_count { result.lacks(strip) }

  Sheet { simple: [SimpleStrip {}; strip_count], detailed: Patchwork() }
}

pub inline fn Sheet.add(edit self, strip: Strip, colors: Colors) {
  proved require @lacks(strip)
  claim @get(strip) == colors
  claim every other in 0..strip_count {
    other == strip
      or @get(other) == (old self).get(other) and @lacks(other) == (old self).lacks(other)
  }

  var simple = SimpleStrip {}, rest = u16(0xffff)
  for pick in 0..4 {
    invariant every k in 0..strip_width {
      if has_bit(rest, k) {
        pick_at(simple.picks, k) == 0 and every used in 0..pick { simple.colors[used] != colors[k] }
      } else {
        pick_at(simple.picks, k) < pick and simple.colors[pick_at(simple.picks, k)] == colors[k]
      }
    }

    bits = colors[rest.trailing_zeros()]
    same = masks.bitmask_x16(k => colors[k] == bits)
    simple.colors[pick] = bits
    proof picks_are_added(simple.picks, same, pick)
    simple.picks |= spread(same) * u32(pick)
    rest &= ~same
    if rest == 0 {
      @simple[strip] = simple
      return
    }
  }

  @detailed.put(strip, colors)
}

// Moves each bit to twice as far up.
inline fn spread(bits: u16) -> u32 {
  claim result <= 0x5555_5555

  var wide = u32(bits)
  wide = (wide | (wide << 8)) & 0x00ff_00ff
  wide = (wide | (wide << 4)) & 0x0f0f_0f0f
  wide = (wide | (wide << 2)) & 0x3333_3333
  (wide | (wide << 1)) & 0x5555_5555
}

proof fn picks_are_added(picks: u32, same: u16, pick: Int) {
  require 0 <= pick < 4
  claim every k in 0..16 {
    pick_at(picks | (spread(same) * u32(pick)), k)
      == pick_at(picks, k) | if has_bit(same, k) { pick } else { 0 }
  } by bits
}

// Copies the given strips into `pixels`.
pub inline fn Sheet.read_strips(self, strips: u32, edit pixels: Pixels) {
  claim every strip in 0..strip_count {
    if has_bit32(strips, strip) { pixels[strip] == @get(strip) }
  }

  for strip in tile.strips_in(strips & ~@detailed.strips) {
    invariant every other in 0..strip_count {
      if has_bit32(strips, other) and not @detailed.has(other) and not _rest.has(other) {
        pixels[other] == @get(other)
      }
    }

    pixels[strip] = @simple[strip].unpacked()
  }

  for strip in tile.strips_in(strips & @detailed.strips) {
    invariant every other in 0..strip_count {
      if _rest.has(other) {
        @detailed.has(other)
      } else {
        not has_bit32(strips, other) or pixels[other] == @get(other)
      }
    }

    pixels[strip] = @detailed.at(strip)
  }
}

inline fn SimpleStrip.unpacked(self) -> Colors {
  claim every k in 0..strip_width { result[k] == @colors[pick_at(@picks, k)] }

  var colors = [u32(0); strip_width]
  for k in 0..strip_width { colors[k] = @colors[pick_at(@picks, k)] }
  colors
}

inline fn pick_at(picks: u32, k: Int) -> Int { Int((picks >> (2 * k)) & 3) }
