// Compact ways to keep the colors of a tile.

import masks
import ./tile { Colors, Strip, strip_width }

// The colors of just some of a tile's strips, in order. `strips` has a bit for each of those.
pub type Patchwork { pub readonly strips: u32, pub readonly colors: List<Colors> }

pub fn Patchwork.new() -> Patchwork { Patchwork { strips: 0, colors: [] } }

pub inline fn Patchwork.has(self, strip: Strip) -> Bool { (@strips & (u32(1) << strip)) != 0 }

// The strip has to be one that it has.
pub inline fn Patchwork.at(self, strip: Strip) -> Colors { @colors[@place_of(strip)] }

pub inline fn Patchwork.put(edit self, strip: Strip, colors: Colors) {
  place = @place_of(strip)
  if @has(strip) {
    @colors[place] = colors
  } else {
    @strips |= u32(1) << strip
    @colors.reserve_exact(4 - @colors.size % 4)  // Doubling would waste more.
    @colors.insert(place, colors)
  }
}

inline fn Patchwork.place_of(self, strip: Strip) -> Int {
  (@strips & ((u32(1) << strip) - 1)).count_ones()
}

// All of a tile's colors. A strip of a drawing or a gradient seldom has more than four, and then it
// takes 20 bytes in place of 64.
pub type Sheet { simple: [SimpleStrip; 2 * tile.height], detailed: Patchwork }

// `picks` has two bits for each pixel, which choose its color.
type SimpleStrip { colors: [u32; 4] = [0; 4], picks: u32 = 0 }

pub fn Sheet.new() -> Sheet {
  Sheet { simple: [SimpleStrip {}; 2 * tile.height], detailed: Patchwork() }
}

// Each strip may only be added once.
pub inline fn Sheet.add(edit self, strip: Strip, colors: Colors) {
  var simple = SimpleStrip {}, rest = u16(0xffff)
  for pick in 0..4 {
    bits = colors[rest.trailing_zeros()]
    same = masks.bitmask_x16(k => colors[k] == bits)
    simple.colors[pick] = bits
    simple.picks |= spread(same) * u32(pick)
    rest &= ~same
    if rest == 0 {
      @simple[strip] = simple
      return
    }
  }

  @detailed.put(strip, colors)
}

// Moves each bit to twice as far up.
inline fn spread(bits: u16) -> u32 {
  claim result <= 0x5555_5555

  var wide = u32(bits)
  wide = (wide | (wide << 8)) & 0x00ff_00ff
  wide = (wide | (wide << 4)) & 0x0f0f_0f0f
  wide = (wide | (wide << 2)) & 0x3333_3333
  (wide | (wide << 1)) & 0x5555_5555
}

// Calls `visit` with the colors of each of the given strips.
pub inline fn Sheet.each_strip(self, strips: u32, visit: fn(Strip, Colors)) {
  for strip in tile.strips_in(strips & ~@detailed.strips) {
    visit(strip, @simple[strip].unpacked())
  }

  for strip in tile.strips_in(strips & @detailed.strips) { visit(strip, @detailed.at(strip)) }
}

inline fn SimpleStrip.unpacked(self) -> Colors {
  var colors = [u32(0); strip_width]
  for k in 0..strip_width { colors[k] = @colors[Int((@picks >> (2 * k)) & 3)] }
  colors
}
