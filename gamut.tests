import random

test "a stack of mixtures never leaves the gamut of its colors" (seed: u64) {
  var rng = random.new(seed)

  // Rounding matters most among colors that are nearly the same.
  for spread in [2, 3, 4, 256] {
    for _ in 0..10 {
      var shades = no_colors, seen = color.white
      for mixes in 0..5 {
        (red, green, blue) = (rng.below(spread), rng.below(spread), rng.below(spread))
        top = Color.rgba(
          u8(red),
          u8(green),
          u8(blue),
          if mixes == 0 { 255 } else { u8(rng.below(256)) },
        )
        shades.add(top)
        seen = top.over_opaque(seen)
        expect shades.reach(Distances(Shades { color: seen }).target(mixes)) == all_directions
      }
    }
  }
}

test "red and blue can't be mixed into green, or even magenta" {
  var shades = no_colors
  shades.add(Color.rgb(255, 0, 0))
  shades.add(Color.rgba(0, 0, 255, 9))
  wanted = each(Color.rgb(0, 255, 0), Color.rgb(255, 0, 255))
  expect shades.reach(Distances(Shades { color: wanted }).target(1_000_000)) != all_directions
}
