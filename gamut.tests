import random

test "a stack of mixtures never leaves the gamut of its colors" (seed: u64) {
  var rng = random.new(seed)

  // Rounding matters most among colors that are nearly the same.
  for spread in [2, 3, 4, 256] {
    for _ in 0..10 {
      var shades = no_colors, seen = color.white
      for mixes in 0..5 {
        (red, green, blue) = (rng.below(spread), rng.below(spread), rng.below(spread))
        top = Color.rgba(
          u8(red),
          u8(green),
          u8(blue),
          if mixes == 0 { 255 } else { u8(rng.below(256)) },
        )
        shades.add(top)
        seen = top.over_opaque(seen)
        expect shades.reach(Distances(Shades { color: seen }).target(mixes)) == all_directions
      }
    }
  }
}

test "red and blue can't be mixed into green, or even magenta" {
  var shades = no_colors
  shades.add(Color.rgb(255, 0, 0))
  shades.add(Color.rgba(0, 0, 255, 9))
  wanted = each(Color.rgb(0, 255, 0), Color.rgb(255, 0, 255))
  expect shades.reach(Distances(Shades { color: wanted }).target(1_000_000)) != all_directions
}

test "a set is ruled out just when its tolerance can't reach the wanted color, or holds all of it" {
  var grays = no_colors
  for level in [u8(100), 120] { grays.add(Color.rgb(level, level, level)) }
  (color, is_anything_but, tolerance, is_possible) = each(
    (Color.rgb(130, 130, 130), false, u8(9), false),
    (Color.rgb(130, 130, 130), false, u8(10), true),
    (Color.rgb(110, 110, 110), true, u8(9), true),
    (Color.rgb(110, 110, 110), true, u8(10), false),
  )

  target = Distances(Shades { color, tolerance, is_anything_but }).target(9)
  expect (grays.reach(target) == all_directions) == is_possible
}
