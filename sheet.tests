import random

test "a sheet gives back its strips, however many colors each has" (seed: u64, strips: u32) {
  var rng = random.new(seed), sheet = Sheet(), expected = tile.blank, found = tile.blank
  for strip in rng.sample(List.filled_by(strip_count, n => n), strip_count) {
    var colors = [u32(0); strip_width]
    for edit bits in colors { bits = 0xff00_0000 + u32(rng.below(1 + strip % 7)) }
    sheet.add(strip, colors)
    if ((strips >> strip) & 1) == 1 { expected[strip] = colors }
  }

  sheet.read_strips(strips, edit found)
  expect found == expected
}
