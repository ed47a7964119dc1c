// Why the allowance for rounding is enough.

part of gamut

spec fn least_for(wanted: Shades, direction: Int, mixes: Size) -> i8 {
  require 0 <= direction < direction_count

  coarse(
    i16(
      least_distance(wanted, direction)
        - if can_drift(direction) { min(mixes, max_spread) } else { 0 }
    )
  )
}

spec fn weighted_sum(shade: Color, direction: Int) -> Int {
  require 0 <= direction < direction_count

  red_weights[direction] * shade.red()
    + green_weights[direction] * shade.green()
    + blue_weights[direction] * shade.blue()
}

proof fn mixture_barely_drifts(top: Color, below: Color, direction: Int) {
  require 0 <= direction < direction_count
  claim distance(top.over_opaque(below), direction)
    <= max(distance(top, direction), distance(below, direction)) + Int(can_drift(direction))

  (mixed, alpha) = (top.over_opaque(below), Int(top.alpha()))
  (high, low) = (weighted_sum(top, direction), weighted_sum(below, direction))

  // These are 255 times the channels of the exact mixture.
  red = top.red() * alpha + below.red() * (255 - alpha)
  green = top.green() * alpha + below.green() * (255 - alpha)
  blue = top.blue() * alpha + below.blue() * (255 - alpha)
  prove red_weights[direction] * red
      + green_weights[direction] * green
      + blue_weights[direction] * blue
    == high * alpha + low * (255 - alpha)
  rounding_barely_drifts(mixed, red, green, blue, if high >= low { top } else { below }, direction)
}

proof fn rounding_barely_drifts(
  rounded: Color,
  red: Int,
  green: Int,
  blue: Int,
  furthest: Color,
  direction: Int,
) {
  require 0 <= direction < direction_count
  require -127 <= 255 * rounded.red() - red <= 127
  require -127 <= 255 * rounded.green() - green <= 127
  require -127 <= 255 * rounded.blue() - blue <= 127
  require red_weights[direction] * red
      + green_weights[direction] * green
      + blue_weights[direction] * blue
    <= 255 * weighted_sum(furthest, direction)
  claim distance(rounded, direction) <= distance(furthest, direction) + Int(can_drift(direction))

  cases direction  // Each direction's own weights decide whether rounding can pass a whole step.
}
