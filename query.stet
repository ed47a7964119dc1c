// What a sprite can ask about: just a color, or a color with options.

import ./color { Color }
import ./refusal { BadTolerance }
import ./shades { Shades }

pub data Query {
  color: Color,
  tolerance: Int = 0,  // How far each of a pixel's red, green and blue may be from the color's.
  is_anything_but: Bool = false,  // Whether it's the pixels that don't match that count.
  own: Color? = none,  // If it's given, only the sprite's opaque pixels that match it can touch.
  own_tolerance: Int = 0,
}

fn is_tolerance(tolerance: Int) -> Bool { 0 <= tolerance <= 255 }

internal fn Query.is_in_range(self) -> Bool {
  is_tolerance(@tolerance) and is_tolerance(@own_tolerance)
}

// Returns the colors of the stage that count.
internal inline fn Query.shades(self) -> Shades {
  proved require @is_in_range()

  Shades { color: @color, tolerance: u8(@tolerance), is_anything_but: @is_anything_but }
}

// Returns the colors of the sprite that ask, unless they all do.
internal inline fn Query.own_shades(self) -> Shades? {
  proved require @is_in_range()

  Shades { color: try @own, tolerance: u8(@own_tolerance) }
}

// Lets one call take a Color or a Query. Only a Query can be refused, so a program that asks about
// plain colors has no BadTolerance to handle.
internal trait Wanted {
  type Failure
  query(self) -> Query uses nothing
  check(self) fails Self.Failure uses nothing
    claim succeeds == @query().is_in_range()
}

pub Color is Wanted {
  inline fn query(self) -> Query { Query { color: self } }
  inline fn check(self) {}
}

pub Query is Wanted {
  inline fn query(self) -> Query { self }

  inline fn check(self) fails BadTolerance {
    if not is_tolerance(@tolerance) { fail BadTolerance { tolerance: @tolerance } }
    if not is_tolerance(@own_tolerance) { fail BadTolerance { tolerance: @own_tolerance } }
  }
}

// A parameter that's a Color accepts one in a Box or a Frozen, but a trait has to be told to.
pub Box<W: Wanted> is Wanted {
  inline fn query(self) -> Query { @value.query() }
  inline fn check(self) fails W.Failure { @value.check() }
}

pub Frozen<W: Wanted + Owned> is Wanted {
  inline fn query(self) -> Query { @value.query() }
  inline fn check(self) fails W.Failure { @value.check() }
}
