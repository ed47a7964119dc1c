// Why no pixel that shows one of an extent's texels is left out of its area.

part of extent

// Whether `scale * n` is the weighted sum of how far the ramps have gone at a pixel.
spec fn is_solution(
  u: Ramp,
  v: Ramp,
  of_u: Int,
  of_v: Int,
  scale: Int,
  pixel: Pixel,
  n: Int,
) -> Bool {
  scale * n
    == of_u * (u.position(pixel.x, pixel.y) - u.origin)
      + of_v * (v.position(pixel.x, pixel.y) - v.origin)
}

spec fn Extent.is_reach(self, of_u: Int, of_v: Int, reach: Int) -> Bool {
  reach
      == max(of_u, -of_u) * ((@box.right - @box.left) * half_texel)
        + max(of_v, -of_v) * ((@box.bottom - @box.top) * half_texel)
    or any length in 0..1 << 48 { @is_round_reach(of_u, of_v, length, reach) }
}

spec fn Extent.is_round_reach(self, of_u: Int, of_v: Int, length: Int, reach: Int) -> Bool {
  @radius is some(radius)
    and of_u * of_u + of_v * of_v <= length * length
    and reach == length * radius
}

proof fn square_grows(small: Int, large: Int) {
  require -large <= small <= large
  claim small * small <= large * large
}

proof fn product_is_within(weight: Int, n: Int, limit: Int) {
  require -limit <= n <= limit
  claim -(max(weight, -weight) * limit) <= weight * n <= max(weight, -weight) * limit
}

// This is the Cauchy-Schwarz inequality.
proof fn dot_product_is_within(a: Int, b: Int, length: Int, x: Int, y: Int, radius: Int) {
  require 0 <= length,
    a * a + b * b <= length * length,
    0 <= radius,
    x * x + y * y <= radius * radius
  claim -(length * radius) <= a * x + b * y <= length * radius

  (dot, cross, limit) = (a * x + b * y, a * y - b * x, length * radius)
  prove dot * dot + cross * cross == (a * a + b * b) * (x * x + y * y)  // Lagrange's identity.
  mul_monotonic(a * a + b * b, length * length, x * x + y * y)
  mul_monotonic(x * x + y * y, radius * radius, length * length)
  root_is_within(dot, limit)
}

proof fn root_is_within(n: Int, limit: Int) {
  require 0 <= limit, n * n <= limit * limit
  claim -limit <= n <= limit
}

// Here u and v are positions in the costume.
proof fn sum_is_within_reach(extent: Extent, of_u: Int, of_v: Int, reach: Int, u: Int, v: Int) {
  require extent.is_reach(of_u, of_v, reach), extent.has(texel_of(u), texel_of(v))

  spec box = extent.box
  spec right = u - (box.left + box.right) * half_texel
  spec down = v - (box.top + box.bottom) * half_texel
  claim -reach <= of_u * right + of_v * down <= reach

  product_is_within(of_u, right, (box.right - box.left) * half_texel)
  product_is_within(of_v, down, (box.bottom - box.top) * half_texel)
  if extent.radius is some(radius) {
    (x, y) = (texel_of(u), texel_of(v))
    square_grows(
      right,
      max(box.left + box.right - 2 * x, 2 * x + 2 - box.left - box.right) * half_texel,
    )
    square_grows(
      down,
      max(box.top + box.bottom - 2 * y, 2 * y + 2 - box.top - box.bottom) * half_texel,
    )
    prove every length in 0..1 << 48 {
      if extent.is_round_reach(of_u, of_v, length, reach) {
        -reach <= of_u * right + of_v * down <= reach
      }
    } by {
      dot_product_is_within(of_u, of_v, length, right, down, radius)
    }
  }
}
