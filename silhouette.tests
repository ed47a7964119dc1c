import random { Rng }
import ./color { Color }
import ./extent { Extent }
import ./geometry { Point }
import ./placement { Pose, texel_at }
import ./tests/generators { one_of }

// A disc or a hole, whose edge may be soft and may be cut off, with a few specks.
fn any_blob(edit rng: Rng) -> Image {
  (width, height) = (rng.between(1, 70), rng.between(1, 50))
  (radius, slope) = (40.0 * rng.float(), one_of(edit rng, [-900.0, -100.0, 30.0, 200.0, 900.0]))
  specks = List.filled_by(rng.below(4), _ => (rng.below(width), rng.below(height)))
  Image.painted(width, height, (x, y) => {
    depth = radius - F64(x - width / 2).hypot(F64(y - height / 2))
    alpha = u8((slope * depth).to_int_clamped(0, 255))
    Color.rgba(9, 9, 9, if specks.has((x, y)) { alpha ^ [u8(1), 255][x % 2] } else { alpha })
  })
}

fn expect_exact(image: Image, pose: Pose) {
  stage = Rect { left: 0, top: 0, right: 70, bottom: 40 }
  middle = Point { x: F64(image.width) / 2.0, y: F64(image.height) / 2.0 }
  placement =
    Placement(pose, image.width, image.height, middle, Extent { box: Rect.of_image(image) }, stage)
  shape = Shape(image)
  silhouettes = tile.tiles_in(tile.covering(stage)).map(here => shape.tracer(placement).trace(here))
  expect silhouettes.size == 9
  for at, silhouette in silhouettes {
    var expected = Silhouette {}
    for row in 0..tile.height {
      for bit in 0..tile.width {
        (x, y) = (at % 3 * tile.width + bit, at / 3 * tile.height + row)
        if not placement.area.has(x, y) { continue }
        (u, v) = texel_at(placement, x, y)
        texel = image.get(u, v) else continue
        if texel.alpha() > 0 { expected.shown[row] |= u32(1) << bit }
        if texel.alpha() == 255 { expected.opaque[row] |= u32(1) << bit }
      }
    }

    expect silhouette == expected
  }
}

test "a silhouette is what reading every pixel's texel gives" (seed: u64) {
  var rng = random.new(seed)
  pose = Pose {
    x: F64(rng.below(280)) / 4.0,
    y: F64(rng.below(160)) / 4.0,
    degrees: if rng.chance(0.3) { 45.0 * F64(rng.below(8)) } else { 360.0 * rng.float() },
    size: one_of(edit rng, [1.0, 0.5, 0.25, 3.0, rng.float(), rng.float(), 9.0 * rng.float()]),
    is_mirrored: rng.chance(0.5),
  }

  expect_exact(any_blob(edit rng), pose)
}

test "so is that of a sprite that's shrunk until its cells are far wider than a patch" {
  image = Image.painted(200, 150, (x, _) => Color.rgba(9, 9, 9, if x < 160 { 255 } else { 0 }))
  for size in [0.02, 0.024, 0.03, 1.0 / 16_384.0] {
    expect_exact(image, Pose { x: 9.5, y: 9.5, size })
  }
}
