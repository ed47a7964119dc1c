test "a translucent color is mixed with the one below" {
  blue = Color.rgb(0, 0, 255)
  expect Color.rgba(255, 0, 0, 128).over_opaque(blue) == Color.rgb(128, 0, 127)
  expect Color.rgba(10, 200, 30, 51).over_opaque(white) == Color.rgb(206, 244, 210)
}

test "a color's bytes are red, green, blue and alpha" {
  expect Color.rgba(1, 2, 3, 4).bits.le_bytes() == [1, 2, 3, 4]
}

test "fading rounds each alpha to the nearest whole number, and leaves the other channels" {
  for alpha in 0..=255 {
    for opacity in 0..=255 {
      nearest = u8((2 * alpha * opacity + 255) / 510)
      expect Color.rgba(1, 128, 255, u8(alpha)).faded(u8(opacity))
        == if nearest == 0 { clear } else { Color.rgba(1, 128, 255, nearest) }
    }
  }
}
