test "a translucent color is mixed with the one below" {
  blue = Color.rgb(0, 0, 255)
  expect Color.rgba(255, 0, 0, 128).over_opaque(blue) == Color.rgb(128, 0, 127)
  expect Color.rgba(10, 200, 30, 51).over_opaque(white) == Color.rgb(206, 244, 210)
}

test "a color's bytes are red, green, blue and alpha" {
  expect Color.rgba(1, 2, 3, 4).bits.le_bytes() == [1, 2, 3, 4]
}
