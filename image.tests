test "an image's pixels go row by row" {
  picture = Image.painted(3, 2, (x, y) => Color.rgb(u8(x), u8(y), 0))
  expect picture.get(2, 1) == Color.rgb(2, 1, 0) and picture.pixels[3] == Color.rgb(0, 1, 0)
  expect picture.get(3, 0) is none and picture.get(0, 2) is none and picture.get(-1, 1) is none
}

test "bytes are read and written back unchanged" (first: [u8; 4], second: [u8; 4]) {
  bytes = concat([first, second])
  picture = Image.from_rgba(1, 2, bytes)
  expect picture.get(0, 1) == Color.rgba(second[0], second[1], second[2], second[3])
  expect picture.to_rgba() == bytes
}

test "bytes that don't make an image are refused" {
  expect Image.from_rgba(1, 1, [1, 2, 3]) fails :wrong_byte_count
  expect Image.from_rgba(each(0, -1, max_side + 1, Int.max_value()), 1, []) fails :side_out_of_range
}
