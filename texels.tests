test "texels are packed if they have up to 256 colors, and read the same either way" {
  count = each(1, 2, 256, 257)
  colors = List.filled_by(1024, at => Color.of_bits(u32(at / 3 % count) * 0x0101))
  texels = Texels(colors, pack_from: 0)
  expect texels.picks.is_empty() == (count > 256)
  expect List.filled_by(colors.size, at => texels.at(at)) == colors

  var pixels = tile.blank
  for n in 0..512 { pixels[n / 16][n % 16] = u32(1023 - 2 * n) }
  texels.look_up(0xffff_ffff, edit pixels)
  for n in 0..512 { expect pixels[n / 16][n % 16] == colors[1023 - 2 * n].bits }
}
