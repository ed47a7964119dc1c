// Writes a PNG without compressing it, which is enough to look at the demo's picture.

import crc
import touching { Image }

pub fn encode(picture: Image) -> List<u8> {
  var file: List<u8> = [0x89, 'P', 'N', 'G', '\r', '\n', 0x1a, '\n']
  size = concat([u32(picture.width).be_bytes(), u32(picture.height).be_bytes()])
  add_chunk(edit file, "IHDR", concat([size, [8, 6, 0, 0, 0]]))  // Each pixel is 8-bit RGBA.

  var rows = List<u8>()
  for row in picture.to_rgba().chunks(4 * picture.width) {
    rows.push(0)  // The row has no filter.
    rows.extend(row)
  }

  add_chunk(edit file, "IDAT", zlib_stored(rows))
  add_chunk(edit file, "IEND", [])
  file
}

fn add_chunk(edit file: List<u8>, name: Str, body: [u8]) {
  file.put_be32(u32(body.size))
  file.extend(name)
  file.extend(body)
  file.put_be32(crc.crc32(crc.crc32(0, name), body))
}

fn zlib_stored(bytes: [u8]) -> List<u8> {
  var stream: List<u8> = [0x78, 0x01]
  for block in bytes.chunks(0xffff) {
    stream.push(0)
    stream.put_le16(u16(block.size))
    stream.put_le16(~u16(block.size))
    stream.extend(block)
  }

  stream.extend([1, 0, 0, 0xff, 0xff])  // An empty block marks the end.

  var low = 1, high = 0  // These make the Adler-32 checksum.
  for byte in bytes {
    low = (low + byte) % 65_521
    high = (high + low) % 65_521
  }

  stream.put_be32(u32(high * 65_536 + low))
  stream
}
