// Writes a picture as a BMP file of 24 bits a pixel.

import ticker { Color }

const headers_size = 54

pub fn encode(width: Size, pixels: [Color]) -> List<u8> {
  require width > 0, pixels.size % width == 0

  height = pixels.size / width
  stride = (3 * width).round_up(4)
  var file = copy "BM".bytes
  for field in [headers_size + stride * height, 0, headers_size, 40, width, height] {
    file.put_le32(u32(field))
  }

  file.put_le16(1)
  file.put_le16(24)
  file.grow_to(headers_size, 0)
  for y in reverse 0..height {
    for pixel in pixels[y * width..(y + 1) * width] {
      file.extend([pixel.blue, pixel.green, pixel.red])
    }

    file.grow_by(stride - 3 * width, 0)
  }

  file
}
