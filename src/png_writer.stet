// Writes a PNG whose pixels are indexes into a palette.
import colors { Color }
import crc
import ./zlib

pub const signature: [u8; 8] = [0x89, 'P', 'N', 'G', '\r', '\n', 0x1a, '\n']

const no_filter = 0
const up_filter = 2

// A byte for each pixel, row by row from the top.
pub data Indexed { width: Size, height: Size, palette: List<Color>, pixels: List<u8> }
  where width >= 1, height >= 1, pixels.size == width * height, palette.size <= 256

pub fn encode(image: Indexed) -> List<u8> {
  var header = List<u8>()
  header.put_be32(u32(image.width))
  header.put_be32(u32(image.height))
  header.extend([8, 3, 0, 0, 0])  // It has 8 bits a pixel and a palette, and isn't interlaced.

  var palette = List<u8>()
  for color in image.palette { palette.extend([color.red(), color.green(), color.blue()]) }

  var out = copy signature[..]
  put_chunk(edit out, "IHDR", header)
  put_chunk(edit out, "PLTE", palette)
  put_chunk(edit out, "IDAT", zlib.compress(filtered_rows(image)))
  put_chunk(edit out, "IEND", [])
  out
}

// A row that repeats the one above is written as its difference from that, which is a run of zeros.
fn filtered_rows(image: Indexed) -> List<u8> {
  var rows = List<u8>(), above: [u8] = []
  for row in image.pixels.chunks(image.width) {
    if row == above {
      rows.push(up_filter)
      rows.grow_by(row.size, 0)
    } else {
      rows.push(no_filter)
      rows.extend(row)
    }

    above = row
  }

  rows
}

pub fn put_chunk(edit out: List<u8>, kind: Str, contents: [u8]) {
  out.put_be32(u32(contents.size))
  out.extend(kind)
  out.extend(contents)
  out.put_be32(crc.crc32(crc.crc32(0, kind), contents))
}
