// The plain way to write a PNG, a byte at a time. The real writer has to make the same files.
import colors { Color }
import cursor/low_bits
import ./png_writer { put_chunk, signature }

const end_of_block = 256
const min_match = 3
const max_match = 258
const no_filter = 0
const up_filter = 2

// The shortest match for each length symbol from 257 on, and how many bits add to it.
pub const length_bases: [u16; 29] = [
  3, 4, 5, 6, 7, 8, 9, 10, 11, 13, 15, 17, 19, 23, 27, 31, 35, 43, 51, 59, 67, 83, 99, 115, 131,
  163, 195, 227, 258,
]

pub const length_extra_bits: [u8; 29] = [
  0, 0, 0, 0, 0, 0, 0, 0, 1, 1, 1, 1, 2, 2, 2, 2, 3, 3, 3, 3, 4, 4, 4, 4, 5, 5, 5, 5, 0,
]

// A byte for each pixel, row by row from the top.
pub data Indexed { width: Size, height: Size, palette: List<Color>, pixels: List<u8> }
  where width >= 1, height >= 1, pixels.size == width * height, palette.size <= 256

pub fn encode(image: Indexed) -> List<u8> {
  var header = List<u8>()
  header.put_be32(u32(image.width))
  header.put_be32(u32(image.height))
  header.extend([8, 3, 0, 0, 0])  // It has 8 bits a pixel and a palette, and isn't interlaced.

  var palette = List<u8>()
  for color in image.palette { palette.extend([color.red(), color.green(), color.blue()]) }

  var out = copy signature[..]
  put_chunk(edit out, "IHDR", header)
  put_chunk(edit out, "PLTE", palette)
  put_chunk(edit out, "IDAT", compress(filtered_rows(image)))
  put_chunk(edit out, "IEND", [])
  out
}

// A row that repeats the one above is written as its difference from that, which is a run of zeros.
fn filtered_rows(image: Indexed) -> List<u8> {
  var rows = List<u8>(), above: [u8] = []
  for row in image.pixels.chunks(image.width) {
    if row == above {
      rows.push(up_filter)
      rows.grow_by(row.size, 0)
    } else {
      rows.push(no_filter)
      rows.extend(row)
    }

    above = row
  }

  rows
}

// Only runs of one byte are made shorter, since a preview has little else.
pub fn compress(bytes: [u8]) -> List<u8> {
  var writer = low_bits.Writer.append_to([0x78, 0x01])
  writer.put(1, 1)  // This is the last block,
  writer.put(1, 2)  // and it uses the fixed codes.

  var at = 0
  while at < bytes.size {
    byte = bytes[at]
    put_symbol(edit writer, byte)
    at += 1

    ahead = bytes[at..].first_items(max_match)
    run = ahead.find_where(next => next != byte) else ahead.size
    if run >= min_match {
      put_repeat(edit writer, run)
      at += run
    }
  }

  put_symbol(edit writer, end_of_block)
  var out = writer.finish()
  out.put_be32(adler32(bytes))
  out
}

// Returns a symbol's code in a fixed block, and how many bits that has.
pub fn fixed_code(symbol: Int) -> (Int, Int) {
  match symbol {
    0..=143 => (0x30 + symbol, 8)
    144..=255 => (0x190 + symbol - 144, 9)
    256..=279 => (symbol - 256, 7)
    else => (0xc0 + symbol - 280, 8)
  }
}

// A code is sent from its highest bit, unlike every other field.
pub fn reversed_code(code: Int, bits: Int) -> Int { Int(u32(code).reverse_bits() >> (32 - bits)) }

fn put_symbol(edit writer: low_bits.Writer, symbol: Int) {
  (code, bits) = fixed_code(symbol)
  writer.put(reversed_code(code, bits), bits)
}

fn put_repeat(edit writer: low_bits.Writer, count: Size) {
  index = length_bases.partition_point(base => base <= count) - 1
  put_symbol(edit writer, end_of_block + 1 + index)
  writer.put(count - length_bases[index], length_extra_bits[index])
  writer.put(0, 5)  // The distance is 1.
}

pub fn adler32(bytes: [u8]) -> u32 {
  var low = 1, high = 0
  for byte in bytes {
    low = (low + byte) % 65_521
    high = (high + low) % 65_521
  }

  u32(high * 65_536 + low)
}
