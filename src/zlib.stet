// The zlib format (RFC 1950 and 1951), in which a PNG keeps its pixels.
part inflate

import cursor/low_bits

const end_of_block = 256
const min_match = 3
const max_match = 258

const adler_modulus = 65_521
const adler_block_size = 4096  // The weighted sum of this many bytes is below 2^32.

// The shortest match for each length symbol from 257 on, and how many bits add to it.
const length_bases: [u16; 29] = [
  3, 4, 5, 6, 7, 8, 9, 10, 11, 13, 15, 17, 19, 23, 27, 31, 35, 43, 51, 59, 67, 83, 99, 115, 131,
  163, 195, 227, 258,
]

const length_extra_bits: [u8; 29] = [
  0, 0, 0, 0, 0, 0, 0, 0, 1, 1, 1, 1, 2, 2, 2, 2, 3, 3, 3, 3, 4, 4, 4, 4, 5, 5, 5, 5, 0,
]

// Only runs of one byte are made shorter, since a preview has little else.
pub fn compress(bytes: [u8]) -> List<u8> {
  var writer = low_bits.Writer.append_to([0x78, 0x01])
  writer.put(1, 1)  // This is the last block,
  writer.put(1, 2)  // and it uses the fixed codes.

  var at = 0
  while at < bytes.size {
    byte = bytes[at]
    put_symbol(edit writer, byte)
    at += 1

    ahead = bytes[at..].first_items(max_match)
    run = ahead.find_where(next => next != byte) else ahead.size
    if run >= min_match {
      put_repeat(edit writer, run)
      at += run
    }
  }

  put_symbol(edit writer, end_of_block)
  var out = writer.finish()
  out.put_be32(adler32(bytes))
  out
}

// Returns a symbol's code in a fixed block, and how many bits that has.
fn fixed_code(symbol: Int) -> (Int, Int) {
  match symbol {
    0..=143 => (0x30 + symbol, 8)
    144..=255 => (0x190 + symbol - 144, 9)
    256..=279 => (symbol - 256, 7)
    else => (0xc0 + symbol - 280, 8)
  }
}

// A code is sent from its highest bit, unlike every other field.
fn reversed_code(code: Int, bits: Int) -> Int { Int(u32(code).reverse_bits() >> (32 - bits)) }

fn put_symbol(edit writer: low_bits.Writer, symbol: Int) {
  (code, bits) = fixed_code(symbol)
  writer.put(reversed_code(code, bits), bits)
}

fn put_repeat(edit writer: low_bits.Writer, count: Size) {
  index = length_bases.partition_point(base => base <= count) - 1
  put_symbol(edit writer, end_of_block + 1 + index)
  writer.put(count - length_bases[index], length_extra_bits[index])
  writer.put(0, 5)  // The distance is 1.
}

// Each block's bytes are weighted by their distance from its end, which needs no running sum, and
// so can be done in vectors.
simd fn adler32(bytes: [u8]) -> u32 {
  var low = 1, high = 0
  for block in bytes.chunks(adler_block_size) {
    var sum = u32(0), weighted = u32(0)
    for i in 0..block.size {
      sum = sum +% u32(block[i])
      weighted = weighted +% u32(block[i]) *% u32.wrap(block.size - i)
    }

    high = (high + block.size * low + weighted) % adler_modulus
    low = (low + sum) % adler_modulus
  }

  u32((high << 16) | low)
}
