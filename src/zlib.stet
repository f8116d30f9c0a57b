// The zlib format (RFC 1950 and 1951), in which a PNG keeps its pixels.
part codes, deflate, inflate, lanes, tokenizer

import hint
import masks
import cpu/simd512
import cursor/low_bits

const end_of_block = 256
const min_match = 3
const max_match = 258

const adler_modulus = 65_521
const adler_block_size = 4096  // The weighted sum of this many bytes is below 2^32.

// The shortest match for each length symbol from 257 on, and how many bits add to it.
const length_bases: [u16; 29] = [
  3, 4, 5, 6, 7, 8, 9, 10, 11, 13, 15, 17, 19, 23, 27, 31, 35, 43, 51, 59, 67, 83, 99, 115, 131,
  163, 195, 227, 258,
]

const length_extra_bits: [u8; 29] = [
  0, 0, 0, 0, 0, 0, 0, 0, 1, 1, 1, 1, 2, 2, 2, 2, 3, 3, 3, 3, 4, 4, 4, 4, 5, 5, 5, 5, 0,
]

// Returns a symbol's code in a fixed block, and how many bits that has.
fn fixed_code(symbol: Int) -> (Int, Int) {
  match symbol {
    0..=143 => (0x30 + symbol, 8)
    144..=255 => (0x190 + symbol - 144, 9)
    256..=279 => (symbol - 256, 7)
    else => (0xc0 + symbol - 280, 8)
  }
}

// A code is sent from its highest bit, unlike every other field.
fn reversed_code(code: Int, bits: Int) -> Int { Int(u32(code).reverse_bits() >> (32 - bits)) }

// Each block's bytes are weighted by their distance from its end, which needs no running sum, and
// so can be done in vectors.
simd fn adler32(bytes: [u8]) -> u32 {
  var low = 1, high = 0
  for block in bytes.chunks(adler_block_size) {
    var sum = u32(0), weighted = u32(0)
    for i in 0..block.size {
      sum = sum +% u32(block[i])
      weighted = weighted +% u32(block[i]) *% u32.wrap(block.size - i)
    }

    high = (high + block.size * low + weighted) % adler_modulus
    low = (low + sum) % adler_modulus
  }

  u32((high << 16) | low)
}

// Adler-32 of the bytes so far.
data Checksum { low: u16 = 1, high: u16 = 0 }

fn Checksum.value(self) -> u32 { (u32(@high) << 16) | @low }

fn Checksum.add_runs(edit self, runs: [Run]) {
  // The sums of this many runs fit in an Int.
  for some_runs in runs.chunks(1024) {
    var low = Int(@low), high = Int(@high)
    for run in some_runs {
      count = Int(run.count)
      high += count * low + run.byte * (count * (count + 1) / 2)
      low += run.byte * count
    }

    (@low, @high) = (u16(low % adler_modulus), u16(high % adler_modulus))
  }
}
