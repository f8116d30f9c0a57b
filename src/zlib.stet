// The zlib format (RFC 1950 and 1951), in which a PNG keeps its pixels.
part codes, deflate, inflate, lanes, segments, tokenizer, proofs/codes

import masks
import cpu/simd512
import cursor/low_bits

const end_of_block = 256
const min_match = 3
const max_match = 258

const adler_modulus = 65_521

// The shortest match for each length symbol from 257 on, and how many bits add to it.
const length_bases: [u16; 29] = [
  3, 4, 5, 6, 7, 8, 9, 10, 11, 13, 15, 17, 19, 23, 27, 31, 35, 43, 51, 59, 67, 83, 99, 115, 131,
  163, 195, 227, 258,
]

const length_extra_bits: [u8; 29] = [
  0, 0, 0, 0, 0, 0, 0, 0, 1, 1, 1, 1, 2, 2, 2, 2, 3, 3, 3, 3, 4, 4, 4, 4, 5, 5, 5, 5, 0,
]

// Returns a symbol's code in a fixed block, and how many bits that has.
fn fixed_code(symbol: Int) -> (Int, Int) {
  match symbol {
    0..=143 => (0x30 + symbol, 8)
    144..=255 => (0x190 + symbol - 144, 9)
    256..=279 => (symbol - 256, 7)
    else => (0xc0 + symbol - 280, 8)
  }
}

// A code is sent from its highest bit, unlike every other field.
fn reversed_code(code: Int, bits: Int) -> Int { Int(u32(code).reverse_bits() >> (32 - bits)) }

// Adler-32 of the bytes so far.
pub type Checksum { low: u16 = 1, high: u16 = 0 }

pub fn Checksum.new() -> Checksum { Checksum {} }

pub fn Checksum.value(self) -> u32 { (u32(@high) << 16) | @low }

fn Checksum.add_runs(edit self, runs: [Run]) {
  // The sums of this many runs fit in an Int.
  for some_runs in runs.chunks(1024) {
    var low = Int(@low), high = Int(@high)
    for run in some_runs {
      count = Int(run.count)
      high += count * low + run.byte * (count * (count + 1) / 2)
      low += run.byte * count
    }

    (@low, @high) = (u16(low % adler_modulus), u16(high % adler_modulus))
  }
}

// A byte counts toward `high` once for each byte from it to the end. Within a row of 64 that's a
// fixed weight, and each later row adds 64 more. So no lane needs another's sum.
pub simd fn Checksum.add(edit self, bytes: [u8]) {
  var low = Int(@low), high = Int(@high)
  rest = bytes.last_items(bytes.size % 64)
  for block in bytes[..bytes.size - rest.size].chunks(64 * 64) {
    var sums = [i32(0); 16], earlier = [i32(0); 16], weighted = [i32(0); 16]
    for at in 0..block.size / 64 {
      var row = [u8(0); 64]
      row.copy_from(block[64 * at..][..64])
      (plain, by_place) = (add_fours(row, _ => 1), add_fours(row, k => i32(64 - k)))
      for k in 0..16 { earlier[k] += sums[k] }
      for k in 0..16 { sums[k] += plain[k] }
      for k in 0..16 { weighted[k] += by_place[k] }
    }

    var sum = 0, weighted_sum = 0
    for k in 0..16 { sum += sums[k] }
    for k in 0..16 { weighted_sum += 64 * Int(earlier[k]) + weighted[k] }
    high = (high + block.size * low + weighted_sum) % adler_modulus
    low = (low + sum) % adler_modulus
  }

  for byte in rest {
    low += byte
    high += low
  }

  (@low, @high) = (u16(low % adler_modulus), u16(high % adler_modulus))
}

inline fn add_fours(row: [u8; 64], weight: fn(Int) -> i32) -> [i32; 16] {
  var pairs = [i16(0); 32], fours = [i32(0); 16]
  for k in 0..32 {
    pairs[k] = i16(i32(row[2 * k]) * weight(2 * k) + i32(row[2 * k + 1]) * weight(2 * k + 1))
  }

  for k in 0..16 { fours[k] = i32(pairs[2 * k]) + i32(pairs[2 * k + 1]) }
  fours
}
