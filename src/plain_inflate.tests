// The plain way to decompress, a symbol at a time. The real one has to accept the same streams.
import cursor/low_bits
import ./plain_writer { adler32, fixed_code, length_bases, length_extra_bits, reversed_code }
import ./zlib { Damaged }

const end_of_block = 256
const max_match = 258
const max_code_bits = 15
const max_symbols = 288

// Codes of up to this many bits are found with one lookup.
const quick_bits = 11

// The longest match takes two bits at the least, so no byte of input stands for more than this.
const max_expansion = 4 * max_match

const distance_bases: [u16; 30] = [
  1, 2, 3, 4, 5, 7, 9, 13, 17, 25, 33, 49, 65, 97, 129, 193, 257, 385, 513, 769, 1025, 1537, 2049,
  3073, 4097, 6145, 8193, 12_289, 16_385, 24_577,
]

const code_length_order: [u8; 19] = [
  16, 17, 18, 0, 8, 7, 9, 6, 10, 5, 11, 4, 12, 3, 13, 2, 14, 1, 15,
]

// Fails unless the stream holds exactly `size` bytes, and its checksum is right.
pub fn decompress(stream: [u8], size: Size) -> List<u8> fails Damaged {
  header = stream.be16(0) else fail Damaged {}
  is_deflate = (header >> 8) & 15 == 8
  needs_dictionary = header & 0x20 != 0
  if not is_deflate or needs_dictionary or header % 31 != 0 { fail Damaged {} }
  if size / max_expansion > stream.size { fail Damaged {} }

  var out = List.filled(size, u8(0)), filled: Size = 0
  var input = Input { bytes: stream, position: 16 }
  loop {
    is_last = input.bits(1) == 1
    match input.bits(2) {
      0 => copy_stored(edit input, edit out, edit filled)
      1 => expand_block(edit input, fixed_codes, edit out, edit filled)
      2 => expand_block(edit input, read_codes(edit input), edit out, edit filled)
      else => fail Damaged {}
    }

    if is_last { break }
  }

  if filled != size or stream.be32(input.position.ceil_div(8)) != adler32(out) { fail Damaged {} }
  out
}

// The position counts bits.
data Input { bytes: [u8], position: Size }

fn Input.bits(edit self, count: Int) -> Int {
  require 0 <= count <= 16

  if @position + count > 8 * @bytes.size { fail Damaged {} }
  value = low_bits_of(low_bits.peek_at(@bytes, @position), count)
  @position += count
  value
}

inline fn low_bits_of(word: u64, count: Int) -> Int { Int(word & ((u64(1) << count) - 1)) }

fn copy_stored(edit input: Input, edit out: [u8], edit filled: Size) {
  input.position = input.position.round_up(8)
  count = input.bits(16)
  if input.bits(16) != count ^ 0xffff or count > out.size - filled { fail Damaged {} }

  start = input.position / 8
  out[filled..filled + count].copy_from(
    input.bytes.slice(start, start + count) else fail Damaged {}
  )
  input.position += 8 * count
  filled += count
}

// A Huffman code.
data Code {
  // For each value of the next bits, 16 times the symbol plus its code's length, or 0 if that's
  // long.
  quick: [u16; 1 << quick_bits],
  counts: [u16; max_code_bits + 1],  // How many codes there are of each length.
  symbols: [u16; max_symbols],       // In the order of their codes.
}

data Codes { literals: Code, distances: Code }

const fixed_codes = Codes {
  literals: Code.of(List.filled_by(max_symbols, symbol => u8(fixed_code(symbol).1)))
    else panic("the fixed code is complete"),
  distances: Code.of([u8(5); 32]) else panic("the fixed code is complete"),
}

// Takes the length of each symbol's code. Returns none if there aren't that many codes to give out.
fn Code.of(lengths: [u8]) -> Code? {
  require lengths.size <= max_symbols

  var code = Code {
    quick: [0; 1 << quick_bits],
    counts: [0; max_code_bits + 1],
    symbols: [0; max_symbols],
  }

  var next = 0, assigned = 0
  for bits in 1..=max_code_bits {
    next *= 2
    for symbol, length in lengths {
      if length != bits { continue }
      if next >= 1 << bits { return none }

      if bits <= quick_bits {
        for at in reversed_code(next, bits)..code.quick.size by 1 << bits {
          code.quick[at] = u16(16 * symbol + bits)
        }
      }

      code.counts[bits] += 1
      code.symbols[assigned] = u16(symbol)
      assigned += 1
      next += 1
    }
  }

  code
}

// Returns the symbol that these bits begin with, and its code's length.
inline fn Code.decode(self, word: u64) -> (Int, Int) {
  entry = Int(@quick[low_bits_of(word, quick_bits)])
  if entry != 0 { (entry / 16, entry % 16) } else { @decode_long(word) }
}

// The codes of each length are consecutive numbers, which follow on from the shorter ones.
fn Code.decode_long(self, word: u64) -> (Int, Int) {
  var rank = 0, shorter = 0
  for bits in 1..=max_code_bits {
    rank = 2 * rank + low_bits_of(word >> (bits - 1), 1)
    count = Int(@counts[bits])
    if rank < count { return (Int(@symbols[shorter + rank]), bits) }
    rank -= count
    shorter += count
  }

  fail Damaged {}
}

// Reads a block's own codes, whose lengths are themselves in a code.
fn read_codes(edit input: Input) -> Codes {
  literal_count = input.bits(5) + 257
  total = literal_count + input.bits(5) + 1

  var code_lengths = [u8(0); 19]
  for at in code_length_order[..input.bits(4) + 4] { code_lengths[at] = u8(input.bits(3)) }
  length_code = Code.of(code_lengths) else fail Damaged {}

  var lengths = List<u8>()
  while lengths.size < total {
    (symbol, bits) = length_code.decode(low_bits.peek_at(input.bytes, input.position))
    _ = input.bits(bits)
    match symbol {
      0..=15 => lengths.push(u8(symbol))
      16 => lengths.grow_by(3 + input.bits(2), lengths.last() else fail Damaged {})
      17 => lengths.grow_by(3 + input.bits(3), 0)
      else => lengths.grow_by(11 + input.bits(7), 0)
    }
  }

  if lengths.size > total { fail Damaged {} }
  Codes {
    literals: Code.of(lengths[..literal_count]) else fail Damaged {},
    distances: Code.of(lengths[literal_count..]) else fail Damaged {},
  }
}

// Past its end the input reads as zeros. That can't go on for long, since each symbol adds to the
// output, and whatever is read after the block notices it.
fn expand_block(edit input: Input, codes: Codes, edit out: [u8], edit filled: Size) {
  var position = input.position, at = filled
  loop {
    // A whole match takes at most 48 bits, so one load has all of it.
    var word = low_bits.peek_at(input.bytes, position)
    (symbol, symbol_bits) = codes.literals.decode(word)
    position += symbol_bits
    if symbol < end_of_block {
      if at >= out.size { fail Damaged {} }
      out[at] = u8(symbol)
      at += 1
      continue
    }

    if symbol == end_of_block { break }

    word >>= symbol_bits
    index = symbol - end_of_block - 1
    length_bits = Int(length_extra_bits.get(index) else fail Damaged {})
    length = length_bases[index] + low_bits_of(word, length_bits)

    word >>= length_bits
    (distance_symbol, code_bits) = codes.distances.decode(word)
    base = distance_bases.get(distance_symbol) else fail Damaged {}
    distance_bits = max(distance_symbol / 2 - 1, 0)
    distance = base + low_bits_of(word >> code_bits, distance_bits)
    position += length_bits + code_bits + distance_bits

    if distance > at or length > out.size - at { fail Damaged {} }
    copy_match(edit out, at, distance, length)
    at += length
  }

  input.position = position
  filled = at
}

// A match may overlap itself, and then repeats its first `distance` bytes.
inline fn copy_match(edit out: [u8], at: Size, distance: Size, length: Size) {
  if distance >= 8 and at + length + 8 <= out.size {
    // What this writes past the match is overwritten later.
    for to in at..at + length by 8 { out.store_le64(to, out.load_le64(to - distance)) }
    return
  }

  // Each copy doubles the stretch that the next one can take.
  from = at - distance
  var to = at
  while to < at + length {
    count = min(to - from, at + length - to)
    out.copy_items(from, to, count)
    to += count
  }
}
