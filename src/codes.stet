// A block's Huffman codes, and the tables that turn its bits into tokens.
//
// Decompressing has two stages: the bits become tokens, and the tokens become bytes. Literals and
// matches come in no order that a processor can predict, so neither stage asks which is next. Every
// token is up to four literals and then a match, and either may be empty.
part of zlib

// A token's bytes are:
// - 0: how many literals it has.
// - 1: the match's length, or `slow_match` if it can't be copied as one block of 16 bytes.
// - 2 to 5: the literals. Before a match there are at most two, and 4 and 5 have its whole length.
// - 6 and 7: the match's distance. An empty match has any distance.
type Token = [u8]

const token_size = 8

const slow_match = 255

inline fn literal_count(token: Token) -> Int { token[0] }
inline fn quick_length(token: Token) -> Int { token[1] }
inline fn literals_of(token: Token) -> u32 { token.load_le32(2) }

inline fn length_of(token: Token) -> Int {
  if token[1] == 0 { 0 } else { token.load_le16(4) }
}

inline fn distance_of(token: Token) -> Int { token.load_le16(6) }

// A token with only literals copies from here, which is too far back to wait for a recent store.
const idle_distance = 1024

// A draft has what's needed to find the next token, and leaves the rest to be done in vectors. It's
// the sum of two parts from tables, and differs from a token in these bytes:
// - 0: how many bits it was read from.
// - 1: how many literals it has, plus 8 if it has a match.
// - 6 and 7: for a match, see `distance_part`.
type Draft = u64
type Part = u64 where it < (after_two_literals + 1) << 48

inline fn bits_of(draft: Draft) -> Int { Int(draft & 0xff) }

const one_literal: u64 = 1 << 8
const one_match: u64 = 8 << 8

// In place of its bits, a part has this if its code is too long for the table, or ends the block.
const unusual: u64 = 0x40

inline fn length_part(length: Int) -> u64 { one_match + (u64(length) << 32) }

// A distance less 1 is two bits that its symbol gives, and then some extra bits. This has those
// two, how many bits come before the extra ones, and how many there are.
inline fn distance_part(symbol: Int, skipped: Int) -> u64 {
  top = if symbol < 2 { symbol } else { 2 + symbol % 2 }
  u64((top << 8) | (skipped << 4) | distance_extra_bits(symbol)) << 48
}

inline fn distance_extra_bits(symbol: Int) -> Int { max(symbol / 2 - 1, 0) }

// Takes a draft's halves and the bits that follow its match's length, and returns the token's
// halves.
inline fn finish_token(low: u32, high: u32, rest: u32) -> (u32, u32) {
  extra_bits = Int((high >> 16) & 15)
  extra = (rest >> Int((high >> 20) & 15)) & ((u32(1) << extra_bits) - 1)
  distance = (((((high >> 24) & 3) << extra_bits) | extra) & 0x7fff) + 1
  length = high & 0xffff
  quick = if length <= min(distance, 16) { length } else { slow_match }
  has_match = low & u32(one_match) != 0
  (
    (low & 0xffff_0000) | ((low >> 8) & 7) | (if has_match { (quick & 0xff) << 8 } else { 0 }),
    length | ((if has_match { distance } else { idle_distance }) << 16),
  )
}

const max_code_bits = 15
const max_symbols = 288
const distance_symbols = 30

// The codes of each length are consecutive numbers, which follow on from the shorter ones.
type Code {
  // For each length: where its codes end, if they're padded with zeros to the longest length, and
  // where its symbols end.
  limits: [u16; max_code_bits + 1] = [0; max_code_bits + 1],
  ends: [u16; max_code_bits + 1] = [0; max_code_bits + 1],
  symbols: [u16; max_symbols] = [0; max_symbols],  // In the order of their codes.
}
  claim @limits[0] == 0, @ends[0] == 0

// Takes the length of each symbol's code. Fails if there aren't that many codes to give out.
fn Code.assign(edit self, lengths: [u8]) fails Damaged {
  require lengths.size <= max_symbols
  proved require are_lengths(lengths)
  claim never panics
  claim if succeeds { @is_sound() }
  claim every at, symbol in @symbols { symbol < lengths.size or symbol == (old @symbols)[at] }

  var counts = [0; max_code_bits + 1]
  for at, length in lengths {
    invariant counts.sum() == at
    invariant every bits in 0..=max_code_bits {
      counts[bits] == lengths[..at].count(other => other == bits)
    }

    counts[length] += 1
  }

  var places = [0; max_code_bits + 1], limit = 0, end = 0
  for bits in 1..=max_code_bits {
    invariant end == counts[1..bits].sum(),
      end == @ends[bits - 1],
      limit == @limits[bits - 1],
      @limits[0] == 0,
      @ends[0] == 0
    invariant limit % (1 << (max_code_bits + 1 - bits)) == 0
    invariant every shorter in 1..bits {
      @has_room_at(shorter)
        and places[shorter] >= 0
        and places[shorter] + counts[shorter] <= lengths.size
    }

    places[bits] = end
    end += counts[bits]
    limit += counts[bits] << (max_code_bits - bits)
    if limit > 1 << max_code_bits { fail Damaged {} }
    (@limits[bits], @ends[bits]) = (u16(limit), u16(end))
  }

  // The symbols that have no code go last.
  places[0] = end
  for symbol, length in lengths {
    invariant every bits in 0..=max_code_bits {
      places[bits] >= 0
        and places[bits] + counts[bits] - lengths[..symbol].count(other => other == bits)
          <= lengths.size
    }

    invariant every at, kept in @symbols { kept < lengths.size or kept == (old @symbols)[at] }

    @symbols[places[length]] = u16(symbol)
    places[length] += 1
  }
}

// Visits each symbol whose code has this many bits, with that code as it's read.
inline fn Code.for_each_of_length(self, bits: Int, visit: fn(Int, Int)) {
  require 1 <= bits <= first_bits
  proved require @is_sound()

  prove @has_room_at(bits)
  var code = Int(@limits[bits - 1]) >> (max_code_bits - first_bits)
  for at, symbol in @symbols[@ends[bits - 1]..@ends[bits]] {
    invariant code
      == (@limits[bits - 1] >> (max_code_bits - first_bits)) + (at << (first_bits - bits))
    invariant code % (1 << (first_bits - bits)) == 0

    proof reversed_fits(code, bits)
    visit(symbol, reversed_codes[code])
    code += 1 << (first_bits - bits)
  }
}

const reversed_codes: List<u16> =
  List.filled_by(1 << first_bits, code => u16(reversed_code(code, first_bits)))

// Returns the symbol that these bits begin with, and its code's length.
inline fn Code.decode(self, word: u64) -> (Int, Int)? {
  code = u16.wrap(word).reverse_bits() >> 1
  bits = masks.bitmask_x16(length => @limits[length] <= code).count_ones()
  if bits > max_code_bits { return none }
  rank = Int(code - @limits[bits - 1]) >> (max_code_bits - bits)
  (Int(@symbols[@ends[bits - 1] + rank]), bits)
}

// A token takes two lookups, by this many bits each.
const first_bits = 11
const second_bits = 10

// The first lookup finds a literal, a match's length, or a literal and then either. Where the
// distance will go, it says where the table for the second lookup starts. After a length, that
// finds the distance. After literals, it finds up to two more.
const after_length = 0
const after_one_literal = 1 << second_bits
const after_two_literals = 2 << second_bits

inline fn table_part(start: Int) -> u64 { u64(start) << 48 }

type Tables {
  first: [Part; 1 << first_bits] = [0; 1 << first_bits],
  second: [Part; 3 << second_bits] = [0; 3 << second_bits],
  literals: Code = Code {},
  distances: Code = Code {},

  // The literals and lengths that fit in the first table, from the fewest bits.
  singles: List<Single> = [],
}

// Its bits, and its part in a token that it starts and in one that starts with another literal.
data Single { code: Int, leading: u64, following: u64 }

// Takes the lengths of the codes for literals and lengths, and of those for distances.
simd fn Tables.build(edit self, literals: [u8], distances: [u8]) fails Damaged {
  require literals.size <= max_symbols, distances.size <= max_symbols
  proved require are_lengths(literals), are_lengths(distances)
  claim never panics

  simd512.enable()
  @literals.assign(literals)
  @distances.assign(distances)
  @build_first()

  edit parts = @second[after_length..after_one_literal]
  parts[0] = unusual
  for bits in 1..=second_bits {
    double(edit parts, bits)
    @distances.for_each_of_length(bits, (symbol, code) => {
      if symbol >= distance_symbols { return }
      parts[code] = distance_part(symbol, bits) + u64(bits + distance_extra_bits(symbol))
    })
  }
}

// A table grows by a bit at a time: it's doubled, and then what takes just that many bits is put
// in.
inline fn double<T: Plain>(edit table: [T], bits: Int) {
  half = 1 << (bits - 1)
  table.copy_items(0, half, half)
}

inline fn Tables.build_first(edit self) {
  proved require @literals.is_sound()
  claim never panics

  // For each number of bits, where its singles end, and where the literals among them do.
  var ends = [0; first_bits + 1], literal_ends = [0; first_bits + 1]

  // The symbols whose lengths go on into extra bits, with their codes and the bits of those.
  var long = List<(Int, Int, Int)>()
  @singles.clear()
  @first[0] = unusual
  for bits in 1..=first_bits {
    invariant are_long(long),
      are_listed(@singles, ends, literal_ends, bits),
      ends[bits - 1] == @singles.size

    double(edit @first, bits)
    literal_ends[bits] = @singles.size
    @literals.for_each_of_length(bits, (symbol, code) => {
      invariant are_long(long), are_listed(@singles, ends, literal_ends, bits)
      invariant ends[bits - 1] <= literal_ends[bits] <= @singles.size

      if symbol < end_of_block {
        (part, byte) = (one_literal + u64(bits), u64(symbol))
        @first[code] = part + (byte << 16) + table_part(after_one_literal)
        following = part + (byte << 24) + table_part(after_two_literals)
        @singles.push(Single { code, leading: part + (byte << 16), following })
        literal_ends[bits] = @singles.size
      } else if end_of_block < symbol <= end_of_block + length_bases.size {
        long.push((symbol - end_of_block - 1, code, bits))
      }
    })

    for (index, prefix, prefix_bits) in long {
      invariant are_listed(@singles, ends, literal_ends, bits), literal_ends[bits] <= @singles.size
      invariant every single in @singles { single.fits(bits) }

      if prefix_bits + length_extra_bits[index] != bits { continue }
      for extra in 0..1 << (bits - prefix_bits) {
        code = prefix | (extra << prefix_bits)
        part = length_part(length_bases[index] + extra) + u64(bits)
        @first[code] = part
        @singles.push(Single { code, leading: part, following: part })
      }
    }

    ends[bits] = @singles.size
    for literal_bits in 1..bits {
      rest = bits - literal_bits
      followers = @singles[ends[rest - 1]..ends[rest]]
      if followers.is_empty() { continue }
      for literal in @singles[ends[literal_bits - 1]..literal_ends[literal_bits]] {
        for next in followers {
          @first[literal.code | (next.code << literal_bits)] = literal.leading + next.following
        }
      }
    }

    if bits == second_bits { @copy_literal_parts() }
  }
}

// The tables for more literals are the first table's literals, moved along. Anything else there is
// left for the next token.
inline fn Tables.copy_literal_parts(edit self) {
  for at in 0..1 << second_bits {
    part = if @first[at] >= table_part(after_one_literal) { @first[at] } else { 0 }
    (counts, literals) = (part & 0xffff, part & 0xffff_0000)
    @second[after_one_literal + at] = counts | (literals << 8)
    @second[after_two_literals + at] = counts | (literals << 16)
  }
}

// Returns a draft of the token at a position, and the `rest` that finishes it. It takes at most 48
// bits, and none at the end of the block or if they have no meaning. `word` has the first 57.
inline fn Tables.draft(self, word: u64, input: [u8], position: Size) -> (Draft, u32) {
  first = @first[Int(word & ((1 << first_bits) - 1))]
  rest = word >> Int(first & 63)
  draft = first + @second[Int(first >> 48) + Int(rest & ((1 << second_bits) - 1))]
  if draft & (3 * unusual) != 0 { return @unusual_draft(input, position) }

  (draft, u32.wrap(rest))
}

simd fn Tables.unusual_draft(self, input: [u8], position: Size) -> (Draft, u32) {
  word = low_bits.peek_at(input, position)
  (symbol, symbol_bits) = @literals.decode(word) else return (0, 0)
  if symbol < end_of_block { return (one_literal + u64(symbol_bits | (symbol << 16)), 0) }

  index = symbol - end_of_block - 1
  length_bits = Int(length_extra_bits.get(index) else return (0, 0))
  length = length_bases[index] + low_bits_of(word >> symbol_bits, length_bits)

  rest = word >> (symbol_bits + length_bits)
  (distance_symbol, code_bits) = @distances.decode(rest) else return (0, 0)
  if distance_symbol >= distance_symbols { return (0, 0) }
  bits = symbol_bits + length_bits + code_bits + distance_extra_bits(distance_symbol)
  (u64(bits) + length_part(length) + distance_part(distance_symbol, code_bits), u32.wrap(rest))
}

inline fn low_bits_of(word: u64, count: Int) -> Int { Int(word & ((u64(1) << count) - 1)) }
