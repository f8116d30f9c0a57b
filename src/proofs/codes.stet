// Why building the tables for a block stays in range.
part of zlib

spec fn are_lengths(lengths: [u8]) -> Bool {
  every length in lengths { length <= max_code_bits }
}

// Whether each length has room for a code for each of its symbols.
spec fn Code.is_sound(self) -> Bool {
  every bits in 1..=max_code_bits { @has_room_at(bits) }
}

spec fn Code.has_room_at(self, bits: Int) -> Bool {
  1 <= bits <= max_code_bits
    and @ends[bits - 1] <= @ends[bits] <= max_symbols
    and @limits[bits] <= 1 << max_code_bits
    and @limits[bits - 1] % (1 << (max_code_bits - bits)) == 0
    and @limits[bits]
      == @limits[bits - 1] + ((@ends[bits] - @ends[bits - 1]) << (max_code_bits - bits))
}

proof fn reversed_fits(code: Int, bits: Int) {
  require 1 <= bits <= first_bits,
    0 <= code < 1 << first_bits,
    code % (1 << (first_bits - bits)) == 0
  claim reversed_codes[code] < 1 << bits
}

spec fn Single.fits(self, bits: Int) -> Bool {
  0 <= bits <= first_bits
    and 0 <= @code < 1 << bits
    and @leading < 1 << 42
    and @following < (after_two_literals << 48) + (1 << 42)
}

spec fn are_long(long: [(Int, Int, Int)]) -> Bool {
  every (index, prefix, bits) in long {
    0 <= index < length_bases.size and 1 <= bits <= first_bits and 0 <= prefix < 1 << bits
  }
}

// Whether the singles up to each end have no more than that many bits.
spec fn are_listed(singles: [Single], ends: [Int], literal_ends: [Int], to: Int) -> Bool {
  1 <= to <= ends.size and literal_ends.size == ends.size and ends[0] == 0 and every bits in 1..to {
    0 <= ends[bits - 1] <= literal_ends[bits] <= ends[bits] <= singles.size
      and every at in 0..ends[bits] { singles[at].fits(bits) }
  }
}
