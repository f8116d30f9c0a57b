// Compressing. Only runs of one byte are made shorter, since a preview has little else.
part of zlib

// These are the bytes whose fixed codes have 8 bits.
pub type RunByte = u8 where it < 144

pub data Run { byte: RunByte, count: u16 }

pub spec fn bytes_of(runs: [Run]) -> List<u8> {
  claim result.size == runs.sum(run => run.count)

  last = runs.last() else return []
  bytes_of(runs[..runs.size - 1]) + repeated_byte(last.byte, last.count)
}

// A run is cut into pieces of at most this size, each of which is its byte and then one match.
const max_piece = 1 + max_match

// A piece is written as `code * copies + repeat`, where `code` is its byte's. One that's too short
// for a match has copies of that code in its place.
data PieceCode { copies: u32, repeat: u32, bits: u8 where it <= 32 }

const piece_codes: List<PieceCode> = List.filled_by(max_piece + 1, piece_code)
const byte_codes: List<u8> = List.filled_by(144, byte => u8(reversed_code(fixed_code(byte).0, 8)))

fn piece_code(size: Int) -> PieceCode {
  if size <= min_match {
    return PieceCode { copies: 0x01_0101 >> (24 - 8 * size), repeat: 0, bits: u8(8 * size) }
  }

  index = length_bases.partition_point(base => base < size) - 1
  (code, bits) = fixed_code(end_of_block + 1 + index)
  repeat = reversed_code(code, bits) | ((size - 1 - length_bases[index]) << bits)

  // The code for a distance of 1 is five zeros.
  PieceCode {
    copies: 1,
    repeat: u32(repeat << 8),
    bits: u8(8 + bits + length_extra_bits[index] + 5),
  }
}

// The last run is held back, since the next may continue it.
pub type RunWriter {
  out: low_bits.Writer,
  checksum: Checksum = Checksum {},
  last_byte: RunByte = 0,
  last_count: Size = 0,

  // All that it has been given. Only tests show that the stream holds this.
  pub readonly added: ProofOnly<List<u8>> = proof_only([]),
}

pub fn RunWriter.new() -> RunWriter {
  claim result.added == []

  var out = low_bits.Writer.append_to([0x78, 0x01])
  out.put(1, 1)  // This is the last block,
  out.put(1, 2)  // and it uses the fixed codes.
  RunWriter { out }
}

pub fn RunWriter.add(edit self, runs: [Run]) {
  claim @added == old @added + bytes_of(runs)

  for run in runs {
    if run.byte != @last_byte and run.count > 0 {
      @write_last_run()
      (@last_byte, @last_count) = (run.byte, 0)
    }

    @last_count += run.count
  }

  @checksum.add_runs(runs)
  @added = proof_only(@added + bytes_of(runs))
}

pub fn RunWriter.finish(take self) -> List<u8> {
  @write_last_run()
  @out.put(0, fixed_code(end_of_block).1)
  var stream = @out.finish()
  stream.put_be32(@checksum.value())
  stream
}

inline fn RunWriter.write_last_run(edit self) {
  code = Int(byte_codes[@last_byte])
  var left = @last_count
  loop {
    piece = piece_codes[min(left, max_piece)]
    @out.put(code * piece.copies + piece.repeat, piece.bits)
    if left <= max_piece { return }
    left -= max_piece
  }
}
