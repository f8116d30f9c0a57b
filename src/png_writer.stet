// Writes a PNG whose pixels are indexes into a palette. It takes each row as runs of one color, so
// the picture is never held in memory.
import colors { Color }
import crc
import ./zlib { Run, RunWriter, bytes_of }

pub const signature: [u8; 8] = [0x89, 'P', 'N', 'G', '\r', '\n', 0x1a, '\n']

const no_filter = 0
const up_filter = 2

pub type Writer {
  pub readonly width: u16,
  pub readonly height: Size = 0,
  pub readonly rows: ProofOnly<List<List<u8>>> = proof_only([]),  // The pixels so far.
  above: List<Run> = [],
  stream: RunWriter,
}
  // There are exactly width times height pixels, and they're what the compressor has been given.
  claim @width >= 1, @rows.size == @height, every row in @rows { row.size == @width }
  claim stores(@stream.added, @rows), @stream.added.size == @height * (1 + @width)
  claim if @height == 0 { @above == [] } else { bytes_of(@above) == @rows[@height - 1] }

// Whether a PNG's reader would get those rows from these bytes, once it had decompressed them.
spec fn stores(bytes: [u8], rows: [List<u8>]) -> Bool {
  row = rows.last() else return bytes.size == 0
  (start, earlier) = (bytes.size - 1 - row.size, rows[..rows.size - 1])
  start >= 0
    and stores(bytes[..start], earlier)
    and (bytes[start..] == [0] + row
      or (bytes[start..] == [2] + repeated_byte(0, row.size) and earlier.last() == row))
}

pub fn Writer.new(width: u16) -> Writer {
  proved require width >= 1

  claim result.width == width, result.height == 0

  Writer { width, stream: RunWriter.new() }
}

// Adds `count` copies of a row. Its runs should be as long as they can be, so that rows with the
// same pixels have the same runs.
pub fn Writer.add_rows(edit self, row: [Run], count: Size) {
  proved require count >= 1, bytes_of(row).size == @width

  claim @width == old @width, @height == old @height + count, @rows[..old @height] == old @rows
  claim every y in old @height..@height { @rows[y] == bytes_of(row) }

  spec var rows = @rows
  is_new = row != @above
  if is_new {
    spec earlier = @stream.added
    @stream.add([Run { byte: no_filter, count: 1 }])
    @stream.add(row)
    @above.clear()
    @above.extend(row)
    proof one_more_row(earlier, [0] + bytes_of(row), rows, bytes_of(row))
    spec rows = rows + [bytes_of(row)]
  }

  // A row that repeats the one above is written as its difference from that, which is all zeros.
  for done in Int(is_new)..count {
    invariant rows.size == @height + done, rows[..@height] == @rows, rows.last() == bytes_of(row)
    invariant stores(@stream.added, rows), @stream.added.size == rows.size * (1 + @width)

    @stream.add([Run { byte: up_filter, count: 1 }, Run { byte: 0, count: @width }])
    spec rows = rows + [bytes_of(row)]
  }

  @height += count
  @rows = proof_only(rows)
}

proof fn one_more_row(bytes: [u8], line: [u8], rows: [List<u8>], row: List<u8>) {
  require stores(bytes, rows)
  require line == [0] + row or (line == [2] + repeated_byte(0, row.size) and rows.last() == row)
  claim stores(bytes + line, rows + [row])
}

pub fn Writer.finish(take self, palette: [Color]) -> List<u8> {
  require palette.size <= 256

  proved require @height >= 1,
    every row in @rows {
      every index in row { index < palette.size }
    }

  // The header has the picture's size.
  claim result.size >= 24,
    result[16..24] == big_endian_bytes(old @width, 4) + big_endian_bytes(old @height, 4)

  var header = List<u8>()
  header.put_be32(@width)
  header.put_be32(u32(@height))
  header.extend([8, 3, 0, 0, 0])  // It has 8 bits a pixel and a palette, and isn't interlaced.

  var entries = List<u8>()
  for color in palette { entries.extend([color.red(), color.green(), color.blue()]) }

  var out = copy signature[..]
  put_chunk(edit out, "IHDR", header)
  put_chunk(edit out, "PLTE", entries)
  put_chunk(edit out, "IDAT", @stream.finish())
  put_chunk(edit out, "IEND", [])
  out
}

pub fn put_chunk(edit out: List<u8>, kind: Str, contents: [u8]) {
  spec start = (old out).size + 4 + kind.size
  claim out.size == start + contents.size + 4
  claim out[..(old out).size] == old out, out[start..start + contents.size] == contents

  out.put_be32(u32(contents.size))
  out.extend(kind)
  out.extend(contents)
  out.put_be32(crc.crc32(crc.crc32(0, kind), contents))
}
