// Writes a PNG whose pixels are indexes into a palette. It takes each row as runs of one color, so
// the picture is never held in memory.
import colors { Color }
import crc
import ./zlib { Run, RunWriter }

pub const signature: [u8; 8] = [0x89, 'P', 'N', 'G', '\r', '\n', 0x1a, '\n']

const no_filter = 0
const up_filter = 2

pub type Writer { width: u16, height: Size = 0, above: List<Run> = [], stream: RunWriter }

pub fn Writer.new(width: u16) -> Writer { Writer { width, stream: RunWriter.new() } }

// Adds `count` copies of a row. Its runs have to be as long as they can be, so that rows with the
// same pixels have the same runs.
pub fn Writer.add_rows(edit self, row: [Run], count: Size) {
  require count >= 1

  is_new = row != @above
  if is_new {
    @stream.add([Run { byte: no_filter, count: 1 }])
    @stream.add(row)
    @above.clear()
    @above.extend(row)
  }

  // A row that repeats the one above is written as its difference from that, which is all zeros.
  for _ in Int(is_new)..count {
    @stream.add([Run { byte: up_filter, count: 1 }, Run { byte: 0, count: @width }])
  }

  @height += count
}

pub fn Writer.finish(take self, palette: [Color]) -> List<u8> {
  require palette.size <= 256

  var header = List<u8>()
  header.put_be32(@width)
  header.put_be32(u32(@height))
  header.extend([8, 3, 0, 0, 0])  // It has 8 bits a pixel and a palette, and isn't interlaced.

  var entries = List<u8>()
  for color in palette { entries.extend([color.red(), color.green(), color.blue()]) }

  var out = copy signature[..]
  put_chunk(edit out, "IHDR", header)
  put_chunk(edit out, "PLTE", entries)
  put_chunk(edit out, "IDAT", @stream.finish())
  put_chunk(edit out, "IEND", [])
  out
}

pub fn put_chunk(edit out: List<u8>, kind: Str, contents: [u8]) {
  out.put_be32(u32(contents.size))
  out.extend(kind)
  out.extend(contents)
  out.put_be32(crc.crc32(crc.crc32(0, kind), contents))
}
