// Turns a PNG's decompressed rows into slices, a piece at a time.
import masks
import cpu/simd512
import ./filters { band_rows, unfilter }
import ./png_format { Colors, Header, Pass, Problem, any_pixel }
import ./slices { Slicer, Slices }
import ./zlib { Checksum, Window }

// `count` rows of a pass, from its `first`.
pub data Piece { pass: Pass, first: Size, count: Size }

pub type Painter {
  header: Header,
  colors: Colors,
  slicer: Slicer,
  checksum: Checksum,

  // The last row, as it's stored and as pixels.
  above: List<u8> = [],
  line: List<u8> = [],

  // An interlaced picture has no whole row until its last pass, so its pixels are all kept.
  canvas: List<u8>,
}

pub fn Painter.new(header: Header, take colors: Colors, count: Size, strips: Size) -> Painter {
  channels = if is_plain_rgb(header, colors) { 3 } else { 4 }
  Painter {
    header,
    colors,
    slicer: Slicer.new((header.width, header.height), channels, count, strips),
    checksum: Checksum.new(),
    canvas: List.filled(if header.is_interlaced { 4 * header.width * header.height } else { 0 }, 0),
  }
}

// The slicer takes such rows as they are.
fn is_plain_rgb(header: Header, colors: Colors) -> Bool {
  header.color_type is :rgb
    and header.depth == 8
    and colors.key is none
    and not header.is_interlaced
}

pub fn Painter.paint(edit self, piece: Piece, edit window: Window) fails Problem {
  require piece.count >= 1

  (header, pass) = (@header, piece.pass)
  row_size = header.row_size(pass)
  is_plain = is_plain_rgb(header, @colors)
  if piece.first == 0 {
    @above = List.filled(row_size, 0)
    if not is_plain { @line = List.filled(4 * header.columns_in(pass), 0) }
  }

  size = piece.count * (row_size + 1)
  window.grow(piece.count.round_up(band_rows) * (row_size + 1))
  edit room = window.room()
  @checksum.add(room[..size])
  unfilter(edit room, piece.count, @above, header.pixel_bits().ceil_div(8)) catch _ {
    fail Problem.damaged
  }

  rows = room[..size]
  for index in 0..piece.count {
    row = rows.chunk(index, row_size + 1)[1..]
    if is_plain {
      @slicer.add(row)
      continue
    }

    if piece.first + index == 0 {
      convert(header, @colors, row, edit @line, 0, row_size)
    } else {
      above = if index == 0 { @above[..] } else { rows.chunk(index - 1, row_size + 1)[1..] }
      convert_changes(header, @colors, row, above, edit @line)
    }

    if header.is_interlaced {
      @add_to_canvas(pass, piece.first + index)
    } else {
      @slicer.add(@line)
    }
  }

  @above.copy_from(rows.last_items(row_size))
}

fn Painter.add_to_canvas(edit self, pass: Pass, index: Size) {
  edit row = @canvas.chunk(pass.top + index * pass.y_step, 4 * @header.width)
  for x in 0..@line.size / 4 {
    row.store_le32(4 * (pass.left + x * pass.x_step), @line.load_le32(4 * x))
  }
}

// Returns none unless the rows have the checksum that the stream ended with.
pub fn Painter.finish(take self, checksum: u32) -> Slices? {
  if checksum != @checksum.value() { return none }
  for row in @canvas.chunks(4 * @header.width) { @slicer.add(row) }
  @slicer.finish()
}

// Most of a drawing's row is the same as above, and the line has those pixels already.
simd fn convert_changes(header: Header, colors: Colors, row: [u8], above: [u8], edit line: [u8]) {
  require above.size == row.size

  simd512.enable()
  is_rgba = header.color_type is :rgba and header.depth == 8
  for at in 0..row.size - 63 by 64 {
    changes = masks.bitmask_x64(k => row[at + k] != above[at + k])
    if changes == 0 { continue }

    if is_rgba {
      fade_block(row[at..][..64], edit line[at..][..64])
    } else {
      convert(
        header,
        colors,
        row,
        edit line,
        at + changes.trailing_zeros(),
        at + changes.bit_width(),
      )
    }
  }

  rest = row.size - row.size % 64
  if rest < row.size { convert(header, colors, row, edit line, rest, row.size) }
}

// Multiplies sixteen pixels' colors by their opacity, as `pixel_of` does.
inline fn fade_block(stored: [u8], edit pixels: [u8]) {
  require stored.size == 64, pixels.size == 64

  var block = [u8(0); 64], factors = [u8(0); 64]
  block.copy_from(stored)
  for k in 0..64 {
    factors[k] = if k % 4 == 3 { 255 } else { block[k | 3] }
  }

  for k in 0..64 { block[k] = u8((u16(block[k]) * u16(factors[k]) + 127) / 255) }
  pixels.copy_from(block)
}

// Converts each pixel that has any of the row's bytes from `start` to `end`.
fn convert(header: Header, colors: Colors, row: [u8], edit line: [u8], start: Size, end: Size) {
  bits = header.pixel_bits()
  (first, last) = (8 * start / bits, min((8 * end).ceil_div(bits), line.size / 4))
  if header.color_type is :indexed and bits == 8 {
    for x in first..last {
      line[4 * x..][..4].copy_from(colors.palette.get(row[x]) else fail Problem.damaged)
    }

    return
  }

  for x in first..last {
    line[4 * x..][..4].copy_from(any_pixel(header, colors, row, x))
  }
}
