// Turns a PNG's decompressed rows into slices, a piece at a time.
import cpu/simd512
import ./filters { band_rows, unfilter }
import ./orientation { Orientation }
import ./picture { Pixel, pixel_of }
import ./png_format { Colors, Header, Pass, Problem, large_pixel, small_pixel }
import ./slices { Slicer, Slices }
import ./zlib { Checksum, Window }

// `count` rows of a pass, from its `first`.
pub data Piece { pass: Pass, first: Size, count: Size }

pub type Painter {
  header: Header,
  colors: Colors,
  orientation: Orientation,
  slicer: Slicer,
  checksum: Checksum,

  above: List<u8> = [],  // The last row, as it's stored.
  line: List<u8> = [],   // Room for a row's pixels.

  // An interlaced picture has no whole row until its last pass, so its pixels are all kept.
  canvas: List<u8>,
}

pub fn Painter.new(
  header: Header,
  take colors: Colors,
  orientation: Orientation,
  count: Size,
  strips: Size,
) -> Painter {
  (across, down) = orientation.stored_cells(count, strips)
  Painter {
    header,
    colors,
    orientation,
    slicer: Slicer.new((header.width, header.height), across, down),
    checksum: Checksum.new(),
    canvas: List.filled(if header.is_interlaced { 4 * header.width * header.height } else { 0 }, 0),
  }
}

pub fn Painter.paint(edit self, piece: Piece, edit window: Window) fails Problem {
  require piece.count >= 1

  stride = 1 + @header.row_size(piece.pass)
  if piece.first == 0 { @above = List.filled(stride - 1, 0) }

  window.grow(piece.count.round_up(band_rows) * stride)
  edit room = window.room()
  @checksum.add(room[..piece.count * stride])
  unfilter(edit room, piece.count, @above, @header.pixel_bits().ceil_div(8)) catch _ {
    fail Problem.damaged
  }

  rows = room[..piece.count * stride]
  if is_rgb(@header, @colors) and not @header.is_interlaced and @slicer.can_sum() {
    @slicer.sum_rows(rows[1..], stride, piece.count, 3)
  } else {
    for index in 0..piece.count {
      above: [u8]? = if index > 0 { rows.chunk(index - 1, stride)[1..] } else { none }
      @paint_row(piece.pass, piece.first + index, rows.chunk(index, stride)[1..], above)
    }
  }

  @above.copy_from(rows.last_items(stride - 1))
}

// Takes the row above, unless that was in the last piece.
simd fn Painter.paint_row(edit self, pass: Pass, index: Size, row: [u8], in_piece: [u8]?) {
  simd512.enable()
  (header, colors) = (@header, @colors)
  if not header.is_interlaced and not @slicer.wants_sums() {
    above: [u8]? = if index == 0 { none } else { in_piece else @above[..] }
    if is_rgba(header) {
      @slicer.follow_row(row, above, 32, rgba_pixel)
    } else if header.has_small_pixels() {
      @slicer.follow_row(
        row,
        above,
        header.depth,
        (stored, x) => small_pixel(colors, stored, x, header.depth),
      )
    } else {
      @slicer.follow_row(
        row,
        above,
        header.pixel_bits(),
        (stored, x) => large_pixel(header, colors, stored, x),
      )
    }

    return
  }

  @line.grow_to(4 * header.width, 0)
  edit pixels = @line[..4 * header.columns_in(pass)]
  convert(header, colors, row, edit pixels)
  if not header.is_interlaced {
    @slicer.sum_rows(pixels, pixels.size, 1, 4)
    return
  }

  edit line = @canvas.chunk(pass.top + index * pass.y_step, 4 * header.width)
  for x in 0..pixels.size / 4 {
    line.store_le32(4 * (pass.left + x * pass.x_step), pixels.load_le32(4 * x))
  }
}

// Returns none unless the rows have the checksum that the stream ended with.
pub fn Painter.finish(take self, checksum: u32) -> Slices? {
  if checksum != @checksum.value() { return none }
  if @header.is_interlaced { @slicer.add_picture(@canvas) }
  @orientation.upright(@slicer.finish(), @header.height)
}

// The commonest kinds of picture get code of their own.
fn is_rgb(header: Header, colors: Colors) -> Bool {
  header.color_type is :rgb and header.depth == 8 and colors.key is none
}

fn is_rgba(header: Header) -> Bool { header.color_type is :rgba and header.depth == 8 }

inline fn rgba_pixel(row: [u8], x: Int) -> Pixel {
  [red, green, blue, opacity] = row.load_le32(4 * x).le_bytes()
  if opacity == 255 { [red, green, blue, opacity] } else { pixel_of(red, green, blue, opacity) }
}

simd fn convert(header: Header, colors: Colors, row: [u8], edit pixels: [u8]) {
  if is_rgba(header) {
    for at in 0..row.size - 63 by 64 { fade_block(row[at..][..64], edit pixels[at..][..64]) }
    fill_from(row.size / 64 * 16, edit pixels, x => rgba_pixel(row, x))
  } else if is_rgb(header, colors) {
    fill_from(0, edit pixels, x => [row[3 * x], row[3 * x + 1], row[3 * x + 2], 255])
  } else if header.pixel_bits() == 8 {
    fill_from(0, edit pixels, x => small_pixel(colors, row, x, 8))
  } else if header.has_small_pixels() {
    fill_from(0, edit pixels, x => small_pixel(colors, row, x, header.depth))
  } else {
    fill_from(0, edit pixels, x => large_pixel(header, colors, row, x))
  }
}

inline fn fill_from<E>(first: Int, edit pixels: [u8], pixel_at: fn(Int) -> Pixel fails E) {
  for x in first..pixels.size / 4 { pixels[4 * x..][..4].copy_from(pixel_at(x)) }
}

// Multiplies sixteen pixels' colors by their opacity, as `pixel_of` does.
inline fn fade_block(stored: [u8], edit pixels: [u8]) {
  require stored.size == 64, pixels.size == 64

  var block = [u8(0); 64], factors = [u8(0); 64]
  block.copy_from(stored)
  for k in 0..64 {
    factors[k] = if k % 4 == 3 { 255 } else { block[k | 3] }
  }

  for k in 0..64 { block[k] = u8((u16(block[k]) * u16(factors[k]) + 127) / 255) }
  pixels.copy_from(block)
}
