// Writes PNG files, sound or not, for the reader's tests.
import random
import ./plain_writer
import ./png_format { ColorType, Header }
import ./png_writer { put_chunk, signature }
import ./random_exif { random_exif }
import ./random_streams { stream_in_blocks }

// A chunk's kind and its contents.
pub type Chunk = (Text, List<u8>)

// Every file is put together here. The last chunk, IEND, is added.
pub fn file_from(chunks: [Chunk]) -> List<u8> {
  var file = copy signature[..]
  for (kind, contents) in chunks { put_chunk(edit file, kind, contents) }
  put_chunk(edit file, "IEND", [])
  file
}

pub fn header_of(
  size: (Size, Size),
  depth: Int,
  color_type: ColorType,
  is_interlaced: Bool = false,
) -> Header {
  Header { width: size.0, height: size.1, depth, color_type, is_interlaced }
}

pub fn header_chunk(header: Header) -> Chunk {
  kind = [u8(header.depth), header.color_type.code, 0, 0, u8(Int(header.is_interlaced))]
  ("IHDR", concat([u32(header.width).be_bytes(), u32(header.height).be_bytes(), kind]))
}

// Each row starts with its filter.
pub fn rows_chunk(rows: [u8]) -> Chunk { ("IDAT", plain_writer.compress(rows)) }

// A file that isn't interlaced, with any other chunks between its header and its rows.
pub fn file_of(
  size: (Size, Size),
  depth: Int,
  color_type: ColorType,
  rows: [u8],
  others: [Chunk] = [],
) -> List<u8> {
  file_for(header_of(size, depth, color_type), others, [rows_chunk(rows)])
}

pub fn file_for(header: Header, others: [Chunk], data: [Chunk]) -> List<u8> {
  var chunks: List<Chunk> = [header_chunk(header)]
  chunks.extend(others)
  chunks.extend(data)
  file_from(chunks)
}

pub type Look =
  | sparse   // Most bytes are zero, so with Up or Paeth most pixels are the same as above.
  | noise    // Every byte is random, and so is each row's filter.
  | drawing  // It has bands of rows that are alike, in a few flat colors.

pub fn random_rows(edit rng: random.Rng, header: Header, look: Look) -> List<u8> {
  back = header.pixel_bits().ceil_div(8)
  rarity = if look is :sparse { 1 << rng.below(9) } else { 1 }
  var rows = List<u8>()
  for pass in header.passes() {
    var row = List.filled(header.row_size(pass), u8(0))
    for _ in 0..header.rows_in(pass) {
      match look {
        :sparse => {
          rows.push(u8([0, 1, 2, 2, 3, 4, 4][rng.below(7)]))
          for edit byte in row {
            byte = u8(if rng.below(rarity) == 0 { rng.below(256) } else { 0 })
          }
        }
        :noise => {
          row = random_bytes(edit rng, row.size)
          rows.push(u8(rng.below(5)))
        }
        :drawing => {
          if rng.below(8) == 0 { paint_band(edit rng, edit row, back) }
          rows.push(0)
        }
      }

      rows.extend(row)
    }
  }

  rows
}

// Gives a run of pixels one color. Each has `back` bytes.
fn paint_band(edit rng: random.Rng, edit row: [u8], back: Size) {
  color = random_bytes(edit rng, back)
  left = rng.below(row.size / back)
  for x in left..=left + rng.below(row.size / back - left) { row.chunk(x, back).copy_from(color) }
}

fn random_bytes(edit rng: random.Rng, size: Size) -> List<u8> {
  List.filled_by(size, _ => u8(rng.below(256)))
}

// Noise and drawings are always sound. A sparse picture's palette may be too short for its pixels,
// and its zeros may be transparent.
fn random_colors(edit rng: random.Rng, color_type: ColorType, look: Look) -> List<Chunk> {
  if look is not :sparse {
    if color_type is not :indexed { return [] }
    palette = random_bytes(edit rng, 3 * 256)
    size = rng.below(256)
    return [("PLTE", palette), ("tRNS", random_bytes(edit rng, size))]
  }

  entries = 256 - rng.below(2) * rng.below(256)
  palette = random_bytes(edit rng, 3 * entries)
  clear = if color_type is :indexed {
    rng.below(256)
  } else {
    rng.below(2) * 2 * color_type.channels
  }

  [("PLTE", palette), ("tRNS", List.filled(clear, 0))]
}

// Half of the files have an orientation tag.
pub fn random_file(edit rng: random.Rng, header: Header, look: Look) -> List<u8> {
  rows = random_rows(edit rng, header, look)
  var others = random_colors(edit rng, header.color_type, look)
  if rng.below(2) == 0 {
    others.push(("eXIf", random_exif(edit rng, 1 + rng.below(8))))
  }

  // Only a stream in blocks has segments that can be read ahead.
  is_in_blocks = look is :noise or (look is :drawing and rng.below(2) == 1)
  data: Chunk = if is_in_blocks {
    ("IDAT", stream_in_blocks(rows, 300 + rng.below(1500)))
  } else {
    rows_chunk(rows)
  }

  file_for(header, others, [data])
}

// Noise that takes several segments and several chunks. It may have a row too many or too few.
pub fn file_in_blocks(edit rng: random.Rng, rows_over: Int) -> List<u8> {
  header = header_of((1 + rng.below(120), 2 + rng.below(60)), 8, :rgb)
  rows = random_rows(edit rng, Header { ..header, height: header.height + rows_over }, :noise)
  stream = stream_in_blocks(rows, 500 + rng.below(1500))
  parts: List<Chunk> = stream.chunks(1 + rng.below(9000)).map(part => ("IDAT", copy part))
  file_for(header, [], parts)
}
