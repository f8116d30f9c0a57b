// The plain way to read a PNG, whole and a pixel at a time. The real reader has to agree with it.
import crc
import cursor
import ./picture { Picture, Pixel, pixel_of, transparent }
import ./plain_inflate
import ./png_format { Problem }
import ./png_writer { signature }
import ./samples { pixel_at }

// A small file can stand for a huge picture. This many pixels take a gigabyte.
const max_pixels = 1 << 28

table ColorType | code: u8 | channels: Int | min_depth: Int | max_depth: Int {
  gray          | 0        | 1             | 1              | 16
  rgb           | 2        | 3             | 8              | 16
  indexed       | 3        | 1             | 1              | 8
  gray_alpha    | 4        | 2             | 8              | 16
  rgba          | 6        | 4             | 8              | 16
}

// The depth is the number of bits in one channel.
data Header { width: Size, height: Size, depth: Int, color_type: ColorType, is_interlaced: Bool }

data Chunks {
  header: [u8] = [],
  palette: [u8] = [],
  transparency: [u8] = [],
  exif: [u8]? = none,
  data: List<u8> = [],
}

// A grid of pixels that's stored as a picture of its own.
data Pass { left: Int, top: Int, x_step: Int, y_step: Int }

const whole_picture = Pass { left: 0, top: 0, x_step: 1, y_step: 1 }

const interlaced_passes: [Pass; 7] = [
  Pass { left: 0, top: 0, x_step: 8, y_step: 8 },
  Pass { left: 4, top: 0, x_step: 8, y_step: 8 },
  Pass { left: 0, top: 4, x_step: 4, y_step: 8 },
  Pass { left: 2, top: 0, x_step: 4, y_step: 4 },
  Pass { left: 0, top: 2, x_step: 2, y_step: 4 },
  Pass { left: 1, top: 0, x_step: 2, y_step: 2 },
  Pass { left: 0, top: 1, x_step: 1, y_step: 2 },
]

pub fn decode(file: [u8]) -> Picture fails Problem {
  require file.starts_with(signature)

  chunks = read_chunks(file[signature.size..]) catch cursor.Error(_) { fail Problem.cut_short }
  header = read_header(chunks.header)
  colors = read_colors(header, chunks)
  passes = header.passes()
  size = passes.sum(pass => header.rows_in(pass) * (1 + header.row_size(pass)))
  var rows = plain_inflate.decompress(chunks.data, size) catch _ { fail Problem.damaged }

  var bytes = List.filled(4 * header.width * header.height, u8(0)), at = 0
  for pass in passes {
    row_size = header.row_size(pass)
    var above = List.filled(row_size, u8(0))
    for y in pass.top..header.height by pass.y_step {
      filter = rows[at]
      edit row = rows[at + 1..][..row_size]
      unfilter(filter, edit row, above, header.pixel_bits().ceil_div(8))
      above.copy_from(row)
      at += 1 + row_size

      edit line = bytes[4 * (y * header.width + pass.left)..4 * (y + 1) * header.width]
      convert_row(header, colors, row, edit line, pass.x_step)
    }
  }

  stored = Picture { width: header.width, height: header.height, bytes }
  match orientation_in(chunks.exif else []) catch _ { 1 } {
    2 => mirrored(stored)
    3 => rotated(rotated(stored))
    4 => rotated(rotated(mirrored(stored)))
    5 => mirrored(rotated(stored))
    6 => rotated(stored)
    7 => rotated(mirrored(stored))
    8 => rotated(rotated(rotated(stored)))
    else => stored
  }
}

// Returns the value of the first directory's first orientation, if that's one short number.
pub fn orientation_in(exif: [u8]) -> Int fails cursor.Error {
  var input = cursor.new(exif)
  order: cursor.ByteOrder = match input.bytes(4) {
    "MM\0*" => :big
    "II*\0" => :little
    else => return 1
  }

  _ = input.bytes(Int(input.u32(order)) - 8)
  for _ in 0..input.u16(order) {
    (tag, kind, count, value) =
      (input.u16(order), input.u16(order), input.u32(order), input.u16(order))
    _ = input.bytes(2)
    if tag == 0x112 {
      return if kind == 3 and count == 1 and 1 <= value <= 8 { value } else { 1 }
    }
  }

  1
}

// Swaps left and right.
fn mirrored(picture: Picture) -> Picture {
  var bytes = List<u8>()
  for y in 0..picture.height {
    for x in reverse 0..picture.width { bytes.extend(pixel_at(picture, x, y)) }
  }

  Picture { ..picture, bytes }
}

// Rotates it a quarter of the way round, clockwise.
fn rotated(picture: Picture) -> Picture {
  var bytes = List<u8>()
  for x in 0..picture.width {
    for y in reverse 0..picture.height { bytes.extend(pixel_at(picture, x, y)) }
  }

  Picture { width: picture.height, height: picture.width, bytes }
}

fn read_chunks(bytes: [u8]) -> Chunks {
  var chunks = Chunks {}, input = cursor.new(bytes), has_rows = false
  loop {
    size = input.be32()
    kind = input.bytes(4)
    earlier: [u8]? = match kind {
      "IHDR" => chunks.header
      "PLTE" => chunks.palette
      "tRNS" => chunks.transparency
      else => none
    }

    // Each of those comes once, before the rows, and none is longer than a full palette.
    if earlier is some(had) and (had.size > 0 or has_rows or size > 768) { fail Problem.damaged }
    has_rows = has_rows or kind == "IDAT".bytes

    contents = input.bytes(size)
    if input.be32() != crc.crc32(crc.crc32(0, kind), contents) { fail Problem.damaged }

    match kind {
      "IHDR" => chunks.header = contents
      "PLTE" => chunks.palette = contents
      "tRNS" => chunks.transparency = contents
      "eXIf" => if chunks.exif is none and not has_rows { chunks.exif = contents }
      "IDAT" => chunks.data.extend(contents)
      "IEND" => return chunks

      // Only a chunk whose name starts in lower case may be skipped.
      else => if kind[0] is not 'a'..='z' { fail Problem.damaged }
    }
  }
}

fn read_header(bytes: [u8]) -> Header {
  [_, _, _, _, _, _, _, _, depth, code, 0, 0, interlace] = bytes else fail Problem.damaged
  color_type =
    ColorType.all.first_where(each_type => each_type.code == code) else fail Problem.damaged

  (width, height) = (Int(bytes.load_be32(0)), Int(bytes.load_be32(4)))
  is_depth = depth.is_power_of_two() and color_type.min_depth <= depth <= color_type.max_depth
  if width == 0 or height == 0 or not is_depth or interlace > 1 { fail Problem.damaged }
  if width > max_pixels / height { fail Problem.too_large }
  Header { width, height, depth, color_type, is_interlaced: interlace == 1 }
}

// A pass with no pixels isn't stored.
fn Header.passes(self) -> List<Pass> {
  if not @is_interlaced { return [whole_picture] }
  interlaced_passes.filter(pass => pass.left < @width and pass.top < @height)
}

fn Header.pixel_bits(self) -> Int { @depth * @color_type.channels }

fn Header.rows_in(self, pass: Pass) -> Int { (@height - pass.top).ceil_div(pass.y_step) }

fn Header.row_size(self, pass: Pass) -> Int {
  ((@width - pass.left).ceil_div(pass.x_step) * @pixel_bits()).ceil_div(8)
}

// `key` is the one color that's transparent, in a picture that has no palette and no alpha channel.
data Colors { palette: List<Pixel> = [], key: [Int; 3]? = none }

fn read_colors(header: Header, chunks: Chunks) -> Colors {
  extra = chunks.transparency
  match header.color_type {
    :indexed => {
      if chunks.palette.size % 3 != 0 { fail Problem.damaged }
      var palette = List<Pixel>()
      for rgb in chunks.palette.chunks(3) {
        // Entries past the end of the transparency chunk are opaque.
        palette.push(pixel_of(rgb[0], rgb[1], rgb[2], extra.get(palette.size) else 255))
      }

      Colors { palette }
    }
    :gray if extra.size == 2 => Colors { key: [sample(extra, 0, 16); 3] }
    :rgb if extra.size == 6 => Colors {
      key: [sample(extra, 0, 16), sample(extra, 1, 16), sample(extra, 2, 16)],
    }
    :gray | :rgb if not extra.is_empty() => fail Problem.damaged
    :gray | :rgb | :gray_alpha | :rgba => Colors {}
  }
}

// Each byte is stored as its difference from a prediction. `back` is how far off the same channel
// of the pixel to the left is.
pub fn unfilter(filter: u8, edit row: [u8], above: [u8], back: Size) {
  require above.size == row.size, 1 <= back <= row.size

  match filter {
    0 => {}
    1 => for i in back..row.size { row[i] = row[i] +% row[i - back] }
    2 => for i in 0..row.size { row[i] = row[i] +% above[i] }
    3 => {
      for i in 0..back { row[i] = row[i] +% above[i] / 2 }
      for i in back..row.size { row[i] = row[i] +% u8((Int(row[i - back]) + above[i]) / 2) }
    }
    4 => {
      for i in 0..back { row[i] = row[i] +% above[i] }
      for i in back..row.size {
        row[i] = row[i] +% paeth(row[i - back], above[i], above[i - back])
      }
    }
    else => fail Problem.damaged
  }
}

// Returns whichever neighbor is nearest to left + up - corner.
pub fn paeth(left: u8, up: u8, corner: u8) -> u8 {
  from_left = (Int(up) - corner).abs()
  from_up = (Int(left) - corner).abs()
  from_corner = (Int(left) + up - 2 * Int(corner)).abs()
  other = if from_up <= from_corner { up } else { corner }
  if from_left <= min(from_up, from_corner) { left } else { other }
}

// Writes the row's pixels to every `x_step`th pixel of the line.
fn convert_row(header: Header, colors: Colors, row: [u8], edit line: [u8], x_step: Int) {
  for x in 0..(line.size / 4).ceil_div(x_step) {
    line[4 * x * x_step..][..4].copy_from(any_pixel(header, colors, row, x))
  }
}

fn any_pixel(header: Header, colors: Colors, row: [u8], x: Int) -> Pixel {
  depth = header.depth
  channels = header.color_type.channels
  var samples = [0; 4]
  for channel in 0..channels {
    samples[channel] = sample(row, x * channels + channel, depth)
  }

  opaque = (1 << depth) - 1
  [red, green, blue, alpha] = match header.color_type {
    :indexed => return colors.palette.get(samples[0]) else fail Problem.damaged
    :gray => [samples[0], samples[0], samples[0], opaque]
    :gray_alpha => [samples[0], samples[0], samples[0], samples[1]]
    :rgb => [samples[0], samples[1], samples[2], opaque]
    :rgba => samples
  }

  if colors.key is some(key) and key.map(level => level & opaque) == [red, green, blue] {
    return transparent
  }

  pixel_of(to_byte(red, depth), to_byte(green, depth), to_byte(blue, depth), to_byte(alpha, depth))
}

// Samples are packed from the highest bit of each byte.
fn sample(row: [u8], index: Int, depth: Int) -> Int {
  if depth == 16 { return row.load_be16(2 * index) }
  bit = index * depth
  (Int(row[bit / 8]) >> (8 - depth - bit % 8)) & ((1 << depth) - 1)
}

fn to_byte(value: Int, depth: Int) -> u8 {
  u8(match depth {
    1 => value * 255
    2 => value * 85
    4 => value * 17
    8 => value
    else => value >> 8
  })
}
