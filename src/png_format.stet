// What a PNG's chunks say about its rows, and how those become pixels. Colors are taken as sRGB.
import ./picture { Pixel, pixel_of, transparent }

// A small file can stand for a huge picture. This many pixels take a gigabyte, if it's interlaced.
const max_pixels = 1 << 28

pub table Problem | message: Str {
  cut_short       | "the PNG is incomplete"
  damaged         | "the PNG is damaged"
  too_large       | "the PNG has more than 268 million pixels"
}

pub table ColorType | code: u8 | channels: Int | min_depth: Int | max_depth: Int {
  gray              | 0        | 1             | 1              | 16
  rgb               | 2        | 3             | 8              | 16
  indexed           | 3        | 1             | 1              | 8
  gray_alpha        | 4        | 2             | 8              | 16
  rgba              | 6        | 4             | 8              | 16
}

// The depth is the number of bits in one channel.
pub data Header {
  width: Size,
  height: Size,
  depth: Int,
  color_type: ColorType,
  is_interlaced: Bool,
}

// A grid of pixels that's stored as a picture of its own.
pub data Pass { left: Int, top: Int, x_step: Int, y_step: Int }

const whole_picture = Pass { left: 0, top: 0, x_step: 1, y_step: 1 }

const interlaced_passes: [Pass; 7] = [
  Pass { left: 0, top: 0, x_step: 8, y_step: 8 },
  Pass { left: 4, top: 0, x_step: 8, y_step: 8 },
  Pass { left: 0, top: 4, x_step: 4, y_step: 8 },
  Pass { left: 2, top: 0, x_step: 4, y_step: 4 },
  Pass { left: 0, top: 2, x_step: 2, y_step: 4 },
  Pass { left: 1, top: 0, x_step: 2, y_step: 2 },
  Pass { left: 0, top: 1, x_step: 1, y_step: 2 },
]

pub fn read_header(bytes: [u8]) -> Header {
  [_, _, _, _, _, _, _, _, depth, code, 0, 0, interlace] = bytes else fail Problem.damaged
  color_type =
    ColorType.all.first_where(each_type => each_type.code == code) else fail Problem.damaged

  (width, height) = (Int(bytes.load_be32(0)), Int(bytes.load_be32(4)))
  is_depth = depth.is_power_of_two() and color_type.min_depth <= depth <= color_type.max_depth
  if width == 0 or height == 0 or not is_depth or interlace > 1 { fail Problem.damaged }
  if width > max_pixels / height { fail Problem.too_large }
  Header { width, height, depth, color_type, is_interlaced: interlace == 1 }
}

// A pass with no pixels isn't stored.
pub fn Header.passes(self) -> List<Pass> {
  if not @is_interlaced { return [whole_picture] }
  interlaced_passes.filter(pass => pass.left < @width and pass.top < @height)
}

pub fn Header.pixel_bits(self) -> Int { @depth * @color_type.channels }

pub fn Header.rows_in(self, pass: Pass) -> Int { (@height - pass.top).ceil_div(pass.y_step) }

pub fn Header.columns_in(self, pass: Pass) -> Int { (@width - pass.left).ceil_div(pass.x_step) }

pub fn Header.row_size(self, pass: Pass) -> Int { (@columns_in(pass) * @pixel_bits()).ceil_div(8) }

// Returns how many bytes the rows take, with their filters, once they're decompressed.
pub fn Header.stored_size(self) -> Int {
  @passes().sum(pass => @rows_in(pass) * (1 + @row_size(pass)))
}

// Such pixels are looked up in a palette, even if they're gray.
pub fn Header.has_small_pixels(self) -> Bool { @pixel_bits() <= 8 }

// `key` is the one color that's transparent, in a picture that has no palette and no alpha channel.
pub data Colors { palette: List<Pixel> = [], key: [Int; 3]? = none }

// Takes the contents of the palette and transparency chunks.
pub fn read_colors(header: Header, entries: [u8], transparency: [u8]) -> Colors {
  match header.color_type {
    :indexed => {
      if entries.size % 3 != 0 { fail Problem.damaged }
      var palette = List<Pixel>()
      for rgb in entries.chunks(3) {
        // Entries past the end of the transparency chunk are opaque.
        palette.push(pixel_of(rgb[0], rgb[1], rgb[2], transparency.get(palette.size) else 255))
      }

      Colors { palette }
    }
    :gray if transparency.size is 0 | 2 => {
      key: Int? = if transparency.is_empty() { none } else { key_sample(header, transparency, 0) }
      if header.depth == 16 { return Colors { key: key.map(level => [level; 3]) } }
      Colors {
        palette: List.filled_by(1 << header.depth, level => {
          gray = to_byte(level, header.depth)
          if key == level { transparent } else { [gray, gray, gray, 255] }
        }),
      }
    }
    :rgb if transparency.size == 6 => Colors {
      key: [
        key_sample(header, transparency, 0),
        key_sample(header, transparency, 1),
        key_sample(header, transparency, 2),
      ],
    }
    :gray | :rgb if not transparency.is_empty() => fail Problem.damaged
    :gray | :rgb | :gray_alpha | :rgba => Colors {}
  }
}

// The transparent color has 16 bits for each channel, of which only the picture's depth count.
fn key_sample(header: Header, transparency: [u8], channel: Int) -> Int {
  sample(transparency, channel, 16) % (1 << header.depth)
}

pub inline fn small_pixel(colors: Colors, row: [u8], x: Int, depth: Int) -> Pixel {
  colors.palette.get(sample(row, x, depth)) else fail Problem.damaged
}

pub inline fn large_pixel(header: Header, colors: Colors, row: [u8], x: Int) -> Pixel {
  (depth, channels) = (header.depth, header.color_type.channels)
  at = x * channels
  first = sample(row, at, depth)
  color = if channels < 3 {
    [first; 3]
  } else {
    [first, sample(row, at + 1, depth), sample(row, at + 2, depth)]
  }

  if colors.key == color { return transparent }

  opacity = if channels % 2 == 0 {
    to_byte(sample(row, at + channels - 1, depth), depth)
  } else {
    255
  }

  pixel_of(to_byte(color[0], depth), to_byte(color[1], depth), to_byte(color[2], depth), opacity)
}

// Samples are packed from the highest bit of each byte.
inline fn sample(row: [u8], index: Int, depth: Int) -> Int {
  if depth == 16 { return row.load_be16(2 * index) }
  if depth == 8 { return row[index] }
  bit = index * depth
  (Int(row[bit / 8]) >> (8 - depth - bit % 8)) & ((1 << depth) - 1)
}

inline fn to_byte(value: Int, depth: Int) -> u8 {
  u8(match depth {
    1 => value * 255
    2 => value * 85
    4 => value * 17
    8 => value
    else => value >> 8
  })
}
