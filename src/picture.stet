// A picture in memory, and how it's stretched over the quilt.
import colors { Color }

// Four bytes for each pixel, row by row from the top: red, green, blue and opacity. The first three
// are already multiplied by the opacity, so an average gives no weight to a transparent pixel.
pub data Picture { width: Size, height: Size, bytes: List<u8> }
  where width >= 1, height >= 1, bytes.size == 4 * width * height

pub type Pixel = [u8; 4]

pub const transparent: Pixel = [0, 0, 0, 0]

pub fn pixel_of(red: u8, green: u8, blue: u8, opacity: u8) -> Pixel {
  [faded(red, opacity), faded(green, opacity), faded(blue, opacity), opacity]
}

pub fn solid_pixel(color: Color) -> Pixel { [color.red(), color.green(), color.blue(), 255] }

fn faded(channel: u8, opacity: u8) -> u8 { u8((Int(channel) * opacity + 127) / 255) }

pub fn Picture.pixel(self, x: Size, y: Size) -> Pixel {
  require x < @width, y < @height

  at = 4 * (y * @width + x)
  [@bytes[at], @bytes[at + 1], @bytes[at + 2], @bytes[at + 3]]
}

// Stretches or shrinks the picture. Each new pixel is the average of the area that it covers.
pub fn Picture.resized(self, width: Size, height: Size) -> Picture {
  require width >= 1, height >= 1

  row_size = 4 * @width
  area = u64(@width * @height)
  var bytes = List.filled(4 * width * height, u8(0))
  bytes.parallel_chunks(4 * width, (start, edit row) => {
    var band = List.filled(row_size, u64(0))
    for_each_overlap(start / (4 * width), height, @height, (y, weight) => {
      add_weighted(edit band, @bytes[y * row_size..(y + 1) * row_size], weight)
    })

    for x in 0..width {
      var sums = [u64(0); 4]
      for_each_overlap(x, width, @width, (old_x, weight) => {
        for channel in 0..4 { sums[channel] += band[4 * old_x + channel] * weight }
      })

      for channel in 0..4 { row[4 * x + channel] = u8((sums[channel] + area / 2) / area) }
    }
  })

  Picture { width, height, bytes }
}

// A line is cut into `new_count` parts, and also into `old_count` parts. This visits each old part
// that overlaps the new part `index`, with weights that add up to `old_count`.
inline fn for_each_overlap(index: Int, new_count: Int, old_count: Int, visit: fn(Int, u32)) {
  start = index * old_count
  end = start + old_count
  for part in start / new_count..end.ceil_div(new_count) {
    visit(part, u32(min(end, (part + 1) * new_count) - max(start, part * new_count)))
  }
}

simd fn add_weighted(edit sums: [u64], row: [u8], weight: u32) {
  require sums.size == row.size

  // A sum is at most 255 times the picture's height, so it never wraps.
  for i in 0..row.size { sums[i] = sums[i] +% u64(row[i]) * u64(weight) }
}
