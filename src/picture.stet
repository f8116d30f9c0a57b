// A picture in memory, and how it's stretched over the quilt.
import colors { Color }

// Four bytes for each pixel, row by row from the top: red, green, blue and opacity. The first three
// are already multiplied by the opacity, so an average gives no weight to a transparent pixel.
pub data Picture { width: Size, height: Size, bytes: List<u8> }
  where width >= 1, height >= 1, bytes.size == 4 * width * height

const tile_width = 512

pub type Pixel = [u8; 4]

pub const transparent: Pixel = [0, 0, 0, 0]

pub fn pixel_of(red: u8, green: u8, blue: u8, opacity: u8) -> Pixel {
  [faded(red, opacity), faded(green, opacity), faded(blue, opacity), opacity]
}

pub fn solid_pixel(color: Color) -> Pixel { [color.red(), color.green(), color.blue(), 255] }

fn faded(channel: u8, opacity: u8) -> u8 { u8((Int(channel) * opacity + 127) / 255) }

pub fn Picture.pixel(self, x: Size, y: Size) -> Pixel {
  require x < @width, y < @height

  at = 4 * (y * @width + x)
  [@bytes[at], @bytes[at + 1], @bytes[at + 2], @bytes[at + 3]]
}

// Stretches or shrinks the picture. Each new pixel is the average of the area that it covers.
pub fn Picture.resized(self, width: Size, height: Size) -> Picture {
  require width >= 1, height >= 1

  area = u64(@width * @height)
  var bytes = List.filled(4 * width * height, u8(0))
  bytes.parallel_chunks(4 * width, (start, edit row) => {
    sums = @row_sums(start / (4 * width), width, height)
    for at, sum in sums { row[at] = u8((sum + area / 2) / area) }
  })

  Picture { width, height, bytes }
}

// Adds up what each pixel covers, for row `y` of a picture of that size. It adds down first and
// then across, one tile at a time, so a very wide picture takes no more memory.
fn Picture.row_sums(self, y: Size, width: Size, height: Size) -> List<u64> {
  var sums = List.filled(4 * width, u64(0)), tile = [u64(0); 4 * tile_width]
  for left in 0..@width by tile_width {
    count = min(tile_width, @width - left)
    tile.fill(0)
    for_each_overlap(y, height, @height, (old_y, weight) => {
      add_weighted(
        edit tile[..4 * count],
        @bytes[4 * (old_y * @width + left)..][..4 * count],
        weight,
      )
    })

    for offset in 0..count {
      for_each_overlap(left + offset, @width, width, (x, weight) => {
        for channel in 0..4 { sums[4 * x + channel] += tile[4 * offset + channel] * weight }
      })
    }
  }

  sums
}

// A line is cut into `count` equal parts, and also into `other_count`. This visits each of the
// others that overlaps the part `index`, with weights that add up to `other_count`.
inline fn for_each_overlap(index: Int, count: Int, other_count: Int, visit: fn(Int, u32)) {
  start = index * other_count
  end = start + other_count
  for other in start / count..end.ceil_div(count) {
    visit(other, u32(min(end, (other + 1) * count) - max(start, other * count)))
  }
}

simd fn add_weighted(edit sums: [u64], row: [u8], weight: u32) {
  require sums.size == row.size

  // A sum is at most 255 times the picture's height, so it never wraps.
  for i in 0..row.size { sums[i] = sums[i] +% u64(row[i]) * u64(weight) }
}
