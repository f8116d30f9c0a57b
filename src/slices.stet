// Stretches a picture over the quilt's cells, taking it a row at a time. A cell is one strip tall
// and one slice wide, and its color is the average of the area that it covers.
import cpu/simd512
import ./picture { Picture, Pixel }

// This many bytes add up in 16 bits.
const max_stacked = 257

// A wider picture's sums would take too much memory, and a taller one's wouldn't fit in an i32.
const max_summed_width = 1 << 20
const max_summed_height = 1 << 23

// The cells, one slice after another, each from the top. Slices that lie in the same column of
// pixels are alike, so they're stored once, and `repeats` says how many each stands for.
pub data Slices { strips: Size, repeats: List<Size>, cells: List<Pixel> }
  where cells.size == repeats.size * strips

pub fn Slices.of(picture: Picture, count: Size, strips: Size) -> Slices {
  var slicer = Slicer.new((picture.width, picture.height), 4, count, strips)
  for row in picture.bytes.chunks(4 * picture.width) { slicer.add(row) }
  slicer.finish()
}

// With three channels, a picture is opaque.
pub type Channels = Int where 3 <= it <= 4

// The columns of pixels under a slice, and how much it has of the two at its sides. The measure is
// such that a whole pixel is as wide as there are slices.
data Footprint { first: Size, last: Size, first_weight: F64, last_weight: F64 }

type Total = [F64; 4]
type Weight = i32 where 0 <= it <= max_summed_height

pub type Slicer {
  width: Size,
  height: Size,
  channels: Channels,
  count: Size,
  footprints: List<Footprint>,
  slices: Slices,

  // How far down the rows have come, where a row is as tall as there are strips.
  depth: Size = 0,

  // For each byte of a row: the sum over the `stacked` latest rows, which lie wholly in this strip,
  // and the weighted sum over its other rows.
  stack: List<u16> = [],
  stacked: Size = 0,
  sums: List<i32> = [],

  // A picture that's too large for those has a total for each footprint instead.
  totals: List<Total> = [],
}

pub fn Slicer.new(size: (Size, Size), channels: Channels, count: Size, strips: Size) -> Slicer {
  require size.0 >= 1, size.1 >= 1, count >= 1, strips >= 1

  (width, height) = size
  var footprints = List<Footprint>(), repeats = List<Size>()
  footprints.reserve(min(count, 2 * width))
  for slice in 0..count {
    (start, end) = (slice * width, (slice + 1) * width)
    (first, last) = (start / count, (end - 1) / count)
    if first == last and footprints.last()?.first == first {
      repeats[repeats.size - 1] += 1
      continue
    }

    first_weight = F64(min(end, (first + 1) * count) - start)
    last_weight = F64(if first == last { 0 } else { end - last * count })
    footprints.push(Footprint { first, last, first_weight, last_weight })
    repeats.push(1)
  }

  cells = List.filled(repeats.size * strips, [u8(0); 4])
  slices = Slices { strips, repeats, cells }
  var slicer = Slicer { width, height, channels, count, footprints, slices }
  if width <= max_summed_width and height <= max_summed_height {
    slicer.stack = List.filled(channels * width, u16(0))
    slicer.sums = List.filled(channels * width + 1, i32(0))  // Any pixel can be read as four sums.
  } else {
    slicer.totals = List.filled(slicer.footprints.size, [0.0; 4])
  }

  slicer
}

// Takes the next row, whose colors are already multiplied by their opacity.
pub fn Slicer.add(edit self, row: [u8]) {
  require row.size == @channels * @width

  bottom = @depth + @slices.strips
  while @depth < bottom {
    strip = @depth / @height
    strip_bottom = (strip + 1) * @height
    weight = min(bottom, strip_bottom) - @depth
    @depth += weight

    if not @totals.is_empty() {
      @add_to_totals(row, F64(weight))
    } else if weight < @slices.strips {
      add_weighted(edit @sums[..row.size], row, i32(weight))
    } else {
      add_bytes(edit @stack, row)
      @stacked += 1
      if @stacked == max_stacked { @unstack() }
    }

    if @depth == strip_bottom { @finish_strip(strip) }
  }
}

pub fn Slicer.finish(take self) -> Slices {
  require @depth == @height * @slices.strips

  take @slices
}

fn Slicer.add_to_totals(edit self, row: [u8], weight: F64) {
  for at, footprint in @footprints {
    total = footprint.total(F64(@count), x => {
      pixel = row[x * @channels..][..@channels]
      [F64(pixel[0]), F64(pixel[1]), F64(pixel[2]), F64(pixel.get(3) else 255)]
    })

    for k in 0..4 { @totals[at][k] += total[k] * weight }
  }
}

simd fn add_bytes(edit sums: [u16], row: [u8]) {
  require sums.size == row.size

  simd512.enable()
  for i, byte in row { sums[i] += byte }
}

simd fn add_weighted(edit sums: [i32], row: [u8], weight: Weight) {
  require sums.size == row.size

  simd512.enable()
  for i, byte in row { sums[i] += i32(byte) * weight }
}

simd fn Slicer.unstack(edit self) {
  simd512.enable()
  weight = i32(@slices.strips)
  edit sums = @sums[..@stack.size]
  for i, edit sum in @stack {
    sums[i] += i32(sum) * weight
    sum = 0
  }

  @stacked = 0
}

simd fn Slicer.finish_strip(edit self, strip: Size) {
  if @stacked > 0 { @unstack() }

  average = Average.over(@width * @height, @channels)
  (strips, channels, whole) = (@slices.strips, @channels, F64(@count))
  edit cells = @slices.cells[strip..]
  if not @totals.is_empty() {
    for at, total in @totals { cells[at * strips] = average.of(total) }
    @totals.fill([0.0; 4])
    return
  }

  sums = @sums[..]
  for at, footprint in @footprints {
    cells[at * strips] = average.of(footprint.total(whole, x => {
      pixel = sums[x * channels..][..4]
      var floats = [0.0; 4]
      for k in 0..4 { floats[k] = F64(pixel[k]) }
      floats
    }))
  }

  @sums.fill(0)
}

// Every number here is whole and below 2^53, so the floats are exact.
inline fn Footprint.total(self, whole_weight: F64, pixel_at: fn(Size) -> Total) -> Total {
  var total = [0.0; 4]
  for x in @first + 1..@last {
    pixel = pixel_at(x)
    for k in 0..4 { total[k] += pixel[k] }
  }

  (left, right) = (pixel_at(@first), pixel_at(@last))
  for k in 0..4 {
    total[k] = total[k] * whole_weight + (left[k] * @first_weight + right[k] * @last_weight)
  }

  total
}

// Divides by an area, rounding to the nearest. The extra half in `offset` is far more than the
// floats can be off by, and too little to reach the next whole number.
data Average { scale: Total, offset: Total }

fn Average.over(area: Size, channels: Channels) -> Average {
  scale = 1.0 / F64(area)
  var average = Average { scale: [scale; 4], offset: [(F64(area / 2) + 0.5) * scale; 4] }
  if channels == 3 { (average.scale[3], average.offset[3]) = (0.0, 255.0) }
  average
}

inline fn Average.of(self, total: Total) -> Pixel {
  var pixel = [u8(0); 4]
  for k in 0..4 {
    pixel[k] = u8((total[k] * @scale[k] + @offset[k]).to_int_clamped(0, 255))
  }

  pixel
}
