// Stretches a picture over the quilt's cells, taking it a row at a time. A cell is one strip tall
// and one slice wide, and its color is the average of the area that it covers.
//
// There are two ways to add up what a cell covers. A drawing has few pixels that differ from the
// one above, so only those *changes* are followed. A picture with too many has its columns summed.
import masks
import cpu/simd512
import ./picture { Picture, Pixel, transparent }

// A pixel's four bytes, from the lowest.
pub type Cell = u32

// The cells, one slice after another, each from the top. Slices that lie in the same column of
// pixels are alike, so they're stored once, and `repeats` says how many each stands for.
pub data Slices { strips: Size, repeats: List<Size>, cells: List<Cell> }
  where cells.size == repeats.size * strips

// Whether the colors could have been multiplied by the opacity.
pub spec fn is_faded(cell: Cell) -> Bool {
  [red, green, blue, opacity] = cell.le_bytes()
  red <= opacity and green <= opacity and blue <= opacity
}

pub spec fn are_faded(cells: [Cell]) -> Bool {
  every cell in cells { is_faded(cell) }
}

// An average of faded colors is faded, but only tests show that the Slicer's are.
pub simd fn Slices.is_valid(self) -> Bool {
  claim never panics
  claim result == are_faded(@cells)

  simd512.enable()
  var excess = u32(0)
  for cell in @cells {
    color = max(cell & 0xff, max((cell >> 8) & 0xff, (cell >> 16) & 0xff))
    excess = max(excess, color - min(color, cell >> 24))
  }

  excess == 0
}

// A picture needs a cell with this much opacity to be followed.
const min_opacity = 8

pub spec fn are_faint(cells: [Cell]) -> Bool {
  every cell in cells { cell.le_bytes()[3] < 8 }
}

pub fn Slices.is_faint(self) -> Bool {
  claim result == are_faint(@cells)

  @cells.all(cell => cell >> 24 < min_opacity)
}

// The cells of a stored slice, if there's such a slice.
pub spec fn Slices.stored(self, at: Int) -> [Cell] {
  opaque

  claim result.size <= @strips, if are_faded(@cells) { are_faded(result) }

  start = at * @strips
  if 0 <= start and start + @strips <= @cells.size { @cells[start..start + @strips] } else { [] }
}

pub inline fn Slices.cells_of(self, at: Size) -> [Cell] {
  proved require at < @repeats.size
  claim never panics
  claim result == @stored(at), result.size == @strips

  @cells.chunk(at, @strips)
}

// With a line of `pixels` divided into `cells`, whether a cell lies wholly in the same pixel as the
// one before it. The two are then alike.
pub inline fn is_repeat(cell: Size, cells: Size, pixels: Size) -> Bool {
  require cells >= 1, pixels >= 1

  claim result == (cell > 0 and (cell - 1) * pixels / cells == ((cell + 1) * pixels - 1) / cells)

  cell > 0 and 2 * pixels <= cells and (cell - 1) * pixels % cells + 2 * pixels <= cells
}

pub fn Slices.of(picture: Picture, count: Size, strips: Size) -> Slices {
  var slicer = Slicer.new((picture.width, picture.height), count, strips)
  slicer.add_picture(picture.bytes)
  slicer.finish()
}

// Following a change takes about as long as summing this many pixels. A picture may have a few
// rows' worth more, since its first is all changes.
const pixels_per_change = 24
const spare_rows = 8

// A wider picture's sums would take too much memory, and a taller one's wouldn't fit in an i32.
const max_summed_width = 1 << 20
const max_summed_height = 1 << 23

// This many bytes add up in 16 bits.
const max_rows_at_once = 257

pub type Channels = Int where 3 <= it <= 4
type Weight = i32 where 0 <= it <= max_summed_height

// The columns of pixels under a stored slice, and how much it has of the two at its sides.
data Footprint { first: Size, last: Size, first_weight: F64, last_weight: F64 }

// A number for each channel. All of them are whole and below 2^53, so the floats are exact.
type Total = [F64; 4]

// Areas are measured so that a pixel is as wide as there are slices, and as tall as there are
// strips. A cell is then as wide and as tall as the picture is in pixels.
pub type Slicer {
  width: Size,
  height: Size,
  count: Size,
  footprints: List<Footprint>,
  slices: Slices,

  // The strip that's being added up, and how far into it the rows have come.
  strip: Size = 0,
  depth: Size = 0,

  // For each footprint, its total across the current row while changes are followed. The strip's
  // total is that times the strip's height, plus a correction for the rows that were different or
  // were summed.
  across: List<Total>,
  corrections: List<Total>,
  footprint_of_slice: List<u32>,
  changes_left: Int,

  // Once columns are summed, this has the strip's weighted sum for each byte of a row.
  sums: List<i32> = [],
  channels: Channels = 4,
}

pub fn Slicer.new(size: (Size, Size), count: Size, strips: Size) -> Slicer {
  require size.0 >= 1, size.1 >= 1, count >= 1, strips >= 1

  (width, height) = size
  var footprints = List<Footprint>(), repeats = List<Size>(), footprint_of_slice = List<u32>()
  footprints.reserve(min(count, 2 * width))
  repeats.reserve(min(count, 2 * width))
  footprint_of_slice.reserve(count)
  for slice in 0..count {
    if is_repeat(slice, count, width) {
      repeats[repeats.size - 1] += 1
    } else {
      (start, end) = (slice * width, (slice + 1) * width)
      (first, last) = (start / count, (end - 1) / count)
      first_weight = F64(min(end, (first + 1) * count) - start)
      last_weight = F64(if first == last { 0 } else { end - last * count })
      footprints.push(Footprint { first, last, first_weight, last_weight })
      repeats.push(1)
    }

    footprint_of_slice.push(u32(footprints.size - 1))
  }

  cells = List.filled(repeats.size * strips, Cell(0))
  zeros = List.filled(footprints.size, [0.0; 4])
  Slicer {
    width,
    height,
    count,
    footprints,
    slices: Slices { strips, repeats, cells },
    across: zeros,
    corrections: zeros,
    footprint_of_slice,
    changes_left: spare_rows * width,
  }
}

pub fn Slicer.can_sum(self) -> Bool { @width <= max_summed_width and @height <= max_summed_height }

// Once this is true, the rest of the rows have to go to `sum_rows`.
pub fn Slicer.wants_sums(self) -> Bool {
  not @sums.is_empty() or (@changes_left < 0 and @can_sum())
}

// Takes all of the rows, as a Picture has them.
pub simd fn Slicer.add_picture(edit self, bytes: [u8]) {
  stride = 4 * @width
  for y in 0..@height {
    if @wants_sums() {
      @sum_rows(bytes[y * stride..], stride, @height - y, 4)
      return
    }

    above: [u8]? = if y == 0 { none } else { bytes.chunk(y - 1, stride) }
    @follow_row(bytes.chunk(y, stride), above, 32, (row, x) => row.load_le32(4 * x).le_bytes())
  }
}

// Takes a row in any format that has `bits` for each pixel, and the one above it, if there's one.
pub inline fn Slicer.follow_row<E>(
  edit self,
  row: [u8],
  above: [u8]?,
  bits: Int,
  pixel_at: fn([u8], Int) -> Pixel fails E,
) {
  if above is some(before) {
    var at = next_difference(row, before, 0)
    while at < row.size {
      // A byte may have several pixels, or be part of one.
      end = min((8 * at + 8).ceil_div(bits), @width)
      for x in 8 * at / bits..end { @follow_change(x, pixel_at(before, x), pixel_at(row, x)) }
      at = next_difference(row, before, (end * bits).ceil_div(8))
    }
  } else {
    for x in 0..@width { @follow_change(x, transparent, pixel_at(row, x)) }
  }

  @changes_left += @width.ceil_div(pixels_per_change)
  @add_row([])
}

// Returns the first place from `start` where the rows differ, or else their size.
inline fn next_difference(row: [u8], above: [u8], start: Size) -> Size {
  require above.size == row.size, start <= row.size

  var at = start
  while at + 64 <= row.size {
    differences = masks.bitmask_x64(k => row[at + k] != above[at + k])
    if differences != 0 { return at + differences.trailing_zeros() }
    at += 64
  }

  while at + 8 <= row.size and row.load_le64(at) == above.load_le64(at) { at += 8 }
  while at < row.size and row[at] == above[at] { at += 1 }
  at
}

inline fn Slicer.follow_change(edit self, x: Size, before: Pixel, now: Pixel) {
  @changes_left -= 1
  var change = [0.0; 4]
  for k in 0..4 { change[k] = F64(i32(now[k]) - i32(before[k])) }

  depth = F64(@depth)
  for at in Int(@footprint_of_slice[x * @count / @width])..@footprints.size {
    footprint = @footprints[at]
    if footprint.first > x { break }

    inner = if x == footprint.last { footprint.last_weight } else { F64(@count) }
    weight = if x == footprint.first { footprint.first_weight } else { inner }
    for k in 0..4 { @across[at][k] += change[k] * weight }
    for k in 0..4 { @corrections[at][k] -= change[k] * weight * depth }
  }
}

// Takes rows of pixels that start `stride` apart. With three channels they're opaque, and then all
// of the picture has to come that way.
pub fn Slicer.sum_rows(edit self, rows: [u8], stride: Size, count: Size, channels: Channels) {
  require @can_sum()

  if @sums.is_empty() { @start_summing(channels) }
  @advance(rows, stride, count)
}

pub fn Slicer.finish(take self) -> Slices {
  require @strip == @slices.strips

  take @slices
}

fn Slicer.start_summing(edit self, channels: Channels) {
  for at, edit total in @across {
    for k in 0..4 { @corrections[at][k] += total[k] * F64(@depth) }
    total = [0.0; 4]
  }

  @channels = channels
  @sums = List.filled(channels * @width + 1, 0)  // Any pixel can be read as four sums.
}

// Moves down past some rows. Those that fit in a strip together are added to it at once.
fn Slicer.advance(edit self, rows: [u8], stride: Size, count: Size) {
  row_height = @slices.strips
  var index = 0
  while index < count {
    together = min(min(count - index, max_rows_at_once), (@height - @depth) / row_height)
    if together > 1 {
      @add_to_strip(rows[index * stride..], stride, together, row_height)
      index += together
    } else {
      @add_row(rows[index * stride..])
      index += 1
    }
  }
}

// Moves down past one row, and gives each strip that it lies in its part. The row's bytes are only
// needed once columns are summed.
inline fn Slicer.add_row(edit self, row: [u8]) {
  var left = @slices.strips
  while left > 0 {
    part = min(left, @height - @depth)
    left -= part

    // A sideways picture has the quilt's slices for its strips, and there can be far too many to
    // sum a row for each.
    if is_repeat(@strip, @slices.strips, @height) {
      @repeat_strip()
    } else {
      @add_to_strip(row, 0, 1, part)
    }
  }
}

// Adds that much of each row's height to the strip, and finishes the strip if that fills it.
inline fn Slicer.add_to_strip(edit self, rows: [u8], stride: Size, count: RowCount, part: Size) {
  if not @sums.is_empty() {
    add_weighted(edit @sums[..@channels * @width], rows, stride, count, i32(part))
  }

  @depth += count * part
  if @depth == @height { @finish_strip() }
}

type RowCount = Int where 1 <= it <= max_rows_at_once

simd fn add_weighted(edit sums: [i32], rows: [u8], stride: Size, count: RowCount, weight: Weight) {
  simd512.enable()
  for at in 0..sums.size - 31 by 32 {
    var column = [u16(0); 32]
    for index in 0..count {
      // So the sums fit in 16 bits, and the vectors need no guard.
      invariant every k in 0..32 { column[k] <= 255 * index }

      bytes = rows[index * stride + at..][..32]
      for k in 0..32 { column[k] += bytes[k] }
    }

    for k in 0..32 { sums[at + k] += i32(column[k]) * weight }
  }

  for at in sums.size - sums.size % 32..sums.size {
    for index in 0..count { sums[at] += i32(rows[index * stride + at]) * weight }
  }
}

fn Slicer.finish_strip(edit self) {
  if not @sums.is_empty() {
    if @channels == 3 {
      add_sums<3>(edit @corrections, @footprints, @sums, F64(@count))
    } else {
      add_sums<4>(edit @corrections, @footprints, @sums, F64(@count))
    }

    @sums.fill(0)
  }

  average = Average.over(@width * @height, @channels == 3)
  write_cells(
    edit @slices.cells[@strip..],
    @slices.strips,
    average,
    @across,
    F64(@height),
    edit @corrections,
  )
  (@strip, @depth) = (@strip + 1, 0)
}

fn Slicer.repeat_strip(edit self) {
  edit cells = @slices.cells[..]
  for at in @strip..cells.size by @slices.strips { cells[at] = cells[at - 1] }
  @strip += 1
}

simd fn add_sums<channels>(
  edit totals: [Total],
  footprints: [Footprint],
  sums: [i32],
  whole_weight: F64,
) {
  require totals.size == footprints.size

  for at, footprint in footprints {
    var inner = [0.0; 4], x = footprint.first + 1
    while x < footprint.last {
      pixel = sums[channels * x..][..4]
      for k in 0..4 { inner[k] += F64(pixel[k]) }
      x += 1
    }

    (left, right) =
      (sums[channels * footprint.first..][..4], sums[channels * footprint.last..][..4])
    for k in 0..4 {
      sides = F64(left[k]) * footprint.first_weight + F64(right[k]) * footprint.last_weight
      totals[at][k] += inner[k] * whole_weight + sides
    }
  }
}

// Sets every `stride`th cell, and clears `corrections` for the next strip.
simd fn write_cells(
  edit cells: [Cell],
  stride: Size,
  average: Average,
  across: [Total],
  height: F64,
  edit corrections: [Total],
) {
  require corrections.size == across.size

  for at in 0..across.size {
    var total = [0.0; 4]
    for k in 0..4 { total[k] = across[at][k] * height + corrections[at][k] }
    cells[at * stride] = average.of(total)
    corrections[at] = [0.0; 4]
  }
}

// Divides by an area, rounding to the nearest. The added half in `offset` is far more than the
// floats can be off by, and too little to reach the next whole number.
data Average { scale: Total, offset: Total }

fn Average.over(area: Size, is_opaque: Bool) -> Average {
  scale = 1.0 / F64(area)
  var average = Average { scale: [scale; 4], offset: [(F64(area / 2) + 0.5) * scale; 4] }
  if is_opaque { (average.scale[3], average.offset[3]) = (0.0, 255.0) }
  average
}

inline fn Average.of(self, total: Total) -> Cell {
  var pixel = [u8(0); 4]
  for k in 0..4 {
    pixel[k] = u8((total[k] * @scale[k] + @offset[k]).to_int_clamped(0, 255))
  }

  pixel.load_le32(0)
}
