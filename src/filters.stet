// Undoes a PNG's filters, by which each byte is stored as its difference from a prediction.
//
// Average and Paeth predict from the pixel to the left, so their rows can't simply be done in
// vectors. A drawing's rows are nearly all zeros, and are skipped through. A photograph's are done
// a *band* at a time, with a row in each lane, and each a pixel behind the one above.
//
// Throughout, `back` is how far off the same channel of the pixel to the left is.
import masks
import cpu/simd512

pub data UnknownFilter {}

pub const band_rows = 32

// A band takes about as long as this many rows do a byte at a time.
const min_slow_rows = 2

// Filter 0 predicts nothing.
const sub_filter = 1
const up_filter = 2
const average_filter = 3
const paeth_filter = 4

// Each of the `count` rows starts with its filter, and `above` is the one before them, without its
// filter. Any room after them may be changed, and lets the last few be done as a band.
pub fn unfilter(edit rows: [u8], count: Size, above: [u8], back: Size) fails UnknownFilter {
  require count * (above.size + 1) <= rows.size, above.size >= back

  for index in 0..count {
    if rows[index * (above.size + 1)] > paeth_filter { fail UnknownFilter {} }
  }

  match back {
    1 => unfilter_rows<1>(edit rows, count, above)
    2 => unfilter_rows<2>(edit rows, count, above)
    3 => unfilter_rows<3>(edit rows, count, above)
    4 => unfilter_rows<4>(edit rows, count, above)
    6 => unfilter_rows<6>(edit rows, count, above)
    8 => unfilter_rows<8>(edit rows, count, above)
    else => panic("no pixel has that size")
  }
}

fn unfilter_rows<back>(edit rows: [u8], count: Size, above: [u8]) {
  stride = above.size + 1
  for first in 0..count by band_rows {
    (at, some_count) = (first * stride, min(band_rows, count - first))
    if first == 0 {
      unfilter_some<back>(edit rows, some_count, above)
    } else {
      unfilter_some<back>(edit rows[at..], some_count, rows[at - above.size..at])
    }
  }
}

// Takes up to a band of rows.
fn unfilter_some<back>(edit rows: [u8], count: Size, above: [u8]) {
  if suits_band(rows, count, above.size + 1, back) {
    unfilter_band<back>(edit rows, count, above)
  } else {
    for_each_row(edit rows, count, above, (_, edit row, up) => undo_row<back>(edit row, up))
  }
}

// Visits each row's index, the row with its filter, and the one above without.
inline fn for_each_row(
  edit rows: [u8],
  count: Size,
  above: [u8],
  visit: fn(Size, edit [u8], [u8]),
) {
  stride = above.size + 1
  visit(0, edit rows[..stride], above)
  for index in 1..count {
    at = index * stride
    visit(index, edit rows[at..at + stride], rows[at - above.size..at])
  }
}

fn undo_row<back>(edit row: [u8], above: [u8]) {
  match row[0] {
    filters.sub_filter => undo_sub<back>(edit row[1..])
    filters.up_filter => undo_up(edit row[1..], above)
    filters.average_filter => undo_bytes<back>(average_filter, edit row[1..], above, 0, above.size)
    filters.paeth_filter => undo_flat_paeth<back>(edit row[1..], above)
    else => {}
  }
}

// Looks at a few places in each row, to guess whether it's flat.
fn suits_band(rows: [u8], count: Size, stride: Size, back: Size) -> Bool {
  if rows.size < band_rows * stride or stride < 2 * band_rows * back + 64 { return false }

  var slow_rows = 0
  for index in 0..count {
    row = rows.chunk(index, stride)
    if row[0] == average_filter { slow_rows += 1 }
    if row[0] != paeth_filter { continue }

    var busy = 0
    for eighth in 0..8 { busy += Int(row.load_le64(1 + eighth * (stride / 8)) != 0) }
    slow_rows += Int(busy >= 3)
  }

  slow_rows >= min_slow_rows
}

// Undoes any filter a byte at a time, from `start` to `end`.
fn undo_bytes<back>(filter: u8, edit row: [u8], above: [u8], start: Size, end: Size) {
  require above.size == row.size, start <= end <= row.size

  for i in start..min(back, end) { row[i] = row[i] +% predict(filter, 0, above[i], 0) }

  inner = max(start, back)
  match filter {
    filters.sub_filter => for i in inner..end { row[i] = row[i] +% row[i - back] }
    filters.up_filter => for i in inner..end { row[i] = row[i] +% above[i] }
    filters.average_filter => for i in inner..end {
      row[i] = row[i] +% average(row[i - back], above[i])
    }
    filters.paeth_filter => for i in inner..end {
      row[i] = row[i] +% paeth(row[i - back], above[i], above[i - back])
    }
    else => {}
  }
}

inline fn predict(filter: u8, left: u8, up: u8, corner: u8) -> u8 {
  simple = if filter == sub_filter { left } else if filter == up_filter { up } else { 0 }
  mean = if filter == average_filter { average(left, up) } else { simple }
  if filter == paeth_filter { paeth_in_bytes(left, up, corner) } else { mean }
}

inline fn average(left: u8, up: u8) -> u8 { u8((u16(left) + u16(up)) >> 1) }

// Returns whichever neighbor is nearest to left + up - corner. That's the corner only if it lies in
// the middle third between the others, and otherwise whichever of them is further from it.
inline fn paeth(left: u8, up: u8, corner: u8) -> u8 {
  (low, high) = (min(left, up), max(left, up))
  tripled = 3 * Int(corner) - left - up
  nearer = if tripled >= high { low } else { corner }
  if tripled <= low { high } else { nearer }
}

// This is the same with no number above 255, so that a vector holds more of them.
inline fn paeth_in_bytes(left: u8, up: u8, corner: u8) -> u8 {
  (low, high) = (min(left, up), max(left, up))
  (over, under) = (corner.saturating_sub(low), high.saturating_sub(corner))
  nearer = if over.saturating_sub(under) >= under { low } else { corner }
  if under.saturating_sub(over) >= over { high } else { nearer }
}

simd fn undo_up(edit row: [u8], above: [u8]) {
  require above.size == row.size

  simd512.enable()
  for i in 0..row.size { row[i] = row[i] +% above[i] }
}

type Block = [u8; 64]

inline fn block_at(bytes: [u8], at: Size) -> Block {
  var block = [u8(0); 64]
  block.copy_from(bytes[at..][..64])
  block
}

// Adds up each channel along a block, over 1 pixel, then 2, then 4 and so on.
simd fn undo_sub<back>(edit row: [u8]) {
  var carried = [u8(0); 64]
  for at in 0..row.size - 63 by 64 {
    short = add_shifted(add_shifted(add_shifted(block_at(row, at), back), 2 * back), 4 * back)
    sums = add_shifted(add_shifted(add_shifted(short, 8 * back), 16 * back), 32 * back)
    var block = [u8(0); 64], next = [u8(0); 64]
    for k in 0..64 { block[k] = sums[k] +% carried[k] }
    row[at..][..64].copy_from(block)

    // If a block is a whole number of pixels, what's carried is already in the right lanes.
    for k in 0..64 {
      last = 64 - back + k % back
      next[k] = if 64 % back == 0 { carried[k] +% sums[last] } else { block[last] }
    }

    carried = next
  }

  for i in max(row.size - row.size % 64, back)..row.size { row[i] = row[i] +% row[i - back] }
}

inline fn add_shifted(block: Block, shift: Int) -> Block {
  var shifted = [u8(0); 64], sums = [u8(0); 64]
  for k in 0..64 {
    shifted[k] = if k >= shift { block[k - shift] } else { 0 }
  }

  for k in 0..64 { sums[k] = block[k] +% shifted[k] }
  sums
}

// While the pixel to the left is the same as its corner, Paeth predicts the one above. So from such
// a place, zeros are a copy of the row above.
simd fn undo_flat_paeth<back>(edit row: [u8], above: [u8]) {
  require above.size == row.size, row.size >= back

  for i in 0..back { row[i] = row[i] +% above[i] }

  var at: Size = back, is_copying = row[..back] == above[..back]
  while at + 64 + back <= row.size {
    if is_copying {
      (stored, up) = (block_at(row, at), block_at(above, at))
      changes = masks.bitmask_x64(k => stored[k] != 0)
      if changes == 0 {
        row[at..][..64].copy_from(up)
        at += 64
        continue
      }

      count = changes.trailing_zeros()
      var merged = [u8(0); 64]
      for k in 0..64 {
        merged[k] = if u8(k) < u8(count) { up[k] } else { stored[k] }
      }

      row[at..][..64].copy_from(merged)
      at += count
    }

    var differences = u8(0)
    for k in 0..back {
      i = at + k
      row[i] = row[i] +% paeth(row[i - back], above[i], above[i - back])
      differences |= row[i] ^ above[i]
    }

    at += back
    is_copying = differences == 0
  }

  undo_bytes<back>(paeth_filter, edit row, above, at, row.size)
}

// A byte from each row of a band, or 16 bytes from each of two rows.
type Lanes = [u8; band_rows]
type Tile = [Lanes; 16]

// Each row's ends are done a byte at a time, which leaves a slanted middle for the vectors.
fn unfilter_band<back>(edit rows: [u8], count: Size, above: [u8]) {
  stride = above.size + 1
  lead = (band_rows - 1) * back + 16
  size = (above.size - lead) / 16 * 16
  var kinds = [u8(0); band_rows]
  for_each_row(edit rows, count, above, (index, edit row, up) => {
    kinds[index] = row[0]
    undo_bytes<back>(row[0], edit row[1..], up, 0, lead - index * back)
  })

  undo_slant<back>(
    edit rows[1 + lead - 16..],
    stride - back,
    above[lead - 16..][..16 + size],
    kinds,
  )
  for_each_row(edit rows, count, above, (index, edit row, up) => {
    undo_bytes<back>(row[0], edit row[1..], up, lead + size - index * back, up.size)
  })
}

type Pitch = Int where 16 <= it <= 1 << 40

// Each lane starts `pitch` bytes after the last, and is as long as `above`. Its first 16 bytes are
// done already. What's above a byte is then in the lane before, a pixel earlier.
simd fn undo_slant<back>(edit bytes: [u8], pitch: Pitch, above: [u8], kinds: Lanes) {
  require above.size >= 16, (band_rows - 1) * pitch + above.size <= bytes.size

  simd512.enable()
  done = transposed(load_tile(bytes, pitch, 0))
  var lefts = [[u8(0); band_rows]; back], corners = [[u8(0); band_rows]; back]
  for i in 0..back {
    lefts[i] = done[16 - back + i]
    corners[i] = moved_down(done[16 - 2 * back + i], above[16 - back + i])
  }

  for at in 16..above.size - 15 by 16 {
    var tile = transposed(load_tile(bytes, pitch, at))
    for column in 0..16 {
      up = moved_down(lefts[0], above[at + column])
      for k in 0..band_rows {
        tile[column][k] = tile[column][k] +% predict(kinds[k], lefts[0][k], up[k], corners[0][k])
      }

      for i in 1..back { (lefts[i - 1], corners[i - 1]) = (lefts[i], corners[i]) }
      (lefts[back - 1], corners[back - 1]) = (tile[column], up)
    }

    tile = transposed(tile)
    for row in 0..16 {
      for k in 0..16 { bytes[row * pitch + at + k] = tile[row][k] }
      for k in 0..16 { bytes[(row + 16) * pitch + at + k] = tile[row][16 + k] }
    }
  }
}

inline fn moved_down(lanes: Lanes, first: u8) -> Lanes {
  var moved = [u8(0); band_rows]
  for k in 0..band_rows {
    moved[k] = if k == 0 { first } else { lanes[k - 1] }
  }

  moved
}

inline fn load_tile(bytes: [u8], pitch: Pitch, at: Size) -> Tile {
  var tile = [[u8(0); band_rows]; 16]
  for row in 0..16 {
    for k in 0..band_rows {
      tile[row][k] = if k < 16 {
        bytes[row * pitch + at + k]
      } else {
        bytes[(row + 16) * pitch + at + k - 16]
      }
    }
  }

  tile
}

// Transposes each half of a tile.
inline fn transposed(tile: Tile) -> Tile {
  interleaved(interleaved(interleaved(interleaved(tile))))
}

inline fn interleaved(tile: Tile) -> Tile {
  var mixed = [[u8(0); band_rows]; 16]
  for row in 0..16 {
    (evens, odds) = (tile[row / 2], tile[row / 2 + 8])
    for k in 0..band_rows {
      from = (k & 16) + 8 * (row % 2) + (k & 15) / 2
      mixed[row][k] = if k % 2 == 0 { evens[from] } else { odds[from] }
    }
  }

  mixed
}
