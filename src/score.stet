// Scores every way of opening a ring against each vertical slice of the picture.
//
// With at most sixteen fabrics, how badly each one matches a pixel is a table of sixteen bytes,
// which is just what a byte shuffle looks things up in. A run of 32 strips of the tube is what 32
// successive openings put in one row, so shuffling the table by that run scores the pixel for all
// of them at once.
import colors
import ./design { Design, FabricIndex, max_fabrics }
import ./picture { Pixel }
import ./slices { Slices }

pub const lanes = 32

// A mismatch is from 0, for the same color, to this, for black against white.
pub const max_mismatch = 255

// This many mismatches add up in 16 bits.
const rows_per_batch = 256

type Mismatches = [u8; max_fabrics]
type Oklab = (F64, F64, F64)

// A row for each slice that's stored. It has the total mismatch of each opening upright, and then
// of each one upside down. Both halves are padded to `stride` with numbers that mean nothing.
pub data Scores { stride: Size, totals: List<i32> }

// Returns how many entries a row of scores has for each way up.
pub fn stride_for(strips: Size) -> Size { strips.round_up(lanes) }

pub fn score_slices(design: Design, slices: Slices) -> Scores {
  require slices.strips == design.tube.size

  strips = design.tube.size
  stride = stride_for(strips)
  unrolled = List.filled_by(stride + strips, strip => design.tube[strip % strips])
  palette = design.fabrics.map(fabric => fabric.color.to_oklab())

  var totals = List.filled(slices.repeats.size * 2 * stride, i32(0))
  totals.parallel_chunks(2 * stride, (start, edit row) => {
    tables = slice_mismatches(slices.cells.chunk(start / (2 * stride), strips), palette)
    score_slice(tables, unrolled, edit row[..stride], edit row[stride..])
  })

  Scores { stride, totals }
}

fn slice_mismatches(cells: [Pixel], palette: [Oklab]) -> List<Mismatches> {
  var tables = List<Mismatches>()
  for y, pixel in cells {
    // A drawing is mostly flat color, and converting a color is the slow part.
    is_repeat = y > 0 and pixel == cells[y - 1]
    tables.push(if is_repeat { tables[y - 1] } else { mismatches(pixel, palette) })
  }

  tables
}

// Returns each fabric's distance from the pixel's color in Oklab, where equal distances look about
// equally different. It counts for less as the pixel gets more transparent.
fn mismatches(pixel: Pixel, palette: [Oklab]) -> Mismatches {
  var table = [u8(0); max_fabrics]
  [red, green, blue, opacity] = pixel
  if opacity == 0 { return table }

  color = colors.rgb(unfaded(red, opacity), unfaded(green, opacity), unfaded(blue, opacity))
  (lightness, a, b) = color.to_oklab()
  for index, fabric in palette {
    distance =
      ((lightness - fabric.0).powi(2) + (a - fabric.1).powi(2) + (b - fabric.2).powi(2)).sqrt()
    table[index] = u8((distance * F64(opacity) + 0.5).to_int_clamped(0, max_mismatch))
  }

  table
}

fn unfaded(channel: u8, opacity: u8) -> u8 {
  require channel <= opacity, opacity > 0

  u8((Int(channel) * 255 + opacity / 2) / opacity)
}

// Adds each opening's mismatches to its total. `unrolled` is the tube, repeated.
simd fn score_slice(
  tables: [Mismatches],
  unrolled: [FabricIndex],
  edit upright: [i32],
  edit turned: [i32],
) {
  require upright.size % lanes == 0, turned.size == upright.size
  require unrolled.size == upright.size + tables.size

  strips = tables.size
  for block in 0..upright.size / lanes {
    first = block * lanes
    for batch in 0..strips by rows_per_batch {
      var upright_sums = [u16(0); lanes], turned_sums = [u16(0); lanes]
      for row in batch..min(batch + rows_per_batch, strips) {
        var fabrics = [u8(0); lanes]
        for k in 0..lanes { fabrics[k] = unrolled[first + row + k] }

        // Upside down, the same strips lie as far from the bottom as they did from the top.
        add_shuffled(edit upright_sums, tables[row], fabrics)
        add_shuffled(edit turned_sums, tables[strips - 1 - row], fabrics)
      }

      for k in 0..lanes { upright[first + k] += upright_sums[k] }
      for k in 0..lanes { turned[first + k] += turned_sums[k] }
    }
  }
}

inline fn add_shuffled(edit sums: [u16; lanes], table: Mismatches, fabrics: [u8; lanes]) {
  var picked = [u8(0); lanes]
  for k in 0..lanes { picked[k] = table[fabrics[k] & 15] }
  for k in 0..lanes { sums[k] = sums[k] +% u16(picked[k]) }
}
