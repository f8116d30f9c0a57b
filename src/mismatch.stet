// How badly each fabric matches a pixel: its distance from the pixel's color in Oklab, where equal
// distances look about equally different. It counts for less as the pixel gets more transparent.
//
// That's defined in F64, and rounded to a byte. Vectors of F32 estimate it, and the few estimates
// that are too near a half to round with certainty are worked out by the definition.
import colors
import cpu/simd512
import ./design { Fabric, max_fabrics }
import ./picture { Pixel }
import ./slices { Cell, are_faded, is_faded }

// A mismatch is from 0, for the same color, to this, for black against white.
pub const max_mismatch = 255

pub type Mismatches = [u8; max_fabrics]

type Oklab = (F64, F64, F64)
type Estimate = (F32, F32, F32)
type Row = [F32; 16]

// No color's estimate is further than this from where it belongs, as test/colors.stet checks.
pub const max_color_error = 4e-7

// An estimated mismatch has this many bits after the point, and is off by less than the last of
// them. The color accounts for 255 * max_color_error of that, and rounding for at most 1e-4.
const fraction_bits = 12

const linear_light: [F32; 256] = linear_table()

fn linear_table() -> [F32; 256] {
  var table = [F32(0); 256]
  for byte in 0..256 {
    level = F64(byte) / 255.0
    table[byte] =
      F32(if level <= 0.04045 { level / 12.92 } else { ((level + 0.055) / 1.055).pow(2.4) })
  }

  table
}

// The colors of up to sixteen pixels or fabrics, first in linear light and then in Oklab.
data Colors { first: Row, second: Row, third: Row }

const black = Colors { first: [0.0; 16], second: [0.0; 16], third: [0.0; 16] }

pub type Palette { exact: List<Oklab>, rounded: Colors } where 1 <= exact.size <= max_fabrics

pub fn Palette.of(fabrics: [Fabric]) -> Palette {
  require 1 <= fabrics.size <= max_fabrics

  exact = fabrics.map(fabric => fabric.color.to_oklab())
  var rounded = black
  for k in 0..max_fabrics {
    (lightness, a, b) = exact[k % exact.size]
    (rounded.first[k], rounded.second[k], rounded.third[k]) = (F32(lightness), F32(a), F32(b))
  }

  Palette { exact, rounded }
}

// Past the last fabric, the table starts again from the first.
pub fn Palette.mismatches(self, pixel: Pixel) -> Mismatches {
  var table = [u8(0); max_fabrics]
  if pixel[3] == 0 { return table }

  (red, green, blue) = unfaded(pixel)
  (lightness, a, b) = colors.rgb(red, green, blue).to_oklab()
  for index, fabric in @exact {
    distance =
      ((lightness - fabric.0).powi(2) + (a - fabric.1).powi(2) + (b - fabric.2).powi(2)).sqrt()
    table[index] = u8((distance * F64(pixel[3]) + 0.5).to_int_clamped(0, max_mismatch))
  }

  for index in @exact.size..max_fabrics { table[index] = table[index - @exact.size] }
  table
}

inline fn unfaded(pixel: Pixel) -> (u8, u8, u8) {
  [red, green, blue, opacity] = pixel
  if opacity == 0 or opacity == 255 { return (red, green, blue) }
  (unfaded_channel(red, opacity), unfaded_channel(green, opacity), unfaded_channel(blue, opacity))
}

fn unfaded_channel(channel: u8, opacity: u8) -> u8 {
  require channel <= opacity, opacity > 0

  u8((u32(channel) * 255 + opacity / 2) / opacity)
}

// Each step is taken for this many rows of pixels, so that none waits for the one before.
const rows_per_batch = 8

// Sets each table to `mismatches` of its pixel.
pub simd fn Palette.fill_tables(self, pixels: [Cell], edit tables: [Mismatches]) {
  require tables.size == pixels.size

  proved require are_faded(pixels)
  claim never panics
  claim every i in 0..pixels.size { tables[i] == table_for(self, pixels[i]) }

  simd512.enable()
  fabrics = @rounded
  var batch = [black; rows_per_batch]
  for start in 0..pixels.size by 16 * rows_per_batch {
    some_pixels = pixels[start..].first_items(16 * rows_per_batch)
    for at, pixel in some_pixels {
      invariant every i in 0..at {
        identical(batch[i / 16].at(i % 16), in_linear(some_pixels[i]))
      }

      edit row = batch[at / 16]
      (row.first[at % 16], row.second[at % 16], row.third[at % 16]) = in_linear(pixel)
    }

    spec linear = batch
    for row in 0..some_pixels.size.ceil_div(16) {
      invariant every i in 0..16 * row {
        identical(batch[i / 16].at(i % 16), to_oklab(linear[i / 16].at(i % 16)))
      }

      batch[row] = in_oklab(batch[row])
    }

    for at, pixel in some_pixels {
      invariant every i in 0..start + at { tables[i] == table_for(self, pixels[i]) }

      tables[start + at] = @table_near(fabrics, pixel, batch[at / 16].at(at % 16))
    }
  }
}

// Takes the estimates of the fabrics' colors and the pixel's.
inline fn Palette.table_near(self, fabrics: Colors, pixel: Cell, color: Estimate) -> Mismatches {
  proved require is_faded(pixel)
  claim never panics
  claim terminates
  claim if pixel == 0 { result == [0; max_fabrics] }

  if pixel == 0 { return [0; max_fabrics] }
  (lightness, a, b) = color
  scale = F32(Int(pixel >> 24) << fraction_bits)

  // Each is raised by a half, to round it, and by the most that it can be off.
  var raised = [u32(0); max_fabrics]
  for k in 0..max_fabrics {
    apart = (lightness - fabrics.first[k], a - fabrics.second[k], b - fabrics.third[k])
    distance = (apart.0 * apart.0 + apart.1 * apart.1 + apart.2 * apart.2).sqrt()
    estimate = distance * scale + F32((1 << (fraction_bits - 1)) + 1)
    raised[k] = u32(estimate.to_int_clamped(0, ((max_mismatch + 1) << fraction_bits) - 1))
  }

  var table = [u8(0); max_fabrics], doubts = u16(0)
  for k in 0..max_fabrics { table[k] = u8(raised[k] >> fraction_bits) }
  for k in 0..max_fabrics {
    doubts |= if raised[k] & ((1 << fraction_bits) - 2) == 0 { u16(1) << k } else { 0 }
  }

  if doubts != 0 { @mismatches(pixel.le_bytes()) } else { table }
}

inline fn Colors.at(self, k: Int) -> Estimate { (@first[k], @second[k], @third[k]) }

inline fn in_linear(pixel: Cell) -> Estimate {
  proved require is_faded(pixel)
  claim never panics

  (red, green, blue) = unfaded(pixel.le_bytes())
  (linear_light[red], linear_light[green], linear_light[blue])
}

// The table that a pixel gets, whichever others are in its batch. The proofs about scores start
// from here, and only tests show that it's the one that `mismatches` defines.
pub spec fn table_for(palette: Palette, pixel: Cell) -> Mismatches {
  opaque

  claim if pixel == 0 { result == [0; max_fabrics] }

  if not is_faded(pixel) { return [0; max_fabrics] }
  palette.table_near(palette.rounded, pixel, to_oklab(in_linear(pixel)))
}

// Returns the estimate that `fill_tables` uses for a color.
pub fn estimate_oklab(red: u8, green: u8, blue: u8) -> (F32, F32, F32) {
  to_oklab((linear_light[red], linear_light[green], linear_light[blue]))
}

inline fn in_oklab(linear: Colors) -> Colors {
  claim every k in 0..16 { identical(result.at(k), to_oklab(linear.at(k))) }

  var row = black
  for k in 0..16 {
    (row.first[k], row.second[k], row.third[k]) = to_oklab(linear.at(k))
  }

  row
}

// These are Björn Ottosson's matrices. Their rows for a and b add up to nothing, so they're applied
// to differences, which loses less to rounding.
inline fn to_oklab(linear: Estimate) -> Estimate {
  (red, green, blue) = linear
  long = cube_root(0.4122214708 * red + 0.5363325363 * green + 0.0514459929 * blue)
  medium = cube_root(0.2119034982 * red + 0.6806995451 * green + 0.1073969566 * blue)
  short = cube_root(0.0883024619 * red + 0.2817188376 * green + 0.6299787005 * blue)
  (warm, cool) = (long - medium, short - medium)
  (
    medium + (0.2104542553 * warm - 0.0040720468 * cool),
    1.9779984951 * warm + 0.4505937099 * cool,
    0.0259040371 * warm - 0.8086757660 * cool,
  )
}

// Guesses the root's inverse by taking a third of the exponent, and refines it by Newton's method.
inline fn cube_root(x: F32) -> F32 {
  var inverse = F32.from_bits(0x54a2_fa8c -% (x.bits() >> 16) * 0x5555)
  for _ in 0..2 {
    inverse *= 1.3333334 - x * inverse * inverse * (inverse * 0.33333334)
  }

  root = x * inverse * inverse
  root - (root * root * root - x) * (inverse * inverse * 0.33333334)
}
