// Draws the finished quilt, to scale.
part proofs/preview

import colors { Color }
import ./design { Design, FabricIndex }
import ./plan { Column, Plan, fabric_at, width_of }
import ./png_writer { Writer }
import ./zlib { Run, RunByte, bytes_of }

const long_side = 1600

// A thinner patch would be mostly seam line, so it gets none.
const min_pixels_for_seam = 4

type Side = Int where 1 <= it <= long_side

// A column that's at least a pixel wide.
data Stripe { width: u16, fabrics: List<FabricIndex> }

// Returns a PNG.
pub fn png(plan: Plan, pixels_on_long_side: Side = long_side) -> List<u8> {
  draw(plan, scale_for(plan.design, pixels_on_long_side)).finish(palette_for(plan.design))
}

// It has the fabrics' colors, and then a darker shade of each for the seams.
fn palette_for(design: Design) -> List<Color> {
  claim result.size == 2 * design.fabrics.size
  claim every index, fabric in design.fabrics { result[index] == fabric.color }

  palette = design.fabrics.map(fabric => fabric.color)
  palette + palette.map(darker)
}

fn draw(plan: Plan, scale: Scale) -> Writer {
  spec design = plan.design

  // The picture is the quilt's size, so each pixel is in one patch.
  claim result.width == scale.edge(design.quilt_width)
  claim result.height == scale.edge(design.tube.size * design.strip_height), result.height >= 1
  claim every line in result.rows {
    every index in line { index < 2 * design.fabrics.size }
  }

  claim every row in 0..design.tube.size { shows_row(result.rows, plan, scale, row) }

  stripes = stripes_of(plan, scale)
  shades = u8(plan.design.fabrics.size)
  var writer = Writer.new(u16(scale.pixels_up_to(plan.design.quilt_width)))
  var runs = List.filled(2 * stripes.size, Run { byte: 0, count: 0 })
  for row in 0..plan.design.tube.size {
    invariant writer.height == scale.edge(row * design.strip_height)
    invariant every line in writer.rows {
      every index in line { index < 2 * shades }
    }

    invariant every done in 0..row { shows_row(writer.rows, plan, scale, done) }

    spec earlier = writer.rows
    height = scale.pixels_across(row * plan.design.strip_height, plan.design.strip_height)
    proof lines_show_patches(plan, scale, stripes, row, true)
    proof lines_show_patches(plan, scale, stripes, row, false)

    has_seam = height >= min_pixels_for_seam
    if has_seam {
      count = draw_line(edit runs, stripes, row, shades, shades)
      writer.add_rows(runs[..count], 1)
    }

    if height > 0 {
      count = draw_line(edit runs, stripes, row, shades, 0)
      writer.add_rows(runs[..count], height - Int(has_seam))
    }

    prove every done in 0..row { shows_row(writer.rows, plan, scale, done) } by {
      rows_stay(earlier, writer.rows, plan, scale, done)
    }
  }

  writer
}

// Whether the lines of pixels across a row of patches show them. If they're tall enough, the first
// is a seam line.
spec fn shows_row(lines: [List<u8>], plan: Plan, scale: Scale, row: Int) -> Bool {
  top = scale.edge(row * plan.design.strip_height)
  bottom = scale.edge((row + 1) * plan.design.strip_height)
  0 <= top and bottom <= lines.size and every y in top..bottom {
    shows_line(lines[y], plan.design, plan.columns, scale, row, y == top and bottom - top >= 4)
  }
}

// Each pixel has its patch's fabric. It's the darker shade on a seam line, and at the left of a
// patch that's wide enough.
spec fn shows_line(
  line: [u8],
  design: Design,
  columns: [Column],
  scale: Scale,
  row: Int,
  is_seam: Bool,
) -> Bool {
  opaque
  every at, column in columns {
    (left, right) = (scale.edge(width_of(columns[..at])), scale.edge(width_of(columns[..at + 1])))
    fabric = Int(fabric_at(design.tube, column.opening, column.is_turned, row))
    0 <= left and right <= line.size and every x in left..right {
      line[x]
        == fabric
          + if is_seam or (x == left and right - left >= 4) { design.fabrics.size } else { 0 }
    }
  }
}

fn stripes_of(plan: Plan, scale: Scale) -> List<Stripe> {
  claim are_stripes(result, plan.design.tube, plan.columns, scale)

  var stripes = List<Stripe>(), left = 0
  for at, column in plan.columns {
    invariant left == width_of(plan.columns[..at])

    width = u16(scale.pixels_across(left, column.width))
    if width > 0 {
      stripes.push(Stripe { width, fabrics: column.fabrics(plan.design.tube) })
    }

    left += column.width
  }

  stripes
}

// Draws a line of pixels through a row of patches, and returns how many runs it has. A patch's seam
// and the rest of it have their colors at these offsets in the palette.
fn draw_line(edit runs: [Run], stripes: [Stripe], row: Size, seam: u8, rest: u8) -> Size {
  proved require seam <= 16, rest <= 16
  claim result <= runs.size, bytes_of(runs[..result]) == line_of(stripes, row, seam, rest)

  var count = 0
  for stripe in stripes {
    fabric = stripe.fabrics[row]
    has_seam = seam != rest and stripe.width >= min_pixels_for_seam
    if has_seam { paint(edit runs, edit count, fabric + seam, 1) }
    paint(edit runs, edit count, fabric + rest, stripe.width - u16(Int(has_seam)))
  }

  count
}

inline fn paint(edit runs: [Run], edit count: Int, color: RunByte, width: u16) {
  proved require 0 <= count <= runs.size
  claim 0 <= count <= runs.size
  claim bytes_of(runs[..count]) == bytes_of((old runs)[..old count]) + repeated_byte(color, width)

  if count > 0 and runs[count - 1].byte == color {
    runs[count - 1].count += width
  } else {
    runs[count] = Run { byte: color, count: width }
    count += 1
  }
}

data Scale { pixels: Side, ticks: Size } where ticks >= 1

fn scale_for(design: Design, pixels: Side) -> Scale {
  claim result.pixels == pixels,
    result.ticks == max(design.quilt_width, design.tube.size * design.strip_height)

  Scale { pixels, ticks: max(design.quilt_width, design.quilt_height()) }
}

// The first pixel that starts at or past a length.
spec fn Scale.edge(self, ticks: Int) -> Int {
  opaque

  claim (result - 1) * @ticks < ticks * @pixels <= result * @ticks
  claim if ticks == 0 { result == 0 }, if ticks >= 1 { result >= 1 }

  (ticks * @pixels + @ticks - 1).floor_div(@ticks)
}

// Rounding up leaves even the thinnest quilt one pixel.
fn Scale.pixels_up_to(self, ticks: Size) -> Size {
  claim result == @edge(ticks)

  (ticks * @pixels).ceil_div(@ticks)
}

fn Scale.pixels_across(self, start: Size, ticks: Size) -> Size {
  claim result == @edge(start + ticks) - @edge(start)

  @pixels_up_to(start + ticks) - @pixels_up_to(start)
}

fn darker(color: Color) -> Color {
  colors.rgb(dimmed(color.red()), dimmed(color.green()), dimmed(color.blue()))
}

fn dimmed(channel: u8) -> u8 { channel - channel / 8 }
