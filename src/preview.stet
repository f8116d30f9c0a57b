// Draws the finished quilt, to scale.
import colors { Color }
import ./design { FabricIndex }
import ./plan { Plan }
import ./png_writer
import ./zlib { Run, RunByte }

const long_side = 1600

// A thinner patch would be mostly seam line, so it gets none.
const min_pixels_for_seam = 4

// A column that's at least a pixel wide.
data Stripe { width: u16, fabrics: List<FabricIndex> }

// Returns a PNG. Its palette has the fabrics' colors, and then a darker shade of each for the
// seams.
pub fn png(plan: Plan, pixels_on_long_side: Size = long_side) -> List<u8> {
  design = plan.design
  scale = Scale {
    pixels: pixels_on_long_side,
    ticks: max(design.quilt_width, design.quilt_height()),
  }

  stripes = stripes_of(plan, scale)
  shades = u8(design.fabrics.size)
  var writer = png_writer.Writer.new(u16(scale.pixels_up_to(design.quilt_width)))
  var runs = List.filled(2 * stripes.size, Run { byte: 0, count: 0 })
  for row in 0..design.tube.size {
    height = scale.pixels_across(row * design.strip_height, design.strip_height)
    if height == 0 { continue }

    has_seam = height >= min_pixels_for_seam
    if has_seam {
      count = draw_line(edit runs, stripes, row, shades, shades)
      writer.add_rows(runs[..count], 1)
    }

    count = draw_line(edit runs, stripes, row, shades, 0)
    writer.add_rows(runs[..count], height - Int(has_seam))
  }

  palette = design.fabrics.map(fabric => fabric.color)
  writer.finish(palette + palette.map(darker))
}

fn stripes_of(plan: Plan, scale: Scale) -> List<Stripe> {
  var stripes = List<Stripe>(), left = 0
  for column in plan.columns {
    width = u16(scale.pixels_across(left, column.width))
    if width > 0 {
      stripes.push(Stripe { width, fabrics: column.fabrics(plan.design.tube) })
    }

    left += column.width
  }

  stripes
}

// Draws a line of pixels through a row of patches, and returns how many runs it has. A patch's seam
// and the rest of it have their colors at these offsets in the palette.
fn draw_line(edit runs: [Run], stripes: [Stripe], row: Size, seam: u8, rest: u8) -> Size {
  var count = 0
  for stripe in stripes {
    fabric = stripe.fabrics[row]
    has_seam = seam != rest and stripe.width >= min_pixels_for_seam
    if has_seam { paint(edit runs, edit count, fabric + seam, 1) }
    paint(edit runs, edit count, fabric + rest, stripe.width - u16(Int(has_seam)))
  }

  count
}

inline fn paint(edit runs: [Run], edit count: Int, color: RunByte, width: u16) {
  if count > 0 and runs[count - 1].byte == color {
    runs[count - 1].count += width
  } else {
    runs[count] = Run { byte: color, count: width }
    count += 1
  }
}

data Scale { pixels: Size, ticks: Size }

// Rounding up leaves even the thinnest quilt one pixel.
fn Scale.pixels_up_to(self, ticks: Size) -> Size { (ticks * @pixels).ceil_div(@ticks) }

fn Scale.pixels_across(self, start: Size, ticks: Size) -> Size {
  @pixels_up_to(start + ticks) - @pixels_up_to(start)
}

fn darker(color: Color) -> Color {
  colors.rgb(dimmed(color.red()), dimmed(color.green()), dimmed(color.blue()))
}

fn dimmed(channel: u8) -> u8 { channel - channel / 8 }
