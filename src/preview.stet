// Draws the finished quilt, to scale.
import colors { Color }
import ./plan { Plan }
import ./png_writer { Indexed }

const long_side = 1600

// A thinner patch would be mostly seam line, so it gets none.
const min_pixels_for_seam = 4

// The palette has the fabrics' colors, and then a darker shade of each for the seams.
pub fn draw(plan: Plan, pixels_on_long_side: Size = long_side) -> Indexed {
  design = plan.design
  scale = Scale {
    pixels: pixels_on_long_side,
    ticks: max(design.quilt_width, design.quilt_height()),
  }

  width = scale.pixels_up_to(design.quilt_width)
  height = scale.pixels_up_to(design.quilt_height())

  var pixels = List.filled(width * height, u8(0)), ticks_done = 0
  for column in plan.columns {
    left = scale.pixels_up_to(ticks_done)
    ticks_done += column.width
    right = scale.pixels_up_to(ticks_done)

    for row, fabric in column.fabrics(design.tube) {
      top = scale.pixels_up_to(row * design.strip_height)
      bottom = scale.pixels_up_to((row + 1) * design.strip_height)
      shade = u8(design.fabrics.size + fabric)
      for y in top..bottom {
        edit line = pixels[y * width + left..y * width + right]
        line.fill(if y == top and bottom - top >= min_pixels_for_seam { shade } else { fabric })
        if line.size >= min_pixels_for_seam { line[0] = shade }
      }
    }
  }

  palette = design.fabrics.map(fabric => fabric.color)
  Indexed { width, height, palette: palette + palette.map(darker), pixels }
}

data Scale { pixels: Size, ticks: Size }

// Rounding up leaves even the thinnest quilt one pixel.
fn Scale.pixels_up_to(self, ticks: Size) -> Size { (ticks * @pixels).ceil_div(@ticks) }

fn darker(color: Color) -> Color {
  colors.rgb(dimmed(color.red()), dimmed(color.green()), dimmed(color.blue()))
}

fn dimmed(channel: u8) -> u8 { channel - channel / 8 }
