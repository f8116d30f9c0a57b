import random
import ./plain_writer { Indexed }
import ./samples { inch, random_design, small_design }

// The plain version paints every pixel.
fn plain_draw(plan: Plan, pixels_on_long_side: Side) -> Indexed {
  design = plan.design
  scale = Scale {
    pixels: pixels_on_long_side,
    ticks: max(design.quilt_width, design.quilt_height()),
  }

  width = scale.pixels_up_to(design.quilt_width)
  height = scale.pixels_up_to(design.quilt_height())

  var pixels = List.filled(width * height, u8(0)), ticks_done = 0
  for column in plan.columns {
    left = scale.pixels_up_to(ticks_done)
    ticks_done += column.width
    right = scale.pixels_up_to(ticks_done)

    for row, fabric in column.fabrics(design.tube) {
      top = scale.pixels_up_to(row * design.strip_height)
      bottom = scale.pixels_up_to((row + 1) * design.strip_height)
      shade = u8(design.fabrics.size + fabric)
      for y in top..bottom {
        edit line = pixels[y * width + left..y * width + right]
        line.fill(if y == top and bottom - top >= min_pixels_for_seam { shade } else { fabric })
        if line.size >= min_pixels_for_seam { line[0] = shade }
      }
    }
  }

  palette = design.fabrics.map(fabric => fabric.color)
  Indexed { width, height, palette: palette + palette.map(darker), pixels }
}

// Returns the pixels of the real preview.
fn pixels_of(plan: Plan, pixels_on_long_side: Side) -> Indexed {
  image = plain_draw(plan, pixels_on_long_side)
  expect png(plan, pixels_on_long_side) == plain_writer.encode(image)
  image
}

fn plan_of(design: Design, columns: List<Column>) -> Plan {
  Plan.of(design, columns) else panic("the columns are allowed")
}

// The quilt is 6 inches by 12.
fn small_plan() -> Plan {
  plan_of(Design { ..small_design(), may_turn: true }, [
    Column { opening: 0, is_turned: false, width: inch },
    Column { opening: 2, is_turned: false, width: 3 * inch },
    Column { opening: 3, is_turned: true, width: 2 * inch },
  ])
}

test "each patch has its fabric, its place and its size" {
  image = pixels_of(small_plan(), 12)
  rows = image.pixels.chunks(image.width).map(row => row.map(index => "{index}").join(""))
  expect rows.join(" ")
    == "022222 022222 133311 133311 244400 244400 355555 355555 400044 400044 511133 511133"
}

test "a large patch has a seam line along its top and its left" {
  image = pixels_of(small_plan(), 48)
  expect image.pixels[..6] == [6, 6, 6, 6, 8, 8]
  expect image.pixels[image.width..][..6] == [6, 0, 0, 0, 8, 2]
  expect image.palette[3] == colors.rgb(255, 255, 255)
  expect image.palette[6 + 3] == colors.rgb(224, 224, 224)
}

test "a quilt that's thinner than a pixel still shows" {
  design = Design { ..small_design(), widths: [1], quilt_width: 1 }
  image = pixels_of(plan_of(design, [Column { opening: 1, is_turned: false, width: 1 }]), 6)
  expect image.width == 1 and image.pixels == [1, 2, 3, 4, 5, 0]
}

test "any plan is drawn as the plain version draws it" (seed: u32) {
  var rng = random.new(seed)
  strips = 2 + rng.below(30)
  columns = List.filled_by(1 + rng.below(20), _ => {
    Column { opening: rng.below(strips), is_turned: rng.below(2) == 0, width: 1 + rng.below(9) }
  })

  // With few fabrics, neighboring patches and rows are often alike.
  fabrics = u8(1 + rng.below(16))
  sample = random_design(edit rng, strips)
  design = Design {
    ..sample,
    tube: sample.tube.map(fabric => fabric % fabrics),
    strip_height: 1 + rng.below(9),
    quilt_width: columns.sum(column => column.width),
    widths: [1, 2, 3, 4, 5, 6, 7, 8, 9],
    max_step: strips / 2,
    may_turn: true,
  }

  _ = pixels_of(plan_of(design, columns), 1 + rng.below(300))
}
