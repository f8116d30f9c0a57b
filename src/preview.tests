import ./design { Design }
import ./plan { Column }
import ./samples { inch, small_design }

fn plan_of(design: Design, columns: List<Column>) -> Plan {
  Plan.of(design, columns) else panic("the columns are allowed")
}

// The quilt is 6 inches by 12.
fn small_plan() -> Plan {
  plan_of(Design { ..small_design(), may_turn: true }, [
    Column { opening: 0, is_turned: false, width: inch },
    Column { opening: 2, is_turned: false, width: 3 * inch },
    Column { opening: 3, is_turned: true, width: 2 * inch },
  ])
}

test "each patch has its fabric, its place and its size" {
  image = draw(small_plan(), 12)
  rows = image.pixels.chunks(image.width).map(row => row.map(index => "{index}").join(""))
  expect rows.join(" ")
    == "022222 022222 133311 133311 244400 244400 355555 355555 400044 400044 511133 511133"
}

test "a large patch has a seam line along its top and its left" {
  image = draw(small_plan(), 48)
  expect image.pixels[..6] == [6, 6, 6, 6, 8, 8]
  expect image.pixels[image.width..][..6] == [6, 0, 0, 0, 8, 2]
  expect image.palette[3] == colors.rgb(255, 255, 255)
  expect image.palette[6 + 3] == colors.rgb(224, 224, 224)
}

test "a quilt that's thinner than a pixel still shows" {
  design = Design { ..small_design(), widths: [1], quilt_width: 1 }
  image = draw(plan_of(design, [Column { opening: 1, is_turned: false, width: 1 }]), 6)
  expect image.width == 1 and image.pixels == [1, 2, 3, 4, 5, 0]
}
