import ./length { Length }
import ./plan { Column }
import ./samples { inch, small_design }

// Cuts columns of these widths in inches, with seams of 1/4 inch.
fn cutting_for(inches: [Int], fabric_width: Length) -> Cutting {
  columns = inches.map(width => Column { opening: 0, is_turned: false, width: width * inch })
  design = Design { ..small_design(), fabric_width, min_step: 0, quilt_width: inches.sum() * inch }
  cut_rings(Plan.of(design, columns) else panic("the columns are allowed"))
}

test "a tube can be used to its very end, and no further" {
  expect cutting_for([1, 2, 3], 3000).tubes == 1
  expect cutting_for([1, 2, 3], 2999).tubes == 2
}

test "narrow rings fill what the wide ones leave" {
  expect cutting_for([1, 1, 3, 3], 5 * inch) == Cutting {
    tubes: 2,
    rings: [
      Ring { column: 2, cut_width: 1400, tube: 0 },
      Ring { column: 3, cut_width: 1400, tube: 1 },
      Ring { column: 0, cut_width: 600, tube: 0 },
      Ring { column: 1, cut_width: 600, tube: 1 },
    ],
  }
}

test "a ring is never pieced from the ends of two tubes" {
  expect cutting_for([3, 3, 3], 6 * inch).tubes == 3
}

test "yardage, worked by hand" {
  design = Design { ..small_design(), tube: [0, 1, 2, 1] }

  // Three tubes take six strips of blue, at 2 1/2 in each. That's 15 in, and half a yard is 18.
  expect yardage(design, 3, 1) == Yardage { strips: 6, needed: 15 * inch, to_buy: 18 * inch }
  expect yardage(design, 9, 0).to_buy == yardage(design, 9, 0).needed
  expect yardage(design, 3, 5) == Yardage { strips: 0, needed: 0, to_buy: 0 }
}
