import ./samples { inch, small_design }

// The tube has one strip of black, two of blue and one of green, each cut 2 1/2 in wide.
fn design_with(stocks: [Stock?], max_tubes: Int? = none) -> Design {
  var design = Design { ..small_design(), tube: [0, 1, 2, 1] }
  for fabric, stock in stocks { design.fabrics[fabric].stock = stock }
  if max_tubes is some(most) { design.max_tubes = most }
  design
}

test "a length yields only whole strips, and strips only whole tubes" {
  expect tube_limit(design_with([:length(5 * inch)])) == 2
  expect tube_limit(design_with([:length(5 * inch - 1)])) == 1
  expect tube_limit(design_with([none, :length(14 * inch)])) == 2
  expect tube_limit(design_with([none, :strips(7)])) == 3
  expect tube_limit(design_with([none, :strips(1)])) == 0
}

test "the lowest limit wins" {
  expect tube_limit(design_with([:strips(4), :strips(6), :strips(5)], 9)) == 3
  expect tube_limit(design_with([:strips(4)], 2)) == 2
  expect tube_limit(design_with([:strips(Int.max_value())])) == Int.max_value()
}

test "a fabric that isn't in the tube limits nothing" {
  expect tube_limit(design_with([none, none, none, :length(1)])) is none
}

fn with_extra(stocks: [Stock?]) -> Design { Design { ..design_with(stocks), extra: 6 * inch } }

test "the extra comes off a length once, and off no precut strips" {
  expect tube_limit(with_extra([none, :length(21 * inch)])) == 3
  expect tube_limit(with_extra([none, :length(21 * inch - 1)])) == 2
  expect tube_limit(with_extra([:length(each(1, 6 * inch, 8 * inch))])) == 0
  expect tube_limit(with_extra([none, :strips(6)])) == 3
  expect tube_limit(with_extra([none, none, none, :length(1)])) is none
  expect shortage(with_extra([:strips(1), :strips(4)]), 2)
    == "this quilt needs at least 2 tubes. Black (K) needs 2 strips altogether, and you have 1"
}

test "a shortage names just the limits that are too low" {
  stocks: List<Stock?> = [:strips(3), :strips(5), :length(7 * inch), :length(1)]
  expect shortage(design_with(stocks, 3), 3)
    == "this quilt needs at least 3 tubes. Blue (B) needs 6 strips altogether, and you have 5. "
      + "Green (G) needs 7 1/2 in altogether, for 3 strips, and you have 7 in"
  expect shortage(design_with(stocks, 1), 2)
    == "this quilt needs at least 2 tubes. The 'tubes' line allows only 1"
  expect shortage(design_with([:length(inch)]), 1)
    == "this quilt needs at least 1 tube. "
      + "Black (K) needs 2 1/2 in altogether, for 1 strip, and you have 1 in"
}

test "yardage, worked by hand" {
  design = Design { ..small_design(), tube: [0, 1, 2, 1] }

  // Three tubes take six strips of blue, at 2 1/2 in each. That's 15 in, and half a yard is 18.
  expect yardage(design, 3, 1) == Yardage { strips: 6, needed: 15 * inch, to_buy: 18 * inch }
  expect yardage(design, 9, 0).to_buy == yardage(design, 9, 0).needed
  expect yardage(design, 3, 5) == Yardage { strips: 0, needed: 0, to_buy: 0 }
}

test "yardage with an extra, worked by hand" {
  var design = Design { ..small_design(), tube: [0, 1, 2, 1], extra: 3 * inch }
  expect yardage(design, 3, 1) == Yardage { strips: 6, needed: 18 * inch, to_buy: 18 * inch }
  expect yardage(design, 3, 5) == Yardage { strips: 0, needed: 0, to_buy: 0 }

  design.fabrics[1].stock = :strips(6)
  expect yardage(design, 3, 1).needed == 15 * inch
}
