import ./samples { inch, small_design }

fn column(opening: Size, inches: Int, is_turned: Bool = false) -> Column {
  Column { opening, is_turned, width: inches * inch }
}

fn is_accepted(columns: List<Column>, design: Design = small_design()) -> Bool {
  Plan.of(design, columns) is not none
}

test "a ring reads on from the seam where it's opened" {
  expect column(0, 1).fabrics([5, 6, 7, 8]) == [5, 6, 7, 8]
  expect column(1, 1).fabrics([5, 6, 7, 8]) == [6, 7, 8, 5]
  expect column(1, 1, is_turned: true).fabrics([5, 6, 7, 8]) == [5, 8, 7, 6]
}

test "a step is measured the short way round" {
  expect step(6, 2, 2) == 0
  expect step(6, 1, 3) == 2 and step(6, 3, 1) == 2
  expect step(6, 0, 5) == 1 and step(6, 5, 0) == 1
  expect step(6, 0, 3) == 3 and step(7, 0, 4) == 3
}

test "steps have to be within both limits" {
  expect is_accepted([column(0, 3), column(each(1, 2, 4, 5), 3)])
  expect not is_accepted([column(0, 3), column(each(0, 3), 3)])
  expect not is_accepted([column(0, 2), column(1, 2), column(4, 2)])
}

test "a seam that the tube doesn't have is refused" {
  expect not is_accepted([column(5, 3), column(6, 3)])
}

test "the widths have to be allowed, and add up exactly" {
  expect not is_accepted([])
  expect not is_accepted([column(0, 3), column(1, 2)])
  expect not is_accepted([column(0, 3), column(1, 3), column(2, 1)])
  expect not is_accepted([column(0, 4), column(1, 2)])
}

test "a column is upside down only if that's allowed" {
  columns: List<Column> = [column(0, 3), column(1, 3, is_turned: true)]
  expect not is_accepted(columns)
  expect is_accepted(columns, Design { ..small_design(), may_turn: true })
}
