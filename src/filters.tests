import random
import ./plain_reader

// One byte in `rarity` isn't zero. If `only` is given, every row has that filter.
fn expect_plain_rows(
  size: (Size, Size),
  back: Size,
  rarity: Size,
  only: u8?,
  edit rng: random.Rng,
) {
  (row_size, count) = (size.0 * back, size.1)
  first_above = List.filled_by(row_size, _ => u8(rng.below(256)))
  var rows = List<u8>(), expected = List<u8>(), above = copy first_above
  for _ in 0..count {
    filter = only else u8(rng.below(5))
    var row =
      List.filled_by(row_size, _ => u8(if rng.below(rarity) == 0 { rng.below(256) } else { 0 }))
    rows.extend(concat([[filter], row]))
    plain_reader.unfilter(filter, edit row, above, back)
    expected.extend(concat([[filter], row]))
    above = row
  }

  rows.grow_by(rng.below(2) * band_rows * (row_size + 1), 99)
  unfilter(edit rows, count, first_above, back)
  expect rows[..expected.size] == expected
}

test "any rows come out as the plain version's do" (seed: u32) {
  var rng = random.new(seed)
  back = [1, 2, 3, 4, 6, 8][rng.below(6)]
  only: u8? = if rng.below(2) == 0 { u8(rng.below(5)) } else { none }
  size = (1 + rng.below(160), 1 + rng.below(70))
  expect_plain_rows(size, back, 1 << rng.below(9), only, edit rng)
}

test "bands of each size of pixel, and the rows after them" {
  var rng = random.new(1)
  expect_plain_rows((each(128, 149), 2 * band_rows + 1), each(1, 2, 3, 4, 6, 8), 1, none, edit rng)
}

test "both forms of Paeth's prediction" (left: u8, up: u8) {
  for corner in 0..256 {
    expected = plain_reader.paeth(left, up, u8(corner))
    expect paeth(left, up, u8(corner)) == expected
    expect paeth_in_bytes(left, up, u8(corner)) == expected
  }
}
