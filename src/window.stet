// The least of the last few rows of starting keys, in a time that doesn't depend on how many those
// are (van Herk's method). Rows come in blocks as long as the window, so it always covers the end
// of one block and the start of the next.
part of sweep

// It stands for the spans from `narrowest` to `widest`.
type Window {
  narrowest: Size,
  widest: Size,
  filled: Size = 0,

  // The rows of this block, and after them the least of the last block from each row to its end.
  // One more row is always unreachable.
  rows: List<List<Int>>,
  least_filled: List<Int>,
}

fn Window.new(narrowest: Size, widest: Size, ways: Size, model: Model) -> Window {
  proved require 1 <= narrowest <= widest <= model.grid.slices, ways == model.ways()
  claim result.narrowest == narrowest, result.widest == widest, result.has_rows_to(0, model)

  row = List.filled(ways, unreachable)
  Window { narrowest, widest, rows: List.filled(widest - narrowest + 2, row), least_filled: row }
}

// Takes in the row for an edge, drops the oldest, and lowers `least` to the least in the window.
inline fn Window.slide(edit self, row: [Int], edit least: [Int], edge: Size, model: Model) {
  proved require edge <= model.grid.slices,
    @has_rows_to(edge, model),
    model.is_starting(row, edge),
    least.size == row.size
  claim @narrowest == old @narrowest, @widest == old @widest, @has_rows_to(edge + 1, model)
  claim every way in 0..least.size {
    least[way]
      == min((old least)[way], model.least_among(edge - (@widest - @narrowest), edge + 1, way))
  }

  add_to_block(row, edit @rows[@filled], @rows[@filled + 1], edit @least_filled, edit least)
  @filled += 1

  if @filled + 1 < @rows.size { return }

  close_block(edit @rows, edge + 1 - @filled, model)
  @least_filled.fill(unreachable)
  @filled = 0
}

// Makes each row but the first the least from there to the end of the block.
inline fn close_block(edit rows: [List<Int>], _block: Size, model: Model) {
  spec end = _block + rows.size - 1
  proved require rows.size >= 2, model.is_least_among(rows[rows.size - 1], end, end)
  proved require every at in 0..rows.size - 1 { model.is_starting(rows[at], _block + at) }
  claim rows[0].size == model.ways()
  claim every at in 1..rows.size { model.is_least_among(rows[at], _block + at, end) }

  for later in reverse 2..rows.size - 1 {
    invariant every at in later - 1..rows.size { model.is_least_among(rows[at], _block + at, end) }

    keep_least(edit rows[later - 1], rows[later])
  }
}

inline fn add_to_block(
  row: [Int],
  edit stored: [Int],
  older: [Int],
  edit newer: [Int],
  edit least: [Int],
) {
  require stored.size == row.size, older.size == row.size
  require newer.size == row.size, least.size == row.size

  claim stored == row
  claim every way, key in row {
    newer[way] == min((old newer)[way], key)
      and least[way] == min((old least)[way], min(newer[way], older[way]))
  }

  for way, key in row {
    stored[way] = key
    newer[way] = min(newer[way], key)
    least[way] = min(least[way], min(newer[way], older[way]))
  }
}
