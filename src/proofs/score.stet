// Why the shuffles, and the scoring of only the cells that change, give each ring its score.
part of score

spec fn is_unrolled(unrolled: [FabricIndex], tube: [FabricIndex]) -> Bool {
  tube.size >= 1
    and unrolled.size == 2 * tube.size + shuffle_lanes + lanes
    and every at, fabric in unrolled { fabric == tube[at % tube.size] }
}

// Adds up what each table says of the fabric that a ring has in that table's row.
spec fn looked_up(
  tables: [Mismatches],
  rows: [u32],
  tube: [FabricIndex],
  opening: Int,
  is_turned: Bool,
) -> Int {
  claim 0 <= result <= max_mismatch * tables.size

  if tables.size == 0 or rows.size != tables.size { return 0 }
  last = tables.size - 1
  looked_up(tables[..last], rows[..last], tube, opening, is_turned)
    + tables[last][fabric_at(tube, opening, is_turned, rows[last])]
}

proof fn lookups_split(
  tables: [Mismatches],
  rows: [u32],
  tube: [FabricIndex],
  opening: Int,
  is_turned: Bool,
  middle: Int,
  end: Int,
) {
  require 0 <= middle <= end <= tables.size, rows.size == tables.size
  decreases end
  claim looked_up(tables[..end], rows[..end], tube, opening, is_turned)
    == looked_up(tables[..middle], rows[..middle], tube, opening, is_turned)
      + looked_up(tables[middle..end], rows[middle..end], tube, opening, is_turned)

  if end > middle {
    lookups_split(tables, rows, tube, opening, is_turned, middle, end - 1)
  }
}

spec fn are_tables(tables: [Mismatches], palette: Palette, cells: [Cell]) -> Bool {
  tables.size == cells.size
    and every row, table in tables { table == table_for(palette, cells[row]) }
}

spec fn is_listed(rows: [u32], row: Int) -> Bool {
  any listed in rows { listed == row }
}

// Whether putting each new table in its row would give the tables for these cells.
spec fn lead_to(
  tables: [Mismatches],
  news: [Mismatches],
  rows: [u32],
  palette: Palette,
  cells: [Cell],
) -> Bool {
  cells.size == tables.size
    and news.size == rows.size
    and (every at, row in rows {
      row < tables.size and news[at] == table_for(palette, cells[row])
    })
    and (every row in 0..tables.size {
      tables[row] == table_for(palette, cells[row]) or is_listed(rows, row)
    })
}

// A ring's score, if there's a table for each row.
spec fn table_sum(tables: [Mismatches], tube: [FabricIndex], opening: Int, is_turned: Bool) -> Int {
  opaque
  range_list(0, tables.size).sum(row => tables[row][fabric_at(tube, opening, is_turned, row)])
}

spec fn change_in_sum(
  news: [Mismatches],
  complements: [Mismatches],
  rows: [u32],
  tube: [FabricIndex],
  opening: Int,
  is_turned: Bool,
) -> Int {
  looked_up(news, rows, tube, opening, is_turned)
    + looked_up(complements, rows, tube, opening, is_turned)
    - max_mismatch * rows.size
}

proof fn tables_give_score(
  palette: Palette,
  tube: [FabricIndex],
  cells: [Cell],
  tables: [Mismatches],
  opening: Int,
  is_turned: Bool,
) {
  require are_tables(tables, palette, cells)
  claim table_sum(tables, tube, opening, is_turned)
    == ring_score(palette, tube, cells, opening, is_turned)
}

proof fn every_row_looked_up(
  tables: [Mismatches],
  rows: [u32],
  tube: [FabricIndex],
  opening: Int,
  is_turned: Bool,
  count: Int,
) {
  require 0 <= count <= tables.size, rows.size == tables.size, every at, row in rows { row == at }
  decreases count
  claim looked_up(tables[..count], rows[..count], tube, opening, is_turned)
    == range_list(0, count).sum(row => tables[row][fabric_at(tube, opening, is_turned, row)])

  if count > 0 {
    every_row_looked_up(tables, rows, tube, opening, is_turned, count - 1)
  }
}

proof fn whole_scores(
  totals: [i32],
  palette: Palette,
  tube: [FabricIndex],
  cells: [Cell],
  tables: [Mismatches],
  rows: [u32],
) {
  spec stride = padded(tube.size)

  require are_tables(tables, palette, cells),
    rows.size == tables.size,
    every at, row in rows { row == at }
  require every way, total in totals {
    total == looked_up(tables, rows, tube, opening_of(way, stride), way >= stride)
  }

  claim are_scores(totals, palette, tube, cells)

  prove every way, total in totals {
    total == ring_score(palette, tube, cells, opening_of(way, stride), way >= stride)
  } by {
    every_row_looked_up(tables, rows, tube, opening_of(way, stride), way >= stride, tables.size)
    tables_give_score(palette, tube, cells, tables, opening_of(way, stride), way >= stride)
  }
}

// The last of the new tables goes into its row, and the last complement is of the one that was
// there.
proof fn one_swap(
  tables: [Mismatches],
  news: [Mismatches],
  complements: [Mismatches],
  rows: [u32],
  tube: [FabricIndex],
) {
  spec last = rows.size - 1

  require last >= 0, news.size == rows.size, complements.size == rows.size, rows[last] < tables.size
  require every k in 0..16 { complements[last][k] == max_mismatch - tables[rows[last]][k] }

  spec swapped = tables.with_item_at(rows[last], news[last])
  claim every opening: Int {
    every is_turned: Bool {
      table_sum(swapped, tube, opening, is_turned) - table_sum(tables, tube, opening, is_turned)
        == change_in_sum(news, complements, rows, tube, opening, is_turned)
          - change_in_sum(news[..last], complements[..last], rows[..last], tube, opening, is_turned)
    }
  } by {
    sum_differs_at(
      range_list(0, tables.size),
      rows[last],
      row => swapped[row][fabric_at(tube, opening, is_turned, row)],
      row => tables[row][fabric_at(tube, opening, is_turned, row)],
    )
  }
}

// Whether a total stays within 32 bits as the excess is taken off it, and then a sum is added.
spec fn fits(total: Int, excess: Int, sum: Int) -> Bool {
  total >= 0 and total - excess + sum <= i32.max_value()
}

spec fn has_room(worker: Worker, run_size: Int) -> Bool {
  worker.rows.size == run_size
    and every row in worker.rows { row.size == worker.scorer.totals.size }
}

// Whether the worker has the rows for `count` slices from `first`.
spec fn has_run(worker: Worker, slices: Slices, first: Int, count: Int) -> Bool {
  count <= worker.rows.size and every offset in 0..count {
    worker.scorer.would_give(worker.rows[offset], slices.stored(first + offset))
  }
}
