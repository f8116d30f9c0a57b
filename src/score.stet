// Scores every way of opening a ring against each vertical slice of the picture.
//
// With at most sixteen fabrics, how badly each one matches a pixel is a table of sixteen bytes,
// which is just what a byte shuffle looks things up in. A run of 64 strips of the tube is what 64
// successive openings put in one row, so shuffling the table by that run scores the pixel for all
// of them at once.
//
// Most of a drawing's cells are the same as in the slice before, so only the others are scored.
import masks
import cpu/simd512
import ./design { Design, FabricIndex }
import ./mismatch { Mismatches, Palette, max_mismatch }
import ./slices { Cell, Slices }

pub const lanes = 32

const shuffle_lanes = 64

// This many mismatches add up in 16 bits.
const terms_per_batch = 256

// Threads take about as long to start as this many shuffles do. A table takes about 16.
const min_parallel_work = 1_500_000
const table_work = 16

// In each round of parallel work, there are this many scorers, and this many scores from each.
const scorer_count = 8
const scores_per_round = 8192

// A row of scores has the total mismatch of each opening upright, and then, if a column may be
// turned, of each one upside down. Each part is padded to this size with numbers that mean nothing.
pub fn stride_for(strips: Size) -> Size { strips.round_up(lanes) }

// Visits each stored slice in order, with its row of scores.
pub fn score_slices(design: Design, slices: Slices, visit: fn(Size, [i32])) {
  require slices.strips == design.tube.size

  var scorer = Scorer.new(design)
  shuffles = scorer.totals.size.ceil_div(shuffle_lanes)
  if count_changes(slices) * (table_work + shuffles) >= min_parallel_work {
    score_in_rounds(scorer, slices, scores_per_round.ceil_div(scorer.totals.size), visit)
    return
  }

  for at in 0..slices.repeats.size {
    scorer.score(slices.cells.chunk(at, slices.strips))
    visit(at, scorer.totals)
  }
}

// In each round, each scorer takes a run of `run_size` slices.
fn score_in_rounds(scorer: Scorer, slices: Slices, run_size: Size, visit: fn(Size, [i32])) {
  ways = scorer.totals.size
  var workers = List.filled(scorer_count, (copy scorer, List.filled(run_size * ways, i32(0))))
  for first in 0..slices.repeats.size by scorer_count * run_size {
    count = min(scorer_count * run_size, slices.repeats.size - first)
    workers.parallel_each((index, edit worker) => {
      for offset in 0..min(run_size, count - index * run_size) {
        worker.0.score(slices.cells.chunk(first + index * run_size + offset, slices.strips))
        worker.1.chunk(offset, ways).copy_from(worker.0.totals)
      }
    })

    for at in 0..count {
      visit(first + at, workers[at / run_size].1.chunk(at % run_size, ways))
    }
  }
}

// Returns about how many cells differ from the one to their left.
simd fn count_changes(slices: Slices) -> Int {
  cells = slices.cells[slices.strips..]
  before = slices.cells[..cells.size]
  var changes = 0
  for at in 0..cells.size - 31 by 32 {
    changes += changes_among_32(cells[at..], before[at..]).count_ones()
  }

  slices.strips + changes
}

inline fn changes_among_32(cells: [Cell], before: [Cell]) -> u32 {
  require cells.size >= 32, before.size >= 32

  masks.bitmask_x32(k => cells[k] != before[k])
}

// It starts from a transparent slice, which every fabric matches.
type Scorer {
  palette: Palette,
  unrolled: List<FabricIndex>,  // The tube, repeated.

  // The last slice, its cells' tables, and its row of scores.
  cells: List<Cell>,
  tables: List<Mismatches>,
  totals: List<i32>,

  // Room for the tables that are to be added up, the rows that they're for, and their pixels.
  terms: List<Mismatches>,
  rows: List<u32>,
  pixels: List<Cell>,
}

fn Scorer.new(design: Design) -> Scorer {
  strips = design.tube.size
  cells = List.filled(strips, Cell(0))
  tables = List.filled(strips, [u8(0); 16])
  Scorer {
    palette: Palette.of(design.fabrics),
    unrolled: design.tube.repeat(2 + shuffle_lanes.ceil_div(strips)),
    cells,
    tables,
    totals: List.filled(stride_for(strips) * (1 + Int(design.may_turn)), i32(0)),
    terms: tables,
    rows: List.filled(strips, u32(0)),
    pixels: cells,
  }
}

fn Scorer.score(edit self, cells: [Cell]) {
  require cells.size == @cells.size

  count = list_changes(cells, @cells, edit @rows, edit @pixels)
  if count == 0 { return }

  @cells.copy_from(cells)
  @palette.fill_tables(@pixels[..count], edit @terms[..count])
  if 2 * count > cells.size {
    for at in 0..count { @tables[@rows[at]] = @terms[at] }
    for row, edit entry in @rows { entry = u32(row) }
    @totals.fill(0)
    add_shuffled(edit @totals, @tables, @rows, @unrolled, cells.size, 0)
    return
  }

  // An old table is taken away by adding its complement, and then taking off the largest mismatch.
  for at in 0..count {
    edit table = @tables[@rows[at]]
    var complement = [u8(0); 16]
    for k in 0..16 { complement[k] = max_mismatch - table[k] }
    @terms[count + at] = complement
    @rows[count + at] = @rows[at]
    table = @terms[at]
  }

  excess = i32(count * max_mismatch)
  add_shuffled(edit @totals, @terms[..2 * count], @rows[..2 * count], @unrolled, cells.size, excess)
}

// Lists the rows in which the cells differ, with their new pixels, and returns how many there are.
simd fn list_changes(cells: [Cell], before: [Cell], edit rows: [u32], edit pixels: [Cell]) -> Size {
  require before.size == cells.size

  var count = 0
  for start in 0..cells.size by 32 {
    var changes = u64(0)
    if cells.size >= 32 {
      // The last block overlaps the one before it.
      at = min(start, cells.size - 32)
      changes = changes_among_32(cells[at..], before[at..]) >> (start - at)
    } else {
      for row, cell in cells { changes |= u64(Int(cell != before[row])) << row }
    }

    while changes != 0 {
      row = start + masks.first_set_bit(changes)
      (rows[count], pixels[count]) = (u32(row), cells[row])
      count += 1
      changes = masks.clear_first_set_bit(changes)
    }
  }

  count
}

// Adds to each way's total what the tables say of its fabrics in those rows, less `excess`.
simd fn add_shuffled(
  edit totals: [i32],
  tables: [Mismatches],
  rows: [u32],
  unrolled: [FabricIndex],
  strips: Size,
  excess: i32,
) {
  require rows.size == tables.size

  simd512.enable()
  stride = stride_for(strips)
  for half in 0..totals.size / stride {
    for first in 0..stride by shuffle_lanes {
      edit block = totals[half * stride..][first..min(first + shuffle_lanes, stride)]
      for batch in 0..tables.size by terms_per_batch {
        end = min(batch + terms_per_batch, tables.size)

        // Upside down, the same strips lie as far from the bottom as they did from the top.
        sums = if half == 0 {
          sum_shuffled(tables[batch..end], rows[batch..end], unrolled, row => first + row)
        } else {
          sum_shuffled(
            tables[batch..end],
            rows[batch..end],
            unrolled,
            row => first + strips - 1 - row,
          )
        }

        change = if batch == 0 { -excess } else { 0 }
        for k in 0..lanes { block[k] += i32(sums[k]) + change }
        if block.size == shuffle_lanes {
          for k in lanes..shuffle_lanes { block[k] += i32(sums[k]) + change }
        }
      }
    }
  }
}

// Widening each byte would take more shuffles, so they're added in pairs, as 16-bit numbers that
// wrap. Taking the odd bytes' own sums back out of those leaves the sums of the even ones.
inline fn sum_shuffled(
  tables: [Mismatches],
  rows: [u32],
  unrolled: [FabricIndex],
  first_strip: fn(Int) -> Int,
) -> [u16; shuffle_lanes] {
  require rows.size == tables.size <= terms_per_batch

  var pairs = [u16(0); lanes], odds = [u16(0); lanes]
  for at, table in tables {
    fabrics = unrolled[first_strip(rows[at])..][..shuffle_lanes]
    var picked = [u8(0); shuffle_lanes], both = [u16(0); lanes]
    for k in 0..shuffle_lanes { picked[k] = table[fabrics[k]] }
    for k in 0..lanes { both[k] = u16(picked[2 * k]) | (u16(picked[2 * k + 1]) << 8) }
    for k in 0..lanes { pairs[k] = pairs[k] +% both[k] }
    for k in 0..lanes { odds[k] = odds[k] +% (both[k] >> 8) }
  }

  var evens = [u16(0); lanes], sums = [u16(0); shuffle_lanes]
  for k in 0..lanes { evens[k] = pairs[k] -% (odds[k] <<% 8) }
  for k in 0..shuffle_lanes {
    sums[k] = if k % 2 == 0 { evens[k / 2] } else { odds[k / 2] }
  }

  sums
}
