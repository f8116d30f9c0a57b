// Scores every way of opening a ring against each vertical slice of the picture.
//
// With at most sixteen fabrics, how badly each one matches a pixel is a table of sixteen bytes,
// which is just what a byte shuffle looks things up in. A run of 64 strips of the tube is what 64
// successive openings put in one row, so shuffling the table by that run scores the pixel for all
// of them at once.
//
// Most of a drawing's cells are the same as in the slice before, so only the others are scored.
part proofs/score

import masks
import cpu/simd512
import ./design { Design, FabricIndex }
import ./grid { max_cells }
import ./mismatch { Mismatches, Palette, max_mismatch, table_for }
import ./plan { fabric_at }
import ./slices { Cell, Slices, are_faded }

pub const lanes = 32

const shuffle_lanes = 64

// This many mismatches add up in 16 bits.
const terms_per_batch = 256

// Threads take about as long to start as this many shuffles do. A table takes about 16.
const min_parallel_work = 1_500_000
const table_work = 16

// In each round of parallel work, there are this many scorers, and this many scores from each.
const scorer_count = 8
const scores_per_round = 8192

// A row of scores has the total mismatch of each opening upright, and then, if a column may be
// turned, of each one upside down. Each part is padded to this size with numbers that mean nothing.
pub fn stride_for(strips: Size) -> Size {
  claim result == padded(strips)

  strips.round_up(lanes)
}

pub spec fn padded(strips: Int) -> Int {
  claim result % lanes == 0

  (strips + lanes - 1) / lanes * lanes
}

pub fn ways_for(design: Design) -> Size {
  stride_for(design.tube.size) * if design.may_turn { 2 } else { 1 }
}

pub spec fn opening_of(way: Int, stride: Int) -> Int {
  if way < stride { way } else { way - stride }
}

// How badly a ring matches a slice: each cell's mismatch with the fabric that lies over it.
pub spec fn ring_score(
  palette: Palette,
  tube: [FabricIndex],
  cells: [Cell],
  opening: Int,
  is_turned: Bool,
) -> Int {
  opaque

  claim 0 <= result <= max_mismatch * cells.size

  range_list(0, cells.size).sum(row => {
    table_for(palette, cells[row])[fabric_at(tube, opening, is_turned, row)]
  })
}

pub spec fn are_scores(row: [i32], palette: Palette, tube: [FabricIndex], cells: [Cell]) -> Bool {
  stride = padded(tube.size)
  every way, score in row {
    score == ring_score(palette, tube, cells, opening_of(way, stride), way >= stride)
  }
}

// Gives the row of scores for each stored slice. That's quickest if they're asked for in order.
pub type Scores {
  pub readonly slices: read Slices,
  pub readonly scorer: Scorer,

  // Much work is shared in rounds, in which each worker takes a run of `run_size` slices. The last
  // round had `count` of them, from `first`. Without workers, the one scorer does it all.
  workers: List<Worker> = [],
  run_size: Size = 1,
  first: Size = 0,
  count: Size = 0,
}
  claim are_faded(@slices.cells)
  claim @slices.strips == @scorer.tube.size, 1 <= @run_size <= scores_per_round
  claim @workers.size <= scorer_count, @first + @count <= @slices.repeats.size
  claim every worker in @workers {
    is_like(worker.scorer, @scorer) and has_room(worker, @run_size)
  }
  claim @count <= @workers.size * @run_size
  claim every index, worker in @workers {
    has_run(worker, @slices, @first + index * @run_size, min(@run_size, @count - index * @run_size))
  }

data Worker { scorer: Scorer, rows: List<List<i32>> }

pub fn Scores.new(design: Design, slices: Slices) -> Scores {
  require slices.strips == design.tube.size

  proved require slices.strips <= max_cells, slices.repeats.size >= 1, are_faded(slices.cells)
  claim never panics
  claim result.slices == slices, result.scorer.is_for(design)

  scorer = Scorer.new(design)
  shuffles = scorer.totals.size.ceil_div(shuffle_lanes)
  if count_changes(slices) < min_parallel_work.ceil_div(table_work + shuffles) {
    return Scores { slices, scorer }
  }

  Scores.in_rounds(scorer, slices, scores_per_round.ceil_div(scorer.totals.size))
}

fn Scores.in_rounds(take scorer: Scorer, slices: Slices, run_size: Size) -> Scores {
  require slices.strips == scorer.tube.size, 1 <= run_size <= scores_per_round

  proved require are_faded(slices.cells)
  claim result.slices == slices, is_like(result.scorer, old scorer)

  worker = Worker { scorer: copy scorer, rows: List.filled(run_size, scorer.totals) }
  Scores { slices, scorer, workers: List.filled(scorer_count, worker), run_size }
}

pub spec fn Scores.is_ready(self, at: Int) -> Bool {
  if @workers.is_empty() {
    @scorer.would_give(@scorer.totals, @slices.stored(at))
  } else {
    @first <= at < @first + @count
  }
}

pub fn Scores.prepare(edit self, at: Size) {
  require at < @slices.repeats.size

  claim never panics
  claim @slices == old @slices, is_like(@scorer, old @scorer), @is_ready(at)

  if @workers.is_empty() {
    @scorer.score(@slices.cells_of(at))
  } else if not (@first <= at < @first + @count) {
    (@first, @count) = (at, min(@workers.size * @run_size, @slices.repeats.size - at))
    score_round(edit @workers, @slices, @first, @count, @run_size)
  }
}

pub fn Scores.row(self, at: Size) -> [i32] {
  proved require @is_ready(at)
  claim @scorer.would_give(result, @slices.stored(at))

  if @workers.is_empty() { return @scorer.totals }

  (index, offset) = ((at - @first) / @run_size, (at - @first) % @run_size)
  @workers[index].rows[offset]
}

fn score_round(edit workers: [Worker], slices: Slices, first: Size, count: Size, run_size: Size) {
  proved require workers.size <= scorer_count, run_size <= scores_per_round
  proved require first + count <= slices.repeats.size, are_faded(slices.cells)
  proved require every worker in workers {
    has_room(worker, run_size) and worker.scorer.tube.size == slices.strips
  }

  claim never panics
  claim every index, worker in workers {
    is_like(worker.scorer, (old workers)[index].scorer)
      and has_room(worker, run_size)
      and has_run(worker, slices, first + index * run_size, min(run_size, count - index * run_size))
  }

  workers.parallel_each((index, edit worker) => {
    worker.score_run(slices, first + index * run_size, min(run_size, count - index * run_size))
  })
}

// The count may be negative, for a worker that's past the last slice.
fn Worker.score_run(edit self, slices: Slices, first: Int, count: Int) {
  spec room = (old @rows).size
  proved require first >= 0, count <= @rows.size, first + count <= slices.repeats.size
  proved require has_room(self, @rows.size),
    @scorer.tube.size == slices.strips,
    are_faded(slices.cells)
  claim never panics
  claim is_like(@scorer, old @scorer), has_run(self, slices, first, count), has_room(self, room)

  for offset in 0..count {
    invariant is_like(@scorer, old @scorer),
      has_run(self, slices, first, offset),
      has_room(self, room)

    @scorer.score(slices.cells_of(first + offset))
    @rows[offset].copy_from(@scorer.totals)
  }
}

// Returns about how many cells differ from the one to their left.
simd fn count_changes(slices: Slices) -> Int {
  require slices.repeats.size >= 1

  cells = slices.cells[slices.strips..]
  before = slices.cells[..cells.size]
  var changes = 0
  for at in 0..cells.size - 31 by 32 {
    changes += changes_among_32(cells[at..], before[at..]).count_ones()
  }

  slices.strips + changes
}

inline fn changes_among_32(cells: [Cell], before: [Cell]) -> u32 {
  require cells.size >= 32, before.size >= 32

  claim every k in 0..64 { has_bit(result, k) == (k < 32 and cells[k] != before[k]) }

  masks.bitmask_x32(k => cells[k] != before[k])
}

// It starts from a transparent slice, which every fabric matches.
pub type Scorer {
  pub readonly palette: Palette,
  pub readonly tube: List<FabricIndex>,
  unrolled: List<FabricIndex>,  // The tube, repeated.

  // The last slice, its cells' tables, and its row of scores.
  cells: List<Cell>,
  tables: List<Mismatches>,
  totals: List<i32>,

  // Room for the tables that are to be added up, the rows that they're for, and their pixels.
  terms: List<Mismatches>,
  rows: List<u32>,
  pixels: List<Cell>,
}
  claim is_unrolled(@unrolled, @tube), @cells.size == @tube.size, @tube.size <= max_cells
  claim @totals.size == padded(@tube.size) or @totals.size == 2 * padded(@tube.size)
  claim @rows.size == @tube.size, @pixels.size == @tube.size, @terms.size == @tube.size
  claim are_tables(@tables, @palette, @cells)
  claim are_scores(@totals, @palette, @tube, @cells)

pub spec fn Scorer.is_for(self, design: Design) -> Bool {
  identical(@palette, Palette.of(design.fabrics))
    and @tube == design.tube
    and @totals.size == ways_for(design)
}

pub spec fn is_like(one: Scorer, other: Scorer) -> Bool {
  identical(one.palette, other.palette)
    and one.tube == other.tube
    and one.totals.size == other.totals.size
}

pub spec fn Scorer.would_give(self, row: [i32], cells: [Cell]) -> Bool {
  row.size == @totals.size and are_scores(row, @palette, @tube, cells)
}

fn Scorer.new(design: Design) -> Scorer {
  proved require design.tube.size <= max_cells
  claim result.is_for(design)

  strips = design.tube.size
  palette = Palette.of(design.fabrics)
  cells = List.filled(strips, Cell(0))
  tables = List.filled(strips, [u8(0); 16])
  totals = List.filled(ways_for(design), i32(0))
  Scorer {
    palette,
    tube: design.tube,
    unrolled: List.filled_by(2 * strips + shuffle_lanes + lanes, at => design.tube[at % strips]),
    cells,
    tables,
    totals,
    terms: tables,
    rows: List.filled(strips, u32(0)),
    pixels: cells,
  }
}

fn Scorer.score(edit self, cells: [Cell]) {
  require cells.size == @cells.size

  proved require are_faded(cells)
  claim never panics
  claim is_like(self, old self), @would_give(@totals, cells)

  count = list_changes(cells, @cells, edit @rows, edit @pixels)
  if count == 0 { return }

  @cells.copy_from(cells)
  @palette.fill_tables(@pixels[..count], edit @terms[..count])

  if 2 * count > cells.size {
    put_tables(edit @tables, @terms[..count], @rows[..count], @palette, cells)
    for row, edit entry in @rows { entry = u32(row) }

    @totals.fill(0)
    add_shuffled(edit @totals, @tables, @rows, @unrolled, @tube, 0)
    proof whole_scores(@totals, @palette, @tube, cells, @tables, @rows)
    return
  }

  // An old table is taken away by adding its complement, and then taking off the largest mismatch.
  swap_tables(
    edit @tables,
    @terms[..count],
    @rows[..count],
    edit @terms[count..2 * count],
    @tube,
    @palette,
    cells,
  )
  @rows[count..2 * count].copy_from(@rows[..count])
  excess = i32(count * max_mismatch)

  // So the totals will be the new slice's scores.
  spec stride = padded(cells.size)
  prove every way, total in @totals {
    total
        - excess
        + looked_up(
          @terms[..2 * count],
          @rows[..2 * count],
          @tube,
          opening_of(way, stride),
          way >= stride,
        )
      == ring_score(@palette, @tube, cells, opening_of(way, stride), way >= stride)
  } by {
    lookups_split(@terms, @rows, @tube, opening_of(way, stride), way >= stride, count, 2 * count)
    tables_give_score(@palette, @tube, cells, @tables, opening_of(way, stride), way >= stride)
    tables_give_score(
      @palette,
      @tube,
      old @cells,
      old @tables,
      opening_of(way, stride),
      way >= stride,
    )
  }

  add_shuffled(edit @totals, @terms[..2 * count], @rows[..2 * count], @unrolled, @tube, excess)
}

// Puts each new table in its row. The palette and the cells are only for the proof.
inline fn put_tables(
  edit tables: [Mismatches],
  news: [Mismatches],
  rows: [u32],
  _palette: Palette,
  _cells: [Cell],
) {
  require rows.size == news.size

  proved require lead_to(tables, news, rows, _palette, _cells)
  claim are_tables(tables, _palette, _cells)

  for at, row in rows { tables[row] = news[at] }
}

// Does the same, and gives the complements of the tables that were there.
inline fn swap_tables(
  edit tables: [Mismatches],
  news: [Mismatches],
  rows: [u32],
  edit complements: [Mismatches],
  _tube: [FabricIndex],
  _palette: Palette,
  _cells: [Cell],
) {
  require rows.size == news.size, complements.size == news.size

  proved require lead_to(tables, news, rows, _palette, _cells)
  claim are_tables(tables, _palette, _cells)
  claim every opening: Int {
    every is_turned: Bool {
      table_sum(tables, _tube, opening, is_turned)
        == table_sum(old tables, _tube, opening, is_turned)
          + change_in_sum(news, complements, rows, _tube, opening, is_turned)
    }
  }

  for at, row in rows {
    invariant every other in 0..tables.size {
      tables[other] == table_for(_palette, _cells[other])
        or any later in at..rows.size { rows[later] == other }
    }

    invariant every opening: Int {
      every is_turned: Bool {
        table_sum(tables, _tube, opening, is_turned)
          == table_sum(old tables, _tube, opening, is_turned)
            + change_in_sum(news[..at], complements[..at], rows[..at], _tube, opening, is_turned)
      }
    }

    spec earlier = tables
    complements[at] = complement_of(tables[row])
    tables[row] = news[at]
    proof one_swap(earlier, news[..at + 1], complements[..at + 1], rows[..at + 1], _tube)
  }
}

inline fn complement_of(table: Mismatches) -> Mismatches {
  claim every k in 0..16 { result[k] == max_mismatch - table[k] }

  var complement = [u8(0); 16]
  for k in 0..16 { complement[k] = max_mismatch - table[k] }
  complement
}

// Lists the rows in which the cells differ, with their new pixels, and returns how many there are.
simd fn list_changes(cells: [Cell], before: [Cell], edit rows: [u32], edit pixels: [Cell]) -> Size {
  require before.size == cells.size

  proved require cells.size <= max_cells, rows.size == cells.size, pixels.size == cells.size
  claim never panics
  claim terminates
  claim result <= cells.size
  claim every at in 0..result { rows[at] < cells.size and pixels[at] == cells[rows[at]] }
  claim every row in 0..cells.size { cells[row] == before[row] or is_listed(rows[..result], row) }

  var count = 0
  for start in 0..cells.size by 32 {
    invariant 0 <= count <= min(start, cells.size)
    invariant every row in 0..min(start, cells.size) {
      cells[row] == before[row] or is_listed(rows[..count], row)
    }

    var changes = changes_from(start, cells, before)
    while changes != 0 {
      invariant every k in 0..64 {
        if has_bit(changes, k) { k < 32 and count <= start + k < cells.size }
      }

      decreases changes
      invariant every row in 0..min(start + 32, cells.size) {
        cells[row] == before[row] or is_listed(rows[..count], row) or has_bit(changes, row - start)
      }

      row = start + masks.first_set_bit(changes)
      (rows[count], pixels[count]) = (u32(row), cells[row])
      count += 1
      changes = masks.clear_first_set_bit(changes)
    }
  }

  count
}

// Returns a bit for each of the next 32 rows, which is set if the cells differ there.
inline fn changes_from(start: Size, cells: [Cell], before: [Cell]) -> u64 {
  require before.size == cells.size, start < cells.size

  proved require start % 32 == 0
  claim every k in 0..64 {
    if has_bit(result, k) { k < 32 and start + k < cells.size }
  }

  claim every row in start..min(start + 32, cells.size) {
    cells[row] == before[row] or has_bit(result, row - start)
  }

  if cells.size >= 32 {
    // The last block overlaps the one before it.
    at = min(start, cells.size - 32)
    mask = u64(changes_among_32(cells[at..], before[at..]))
    return mask >> (start - at)
  }

  var changes = u64(0)
  for row, cell in cells {
    changes |= if cell != before[row] { u64(1) <<% row } else { 0 }
  }

  changes
}

// Adds to each way's total what the tables say of its fabrics in those rows, less `excess`.
simd fn add_shuffled(
  edit totals: [i32],
  tables: [Mismatches],
  rows: [u32],
  unrolled: [FabricIndex],
  tube: [FabricIndex],
  excess: i32,
) {
  require rows.size == tables.size

  spec stride = padded(tube.size)
  proved require tables.size >= 1,
    is_unrolled(unrolled, tube),
    every row in rows { row < tube.size }
  proved require totals.size == stride or totals.size == 2 * stride
  proved require 0 <= excess, tube.size <= max_cells
  proved require every way, total in totals {
    fits(total, excess, looked_up(tables, rows, tube, opening_of(way, stride), way >= stride))
  }

  claim never panics
  claim every way in 0..totals.size {
    totals[way]
      == (old totals)[way]
        - excess
        + looked_up(tables, rows, tube, opening_of(way, stride), way >= stride)
  }

  simd512.enable()
  half = stride_for(tube.size)
  add_half(edit totals[..half], tables, rows, unrolled, tube, false, excess)
  if totals.size > half {
    add_half(edit totals[half..], tables, rows, unrolled, tube, true, excess)
  }
}

inline fn add_half(
  edit totals: [i32],
  tables: [Mismatches],
  rows: [u32],
  unrolled: [FabricIndex],
  tube: [FabricIndex],
  is_turned: Bool,
  excess: i32,
) {
  require rows.size == tables.size

  proved require tables.size >= 1,
    is_unrolled(unrolled, tube),
    every row in rows { row < tube.size }
  proved require totals.size == padded(tube.size), 0 <= excess, tube.size <= max_cells
  proved require every seam, total in totals {
    fits(total, excess, looked_up(tables, rows, tube, seam, is_turned))
  }

  claim never panics
  claim every seam in 0..totals.size {
    totals[seam] == (old totals)[seam] - excess + looked_up(tables, rows, tube, seam, is_turned)
  }

  for first in 0..totals.size by shuffle_lanes {
    invariant every seam in first..totals.size { totals[seam] == (old totals)[seam] }

    end = min(first + shuffle_lanes, totals.size)

    // So the last block is whole, or is half of one.
    prove first % lanes == 0, totals.size % lanes == 0
    add_block(edit totals[first..end], tables, rows, unrolled, tube, first, is_turned, excess)
  }
}

// The block has the totals for the openings from `first` on.
inline fn add_block(
  edit block: [i32],
  tables: [Mismatches],
  rows: [u32],
  unrolled: [FabricIndex],
  tube: [FabricIndex],
  first: Size,
  is_turned: Bool,
  excess: i32,
) {
  require rows.size == tables.size

  proved require tables.size >= 1,
    is_unrolled(unrolled, tube),
    every row in rows { row < tube.size }
  proved require block.size == lanes or block.size == shuffle_lanes,
    first < padded(tube.size),
    0 <= excess
  proved require every k, total in block {
    fits(total, excess, looked_up(tables, rows, tube, first + k, is_turned))
  }

  claim never panics
  claim every k in 0..block.size {
    block[k] == (old block)[k] - excess + looked_up(tables, rows, tube, first + k, is_turned)
  }

  for batch in 0..tables.size by terms_per_batch {
    spec done = min(batch, tables.size)

    invariant every k in 0..block.size {
      block[k]
        == (old block)[k]
          - (if batch == 0 { 0 } else { excess })
          + looked_up(tables[..done], rows[..done], tube, first + k, is_turned)
    }

    end = min(batch + terms_per_batch, tables.size)
    sums = sum_shuffled(tables[batch..end], rows[batch..end], unrolled, tube, first, is_turned)
    prove every k in 0..block.size {
      looked_up(tables[..end], rows[..end], tube, first + k, is_turned)
        == looked_up(tables[..batch], rows[..batch], tube, first + k, is_turned) + sums[k]
    } by {
      lookups_split(tables, rows, tube, first + k, is_turned, batch, end)
    }

    add_sums(edit block, sums, if batch == 0 { -excess } else { 0 })
  }
}

inline fn add_sums(edit block: [i32], sums: [u16; shuffle_lanes], change: i32) {
  proved require block.size == lanes or block.size == shuffle_lanes
  proved require change <= 0,
    every k, total in block {
      i32.min_value() <= total + sums[k] + change <= i32.max_value()
    }

  claim never panics
  claim every k in 0..block.size { block[k] == (old block)[k] + sums[k] + change }

  for k in 0..lanes { block[k] += i32(sums[k]) + change }
  if block.size == shuffle_lanes {
    for k in lanes..shuffle_lanes { block[k] += i32(sums[k]) + change }
  }
}

// Widening each byte would take more shuffles, so they're added in pairs, as 16-bit numbers that
// wrap. Taking the odd bytes' own sums back out of those leaves the sums of the even ones.
inline fn sum_shuffled(
  tables: [Mismatches],
  rows: [u32],
  unrolled: [FabricIndex],
  tube: [FabricIndex],
  first: Size,
  is_turned: Bool,
) -> [u16; shuffle_lanes] {
  require rows.size == tables.size <= terms_per_batch

  proved require is_unrolled(unrolled, tube), every row in rows { row < tube.size }
  proved require first < padded(tube.size)
  claim never panics
  claim every k in 0..shuffle_lanes {
    result[k] == looked_up(tables, rows, tube, first + k, is_turned)
  }

  var pairs = [u16(0); lanes], odds = [u16(0); lanes]
  for at, table in tables {
    invariant every k in 0..lanes {
      odds[k] == looked_up(tables[..at], rows[..at], tube, first + 2 * k + 1, is_turned)
        and pairs[k]
          == (looked_up(tables[..at], rows[..at], tube, first + 2 * k, is_turned) + 256 * odds[k])
            % 65_536
    }

    // Upside down, the same strips lie as far from the bottom as they did from the top.
    row = Int(rows[at])
    strip = first + if is_turned { tube.size - 1 - row } else { row }
    fabrics = unrolled[strip..][..shuffle_lanes]

    add_pairs(edit pairs, edit odds, table, fabrics)
  }

  split_pairs(pairs, odds)
}

inline fn add_pairs(
  edit pairs: [u16; lanes],
  edit odds: [u16; lanes],
  table: Mismatches,
  fabrics: [FabricIndex],
) {
  require fabrics.size == shuffle_lanes

  claim every k in 0..lanes {
    odds[k] == ((old odds)[k] + table[fabrics[2 * k + 1]]) % 65_536
      and pairs[k]
        == ((old pairs)[k] + table[fabrics[2 * k]] + 256 * table[fabrics[2 * k + 1]]) % 65_536
  }

  var picked = [u8(0); shuffle_lanes], both = [u16(0); lanes]
  for k in 0..shuffle_lanes { picked[k] = table[fabrics[k]] }
  for k in 0..lanes { both[k] = u16(picked[2 * k]) | (u16(picked[2 * k + 1]) << 8) }
  for k in 0..lanes { pairs[k] = pairs[k] +% both[k] }
  for k in 0..lanes { odds[k] = odds[k] +% (both[k] >> 8) }
}

inline fn split_pairs(pairs: [u16; lanes], odds: [u16; lanes]) -> [u16; shuffle_lanes] {
  claim every k in 0..lanes {
    result[2 * k + 1] == odds[k] and (result[2 * k] + 256 * odds[k]) % 65_536 == pairs[k]
  }

  var evens = [u16(0); lanes], sums = [u16(0); shuffle_lanes]
  for k in 0..lanes { evens[k] = pairs[k] -% (odds[k] <<% 8) }
  for k in 0..shuffle_lanes {
    sums[k] = if k % 2 == 0 { evens[k / 2] } else { odds[k / 2] }
  }

  sums
}
