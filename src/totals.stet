// Each way's scores, added up from the left side to every edge, so that any column's cost is a
// subtraction. A *way* is an index into a row of scores.
import ./design { Design }
import ./grid { max_cells }
import ./plan_score { Target, column_cost_of, mismatch_of }
import ./score { opening_of, padded, stride_for, ways_for }
import ./score_walk { ScoreWalk, is_target_for }
import ./sweep { column_cost, turn_cost }

pub type Totals {
  pub readonly target: read Target,
  pub readonly may_turn: Bool,
  stride: Size,
  rows: List<List<i32>>,
}
  claim @stride == padded(@target.slices.strips), @rows.size == @target.slices.repeats.sum() + 1
  claim every edge, row in @rows { are_totals(@target, @may_turn, row, edge) }

spec fn are_totals(target: Target, may_turn: Bool, row: [i32], edge: Int) -> Bool {
  stride = padded(target.slices.strips)
  row.size == (if may_turn { 2 * stride } else { stride }) and every way, total in row {
    total == mismatch_of(target, 0, edge, opening_of(way, stride), way >= stride)
  }
}

pub spec fn Totals.least_cost(self, left: Int, right: Int, opening: Int) -> Int {
  upright = column_cost_of(@target, left, right, opening, false)
  if @may_turn {
    min(upright, column_cost_of(@target, left, right, opening, true))
  } else {
    upright
  }
}

pub fn Totals.new(design: Design, target: Target) -> Totals {
  require design.tube.size <= max_cells, target.slices.is_valid()

  proved require is_target_for(target, design), 1 <= target.slices.repeats.sum() <= max_cells
  claim identical(result.target, target), result.may_turn == design.may_turn

  stride = stride_for(design.tube.size)
  var walk = ScoreWalk.new(design, target)
  var rows: List<List<i32>> = [List.filled(ways_for(design), 0)]
  for slice in 0..target.slices.repeats.sum() {
    invariant identical(walk.target, target), identical(walk.design, design), walk.edge == slice
    invariant rows.size == slice + 1
    invariant every edge, row in rows { are_totals(target, design.may_turn, row, edge) }

    walk.advance()
    next = added(rows[slice], walk.row())
    prove every way, total in next {
      total == mismatch_of(target, 0, slice + 1, opening_of(way, stride), way >= stride)
    }

    rows.push(next)
  }

  Totals { target, may_turn: design.may_turn, stride, rows }
}

fn added(totals: [i32], scores: [i32]) -> List<i32> {
  require scores.size == totals.size

  claim result.size == totals.size,
    every way, total in result { total == totals[way] + scores[way] }

  List.filled_by(totals.size, way => totals[way] + scores[way])
}

// Returns what a column between two edges costs, the better way up, and whether that's turned.
pub inline fn Totals.column(self, left: Size, right: Size, opening: Size) -> (u32, Bool) {
  proved require left <= right, opening < @target.slices.strips
  claim result.0 == @least_cost(left, right, opening), @may_turn or not result.1
  claim result.0 == column_cost_of(@target, left, right, opening, result.1)

  proof mismatches_add_up(@target, left, right, opening, false)
  (before, after) = (@rows[left], @rows[right])
  upright = u32(after[opening] - before[opening]) + column_cost
  if not @may_turn { return (upright, false) }

  turned = u32(after[@stride + opening] - before[@stride + opening]) + column_cost + turn_cost
  (min(upright, turned), turned < upright)
}

proof fn mismatches_add_up(target: Target, left: Int, right: Int, opening: Int, is_turned: Bool) {
  require 0 <= left <= right
  claim mismatch_of(target, 0, right, opening, is_turned)
    == mismatch_of(target, 0, left, opening, is_turned)
      + mismatch_of(target, left, right, opening, is_turned)
}
