// Each way's scores, added up from the left side to every edge, so that any column's cost is a
// subtraction. A *way* is an index into a row of scores.
import ./design { Design }
import ./grid { max_cells }
import ./plan_score { Target }
import ./score { Scores, stride_for }
import ./sweep { column_cost, turn_cost }

pub type Totals { stride: Size, may_turn: Bool, rows: List<List<i32>> }

pub fn Totals.new(design: Design, target: Target) -> Totals {
  require target.slices.strips == design.tube.size <= max_cells
  require target.slices.repeats.size >= 1, target.slices.is_valid()

  slices = target.slices
  var scores = Scores.new(design, slices)
  stride = stride_for(design.tube.size)
  var rows: List<List<i32>> = [List.filled(if design.may_turn { 2 * stride } else { stride }, 0)]
  for at, repeats in slices.repeats {
    scores.prepare(at)
    for _ in 0..repeats { rows.push(added(rows[rows.size - 1], scores.row(at))) }
  }

  Totals { stride, may_turn: design.may_turn, rows }
}

fn added(totals: [i32], scores: [i32]) -> List<i32> {
  require scores.size == totals.size

  List.filled_by(totals.size, way => totals[way] + scores[way])
}

// Returns what a column between two edges costs, the better way up, and whether that's turned.
pub inline fn Totals.column(self, left: Size, right: Size, opening: Size) -> (u32, Bool) {
  (before, after) = (@rows[left], @rows[right])
  upright = u32(after[opening] - before[opening]) + column_cost
  if not @may_turn { return (upright, false) }

  turned = u32(after[@stride + opening] - before[@stride + opening]) + column_cost + turn_cost
  (min(upright, turned), turned < upright)
}
