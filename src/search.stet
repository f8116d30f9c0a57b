// Chooses the sequence of columns with the lowest cost, by dynamic programming from left to right.
import ./design { Design }
import ./grid { Grid }
import ./plan { Plan }
import ./score { Scores }
import ./slices { Slices }
import ./sweep { Sweep }

pub fn best_plan(design: Design, grid: Grid, slices: Slices) -> Plan {
  require slices.strips == design.tube.size

  claim result.design == design

  var sweep = Sweep.new(design, grid.slices, grid.spans), edge = 0
  var scores = Scores.new(design, slices)
  for at, repeats in slices.repeats {
    scores.prepare(at)
    row = scores.row(at)
    for _ in 0..repeats {
      edge += 1
      sweep.add_slice(row, grid.is_edge[edge])
    }
  }

  Plan.of(design, sweep.columns(grid.slice_width))
    else panic("the search proposed a plan that breaks a rule")
}
