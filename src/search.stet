// Chooses the sequence of columns with the lowest cost, by dynamic programming from left to right.
import ./design { Design }
import ./grid { Grid, max_cells }
import ./mismatch { Palette }
import ./plan { Plan }
import ./plan_score { Target, is_best, target_for }
import ./score_walk { ScoreWalk }
import ./slices { Slices }
import ./sweep { Sweep }

pub fn best_plan(design: Design, grid: Grid, slices: Slices) -> Plan {
  require slices.strips == design.tube.size, slices.repeats.sum() == grid.slices, slices.is_valid()

  proved require grid.is_for(design)

  claim never panics
  claim terminates
  claim result.design == design

  // The plan keeps the rules, and no other that does has a lower score.
  claim is_best(
    design,
    Target {
      slices,
      slice_width: grid.slice_width,
      palette: Palette.of(design.fabrics),
      tube: design.tube,
    },
    result.columns,
  )

  prove design.tube.size <= max_cells
  target = target_for(design, grid, slices)
  var walk = ScoreWalk.new(design, target), sweep = Sweep.new(design, grid, target)
  spec model = sweep.model
  for slice in 0..grid.slices {
    invariant identical(walk.target, target), identical(walk.design, design), walk.edge == slice
    invariant identical(sweep.model, model), sweep.edge == slice

    walk.advance()
    sweep.add_slice(walk.row())
  }

  Plan.of(design, sweep.columns()) else panic("the columns are proved to keep the rules")
}
