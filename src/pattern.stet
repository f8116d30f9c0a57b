// Settles on a plan and a cutting that keep to the quilter's limits on tubes and fabric.
import ./column_order { Reach }
import ./design { Design }
import ./fitting { check_size, fitted_plan }
import ./grid { Grid }
import ./plan { Plan }
import ./quantities { Cutting, cut_rings, cut_rings_within, is_good_cutting_for }
import ./search { best_plan }
import ./slices { Slices }
import ./supply { may_sew, tube_limit }

// What the instructions and the preview are made from.
pub type Pattern {
  pub readonly plan: Plan,
  pub readonly cutting: Cutting,
  // This is none if the best plan of all was within the limit.
  pub readonly fitted: Fitted? = none,
}
  claim is_good_cutting_for(@plan, @cutting), may_sew(@plan.design, @cutting.tubes)

// The limit on tubes, and how many the best plan of all would have taken.
pub data Fitted { limit: Size, unlimited: Size }

pub data TooFewTubes { needed: Size }

pub fn best_pattern(design: Design, grid: Grid, slices: Slices) -> Pattern {
  require slices.strips == design.tube.size, slices.repeats.sum() == grid.slices

  proved require grid.is_for(design)

  best = best_plan(design, grid, slices)
  cutting = cut_rings(best)
  limit = tube_limit(design) else cutting.tubes
  if cutting.tubes <= limit { return Pattern { plan: best, cutting } }

  // Finding the places takes about as long as a table with one of them for each slice would.
  check_size(design, grid, grid.slices)
  reach = Reach.new(design, grid)
  needed = reach.fewest_tubes()
  if needed > limit { fail TooFewTubes { needed } }

  plan = fitted_plan(reach, slices, limit)
  Pattern {
    cutting: cut_rings_within(plan, limit),
    plan,
    fitted: Fitted { limit, unlimited: cutting.tubes },
  }
}
