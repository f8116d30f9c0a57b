// Settles on a plan and a cutting that keep to the quilter's limits on tubes and fabric.
import ./column_order { Reach, fits_in_order, is_fewest }
import ./cutting { Cutting, cut_rings, cut_rings_within, is_good_cutting_for }
import ./design { Design }
import ./fitting { count_places, fitted_plan, is_best_in_order, is_too_large }
import ./grid { Grid }
import ./plan { Column, Plan }
import ./plan_score { is_best, target_for }
import ./search { best_plan }
import ./slices { Slices, are_faint }
import ./supply { may_sew, shortage, tube_limit }

// What the instructions and the preview are made from.
pub type Pattern {
  pub readonly plan: Plan,
  pub readonly cutting: Cutting,
  // This is none if the best plan of all was within the limit.
  pub readonly fitted: Fitted? = none,
  // Whether the picture has too little in it to follow.
  pub readonly is_faint: Bool,
}
  claim is_good_cutting_for(@plan, @cutting), may_sew(@plan.design, @cutting.tubes)

// The limit on tubes, and how many the best plan of all would have taken.
pub data Fitted { limit: Size, unlimited: Size }

pub type NoFit = too_few_tubes(needed: Size, would_be_too_large: Bool) | too_large

pub fn NoFit.explanation(self, design: Design) -> Text {
  too_large = "too large to fit to a limit on tubes or fabric. "
    + "Try fewer widths, rounder ones, or a rounder seam"
  match self {
    :too_few_tubes(needed, false) => shortage(design, needed)
    :too_few_tubes(needed, true) => "{shortage(design, needed)}. It's also {too_large}"
    :too_large => "this quilt is {too_large}"
  }
}

spec fn is_limit(design: Design, tubes: Int) -> Bool {
  may_sew(design, tubes) and not may_sew(design, tubes + 1)
}

pub fn best_pattern(design: Design, grid: Grid, slices: Slices) -> Pattern {
  require slices.strips == design.tube.size, slices.repeats.sum() == grid.slices

  proved require grid.is_for(design)
  claim if succeeds {
    result.plan.design == design and result.is_faint == are_faint(slices.cells)
  }

  // It's the best plan of all, or else the best in column order within the limit that it states.
  // That limit may leave the extra out, though the tubes of a Pattern never do.
  spec target = target_for(design, grid, slices)
  claim if succeeds {
    match result.fitted {
      none => is_best(design, target, result.plan.columns)
      some(fitted) => is_best_in_order(design, target, result.plan.columns, fitted.limit)
        and (is_limit(design, fitted.limit) or is_limit(design.without_extra(), fitted.limit))
    }
  }

  // However many tubes the quilter could sew, no plan in column order from them scores better.
  claim every other: List<Column>, tubes: Size {
    if succeeds and may_sew(design, tubes) and fits_in_order(design, other, tubes) {
      target.score(result.plan.columns) <= target.score(other)
    }
  }

  // Nothing is refused or changed if the best plan of all is within the limit.
  claim any cut_rings(best, _) returned cutting {
    is_best(design, target, best.columns)
      and if may_sew(design, cutting.tubes) {
        succeeds and result.plan == best and result.cutting == cutting and result.fitted is none
      }
  }

  claim if fails :too_few_tubes(needed, _) {
    is_fewest(design, needed) and not may_sew(design, needed)
  }

  var plan = best_plan(design, grid, slices), cutting = cut_rings(plan), fitted: Fitted? = none
  unlimited = cutting.tubes
  if tube_limit(design) is some(limit) and limit < unlimited {
    reach = reach_within(design, grid, limit, unlimited)
    fit = fit_without_extra(reach, slices, limit, unlimited)
      else FittedPlan.new(reach, slices, limit)
    (plan, cutting, fitted) = (fit.plan, fit.cutting, Fitted { limit: fit.limit, unlimited })
  }

  Pattern { plan, cutting, fitted, is_faint: slices.is_faint() }
}

// Returns how far along the tubes columns can reach, or refuses a quilt that can't be fitted to
// `limit` tubes. Its best plan takes `unlimited`.
fn reach_within(design: Design, grid: Grid, limit: Size, unlimited: Size) -> Reach {
  proved require grid.is_for(design)

  // Finding the places takes about as long as a table with one of them for each slice would.
  if is_too_large(design, grid, grid.slices) { fail NoFit.too_large }

  reach = Reach.new(design, grid)
  needed = reach.fewest_tubes()
  is_refused = is_too_large(design, grid, count_places(reach, max(limit, needed)))
  if needed > limit {
    fail NoFit.too_few_tubes(needed, is_refused and needed < unlimited)
  }

  if is_refused { fail NoFit.too_large }
  reach
}

// The best plan in column order within a limit on tubes, and how its rings are cut.
data FittedPlan { plan: Plan, cutting: Cutting, limit: Size }

fn FittedPlan.new(reach: Reach, slices: Slices, limit: Size) -> FittedPlan {
  plan = fitted_plan(reach, slices, limit)
  FittedPlan { cutting: cut_rings_within(plan, limit), plan, limit }
}

// The extra changes the plan only if fabric would run out. Without it the limit may be higher, but
// a plan that's fitted to that may take fewer tubes than it's allowed. Returns that plan, if it
// keeps to the real `limit`.
fn fit_without_extra(reach: Reach, slices: Slices, limit: Size, unlimited: Size) -> FittedPlan? {
  (design, grid) = (reach.ruler.design, reach.ruler.grid)
  higher_limit = try tube_limit(design.without_extra())
  if not (limit < higher_limit < unlimited) { return none }
  if is_too_large(design, grid, count_places(reach, higher_limit)) { return none }

  fit = FittedPlan.new(reach, slices, higher_limit)
  if fit.cutting.tubes <= limit { fit } else { none }
}
