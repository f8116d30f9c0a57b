// Settles on a plan and a cutting that keep to the quilter's limits on tubes and fabric.
import ./column_order { Reach, fits_in_order, is_fewest }
import ./design { Design }
import ./fitting { count_places, fitted_plan, is_best_in_order, is_too_large }
import ./grid { Grid }
import ./plan { Column, Plan }
import ./plan_score { is_best, target_for }
import ./quantities { Cutting, cut_rings, cut_rings_within, is_good_cutting_for }
import ./search { best_plan }
import ./slices { Slices, are_faint }
import ./supply { may_sew, shortage, tube_limit }

// What the instructions and the preview are made from.
pub type Pattern {
  pub readonly plan: Plan,
  pub readonly cutting: Cutting,
  // This is none if the best plan of all was within the limit.
  pub readonly fitted: Fitted? = none,
  // Whether the picture has too little in it to follow.
  pub readonly is_faint: Bool,
}
  claim is_good_cutting_for(@plan, @cutting), may_sew(@plan.design, @cutting.tubes)

// The limit on tubes, and how many the best plan of all would have taken.
pub data Fitted { limit: Size, unlimited: Size }

pub type NoFit = too_few_tubes(needed: Size, would_be_too_large: Bool) | too_large

pub fn NoFit.explanation(self, design: Design) -> Text {
  too_large = "too large to fit to a limit on tubes or fabric. "
    + "Try fewer widths, rounder ones, or a rounder seam"
  match self {
    :too_few_tubes(needed, false) => shortage(design, needed)
    :too_few_tubes(needed, true) => "{shortage(design, needed)}. It's also {too_large}"
    :too_large => "this quilt is {too_large}"
  }
}

spec fn is_limit(design: Design, tubes: Int) -> Bool {
  may_sew(design, tubes) and not may_sew(design, tubes + 1)
}

pub fn best_pattern(design: Design, grid: Grid, slices: Slices) -> Pattern {
  require slices.strips == design.tube.size, slices.repeats.sum() == grid.slices

  proved require grid.is_for(design)
  claim if succeeds {
    result.plan.design == design and result.is_faint == are_faint(slices.cells)
  }

  // It's the best plan of all, or else the best in column order within the limit that it states.
  // That limit may leave the extra out, though the tubes of a Pattern never do.
  spec target = target_for(design, grid, slices)
  claim if succeeds {
    match result.fitted {
      none => is_best(design, target, result.plan.columns)
      some(fitted) => is_best_in_order(design, target, result.plan.columns, fitted.limit)
        and (is_limit(design, fitted.limit) or is_limit(design.without_extra(), fitted.limit))
    }
  }

  // However many tubes the quilter could sew, no plan in column order from them scores better.
  claim every other: List<Column>, tubes: Size {
    if succeeds and may_sew(design, tubes) and fits_in_order(design, other, tubes) {
      target.score(result.plan.columns) <= target.score(other)
    }
  }

  // Nothing is refused or changed if the best plan of all is within the limit.
  claim any cut_rings(best, _) returned cutting {
    is_best(design, target, best.columns)
      and if may_sew(design, cutting.tubes) {
        succeeds and result.plan == best and result.cutting == cutting and result.fitted is none
      }
  }

  claim if fails :too_few_tubes(needed, _) {
    is_fewest(design, needed) and not may_sew(design, needed)
  }

  is_faint = slices.is_faint()
  best = best_plan(design, grid, slices)
  cutting = cut_rings(best)
  limit = tube_limit(design) else cutting.tubes
  if cutting.tubes <= limit { return Pattern { plan: best, cutting, is_faint } }

  // Finding the places takes about as long as a table with one of them for each slice would.
  if is_too_large(design, grid, grid.slices) { fail NoFit.too_large }

  reach = Reach.new(design, grid)
  needed = reach.fewest_tubes()
  is_refused = is_too_large(design, grid, count_places(reach, max(limit, needed)))
  if needed > limit {
    fail NoFit.too_few_tubes(needed, is_refused and needed < cutting.tubes)
  }

  if is_refused { fail NoFit.too_large }

  // The extra changes the plan only if fabric would run out. A plan that's fitted without it may
  // take fewer tubes than its limit, and so leave enough.
  usual_limit = tube_limit(design.without_extra()) else limit
  if limit < usual_limit < cutting.tubes
      and not is_too_large(design, grid, count_places(reach, usual_limit)) {
    usual_plan = fitted_plan(reach, slices, usual_limit)
    usual_cutting = cut_rings_within(usual_plan, usual_limit)
    if usual_cutting.tubes <= limit {
      fitted = Fitted { limit: usual_limit, unlimited: cutting.tubes }
      return Pattern { plan: usual_plan, cutting: usual_cutting, fitted, is_faint }
    }
  }

  plan = fitted_plan(reach, slices, limit)
  Pattern {
    cutting: cut_rings_within(plan, limit),
    plan,
    fitted: Fitted { limit, unlimited: cutting.tubes },
    is_faint,
  }
}
