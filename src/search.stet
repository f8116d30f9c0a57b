// Chooses the sequence of columns with the lowest cost, by dynamic programming from left to right.
import ./design { Design }
import ./grid { Grid, max_cells }
import ./mismatch { Palette }
import ./plan { Plan }
import ./plan_score { Target, is_best, slice_is_stored }
import ./score { Scores, is_like, opening_of, padded }
import ./slices { Slices }
import ./sweep { Sweep }

pub fn best_plan(design: Design, grid: Grid, slices: Slices) -> Plan {
  require slices.strips == design.tube.size, slices.repeats.sum() == grid.slices, slices.is_valid()

  proved require grid.is_for(design)

  claim never panics
  claim terminates
  claim result.design == design

  // The plan keeps the rules, and no other that does has a lower score.
  claim is_best(
    design,
    Target {
      slices,
      slice_width: grid.slice_width,
      palette: Palette.of(design.fabrics),
      tube: design.tube,
    },
    result.columns,
  )

  prove design.tube.size <= max_cells
  var scores = Scores.new(design, slices)
  target = Target {
    slices,
    slice_width: grid.slice_width,
    palette: copy scores.scorer.palette,
    tube: design.tube,
  }

  var sweep = Sweep.new(design, grid, target)
  spec (model, scorer) = (sweep.model, scores.scorer)
  for at, repeats in slices.repeats {
    invariant identical(sweep.model, model), sweep.edge == slices.repeats[..at].sum()
    invariant scores.slices == slices, is_like(scores.scorer, scorer)

    scores.prepare(at)
    row = scores.row(at)
    prove sweep.edge + repeats <= grid.slices
    for done in 0..repeats {
      invariant identical(sweep.model, model), sweep.edge == slices.repeats[..at].sum() + done

      proof slice_is_stored(slices.repeats, at, sweep.edge)
      prove every way, score in row {
        score == target.slice_score(
          sweep.edge,
          opening_of(way, padded(slices.strips)),
          way >= padded(slices.strips),
        )
      } by {
        unfold target.slice_score(
          sweep.edge,
          opening_of(way, padded(slices.strips)),
          way >= padded(slices.strips),
        )
      }

      sweep.add_slice(row)
    }
  }

  Plan.of(design, sweep.columns()) else panic("the columns are proved to keep the rules")
}
