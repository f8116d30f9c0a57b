// What a plan scores against the picture, as NOTES.md defines it.
import ./design { Design, FabricIndex }
import ./grid { Grid }
import ./mismatch { Palette }
import ./plan { Column, keeps_the_rules, width_of }
import ./score { ring_score }
import ./slices { Slices }

// The picture's cells, and what's laid over them.
pub data Target { slices: read Slices, slice_width: Size, palette: Palette, tube: [FabricIndex] }
  where slice_width >= 1

pub fn target_for(design: Design, grid: Grid, slices: Slices) -> Target {
  Target {
    slices,
    slice_width: grid.slice_width,
    palette: Palette.of(design.fabrics),
    tube: design.tube,
  }
}

pub spec fn is_best(design: Design, target: Target, columns: [Column]) -> Bool {
  keeps_the_rules(design, columns) and every other: List<Column> {
    if keeps_the_rules(design, other) { target.score(columns) <= target.score(other) }
  }
}

// Each column scores its cells' mismatches, and 1 for itself, or 2 if it's turned.
pub spec fn Target.score(self, columns: [Column]) -> Int {
  column = columns.last() else return 0
  earlier = columns[..columns.size - 1]
  (left, right) = (width_of(earlier) / @slice_width, width_of(columns) / @slice_width)
  mismatch =
    range_list(left, right).sum(slice => @slice_score(slice, column.opening, column.is_turned))
  @score(earlier) + mismatch + if column.is_turned { 2 } else { 1 }
}

pub spec fn mismatch_of(
  target: Target,
  left: Int,
  right: Int,
  opening: Int,
  is_turned: Bool,
) -> Int {
  range_list(left, right).sum(slice => target.slice_score(slice, opening, is_turned))
}

pub spec fn column_cost_of(
  target: Target,
  left: Int,
  right: Int,
  opening: Int,
  is_turned: Bool,
) -> Int {
  opaque

  mismatch_of(target, left, right, opening, is_turned) + if is_turned { 2 } else { 1 }
}

// The score of some columns is that of all but the last, and the last one's cost.
pub proof fn score_of_one_more(
  target: Target,
  earlier: [Column],
  column: Column,
  left: Int,
  span: Int,
) {
  require width_of(earlier) == left * target.slice_width, column.width == span * target.slice_width
  claim width_of(earlier + [column]) == (left + span) * target.slice_width
  claim target.score(earlier + [column])
    == target.score(earlier)
      + column_cost_of(target, left, left + span, column.opening, column.is_turned)
}

pub spec fn Target.slice_score(self, slice: Int, opening: Int, is_turned: Bool) -> Int {
  opaque

  claim 0 <= result <= 255 * @slices.strips

  ring_score(
    @palette,
    @tube,
    @slices.stored(stored_for(@slices.repeats, slice)),
    opening,
    is_turned,
  )
}

// Which stored slice stands for one of the quilt's.
pub spec fn stored_for(repeats: [Size], slice: Int) -> Int {
  if repeats.size == 0 { return 0 }
  earlier = repeats[..repeats.size - 1]
  if slice >= earlier.sum() { earlier.size } else { stored_for(earlier, slice) }
}

pub proof fn slice_is_stored(repeats: [Size], at: Int, slice: Int) {
  require 0 <= at < repeats.size, repeats[..at].sum() <= slice < repeats[..at].sum() + repeats[at]
  decreases repeats.size
  claim stored_for(repeats, slice) == at

  if at < repeats.size - 1 { slice_is_stored(repeats[..repeats.size - 1], at, slice) }
}
