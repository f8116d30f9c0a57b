// What the table holds, said plainly, and why no plan in column order costs less than its first
// entry.
part of fitting

spec fn Fit.slices(self) -> Int { @reach.ruler.grid.slices }
spec fn Fit.kinds(self) -> Int { @reach.ruler.grid.spans.size }

spec fn Fit.right_of(self, edge: Int, kind: Int) -> Int {
  edge + (@reach.ruler.grid.spans.get(kind) else 0)
}

spec fn Fit.step_range(self) -> StepRange { StepRange.of(@reach.ruler.design) }

// Whether the table has a row for this edge and place.
spec fn has_row(reach: Reach, end: Int, edge: Int, place: Int) -> Bool {
  grid = reach.ruler.grid
  0 <= edge <= grid.slices
    and grid.is_edge[edge]
    and grid.is_edge[grid.slices - edge]
    and reach.earliest[edge] <= place <= reach.latest[edge]
    and place + reach.earliest[grid.slices - edge] <= end
}

spec fn Fit.leaves_room(self, edge: Int, place: Int, kind: Int) -> Bool {
  0 <= kind < @kinds()
    and has_row(@reach, @end, @right_of(edge, kind), @reach.ruler.next(place, kind))
}

// The first column may be opened anywhere.
spec fn Fit.may_open(self, edge: Int, neighbor: Int, opening: Int) -> Bool {
  0 <= opening < @strips and (edge == 0 or @step_range().allows(opening, neighbor))
}

// The least that the rest of the quilt can cost, after a column that was opened at `neighbor`.
spec fn Fit.rest(self, edge: Int, place: Int, neighbor: Int) -> Int {
  opaque

  decreases (@slices() - edge, 3, 0)

  if edge >= @slices() { 0 } else { @least_opening(edge, place, neighbor, @strips) }
}

// Tries the first `count` openings.
spec fn Fit.least_opening(self, edge: Int, place: Int, neighbor: Int, count: Int) -> Int {
  opaque

  decreases (@slices() - edge, 2, count)

  if edge >= @slices() or count <= 0 { return unreachable }
  least = @least_opening(edge, place, neighbor, count - 1)
  if not @may_open(edge, neighbor, count - 1) { return least }
  min(least, @least_kind(edge, place, count - 1, @kinds()))
}

// Tries the first `count` kinds.
spec fn Fit.least_kind(self, edge: Int, place: Int, opening: Int, count: Int) -> Int {
  opaque

  decreases (@slices() - edge, 1, count)

  if edge >= @slices() or count <= 0 { return unreachable }
  min(@least_kind(edge, place, opening, count - 1), @through(edge, place, opening, count - 1))
}

// The least that the rest can cost, if it starts with this column.
spec fn Fit.through(self, edge: Int, place: Int, opening: Int, kind: Int) -> Int {
  opaque

  decreases (@slices() - edge, 0, 0)

  if not @leaves_room(edge, place, kind) { return unreachable }
  right = @right_of(edge, kind)
  @totals.least_cost(edge, right, opening) + @rest(right, @reach.ruler.next(place, kind), opening)
}

spec fn Fit.is_row(self, row: [u32], edge: Int, place: Int) -> Bool {
  row.size == @strips
    and every seam, cost in row { cost == @rest(edge, place, seam) and cost <= unreachable }
}

spec fn Fit.are_rows(self, rows: [List<u32>], edge: Int) -> Bool {
  0 <= edge <= @slices()
    and rows.size == places_for(@reach, @end, edge)
    and every at, row in rows { @is_row(row, edge, @reach.earliest[edge] + at) }
}

spec fn places_for(reach: Reach, end: Int, edge: Int) -> Int {
  grid = reach.ruler.grid
  rest = grid.slices - edge
  if not (0 <= edge <= grid.slices and grid.is_edge[edge] and grid.is_edge[rest]) { return 0 }
  max(min(reach.latest[edge], end - reach.earliest[rest]) + 1 - reach.earliest[edge], 0)
}

spec fn Fit.is_filled_after(self, table: [Rows], edge: Int) -> Bool {
  0 <= edge
    and table.size == @slices() + 1
    and every later in edge + 1..table.size { @are_rows(table[later], later) }
}

spec fn Fit.are_costs(self, costs: [List<u32>], edge: Int) -> Bool {
  costs.size <= @kinds()
    and (every kind in 0..@kinds() { (kind < costs.size) == (@right_of(edge, kind) <= @slices()) })
    and every kind, column in costs { @is_column(column, edge, kind) }
}

spec fn Fit.is_column(self, column: [u32], edge: Int, kind: Int) -> Bool {
  column.size == @strips and every opening, cost in column {
    cost == @totals.least_cost(edge, @right_of(edge, kind), opening)
  }
}

spec fn Fit.is_starting(self, costs: [u32], edge: Int, place: Int, count: Int) -> Bool {
  costs.size == @strips and every opening, cost in costs {
    cost == @least_kind(edge, place, opening, count) and cost <= unreachable
  }
}

proof fn kind_is_least(fit: Fit, edge: Int, place: Int, opening: Int, count: Int) {
  require edge < fit.slices(), count >= 0
  decreases count

  spec least = fit.least_kind(edge, place, opening, count)
  claim least <= unreachable,
    every kind in 0..count { least <= fit.through(edge, place, opening, kind) }

  if count > 0 { kind_is_least(fit, edge, place, opening, count - 1) }
}

proof fn wide_kinds_add_nothing(
  fit: Fit,
  edge: Int,
  place: Int,
  opening: Int,
  tried: Int,
  count: Int,
) {
  require edge < fit.slices(), 0 <= tried <= count
  require every kind in tried..count { fit.right_of(edge, kind) > fit.slices() }
  decreases count
  claim fit.least_kind(edge, place, opening, count) == fit.least_kind(edge, place, opening, tried)

  if count > tried {
    wide_kinds_add_nothing(fit, edge, place, opening, tried, count - 1)
    kind_is_least(fit, edge, place, opening, tried)
  }
}

proof fn opening_is_least(fit: Fit, edge: Int, place: Int, neighbor: Int, count: Int) {
  require edge < fit.slices(), count >= 0
  decreases count

  spec least = fit.least_opening(edge, place, neighbor, count)
  claim every opening in 0..count {
    if fit.may_open(edge, neighbor, opening) {
      least <= fit.least_kind(edge, place, opening, fit.kinds())
    }
  }

  claim least == unreachable or any opening in 0..count {
    fit.may_open(edge, neighbor, opening)
      and least == fit.least_kind(edge, place, opening, fit.kinds())
  }

  if count > 0 { opening_is_least(fit, edge, place, neighbor, count - 1) }
}

// The least of the allowed openings' costs is what the rest costs.
proof fn least_is_the_rest(
  fit: Fit,
  starting: [u32],
  edge: Int,
  place: Int,
  neighbor: Int,
  least: Int,
) {
  require edge < fit.slices(), fit.is_starting(starting, edge, place, fit.kinds())
  require every opening, cost in starting {
    if fit.may_open(edge, neighbor, opening) { least <= cost }
  }

  require any opening in 0..starting.size {
    fit.may_open(edge, neighbor, opening) and least == starting[opening]
  }

  claim least == fit.rest(edge, place, neighbor), least <= unreachable

  opening_is_least(fit, edge, place, neighbor, fit.strips)
}

proof fn steps_give_the_row(fit: Fit, starting: [u32], row: [u32], edge: Int, place: Int) {
  require 1 <= edge < fit.slices(),
    fit.is_starting(starting, edge, place, fit.kinds()),
    row.size == fit.strips
  require every seam, least in row {
    fit.step_range().is_least(least, starting.map(cost => Int(cost)), seam)
  }

  claim fit.is_row(row, edge, place)

  prove every seam, cost in row { cost == fit.rest(edge, place, seam) and cost <= unreachable } by {
    least_is_the_rest(fit, starting, edge, place, seam, cost)
  }
}

spec fn last_opening(columns: [Column]) -> Int { columns.last()?.opening else 0 }

// Whether some columns keep the rules so far, and come to this edge and place.
spec fn Fit.comes_to(self, columns: [Column], edge: Int, place: Int) -> Bool {
  ruler = @reach.ruler
  may_be_joined(ruler.design, columns)
    and width_of(columns) == edge * ruler.grid.slice_width
    and ruler.place_of(columns) == place
    and (edge == 0) == (columns.size == 0)
}

proof fn one_more_column(
  fit: Fit,
  earlier: [Column],
  column: Column,
  edge: Int,
  place: Int,
  kind: Int,
) {
  spec (ruler, target) = (fit.reach.ruler, fit.totals.target)

  require edge >= 0, fit.comes_to(earlier, edge, place), 0 <= kind < fit.kinds()
  require column.width == ruler.grid.spans[kind] * ruler.grid.slice_width
  require fit.may_open(edge, last_opening(earlier), column.opening),
    ruler.design.may_turn or not column.is_turned

  spec right = fit.right_of(edge, kind)
  claim fit.comes_to(earlier + [column], right, ruler.next(place, kind))
  claim target.score(earlier + [column])
    == target.score(earlier) + column_cost_of(target, edge, right, column.opening, column.is_turned)

  if earlier.size > 0 {
    range_is_the_rule(ruler.design, last_opening(earlier), column.opening)
  }

  place_of_one_more(ruler, earlier, column, kind)
  score_of_one_more(target, earlier, column, edge, ruler.grid.spans[kind])
}

// Any columns that keep the rules end at an edge, and come to a place that's in reach there.
proof fn columns_are_in_reach(fit: Fit, columns: [Column]) {
  spec (reach, ruler) = (fit.reach, fit.reach.ruler)

  require may_be_joined(ruler.design, columns), width_of(columns) <= ruler.design.quilt_width
  decreases columns.size

  spec (edge, place) = (width_of(columns) / ruler.grid.slice_width, ruler.place_of(columns))
  claim 0 <= edge <= fit.slices(), fit.comes_to(columns, edge, place)
  claim ruler.grid.is_edge[edge], reach.earliest[edge] <= place <= reach.latest[edge]

  if columns.size > 0 {
    (earlier, column) = (columns[..columns.size - 1], columns[columns.size - 1])
    prove columns == earlier + [column]
    columns_are_in_reach(fit, earlier)

    (left, kind) = (width_of(earlier) / ruler.grid.slice_width, ruler.kind_of(column.width))
    place_of_one_more(ruler, earlier, column, kind)
    prove width_of(columns) == fit.right_of(left, kind) * ruler.grid.slice_width
    prove edge == fit.right_of(left, kind), edge <= fit.slices()
    reach_goes_on(reach, left, ruler.place_of(earlier), kind)
  }
}

// If they leave room for the rest, the quilt can't cost less by way of them than the table says.
proof fn no_columns_beat_the_table(fit: Fit, columns: [Column], edge: Int, place: Int) {
  spec (reach, ruler) = (fit.reach, fit.reach.ruler)

  require fit.comes_to(columns, edge, place), has_row(reach, fit.end, edge, place)
  decreases columns.size

  claim fit.rest(0, 0, 0)
    <= fit.totals.target.score(columns) + fit.rest(edge, place, last_opening(columns))

  if columns.size > 0 {
    (earlier, column) = (columns[..columns.size - 1], columns[columns.size - 1])
    prove columns == earlier + [column]
    join_one_more(ruler.design, earlier, column)
    prove width_of(columns) == width_of(earlier) + column.width, width_of(earlier) >= 0
    columns_are_in_reach(fit, earlier)

    (left, kind) = (width_of(earlier) / ruler.grid.slice_width, ruler.kind_of(column.width))
    (before, neighbor) = (ruler.place_of(earlier), last_opening(earlier))
    if earlier.size > 0 { range_is_the_rule(ruler.design, neighbor, column.opening) }
    one_more_column(fit, earlier, column, left, before, kind)
    prove edge == fit.right_of(left, kind)
    room_goes_back(reach, fit.tubes, before, kind, fit.slices() - edge)
    no_columns_beat_the_table(fit, earlier, left, before)

    opening_is_least(fit, left, before, neighbor, fit.strips)
    kind_is_least(fit, left, before, column.opening, fit.kinds())
    unfold fit.through(left, before, column.opening, kind)
  }
}

proof fn no_plan_beats_the_table(fit: Fit, columns: [Column]) {
  spec ruler = fit.reach.ruler

  require fits_in_order(ruler.design, columns, fit.tubes)

  claim fit.rest(0, 0, 0) <= fit.totals.target.score(columns)

  place_gives_the_tubes(ruler, columns, fit.tubes)
  columns_are_in_reach(fit, columns)
  no_columns_beat_the_table(fit, columns, fit.slices(), ruler.place_of(columns))
}
