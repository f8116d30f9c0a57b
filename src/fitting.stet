// Chooses the columns with the lowest cost, of those whose rings can be cut in column order from a
// number of tubes.
//
// This is dynamic programming from right to left. For each edge, each place along the tubes and
// each seam, a table has the least that the rest of the quilt can cost, if the columns so far have
// come to that place and the last of them was opened at that seam.
part proofs/fitting

import cpu/simd512
import ./column_order {
  Reach, fits_in_order, place_gives_the_tubes, place_of_one_more, reach_goes_on, room_goes_back,
}
import ./design { Design }
import ./grid { Grid, max_cells }
import ./plan { Column, Plan, join_one_more, may_be_joined, step, width_of }
import ./plan_score { Target, column_cost_of, score_of_one_more, target_for }
import ./score { stride_for }
import ./slices { Slices }
import ./steps { StepRange, Steps, range_is_the_rule }
import ./totals { Totals }

// README.md gives these limits. The table takes four bytes for each cost, and a cost takes one try
// for each width.
const max_costs = 100_000_000
const max_tries = 10_000_000_000

// No plan costs this much, and a column's cost can be added to it.
const unreachable: u32 = 1 << 31

// Whether a table with this many places in all would take too much memory or time.
pub fn is_too_large(design: Design, grid: Grid, places: Size) -> Bool {
  places > min(max_costs, max_tries / grid.spans.size) / stride_for(design.tube.size)
}

pub fn count_places(reach: Reach, tubes: Size) -> Size {
  var places: Size = 0
  for edge in 0..reach.earliest.size { places += places_at(reach, tubes * reach.ruler.tube, edge) }
  places
}

// `end` is the place where the last tube ends.
type Fit { reach: read Reach, totals: Totals, strips: Size, tubes: Size, end: Size }
  claim @strips == @reach.ruler.design.tube.size,
    @strips <= max_cells,
    @end == @tubes * @reach.ruler.tube
  claim @totals.may_turn == @reach.ruler.design.may_turn, @totals.target.slices.strips == @strips
  claim @totals.target.slice_width == @reach.ruler.grid.slice_width

// The table's rows for one edge, from its earliest place.
type Rows = List<List<u32>>

pub spec fn is_best_in_order(
  design: Design,
  target: Target,
  columns: [Column],
  tubes: Int,
) -> Bool {
  fits_in_order(design, columns, tubes) and every other: List<Column> {
    if fits_in_order(design, other, tubes) { target.score(columns) <= target.score(other) }
  }
}

// There have to be at least as many tubes as the fewest.
pub fn fitted_plan(reach: Reach, slices: Slices, tubes: Size) -> Plan {
  require slices.strips == reach.ruler.design.tube.size,
    slices.repeats.sum() == reach.ruler.grid.slices

  claim result.design == reach.ruler.design
  claim is_best_in_order(
    reach.ruler.design,
    target_for(reach.ruler.design, reach.ruler.grid, slices),
    result.columns,
    tubes,
  )

  (design, grid) = (reach.ruler.design, reach.ruler.grid)
  target = target_for(design, grid, slices)
  fit = Fit {
    reach,
    totals: Totals.new(design, target),
    strips: design.tube.size,
    tubes,
    end: tubes * reach.ruler.tube,
  }

  Plan.of(design, fit.columns(fit.table())) else panic("the columns keep the rules")
}

// Counts the places that columns can come to at an edge, and still leave room for the rest. Cut
// from the far end, the rest take as much as columns of their width would from the near end.
fn places_at(reach: Reach, end: Size, edge: Size) -> Size {
  require edge <= reach.ruler.grid.slices

  claim result == places_for(reach, end, edge)

  grid = reach.ruler.grid
  rest = grid.slices - edge
  if not (grid.is_edge[edge] and grid.is_edge[rest]) { return 0 }

  last = min(reach.latest[edge], end - reach.earliest[rest])
  max(last + 1 - reach.earliest[edge], 0)
}

fn Fit.table(self) -> List<Rows> {
  claim @is_filled_after(result, 0)

  (design, last) = (@reach.ruler.design, @reach.ruler.grid.slices)
  var steps = Steps.new(StepRange.of(design))
  var table = List.filled(last + 1, List<List<u32>>())
  table[last] = List.filled(places_at(@reach, @end, last), List.filled(@strips, u32(0)))
  prove @are_rows(table[last], last) by {
    prove every place: Int, seam: Int { @rest(last, place, seam) == 0 }
  }

  for edge in reverse 1..last { table[edge] = @rows_at(table, edge, edit steps) }
  table
}

simd fn Fit.rows_at(self, table: [Rows], edge: Size, edit steps: Steps) -> Rows {
  proved require 1 <= edge < @slices(), @is_filled_after(table, edge), steps.range == @step_range()
  claim @are_rows(result, edge), steps.range == @step_range()

  simd512.enable()
  var rows = List<List<u32>>()
  places = places_at(@reach, @end, edge)
  if places == 0 { return rows }

  costs = @costs_from(edge)
  for at in 0..places {
    invariant rows.size == at, steps.range == @step_range()

    place = @reach.earliest[edge] + at
    starting = @starting(table, costs, edge, place)
    row = steps.least_beside(starting)
    proof steps_give_the_row(self, starting, row, edge, place)
    rows.push(row)
  }

  rows
}

// Returns what a column that starts at an edge costs, for each kind that the quilt has room for and
// each opening.
inline fn Fit.costs_from(self, edge: Size) -> List<List<u32>> {
  claim @are_costs(result, edge)

  grid = @reach.ruler.grid
  var costs = List<List<u32>>()
  for kind, span in grid.spans {
    invariant costs.size == kind
    invariant every done, column in costs {
      @is_column(column, edge, done) and @right_of(edge, done) <= @slices()
    }

    if edge + span > grid.slices { break }
    costs.push(List.filled_by(@strips, opening => @totals.column(edge, edge + span, opening).0))
  }

  costs
}

// Returns the least that the rest of the quilt can cost, for each opening of its first column.
inline fn Fit.starting(
  self,
  table: [Rows],
  costs: [List<u32>],
  edge: Size,
  place: Size,
) -> List<u32> {
  proved require edge < @slices(), @is_filled_after(table, edge), @are_costs(costs, edge)
  claim @is_starting(result, edge, place, @kinds())

  var least = List.filled(@strips, unreachable)
  for kind, column in costs {
    invariant @is_starting(least, edge, place, kind)

    if @rest_after(table, edge, place, kind) is some(rest) { keep_least(edit least, column, rest) }
    prove every opening, cost in least { cost == @least_kind(edge, place, opening, kind + 1) } by {
      unfold @through(edge, place, opening, kind)
    }
  }

  prove every opening, cost in least { cost == @least_kind(edge, place, opening, @kinds()) } by {
    wide_kinds_add_nothing(self, edge, place, opening, costs.size, @kinds())
  }

  least
}

// Returns the table's row for after one more column, or none if that leaves too little room.
inline fn Fit.rest_after(
  self,
  table: [Rows],
  edge: Size,
  place: Size,
  kind: Size,
) -> read List<u32>? {
  proved require @is_filled_after(table, edge), kind < @kinds(), @right_of(edge, kind) <= @slices()
  claim (result is not none) == @leaves_room(edge, place, kind)
  claim if result is some(row) {
    @is_row(row, @right_of(edge, kind), @reach.ruler.next(place, kind))
  }

  right = edge + @reach.ruler.grid.spans[kind]
  table[right].get(@reach.ruler.after(place, kind) - @reach.earliest[right])
}

inline fn keep_least(edit least: [u32], column: [u32], rest: [u32]) {
  require column.size == least.size, rest.size == least.size

  claim every seam, cost in least { cost == min((old least)[seam], column[seam] + rest[seam]) }

  for seam in 0..least.size { least[seam] = min(least[seam], column[seam] + rest[seam]) }
}

// Goes from the left side, and always takes the column after which the quilt costs least.
fn Fit.columns(self, table: [Rows]) -> List<Column> {
  proved require @is_filled_after(table, 0)
  claim is_best_in_order(@reach.ruler.design, @totals.target, result, @tubes)

  ruler = @reach.ruler
  var columns = List<Column>(), edge: Size = 0, place: Size = 0
  while edge < ruler.grid.slices {
    invariant @comes_to(columns, edge, place), edge == 0 or has_row(@reach, @end, edge, place)
    invariant @totals.target.score(columns) + @rest(edge, place, last_opening(columns))
      == @rest(0, 0, 0)

    (kind, opening) = @best_next(table, edge, place, columns.last()?.opening else 0)
    span = ruler.grid.spans[kind]
    is_turned = @totals.column(edge, edge + span, opening).1
    column = Column { opening, is_turned, width: span * ruler.grid.slice_width }
    proof one_more_column(self, columns, column, edge, place, kind)
    proof unfold @through(edge, place, opening, kind)
    columns.push(column)
    (edge, place) = (edge + span, ruler.after(place, kind))
  }

  proof unfold @rest(edge, place, last_opening(columns))
  proof place_gives_the_tubes(ruler, columns, @tubes)
  prove every other: List<Column> {
    if fits_in_order(ruler.design, other, @tubes) { @rest(0, 0, 0) <= @totals.target.score(other) }
  } by {
    no_plan_beats_the_table(self, other)
  }

  columns
}

// Returns a kind and an opening. Among equals, it takes the first opening and then the widest kind.
fn Fit.best_next(self, table: [Rows], edge: Size, place: Size, neighbor: Size) -> (Size, Size) {
  proved require edge < @slices(), neighbor < @strips, @is_filled_after(table, edge)
  claim @leaves_room(edge, place, result.0), @may_open(edge, neighbor, result.1)
  claim @through(edge, place, result.1, result.0) == @rest(edge, place, neighbor)

  costs = @costs_from(edge)
  starting = @starting(table, costs, edge, place)
  opening = @best_opening(starting, edge, neighbor)
  proof least_is_the_rest(self, starting, edge, place, neighbor, starting[opening])
  for kind, column in reverse costs {
    rest = @rest_after(table, edge, place, kind) else continue
    proof unfold @through(edge, place, opening, kind)
    if column[opening] + rest[opening] == starting[opening] { return (kind, opening) }
  }

  panic("the table only has places that leave room for the rest")
}

fn Fit.best_opening(self, starting: [u32], edge: Size, neighbor: Size) -> Size {
  proved require starting.size == @strips, neighbor < @strips
  claim @may_open(edge, neighbor, result)
  claim every opening, cost in starting {
    if @may_open(edge, neighbor, opening) { starting[result] <= cost }
  }

  design = @reach.ruler.design
  openings = List.filled_by(@strips, opening => opening)
  allowed = openings.filter(opening => {
    edge == 0 or design.min_step <= step(@strips, neighbor, opening) <= design.max_step
  })

  allowed.min_by(opening => starting[opening]) else panic("there's always a step")
}
