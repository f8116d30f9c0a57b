// Chooses the columns with the lowest cost, of those whose rings can be cut in column order from a
// number of tubes.
//
// This is dynamic programming from right to left. For each edge, each place along the tubes and
// each seam, a table has the least that the rest of the quilt can cost, if the columns so far have
// come to that place and the last of them was opened at that seam.
import cpu/simd512
import ./column_order { Reach }
import ./design { Design }
import ./grid { Grid }
import ./mismatch { Palette }
import ./plan { Column, Plan, step }
import ./plan_score { Target }
import ./score { stride_for }
import ./slices { Slices }
import ./sweep { Limits, Steps }
import ./totals { Totals }

// README.md gives these limits. The table takes four bytes for each cost, and a cost takes one try
// for each width.
const max_costs = 100_000_000
const max_tries = 10_000_000_000

// No plan costs this much, and a column's cost can be added to it.
const unreachable: u32 = 1 << 31

// Whether a table with this many places in all would take too much memory or time.
pub fn is_too_large(design: Design, grid: Grid, places: Size) -> Bool {
  places > min(max_costs, max_tries / grid.spans.size) / stride_for(design.tube.size)
}

pub fn count_places(reach: Reach, tubes: Size) -> Size {
  var places: Size = 0
  for edge in 0..reach.earliest.size { places += places_at(reach, tubes * reach.ruler.tube, edge) }
  places
}

// `end` is the place where the last tube ends.
type Fit { reach: read Reach, totals: Totals, strips: Size, end: Size }

// The table's rows for one edge, from its earliest place.
type Rows = List<List<u32>>

pub fn fitted_plan(reach: Reach, slices: Slices, tubes: Size) -> Plan {
  (design, grid) = (reach.ruler.design, reach.ruler.grid)
  palette = Palette.of(design.fabrics)
  target = Target { slices, slice_width: grid.slice_width, palette, tube: design.tube }
  fit = Fit {
    reach,
    totals: Totals.new(design, target),
    strips: design.tube.size,
    end: tubes * reach.ruler.tube,
  }

  Plan.of(design, fit.columns(fit.table())) else panic("the columns keep the rules")
}

// Counts the places that columns can come to at an edge, and still leave room for the rest. Cut
// from the far end, the rest take as much as columns of their width would from the near end.
fn places_at(reach: Reach, end: Size, edge: Size) -> Size {
  grid = reach.ruler.grid
  rest = grid.slices - edge
  if not (grid.is_edge[edge] and grid.is_edge[rest]) { return 0 }

  last = min(reach.latest[edge], end - reach.earliest[rest])
  max(last + 1 - reach.earliest[edge], 0)
}

fn Fit.table(self) -> List<Rows> {
  (design, last) = (@reach.ruler.design, @reach.ruler.grid.slices)
  var steps =
    Steps.new(Limits { strips: @strips, min_step: design.min_step, max_step: design.max_step })
  var table = List.filled(last + 1, List<List<u32>>())
  table[last] = List.filled(places_at(@reach, @end, last), List.filled(@strips, u32(0)))
  for edge in reverse 1..last { table[edge] = @rows_at(table, edge, edit steps) }
  table
}

simd fn Fit.rows_at(self, table: [Rows], edge: Size, edit steps: Steps) -> Rows {
  simd512.enable()
  var rows = List<List<u32>>()
  places = places_at(@reach, @end, edge)
  if places == 0 { return rows }

  costs = @costs_from(edge)
  for at in 0..places {
    rows.push(steps.least_beside(@starting(table, costs, edge, @reach.earliest[edge] + at)))
  }

  rows
}

// Returns what a column that starts at an edge costs, for each kind that the quilt has room for and
// each opening.
inline fn Fit.costs_from(self, edge: Size) -> List<List<u32>> {
  grid = @reach.ruler.grid
  var costs = List<List<u32>>()
  for span in grid.spans {
    if edge + span > grid.slices { break }
    costs.push(List.filled_by(@strips, opening => @totals.column(edge, edge + span, opening).0))
  }

  costs
}

// Returns the least that the rest of the quilt can cost, for each opening of its first column.
inline fn Fit.starting(
  self,
  table: [Rows],
  costs: [List<u32>],
  edge: Size,
  place: Size,
) -> List<u32> {
  var least = List.filled(@strips, unreachable)
  for kind, column in costs {
    if @rest_after(table, edge, place, kind) is some(rest) { keep_least(edit least, column, rest) }
  }

  least
}

// Returns the table's row for after one more column, or none if that leaves too little room.
inline fn Fit.rest_after(
  self,
  table: [Rows],
  edge: Size,
  place: Size,
  kind: Size,
) -> read List<u32>? {
  right = edge + @reach.ruler.grid.spans[kind]
  table[right].get(@reach.ruler.after(place, kind) - @reach.earliest[right])
}

inline fn keep_least(edit least: [u32], column: [u32], rest: [u32]) {
  require column.size == least.size, rest.size == least.size

  for seam in 0..least.size { least[seam] = min(least[seam], column[seam] + rest[seam]) }
}

// Goes from the left side, and always takes the column after which the quilt costs least.
fn Fit.columns(self, table: [Rows]) -> List<Column> {
  ruler = @reach.ruler
  var columns = List<Column>(), edge: Size = 0, place: Size = 0
  while edge < ruler.grid.slices {
    (kind, opening) = @best_next(table, edge, place, columns.last()?.opening)
    span = ruler.grid.spans[kind]
    is_turned = @totals.column(edge, edge + span, opening).1
    columns.push(Column { opening, is_turned, width: span * ruler.grid.slice_width })
    (edge, place) = (edge + span, ruler.after(place, kind))
  }

  columns
}

// Returns a kind and an opening. Among equals, it takes the first opening and then the widest kind.
fn Fit.best_next(self, table: [Rows], edge: Size, place: Size, neighbor: Size?) -> (Size, Size) {
  design = @reach.ruler.design
  costs = @costs_from(edge)
  starting = @starting(table, costs, edge, place)
  opening = List
      .filled_by(@strips, seam => seam)
      .filter(seam => {
        if neighbor is some(from) {
          design.min_step <= step(@strips, from, seam) <= design.max_step
        } else {
          true
        }
      })
      .min_by(seam => starting[seam])
    else panic("there's always a step")

  for kind, column in reverse costs {
    rest = @rest_after(table, edge, place, kind) else continue
    if column[opening] + rest[opening] == starting[opening] { return (kind, opening) }
  }

  panic("the table only has places that leave room for the rest")
}
