// Chooses the sequence of columns with the lowest cost, by dynamic programming from left to right.
//
// The quilt is divided into equal slices, so that every allowed width spans a whole number of them.
// Edge n is the line with n slices to its left. A *way* is an index into a row of scores, and so
// stands for an opening and which way up the ring is.
import ./design { Design }
import ./picture { Picture }
import ./plan { Column, Plan, step }
import ./score { Scores, lanes, score_slices, stride_for }

// A plan costs its total mismatch, and these for each column. They're as small as a mismatch can
// be, and only keep a plan from having seams and turns that gain nothing.
const column_cost = 1
const turn_cost = 1

// Up to this many cells, every cost fits in an i32.
const max_cells = 8_000_000

pub type NoPlan =
  | widths_miss(narrower: Size?, wider: Size)  // The nearest quilt widths that can be made.
  | too_fine(slices: Size, max_slices: Size)

pub fn NoPlan.explanation(self, design: Design) -> Text {
  unit = design.unit
  match self {
    :widths_miss(narrower, wider) => {
      other = if narrower is some(width) { "{unit.show(width)} or " } else { "" }
      "no mix of the widths adds up to {unit.show(design.quilt_width)}. "
        + "Try a quilt of {other}{unit.show(wider)}"
    }
    :too_fine(slices, max_slices) =>
      "the widths divide the quilt into {slices} slices, and a tube of {design.tube.size} strips "
        + "allows {max_slices}. Try rounder widths"
  }
}

// `spans` has each allowed width as a number of slices, from the narrowest.
data Grid { slice_width: Size, slices: Size, spans: List<Size> }

pub fn best_plan(design: Design, picture: Picture) -> Plan {
  claim if succeeds { result.design == design }

  grid = grid_for(design)
  is_edge = reachable_edges(grid)
  if grid.slices * grid.slice_width != design.quilt_width or not is_edge[grid.slices] {
    fail nearest_widths(grid, is_edge)
  }

  scores = score_slices(design, picture.resized(grid.slices, design.tube.size))
  costs = lowest_costs(design, grid, is_edge, scores)
  Plan.of(design, trace_back(design, grid, is_edge, costs))
    else panic("the search proposed a plan that breaks a rule")
}

fn grid_for(design: Design) -> Grid {
  var slice_width = 0
  for width in design.widths { slice_width = slice_width.gcd(width) }

  slices = design.quilt_width / slice_width
  max_slices = max_cells / stride_for(design.tube.size)
  if slices > max_slices { fail NoPlan.too_fine(slices, max_slices) }
  Grid { slice_width, slices, spans: design.widths.map(width => width / slice_width) }
}

// Returns whether some run of columns ends at each edge. It looks one column past the quilt's side,
// where there's always a wider quilt to suggest.
fn reachable_edges(grid: Grid) -> List<Bool> {
  var is_edge: List<Bool> = [true]
  for edge in 1..=grid.slices + grid.spans[0] {
    is_edge.push(spans_within(grid, edge).any(span => is_edge[edge - span]))
  }

  is_edge
}

fn spans_within(grid: Grid, edge: Size) -> [Size] {
  grid.spans[..grid.spans.partition_point(span => span <= edge)]
}

fn nearest_widths(grid: Grid, is_edge: [Bool]) -> NoPlan {
  below = is_edge[..grid.slices + 1].find_last_where(is_reached => is_reached)
    else panic("the left side is an edge")
  above = is_edge[grid.slices + 1..].find(true) else panic("one more column passes the side")
  narrower: Size? = if below == 0 { none } else { below * grid.slice_width }
  :widths_miss(narrower, (grid.slices + 1 + above) * grid.slice_width)
}

// Both tables have a row for each slice, with an entry for each way. Rows are only filled in beside
// reachable edges.
data Costs {
  stride: Size,

  // The least that the quilt can cost up to the right of this slice, if a column ends there.
  ending: List<i32>,

  // The least that it can cost up to the left of this slice, if a column starts there, less that
  // way's scores for all the slices before. Adding its scores up to any later edge then gives the
  // cost with a column that reaches there, so a column of any width is priced in one addition.
  starting: List<i32>,
}

fn lowest_costs(design: Design, grid: Grid, is_edge: [Bool], take scores: Scores) -> Costs {
  Scores { stride, totals } = take scores
  row_size = 2 * stride
  ways = if design.may_turn { row_size } else { stride }

  // Each row of scores is read once, and then its room is used for the costs.
  var ending = take totals, starting = List.filled(grid.slices * row_size, i32(0))
  var running = List.filled(ways, i32(0))
  var starts = List<Size>(), unrolled = List<i32>()

  for edge in 1..=grid.slices {
    edit row = ending[(edge - 1) * row_size..][..ways]
    add_row(edit running, row)
    if not is_edge[edge] { continue }

    starts.clear()
    for span in spans_within(grid, edge) {
      if is_edge[edge - span] { starts.push((edge - span) * row_size) }
    }

    end_columns(edit row, starting, starts, running, stride)
    if edge == grid.slices { break }

    unroll_seams(edit unrolled, design, row, stride)
    start_columns(edit starting[edge * row_size..][..ways], unrolled, running, design, stride)
  }

  Costs { stride, ending, starting }
}

simd fn add_row(edit sums: [i32], row: [i32]) {
  require sums.size == row.size

  for way in 0..sums.size { sums[way] += row[way] }
}

// Takes the best width for each way. `starts` has the offset of the row at which each width starts.
simd fn end_columns(
  edit row: [i32],
  starting: [i32],
  starts: [Size],
  running: [i32],
  stride: Size,
) {
  require running.size == row.size

  for block in 0..row.size / lanes {
    first = block * lanes
    var least = [i32.max_value(); lanes]
    for start in starts { keep_least(edit least, starting[start + first..][..lanes]) }

    charge: i32 = if first < stride { column_cost } else { column_cost + turn_cost }
    for k in 0..lanes { row[first + k] = least[k] + running[first + k] + charge }
  }
}

// Lists the cost of ending with a ring that's opened at each seam, whichever way up is cheaper. The
// list runs on round the tube for `max_step` seams on both sides, so a step is a plain offset.
fn unroll_seams(edit unrolled: List<i32>, design: Design, row: [i32], stride: Size) {
  strips = design.tube.size
  unrolled.clear()
  var seam = (strips - design.max_step) % strips
  for _ in 0..stride + 2 * design.max_step {
    unrolled.push(if design.may_turn { min(row[seam], row[stride + seam]) } else { row[seam] })
    seam = if seam + 1 == strips { 0 } else { seam + 1 }
  }
}

// Takes the best step into each way.
simd fn start_columns(
  edit row: [i32],
  unrolled: [i32],
  running: [i32],
  design: Design,
  stride: Size,
) {
  require running.size == row.size

  for block in 0..stride / lanes {
    first = block * lanes
    var least = [i32.max_value(); lanes]
    for moved in design.min_step..=design.max_step {
      keep_least(edit least, unrolled[design.max_step + first - moved..][..lanes])
      keep_least(edit least, unrolled[design.max_step + first + moved..][..lanes])
    }

    for way in first..row.size by stride {
      for k in 0..lanes { row[way + k] = least[k] - running[way + k] }
    }
  }
}

inline fn keep_least(edit least: [i32; lanes], costs: [i32]) {
  require costs.size == lanes

  for k in 0..lanes { least[k] = min(least[k], costs[k]) }
}

// Follows the cheapest choices from the right side of the quilt back to the left.
fn trace_back(design: Design, grid: Grid, is_edge: [Bool], costs: Costs) -> List<Column> {
  row_size = 2 * costs.stride
  var columns = List<Column>(), edge = grid.slices
  while edge > 0 {
    row = costs.ending[(edge - 1) * row_size..][..row_size]
    way = ways_beside(design, costs.stride, columns.last()).min_by(each_way => row[each_way])
      else panic("the smallest step can be made from any seam")

    spans = spans_within(grid, edge).filter(span => is_edge[edge - span])
    span = spans.min_by(each_span => costs.starting[(edge - each_span) * row_size + way])
      else panic("a column ends at a reachable edge")

    width = span * grid.slice_width
    columns.push(Column { opening: way % costs.stride, is_turned: way >= costs.stride, width })
    edge -= span
  }

  columns.reverse()
  columns
}

// Returns the ways that are allowed beside a column, or all of them if there's none.
fn ways_beside(design: Design, stride: Size, neighbor: Column?) -> List<Size> {
  strips = design.tube.size
  var ways = List<Size>()
  for seam in 0..strips {
    if neighbor is some(column) {
      if not (design.min_step <= step(strips, seam, column.opening) <= design.max_step) { continue }
    }

    ways.push(seam)
    if design.may_turn { ways.push(stride + seam) }
  }

  ways
}
