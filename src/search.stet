// Chooses the sequence of columns with the lowest cost, by dynamic programming from left to right.
//
// The quilt is divided into equal slices, so that every allowed width spans a whole number of them.
// Edge n is the line with n slices to its left.
import ./design { Design }
import ./plan { Plan }
import ./score { Scores, stride_for }
import ./slices { Slices }
import ./sweep { Sweep }

// Up to this many cells, every cost fits in an i32.
const max_cells = 8_000_000

pub type NoPlan =
  | widths_miss(narrower: Size?, wider: Size)  // The nearest quilt widths that can be made.
  | too_fine(slices: Size, max_slices: Size)

pub fn NoPlan.explanation(self, design: Design) -> Text {
  unit = design.unit
  match self {
    :widths_miss(narrower, wider) => {
      other = if narrower is some(width) { "{unit.show(width)} or " } else { "" }
      "no mix of the widths adds up to {unit.show(design.quilt_width)}. "
        + "Try a quilt of {other}{unit.show(wider)}"
    }
    :too_fine(slices, max_slices) =>
      "the widths divide the quilt into {slices} slices, and a tube of {design.tube.size} strips "
        + "allows {max_slices}. Try rounder widths"
  }
}

// `spans` has each allowed width as a number of slices, from the narrowest, and `is_edge` says
// whether some run of columns ends at each edge.
pub type Grid {
  slice_width: Size,
  pub readonly slices: Size,
  spans: List<Size>,
  is_edge: List<Bool> = [],
}

pub fn best_plan(design: Design, grid: Grid, slices: Slices) -> Plan {
  require slices.strips == design.tube.size

  claim result.design == design

  var sweep = Sweep.new(design, grid.slices, spans_within(grid, grid.slices)), edge = 0
  var scores = Scores.new(design, slices)
  for at, repeats in slices.repeats {
    scores.prepare(at)
    row = scores.row(at)
    for _ in 0..repeats {
      edge += 1
      sweep.add_slice(row, grid.is_edge[edge])
    }
  }

  Plan.of(design, sweep.columns(grid.slice_width))
    else panic("the search proposed a plan that breaks a rule")
}

pub fn grid_for(design: Design) -> Grid {
  var slice_width = 0
  for width in design.widths { slice_width = slice_width.gcd(width) }

  slices = design.quilt_width / slice_width
  max_slices = max_cells / stride_for(design.tube.size)
  if slices > max_slices { fail NoPlan.too_fine(slices, max_slices) }

  grid = Grid { slice_width, slices, spans: design.widths.map(width => width / slice_width) }
  is_edge = reachable_edges(grid)
  if slices * slice_width != design.quilt_width or not is_edge[slices] {
    fail nearest_widths(grid, is_edge)
  }

  Grid { ..grid, is_edge }
}

// Returns whether some run of columns ends at each edge. It looks one column past the quilt's side,
// where there's always a wider quilt to suggest.
fn reachable_edges(grid: Grid) -> List<Bool> {
  var is_edge: List<Bool> = [true]
  for edge in 1..=grid.slices + grid.spans[0] {
    is_edge.push(spans_within(grid, edge).any(span => is_edge[edge - span]))
  }

  is_edge
}

fn spans_within(grid: Grid, edge: Size) -> [Size] {
  grid.spans[..grid.spans.partition_point(span => span <= edge)]
}

fn nearest_widths(grid: Grid, is_edge: [Bool]) -> NoPlan {
  below = is_edge[..grid.slices + 1].find_last_where(is_reached => is_reached)
    else panic("the left side is an edge")
  above = is_edge[grid.slices + 1..].find(true) else panic("one more column passes the side")
  narrower: Size? = if below == 0 { none } else { below * grid.slice_width }
  :widths_miss(narrower, (grid.slices + 1 + above) * grid.slice_width)
}
