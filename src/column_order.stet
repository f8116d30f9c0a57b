// Cuts rings in column order: from the first tube until the next won't fit, then from the second,
// and so on.
//
// With the tubes laid end to end, a *place* is how far along them the rings so far have come. A
// *kind* is an index into the grid's spans, and so stands for a column's width.
import ./design { Design }
import ./grid { Grid, common_size }
import ./length { Length }

// Measures a tube, and each kind of ring, in the largest length that divides all the rings.
pub type Ruler {
  pub readonly design: read Design,
  pub readonly grid: read Grid,
  pub readonly measure: Size,
  pub readonly tube: Size,
  pub readonly rings: List<Size>,
}

fn Ruler.new(design: Design, grid: Grid) -> Ruler {
  cut_widths = grid.spans.map(span => Length(design.cut_size(span * grid.slice_width)))
  measure = common_size(cut_widths)
  rings: List<Size> = cut_widths.map(width => width / measure)
  Ruler { design, grid, measure, tube: design.fabric_width / measure, rings }
}

// Returns the place after one more ring.
pub inline fn Ruler.after(self, place: Size, kind: Size) -> Size {
  room = (-place).floor_mod(@tube)
  if @rings[kind] <= room { place + @rings[kind] } else { place + room + @rings[kind] }
}

// For each edge that columns can end at, the earliest and the latest place that they can come to.
pub type Reach {
  pub readonly ruler: Ruler,
  pub readonly earliest: List<Size>,
  pub readonly latest: List<Size>,
}

pub fn Reach.new(design: Design, grid: Grid) -> Reach {
  ruler = Ruler.new(design, grid)
  var earliest: List<Size> = [0], latest: List<Size> = [0]
  for edge in 1..grid.slices + 1 {
    var first: Size? = none, last: Size = 0
    for kind, span in grid.spans {
      if span > edge or not grid.is_edge[edge - span] { continue }

      place = ruler.after(earliest[edge - span], kind)
      first = min(first else place, place)
      last = max(last, ruler.after(latest[edge - span], kind))
    }

    earliest.push(first else 0)
    latest.push(last)
  }

  Reach { ruler, earliest, latest }
}

// Returns the fewest tubes that any plan can be cut from, in any order. A plan's widths could be
// rearranged to suit its cutting, so column order does as well as any.
pub fn Reach.fewest_tubes(self) -> Size { @earliest[@ruler.grid.slices].ceil_div(@ruler.tube) }
