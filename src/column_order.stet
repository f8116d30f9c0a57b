// Cuts rings in column order: from the first tube until the next won't fit, then from the second,
// and so on.
//
// With the tubes laid end to end, a *place* is how far along them the rings so far have come. A
// *kind* is an index into the grid's spans, and so stands for a column's width.
part proofs/column_order

import ./cutting { Cutting, Ring, is_cutting_for, taken_from }
import ./design { Design }
import ./grid { Grid, common_size }
import ./length { Length }
import ./plan { Column, Plan, is_step, keeps_the_rules, may_be_joined, width_of }

// The tubes that column order has begun, and the length that's left of the last.
spec fn in_order(design: Design, columns: [Column]) -> (Int, Int) {
  column = columns.last() else return (0, 0)
  (tubes, room) = in_order(design, columns[..columns.size - 1])
  ring = column.width + 2 * design.seam
  if ring <= room { (tubes, room - ring) } else { (tubes + 1, design.fabric_width - ring) }
}

pub spec fn fits_in_order(design: Design, columns: [Column], tubes: Int) -> Bool {
  keeps_the_rules(design, columns) and tubes_in_order(design, columns) <= tubes
}

pub spec fn tubes_in_order(design: Design, columns: [Column]) -> Int { in_order(design, columns).0 }

// That many tubes will do for some plan, and fewer won't for any, however it's cut.
pub spec fn is_fewest(design: Design, tubes: Int) -> Bool {
  (any columns: List<Column> { fits_in_order(design, columns, tubes) })
    and every plan: Plan, cutting: Cutting {
      if plan.design == design and is_cutting_for(plan, cutting) { tubes <= cutting.tubes }
    }
}

// Measures a tube, and each kind of ring, in the largest length that divides all the rings.
pub type Ruler {
  pub readonly design: read Design,
  pub readonly grid: read Grid,
  pub readonly measure: Size,
  pub readonly tube: Size,
  pub readonly rings: List<Size>,
}
  claim @grid.is_for(@design), @measure >= 1, @tube == @design.fabric_width / @measure
  claim @rings.size == @grid.spans.size, @tube >= 1, every ring in @rings { 1 <= ring <= @tube }
  claim every kind, span in @grid.spans {
    @rings[kind] * @measure == span * @grid.slice_width + 2 * @design.seam
  }

fn Ruler.new(design: Design, grid: Grid) -> Ruler {
  proved require grid.is_for(design)
  claim identical(result.design, design), identical(result.grid, grid)

  cut_widths = grid.spans.map(span => Length(design.cut_size(span * grid.slice_width)))
  measure = common_size(cut_widths)
  rings: List<Size> = cut_widths.map(width => width / measure)
  Ruler { design, grid, measure, tube: design.fabric_width / measure, rings }
}

// Returns the place after one more ring.
pub inline fn Ruler.after(self, place: Size, kind: Size) -> Size {
  require kind < @rings.size

  claim result == @next(place, kind)

  room = (-place).floor_mod(@tube)
  if @rings[kind] <= room { place + @rings[kind] } else { place + room + @rings[kind] }
}

pub spec fn Ruler.next(self, place: Int, kind: Int) -> Int {
  place_after(@tube, place, @rings.get(kind) else 0)
}

pub spec fn place_after(tube: Int, place: Int, ring: Int) -> Int {
  opaque

  claim result >= place + ring

  room = if tube >= 1 { (-place).floor_mod(tube) } else { 0 }
  if ring <= room { place + ring } else { place + room + ring }
}

pub spec fn Ruler.place_of(self, columns: [Column]) -> Int {
  opaque

  claim result >= 0, columns.size >= 1 or result == 0

  column = columns.last() else return 0
  ring = (column.width + 2 * @design.seam) / @measure
  place_after(@tube, @place_of(columns[..columns.size - 1]), ring)
}

// For each edge that columns can end at, the earliest and the latest place that they can come to.
pub type Reach {
  pub readonly ruler: Ruler,
  pub readonly earliest: List<Size>,
  pub readonly latest: List<Size>,
}
  claim @earliest.size == @ruler.grid.slices + 1, @latest.size == @earliest.size, @earliest[0] == 0
  claim every edge in 1..@earliest.size { @ruler.bounds(@earliest, @latest, edge) }

// Whether a kind of column can end at an edge.
spec fn Ruler.can_end(self, edge: Int, kind: Int) -> Bool {
  0 <= kind < @rings.size
    and @grid.spans[kind] <= edge <= @grid.slices
    and @grid.is_edge[edge - @grid.spans[kind]]
}

// Where it ends, if it starts from the place that's listed for its left edge.
spec fn Ruler.end_from(self, places: [Size], edge: Int, kind: Int) -> Int {
  @next(places.get(edge - (@grid.spans.get(kind) else 0)) else 0, kind)
}

spec fn Ruler.comes_to(self, places: [Size], edge: Int, kind: Int, place: Int) -> Bool {
  @can_end(edge, kind) and @end_from(places, edge, kind) == place
}

spec fn Ruler.bounds(self, earliest: [Size], latest: [Size], edge: Int) -> Bool {
  0 <= edge < earliest.size
    and earliest.size == latest.size
    and @are_bounds(earliest, latest, edge, @rings.size, earliest[edge], latest[edge])
}

// Whether two places are the bounds at an edge, for the first `count` kinds.
spec fn Ruler.are_bounds(
  self,
  earliest: [Size],
  latest: [Size],
  edge: Int,
  count: Int,
  first: Int,
  last: Int,
) -> Bool {
  every kind in 0..count {
    if @can_end(edge, kind) {
      first <= @end_from(earliest, edge, kind)
        and @end_from(latest, edge, kind) <= last
        and any best in 0..count { @comes_to(earliest, edge, best, first) }
    }
  }
}

pub fn Reach.new(design: Design, grid: Grid) -> Reach {
  proved require grid.is_for(design)
  claim identical(result.ruler.design, design), identical(result.ruler.grid, grid)

  ruler = Ruler.new(design, grid)
  var earliest: List<Size> = [0], latest: List<Size> = [0]
  for edge in 1..grid.slices + 1 {
    invariant earliest.size == edge, latest.size == edge, earliest[0] == 0

    (first, last) = ruler.bounds_at(earliest, latest)
    proof bounds_grow(ruler, earliest, latest, first, last)
    earliest.push(first)
    latest.push(last)
  }

  Reach { ruler, earliest, latest }
}

// Returns the earliest and the latest place at the next edge, or zeros if no column ends there.
fn Ruler.bounds_at(self, earliest: [Size], latest: [Size]) -> (Size, Size) {
  require latest.size == earliest.size <= @grid.slices

  claim @are_bounds(earliest, latest, earliest.size, @rings.size, result.0, result.1)

  edge = earliest.size
  var first: Size? = none, last: Size = 0
  for kind, span in @grid.spans {
    invariant every done in 0..kind {
      if @can_end(edge, done) {
        first is some(place)
          and place <= @end_from(earliest, edge, done)
          and @end_from(latest, edge, done) <= last
      }
    }

    invariant if first is some(place) {
      any best in 0..kind { @comes_to(earliest, edge, best, place) }
    }

    if span > edge or not @grid.is_edge[edge - span] { continue }

    place = @after(earliest[edge - span], kind)
    first = min(first else place, place)
    last = max(last, @after(latest[edge - span], kind))
  }

  (first else 0, last)
}

// Returns the fewest tubes that any plan can be cut from, in any order. A plan's widths could be
// rearranged to suit its cutting, so column order does as well as any.
pub fn Reach.fewest_tubes(self) -> Size {
  claim is_fewest(@ruler.design, result)

  tubes = @earliest[@ruler.grid.slices].ceil_div(@ruler.tube)
  spec columns = @thriftiest(@ruler.grid.slices)
  proof earliest_is_reached(self, @ruler.grid.slices)
  proof place_gives_the_tubes(@ruler, columns, tubes)
  prove every plan: Plan, cutting: Cutting {
    if plan.design == @ruler.design and is_cutting_for(plan, cutting) { tubes <= cutting.tubes }
  } by {
    no_cutting_is_earlier(self, plan, cutting)
  }

  tubes
}
