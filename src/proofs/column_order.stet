// Why places stand for column order, and why no cutting takes fewer tubes than the earliest does.
part of column_order

// A ring ends no later than it would from any other start that keeps it within one tube.
proof fn ring_is_earliest(tube: Int, place: Int, ring: Int, full: Int, start: Int) {
  require 0 <= place <= start, 1 <= ring <= tube
  require full * tube <= start, start + ring <= (full + 1) * tube
  claim place_after(tube, place, ring) <= start + ring
}

proof fn later_stays_later(tube: Int, place: Int, later: Int, ring: Int) {
  require 0 <= place <= later, 1 <= ring <= tube
  claim place_after(tube, place, ring) <= place_after(tube, later, ring)
}

// Rings are cut from both ends of the tubes. One that fits on the near side fits on the far side.
proof fn either_end_will_do(tube: Int, tubes: Int, near: Int, far: Int, ring: Int) {
  require near >= 0, far >= 0, 1 <= ring <= tube
  require place_after(tube, near, ring) + far <= tubes * tube
  claim near + place_after(tube, far, ring) <= tubes * tube

  end = place_after(tube, near, ring)
  ring_is_earliest(tube, far, ring, tubes - 1 - (end - 1) / tube, tubes * tube - end)
}

// The kind of an allowed width.
pub spec fn Ruler.kind_of(self, width: Int) -> Int {
  opaque

  claim if @design.widths.any(allowed => allowed == width) and width <= @design.quilt_width {
    0 <= result < @grid.spans.size
      and @grid.spans[result] * @grid.slice_width == width
      and @rings[result] * @measure == width + 2 * @design.seam
  }

  @grid.spans.find_where(span => span * @grid.slice_width == width) else 0
}

pub proof fn place_of_one_more(ruler: Ruler, earlier: [Column], column: Column, kind: Int) {
  require 0 <= kind < ruler.rings.size,
    column.width == ruler.grid.spans[kind] * ruler.grid.slice_width
  claim ruler.place_of(earlier + [column]) == ruler.next(ruler.place_of(earlier), kind)
  claim width_of(earlier + [column]) == width_of(earlier) + column.width
}

proof fn place_is_the_order(ruler: Ruler, columns: [Column]) {
  require may_be_joined(ruler.design, columns), width_of(columns) <= ruler.design.quilt_width
  decreases columns.size

  spec (tubes, room) = (in_order(ruler.design, columns).0, in_order(ruler.design, columns).1)
  claim room >= 0, room / ruler.measure < ruler.tube
  claim ruler.place_of(columns) == tubes * ruler.tube - room / ruler.measure

  if columns.size > 0 {
    (earlier, column) = (columns[..columns.size - 1], columns[columns.size - 1])
    place_is_the_order(ruler, earlier)

    kind = ruler.kind_of(column.width)
    place_of_one_more(ruler, earlier, column, kind)
    (begun, left) = in_order(ruler.design, earlier)
    ring_in_measures(ruler.measure, left, ruler.rings[kind])
    ring_in_measures(ruler.measure, ruler.design.fabric_width, ruler.rings[kind])
    room_is_left(ruler.tube, begun, left / ruler.measure, ruler.rings[kind])
  }
}

proof fn ring_in_measures(measure: Int, room: Int, ring: Int) {
  require measure >= 1, room >= 0, ring >= 1
  claim (ring * measure <= room) == (ring <= room / measure)
  claim if ring * measure <= room { (room - ring * measure) / measure == room / measure - ring }
}

proof fn room_is_left(tube: Int, begun: Int, room: Int, ring: Int) {
  require 0 <= room < tube
  claim place_after(tube, begun * tube - room, ring)
    == if ring <= room { begun * tube - room + ring } else { begun * tube + ring }
}

pub proof fn place_gives_the_tubes(ruler: Ruler, columns: [Column], tubes: Int) {
  require keeps_the_rules(ruler.design, columns)
  claim (tubes_in_order(ruler.design, columns) <= tubes)
    == (ruler.place_of(columns) <= tubes * ruler.tube)

  place_is_the_order(ruler, columns)
}

proof fn bounds_grow(ruler: Ruler, earliest: [Size], latest: [Size], first: Size, last: Size) {
  require latest.size == earliest.size
  require every edge in 1..earliest.size { ruler.bounds(earliest, latest, edge) }
  require ruler.are_bounds(earliest, latest, earliest.size, ruler.rings.size, first, last)
  claim every edge in 1..earliest.size + 1 {
    ruler.bounds(earliest + [first], latest + [last], edge)
  } by {
    prove every kind in 0..ruler.rings.size {
      if ruler.can_end(edge, kind) {
        ruler.end_from(earliest + [first], edge, kind) == ruler.end_from(earliest, edge, kind)
          and ruler.end_from(latest + [last], edge, kind) == ruler.end_from(latest, edge, kind)
      }
    }

    if edge < earliest.size { prove ruler.bounds(earliest, latest, edge) }
  }
}

// A place that's in reach at one edge is in reach after another column.
pub proof fn reach_goes_on(reach: Reach, left: Int, place: Int, kind: Int) {
  spec ruler = reach.ruler

  require 0 <= kind < ruler.rings.size,
    left >= 0,
    left + ruler.grid.spans[kind] <= ruler.grid.slices
  require ruler.grid.is_edge[left], reach.earliest[left] <= place

  spec right = left + ruler.grid.spans[kind]
  claim ruler.grid.is_edge[right], reach.earliest[right] <= ruler.next(place, kind)
  claim if place <= reach.latest[left] { ruler.next(place, kind) <= reach.latest[right] }

  prove ruler.bounds(reach.earliest, reach.latest, right)
  later_stays_later(ruler.tube, reach.earliest[left], place, ruler.rings[kind])
}

// If there's room for `rest` slices after a column, there's room for it and them before it.
pub proof fn room_goes_back(reach: Reach, tubes: Int, place: Int, kind: Int, rest: Int) {
  spec ruler = reach.ruler

  require 0 <= kind < ruler.rings.size,
    rest >= 0,
    rest + ruler.grid.spans[kind] <= ruler.grid.slices
  require place >= 0, ruler.grid.is_edge[rest]
  require ruler.next(place, kind) + reach.earliest[rest] <= tubes * ruler.tube

  spec more = rest + ruler.grid.spans[kind]
  claim ruler.grid.is_edge[more], place + reach.earliest[more] <= tubes * ruler.tube

  reach_goes_on(reach, rest, reach.earliest[rest], kind)
  either_end_will_do(ruler.tube, tubes, place, reach.earliest[rest], ruler.rings[kind])
}

// Columns that come to an edge at its earliest place. They step back and forth between two seams.
spec fn Reach.thriftiest(self, edge: Int) -> List<Column> {
  opaque

  decreases edge

  grid = @ruler.grid
  if not (1 <= edge <= grid.slices) { return [] }
  kind = @last_kind(edge)
  span = grid.spans.get(kind) else return []
  width = span * grid.slice_width
  if not (1 <= span <= edge and 1 <= width <= @ruler.design.quilt_width) { return [] }

  earlier = @thriftiest(edge - span)
  opening = if earlier.last()?.opening == 0 { @ruler.design.min_step } else { 0 }
  earlier + [Column { opening, is_turned: false, width }]
}

spec fn Reach.last_kind(self, edge: Int) -> Int {
  opaque

  claim if 1 <= edge <= @ruler.grid.slices and @ruler.grid.is_edge[edge] {
    @ruler.comes_to(@earliest, edge, result, @earliest[edge])
  }

  if not (1 <= edge <= @ruler.grid.slices) { return 0 }
  prove @ruler.bounds(@earliest, @latest, edge)
  kinds = range_list(0, @ruler.rings.size)
  prove every kind in 0..@ruler.rings.size { kinds[kind] == kind }
  kinds.first_where(kind => @ruler.comes_to(@earliest, edge, kind, @earliest[edge])) else 0
}

proof fn earliest_is_reached(reach: Reach, edge: Int) {
  spec (ruler, design) = (reach.ruler, reach.ruler.design)

  require 0 <= edge <= ruler.grid.slices, ruler.grid.is_edge[edge]
  decreases edge

  spec columns = reach.thriftiest(edge)
  claim may_be_joined(design, columns), width_of(columns) == edge * ruler.grid.slice_width
  claim ruler.place_of(columns) == reach.earliest[edge], columns.size <= edge
  claim if columns.last() is some(last) { last.opening == 0 or last.opening == design.min_step }

  if edge > 0 {
    kind = reach.last_kind(edge)
    span = ruler.grid.spans[kind]
    width = span * ruler.grid.slice_width
    earliest_is_reached(reach, edge - span)

    earlier = reach.thriftiest(edge - span)
    opening = if earlier.last()?.opening == 0 { design.min_step } else { 0 }
    column = Column { opening, is_turned: false, width }
    prove is_step(design.tube.size, 0, design.min_step, design.min_step)
    place_of_one_more(ruler, earlier, column, kind)
  }
}

// Whether columns of this width in all can be cut by some place, unless it's too wide to matter.
spec fn Reach.is_cut_by(self, width: Int, place: Int) -> Bool {
  grid = @ruler.grid
  edge = width / grid.slice_width
  width > @ruler.design.quilt_width
    or (0 <= edge <= grid.slices
      and edge * grid.slice_width == width
      and grid.is_edge[edge]
      and @earliest[edge] <= place)
}

spec fn are_allowed(design: Design, rings: [Ring]) -> Bool {
  every ring in rings {
    design.widths.any(width => width == ring.cut_width - 2 * design.seam)
  }
}

spec fn width_from(design: Design, rings: [Ring], tube: Int) -> Int {
  rings.sum(ring => if ring.tube == tube { ring.cut_width - 2 * design.seam } else { 0 })
}

spec fn width_before(design: Design, rings: [Ring], tube: Int) -> Int {
  rings.sum(ring => if ring.tube < tube { ring.cut_width - 2 * design.seam } else { 0 })
}

proof fn one_more_ring(reach: Reach, before: Int, full: Int, taken: Int, width: Int) {
  spec (ruler, design) = (reach.ruler, reach.ruler.design)
  spec more = taken + width + 2 * design.seam

  require full >= 0, taken >= 0, more <= design.fabric_width
  require design.widths.any(allowed => allowed == width)
  require reach.is_cut_by(before, full * ruler.tube + taken / ruler.measure)

  claim reach.is_cut_by(before + width, full * ruler.tube + more / ruler.measure)

  if before + width <= design.quilt_width {
    (left, kind) = (before / ruler.grid.slice_width, ruler.kind_of(width))
    (ring, right) = (ruler.rings[kind], left + ruler.grid.spans[kind])
    prove right * ruler.grid.slice_width == before + width
    prove (before + width) / ruler.grid.slice_width == right, right <= ruler.grid.slices
    ring_in_measures(ruler.measure, more, ring)
    start = full * ruler.tube + taken / ruler.measure
    reach_goes_on(reach, left, start, kind)
  }
}

proof fn one_more_tube(reach: Reach, rings: [Ring], before: Int, tube: Int) {
  spec (ruler, design) = (reach.ruler, reach.ruler.design)

  require tube >= 0, are_allowed(design, rings), taken_from(rings, tube) <= design.fabric_width
  require reach.is_cut_by(before, tube * ruler.tube)
  decreases rings.size

  claim reach.is_cut_by(
    before + width_from(design, rings, tube),
    tube * ruler.tube + taken_from(rings, tube) / ruler.measure,
  )

  if rings.size > 0 {
    (earlier, ring) = (rings[..rings.size - 1], rings[rings.size - 1])
    one_more_tube(reach, earlier, before, tube)
    if ring.tube == tube {
      width = ring.cut_width - 2 * design.seam
      so_far = before + width_from(design, earlier, tube)
      one_more_ring(reach, so_far, tube, taken_from(earlier, tube), width)
    }
  }
}

// The rings of a cutting's first tubes could be the first columns, a tube at a time.
proof fn tubes_could_be_in_order(reach: Reach, rings: [Ring], tubes: Int) {
  spec (ruler, design) = (reach.ruler, reach.ruler.design)

  require tubes >= 0, are_allowed(design, rings)
  require every tube in 0..tubes { taken_from(rings, tube) <= design.fabric_width }
  decreases tubes

  claim reach.is_cut_by(width_before(design, rings, tubes), tubes * ruler.tube)

  if tubes > 0 {
    before = width_before(design, rings, tubes - 1)
    tubes_could_be_in_order(reach, rings, tubes - 1)
    one_more_tube(reach, rings, before, tubes - 1)
  }
}

proof fn no_cutting_is_earlier(reach: Reach, plan: Plan, cutting: Cutting) {
  spec (ruler, design) = (reach.ruler, reach.ruler.design)

  require plan.design == design, is_cutting_for(plan, cutting)

  claim reach.earliest[ruler.grid.slices] <= cutting.tubes * ruler.tube

  rings_add_up(plan, cutting)
  tubes_could_be_in_order(reach, cutting.rings, cutting.tubes)
}

proof fn rings_add_up(plan: Plan, cutting: Cutting) {
  require is_cutting_for(plan, cutting)
  claim cutting.rings.sum(ring => ring.cut_width - 2 * plan.design.seam) == width_of(plan.columns)

  order = cutting.rings.map(ring => ring.column)
  prove cutting.rings.sum(ring => ring.cut_width - 2 * plan.design.seam)
    == order.sum(at => width_at(plan.columns, at))
  prove order.sum(at => width_at(plan.columns, at))
    == range_list(0, plan.columns.size).sum(at => width_at(plan.columns, at))
}

spec fn width_at(columns: [Column], at: Int) -> Int {
  if 0 <= at < columns.size { columns[at].width } else { 0 }
}
