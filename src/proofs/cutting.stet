// Why any cutting of a plan's rings is one that the search allows for, once its rings are counted.
part of cutting

spec fn rings_of(rings: [Ring], width: Int) -> Int { rings.count(ring => ring.cut_width == width) }

proof fn rings_match_columns(plan: Plan, cutting: Cutting, cut_widths: [Length], width: Int) {
  require is_cutting_for(plan, cutting), cut_widths.size == plan.columns.size
  require every at, column in plan.columns { cut_widths[at] == column.width + 2 * plan.design.seam }
  claim rings_of(cutting.rings, width) == cut_widths.count(other => other == width)

  columns = cutting.rings.map(ring => ring.column)
  prove rings_of(cutting.rings, width) == columns.count(column => cut_widths.get(column) == width)
}

// How many rings of each width come from one tube.
spec fn layout_of(rings: [Ring], widths: [Length], tube: Int) -> [Size] {
  claim result.size == widths.size
  claim every kind in 0..widths.size { result[kind] <= rings.size }

  require rings.size <= 1 << 48

  widths.map(width => Size(rings.count(ring => ring.tube == tube and ring.cut_width == width)))
}

proof fn layout_fits(rings: [Ring], widths: [Length], measure: Int, sizes: Sizes, tube: Int) {
  require rings.size <= 1 << 48, measure >= 1, sizes.widths.size == widths.size
  require every kind, width in widths { sizes.widths[kind] * measure == width }
  require every later in 0..widths.size {
    every earlier in 0..later { widths[earlier] != widths[later] }
  }

  decreases rings.size
  claim total_of(sizes.widths, layout_of(rings, widths, tube)) * measure <= taken_from(rings, tube)

  if rings.size > 0 {
    (earlier, ring) = (rings[..rings.size - 1], rings[rings.size - 1])
    layout_fits(earlier, widths, measure, sizes, tube)
    before = layout_of(earlier, widths, tube)
    if ring.tube == tube and widths.find_where(width => width == ring.cut_width) is some(kind) {
      prove layout_of(rings, widths, tube) == before.with_item_at(kind, before[kind] + 1)
      total_after_change(sizes.widths, before, kind, before[kind] + 1)
    } else {
      prove layout_of(rings, widths, tube) == before
    }
  }
}

spec fn layouts_of(rings: [Ring], widths: [Length], tubes: Int) -> [[Size]] {
  require rings.size <= 1 << 48

  range_list(0, tubes).map(tube => layout_of(rings, widths, tube))
}

proof fn layouts_have_the_rings(rings: [Ring], widths: [Length], tubes: Int, kind: Int) {
  require rings.size <= 1 << 48, tubes >= 0, 0 <= kind < widths.size
  decreases tubes
  claim of_kind(layouts_of(rings, widths, tubes), kind)
    == rings.count(ring => ring.tube < tubes and ring.cut_width == widths[kind])

  if tubes > 0 {
    layouts_have_the_rings(rings, widths, tubes - 1, kind)
    prove layouts_of(rings, widths, tubes)
      == layouts_of(rings, widths, tubes - 1) + [layout_of(rings, widths, tubes - 1)]
    prove rings.count(ring => ring.tube < tubes and ring.cut_width == widths[kind])
      == rings.count(ring => ring.tube < tubes - 1 and ring.cut_width == widths[kind])
        + rings.count(ring => ring.tube == tubes - 1 and ring.cut_width == widths[kind])
  }
}

proof fn cutting_can_be_cut(
  cutting: Cutting,
  length: Int,
  widths: [Length],
  measure: Int,
  sizes: Sizes,
  counts: [Size],
  tubes: Int,
) {
  require cutting.rings.size <= 1 << 48, cutting.tubes <= tubes, widths.size >= 1
  require every ring in cutting.rings { ring.tube < cutting.tubes }
  require every tube in 0..cutting.tubes { taken_from(cutting.rings, tube) <= length }
  require measure >= 1, length >= 0, sizes.tube == length / measure
  require sizes.widths.size == widths.size, counts.size == widths.size
  require every kind, width in widths { sizes.widths[kind] * measure == width }
  require every later in 0..widths.size {
    every earlier in 0..later { widths[earlier] != widths[later] }
  }

  require every kind in 0..widths.size { counts[kind] == rings_of(cutting.rings, widths[kind]) }
  claim can_cut(sizes, counts, tubes)

  rings = cutting.rings
  prove every tube in 0..tubes { is_layout(sizes, layout_of(rings, widths, tube)) } by {
    layout_fits(rings, widths, measure, sizes, tube)
  }

  prove every kind in 0..widths.size {
    counts[kind] == of_kind(layouts_of(rings, widths, tubes), kind)
  } by {
    layouts_have_the_rings(rings, widths, tubes, kind)
  }

  nothing = widths.map(_ => Size(0))
  layouts_can_be_cut(sizes, counts, nothing, layouts_of(rings, widths, tubes), counts.size, 0)
}
