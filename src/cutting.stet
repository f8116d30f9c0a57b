// Works out how many tubes a plan takes, and which of them each ring is cut from.
part proofs/cutting

import ./design { Design }
import ./grid { common_size }
import ./layouts {
  Batch, Budget, Sizes, can_cut, is_layout, layouts_can_be_cut, of_kind, total_after_change,
  total_of,
}
import ./length { Length }
import ./packing { Packing }
import ./plan { Plan }

// This much searching takes up to about a third of a second.
const full_budget = Budget { steps: 500_000_000 }

// The ring for one column, and which copy of the tube it's cut from.
pub data Ring { column: Size, cut_width: Size, tube: Size }

// The rings are listed from the widest. `is_fewest` says that they can't be cut from fewer tubes.
pub data Cutting { tubes: Size, rings: List<Ring>, is_fewest: Bool = false }

pub spec fn taken_from(rings: [Ring], tube: Int) -> Int {
  rings.sum(ring => if ring.tube == tube { ring.cut_width } else { 0 })
}

pub spec fn is_cutting_for(plan: Plan, cutting: Cutting) -> Bool {
  // Each column gets one ring, with a seam allowance on both sides.
  is_permutation(cutting.rings.map(ring => ring.column), range_list(0, plan.columns.size))
    and (every ring in cutting.rings {
      ring.column < plan.columns.size
        and ring.cut_width == plan.columns[ring.column].width + 2 * plan.design.seam
    })
    // Each ring comes from a tube that's sewn, and no tube runs out.
    and (every ring in cutting.rings { ring.tube < cutting.tubes })
    and (every tube in 0..cutting.tubes {
      taken_from(cutting.rings, tube) <= plan.design.fabric_width
    })
}

spec fn uses_every_tube(cutting: Cutting) -> Bool {
  every tube in 0..cutting.tubes { taken_from(cutting.rings, tube) > 0 }
}

// No tube is sewn for nothing, and if it's sure, no other way to cut the rings takes fewer.
pub spec fn is_good_cutting_for(plan: Plan, cutting: Cutting) -> Bool {
  is_cutting_for(plan, cutting) and uses_every_tube(cutting) and every other: Cutting {
    if cutting.is_fewest and is_cutting_for(plan, other) { cutting.tubes <= other.tubes }
  }
}

// Keeps the rings in the first tubes with room, unless a search finds a way that takes fewer.
pub fn cut_rings(plan: Plan, budget: Budget = full_budget) -> Cutting {
  claim is_good_cutting_for(plan, result)

  improved(plan, first_fit(plan, List.filled(plan.columns.size, 0)), budget)
}

// Does the same for a plan that can be cut in column order from `limit` tubes, and takes no more
// than that even if the search gives up.
pub fn cut_rings_within(plan: Plan, limit: Int, budget: Budget = full_budget) -> Cutting {
  claim is_good_cutting_for(plan, result), result.tubes <= limit

  first_try = cut_rings(plan, budget)
  if first_try.tubes <= limit { return first_try }

  cutting = improved(plan, first_fit(plan, tubes_in_column_order(plan)), budget)
  if cutting.tubes > limit { panic("column order is within the limit") }
  cutting
}

fn improved(plan: Plan, take start: Cutting, budget: Budget) -> Cutting {
  proved require is_cutting_for(plan, start), uses_every_tube(start)
  claim is_good_cutting_for(plan, result)

  var cutting = start
  packing = repack(plan, cutting.tubes, budget)
  if packing.batches is some(batches) { cutting = first_fit(plan, tube_for_each_ring(batches)) }
  cutting.is_fewest = cutting.tubes <= packing.min_tubes
  cutting
}

// Measures everything in the largest length that divides all the rings, since what's left of a tube
// after that is of no use.
fn repack(plan: Plan, tubes: Size, budget: Budget) -> Packing {
  claim every other: Cutting {
    if is_cutting_for(plan, other) { result.min_tubes <= other.tubes }
  }

  cut_widths = plan.columns.map(column => Length(plan.design.cut_size(column.width)))
  var widths = cut_widths.sorted()
  widths.dedup()
  widths.reverse()
  counts: List<Size> = widths.map(width => cut_widths.count(other => other == width))

  measure = common_size(widths)
  sizes = Sizes {
    widths: widths.map(width => width / measure),
    tube: plan.design.fabric_width / measure,
  }

  found = packing.improve(sizes, counts, tubes, budget)
  prove every other: Cutting {
    if is_cutting_for(plan, other) and other.tubes < found.min_tubes {
      can_cut(sizes, counts, found.min_tubes - 1)
    }
  } by {
    prove every kind in 0..widths.size { counts[kind] == rings_of(other.rings, widths[kind]) } by {
      rings_match_columns(plan, other, cut_widths, widths[kind])
    }

    cutting_can_be_cut(
      other,
      plan.design.fabric_width,
      widths,
      measure,
      sizes,
      counts,
      found.min_tubes - 1,
    )
  }

  found
}

// Lists the rings from the widest, and those of one width from the first tube.
fn tube_for_each_ring(batches: [Batch]) -> List<Size> {
  var tubes = List<Size>()
  for kind in 0..batches[0].rings.size {
    var first: Size = 0
    for batch in batches {
      count = batch.rings[kind]
      for ring in 0..batch.tubes * count { tubes.push(first + ring / count) }
      first += batch.tubes
    }
  }

  tubes
}

// Lists the rings in the same way, for the tubes that column order gives. Those are numbered as
// batches are, so that of two tubes, the one with more of the widest rings comes first.
fn tubes_in_column_order(plan: Plan) -> List<Size> {
  var tubes = List<List<Size>>(), room: Size = 0
  for column in plan.columns {
    cut_width = plan.design.cut_size(column.width)
    if cut_width > room {
      tubes.push([])
      room = plan.design.fabric_width
    }

    tubes[tubes.size - 1].push(cut_width)
    room -= cut_width
  }

  var rings = List<(Size, Size)>()
  for tube, widths in tubes.map(widths => widths.sorted().reversed()).sorted().reversed() {
    for width in widths { rings.push((width, tube)) }
  }

  rings.sorted_by(((width, _)) => -width).map(((_, tube)) => tube)
}

// Takes the rings from the widest, and cuts each from the first tube that has room. `earliest`
// says, in that order, which tube to look at first.
fn first_fit(plan: Plan, earliest: [Size]) -> Cutting {
  require earliest.size == plan.columns.size

  claim is_cutting_for(plan, result), uses_every_tube(result)

  design = plan.design
  order = List
    .filled_by(plan.columns.size, column => column)
    .sorted_by(column => -plan.columns[column].width)

  var rings = List<Ring>(), used = List<Size>()
  for at, column in order {
    invariant rings.map(ring => ring.column) == order[..at]
    invariant every ring in rings { ring.tube < used.size }
    invariant every tube in 0..used.size {
      used[tube] == taken_from(rings, tube) and 0 < used[tube] <= design.fabric_width
    }

    cut_width = design.cut_size(plan.columns[column].width)
    (start, most_used) = (earliest[at], design.fabric_width - cut_width)
    later = used[start..].find_where(length => length <= most_used)
    tube = start + (later else used.size - start)
    if tube == used.size { used.push(cut_width) } else { used[tube] += cut_width }
    rings.push(Ring { column, cut_width, tube })
  }

  Cutting { tubes: used.size, rings }
}
