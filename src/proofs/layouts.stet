// Why `can_finish` is true of any rings that fit in the tubes, and only if the tubes are long
// enough.
part of layouts

pub proof fn total_after_change(amounts: [Size], rings: [Size], kind: Int, count: Size) {
  require 0 <= kind < rings.size <= amounts.size
  decreases rings.size
  claim total_of(amounts, rings.with_item_at(kind, count))
    == total_of(amounts, rings) + (count - rings[kind]) * amounts[kind]

  last = rings.size - 1
  if kind < last { total_after_change(amounts, rings[..last], kind, count) }
}

pub proof fn tubes_are_long_enough(sizes: Sizes, rings: [Size], spare: Int, first: Int, room: Int) {
  require spare >= 0, first >= 0, room >= 0
  decreases (spare, rings.size - first)
  claim if can_finish(sizes, rings, spare, first, room) {
    total_of(sizes.widths, rings) <= room + spare * sizes.tube
  }

  if first >= rings.size {
    if spare > 0 {
      tubes_are_long_enough(sizes, rings, spare - 1, 0, sizes.tube)
    }
  } else if rings.size == sizes.widths.size {
    width = sizes.widths[first]
    prove every count in 0..rings[first] + 1 {
      if count * width <= room
          and can_finish(
            sizes,
            rings.with_item_at(first, rings[first] - count),
            spare,
            first + 1,
            room - count * width,
          ) {
        total_of(sizes.widths, rings) <= room + spare * sizes.tube
      }
    } by {
      tubes_are_long_enough(
        sizes,
        rings.with_item_at(first, rings[first] - count),
        spare,
        first + 1,
        room - count * width,
      )
      total_after_change(sizes.widths, rings, first, rings[first] - count)
    }
  }
}

// A layout says how many rings of each kind one tube gives.
pub spec fn is_layout(sizes: Sizes, layout: [Size]) -> Bool {
  layout.size == sizes.widths.size and total_of(sizes.widths, layout) <= sizes.tube
}

pub spec fn of_kind(layouts: [[Size]], kind: Int) -> Int {
  layouts.sum(layout => layout.get(kind) else 0)
}

// `open` is what's still to come from the tube that has `room` left.
pub proof fn layouts_can_be_cut(
  sizes: Sizes,
  rings: [Size],
  open: [Size],
  others: [[Size]],
  first: Int,
  room: Int,
) {
  require 0 <= first <= rings.size, rings.size == sizes.widths.size, open.size == rings.size
  require total_of(sizes.widths, open) <= room <= sizes.tube
  require every layout in others { is_layout(sizes, layout) }
  require every kind in 0..rings.size { rings[kind] == open[kind] + of_kind(others, kind) }
  require every kind in 0..first { open[kind] == 0 and (room < sizes.tube or rings[kind] == 0) }
  decreases (others.size, rings.size - first, if open.get(first) == 0 { 1 } else { 0 })
  claim can_finish(sizes, rings, others.size, first, room)

  if first == rings.size {
    if others.size > 0 {
      last = others.size - 1
      layouts_can_be_cut(sizes, rings, others[last], others[..last], 0, sizes.tube)
    }
  } else if room == sizes.tube and rings[first] > 0 and open[first] == 0 {
    // Another tube has the widest ring, so that one goes first.
    prove any layout in others { layout[first] > 0 }
    if others.find_where(layout => (layout.get(first) else 0) > 0) is some(at) {
      layouts_can_be_cut(sizes, rings, others[at], others.with_item_at(at, open), first, room)
    }
  } else {
    count = open[first]
    layouts_can_be_cut(
      sizes,
      rings.with_item_at(first, rings[first] - count),
      open.with_item_at(first, 0),
      others,
      first + 1,
      room - count * sizes.widths[first],
    )
  }
}
